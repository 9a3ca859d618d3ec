// What an operator does to run a game: its periods, its clock's buttons and its score.
part of game

pub type Action =
  | begin_period
  | stop_clock
  | start_clock
  | score(Side, PointsScored)
  | correct(to: Score, from: Score?)  // `from` is the score that the operator was looking at
  | call_off

pub fn Game.after(self, action: Action, now: Moment) -> Game {
  spec before = @at(now)
  claim never panics

  // No action changes the rules, except that an edit is dropped if its break will never come.
  claim if succeeds {
    if action is :call_off and before.phase is :playing(period) {
      result.latest == period.version
    } else {
      result.latest == @latest
    }
  }

  // A period keeps one version from start to end, and a new one begins with the latest. One that's
  // resumed has exactly the time that it had left.
  claim if succeeds and result.phase is :playing(period) {
    if before.phase is :playing(earlier) {
      period.version == earlier.version and period.stage == earlier.stage
    } else if before.phase is :finished(last) {
      period.version == last.period.version
        and period.stage == last.period.stage
        and (every later: Moment { period.elapsed(later) == last.period.elapsed(last.at) })
    } else {
      action is :begin_period and period.version == @latest and period.elapsed(now) == 0s
    }
  }

  claim if succeeds
      and before.phase is :playing(period)
      and result.phase is :on_break(last) | :finished(last) {
    last.period.version == period.version and last.period.stage == period.stage
  }

  // No action winds the clock on or back, even one that ends the period.
  claim if succeeds and before.phase is :playing(earlier) {
    match result.phase {
      :playing(period) => period.elapsed(now) == earlier.elapsed(now)
      :finished(last) => every later: Moment { last.period.elapsed(later) == earlier.elapsed(now) }
      else => action is :call_off
    }
  }

  // From then on it keeps real time if it was started, and stands still if it was stopped.
  claim if succeeds and result.phase is :playing(period) {
    match action {
      :begin_period | :start_clock => every later: Moment {
        if later >= now {
          period.elapsed(later) == min(period.elapsed(now) + (later - now), period.length())
        }
      }
      :stop_clock => every later: Moment { period.elapsed(later) == period.elapsed(now) }
      :score(_, _) | :correct(_, _) | :call_off => result.phase == before.phase
        or (before.phase is :finished(_) and period.running_since is none)
    }
  }

  // The clock can be started and stopped throughout a period, and only then.
  claim if action is :start_clock | :stop_clock {
    succeeds == (before.phase is :playing(_)) and (fails or result.phase is :playing(_))
  }

  // No regulation period is skipped or played twice.
  claim if succeeds and result.phase is :playing(period) and period.stage is :regulation(number) {
    match before.phase {
      :not_started => number == 1
      :on_break(last) => last.period.stage is :regulation(previous) and number == previous + 1
      else => before.phase is :playing(_)
    }
  }

  // Overtime begins only if the preset has one, and regulation has ended level.
  claim if succeeds
      and before.phase is :not_started | :on_break(_)
      and result.phase is :playing(period)
      and period.stage is :overtime {
    period.version.preset.overtime is not none
      and before.score.home == before.score.away
      and before.phase is :on_break(last)
      and last.period.stage is :regulation(number)
      and number >= period.version.preset.periods
  }

  // What follows a break is regulation for as long as that has periods left, and no longer.
  claim if succeeds and before.phase is :on_break(last) and result.phase is :playing(period) {
    (period.stage is :regulation(_)) == has_periods_left(last, @latest.preset)
  }

  // A score during a break decides again whether there's more to play, and the break runs on.
  claim if succeeds
      and before.phase is :on_break(last)
      and action is :score(_, _) | :correct(_, _) {
    result.is_rightly_decided()
      and (result.phase == :on_break(last) or result.phase == :finished(last))
  }

  // A finished game goes on only if a correction shows that it's owed its overtime, or the rest of
  // one that sudden death ended early. So no action restarts an overtime that ran out.
  claim if succeeds and before.phase is :finished(last) {
    action is :correct(score, _)
      and result.phase
        == if is_owed_overtime(last, @latest.preset, score) {
          :on_break(last)
        } else if is_owed_rest_of_overtime(last, score) {
          :playing(last.period.stopped(last.at))
        } else {
          before.phase
        }
  }

  // A game can be called off until it's over, and then accepts nothing more.
  claim if action is :call_off { succeeds == (before.phase is not :finished(_) | :called_off) }
  claim if succeeds { (result.phase is :called_off) == (action is :call_off) }
  claim if before.phase is :called_off { fails }
  claim if succeeds and action is :call_off {
    result.is_called_off_unplayed == (before.phase is :not_started)
  }

  // Points go to the side that scored them, a correction sets the score, and nothing else moves it.
  claim if succeeds {
    match action {
      :score(:home, points) =>
        result.score.home == @score.home + points and result.score.away == @score.away
      :score(:away, points) =>
        result.score.away == @score.away + points and result.score.home == @score.home
      :correct(score, _) => result.score == score
      :begin_period | :stop_clock | :start_clock | :call_off => result.score == @score
    }
  }

  // A correction that names the score it started from never replaces any other score.
  claim if succeeds and action is :correct(_, some(from)) { @score == from }

  // Points are accepted from the first period until the game is over, up to the limit.
  claim if action is :score(side, points) {
    succeeds
      == (before.phase is :playing(_) | :on_break(_)
        and points + (if side is :home { @score.home } else { @score.away }) <= 1_000_000)
  }

  // So is a correction, and also once the game has finished. It's refused for the first of these
  // reasons that applies, and for no other.
  claim if action is :correct(_, from) {
    if before.phase is :not_started {
      fails Refusal.not_started
    } else if before.phase is :called_off {
      fails Refusal.game_over
    } else if from is some(seen) and (seen.home != @score.home or seen.away != @score.away) {
      fails Refusal.score_changed
    } else {
      succeeds
    }
  }

  // In sudden death the first score is counted, and ends the game with its side ahead.
  claim if before.phase is :playing(period)
      and period.is_sudden_death()
      and action is :score(side, points) {
    if before.score.home + points <= 1_000_000 {
      succeeds
        and result.phase is :finished(_)
        and result.score.home - result.score.away == if side is :home { points } else { -points }
    }
  }

  // Nothing else ends a period early, unless the game is called off.
  claim if succeeds and before.phase is :playing(period) and result.phase is :finished(_) {
    period.is_sudden_death() and result.score.home != result.score.away
  }

  // A game that's waiting for a period can always begin it, and it's the one that was on show.
  claim if action is :begin_period and before.phase is :not_started | :on_break(_) {
    succeeds and result.phase is :playing(period) and before.next_period()?.stage == period.stage
  }

  game = @at(now)
  match action {
    :begin_period => Game { ..game, phase: :playing(game.period_to_begin().started(now)) }
    :stop_clock => Game { ..game, phase: :playing(game.period_in_progress().stopped(now)) }
    :start_clock => Game { ..game, phase: :playing(game.period_in_progress().started(now)) }
    :score(side, points) => game.with_points(side, points, now)
    :correct(to, from) => game.corrected(to, from, now)
    :call_off => game.called_off()
  }
}

fn Game.period_to_begin(self) -> Period {
  if @is_over() { fail Refusal.game_over }
  @next_period() else fail Refusal.period_in_progress
}

fn Game.period_in_progress(self) -> Period {
  if @is_over() { fail Refusal.game_over }
  :playing(period) = @phase else fail Refusal.no_period_in_progress
  period
}

fn Game.called_off(self) -> Game {
  if @is_over() { fail Refusal.game_over }

  // An edit or a switch that's waiting is dropped, since its break will never come.
  latest = if @phase is :playing(period) { period.version } else { @latest }
  Game { ..self, latest, phase: :called_off, is_called_off_unplayed: @phase is :not_started }
}

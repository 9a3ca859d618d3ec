// What an action does to a game, with one proof for each subject. Each is about every action that
// `Game.after` accepts, so it also says what the other actions leave alone.
part of game

pub proof fn periods_come_in_order(game: Game, action: Action, now: Moment) {
  require game.tried(action, now) is not none

  spec (before, after) = (game.at(now), game.after(action, now))

  // No regulation period is skipped or played twice.
  claim if after.phase is :playing(period) and period.stage is :regulation(number) {
    match before.phase {
      :not_started => number == 1
      :on_break(last) => last.period.stage is :regulation(previous) and number == previous + 1
      else => before.phase is :playing(_)
    }
  }

  // What follows a break is regulation for as long as that has periods left, and no longer.
  claim if before.phase is :on_break(last) and after.phase is :playing(period) {
    (period.stage is :regulation(_)) == has_periods_left(last, game.latest.preset)
  }

  // Overtime begins only if the preset has one, and regulation has ended level.
  claim if before.phase is :not_started | :on_break(_)
      and after.phase is :playing(period)
      and period.stage is :overtime {
    period.version.preset.overtime is not none
      and before.score.home == before.score.away
      and before.phase is :on_break(last)
      and last.period.stage is :regulation(number)
      and number >= period.version.preset.periods
  }
}

pub proof fn periods_keep_their_versions(game: Game, action: Action, now: Moment) {
  require game.tried(action, now) is not none

  spec (before, after) = (game.at(now), game.after(action, now))

  // No action changes the rules, except that an edit or a switch is dropped if its break will never
  // come.
  claim if action is :call_off and before.phase is :playing(period) {
    after.latest == period.version
  } else {
    after.latest == game.latest
  }

  // A period keeps one version from start to end, and a new one begins with the latest. One that's
  // resumed has exactly the time that it had left.
  claim if after.phase is :playing(period) {
    if before.phase is :playing(earlier) {
      period.version == earlier.version and period.stage == earlier.stage
    } else if before.phase is :finished(last) {
      period.version == last.period.version
        and period.stage == last.period.stage
        and (every later: Moment { period.elapsed(later) == last.period.elapsed(last.at) })
    } else {
      action is :begin_period and period.version == game.latest and period.elapsed(now) == 0s
    }
  }

  // It still has that version if the action ends it.
  claim if before.phase is :playing(period) and after.phase is :on_break(last) | :finished(last) {
    last.period.version == period.version and last.period.stage == period.stage
  }
}

pub proof fn clock_keeps_time(game: Game, action: Action, now: Moment) {
  require game.tried(action, now) is not none

  spec (before, after) = (game.at(now), game.after(action, now))

  // No action winds the clock on or back, even one that ends the period.
  claim if before.phase is :playing(earlier) {
    match after.phase {
      :playing(period) => period.elapsed(now) == earlier.elapsed(now)
      :finished(last) => every later: Moment { last.period.elapsed(later) == earlier.elapsed(now) }
      else => action is :call_off
    }
  }

  // From then on it keeps real time if it was started, and stands still if it was stopped.
  claim if after.phase is :playing(period) {
    match action {
      :begin_period | :start_clock => every later: Moment {
        if later >= now {
          period.elapsed(later) == min(period.elapsed(now) + (later - now), period.length())
        }
      }
      :stop_clock => every later: Moment { period.elapsed(later) == period.elapsed(now) }
      :score(_, _) | :correct(_, _) | :call_off => after.phase == before.phase
        or (before.phase is :finished(_) and period.running_since is none)
    }
  }
}

pub proof fn score_is_as_entered(game: Game, action: Action, now: Moment) {
  require game.tried(action, now) is not none

  spec (before, after) = (game.score, game.after(action, now).score)

  // Points go to the side that scored them, a correction sets the score, and nothing else moves it.
  claim match action {
    :score(:home, points) => after.home == before.home + points and after.away == before.away
    :score(:away, points) => after.away == before.away + points and after.home == before.home
    :correct(score, _) => after == score
    :begin_period | :stop_clock | :start_clock | :call_off => after == before
  }

  // A correction that names the score it started from never replaces any other score.
  claim if action is :correct(_, some(from)) { before == from }
}

pub proof fn score_decides_whether_play_goes_on(game: Game, action: Action, now: Moment) {
  require game.tried(action, now) is not none

  spec (before, after) = (game.at(now), game.after(action, now))

  // In sudden death the first score ends the game, with its side ahead.
  claim if before.phase is :playing(period)
      and period.is_sudden_death()
      and action is :score(side, points) {
    after.phase is :finished(_)
      and after.score.home - after.score.away == if side is :home { points } else { -points }
  }

  // Nothing else ends a period early, unless the game is called off.
  claim if before.phase is :playing(period) and after.phase is :finished(_) {
    period.is_sudden_death() and after.score.home != after.score.away
  }

  // A score during a break decides again whether there's more to play, and the break runs on.
  claim if before.phase is :on_break(last) and action is :score(_, _) | :correct(_, _) {
    after.is_rightly_decided()
      and (after.phase == :on_break(last) or after.phase == :finished(last))
  }

  // A finished game goes on only if a correction shows that it's owed its overtime, or the rest of
  // one that sudden death ended early. So no action restarts an overtime that ran out.
  claim if before.phase is :finished(last) {
    action is :correct(score, _)
      and after.phase
        == if is_owed_overtime(last, game.latest.preset, score) {
          :on_break(last)
        } else if is_owed_rest_of_overtime(last, score) {
          :playing(last.period.stopped(last.at))
        } else {
          before.phase
        }
  }
}

pub proof fn game_is_called_off_only_when_asked(game: Game, action: Action, now: Moment) {
  require game.tried(action, now) is not none

  spec (before, after) = (game.at(now), game.after(action, now))

  claim (after.phase is :called_off) == (action is :call_off)
  claim if action is :call_off {
    after.is_called_off_unplayed == (before.phase is :not_started)
  }
}

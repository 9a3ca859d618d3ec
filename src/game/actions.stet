// The actions with which an operator runs a game. scoring.stet has the two that change the score.
part of game

pub type Action =
  | begin_period
  | stop_clock
  | start_clock
  | score(Side, PointsScored)
  | correct(to: Score, from: Score?)  // `from` is the score that the operator was looking at
  | call_off

// The game once an operator has done this. The claims here say when each action is accepted, and
// those in action_proofs.stet say what it then does.
pub fn Game.after(self, action: Action, now: Moment) -> Game {
  spec before = @at(now)
  claim never panics

  // A game that's waiting for a period can always begin it, and it's the one that was on show.
  claim if action is :begin_period and before.phase is :not_started | :on_break(_) {
    succeeds and result.phase is :playing(period) and before.next_period()?.stage == period.stage
  }

  // The clock can be started and stopped throughout a period, and only then.
  claim if action is :start_clock | :stop_clock {
    succeeds == (before.phase is :playing(_)) and (fails or result.phase is :playing(_))
  }

  // Points are accepted from the first period until the game is over, up to the limit.
  claim if action is :score(side, points) {
    succeeds
      == (before.phase is :playing(_) | :on_break(_)
        and points + (if side is :home { @score.home } else { @score.away }) <= 1_000_000)
  }

  // So is a correction, and also once the game has finished. It's refused for the first of these
  // reasons that applies, and for no other.
  claim if action is :correct(_, from) {
    if before.phase is :not_started {
      fails Refusal.not_started
    } else if before.phase is :called_off {
      fails Refusal.game_over
    } else if from is some(seen) and (seen.home != @score.home or seen.away != @score.away) {
      fails Refusal.score_changed
    } else {
      succeeds
    }
  }

  // A game can be called off until it's over, and then accepts nothing more.
  claim if action is :call_off { succeeds == (before.phase is not :finished(_) | :called_off) }
  claim if before.phase is :called_off { fails }

  game = @at(now)
  match action {
    :begin_period => Game { ..game, phase: :playing(game.period_to_begin().started(now)) }
    :stop_clock => Game { ..game, phase: :playing(game.period_in_progress().stopped(now)) }
    :start_clock => Game { ..game, phase: :playing(game.period_in_progress().started(now)) }
    :score(side, points) => game.with_points(side, points, now)
    :correct(to, from) => game.corrected(to, from, now)
    :call_off => game.called_off()
  }
}

fn Game.period_to_begin(self) -> Period {
  if @is_over() { fail Refusal.game_over }
  @next_period() else fail Refusal.period_in_progress
}

fn Game.period_in_progress(self) -> Period {
  if @is_over() { fail Refusal.game_over }
  :playing(period) = @phase else fail Refusal.no_period_in_progress
  period
}

fn Game.called_off(self) -> Game {
  if @is_over() { fail Refusal.game_over }

  // An edit or a switch that's waiting is dropped, since its break will never come.
  latest = if @phase is :playing(period) { period.version } else { @latest }
  Game { ..self, latest, phase: :called_off, is_called_off_unplayed: @phase is :not_started }
}

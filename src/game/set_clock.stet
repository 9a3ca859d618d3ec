// Setting a period's clock.
part of game

// The game once an operator has set the clock of the period that began last, and the jump that this
// made. Returns none if that period has ended and is only set to its end, which changes nothing.
pub fn Game.with_clock(self, stage: Stage, clock: Duration, now: Moment) -> (Game, ClockJump)? {
  require clock >= 0s
  spec before = @at(now)
  claim never panics

  // It's refused for the first of these reasons that applies, and for no other.
  claim if before.phase is :not_started or before.is_called_off_unplayed {
    fails Refusal.not_started
  } else if before.last_period() is some(period) {
    if period.is_sudden_death() and @score.home != @score.away {
      fails Refusal.game_over
    } else if period.stage != stage {
      fails Refusal.wrong_period
    } else if clock > period.length() {
      fails Refusal.clock_out_of_range
    } else {
      succeeds
    }
  } else {
    fails Refusal.game_over
  }

  // The period is then in progress, unless it's set to its end. If it had ended already, that
  // changes nothing.
  claim if succeeds and before.last_period() is some(period) {
    match result {
      some((game, _)) => (game.phase is :playing(_)) == (clock != end_of(period))
        and (before.phase is :playing(_) or game.phase is :playing(_))
      none => before.phase is not :playing(_) and clock == end_of(period)
    }
  }

  // It shows exactly that value, by the version that it began with, and the jump says so. The
  // score stays as it was, and so does an edit or a switch that had reached the game.
  claim if succeeds and result is some((game, jump)) {
    before.last_period() is some(period)
      and game.last_period() is some(set)
      and set.stage == period.stage
      and set.version == period.version
      and set.clock(now) == clock
      and jump == ClockJump { stage, from: period.clock(now), to: clock }
      and game.score == @score
      and game.latest == @latest
  }

  // A running clock runs on from there. One that was stopped, or had ended, stands still.
  claim if succeeds and result is some((game, _)) and game.phase is :playing(set) {
    if before.phase is :playing(period) and period.running_since is not none {
      every later: Moment {
        if later >= now {
          set.elapsed(later) == min(set.elapsed(now) + (later - now), set.length())
        }
      }
    } else {
      set.running_since is none
    }
  }

  // A period that's set to its end has just run out, and the usual rules decide what follows.
  claim if succeeds
      and result is some((game, _))
      and game.phase is :on_break(last) | :finished(last) {
    last.at == now
      and (every later: Moment { last.period.elapsed(later) == last.period.length() })
      and game.is_rightly_decided()
  }

  game = @at(now)
  if game.phase is :not_started or game.is_called_off_unplayed { fail Refusal.not_started }
  period = game.last_period() else fail Refusal.game_over
  if period.is_sudden_death() and game.score.home != game.score.away { fail Refusal.game_over }
  if period.stage != stage { fail Refusal.wrong_period }
  if clock > period.length() { fail Refusal.clock_out_of_range }

  jump = ClockJump { stage, from: period.clock(now), to: clock }
  is_in_progress = game.phase is :playing(_)
  set = period.set_to(clock, now)
  if set.played < set.length() {
    phase = Phase.playing(if is_in_progress { set } else { set.stopped(now) })
    return (Game { ..game, phase }, jump)
  }

  if not is_in_progress { return none }
  (decide(Ended { period: set.stopped(now), at: now }, game.latest, game.score), jump)
}

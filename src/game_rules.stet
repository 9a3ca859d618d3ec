// How one saved change may alter a game. `State.rules` holds every route to these, whether or not
// it goes through `Game.after`. One that lists a clock correction is held to `makes_jump` in place
// of `keeps_its_period` and `moves_on_in_order`.
import ./game { ClockJump, Game }
import ./period { Period }

// A period in progress keeps its version and its clock. It's cut short only by sudden death, or by
// calling the game off.
pub fn keeps_its_period(before: Game, after: Game, now: Moment) -> Bool {
  :playing(period) = before.at(now).phase else return true
  match after.at(now).phase {
    :playing(kept) => is_same(period, kept, now)
    :finished(last) => is_same(period, last.period, now)
      and period.is_sudden_death()
      and after.score.home != after.score.away
    :called_off => true
    :not_started | :on_break(_) => false
  }
}

fn is_same(period: Period, kept: Period, now: Moment) -> Bool {
  kept.version == period.version
    and kept.stage == period.stage
    and kept.elapsed(now) == period.elapsed(now)
}

// Between periods, a game can begin the one that's due, but can't skip one, go back or rewrite the
// one that has ended. A sudden death that ended early can resume, just as it was left.
pub fn moves_on_in_order(before: Game, after: Game, now: Moment) -> Bool {
  (was, is_now) = (before.at(now), after.at(now))
  match (was.phase, is_now.phase) {
    (:playing(_), _) => true  // `keeps_its_period` covers these.
    (:not_started | :on_break(_), :playing(begun)) => begins_next(was, begun, now)
    (:not_started | :on_break(_) | :called_off, :called_off) | (:not_started, :not_started) => true
    (:on_break(last) | :finished(last), :on_break(kept) | :finished(kept)) => kept == last
    (:finished(last), :playing(resumed)) =>
      resumed.is_sudden_death() and resumed == last.period.stopped(last.at)
    else => false
  }
}

fn begins_next(game: Game, begun: Period, now: Moment) -> Bool {
  game.next_period() is some(next) and is_same(next, begun, now)
}

// Setting the clock moves that of the period that began last, just as `jump` says. The period keeps
// its version, and is then in progress, unless this brought it to its end.
pub fn makes_jump(before: Game, after: Game, jump: ClockJump, now: Moment) -> Bool {
  period = before.last_period() else return false
  set = after.last_period() else return false
  has_time_left = set.elapsed(now) < set.length()
  jump == ClockJump { stage: period.stage, from: period.clock(now), to: set.clock(now) }
    and set.stage == period.stage
    and set.version == period.version
    and after.score == before.score
    and (after.phase is :playing(_)) == has_time_left
    and (has_time_left or period.elapsed(now) < period.length())
}

// No change leaves a game drawn with sudden-death time unplayed. Older data has such draws, and
// they may be saved again as they are.
pub fn leaves_no_early_draw(before: Game, after: Game) -> Bool {
  :finished(last) = after.phase else return true
  after == before
    or after.score.home != after.score.away
    or not last.period.is_sudden_death()
    or last.period.elapsed(last.at) == last.period.length()
}

// A game that's over keeps the rules that it ended with. One that's called off during a period
// never reaches a break, so those are the period's.
pub fn keeps_its_last_rules(before: Game, after: Game, now: Moment) -> Bool {
  match before.at(now).phase {
    :finished(_) | :called_off => after.latest == before.latest
    :playing(period) => after.phase is not :called_off or after.latest == period.version
    :not_started | :on_break(_) => true
  }
}

// Whether a game has the rules that it had, or else was called off with those of its period.
pub fn gets_no_new_rules(before: Game, after: Game) -> Bool {
  after.latest == before.latest
    or (after.phase is :called_off
      and before.phase is :playing(period)
      and after.latest == period.version)
}

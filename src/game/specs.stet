// The words that a game's claims are written in. Some look like copies of `stage_after` or
// `is_cut_short_by`. They mustn't call those, or a slip there would change the claims too.
part of game

spec fn has_periods_left(last: Ended, preset: Preset) -> Bool {
  last.period.stage is :regulation(number) and number < preset.periods
}

spec fn is_owed_overtime(last: Ended, preset: Preset, score: Score) -> Bool {
  last.period.stage is :regulation(number)
    and number >= preset.periods
    and preset.overtime is not none
    and score.home == score.away
}

spec fn is_owed_rest_of_overtime(last: Ended, score: Score) -> Bool {
  last.period.is_sudden_death()
    and last.period.elapsed(last.at) < last.period.length()
    and score.home == score.away
}

// A game is on a break if there's more to play, and has finished if there isn't.
spec fn Game.is_rightly_decided(self) -> Bool {
  :on_break(last) | :finished(last) = @phase else return true
  (@phase is :on_break(_))
    == (has_periods_left(last, @latest.preset) or is_owed_overtime(last, @latest.preset, @score))
}

// The regulation period that began last, or none if the game hasn't begun, is in overtime or is
// over.
spec fn Game.period_reached(self) -> Int? {
  match @phase {
    :playing(period) if period.stage is :regulation(number) => number
    :on_break(last) if last.period.stage is :regulation(number) => number
    else => none
  }
}

// The rules that an edit or a switch gives a game leave it fewer regulation periods still to begin,
// or take away its overtime.
spec fn cuts_short(reached: Int, was: Preset, given: Preset) -> Bool {
  max(given.periods - reached, 0) < max(was.periods - reached, 0)
    or (was.overtime is not none and given.overtime is none)
}

// Whichever period ends from here on, and whatever the score is then, this game goes on if `was`
// would have. It has each regulation period that `was` had to come, and its overtime.
spec fn Game.has_all_to_come_of(self, was: Game) -> Bool {
  reached = was.period_reached() else return true
  (had, has) = (was.latest.preset, @latest.preset)
  every last: Ended, score: Score {
    if last.period.stage is :regulation(number) and number >= reached {
      (has_periods_left(last, has) or not has_periods_left(last, had))
        and (not is_owed_overtime(last, had, score)
          or is_owed_overtime(last, has, score)
          or (has_periods_left(last, has) and has.overtime is not none))
    }
  }
}

// What a period's clock shows once its time has run out.
spec fn end_of(period: Period) -> Duration {
  if period.version.preset.direction is :down { 0s } else { period.length() }
}

// The game after an action, or none if that's refused.
spec fn Game.tried(self, action: Action, now: Moment) -> Game? {
  @after(action, now) catch _ { return none }
}

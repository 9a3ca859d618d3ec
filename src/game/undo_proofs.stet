// Proofs that an operator's mistake can be taken back.
part of game

// A sudden-death score that's taken back, however much later, leaves the game just as if the clock
// had been stopped instead.
pub proof fn disallowed_score_costs_nothing(
  game: Game,
  mistake: Action,
  now: Moment,
  later: Moment,
) {
  require game.at(now).phase is :playing(period) and period.is_sudden_death()
  require mistake is :score(_, _) | :correct(_, _)

  claim if game.tried(mistake, now) is some(won) and won.is_over() {
    won.tried(:correct(game.score, none), later) == game.tried(:stop_clock, now)
  }
}

// A period that's ended by a mistyped time can always be put back, until something else is done.
// However much later that is, it leaves the game just as if the clock had been stopped instead.
pub proof fn mistyped_end_costs_nothing(game: Game, now: Moment, later: Moment) {
  require game.at(now).phase is :playing(_)

  claim if game.at(now).phase is :playing(period) {
    game.tried_setting(period.stage, end_of(period), now) is some(ended)
      and ended.phase is not :playing(_)
      and ended.tried_setting(period.stage, period.clock(now), later)
        == game.tried(:stop_clock, now)
  }
}

spec fn Game.tried_setting(self, stage: Stage, clock: Duration, now: Moment) -> Game? {
  if clock < 0s { return none }
  (game, _) = try (@with_clock(stage, clock, now) catch _ { return none })
  game
}

// A wrong switch can be undone, however much later, until the game finishes or something else is
// done.
pub proof fn mistaken_switch_costs_nothing(
  game: Game,
  mistake: Version,
  now: Moment,
  later: Moment,
) {
  claim if game.tried_switching(mistake, now) is some(switched)
      and not switched.at(later).is_over() {
    switched.tried_switching(game.latest, later) == game.at(now).at(later)
  }
}

spec fn Game.tried_switching(self, version: Version, now: Moment) -> Game? {
  @switched_to(version, now, may_cut_short: true) catch _ { none }
}

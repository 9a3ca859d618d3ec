// How a game gets new rules, from an edit of its preset or a switch to another.
part of game

// The game once it has been given this version, by an edit of its preset or a switch to another.
// During a period the version only waits in `latest`. During a break it takes effect, and so may
// end the game by removing what was to follow. A game that's over keeps its rules, which also
// decide whether a correction leads to overtime. Pass `may_cut_short` only if the operator has
// confirmed.
pub fn Game.with_version(
  self,
  take version: Version,
  now: Moment,
  may_cut_short: Bool = false,
) -> Game {
  spec before = @at(now)
  claim never panics

  // It's refused just if it would cut the game short, and that hasn't been confirmed.
  claim fails
    == (not may_cut_short
      and before.period_reached() is some(reached)
      and cuts_short(reached, @latest.preset, version.preset))

  // So without that, a game under way never loses a period or its overtime.
  claim if succeeds and not may_cut_short { result.has_all_to_come_of(before) }

  // Nor does the new version end it, at once or when the period runs out.
  claim if succeeds and not may_cut_short {
    every later: Moment {
      if result.at(later).is_over() { before.at(later).is_over() }
    }
  }

  claim if succeeds { result.score == @score }
  claim if succeeds {
    if before.is_over() { result == before } else { result.latest == version }
  }

  // It doesn't touch the period in progress, begin one, or restart a game that's over.
  claim if succeeds {
    if before.phase is :on_break(last) {
      result.phase == :on_break(last) or result.phase == :finished(last)
    } else {
      result.phase == before.phase
    }
  }

  claim if succeeds and before.phase is :on_break(_) { result.is_rightly_decided() }
  claim if succeeds { game_rules.leaves_no_early_draw(self, result) }

  game = @at(now)
  if game.is_cut_short_by(version.preset) and not may_cut_short { fail Refusal.cuts_game_short }
  match game.phase {
    :on_break(last) => decide(last, version, game.score)
    :finished(_) | :called_off => game
    :not_started | :playing(_) => Game { ..game, latest: version }
  }
}

// The game once it has been switched to another preset, which takes effect just as an edit does.
// Returns none if that's the preset that it was last given, which changes nothing.
pub fn Game.switched_to(self, version: Version, now: Moment, may_cut_short: Bool = false) -> Game? {
  spec before = @at(now)
  spec is_another = version.preset_id != @latest.preset_id
  claim never panics

  // It's refused for the first of these reasons that applies, and for no other.
  claim if before.is_over() {
    fails Refusal.game_over
  } else if is_another
      and not may_cut_short
      and before.period_reached() is some(reached)
      and cuts_short(reached, @latest.preset, version.preset) {
    fails Refusal.cuts_game_short
  } else {
    succeeds and (result is not none) == is_another
  }

  // It's the same game, with its score and the period that it's in or has just played.
  claim if succeeds and result is some(game) {
    game.latest == version
      and game.score == @score
      and if before.phase is :on_break(last) {
        game.is_rightly_decided()
          and (game.phase == :on_break(last) or game.phase == :finished(last))
      } else {
        game.phase == before.phase
      }
  }

  // Unless it's confirmed, a game under way never loses a period or its overtime.
  claim if succeeds and result is some(game) and not may_cut_short {
    game.has_all_to_come_of(before)
  }

  // Nor does such a switch end it, at once or when the period runs out.
  claim if succeeds and result is some(game) and not may_cut_short {
    every later: Moment {
      if game.at(later).is_over() { before.at(later).is_over() }
    }
  }

  if @at(now).is_over() { fail Refusal.game_over }
  if version.preset_id == @latest.preset_id { return none }
  @with_version(version, now, may_cut_short)
}

// The score may yet change, so it plays no part in this.
fn Game.is_cut_short_by(self, given: Preset) -> Bool {
  stage = match @phase {
    :playing(period) => period.stage
    :on_break(last) => last.period.stage
    :not_started | :finished(_) | :called_off => return false
  }

  :regulation(number) = stage else return false
  was = @latest.preset
  max(number, given.periods) < was.periods or (was.overtime is not none and given.overtime is none)
}

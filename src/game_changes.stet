// What the routes that change a game share. A route gets the game from `game_to_change`, changes it
// with one of the `apply_` functions, and stores the result with `save_current`.
//
// The `apply_` functions turn a refusal into a 409. Their claims hand the proofs of `State.rules`
// just the facts that those need, since they get lost in all that's known of a Game's methods.
import error
import server/http
import server/private_rows { Private }
import ./access { Viewer }
import ./game { Action, ClockJump, Game, Refusal }
import ./game_rules
import ./period { Stage }
import ./preset { Version }
import ./state { State, Venue }

// A Bool in a query would also accept words such as "yes" and "1".
pub type Answer = yes | no

pub Answer is http.Query {
  yes as "true"
  no as "false"
}

// How an operator confirms an edit or a switch that cuts the game short.
pub data Confirmation is http.Query { cut_game_short: Answer = :no }

pub fn Confirmation.may_cut_short(self) -> Bool { @cut_game_short is :yes }

// Only a venue's current game can be changed.
pub fn game_to_change(state: State, viewer: Viewer, id: Str) -> Game {
  game = viewer.game(state, id)
  if viewer.venue(state).current_game != id { fail error.conflict(code: "not_the_current_game") }
  game
}

pub fn apply_action(game: Game, action: Action, now: Moment) -> Game {
  claim if succeeds { game_rules.gets_no_new_rules(game, result) }
  claim if succeeds { game_rules.keeps_its_period(game, result, now) }
  claim if succeeds { game_rules.moves_on_in_order(game, result, now) }
  claim if succeeds { game_rules.keeps_its_last_rules(game, result, now) }
  claim if succeeds { game_rules.leaves_no_early_draw(game, result) }

  game.after(action, now) catch refusal { fail conflict_for(refusal) }
}

pub fn apply_clock(game: Game, stage: Stage, clock: Duration, now: Moment) -> (Game, ClockJump)? {
  require clock >= 0s
  claim if succeeds and result is some((changed, jump)) {
    is_true_jump(game, changed, jump, now)
      and identical(changed.latest, game.latest)
      and changed.phase is not :called_off
      and game_rules.leaves_no_early_draw(game, changed)
  }

  game.with_clock(stage, clock, now) catch refusal { fail conflict_for(refusal) }
}

// Unless this is opaque, the proofs of the other rules get lost in it.
spec fn is_true_jump(before: Game, after: Game, jump: ClockJump, now: Moment) -> Bool {
  opaque
  game_rules.makes_jump(before, after, jump, now)
}

pub fn apply_switch(game: Game, version: Version, now: Moment, may_cut_short: Bool) -> Game? {
  claim if succeeds and result is some(switched) {
    switched.latest == version
      and switched.score == game.score
      and game_rules.keeps_its_period(game, switched, now)
      and game_rules.moves_on_in_order(game, switched, now)
      and game_rules.keeps_its_last_rules(game, switched, now)
      and game_rules.leaves_no_early_draw(game, switched)
  }

  game.switched_to(version, now, may_cut_short) catch refusal { fail conflict_for(refusal) }
}

// Call this in the change that saves an edit of a preset, so that the current game gets it.
pub fn pass_on_edit(
  edit state: State,
  viewer: Viewer,
  version: Version,
  now: Moment,
  may_cut_short: Bool,
) {
  (id, current) = viewer.current_game(state) else return
  if current.latest.preset_id != version.preset_id { return }
  game = current.with_version(version, now, may_cut_short) catch refusal {
    fail conflict_for(refusal)
  }

  save_current(edit state, viewer, id, game)
}

pub fn save_current(edit state: State, viewer: Viewer, id: Str, game: Game) {
  state.games.put((viewer.venue_id(), id), Private(viewer.venue_id(), game))
  venue = viewer.venue(state)
  update_board(edit state, viewer, venue)

  // `State.rules` needs to know that the game hasn't been replaced, and that displays are woken.
  prove viewer.venue(state).current_game == venue.current_game
  prove viewer.venue(state).board_revision > venue.board_revision
}

pub fn set_current(edit state: State, viewer: Viewer, current_game: Str?) {
  venue = viewer.venue(state)
  spec revision = venue.board_revision
  update_board(edit state, viewer, Venue { ..venue, current_game })

  // `State.rules` needs to know that displays are woken.
  prove viewer.venue(state).board_revision > revision
}

// This wakes the venue's displays.
fn update_board(edit state: State, viewer: Viewer, venue: Venue) {
  updated = Venue { ..venue, board_revision: venue.board_revision + 1 }
  state.venues.put(viewer.venue_id(), Private(viewer.venue_id(), updated))
}

fn conflict_for(refusal: Refusal) -> error.Error {
  match refusal {
    :not_started => error.conflict(code: "not_started")
    :period_in_progress => error.conflict(code: "period_in_progress")
    :no_period_in_progress => error.conflict(code: "no_period_in_progress")
    :game_over => error.conflict(code: "game_over")
    :score_too_high => error.conflict(code: "score_too_high")
    :score_changed => error.conflict(code: "score_changed")
    :cuts_game_short => error.conflict(code: "cuts_game_short")
    :wrong_period => error.conflict(code: "wrong_period")
    :clock_out_of_range => error.conflict(code: "clock_out_of_range")
  }
}

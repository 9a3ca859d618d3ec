// The routes with which operators run a game. A venue's newest game is its current one, and only
// that can be changed.
import error
import json { Json }
import server/http { Created, Reply, Request, Response, SignedIn }
import server/private_rows { Private }
import server/verbs { Verbs }
import ./access { Viewer }
import ./game { Action, Game, Points, PointsScored, Refusal, Score, Side }
import ./game_rules
import ./game_view { GameView }
import ./paging { Page, Wanted }
import ./preset { Version }
import ./state { database, State, Venue }

const max_games_per_venue = 10_000

pub fn add_routes(edit router: http.Router<Text>) {
  router.with(access.displays_too, group => {
    group.read("GET /venues/:venue/games", list)
    group.read("GET /venues/:venue/games/:id", show)
  })

  router.write("POST /venues/:venue/games", create)
  router.write("DELETE /venues/:venue/games/:id", delete)
  router.write("POST /venues/:venue/games/:id/begin-period", begin_period)
  router.write("POST /venues/:venue/games/:id/stop-clock", stop_clock)
  router.write("POST /venues/:venue/games/:id/start-clock", start_clock)
  router.write("POST /venues/:venue/games/:id/points", add_points)
  router.write("PUT /venues/:venue/games/:id/score", correct_score)
  router.write("POST /venues/:venue/games/:id/call-off", call_off)
}

// Newest first.
fn list(caller: SignedIn<Text>, request: Request, venue: Str, wanted: Wanted) -> Page<GameView> {
  (now, accounts) = (Clock.now(), database.members())
  database.read(request, state => {
    viewer = access.viewer_for(state, accounts, caller, venue)
    rows = state.games.all().under(venue).reversed()
    Page(rows.page(wanted.from, wanted.limit, ((_, id), row) => {
      GameView(id, viewer.open(row), now)
    }))
  })
}

fn show(caller: SignedIn<Text>, request: Request, venue: Str, id: Str) -> GameView {
  (now, accounts) = (Clock.now(), database.members())
  database.read(request, state => {
    GameView(id, access.viewer_for(state, accounts, caller, venue).game(state, id), now)
  })
}

data NewGame is Json { preset_id: Text }

fn create(caller: SignedIn<Text>, request: Request, venue: Str, new: NewGame) -> Response {
  database.write(request, caller, (state, tx) => {
    viewer = access.writer_for(state, tx, venue)
    saved = Game(viewer.preset(state, new.preset_id))
    if viewer.current_game(state) is some((previous_id, previous)) {
      ended = previous.at(tx.now)
      if not ended.is_over() { fail error.conflict(code: "game_not_over") }

      // Saving its end keeps it over even if the machine's time is set back.
      state.games.put((venue, previous_id), Private(venue, ended))
    }

    if state.games.count_under(venue) >= max_games_per_venue {
      fail error.conflict(code: "too_many_games")
    }

    id = tx.new_id()
    state.games.insert((venue, id), Private(venue, saved))
    set_current(edit state, viewer, id)
    Created(GameView(id, saved, tx.now)).respond()
  })
}

fn delete(caller: SignedIn<Text>, request: Request, venue: Str, id: Str) -> Response {
  database.write(request, caller, (state, tx) => {
    viewer = access.writer_for(state, tx, venue)
    if not viewer.game(state, id).at(tx.now).is_over() {
      fail error.conflict(code: "game_not_over")
    }

    state.games.remove((venue, id))
    _ = state.corrections.remove_range(:under((venue, id)))
    if viewer.venue(state).current_game == id { set_current(edit state, viewer, none) }
    http.empty(204)
  })
}

fn begin_period(caller: SignedIn<Text>, request: Request, venue: Str, id: Str) -> Response {
  act(caller, request, venue, id, :begin_period)
}

fn stop_clock(caller: SignedIn<Text>, request: Request, venue: Str, id: Str) -> Response {
  act(caller, request, venue, id, :stop_clock)
}

fn start_clock(caller: SignedIn<Text>, request: Request, venue: Str, id: Str) -> Response {
  act(caller, request, venue, id, :start_clock)
}

data Scored is Json { side: Side, points: PointsScored = 1 }

fn add_points(
  caller: SignedIn<Text>,
  request: Request,
  venue: Str,
  id: Str,
  scored: Scored,
) -> Response {
  act(caller, request, venue, id, :score(scored.side, scored.points))
}

// Unlike a Score, this has no defaults, so a side that's left out is refused.
data SeenScore { home: Points, away: Points }

data Corrected { home: Points, away: Points, from: SeenScore? }

// A null `from` is refused, so that a client's slip doesn't turn the check off.
Corrected is Json { null_is_none = false }

fn correct_score(
  caller: SignedIn<Text>,
  request: Request,
  venue: Str,
  id: Str,
  corrected: Corrected,
) -> Response {
  to = Score { home: corrected.home, away: corrected.away }
  from = corrected.from.map(seen => Score { home: seen.home, away: seen.away })
  act(caller, request, venue, id, :correct(to, from))
}

fn call_off(caller: SignedIn<Text>, request: Request, venue: Str, id: Str) -> Response {
  act(caller, request, venue, id, :call_off)
}

// Call this in the change that saves an edit of a preset, so that the current game gets it.
pub fn pass_on_edit(
  edit state: State,
  viewer: Viewer,
  version: Version,
  now: Moment,
  may_cut_short: Bool,
) {
  (id, current) = viewer.current_game(state) else return
  if current.latest.preset_id != version.preset_id { return }
  game = current.with_version(version, now, may_cut_short) catch refusal {
    fail conflict_for(refusal)
  }

  save_current(edit state, viewer, id, game)
}

fn act(caller: SignedIn<Text>, request: Request, venue: Str, id: Str, action: Action) -> Response {
  database.write(request, caller, (state, tx) => {
    viewer = access.writer_for(state, tx, venue)
    saved = play(game_to_change(state, viewer, id), action, tx.now)
    save_current(edit state, viewer, id, saved)
    http.json_of(200, GameView(id, saved, tx.now))
  })
}

pub fn game_to_change(state: State, viewer: Viewer, id: Str) -> Game {
  saved = viewer.game(state, id)
  if viewer.venue(state).current_game != id { fail error.conflict(code: "not_the_current_game") }
  saved
}

fn play(game: Game, action: Action, now: Moment) -> Game {
  // This is all that `State.rules` needs. Its proof gets lost among the claims of `Game.after`.
  claim if succeeds { game_rules.gets_no_new_rules(game, result) }
  claim if succeeds { game_rules.keeps_its_period(game, result, now) }
  claim if succeeds { game_rules.moves_on_in_order(game, result, now) }
  claim if succeeds { game_rules.keeps_its_last_rules(game, result, now) }
  claim if succeeds { game_rules.leaves_no_early_draw(game, result) }

  game.after(action, now) catch refusal { fail conflict_for(refusal) }
}

pub fn save_current(edit state: State, viewer: Viewer, id: Str, saved: Game) {
  state.games.put((viewer.venue_id(), id), Private(viewer.venue_id(), saved))
  venue = viewer.venue(state)
  update_board(edit state, viewer, venue)

  // `State.rules` needs to know that the game hasn't been replaced, and that displays are woken.
  prove viewer.venue(state).current_game == venue.current_game
  prove viewer.venue(state).board_revision > venue.board_revision
}

fn set_current(edit state: State, viewer: Viewer, current_game: Str?) {
  venue = viewer.venue(state)
  spec revision = venue.board_revision
  update_board(edit state, viewer, Venue { ..venue, current_game })

  // `State.rules` needs to know that displays are woken.
  prove viewer.venue(state).board_revision > revision
}

// This wakes the venue's displays.
fn update_board(edit state: State, viewer: Viewer, venue: Venue) {
  updated = Venue { ..venue, board_revision: venue.board_revision + 1 }
  state.venues.put(viewer.venue_id(), Private(viewer.venue_id(), updated))
}

pub fn conflict_for(refusal: Refusal) -> error.Error {
  match refusal {
    :not_started => error.conflict(code: "not_started")
    :period_in_progress => error.conflict(code: "period_in_progress")
    :no_period_in_progress => error.conflict(code: "no_period_in_progress")
    :game_over => error.conflict(code: "game_over")
    :score_too_high => error.conflict(code: "score_too_high")
    :score_changed => error.conflict(code: "score_changed")
    :cuts_game_short => error.conflict(code: "cuts_game_short")
    :wrong_period => error.conflict(code: "wrong_period")
    :clock_out_of_range => error.conflict(code: "clock_out_of_range")
  }
}

// The routes with which operators run a game. A venue's newest game is its current one, and only
// that can be changed.
import error
import json { Json }
import server/http { Created, Reply, Request, Response, SignedIn }
import server/private_rows { Private }
import server/verbs { Verbs }
import ./access
import ./game { Action, Game, Points, PointsScored, Score, Side }
import ./game_changes
import ./game_view { GameView }
import ./paging { Page, Wanted }
import ./state { database }

const max_games_per_venue = 10_000

pub fn add_routes(edit router: http.Router<Text>) {
  router.with(access.displays_too, group => {
    group.read("GET /venues/:venue/games", list)
    group.read("GET /venues/:venue/games/:id", show)
  })

  router.write("POST /venues/:venue/games", create)
  router.write("DELETE /venues/:venue/games/:id", delete)
  router.write("POST /venues/:venue/games/:id/begin-period", begin_period)
  router.write("POST /venues/:venue/games/:id/stop-clock", stop_clock)
  router.write("POST /venues/:venue/games/:id/start-clock", start_clock)
  router.write("POST /venues/:venue/games/:id/points", add_points)
  router.write("PUT /venues/:venue/games/:id/score", correct_score)
  router.write("POST /venues/:venue/games/:id/call-off", call_off)
}

// Newest first.
fn list(caller: SignedIn<Text>, request: Request, venue: Str, wanted: Wanted) -> Page<GameView> {
  (now, accounts) = (Clock.now(), database.members())
  database.read(request, state => {
    viewer = access.viewer_for(state, accounts, caller, venue)
    rows = state.games.all().under(venue).reversed()
    Page(rows.page(wanted.from, wanted.limit, ((_, id), row) => {
      GameView(id, viewer.open(row), now)
    }))
  })
}

fn show(caller: SignedIn<Text>, request: Request, venue: Str, id: Str) -> GameView {
  (now, accounts) = (Clock.now(), database.members())
  database.read(request, state => {
    GameView(id, access.viewer_for(state, accounts, caller, venue).game(state, id), now)
  })
}

data NewGame is Json { preset_id: Text }

fn create(caller: SignedIn<Text>, request: Request, venue: Str, new: NewGame) -> Response {
  database.write(request, caller, (state, tx) => {
    viewer = access.writer_for(state, tx, venue)
    game = Game(viewer.preset(state, new.preset_id))
    if viewer.current_game(state) is some((previous_id, previous)) {
      ended = previous.at(tx.now)
      if not ended.is_over() { fail error.conflict(code: "game_not_over") }

      // Saving its end keeps it over even if the machine's time is set back.
      state.games.put((venue, previous_id), Private(venue, ended))
    }

    if state.games.count_under(venue) >= max_games_per_venue {
      fail error.conflict(code: "too_many_games")
    }

    id = tx.new_id()
    state.games.insert((venue, id), Private(venue, game))
    game_changes.set_current(edit state, viewer, id)
    Created(GameView(id, game, tx.now)).respond()
  })
}

fn delete(caller: SignedIn<Text>, request: Request, venue: Str, id: Str) -> Response {
  database.write(request, caller, (state, tx) => {
    viewer = access.writer_for(state, tx, venue)
    if not viewer.game(state, id).at(tx.now).is_over() {
      fail error.conflict(code: "game_not_over")
    }

    state.games.remove((venue, id))
    _ = state.corrections.remove_range(:under((venue, id)))
    if viewer.venue(state).current_game == id { game_changes.set_current(edit state, viewer, none) }
    http.empty(204)
  })
}

fn begin_period(caller: SignedIn<Text>, request: Request, venue: Str, id: Str) -> Response {
  act(caller, request, venue, id, :begin_period)
}

fn stop_clock(caller: SignedIn<Text>, request: Request, venue: Str, id: Str) -> Response {
  act(caller, request, venue, id, :stop_clock)
}

fn start_clock(caller: SignedIn<Text>, request: Request, venue: Str, id: Str) -> Response {
  act(caller, request, venue, id, :start_clock)
}

data Scored is Json { side: Side, points: PointsScored = 1 }

fn add_points(
  caller: SignedIn<Text>,
  request: Request,
  venue: Str,
  id: Str,
  scored: Scored,
) -> Response {
  act(caller, request, venue, id, :score(scored.side, scored.points))
}

// Unlike a Score, this has no defaults, so a side that's left out is refused.
data SeenScore { home: Points, away: Points }

data Corrected { home: Points, away: Points, from: SeenScore? }

// A null `from` is refused, so that a client's slip doesn't turn the check off.
Corrected is Json { null_is_none = false }

fn correct_score(
  caller: SignedIn<Text>,
  request: Request,
  venue: Str,
  id: Str,
  corrected: Corrected,
) -> Response {
  to = Score { home: corrected.home, away: corrected.away }
  from = corrected.from.map(seen => Score { home: seen.home, away: seen.away })
  act(caller, request, venue, id, :correct(to, from))
}

fn call_off(caller: SignedIn<Text>, request: Request, venue: Str, id: Str) -> Response {
  act(caller, request, venue, id, :call_off)
}

fn act(caller: SignedIn<Text>, request: Request, venue: Str, id: Str, action: Action) -> Response {
  database.write(request, caller, (state, tx) => {
    viewer = access.writer_for(state, tx, venue)
    before = game_changes.game_to_change(state, viewer, id)
    game = game_changes.apply_action(before, action, tx.now)
    game_changes.save_current(edit state, viewer, id, game)
    http.json_of(200, GameView(id, game, tx.now))
  })
}

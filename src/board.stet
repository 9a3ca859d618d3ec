// What a scoreboard display fetches, and how it learns of a change.
import error
import json { Json }
import server/api_keys
import server/http { Request, SignedIn }
import server/updates
import server/verbs { Verbs }
import ./access
import ./game_view { GameView }
import ./state { database }

pub fn add_routes(edit router: http.Router<Text>) {
  router.with(access.displays_only, group => {
    group.read("GET /board", show_own)
    group.stream("GET /board/events", watch_own)
  })

  router.with(access.displays_too, group => {
    group.read("GET /venues/:venue/board", show)
    group.stream("GET /venues/:venue/board/events", watch)
  })
}

// `game` is null if the venue has no current game.
data Board { venue_id: Text, venue_name: Text, game: GameView? }
Board is Json { writes_null = true }

fn show(caller: SignedIn<Text>, request: Request, venue: Str) -> Board {
  (now, accounts) = (Clock.now(), database.members())
  database.read(request, state => {
    viewer = access.viewer_for(state, accounts, caller, venue)
    game = viewer.current_game(state).map(((id, current)) => GameView(id, current, now))
    Board { venue_id: venue, venue_name: viewer.venue(state).name, game }
  })
}

// Sends a `changed` event at once, and again whenever the board should be fetched again.
fn watch(caller: SignedIn<Text>, edit out: http.Stream, request: Request, venue: Str) {
  updates.notify_on_change(request, caller.id, edit out, () => {
    state = database.state()
    viewer = access.viewer_for(state, database.members(), caller, venue)

    // Nothing is saved when a period runs out, so the revision alone would miss that.
    is_playing =
      viewer.current_game(state) is some((_, game)) and game.at(Clock.now()).phase is :playing(_)
    some((viewer.venue(state).board_revision, is_playing))
  })
}

// A display needs no setting but its key.
fn own_venue(display: SignedIn<Text>) -> Text {
  error.found(api_keys.team_of(database.members(), display))
}

fn show_own(display: SignedIn<Text>, request: Request) -> Board {
  show(display, request, own_venue(display))
}

fn watch_own(display: SignedIn<Text>, edit out: http.Stream, request: Request) {
  watch(display, edit out, request, own_venue(display))
}

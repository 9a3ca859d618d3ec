// What a scoreboard display fetches.
import error
import json { Json }
import server/api_keys
import server/http { Request, SignedIn }
import server/verbs { Verbs }
import ./access
import ./game_view { GameView }
import ./games
import ./state { database }

pub fn add_routes(edit router: http.Router<Text>) {
  router.with(access.displays_only, group => group.read("GET /board", show_own))
  router.with(access.displays_too, group => group.read("GET /venues/:venue/board", show))
}

// `game` is null if the venue has no current game.
data Board { venue_id: Text, venue_name: Text, game: GameView? }
Board is Json { writes_null = true }

fn show(caller: SignedIn<Text>, request: Request, venue: Str) -> Board {
  (now, accounts) = (Clock.now(), database.members())
  database.read(request, state => {
    viewer = access.viewer_for(state, accounts, caller, venue)
    game = viewer.current_game(state).map(((id, saved)) => games.view(id, saved, now))
    Board { venue_id: venue, venue_name: viewer.venue(state).name, game }
  })
}

// A display needs no setting but its key.
fn show_own(display: SignedIn<Text>, request: Request) -> Board {
  show(display, request, error.found(api_keys.team_of(database.members(), display)))
}

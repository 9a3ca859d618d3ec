// Who may do what. Handlers can look inside a venue's rows only through a Viewer. Another venue's
// rows get 404, as if they didn't exist.
import error
import settings
import server/api_keys
import server/http { SignedIn }
import server/members { Members }
import server/private_rows { Private, Reader }
import server/saved_state { Tx }
import ./game { Game }
import ./preset { Version }
import ./state { State, Venue }
import ./venue_creators { VenueCreators }

// A display's key gets 401 from every route that isn't under one of these.
pub const displays_too: http.Options = http.Options { caller_kinds: ["_", "team_key"] }
pub const displays_only: http.Options = http.Options { caller_kinds: ["team_key"] }

// The right to read one venue's rows.
pub check Viewer { reader: Reader }

// Lets in the venue's operators and its displays.
pub fn viewer_for(
  state: State,
  accounts: Members,
  caller: SignedIn<Text>,
  venue_id: Str,
) -> Viewer {
  claim if api_keys.team_of(accounts, caller) is some(own_venue) {
    succeeds == (own_venue == venue_id)
  } else {
    succeeds == state.operators.has((venue_id, caller.id))
  }

  claim if succeeds { result.reader.owner == venue_id }

  is_let_in = match api_keys.team_of(accounts, caller) {
    some(own_venue) => own_venue == venue_id
    none => state.operators.has((venue_id, caller.id))
  }

  if not is_let_in { fail error.not_found() }
  Viewer { reader: private_rows.read_as(venue_id) }
}

// Use this inside a change. It lets in only the venue's operators.
pub fn writer_for(state: State, tx: Tx, venue_id: Str) -> Viewer {
  claim succeeds == state.operators.has((venue_id, tx.user_id))
  claim if succeeds { result.reader.owner == venue_id }

  if not state.operators.has((venue_id, tx.user_id)) { fail error.not_found() }
  Viewer { reader: private_rows.read_as(venue_id) }
}

// Use this inside a change that creates a venue.
pub fn check_venue_creator(tx: Tx) {
  if not settings.Given<VenueCreators>.get().includes(tx.members, tx.user_id) {
    fail error.forbidden(code: "not_a_venue_creator")
  }
}

pub fn Viewer.venue_id(self) -> Str { @reader.owner }

// Fails with 404 unless there is a row, and it's from the viewer's venue.
pub fn Viewer.open<T: Copy + Owned>(self, row: Private<T>?) -> T {
  claim succeeds == (row is some(stored) and stored.owner == @reader.owner)

  found = row else fail error.not_found()
  found.read(@reader) else fail error.not_found()
}

pub fn Viewer.venue(self, state: State) -> Venue { @open(state.venues.get(@reader.owner)) }

pub fn Viewer.preset(self, state: State, id: Str) -> Version {
  Version(id, @open(state.presets.get((@reader.owner, id))))
}

pub fn Viewer.game(self, state: State, id: Str) -> Game {
  @open(state.games.get((@reader.owner, id)))
}

// Returns it with its id.
pub fn Viewer.current_game(self, state: State) -> (Text, Game)? {
  id = try @venue(state).current_game
  (id, @game(state, id))
}

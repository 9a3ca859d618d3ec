// The routes with which operators register a venue's displays. Each display gets a key of its own,
// which belongs to the venue, so a scoreboard doesn't go dark when a volunteer resets a password.
import json { Json }
import server/account
import server/api_keys
import server/http { Created, Reply, Request, Response, SignedIn }
import server/members { Members }
import server/verbs { Verbs }
import ./access
import ./name { Name }
import ./state { database }

pub fn add_routes(edit router: http.Router<Text>) {
  router.read("GET /venues/:venue/displays", list)
  router.with(members.slow, group => group.write("POST /venues/:venue/displays", register))
  router.write("DELETE /venues/:venue/displays/:id", revoke)
}

data DisplayView {
  id: Text,
  name: Text,
  registered_by: Text?,
  registered_by_name: Text?,
  last_seen_at: Moment?,
}

DisplayView is Json { writes_null = true }

fn DisplayView.new(key: api_keys.Key, accounts: Members) -> DisplayView {
  creator = key.creator.map(id => accounts.get(id) else panic("accounts are never removed"))
  DisplayView {
    id: key.id,
    name: key.label,
    registered_by: key.creator,
    registered_by_name: creator?.name,
    last_seen_at: key.last_used_at,
  }
}

// The library allows a venue 100 keys, so they fit in one reply.
data Displays is Json { items: List<DisplayView> }

fn list(caller: SignedIn<Text>, venue: Str) -> Displays {
  accounts = database.members()
  _ = access.viewer_for(database.state(), accounts, caller, venue)
  Displays { items: api_keys.list(accounts, :team(venue)).map(key => DisplayView(key, accounts)) }
}

// A key outlasts the session that makes it, so this needs the password unless the operator has just
// logged in.
data NewDisplay is Json { name: Name, password: account.Password? = none }

fn register(caller: SignedIn<Text>, request: Request, venue: Str, new: NewDisplay) -> Response {
  // Refuse a stranger before the library can tell them that the venue has too many keys.
  _ = access.viewer_for(database.state(), database.members(), caller, venue)
  api_keys.create(
    request,
    caller,
    new.password,
    new.name,
    database,
    password_grace: 10m,
    rights: :team(venue),
    prefix: "display_",
    (state, tx, key) => {
      _ = access.writer_for(state, tx, venue)
      Created(DisplayView(key, tx.members)).respond()
    },
  )
}

fn revoke(caller: SignedIn<Text>, request: Request, venue: Str, id: Str) -> Response {
  database.write(request, caller, (state, tx) => {
    _ = access.writer_for(state, tx, venue)
    api_keys.revoke(edit tx, :team(venue), id)
    http.empty(204)
  })
}

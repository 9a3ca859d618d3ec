// The routes for the volunteers who share a venue. They all have the same rights.
import error
import json { Json }
import server/http { Created, Reply, Request, Response, SignedIn }
import server/verbs { Verbs }
import ./access
import ./address { account_at }
import ./paging { Page, Wanted }
import ./state { database, Operator }

const max_operators_per_venue = 1_000

pub fn add_routes(edit router: http.Router<Text>) {
  router.read("GET /venues/:venue/operators", list)
  router.write("POST /venues/:venue/operators", add)
  router.write("DELETE /venues/:venue/operators/:id", remove)
}

data OperatorView is Json { id: Text, name: Text, added_at: Moment }

fn list(caller: SignedIn<Text>, venue: Str, wanted: Wanted) -> Page<OperatorView> {
  // The accounts are read second, so that they include every operator in the state.
  state = database.state()
  accounts = database.members()
  _ = access.viewer_for(state, accounts, caller, venue)
  Page(state.operators.all().under(venue).page(wanted.from, wanted.limit, ((_, id), operator) => {
    account = accounts.get(id) else panic("accounts are never removed")
    OperatorView { id, name: account.name, added_at: operator.added_at }
  }))
}

data NewOperator is Json { name: Text }

fn add(caller: SignedIn<Text>, request: Request, venue: Str, new: NewOperator) -> Response {
  database.write(request, caller, (state, tx) => {
    _ = access.writer_for(state, tx, venue)
    account = account_at(tx.members, new.name) else fail error.new(404, code: "no_such_account")
    if state.operators.has((venue, account.id)) { fail error.conflict(code: "already_an_operator") }
    if state.operators.count_under(venue) >= max_operators_per_venue {
      fail error.conflict(code: "too_many_operators")
    }

    state.operators.insert((venue, account.id), Operator { added_at: tx.now })
    Created(OperatorView { id: account.id, name: account.name, added_at: tx.now }).respond()
  })
}

fn remove(caller: SignedIn<Text>, request: Request, venue: Str, id: Str) -> Response {
  database.write(request, caller, (state, tx) => {
    _ = access.writer_for(state, tx, venue)
    if not state.operators.has((venue, id)) { fail error.not_found() }
    if state.operators.count_under(venue) == 1 { fail error.conflict(code: "last_operator") }
    state.operators.remove((venue, id))

    // Otherwise, repeating an earlier write's Idempotency-Key would still get them its stored
    // reply, which shows the venue's data.
    tx.withhold_stored_responses(id)
    http.empty(204)
  })
}

// The routes for venues.
import error
import json { Json }
import server/http { Created, Reply, Request, Response, SignedIn }
import server/private_rows { Private }
import server/verbs { Verbs }
import ./access
import ./name { Name }
import ./paging { Page, Wanted }
import ./state { database, Operator, Venue }

const max_venues_per_creator = 100

pub fn add_routes(edit router: http.Router<Text>) {
  router.read("GET /venues", list)
  router.write("POST /venues", create)
}

data NewVenue is Json { name: Name }
data VenueView is Json { id: Text, name: Text }

fn list(caller: SignedIn<Text>, request: Request, wanted: Wanted) -> Page<VenueView> {
  accounts = database.members()
  database.read(request, state => {
    rows = state.operators.all_with_key(it => it.member, caller.id)
    Page(rows.page(wanted.from, wanted.limit, ((id, _), _) => {
      VenueView { id, name: access.viewer_for(state, accounts, caller, id).venue(state).name }
    }))
  })
}

fn create(caller: SignedIn<Text>, request: Request, new: NewVenue) -> Response {
  database.write(request, caller, (state, tx) => {
    access.check_venue_creator(tx)
    if state.venues.count_by(it => it.creator, tx.user_id) >= max_venues_per_creator {
      fail error.conflict(code: "too_many_venues")
    }

    id = tx.new_id()
    state.venues.insert(id, Private(id, Venue { name: new.name, creator: tx.user_id }))
    state.operators.put((id, tx.user_id), Operator { added_at: tx.now })
    Created(VenueView { id, name: new.name }).respond()
  })
}

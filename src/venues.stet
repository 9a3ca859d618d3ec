// The routes for venues.
import error
import json { Json }
import server/http { Created, Reply, Request, Response, SignedIn }
import server/private_rows { Private }
import server/verbs { Verbs }
import ./state { database, Name, Venue }

const max_venues_per_creator = 100

pub fn add_routes(edit router: http.Router<Text>) { router.write("POST /venues", create) }

data NewVenue is Json { name: Name }
data VenueView is Json { id: Text, name: Text }

fn create(caller: SignedIn<Text>, request: Request, new: NewVenue) -> Response {
  database.write(request, caller, (state, tx) => {
    if state.venues.count_by(it => it.creator, tx.user_id) >= max_venues_per_creator {
      fail error.conflict(code: "too_many_venues")
    }

    id = tx.new_id()
    state.venues.insert(id, Private(id, Venue { name: new.name, creator: tx.user_id }))
    Created(VenueView { id, name: new.name }).respond()
  })
}

// These tests break each rule in `State.rules` on purpose. The routes never do, so nothing else
// would notice if a rule were weakened or removed.

fn is_allowed(user_id: Str, make_edit: fn(edit State)) -> Bool {
  before = State {}
  var after = copy before, tx = saved_state.fake_tx(user_id, Moment.epoch())
  make_edit(edit after)
  saved_state.run_rules(before, after, edit tx)
  tx.broken_rule is none
}

fn venue_row(owner: Str) -> Private<Venue> { Private(owner, Venue { name: "A", creator: "ann" }) }

test "a row belongs to the venue that it's filed under" {
  expect is_allowed("ann", state => state.venues.put("rink", venue_row("rink")))
  expect not is_allowed("ann", state => state.venues.put("rink", venue_row("gym")))
}

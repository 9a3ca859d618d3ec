// These tests break each rule in `State.rules` on purpose. The routes never do, so nothing else
// would notice if a rule were weakened or removed.
import ./samples { hockey }

// Returns whether the rules let `user_id` make this edit to a State in which Ann runs a rink.
fn is_allowed(user_id: Str, make_edit: fn(edit State)) -> Bool {
  var before = State {}
  before.venues.put("rink", venue_row("rink"))
  before.operators.put(("rink", "ann"), operator)
  var after = copy before, tx = saved_state.fake_tx(user_id, Moment.epoch())
  make_edit(edit after)
  saved_state.run_rules(before, after, edit tx)
  tx.broken_rule is none
}

const first_version = Version { number: 1, preset: hockey }
const saved_game = SavedGame { preset_id: "1", game: Game(first_version) }
const operator = Operator { added_at: Moment.epoch() }

fn venue_row(owner: Str) -> Private<Venue> { Private(owner, Venue { name: "A", creator: "ann" }) }

test "a row belongs to the venue that it's filed under" {
  expect is_allowed("ann", state => state.venues.put("rink", venue_row("rink")))
  expect not is_allowed("ann", state => state.venues.put("rink", venue_row("gym")))
  expect not is_allowed(
    "ann",
    state => state.presets.put(("rink", "1"), Private("gym", first_version)),
  )
  expect not is_allowed("ann", state => state.games.put(("rink", "1"), Private("gym", saved_game)))
}

test "only a venue's operators can change it" {
  user = each("ann", "bo", "")
  is_operator = user == "ann"
  expect is_allowed(user, state => state.venues.remove("rink")) == is_operator
  expect is_allowed(user, state => state.operators.put(("rink", "bo"), operator)) == is_operator
  preset = Private("rink", first_version)
  expect is_allowed(user, state => state.presets.put(("rink", "1"), preset)) == is_operator
  game = Private("rink", saved_game)
  expect is_allowed(user, state => state.games.put(("rink", "1"), game)) == is_operator
}

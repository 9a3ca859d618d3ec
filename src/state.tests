// These tests break each rule in `State.rules` on purpose. The routes never do, so nothing else
// would notice if a rule were weakened or removed.
import ./game { Action, Score, with_forged_score }
import ./preset { Preset }
import ./samples { hockey, soccer }

with settings.Given = settings.give(VenueCreators.anyone)

// Returns whether the rules let `user_id` make this edit to a State in which Ann runs a rink.
fn is_allowed(user_id: Str, make_edit: fn(edit State)) -> Bool {
  var before = State {}
  before.venues.put("rink", venue_row("rink"))
  before.operators.put(("rink", "ann"), operator)
  before.presets.put(("rink", "1"), Private("rink", saved_preset))
  var after = copy before, tx = saved_state.fake_tx(user_id, Moment.epoch())
  make_edit(edit after)
  saved_state.run_rules(before, after, edit tx)
  tx.broken_rule is none
}

const saved_preset = SavedPreset { number: 1, preset: hockey }
const first_version = Version("1", saved_preset)
const new_game = Game(first_version)
const operator = Operator { added_at: Moment.epoch() }

fn venue_row(owner: Str) -> Private<Venue> { Private(owner, Venue { name: "A", creator: "ann" }) }

test "a row belongs to the venue that it's filed under" {
  expect is_allowed("ann", state => state.venues.put("rink", venue_row("rink")))
  expect not is_allowed("ann", state => state.venues.put("rink", venue_row("gym")))
  expect not is_allowed(
    "ann",
    state => state.presets.put(("rink", "1"), Private("gym", saved_preset)),
  )
  expect not is_allowed("ann", state => state.games.put(("rink", "1"), Private("gym", new_game)))
}

test "only a venue's operators can change it" {
  user = each("ann", "bo", "")
  is_operator = user == "ann"
  expect is_allowed(user, state => state.venues.remove("rink")) == is_operator
  expect is_allowed(user, state => state.operators.put(("rink", "bo"), operator)) == is_operator
  preset = Private("rink", saved_preset)
  expect is_allowed(user, state => state.presets.put(("rink", "2"), preset)) == is_operator
  game = Private("rink", new_game)
  expect is_allowed(user, state => state.games.put(("rink", "1"), game)) == is_operator
}

test "only a venue creator can create a venue" {
  expect is_allowed("bo", state => state.venues.put("gym", venue_row("gym")))
  with settings.Given = settings.give(VenueCreators.only(["cy@example.com"])) {
    expect not is_allowed(each("ann", "bo", ""), state => state.venues.put("gym", venue_row("gym")))
    expect is_allowed("ann", state => state.venues.put("rink", venue_row("rink")))
  }
}

const noon = Moment.from_seconds(1_800_014_400)

// Ann's rink, whose current game is "1" and is played by preset "1".
fn rink_with(game: Game) -> State {
  var state = State {}
  state.operators.put(("rink", "ann"), operator)
  state.put_preset(game.latest)
  state.put_game("1", game)
  state.put_board("1", revision: 1)
  state
}

fn State.put_preset(edit self, version: Version) {
  saved = SavedPreset { number: version.number, preset: version.preset }
  @presets.put(("rink", version.preset_id), Private("rink", saved))
}

fn State.put_game(edit self, id: Str, game: Game) {
  @games.put(("rink", id), Private("rink", game))
}

fn State.put_board(edit self, current_game: Str?, revision: Int = 2) {
  venue = Venue { name: "A", creator: "ann", current_game, board_revision: revision }
  @venues.put("rink", Private("rink", venue))
}

// Returns the name of the first rule that this edit of Ann's breaks at noon, or "" if there's none.
fn broken_in(before: State, make_edit: fn(edit State)) -> Text {
  var after = copy before, tx = saved_state.fake_tx("ann", noon)
  make_edit(edit after)
  saved_state.run_rules(before, after, edit tx)
  tx.broken_rule?.text() else ""
}

fn broken_by(game: Game, make_edit: fn(edit State)) -> Text {
  broken_in(rink_with(game), make_edit)
}

fn broken_by_storing(before: Game, after: Game) -> Text {
  broken_by(before, state => {
    state.put_game("1", after)
    state.put_board("1")
  })
}

// A game that began this many periods, an hour apart. The last began `ago` before noon.
fn begun(periods: Int, ago: Duration, version: Version = first_version) -> Game {
  var game = Game(version)
  for later in reverse 0..periods { game = game.after(:begin_period, noon - ago - later * 1h) }
  game
}

const in_order = "periods are played in order, each by one version"

test "a period in progress can't be replaced, rewound or cut short" {
  game = begun(3, 5m)
  action = each(Action.stop_clock, :start_clock, :score(:home, 1), :call_off)
  expect broken_by_storing(game, game.after(action, noon)) == ""

  shorter = Version { ..first_version, preset: Preset { ..hockey, period_seconds: 600 } }
  for bad in [
    Game(first_version),
    begun(3, 5m, shorter),
    begun(2, 5m),
    begun(3, 4m),
    begun(3, 6m),
    game.at(noon + 1h),
    game.after(:score(:home, 1), noon).at(noon + 1h),
  ] {
    expect broken_by_storing(game, bad) == in_order
  }

  expect broken_by(game, state => state.games.remove(("rink", "1"))) == in_order
}

test "sudden death can be cut short, but only by a side that's ahead" {
  game = begun(4, 1m)
  won = game.after(:score(:away, 1), noon)
  expect broken_by_storing(game, won) == ""
  expect broken_by_storing(game, with_forged_score(won, Score {})) == in_order
}

test "sudden death resumes only as it was left, and only if it had time left" {
  game = begun(4, 2m)
  won = game.after(:score(:away, 1), noon - 1m)
  resumed = won.after(:correct(Score {}, none), noon)
  expect broken_by_storing(won, resumed) == ""
  for bad in [resumed.after(:start_clock, noon), game.after(:stop_clock, noon), begun(4, 0s)] {
    expect broken_by_storing(won, bad) == in_order
  }

  expect broken_by_storing(begun(4, 1h), resumed) == in_order
}

test "sudden death is drawn only when time runs out" {
  won = begun(4, 1m).after(:score(:away, 1), noon)
  drawn = with_forged_score(won, Score {})
  expect broken_by_storing(won, drawn) == "sudden death is drawn only when time runs out"

  // Such a draw in older data can still be saved as it is, or resumed.
  expect broken_by_storing(drawn, each(drawn, drawn.after(:correct(Score {}, none), noon))) == ""
}

test "between periods, only the next one can begin" {
  game = begun(2, 30m)
  expect broken_by_storing(game, game.after(:begin_period, noon)) == ""
  for bad in [Game(first_version), begun(2, 0s), begun(4, 0s), begun(3, 1m), begun(3, 30m)] {
    expect broken_by_storing(game, bad) == in_order
  }

  called_off = game.after(:call_off, noon)
  expect broken_by_storing(called_off, each(game, Game(first_version), begun(3, 0s))) == in_order
  expect broken_by(called_off, state => state.put_game("2", begun(1, 0s))) == in_order
}

fn State.put_correction(edit self, place: Int, correction: ClockCorrection) {
  @corrections.put(("rink", "1", place), Private("rink", correction))
}

// The game once Ann has set the clock of its third period at noon, and the record of that.
fn set_to(game: Game, clock: Duration) -> (Game, ClockCorrection) {
  (set, jump) = game.with_clock(:regulation(3), clock, noon) else panic("that changes nothing")
  (set, ClockCorrection { jump, at: noon, by: "ann" })
}

fn broken_by_listing(before: Game, after: Game, correction: ClockCorrection) -> Text {
  broken_by(before, state => {
    state.put_game("1", after)
    state.put_correction(0, correction)
    state.put_board("1")
  })
}

const true_jumps = "a clock jumps just as its correction says"
const appended = "clock corrections are signed, dated and never rewritten"

test "a clock jumps only as a new correction says" {
  (game, clock) = each((begun(3, 5m), 1m), (begun(3, 5m), 0s), (begun(3, 25m), 1m))
  (set, listed) = set_to(game, clock)
  expect broken_by_listing(game, set, listed) == ""
  expect broken_by_storing(game, set) == in_order

  jump = listed.jump
  for bad in [
    ClockCorrection { ..listed, jump: ClockJump { ..jump, stage: :regulation(2) } },
    ClockCorrection { ..listed, jump: ClockJump { ..jump, from: jump.from + 1ms } },
    ClockCorrection { ..listed, jump: ClockJump { ..jump, to: jump.to + 1ms } },
  ] {
    expect broken_by_listing(game, set, bad) == true_jumps
  }

  // One that's listed already can't be used again.
  var before = rink_with(game)
  before.put_correction(each(0, 1), listed)
  expect broken_in(before, state => state.put_game("1", set)) == in_order
}

test "a correction can't change a period's version, its number or the score, or restart a break" {
  game = begun(3, 5m)
  (set, listed) = set_to(game, 1m)
  renamed = Version { ..first_version, preset: Preset { ..hockey, name: "Ice hockey" } }
  for bad in [begun(3, 19m, renamed), begun(2, 19m), set.after(:score(:home, 1), noon)] {
    expect broken_by_listing(game, bad, listed) == true_jumps
  }

  at_its_end = ClockCorrection { ..listed, jump: ClockJump { ..listed.jump, from: 0s, to: 0s } }
  expect broken_by_listing(begun(3, 25m), begun(3, 20m), at_its_end) == true_jumps
}

test "a correction is listed last, under its operator, and only if the clock was set" {
  game = begun(3, 5m)
  (set, listed) = set_to(game, 1m)
  expect broken_by_listing(game, game, listed) == true_jumps
  for bad in [
    ClockCorrection { ..listed, by: "bo" },
    ClockCorrection { ..listed, at: noon - 1ms },
  ] {
    expect broken_by_listing(game, set, bad) == appended
  }

  expect broken_by(game, state => {
    state.put_game("1", set)
    for place in [0, 1] { state.put_correction(place, listed) }
  }) == appended

  expect broken_by(game, state => state.corrections.put(("rink", "1", 0), Private("gym", listed)))
    == "a row belongs to the venue that it's filed under"
}

test "a new correction can't take the place of one that's listed" {
  game = begun(3, 5m).after(:stop_clock, noon)
  (_, unmoved) = set_to(game, 15m)
  var before = rink_with(game)
  before.put_correction(0, ClockCorrection { ..unmoved, by: "bo" })
  expect broken_in(before, state => state.put_correction(1, unmoved)) == ""
  expect broken_in(before, state => state.put_correction(0, unmoved)) == appended
}

test "a correction stays as it is until its game is deleted, and no longer" {
  (_, listed) = set_to(begun(3, 5m), 1m)
  var before = rink_with(Game(first_version))
  before.put_game("1", begun(4, 1h))
  before.put_board(none)
  before.put_correction(0, listed)
  rewritten = ClockCorrection { ..listed, at: noon - 1s }
  expect broken_in(before, state => state.put_correction(0, rewritten)) == true_jumps
  expect broken_in(before, state => state.corrections.remove(("rink", "1", 0))) == appended
  expect broken_in(before, state => state.games.remove(("rink", "1")))
    == "clock corrections are deleted with their game"
  expect broken_in(before, state => {
    state.games.remove(("rink", "1"))
    state.corrections.remove(("rink", "1", 0))
  }) == ""

  before.operators.remove(("rink", "ann"))
  expect broken_in(before, state => state.corrections.remove(("rink", "1", 0)))
    == "only a venue's operators can change it"
}

const second_version = Version { preset_id: "1", number: 2, preset: soccer }

fn broken_by_edit(game: Game, in_library: Version, in_game: Version) -> Text {
  broken_by(game, state => {
    state.put_preset(in_library)
    state.put_game("1", game.with_version(in_game, noon, may_cut_short: true))
    state.put_board("1")
  })
}

test "an edit is a new version, which the current game gets" {
  rule = "an edit is a new version, which the current game gets"
  game = each(Game(first_version), begun(1, 5m), begun(1, 25m))
  expect broken_by_edit(game, second_version, second_version) == ""
  expect broken_by(game, state => state.put_preset(second_version)) == rule
  expect broken_by_edit(game, second_version, first_version) == rule

  same_number = Version { ..first_version, preset: soccer }
  expect broken_by_edit(game, same_number, same_number) == rule
  for over in [begun(4, 1h), game.after(:call_off, noon)] {
    expect broken_by(over, state => state.put_preset(second_version)) == ""
  }
}

const from_library = "a game's rules come only from its venue's library"

test "an edit's rules come only from the library" {
  game = begun(1, 5m)
  expect broken_by_edit(game, first_version, second_version) == from_library
  expect broken_by(game, state => state.put_game("2", Game(second_version))) == from_library

  // Only calling the game off drops an edit that's waiting.
  waiting = game.with_version(second_version, noon, may_cut_short: true)
  expect broken_by_storing(waiting, waiting.after(:call_off, noon)) == ""
  expect broken_by_storing(waiting, game) == from_library
}

const other_preset = Version { preset_id: "2", number: 1, preset: soccer }

// Stores `after` in place of `before`, at a rink whose library also has `other_preset`.
fn broken_by_switch(before: Game, after: Game, also: fn(edit State)) -> Text {
  var rink = rink_with(before)
  rink.put_preset(other_preset)
  broken_in(rink, state => {
    state.put_game("1", after)
    state.put_board("1")
    also(edit state)
  })
}

test "a game can be switched only to a preset as its own venue's library has it" {
  game = each(Game(first_version), begun(1, 5m), begun(1, 25m))
  switched = game.with_version(other_preset, noon, may_cut_short: true)
  expect broken_by_switch(game, switched, _ => {}) == ""
  for bad in [Version { ..other_preset, number: 2 }, Version { ..other_preset, preset: hockey }] {
    expect broken_by_switch(game, game.with_version(bad, noon, may_cut_short: true), _ => {})
      == from_library
  }

  var before = rink_with(game)
  before.presets.put(("gym", "2"), Private("gym", SavedPreset { number: 1, preset: soccer }))
  expect broken_in(before, state => state.put_game("1", switched)) == from_library
}

test "a switch changes no score and no preset" {
  rule = "a switch changes no score and no preset"
  game = begun(1, 5m)
  switched = game.with_version(other_preset, noon, may_cut_short: true)
  expect broken_by_switch(game, switched.after(:score(:home, 1), noon), _ => {}) == rule
  expect broken_by_switch(game, switched, state => state.put_preset(second_version)) == rule
  expect broken_by_switch(game, switched, state => state.presets.remove(("rink", "1"))) == rule
}

test "a switch can't reach the period in progress, even if the presets' rules are the same" {
  twin = Version { ..first_version, preset_id: "2" }
  expect broken_by_switch(begun(1, 5m), begun(1, 5m, twin), _ => {}) == in_order
}

test "a game that's over keeps its last rules" {
  rule = "a game that's over keeps its last rules"
  edited = Version { ..second_version, preset: Preset { ..hockey, name: "Ice hockey" } }
  called_off = begun(1, 5m).after(:call_off, noon)
  called_off_as_edited = Game(edited).after(:call_off, noon)
  waiting = begun(1, 5m).with_version(edited, noon)

  // This one finishes in overtime, with the edit still waiting.
  finished_as_edited = begun(4, 1h).with_version(edited, noon - 59m)
  for (game, bad) in [
    (called_off, called_off_as_edited),
    (waiting, called_off_as_edited),
    (begun(4, 1h), finished_as_edited),
  ] {
    var before = rink_with(game)
    before.put_preset(edited)
    expect broken_in(before, state => state.put_game("1", bad)) == rule
  }
}

test "a game is over before it's replaced" {
  rule = "a game is over before it's replaced"
  next = each(some("2"), none)
  expect broken_by(begun(4, 1h), state => state.put_board(next)) == ""
  for game in [Game(first_version), begun(1, 5m), begun(1, 25m)] {
    expect broken_by(game, state => state.put_board(next)) == rule
  }
}

test "only the current game can be changed" {
  rule = "only the current game can be changed"
  replaced = begun(4, 1h)
  corrected = replaced.after(:correct(Score { home: 1 }, none), noon)
  var before = rink_with(Game(first_version))
  before.put_game("0", replaced)
  expect broken_in(before, state => state.put_game("0", corrected)) == rule
}

test "a change to the board wakes the displays" {
  game = begun(1, 5m)
  expect broken_by(game, state => state.put_game("1", game.after(:stop_clock, noon)))
    == "a change to the current game wakes the displays"
  expect broken_by(begun(4, 1h), state => state.put_board(none, revision: each(0, 1)))
    == "a new current game wakes the displays"
}

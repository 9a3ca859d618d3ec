// The stored data, and the rules that every change to it has to follow.
import settings
import server/private_rows { Private, Reader }
import server/saved_state { Tx }
import server/store
import ./game { ClockJump, Game }
import ./game_rules
import ./name { Name }
import ./preset { SavedPreset, Version }
import ./venue_creators { VenueCreators }

// `board_revision` rises with each saved change to what the venue's displays show.
pub data Venue { name: Name, creator: Text, current_game: Text? = none, board_revision: Int = 0 }

pub data VenueIndexes { creator: store.Index<Text> }

pub VenueIndexes is store.Indexes<Text, Private<Venue>> {
  fn add_keys(edit self, _id: Text, stored: Private<Venue>) {
    @creator.add(stored.read_for_index(@creator).creator)
  }
}

// `by` is the operator's id.
pub data ClockCorrection { jump: ClockJump, at: Moment, by: Text }

pub data Operator { added_at: Moment }

pub data OperatorIndexes { member: store.Index<Text> }

pub OperatorIndexes is store.Indexes<(Text, Text), Operator> {
  fn add_keys(edit self, key: (Text, Text), _operator: Operator) { @member.add(key.1) }
}

// A `Private` row's owner is its venue's id, and it can only be read through access.stet.
pub type State {
  pub venues: store.Table<Text, Private<Venue>, store.InMemory, VenueIndexes> = store.Table(),
  // By venue and member.
  pub operators: store.Table<(Text, Text), Operator, store.InMemory, OperatorIndexes> =
    store.Table(),
  // The latest version of each, by venue and id.
  pub presets: store.Table<(Text, Text), Private<SavedPreset>> = store.Table(),
  // By venue and id.
  pub games: store.Table<(Text, Text), Private<Game>> = store.Table(),
  // By venue, game and place in that game's list, counting from 0.
  pub corrections: store.Table<(Text, Text, Int), Private<ClockCorrection>> = store.Table(),
}

pub State is store.Tables

pub const database = saved_state.Database<State>.new()

pub State is saved_state.Stored {
  keeps_members = true
  keeps_jobs = true  // for mail that hasn't been sent yet

  fn rules(before: State, after: State, edit tx: Tx) {
    // A new table won't compile until it's listed here.
    State { venues, operators, presets, games, corrections } = after

    by_operators = venues.all_changes(before.venues, (id, _, _) => before.may_change(tx, id))
      and operators.all_changes(before.operators, ((id, _), _, _) => before.may_change(tx, id))
      and presets.all_changes(before.presets, ((id, _), _, _) => before.may_change(tx, id))
      and games.all_changes(before.games, ((id, _), _, _) => before.may_change(tx, id))
      and corrections.all_changes(
        before.corrections,
        ((id, _, _), _, _) => before.may_change(tx, id),
      )
    kept_by_operators = tx.keeps_rule("only a venue's operators can change it", by_operators)
    proved require kept_by_operators

    by_creators = venues.all_changes(before.venues, (_, old_row, _) => {
      old_row is not none or settings.Given<VenueCreators>.get().includes(tx.members, tx.user_id)
    })

    kept_by_creators = tx.keeps_rule("only a venue creator can create a venue", by_creators)
    proved require kept_by_creators

    true_owners = venues.all_changes(before.venues, (id, _, row) => is_under(id, row))
      and presets.all_changes(before.presets, ((id, _), _, row) => is_under(id, row))
      and games.all_changes(before.games, ((id, _), _, row) => is_under(id, row))
      and corrections.all_changes(before.corrections, ((id, _, _), _, row) => is_under(id, row))
    kept_true_owners =
      tx.keeps_rule("a row belongs to the venue that it's filed under", true_owners)
    proved require kept_true_owners

    whole_periods = games.all_changes(before.games, ((id, game_id), old_row, new_row) => {
      // `true_jumps` covers a change that lists a clock correction.
      listed = corrections.count_under((id, game_id))
      if listed > before.corrections.count_under((id, game_id)) { return true }
      reader = private_rows.read_as(id)
      keeps_periods_whole(open(old_row, reader), open(new_row, reader), tx.now)
    })

    kept_whole_periods =
      tx.keeps_rule("periods are played in order, each by one version", whole_periods)
    proved require kept_whole_periods

    true_jumps = corrections.all_changes(before.corrections, ((id, game_id, _), _, new_row) => {
      reader = private_rows.read_as(id)
      listed = open(new_row, reader) else return true
      was = open(before.games.get((id, game_id)), reader) else return false
      saved = open(games.get((id, game_id)), reader) else return false
      game_rules.makes_jump(was, saved, listed.jump, tx.now)
    })

    kept_true_jumps = tx.keeps_rule("a clock jumps just as its correction says", true_jumps)
    proved require kept_true_jumps

    appended = corrections.all_changes(
      before.corrections,
      ((id, game_id, place), old_row, new_row) => {
        listed = open(new_row, private_rows.read_as(id)) else return not games.has((id, game_id))
        old_row is none
          and place == before.corrections.count_under((id, game_id))
          and listed.by == tx.user_id
          and listed.at == tx.now
      },
    )

    kept_appended =
      tx.keeps_rule("clock corrections are signed, dated and never rewritten", appended)
    proved require kept_appended

    none_left = games.all_changes(before.games, ((id, game_id), _, new_row) => {
      new_row is not none or corrections.count_under((id, game_id)) == 0
    })

    kept_none_left = tx.keeps_rule("clock corrections are deleted with their game", none_left)
    proved require kept_none_left

    edits_arrive = presets.all_changes(before.presets, ((id, preset_id), old_row, new_row) => {
      reader = private_rows.read_as(id)
      previous = open(old_row, reader) else return true
      edited = open(new_row, reader) else return true
      edited.number > previous.number
        and after.has_passed_on(reader, Version(preset_id, edited), tx.now)
    })

    kept_edits_arrive =
      tx.keeps_rule("an edit is a new version, which the current game gets", edits_arrive)
    proved require kept_edits_arrive

    from_library = games.all_changes(before.games, ((id, _), old_row, new_row) => {
      reader = private_rows.read_as(id)
      saved = open(new_row, reader) else return true
      after.is_from_library(reader, open(old_row, reader), saved)
    })

    kept_from_library =
      tx.keeps_rule("a game's rules come only from its venue's library", from_library)
    proved require kept_from_library

    only_switched = games.all_changes(before.games, ((id, _), old_row, new_row) => {
      reader = private_rows.read_as(id)
      was = open(old_row, reader) else return true
      saved = open(new_row, reader) else return true
      saved.latest.preset_id == was.latest.preset_id
        or (saved.score == was.score and presets.all_changes(before.presets, (_, _, _) => false))
    })

    kept_only_switched = tx.keeps_rule("a switch changes no score and no preset", only_switched)
    proved require kept_only_switched

    last_rules = games.all_changes(before.games, ((id, _), old_row, new_row) => {
      reader = private_rows.read_as(id)
      was = open(old_row, reader) else return true
      saved = open(new_row, reader) else return true
      game_rules.keeps_its_last_rules(was, saved, tx.now)
    })

    kept_last_rules = tx.keeps_rule("a game that's over keeps its last rules", last_rules)
    proved require kept_last_rules

    played_out = games.all_changes(before.games, ((id, _), old_row, new_row) => {
      reader = private_rows.read_as(id)
      was = open(old_row, reader) else return true
      saved = open(new_row, reader) else return true
      game_rules.leaves_no_early_draw(was, saved)
    })

    kept_played_out = tx.keeps_rule("sudden death is drawn only when time runs out", played_out)
    proved require kept_played_out

    only_current_edited = games.all_changes(before.games, ((id, game_id), old_row, new_row) => {
      old_row is none
        or new_row is none
        or before.current_game_id(private_rows.read_as(id)) == game_id
    })

    kept_only_current = tx.keeps_rule("only the current game can be changed", only_current_edited)
    proved require kept_only_current

    replaced_when_over = venues.all_changes(before.venues, (id, old_row, new_row) => {
      reader = private_rows.read_as(id)
      was = open(old_row, reader) else return true
      if open(new_row, reader) is some(venue) and venue.current_game == was.current_game {
        return true
      }

      previous = before.current_game(reader) else return true
      previous.at(tx.now).is_over()
    })

    kept_one_game = tx.keeps_rule("a game is over before it's replaced", replaced_when_over)
    proved require kept_one_game

    told_of_play = games.all_changes(before.games, ((id, game_id), _, _) => {
      reader = private_rows.read_as(id)
      after.current_game_id(reader) != game_id or after.wakes_displays(before, reader)
    })

    kept_told_of_play =
      tx.keeps_rule("a change to the current game wakes the displays", told_of_play)
    proved require kept_told_of_play

    told_of_new_game = venues.all_changes(before.venues, (id, old_row, new_row) => {
      reader = private_rows.read_as(id)
      was = open(old_row, reader) else return true
      venue = open(new_row, reader) else return true
      venue.current_game == was.current_game or venue.board_revision > was.board_revision
    })

    kept_told_of_new_game = tx.keeps_rule("a new current game wakes the displays", told_of_new_game)
    proved require kept_told_of_new_game
  }
}

fn is_under<T>(venue_id: Str, row: Private<T>?) -> Bool { row is none or row?.owner == venue_id }

fn open<T: Copy + Owned>(row: Private<T>?, reader: Reader) -> T? { (try row).read(reader) }

// A game is added before its first period, and isn't removed until it's over.
fn keeps_periods_whole(before: Game?, after: Game?, now: Moment) -> Bool {
  was = before else return after is none or after?.phase == :not_started
  kept = after else return was.at(now).is_over()
  game_rules.keeps_its_period(was, kept, now) and game_rules.moves_on_in_order(was, kept, now)
}

fn State.current_game_id(self, reader: Reader) -> Text? {
  (try open(@venues.get(reader.owner), reader)).current_game
}

fn State.current_game(self, reader: Reader) -> Game? {
  open(@games.get((reader.owner, try @current_game_id(reader))), reader)
}

// board.stet sends its `changed` event when the revision differs from the last that it saw.
fn State.wakes_displays(self, before: State, reader: Reader) -> Bool {
  was = open(before.venues.get(reader.owner), reader) else return true
  open(@venues.get(reader.owner), reader) is some(venue)
    and venue.board_revision > was.board_revision
}

// A game that's over, or was last given another preset, doesn't get the edit.
fn State.has_passed_on(self, reader: Reader, edited: Version, now: Moment) -> Bool {
  current = @current_game(reader) else return true
  current.latest.preset_id != edited.preset_id
    or current.latest == edited
    or current.at(now).is_over()
}

// A game keeps the rules that it has, or else gets a preset just as its venue's library now has it.
fn State.is_from_library(self, reader: Reader, before: Game?, saved: Game) -> Bool {
  if before is some(was) and game_rules.gets_no_new_rules(was, saved) { return true }
  preset_id = saved.latest.preset_id
  in_library = open(@presets.get((reader.owner, preset_id)), reader) else return false
  saved.latest == Version(preset_id, in_library)
}

// Once a venue exists, only its operators may change it.
fn State.may_change(self, tx: Tx, venue_id: Str) -> Bool {
  @operators.has((venue_id, tx.user_id)) or not @venues.has(venue_id)
}

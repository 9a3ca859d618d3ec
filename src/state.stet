// The stored data, and the rules that every change to it has to follow. `State.rules` lists them,
// and each is a function in state/, in the file for its subject.
part state/access_rules, state/period_rules, state/correction_rules, state/preset_rules
part state/current_game_rules, state/display_rules, state/rows

import settings
import server/private_rows { Private, Reader }
import server/saved_state { Tx }
import server/store
import ./game { ClockJump, Game }
import ./game_rules
import ./name { Name }
import ./preset { SavedPreset, Version }
import ./venue_creators { VenueCreators }

// `board_revision` rises with each saved change to what the venue's displays show.
pub data Venue { name: Name, creator: Text, current_game: Text? = none, board_revision: Int = 0 }

pub data VenueIndexes { creator: store.Index<Text> }

pub VenueIndexes is store.Indexes<Text, Private<Venue>> {
  fn add_keys(edit self, _id: Text, stored: Private<Venue>) {
    @creator.add(stored.read_for_index(@creator).creator)
  }
}

// `by` is the operator's id.
pub data ClockCorrection { jump: ClockJump, at: Moment, by: Text }

pub data Operator { added_at: Moment }

pub data OperatorIndexes { member: store.Index<Text> }

pub OperatorIndexes is store.Indexes<(Text, Text), Operator> {
  fn add_keys(edit self, key: (Text, Text), _operator: Operator) { @member.add(key.1) }
}

// A `Private` row's owner is its venue's id, and it can only be read through access.stet.
pub type State {
  pub venues: store.Table<Text, Private<Venue>, store.InMemory, VenueIndexes> = store.Table(),
  // By venue and member.
  pub operators: store.Table<(Text, Text), Operator, store.InMemory, OperatorIndexes> =
    store.Table(),
  // The latest version of each, by venue and id.
  pub presets: store.Table<(Text, Text), Private<SavedPreset>> = store.Table(),
  // By venue and id.
  pub games: store.Table<(Text, Text), Private<Game>> = store.Table(),
  // By venue, game and place in that game's list, counting from 0.
  pub corrections: store.Table<(Text, Text, Int), Private<ClockCorrection>> = store.Table(),
}

pub State is store.Tables

pub const database = saved_state.Database<State>.new()

pub State is saved_state.Stored {
  keeps_members = true
  keeps_jobs = true  // for mail that hasn't been sent yet

  fn rules(before: State, after: State, edit tx: Tx) {
    // state/access_rules.stet
    only_operators_change_a_venue(before, after, edit tx)
    only_creators_create_venues(before, after, edit tx)
    rows_belong_to_their_venue(before, after, edit tx)

    // state/period_rules.stet
    periods_are_played_in_order(before, after, edit tx)
    sudden_death_is_played_out(before, after, edit tx)

    // state/correction_rules.stet
    clocks_jump_as_listed(before, after, edit tx)
    corrections_are_only_appended(before, after, edit tx)
    corrections_go_with_their_game(before, after, edit tx)

    // state/preset_rules.stet
    edits_reach_the_current_game(before, after, edit tx)
    games_use_their_own_library(before, after, edit tx)
    switches_change_nothing_else(before, after, edit tx)
    ended_games_keep_their_rules(before, after, edit tx)

    // state/current_game_rules.stet
    only_the_current_game_changes(before, after, edit tx)
    games_end_before_they_are_replaced(before, after, edit tx)

    // state/display_rules.stet
    play_wakes_the_displays(before, after, edit tx)
    new_games_wake_the_displays(before, after, edit tx)

    // Each rule's `proved require` reaches the routes only if this function has one too. Without
    // this line, the prover would ask for the rules to hold of any two States.
    proved require true
  }
}

// How presets get from a venue's library to its games.
part of state

fn edits_reach_the_current_game(before: State, after: State, edit tx: Tx) {
  kept = tx.keeps_rule(
    "an edit is a new version, which the current game gets",
    after.presets.all_changes(before.presets, ((id, preset_id), old_row, new_row) => {
      reader = private_rows.read_as(id)
      (was, edited) = open_both(old_row, new_row, reader) else return true
      edited.number > was.number and after.has_passed_on(reader, Version(preset_id, edited), tx.now)
    }),
  )
  proved require kept
}

// A game that's over, or was last given another preset, doesn't get the edit.
fn State.has_passed_on(self, reader: Reader, edited: Version, now: Moment) -> Bool {
  current = @current_game(reader) else return true
  current.latest.preset_id != edited.preset_id
    or current.latest == edited
    or current.at(now).is_over()
}

// A game keeps the rules that it has, or else gets a preset just as its venue's library now has it.
fn games_use_their_own_library(before: State, after: State, edit tx: Tx) {
  kept = tx.keeps_rule(
    "a game's rules come only from its venue's library",
    after.games.all_changes(before.games, ((id, _), old_row, new_row) => {
      reader = private_rows.read_as(id)
      game = open(new_row, reader) else return true
      if open(old_row, reader) is some(was) and game_rules.gets_no_new_rules(was, game) {
        return true
      }

      after.has_in_library(reader, game.latest)
    }),
  )
  proved require kept
}

fn State.has_in_library(self, reader: Reader, version: Version) -> Bool {
  saved = open(@presets.get((reader.owner, version.preset_id)), reader) else return false
  version == Version(version.preset_id, saved)
}

fn switches_change_nothing_else(before: State, after: State, edit tx: Tx) {
  kept = tx.keeps_rule(
    "a switch changes no score and no preset",
    all_edited_games(before, after, (was, game) => {
      game.latest.preset_id == was.latest.preset_id
        or (game.score == was.score
          and after.presets.all_changes(before.presets, (_, _, _) => false))
    }),
  )
  proved require kept
}

fn ended_games_keep_their_rules(before: State, after: State, edit tx: Tx) {
  kept = tx.keeps_rule(
    "a game that's over keeps its last rules",
    all_edited_games(
      before,
      after,
      (was, game) => game_rules.keeps_its_last_rules(was, game, tx.now),
    ),
  )
  proved require kept
}

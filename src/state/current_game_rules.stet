// A venue runs one game at a time, which is its current one.
part of state

// One that has been replaced can still be deleted.
fn only_the_current_game_changes(before: State, after: State, edit tx: Tx) {
  kept = tx.keeps_rule(
    "only the current game can be changed",
    after.games.all_changes(before.games, ((id, game_id), old_row, new_row) => {
      old_row is none
        or new_row is none
        or before.current_game_id(private_rows.read_as(id)) == game_id
    }),
  )
  proved require kept
}

fn games_end_before_they_are_replaced(before: State, after: State, edit tx: Tx) {
  kept = tx.keeps_rule(
    "a game is over before it's replaced",
    after.venues.all_changes(before.venues, (id, old_row, new_row) => {
      reader = private_rows.read_as(id)
      was = open(old_row, reader) else return true
      if open(new_row, reader) is some(venue) and venue.current_game == was.current_game {
        return true
      }

      previous = before.current_game(reader) else return true
      previous.at(tx.now).is_over()
    }),
  )
  proved require kept
}

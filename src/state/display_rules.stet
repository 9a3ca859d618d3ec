// When a venue's displays are woken. board.stet sends its `changed` event when `board_revision`
// differs from the last that it saw.
part of state

fn play_wakes_the_displays(before: State, after: State, edit tx: Tx) {
  kept = tx.keeps_rule(
    "a change to the current game wakes the displays",
    after.games.all_changes(before.games, ((id, game_id), _, _) => {
      reader = private_rows.read_as(id)
      after.current_game_id(reader) != game_id or after.wakes_displays(before, reader)
    }),
  )
  proved require kept
}

fn State.wakes_displays(self, before: State, reader: Reader) -> Bool {
  was = open(before.venues.get(reader.owner), reader) else return true
  open(@venues.get(reader.owner), reader) is some(venue)
    and venue.board_revision > was.board_revision
}

fn new_games_wake_the_displays(before: State, after: State, edit tx: Tx) {
  kept = tx.keeps_rule(
    "a new current game wakes the displays",
    after.venues.all_changes(before.venues, (id, old_row, new_row) => {
      (was, venue) = open_both(old_row, new_row, private_rows.read_as(id)) else return true
      venue.current_game == was.current_game or venue.board_revision > was.board_revision
    }),
  )
  proved require kept
}

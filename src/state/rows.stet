// How the rules look inside private rows. A claim in main.stet lets only `State.rules` do that, so
// keep these private.
part of state

fn open<T: Copy + Owned>(row: Private<T>?, reader: Reader) -> T? { (try row).read(reader) }

// A row as it was and as it is, or none if the change added or removed it.
fn open_both<T: Copy + Owned>(
  old_row: Private<T>?,
  new_row: Private<T>?,
  reader: Reader,
) -> (T, T)? {
  (try open(old_row, reader), try open(new_row, reader))
}

// Whether `holds` is true of each game that the change edited, as it was and as it is.
fn all_edited_games(before: State, after: State, holds: fn(Game, Game) -> Bool) -> Bool {
  after.games.all_changes(before.games, ((id, _), old_row, new_row) => {
    (was, game) = open_both(old_row, new_row, private_rows.read_as(id)) else return true
    holds(was, game)
  })
}

fn State.current_game_id(self, reader: Reader) -> Text? {
  (try open(@venues.get(reader.owner), reader)).current_game
}

fn State.current_game(self, reader: Reader) -> Game? {
  open(@games.get((reader.owner, try @current_game_id(reader))), reader)
}

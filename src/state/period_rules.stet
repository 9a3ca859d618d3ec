// How a game's periods are played.
part of state

// A game is added before its first period, and isn't removed until it's over.
fn periods_are_played_in_order(before: State, after: State, edit tx: Tx) {
  kept = tx.keeps_rule(
    "periods are played in order, each by one version",
    after.games.all_changes(before.games, ((id, game_id), old_row, new_row) => {
      // `clocks_jump_as_listed` covers a change that lists a clock correction.
      listed = after.corrections.count_under((id, game_id))
      if listed > before.corrections.count_under((id, game_id)) { return true }
      reader = private_rows.read_as(id)
      is_played_in_order(open(old_row, reader), open(new_row, reader), tx.now)
    }),
  )
  proved require kept
}

fn is_played_in_order(before: Game?, after: Game?, now: Moment) -> Bool {
  was = before else return after is none or after?.phase == :not_started
  game = after else return was.at(now).is_over()
  game_rules.keeps_its_period(was, game, now) and game_rules.moves_on_in_order(was, game, now)
}

fn sudden_death_is_played_out(before: State, after: State, edit tx: Tx) {
  kept = tx.keeps_rule(
    "sudden death is drawn only when time runs out",
    all_edited_games(before, after, (was, game) => game_rules.leaves_no_early_draw(was, game)),
  )
  proved require kept
}

// Each game's list of clock corrections. The first two rules have to stay apart, since the prover
// can't manage them as one.
part of state

fn clocks_jump_as_listed(before: State, after: State, edit tx: Tx) {
  kept = tx.keeps_rule(
    "a clock jumps just as its correction says",
    after.corrections.all_changes(before.corrections, ((id, game_id, _), _, new_row) => {
      reader = private_rows.read_as(id)
      listed = open(new_row, reader) else return true
      was = open(before.games.get((id, game_id)), reader) else return false
      game = open(after.games.get((id, game_id)), reader) else return false
      game_rules.makes_jump(was, game, listed.jump, tx.now)
    }),
  )
  proved require kept
}

// Each goes at the end of its list, and is removed only with its game.
fn corrections_are_only_appended(before: State, after: State, edit tx: Tx) {
  kept = tx.keeps_rule(
    "clock corrections are signed, dated and never rewritten",
    after.corrections.all_changes(before.corrections, ((id, game_id, place), old_row, new_row) => {
      listed =
        open(new_row, private_rows.read_as(id)) else return not after.games.has((id, game_id))
      old_row is none
        and place == before.corrections.count_under((id, game_id))
        and listed.by == tx.user_id
        and listed.at == tx.now
    }),
  )
  proved require kept
}

fn corrections_go_with_their_game(before: State, after: State, edit tx: Tx) {
  kept = tx.keeps_rule(
    "clock corrections are deleted with their game",
    after.games.all_changes(before.games, ((id, game_id), _, new_row) => {
      new_row is not none or after.corrections.count_under((id, game_id)) == 0
    }),
  )
  proved require kept
}

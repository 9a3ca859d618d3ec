// Who may change a venue's rows, and whose they are.
part of state

fn only_operators_change_a_venue(before: State, after: State, edit tx: Tx) {
  // A new table won't compile until it's listed here.
  State { venues, operators, presets, games, corrections } = after

  kept = tx.keeps_rule(
    "only a venue's operators can change it",
    venues.all_changes(before.venues, (id, _, _) => before.may_change(tx, id))
      and operators.all_changes(before.operators, ((id, _), _, _) => before.may_change(tx, id))
      and presets.all_changes(before.presets, ((id, _), _, _) => before.may_change(tx, id))
      and games.all_changes(before.games, ((id, _), _, _) => before.may_change(tx, id))
      and corrections.all_changes(
        before.corrections,
        ((id, _, _), _, _) => before.may_change(tx, id),
      ),
  )
  proved require kept
}

// A venue has no operators until it exists, so the next rule covers its first change.
fn State.may_change(self, tx: Tx, venue_id: Str) -> Bool {
  @operators.has((venue_id, tx.user_id)) or not @venues.has(venue_id)
}

fn only_creators_create_venues(before: State, after: State, edit tx: Tx) {
  kept = tx.keeps_rule(
    "only a venue creator can create a venue",
    after.venues.all_changes(before.venues, (_, old_row, _) => {
      old_row is not none or settings.Given<VenueCreators>.get().includes(tx.members, tx.user_id)
    }),
  )
  proved require kept
}

fn rows_belong_to_their_venue(before: State, after: State, edit tx: Tx) {
  kept = tx.keeps_rule(
    "a row belongs to the venue that it's filed under",
    after.venues.all_changes(before.venues, (id, _, row) => is_under(id, row))
      and after.presets.all_changes(before.presets, ((id, _), _, row) => is_under(id, row))
      and after.games.all_changes(before.games, ((id, _), _, row) => is_under(id, row))
      and after.corrections.all_changes(
        before.corrections,
        ((id, _, _), _, row) => is_under(id, row),
      ),
  )
  proved require kept
}

fn is_under<T>(venue_id: Str, row: Private<T>?) -> Bool { row is none or row?.owner == venue_id }

// What each rule in `State.rules` means. Each function compares the State before a change with the
// State after it.
part of state

// The rules have to look inside everyone's rows.
fn opened<T: Copy + Owned>(row: Private<T>?) -> T? {
  stored = try row
  stored.read(private_rows.read_as(stored.owner))
}

// ## Offers

fn offers_are_their_buyers(before: State, after: State, user_id: Str, is_trustee: Bool) -> Bool {
  after.offers.all_changes(before.offers, (key, old_row, new_row) => {
    offer = opened(new_row) else return false
    if new_row?.owner != key.1 { return false }
    if offer.status is not :declined { return key.1 == user_id }
    is_trustee and opened(old_row)?.proposal == offer.proposal
  })
}

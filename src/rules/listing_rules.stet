// What the rules about editing a listing mean.
part of state

fn lines_hold_still(before: State, after: State) -> Bool {
  after.properties.all_changes(before.properties, (id, old_property, new_property) => {
    old_property is none or not before.rounds.has(id) or old_property?.line == new_property?.line
  })
}

fn listings_hold_still(before: State, after: State) -> Bool {
  after.properties.all_changes(before.properties, (id, earlier, later) => {
    earlier is none or not before.rounds.has(id) or is_described_alike(earlier, later)
  })
}

// Listings that already share an address keep it, and can still be edited and sold.
fn addresses_are_not_repeated(before: State, after: State) -> Bool {
  after.properties.all_changes(before.properties, (id, earlier, later) => {
    key = address_key(later?.details.address else return true)
    if earlier is some(was) and address_key(was.details.address) == key { return true }
    after.properties.all().to_list().all(((other_id, other)) => {
      other_id == id or other.status is :sold(_) or address_key(other.details.address) != key
    })
  })
}

// Listing and editing properties. The page calls these as Server.properties.add and so on.
import calls { Edit }
import email { Email }
import zone { Zone }
import server/backend { ServerZone, Staff, Tx }
import ../share/listing { address_key, Details, Holder, Line, Listing }
import ./access { Viewer }
import ./earlier_releases
import ./events
import ./mailings
import ./state { Property, State, Status }
import ./waits

// Returns the new property's id.
export mutation add(staff: Staff, edit db: State, edit tx: Tx, listing: Listing) -> Text {
  claim if succeeds { can_all_sign_in(old tx, listing.line) }

  check_holders(db, tx, listing.line)
  check_address_is_free(db, listing.details.address)
  id = tx.new_id()
  db.properties.insert(id, Property { details: listing.details, line: listing.line })
  db.record(edit tx, id, :listing(:listed(listing.line)))
  mailings.listed(edit db, edit tx, id, listing)
  id
}

export query to_edit(staff: Staff, db: State, id: Text) -> Listing {
  listing_of(access.as_reading_trustee(db, staff, id).property)
}

export mutation update(
  _: Staff,
  edit db: State,
  edit tx: Tx,
  zone: ServerZone,
  id: Text,
  change: Edit<Listing>,
) -> Listing {
  claim if succeeds and db.properties.row(id) is some(saved) { can_all_sign_in(old tx, saved.line) }

  trustee = access.as_trustee(db, tx, id)
  edited = change.over(listing_of(trustee.property))
  check_holders(db, tx, edited.line)
  var property = trustee.property
  change_holders(edit db, edit tx, trustee, edit property, edited.line, zone)
  change_details(edit db, edit tx, trustee, edit property, edited.details)
  db.properties.put(id, property)
  edited
}

fn change_holders(
  edit db: State,
  edit tx: Tx,
  trustee: Viewer,
  edit property: Property,
  line: Line,
  local: Zone,
) {
  (id, was) = (trustee.property_id, trustee.property)
  property.line = line
  property.waits = waits.after_change(db, was, line, tx.now)
  if line == was.line { return }
  if db.rounds.has(id) {
    fail calls.invalid("The holders and their days can't change while an offer is chosen.")
  }

  db.record(edit tx, id, :listing(:line_changed(line)))
  mailings.holders_changed(edit db, edit tx, id, was, property, local)
}

// A new asking price is only saved. Any other change is one of wording.
fn change_details(
  edit db: State,
  edit tx: Tx,
  trustee: Viewer,
  edit property: Property,
  details: Details,
) {
  (id, was) = (trustee.property_id, trustee.property.details)
  property.details = details
  if details.wording() == was.wording() { return }
  if db.rounds.has(id) {
    fail calls.invalid(
      "The name, kind, address and description can't change while an offer is chosen."
    )
  }

  if address_key(details.address) != address_key(was.address) {
    check_address_is_free(db, details.address)
  }

  earlier_releases.keep_old_offers_wording(edit property, was.wording())
  events.publish(edit db, edit tx, id, :reworded(was, details, access.open_buyers(db, trustee)))
}

// Its offers are kept meanwhile, but none can be made, changed or chosen.
export mutation set_on_market(_: Staff, edit db: State, edit tx: Tx, id: Text, is_on_market: Bool) {
  saved = access.as_trustee(db, tx, id).property
  if db.rounds.has(id) {
    fail calls.invalid("An offer has been chosen. Call off its round first.")
  }

  status: Status = if is_on_market { :for_sale } else { :off_market }
  if status == saved.status { return }
  db.properties.put(id, Property { ..saved, status })
  db.record(edit tx, id, :listing(if is_on_market { :put_on_market } else { :taken_off_market }))
}

fn listing_of(property: Property) -> Listing {
  Listing { details: property.details, line: property.line }
}

// A second listing could be sold from under the first one's holders.
fn check_address_is_free(db: State, address: Str) {
  claim fails == any id: Text {
    db.properties.row(id) is some(other)
      and other.status is not :sold(_)
      and address_key(other.details.address) == address_key(address)
  }

  (key, listed) = (address_key(address), db.properties.all().values())
  same =
    listed.first_where(it => it.status is not :sold(_) and address_key(it.details.address) == key)
  if same is some(other) {
    fail calls.invalid(
      "{other.details.name} is already listed at that address, and hasn't been sold."
    )
  }
}

fn check_holders(db: State, tx: Tx, line: Line) {
  claim if succeeds { can_all_sign_in(tx, line) }
  claim if succeeds and db.people.row(tx.user_id) is some(person) {
    every holder in line.holders { holder.email != person.email }
  }

  if Set.of(line.holders.map(holder => holder.id)).size < line.holders.size {
    fail calls.invalid("Two holders have the same id. Remove one and add them again.")
  }

  identities = line.identities()
  for place, holder in line.holders {
    if identities.find(identities[place]) != place { fail named_twice(holder) }
    email = holder.email else continue
    if db.people.get(tx.user_id)?.email == email {
      fail calls.invalid("You can't name yourself as a holder. Ask another trustee to do it.")
    }

    check_can_sign_in(tx, email)
  }
}

fn named_twice(holder: Holder) -> calls.CallError {
  if holder.is_on_paper() {
    calls.invalid("{holder.name} at {holder.address()} is named twice.")
  } else {
    calls.invalid("{holder.address()} is named twice. Each holder needs their own address.")
  }
}

// A holder who couldn't sign in would run out of time without ever having had a chance. Someone
// with no account is fine, since they can make one.
fn check_can_sign_in(tx: Tx, email: Email) {
  member = tx.members.by_name("{email}") else return
  if member.disabled {
    fail calls.invalid("{email} is disabled. Enable that account under People first.")
  }

  if member.invited {
    fail calls.invalid(
      "{email} has an invitation that may expire. Have them accept it, or delete it under People."
    )
  }
}

spec fn can_all_sign_in(tx: Tx, line: Line) -> Bool {
  every holder in line.holders {
    if holder.email is some(email) and tx.members.by_name("{email}") is some(member) {
      not member.disabled and not member.invited
    }
  }
}

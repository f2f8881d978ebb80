// Who may see and do what. Queries and mutations get their rows from these functions, and don't
// test the user themselves.
import calls
import server/backend { Staff, Tx, User }
import server/members { Member }
import server/private_rows
import ../share/listing { Line }
import ./events { Entry, Event, NamedHolder }
import ./roles { Role }
import ./state { Offer, Property, State }
import ./turns { PaperEntry, Round }
import ./waits

// The one part that someone has in a property. A holder's place counts from 0.
pub type Part = trustee | holder(place: Size) | outsider

// One person, looking at one property. Only this file makes one, so a query can't ask as someone
// else.
pub check Viewer {
  pub readonly user_id: Text,
  pub readonly property_id: Text,
  pub readonly property: Property,
  pub readonly part: Part,
}

pub fn viewer(db: State, user: User, property_id: Str) -> Viewer {
  viewer_with(db, user.id, user.role, property_id)
}

fn viewer_with(db: State, user_id: Str, rank: Int, property_id: Str) -> Viewer {
  property = db.properties.get(property_id) else fail calls.not_found("There's no such property.")
  part = part_in(db, user_id, rank, property_id, property.line)
  Viewer { user_id, property_id, part, property }
}

// A trustee with a stake in a property isn't a trustee of that one. That lasts after their offer is
// withdrawn, so they can't step out to read their rivals' offers.
fn part_in(db: State, user_id: Str, rank: Int, property_id: Str, line: Line) -> Part {
  proved require db.properties.row(property_id)?.line == line
  claim (result is :trustee)
    == (rank >= Role.trustee.rank() and not db.has_stake(user_id, property_id))
  claim (result is :holder(_)) == db.is_holder(user_id, property_id)

  if find_place(db, user_id, line) is some(place) { return :holder(place) }
  has_offered = db.offers.has((property_id, user_id))
  if rank >= Role.trustee.rank() and not has_offered { :trustee } else { :outsider }
}

pub fn is_trustee(user: User) -> Bool { user.role >= Role.trustee.rank() }

// The addresses of those who decide about this property.
pub fn trustee_addresses(db: State, tx: Tx, property_id: Str) -> List<Text> {
  trustees(db, tx, property_id).map(it => copy it.name)
}

// Whether one trustee could confirm what another enters. Someone who is only invited can't sign in.
pub fn has_two_trustees(db: State, tx: Tx, property_id: Str) -> Bool {
  trustees(db, tx, property_id).count(it => not it.invited) >= 2
}

fn trustees(db: State, tx: Tx, property_id: Str) -> List<Member> {
  line = db.properties.get(property_id)?.line else return []
  tx.members.list().items
    .filter(it => not it.disabled and part_in(db, it.id, it.role, property_id, line) is :trustee)
}

// Begins each of the trustees' changes to a property. It asks `tx` who is acting, as the rules do,
// since a proof doesn't know that a Staff is the same person.
pub fn as_trustee(db: State, tx: Tx, property_id: Str) -> Viewer {
  only_trustee(viewer_with(db, tx.user_id, tx.role, property_id))
}

// The same for a query.
pub fn as_reading_trustee(db: State, staff: Staff, property_id: Str) -> Viewer {
  only_trustee(viewer_with(db, staff.id, staff.role, property_id))
}

fn only_trustee(take trustee: Viewer) -> Viewer {
  if trustee.part is not :trustee {
    fail calls.forbidden("You have a stake in this property, so another trustee has to do that.")
  }

  check_unsold(trustee)
  trustee
}

pub fn check_unsold(viewer: Viewer) {
  if viewer.property.status is :sold(_) { fail calls.invalid("This property has been sold.") }
}

pub fn check_for_sale(viewer: Viewer) {
  check_unsold(viewer)
  if viewer.property.status is :off_market {
    fail calls.invalid("This property has been taken off the market.")
  }
}

// Begins a change that could shut someone out of a sale, or let them decide it. A trustee with a
// stake is refused whoever it's about, since refusing only for a holder or a buyer would tell them
// who those are. `instead` is who could make the change.
pub fn check_has_no_stake(db: State, staff: Staff, instead: Role = :trustee) {
  claim if staff.role >= Role.trustee.rank() { fails == has_any_stake(db, staff.id) }
  claim if succeeds { not has_any_stake(db, staff.id) }

  listed = db.properties.all().to_list()
  staked = listed.first_where(((id, property)) => {
    property.status is not :sold(_)
      and part_in(db, staff.id, staff.role, id, property.line) is not :trustee
  })

  if staked is some((_, property)) {
    fail calls.forbidden(
      "You have a stake in {property.details.name}, so another {instead.name} has to do that."
    )
  }
}

pub spec fn has_any_stake(db: State, user_id: Str) -> Bool {
  any id: Text {
    db.properties.row(id) is some(property)
      and property.status is not :sold(_)
      and db.has_stake(user_id, id)
  }
}

// A holder may have an offer from before they were named. They can't change its terms, since
// they're shown a rival's.
pub fn check_may_set_terms(buyer: Viewer) {
  match buyer.part {
    :outsider => {}
    :trustee => fail calls.forbidden("A trustee can't make an offer on the church's property.")
    :holder(_) =>
      fail calls.forbidden("You hold first refusal here, so you'll be asked to match an offer.")
  }
}

// ## Offers

// Returns none if there's no such offer, or the viewer may not see it.
pub fn offer(db: State, viewer: Viewer, buyer_id: Str) -> Offer? {
  claim if result is not none {
    viewer.part is :trustee
      or db.offers.row((viewer.property_id, buyer_id))?.owner == viewer.user_id
  }

  stored = try db.offers.get((viewer.property_id, buyer_id))
  reader_id = if viewer.part is :trustee { buyer_id } else { viewer.user_id[..] }
  stored.read(private_rows.read_as(reader_id))
}

// The ids of the buyers whose offers the viewer may see.
pub fn buyers(db: State, viewer: Viewer) -> List<Text> {
  if viewer.part is :trustee {
    return db.offers.all().under(viewer.property_id).keys().map(key => copy key.1)
  }

  if db.offers.has((viewer.property_id, viewer.user_id)) { [copy viewer.user_id] } else { [] }
}

// Those of them whose offers are open.
pub fn open_buyers(db: State, viewer: Viewer) -> List<Text> {
  claim if viewer.part is :trustee {
    every id: Text {
      result.has(id)
        == (db.offers.row((viewer.property_id, id))?.owner == id
          and db.offer_of(viewer.property_id, id)?.status == :open)
    }
  }

  buyers(db, viewer).filter(id => offer(db, viewer, id)?.status == :open)
}

// ## Rounds

// Returns the property's round to the trustees, its holders and the buyer whose offer it's about.
pub fn round(db: State, viewer: Viewer) -> Round? {
  claim if result is some(found) {
    viewer.part is not :outsider or found.buyer_id == viewer.user_id
  }

  stored = try db.rounds.get(viewer.property_id)
  found = try stored.read(private_rows.read_as(stored.owner))
  if viewer.part is :outsider and found.buyer_id != viewer.user_id { none } else { copy found }
}

// Returns the reference on the notice for this round's turn, to the trustees alone.
pub fn reference(db: State, viewer: Viewer, round: Round) -> Text? {
  claim if result is not none { viewer.part is :trustee }

  turn = try round.turn()
  if viewer.part is :trustee { db.references.get((turn.round_id, turn.place)) } else { none }
}

// Returns why this trustee can't confirm the entry, or none if they can.
pub fn objection(db: State, trustee: Viewer, entry: PaperEntry) -> Text? {
  if entry.trustee_id == trustee.user_id {
    return "You made this entry, so another trustee has to confirm it."
  }

  // They may have been demoted since, and made an offer.
  line = db.properties.get(trustee.property_id)?.line else panic("a viewer has a property")
  if part_in(db, entry.trustee_id, Role.trustee.rank(), trustee.property_id, line) is not :trustee {
    return "Whoever made this entry now has a stake in the property, so it has to be struck out."
  }

  none
}

// ## Holders

// Returns the user's place in this line, or fails if they aren't in it.
pub fn place_in(db: State, user: User, line: Line) -> Size {
  find_place(db, user.id, line) else fail calls.forbidden("Only a holder can match or pass.")
}

fn find_place(db: State, user_id: Str, line: Line) -> Size? {
  line.place_of((try db.people.get(user_id)).email)
}

// Returns the holders and their days as they're saved, to the trustees alone.
pub fn line(viewer: Viewer) -> Line? {
  claim result == if viewer.part is :trustee { some(viewer.property.line) } else { none }

  if viewer.part is :trustee { viewer.property.line } else { none }
}

// A wait shows that someone lost their place and has an account, so only trustees are told of it.
pub fn wait_end(viewer: Viewer, now: Moment) -> Moment? {
  claim if result is not none { viewer.part is :trustee }

  if viewer.part is :trustee { waits.end(viewer.property, now) } else { none }
}

// The paper holders who have lost their places, and get no letter to say so.
pub fn to_write_to(viewer: Viewer, now: Moment) -> List<Text> {
  claim if viewer.part is not :trustee { result.is_empty() }

  if viewer.part is :trustee { waits.to_write_to(viewer.property, now) } else { [] }
}

// As much of a holder as the viewer may know. Only trustees are given `contact`.
pub data KnownHolder { name: Text, tie: Text = "", contact: Contact? = none }
pub data Contact { address: Text, is_on_paper: Bool, has_account: Bool }

pub fn holders(db: State, viewer: Viewer) -> List<KnownHolder> {
  claim if viewer.part is not :trustee {
    every known in result { known.contact is none }
  }

  claim if viewer.part is :outsider {
    every place in 0..result.size { result[place] == KnownHolder { name: "Holder {place + 1}" } }
  }

  var known = List<KnownHolder>()
  for place, holder in viewer.property.line.holders {
    named = KnownHolder { name: holder.name, tie: holder.tie.label }
    contact = Contact {
      address: holder.address(),
      is_on_paper: holder.is_on_paper(),
      has_account: waits.has_account(db, viewer.property, holder),
    }

    known.push(match viewer.part {
      :trustee => KnownHolder { ..named, contact }
      :holder(_) => named
      :outsider => KnownHolder { name: unnamed(place) }
    })
  }

  known
}

pub fn holder_name(viewer: Viewer, holder: NamedHolder) -> Text {
  claim if viewer.part is :outsider { result == "Holder {holder.place + 1}" }

  if viewer.part is :outsider { unnamed(holder.place) } else { holder.name }
}

fn unnamed(place: Size) -> Text { "Holder {place + 1}" }

// ## The record

// Returns the entries that the viewer may see, newest first.
pub fn entries(db: State, viewer: Viewer) -> List<Entry> {
  claim every entry in result { may_see(viewer, entry.event) }

  // An outsider is only shown entries about their own offer, or a change of wording while it was
  // open, and none that lists the holders.
  claim if viewer.part is :outsider {
    every entry in result {
      (entry.event is :offer(buyer_id, _) | :round(buyer_id, _) and buyer_id == viewer.user_id)
        or (entry.event is :reworded(_, _, buyer_ids) and buyer_ids.has(viewer.user_id))
    }
  }

  // A holder hears of an offer through its round alone, unless it's their own.
  claim if viewer.part is not :trustee {
    every entry in result {
      if entry.event is :offer(buyer_id, _) { buyer_id == viewer.user_id }
    }
  }

  // Only trustees read of what's on paper before it's confirmed, or of what was struck out.
  claim if viewer.part is not :trustee {
    every entry in result { entry.event is not :unconfirmed(_, _, _) }
  }

  reader = private_rows.read_as(viewer.property_id)
  stored = db.entries.all().under(viewer.property_id).reversed().values()
  stored.filter_map(row => copy row.read(reader)).filter(entry => may_see(viewer, entry.event))
}

fn may_see(viewer: Viewer, event: Event) -> Bool {
  match event {
    :listing(_) => viewer.part is not :outsider
    :reworded(_, _, buyer_ids) => viewer.part is not :outsider or buyer_ids.has(viewer.user_id)
    :offer(buyer_id, _) => viewer.part is :trustee or buyer_id == viewer.user_id
    :round(buyer_id, _) => viewer.part is not :outsider or buyer_id == viewer.user_id
    :unconfirmed(_, _, _) => viewer.part is :trustee
  }
}

pub fn buyer_name(db: State, viewer: Viewer, buyer_id: Str) -> Text {
  claim if viewer.part is not :trustee and buyer_id != viewer.user_id {
    result == "an outside buyer"
  }

  may_know = viewer.part is :trustee or buyer_id == viewer.user_id
  if may_know and db.people.get(buyer_id) is some(buyer) {
    identified(viewer, buyer.name, "{buyer.email}")
  } else {
    "an outside buyer"
  }
}

// Anyone can go by any name, so the trustees are given the address that's behind it.
pub fn identified(viewer: Viewer, name: Str, address: Str) -> Text {
  claim if viewer.part is not :trustee { result == name }

  if viewer.part is :trustee { "{name} ({address})" } else { name }
}

// What buyers do with their offers, and how the trustees decline one. A buyer has one offer on a
// property at a time.
import calls { Edit, Seen }
import zone { Zone }
import server/backend { ServerZone, Staff, Tx, User }
import ../share/listing { Wording }
import ../share/terms { Proposal, Terms }
import ./access
import ./access { Viewer }
import ./closing
import ./events
import ./mailings
import ./rounds
import ./state { Offer, OfferStatus, State }
import ./turns { Round }

// An offer as someone saw it when they made a decision about it.
pub data OfferRef { property_id: Text, buyer_id: Text, terms: Terms, status: OfferStatus }

pub fn OfferRef.new(property_id: Str, buyer_id: Str, offer: Offer) -> OfferRef {
  OfferRef { property_id, buyer_id, terms: offer.proposal.terms, status: offer.status }
}

export mutation make(
  user: User,
  edit db: State,
  edit tx: Tx,
  zone: ServerZone,
  property_id: Text,
  wording: Seen<Wording>,
  proposal: Proposal,
) {
  claim if succeeds {
    db.offer_of(property_id, user.id) == Offer { proposal, status: :open, wording: wording.value }
  }

  claim if succeeds {
    takes_terms(old db, property_id, proposal.terms, tx.now, zone)
  }

  buyer = access.viewer(db, user, property_id)
  access.check_may_set_terms(buyer)
  if access.offer(db, buyer, buyer.user_id)?.status == :open {
    fail calls.invalid("You already have an offer on this property. You can change that one.")
  }

  access.check_for_sale(buyer)
  if round_on(db, buyer, buyer.user_id) is not none { fail already_matched() }
  set_terms(edit db, buyer, wording, proposal, tx.now, zone)
  events.publish(edit db, edit tx, property_id, :offer(user.id, :made(proposal.terms)))
}

export mutation revise(
  user: User,
  edit db: State,
  edit tx: Tx,
  zone: ServerZone,
  property_id: Text,
  wording: Seen<Wording>,
  change: Edit<Proposal>,
) -> Proposal {
  claim if succeeds { db.offer_of(property_id, user.id)?.proposal == result }
  claim if succeeds and (old db).offer_of(property_id, user.id)?.proposal.terms != result.terms {
    takes_terms(old db, property_id, result.terms, tx.now, zone)
  }

  // New terms are for the wording that the buyer saw, and a new message agrees to nothing.
  claim if succeeds and (old db).offer_of(property_id, user.id) is some(earlier) {
    db.offer_of(property_id, user.id)?.wording
      == if earlier.proposal.terms == result.terms { earlier.wording } else { some(wording.value) }
  }

  buyer = access.viewer(db, user, property_id)
  offer = open_offer(db, buyer, buyer.user_id)
  access.check_for_sale(buyer)
  proposal = change.over(offer.proposal)
  if proposal.terms == offer.proposal.terms {
    db.put_offer(buyer.property_id, buyer.user_id, Offer { ..offer, proposal })
    return proposal
  }

  access.check_may_set_terms(buyer)
  round = round_on(db, buyer, buyer.user_id)
  if round?.stage() is some(:matched(_)) { fail already_matched() }
  set_terms(edit db, buyer, wording, proposal, tx.now, zone)
  events.publish(edit db, edit tx, property_id, :offer(user.id, :revised(proposal.terms)))
  if round is not none {
    events.publish(edit db, edit tx, property_id, :round(user.id, :restarted(proposal.terms)))
    rounds.begin(edit db, edit tx, buyer, buyer.user_id, proposal.terms)
  }

  proposal
}

// Saves a new offer or new terms, for the wording that the buyer saw.
fn set_terms(
  edit db: State,
  buyer: Viewer,
  wording: Seen<Wording>,
  proposal: Proposal,
  now: Moment,
  local: Zone,
) {
  check_wording(buyer, wording)
  check_pace(db, buyer, now)
  closing.check_room(proposal.terms, buyer.property.line, now, local)
  offer = Offer { proposal, status: :open, wording: wording.value }
  db.put_offer(buyer.property_id, buyer.user_id, offer)
}

// Whether the property is on the market, and these terms leave room for its turns.
spec fn takes_terms(db: State, property_id: Str, terms: Terms, now: Moment, local: Zone) -> Bool {
  db.properties.row(property_id) is some(property)
    and property.status is :for_sale
    and terms.closing >= closing.earliest(property.line, now, local)
}

// The buyer says that their offer stands, on the same terms, for the listing as it now reads.
export mutation confirm(
  user: User,
  edit db: State,
  edit tx: Tx,
  seen: Seen<OfferRef>,
  wording: Seen<Wording>,
) {
  spec id = seen.value.property_id
  claim if succeeds {
    db.properties.row(id) is some(property)
      and property.details.wording() == wording.value
      and db.offer_of(id, user.id) is some(confirmed)
      and not confirmed.awaits_buyer(property)
      and confirmed.proposal.terms == seen.value.terms
      and (old db).offer_of(id, user.id)?.proposal == confirmed.proposal
  }

  (buyer, offer) = own_as_seen(db, user, seen)
  access.check_for_sale(buyer)
  check_wording(buyer, wording)
  if not offer.awaits_buyer(buyer.property) { return }
  db.put_offer(buyer.property_id, buyer.user_id, Offer { ..offer, wording: wording.value })
  events.publish(
    edit db,
    edit tx,
    buyer.property_id,
    :offer(user.id, :confirmed(offer.proposal.terms)),
  )
}

fn check_wording(buyer: Viewer, wording: Seen<Wording>) {
  wording.check_unchanged(
    buyer.property.details.wording(),
    "The listing has changed since you looked. Read what it says now, and then try again.",
  )
}

// A match outlasts the offer that it matched.
export mutation withdraw(user: User, edit db: State, edit tx: Tx, seen: Seen<OfferRef>) {
  (buyer, offer) = own_as_seen(db, user, seen)
  access.check_unsold(buyer)
  db.put_offer(buyer.property_id, buyer.user_id, Offer { ..offer, status: :withdrawn })
  events.publish(edit db, edit tx, buyer.property_id, :offer(user.id, :withdrawn))
  if round_on(db, buyer, buyer.user_id) is some(round) and round.stage() is not :matched(_) {
    db.rounds.remove(buyer.property_id)
    events.publish(edit db, edit tx, buyer.property_id, :round(user.id, :offer_withdrawn))
  }
}

export mutation decline(_: Staff, edit db: State, edit tx: Tx, seen: Seen<OfferRef>) {
  trustee = access.as_trustee(db, tx, seen.value.property_id)
  offer = as_seen(db, trustee, seen)
  if round_on(db, trustee, seen.value.buyer_id) is not none {
    fail calls.invalid("This offer has been chosen. Call off its round first.")
  }

  db.put_offer(trustee.property_id, seen.value.buyer_id, Offer { ..offer, status: :declined })
  events.publish(edit db, edit tx, trustee.property_id, :offer(seen.value.buyer_id, :declined))
}

// Returns the user's own offer, if it's still open and just as they saw it.
fn own_as_seen(db: State, user: User, seen: Seen<OfferRef>) -> (Viewer, Offer) {
  buyer = access.viewer(db, user, seen.value.property_id)
  offer = open_offer(db, buyer, buyer.user_id)
  seen.check_unchanged(OfferRef(buyer.property_id, buyer.user_id, offer))
  (buyer, offer)
}

// Returns the offer that a trustee is deciding on, if it's still open and just as they saw it.
pub fn as_seen(db: State, trustee: Viewer, seen: Seen<OfferRef>) -> Offer {
  offer = open_offer(db, trustee, seen.value.buyer_id)
  seen.check_unchanged(
    OfferRef(trustee.property_id, seen.value.buyer_id, offer),
    "The buyer has changed this offer since you saw it. Look at the new terms first.",
  )

  offer
}

fn open_offer(db: State, viewer: Viewer, buyer_id: Str) -> Offer {
  offer = access.offer(db, viewer, buyer_id) else fail calls.not_found("There's no such offer.")
  match offer.status {
    :open => offer
    :withdrawn => fail calls.invalid("This offer has been withdrawn.")
    :declined => fail calls.invalid("The trustees have declined this offer.")
  }
}

// Returns the property's round, if it's about this buyer's offer.
fn round_on(db: State, viewer: Viewer, buyer_id: Str) -> Round? {
  round = try access.round(db, viewer)
  if round.buyer_id == buyer_id { round } else { none }
}

const max_terms_a_day = 10

// Anyone can join, and each new set of terms goes in the record and sends mail.
fn check_pace(db: State, buyer: Viewer, now: Moment) {
  recent = access.entries(db, buyer).count(entry => {
    entry.event is :offer(_, :made(_) | :revised(_)) and entry.at.is_within_last(24h, now)
  })

  if recent >= max_terms_a_day {
    fail calls.invalid("You've set new terms {max_terms_a_day} times in a day. Try again tomorrow.")
  }
}

fn already_matched() -> calls.CallError {
  calls.invalid("A holder has matched your offer, so its terms can't change.")
}

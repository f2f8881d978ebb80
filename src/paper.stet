// What the trustees do for a holder who has no email. One of them enters each step, and it only
// counts once another has confirmed it.
import calls { Seen }
import server/backend { Staff, Tx }
import ../share/listing { Days, Details, Identity, Reason }
import ../share/terms { Terms }
import ./access
import ./access { Viewer }
import ./deadlines
import ./events { NamedHolder, RoundEvent }
import ./mailings
import ./references
import ./roles { Role }
import ./rounds
import ./state { State }
import ./turns { Choice, Delivery, PaperEntry, PaperStep, Round, Turn }

// The turn that a trustee was looking at when they made an entry.
pub data TurnRef { property_id: Text, turn: Turn }

// The entry that they were looking at when they confirmed it or struck it out.
pub data EntryRef { property_id: Text, entry: PaperEntry }

// All that's printed for the holder. It has nothing of the buyer or the other holders.
pub data PrintedNotice {
  holder: Text,
  postal_address: Text,
  details: Details,
  terms: Terms,
  days: Days,
  reference: Text,
}

// Returns none unless a paper turn is under way. If that were refused as invalid, an open page
// would keep the notice that it had.
export query notice(staff: Staff, db: State, id: Text) -> PrintedNotice? {
  claim if succeeds and result is some(printed) {
    db.round_of(id) is some(current)
      and current.is_on_paper()
      and printed.terms == current.question.terms
      and db.references.row((current.question.round_id, current.answers.size)) == printed.reference
  }

  if db.properties.get(id)?.status is some(:sold(_)) { return none }
  trustee = access.as_reading_trustee(db, staff, id)
  round = try access.round(db, trustee)
  if not round.is_on_paper() { return none }
  holder = round.line.holders[round.answers.size]
  PrintedNotice {
    holder: holder.name,
    postal_address: holder.address(),
    details: trustee.property.details,
    terms: round.question.terms,
    days: round.line.days,
    reference: reference_of(db, trustee, round),
  }
}

export mutation enter_notice(
  _: Staff,
  edit db: State,
  edit tx: Tx,
  seen: Seen<TurnRef>,
  delivery: Delivery,
) {
  claim if succeeds { is_entered(db, seen.value, :notice(delivery)) }

  trustee = access.as_trustee(db, tx, seen.value.property_id)
  round = round_to_enter(db, trustee, seen)
  if round.paperwork().days is not none { fail calls.invalid("This notice has been served.") }
  enter(edit db, edit tx, trustee.property_id, round, :notice(delivery))
}

// `reference` is typed from the slip, so that one from an earlier turn isn't taken for this one's.
export mutation enter_answer(
  _: Staff,
  edit db: State,
  edit tx: Tx,
  seen: Seen<TurnRef>,
  choice: Choice,
  reference: Text,
) {
  claim if succeeds { is_entered(db, seen.value, :answer(choice)) }
  claim if succeeds {
    db.references.row((seen.value.turn.round_id, seen.value.turn.place)) is some(issued)
      and references.is_typed_as(issued, reference)
  }

  trustee = access.as_trustee(db, tx, seen.value.property_id)
  round = round_to_enter(db, trustee, seen)
  days = round.paperwork().days
    else fail calls.invalid("An answer can't be entered until the notice has been confirmed.")

  if tx.now >= days.until { fail calls.invalid("Their time to answer has run out.") }
  if not references.is_typed_as(reference_of(db, trustee, round), reference) {
    fail calls.invalid(
      "That isn't the reference for this turn. A slip from any other notice doesn't count.",
      field: "reference",
    )
  }

  enter(edit db, edit tx, trustee.property_id, round, :answer(choice))
}

// Whether this step awaits confirmation, in the turn that the trustee was looking at.
spec fn is_entered(db: State, ref: TurnRef, step: PaperStep) -> Bool {
  db.round_of(ref.property_id) is some(round)
    and round.turn() == ref.turn
    and round.paperwork().entry?.step == step
}

fn round_to_enter(db: State, trustee: Viewer, seen: Seen<TurnRef>) -> Round {
  round = paper_round(db, trustee)
  seen.check_unchanged(
    TurnRef { property_id: trustee.property_id, turn: round.turn() else never },
    "The terms or the turns have changed since you looked, so that notice is void.",
  )

  if round.paperwork().entry is not none {
    fail calls.invalid("An entry already awaits confirmation. Confirm it or strike it out first.")
  }

  round
}

fn enter(edit db: State, edit tx: Tx, property_id: Str, take round: Round, step: PaperStep) {
  round.enter(PaperEntry { id: tx.new_id(), step, trustee_id: tx.user_id })
  db.put_round(property_id, round)
  events.publish(edit db, edit tx, property_id, :unconfirmed(holder_of(round), step, :entered))
}

export mutation confirm(_: Staff, edit db: State, edit tx: Tx, seen: Seen<EntryRef>) {
  // A second trustee confirms the very entry that they saw, and no deadline stands in their way.
  claim succeeds == may_confirm(old db, old tx, seen.value)

  trustee = access.as_trustee(db, tx, seen.value.property_id)
  var round = round_with_entry(db, trustee, seen)
  if access.objection(db, trustee, seen.value.entry) is some(why) { fail calls.forbidden(why) }
  (holder, step) = (holder_of(round), seen.value.entry.step)
  round.confirm(step, tx.now)
  event = RoundEvent.confirmed(holder, step)
  events.publish(edit db, edit tx, trustee.property_id, :round(round.buyer_id, event))
  match step {
    :notice(_) => {
      db.put_round(trustee.property_id, round)
      note_served(edit db, trustee, round.line.holders[holder.place].identity())
      deadlines.set_reminder(edit db, trustee.property_id, round)
    }
    // The confirmation is the record's entry for this holder's answer.
    :answer(_) =>
      rounds.save_ended_turn(edit db, edit tx, trustee.property_id, round, holder.place + 1)
  }
}

spec fn may_confirm(db: State, tx: Tx, ref: EntryRef) -> Bool {
  tx.role >= Role.trustee.rank()
    and tx.user_id != ref.entry.trustee_id
    and not db.has_stake(tx.user_id, ref.property_id)
    and not db.has_stake(ref.entry.trustee_id, ref.property_id)
    and db.properties.row(ref.property_id) is some(property)
    and property.status is not :sold(_)
    and db.round_of(ref.property_id) is some(round)
    and round.is_on_paper()
    and round.paperwork().entry == ref.entry
}

fn note_served(edit db: State, trustee: Viewer, who: Identity) {
  if trustee.property.served.has(who) { return }
  var property = trustee.property
  property.served.push(who)
  db.properties.put(trustee.property_id, property)
}

export mutation strike_out(
  _: Staff,
  edit db: State,
  edit tx: Tx,
  seen: Seen<EntryRef>,
  reason: Reason,
) {
  trustee = access.as_trustee(db, tx, seen.value.property_id)
  var round = round_with_entry(db, trustee, seen)
  (holder, step) = (holder_of(round), seen.value.entry.step)
  round.strike_out(tx.now)
  db.put_round(trustee.property_id, round)
  events.publish(
    edit db,
    edit tx,
    trustee.property_id,
    :unconfirmed(holder, step, :struck_out(reason)),
  )

  deadlines.set_reminder(edit db, trustee.property_id, round)
}

// Returns the round, if that very entry still awaits confirmation in it.
fn round_with_entry(db: State, trustee: Viewer, seen: Seen<EntryRef>) -> Round {
  round = paper_round(db, trustee)
  gone = "That entry no longer awaits confirmation. See where things stand now."
  entry = round.paperwork().entry else fail calls.invalid(gone)
  seen.check_unchanged(EntryRef { property_id: trustee.property_id, entry }, gone)
  round
}

fn reference_of(db: State, trustee: Viewer, round: Round) -> Text {
  access.reference(db, trustee, round) else panic("a paper turn has a reference")
}

fn holder_of(round: Round) -> NamedHolder { NamedHolder(round.line, round.answers.size) }

fn paper_round(db: State, trustee: Viewer) -> Round {
  round = access.round(db, trustee) else fail calls.invalid("No offer is chosen at the moment.")
  if not round.is_on_paper() {
    fail calls.invalid("It isn't the turn of a holder on paper.")
  }

  round
}

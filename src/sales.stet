// How the trustees end a round: by finalizing the sale, or by calling it off.
import calls { Seen }
import time
import server/backend { ServerZone, Staff, Tx }
import ../share/listing { Reason }
import ./access
import ./access { Viewer }
import ./closing
import ./events { NamedHolder }
import ./mailings
import ./roles { Role }
import ./state { Property, Purchaser, State }
import ./turns { Question, Round, Stage }

// What a trustee was looking at when they decided.
pub data RoundRef { property_id: Text, question: Question, stage: Stage }

// Sells to the holder who matched, or to the outsider once every holder has had their turn.
export mutation finalize(
  _: Staff,
  edit db: State,
  edit tx: Tx,
  zone: ServerZone,
  seen: Seen<RoundRef>,
) {
  // A sale is made whenever it may be, up to and including the closing date, and never otherwise.
  claim succeeds == may_finalize(old db, old tx, seen.value, zone.to_local(tx.now).date)

  // The outsider only buys on the terms of their open offer, once everyone who is listed as a
  // holder has had a turn on those very terms, and none has matched.
  claim if succeeds and (old db).is_valid() and seen.value.stage is :cleared {
    db.properties.row(seen.value.property_id) is some(property)
      and db.round_of(seen.value.property_id) is some(round)
      and db.offer_of(seen.value.property_id, round.buyer_id) is some(offer)
      and offer.status is :open
      and offer.proposal.terms == seen.value.question.terms
      and round.answers.size >= property.line.holders.size
      and every answer in round.answers { answer.outcome != :matched }
  }

  // It goes to whoever the trustee was shown.
  claim if succeeds {
    db.properties.row(seen.value.property_id)?.status
      == :sold(if seen.value.stage is :matched(place) { :holder(place) } else { :outsider })
  }

  trustee = access.as_trustee(db, tx, seen.value.property_id)
  round = as_seen(db, trustee, seen)
  purchaser = purchaser_of(round)

  // A holder doesn't lose their match because the trustees were slow.
  if purchaser is :outsider { closing.check_not_past(round.question.terms, tx.now, zone) }
  db.properties.put(trustee.property_id, Property { ..trustee.property, status: :sold(purchaser) })
  holder = if purchaser is :holder(place) { some(NamedHolder(round.line, place)) } else { none }
  events.publish(
    edit db,
    edit tx,
    trustee.property_id,
    :round(round.buyer_id, :sold(round.question.terms, holder)),
  )
}

spec fn may_finalize(db: State, tx: Tx, ref: RoundRef, today: time.Date) -> Bool {
  tx.role >= Role.trustee.rank()
    and not db.has_stake(tx.user_id, ref.property_id)
    and db.properties.row(ref.property_id) is some(property)
    and property.status is not :sold(_)
    and db.round_of(ref.property_id) is some(round)
    and round.question == ref.question
    and round.stage() == ref.stage
    and match ref.stage {
      :waiting(_) => false
      :matched(_) => true
      :cleared => today <= ref.question.terms.closing
    }
}

fn purchaser_of(round: Round) -> Purchaser {
  // The rules would all hold if every sale were refused, so this says that none is needlessly.
  claim fails == (round.stage() is :waiting(_))

  match round.stage() {
    :cleared => :outsider
    :matched(place) => :holder(place)
    :waiting(_) => fail calls.invalid(
      "This can't be finalized until every holder has passed or run out of time."
    )
  }
}

// The offer stays open. If it's chosen again, the turns begin afresh.
export mutation call_off(
  _: Staff,
  edit db: State,
  edit tx: Tx,
  seen: Seen<RoundRef>,
  reason: Reason,
) {
  trustee = access.as_trustee(db, tx, seen.value.property_id)
  round = as_seen(db, trustee, seen)
  db.rounds.remove(trustee.property_id)
  events.publish(edit db, edit tx, trustee.property_id, :round(round.buyer_id, :called_off(reason)))
}

fn as_seen(db: State, trustee: Viewer, seen: Seen<RoundRef>) -> Round {
  round = access.round(db, trustee) else fail calls.invalid("No offer is chosen at the moment.")
  seen.check_unchanged(
    RoundRef { property_id: trustee.property_id, question: round.question, stage: round.stage() },
    "The terms or the turns have changed since you looked. See where they stand now.",
  )

  round
}

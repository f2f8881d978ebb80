// The trustees choose an offer, and its holders answer in turn. turns.stet works out whose turn it
// is.
import calls { Seen }
import server/backend { ServerZone, Staff, Tx, User }
import ../share/terms { Terms }
import ./access
import ./access { Viewer }
import ./closing
import ./events { NamedHolder, RoundEvent }
import ./notices
import ./offers
import ./offers { OfferRef }
import ./state { State }
import ./turns { Choice, Question, Refusal, Round }

// What a holder was looking at when they answered.
pub data QuestionRef { property_id: Text, question: Question }

export mutation choose(
  staff: Staff,
  edit db: State,
  edit tx: Tx,
  zone: ServerZone,
  seen: Seen<OfferRef>,
) {
  trustee = access.as_trustee(db, staff, seen.value.property_id)
  offers.check_for_sale(trustee)
  if db.rounds.has(trustee.property_id) {
    fail calls.invalid("An offer has already been chosen. Call off that round first.")
  }

  terms = offers.as_seen(db, trustee, seen).proposal.terms
  closing.check_room(terms, trustee.property.line, tx.now, zone)
  begin(edit db, edit tx, trustee, seen.value.buyer_id, terms)
  notices.publish(edit db, edit tx, trustee.property_id, :round(seen.value.buyer_id, :began(terms)))
}

// Gives the first holder their turn, in place of any round that the property was in.
pub fn begin(edit db: State, edit tx: Tx, viewer: Viewer, buyer_id: Str, terms: Terms) {
  question = Question { round_id: tx.new_id(), terms }
  round = Round { question, buyer_id, line: viewer.property.line, began: tx.now }
  db.put_round(viewer.property_id, round)
  notices.prompt(edit db, edit tx, viewer.property_id, round)
}

export mutation answer(
  user: User,
  edit db: State,
  edit tx: Tx,
  seen: Seen<QuestionRef>,
  choice: Choice,
) {
  holder = access.viewer(db, user, seen.value.property_id)
  var round = access.round(db, holder)
    else fail calls.forbidden("There's no offer for you to answer. It may have been withdrawn.")

  place = access.place_in(db, user, round.line)
  if holder.property.status is :sold(_) { fail calls.invalid("This property has been sold.") }
  round.answer(place, seen.value.question, choice, tx.now) catch refusal {
    fail calls.invalid(explanation(refusal))
  }

  save_answer(edit db, edit tx, holder.property_id, round)
}

// Saves a round that has just had a turn end.
pub fn save_answer(edit db: State, edit tx: Tx, property_id: Str, round: Round) {
  place = round.answers.size - 1
  event = RoundEvent.answered(NamedHolder(round.line, place), round.answers[place].outcome)
  db.put_round(property_id, round)
  notices.publish(edit db, edit tx, property_id, :round(round.buyer_id, event))
  notices.prompt(edit db, edit tx, property_id, round)
}

table explanation(refusal: Refusal) -> Str {
  :old_terms          => "The terms changed and the turns restarted, so your answer wasn't recorded."
  :not_yet            => "It isn't your turn yet."
  :already_answered   => "You've already answered, and an answer can't be changed."
  :out_of_time        => "Your time to answer has run out."
  :matched_by_another => "An earlier holder has matched this offer."
}

// The trustees choose an offer, and its holders answer in turn. turns.stet works out whose turn it
// is.
import calls { Seen }
import server/backend { ServerZone, Staff, Tx, User }
import ../share/listing { Line }
import ../share/terms { Terms }
import ./access
import ./access { Viewer }
import ./closing
import ./events { NamedHolder, RoundEvent }
import ./mailings
import ./offers
import ./offers { OfferRef }
import ./references
import ./state { State }
import ./turns { Choice, Question, Refusal, Round }
import ./waits

// What a holder was looking at when they answered.
pub data QuestionRef { property_id: Text, question: Question }

// ## Beginning a round

export mutation choose(
  _: Staff,
  edit db: State,
  edit tx: Tx,
  zone: ServerZone,
  seen: Seen<OfferRef>,
  line: Seen<Line>,
) {
  // The round has the offer, the terms, the holders and the days that the trustee saw.
  claim if succeeds {
    db.round_of(seen.value.property_id) is some(round)
      and round.buyer_id == seen.value.buyer_id
      and round.question.terms == seen.value.terms
      and round.line == line.value
      and seen.value.terms.closing >= closing.earliest(round.line, tx.now, zone)
  }

  trustee = access.as_trustee(db, tx, seen.value.property_id)
  access.check_for_sale(trustee)
  if db.rounds.has(trustee.property_id) {
    fail calls.invalid("An offer has already been chosen. Call off that round first.")
  }

  offer = offers.as_seen(db, trustee, seen)
  if offer.awaits_buyer(trustee.property) {
    fail calls.invalid(
      "The listing has changed, so this offer can't be chosen until its buyer confirms it."
    )
  }

  terms = offer.proposal.terms
  line.check_unchanged(
    trustee.property.line,
    "The holders or their days have changed since you looked. See who they are now.",
  )

  if waits.end(trustee.property, tx.now) is some(end) {
    fail calls.invalid(
      "A holder lost their place, so no offer can be chosen until {closing.spelled_time(end, zone)}."
    )
  }

  has_paper = trustee.property.line.paper_count() > 0
  if has_paper and not access.has_two_trustees(db, tx, trustee.property_id) {
    fail calls.invalid(
      "A holder has to be served on paper, so a second trustee is needed, who has no stake here and can sign in."
    )
  }

  closing.check_room(terms, trustee.property.line, tx.now, zone)
  events.publish(edit db, edit tx, trustee.property_id, :round(seen.value.buyer_id, :began(terms)))
  begin(edit db, edit tx, trustee, seen.value.buyer_id, terms)
}

// Gives the first holder their turn, in place of any round that the property was in.
pub fn begin(edit db: State, edit tx: Tx, viewer: Viewer, buyer_id: Str, terms: Terms) {
  question = Question { round_id: tx.new_id(), terms }
  round = Round {
    question,
    buyer_id,
    line: viewer.property.line,
    began: tx.now,
    turn_status: :untold,
  }

  db.put_round(viewer.property_id, round)
  prompt_next(edit db, edit tx, viewer.property_id, round)
}

// Tells whoever has to act now, once a round has begun or a turn has ended.
fn prompt_next(edit db: State, edit tx: Tx, property_id: Str, round: Round) {
  claim only_adds_references(old db, db)

  if round.is_on_paper() and round.turn() is some(turn) { references.issue(edit db, edit tx, turn) }
  mailings.prompt(edit db, edit tx, property_id, round)
}

// ## Answering

// A pass that comes before the holder's turn is a pass ahead. So it counts whether or not their
// turn has begun by the time that it arrives.
export mutation answer(
  user: User,
  edit db: State,
  edit tx: Tx,
  seen: Seen<QuestionRef>,
  choice: Choice,
) {
  // An answer to old terms is refused, and so is one to an earlier round on the same terms.
  spec asked = (old db).round_of(seen.value.property_id)
  claim if succeeds { asked?.question == seen.value.question }
  claim if succeeds and (old db).is_valid() and asked is some(round) {
    (old db).offer_of(seen.value.property_id, round.buyer_id)?.proposal.terms
      == seen.value.question.terms
  }

  // What's saved is the choice that they made, against the terms that they saw.
  claim if succeeds {
    db.round_of(seen.value.property_id) is some(saved)
      and saved.question == seen.value.question
      and place_of(old db, user.id, saved) is some(mine)
      and if asked?.stage() == :waiting(mine) {
        saved.answers.get(mine)?.outcome == (if choice is :pass { :passed } else { :matched })
      } else {
        choice is :pass and saved.passed_ahead.has(mine)
      }
  }

  // The rules would all hold if every answer were refused.
  claim if is_being_asked(old db, user.id, seen.value, tx.now) { succeeds }
  claim if choice is :pass and may_pass_ahead(old db, user.id, seen.value) { succeeds }

  holder = access.viewer(db, user, seen.value.property_id)
  asking = access.round(db, holder)
    else fail calls.forbidden("There's no offer for you to answer. It may have been withdrawn.")

  place = access.place_in(db, user, asking.line)
  access.check_unsold(holder)
  is_their_turn = place == asking.answers.size
  round = with_answer(asking, place, seen.value.question, choice, tx.now)
  if is_their_turn {
    save_ended_turn(edit db, edit tx, holder.property_id, round, place)
  } else {
    save_pass_ahead(edit db, edit tx, holder.property_id, round, place)
  }
}

fn with_answer(take was: Round, place: Size, seen: Question, choice: Choice, now: Moment) -> Round {
  // The rules' proofs run out of time if they have to work these out for themselves.
  claim if succeeds { state.takes_nothing(was, result, now) }
  claim if succeeds {
    if place == was.answers.size {
      place < result.answers.size and result.is_turn_after(was, result.answers[place].outcome, now)
    } else {
      result.is_pass_ahead_after(was, place)
    }
  }

  var round = was
  round.answer(place, seen, choice, now) catch refusal { fail calls.invalid(explanation(refusal)) }
  round
}

table explanation(refusal: Refusal) -> Str {
  :old_terms          => "The terms changed and the turns restarted, so your answer wasn't recorded."
  :not_yet            => "It isn't your turn yet."
  :already_answered   => "You've already answered, and an answer can't be changed."
  :out_of_time        => "Your time to answer has run out."
  :matched_by_another => "An earlier holder has matched this offer."
}

fn save_pass_ahead(edit db: State, edit tx: Tx, property_id: Str, round: Round, place: Size) {
  db.put_round(property_id, round)
  event = RoundEvent.passed_ahead(NamedHolder(round.line, place))
  events.publish(edit db, edit tx, property_id, :round(round.buyer_id, event))
}

// ## Ending a turn

// Every turn ends here, whether by an answer, a confirmation on paper or running out. `first` is
// the place of the first answer that isn't in the record yet. Any later ones are those of holders
// who had passed ahead.
pub fn save_ended_turn(edit db: State, edit tx: Tx, property_id: Str, round: Round, first: Size) {
  claim if succeeds {
    db.round_of(property_id) is some(saved) and identical(saved, round)
  }

  // These tell the rules' proofs all that it changes, so that they needn't follow the letters.
  claim tx.now == old tx.now and tx.user_id == old tx.user_id and tx.role == old tx.role
  claim identical(db, State {
    ..old db,
    rounds: db.rounds,
    entries: db.entries,
    references: db.references,
    letters: db.letters,
  })

  claim db.rounds.differs_only_at((old db).rounds, property_id)
  claim only_adds_answers(old db, db, old tx, property_id, round, first)
  claim adds_an_entry_each(old db, db, property_id, round, first)
  claim only_adds_references(old db, db)

  db.put_round(property_id, round)
  publish_answers(edit db, edit tx, property_id, round, first)
  prompt_next(edit db, edit tx, property_id, round)
}

fn publish_answers(edit db: State, edit tx: Tx, property_id: Str, round: Round, first: Size) {
  claim only_adds_answers(old db, db, old tx, property_id, round, first)
  claim adds_an_entry_each(old db, db, property_id, round, first)

  for place in first..round.answers.size {
    invariant tx.now == old tx.now and tx.user_id == old tx.user_id
    invariant db.record_size(property_id) == (old db).record_size(property_id) + place - first
    invariant only_adds_answers(old db, db, old tx, property_id, round, first)

    event = RoundEvent.answered(NamedHolder(round.line, place), round.answers[place].outcome)
    events.publish(edit db, edit tx, property_id, :round(round.buyer_id, event))
  }
}

// ## What the claims mean

// Whether it's this user's turn to answer that very question, and they still have time.
spec fn is_being_asked(db: State, user_id: Str, ref: QuestionRef, now: Moment) -> Bool {
  round_asking(db, ref) is some(round)
    and round.stage() is :waiting(place)
    and place_of(db, user_id, round) == place
    and not (round.deadline() is some(deadline) and now >= deadline)
}

spec fn may_pass_ahead(db: State, user_id: Str, ref: QuestionRef) -> Bool {
  round_asking(db, ref) is some(round)
    and place_of(db, user_id, round) is some(place)
    and round.may_pass_ahead(place, ref.question)
}

spec fn round_asking(db: State, ref: QuestionRef) -> Round? {
  (property, round) = (try db.properties.row(ref.property_id), try db.round_of(ref.property_id))
  is_open = property.status is :for_sale and round.line == property.line
  if is_open and round.question == ref.question { round } else { none }
}

spec fn place_of(db: State, user_id: Str, round: Round) -> Size? {
  round.line.place_of((try db.people.row(user_id)).email)
}

// Whether each entry is as it was, or is a new one about an answer from place `first` on.
spec fn only_adds_answers(
  before: State,
  after: State,
  tx: Tx,
  property_id: Str,
  round: Round,
  first: Size,
) -> Bool {
  every key: (Text, Text) {
    identical(after.entries.row(key), before.entries.row(key))
      or (before.entries.row(key) is none
        and key.0 == property_id
        and after.entries.row(key)?.owner == property_id
        and after.entry_of(key) is some(entry)
        and entry.at == tx.now
        and entry.actor_id == tx.user_id
        and entry.event is :round(buyer_id, :answered(holder, outcome))
        and buyer_id == round.buyer_id
        and first <= holder.place
        and round.answers.get(holder.place)?.outcome == outcome
        and round.line.holders.get(holder.place)?.name == holder.name)
  }
}

// Whether the record has grown by as many entries as there are answers from place `first` on.
spec fn adds_an_entry_each(
  before: State,
  after: State,
  property_id: Str,
  round: Round,
  first: Size,
) -> Bool {
  after.record_size(property_id)
    == before.record_size(property_id) + max(0, round.answers.size - first)
}

spec fn only_adds_references(before: State, after: State) -> Bool {
  every key: (Text, Int) {
    before.references.row(key) is none or after.references.row(key) == before.references.row(key)
  }
}

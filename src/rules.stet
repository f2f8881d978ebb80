// What each rule in `State.rules` means. Each function compares the State before a change with the
// State after it.
part of state

// The rules have to look inside everyone's rows.
fn opened<T: Copy + Owned>(row: Private<T>?) -> T? {
  stored = try row
  stored.read(private_rows.read_as(stored.owner))
}

// ## Stakes
// These don't ask access.stet, which is proved to agree with them.

pub fn State.is_holder(self, user_id: Str, property_id: Str) -> Bool {
  person = @people.get(user_id) else return false
  property = @properties.get(property_id) else return false
  property.line.holders.any(holder => holder.email == person.email)
}

// An offer counts even once it has been withdrawn or declined.
pub fn State.has_stake(self, user_id: Str, property_id: Str) -> Bool {
  @is_holder(user_id, property_id) or @offers.has((property_id, user_id))
}

// Covers all that takes a trustee's rank: an edit or a sale, declining an offer, and beginning or
// ending a round. A buyer may still restart or end the round that's about their own offer.
fn stakes_stay_out(before: State, after: State, user_id: Str) -> Bool {
  edits_fairly = after.properties.all_changes(before.properties, (id, old_property, _) => {
    (old_property is none or not before.has_stake(user_id, id)) and not after.is_holder(user_id, id)
  })

  declines_fairly = after.offers.all_changes(before.offers, (key, _, new_row) => {
    opened(new_row)?.status != :declined or not before.has_stake(user_id, key.0)
  })

  chooses_fairly = after.rounds.all_changes(before.rounds, (id, old_row, new_row) => {
    if opened(new_row) is some(round) and not round.answers.is_empty() { return true }
    if not before.has_stake(user_id, id) { return true }
    opened(old_row) is some(earlier) and earlier.buyer_id == user_id and not has_match(earlier)
  })

  edits_fairly and declines_fairly and chooses_fairly
}

// A holder is shown the chosen terms, so they set none of their own, even on an offer from before
// they were named. A trustee who offered before they had that rank is an outsider there, and may
// offer again.
fn offers_come_from_outside(before: State, after: State, is_trustee: Bool) -> Bool {
  after.offers.all_changes(before.offers, (key, old_row, new_row) => {
    (earlier, later) = (opened(old_row), opened(new_row))
    if later?.status != :open { return true }
    if earlier?.status == :open and earlier?.proposal.terms == later?.proposal.terms { return true }
    not before.is_holder(key.1, key.0) and (old_row is not none or not is_trustee)
  })
}

// ## Offers

fn offers_are_their_buyers(before: State, after: State, user_id: Str, is_trustee: Bool) -> Bool {
  after.offers.all_changes(before.offers, (key, old_row, new_row) => {
    offer = opened(new_row) else return false
    if new_row?.owner != key.1 { return false }
    if offer.status is not :declined { return key.1 == user_id }
    is_trustee and opened(old_row)?.proposal == offer.proposal
  })
}

// ## Rounds
// These say what's fair without asking turns.stet, so that one slip can't change both.

fn has_match(round: Round) -> Bool { round.answers.any(answer => answer.outcome is :matched) }

fn offered_terms(state: State, property_id: Str, buyer_id: Str) -> Terms? {
  opened(state.offers.get((property_id, buyer_id)))?.proposal.terms
}

fn rounds_begin_fairly(before: State, after: State, now: Moment) -> Bool {
  after.rounds.all_changes(before.rounds, (id, _, new_row) => {
    round = opened(new_row) else return true
    if not round.answers.is_empty() { return true }
    offer = opened(after.offers.get((id, round.buyer_id))) else return false
    round.began == now
      and after.properties.get(id)?.line == round.line
      and offer.status is :open
      and offer.proposal.terms == round.question.terms
  })
}

// Apart from a trustee, only a round's buyer can restart or end it, and not once it's matched.
fn rounds_are_the_trustees(before: State, after: State, user_id: Str, is_trustee: Bool) -> Bool {
  after.rounds.all_changes(before.rounds, (id, old_row, new_row) => {
    (old_round, new_round) = (opened(old_row), opened(new_row))
    if new_round is some(round) and not round.answers.is_empty() { return true }
    earlier = old_round else return is_trustee
    may_buyer = earlier.buyer_id == user_id and not has_match(earlier)
    restarted = new_round else return is_trustee or may_buyer
    may_buyer
      and restarted.buyer_id == user_id
      and offered_terms(before, id, user_id) != offered_terms(after, id, user_id)
  })
}

fn new_terms_restart_the_turns(before: State, after: State) -> Bool {
  after.offers.all_changes(before.offers, (key, old_row, new_row) => {
    terms = opened(new_row)?.proposal.terms
    if opened(old_row)?.proposal.terms == terms { return true }
    if opened(before.rounds.get(key.0))?.buyer_id != key.1 { return true }
    opened(after.rounds.get(key.0)) is some(round)
      and round.answers.is_empty()
      and round.question.terms == terms
  })
}

fn closed_offers_leave_their_round(before: State, after: State) -> Bool {
  after.offers.all_changes(before.offers, (key, _, new_row) => {
    round = opened(after.rounds.get(key.0)) else return true
    round.buyer_id != key.1 or opened(new_row)?.status == :open or has_match(round)
  })
}

fn turns_end_fairly(before: State, after: State, now: Moment, user_id: Str) -> Bool {
  after.rounds.all_changes(before.rounds, (_, old_row, new_row) => {
    round = opened(new_row) else return true
    if round.answers.is_empty() { return true }
    opened(old_row) is some(earlier)
      and is_next_turn(earlier, round, now, before.people.get(user_id))
  })
}

// Whether `round` is `earlier` with one more answer, which `person` had the right to add.
fn is_next_turn(earlier: Round, round: Round, now: Moment, person: Person?) -> Bool {
  holder = earlier.line.holders.get(earlier.answers.size) else return false
  answer = round.answers.last() else return false
  var expected = copy earlier
  expected.answers.push(Answer { outcome: answer.outcome, at: now })
  if has_match(earlier) or round != expected { return false }

  deadline = (earlier.answers.last()?.at else earlier.began) + 24h * earlier.line.days
  if answer.outcome is :lapsed {
    now >= deadline
  } else {
    now < deadline and person?.email == holder.email
  }
}

fn lines_hold_still(before: State, after: State) -> Bool {
  after.properties.all_changes(before.properties, (id, old_property, new_property) => {
    old_property is none or not before.rounds.has(id) or old_property?.line == new_property?.line
  })
}

// ## What's always true of a round

// Each round has its property's holders and its offer's terms. Otherwise the holders could pass on
// one set of terms, or be left out, and the property be sold on another.
pub spec fn State.is_valid(self) -> Bool {
  every id: Text {
    if @round_of(id) is some(round) {
      @properties.row(id)?.line == round.line
        and @offer_of(id, round.buyer_id) is some(offer)
        and offer.proposal.terms == round.question.terms
        and (offer.status is :open or has_match(round))
    }
  }
}

pub proof fn new_state_is_valid() { claim State {}.is_valid() }

fn has_only_current_rounds(state: State) -> Bool {
  claim result == state.is_valid()

  state.rounds.all().keys().all(id => has_current_round(state, id))
}

fn has_current_round(state: State, property_id: Str) -> Bool {
  round = opened(state.rounds.get(property_id)) else return true
  offer = opened(state.offers.get((property_id, round.buyer_id))) else return false
  state.properties.get(property_id)?.line == round.line
    and offer.proposal.terms == round.question.terms
    and (offer.status is :open or has_match(round))
}

// ## Sales

fn sales_keep_the_promise(before: State, after: State) -> Bool {
  after.properties.all_changes(before.properties, (id, _, new_property) => {
    some(:sold(purchaser)) = new_property?.status else return true
    round = opened(before.rounds.get(id)) else return false
    if opened(after.rounds.get(id)) != round { return false }
    match purchaser {
      :outsider => round.answers.size >= round.line.holders.size and not has_match(round)
      :holder(place) => round.answers.get(place)?.outcome == :matched
    }
  })
}

fn is_sold(state: State, property_id: Str) -> Bool {
  state.properties.get(property_id)?.status is some(:sold(_))
}

fn sales_are_final(before: State, after: State) -> Bool {
  after.properties.all_changes(before.properties, (id, _, _) => not is_sold(before, id))
    and after.offers.all_changes(before.offers, (key, _, _) => not is_sold(before, key.0))
    and after.rounds.all_changes(before.rounds, (id, _, _) => not is_sold(before, id))
}

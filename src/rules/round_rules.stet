// What the rules about beginning, restarting and ending a round mean.
part of state

fn rounds_begin_fairly(before: State, after: State, now: Moment) -> Bool {
  after.rounds.all_changes(before.rounds, (id, old_row, new_row) => {
    round = opened(new_row) else return true
    if goes_on(opened(old_row), round) { return true }
    offer = opened(after.offers.get((id, round.buyer_id))) else return false
    round.began == now
      and round.turn_status is :untold
      and round.passed_ahead.is_empty()
      and after.properties.get(id)?.line == round.line
      and offer.status is :open
      and offer.proposal.terms == round.question.terms
  })
}

fn new_terms_restart_the_turns(before: State, after: State) -> Bool {
  after.offers.all_changes(before.offers, (key, old_row, new_row) => {
    terms = opened(new_row)?.proposal.terms
    if opened(old_row)?.proposal.terms == terms { return true }
    if opened(before.rounds.get(key.0))?.buyer_id != key.1 { return true }
    opened(after.rounds.get(key.0)) is some(round)
      and round.answers.is_empty()
      and round.passed_ahead.is_empty()
      and round.question.terms == terms
  })
}

fn closed_offers_leave_their_round(before: State, after: State) -> Bool {
  after.offers.all_changes(before.offers, (key, _, new_row) => {
    round = opened(after.rounds.get(key.0)) else return true
    round.buyer_id != key.1 or opened(new_row)?.status == :open or has_match(round)
  })
}

// ## What's always true of a round

// Each round has its property's holders and its offer's terms. Otherwise the holders could pass on
// one set of terms, or be left out, and the property be sold on another.
pub spec fn State.is_valid(self) -> Bool {
  every id: Text {
    if @round_of(id) is some(round) {
      @properties.row(id)?.line == round.line
        and @offer_of(id, round.buyer_id) is some(offer)
        and offer.proposal.terms == round.question.terms
        and (offer.status is :open or has_match(round))
    }
  }
}

pub proof fn new_state_is_valid() { claim State {}.is_valid() }

fn has_only_current_rounds(state: State) -> Bool {
  claim result == state.is_valid()

  state.rounds.all().keys().all(id => has_current_round(state, id))
}

fn has_current_round(state: State, property_id: Str) -> Bool {
  round = opened(state.rounds.get(property_id)) else return true
  offer = opened(state.offers.get((property_id, round.buyer_id))) else return false
  state.properties.get(property_id)?.line == round.line
    and offer.proposal.terms == round.question.terms
    and (offer.status is :open or has_match(round))
}

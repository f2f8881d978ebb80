// What each rule in `State.rules` means. Each function compares the State before a change with the
// State after it.
part of state

// The rules have to look inside everyone's rows.
fn opened<T: Copy + Owned>(row: Private<T>?) -> T? {
  stored = try row
  stored.read(private_rows.read_as(stored.owner))
}

// ## Stakes
// These don't ask access.stet, which is proved to agree with them.

pub fn State.is_holder(self, user_id: Str, property_id: Str) -> Bool {
  person = @people.get(user_id) else return false
  property = @properties.get(property_id) else return false
  property.line.holders.any(holder => holder.email == person.email)
}

// An offer counts even once it has been withdrawn or declined.
pub fn State.has_stake(self, user_id: Str, property_id: Str) -> Bool {
  @is_holder(user_id, property_id) or @offers.has((property_id, user_id))
}

// Covers all that takes a trustee's rank: an edit or a sale, declining an offer, and beginning or
// ending a round. A buyer may still restart or end the round that's about their own offer.
fn stakes_stay_out(before: State, after: State, user_id: Str) -> Bool {
  edits_fairly = after.properties.all_changes(before.properties, (id, old_property, _) => {
    (old_property is none or not before.has_stake(user_id, id)) and not after.is_holder(user_id, id)
  })

  declines_fairly = after.offers.all_changes(before.offers, (key, _, new_row) => {
    opened(new_row)?.status != :declined or not before.has_stake(user_id, key.0)
  })

  chooses_fairly = after.rounds.all_changes(before.rounds, (id, old_row, new_row) => {
    if goes_on(opened(old_row), opened(new_row)) { return true }
    if not before.has_stake(user_id, id) { return true }
    opened(old_row) is some(earlier) and earlier.buyer_id == user_id and not has_match(earlier)
  })

  edits_fairly and declines_fairly and chooses_fairly
}

// A holder is shown the chosen terms, so they set none of their own, even on an offer from before
// they were named. A trustee who offered before they had that rank is an outsider there, and may
// offer again.
fn offers_come_from_outside(before: State, after: State, is_trustee: Bool) -> Bool {
  after.offers.all_changes(before.offers, (key, old_row, new_row) => {
    (earlier, later) = (opened(old_row), opened(new_row))
    if later?.status != :open { return true }
    if earlier?.status == :open and earlier?.proposal.terms == later?.proposal.terms { return true }
    not before.is_holder(key.1, key.0) and (old_row is not none or not is_trustee)
  })
}

// ## Offers

fn offers_are_their_buyers(before: State, after: State, user_id: Str, is_trustee: Bool) -> Bool {
  after.offers.all_changes(before.offers, (key, old_row, new_row) => {
    offer = opened(new_row) else return false
    if new_row?.owner != key.1 { return false }
    if offer.status is not :declined { return key.1 == user_id }
    is_trustee and opened(old_row)?.proposal == offer.proposal
  })
}

// ## What an offer is for

// Any detail but the asking price counts, including one that's added later.
fn reads_as(details: Details, wording: Wording) -> Bool {
  Wording { name, kind, address, description } = wording
  details == Details { name, kind, address, description, asking_price: details.asking_price }
}

fn is_as_agreed(offer: Offer?, property: Property?) -> Bool {
  (some(made), some(listed)) = (offer, property) else return false
  reads_as(listed.details, made.wording else return is_as_for_old_offers(listed))
}

fn offers_are_chosen_as_described(before: State, after: State) -> Bool {
  after.rounds.all_changes(before.rounds, (id, old_row, new_row) => {
    round = opened(new_row) else return true
    goes_on(opened(old_row), round)
      or is_as_agreed(opened(after.offers.get((id, round.buyer_id))), after.properties.get(id))
  })
}

fn wordings_are_the_buyers(before: State, after: State, user_id: Str) -> Bool {
  are_own = after.offers.all_changes(before.offers, (key, old_row, new_row) => {
    offer = opened(new_row) else return true
    is_left_alone = opened(old_row) is some(earlier)
      and earlier.wording == offer.wording
      and (offer.status is not :open or is_same_offer(earlier, offer))
    is_left_alone
      or (key.1 == user_id
        and offer.status is :open
        and is_as_agreed(offer, after.properties.get(key.0)))
  })

  are_own and old_offers_keep_their_wording(before, after)
}

// ## Offers from a release that saved no wording

fn is_as_for_old_offers(property: Property) -> Bool {
  reads_as(property.details, property.old_offers_wording else return true)
}

fn old_offers_keep_their_wording(before: State, after: State) -> Bool {
  after.properties.all_changes(before.properties, (_, earlier, later) => {
    (some(was), some(property)) = (earlier, later) else return true
    kept = property.old_offers_wording
    if was.old_offers_wording is not none { return kept == was.old_offers_wording }
    reads_as(was.details, kept else return is_described_alike(was, property))
  })
}

// ## Rounds
// These say what's fair without asking turns.stet, so that one slip can't change both.

fn has_match(round: Round) -> Bool { round.answers.any(answer => answer.outcome is :matched) }

fn offered_terms(state: State, property_id: Str, buyer_id: Str) -> Terms? {
  opened(state.offers.get((property_id, buyer_id)))?.proposal.terms
}

// Whether all that has changed is that a turn's letter has gone.
fn is_letter_sent(earlier: Round?, later: Round?) -> Bool {
  round = later else return false
  round.turn_status is :mailed(_) and earlier == Round { ..round, turn_status: :untold }
}

// Whether this is a step within a round, as opposed to its beginning, its restart or its end.
fn goes_on(earlier: Round?, later: Round?) -> Bool {
  (later is some(round) and not round.answers.is_empty())
    or is_letter_sent(earlier, later)
    or is_paperwork(earlier, later)
    or is_pass_ahead(earlier, later)
}

fn rounds_begin_fairly(before: State, after: State, now: Moment) -> Bool {
  after.rounds.all_changes(before.rounds, (id, old_row, new_row) => {
    round = opened(new_row) else return true
    if goes_on(opened(old_row), round) { return true }
    offer = opened(after.offers.get((id, round.buyer_id))) else return false
    round.began == now
      and round.turn_status is :untold
      and round.passed_ahead.is_empty()
      and after.properties.get(id)?.line == round.line
      and offer.status is :open
      and offer.proposal.terms == round.question.terms
  })
}

// Apart from a trustee, only a round's buyer can restart or end it, and not once it's matched.
fn rounds_are_the_trustees(before: State, after: State, user_id: Str, is_trustee: Bool) -> Bool {
  after.rounds.all_changes(before.rounds, (id, old_row, new_row) => {
    (old_round, new_round) = (opened(old_row), opened(new_row))
    if goes_on(old_round, new_round) { return true }
    earlier = old_round else return is_trustee
    may_buyer = earlier.buyer_id == user_id and not has_match(earlier)
    restarted = new_round else return is_trustee or may_buyer
    may_buyer
      and restarted.buyer_id == user_id
      and offered_terms(before, id, user_id) != offered_terms(after, id, user_id)
  })
}

fn new_terms_restart_the_turns(before: State, after: State) -> Bool {
  after.offers.all_changes(before.offers, (key, old_row, new_row) => {
    terms = opened(new_row)?.proposal.terms
    if opened(old_row)?.proposal.terms == terms { return true }
    if opened(before.rounds.get(key.0))?.buyer_id != key.1 { return true }
    opened(after.rounds.get(key.0)) is some(round)
      and round.answers.is_empty()
      and round.passed_ahead.is_empty()
      and round.question.terms == terms
  })
}

fn closed_offers_leave_their_round(before: State, after: State) -> Bool {
  after.offers.all_changes(before.offers, (key, _, new_row) => {
    round = opened(after.rounds.get(key.0)) else return true
    round.buyer_id != key.1 or opened(new_row)?.status == :open or has_match(round)
  })
}

fn turns_end_fairly(before: State, after: State, now: Moment, user_id: Str) -> Bool {
  after.rounds.all_changes(before.rounds, (_, old_row, new_row) => {
    round = opened(new_row) else return true
    if is_letter_sent(opened(old_row), round) { return round.turn_status == :mailed(now) }
    if round.answers.is_empty() or is_paperwork(opened(old_row), round) { return true }
    if is_pass_ahead(opened(old_row), round) { return true }
    opened(old_row) is some(earlier)
      and is_next_turn(earlier, round, now, before.people.get(user_id))
  })
}

// Whether `round` is `earlier` with the next answer, which `person` had the right to add, and then
// the passes that were waiting for it.
fn is_next_turn(earlier: Round, round: Round, now: Moment, person: Person?) -> Bool {
  holder = earlier.line.holders.get(earlier.answers.size) else return false
  answer = round.answers.get(earlier.answers.size) else return false
  is_added = round == Round { ..earlier, answers: round.answers, turn_status: :untold }
    and round.answers[..earlier.answers.size] == earlier.answers
    and answer.at == now
  if has_match(earlier) or not is_added or not has_due_passes(earlier, round, answer) {
    return false
  }

  if answer.outcome is :lapsed { return are_days_up(earlier, now) }

  // `paper_takes_two` says who may confirm an answer on paper.
  email = holder.email else return entered_outcome(earlier) == answer.outcome
  not are_days_up(earlier, now) and person?.email == email
}

fn are_days_up(round: Round, now: Moment) -> Bool {
  if round.turn_status is :on_paper(paperwork) {
    return paperwork.entry is none and paperwork.days is some(days) and now >= days.until
  }

  start = late_letter_time(round) else turn_start(round)
  round.turn_status is not :untold and now >= start + 24h * round.line.days
}

fn turn_start(round: Round) -> Moment { round.answers.last()?.at else round.began }

// When the turn's letter went, if that was over an hour into the turn.
fn late_letter_time(round: Round) -> Moment? {
  if round.turn_status is :mailed(at) and at > turn_start(round) + 1h { at } else { none }
}

// This says what must never happen to a holder, whichever way their deadline is worked out.
fn nobody_lapses_untold(before: State, after: State, now: Moment) -> Bool {
  after.rounds.all_changes(before.rounds, (_, old_row, new_row) => {
    earlier = opened(old_row) else return true
    if opened(new_row)?.answers.get(earlier.answers.size)?.outcome != :lapsed { return true }
    match earlier.turn_status {
      :untold => false
      :mailed(at) => now + 1h >= at + 24h * earlier.line.days
      :untracked => true
      :on_paper(paperwork) =>
        paperwork.entry is none and paperwork.days is some(days) and now >= days.until
    }
  })
}

fn lines_hold_still(before: State, after: State) -> Bool {
  after.properties.all_changes(before.properties, (id, old_property, new_property) => {
    old_property is none or not before.rounds.has(id) or old_property?.line == new_property?.line
  })
}

// Any detail but the asking price counts, including one that's added later.
fn is_described_alike(earlier: Property?, later: Property?) -> Bool {
  (some(was), some(property)) = (earlier, later) else return false
  Details { ..was.details, asking_price: property.details.asking_price } == property.details
}

fn listings_hold_still(before: State, after: State) -> Bool {
  after.properties.all_changes(before.properties, (id, earlier, later) => {
    earlier is none or not before.rounds.has(id) or is_described_alike(earlier, later)
  })
}

// Listings that already share an address keep it, and can still be edited and sold.
fn addresses_are_not_repeated(before: State, after: State) -> Bool {
  after.properties.all_changes(before.properties, (id, earlier, later) => {
    key = address_key(later?.details.address else return true)
    if earlier is some(was) and address_key(was.details.address) == key { return true }
    after.properties.all().to_list().all(((other_id, other)) => {
      other_id == id or other.status is :sold(_) or address_key(other.details.address) != key
    })
  })
}

// ## Passing ahead

// Whether all that has changed is that more holders have passed ahead.
fn is_pass_ahead(earlier: Round?, later: Round?) -> Bool {
  (some(was), some(round)) = (earlier, later) else return false
  round.passed_ahead.size > was.passed_ahead.size
    and was == Round { ..round, passed_ahead: was.passed_ahead }
}

// Whether `answer` is followed by a pass for each of the next holders who passed ahead, and by
// nothing else. After a match, their turns never come.
fn has_due_passes(earlier: Round, round: Round, answer: Answer) -> Bool {
  (first, end) = (earlier.answers.size + 1, round.answers.size)
  if answer.outcome is :matched { return end == first }
  pass = Answer { outcome: :passed, at: answer.at }
  not earlier.passed_ahead.has(end) and every place in first..end {
    earlier.passed_ahead.has(place) and round.answers[place] == pass
  }
}

// `rounds_begin_fairly` says that a round begins with none.
fn passes_ahead_are_their_own(before: State, after: State, user_id: Str) -> Bool {
  after.rounds.all_changes(before.rounds, (_, old_row, new_row) => {
    (some(earlier), some(round)) = (opened(old_row), opened(new_row)) else return true
    if round.passed_ahead == earlier.passed_ahead or not goes_on(earlier, round) { return true }
    place = round.passed_ahead.last() else return false
    email = earlier.line.holders.get(place)?.email else return false
    before.people.get(user_id)?.email == email
      and round.passed_ahead[..round.passed_ahead.size - 1] == earlier.passed_ahead
      and not earlier.passed_ahead.has(place)
      and earlier.answers.size < place
      and not has_match(earlier)
  })
}

// This says what must never happen to the other holders. Someone's passing ahead doesn't touch the
// turn that's under way, nobody else's turn is skipped, and the next one begins with all its days.
fn passing_ahead_takes_nothing(before: State, after: State, now: Moment) -> Bool {
  after.rounds.all_changes(before.rounds, (_, old_row, new_row) => {
    (some(earlier), some(round)) = (opened(old_row), opened(new_row)) else return true
    takes_nothing(earlier, round, now)
  })
}

pub fn takes_nothing(earlier: Round, round: Round, now: Moment) -> Bool {
  if round.passed_ahead.size > earlier.passed_ahead.size { return is_pass_ahead(earlier, round) }
  (first, end) = (earlier.answers.size + 1, round.answers.size)
  if end <= first { return true }
  turn_start(round) == now
    and round.turn_status is :untold
    and every place in first..end { earlier.passed_ahead.has(place) }
}

// ## Waits

fn lost_places_have_waits(before: State, after: State, now: Moment) -> Bool {
  after.properties.all_changes(before.properties, (_, old_property, new_property) => {
    earlier = old_property else return true
    later = new_property else return false
    are_waits_begun(before, earlier, later, now) and are_waits_kept(earlier, later, now)
  })
}

fn are_waits_begun(before: State, earlier: Property, later: Property, now: Moment) -> Bool {
  named = later.line.identities()
  every place, holder in earlier.line.holders {
    who = holder.identity()
    has_account = if holder.email is some(email) {
      before.has_joined(email)
    } else {
      earlier.served.has(who)
    }

    is_named_by(named, who, place)
      or not has_account
      or later.waits.any(it => it.who == who and it.place == place and it.until == now + 24h * 14)
  }
}

fn are_waits_kept(earlier: Property, later: Property, now: Moment) -> Bool {
  named = later.line.identities()
  earlier.waits.all(wait => {
    now >= wait.until or is_named_by(named, wait.who, wait.place) or later.waits.has(wait)
  })
}

// Whether they have this place or an earlier one.
fn is_named_by(named: [Identity], who: Identity, place: Size) -> Bool {
  any at, other in named { at <= place and other == who }
}

fn servings_are_kept(before: State, after: State) -> Bool {
  are_noted = after.rounds.all_changes(before.rounds, (id, old_row, new_row) => {
    round = opened(new_row) else return true
    if paperwork_in(round).days is none or paperwork_in(opened(old_row)).days is not none {
      return true
    }

    holder = round.line.holders.get(round.answers.size) else return false
    after.properties.get(id) is some(property) and property.served.has(holder.identity())
  })

  are_kept = after.properties.all_changes(before.properties, (_, old_property, new_property) => {
    earlier = old_property else return true
    new_property is some(later) and earlier.served.all(who => later.served.has(who))
  })

  are_noted and are_kept
}

fn choices_follow_waits(before: State, after: State, now: Moment) -> Bool {
  after.rounds.all_changes(before.rounds, (id, old_row, _) => {
    property = after.properties.get(id) else return true
    old_row is not none or property.waits.all(wait => now >= wait.until)
  })
}

// ## What's always true of a round

// Each round has its property's holders and its offer's terms. Otherwise the holders could pass on
// one set of terms, or be left out, and the property be sold on another.
pub spec fn State.is_valid(self) -> Bool {
  every id: Text {
    if @round_of(id) is some(round) {
      @properties.row(id)?.line == round.line
        and @offer_of(id, round.buyer_id) is some(offer)
        and offer.proposal.terms == round.question.terms
        and (offer.status is :open or has_match(round))
    }
  }
}

pub proof fn new_state_is_valid() { claim State {}.is_valid() }

fn has_only_current_rounds(state: State) -> Bool {
  claim result == state.is_valid()

  state.rounds.all().keys().all(id => has_current_round(state, id))
}

fn has_current_round(state: State, property_id: Str) -> Bool {
  round = opened(state.rounds.get(property_id)) else return true
  offer = opened(state.offers.get((property_id, round.buyer_id))) else return false
  state.properties.get(property_id)?.line == round.line
    and offer.proposal.terms == round.question.terms
    and (offer.status is :open or has_match(round))
}

// ## Sales

fn sales_keep_the_promise(before: State, after: State) -> Bool {
  after.properties.all_changes(before.properties, (id, _, new_property) => {
    some(:sold(purchaser)) = new_property?.status else return true
    round = opened(before.rounds.get(id)) else return false
    if opened(after.rounds.get(id)) != round { return false }
    match purchaser {
      :outsider => round.answers.size >= round.line.holders.size and not has_match(round)
      :holder(place) => round.answers.get(place)?.outcome == :matched
    }
  })
}

fn is_sold(state: State, property_id: Str) -> Bool {
  state.properties.get(property_id)?.status is some(:sold(_))
}

fn sales_are_final(before: State, after: State) -> Bool {
  after.properties.all_changes(before.properties, (id, _, _) => not is_sold(before, id))
    and after.offers.all_changes(before.offers, (key, _, _) => not is_sold(before, key.0))
    and after.rounds.all_changes(before.rounds, (id, _, _) => not is_sold(before, id))
}

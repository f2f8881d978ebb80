// What the rules about who may act mean.
part of state

// ## People

fn names_are_their_own(before: State, after: State, user_id: Str, is_trustee: Bool) -> Bool {
  after.people.all_changes(before.people, (id, _, _) => id == user_id or is_trustee)
}

// A holder goes by their address, so whoever could change theirs could take another's turn.
fn emails_hold_still(before: State, after: State) -> Bool {
  after.people.all_changes(before.people, (_, old_person, new_person) => {
    old_person is none or new_person is none or old_person?.email == new_person?.email
  })
}

// ## Trustees and buyers

fn properties_are_the_trustees(before: State, after: State, is_trustee: Bool) -> Bool {
  after.properties.all_changes(before.properties, (_, _, _) => is_trustee)
}

fn offers_are_their_buyers(before: State, after: State, user_id: Str, is_trustee: Bool) -> Bool {
  after.offers.all_changes(before.offers, (key, old_row, new_row) => {
    offer = opened(new_row) else return false
    if new_row?.owner != key.1 { return false }
    if offer.status is not :declined { return key.1 == user_id }
    is_trustee and opened(old_row)?.proposal == offer.proposal
  })
}

// Apart from a trustee, only a round's buyer can restart or end it, and not once it's matched.
fn rounds_are_the_trustees(before: State, after: State, user_id: Str, is_trustee: Bool) -> Bool {
  after.rounds.all_changes(before.rounds, (id, old_row, new_row) => {
    (old_round, new_round) = (opened(old_row), opened(new_row))
    if goes_on(old_round, new_round) { return true }
    earlier = old_round else return is_trustee
    may_buyer = earlier.buyer_id == user_id and not has_match(earlier)
    restarted = new_round else return is_trustee or may_buyer
    may_buyer
      and restarted.buyer_id == user_id
      and offered_terms(before, id, user_id) != offered_terms(after, id, user_id)
  })
}

// Covers all that takes a trustee's rank: an edit or a sale, declining an offer, and beginning or
// ending a round. A buyer may still restart or end the round that's about their own offer.
fn stakes_stay_out(before: State, after: State, user_id: Str) -> Bool {
  edits_fairly = after.properties.all_changes(before.properties, (id, old_property, _) => {
    (old_property is none or not before.has_stake(user_id, id)) and not after.is_holder(user_id, id)
  })

  declines_fairly = after.offers.all_changes(before.offers, (key, _, new_row) => {
    opened(new_row)?.status != :declined or not before.has_stake(user_id, key.0)
  })

  chooses_fairly = after.rounds.all_changes(before.rounds, (id, old_row, new_row) => {
    if goes_on(opened(old_row), opened(new_row)) { return true }
    if not before.has_stake(user_id, id) { return true }
    opened(old_row) is some(earlier) and earlier.buyer_id == user_id and not has_match(earlier)
  })

  edits_fairly and declines_fairly and chooses_fairly
}

// A holder is shown the chosen terms, so they set none of their own, even on an offer from before
// they were named. A trustee who offered before they had that rank is an outsider there, and may
// offer again.
fn offers_come_from_outside(before: State, after: State, is_trustee: Bool) -> Bool {
  after.offers.all_changes(before.offers, (key, old_row, new_row) => {
    (earlier, later) = (opened(old_row), opened(new_row))
    if later?.status != :open { return true }
    if earlier?.status == :open and earlier?.proposal.terms == later?.proposal.terms { return true }
    not before.is_holder(key.1, key.0) and (old_row is not none or not is_trustee)
  })
}

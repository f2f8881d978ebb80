// What the rules about which wording an offer is for mean.
part of state

fn wordings_are_the_buyers(before: State, after: State, user_id: Str) -> Bool {
  are_own = after.offers.all_changes(before.offers, (key, old_row, new_row) => {
    offer = opened(new_row) else return true
    is_left_alone = opened(old_row) is some(earlier)
      and earlier.wording == offer.wording
      and (offer.status is not :open or is_same_offer(earlier, offer))
    is_left_alone
      or (key.1 == user_id
        and offer.status is :open
        and is_as_agreed(offer, after.properties.get(key.0)))
  })

  are_own and old_offers_keep_their_wording(before, after)
}

fn offers_are_chosen_as_described(before: State, after: State) -> Bool {
  after.rounds.all_changes(before.rounds, (id, old_row, new_row) => {
    round = opened(new_row) else return true
    goes_on(opened(old_row), round)
      or is_as_agreed(opened(after.offers.get((id, round.buyer_id))), after.properties.get(id))
  })
}

fn is_as_agreed(offer: Offer?, property: Property?) -> Bool {
  (some(made), some(listed)) = (offer, property) else return false
  reads_as(listed.details, made.wording else return is_as_for_old_offers(listed))
}

// Any detail but the asking price counts, including one that's added later.
fn reads_as(details: Details, wording: Wording) -> Bool {
  Wording { name, kind, address, description } = wording
  details == Details { name, kind, address, description, asking_price: details.asking_price }
}

// ## Only for offers from a release that saved no wording

fn is_as_for_old_offers(property: Property) -> Bool {
  reads_as(property.details, property.old_offers_wording else return true)
}

fn old_offers_keep_their_wording(before: State, after: State) -> Bool {
  after.properties.all_changes(before.properties, (_, earlier, later) => {
    (some(was), some(property)) = (earlier, later) else return true
    kept = property.old_offers_wording
    if was.old_offers_wording is not none { return kept == was.old_offers_wording }
    reads_as(was.details, kept else return is_described_alike(was, property))
  })
}

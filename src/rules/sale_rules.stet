// What the rules about a sale mean.
part of state

fn sales_keep_the_promise(before: State, after: State) -> Bool {
  after.properties.all_changes(before.properties, (id, _, new_property) => {
    some(:sold(purchaser)) = new_property?.status else return true
    round = opened(before.rounds.get(id)) else return false
    if opened(after.rounds.get(id)) != round { return false }
    match purchaser {
      :outsider => round.answers.size >= round.line.holders.size and not has_match(round)
      :holder(place) => round.answers.get(place)?.outcome == :matched
    }
  })
}

fn sales_are_final(before: State, after: State) -> Bool {
  after.properties.all_changes(before.properties, (id, _, _) => not is_sold(before, id))
    and after.offers.all_changes(before.offers, (key, _, _) => not is_sold(before, key.0))
    and after.rounds.all_changes(before.rounds, (id, _, _) => not is_sold(before, id))
}

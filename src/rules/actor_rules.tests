import ../cast { address_of, line_of, manse, terms_of }
import ./samples {
  broken_by, broken_by_round, broken_by_sale, chosen, drop_bo, listed, offered, put_offer,
  put_status, reprice, round_with, with_stake,
}

test "only a trustee can set someone else's name" {
  renamed = Person { name: "Annie", email: address_of("ann") }
  expect broken_by(listed(), each("ann", "tom"), state => state.people.put("ann", renamed)) is none
  expect broken_by(listed(), "bo", state => state.people.put("ann", renamed))
    == "only a trustee can set someone else's name"
}

test "nobody's address changes" {
  impostor = Person { name: "Olga", email: address_of("ann") }
  expect broken_by(listed(), each("olga", "tom"), state => state.people.put("olga", impostor))
    == "nobody's address changes"
}

test "only a trustee lists, edits or sells a property" {
  expect broken_by(listed(), "tom", state => put_status(edit state, :off_market)) is none
  expect broken_by(listed(), "ann", state => put_status(edit state, :off_market))
    == "only a trustee lists, edits or sells a property"
}

test "only its buyer makes or changes an offer, and only a trustee declines one" {
  expect broken_by(offered(), "olga", state => put_offer(edit state, 1)) is none
  expect broken_by(offered(), "tom", state => put_offer(edit state, 380_000, :declined)) is none

  rule = "only its buyer makes or changes an offer, and only a trustee declines one"
  expect broken_by(listed(), each("tom", "ann"), state => put_offer(edit state, 1)) == rule
  expect broken_by(offered(), "tom", state => put_offer(edit state, 1, :declined)) == rule
  expect broken_by(offered(), "ann", state => put_offer(edit state, 380_000, :declined)) == rule
  expect broken_by(offered(), "olga", state => put_offer(edit state, 1, owner: "ann")) == rule
  expect broken_by(offered(), "tom", state => state.offers.remove(("manse", "olga"))) == rule
}

test "only a trustee chooses an offer, and its buyer can't undo a match" {
  expect broken_by(chosen([:passed]), "olga", state => reprice(edit state)) is none
  expect broken_by(chosen([:passed]), "olga", state => state.rounds.remove("manse")) is none
  expect broken_by(chosen([:matched]), "tom", state => state.rounds.remove("manse")) is none

  rule = "only a trustee chooses an offer, and its buyer can't undo a match"
  expect broken_by_round(offered(), each("olga", "ann"), 0, round_with([])) == rule
  expect broken_by_round(chosen([:passed]), each("olga", "ann"), 0, round_with([])) == rule
  expect broken_by(chosen([:matched]), "olga", state => reprice(edit state)) == rule
  expect broken_by(chosen([:matched]), "olga", state => state.rounds.remove("manse")) == rule
  expect broken_by(chosen([]), "bo", state => state.rounds.remove("manse")) == rule
}

test "nobody acts as a trustee of a property that they have a stake in" {
  rule = "nobody acts as a trustee of a property that they have a stake in"
  is_holder = each(true, false)
  (open, cleared) =
    (with_stake(offered(), is_holder), with_stake(chosen([:passed, :passed]), is_holder))
  expect broken_by(open, "tom", state => put_status(edit state, :off_market)) == rule
  expect broken_by(open, "tom", state => drop_bo(edit state)) == rule
  expect broken_by(open, "tom", state => put_offer(edit state, 380_000, :declined)) == rule
  expect broken_by_round(open, "tom", 0, round_with([])) == rule
  expect broken_by(cleared, "tom", state => state.rounds.remove("manse")) == rule
  expect broken_by_sale(cleared, :outsider) == rule

  toms_own = Property { details: manse(line_of([])).details, line: line_of(["tom"]) }
  expect broken_by(listed(), "tom", state => state.properties.put(each("manse", "hall"), toms_own))
    == rule
}

test "neither a holder nor a trustee sets an outside offer's terms" {
  offer = Offer { proposal: Proposal { terms: terms_of(1) }, status: :open }
  expect broken_by(listed(), "olga", state => state.put_offer("manse", "olga", offer)) is none
  staked = with_stake(listed(), false)
  expect broken_by(staked, "tom", state => state.put_offer("manse", "tom", offer)) is none

  rule = "neither a holder nor a trustee sets an outside offer's terms"
  insider = each("ann", "tom")
  expect broken_by(listed(), insider, state => state.put_offer("manse", insider, offer)) == rule

  var named_later = offered()
  _ = named_later.properties.update("manse", property => { property.line = line_of(["olga"]) })
  expect broken_by(named_later, "olga", state => put_offer(edit state, 380_000, :withdrawn)) is none
  expect broken_by(named_later, "olga", state => put_offer(edit state, 380_001)) == rule
}

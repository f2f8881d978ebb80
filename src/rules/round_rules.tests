import ../cast { line_of, terms_of }
import ../turns { TurnStatus }
import ./samples {
  broken_by, broken_by_round, chosen, drop_bo, during, listed, offered, on_day, put_offer,
  round_with,
}

test "a round begins now, with the promised holders and an open offer's terms" {
  expect broken_by_round(offered(), "tom", 0, round_with([])) is none

  rule = "a round begins now, with the promised holders and an open offer's terms"
  expect broken_by_round(offered(), "tom", 6, round_with([])) == rule
  expect broken_by_round(offered(), "tom", 0, round_with([], price: 500_000)) == rule
  expect broken_by_round(listed(), "tom", 0, round_with([])) == rule
  other_line = each(line_of(["bo", "ann"]), line_of(["ann"]), line_of(["ann", "bo"], days: 1))
  expect broken_by_round(offered(), "tom", 0, Round { ..round_with([]), line: other_line }) == rule
  turn_status: TurnStatus = each(:untracked, :mailed(on_day(0)))
  expect broken_by_round(offered(), "tom", 0, Round { ..round_with([]), turn_status }) == rule
}

test "no pass ahead is carried into a new round" {
  rule = "a round begins now, with the promised holders and an open offer's terms"
  bos = Round { ..round_with([]), passed_ahead: [1] }
  expect broken_by_round(offered(), "tom", 0, bos) == rule
  broken = broken_by(during(bos), "olga", state => {
    put_offer(edit state, 200_000)
    state.put_round("manse", Round { ..round_with([], price: 200_000), passed_ahead: [1] })
  })

  expect broken == rule
}

test "a new price or closing date restarts the turns" {
  terms = each(terms_of(379_999), terms_of(380_000, "2027-07-01"))
  offer = Offer { proposal: Proposal { terms }, status: :open }
  broken = broken_by(chosen([:passed, :passed]), "olga", state => {
    state.offers.put(("manse", "olga"), Private("olga", offer))
  })

  expect broken == "a new price or closing date restarts the turns"
}

test "only a match outlasts the offer that was chosen" {
  withdrawn =
    broken_by(chosen([:matched]), "olga", state => put_offer(edit state, 380_000, :withdrawn))
  expect withdrawn is none
  expect broken_by(
    chosen([:passed, :passed]),
    "olga",
    state => put_offer(edit state, 380_000, :withdrawn),
  ) == "only a match outlasts the offer that was chosen"
}

test "a round has its property's holders and its offer's terms" {
  var state = chosen([:passed])
  expect has_only_current_rounds(state)

  match each(0..5) {
    0 => put_offer(edit state, 379_999)
    1 => put_offer(edit state, 380_000, each(:withdrawn, :declined))
    2 => state.offers.remove(("manse", "olga"))
    3 => drop_bo(edit state)
    else => state.put_round("manse", round_with([], price: 1))
  }

  expect not has_only_current_rounds(state)
}

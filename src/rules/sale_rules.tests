import ./samples { broken_by, broken_by_sale, chosen, offered, put_offer, put_status }

test "an outsider buys only after every holder has passed or run out of time" {
  expect broken_by_sale(chosen([:passed, :lapsed]), :outsider) is none
  expect broken_by_sale(chosen([:passed, :matched]), :holder(1)) is none

  rule = "an outsider buys only after every holder has passed or run out of time"
  for early in [offered(), chosen([]), chosen([:passed]), chosen([:passed, :matched])] {
    expect broken_by_sale(early, each(:outsider, :holder(0))) == rule
  }
}

test "nothing changes after a sale" {
  var sold = chosen([:passed, :matched])
  put_status(edit sold, :sold(:holder(1)))
  rule = "nothing changes after a sale"
  expect broken_by(sold, "tom", state => put_status(edit state, :for_sale)) == rule
  expect broken_by(sold, "tom", state => state.rounds.remove("manse")) == rule
  expect broken_by(sold, "olga", state => put_offer(edit state, 380_000, :withdrawn)) == rule
}

// These tests break each rule in `State.rules` on purpose. The mutations never do, so nothing else
// would notice if a rule were weakened or removed.
import server/change_time { ChangeTime }
import ./cast { address_of, line_of, manse, terms_of }
import ./turns { Outcome, Question }

// Tom is a trustee, and Ann and then Bo hold first refusal on the manse.
fn listed() -> State {
  var state = State {}
  for name in ["tom", "ann", "bo", "olga"] {
    state.people.insert(name, Person { name: "Someone", email: address_of(name) })
  }

  listing = manse(line_of(["ann", "bo"]))
  state.properties.insert("manse", Property { details: listing.details, line: listing.line })
  state
}

fn on_day(number: Int) -> ChangeTime { Moment.epoch() + 24h * number }

// Returns the name of the rule that `user_id` would break by this edit, if there is one.
fn broken_by(before: State, user_id: Str, day: Int = 0, make_edit: fn(edit State)) -> Text? {
  role: Role = if user_id == "tom" { :trustee } else { :member }
  var after = copy before, tx = saved_state.fake_tx(user_id, on_day(day), role.rank())
  make_edit(edit after)
  after.record(edit tx, "manse", :listing(:put_on_market))  // Any entry satisfies the last rule.
  saved_state.run_rules(before, after, edit tx)
  tx.broken_rule.map(error => "{error.text()}")
}

test "only a trustee can set someone else's name" {
  renamed = Person { name: "Annie", email: address_of("ann") }
  expect broken_by(listed(), each("ann", "tom"), state => state.people.put("ann", renamed)) is none
  expect broken_by(listed(), "bo", state => state.people.put("ann", renamed))
    == "only a trustee can set someone else's name"
}

test "nobody's address changes" {
  impostor = Person { name: "Olga", email: address_of("ann") }
  expect broken_by(listed(), each("olga", "tom"), state => state.people.put("olga", impostor))
    == "nobody's address changes"
}

test "only a trustee lists, edits or sells a property" {
  expect broken_by(listed(), "tom", state => set_status(edit state, :off_market)) is none
  expect broken_by(listed(), "ann", state => set_status(edit state, :off_market))
    == "only a trustee lists, edits or sells a property"
}

fn set_status(edit state: State, status: Status) {
  _ = state.properties.update("manse", property => { property.status = status })
}

fn put_offer(edit state: State, price: Int, status: OfferStatus = :open, owner: Str = "olga") {
  offer = Offer { proposal: Proposal { terms: terms_of(price) }, status }
  state.offers.put(("manse", "olga"), Private(owner, offer))
}

// Olga has offered $380,000.
fn offered() -> State {
  var state = listed()
  put_offer(edit state, 380_000)
  state
}

test "only its buyer makes or changes an offer, and only a trustee declines one" {
  expect broken_by(offered(), "olga", state => put_offer(edit state, 1)) is none
  expect broken_by(offered(), "tom", state => put_offer(edit state, 380_000, :declined)) is none

  rule = "only its buyer makes or changes an offer, and only a trustee declines one"
  expect broken_by(listed(), each("tom", "ann"), state => put_offer(edit state, 1)) == rule
  expect broken_by(offered(), "tom", state => put_offer(edit state, 1, :declined)) == rule
  expect broken_by(offered(), "ann", state => put_offer(edit state, 380_000, :declined)) == rule
  expect broken_by(offered(), "olga", state => put_offer(edit state, 1, owner: "ann")) == rule
  expect broken_by(offered(), "tom", state => state.offers.remove(("manse", "olga"))) == rule
}

// A round that began on day 0, and has had one of these answers on each day since.
fn round_with(outcomes: [Outcome], price: Int = 380_000) -> Round {
  question = Question { round_id: "first", terms: terms_of(price) }
  answers = List.filled_by(outcomes.size, i => Answer { outcome: outcomes[i], at: on_day(i + 1) })
  Round { question, buyer_id: "olga", line: line_of(["ann", "bo"]), began: on_day(0), answers }
}

fn chosen(outcomes: [Outcome]) -> State {
  var state = offered()
  state.put_round("manse", round_with(outcomes))
  state
}

fn broken_by_round(before: State, user_id: Str, day: Int, round: Round) -> Text? {
  broken_by(before, user_id, day, state => state.put_round("manse", round))
}

test "a round begins now, with the promised holders and an open offer's terms" {
  expect broken_by_round(offered(), "tom", 0, round_with([])) is none

  rule = "a round begins now, with the promised holders and an open offer's terms"
  expect broken_by_round(offered(), "tom", 6, round_with([])) == rule
  expect broken_by_round(offered(), "tom", 0, round_with([], price: 500_000)) == rule
  expect broken_by_round(listed(), "tom", 0, round_with([])) == rule
  other_line = each(line_of(["bo", "ann"]), line_of(["ann"]), line_of(["ann", "bo"], days: 1))
  expect broken_by_round(offered(), "tom", 0, Round { ..round_with([]), line: other_line }) == rule
}

test "a turn ends only by its holder's answer in time, or when all their days are up" {
  rule = "a turn ends only by its holder's answer in time, or when all their days are up"
  passed = round_with([:passed])
  expect broken_by_round(chosen([]), "ann", 1, passed) is none
  expect broken_by_round(chosen([]), each("bo", "tom", ""), 1, passed) == rule
  expect broken_by_round(offered(), "ann", 1, passed) == rule
  expect broken_by_round(chosen([]), "ann", 1, round_with([:passed], price: 1)) == rule
  expect broken_by_round(chosen([:passed]), "ann", 1, round_with([:matched])) == rule
  expect broken_by_round(chosen([:matched]), "bo", 2, round_with([:matched, :passed])) == rule

  for (day, outcome, is_fair) in [
    (6, Outcome.lapsed, false),
    (7, Outcome.lapsed, true),
    (7, Outcome.matched, false),
  ] {
    round = Round { ..round_with([]), answers: [Answer { outcome, at: on_day(day) }] }
    expect (broken_by_round(chosen([]), "ann", day, round) is none) == is_fair
  }
}

test "the holders and their days don't change during a round" {
  expect broken_by(offered(), "tom", state => drop_bo(edit state)) is none
  expect broken_by(chosen([]), "tom", state => drop_bo(edit state))
    == "the holders and their days don't change during a round"
}

fn drop_bo(edit state: State) {
  _ = state.properties.update("manse", property => { property.line = line_of(["ann"]) })
}

// Changes Olga's price, and restarts the turns on day 0.
fn reprice(edit state: State) {
  put_offer(edit state, 390_000)
  state.put_round("manse", round_with([], price: 390_000))
}

test "only a trustee chooses an offer, and its buyer can't undo a match" {
  expect broken_by(chosen([:passed]), "olga", state => reprice(edit state)) is none
  expect broken_by(chosen([:passed]), "olga", state => state.rounds.remove("manse")) is none
  expect broken_by(chosen([:matched]), "tom", state => state.rounds.remove("manse")) is none

  rule = "only a trustee chooses an offer, and its buyer can't undo a match"
  expect broken_by_round(offered(), each("olga", "ann"), 0, round_with([])) == rule
  expect broken_by_round(chosen([:passed]), each("olga", "ann"), 0, round_with([])) == rule
  expect broken_by(chosen([:matched]), "olga", state => reprice(edit state)) == rule
  expect broken_by(chosen([:matched]), "olga", state => state.rounds.remove("manse")) == rule
  expect broken_by(chosen([]), "bo", state => state.rounds.remove("manse")) == rule
}

// Gives Tom a stake, by naming him as the last holder or by an offer that he has withdrawn.
fn with_stake(take state: State, is_holder: Bool) -> State {
  var staked = state
  if is_holder {
    staked.people.put("tom", Person { name: "Tom", email: address_of("bo") })
  } else {
    offer = Offer { proposal: Proposal { terms: terms_of(1) }, status: :withdrawn }
    staked.put_offer("manse", "tom", offer)
  }

  staked
}

test "nobody acts as a trustee of a property that they have a stake in" {
  rule = "nobody acts as a trustee of a property that they have a stake in"
  is_holder = each(true, false)
  (open, cleared) =
    (with_stake(offered(), is_holder), with_stake(chosen([:passed, :passed]), is_holder))
  expect broken_by(open, "tom", state => set_status(edit state, :off_market)) == rule
  expect broken_by(open, "tom", state => drop_bo(edit state)) == rule
  expect broken_by(open, "tom", state => put_offer(edit state, 380_000, :declined)) == rule
  expect broken_by_round(open, "tom", 0, round_with([])) == rule
  expect broken_by(cleared, "tom", state => state.rounds.remove("manse")) == rule
  expect broken_by_sale(cleared, :outsider) == rule

  toms_own = Property { details: manse(line_of([])).details, line: line_of(["tom"]) }
  expect broken_by(listed(), "tom", state => state.properties.put(each("manse", "hall"), toms_own))
    == rule
}

test "neither a holder nor a trustee makes an outside offer" {
  offer = Offer { proposal: Proposal { terms: terms_of(1) }, status: :open }
  expect broken_by(listed(), "olga", state => state.put_offer("manse", "olga", offer)) is none
  staked = with_stake(listed(), false)
  expect broken_by(staked, "tom", state => state.put_offer("manse", "tom", offer)) is none

  insider = each("ann", "tom")
  expect broken_by(listed(), insider, state => state.put_offer("manse", insider, offer))
    == "neither a holder nor a trustee makes an outside offer"
}

test "a new price or closing date restarts the turns" {
  terms = each(terms_of(379_999), terms_of(380_000, "2027-07-01"))
  offer = Offer { proposal: Proposal { terms }, status: :open }
  broken = broken_by(chosen([:passed, :passed]), "olga", state => {
    state.offers.put(("manse", "olga"), Private("olga", offer))
  })

  expect broken == "a new price or closing date restarts the turns"
}

fn broken_by_sale(before: State, purchaser: Purchaser) -> Text? {
  broken_by(before, "tom", state => set_status(edit state, :sold(purchaser)))
}

test "an outsider buys only after every holder has passed or run out of time" {
  expect broken_by_sale(chosen([:passed, :lapsed]), :outsider) is none
  expect broken_by_sale(chosen([:passed, :matched]), :holder(1)) is none

  rule = "an outsider buys only after every holder has passed or run out of time"
  for early in [offered(), chosen([]), chosen([:passed]), chosen([:passed, :matched])] {
    expect broken_by_sale(early, each(:outsider, :holder(0))) == rule
  }
}

test "nothing changes after a sale" {
  var sold = chosen([:passed, :matched])
  set_status(edit sold, :sold(:holder(1)))
  rule = "nothing changes after a sale"
  expect broken_by(sold, "tom", state => set_status(edit state, :for_sale)) == rule
  expect broken_by(sold, "tom", state => state.rounds.remove("manse")) == rule
  expect broken_by(sold, "olga", state => put_offer(edit state, 380_000, :withdrawn)) == rule
}

test "the record is only ever added to, and has each step of a round" {
  var state = chosen([]), tx = saved_state.fake_tx("tom", on_day(0), Role.trustee.rank())
  entry = Entry { at: on_day(0), actor_id: "tom", event: :listing(:taken_off_market) }
  state.entries.insert(("manse", "1"), Private("manse", entry))
  expect broken_by(state, "tom", after => after.entries.remove(("manse", "1")))
    == "the record is only ever added to"

  var called_off = copy state
  called_off.rounds.remove("manse")
  saved_state.run_rules(state, called_off, edit tx)
  expect tx.broken_rule?.text() == "each step of a round goes in the record"
}

test "only a match outlasts the offer that was chosen" {
  withdrawn =
    broken_by(chosen([:matched]), "olga", state => put_offer(edit state, 380_000, :withdrawn))
  expect withdrawn is none
  expect broken_by(
    chosen([:passed, :passed]),
    "olga",
    state => put_offer(edit state, 380_000, :withdrawn),
  ) == "only a match outlasts the offer that was chosen"
}

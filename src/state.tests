// These tests break each rule in `State.rules` on purpose. The mutations never do, so nothing else
// would notice if a rule were weakened or removed.
import server/change_time { ChangeTime }
import ../share/listing { Address }
import ./cast { address_of, each_other_property, line_of, manse, terms_of }
import ./turns { PaperEntry, Question, Span, TurnStatus }

// Tom is a trustee, and Ann and then Bo hold first refusal on the manse.
fn listed() -> State {
  var state = State {}
  for name in ["tom", "ann", "bo", "olga"] {
    state.people.insert(name, Person { name: "Someone", email: address_of(name) })
  }

  listing = manse(line_of(["ann", "bo"]))
  state.properties.insert("manse", Property { details: listing.details, line: listing.line })
  state
}

fn on_day(number: Int) -> ChangeTime { Moment.epoch() + 24h * number }

const unrecorded = "each step of a sale goes in the record"

// Returns the name of the first rule that `user_id` would break by this edit, if there is one.
fn first_broken(before: State, user_id: Str, day: Int, make_edit: fn(edit State)) -> Text? {
  role: Role = if user_id == "tom" { :trustee } else { :member }
  var after = copy before, tx = saved_state.fake_tx(user_id, on_day(day), role.rank())
  make_edit(edit after)
  saved_state.run_rules(before, after, edit tx)
  tx.broken_rule.map(error => "{error.text()}")
}

// The same for an edit that adds no entry. That breaks the record's rules, which come last and
// have their own tests.
fn broken_by(before: State, user_id: Str, day: Int = 0, make_edit: fn(edit State)) -> Text? {
  rule = try first_broken(before, user_id, day, make_edit)
  if rule == unrecorded { none } else { rule }
}

test "only a trustee can set someone else's name" {
  renamed = Person { name: "Annie", email: address_of("ann") }
  expect broken_by(listed(), each("ann", "tom"), state => state.people.put("ann", renamed)) is none
  expect broken_by(listed(), "bo", state => state.people.put("ann", renamed))
    == "only a trustee can set someone else's name"
}

test "nobody's address changes" {
  impostor = Person { name: "Olga", email: address_of("ann") }
  expect broken_by(listed(), each("olga", "tom"), state => state.people.put("olga", impostor))
    == "nobody's address changes"
}

test "only a trustee lists, edits or sells a property" {
  expect broken_by(listed(), "tom", state => set_status(edit state, :off_market)) is none
  expect broken_by(listed(), "ann", state => set_status(edit state, :off_market))
    == "only a trustee lists, edits or sells a property"
}

fn set_status(edit state: State, status: Status) {
  _ = state.properties.update("manse", property => { property.status = status })
}

fn put_offer(edit state: State, price: Int, status: OfferStatus = :open, owner: Str = "olga") {
  offer = Offer { proposal: Proposal { terms: terms_of(price) }, status }
  state.offers.put(("manse", "olga"), Private(owner, offer))
}

// Olga has offered $380,000.
fn offered() -> State {
  var state = listed()
  put_offer(edit state, 380_000)
  state
}

test "only its buyer makes or changes an offer, and only a trustee declines one" {
  expect broken_by(offered(), "olga", state => put_offer(edit state, 1)) is none
  expect broken_by(offered(), "tom", state => put_offer(edit state, 380_000, :declined)) is none

  rule = "only its buyer makes or changes an offer, and only a trustee declines one"
  expect broken_by(listed(), each("tom", "ann"), state => put_offer(edit state, 1)) == rule
  expect broken_by(offered(), "tom", state => put_offer(edit state, 1, :declined)) == rule
  expect broken_by(offered(), "ann", state => put_offer(edit state, 380_000, :declined)) == rule
  expect broken_by(offered(), "olga", state => put_offer(edit state, 1, owner: "ann")) == rule
  expect broken_by(offered(), "tom", state => state.offers.remove(("manse", "olga"))) == rule
}

// A round that began on day 0, and has had one of these answers on each day since.
fn round_with(outcomes: [Outcome], price: Int = 380_000) -> Round {
  question = Question { round_id: "first", terms: terms_of(price) }
  answers = List.filled_by(outcomes.size, i => Answer { outcome: outcomes[i], at: on_day(i + 1) })
  line = line_of(["ann", "bo"])
  Round { question, buyer_id: "olga", line, began: on_day(0), answers, turn_status: :untold }
}

fn chosen(outcomes: [Outcome]) -> State {
  var state = offered()
  state.put_round("manse", round_with(outcomes))
  state
}

fn broken_by_round(before: State, user_id: Str, day: Int, round: Round) -> Text? {
  broken_by(before, user_id, day, state => state.put_round("manse", round))
}

test "a round begins now, with the promised holders and an open offer's terms" {
  expect broken_by_round(offered(), "tom", 0, round_with([])) is none

  rule = "a round begins now, with the promised holders and an open offer's terms"
  expect broken_by_round(offered(), "tom", 6, round_with([])) == rule
  expect broken_by_round(offered(), "tom", 0, round_with([], price: 500_000)) == rule
  expect broken_by_round(listed(), "tom", 0, round_with([])) == rule
  other_line = each(line_of(["bo", "ann"]), line_of(["ann"]), line_of(["ann", "bo"], days: 1))
  expect broken_by_round(offered(), "tom", 0, Round { ..round_with([]), line: other_line }) == rule
  turn_status: TurnStatus = each(:untracked, :mailed(on_day(0)))
  expect broken_by_round(offered(), "tom", 0, Round { ..round_with([]), turn_status }) == rule
}

test "a turn ends only by its holder's answer in time, or when all their days are up" {
  rule = "a turn ends only by its holder's answer in time, or when all their days are up"
  passed = round_with([:passed])
  expect broken_by_round(chosen([]), "ann", 1, passed) is none
  expect broken_by_round(chosen([]), each("bo", "tom", ""), 1, passed) == rule
  expect broken_by_round(offered(), "ann", 1, passed) == rule
  expect broken_by_round(chosen([]), "ann", 1, round_with([:passed], price: 1)) == rule
  expect broken_by_round(chosen([:passed]), "ann", 1, round_with([:matched])) == rule
  expect broken_by_round(chosen([:matched]), "bo", 2, round_with([:matched, :passed])) == rule

  for (day, outcome, is_fair) in [
    (6, Outcome.lapsed, false),
    (7, Outcome.lapsed, true),
    (7, Outcome.matched, false),
  ] {
    for turn_status in [TurnStatus.untracked, :mailed(on_day(0)), :mailed(on_day(0) + 1h)] {
      expect (broken_by_ending(turn_status, day, outcome) is none) == is_fair
    }
  }
}

// Ends Ann's turn, which began on day 0.
fn broken_by_ending(turn_status: TurnStatus, day: Int, outcome: Outcome) -> Text? {
  round = Round { ..round_with([]), answers: [Answer { outcome, at: on_day(day) }] }
  broken_by_round(anns_turn(turn_status), "ann", day, round)
}

fn anns_turn(turn_status: TurnStatus) -> State {
  var state = offered()
  state.put_round("manse", Round { ..round_with([]), turn_status })
  state
}

test "nobody runs out of time without having had their days since they were told" {
  rule = "nobody runs out of time without having had their days since they were told"
  (turn_status, day): (TurnStatus, Int) =
    each((:untold, 400), (:mailed(on_day(2)), 8), (:mailed(on_day(0) + 61m), 7))
  expect broken_by_ending(turn_status, day, :lapsed) == rule
  expect broken_by_ending(turn_status, day, :matched) is none
  expect broken_by_ending(:mailed(on_day(2)), 9, :lapsed) is none
}

test "a letter counts once, from when it went, and only for its own turn" {
  told = Round { ..round_with([:passed]), turn_status: :mailed(on_day(1)) }
  expect broken_by_round(chosen([:passed]), "", 1, told) is none
  expect broken_by_round(chosen([:passed]), "", 2, told) is not none
  expect broken_by_round(anns_turn(:mailed(on_day(1))), "ann", 1, told) is not none
  again = Round { ..round_with([]), turn_status: :mailed(on_day(2)) }
  expect broken_by_round(anns_turn(each(:untracked, :mailed(on_day(0)))), "", 2, again) is not none
}

test "the holders and their days don't change during a round" {
  expect broken_by(offered(), "tom", state => drop_bo(edit state)) is none
  expect broken_by(chosen([]), "tom", state => drop_bo(edit state))
    == "the holders and their days don't change during a round"
}

fn set_details(edit state: State, details: Details, id: Str = "manse") {
  _ = state.properties.update(id, property => {
    property.old_offers_wording = property.old_offers_wording else property.details.wording()
    property.details = details
  })
}

test "what's sold is the property that the holders were asked about" {
  (other, cheaper) =
    (each_other_property(), Details { ..manse(Line {}).details, asking_price: none })
  state = each(chosen([]), chosen([:matched]), chosen([:passed, :passed]))
  expect broken_by(offered(), "tom", it => set_details(edit it, other)) is none
  expect broken_by(state, "tom", it => set_details(edit it, cheaper)) is none
  expect broken_by(state, "tom", it => set_details(edit it, other))
    == "what's sold is the property that the holders were asked about"
}

// Has Olga's offer be for these details.
fn agree(edit state: State, details: Details, price: Int = 380_000) {
  proposal = Proposal { terms: terms_of(price) }
  state.put_offer("manse", "olga", Offer { proposal, status: :open, wording: details.wording() })
}

test "an offer is only chosen for the property as it was described to its buyer" {
  (first, other) = (manse(Line {}).details, each_other_property())
  var state = offered()
  if each(false, true) { agree(edit state, first) }
  set_details(edit state, other)
  expect broken_by_round(state, "tom", 0, round_with([]))
    == "an offer is only chosen for the property as it was described to its buyer"

  if each(false, true) {
    agree(edit state, other)
  } else {
    set_details(edit state, Details { ..first, asking_price: none })
  }

  expect broken_by_round(state, "tom", 0, round_with([])) is none
}

test "an offer from an earlier release counts as made on the wording that the listing had then" {
  offer = Offer { proposal: Proposal { terms: terms_of(1) }, status: :open }
  var state = listed()
  expect not offer.awaits_buyer(state.properties.get("manse") else never)
  for (details, awaits) in [(each_other_property(), true), (manse(Line {}).details, false)] {
    set_details(edit state, details)
    expect offer.awaits_buyer(state.properties.get("manse") else never) == awaits
  }
}

test "only its buyer changes which wording an offer is for, and only to the present one" {
  rule = "only its buyer changes which wording an offer is for, and only to the present one"
  (first, other) = (manse(Line {}).details, each_other_property())
  var changed = offered()
  set_details(edit changed, other)
  expect broken_by(changed, "olga", it => agree(edit it, other)) is none
  expect broken_by(changed, "tom", it => agree(edit it, other)) is not none
  expect broken_by(offered(), "olga", it => agree(edit it, other)) == rule
  expect broken_by(changed, "olga", it => agree(edit it, first, price: 1)) == rule
  expect broken_by(changed, "olga", it => put_offer(edit it, 1)) == rule

  old_offers_wording = each(none, some(other.wording()))
  broken = broken_by(each(offered(), changed), "tom", it => {
    it.properties.put("manse", Property {
      details: other,
      line: line_of(["ann", "bo"]),
      old_offers_wording,
    })
  })

  expect broken == rule
}

fn put_hall(edit state: State, address: Address) {
  details = Details { name: "Hall", address }
  if state.properties.has("hall") {
    set_details(edit state, details, id: "hall")
  } else {
    state.properties.insert("hall", Property { details, line: Line {} })
  }
}

test "no listing is given the address of another that's unsold" {
  var state = listed()
  if each(false, true) { put_hall(edit state, "3 Market Street") }
  set_status(edit state, each(:for_sale, :off_market))
  expect broken_by(state, "tom", it => put_hall(edit it, "14 Chapel Lane")) is none
  expect broken_by(state, "tom", it => put_hall(edit it, "12  chapel LANE"))
    == "no listing is given the address of another that's unsold"

  var shared = copy state
  put_hall(edit shared, "12 Chapel Lane")
  expect broken_by(shared, "tom", it => put_hall(edit it, "12  chapel LANE")) is none
  set_status(edit state, :sold(:outsider))
  expect broken_by(state, "tom", it => put_hall(edit it, "12 Chapel Lane")) is none
}

// Takes Bo off on day 0.
fn drop_bo(edit state: State) { set_line(edit state, ["ann"], [wait_for("bo", 14)]) }

fn wait_for(name: Str, day: Int, place: Size = 1) -> Wait {
  Wait { who: :by_email(address_of(name)), place, until: on_day(day) }
}

fn set_line(edit state: State, names: [Name], waits: [Wait]) {
  _ = state.properties.update("manse", property => {
    property.line = line_of(names)
    property.waits = waits
  })
}

fn without_bo() -> State {
  var state = offered()
  drop_bo(edit state)
  state
}

const has_wait =
  "a holder with an account who loses their place has a wait of 14 days, unless they get it back"

test "a holder with an account who is taken off has a wait of 14 days, unless they're put back" {
  rule = has_wait
  too_little: [Wait] =
    each([], [wait_for("bo", 13)], [wait_for("ann", 14)], [wait_for("bo", 14, place: 2)])
  expect broken_by(offered(), "tom", it => set_line(edit it, ["ann"], too_little)) == rule
  expect broken_by(without_bo(), "tom", 13, it => set_line(edit it, ["ann"], too_little)) == rule
  expect broken_by(without_bo(), "tom", 13, it => set_line(edit it, ["ann", "bo"], [])) is none
  expect broken_by(without_bo(), "tom", 14, it => set_line(edit it, ["ann"], [])) is none

  var unjoined = offered()
  unjoined.people.remove("bo")
  expect broken_by(unjoined, "tom", it => set_line(edit it, ["ann"], [])) is none
}

test "a move to a later place has a wait too, which a later place than the lost one doesn't end" {
  anns = [wait_for("ann", 14, place: 0)]
  expect broken_by(offered(), "tom", it => set_line(edit it, ["bo", "ann"], anns)) is none
  expect broken_by(offered(), "tom", it => set_line(edit it, ["bo", "ann"], [])) == has_wait
  expect broken_by(without_bo(), "tom", 13, it => set_line(edit it, ["ann", "cy", "bo"], []))
    == has_wait
}

test "a paper holder who has been served counts as having an account from then on" {
  rule = "a paper holder who has been served counts as having an account from then on"
  var state = ediths_turn(entered(:notice(:posted), "una"))
  expect broken_by(state, "tom", it => set_served(edit it, [])) == rule

  var unserved = copy state
  set_served(edit unserved, [])
  expect broken_by_round(unserved, "tom", 2, ediths_round(Paperwork { days: span(2, 12) })) == rule

  state.rounds.remove("manse")
  unserved.rounds.remove("manse")
  expect broken_by(state, "tom", it => set_line(edit it, ["bo"], [])) == has_wait
  expect broken_by(unserved, "tom", it => set_line(edit it, ["bo"], [])) is none
}

fn set_served(edit state: State, served: [Identity]) {
  _ = state.properties.update("manse", property => { property.served = served })
}

test "no offer is chosen during a wait" {
  round = Round { ..round_with([]), line: line_of(["ann"]) }
  expect broken_by_round(without_bo(), "tom", 14, Round { ..round, began: on_day(14) }) is none
  expect broken_by_round(without_bo(), "tom", 13, Round { ..round, began: on_day(13) })
    == "no offer is chosen during a wait"
}

// Changes Olga's price, and restarts the turns on day 0.
fn reprice(edit state: State) {
  put_offer(edit state, 390_000)
  state.put_round("manse", round_with([], price: 390_000))
}

test "only a trustee chooses an offer, and its buyer can't undo a match" {
  expect broken_by(chosen([:passed]), "olga", state => reprice(edit state)) is none
  expect broken_by(chosen([:passed]), "olga", state => state.rounds.remove("manse")) is none
  expect broken_by(chosen([:matched]), "tom", state => state.rounds.remove("manse")) is none

  rule = "only a trustee chooses an offer, and its buyer can't undo a match"
  expect broken_by_round(offered(), each("olga", "ann"), 0, round_with([])) == rule
  expect broken_by_round(chosen([:passed]), each("olga", "ann"), 0, round_with([])) == rule
  expect broken_by(chosen([:matched]), "olga", state => reprice(edit state)) == rule
  expect broken_by(chosen([:matched]), "olga", state => state.rounds.remove("manse")) == rule
  expect broken_by(chosen([]), "bo", state => state.rounds.remove("manse")) == rule
}

// Gives Tom a stake, by naming him as the last holder or by an offer that he has withdrawn.
fn with_stake(take state: State, is_holder: Bool) -> State {
  var staked = state
  if is_holder {
    staked.people.put("tom", Person { name: "Tom", email: address_of("bo") })
  } else {
    offer = Offer { proposal: Proposal { terms: terms_of(1) }, status: :withdrawn }
    staked.put_offer("manse", "tom", offer)
  }

  staked
}

test "nobody acts as a trustee of a property that they have a stake in" {
  rule = "nobody acts as a trustee of a property that they have a stake in"
  is_holder = each(true, false)
  (open, cleared) =
    (with_stake(offered(), is_holder), with_stake(chosen([:passed, :passed]), is_holder))
  expect broken_by(open, "tom", state => set_status(edit state, :off_market)) == rule
  expect broken_by(open, "tom", state => drop_bo(edit state)) == rule
  expect broken_by(open, "tom", state => put_offer(edit state, 380_000, :declined)) == rule
  expect broken_by_round(open, "tom", 0, round_with([])) == rule
  expect broken_by(cleared, "tom", state => state.rounds.remove("manse")) == rule
  expect broken_by_sale(cleared, :outsider) == rule

  toms_own = Property { details: manse(line_of([])).details, line: line_of(["tom"]) }
  expect broken_by(listed(), "tom", state => state.properties.put(each("manse", "hall"), toms_own))
    == rule
}

test "neither a holder nor a trustee sets an outside offer's terms" {
  offer = Offer { proposal: Proposal { terms: terms_of(1) }, status: :open }
  expect broken_by(listed(), "olga", state => state.put_offer("manse", "olga", offer)) is none
  staked = with_stake(listed(), false)
  expect broken_by(staked, "tom", state => state.put_offer("manse", "tom", offer)) is none

  rule = "neither a holder nor a trustee sets an outside offer's terms"
  insider = each("ann", "tom")
  expect broken_by(listed(), insider, state => state.put_offer("manse", insider, offer)) == rule

  var named_later = offered()
  _ = named_later.properties.update("manse", property => { property.line = line_of(["olga"]) })
  expect broken_by(named_later, "olga", state => put_offer(edit state, 380_000, :withdrawn)) is none
  expect broken_by(named_later, "olga", state => put_offer(edit state, 380_001)) == rule
}

test "a new price or closing date restarts the turns" {
  terms = each(terms_of(379_999), terms_of(380_000, "2027-07-01"))
  offer = Offer { proposal: Proposal { terms }, status: :open }
  broken = broken_by(chosen([:passed, :passed]), "olga", state => {
    state.offers.put(("manse", "olga"), Private("olga", offer))
  })

  expect broken == "a new price or closing date restarts the turns"
}

fn broken_by_sale(before: State, purchaser: Purchaser) -> Text? {
  broken_by(before, "tom", state => set_status(edit state, :sold(purchaser)))
}

test "an outsider buys only after every holder has passed or run out of time" {
  expect broken_by_sale(chosen([:passed, :lapsed]), :outsider) is none
  expect broken_by_sale(chosen([:passed, :matched]), :holder(1)) is none

  rule = "an outsider buys only after every holder has passed or run out of time"
  for early in [offered(), chosen([]), chosen([:passed]), chosen([:passed, :matched])] {
    expect broken_by_sale(early, each(:outsider, :holder(0))) == rule
  }
}

test "nothing changes after a sale" {
  var sold = chosen([:passed, :matched])
  set_status(edit sold, :sold(:holder(1)))
  rule = "nothing changes after a sale"
  expect broken_by(sold, "tom", state => set_status(edit state, :for_sale)) == rule
  expect broken_by(sold, "tom", state => state.rounds.remove("manse")) == rule
  expect broken_by(sold, "olga", state => put_offer(edit state, 380_000, :withdrawn)) == rule
}

test "only a match outlasts the offer that was chosen" {
  withdrawn =
    broken_by(chosen([:matched]), "olga", state => put_offer(edit state, 380_000, :withdrawn))
  expect withdrawn is none
  expect broken_by(
    chosen([:passed, :passed]),
    "olga",
    state => put_offer(edit state, 380_000, :withdrawn),
  ) == "only a match outlasts the offer that was chosen"
}

test "a round has its property's holders and its offer's terms" {
  var state = chosen([:passed])
  expect has_only_current_rounds(state)

  match each(0..5) {
    0 => put_offer(edit state, 379_999)
    1 => put_offer(edit state, 380_000, each(:withdrawn, :declined))
    2 => state.offers.remove(("manse", "olga"))
    3 => drop_bo(edit state)
    else => state.put_round("manse", round_with([], price: 1))
  }

  expect not has_only_current_rounds(state)
}

// ## On paper

// It's the turn of Edith, who has no email, and Bo is next.
fn ediths_round(paperwork: Paperwork) -> Round {
  Round { ..round_with([]), line: cast.edith_and(["bo"]), turn_status: :on_paper(paperwork) }
}

fn ediths_turn(paperwork: Paperwork) -> State {
  var state = offered()
  _ = state.properties.update("manse", property => { property.line = cast.edith_and(["bo"]) })
  set_served(edit state, [cast.on_paper("Edith").identity()])
  state.put_round("manse", ediths_round(paperwork))
  state
}

fn entered(step: PaperStep, by: Str, days: Span? = none) -> Paperwork {
  Paperwork { days, entry: PaperEntry { id: "1", step, trustee_id: by } }
}

fn span(from: Int, until: Int) -> Span { Span { from: on_day(from), until: on_day(until) } }

fn broken_by_paper(was: Paperwork, user_id: Str, day: Int, paperwork: Paperwork) -> Text? {
  broken_by_round(ediths_turn(was), user_id, day, ediths_round(paperwork))
}

const takes_two = "nothing on paper counts until two trustees with no stake have vouched for it"

test "a paper holder's days only begin when a second trustee confirms their notice" {
  (blank, toms, unas) =
    (Paperwork {}, entered(:notice(:posted), "tom"), entered(:notice(:posted), "una"))
  served = Paperwork { days: span(2, 12) }
  expect broken_by_paper(blank, "tom", 2, toms) is none
  expect broken_by_paper(unas, "tom", 2, served) is none
  expect broken_by_paper(toms, "tom", 2, blank) is none

  for (was, paperwork) in [
    (blank, served),
    (blank, unas),
    (toms, served),
    (unas, toms),
    (entered(:notice(:posted), "olga"), served),
    (unas, Paperwork { days: span(2, 9) }),
    (unas, Paperwork { days: span(1, 11) }),
    (served, Paperwork { days: span(2, 5) }),
    (served, entered(:notice(:handed_over), "tom", served.days)),
  ] {
    expect broken_by_paper(was, "tom", 2, paperwork) == takes_two
  }

  expect broken_by_paper(unas, each("ann", ""), 2, served) == takes_two
  staked = with_stake(ediths_turn(unas), each(true, false))
  expect broken_by_round(staked, "tom", 2, ediths_round(served)) == takes_two
}

test "a paper answer is entered in time, and striking it out leaves 3 days and takes none away" {
  (served, toms) = (Paperwork { days: span(0, 7) }, entered(:answer(:pass), "tom", span(0, 7)))
  expect broken_by_paper(served, "tom", 6, toms) is none
  expect broken_by_paper(served, "tom", 7, toms) == takes_two
  expect broken_by_paper(Paperwork {}, "tom", 1, entered(:answer(:pass), "tom")) == takes_two
  for (day, fair) in [(1, 7), (4, 7), (5, 8), (20, 23)] {
    for until in fair - 1..=fair + 1 {
      broken = broken_by_paper(toms, "tom", day, Paperwork { days: span(0, until) })
      expect broken == if until == fair { none } else { some(takes_two) }
    }
  }
}

// Edith's turn, as it is once it has ended on day 9.
fn ended(outcome: Outcome) -> Round {
  Round {
    ..ediths_round(Paperwork {}),
    turn_status: :untold,
    answers: [Answer { outcome, at: on_day(9) }],
  }
}

test "a paper turn only ends by a second trustee's confirmation, or with no answer waiting" {
  (served, unas) = (Paperwork { days: span(0, 7) }, entered(:answer(:pass), "una", span(0, 7)))
  expect broken_by_round(ediths_turn(unas), "tom", 9, ended(:passed)) is none
  expect broken_by_round(ediths_turn(served), "", 9, ended(:lapsed)) is none

  toms = entered(:answer(:pass), "tom", span(0, 7))
  expect broken_by_round(ediths_turn(toms), "tom", 9, ended(:passed)) == takes_two
  expect broken_by_round(ediths_turn(unas), each("bo", ""), 9, ended(:passed)) == takes_two
  for (was, outcome) in [
    (unas, Outcome.matched),
    (unas, Outcome.lapsed),
    (served, Outcome.passed),
    (Paperwork {}, Outcome.lapsed),
    (Paperwork { days: span(0, 10) }, Outcome.lapsed),
    (entered(:notice(:posted), "una"), Outcome.passed),
  ] {
    expect broken_by_round(ediths_turn(was), each("tom", ""), 9, ended(outcome)) is not none
  }
}

test "nothing is entered for a holder who was named by email, and no letter counts for another" {
  rule = "nothing is entered for a holder who was named by email, and no letter counts for another"
  for_ann = Round { ..round_with([]), turn_status: :on_paper(entered(:notice(:posted), "tom")) }
  expect broken_by_round(chosen([]), "tom", 0, for_ann) == rule

  var untold = ediths_turn(Paperwork {})
  untold.put_round("manse", Round { ..ediths_round(Paperwork {}), turn_status: :untold })
  mailed = Round { ..ediths_round(Paperwork {}), turn_status: :mailed(on_day(0)) }
  expect broken_by_round(untold, "", 0, mailed) == rule
}

test "a reference stays with its turn" {
  var state = listed()
  state.references.insert(("first", 0), "7F3A-09C2")
  rule = "a reference stays with its turn"
  expect broken_by(state, "tom", it => it.references.put(("first", 1), "0000-0000")) is none
  expect broken_by(state, "tom", it => it.references.put(("first", 0), "0000-0000")) == rule
  expect broken_by(state, "tom", it => it.references.remove(("first", 0))) == rule
}

// ## Passing ahead

// A round of Ann, Bo and Cy, whose answers were all given on day 1.
fn long_round(outcomes: [Outcome], passed_ahead: [Size]) -> Round {
  answers = outcomes.map(outcome => Answer { outcome, at: on_day(1) })
  Round { ..round_with([]), line: line_of(["ann", "bo", "cy"]), answers, passed_ahead }
}

fn during(round: Round) -> State {
  var state = offered()
  state.people.insert("cy", Person { name: "Someone", email: address_of("cy") })
  _ = state.properties.update("manse", property => { property.line = round.line })
  state.put_round("manse", round)
  state
}

fn broken_by_step(earlier: Round, user_id: Str, round: Round) -> Text? {
  broken_by_round(during(earlier), user_id, 1, round)
}

test "only the holder can pass ahead for themselves, and it can't be taken back" {
  (fresh, cys) = (long_round([], []), long_round([], [2]))
  expect broken_by_step(fresh, "cy", cys) is none
  expect broken_by_step(cys, "bo", long_round([], [2, 1])) is none

  rule = "only the holder can pass ahead for themselves, and it can't be taken back"
  for other in ["ann", "bo", "tom", "olga", ""] { expect broken_by_step(fresh, other, cys) == rule }

  expect broken_by_step(fresh, "cy", long_round([], [1, 2])) == rule
  expect broken_by_step(fresh, "ann", long_round([], [0])) == rule
  expect broken_by_step(cys, "cy", long_round([], [2, 2])) == rule
  expect broken_by_step(long_round([:matched], []), "cy", long_round([:matched], [2])) == rule
  expect broken_by_step(long_round([:passed], [2]), "cy", long_round([:passed], [])) == rule
  expect broken_by_step(cys, "cy", fresh) is not none

  var with_edith = fresh
  with_edith.line.holders[2] = cast.on_paper("Edith")
  expect broken_by_step(with_edith, each("tom", ""), Round { ..with_edith, passed_ahead: [2] })
    == rule
}

test "passing ahead takes nothing from any other holder" {
  rule = "passing ahead takes nothing from any other holder"
  (bos, cys) = (long_round([], [1]), long_round([], [2]))
  expect broken_by_step(bos, "ann", long_round([:passed, :passed], [1])) is none
  expect broken_by_step(bos, "ann", long_round([:passed, :passed, :passed], [1])) == rule
  expect broken_by_step(cys, "ann", long_round([:passed, :passed, :passed], [2])) == rule
  expect broken_by_step(long_round([], []), "cy", long_round([:passed], [2])) == rule

  var backdated = long_round([:passed, :passed], [1])
  backdated.answers[1].at = on_day(0)
  expect broken_by_step(bos, "ann", backdated) == rule
}

test "a pass that was made ahead counts as a pass when its turn comes, and not after a match" {
  rule = "a turn ends only by its holder's answer in time, or when all their days are up"
  bos = long_round([], [1])
  expect broken_by_step(bos, "ann", long_round([:matched], [1])) is none
  outcomes: [Outcome] =
    each([:passed], [:passed, :matched], [:passed, :lapsed], [:matched, :passed])
  expect broken_by_step(bos, "ann", long_round(outcomes, [1])) == rule
  expect broken_by_step(bos, "bo", long_round([:passed, :passed], [1])) == rule
}

test "no pass ahead is carried into a new round" {
  rule = "a round begins now, with the promised holders and an open offer's terms"
  bos = Round { ..round_with([]), passed_ahead: [1] }
  expect broken_by_round(offered(), "tom", 0, bos) == rule
  broken = broken_by(during(bos), "olga", state => {
    put_offer(edit state, 200_000)
    state.put_round("manse", Round { ..round_with([], price: 200_000), passed_ahead: [1] })
  })

  expect broken == rule
}

// ## The record

fn put_entry(edit state: State, entry: Entry, owner: Str = "manse") {
  state.entries.insert(("manse", "{state.entries.size()}"), Private(owner, entry))
}

test "the record is only ever added to" {
  var state = listed()
  entry = Entry { at: on_day(0), actor_id: "tom", event: :listing(:taken_off_market) }
  put_entry(edit state, entry)
  rule = "the record is only ever added to"
  expect broken_by(state, "tom", after => after.entries.remove(("manse", "0"))) == rule
  reworded = Private("manse", Entry { ..entry, actor_id: "ann" })
  expect broken_by(state, "tom", after => after.entries.put(("manse", "0"), reworded)) == rule
}

const untrue = "each new entry says what happened, when, and who did it"

// Expects a fair edit to pass with `events`, and not without one of them, or with `wrong` too.
fn expect_record(
  before: State,
  user_id: Str,
  day: Int,
  events: [Event],
  wrong: [Event],
  make_edit: fn(edit State),
) {
  expect with_entries(before, user_id, day, events, make_edit) is none
  for left_out in events {
    rest = events.filter(it => it != left_out)
    rule = if rest.is_empty() { unrecorded } else { "each step has an entry of its own" }
    expect with_entries(before, user_id, day, rest, make_edit) == rule
  }

  for event in wrong {
    expect with_entries(before, user_id, day, events + [event], make_edit) == untrue
  }

  // Nor may it be recorded without having happened.
  for event in events {
    expect with_entries(before, user_id, day, [event], _ => {}) == untrue
  }
}

fn with_entries(
  before: State,
  user_id: Str,
  day: Int,
  events: [Event],
  make_edit: fn(edit State),
) -> Text? {
  first_broken(before, user_id, day, state => {
    make_edit(edit state)
    for event in events {
      put_entry(edit state, Entry { at: on_day(day), actor_id: user_id, event })
    }
  })
}

fn of_olga(event: RoundEvent) -> Event { :round("olga", event) }
fn holder(place: Size, name: Str) -> NamedHolder { NamedHolder { place, name } }

test "a recorded sale has its round's terms and purchaser" {
  (terms, bo) = (terms_of(380_000), holder(1, "bo"))
  wrong_terms: [Event] = [
    of_olga(:sold(terms_of(379_999), none)),
    of_olga(:sold(terms_of(380_000, "2027-07-01"), none)),
    of_olga(:sold(terms, bo)),
    :round("pat", :sold(terms, none)),
  ]

  expect_record(
    chosen([:passed, :lapsed]),
    "tom",
    3,
    [of_olga(:sold(terms, none))],
    wrong_terms,
    it => { set_status(edit it, :sold(:outsider)) },
  )

  wrong_names: [Event] = [
    of_olga(:sold(terms, none)),
    of_olga(:sold(terms, holder(0, "ann"))),
    of_olga(:sold(terms, holder(1, "ann"))),
  ]

  expect_record(
    chosen([:passed, :matched]),
    "tom",
    3,
    [of_olga(:sold(terms, bo))],
    wrong_names,
    it => { set_status(edit it, :sold(:holder(1))) },
  )
}

test "each step of a round is recorded as it happened" {
  (terms, raised) = (terms_of(380_000), terms_of(390_000))
  not_begun = [of_olga(:began(raised)), of_olga(:restarted(terms))]
  expect_record(offered(), "tom", 0, [of_olga(:began(terms))], not_begun, it => {
    it.put_round("manse", round_with([]))
  })

  passed = of_olga(:answered(holder(1, "bo"), :passed))
  not_passed = [
    of_olga(:answered(holder(1, "bo"), :matched)),
    of_olga(:answered(holder(1, "ann"), :passed)),
    of_olga(:answered(holder(0, "ann"), :passed)),
  ]

  expect_record(chosen([:passed]), "bo", 2, [passed], not_passed, it => {
    it.put_round("manse", round_with([:passed, :passed]))
  })

  repriced: [Event] = [:offer("olga", :revised(raised)), of_olga(:restarted(raised))]
  not_repriced: [Event] = [
    :offer("olga", :revised(terms)),
    :offer("olga", :made(raised)),
    of_olga(:began(raised)),
  ]

  expect_record(chosen([:passed]), "olga", 0, repriced, not_repriced, it => reprice(edit it))

  (called_off, withdrawn) = (of_olga(:called_off("No loan.")), of_olga(:offer_withdrawn))
  expect_record(chosen([]), "tom", 1, [called_off], [withdrawn], it => it.rounds.remove("manse"))
  expect_record(
    chosen([]),
    "olga",
    1,
    [:offer("olga", :withdrawn), withdrawn],
    [called_off],
    it => {
      put_offer(edit it, 380_000, :withdrawn)
      it.rounds.remove("manse")
    },
  )
}

test "a pass ahead is recorded when it's made, and again when its turn comes" {
  (ann, bo, cy) = (holder(0, "ann"), holder(1, "bo"), holder(2, "cy"))
  (ahead, passed) = (of_olga(:passed_ahead(bo)), of_olga(:answered(bo, :passed)))
  not_ahead = [passed, of_olga(:passed_ahead(cy)), of_olga(:passed_ahead(holder(1, "cy")))]
  expect_record(during(long_round([], [])), "bo", 1, [ahead], not_ahead, it => {
    it.put_round("manse", long_round([], [1]))
  })

  (both, not_passed) =
    ([of_olga(:answered(ann, :passed)), passed], [ahead, of_olga(:answered(cy, :passed))])
  expect_record(during(long_round([], [1])), "ann", 1, both, not_passed, it => {
    it.put_round("manse", long_round([:passed, :passed], [1]))
  })
}

test "each entry, confirmation and striking out on paper is recorded as it happened" {
  (edith, pass, matching) =
    (holder(0, "Edith"), PaperStep.answer(:pass), PaperStep.answer(:match_offer))
  (served, unas) = (Paperwork { days: span(0, 12) }, entered(pass, "una", span(0, 12)))
  (made, struck): (Event, Event) =
    (:unconfirmed(edith, pass, :entered), :unconfirmed(edith, pass, :struck_out("Unsigned.")))
  confirmed = of_olga(:confirmed(edith, pass))
  not_made = [struck, confirmed, :unconfirmed(edith, matching, :entered)]
  expect_record(ediths_turn(served), "tom", 9, [made], not_made, it => {
    it.put_round("manse", ediths_round(entered(pass, "tom", span(0, 12))))
  })

  expect_record(ediths_turn(unas), "tom", 9, [struck], [made, confirmed], it => {
    it.put_round("manse", ediths_round(served))
  })

  not_confirmed = [struck, of_olga(:confirmed(edith, matching)), of_olga(:answered(edith, :passed))]
  expect_record(ediths_turn(unas), "tom", 9, [confirmed], not_confirmed, it => {
    it.put_round("manse", ended(:passed))
  })
}

test "a letter is recorded if it went late, and not otherwise" {
  (told, not_told) = (of_olga(:told_late(holder(0, "ann"))), of_olga(:told_late(holder(1, "bo"))))
  expect_record(chosen([]), "", 1, [told], [not_told], it => {
    it.put_round("manse", Round { ..round_with([]), turn_status: :mailed(on_day(1)) })
  })

  prompt = Round { ..round_with([]), turn_status: :mailed(on_day(0)) }
  expect with_entries(chosen([]), "", 0, [], it => it.put_round("manse", prompt)) is none
  expect with_entries(chosen([]), "", 0, [told], it => it.put_round("manse", prompt)) == untrue
}

test "each change to an offer, the holders or the market is recorded as it happened" {
  (made, declined): (Event, Event) = (:offer("olga", :made(terms_of(5))), :offer("olga", :declined))
  not_made: [Event] = [:offer("olga", :made(terms_of(6))), :offer("ann", :made(terms_of(5)))]
  expect_record(listed(), "olga", 0, [made], not_made, it => put_offer(edit it, 5))
  expect_record(offered(), "tom", 0, [declined], [:offer("olga", :withdrawn)], it => {
    put_offer(edit it, 380_000, :declined)
  })

  (changed, not_changed): (Event, Event) =
    (:listing(:line_changed(line_of(["ann"]))), :listing(:line_changed(line_of([]))))
  expect_record(listed(), "tom", 0, [changed], [not_changed], it => drop_bo(edit it))
  expect_record(
    listed(),
    "tom",
    0,
    [:listing(:taken_off_market)],
    [:listing(:put_on_market)],
    it => { set_status(edit it, :off_market) },
  )
}

test "a confirmation is recorded, with the terms that it keeps" {
  other = each_other_property()
  var changed = offered()
  set_details(edit changed, other)
  terms = terms_of(380_000)
  wrong: [Event] = [:offer("olga", :confirmed(terms_of(1))), :offer("olga", :revised(terms))]
  expect_record(changed, "olga", 0, [:offer("olga", :confirmed(terms))], wrong, it => {
    agree(edit it, other)
  })
}

test "a change to what's listed is recorded with both wordings, for those whose offers are open" {
  (was, now) = (manse(Line {}).details, each_other_property())
  var state = offered()
  state.put_offer("manse", "bo", Offer {
    proposal: Proposal { terms: terms_of(1) },
    status: :withdrawn,
  })

  wrong: [Event] = [
    :reworded(now, now, ["olga"]),
    :reworded(was, was, ["olga"]),
    :reworded(was, now, []),
    :reworded(was, now, ["bo", "olga"]),
  ]

  expect_record(state, "tom", 0, [:reworded(was, now, ["olga"])], wrong, it => {
    set_details(edit it, now)
  })
}

test "an entry has the real time and actor, and belongs to its property" {
  (day, actor_id, owner) = each((1, "tom", "manse"), (0, "ann", "manse"), (0, "tom", "hall"))
  broken = first_broken(listed(), "tom", 0, state => {
    set_status(edit state, :off_market)
    put_entry(
      edit state,
      Entry { at: on_day(day), actor_id, event: :listing(:taken_off_market) },
      owner,
    )
  })

  expect broken == untrue
}

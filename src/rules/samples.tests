// What the rules' tests share. They break each rule in `State.rules` on purpose. The mutations
// never do, so nothing else would notice if a rule were weakened or removed.
import server/change_time { ChangeTime }
import server/private_rows { Private }
import server/saved_state
import ../../share/listing { Details, Identity, Name }
import ../../share/terms { Proposal }
import ../cast { address_of, line_of, manse, terms_of }
import ../roles { Role }
import ../state { Offer, OfferStatus, Person, Property, Purchaser, State, Status }
import ../turns { Answer, Outcome, PaperEntry, PaperStep, Paperwork, Question, Round, Span }
import ../waits { Wait }

// ## Running the rules

pub fn on_day(number: Int) -> ChangeTime { Moment.epoch() + 24h * number }

pub const unrecorded = "each step of a sale goes in the record"

// Returns the name of the first rule that `user_id` would break by this edit, if there is one.
pub fn first_broken(before: State, user_id: Str, day: Int, make_edit: fn(edit State)) -> Text? {
  role: Role = if user_id == "tom" { :trustee } else { :member }
  var after = copy before, tx = saved_state.fake_tx(user_id, on_day(day), role.rank())
  make_edit(edit after)
  saved_state.run_rules(before, after, edit tx)
  tx.broken_rule.map(error => "{error.text()}")
}

// The same for an edit that adds no entry. That breaks the record's rules, which come last and
// have their own tests.
pub fn broken_by(before: State, user_id: Str, day: Int = 0, make_edit: fn(edit State)) -> Text? {
  rule = try first_broken(before, user_id, day, make_edit)
  if rule == unrecorded { none } else { rule }
}

pub fn broken_by_round(before: State, user_id: Str, day: Int, round: Round) -> Text? {
  broken_by(before, user_id, day, state => state.put_round("manse", round))
}

pub fn broken_by_sale(before: State, purchaser: Purchaser) -> Text? {
  broken_by(before, "tom", state => put_status(edit state, :sold(purchaser)))
}

// ## States to start from

// Tom is a trustee, and Ann and then Bo hold first refusal on the manse.
pub fn listed() -> State {
  var state = State {}
  for name in ["tom", "ann", "bo", "olga"] {
    state.people.insert(name, Person { name: "Someone", email: address_of(name) })
  }

  listing = manse(line_of(["ann", "bo"]))
  state.properties.insert("manse", Property { details: listing.details, line: listing.line })
  state
}

// Olga has offered $380,000.
pub fn offered() -> State {
  var state = listed()
  put_offer(edit state, 380_000)
  state
}

pub fn chosen(outcomes: [Outcome]) -> State {
  var state = offered()
  state.put_round("manse", round_with(outcomes))
  state
}

pub fn during(round: Round) -> State {
  var state = offered()
  state.people.insert("cy", Person { name: "Someone", email: address_of("cy") })
  _ = state.properties.update("manse", property => { property.line = round.line })
  state.put_round("manse", round)
  state
}

pub fn ediths_turn(paperwork: Paperwork) -> State {
  var state = offered()
  _ = state.properties.update("manse", property => { property.line = cast.edith_and(["bo"]) })
  put_served(edit state, [cast.on_paper("Edith").identity()])
  state.put_round("manse", ediths_round(paperwork))
  state
}

// Gives Tom a stake, by naming him as the last holder or by an offer that he has withdrawn.
pub fn with_stake(take state: State, is_holder: Bool) -> State {
  var staked = state
  if is_holder {
    staked.people.put("tom", Person { name: "Tom", email: address_of("bo") })
  } else {
    offer = Offer { proposal: Proposal { terms: terms_of(1) }, status: :withdrawn }
    staked.put_offer("manse", "tom", offer)
  }

  staked
}

// ## Rounds

// A round that began on day 0, and has had one of these answers on each day since.
pub fn round_with(outcomes: [Outcome], price: Int = 380_000) -> Round {
  question = Question { round_id: "first", terms: terms_of(price) }
  answers = List.filled_by(outcomes.size, i => Answer { outcome: outcomes[i], at: on_day(i + 1) })
  line = line_of(["ann", "bo"])
  Round { question, buyer_id: "olga", line, began: on_day(0), answers, turn_status: :untold }
}

// A round of Ann, Bo and Cy, whose answers were all given on day 1.
pub fn long_round(outcomes: [Outcome], passed_ahead: [Size]) -> Round {
  answers = outcomes.map(outcome => Answer { outcome, at: on_day(1) })
  Round { ..round_with([]), line: line_of(["ann", "bo", "cy"]), answers, passed_ahead }
}

// It's the turn of Edith, who has no email, and Bo is next.
pub fn ediths_round(paperwork: Paperwork) -> Round {
  Round { ..round_with([]), line: cast.edith_and(["bo"]), turn_status: :on_paper(paperwork) }
}

// Edith's turn, as it is once it has ended on day 9.
pub fn ended(outcome: Outcome) -> Round {
  Round {
    ..ediths_round(Paperwork {}),
    turn_status: :untold,
    answers: [Answer { outcome, at: on_day(9) }],
  }
}

pub fn entered(step: PaperStep, by: Str, days: Span? = none) -> Paperwork {
  Paperwork { days, entry: PaperEntry { id: "1", step, trustee_id: by } }
}

pub fn span(from: Int, until: Int) -> Span { Span { from: on_day(from), until: on_day(until) } }

// ## Edits

pub fn put_status(edit state: State, status: Status) {
  _ = state.properties.update("manse", property => { property.status = status })
}

pub fn put_details(edit state: State, details: Details, id: Str = "manse") {
  _ = state.properties.update(id, property => {
    property.old_offers_wording = property.old_offers_wording else property.details.wording()
    property.details = details
  })
}

pub fn put_line(edit state: State, names: [Name], waits: [Wait]) {
  _ = state.properties.update("manse", property => {
    property.line = line_of(names)
    property.waits = waits
  })
}

pub fn put_served(edit state: State, served: [Identity]) {
  _ = state.properties.update("manse", property => { property.served = served })
}

// Takes Bo off on day 0.
pub fn drop_bo(edit state: State) { put_line(edit state, ["ann"], [wait_for("bo", 14)]) }

pub fn wait_for(name: Str, day: Int, place: Size = 1) -> Wait {
  Wait { who: :by_email(address_of(name)), place, until: on_day(day) }
}

pub fn put_offer(edit state: State, price: Int, status: OfferStatus = :open, owner: Str = "olga") {
  offer = Offer { proposal: Proposal { terms: terms_of(price) }, status }
  state.offers.put(("manse", "olga"), Private(owner, offer))
}

// Has Olga's offer be for these details.
pub fn agree(edit state: State, details: Details, price: Int = 380_000) {
  proposal = Proposal { terms: terms_of(price) }
  state.put_offer("manse", "olga", Offer { proposal, status: :open, wording: details.wording() })
}

// Changes Olga's price, and restarts the turns on day 0.
pub fn reprice(edit state: State) {
  put_offer(edit state, 390_000)
  state.put_round("manse", round_with([], price: 390_000))
}

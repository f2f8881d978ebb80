// These tests break each rule in `State.rules` on purpose. The mutations never do, so nothing else
// would notice if a rule were weakened or removed.
import ./cast { address_of, line_of, manse, terms_of }

// Tom is a trustee, and Ann and then Bo hold first refusal on the manse.
fn listed() -> State {
  var state = State {}
  for name in ["tom", "ann", "bo", "olga"] {
    state.people.insert(name, Person { name: "Someone", email: address_of(name) })
  }

  listing = manse(line_of(["ann", "bo"]))
  state.properties.insert("manse", Property { details: listing.details, line: listing.line })
  state
}

// Returns the name of the rule that `user_id` would break by this edit, if there is one.
fn broken_by(before: State, user_id: Str, make_edit: fn(edit State)) -> Text? {
  role: Role = if user_id == "tom" { :trustee } else { :member }
  var after = copy before, tx = saved_state.fake_tx(user_id, Moment.epoch(), role.rank())
  make_edit(edit after)
  saved_state.run_rules(before, after, edit tx)
  tx.broken_rule.map(error => "{error.text()}")
}

test "only a trustee can set someone else's name" {
  renamed = Person { name: "Annie", email: address_of("ann") }
  expect broken_by(listed(), each("ann", "tom"), state => state.people.put("ann", renamed)) is none
  expect broken_by(listed(), "bo", state => state.people.put("ann", renamed))
    == "only a trustee can set someone else's name"
}

test "nobody's address changes" {
  impostor = Person { name: "Olga", email: address_of("ann") }
  expect broken_by(listed(), each("olga", "tom"), state => state.people.put("olga", impostor))
    == "nobody's address changes"
}

test "only a trustee lists, edits or sells a property" {
  expect broken_by(listed(), "tom", state => set_status(edit state, :off_market)) is none
  expect broken_by(listed(), "ann", state => set_status(edit state, :off_market))
    == "only a trustee lists, edits or sells a property"
}

fn set_status(edit state: State, status: Status) {
  _ = state.properties.update("manse", property => { property.status = status })
}

fn put_offer(edit state: State, price: Int, status: OfferStatus = :open, owner: Str = "olga") {
  offer = Offer { proposal: Proposal { terms: terms_of(price) }, status, dated: Moment.epoch() }
  state.offers.put(("manse", "olga"), Private(owner, offer))
}

// Olga has offered $380,000.
fn offered() -> State {
  var state = listed()
  put_offer(edit state, 380_000)
  state
}

test "only its buyer makes or changes an offer, and only a trustee declines one" {
  expect broken_by(offered(), "olga", state => put_offer(edit state, 1)) is none
  expect broken_by(offered(), "tom", state => put_offer(edit state, 380_000, :declined)) is none

  rule = "only its buyer makes or changes an offer, and only a trustee declines one"
  expect broken_by(listed(), each("tom", "ann"), state => put_offer(edit state, 1)) == rule
  expect broken_by(offered(), "tom", state => put_offer(edit state, 1, :declined)) == rule
  expect broken_by(offered(), "ann", state => put_offer(edit state, 380_000, :declined)) == rule
  expect broken_by(offered(), "olga", state => put_offer(edit state, 1, owner: "ann")) == rule
  expect broken_by(offered(), "tom", state => state.offers.remove(("manse", "olga"))) == rule
}

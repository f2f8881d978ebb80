import ../cast { each_other_property, line_of, manse, terms_of }
import ./samples {
  agree, broken_by, chosen, drop_bo, during, ediths_round, ediths_turn, ended, entered,
  first_broken, listed, long_round, offered, on_day, put_details, put_offer, put_status, reprice,
  round_with, span, unrecorded,
}

const untrue = "each new entry says what happened, when, and who did it"

fn put_entry(edit state: State, entry: Entry, owner: Str = "manse") {
  state.entries.insert(("manse", "{state.entries.size()}"), Private(owner, entry))
}

fn with_entries(
  before: State,
  user_id: Str,
  day: Int,
  events: [Event],
  make_edit: fn(edit State),
) -> Text? {
  first_broken(before, user_id, day, state => {
    make_edit(edit state)
    for event in events {
      put_entry(edit state, Entry { at: on_day(day), actor_id: user_id, event })
    }
  })
}

// Expects a fair edit to pass with `events`, and not without one of them, or with `wrong` too.
fn expect_record(
  before: State,
  user_id: Str,
  day: Int,
  events: [Event],
  wrong: [Event],
  make_edit: fn(edit State),
) {
  expect with_entries(before, user_id, day, events, make_edit) is none
  for left_out in events {
    rest = events.filter(it => it != left_out)
    rule = if rest.is_empty() { unrecorded } else { "each step has an entry of its own" }
    expect with_entries(before, user_id, day, rest, make_edit) == rule
  }

  for event in wrong {
    expect with_entries(before, user_id, day, events + [event], make_edit) == untrue
  }

  // Nor may it be recorded without having happened.
  for event in events {
    expect with_entries(before, user_id, day, [event], _ => {}) == untrue
  }
}

fn of_olga(event: RoundEvent) -> Event { :round("olga", event) }

fn holder(place: Size, name: Str) -> NamedHolder { NamedHolder { place, name } }

test "the record is only ever added to" {
  var state = listed()
  entry = Entry { at: on_day(0), actor_id: "tom", event: :listing(:taken_off_market) }
  put_entry(edit state, entry)
  rule = "the record is only ever added to"
  expect broken_by(state, "tom", after => after.entries.remove(("manse", "0"))) == rule
  reworded = Private("manse", Entry { ..entry, actor_id: "ann" })
  expect broken_by(state, "tom", after => after.entries.put(("manse", "0"), reworded)) == rule
}

test "a recorded sale has its round's terms and purchaser" {
  (terms, bo) = (terms_of(380_000), holder(1, "bo"))
  wrong_terms: [Event] = [
    of_olga(:sold(terms_of(379_999), none)),
    of_olga(:sold(terms_of(380_000, "2027-07-01"), none)),
    of_olga(:sold(terms, bo)),
    :round("pat", :sold(terms, none)),
  ]

  expect_record(
    chosen([:passed, :lapsed]),
    "tom",
    3,
    [of_olga(:sold(terms, none))],
    wrong_terms,
    it => { put_status(edit it, :sold(:outsider)) },
  )

  wrong_names: [Event] = [
    of_olga(:sold(terms, none)),
    of_olga(:sold(terms, holder(0, "ann"))),
    of_olga(:sold(terms, holder(1, "ann"))),
  ]

  expect_record(
    chosen([:passed, :matched]),
    "tom",
    3,
    [of_olga(:sold(terms, bo))],
    wrong_names,
    it => { put_status(edit it, :sold(:holder(1))) },
  )
}

test "each step of a round is recorded as it happened" {
  (terms, raised) = (terms_of(380_000), terms_of(390_000))
  not_begun = [of_olga(:began(raised)), of_olga(:restarted(terms))]
  expect_record(offered(), "tom", 0, [of_olga(:began(terms))], not_begun, it => {
    it.put_round("manse", round_with([]))
  })

  passed = of_olga(:answered(holder(1, "bo"), :passed))
  not_passed = [
    of_olga(:answered(holder(1, "bo"), :matched)),
    of_olga(:answered(holder(1, "ann"), :passed)),
    of_olga(:answered(holder(0, "ann"), :passed)),
  ]

  expect_record(chosen([:passed]), "bo", 2, [passed], not_passed, it => {
    it.put_round("manse", round_with([:passed, :passed]))
  })

  repriced: [Event] = [:offer("olga", :revised(raised)), of_olga(:restarted(raised))]
  not_repriced: [Event] = [
    :offer("olga", :revised(terms)),
    :offer("olga", :made(raised)),
    of_olga(:began(raised)),
  ]

  expect_record(chosen([:passed]), "olga", 0, repriced, not_repriced, it => reprice(edit it))

  (called_off, withdrawn) = (of_olga(:called_off("No loan.")), of_olga(:offer_withdrawn))
  expect_record(chosen([]), "tom", 1, [called_off], [withdrawn], it => it.rounds.remove("manse"))
  expect_record(
    chosen([]),
    "olga",
    1,
    [:offer("olga", :withdrawn), withdrawn],
    [called_off],
    it => {
      put_offer(edit it, 380_000, :withdrawn)
      it.rounds.remove("manse")
    },
  )
}

test "a pass ahead is recorded when it's made, and again when its turn comes" {
  (ann, bo, cy) = (holder(0, "ann"), holder(1, "bo"), holder(2, "cy"))
  (ahead, passed) = (of_olga(:passed_ahead(bo)), of_olga(:answered(bo, :passed)))
  not_ahead = [passed, of_olga(:passed_ahead(cy)), of_olga(:passed_ahead(holder(1, "cy")))]
  expect_record(during(long_round([], [])), "bo", 1, [ahead], not_ahead, it => {
    it.put_round("manse", long_round([], [1]))
  })

  (both, not_passed) =
    ([of_olga(:answered(ann, :passed)), passed], [ahead, of_olga(:answered(cy, :passed))])
  expect_record(during(long_round([], [1])), "ann", 1, both, not_passed, it => {
    it.put_round("manse", long_round([:passed, :passed], [1]))
  })
}

test "each entry, confirmation and striking out on paper is recorded as it happened" {
  (edith, pass, matching) =
    (holder(0, "Edith"), PaperStep.answer(:pass), PaperStep.answer(:match_offer))
  (served, unas) = (Paperwork { days: span(0, 12) }, entered(pass, "una", span(0, 12)))
  (made, struck): (Event, Event) =
    (:unconfirmed(edith, pass, :entered), :unconfirmed(edith, pass, :struck_out("Unsigned.")))
  confirmed = of_olga(:confirmed(edith, pass))
  not_made = [struck, confirmed, :unconfirmed(edith, matching, :entered)]
  expect_record(ediths_turn(served), "tom", 9, [made], not_made, it => {
    it.put_round("manse", ediths_round(entered(pass, "tom", span(0, 12))))
  })

  expect_record(ediths_turn(unas), "tom", 9, [struck], [made, confirmed], it => {
    it.put_round("manse", ediths_round(served))
  })

  not_confirmed = [struck, of_olga(:confirmed(edith, matching)), of_olga(:answered(edith, :passed))]
  expect_record(ediths_turn(unas), "tom", 9, [confirmed], not_confirmed, it => {
    it.put_round("manse", ended(:passed))
  })
}

test "a letter is recorded if it went late, and not otherwise" {
  (told, not_told) = (of_olga(:told_late(holder(0, "ann"))), of_olga(:told_late(holder(1, "bo"))))
  expect_record(chosen([]), "", 1, [told], [not_told], it => {
    it.put_round("manse", Round { ..round_with([]), turn_status: :mailed(on_day(1)) })
  })

  prompt = Round { ..round_with([]), turn_status: :mailed(on_day(0)) }
  expect with_entries(chosen([]), "", 0, [], it => it.put_round("manse", prompt)) is none
  expect with_entries(chosen([]), "", 0, [told], it => it.put_round("manse", prompt)) == untrue
}

test "each change to an offer, the holders or the market is recorded as it happened" {
  (made, declined): (Event, Event) = (:offer("olga", :made(terms_of(5))), :offer("olga", :declined))
  not_made: [Event] = [:offer("olga", :made(terms_of(6))), :offer("ann", :made(terms_of(5)))]
  expect_record(listed(), "olga", 0, [made], not_made, it => put_offer(edit it, 5))
  expect_record(offered(), "tom", 0, [declined], [:offer("olga", :withdrawn)], it => {
    put_offer(edit it, 380_000, :declined)
  })

  (changed, not_changed): (Event, Event) =
    (:listing(:line_changed(line_of(["ann"]))), :listing(:line_changed(line_of([]))))
  expect_record(listed(), "tom", 0, [changed], [not_changed], it => drop_bo(edit it))
  expect_record(
    listed(),
    "tom",
    0,
    [:listing(:taken_off_market)],
    [:listing(:put_on_market)],
    it => { put_status(edit it, :off_market) },
  )
}

test "a confirmation is recorded, with the terms that it keeps" {
  other = each_other_property()
  var changed = offered()
  put_details(edit changed, other)
  terms = terms_of(380_000)
  wrong: [Event] = [:offer("olga", :confirmed(terms_of(1))), :offer("olga", :revised(terms))]
  expect_record(changed, "olga", 0, [:offer("olga", :confirmed(terms))], wrong, it => {
    agree(edit it, other)
  })
}

test "a change to what's listed is recorded with both wordings, for those whose offers are open" {
  (was, now) = (manse(Line {}).details, each_other_property())
  var state = offered()
  state.put_offer("manse", "bo", Offer {
    proposal: Proposal { terms: terms_of(1) },
    status: :withdrawn,
  })

  wrong: [Event] = [
    :reworded(now, now, ["olga"]),
    :reworded(was, was, ["olga"]),
    :reworded(was, now, []),
    :reworded(was, now, ["bo", "olga"]),
  ]

  expect_record(state, "tom", 0, [:reworded(was, now, ["olga"])], wrong, it => {
    put_details(edit it, now)
  })
}

test "an entry has the real time and actor, and belongs to its property" {
  (day, actor_id, owner) = each((1, "tom", "manse"), (0, "ann", "manse"), (0, "tom", "hall"))
  broken = first_broken(listed(), "tom", 0, state => {
    put_status(edit state, :off_market)
    put_entry(
      edit state,
      Entry { at: on_day(day), actor_id, event: :listing(:taken_off_market) },
      owner,
    )
  })

  expect broken == untrue
}

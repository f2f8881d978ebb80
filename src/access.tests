import calls { Seen }
import server/access_test { Customer }
import server/scenarios { Reply, TestClient, anonymous }
import server/two_worlds
import ../share/listing { Address, Line, Name }
import ../share/terms { Proposal }
import ./account { joined, mailed_code, signed_in }
import ./cast { address_of, best_offer, list_at, list_manse, make_offer, name_holders, terms_of }
import ./main { play }
import ./people { invited }
import ./offers
import ./paper { EntryRef, TurnRef }
import ./rounds
import ./properties
import ./book
import ./reset
import ./sales { RoundRef }
import ./turns { PaperEntry, Turn }

// This fails if a user can see or change what's another's, or use what's only for staff. It finds
// each export by itself. What's meant for everyone is listed as shared.
test "each route keeps users apart" with scenarios {
  set_time_limit(5m)
  access_test.run(play, set_up_users, [
    :shared("/_calls/account/join"),
    :shared("/_calls/reset/*"),
    :shared("/_calls/book/*"),  // The tests below cover what these keep from each person.
    :shared_input("POST /_calls/offers/*", "property_id"),  // Anyone may offer on any property.
  ])
}

// ## Secrets

// The test above lets a `:shared` route send anything. This one plays a scene twice, changing only
// a secret, and fails if any route then sends an outsider something different.
test "only trustees can tell what a member's email address is" with scenarios {
  set_time_limit(5m)
  two_worlds.run(play, worlds => {
    (admin, (bo, _)) = (signed_in("admin"), invited("bo"))
    _ = worlds.secretly_either(
      owner: admin,
      outsiders: [bo, anonymous()],
      () => admin.post_call(Server.people.invite("Ann", address_of("ann"), :member)),
      () => admin.post_call(Server.people.invite("Ann", address_of("amy"), :member)),
    )
  })
}

// Pat offers on the manse as a member, and is then made a trustee. So he gets past the test of
// rank, which turns other outsiders away from the trustees' mutations.
fn trustee_with_offer(admin: TestClient, id: Str) -> TestClient {
  (pat, pat_id) = invited("pat")
  make_offer(pat, id, terms_of(350_000))
  admin.send(Server.people.set_role(pat_id, :trustee))
  pat
}

// two_worlds wants the whole reply to a secret step.
fn post_line(trustee: TestClient, id: Str, line: Line) -> Reply {
  trustee.post_call(cast.editing(trustee, id, it => { it.line = line }))
}

// two_worlds can't make up these arguments. `round` should be right in just one of the worlds, so
// that a refusal which looked at the real one would differ.
fn try_to_end(round: Seen<RoundRef>, outsiders: [TestClient]) {
  (property_id, round_id) = (round.value.property_id, round.value.question.round_id)
  turn = Seen.of(TurnRef { property_id, turn: Turn { round_id, place: 0 } })
  entry = PaperEntry { id: "", step: :answer(:pass), trustee_id: "" }
  try_paper(turn, Seen.of(EntryRef { property_id, entry }), "0000-0000", outsiders)
  for outsider in outsiders {
    _ = outsider.post_call(Server.sales.finalize(round))
    _ = outsider.post_call(Server.sales.call_off(round, "To see what happens."))
  }
}

fn try_paper(turn: Seen<TurnRef>, entry: Seen<EntryRef>, reference: Str, outsiders: [TestClient]) {
  for outsider in outsiders {
    _ = outsider.post_call(Server.paper.enter_notice(turn, :posted))
    _ = outsider.post_call(Server.paper.enter_answer(turn, :pass, reference))
    _ = outsider.post_call(Server.paper.confirm(entry))
    _ = outsider.post_call(Server.paper.strike_out(entry, "To see what happens."))
  }
}

// It can't make up a mailed code either, or the id of someone who is only invited.
fn try_accounts(outsiders: [TestClient]) {
  admin = signed_in("admin")
  for i, outsider in outsiders {
    (name, since) = (Name.of("guest{i}") else never, scenarios.checkpoint())
    admin.send(Server.people.invite(name, address_of(name), :member))
    _ = outsider.post_call(Server.reset.set_password(mailed_code(name, since), "a-password"))
    admin.send(Server.people.invite("Late", address_of("late"), :member))
    _ = outsider.post_call(Server.people.withdraw(people.id_of(admin, "late")))
  }
}

test "neither a rival nor a holder can tell that an offer was made, changed, withdrawn or declined"
    with scenarios {
  set_time_limit(5m)
  two_worlds.run(play, worlds => {
    (sale, quin) = (cast.with_offer(), joined("quin"))
    pat = trustee_with_offer(sale.trustee, sale.id)
    outsiders = [copy sale.olga, pat, copy sale.ann, anonymous()]
    _ = worlds.secretly(owner: quin, outsiders: outsiders, () => {
      make_offer(quin, sale.id, terms_of(390_000))
      cast.revise_offer(quin, sale.id, terms_of(400_000))
      cast.withdraw_offer(quin, sale.id)
      make_offer(quin, sale.id, terms_of(410_000))
      sale.trustee.send(Server.offers.decline(best_offer(quin, sale.id)))
      quin.post_call(Server.offers.make(sale.id, cast.seen_wording(quin, sale.id), Proposal {
        terms: terms_of(420_000),
      }))
    })

    editing = cast.editing(sale.trustee, sale.id, it => { it.line = Line {} })
    for outsider in outsiders { _ = outsider.post_call(editing) }
    cast.choose_offer(sale.trustee, best_offer(sale.olga, sale.id))
    try_to_end(sale.round(), outsiders)
    try_accounts(outsiders)
  })
}

test "neither a rival nor a holder can tell who was told of a new wording, or has confirmed it"
    with scenarios {
  set_time_limit(5m)
  two_worlds.run(play, worlds => {
    (sale, quin) = (cast.with_offer(), joined("quin"))
    outsiders = [copy sale.olga, trustee_with_offer(sale.trustee, sale.id), copy sale.ann]
    offering = Server.offers.make(sale.id, cast.seen_wording(quin, sale.id), Proposal {
      terms: terms_of(390_000),
    })

    _ = worlds.secretly(owner: quin, outsiders: outsiders, () => quin.post_call(offering))
    cast.set_details(sale.trustee, sale.id, cast.manse(Line {}, address: "14 Chapel Lane").details)
    confirming =
      Server.offers.confirm(best_offer(sale.trustee, sale.id), cast.seen_wording(quin, sale.id))
    _ = quin.post_call(confirming)
    cast.confirm_offer(sale.olga, sale.id)
    cast.choose_offer(sale.trustee, best_offer(sale.olga, sale.id))
    try_to_end(sale.round(), outsiders)
    try_accounts(outsiders)
  })
}

test "a rival can't tell a chosen offer's terms, or the holder's answer" with scenarios {
  set_time_limit(5m)
  two_worlds.run(play, worlds => {
    (sale, quin) = (cast.with_round(), joined("quin"))
    make_offer(quin, sale.id, terms_of(340_000))
    outsiders = [trustee_with_offer(sale.trustee, sale.id), quin, anonymous()]
    (round, question, offer) = (sale.round(), sale.question(), best_offer(sale.olga, sale.id))
    _ = worlds.secretly(owner: sale.ann, outsiders: outsiders, () => {
      cast.revise_offer(sale.olga, sale.id, terms_of(390_000))
      sale.ann.post_call(Server.rounds.answer(sale.question(), :match_offer))
    })

    for outsider in outsiders {
      _ = outsider.post_call(Server.rounds.answer(question, :pass))
      _ = outsider.post_call(Server.offers.decline(offer))
    }

    try_to_end(round, outsiders)
    try_accounts(outsiders)
  })
}

test "a rival can't tell that a holder has passed ahead" with scenarios {
  set_time_limit(5m)
  two_worlds.run(play, worlds => {
    (sale, quin) = (cast.with_round(), joined("quin"))
    make_offer(quin, sale.id, terms_of(340_000))
    outsiders = [trustee_with_offer(sale.trustee, sale.id), quin, anonymous()]
    passing = Server.rounds.answer(sale.question(), :pass)
    _ = worlds.secretly(owner: sale.bo, outsiders: outsiders, () => sale.bo.post_call(passing))
    for outsider in outsiders {
      _ = outsider.post_call(passing)
      _ = outsider.post_call(Server.offers.decline(best_offer(sale.olga, sale.id)))
    }

    try_to_end(sale.round(), outsiders)
    try_accounts(outsiders)
  })
}

test "a holder can't tell whose offer was chosen, even if they're a trustee" with scenarios {
  set_time_limit(5m)
  two_worlds.run(play, worlds => {
    (admin, (ann, _), bo) = (signed_in("admin"), invited("ann", :trustee), joined("bo"))
    ((olga, olga_id), pat, id) = (invited("olga"), joined("pat"), list_manse(admin, ["ann", "bo"]))
    make_offer(olga, id, terms_of(380_000))
    make_offer(pat, id, terms_of(380_000))
    (olgas, pats, line) = (best_offer(olga, id), best_offer(pat, id), cast.seen_line(admin, id))
    _ = worlds.secretly_either(
      owner: admin,
      outsiders: [ann, bo],
      () => admin.post_call(Server.rounds.choose(olgas, line)),
      () => admin.post_call(Server.rounds.choose(pats, line)),
    )

    for holder in [copy ann, copy bo] { _ = holder.post_call(Server.offers.decline(olgas)) }
    _ = ann.post_call(Server.people.set_disabled(olga_id, true))
    try_to_end(cast.round_of(admin, id), [ann, bo])
    try_accounts([ann, bo])
  })
}

test "the chosen buyer can't tell who the holders are" with scenarios {
  set_time_limit(5m)
  two_worlds.run(play, worlds => {
    (admin, olga) = (signed_in("admin"), joined("olga"))
    _ = worlds.secretly_either(
      owner: admin,
      outsiders: [olga],
      () => admin.post_call(Server.properties.add(cast.manse(cast.line_of(["ann"], days: 1)))),
      () => admin.post_call(Server.properties.add(cast.manse(cast.line_of(["amy"], days: 1)))),
    )

    id = copy olga.send(Server.book.cards())[0].id
    make_offer(olga, id, terms_of(380_000))
    cast.choose_offer(admin, best_offer(admin, id))
    scenarios.wait(25h)
    expect cast.page_of(olga, id).record[0].text == "Holder 1 ran out of time."
    try_to_end(cast.round_of(admin, id), [olga])
    try_accounts([olga])
  })
}

test "no buyer can tell whom the holders were changed to, even if they're a trustee"
    with scenarios {
  set_time_limit(5m)
  two_worlds.run(play, worlds => {
    (admin, (_, ann_id), _) = (signed_in("admin"), invited("ann"), invited("amy"))
    (id, olga) = (list_manse(admin, []), joined("olga"))
    pat = trustee_with_offer(admin, id)
    _ = worlds.secretly_either(
      owner: admin,
      outsiders: [pat, olga],
      () => post_line(admin, id, cast.line_of(["ann", "bo"])),
      () => post_line(admin, id, cast.line_of(["amy", "cy"])),
    )

    guess = Seen.of(cast.line_of(["ann", "bo"]))
    _ = pat.post_call(Server.rounds.choose(best_offer(pat, id), guess))
    cast.choose_offer(admin, best_offer(pat, id))
    _ = pat.post_call(Server.people.set_disabled(ann_id, true))
    _ = pat.post_call(Server.people.invite("Bo", address_of("bo"), :member))
    try_to_end(cast.round_of(admin, id), [pat, olga])
    try_accounts([pat, olga])
  })
}

test "only trustees can tell which address wasn't reached, or whether taking it off began a wait"
    with scenarios {
  set_time_limit(5m)
  two_worlds.run(play, worlds => {
    (admin, _, bo, olga) = (signed_in("admin"), joined("ann"), joined("bo"), joined("olga"))
    line = cast.line_of(["ann", "bo"])
    var mistyped = copy line
    mistyped.holders[0].email = address_of("anm")
    _ = worlds.secretly_either(
      owner: admin,
      outsiders: [bo, olga],
      () => admin.post_call(Server.properties.add(cast.manse(line))),
      () => admin.post_call(Server.properties.add(cast.manse(mistyped))),
    )

    try_accounts([bo, olga])
    id = copy olga.send(Server.book.cards())[0].id
    make_offer(olga, id, terms_of(380_000))
    scenarios.set_peer("smtp", :down)
    cast.choose_offer(admin, best_offer(admin, id))
    scenarios.wait(2h, jumps: 2)
    expect cast.page_of(bo, id).card.deadline is none
      and cast.page_of(olga, id).card.deadline is none
    try_to_end(cast.round_of(admin, id), [bo, olga])
    admin.send(Server.sales.call_off(cast.round_of(admin, id), "We can't reach her."))
    name_holders(admin, id, ["bo"])
  })
}

// Has each outsider try every step, while an entry awaits confirmation.
fn try_during_entry(sale: cast.Cast, outsiders: [TestClient]) {
  try_paper(sale.turn(), sale.entry(), sale.reference(), outsiders)
  for outsider in outsiders {
    _ = outsider.post_call(Server.rounds.answer(sale.question(), :pass))
    _ = outsider.post_call(Server.offers.decline(best_offer(sale.olga, sale.id)))
  }

  try_to_end(sale.round(), outsiders)
  try_accounts(outsiders)
}

test "neither a holder nor the buyer can tell which answer is being checked, even if they're trustees"
    with scenarios {
  set_time_limit(5m)
  two_worlds.run(play, worlds => {
    (sale, una) = cast.with_two_trustees(bo_and_edith("3 Glebe Row"))
    for name in ["bo", "olga"] { sale.set_role(name, :trustee) }
    sale.choose()
    sale.answer(sale.bo, :pass)
    sale.serve(una)
    (turn, reference, outsiders) = (sale.turn(), sale.reference(), [copy sale.bo, copy sale.olga])
    _ = worlds.secretly_either(
      owner: una,
      outsiders: outsiders,
      () => una.post_call(Server.paper.enter_answer(turn, :match_offer, reference)),
      () => una.post_call(Server.paper.enter_answer(turn, :pass, reference)),
    )

    try_during_entry(sale, outsiders)
  })
}

test "only trustees can tell a postal address, or what has been entered and struck out"
    with scenarios {
  set_time_limit(5m)
  two_worlds.run(play, worlds => {
    (sale, una) = cast.with_two_trustees(cast.line_of(["Bo"]))
    sale.set_role("bo", :trustee)
    outsiders = [copy sale.bo, copy sale.olga]
    _ = worlds.secretly_either(
      owner: una,
      outsiders: outsiders,
      () => post_line(una, sale.id, bo_and_edith("3 Glebe Row")),
      () => post_line(una, sale.id, bo_and_edith("5 Mill Road")),
    )

    sale.choose()
    sale.answer(sale.bo, :pass)
    _ = worlds.secretly(owner: una, outsiders: outsiders, () => {
      sale.enter_notice(una)
      una.post_call(Server.paper.strike_out(sale.entry(), "She was away."))
    })

    sale.enter_notice(una, :posted)
    try_during_entry(sale, outsiders)
  })
}

fn bo_and_edith(address: Address) -> Line {
  var line = cast.line_of(["Bo"])
  line.holders.push(cast.on_paper("Edith", address))
  line
}

// ## The set-up for the first test

// List what a lower role may use after `except`, so that a route that's added later is refused too.
const only_for_admins = """
  /_calls/people/* except /_calls/people/list /_calls/people/invite /_calls/people/withdraw
  /_calls/people/set_disabled
  """

// This is called for each of two users, on one server. If the test can't make an export work, it
// prints a line to add here, and a release waits for that.
fn set_up_users(name: Str) -> Customer {
  (user, signed_out, admin) = (joined(name), joined("old-{name}"), signed_in("admin"))
  expect signed_out.post("/_calls/sign_out", "").status() == 204
  ((clerk, _), (leaver, leaver_id)) =
    (invited("clerk-{name}", :trustee), invited("left-{name}", :trustee))
  make_offer(user, list_at(admin, "1 {name} Road", []), terms_of(380_000))
  withdrawn_id = list_at(admin, "2 {name} Road", [])
  make_offer(user, withdrawn_id, terms_of(1))
  cast.withdraw_offer(user, withdrawn_id)
  set_up_turn(admin, name)
  name_holders(admin, list_at(admin, "3 {name} Road", []), ["first", "second"])
  _ = list_at(admin, "5 {name} Road", [])  // This one is left for the test to make an offer on.
  Customer {
    people: [user],
    staff: [copy admin, copy clerk],  // They may see every user's data.
    staff_only: [
      "/_calls/people/*", "/_calls/properties/*", "/_calls/offers/decline", "/_calls/rounds/choose",
      "/_calls/sales/*", "/_calls/paper/*",
    ],
    refused: [(signed_out, "/_calls/account/my_name"), (clerk, only_for_admins)],
    leavers: [(leaver, admin.new_call(Server.people.set_disabled(leaver_id, true)))],
  }
}

// Makes it the user's turn to answer on one property.
fn set_up_turn(admin: TestClient, name: Str) {
  id = list_at(admin, "4 {name} Road", [Name.of(name) else never])
  make_offer(joined("buyer-{name}"), id, terms_of(250_000))
  cast.choose_offer(admin, best_offer(admin, id))
}

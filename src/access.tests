import server/access_test { Customer }
import server/scenarios { TestClient, anonymous }
import server/two_worlds
import ../share/listing { Name }
import ../share/terms { Proposal }
import ./account { joined, signed_in }
import ./cast { address_of, best_offer, list_manse, make_offer, name_holders, terms_of }
import ./main { play }
import ./people { invited }
import ./offers
import ./rounds
import ./properties
import ./book

// This fails if a user can see or change what's another's, or use what's only for staff. It finds
// each export by itself. What's meant for everyone is listed as shared.
test "each route keeps users apart" with scenarios {
  set_time_limit(5m)
  access_test.run(play, set_up_users, [
    :shared("/_calls/account/join"),
    :shared("/_calls/reset/*"),
    :shared("/_calls/book/*"),  // The tests below cover what these keep from each person.
    :shared_input("POST /_calls/offers/*", "property_id"),  // Anyone may offer on any property.
  ])
}

// The test above lets a `:shared` route send anything. This one plays a scene twice, changing only
// a secret, and fails if any route then sends an outsider something different.
test "only trustees can tell what a member's email address is" with scenarios {
  set_time_limit(5m)
  two_worlds.run(play, worlds => {
    (admin, (bo, _)) = (signed_in("admin"), invited("bo"))
    _ = worlds.secretly_either(
      owner: admin,
      outsiders: [bo, anonymous()],
      () => admin.post_call(Server.people.invite("Ann", address_of("ann"), :member)),
      () => admin.post_call(Server.people.invite("Ann", address_of("amy"), :member)),
    )
  })
}

test "neither a rival nor a holder can tell that a buyer has made an offer" with scenarios {
  set_time_limit(5m)
  two_worlds.run(play, worlds => {
    (olga, pat, ann) = (joined("olga"), joined("pat"), joined("ann"))
    id = list_manse(signed_in("admin"), ["ann"])
    make_offer(pat, id, terms_of(350_000))
    _ = worlds.secretly(owner: olga, outsiders: [pat, ann, anonymous()], () => {
      olga.post_call(Server.offers.make(id, Proposal { terms: terms_of(380_000) }))
    })
  })
}

test "a rival can't tell a chosen offer's terms, or the holder's answer" with scenarios {
  set_time_limit(5m)
  two_worlds.run(play, worlds => {
    (sale, pat) = (cast.with_round(), joined("pat"))
    make_offer(pat, sale.id, terms_of(350_000))
    _ = worlds.secretly(owner: sale.ann, outsiders: [pat, anonymous()], () => {
      cast.revise_offer(sale.olga, sale.id, terms_of(390_000))
      sale.ann.post_call(Server.rounds.answer(sale.question(), :match_offer))
    })
  })
}

test "a holder can't tell whose offer was chosen" with scenarios {
  set_time_limit(5m)
  two_worlds.run(play, worlds => {
    (sale, pat) = (cast.with_offer(), joined("pat"))
    make_offer(pat, sale.id, terms_of(380_000))
    (olgas, pats) = (best_offer(sale.olga, sale.id), best_offer(pat, sale.id))
    _ = worlds.secretly_either(
      owner: sale.trustee,
      outsiders: [sale.ann, sale.bo],
      () => sale.trustee.post_call(Server.rounds.choose(olgas)),
      () => sale.trustee.post_call(Server.rounds.choose(pats)),
    )
  })
}

test "the chosen buyer can't tell who the holders are" with scenarios {
  set_time_limit(5m)
  two_worlds.run(play, worlds => {
    (admin, olga) = (signed_in("admin"), joined("olga"))
    _ = worlds.secretly_either(
      owner: admin,
      outsiders: [olga],
      () => admin.post_call(Server.properties.add(cast.manse(cast.line_of(["ann"], days: 1)))),
      () => admin.post_call(Server.properties.add(cast.manse(cast.line_of(["amy"], days: 1)))),
    )

    id = copy olga.send(Server.book.cards())[0].id
    make_offer(olga, id, terms_of(380_000))
    admin.send(Server.rounds.choose(best_offer(admin, id)))
    scenarios.wait(25h)
    expect cast.page_of(olga, id).record[0].text == "Holder 1 ran out of time."
  })
}

// ## A trustee with a stake

// Pat offers on the manse as a member, and is then made a trustee.
fn trustee_with_offer(admin: TestClient, id: Str) -> TestClient {
  (pat, pat_id) = invited("pat")
  make_offer(pat, id, terms_of(350_000))
  admin.send(Server.people.set_role(pat_id, :trustee))
  pat
}

test "a trustee who has made an offer can't tell who the holders are" with scenarios {
  set_time_limit(5m)
  two_worlds.run(play, worlds => {
    (admin, (_, ann_id), _) = (signed_in("admin"), invited("ann"), invited("amy"))
    id = list_manse(admin, [])
    pat = trustee_with_offer(admin, id)
    _ = worlds.secretly_either(
      owner: admin,
      outsiders: [pat],
      () => name_holders(admin, id, ["ann", "bo"]),
      () => name_holders(admin, id, ["amy", "cy"]),
    )

    _ = pat.post_call(Server.people.set_disabled(ann_id, true))
    _ = pat.post_call(Server.people.invite("Bo", address_of("bo"), :member))
  })
}

test "a trustee who is a holder can't tell whose offer was chosen" with scenarios {
  set_time_limit(5m)
  two_worlds.run(play, worlds => {
    (admin, (ann, _)) = (signed_in("admin"), invited("ann", :trustee))
    ((olga, olga_id), pat, id) = (invited("olga"), joined("pat"), list_manse(admin, ["ann"]))
    make_offer(olga, id, terms_of(380_000))
    make_offer(pat, id, terms_of(380_000))
    (olgas, pats) = (best_offer(olga, id), best_offer(pat, id))
    _ = worlds.secretly_either(
      owner: admin,
      outsiders: [ann],
      () => admin.post_call(Server.rounds.choose(olgas)),
      () => admin.post_call(Server.rounds.choose(pats)),
    )

    _ = ann.post_call(Server.offers.decline(olgas))
    _ = ann.post_call(Server.people.set_disabled(olga_id, true))
  })
}

// ## The set-up for the first test

// List what a lower role may use after `except`, so that a route that's added later is refused too.
const only_for_admins = """
  /_calls/people/* except /_calls/people/list /_calls/people/invite /_calls/people/withdraw
  /_calls/people/set_disabled
  """

// This is called for each of two users, on one server. If the test can't make an export work, it
// prints a line to add here, and a release waits for that.
fn set_up_users(name: Str) -> Customer {
  (user, signed_out, admin) = (joined(name), joined("old-{name}"), signed_in("admin"))
  expect signed_out.post("/_calls/sign_out", "").status() == 204
  ((clerk, _), (leaver, leaver_id)) =
    (invited("clerk-{name}", :trustee), invited("left-{name}", :trustee))
  make_offer(user, list_manse(admin, []), terms_of(380_000))
  _ = list_manse(admin, [])  // This one is left for the test to make an offer on.
  withdrawn_id = list_manse(admin, [])
  make_offer(user, withdrawn_id, terms_of(1))
  cast.withdraw_offer(user, withdrawn_id)
  set_up_turn(admin, name)
  Customer {
    people: [user],
    staff: [copy admin, copy clerk],  // They may see every user's data.
    staff_only: [
      "/_calls/people/*", "/_calls/properties/*", "/_calls/offers/decline", "/_calls/rounds/choose",
      "/_calls/sales/*",
    ],
    refused: [(signed_out, "/_calls/account/my_name"), (clerk, only_for_admins)],
    leavers: [(leaver, admin.new_call(Server.people.set_disabled(leaver_id, true)))],
  }
}

// Makes it the user's turn to answer on one property.
fn set_up_turn(admin: TestClient, name: Str) {
  id = list_manse(admin, [Name.of(name) else never])
  make_offer(joined("buyer-{name}"), id, terms_of(250_000))
  admin.send(Server.rounds.choose(best_offer(admin, id)))
}

import test_tabs { css, open_tab }
import server/scenarios { TestClient, anonymous, checkpoint }
import ./account { mailed_code, signed_in }
import ./book
import ./cast { address_of, list_manse, make_offer, terms_of, with_round, withdraw_offer }
import ./main { play }
import ./people
import ./properties
import ./reset
import ./roles { Role }

// Returns someone whom the admin has invited, and their account's id.
pub fn invited(name: Str, role: Role = :member) -> (TestClient, Text) {
  (admin, since) = (signed_in("admin"), checkpoint())
  admin.send(Server.people.invite(name, address_of(name), role))
  anonymous().send(Server.reset.set_password(mailed_code(name, since), "a-password"))
  (signed_in(name), id_of(admin, name))
}

pub fn id_of(staff: TestClient, name: Str) -> Text {
  everyone = staff.send(Server.people.list())
  copy (everyone.first_where(it => it.email == "{name}@example.com") else panic("not listed")).id
}

test "an admin invites someone as a trustee, demotes them, and disables them"
    with scenarios, test_tabs {
  play(() => {
    (office, since) = (signed_in("admin").open_tab("/account"), checkpoint())
    office.click("People")
    office.type("Their name", "ann")
    office.type("Their email", "ann@example.com")
    office.type("Their role", "trustee")
    office.click("Invite")
    anonymous().send(Server.reset.set_password(mailed_code("ann", since), "a-password"))

    ann = signed_in("ann")
    expect ann.send(Server.people.list()).size == 2
    office.click("Make ann@example.com member")
    expect ann.send(Server.people.list()) fails e and e.kind is :forbidden
    office.click("Disable ann@example.com")
    expect ann.send(Server.people.list()) fails e and e.kind is :signed_out
  })
}

// The page's own color is a red, so a `primary` badge looks like an error.
test "the role badges aren't red" with scenarios, test_tabs {
  play(() => {
    _ = (invited("ann", :trustee), invited("bo"))
    tab = signed_in("admin").open_tab("/people")
    expect tab.texts(css(".badge")) == ["admin", "trustee", "member"]
    expect tab.texts(css(".badge.hue-1")) == ["admin", "trustee"]
    expect tab.count(css(".badge.primary")) == 0
  })
}

test "a trustee can't give a role, or change their equals or an admin" with scenarios {
  play(() => {
    ((ann, _), _) = (invited("ann", :trustee), invited("bo", :trustee))
    inviting = Server.people.invite("cy", address_of("cy"), :trustee)
    expect ann.send(inviting) fails e and e.kind is :forbidden
    for person in ann.send(Server.people.list()) {
      expect ann.send(Server.people.set_disabled(person.id, true)) fails e and e.kind is :forbidden
    }
  })
}

test "an admin can disable another, even the first, but not themselves" with scenarios {
  play(() => {
    ((ann, ann_id), first) = (invited("ann", :admin), signed_in("admin"))
    ann.send(Server.people.set_disabled(id_of(ann, "admin"), true))
    expect first.send(Server.people.list()) fails e and e.kind is :signed_out
    expect ann.send(Server.people.set_disabled(ann_id, true)) fails e and e.kind is :forbidden
  })
}

test "a trustee can't lock a holder out of their turn" with scenarios {
  play(() => {
    (admin, (_, ann_id), (_, cy_id)) = (signed_in("admin"), invited("ann"), invited("cy"))
    _ = list_manse(admin, ["ann", "bo"])
    expect admin.send(Server.people.set_disabled(ann_id, true)) fails e
      and e.message.starts_with("ann@example.com holds first refusal on The Old Manse.")
    expect admin.send(Server.people.invite("Bo", address_of("bo"), :member)) fails e
      and e.message.starts_with("bo@example.com holds first refusal")

    admin.send(Server.people.set_disabled(cy_id, true))
    expect list_manse(admin, ["cy"]) fails e and e.message.contains("is disabled")
    admin.send(Server.people.invite("Di", address_of("di"), :member))
    expect list_manse(admin, ["di"]) fails e and e.message.contains("has an invitation")
  })
}

test "a holder can't be locked out while the property is off the market, but can once it's sold"
    with scenarios {
  play(() => {
    sale = cast.with_offer()
    _ = cast.list_at(sale.trustee, "1 Mill Road", ["cy"])
    disabling = Server.people.set_disabled(id_of(sale.trustee, "bo"), true)
    inviting = Server.people.invite("Cy", address_of("cy"), :member)
    for card in sale.trustee.send(Server.book.cards()) {
      sale.trustee.send(Server.properties.set_on_market(card.id, false))
    }

    expect sale.trustee.send(disabling) fails e and e.message.contains("holds first refusal")
    expect sale.trustee.send(inviting) fails e and e.message.contains("holds first refusal")

    sale.trustee.send(Server.properties.set_on_market(sale.id, true))
    sale.choose()
    sale.answer(sale.ann, :match_offer)
    expect sale.trustee.send(disabling) fails e and e.message.contains("holds first refusal")
    sale.finalize()
    sale.trustee.send(disabling)
  })
}

test "an edit can't name a holder who is disabled or only invited" with scenarios {
  play(() => {
    (admin, (_, cy_id)) = (signed_in("admin"), invited("cy"))
    id = list_manse(admin, ["ann"])
    admin.send(Server.people.set_disabled(cy_id, true))
    admin.send(Server.people.invite("Di", address_of("di"), :member))
    expect cast.name_holders(admin, id, ["ann", "cy"]) fails e
      and e.message.contains("cy@example.com is disabled")
    expect cast.name_holders(admin, id, ["ann", "di"]) fails e
      and e.message.contains("di@example.com has an invitation")
    admin.send(Server.people.set_disabled(cy_id, false))
    admin.send(Server.people.withdraw(id_of(admin, "di")))
    cast.name_holders(admin, id, ["cy", "di"])
  })
}

test "a trustee with a stake can't disable or invite anyone, until the property is sold"
    with scenarios {
  play(() => {
    (sale, (pat, pat_id)) = (with_round(), invited("pat"))
    make_offer(pat, sale.id, terms_of(350_000))
    withdraw_offer(pat, sale.id)
    (ann_id, olga_id) = (id_of(sale.trustee, "ann"), id_of(sale.trustee, "olga"))
    (staked, staked_id) = if each(true, false) {
      (pat, pat_id)
    } else {
      (copy sale.bo, id_of(sale.trustee, "bo"))
    }

    sale.trustee.send(Server.people.set_role(staked_id, each(:trustee, :admin)))
    refusal = "You have a stake in The Old Manse, so another trustee has to do that."
    for id in [ann_id, copy olga_id] {
      expect staked.send(Server.people.set_disabled(id, true)) fails e and e.message == refusal
    }

    inviting = Server.people.invite("Cy", address_of("cy"), :member)
    expect staked.send(inviting) fails e and e.message == refusal

    sale.answer(sale.ann, :match_offer)
    sale.finalize()
    staked.send(inviting)
    staked.send(Server.people.set_disabled(olga_id, true))
  })
}

test "an admin with an offer can't read a rival's by making a second account a trustee"
    with scenarios {
  play(() => {
    (sale, (pat, pat_id), (second, second_id)) = (with_round(), invited("pat"), invited("pat2"))
    make_offer(pat, sale.id, terms_of(1))
    sale.trustee.send(Server.people.set_role(pat_id, :admin))
    refusal = pat.post_call(Server.people.set_role(second_id, :trustee))
    expect cast.page_of(second, sale.id).offers.is_empty()
    expect refusal.contains("You have a stake in The Old Manse, so another admin has to do that.")
  })
}

test "an admin with a stake can't change a role or bring a trustee back" with scenarios {
  play(() => {
    (sale, (_, tom_id), (_, gone_id)) =
      (with_round(), invited("tom", :trustee), invited("gone", :trustee))
    sale.trustee.send(Server.people.set_disabled(gone_id, true))
    sale.trustee.send(Server.people.set_role(id_of(sale.trustee, "bo"), :admin))

    changing = Server.people.set_role(tom_id, each(:member, :trustee, :admin))
    enabling = Server.people.set_disabled(gone_id, false)
    for call in [copy changing, copy enabling] {
      expect sale.bo.send(call) fails e and e.message.starts_with("You have a stake")
    }

    sale.answer(sale.ann, :match_offer)
    sale.finalize()
    sale.bo.send(changing)
    sale.bo.send(enabling)
  })
}

test "an admin with an offer can't stall the sale by demoting its trustees" with scenarios {
  play(() => {
    (sale, (pat, pat_id), (tom, tom_id)) = (with_round(), invited("pat"), invited("tom", :trustee))
    make_offer(pat, sale.id, terms_of(350_000))
    sale.trustee.send(Server.people.set_role(pat_id, :admin))
    demoting = Server.people.set_role(tom_id, :member)
    expect pat.send(demoting) fails e and e.message.starts_with("You have a stake")
    expect tom.send(Server.account.is_trustee())

    sale.answer(sale.ann, :match_offer)
    sale.finalize()
    pat.send(demoting)
    expect not tom.send(Server.account.is_trustee())
  })
}

test "a trustee with a stake can still delete an invitation" with scenarios {
  play(() => {
    sale = cast.with_offer()
    sale.set_role("bo", :trustee)
    sale.trustee.send(Server.people.invite("Ivy", address_of("ivy"), :member))
    expect sale.bo.send(Server.people.invite("Jo", address_of("jo"), :member)) fails e
      and e.message.starts_with("You have a stake")
    sale.bo.send(Server.people.withdraw(id_of(sale.bo, "ivy")))
    expect sale.trustee.send(Server.people.list()).map(it => copy it.name).sorted()
      == ["Admin", "Ann", "Bo", "Olga"]
  })
}

test "a disabled buyer's offer can still be chosen and finalized" with scenarios {
  play(() => {
    sale = cast.with_offer()
    sale.trustee.send(Server.people.set_disabled(id_of(sale.trustee, "olga"), true))
    sale.choose()
    for holder in [copy sale.ann, copy sale.bo] { sale.answer(holder, :pass) }
    sale.finalize()
    expect cast.page_of(sale.trustee, sale.id).record[0].text
      .ends_with("sale to Olga (olga@example.com) for $380,000, closing June 30, 2027.")
  })
}

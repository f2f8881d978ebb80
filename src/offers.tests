import test_tabs { css }
import server/scenarios { TestClient, wait }
import ./account { joined, signed_in }
import ./cast {
  best_offer, list_manse, make_offer, page_of, revise_offer, terms_of, withdraw_offer,
}
import ./main { play }
import ./people { invited }
import ./sales

with scenarios

test "a buyer has one open offer, and can make another after withdrawing it" {
  play(() => {
    (olga, id) = (joined("olga"), list_manse(signed_in("admin"), ["ann"]))
    make_offer(olga, id, terms_of(380_000))
    expect make_offer(olga, id, terms_of(1)) fails e and e.message.starts_with("You already have")
    withdraw_offer(olga, id)
    expect revise_offer(olga, id, terms_of(1)) fails e
      and e.message == "This offer has been withdrawn."
    make_offer(olga, id, terms_of(390_000))
    expect page_of(olga, id).offers.map(it => it.ref.terms) == [terms_of(390_000)]
  })
}

test "neither a holder nor a trustee can make an outside offer" {
  play(() => {
    admin = signed_in("admin")
    id = list_manse(admin, ["ann"])
    for insider in [joined("ann"), admin] {
      expect make_offer(insider, id, terms_of(1)) fails e and e.kind is :forbidden
    }
  })
}

test "an offer can't close in the past, or before every holder has had a turn" {
  play(() => {
    (olga, id) = (joined("olga"), list_manse(signed_in("admin"), ["ann", "bo"]))
    too_soon = terms_of(380_000, each("2026-12-25", "2027-03-15"))
    expect make_offer(olga, id, too_soon) fails e and e.message.contains("March 16, 2027 or later")
    make_offer(olga, id, terms_of(380_000, "2027-03-16"))
    expect revise_offer(olga, id, too_soon) fails e and e.kind is :invalid
  })
}

test "a trustee can't decline an offer that has been raised since they saw it" {
  play(() => {
    (admin, olga) = (signed_in("admin"), joined("olga"))
    id = list_manse(admin, [])
    make_offer(olga, id, terms_of(300_000))
    seen = best_offer(admin, id)
    revise_offer(olga, id, terms_of(400_000))
    expect admin.send(Server.offers.decline(seen)) fails e and e.message.contains("has changed")
    expect olga.send(Server.offers.decline(best_offer(olga, id))) fails e and e.kind is :forbidden
    admin.send(Server.offers.decline(best_offer(admin, id)))
    expect revise_offer(olga, id, terms_of(1)) fails e and e.message.contains("declined")
  })
}

test "a buyer who becomes a trustee can't see or decline a rival's offer" {
  play(() => {
    (admin, (olga, olga_id)) = (signed_in("admin"), invited("olga"))
    id = list_manse(admin, [])
    make_offer(olga, id, terms_of(300_000))
    make_offer(joined("pat"), id, terms_of(400_000))
    admin.send(Server.people.set_role(olga_id, :trustee))
    expect page_of(olga, id).offers.map(it => copy it.buyer) == ["olga"]
    expect olga.send(Server.offers.decline(best_offer(admin, id))) fails e
      and e.message.starts_with("You have a stake")
  })
}

test "a buyer who becomes a trustee stays an outsider at every stage, even after withdrawing" {
  play(() => {
    (sale, (pat, pat_id)) = (cast.with_offer(), invited("pat"))
    make_offer(pat, sale.id, terms_of(350_000))
    sale.trustee.send(Server.people.set_role(pat_id, each(:trustee, :admin)))
    if each(false, true) { withdraw_offer(pat, sale.id) }
    choosing =
      Server.rounds.choose(best_offer(sale.olga, sale.id), cast.seen_line(sale.trustee, sale.id))
    expect pat.send(choosing) fails e and e.message.starts_with("You have a stake")
    sale.trustee.send(choosing)
    for holder in [copy sale.ann, copy sale.bo] {
      expect_outsider(pat, sale.id)
      sale.answer(holder, :pass)
    }

    expect pat.send(Server.sales.call_off(sale.round(), "I'd pay more.")) fails e
      and e.message.starts_with("You have a stake")
    expect pat.send(Server.sales.finalize(sale.round())) fails e
      and e.message.starts_with("You have a stake")
    sale.finalize()
    expect_outsider(pat, sale.id)
  })
}

fn expect_outsider(pat: TestClient, id: Str) {
  page = page_of(pat, id)
  expect page.card.part is :outsider and page.progress is none
  expect page.offers.map(it => copy it.buyer) == ["pat"]
  expect page.holders.map(it => copy it.name) == ["Holder 1", "Holder 2"]
}

test "a buyer who is then named as a holder can't outbid the terms that they're shown" {
  play(() => {
    (sale, pat) = (cast.with_offer(), joined("pat"))
    make_offer(pat, sale.id, terms_of(300_000))
    cast.name_holders(sale.trustee, sale.id, ["Ann", "Bo", "pat"])
    sale.choose()
    sale.answer(sale.ann, :match_offer)
    expect page_of(pat, sale.id).progress?.question.terms == terms_of(380_000)
    expect revise_offer(pat, sale.id, terms_of(380_001)) fails e and e.kind is :forbidden
  })
}

test "a late withdrawal doesn't take back a newer offer, and nobody withdraws another's" {
  play(() => {
    (olga, pat, id) = (joined("olga"), joined("pat"), list_manse(signed_in("admin"), []))
    make_offer(olga, id, terms_of(300_000))
    make_offer(pat, id, terms_of(300_000))
    withdrawing = Server.offers.withdraw(best_offer(olga, id))
    expect pat.send(withdrawing) fails e and e.code == "changed_elsewhere"
    revise_offer(olga, id, terms_of(400_000))
    expect olga.send(withdrawing) fails e and e.code == "changed_elsewhere"
  })
}

test "a buyer can set new terms ten times in a day, and can always withdraw" {
  play(() => {
    (olga, id) = (joined("olga"), list_manse(signed_in("admin"), []))
    make_offer(olga, id, terms_of(1))
    for price in 2..=10 { revise_offer(olga, id, terms_of(price)) }
    expect revise_offer(olga, id, terms_of(11)) fails e and e.message.contains("10 times in a day")
    withdraw_offer(olga, id)
    expect make_offer(olga, id, terms_of(11)) fails e and e.message.contains("10 times in a day")
    wait(25h)
    make_offer(olga, id, terms_of(11))
  })
}

// ## Through the page

test "a buyer makes an offer, corrects it and withdraws it" with test_tabs {
  play(() => {
    tab = joined("olga").open_tab("/properties/{list_manse(signed_in("admin"), ["ann", "bo"])}")
    expect tab.has_text(css(".closing-hint"), "today is March 16, 2027.")
    tab.type("Price in dollars", "380,00")
    tab.type("Closing date", "2027-03-10")
    tab.click("Send offer")
    expect tab.has_text(css("form"), "whole dollars")
    tab.type("Price in dollars", "380,000")
    tab.click("Send offer")
    expect tab.has_text(css("form"), "has to be March 16, 2027 or later")
    tab.type("Closing date", "2027-06-30")
    tab.click("Send offer")
    expect tab.texts(css(".own-offer dd")) == ["$380,000", "June 30, 2027"]

    tab.click("Change offer")
    tab.type("Price in dollars", "385000")
    tab.click("Save offer")
    expect tab.texts(css(".own-offer dd")) == ["$385,000", "June 30, 2027"]
    tab.click("Withdraw offer")
    tab.click("Withdraw")
    expect tab.is_visible("Your offer of $385,000 was withdrawn. You can make another.")
  })
}

test "the trustees' table has the highest open offer first" with test_tabs {
  play(() => {
    admin = signed_in("admin")
    id = list_manse(admin, ["ann"])
    tab = admin.open_tab("/properties/{id}")
    expect tab.is_visible("No offers have come in yet.")
    make_offer(joined("olga"), id, terms_of(95_000, "2027-05-01"))
    make_offer(joined("pat"), id, terms_of(410_000))
    make_offer(joined("quin"), id, terms_of(380_000))
    wait(5s)
    tab.click("Decline pat's offer")
    tab.click(css("dialog button", text: "Decline"))
    expect tab.texts(css(".offers td strong"))
      == ["quin", "$380,000", "olga", "$95,000", "pat", "$410,000"]
    expect tab.is_visible("May 1, 2027") and tab.texts(css(".offers .badge")) == ["Declined"]
    tab.click(css("th button", text: "Price"))
    expect tab.texts(css(".offers .who strong")) == ["olga", "quin", "pat"]
  })
}

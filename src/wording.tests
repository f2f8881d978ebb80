// An offer is only chosen for the property as it was described to its buyer.
import calls { Edit }
import tasks
import test_tabs { css }
import server/scenarios { TestClient, wait }
import ../share/listing { Details, Line, Paragraph }
import ../share/terms { Proposal }
import ./account { joined, signed_in }
import ./cast {
  best_offer, choose_offer, confirm_offer, edit_listing, make_offer, manse, page_of, record_of,
  revise_offer, seen_wording, set_details, terms_of, withdraw_offer,
}
import ./main { play }
import ./mailings { from_now, inbox }
import ./offers
import ./properties
import ./sales

with scenarios

const four_acres: Paragraph = "It comes with four acres."
const no_field: Paragraph = "The field isn't included."

// The manse has no holders, and comes with four acres. Olga has offered $380,000 and Pia $350,000.
data Sale { id: Text, tom: TestClient, olga: TestClient, pia: TestClient }

fn with_offers() -> Sale {
  (tom, olga, pia) = (signed_in("admin"), joined("Olga"), joined("Pia"))
  var listing = manse(Line {})
  listing.details.description = four_acres
  id = tom.send(Server.properties.add(listing))
  make_offer(olga, id, terms_of(380_000))
  make_offer(pia, id, terms_of(350_000))
  Sale { id, tom, olga, pia }
}

fn Sale.describe(self, description: Paragraph) {
  edit_listing(@tom, @id, it => { it.details.description = description })
}

fn Sale.choose(self, buyer: TestClient) { choose_offer(@tom, best_offer(buyer, @id)) }

const awaits = "The listing has changed, so this offer can't be chosen until its buyer confirms it."

test "an offer isn't chosen for less than its buyer offered for" {
  play(() => {
    sale = with_offers()
    sale.describe(no_field)
    expect sale.choose(each(sale.olga, sale.pia)) fails e and e.message == awaits
  })
}

test "each buyer with an open offer is mailed about a change, and reads both wordings" {
  play(() => {
    (sale, quinn) = (with_offers(), joined("Quinn"))
    make_offer(quinn, sale.id, terms_of(300_000))
    withdraw_offer(quinn, sale.id)
    (since, quinns) = (from_now(), record_of(quinn, sale.id))
    sale.describe(no_field)
    change = "changed the description from “{four_acres}” to “{no_field}”."
    for (name, buyer) in [("olga", copy sale.olga), ("pia", copy sale.pia)] {
      expect inbox(since, name) == ["The listing has changed"]
      expect record_of(buyer, sale.id).last() == "The trustees {change}"
    }

    sent = since.outgoing_calls("MAIL")
    expect sent.size == 2 and sent.all(it => not it.body.contains("$"))
    expect record_of(quinn, sale.id) == quinns
    expect record_of(sale.tom, sale.id).count(it => it.ends_with(change)) == 1
  })
}

test "a later buyer isn't shown an earlier change, and one who withdraws keeps theirs" {
  play(() => {
    (sale, quinn) = (with_offers(), joined("Quinn"))
    sale.describe(no_field)
    make_offer(quinn, sale.id, terms_of(300_000))
    withdraw_offer(sale.olga, sale.id)
    expect record_of(quinn, sale.id) == ["Quinn offered $300,000, closing June 30, 2027."]
    expect record_of(sale.olga, sale.id)[1].contains(no_field)
  })
}

// The buyers whose offers the trustees are told that they can't choose yet.
fn Sale.awaited(self) -> List<Text> {
  page_of(@tom, @id).offers.filter(it => it.awaits_buyer).map(it => copy it.buyer).sorted()
}

test "each of the name, kind, address and description needs confirming, and a new message doesn't do that" {
  play(() => {
    sale = cast.with_offer()
    set_details(sale.trustee, sale.id, cast.each_other_property())
    revise_offer(sale.olga, sale.id, terms_of(380_000), message: "Is it still for sale?")
    expect sale.choose() fails e and e.message == awaits
    confirm_offer(sale.olga, sale.id)
    sale.choose()
  })
}

test "only its buyer confirms an offer, which keeps its terms and is recorded once" {
  play(() => {
    sale = with_offers()
    sale.describe(no_field)
    (since, pias) = (from_now(), record_of(sale.pia, sale.id))
    confirming =
      Server.offers.confirm(best_offer(sale.olga, sale.id), seen_wording(sale.olga, sale.id))
    expect sale.tom.send(confirming) fails e and e.kind is :not_found
    expect sale.pia.send(confirming) fails e and e.code == "changed_elsewhere"
    expect sale.awaited() == ["Olga", "Pia"]

    for _ in 0..2 { sale.olga.send(confirming) }
    confirmed =
      "confirmed their offer of $380,000, closing June 30, 2027, for the listing as it then read."
    expect record_of(sale.olga, sale.id).filter(it => it.contains("confirmed"))
      == ["Olga {confirmed}"]
    expect record_of(sale.tom, sale.id).last() == "Olga (olga@example.com) {confirmed}"
    expect record_of(sale.pia, sale.id) == pias and inbox(since, "admin").is_empty()

    expect sale.choose(sale.pia) fails e and e.message == awaits
    sale.choose(sale.olga)
    sale.tom.send(Server.sales.finalize(cast.round_of(sale.tom, sale.id)))
    expect record_of(sale.olga, sale.id).last()
      == "The trustees finalized the sale to Olga for $380,000, closing June 30, 2027."
  })
}

test "a new asking price needs nothing, and an offer can be chosen whenever its wording is back" {
  play(() => {
    sale = with_offers()
    since = from_now()
    edit_listing(sale.tom, sale.id, it => { it.details.asking_price = cast.dollars(390_000) })
    wait(1m)
    expect since.outgoing_calls("MAIL").is_empty() and sale.awaited().is_empty()

    sale.describe(no_field)
    revise_offer(sale.pia, sale.id, terms_of(340_000))
    is_changed_back = each(false, true)
    if is_changed_back { sale.describe(four_acres) }
    (agreed, other) = if is_changed_back { (sale.olga, sale.pia) } else { (sale.pia, sale.olga) }
    expect sale.awaited() == if is_changed_back { ["Pia"] } else { ["Olga"] }
    expect sale.choose(other) fails e and e.message == awaits
    sale.choose(agreed)
  })
}

test "a confirmation, new terms or a first offer from a page with an earlier wording is refused" {
  play(() => {
    (sale, quinn) = (with_offers(), joined("Quinn"))
    sale.describe("It comes with one acre.")
    (stale, offer) = (seen_wording(sale.olga, sale.id), best_offer(sale.olga, sale.id))
    sale.describe(no_field)
    (before, proposal) = (page_of(sale.tom, sale.id), Proposal { terms: terms_of(390_000) })
    change = Edit.of(Proposal { terms: offer.value.terms }, proposal)
    for reply in [
      sale.olga.post_call(Server.offers.confirm(offer, stale)),
      sale.olga.post_call(Server.offers.revise(sale.id, stale, change)),
      quinn.post_call(Server.offers.make(sale.id, stale, proposal)),
    ] {
      expect reply.status() == 400 and reply.contains("The listing has changed since you looked.")
    }

    expect page_of(sale.tom, sale.id) == before
  })
}

test "when a confirmation races another change, the offer isn't taken to be for that one" {
  play(() => {
    sale = with_offers()
    sale.describe("It comes with one acre.")
    confirming =
      Server.offers.confirm(best_offer(sale.olga, sale.id), seen_wording(sale.olga, sale.id))
    editing = cast.editing(sale.tom, sale.id, it => { it.details.description = no_field })
    simulate(only: [], () => {
      _ = tasks.map_index(2, i => if i == 0 {
        sale.olga.post_call(confirming)
      } else {
        sale.tom.post_call(editing)
      })
    })

    expect sale.choose(sale.olga) fails e and e.message == awaits
  })
}

test "a buyer who is now a holder can confirm, and nobody can while it's off the market" {
  play(() => {
    sale = with_offers()
    cast.name_holders(sale.tom, sale.id, ["Olga"])
    sale.tom.send(Server.properties.set_on_market(sale.id, false))
    sale.describe(no_field)
    expect confirm_offer(sale.olga, sale.id) fails e and e.message.contains("off the market")
    sale.tom.send(Server.properties.set_on_market(sale.id, true))
    confirm_offer(sale.olga, sale.id)
    expect sale.awaited() == ["Pia"]
  })
}

test "confirming isn't one of the day's ten sets of terms, and isn't refused after them" {
  play(() => {
    sale = cast.with_offer()
    for price in 381_000..=388_000 by 1_000 { revise_offer(sale.olga, sale.id, terms_of(price)) }
    edit_listing(sale.trustee, sale.id, it => { it.details.description = four_acres })
    confirm_offer(sale.olga, sale.id)
    revise_offer(sale.olga, sale.id, terms_of(390_000))

    edit_listing(sale.trustee, sale.id, it => { it.details.description = no_field })
    expect revise_offer(sale.olga, sale.id, terms_of(391_000)) fails e
      and e.message.contains("10 times in a day")
    confirm_offer(sale.olga, sale.id)
    sale.choose()
    expect sale.progress().question.terms == terms_of(390_000)
  })
}

// ## Through the page

test "off the market, a buyer's page says when she can confirm, and it follows the property back"
    with test_tabs {
  play(() => {
    sale = cast.with_offer()
    since = from_now()
    sale.trustee.send(Server.properties.set_on_market(sale.id, false))
    edit_listing(sale.trustee, sale.id, it => { it.details.description = no_field })
    tab = sale.olga.open_tab("/properties/{sale.id}")
    expect tab.has_text(
      css(".own-offer"),
      "You can do that once the property is back on the market",
    )
    expect tab.texts(css(".own-offer button")) == ["Withdraw offer"]

    sale.trustee.send(Server.properties.set_on_market(sale.id, true))
    wait(5s)
    expect tab.texts(css(".own-offer button"))
      == ["Confirm offer", "Change offer", "Withdraw offer"]
    expect inbox(since, "olga") == ["The listing has changed"]
  })
}

test "the trustees' table says which offers await their buyers, who confirm with one button"
    with test_tabs {
  play(() => {
    sale = with_offers()
    address: Href = "/properties/{sale.id}"
    (tom, olga) = (sale.tom.open_tab(address), sale.olga.open_tab(address))
    expect not olga.is_visible("Confirm offer")
    sale.describe(no_field)
    wait(5s)
    expect tom.texts(css(".offers .badge")) == ["Awaits its buyer", "Awaits its buyer"]
    expect tom.texts(css(".offers td button")) == ["Decline", "Decline"]
    expect olga.has_text(css(".own-offer"), "can't choose your offer until you confirm")

    olga.click("Confirm offer")
    wait(5s)
    expect not olga.is_visible("Confirm offer")
    expect olga.texts(css(".own-offer dd")) == ["$380,000", "June 30, 2027"]
    expect tom.is_visible("Choose Olga's offer") and not tom.is_visible("Choose Pia's offer")
  })
}

test "a buyer's press is stopped once if the wording has changed under it" with test_tabs {
  play(() => {
    sale = with_offers()
    sale.describe("It comes with one acre.")
    button: Str = each("Confirm offer", "Save offer", "Send offer")
    buyer = if button == "Send offer" { joined("Quinn") } else { copy sale.olga }
    tab = buyer.open_tab("/properties/{sale.id}")
    if button == "Save offer" { tab.click("Change offer") }
    if button != "Confirm offer" {
      tab.type("Price in dollars", "390,000")
      tab.type("Closing date", "2027-06-30")
    }

    sale.describe(no_field)
    wait(5s)
    before = page_of(sale.tom, sale.id)
    tab.click(button)
    expect page_of(sale.tom, sale.id) == before
    wait(5s)
    tab.click(button)
    sale.choose(buyer)
  })
}

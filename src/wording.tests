// An offer is only chosen for the property as it was described to its buyer.
import server/scenarios { TestClient }
import ../share/listing { Details, Line, Paragraph }
import ./account { joined, signed_in }
import ./cast {
  best_offer, choose_offer, make_offer, manse, page_of, set_details, terms_of, withdraw_offer,
}
import ./main { play }
import ./notices { from_now, inbox }
import ./properties

with scenarios

const four_acres: Paragraph = "It comes with four acres."
const no_field: Paragraph = "The field isn't included."

// The manse has no holders, and comes with four acres. Olga has offered $380,000 and Pia $350,000.
data Sale { id: Text, tom: TestClient, olga: TestClient, pia: TestClient }

fn with_offers() -> Sale {
  (tom, olga, pia) = (signed_in("admin"), joined("Olga"), joined("Pia"))
  var listing = manse(Line {})
  listing.details.description = four_acres
  id = tom.send(Server.properties.add(listing))
  make_offer(olga, id, terms_of(380_000))
  make_offer(pia, id, terms_of(350_000))
  Sale { id, tom, olga, pia }
}

fn Sale.details(self) -> Details { page_of(@tom, @id).card.details }

fn Sale.describe(self, description: Paragraph) {
  set_details(@tom, @id, Details { ..@details(), description })
}

fn Sale.choose(self, buyer: TestClient) { choose_offer(@tom, best_offer(buyer, @id)) }

fn Sale.record_of(self, person: TestClient) -> List<Text> {
  page_of(person, @id).record.map(it => copy it.text)
}

const awaits = "The listing has changed, so this offer can't be chosen until its buyer confirms it."

test "an offer isn't chosen for less than its buyer offered for" {
  play(() => {
    sale = with_offers()
    sale.describe(no_field)
    expect sale.choose(each(sale.olga, sale.pia)) fails e and e.message == awaits
  })
}

test "each buyer with an open offer is mailed about a change, and reads both wordings" {
  play(() => {
    (sale, quinn) = (with_offers(), joined("Quinn"))
    make_offer(quinn, sale.id, terms_of(300_000))
    withdraw_offer(quinn, sale.id)
    (since, quinns) = (from_now(), sale.record_of(quinn))
    sale.describe(no_field)
    change = "changed the description from “{four_acres}” to “{no_field}”."
    for (name, buyer) in [("olga", copy sale.olga), ("pia", copy sale.pia)] {
      expect inbox(since, name) == ["The listing has changed"]
      expect sale.record_of(buyer)[0] == "The trustees {change}"
    }

    sent = since.outgoing_calls("MAIL")
    expect sent.size == 2 and sent.all(it => not it.body.contains("$"))
    expect sale.record_of(quinn) == quinns
    expect sale.record_of(sale.tom).count(it => it.ends_with(change)) == 1
  })
}

import calls { Edit }
import test_tabs { css }
import server/scenarios { TestClient, wait }
import ../share/listing { Details }
import ./account { joined }
import ./cast {
  Cast, edit_listing, line_of, make_offer, revise_offer, set_line, terms_of, with_round,
  withdraw_offer,
}
import ./main { play }
import ./offers
import ./properties

with scenarios, test_tabs

// Returns the record as their page shows it, but oldest first.
fn Cast.read_by(self, person: TestClient) -> List<Text> {
  person.open_tab("/properties/{@id}").texts(css(".record li p")).reversed()
}

test "each person reads their own part of the record" {
  play(() => {
    (sale, pat) = (with_round(), joined("Pat"))
    make_offer(pat, sale.id, terms_of(350_000))
    sale.answer(sale.ann, :pass)
    revise_offer(sale.olga, sale.id, terms_of(370_000))
    wait(24h * 7 + 1m)
    sale.answer(sale.bo, :match_offer)
    sale.finalize()

    expect sale.read_by(sale.trustee) == [
      "Admin (admin@example.com) listed the property. First refusal goes to Ann (ann@example.com), then Bo (bo@example.com), with 7 days each.",
      "Olga (olga@example.com) offered $380,000, closing June 30, 2027.",
      "Admin (admin@example.com) chose the offer from Olga (olga@example.com): $380,000, closing June 30, 2027.",
      "Pat (pat@example.com) offered $350,000, closing June 30, 2027.",
      "Ann passed.",
      "Olga (olga@example.com) changed their offer to $370,000, closing June 30, 2027.",
      "The terms changed to $370,000, closing June 30, 2027, so the turns restarted.",
      "Ann ran out of time.",
      "Bo matched the offer.",
      "Admin (admin@example.com) finalized the sale to Bo for $370,000, closing June 30, 2027.",
    ]

    for_holder = sale.read_by(sale.ann)
    expect for_holder.size == 7 and for_holder[2] == "Ann passed."
    expect for_holder[0].ends_with("First refusal goes to Ann, then Bo, with 7 days each.")
    expect for_holder[1].starts_with("The trustees chose the offer from an outside buyer: $380,000")
    for_buyer = sale.read_by(sale.olga)
    expect for_buyer.size == 8 and for_buyer[2] == "Holder 1 passed."
    expect for_buyer[7].starts_with("The trustees finalized the sale to Holder 2 for $370,000")
    expect sale.read_by(pat) == ["Pat offered $350,000, closing June 30, 2027."]
  })
}

test "a holder can read why a round ended" {
  play(() => {
    sale = with_round()
    sale.call_off("The survey was wrong.")
    sale.choose()
    withdraw_offer(sale.olga, sale.id)
    record = sale.read_by(sale.bo)
    expect record[2] == "The trustees called off the round: “The survey was wrong.”"
    expect record[4] == "The chosen offer was withdrawn, which ended its round."
  })
}

test "the trustees' record says who ended an offer, and who changed the promise" {
  play(() => {
    sale = cast.with_offer()
    withdraw_offer(sale.olga, sale.id)
    make_offer(sale.olga, sale.id, terms_of(1))
    sale.trustee.send(Server.offers.decline(cast.best_offer(sale.trustee, sale.id)))
    set_line(sale.trustee, sale.id, line_of(["Bo"], days: 30))
    sale.trustee.send(Server.properties.set_on_market(sale.id, false))
    expect sale.read_by(sale.trustee)[2..] == [
      "Olga (olga@example.com) withdrew their offer.",
      "Olga (olga@example.com) offered $1, closing June 30, 2027.",
      "Admin (admin@example.com) declined the offer from Olga (olga@example.com).",
      "Admin (admin@example.com) changed the promise. First refusal goes to Bo (bo@example.com), with 30 days each.",
      "Admin (admin@example.com) took the property off the market.",
    ]
  })
}

test "the trustees' record shows that a holder's place was given to another address" {
  play(() => {
    sale = cast.with_offer()
    edit_listing(sale.trustee, sale.id, it => { it.line.holders[0].email = cast.address_of("mal") })
    wait(24h * 14)
    sale.choose()
    sale.answer(joined("mal"), :pass)
    record = sale.read_by(sale.trustee)
    expect record[4] == "Ann passed."
    expect record[0].contains("Ann (ann@example.com)")
    expect record[2].contains("Ann (mal@example.com)")
  })
}

test "trustees and holders read the old and new wording of a listing, and so does an open buyer" {
  play(() => {
    sale = with_round()
    for holder in [copy sale.ann, copy sale.bo] { sale.answer(holder, :pass) }
    sale.call_off()
    for_buyer = sale.read_by(sale.olga)
    edit_listing(sale.trustee, sale.id, it => { it.details.name = "The Old Manse and its field" })
    expect sale.read_by(sale.ann).last()
      == "The trustees changed the name from “The Old Manse” to “The Old Manse and its field”."

    edit_listing(sale.trustee, sale.id, it => {
      it.details = Details {
        ..it.details,
        kind: :plot,
        address: "Mill Road",
        description: "Four acres",
      }
    })

    expect sale.read_by(sale.trustee).last()
      == "Admin (admin@example.com) changed the kind from “Building” to “Plot of land”, and the address from “12 Chapel Lane” to “Mill Road”, and the description from “” to “Four acres”."
    expect sale.read_by(sale.olga) == for_buyer + sale.read_by(sale.ann).reversed()[..2].reversed()
    cast.confirm_offer(sale.olga, sale.id)
    sale.choose()
    expect sale.standing() == "Ann until 2027-03-08"
  })
}

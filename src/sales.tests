import calls { Edit, Seen }
import tasks
import time
import server/scenarios { kill, start, wait }
import ../share/listing { Name }
import ../share/terms { Proposal }
import ./account { joined, signed_in }
import ./cast {
  Cast, make_offer, page_of, revise_offer, terms_of, with_offer, with_round, withdraw_offer,
}
import ./main { play, play_in }
import ./offers
import ./properties

with scenarios

fn all_passed() -> Cast {
  sale = with_round()
  sale.answer(sale.ann, :pass)
  sale.answer(sale.bo, :pass)
  sale
}

test "an outside offer is finalized only once every holder has passed or run out of time" {
  play(() => {
    sale = with_round()
    expect sale.finalize() fails e and e.message.contains("until every holder has passed")
    sale.answer(sale.ann, :pass)
    wait(24h * 7 - 1m)
    expect sale.finalize() fails e and e.message.contains("until every holder has passed")
    pretended = Seen.of(RoundRef { ..sale.round().value, stage: :cleared })
    expect sale.trustee.send(Server.sales.finalize(pretended)) fails e and e.kind is :invalid

    wait(2m)
    expect sale.olga.send(Server.sales.finalize(sale.round())) fails e and e.kind is :forbidden
    sale.finalize()
    kill()
    start([])
    expect page_of(sale.olga, sale.id).card.phase is :sold
  })
}

test "passes on the old terms don't let the new ones be finalized" {
  play(() => {
    sale = all_passed()
    stale = Server.sales.finalize(sale.round())
    revise_offer(sale.olga, sale.id, terms_of(300_000))
    expect sale.trustee.send(stale) fails e and e.message.contains("have changed since you looked")
    expect sale.finalize() fails e and e.message.contains("until every holder has passed")
  })
}

test "when finalizing races a lower price, the lower price is never sold" {
  play(() => {
    simulate(only: [], () => {
      sale = all_passed()
      finalizing = Server.sales.finalize(sale.round())
      change = Edit.of(Proposal { terms: terms_of(380_000) }, Proposal { terms: terms_of(1) })
      lowering = Server.offers.revise(sale.id, cast.seen_wording(sale.olga, sale.id), change)
      _ = tasks.map_index(2, i => {
        if i == 0 { sale.trustee.post_call(finalizing) } else { sale.olga.post_call(lowering) }
      })

      page = page_of(sale.olga, sale.id)
      expect (page.card.phase is :sold) == (page.offers[0].ref.terms == terms_of(380_000))
    })
  })
}

test "after the closing date an outside offer can't be finalized, but a match can" {
  play(() => {
    sale = with_round()
    revise_offer(sale.olga, sale.id, terms_of(380_000, "2027-03-16"))
    is_matched = each(false, true)
    if is_matched { sale.answer(sale.ann, :match_offer) }
    wait(24h * 16)
    expect is_matched != (sale.finalize() fails e and e.message.contains("closing date has passed"))
  })
}

test "an outside offer can be finalized until its closing date ends, by the church's clock" {
  // Chicago is then five hours behind, so March 16 ends there at 05:00 UTC on the 17th.
  (time_zone, midnight) =
    each(("UTC0", "2027-03-17T00:00:00Z"), ("CST6CDT,M3.2.0,M11.1.0", "2027-03-17T05:00:00Z"))
  play_in(time_zone, () => {
    sale = with_round()
    revise_offer(sale.olga, sale.id, terms_of(380_000, "2027-03-16"))
    is_late = each(false, true)
    wait((time.parse(midnight) else never) - Clock.now() + if is_late { 1m } else { -1m })
    expect sale.standing() == "cleared" and sale.progress().is_past_closing == is_late
    if is_late {
      expect sale.finalize() fails e and e.message.contains("closing date has passed")
    } else {
      sale.finalize()
    }
  })
}

test "the longest line, the highest price and the last date there is go through to a sale" {
  play(() => {
    (admin, olga, first) = (signed_in("admin"), joined("olga"), joined("holder0"))
    names = List.filled_by(50, i => Name.of("holder{i}") else never)
    id = admin.send(Server.properties.add(cast.manse(cast.line_of(names, days: 365))))
    expect make_offer(olga, id, terms_of(1, "0001-01-01")) fails e
      and e.message.contains("February 17, 2077 or later")
    make_offer(olga, id, terms_of(1_000_000_000, "9999-12-31"))
    sale = Cast { id, trustee: admin, ann: copy first, bo: first, olga }
    sale.choose()
    sale.answer(sale.ann, :match_offer)
    sale.finalize()
    expect page_of(sale.olga, id).record[0].text
      == "The trustees finalized the sale to Holder 1 for $1,000,000,000, closing December 31, 9999."
  })
}

test "nothing can be done to a property once it's sold" {
  play(() => {
    sale = all_passed()
    sale.finalize()
    sold = "This property has been sold."
    expect sale.finalize() fails e and e.message == sold
    expect sale.call_off() fails e and e.message == sold
    expect sale.answer(sale.bo, :match_offer) fails e and e.message == sold
    expect revise_offer(sale.olga, sale.id, terms_of(1)) fails e and e.message == sold
    expect withdraw_offer(sale.olga, sale.id) fails e and e.message == sold
    expect make_offer(joined("pat"), sale.id, terms_of(900_000)) fails e and e.message == sold
    expect sale.trustee.send(Server.properties.set_on_market(sale.id, true)) fails e
      and e.message == sold
  })
}

test "calling off a match doesn't let the outsider skip that holder" {
  play(() => {
    sale = with_round()
    before_match = Server.sales.call_off(sale.round(), "We've thought again.")
    sale.answer(sale.ann, :match_offer)
    expect sale.trustee.send(before_match) fails e and e.message.contains("have changed")
    sale.call_off()
    expect sale.standing() == "no round"
    sale.choose()
    expect sale.standing() == "Ann until 2027-03-08"
  })
}

test "off the market, no offer is made or chosen, and a round keeps a property on it" {
  play(() => {
    sale = with_offer()
    sale.trustee.send(Server.properties.set_on_market(sale.id, false))
    expect sale.choose() fails e and e.message.contains("off the market")
    expect make_offer(joined("pat"), sale.id, terms_of(1)) fails e and e.kind is :invalid
    sale.trustee.send(Server.properties.set_on_market(sale.id, true))
    sale.choose()
    expect sale.trustee.send(Server.properties.set_on_market(sale.id, false)) fails e
      and e.message.contains("Call off its round first")
  })
}

test "a house that the holders passed on isn't sold as a house and its field" {
  play(() => {
    sale = all_passed()
    asked_about = copy page_of(sale.olga, sale.id).card.details
    enlarging = cast.editing(sale.trustee, sale.id, it => {
      it.details.name = "The Old Manse and its field"
      it.details.address = "12 and 14 Chapel Lane"
      it.details.description = "It comes with four acres."
    })

    _ = sale.trustee.post_call(enlarging)
    sale.finalize()
    expect page_of(sale.olga, sale.id).card.details == asked_about
  })
}

import calls { Edit }
import tasks
import server/scenarios { anonymous, checkpoint, kill, start, wait }
import ../share/listing { Details }
import ../share/terms { Proposal }
import ./account { joined }
import ./cast {
  Cast, line_of, make_offer, manse, march, page_of, revise_offer, set_details, set_line, terms_of,
  to_the_minute, wait_until, with_long_round, with_offer, with_round, withdraw_offer,
}
import ./main { play }
import ./mailings { inbox }
import ./people
import ./sales

with scenarios

test "the holders answer in order, each for themselves and only once" {
  play(() => {
    sale = with_round()
    expect sale.standing() == "Ann until 2027-03-08"
    expect sale.answer(sale.bo, :match_offer) fails e and e.message == "It isn't your turn yet."
    for stranger in [copy sale.trustee, copy sale.olga, joined("mal")] {
      expect sale.answer(stranger, :pass) fails e and e.kind is :forbidden
    }

    expect sale.answer(anonymous(), :pass) fails e and e.kind is :signed_out
    wait(48h)
    sale.answer(sale.ann, :pass)
    expect sale.standing() == "Bo until 2027-03-10"
    expect sale.answer(sale.ann, :match_offer) fails e and e.message.contains("already answered")
    sale.answer(sale.bo, :pass)
    expect sale.standing() == "cleared"
  })
}

test "a match ends the turns" {
  play(() => {
    sale = with_round()
    sale.answer(sale.ann, :match_offer)
    expect sale.answer(sale.bo, :match_offer) fails e and e.message.contains("earlier holder")
    wait(24h * 15)
    expect sale.standing() == "Ann matched"
  })
}

test "a holder who says nothing runs out of time, and the next one's days begin" {
  play(() => {
    sale = with_round()
    wait(24h * 7 - 1m)
    expect sale.standing() == "Ann until 2027-03-08"
    wait(2m)
    expect sale.standing() == "Bo until 2027-03-15"
    expect sale.answer(sale.ann, :match_offer) fails e and e.message.contains("has run out")
    wait(24h * 7)
    expect sale.standing() == "cleared"
  })
}

test "a holder whose turn comes while the server is down still gets all their days" {
  play(() => {
    sale = with_round()
    is_ann_told = each(true, false)
    if is_ann_told { wait(1m) }
    kill()
    wait(24h * 20)
    start([])
    wait(5s)
    expect sale.standing() == "{if is_ann_told { "Bo" } else { "Ann" }} until 2027-03-28"
  })
}

test "only a trustee chooses an offer, one at a time, and as they saw it" {
  play(() => {
    sale = with_offer()
    choosing = Server.rounds.choose(
      cast.best_offer(sale.trustee, sale.id),
      cast.seen_line(sale.trustee, sale.id),
    )
    expect sale.olga.send(choosing) fails e and e.kind is :forbidden
    revise_offer(sale.olga, sale.id, terms_of(80_000))
    expect sale.trustee.send(choosing) fails e and e.message.contains("has changed this offer")
    sale.choose()
    make_offer(joined("pat"), sale.id, terms_of(500_000))
    expect sale.choose() fails e and e.message.contains("already been chosen")
  })
}

test "an offer isn't chosen if the holders, their order or their days have changed unseen" {
  play(() => {
    sale = with_offer()
    (offer, line) = (cast.best_offer(sale.trustee, sale.id), cast.seen_line(sale.trustee, sale.id))
    edited = each(line_of(["Bo", "Ann"]), line_of(["Ann"]), line_of(["Ann", "Bo"], days: 1))
    set_line(sale.trustee, sale.id, edited)
    expect sale.trustee.send(Server.rounds.choose(offer, line)) fails e
      and e.message.starts_with("The holders or their days have changed")
    expect sale.standing() == "no round"
  })
}

test "an offer that has waited too long to leave room for the turns can't be chosen" {
  play(() => {
    sale = with_offer()
    revise_offer(sale.olga, sale.id, terms_of(380_000, "2027-03-16"))
    wait(24h)
    expect sale.choose() fails e and e.message.contains("March 17, 2027 or later")
  })
}

test "during a round the holders and their days can't change" {
  play(() => {
    sale = with_round()
    edited = each(line_of(["Bo", "Ann"]), line_of(["Ann"]), line_of(["Ann", "Bo"], days: 1))
    expect set_line(sale.trustee, sale.id, edited) fails e
      and e.message.contains("can't change while an offer is chosen")
  })
}

test "at no stage of a round can any detail change but the asking price" {
  play(() => {
    sale = with_round()
    choices: [Choice] = each([], [:match_offer], [:pass, :pass])
    for place, choice in choices { sale.answer([copy sale.ann, copy sale.bo][place], choice) }
    (before, asking_price) = (page_of(sale.trustee, sale.id), cast.dollars(450_000))
    both = Details { ..cast.each_other_property(), asking_price }
    expect set_details(sale.trustee, sale.id, both) fails e
      and e.message.starts_with("The name, kind, address and description can't change")
    expect page_of(sale.trustee, sale.id) == before

    dearer = Details { ..manse(Line {}).details, asking_price }
    set_details(sale.trustee, sale.id, dearer)
    after = page_of(sale.trustee, sale.id)
    expect after.card.details == dearer
    expect after.progress == before.progress and after.record == before.record
  })
}

// ## When the terms change

test "a new price or closing date restarts the turns, even after everyone has passed" {
  play(() => {
    sale = with_round()
    sale.answer(sale.ann, :pass)
    if each(false, true) { sale.answer(sale.bo, :pass) }
    wait(72h)
    terms = each(terms_of(379_999), terms_of(380_001), terms_of(380_000, "2027-07-01"))
    revise_offer(sale.olga, sale.id, terms)
    expect sale.standing() == "Ann until 2027-03-11" and sale.progress().question.terms == terms
  })
}

test "a new message, or a change to another buyer's offer, restarts nothing" {
  play(() => {
    (sale, pat) = (with_round(), joined("pat"))
    sale.answer(sale.ann, :pass)
    revise_offer(sale.olga, sale.id, terms_of(380_000), "We'd keep the garden.")
    make_offer(pat, sale.id, terms_of(300_000))
    revise_offer(pat, sale.id, terms_of(310_000))
    withdraw_offer(pat, sale.id)
    expect sale.standing() == "Bo until 2027-03-08"
  })
}

test "an answer to old terms is refused, even if they've been changed back" {
  play(() => {
    sale = with_round()
    stale = Server.rounds.answer(sale.question(), each(:match_offer, :pass))
    revise_offer(sale.olga, sale.id, terms_of(450_000))
    expect sale.ann.send(stale) fails e and e.message.starts_with("The terms changed")
    revise_offer(sale.olga, sale.id, terms_of(380_000))
    expect sale.ann.send(stale) fails e and e.message.starts_with("The terms changed")
    expect sale.standing() == "Ann until 2027-03-08"
  })
}

test "a buyer can't shake off a match by changing, withdrawing or remaking their offer" {
  play(() => {
    sale = with_round()
    sale.answer(sale.ann, :match_offer)
    expect revise_offer(sale.olga, sale.id, terms_of(380_001)) fails e
      and e.message.starts_with("A holder has matched")
    withdraw_offer(sale.olga, sale.id)
    expect make_offer(sale.olga, sale.id, terms_of(380_001)) fails e
      and e.message.starts_with("A holder has matched")
    expect sale.standing() == "Ann matched"
  })
}

test "withdrawing the chosen offer ends its round, which declining it can't" {
  play(() => {
    sale = with_round()
    matching = Server.rounds.answer(sale.question(), :match_offer)
    expect sale.trustee.send(Server.offers.decline(cast.best_offer(sale.trustee, sale.id))) fails e
      and e.message.contains("Call off its round first")
    withdraw_offer(sale.olga, sale.id)
    expect sale.standing() == "no round"
    expect sale.ann.send(matching) fails e and e.message.contains("may have been withdrawn")
  })
}

test "when a match and a new price race, just one of them is taken" {
  play(() => {
    simulate(only: [], () => {
      sale = with_round()
      matching = Server.rounds.answer(sale.question(), :match_offer)
      change = Edit.of(Proposal { terms: terms_of(380_000) }, Proposal { terms: terms_of(450_000) })
      revising = Server.offers.revise(sale.id, cast.seen_wording(sale.olga, sale.id), change)
      replies = tasks.map_index(2, i => {
        if i == 0 { sale.ann.post_call(matching) } else { sale.olga.post_call(revising) }
      })

      is_matched = replies[0].status() == 200
      expect is_matched != (replies[1].status() == 200)
      expect sale.standing() == if is_matched { "Ann matched" } else { "Ann until 2027-03-08" }
      expect sale.progress().question.terms == terms_of(if is_matched { 380_000 } else { 450_000 })
    })
  })
}

test "a pass is saved once, even if the server crashes or its disk fails" {
  play(() => {
    sale = with_round()
    passing = Server.rounds.answer(sale.question(), :pass)
    same_call = sale.ann.with_header("idempotency-key", "pass")
    _ = simulate(() => same_call.post_call(passing))
    same_call.send(passing)
    expect sale.standing() == "Bo until 2027-03-08"
  })
}

test "with a paper holder, choosing needs two trustees who have no stake and can sign in" {
  play(() => {
    (sale, _) = cast.with_paper_offer()
    for staked in ["bo", "olga"] { sale.set_role(staked, :trustee) }
    sale.trustee.send(Server.people.invite("Ivy", cast.address_of("ivy"), :trustee))
    una_id = people.id_of(sale.trustee, "una")
    if each(true, false) {
      sale.set_role("una", :member)
    } else {
      sale.trustee.send(Server.people.set_disabled(una_id, true))
    }

    expect sale.choose() fails e and e.message.contains("a second trustee is needed")
    sale.set_role("una", :trustee)
    sale.trustee.send(Server.people.set_disabled(una_id, false))
    sale.choose()
  })
}

// ## Passing ahead

fn Cast.latest_end(self) -> Text { to_the_minute(@progress().latest_end) }

test "two holders pass ahead, so the first one's pass lets the outsider proceed at once" {
  play(() => {
    (sale, cy, _) = with_long_round()
    expect sale.latest_end() == "April 12 at 09:00"
    wait_until(march(2, "12:00"))
    (since, earliest) = (checkpoint(), page_of(sale.olga, sale.id).earliest_closing)
    sale.answer(cy, :pass)
    expect sale.latest_end() == "March 29 at 09:00"
    sale.answer(sale.bo, :pass)
    expect sale.latest_end() == "March 15 at 09:00"
      and to_the_minute(sale.deadline()) == "March 15 at 09:00"
    expect sale.standing() == "Ann until 2027-03-15"
    expect page_of(sale.olga, sale.id).earliest_closing == earliest
    expect sale.finalize() fails e and e.message.contains("until every holder has passed")

    wait_until(march(3, "10:00"))
    expect since.outgoing_calls("MAIL").is_empty()
    sale.answer(sale.ann, :pass)
    record = page_of(sale.trustee, sale.id).record[..5].reversed()
    expect record.map(it => "{to_the_minute(it.at)}: {it.text}") == [
      "March 2 at 12:00: Cy passed ahead of their turn.",
      "March 2 at 12:00: Bo passed ahead of their turn.",
      "March 3 at 10:00: Ann passed.",
      "March 3 at 10:00: Bo passed.",
      "March 3 at 10:00: Cy passed.",
    ]

    expect inbox(since, each("bo", "cy")).is_empty()
    expect inbox(since, each("admin", "una", "olga")) == ["The outside offer may proceed"]
    expect sale.standing() == "cleared"
    sale.finalize()
  })
}

test "a pass ahead outlasts a restart of the server, and the holder after it has all their days" {
  play(() => {
    (sale, _, _) = with_long_round()
    since = checkpoint()
    sale.answer(sale.bo, :pass)
    kill()
    start([])
    wait_until(march(15, "08:59"))
    expect sale.standing() == "Ann until 2027-03-15"
    wait(2m)
    expect sale.standing() == "Cy until 2027-03-29"
      and to_the_minute(sale.deadline()) == "March 29 at 09:00"
    expect inbox(since, "cy") == ["It's your turn"]
    expect sale.record_since_choice(sale.olga)
      == ["Holder 2 passed ahead of their turn.", "Holder 1 ran out of time.", "Holder 2 passed."]

    wait_until(march(29, "08:50"))
    expect inbox(since, "ann") == ["Your turn ends soon", "Your turn has run out"]
    expect inbox(since, "cy") == ["It's your turn", "Your turn ends soon"]
    expect inbox(since, "bo").is_empty()
  })
}

test "after a match, nobody can pass ahead, and a pass that was made ahead never counts" {
  play(() => {
    (sale, cy, _) = with_long_round()
    sale.answer(cy, :pass)
    sale.answer(sale.ann, :match_offer)
    expect sale.answer(sale.bo, :pass) fails e and e.message.contains("earlier holder has matched")
    for_olga = Seen.of(sales.RoundRef { ..sale.round().value, stage: :cleared })
    expect sale.trustee.send(Server.sales.finalize(for_olga)) fails e
      and e.message.contains("have changed since you looked")
    sale.finalize()
    record = sale.record_since_choice(cy)
    expect record[..2] == ["Cy passed ahead of their turn.", "Ann matched the offer."]
    expect record.size == 3 and record[2].contains("finalized the sale to Ann")
  })
}

test "only a holder passes ahead, only once, and nobody matches ahead" {
  play(() => {
    (sale, cy, _) = with_long_round()
    expect sale.answer(sale.bo, :match_offer) fails e and e.message == "It isn't your turn yet."
    for other in [copy sale.trustee, copy sale.olga] {
      expect sale.answer(other, :pass) fails e and e.kind is :forbidden
    }

    sale.answer(cy, :pass)
    expect sale.answer(cy, each(:pass, :match_offer)) fails e
      and e.message.contains("already answered")
    expect sale.record_since_choice(sale.trustee) == ["Cy passed ahead of their turn."]

    sale.answer(sale.ann, :pass)
    sale.answer(sale.bo, :match_offer)
    expect sale.standing() == "Bo matched"
  })
}

test "a pass ahead ends with its round, though the same offer is chosen again" {
  play(() => {
    (sale, cy, _) = with_long_round()
    passing = Server.rounds.answer(sale.question(), :pass)
    cy.send(passing)
    wait_until(march(2, "09:00"))
    sale.call_off()
    expect sale.bo.send(passing) fails e and e.message.contains("no offer for you to answer")
    sale.choose()
    wait_until(march(3, "10:00"))
    sale.answer(sale.ann, :pass)
    sale.answer(sale.bo, :pass)
    expect sale.standing() == "Cy until 2027-03-17"
      and to_the_minute(sale.deadline()) == "March 17 at 10:00"
    sale.answer(cy, :match_offer)
    expect sale.standing() == "Cy matched"
  })
}

test "new terms void a pass ahead, even if they're changed back" {
  play(() => {
    (sale, cy, _) = with_long_round()
    passing = Server.rounds.answer(sale.question(), :pass)
    cy.send(passing)
    revise_offer(sale.olga, sale.id, each(terms_of(200_000), terms_of(380_000, "2027-07-01")))
    if each(false, true) { revise_offer(sale.olga, sale.id, terms_of(380_000)) }
    expect sale.bo.send(passing) fails e and e.message.starts_with("The terms changed")
    expect sale.latest_end() == "April 12 at 09:00"

    sale.answer(sale.bo, :pass)
    sale.answer(sale.ann, :pass)
    expect sale.standing() == "Cy until 2027-03-15"
    expect sale.finalize() fails e and e.message.contains("until every holder has passed")
  })
}

test "a new message from the buyer leaves a pass ahead standing" {
  play(() => {
    sale = with_round()
    sale.answer(sale.bo, :pass)
    revise_offer(sale.olga, sale.id, terms_of(380_000), "We'd keep the garden.")
    sale.answer(sale.ann, :pass)
    expect sale.standing() == "cleared"
  })
}

test "when three holders pass at the same time, each pass is recorded once and in order" {
  play(() => {
    (sale, cy, _) = with_long_round()
    (since, passing) = (checkpoint(), Server.rounds.answer(sale.question(), :pass))
    holders = [copy sale.ann, copy sale.bo, cy]
    simulate(only: [], () => {
      expect tasks.map_index(3, i => holders[i].post_call(passing).status()) == [200, 200, 200]
      expect sale.record_since_choice(sale.trustee).filter(it => not it.contains("ahead"))
        == ["Ann passed.", "Bo passed.", "Cy passed."]
      expect inbox(since, "olga") == ["The outside offer may proceed"]
    })
  })
}

test "when a pass ahead and a new price race, no pass is left on the new terms" {
  play(() => {
    sale = with_round()
    passing = Server.rounds.answer(sale.question(), :pass)
    change = Edit.of(Proposal { terms: terms_of(380_000) }, Proposal { terms: terms_of(200_000) })
    revising = Server.offers.revise(sale.id, cast.seen_wording(sale.olga, sale.id), change)
    simulate(only: [], () => {
      replies = tasks.map_index(2, i => {
        if i == 0 { sale.bo.post_call(passing) } else { sale.olga.post_call(revising) }
      })

      expect replies[1].status() == 200
      sale.answer(sale.ann, :pass)
      expect sale.standing() == "Bo until 2027-03-08"
    })
  })
}

import calls { Edit }
import tasks
import server/scenarios { anonymous, kill, start, wait }
import ../share/listing { Details, Listing }
import ../share/terms { Proposal }
import ./account { joined }
import ./cast {
  line_of, make_offer, manse, page_of, revise_offer, terms_of, with_offer, with_round,
  withdraw_offer,
}
import ./main { play }
import ./people
import ./properties

with scenarios

test "the holders answer in order, each for themselves and only once" {
  play(() => {
    sale = with_round()
    expect sale.standing() == "Ann until 2027-03-08"
    expect sale.answer(sale.bo, :match_offer) fails e and e.message == "It isn't your turn yet."
    for stranger in [copy sale.trustee, copy sale.olga, joined("mal")] {
      expect sale.answer(stranger, :pass) fails e and e.kind is :forbidden
    }

    expect sale.answer(anonymous(), :pass) fails e and e.kind is :signed_out
    wait(48h)
    sale.answer(sale.ann, :pass)
    expect sale.standing() == "Bo until 2027-03-10"
    expect sale.answer(sale.ann, :match_offer) fails e and e.message.contains("already answered")
    sale.answer(sale.bo, :pass)
    expect sale.standing() == "cleared"
  })
}

test "a match ends the turns" {
  play(() => {
    sale = with_round()
    sale.answer(sale.ann, :match_offer)
    expect sale.answer(sale.bo, :match_offer) fails e and e.message.contains("earlier holder")
    wait(24h * 15)
    expect sale.standing() == "Ann matched"
  })
}

test "a holder who says nothing runs out of time, and the next one's days begin" {
  play(() => {
    sale = with_round()
    wait(24h * 7 - 1m)
    expect sale.standing() == "Ann until 2027-03-08"
    wait(2m)
    expect sale.standing() == "Bo until 2027-03-15"
    expect sale.answer(sale.ann, :match_offer) fails e and e.message.contains("has run out")
    wait(24h * 7)
    expect sale.standing() == "cleared"
  })
}

test "a holder whose turn comes while the server is down still gets all their days" {
  play(() => {
    sale = with_round()
    is_ann_told = each(true, false)
    if is_ann_told { wait(1m) }
    kill()
    wait(24h * 20)
    start([])
    wait(5s)
    expect sale.standing() == "{if is_ann_told { "Bo" } else { "Ann" }} until 2027-03-28"
  })
}

test "only a trustee chooses an offer, one at a time, and as they saw it" {
  play(() => {
    sale = with_offer()
    choosing = Server.rounds.choose(
      cast.best_offer(sale.trustee, sale.id),
      cast.seen_line(sale.trustee, sale.id),
    )
    expect sale.olga.send(choosing) fails e and e.kind is :forbidden
    revise_offer(sale.olga, sale.id, terms_of(80_000))
    expect sale.trustee.send(choosing) fails e and e.message.contains("has changed this offer")
    sale.choose()
    make_offer(joined("pat"), sale.id, terms_of(500_000))
    expect sale.choose() fails e and e.message.contains("already been chosen")
  })
}

test "an offer isn't chosen if the holders, their order or their days have changed unseen" {
  play(() => {
    sale = with_offer()
    (offer, line) = (cast.best_offer(sale.trustee, sale.id), cast.seen_line(sale.trustee, sale.id))
    edited = each(line_of(["Bo", "Ann"]), line_of(["Ann"]), line_of(["Ann", "Bo"], days: 1))
    change = Edit.of(manse(line.value), manse(edited))
    _ = sale.trustee.send(Server.properties.update(sale.id, change))
    expect sale.trustee.send(Server.rounds.choose(offer, line)) fails e
      and e.message.starts_with("The holders or their days have changed")
    expect sale.standing() == "no round"
  })
}

test "an offer that has waited too long to leave room for the turns can't be chosen" {
  play(() => {
    sale = with_offer()
    revise_offer(sale.olga, sale.id, terms_of(380_000, "2027-03-16"))
    wait(24h)
    expect sale.choose() fails e and e.message.contains("March 17, 2027 or later")
  })
}

test "during a round the holders and their days can't change" {
  play(() => {
    sale = with_round()
    saved = manse(line_of(["Ann", "Bo"]))
    edited = manse(each(line_of(["Bo", "Ann"]), line_of(["Ann"]), line_of(["Ann", "Bo"], days: 1)))
    expect sale.trustee.send(Server.properties.update(sale.id, Edit.of(saved, edited))) fails e
      and e.message.contains("can't change while an offer is chosen")
  })
}

test "at no stage of a round can any detail change but the asking price" {
  play(() => {
    sale = with_round()
    choices: [Choice] = each([], [:match_offer], [:pass, :pass])
    for place, choice in choices { sale.answer([copy sale.ann, copy sale.bo][place], choice) }
    (saved, before) = (manse(line_of(["Ann", "Bo"])), page_of(sale.trustee, sale.id))
    asking_price = cast.dollars(450_000)
    both = Listing { ..saved, details: Details { ..cast.each_other_property(), asking_price } }
    expect sale.trustee.send(Server.properties.update(sale.id, Edit.of(saved, both))) fails e
      and e.message.starts_with("The name, kind, address and description can't change")
    expect page_of(sale.trustee, sale.id) == before

    dearer = Listing { ..saved, details: Details { ..saved.details, asking_price } }
    _ = sale.trustee.send(Server.properties.update(sale.id, Edit.of(saved, dearer)))
    after = page_of(sale.trustee, sale.id)
    expect after.card.details == dearer.details
    expect after.progress == before.progress and after.record == before.record
  })
}

// ## When the terms change

test "a new price or closing date restarts the turns, even after everyone has passed" {
  play(() => {
    sale = with_round()
    sale.answer(sale.ann, :pass)
    if each(false, true) { sale.answer(sale.bo, :pass) }
    wait(72h)
    terms = each(terms_of(379_999), terms_of(380_001), terms_of(380_000, "2027-07-01"))
    revise_offer(sale.olga, sale.id, terms)
    expect sale.standing() == "Ann until 2027-03-11" and sale.progress().question.terms == terms
  })
}

test "a new message, or a change to another buyer's offer, restarts nothing" {
  play(() => {
    (sale, pat) = (with_round(), joined("pat"))
    sale.answer(sale.ann, :pass)
    revise_offer(sale.olga, sale.id, terms_of(380_000), "We'd keep the garden.")
    make_offer(pat, sale.id, terms_of(300_000))
    revise_offer(pat, sale.id, terms_of(310_000))
    withdraw_offer(pat, sale.id)
    expect sale.standing() == "Bo until 2027-03-08"
  })
}

test "an answer to old terms is refused, even if they've been changed back" {
  play(() => {
    sale = with_round()
    stale = Server.rounds.answer(sale.question(), each(:match_offer, :pass))
    revise_offer(sale.olga, sale.id, terms_of(450_000))
    expect sale.ann.send(stale) fails e and e.message.starts_with("The terms changed")
    revise_offer(sale.olga, sale.id, terms_of(380_000))
    expect sale.ann.send(stale) fails e and e.message.starts_with("The terms changed")
    expect sale.standing() == "Ann until 2027-03-08"
  })
}

test "a buyer can't shake off a match by changing, withdrawing or remaking their offer" {
  play(() => {
    sale = with_round()
    sale.answer(sale.ann, :match_offer)
    expect revise_offer(sale.olga, sale.id, terms_of(380_001)) fails e
      and e.message.starts_with("A holder has matched")
    withdraw_offer(sale.olga, sale.id)
    expect make_offer(sale.olga, sale.id, terms_of(380_001)) fails e
      and e.message.starts_with("A holder has matched")
    expect sale.standing() == "Ann matched"
  })
}

test "withdrawing the chosen offer ends its round, which declining it can't" {
  play(() => {
    sale = with_round()
    matching = Server.rounds.answer(sale.question(), :match_offer)
    expect sale.trustee.send(Server.offers.decline(cast.best_offer(sale.trustee, sale.id))) fails e
      and e.message.contains("Call off its round first")
    withdraw_offer(sale.olga, sale.id)
    expect sale.standing() == "no round"
    expect sale.ann.send(matching) fails e and e.message.contains("may have been withdrawn")
  })
}

test "when a match and a new price race, just one of them is taken" {
  play(() => {
    simulate(only: [], () => {
      sale = with_round()
      matching = Server.rounds.answer(sale.question(), :match_offer)
      change = Edit.of(Proposal { terms: terms_of(380_000) }, Proposal { terms: terms_of(450_000) })
      replies = tasks.map_index(2, i => {
        if i == 0 {
          sale.ann.post_call(matching)
        } else {
          sale.olga.post_call(Server.offers.revise(sale.id, change))
        }
      })

      is_matched = replies[0].status() == 200
      expect is_matched != (replies[1].status() == 200)
      expect sale.standing() == if is_matched { "Ann matched" } else { "Ann until 2027-03-08" }
      expect sale.progress().question.terms == terms_of(if is_matched { 380_000 } else { 450_000 })
    })
  })
}

test "a pass is saved once, even if the server crashes or its disk fails" {
  play(() => {
    sale = with_round()
    passing = Server.rounds.answer(sale.question(), :pass)
    same_call = sale.ann.with_header("idempotency-key", "pass")
    _ = simulate(() => same_call.post_call(passing))
    same_call.send(passing)
    expect sale.standing() == "Bo until 2027-03-08"
  })
}

test "with a paper holder, choosing needs two trustees who have no stake and can sign in" {
  play(() => {
    (sale, _) = cast.with_paper_offer()
    for staked in ["bo", "olga"] { sale.set_role(staked, :trustee) }
    sale.trustee.send(Server.people.invite("Ivy", cast.address_of("ivy"), :trustee))
    una_id = people.id_of(sale.trustee, "una")
    if each(true, false) {
      sale.set_role("una", :member)
    } else {
      sale.trustee.send(Server.people.set_disabled(una_id, true))
    }

    expect sale.choose() fails e and e.message.contains("a second trustee is needed")
    sale.set_role("una", :trustee)
    sale.trustee.send(Server.people.set_disabled(una_id, false))
    sale.choose()
  })
}

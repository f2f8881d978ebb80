// No letter is lost or overtaken when the relay misbehaves for a while.
import server/scenarios { Behavior, PeerResponse, checkpoint, set_peer, set_peer_behavior, wait }
import ../share/listing { Days }
import ./account { joined, signed_in }
import ./cast {
  best_offer, line_of, make_offer, manse, march, revise_offer, terms_of, wait_until, with_offer,
  with_round,
}
import ./main { play }
import ./mailings { from_now, inbox, letter_bodies }
import ./properties
import ./people

with scenarios

// SMTP's codes for trouble that may pass begin with 4, and those for a refusal begin with 5.
fn each_fault() -> PeerResponse {
  if each(true, false) { return each(:down, :drop, :stall) }
  :status(each(421, 450, 452, 500, 535, 550, 551, 552, 553, 554))
}

test "whatever the relay does during a sale, every letter arrives once it works again" {
  fault = each_fault()
  play(() => {
    sale = with_offer()
    _ = from_now()
    set_peer("smtp", fault)
    sale.choose()
    revise_offer(sale.olga, sale.id, terms_of(390_000))
    sale.answer(sale.ann, :pass)
    sale.answer(sale.bo, :match_offer)
    sale.finalize()
    wait(1h)
    since = from_now()
    set_peer("smtp", :ok)
    wait(2h)

    (matched, sold) = ("A holder has matched the offer", "The sale is final")
    (turn, changed) = ("It's your turn", "The terms have changed")
    expect inbox(since, "ann") == [turn, changed, turn, sold]
    expect inbox(since, "bo") == [changed, turn, matched, sold]
    expect inbox(since, "olga") == ["Your offer was chosen", matched, sold]
    expect inbox(since, "admin") == ["An offer has changed", matched]
  })
}

test "a holder hears of their turn however long the relay fails, and their days count from then" {
  set_time_limit(2m)
  days: Days = each(1, 45)
  fault: PeerResponse = each(:status(550), :down)
  play(() => {
    (admin, olga) = (signed_in("admin"), joined("olga"))
    id = admin.send(Server.properties.add(manse(line_of(["ann"], days: days))))
    make_offer(olga, id, terms_of(380_000))
    _ = from_now()
    set_peer("smtp", fault)
    cast.choose_offer(admin, cast.best_offer(admin, id))
    wait(24h * days - 2h)
    since = from_now()
    set_peer("smtp", :ok)
    wait(1h)
    expect inbox(since, "ann") == ["It's your turn"]
    wait(24h * days - 2h)
    expect inbox(since, "ann") == ["It's your turn", "Your turn ends soon"]
  })
}

test "a letter that's refused for 30 days is given up, and that's logged" {
  set_time_limit(2m)
  play(() => {
    admin = signed_in("admin")
    set_peer("smtp", :status(550))
    _ = cast.list_manse(admin, ["ann"])
    is_late = each(false, true)
    wait(24h * 30 - 1h)
    since = from_now()
    if is_late { wait(2h) }
    set_peer("smtp", :ok)
    wait(30m)
    expect inbox(since, "ann").is_empty() == is_late
    expect since.was_logged("gave up") == is_late
  })
}

test "a repeated letter has a new id if its deadline has moved, so a mailbox doesn't hide it" {
  play(() => {
    sale = with_offer()
    since = from_now()
    set_peer("smtp", :slow(5s))
    sale.choose()
    wait(2s)
    scenarios.kill()  // The relay has the letter, and hasn't said so yet.
    is_late = each(false, true)
    wait(if is_late { 24h } else { 30m })
    scenarios.start([])
    expect inbox(since, "ann").size == if is_late { 2 } else { 1 }
    expect since.outgoing_calls("MAIL ann@example.com").size == 2
  })
}

// ## In order

test "a holder isn't told that there's nothing to answer once her next turn has begun" {
  play(() => {
    (sale, pia) = (with_round(), joined("Pia"))
    make_offer(pia, sale.id, terms_of(350_000))
    wait_until(march(1, "09:02"))
    since = checkpoint()
    set_peer("smtp", :down)
    cast.withdraw_offer(sale.olga, sale.id)
    wait_until(march(1, "09:12"))
    cast.choose_offer(sale.trustee, best_offer(pia, sale.id))
    wait(30s)
    if each(false, true) { scenarios.start([]) }
    wait_until(march(1, "09:13"))
    set_peer("smtp", :ok)
    wait(15m)
    expect inbox(since, "ann") == ["The offer was withdrawn", "It's your turn"]
    expect letter_bodies(since, "ann", "It's your turn")[0].contains("March 8, 2027 at 9:12 AM")
  })
}

test "a holder who is taken off and put back is last told that she has first refusal" {
  play(() => {
    sale = with_offer()
    wait_until(march(1, "09:02"))
    since = checkpoint()
    set_peer("smtp", :down)
    cast.name_holders(sale.trustee, sale.id, ["Bo"])
    wait_until(march(1, "09:12"))
    cast.name_holders(sale.trustee, sale.id, ["Ann", "Bo"])
    wait_until(march(1, "09:13"))
    set_peer("smtp", :ok)
    wait(15m)
    expect inbox(since, "ann") == ["You no longer have first refusal", "You have first refusal"]
  })
}

fn set_address(name: Str, response: PeerResponse) {
  set_peer_behavior("smtp", Behavior { response, path: "{name}@example.com" })
}

test "one holder's letters wait in order, hold up nobody else's, and cost him none of his days" {
  play(() => {
    (sale, _) = (with_round(), people.invited("una", :trustee))
    wait_until(march(1, "09:30"))
    since = checkpoint()
    set_address("bo", :status(each(450, 451, 452, 550)))
    wait_until(march(1, "10:00"))
    revise_offer(sale.olga, sale.id, terms_of(390_000))
    wait(1m)
    expect since.outgoing_calls("MAIL").size == 4
    expect inbox(since, "ann") == ["The terms have changed", "It's your turn"]
    expect inbox(since, each("admin", "una")) == ["An offer has changed"]
    expect letter_bodies(since, "ann", "It's your turn")[0].contains("March 8, 2027 at 10:00 AM")

    wait_until(march(1, "11:00"))
    sale.answer(sale.ann, :pass)
    wait_until(march(3, "09:00"))
    expect sale.standing() == "Bo, with no deadline"
    set_address("bo", :ok)
    wait(15m)
    expect inbox(since, "bo") == ["The terms have changed", "It's your turn"]
    page = cast.page_of(sale.bo, sale.id)
    expect page.record[0].text.starts_with("The letter about Bo's turn")
    expect page.record[0].at > march(3, "09:00")
      and page.card.deadline == page.record[0].at + 24h * 7
  })
}

test "once a letter is given up, the next one goes" {
  set_time_limit(2m)
  play(() => {
    admin = signed_in("admin")
    set_peer("smtp", :status(550))
    id = cast.list_manse(admin, ["ann"])
    wait(24h * 10)
    cast.name_holders(admin, id, [])
    wait(24h * 20 + 1h)
    since = checkpoint()
    set_peer("smtp", :ok)
    wait(30m)
    expect inbox(since, "ann") == ["You no longer have first refusal"]
  })
}

test "whatever fails, letters that are written together all arrive, and in order" {
  set_time_limit(2m)
  play(() => {
    sale = with_round()
    since = from_now()
    set_peer("smtp", :slow(1s))
    revise_offer(sale.olga, sale.id, terms_of(390_000))
    sale.call_off()
    simulate(() => wait(5s))
    wait(2h, jumps: 20)
    expect inbox(since, "ann")
      == ["The terms have changed", "It's your turn", "The round was called off"]
  })
}

test "a letter that's with the relay isn't sent again when another is written" {
  play(() => {
    sale = with_round()
    since = from_now()
    set_peer("smtp", :slow(5s))
    for price in 1..=3 {
      revise_offer(sale.olga, sale.id, terms_of(price))
      wait(2s)
    }

    wait(2m)
    expect since.outgoing_calls("MAIL bo@example.com").size == 3
  })
}

// No letter is lost to a relay that misbehaves for a while.
import server/scenarios { PeerResponse, set_peer, wait }
import ../share/listing { Days }
import ./account { joined, signed_in }
import ./cast { line_of, make_offer, manse, revise_offer, terms_of, with_offer }
import ./main { play }
import ./notices { from_now, inbox }
import ./properties

with scenarios

// SMTP's codes for trouble that may pass begin with 4, and those for a refusal begin with 5.
fn each_fault() -> PeerResponse {
  if each(true, false) { return each(:down, :drop, :stall) }
  :status(each(421, 450, 452, 500, 535, 550, 551, 552, 553, 554))
}

test "whatever the relay does during a sale, every letter arrives once it works again" {
  fault = each_fault()
  play(() => {
    sale = with_offer()
    _ = from_now()
    set_peer("smtp", fault)
    sale.choose()
    revise_offer(sale.olga, sale.id, terms_of(390_000))
    sale.answer(sale.ann, :pass)
    sale.answer(sale.bo, :match_offer)
    sale.finalize()
    wait(1h)
    since = from_now()
    set_peer("smtp", :ok)
    wait(2h)

    (matched, sold) = ("A holder has matched the offer", "The sale is final")
    (turn, changed) = ("It's your turn", "The terms have changed")
    expect inbox(since, "ann") == [turn, turn, sold, changed]
    expect inbox(since, "bo") == [matched, turn, sold, changed]
    expect inbox(since, "olga") == [matched, sold, "Your offer was chosen"]
    expect inbox(since, "admin") == [matched, "An offer has changed"]
  })
}

test "a holder hears of their turn however long the relay fails, and their days count from then" {
  set_time_limit(2m)
  days: Days = each(1, 45)
  fault: PeerResponse = each(:status(550), :down)
  play(() => {
    (admin, olga) = (signed_in("admin"), joined("olga"))
    id = admin.send(Server.properties.add(manse(line_of(["ann"], days: days))))
    make_offer(olga, id, terms_of(380_000))
    _ = from_now()
    set_peer("smtp", fault)
    cast.choose_offer(admin, cast.best_offer(admin, id))
    wait(24h * days - 2h)
    since = from_now()
    set_peer("smtp", :ok)
    wait(1h)
    expect inbox(since, "ann") == ["It's your turn"]
    wait(24h * days - 2h)
    expect inbox(since, "ann") == ["It's your turn", "Your turn ends soon"]
  })
}

test "a letter that's refused for 30 days is given up, and that's logged" {
  set_time_limit(2m)
  play(() => {
    admin = signed_in("admin")
    set_peer("smtp", :status(550))
    _ = cast.list_manse(admin, ["ann"])
    is_late = each(false, true)
    wait(24h * 30 - 1h)
    since = from_now()
    if is_late { wait(2h) }
    set_peer("smtp", :ok)
    wait(30m)
    expect inbox(since, "ann").is_empty() == is_late
    expect since.was_logged("gave up") == is_late
  })
}

test "a repeated letter has a new id if its deadline has moved, so a mailbox doesn't hide it" {
  play(() => {
    sale = with_offer()
    since = from_now()
    set_peer("smtp", :slow(5s))
    sale.choose()
    wait(2s)
    scenarios.kill()  // The relay has the letter, and hasn't said so yet.
    is_late = each(false, true)
    wait(if is_late { 24h } else { 30m })
    scenarios.start([])
    expect inbox(since, "ann").size == if is_late { 2 } else { 1 }
    expect since.outgoing_calls("MAIL ann@example.com").size == 2
  })
}

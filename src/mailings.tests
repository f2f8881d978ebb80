import calls { Edit }
import server/scenarios { Checkpoint, checkpoint, kill, set_peer, start, wait }
import ../share/listing { Days }
import ./account { joined, signed_in }
import ./cast {
  line_of, list_manse, make_offer, manse, revise_offer, terms_of, with_offer, with_round,
}
import ./main { play }
import ./people { invited }
import ./properties
import ./offers

with scenarios

// Lets earlier mail go out first.
pub fn from_now() -> Checkpoint {
  wait(1m)
  checkpoint()
}

// The subjects of their letters about the manse, as they arrived. A letter is sent again if the
// server is killed just after the relay took it, and a mailbox knows the repeat by its id.
pub fn inbox(since: Checkpoint, name: Str) -> List<Text> {
  wait(1m)
  sent = since.outgoing_calls("MAIL {name}@example.com")
  subjects = Map.of(sent, it => (it.header("message-id"), it.header("subject")))
  subjects.values().map(subject => subject.replace("The Old Manse: ", ""))
}

pub fn letter_bodies(since: Checkpoint, name: Str, subject: Str) -> List<Text> {
  sent = since.outgoing_calls("MAIL {name}@example.com")
  sent.filter(it => it.header("subject").ends_with(subject)).map(it => copy it.body)
}

test "a holder is told of their turn, reminded, and told when it has run out" {
  play(() => {
    sale = with_offer()
    since = from_now()
    sale.choose()
    expect inbox(since, "ann") == ["It's your turn"] and inbox(since, "bo").is_empty()
    letter = copy since.outgoing_calls("MAIL ann@example.com")[0].body
    expect letter.contains("You have until Monday, March 8, 2027 at 9:01 AM UTC.")
    expect letter.contains("https://app.example/properties/{sale.id}")

    wait(24h * 5)
    expect inbox(since, "ann") == ["It's your turn", "Your turn ends soon"]
    wait(24h * 2)
    expect inbox(since, "ann").has("Your turn has run out")
    expect inbox(since, "bo") == ["It's your turn"]
    sale.answer(sale.bo, :pass)
    wait(24h * 7)
    expect inbox(since, "bo") == ["It's your turn"]
    expect inbox(since, "admin") == ["The outside offer may proceed"]
    expect inbox(since, "olga") == ["Your offer was chosen", "The outside offer may proceed"]
  })
}

test "each holder is reminded two days ahead, or halfway through a turn of under four days" {
  (days, hours_in): (Days, Int) = each((1, 12), (2, 24), (3, 36), (4, 48), (5, 72))
  play(() => {
    (admin, olga) = (signed_in("admin"), joined("olga"))
    id = admin.send(Server.properties.add(manse(line_of(["ann", "bo"], days: days))))
    make_offer(olga, id, terms_of(380_000))
    since = from_now()
    cast.choose_offer(admin, cast.best_offer(admin, id))
    began = Clock.now()
    for place, name in ["ann", "bo"] {
      due = began + 24h * days * place + 1h * hours_in
      wait(due - 5m - Clock.now())
      expect inbox(since, name) == ["It's your turn"]
      wait(5m)
      expect inbox(since, name) == ["It's your turn", "Your turn ends soon"]
    }
  })
}

test "nobody is reminded of a turn that ran out while the server was down" {
  play(() => {
    _ = with_round()
    since = from_now()
    kill()
    wait(24h * 8)
    start([])
    expect inbox(since, "ann") == ["Your turn has run out"]
    expect inbox(since, "bo") == ["It's your turn"]
  })
}

test "a holder hears of their turn even if the relay refuses the letter at first" {
  play(() => {
    sale = with_offer()
    wait(1m)
    set_peer("smtp", :status(550))
    sale.choose()
    since = from_now()
    set_peer("smtp", :ok)
    wait(15m)
    expect inbox(since, "ann") == ["It's your turn"]
  })
}

test "every holder hears of new terms, even if the server is killed, and no letter has the price" {
  play(() => {
    sale = with_round()
    sale.answer(sale.ann, :pass)
    since = from_now()
    revise_offer(sale.olga, sale.id, terms_of(377_000))
    kill()
    start([])
    expect inbox(since, "ann") == ["The terms have changed", "It's your turn"]
    expect inbox(since, "bo") == ["The terms have changed"]
    expect since.outgoing_calls("MAIL").all(it => not it.contains("377,000"))
  })
}

test "everyone in a sale hears how it ended" {
  play(() => {
    sale = with_round()
    since = from_now()
    sale.answer(sale.ann, :match_offer)
    sale.finalize()
    expect inbox(since, each("ann", "olga"))
      == ["A holder has matched the offer", "The sale is final"]
    expect inbox(since, "bo") == ["The sale is final"]
  })
}

test "a holder is told when they're named or taken off" {
  play(() => {
    admin = signed_in("admin")
    id = list_manse(admin, ["ann", "bo"])
    since = from_now()
    cast.name_holders(admin, id, ["bo", "cy"])
    expect inbox(since, "ann") == ["You no longer have first refusal"]
    expect inbox(since, "bo").is_empty() and inbox(since, "cy") == ["You have first refusal"]
  })
}

test "a trustee who is a holder, or has left, isn't told of offers" {
  play(() => {
    (admin, (olga, _)) = (signed_in("admin"), invited("olga"))
    (_, (_, gone_id)) = (invited("tom", :trustee), invited("gone", :trustee))
    admin.send(Server.people.set_disabled(gone_id, true))
    id = list_manse(admin, ["tom"])
    since = from_now()
    make_offer(olga, id, terms_of(380_000))
    expect inbox(since, "admin") == ["An offer has come in"]
    expect inbox(since, each("tom", "gone")).is_empty()
  })
}

test "an odd name doesn't stop a holder's letter" {
  play(() => {
    since = from_now()
    var listing = manse(line_of(["ann"]))
    listing.details.name = each("Two\r\nlines", "A\ttab", "A \u{0} and a \u{7f}", "Église ⛪")
    _ = signed_in("admin").send(Server.properties.add(listing))
    expect inbox(since, "ann").size == 1
  })
}

test "only its buyer hears that an offer was declined" {
  play(() => {
    sale = with_offer()
    since = from_now()
    sale.trustee.send(Server.offers.decline(cast.best_offer(sale.trustee, sale.id)))
    expect inbox(since, "olga") == ["Your offer was declined"]
    expect since.outgoing_calls("MAIL").size == 1
  })
}

test "the holders hear when a round ends early, and aren't reminded of it" {
  play(() => {
    sale = with_round()
    since = from_now()
    is_called_off = each(true, false)
    if is_called_off { sale.call_off() } else { cast.withdraw_offer(sale.olga, sale.id) }
    wait(24h * 8)
    subject: Text = if is_called_off {
      "The round was called off"
    } else {
      "The offer was withdrawn"
    }

    expect inbox(since, "ann") == [copy subject] and inbox(since, "bo") == [subject]
  })
}

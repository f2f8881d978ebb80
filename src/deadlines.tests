// A holder's days wait for the letter that tells them of their turn, and their reminder is true.
import test_tabs { css }
import zone
import server/scenarios { Checkpoint, checkpoint, set_peer, wait }
import ./account { signed_in }
import ./cast { Cast, march, page_of, revise_offer, terms_of, wait_until, with_offer, with_round }
import ./main { play }
import ./mailings { from_now, inbox, letter_bodies }

with scenarios

test "a mail outage doesn't let the outsider buy from under holders who were never told" {
  play(() => {
    sale = with_offer()
    set_peer("smtp", :down)
    sale.choose()
    wait(24h * 15)
    expect sale.finalize() fails e and e.message.contains("until every holder has passed")
  })
}

// The relay goes down just before Olga's offer is chosen, on March 1 at 9:00.
fn in_outage() -> Cast {
  sale = with_offer()
  set_peer("smtp", :down)
  sale.choose()
  sale
}

// Has the relay work again, and returns when it took the letter that the turn was waiting for.
fn Cast.end_outage(self) -> Moment {
  mended = Clock.now()
  set_peer("smtp", :ok)
  wait(15m)
  entry = copy page_of(@trustee, @id).record[0]
  expect entry.text.starts_with("The letter about") and entry.at >= mended
  entry.at
}

test "after an hour, each person's page says that the days haven't begun" with test_tabs {
  play(() => {
    sale = in_outage()
    address: Href = "/properties/{sale.id}"
    wait(59m + 50s)
    office = sale.trustee.open_tab(address)
    expect office.has_text(css(".standing"), "They have until Monday, March 8, 2027")
    wait(20s)
    expect office.has_text(css(".standing"), "ann@example.com hasn't been reached")
    office.close()

    wait_until(march(16, "09:00"))
    for person in [copy sale.trustee, copy sale.ann, copy sale.bo, copy sale.olga] {
      tab = person.open_tab(address)
      expect tab.has_text(css(".standing"), "days haven't begun")
      expect tab.texts(css(".turns .outcome"))
        == ["Days haven't begun", "Waiting", "May proceed if nobody matches"]
      part = page_of(person, sale.id).card.part
      expect tab.received_text().contains("ann@") == (part is :trustee)
      expect tab.received_text().contains("Ann") == (part is not :outsider)
      expect tab.texts(css(".standing button")).join(" | ") == match part {
        :trustee => "Call off this round"
        :holder(0) => "Match $380,000 | Pass"
        :holder(_) => "Pass ahead"
        :outsider => ""
      }

      tab.visit("/")
      expect tab.is_visible("Turn 1 of 2 · Days haven't begun")
      expect tab.screen().contains("you can match or pass now") == (part == :holder(0))
      tab.close()
    }

    sale.call_off()
  })
}

test "a late letter, the reminder, the record and the next turn all go by when it went" {
  play(() => {
    sale = in_outage()
    wait_until(march(16, "09:00"))
    expect sale.standing() == "Ann, with no deadline"
    since = checkpoint()
    deadline = sale.end_outage() + 24h * 7
    expect sale.deadline() == deadline
    spelled = zone.format("Tuesday, March 23, 2027 at 9:%M AM UTC", deadline)
    expect letter_bodies(since, "ann", "It's your turn")[0].contains("You have until {spelled}.")
    went = "turn only went at this time, so their days count from it."
    expect page_of(sale.bo, sale.id).record[0].text == "The letter about Ann's {went}"
    expect page_of(sale.olga, sale.id).record[0].text == "The letter about Holder 1's {went}"

    wait_until(deadline - 48h - 90s)
    expect inbox(since, "ann") == ["It's your turn"]
    expect inbox(since, "ann") == ["It's your turn", "Your turn ends soon"]  // a minute later
    wait_until(deadline - 1s)
    expect sale.standing() == "Ann until 2027-03-23"
    wait(3s)
    expect sale.standing() == "Bo until 2027-03-30"
  })
}

test "a letter that goes within the hour changes nothing" {
  play(() => {
    sale = in_outage()
    (before, since) = (page_of(sale.trustee, sale.id), checkpoint())
    wait_until(march(1, "09:20"))
    set_peer("smtp", :ok)
    wait(2h)
    expect page_of(sale.trustee, sale.id) == before
    expect sale.deadline() == before.record[0].at + 24h * 7
    expect letter_bodies(since, "ann", "It's your turn")[0].contains("March 8, 2027 at 9:00 AM")
  })
}

test "a match counts until the deadline that a late letter set" {
  play(() => {
    sale = in_outage()
    wait_until(march(2, "15:00"))
    deadline = sale.end_outage() + 24h * 7
    expect sale.standing() == "Ann until 2027-03-09"
    is_late = each(false, true)
    wait_until(if is_late { deadline } else { deadline - 1m })
    expect is_late
      == (sale.answer(sale.ann, :match_offer) fails e and e.message.contains("run out"))
    expect (sale.standing() == "Ann matched") != is_late
  })
}

test "a late letter moves no closing date, so a holder can match one that has gone by" {
  play(() => {
    sale = with_offer()
    revise_offer(sale.olga, sale.id, terms_of(380_000, "2027-03-16"))
    set_peer("smtp", :down)
    sale.choose()
    wait_until(march(11, "09:00"))
    _ = sale.end_outage()
    expect sale.standing() == "Ann until 2027-03-18"
    wait_until(march(17, "12:00"))
    sale.answer(sale.ann, :match_offer)
    sale.finalize()
    expect page_of(sale.ann, sale.id).record[0].text
      == "The trustees finalized the sale to Ann for $380,000, closing March 16, 2027."
  })
}

test "a holder can pass without their letter, which then doesn't start the next one's days" {
  set_time_limit(2m)
  play(() => {
    var sale = with_offer()
    set_peer("smtp", :status(550))
    sale.choose()
    wait(24h * 40)
    sale = Cast { ..sale, trustee: signed_in("admin"), ann: signed_in("ann") }
    expect sale.standing() == "Ann, with no deadline"
    sale.answer(sale.ann, :pass)
    wait(24h)
    expect sale.standing() == "Bo, with no deadline"
    went = sale.end_outage()
    expect sale.standing() == "Bo until 2027-04-18" and sale.deadline() == went + 24h * 7
  })
}

test "a letter about an earlier round doesn't count, and nor does that round's reminder" {
  play(() => {
    sale = with_round()
    wait_until(march(3, "09:00"))
    set_peer("smtp", :down)
    revise_offer(sale.olga, sale.id, terms_of(390_000))
    wait_until(march(20, "09:00"))
    expect sale.standing() == "Ann, with no deadline"
    expect sale.progress().question.terms == terms_of(390_000)
    since = checkpoint()
    _ = sale.end_outage()
    expect inbox(since, "ann") == ["The terms have changed", "It's your turn"]
  })
}

test "a letter that goes after its turn has ended says so, and gives no deadline" {
  play(() => {
    sale = in_outage()
    sale.answer(sale.ann, :pass)
    wait(24h)
    since = checkpoint()
    _ = sale.end_outage()
    letter = copy letter_bodies(since, "ann", "It's your turn")[0]
    expect letter.contains("That turn ended before") and not letter.contains("You have until")
  })
}

test "whatever fails as a turn begins, its holder is told and their days then run" {
  set_time_limit(2m)
  play(() => {
    sale = with_round()
    since = from_now()
    passing = Server.rounds.answer(sale.question(), :pass)
    same_call = sale.ann.with_header("idempotency-key", "pass")
    simulate(() => {
      _ = same_call.post_call(passing)
      wait(1s)
    })

    same_call.send(passing)
    wait(2h, jumps: 20)
    expect inbox(since, "bo") == ["It's your turn"] and sale.standing() == "Bo until 2027-03-08"
  })
}

// ## A reminder that's held up

// The relay is down on March 6 from 8:50 to 9:50, so the reminder that's due at 9:00 is held up.
fn hold_up_reminder(at_9_20: fn()) -> Checkpoint {
  wait_until(march(6, "08:50"))
  since = checkpoint()
  set_peer("smtp", :down)
  wait_until(march(6, "09:20"))
  at_9_20()
  wait_until(march(6, "09:50"))
  set_peer("smtp", :ok)
  wait(15m)
  since
}

test "a reminder goes late if nothing else has happened, or only a pass ahead" {
  play(() => {
    sale = with_round()
    since = hold_up_reminder(() => {
      if each(false, true) { sale.answer(sale.bo, :pass) }
    })

    expect inbox(since, "ann") == ["Your turn ends soon"]
    expect letter_bodies(since, "ann", "ends soon")[0].contains("March 8, 2027 at 9:00 AM")
  })
}

test "a holder who has matched isn't told that she hasn't" {
  play(() => {
    sale = with_round()
    since = hold_up_reminder(() => sale.answer(sale.ann, :match_offer))
    wait(24h * 3)
    expect inbox(since, "ann") == ["A holder has matched the offer"]
  })
}

test "after new terms, a holder is only reminded of her new deadline" {
  play(() => {
    sale = with_round()
    since = hold_up_reminder(() => revise_offer(sale.olga, sale.id, terms_of(390_000)))
    wait_until(march(11, "09:18"))
    expect inbox(since, "ann") == ["The terms have changed", "It's your turn"]
    wait_until(march(11, "09:20"))
    expect inbox(since, "ann")[2..] == ["Your turn ends soon"]
    expect letter_bodies(since, "ann", "ends soon")[0].contains("March 13, 2027 at 9:20 AM")
  })
}

test "the trustees aren't reminded of a deadline that an entered answer has lifted or moved" {
  play(() => {
    (sale, una) = cast.with_paper_round()
    sale.serve(una)
    step_count = each(0..3)
    since = hold_up_reminder(() => {
      if step_count > 0 { sale.enter_answer(sale.trustee, :pass) }
      if step_count > 1 { sale.strike_out(una) }
    })

    wait_until(march(7, "12:00"))
    reminders = letter_bodies(since, each("admin", "una"), "A turn on paper ends soon")
    expect reminders.size == if step_count == 1 { 0 } else { 1 }
    deadline: Str = if step_count == 0 { "March 8, 2027 at 9:00" } else { "March 9, 2027 at 9:20" }
    expect reminders.all(it => it.contains(deadline))
  })
}

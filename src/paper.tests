import tasks
import test_tabs { BrowserTab, css }
import server/scenarios { TestClient, checkpoint, kill, set_peer, start, wait }
import ../share/terms { Proposal }
import ./account { joined }
import ./cast {
  Cast, march, on_paper, page_of, wait_until, revise_offer, terms_of, to_the_minute,
  with_paper_offer, with_two_trustees, with_paper_round,
}
import ./main { play }
import ./mailings { from_now, inbox, letter_bodies }
import ./offers

with scenarios

// ## The notice

test "the trustees are mailed as a paper turn begins, which no letter gives a deadline" {
  play(() => {
    (sale, _) = with_paper_offer()
    since = from_now()
    sale.choose()
    expect inbox(since, each("admin", "una")) == ["A notice has to be served on paper"]
    expect sale.standing() == "Edith, with no deadline" and inbox(since, "bo").is_empty()
    for secret in ["380,000", "Olga", "Glebe", sale.reference()] {
      expect since.outgoing_calls("MAIL").all(it => not it.contains(secret))
    }

    wait(24h * 19)
    expect sale.standing() == "Edith, with no deadline"
  })
}

test "the notice prints with the terms and a slip, and no buyer, other holder, menu or button"
    with test_tabs {
  play(() => {
    (sale, _) = with_paper_offer()
    cast.edit_listing(sale.trustee, sale.id, it => {
      it.details.description = "It has a walled garden."
    })

    cast.confirm_offer(sale.olga, sale.id)
    sale.choose()
    tab = sale.trustee.open_tab("/properties/{sale.id}/notice")
    expect tab.is_visible("Print")
    tab.set_printing(true)
    for part in [
      "Edith",
      "3 Glebe Row",
      "The Old Manse",
      "12 Chapel Lane",
      "It has a walled garden.",
      "$380,000",
      "June 30, 2027",
      "7 days to answer, or 10 if this notice was posted",
    ] {
      expect tab.has_text(css("main"), part)
    }

    expect tab.texts(css(".notice > .blanks span")) == ["Return the slip to", "Date of this notice"]
    for part in [sale.reference(), "I match", "I pass", "Signed"] {
      expect tab.has_text(css(".slip"), part)
    }

    for part in ["Olga", "Bo", "Print", "Back", "Sign out", "Properties"] {
      expect not tab.screen().contains(part)
    }
  })
}

test "each paper turn has a reference of its own, even on the same terms" {
  play(() => {
    (sale, _) = with_two_trustees(listing.Line {
      holders: cast.line_of(["Bo"]).holders + [on_paper("Edith")],
    })

    var seen = Set<Text>()
    for price in [390_000, 380_000, 390_000] {
      revise_offer(sale.olga, sale.id, terms_of(price))
      if seen.is_empty() { sale.choose() }
      expect sale.trustee.send(Server.paper.notice(sale.id)) is none
      sale.answer(sale.bo, :pass)
      expect sale.reference() == sale.reference() and sale.reference().size == 9
      expect seen.add(sale.reference())
    }
  })
}

test "only a trustee with no stake can open a notice" {
  play(() => {
    (sale, una) = with_paper_round()
    for staked in ["bo", "olga"] { sale.set_role(staked, :trustee) }
    expect una.send(Server.paper.notice(sale.id))?.holder == "Edith"
    for other in [copy sale.bo, copy sale.olga, joined("pat")] {
      expect other.send(Server.paper.notice(sale.id)) fails e and e.kind is :forbidden
    }
  })
}

// ## A notice that's left open

fn expect_no_notice(tab: BrowserTab, reference: Str) {
  expect tab.has_text(css("main"), "no longer stands")
  for part in ["$", reference, "I match", "Print"] { expect not tab.screen().contains(part) }
}

test "an open notice goes when new terms void it, and the next has the new price" with test_tabs {
  play(() => {
    (sale, _, una) = cast.with_long_round(listing.Line {
      holders: cast.line_of(["Ann"]).holders + [on_paper("Edith")],
    })

    sale.answer(sale.ann, :pass)
    (tab, first) = (una.open_tab("/properties/{sale.id}/notice"), sale.reference())
    expect tab.has_text(css(".slip"), first) and not tab.screen().contains("no longer stands")
    revise_offer(sale.olga, sale.id, terms_of(300_000))
    wait(5s)
    for is_printing in [true, false] {
      tab.set_printing(is_printing)
      expect_no_notice(tab, first)
    }

    sale.answer(sale.ann, :pass)
    wait(5s)
    expect tab.is_visible("Print") and sale.reference() != first
    tab.set_printing(true)
    for part in ["$300,000", sale.reference()] { expect tab.has_text(css(".slip"), part) }
    for part in ["$380,000", first, "no longer stands"] { expect not tab.screen().contains(part) }
  })
}

type Ending = new_terms | withdrawal | call_off | lapse | pass | matching | sale

test "however a paper turn ends, and whoever is next, an open page drops its notice and says so"
    with test_tabs {
  (ending, next, is_hidden) = (
    each(Ending.all),
    each(cast.line_of(["Bo"]).holders[0], on_paper("Walter", id: 101)),
    each(false, true),
  )
  play(() => {
    (sale, una) = with_two_trustees(listing.Line { holders: [on_paper("Edith"), next], days: 1 })
    sale.choose()
    sale.serve(una)
    wait(24h - 1m)
    (tab, first) = (una.open_tab("/properties/{sale.id}/notice"), sale.reference())
    expect tab.has_text(css(".slip"), first) and not tab.screen().contains("no longer stands")
    if is_hidden { tab.hide() }
    match ending {
      :new_terms => revise_offer(sale.olga, sale.id, terms_of(300_000))
      :withdrawal => cast.withdraw_offer(sale.olga, sale.id)
      :call_off => sale.call_off()
      :lapse => wait(2m)
      :pass | :matching | :sale => {
        sale.enter_answer(sale.trustee, if ending is :pass { :pass } else { :match_offer })
        sale.confirm(una)
        if ending is :sale { sale.finalize() }
      }
    }

    if is_hidden { tab.show() }
    wait(5s)
    if page_of(sale.trustee, sale.id).card.desk is some(desk) {
      expect tab.has_text(css("main"), "no longer stands") and not tab.screen().contains(first)
      expect tab.has_text(css(".slip"), desk.reference)
    } else {
      expect_no_notice(tab, first)
    }
  })
}

test "a page drops its notice once its reader is no longer a trustee, and can't follow the turn"
    with test_tabs {
  play(() => {
    (sale, una) = with_paper_round()
    tab = una.open_tab("/properties/{sale.id}/notice")
    sale.set_role("una", :member)
    wait(5s)
    for part in ["$", sale.reference(), "Print", "no longer stands"] {
      expect not tab.screen().contains(part)
    }
  })
}

// ## Serving it

test "the days begin when a second trustee confirms the notice, and then run out" {
  play(() => {
    (sale, una) = with_paper_round()
    wait_until(march(20, "09:00"))
    since = checkpoint()
    sale.enter_notice(sale.trustee)
    expect inbox(since, "una") == ["An entry needs confirming"] and inbox(since, "admin").is_empty()
    expect sale.confirm(sale.trustee) fails e and e.message.contains("another trustee has to")
    expect sale.enter_notice(una) fails e and e.message.contains("already awaits confirmation")
    expect sale.standing() == "Edith, with no deadline"
      and sale.record_since_choice(sale.bo).is_empty()

    wait_until(march(21, "10:00"))
    sale.confirm(una)
    expect to_the_minute(sale.deadline()) == "March 28 at 10:00"
    expect sale.enter_notice(una) fails e and e.message == "This notice has been served."
    reminder = "A turn on paper ends soon"
    wait_until(march(26, "09:58"))
    expect not inbox(since, "admin").has(reminder)
    wait_until(march(26, "10:00"))
    for name in ["admin", "una"] {
      expect inbox(since, name).has(reminder)
      expect letter_bodies(since, name, reminder)[0].contains("March 28, 2027 at 10:00 AM")
    }

    wait_until(march(28, "09:59"))
    expect sale.standing() == "Edith until 2027-03-28"
    wait(65s)
    expect sale.standing() == "Bo until 2027-04-04" and inbox(since, "bo") == ["It's your turn"]
    expect sale.record_since_choice(una) == [
      "Admin (admin@example.com) entered that Edith's notice on paper was handed over.",
      "una (una@example.com) confirmed that Edith's notice on paper was handed over.",
      "Edith ran out of time.",
    ]
    expect sale.record_since_choice(sale.olga) == [
      "The trustees confirmed that Holder 1's notice on paper was handed over.",
      "Holder 1 ran out of time.",
    ]
  })
}

test "a posted notice gives 3 more days, which the reminder goes by" {
  play(() => {
    (sale, una) = with_two_trustees(cast.edith_and([], days: 1))
    sale.choose()
    (delivery, deadline, reminded): (Delivery, Str, Moment) = each(
      (:handed_over, "March 3 at 10:00", march(2, "22:00")),
      (:posted, "March 6 at 10:00", march(4, "10:00")),
    )

    sale.enter_notice(sale.trustee, delivery)
    wait_until(march(2, "10:00"))
    sale.confirm(una)
    expect to_the_minute(sale.deadline()) == deadline
    since = checkpoint()
    wait_until(reminded - 2m)
    expect inbox(since, "una").is_empty()
    wait_until(reminded)
    expect inbox(since, "una") == ["A turn on paper ends soon"]
  })
}

test "a notice that's struck out starts nothing, and its confirmation doesn't fit the next entry" {
  play(() => {
    (sale, una) = with_paper_round()
    sale.enter_notice(sale.trustee)
    confirming = Server.paper.confirm(sale.entry())
    sale.strike_out(if each(true, false) { copy una } else { copy sale.trustee }, "She was away.")
    expect una.send(confirming) fails e and e.message.contains("no longer awaits")
    sale.enter_notice(sale.trustee)
    expect una.send(confirming) fails e and e.message.contains("no longer awaits")
    expect to_the_minute(sale.deadline()) == "none" and sale.record_since_choice(sale.bo).is_empty()
    expect sale.record_since_choice(una)[1].ends_with(
      "struck out the entry that Edith's notice on paper was handed over: “She was away.”"
    )
  })
}

test "an entry outlasts its trustee's role, but not their taking a stake" {
  play(() => {
    (sale, una) = with_paper_round()
    sale.enter_notice(una)
    sale.set_role("una", :member)
    if each(true, false) {
      sale.confirm(sale.trustee)
    } else {
      cast.make_offer(una, sale.id, terms_of(1))
      expect sale.confirm(sale.trustee) fails e and e.message.contains("now has a stake")
      sale.strike_out(sale.trustee)
    }
  })
}

// ## Answers

test "a match that's entered in time counts once it's confirmed, even past the deadline" {
  play(() => {
    (sale, una) = with_paper_round()
    expect sale.enter_answer(una, :match_offer) fails e and e.message.contains("until the notice")
    sale.enter_notice(sale.trustee, :posted)
    expect sale.enter_answer(una, :match_offer) fails e and e.kind is :invalid
    wait_until(march(2, "10:00"))
    sale.confirm(una)
    expect to_the_minute(sale.deadline()) == "March 12 at 10:00"
    matching = Server.paper.enter_answer(sale.turn(), :match_offer, sale.reference())
    if each(false, true) {
      wait_until(page_of(una, sale.id).card.deadline else never)
      expect una.send(matching) fails e and e.kind is :invalid
      return
    }

    wait_until(march(12, "09:59"))
    una.send(matching)
    wait_until(march(14, "10:00"))
    expect sale.standing() == "Edith, with no deadline"
    expect sale.finalize() fails e and e.message.contains("until every holder has passed")
    for person in [copy sale.bo, copy sale.olga] {
      expect page_of(person, sale.id).card.paper == :being_checked
    }

    expect sale.confirm(una) fails e and e.kind is :forbidden
    since = checkpoint()
    sale.confirm(sale.trustee)
    expect inbox(since, "olga") == ["A holder has matched the offer"]
    expect revise_offer(sale.olga, sale.id, terms_of(390_000)) fails e
      and e.message.starts_with("A holder has matched")
    sale.finalize()
    expect sale.record_since_choice(una)[2..] == [
      "una (una@example.com) entered that Edith matched on paper.",
      "Admin (admin@example.com) confirmed that Edith matched on paper.",
      "Admin (admin@example.com) finalized the sale to Edith for $380,000, closing June 30, 2027.",
    ]
    expect sale.record_since_choice(sale.olga)[..2] == [
      "The trustees confirmed that Holder 1's notice on paper was posted.",
      "The trustees confirmed that Holder 1 matched on paper.",
    ]
  })
}

// Edith is served on March 2 at 10:00, and the admin enters her pass on March 3 at 9:00.
fn with_entered_pass() -> (Cast, TestClient) {
  (sale, una) = with_paper_round()
  wait_until(march(2, "10:00"))
  sale.serve(una)
  expect to_the_minute(sale.deadline()) == "March 9 at 10:00"
  wait_until(march(3, "09:00"))
  sale.enter_answer(sale.trustee, :pass)
  (sale, una)
}

test "striking out a late answer leaves 3 days, and only the trustees read of it" {
  play(() => {
    (sale, una) = with_entered_pass()
    expect sale.enter_answer(una, :match_offer) fails e and e.message.contains("already awaits")
    since = from_now()
    wait_until(march(10, "12:00"))
    sale.strike_out(una, "It isn't signed.")
    expect to_the_minute(sale.deadline()) == "March 13 at 12:00"
      and inbox(since, "admin").is_empty()
    expect sale.record_since_choice(sale.trustee)[2..] == [
      "Admin (admin@example.com) entered that Edith passed on paper.",
      "una (una@example.com) struck out the entry that Edith passed on paper: “It isn't signed.”",
    ]
    for person in [copy sale.bo, copy sale.olga] {
      expect sale.record_since_choice(person).size == 1
    }

    wait_until(march(11, "12:00"))
    expect inbox(since, "admin") == ["A turn on paper ends soon"]
    wait_until(march(13, "11:59"))
    if each(true, false) {
      sale.enter_answer(una, :match_offer)
    } else {
      wait(65s)
      expect sale.standing() == "Bo until 2027-03-20"
    }
  })
}

test "striking out an early answer leaves the deadline as it was" {
  play(() => {
    (sale, una) = with_entered_pass()
    wait_until(march(3, "12:00"))
    sale.strike_out(una)
    expect to_the_minute(sale.deadline()) == "March 9 at 10:00"
  })
}

test "new terms, a withdrawal or calling off voids the notice and the entry" {
  play(() => {
    (sale, una) = with_entered_pass()
    (first, confirming) = (sale.reference(), Server.paper.confirm(sale.entry()))
    serving = Server.paper.enter_notice(sale.turn(), :handed_over)
    match each(0..3) {
      0 => for price in [390_000, 380_000] { revise_offer(sale.olga, sale.id, terms_of(price)) }
      1 => {
        cast.withdraw_offer(sale.olga, sale.id)
        cast.make_offer(sale.olga, sale.id, terms_of(380_000))
        sale.choose()
      }
      else => {
        sale.call_off()
        sale.choose()
      }
    }

    expect una.send(confirming) fails e and e.message.contains("no longer awaits")
    expect una.send(serving) fails e and e.message.contains("that notice is void")
    expect sale.standing() == "Edith, with no deadline" and sale.reference() != first
    sale.serve(una)
    expect una.send(Server.paper.enter_answer(sale.turn(), :pass, first)) fails e
      and e.message.starts_with("That isn't the reference")
    sale.enter_answer(sale.trustee, :pass)
    expect una.send(confirming) fails e and e.message.contains("no longer awaits")
    wait_until(march(5, "15:00"))
    sale.confirm(una)
    expect sale.standing() == "Bo until 2027-03-12"
      and to_the_minute(sale.deadline()) == "March 12 at 15:00"
  })
}

test "nothing can be entered for a holder who was named by email, even while the relay is down" {
  play(() => {
    (sale, una) = with_entered_pass()
    reference = sale.reference()
    set_peer("smtp", each(:ok, :down))
    sale.confirm(una)
    wait(2h)
    refusal = "It isn't the turn of a holder on paper."
    expect sale.enter_notice(una) fails e and e.message == refusal
    expect una.send(Server.paper.enter_answer(sale.turn(), :pass, reference)) fails e
      and e.message == refusal
  })
}

fn Cast.expect_kept_out(self, staked: TestClient) {
  expect @confirm(staked) fails e and e.kind is :forbidden
  expect @strike_out(staked) fails e and e.kind is :forbidden
  expect page_of(staked, @id).card.desk is none
}

test "a trustee with a stake can't enter, confirm or strike out, and isn't mailed" {
  play(() => {
    (sale, una) = with_paper_offer()
    for name in ["bo", "olga"] { sale.set_role(name, :trustee) }
    (staked, since) = (if each(true, false) { copy sale.bo } else { copy sale.olga }, from_now())
    sale.choose()
    expect sale.enter_notice(staked) fails e and e.kind is :forbidden
    sale.enter_notice(una)
    sale.expect_kept_out(staked)
    sale.confirm(sale.trustee)
    wait(24h * 6)
    expect sale.enter_answer(staked, :pass) fails e and e.kind is :forbidden
    sale.enter_answer(una, :pass)
    sale.expect_kept_out(staked)
    expect inbox(since, "bo").is_empty() and inbox(since, "olga") == ["Your offer was chosen"]
  })
}

test "when a confirmation races a striking out or new terms, just one of them is taken" {
  set_time_limit(2m)
  is_struck = each(true, false)
  play(() => {
    simulate(only: [], () => {
      (sale, una) = with_paper_round()
      sale.serve(una)
      sale.enter_answer(sale.trustee, :match_offer)
      (entry, was) = (sale.entry(), copy page_of(sale.olga, sale.id).offers[0].proposal)
      change = calls.Edit.of(was, Proposal { terms: terms_of(450_000) })
      revising = Server.offers.revise(sale.id, cast.seen_wording(sale.olga, sale.id), change)
      replies = tasks.map_index(2, i => {
        if i == 0 {
          una.post_call(Server.paper.confirm(entry))
        } else if is_struck {
          sale.trustee.post_call(Server.paper.strike_out(entry, "It isn't signed."))
        } else {
          sale.olga.post_call(revising)
        }
      })

      is_matched = replies[0].status() == 200
      expect is_matched != (replies[1].status() == 200)
      expect (sale.standing() == "Edith matched") == is_matched
    })
  })
}

test "an entry outlasts a restart, and is confirmed once even if the server crashes" {
  set_time_limit(2m)
  play(() => {
    (sale, una) = with_paper_round()
    sale.serve(una)
    sale.enter_answer(sale.trustee, :pass)
    kill()
    start([])
    confirming = Server.paper.confirm(sale.entry())
    same_call = una.with_header("idempotency-key", "confirm")
    _ = simulate(() => same_call.post_call(confirming))
    same_call.send(confirming)
    expect sale.standing() == "Bo until 2027-03-08" and sale.record_since_choice(sale.bo).size == 2
  })
}

// ## Beside a holder who passes ahead

test "a paper holder waits for their turn, which begins as the one before it is passed"
    with test_tabs {
  play(() => {
    var line = cast.line_of(["Ann", "Bo"], days: 14)
    line.holders.push(on_paper("Edith"))
    (sale, _, una) = cast.with_long_round(line)
    ediths =
      Seen.of(TurnRef { property_id: sale.id, turn: Turn { ..sale.turn().value.turn, place: 2 } })
    for entering in [
      Server.paper.enter_notice(ediths, :handed_over),
      Server.paper.enter_answer(ediths, :pass, "0000-0000"),
    ] {
      expect una.send(entering) fails e and e.message == "It isn't the turn of a holder on paper."
    }

    since = checkpoint()
    sale.answer(sale.bo, :pass)
    expect sale.progress().latest_end is none
    sale.answer(sale.ann, :pass)
    expect inbox(since, each("admin", "una")) == ["A notice has to be served on paper"]
    expect inbox(since, "bo").is_empty() and sale.standing() == "Edith, with no deadline"

    tab = una.open_tab("/properties/{sale.id}/notice")
    for part in ["Edith", "3 Glebe Row", "Return the slip to", "Date of this notice"] {
      expect tab.has_text(css("main"), part)
    }

    expect not tab.screen().contains("Ann") and not tab.screen().contains("Bo")
  })
}

test "a pass ahead leaves a paper turn as it was, and counts once that turn's answer is confirmed" {
  play(() => {
    (sale, una) = with_two_trustees(cast.edith_and(["Bo"], days: 14))
    sale.choose()
    (since, steps_first) = (from_now(), each(0..4))
    for step in 0..4 {
      if step == steps_first {
        before = page_of(una, sale.id).card
        sale.answer(sale.bo, :pass)
        expect page_of(una, sale.id).card == before
      }

      match step {
        0 => sale.enter_notice(sale.trustee)
        1 => sale.confirm(una)
        2 => sale.enter_answer(sale.trustee, :pass)
        else => expect sale.finalize() fails e and e.message.contains("until every holder has")
      }
    }

    sale.confirm(una)
    expect sale.record_since_choice(sale.olga).reversed()[..2]
      == ["Holder 2 passed.", "The trustees confirmed that Holder 1 passed on paper."]
    expect inbox(since, "bo").is_empty() and sale.standing() == "cleared"
    sale.finalize()
  })
}

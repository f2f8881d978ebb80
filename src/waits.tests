import calls { Edit }
import email { Email }
import test_tabs { css }
import server/scenarios { checkpoint, kill, start, wait }
import ../share/listing { Name }
import ./account { joined }
import ./cast {
  Cast, edith_and, line_of, on_paper, with_paper_round, manse, march, name_holders, page_of,
  set_line, terms_of, wait_until, with_offer, with_round,
}
import ./main { play, play_in }
import ./mailings { from_now, inbox, letter_bodies }
import ./offers
import ./properties

with scenarios

test "a trustee can't undo a match at once by taking its holder off" {
  play(() => {
    sale = with_round()
    sale.answer(sale.ann, :match_offer)
    sale.call_off()
    name_holders(sale.trustee, sale.id, [])
    expect sale.choose() fails e and e.kind is :invalid
    expect sale.standing() == "no round"
  })
}

fn Cast.expect_wait(self, end: Str) {
  expect @choose() fails e
    and e.message == "A holder lost their place, so no offer can be chosen until {end}."
}

test "the wait is 14 days, and the letter, the trustees' page and the refusal say when it ends"
    with test_tabs {
  play(() => {
    sale = with_round()
    sale.answer(sale.ann, :match_offer)
    wait_until(march(1, "10:00"))
    sale.call_off()
    since = checkpoint()
    name_holders(sale.trustee, sale.id, ["Bo"])
    wait(1m)
    end = "Monday, March 15, 2027 at 10:00 AM UTC"
    expect letter_bodies(since, "ann", "You no longer have first refusal")[0]
      .contains("until {end}.")
    kill()
    start([])

    wait_until(march(15, "09:59"))
    sale.expect_wait(end)
    expect page_of(sale.bo, sale.id).wait_end is none
      and page_of(sale.olga, sale.id).wait_end is none
    tab = sale.trustee.open_tab("/properties/{sale.id}")
    expect tab.has_text(
      css(".standing"),
      "no offer can be chosen until Monday, March 15, 2027 at 10:00",
    )
    expect not tab.is_visible("Choose Olga's offer") and tab.is_visible("Decline Olga's offer")
    wait_until(march(15, "10:00") + 5s)
    tab.click("Choose Olga's offer")
    tab.click("Yes, choose it")
    expect sale.standing() == "Bo until 2027-03-22"
  })
}

test "each removal has its own wait, which only the lost place or an earlier one ends" {
  play(() => {
    sale = with_round()
    sale.call_off()
    wait_until(march(1, "10:00"))
    name_holders(sale.trustee, sale.id, ["Bo"])
    wait_until(march(5, "10:00"))
    name_holders(sale.trustee, sale.id, [])
    sale.expect_wait("Friday, March 19, 2027 at 10:00 AM UTC")
    wait(24h)
    name_holders(sale.trustee, sale.id, ["Bo"])
    sale.expect_wait("Monday, March 15, 2027 at 10:00 AM UTC")

    name_holders(sale.trustee, sale.id, ["Bo", "Ann"])
    sale.expect_wait("Monday, March 15, 2027 at 10:00 AM UTC")

    // That gives Ann her place back, and so Bo loses the one that he had moved up to.
    name_holders(sale.trustee, sale.id, ["Ann", "Bo"])
    sale.expect_wait("Saturday, March 20, 2027 at 10:00 AM UTC")
  })
}

test "there's no wait once everyone is back in their place, or for mending a mistyped address" {
  play(() => {
    sale = with_offer()
    name_holders(sale.trustee, sale.id, [])
    wait(24h * 5)
    var mistyped = line_of(["Ann", "Bo", "Cy"])
    mistyped.holders[2].email = Email.read("cy@exmaple.com") else never
    set_line(sale.trustee, sale.id, mistyped)
    name_holders(sale.trustee, sale.id, ["Ann", "Bo", "Cy"])
    sale.choose()
    expect sale.standing() == "Ann until 2027-03-13"
  })
}

test "giving a place another address starts a wait, afresh each time, told by the church's clock" {
  play_in("CST6CDT,M3.2.0,M11.1.0", () => {
    sale = with_offer()
    var swapped = line_of(["Ann", "Bo"])
    swapped.holders[0].email = cast.address_of("mal")
    set_line(sale.trustee, sale.id, swapped)
    sale.expect_wait("Monday, March 15, 2027 at 4:00 AM CDT")
    wait(24h)
    name_holders(sale.trustee, sale.id, ["Ann", "Bo"])
    set_line(sale.trustee, sale.id, swapped)
    sale.expect_wait("Tuesday, March 16, 2027 at 4:00 AM CDT")
  })
}

test "there's no wait for new days or a new name, or for a holder who only joins afterward" {
  play(() => {
    (sale, since) = (with_offer(), checkpoint())
    name_holders(sale.trustee, sale.id, ["Ann", "Bo", "Cy"])
    var renamed = line_of(["Ann", "Bo"])
    renamed.holders[0].name = "Annie"
    set_line(sale.trustee, sale.id, each(line_of(["Ann", "Bo"], days: 1), renamed))
    _ = joined("cy")
    sale.choose()
    expect not letter_bodies(since, "cy", "You no longer have first refusal")[0].contains("until")
  })
}

test "during a wait, offers can be made, changed, withdrawn and declined, and others chosen elsewhere" {
  play(() => {
    (sale, pat) = (with_offer(), joined("pat"))
    other_id = cast.list_at(sale.trustee, "1 Mill Road", ["Bo"])
    name_holders(sale.trustee, sale.id, [])
    cast.make_offer(pat, sale.id, terms_of(350_000))
    cast.revise_offer(pat, sale.id, terms_of(360_000))
    cast.withdraw_offer(pat, sale.id)
    sale.trustee.send(Server.offers.decline(cast.best_offer(sale.olga, sale.id)))
    cast.make_offer(pat, other_id, terms_of(350_000))
    cast.choose_offer(sale.trustee, cast.best_offer(pat, other_id))
  })
}

test "the form warns of a wait before it's saved, and only if there will be one" with test_tabs {
  play(() => {
    sale = with_offer()
    name_holders(sale.trustee, sale.id, ["Ann", "Bo", "Cy"])
    tab = sale.trustee.open_tab("/properties/{sale.id}/edit")
    tab.click("Remove holder 3")
    tab.type("Name of holder 1", "Annie")
    tab.type("Email of holder 1", "ANN@example.com")
    expect tab.count(css(".alert.warning")) == 0
    tab.type("Email of holder 1", "mal@example.com")
    tab.click("Remove holder 2")
    expect tab.texts(css(".alert.warning")) == [
      "Saving takes off ann@example.com, bo@example.com. They'll be told, and no offer can be chosen for 14 days unless you put them back.",
    ]

    tab.click("Save")
    expect tab.has_text(css(".standing"), "until Monday, March 15, 2027")
  })
}

// ## Moves

test "a trustee can't undo a match at once by naming the buyer first" {
  play(() => {
    sale = with_round()
    sale.answer(sale.ann, :match_offer)
    wait_until(march(1, "10:00"))
    sale.call_off()
    since = checkpoint()
    name_holders(sale.trustee, sale.id, ["Olga", "Ann", "Bo"])
    end = "Monday, March 15, 2027 at 10:00 AM UTC"
    for name in ["ann", "bo"] {
      expect inbox(since, name).has("You have a later place")
      expect letter_bodies(since, name, "You have a later place")[0].contains("until {end}.")
    }

    wait_until(march(15, "09:59"))
    sale.expect_wait(end)
    wait(65s)
    sale.choose()
  })
}

test "taking off someone who was put first ends the others' waits, and only they are mailed" {
  play(() => {
    sale = with_offer()
    name_holders(sale.trustee, sale.id, ["Ann", "Bo", "Di"])
    since = from_now()
    name_holders(sale.trustee, sale.id, ["Cy", "Ann", "Bo", "Di"])
    sale.expect_wait("Monday, March 15, 2027 at 9:01 AM UTC")
    name_holders(sale.trustee, sale.id, ["Ann", "Bo", "Di"])
    sale.choose()
    expect inbox(since, "bo") == ["You have a later place"] and inbox(since, "di").is_empty()
  })
}

test "each move has its own wait, and its letter gives that one's end" {
  play(() => {
    sale = with_offer()
    name_holders(sale.trustee, sale.id, ["Ann"])
    wait_until(march(16, "10:00"))
    name_holders(sale.trustee, sale.id, ["Cy", "Ann"])
    wait_until(march(17, "10:00"))
    since = checkpoint()
    name_holders(sale.trustee, sale.id, ["Cy", "Di", "Ann"])
    sale.expect_wait("Wednesday, March 31, 2027 at 10:00 AM UTC")
    wait(1m)
    expect letter_bodies(since, "ann", "You have a later place")[0].contains("March 31")
    name_holders(sale.trustee, sale.id, ["Cy", "Ann"])
    sale.expect_wait("Tuesday, March 30, 2027 at 10:00 AM UTC")
    name_holders(sale.trustee, sale.id, ["Ann", "Cy"])
    sale.choose()
  })
}

test "the form warns of a move" with test_tabs {
  play(() => {
    sale = with_offer()
    tab = sale.trustee.open_tab("/properties/{sale.id}/edit")
    tab.press_in("Move holder 2", "space")
    tab.press("arrowup")
    tab.press("space")
    expect tab.texts(css(".alert.warning")) == [
      "Saving moves ann@example.com to a later place. They'll be told, and no offer can be chosen for 14 days unless you put them back.",
    ]
  })
}

// ## Holders on paper

fn with_first(holder: Holder) -> Line {
  var line = edith_and(["Bo"])
  line.holders[0] = holder
  line
}

test "a paper holder only has a wait once they've been served, and the page says to write to them"
    with test_tabs {
  play(() => {
    (sale, una) = with_paper_round()
    sale.enter_notice(una)
    sale.call_off()
    set_line(sale.trustee, sale.id, with_first(on_paper("Edith", "5 Glebe Row")))
    sale.choose()
    sale.serve(una)
    wait_until(march(5, "10:00"))
    sale.call_off()

    tab = sale.trustee.open_tab("/properties/{sale.id}/edit")
    tab.type("Postal address of holder 1", "5 GLEBE ROW ")
    expect tab.count(css(".alert.warning")) == 0
    tab.type("Postal address of holder 1", "")
    tab.type("Email of holder 1", "edith@example.com")
    expect tab.texts(css(".alert.warning")) == [
      "Saving takes off Edith at 5 Glebe Row. No offer can be chosen for 14 days unless you put them back. Only those with an email address will be told, so write to Edith at 5 Glebe Row.",
    ]

    tab.click("Save")
    sale.expect_wait("Friday, March 19, 2027 at 10:00 AM UTC")
    expect tab.has_text(css(".standing"), "Please write to Edith at 5 Glebe Row")
    expect page_of(sale.bo, sale.id).to_write_to.is_empty()
    set_line(sale.trustee, sale.id, with_first(on_paper("Edith", "5 Glebe Row")))
    expect page_of(una, sale.id).to_write_to.is_empty()
    sale.choose()
  })
}

test "a new name, a new address or a later place starts a served holder's wait, on that property" {
  play(() => {
    (sale, una) = with_paper_round()
    other_id =
      sale.trustee.send(Server.properties.add(manse(edith_and([]), address: "1 Mill Road")))
    sale.serve(una)
    sale.call_off()
    line = each(with_first(on_paper("Edie")), with_first(on_paper("Edith", "5 Glebe Row")), Line {
      holders: edith_and(["Bo"]).holders.reversed(),
    })

    set_line(sale.trustee, sale.id, line)
    sale.expect_wait("Monday, March 15, 2027 at 9:00 AM UTC")
    expect page_of(una, sale.id).to_write_to == ["Edith at 3 Glebe Row"]
    name_holders(una, other_id, [])
    expect page_of(una, other_id).wait_end is none
    wait(24h * 14)
    expect page_of(una, sale.id).to_write_to.is_empty()
  })
}

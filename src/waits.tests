import calls { Edit }
import test_tabs { css }
import server/scenarios { checkpoint, kill, start, wait }
import ./account { joined }
import ./cast {
  Cast, line_of, manse, march, name_holders, page_of, terms_of, wait_until, with_offer, with_round,
}
import ./main { play, play_in }
import ./notices { letter_bodies }
import ./offers
import ./properties

with scenarios

test "a trustee can't undo a match at once by taking its holder off" {
  play(() => {
    sale = with_round()
    sale.answer(sale.ann, :match_offer)
    sale.call_off()
    expect name_holders(sale.trustee, sale.id, []).status() == 200
    expect sale.choose() fails e and e.kind is :invalid
    expect sale.standing() == "no round"
  })
}

fn Cast.set_line(self, line: Line) {
  change = Edit.of(@trustee.send(Server.properties.to_edit(@id)), manse(line))
  _ = @trustee.send(Server.properties.update(@id, change))
}

fn Cast.expect_wait(self, end: Str) {
  expect @choose() fails e
    and e.message == "A holder was taken off, so no offer can be chosen until {end}."
}

test "the wait is 14 days, and the letter, the trustees' page and the refusal say when it ends"
    with test_tabs {
  play(() => {
    sale = with_round()
    sale.answer(sale.ann, :match_offer)
    wait_until(march(1, "10:00"))
    sale.call_off()
    since = checkpoint()
    sale.set_line(line_of(["Bo"]))
    wait(1m)
    end = "Monday, March 15, 2027 at 10:00 AM UTC"
    expect letter_bodies(since, "ann", "You no longer have first refusal")[0]
      .contains("until {end}.")
    kill()
    start([])

    wait_until(march(15, "09:59"))
    sale.expect_wait(end)
    expect page_of(sale.bo, sale.id).wait_end is none
      and page_of(sale.olga, sale.id).wait_end is none
    tab = sale.trustee.open_tab("/properties/{sale.id}")
    expect tab.has_text(
      css(".standing"),
      "no offer can be chosen until Monday, March 15, 2027 at 10:00",
    )
    expect not tab.is_visible("Choose Olga's offer") and tab.is_visible("Decline Olga's offer")
    wait_until(march(15, "10:00") + 5s)
    tab.click("Choose Olga's offer")
    tab.click("Yes, choose it")
    expect sale.standing() == "Bo until 2027-03-22"
  })
}

test "each address has its own wait, which naming it again ends" {
  play(() => {
    sale = with_round()
    sale.call_off()
    wait_until(march(1, "10:00"))
    sale.set_line(line_of(["Bo"]))
    wait_until(march(5, "10:00"))
    sale.set_line(line_of([]))
    sale.expect_wait("Friday, March 19, 2027 at 10:00 AM UTC")
    wait(24h)
    sale.set_line(line_of(["Bo"]))
    sale.expect_wait("Monday, March 15, 2027 at 10:00 AM UTC")

    var mistyped = line_of(["Bo", "Ann", "Cy"])
    mistyped.holders[2].email = Email.read("cy@exmaple.com") else never
    sale.set_line(mistyped)
    sale.set_line(line_of(["Bo", "Ann", "Cy"]))
    sale.choose()
    expect sale.standing() == "Bo until 2027-03-13"
  })
}

test "giving a place another address starts a wait, afresh each time, told by the church's clock" {
  play_in("CST6CDT,M3.2.0,M11.1.0", () => {
    sale = with_offer()
    var swapped = line_of(["Ann", "Bo"])
    swapped.holders[0].email = cast.address_of("mal")
    sale.set_line(swapped)
    sale.expect_wait("Monday, March 15, 2027 at 4:00 AM CDT")
    wait(24h)
    sale.set_line(line_of(["Ann", "Bo"]))
    sale.set_line(swapped)
    sale.expect_wait("Tuesday, March 16, 2027 at 4:00 AM CDT")
  })
}

test "there's no wait for a new order, days or name, or for a holder who only joins afterward" {
  play(() => {
    (sale, since) = (with_offer(), checkpoint())
    sale.set_line(line_of(["Ann", "Bo", "Cy"]))
    var renamed = line_of(["Ann", "Bo"])
    renamed.holders[0].name = "Annie"
    sale.set_line(each(line_of(["Bo", "Ann"]), line_of(["Ann", "Bo"], days: 1), renamed))
    _ = joined("cy")
    sale.choose()
    expect not letter_bodies(since, "cy", "You no longer have first refusal")[0].contains("until")
  })
}

test "during a wait, offers can be made, changed, withdrawn and declined, and others chosen elsewhere" {
  play(() => {
    (sale, pat) = (with_offer(), joined("pat"))
    other_id = cast.list_manse(sale.trustee, ["Bo"])
    sale.set_line(line_of([]))
    cast.make_offer(pat, sale.id, terms_of(350_000))
    cast.revise_offer(pat, sale.id, terms_of(360_000))
    cast.withdraw_offer(pat, sale.id)
    sale.trustee.send(Server.offers.decline(cast.best_offer(sale.olga, sale.id)))
    cast.make_offer(pat, other_id, terms_of(350_000))
    cast.choose_offer(sale.trustee, cast.best_offer(pat, other_id))
  })
}

test "the form warns of a wait before it's saved, and only if there will be one" with test_tabs {
  play(() => {
    sale = with_offer()
    sale.set_line(line_of(["Ann", "Bo", "Cy"]))
    tab = sale.trustee.open_tab("/properties/{sale.id}/edit")
    tab.click("Remove holder 3")
    tab.type("Name of holder 1", "Annie")
    tab.type("Email of holder 1", "ANN@example.com")
    expect tab.count(css(".alert.warning")) == 0
    tab.type("Email of holder 1", "mal@example.com")
    tab.click("Remove holder 2")
    expect tab.texts(css(".alert.warning")) == [
      "Saving takes off ann@example.com, bo@example.com. They'll be told, and no offer can be chosen for 14 days unless you put them back.",
    ]

    tab.click("Save")
    expect tab.has_text(css(".standing"), "until Monday, March 15, 2027")
  })
}

// What each person sees as a sale goes on, and what happens when their screen is behind.
import test_tabs { BrowserTab, css }
import server/scenarios { TestClient, anonymous, wait }
import ./account { joined, signed_in }
import ./cast { Cast, revise_offer, terms_of, with_offer, with_round, withdraw_offer }
import ./main { play }
import ./people { invited }

with scenarios, test_tabs

fn Cast.open_for(self, person: TestClient) -> BrowserTab { person.open_tab("/properties/{@id}") }

fn headline(tab: BrowserTab) -> Text { tab.texts(css(".standing h2")).join("") }

test "a sale goes from a chosen offer, through a pass and a match, to its end" {
  play(() => {
    sale = with_offer()
    (office, ann, bo) =
      (sale.open_for(sale.trustee), sale.open_for(sale.ann), sale.open_for(sale.bo))
    expect headline(bo) == "You're 2nd in line"
    office.click("Choose Olga's offer")
    expect office.has_text(css("dialog"), "Ann's 7 days to match will begin now.")
    office.click("Yes, choose it")
    wait(5s)
    expect headline(office) == "Waiting for Ann" and not office.screen().contains("Finalize")
    expect headline(bo) == "Waiting for Ann" and buttons(bo) == ["Pass ahead"]
    expect ann.texts(css(".standing dd")) == ["$380,000", "June 30, 2027"]

    ann.click("Pass")
    expect ann.has_text(css("dialog"), "chance to buy for $380,000, closing June 30, 2027.")
    ann.click("Yes, pass")
    wait(5s)
    expect headline(bo) == "It's your turn" and not bo.screen().contains("Olga")
    bo.click("Match $380,000")
    expect bo.has_text(css("dialog"), "you'll buy for $380,000, closing June 30, 2027.")
    bo.click("Yes, match it")
    wait(5s)
    olga = sale.open_for(sale.olga)
    expect headline(bo) == "You matched the offer"
    expect headline(olga) == "Holder 2 matched the offer" and not olga.is_visible("Change offer")

    office.click("Finalize sale to Bo")
    expect office.has_text(css("dialog"), "The terms are $380,000, closing June 30, 2027.")
    office.click("Yes, finalize")
    wait(5s)
    expect [office, ann, bo, olga].map(headline)
      == ["Sold to Bo", "Sold to Bo", "Sold to you", "Sold to Holder 2"]
    expect headline(sale.open_for(joined("pat"))) == "This property has been sold"
  })
}

test "the turns show each deadline, and when the outsider may proceed" {
  play(() => {
    sale = with_round()
    wait(50h + 30m)
    sale.answer(sale.ann, :pass)
    wait(29h + 30m)
    tab = sale.open_for(sale.olga)
    expect tab.texts(css(".turns .outcome small")).map(plain) == [
      "Mar 3, 2027, 11:30 AM",
      "Until Mar 10, 2027, 11:30 AM",
      "By Mar 10, 2027, 11:30 AM at the latest",
    ]
    expect tab.texts(css(".turns .badge")) == ["Passed", "5 days, 18 hr left"]
    expect tab.attribute(css("progress"), "max") == "168"
    expect tab.value(css("progress")) == "138"
    expect tab.texts(css(".turns [aria-current] strong")) == ["Holder 2"]
    tab.close()

    wait(24h * 6)
    later = sale.open_for(sale.olga)
    expect later.texts(css(".turns .badge")) == ["Passed", "Ran out of time", "May proceed"]
    expect sale.open_for(sale.trustee).is_visible("Finalize sale to Olga")
  })
}

test "the trustees see whose offer was chosen, and whose turn never came" {
  play(() => {
    sale = with_round()
    cast.make_offer(joined("Pat"), sale.id, terms_of(500_000))
    tab = sale.open_for(sale.trustee)
    expect tab.texts(css(".offers .badge")) == ["Chosen"]
      and not tab.is_visible("Choose Pat's offer")
    expect tab.texts(css(".turns .outcome.muted")) == ["Waiting"]

    sale.answer(sale.ann, :match_offer)
    sale.finalize()
    wait(5s)
    expect tab.texts(css(".offers .badge")) == ["Not taken", "Chosen"]
    expect tab.texts(css(".turns .outcome.muted")) == ["Turn never came"]
  })
}

// The page's own color is a red, so a `primary` badge looks like an error.
test "the badges for the chosen offer and the time left aren't red" {
  play(() => {
    sale = with_round()
    wait(1h + 1m)
    expect sale.open_for(sale.trustee).texts(css(".badge.hue-1"))
      == ["6 days, 22 hr left", "Chosen"]
  })
}

// Browsers differ in the space that they put before AM.
fn plain(text: Text) -> Text { text.replace("\u{202f}", " ") }

test "a match that's overtaken by a new price is refused, and the holder is told why" {
  play(() => {
    sale = with_round()
    tab = sale.open_for(sale.ann)
    tab.click("Match $380,000")
    tab.set_network(:late_request(3s))
    tab.click("Yes, match it")
    revise_offer(sale.olga, sale.id, terms_of(450_000))
    wait(15s)
    expect tab.screen().contains("The terms changed and the turns restarted")
    expect tab.is_visible("Match $450,000") and sale.standing() == "Ann until 2027-03-08"
  })
}

test "a holder who is confirming one price doesn't match another" {
  play(() => {
    sale = with_round()
    tab = sale.open_for(sale.ann)
    tab.click("Match $380,000")
    revise_offer(sale.olga, sale.id, terms_of(450_000))
    wait(5s)
    tab.click("Yes, match it")
    expect tab.screen().contains("changed") and sale.standing() == "Ann until 2027-03-08"
  })
}

test "a trustee who is told that Ann's turn will begin doesn't begin a round without her" {
  play(() => {
    // Ann has no account, so taking her off starts no wait that would stop this too.
    (trustee, olga) = (signed_in("admin"), joined("Olga"))
    id = cast.list_manse(trustee, ["Ann", "Bo"])
    cast.make_offer(olga, id, terms_of(380_000))
    sale = Cast { id, trustee, olga, ann: anonymous(), bo: anonymous() }
    tab = sale.open_for(sale.trustee)
    tab.click("Choose Olga's offer")
    expect tab.has_text(css("dialog"), "Ann's 7 days to match will begin now.")
    cast.name_holders(invited("tom", :trustee).0, sale.id, [])
    wait(5s)
    tab.click("Yes, choose it")
    wait(5s)
    expect sale.standing() == "no round"

    tab.click("Choose Olga's offer")
    expect tab.has_text(css("dialog"), "Nobody holds first refusal")
    tab.click("Yes, choose it")
    expect sale.standing() == "cleared"
  })
}

test "a pass is taken once, and without a complaint, whatever the network does" {
  play(() => {
    sale = with_round()
    tab = sale.open_for(sale.ann)
    tab.click("Pass")
    tab.set_network(each(:lost_request(1), :lost_reply(1), :repeat(5s)))
    tab.click("Yes, pass")
    wait(45s)
    expect headline(tab) == "Waiting for Bo" and not tab.screen().contains("already answered")
  })
}

test "a trustee calls off a round, and can then choose again" {
  play(() => {
    sale = with_round()
    tab = sale.open_for(sale.trustee)
    tab.click("Call off this round")
    tab.type("Reason", "The survey found a boundary error.")
    tab.click("Call it off")
    expect headline(tab) == "No offer has been chosen yet" and tab.is_visible("Choose Olga's offer")
  })
}

// ## Passing ahead

fn outcomes(tab: BrowserTab) -> List<Text> { tab.texts(css(".turns .outcome.muted")) }

fn buttons(tab: BrowserTab) -> List<Text> { tab.texts(css(".standing button")) }

test "a holder confirms passing ahead, and everyone in the round sees that they will pass" {
  play(() => {
    (sale, third, _) = cast.with_long_round()
    (ann, bo, cy) = (sale.open_for(sale.ann), sale.open_for(sale.bo), sale.open_for(third))
    (tom, olga) = (sale.open_for(sale.trustee), sale.open_for(sale.olga))
    expect [ann, bo, cy, tom, olga].map(buttons)
      == [["Match $380,000", "Pass"], ["Pass ahead"], ["Pass ahead"], ["Call off this round"], []]
    expect plain(olga.screen()).contains("By Apr 12, 2027, 9:00 AM at the latest")

    bo.click("Pass ahead")
    expect bo.has_text(css("dialog"), "$380,000, closing June 30, 2027. This can't be taken back.")
    bo.click("Cancel")
    expect outcomes(bo) == ["Waiting", "Waiting"]
    bo.click("Pass ahead")
    bo.click("Yes, pass")
    wait(5s)
    expect buttons(bo).is_empty() and bo.has_text(css(".standing"), "You've passed ahead")
    for tab in [ann, bo, cy, tom, olga] {
      expect outcomes(tab) == ["Will pass", "Waiting"]
      expect plain(tab.screen()).contains("By Mar 29, 2027, 9:00 AM at the latest")
    }

    expect ann.texts(css(".turns strong"))[1] == "Bo" and not olga.screen().contains("Bo ")
    expect olga.texts(css(".turns strong"))[1] == "Holder 2"
    expect olga.is_visible("Holder 2 passed ahead of their turn.")

    sale.answer(sale.ann, :pass)
    wait(5s)
    expect olga.texts(css(".turns .is-done .badge")) == ["Passed", "Passed"]
    expect [ann, bo, cy].map(buttons) == [[], [], ["Match $380,000", "Pass"]]
  })
}

test "after a match, the turn of a holder who passed ahead never came" {
  play(() => {
    (sale, cy, _) = cast.with_long_round()
    sale.answer(cy, :pass)
    sale.answer(sale.ann, :match_offer)
    tab = sale.open_for(each(copy sale.bo, copy cy))
    expect outcomes(tab) == ["Turn never came", "Turn never came"] and buttons(tab).is_empty()
    expect not tab.has_text(css(".standing"), "passed ahead")
  })
}

test "a holder whose turn begins while they're confirming a pass ahead passes, or is asked afresh" {
  play(() => {
    sale = with_round()
    tab = sale.open_for(sale.bo)
    tab.click("Pass ahead")
    sale.answer(sale.ann, :pass)
    if each(false, true) {
      wait(5s)
      expect headline(tab) == "It's your turn" and not tab.is_visible("Yes, pass")
      tab.click("Pass")
    }

    tab.click("Yes, pass")
    expect sale.record_since_choice(sale.bo) == ["Ann passed.", "Bo passed."]
  })
}

test "a holder who is confirming a pass ahead on one price doesn't pass on another" {
  play(() => {
    sale = with_round()
    tab = sale.open_for(sale.bo)
    tab.click("Pass ahead")
    revise_offer(sale.olga, sale.id, terms_of(200_000))
    if each(false, true) { wait(5s) }
    tab.click("Yes, pass")
    wait(5s)
    expect tab.screen().contains("changed") and outcomes(tab) == ["Waiting"]
  })
}

test "a holder whose page was open through new terms can match when their turn comes" {
  play(() => {
    sale = with_round()
    tab = sale.open_for(sale.bo)
    revise_offer(sale.olga, sale.id, terms_of(200_000))
    wait(5s)
    sale.answer(sale.ann, :pass)
    wait(5s)
    tab.click("Match $200,000")
    tab.click("Yes, match it")
    expect sale.standing() == "Bo matched"
  })
}

// ## The first screen

fn prompts(person: TestClient) -> List<Text> {
  person.open_tab("/").texts(css(".prompt span")).map(plain)
}

fn card_notes(person: TestClient) -> List<Text> {
  person.open_tab("/").texts(css(".property-card small"))
}

test "the first screen prompts just the person who has to act" {
  play(() => {
    (sale, pat, quin) = (with_offer(), joined("pat"), joined("quin"))
    for rival in [copy pat, copy quin] { cast.make_offer(rival, sale.id, terms_of(1)) }
    withdraw_offer(quin, sale.id)
    expect prompts(sale.trustee) == ["2 offers are waiting for a decision."]

    sale.choose()
    wait(90m)
    expect prompts(sale.ann) == ["It's your turn. Match or pass by Mar 8, 2027, 9:00 AM."]
    for idle in [copy sale.trustee, copy sale.bo, copy sale.olga] {
      expect prompts(idle).is_empty()
    }

    expect card_notes(sale.olga) == ["Your offer was chosen", "Turn 1 of 2 · 6 days, 22 hr left"]
    expect card_notes(pat) == ["You've made an offer"]
    expect card_notes(quin) == ["2 people have first refusal"]

    sale.answer(sale.ann, :match_offer)
    expect prompts(sale.trustee) == ["A holder has matched, so the sale can be finalized."]
    sale.finalize()
    tab = sale.trustee.open_tab("/")
    expect tab.count(css(".prompt")) == 0 and tab.texts(css(".is-past .badge")) == ["Sold"]
  })
}

test "a trustee takes a property off the market, and puts it back" {
  play(() => {
    sale = with_offer()
    tab = sale.open_for(sale.trustee)
    tab.click("Take off the market")
    expect headline(tab) == "Off the market" and not tab.is_visible("Choose Olga's offer")
    expect sale.ann.open_tab("/").is_visible("Nothing is for sale at the moment.")
    tab.click("Put back on the market")
    expect tab.is_visible("Choose Olga's offer")
  })
}

// ## On paper

test "two trustees serve a notice and enter its answer, and the others see only how far it has got" {
  play(() => {
    (sale, second) = cast.with_paper_offer()
    (tom, una) = (sale.open_for(sale.trustee), sale.open_for(second))
    (bo, olga) = (sale.open_for(sale.bo), sale.open_for(sale.olga))
    tom.click("Choose Olga's offer")
    expect tom.has_text(css("dialog"), "Edith's days will begin once a notice has been served")
    tom.click("Yes, choose it")
    reference = sale.reference()
    tom.click("Print the notice")
    expect tom.has_text(css(".slip"), reference)
    tom.click("Back to the property")
    tom.click("It was posted")
    expect tom.has_text(css("dialog"), reference)
    tom.click("Yes, enter that")
    wait(5s)
    expect tom.has_text(css(".paper"), "another trustee has to") and not tom.is_visible("Confirm")
    for tab in [tom, bo, olga] {
      expect tab.has_text(css(".standing"), "Their days haven't begun, since their notice")
      expect tab.texts(css(".turns .outcome"))
        == ["Days haven't begun", "Waiting", "May proceed if nobody matches"]
    }

    una.click("Confirm")
    expect una.has_text(css("dialog"), "entered that Edith's notice on paper was posted.")
    una.click("Yes, confirm it")
    wait(5s)
    expect olga.has_text(css(".standing"), "They have until Thursday, March 11, 2027")
    expect not una.screen().contains(reference)

    una.click("They pass")
    una.type("Reference on the slip", "0000-0000")
    una.click("Enter this answer")
    expect una.has_text(css(".paper"), "That isn't the reference for this turn.")
    una.type("Reference on the slip", reference.lower_ascii())
    una.click("Enter this answer")
    wait(5s)
    for tab in [bo, olga] {
      expect tab.has_text(css(".standing"), "An answer is being checked")
      expect tab.texts(css(".turns .badge")) == ["An answer is being checked"]
    }

    tom.click("Strike out")
    expect tom.has_text(css("dialog"), "una (una@example.com) entered that Edith passed on paper.")
    tom.type("Reason", "She marked the other box.")
    tom.click("Strike it out")
    tom.click("They match")
    tom.type("Reference on the slip", reference)
    tom.click("Enter this answer")
    wait(5s)
    una.click("Confirm")
    una.click("Yes, confirm it")
    wait(5s)
    expect [tom, bo, olga].map(headline)
      == ["Edith matched the offer", "Edith matched the offer", "Holder 1 matched the offer"]
    expect tom.is_visible("Finalize sale to Edith") and tom.count(css(".paper")) == 0
    for secret in [reference, "Glebe", "other box", "passed on paper", "una@"] {
      expect [bo, olga].all(tab => not tab.received_text().contains(secret))
    }
  })
}

test "a trustee who is confirming one entry doesn't confirm the one that took its place" {
  play(() => {
    (sale, una) = cast.with_paper_round()
    sale.serve(una)
    sale.enter_answer(sale.trustee, :match_offer)
    tab = sale.open_for(una)
    tab.click("Confirm")
    sale.strike_out(sale.trustee)
    if each(false, true) { wait(5s) }
    sale.enter_answer(sale.trustee, :pass)
    wait(5s)
    if tab.is_visible("Yes, confirm it") { tab.click("Yes, confirm it") }
    wait(5s)
    expect sale.standing() == "Edith, with no deadline"
    expect tab.has_text(css(".paper"), "Edith passed on paper")
  })
}

test "a trustee who is asked about one notice doesn't enter it for the next" {
  play(() => {
    (sale, _) = cast.with_paper_round()
    tab = sale.open_for(sale.trustee)
    tab.click("It was handed over")
    revise_offer(sale.olga, sale.id, terms_of(390_000))
    wait(5s)
    tab.click("Yes, enter that")
    expect tab.screen().contains("changed") and tab.is_visible("It was handed over")
  })
}

test "the first screen prompts the trustees to serve a notice, and the other one to confirm" {
  play(() => {
    (sale, una) = cast.with_paper_round()
    expect prompts(una) == ["A notice has to be served on paper."] and prompts(sale.bo).is_empty()
    sale.enter_notice(sale.trustee)
    expect prompts(una) == ["An entry on paper needs confirming."]
    expect prompts(sale.trustee).is_empty()
    sale.confirm(una)
    expect prompts(una).is_empty()
    sale.enter_answer(una, :pass)
    expect card_notes(sale.olga)[1] == "Turn 1 of 2 · An answer is being checked"
  })
}

// ## What can't be done

test "when the closing date has gone by, the page says what it takes to go on" {
  play(() => {
    sale = with_round()
    revise_offer(sale.olga, sale.id, terms_of(380_000, "2027-03-16"))
    wait(24h * 15)
    on_the_day = sale.open_for(sale.trustee)
    expect on_the_day.is_visible("Finalize sale to Olga")
    on_the_day.close()
    wait(24h)
    expect not sale.open_for(sale.trustee).is_visible("Finalize sale to Olga")

    tab = sale.open_for(sale.olga)
    expect headline(tab) == "The closing date has passed"
    tab.click("Change offer")
    expect tab.has_text(css(".own-offer"), "restarts the turns from the first holder")
    tab.type("Closing date", "2027-05-01")
    tab.click("Save offer")
    expect headline(tab) == "Waiting for Holder 1"
    expect tab.has_text(css(".turns"), "By Mar 31, 2027")
  })
}

test "an offer that has waited too long is marked for the trustees and its buyer" {
  play(() => {
    sale = with_offer()
    revise_offer(sale.olga, sale.id, terms_of(380_000, "2027-03-16"))
    expect sale.open_for(sale.trustee).is_visible("Choose Olga's offer")
    wait(24h)
    office = sale.open_for(sale.trustee)
    expect office.is_visible("Closes too soon") and not office.is_visible("Choose Olga's offer")
    expect sale.open_for(sale.olga).has_text(css(".own-offer"), "now too near")
  })
}

test "choosing an offer locks a form that's open, apart from the asking price, which is saved" {
  play(() => {
    sale = with_offer()
    tab = sale.trustee.open_tab("/properties/{sale.id}/edit")
    tab.type("Name", "The Manse")
    tab.type("Kind", "plot")
    tab.type("Address", "14 Chapel Lane")
    tab.type("Description", "It comes with four acres.")
    tab.type("Asking price (optional)", "410,000")
    tab.click("Remove holder 2")
    sale.choose()
    if each(false, true) {
      // Once a row has been removed, a reload only quotes what was typed.
      tab.reload()
      tab.type("Asking price (optional)", "410,000")
    }

    wait(5s)
    expect not tab.is_visible("Add a holder")
    expect tab.has_text(
      css("form"),
      "address and description can't change while an offer is chosen",
    )
    for label in ["Name", "Kind", "Address", "Description"] { expect tab.is_disabled(label) }
    tab.click("Save")
    expect tab.texts(css("h1")) == ["The Old Manse"] and tab.count(css(".turns li")) == 3
    expect tab.is_visible("Asking $410,000")
  })
}

test "a member who opens a trustee's address is told so" {
  play(() => {
    sale = with_offer()
    expect sale.olga.open_tab("/new").is_visible("Only a trustee can list a property.")
    expect sale.olga.open_tab("/properties/{sale.id}/edit").count(css("form")) == 0
    expect sale.olga.open_tab("/properties/gone").is_visible("There's no such property.")
  })
}

// ## In print

test "the printed page has the offers' headings, and its badge covers no words" {
  play(() => {
    sale = with_offer()
    tab = sale.open_for(sale.trustee)
    tab.set_printing(true)
    expect tab.texts(css(".offers thead th")) == ["Buyer", "Price", "Closing", "Decision"]
    expect tab.is_visible("Asking $400,000") and tab.is_visible("For sale")
    expect not tab.bounding_box(css(".property-card .badge"))
      .overlaps(tab.bounding_box(css(".asking")))
  })
}

test "no screen loses a table's heading in print, or has a badge over its words" {
  play(() => {
    sale = with_offer()
    if each(false, true) { sale.choose() }
    tab = sale.trustee.open_tab(each("/", "/properties/{sale.id}", "/people"))
    headings = tab.texts(css("thead th"))
    tab.set_printing(true)
    expect tab.texts(css("thead th")) == headings
    words = tab.bounding_boxes(css("main :is(h1, h2, h3, p):not(:has(.badge))"))
    for badge in tab.bounding_boxes(css(".badge")) {
      expect not words.any(it => it.overlaps(badge))
    }
  })
}

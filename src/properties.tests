import tasks
import test_tabs { css, open_tab }
import server/scenarios { anonymous }
import ../share/listing { Details }
import ./account { join_by_form, joined, signed_in }
import ./book
import ./cast {
  edit_listing, edith_and, editing, line_of, list_manse, manse, name_holders, on_paper, set_details,
  with_paper_offer, with_round,
}
import ./main { play }
import ./mailings { from_now }
import ./offers
import ./people { invited }

with scenarios

test "only a trustee can list a property, and only those who are signed in see it" {
  play(() => {
    listing = Server.properties.add(manse(line_of([])))
    expect joined("olga").send(listing) fails e and e.kind is :forbidden
    _ = invited("tom", :trustee).0.send(listing)
    expect signed_in("olga").send(Server.book.cards()).size == 1
    expect anonymous().send(Server.book.cards()) fails e and e.kind is :signed_out
  })
}

test "nobody is named twice, and a trustee can't name themselves" {
  play(() => {
    admin = signed_in("admin")
    expect list_manse(admin, ["ann", "bo", "Ann"]) fails e
      and e.message.starts_with("ann@example.com is named twice.")
    expect list_manse(admin, ["admin"]) fails e and e.message.contains("can't name yourself")

    var line = line_of(["ann", "bo"])
    line.holders[1].id = line.holders[0].id
    expect admin.send(Server.properties.add(manse(line))) fails e and e.message.contains("same id")
  })
}

test "a holder who joins after being named is known by their address" with test_tabs {
  play(() => {
    _ = list_manse(signed_in("admin"), ["Ann", "bo"])
    tab = open_tab("/")
    join_by_form(tab, "ann")
    expect tab.texts(css(".property-card h3")) == ["The Old Manse"]
    expect tab.is_visible("Asking $400,000")
      and tab.is_visible("You're 1st in line for first refusal")
    expect joined("olga").open_tab("/").is_visible("2 people have first refusal")
  })
}

test "the book says so when nothing is listed" with test_tabs {
  play(() => {
    expect joined("olga").open_tab("/").is_visible("Nothing is listed yet.")
  })
}

test "a trustee lists a plot, and then changes the order of its holders" with test_tabs {
  play(() => {
    _ = joined("bo")
    tab = signed_in("admin").open_tab("/")
    tab.click("List a property")
    tab.type("Name", "Glebe Field")
    tab.type("Kind", "plot")
    tab.type("Address", "Mill Road")
    tab.type("Asking price (optional)", "95,000")
    tab.type("Days that each has to answer", "10")
    for i, name in ["Ann", "Bo", "Cy"] {
      tab.click("Add a holder")
      tab.type("Name of holder {i + 1}", name)
      tab.type("Email of holder {i + 1}", "{name}@example.com")
    }

    tab.type("Holder 2 is a", "neighbor")
    tab.click("List this property")
    expect tab.is_visible("Plot of land · Mill Road") and tab.is_visible("Asking $95,000")
    expect tab.count(css(".drawing .fence")) == 1 and tab.count(css(".drawing .wall")) == 0
    expect tab.has_text(css("main"), "Each holder in turn has 10 days")
    expect tab.texts(css(".turns strong")) == ["Ann", "Bo", "Cy"]

    tab.click("Edit")
    tab.click("Remove holder 3")
    tab.press_in("Move holder 2", "space")
    tab.press("arrowup")
    tab.press("space")
    tab.click("Save")
    expect tab.texts(css(".turns strong")) == ["Bo", "Ann"]
    expect tab.texts(css(".turns .who small"))
      == ["Neighbor · bo@example.com", "Tenant · ann@example.com", "Hasn't made an account yet"]
  })
}

test "holders see each other's names, and outsiders only how many there are" with test_tabs {
  play(() => {
    address: Href = "/properties/{list_manse(signed_in("admin"), ["Ann", "Bo"])}"
    (bo, olga) = (joined("bo").open_tab(address), joined("olga").open_tab(address))
    expect bo.texts(css(".turns strong")) == ["Ann", "Bo (you)"]
      and not bo.screen().contains("ann@")
    expect olga.texts(css(".turns strong")) == ["Holder 1", "Holder 2"]
    expect not bo.is_visible("Edit") and not olga.is_visible("Edit")
  })
}

test "an edit doesn't undo another trustee's, and a trustee who is a holder can't edit" {
  play(() => {
    (admin, (tom, _)) = (signed_in("admin"), invited("tom", :trustee))
    id = list_manse(admin, ["ann"])
    stale = editing(tom, id, it => { it.line = line_of([]) })
    name_holders(admin, id, ["ann", "bo"])
    expect tom.send(stale) fails e and e.code == "changed_elsewhere"

    toms_own = cast.list_at(admin, "1 Mill Road", ["ann", "tom"])
    jumping = editing(admin, toms_own, it => { it.line = line_of([]) })
    expect tom.send(jumping) fails e and e.message.starts_with("You have a stake in this property")
  })
}

test "a listing needs no asking price or holders, and its mistakes are explained" with test_tabs {
  play(() => {
    tab = signed_in("admin").open_tab("/new")
    tab.type("Name", "The Hall")
    tab.type("Address", "3 Market Street")
    tab.type("Days that each has to answer", "0")
    tab.click("List this property")
    expect tab.is_visible("Choose from 1 to 365 days.")
    tab.type("Days that each has to answer", "30")
    tab.click("List this property")
    expect tab.is_visible("Open to offers")
    expect tab.is_visible("Nobody was promised first refusal on this property.")
  })
}

test "a buyer who is then named as a holder can still withdraw their offer" with test_tabs {
  play(() => {
    (admin, olga) = (signed_in("admin"), joined("olga"))
    id = list_manse(admin, [])
    cast.make_offer(olga, id, cast.terms_of(380_000))
    name_holders(admin, id, ["olga"])
    tab = olga.open_tab("/properties/{id}")
    expect tab.is_visible("You now hold first refusal, so this offer can't be changed.")
    expect not tab.is_visible("Change offer")
    tab.click("Withdraw offer")
    tab.click("Withdraw")
    expect tab.count(css(".own-offer")) == 0 and not tab.is_visible("Make an offer")
  })
}

// ## Changing the holders and the wording in one edit

test "one edit's letters all have the old name, and its record has the holders and then the name" {
  play(() => {
    sale = cast.with_offer()
    since = from_now()
    edit_listing(sale.trustee, sale.id, it => {
      it.details.name = "The Rectory"
      it.line = line_of(["Ann", "Cy"])
    })

    scenarios.wait(1m)
    expect subjects(since, "olga") == ["The Old Manse: The listing has changed"]
    expect subjects(since, "bo") == ["The Old Manse: You no longer have first refusal"]
    expect subjects(since, "cy") == ["The Old Manse: You have first refusal"]
    expect since.outgoing_calls("MAIL").size == 3
    expect cast.record_of(sale.trustee, sale.id)[2..] == [
      "Admin (admin@example.com) changed the promise. First refusal goes to Ann (ann@example.com), then Cy (cy@example.com), with 7 days each.",
      "Admin (admin@example.com) changed the name from “The Old Manse” to “The Rectory”.",
    ]

    expect sale.choose() fails e and e.message.contains("until its buyer confirms it")
    cast.confirm_offer(sale.olga, sale.id)
    expect sale.choose() fails e and e.message.starts_with("A holder lost their place")
    sale.trustee.send(Server.offers.decline(cast.best_offer(sale.trustee, sale.id)))
    scenarios.wait(1m)
    expect subjects(since, "olga")[1..] == ["The Rectory: Your offer was declined"]
  })
}

fn subjects(since: scenarios.Checkpoint, name: Str) -> List<Text> {
  since.outgoing_calls("MAIL {name}@example.com").map(it => it.header("subject"))
}

test "an edit that's refused for its address doesn't change the holders either" {
  play(() => {
    sale = cast.with_offer()
    hall = Details { name: "The Hall", address: "3 Market Street" }
    _ = sale.trustee.send(Server.properties.add(Listing { details: hall, line: Line {} }))
    (since, before) = (from_now(), cast.page_of(sale.trustee, sale.id))
    change = editing(sale.trustee, sale.id, it => {
      it.details.address = "3 market street"
      it.line = line_of(["Ann", "Cy"])
    })

    expect sale.trustee.send(change) fails e
      and e.message == "The Hall is already listed at that address, and hasn't been sold."
    scenarios.wait(1m)
    expect cast.page_of(sale.trustee, sale.id) == before and since.outgoing_calls("MAIL").is_empty()
    sale.choose()
  })
}

// ## Addresses

test "an unsold listing's address isn't given to another, however it's typed" {
  play(() => {
    sale = with_round()
    sale.answer(sale.ann, :match_offer)
    field = Details { name: "The Field", address: "Behind 12 Chapel Lane" }
    field_id = sale.trustee.send(Server.properties.add(Listing { details: field, line: Line {} }))
    again = Listing {
      details: Details { name: "Manse", address: "12  chapel LANE" },
      line: line_of(["Cy"]),
    }

    if each(false, true) {
      sale.call_off()
      sale.trustee.send(Server.properties.set_on_market(sale.id, false))
    }

    (since, cards) = (from_now(), sale.trustee.send(Server.book.cards()))
    refusal = "The Old Manse is already listed at that address, and hasn't been sold."
    expect sale.trustee.send(Server.properties.add(again)) fails e and e.message == refusal
    expect set_details(sale.trustee, field_id, again.details) fails e and e.message == refusal
    scenarios.wait(1m)
    expect sale.trustee.send(Server.book.cards()) == cards
    expect cast.page_of(sale.trustee, field_id).record.size == 1
    expect since.outgoing_calls("MAIL").is_empty()
  })
}

test "a sold property's address can be listed again" {
  play(() => {
    sale = with_round()
    sale.answer(sale.ann, :match_offer)
    sale.finalize()
    _ = list_manse(sale.trustee, [])
    expect list_manse(sale.trustee, []) fails e and e.message.contains("already listed")
  })
}

test "of several trustees who list one address at once, only one does" {
  play(() => {
    trustees = [signed_in("admin"), invited("una", :trustee).0, invited("vic", :trustee).0]
    listing = Server.properties.add(manse(Line {}))
    statuses =
      simulate(only: [], () => tasks.map_index(3, i => trustees[i].post_call(listing).status()))
    expect statuses.sorted() == [200, 400, 400]
  })
}

test "the form names the listing that has the address, and a listing can respell its own"
    with test_tabs {
  play(() => {
    admin = signed_in("admin")
    (id, tab) = (list_manse(admin, []), admin.open_tab("/new"))
    tab.type("Name", "Manse")
    tab.type("Address", "12  chapel LANE")
    tab.click("List this property")
    expect tab.has_text(css("form"), "The Old Manse is already listed at that address")
    set_details(admin, id, manse(Line {}, address: "12 CHAPEL LANE").details)
  })
}

// ## Holders on paper

test "a paper holder can't be named twice, however it's spelled, but can share an address or a name" {
  play(() => {
    admin = signed_in("admin")
    var line = edith_and(["Bo"])
    line.holders.push(on_paper("Walter", id: 101))
    line.holders.push(on_paper("Edith", "5 Glebe Row", id: 102))
    _ = admin.send(Server.properties.add(manse(line)))

    again = each(on_paper("Edith", id: 103), on_paper("EDITH ", " 3  glebe\nrow", id: 103))
    line.holders.push(again)
    expect admin.send(Server.properties.add(manse(line))) fails e
      and e.message.ends_with("is named twice.")
  })
}

test "a holder has one kind of address, which only trustees see" with test_tabs {
  play(() => {
    tab = signed_in("admin").open_tab("/properties/{list_manse(signed_in("admin"), ["Bo"])}/edit")
    tab.click("Add a holder")
    tab.type("Name of holder 2", "Edith")
    refusal = "Give an email address or a postal address, but not both."
    tab.click("Save")
    expect tab.is_visible(refusal)
    tab.type("Email of holder 2", "edith@example.com")
    tab.type("Postal address of holder 2", "3 Glebe Row")
    tab.click("Save")
    expect tab.is_visible(refusal)
    tab.type("Email of holder 2", "")
    tab.type("Postal address of holder 2", "x".repeat(201))
    tab.click("Save")
    expect tab.is_visible("Enter an address of up to 200 characters.")
    tab.type("Postal address of holder 2", "3 Glebe Row")
    tab.click("Save")
    expect tab.texts(css(".turns .who small"))[2..]
      == ["Tenant · 3 Glebe Row", "Has no email, so their turn is on paper"]
    expect tab.has_text(css(".record"), "Bo (bo@example.com), then Edith (3 Glebe Row)")

    for name in ["bo", "olga"] {
      theirs = joined(name).open_tab(tab.address())
      expect theirs.count(css(".turns li")) == 2 and not theirs.received_text().contains("Glebe")
    }
  })
}

test "the server also refuses a holder with both kinds of address, or neither" {
  play(() => {
    admin = signed_in("admin")
    var call = admin.new_call(Server.properties.add(manse(edith_and([]))))
    forged = each("null", `"3 Glebe Row","email":"edith@example.com"`)
    call.body = call.body.replace(`"3 Glebe Row"`, forged)
    expect call.send().status() == 400 and admin.send(Server.book.cards()).is_empty()
  })
}

test "the earliest closing date has 3 more days for each paper holder" {
  play(() => {
    ((sale, _), pat) = (with_paper_offer(), joined("pat"))
    expect cast.make_offer(pat, sale.id, cast.terms_of(1, "2027-03-18")) fails e
      and e.message.contains("March 19, 2027 or later")
    cast.make_offer(pat, sale.id, cast.terms_of(1, "2027-03-19"))

    var line = edith_and(["Bo"])
    line.holders.push(on_paper("Walter", id: 101))
    cast.set_line(sale.trustee, sale.id, line)
    expect "{cast.page_of(pat, sale.id).earliest_closing}" == "2027-03-29"
  })
}

// The ticket's cases call the admin Tom.
import test_tabs { css }
import server/scenarios { wait }
import ./account { joined }
import ./cast { Cast, on_paper, revise_offer, terms_of, with_paper_offer, with_paper_round }
import ./main { play }
import ./notices { from_now, inbox }
import ./properties

with scenarios

// ## The notice

test "the trustees are mailed as a paper turn begins, which no letter gives a deadline" {
  play(() => {
    (sale, _) = with_paper_offer()
    since = from_now()
    sale.choose()
    expect inbox(since, each("admin", "una")) == ["A notice has to be served on paper"]
    expect sale.standing() == "Edith, with no deadline" and inbox(since, "bo").is_empty()
    for secret in ["380,000", "Olga", "Glebe", sale.reference()] {
      expect since.outgoing_calls("MAIL").all(it => not it.contains(secret))
    }

    wait(24h * 19)
    expect sale.standing() == "Edith, with no deadline"
  })
}

test "the notice prints with the terms and a slip, and no buyer, other holder, menu or button"
    with test_tabs {
  play(() => {
    (sale, _) = with_paper_offer()
    saved = sale.trustee.send(Server.properties.to_edit(sale.id))
    var described = copy saved
    described.details.description = "It has a walled garden."
    _ = sale.trustee.send(Server.properties.update(sale.id, calls.Edit.of(saved, described)))
    sale.choose()
    tab = sale.trustee.open_tab("/properties/{sale.id}/notice")
    expect tab.is_visible("Print")
    tab.set_printing(true)
    for part in [
      "Edith",
      "3 Glebe Row",
      "The Old Manse",
      "12 Chapel Lane",
      "It has a walled garden.",
      "$380,000",
      "June 30, 2027",
      "7 days to answer, or 10 if this notice was posted",
    ] {
      expect tab.has_text(css("main"), part)
    }

    for part in [sale.reference(), "I match", "I pass", "Signed"] {
      expect tab.has_text(css(".slip"), part)
    }

    for part in ["Olga", "Bo", "Print", "Back", "Sign out", "Properties"] {
      expect not tab.screen().contains(part)
    }
  })
}

test "each paper turn has a reference of its own, even on the same terms" {
  play(() => {
    (sale, _) =
      with_paper_offer(listing.Line { holders: cast.line_of(["Bo"]).holders + [on_paper("Edith")] })
    var seen = Set<Text>()
    for price in [390_000, 380_000, 390_000] {
      revise_offer(sale.olga, sale.id, terms_of(price))
      if seen.is_empty() { sale.choose() }
      expect sale.reference() fails e and e.message == "It isn't the turn of a holder on paper."
      sale.answer(sale.bo, :pass)
      expect sale.reference() == sale.reference() and sale.reference().size == 9
      expect seen.add(sale.reference())
    }
  })
}

test "only a trustee with no stake can open a notice" {
  play(() => {
    (sale, una) = with_paper_round()
    for staked in ["bo", "olga"] { sale.set_role(staked, :trustee) }
    expect una.send(Server.paper.notice(sale.id)).holder == "Edith"
    for other in [copy sale.bo, copy sale.olga, joined("pat")] {
      expect other.send(Server.paper.notice(sale.id)) fails e and e.kind is :forbidden
    }
  })
}

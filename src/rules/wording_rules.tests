import ../cast { each_other_property, line_of, manse, terms_of }
import ./samples {
  agree, broken_by, broken_by_round, listed, offered, put_details, put_offer, round_with,
}

test "only its buyer changes which wording an offer is for, and only to the present one" {
  rule = "only its buyer changes which wording an offer is for, and only to the present one"
  (first, other) = (manse(Line {}).details, each_other_property())
  var changed = offered()
  put_details(edit changed, other)
  expect broken_by(changed, "olga", it => agree(edit it, other)) is none
  expect broken_by(changed, "tom", it => agree(edit it, other)) is not none
  expect broken_by(offered(), "olga", it => agree(edit it, other)) == rule
  expect broken_by(changed, "olga", it => agree(edit it, first, price: 1)) == rule
  expect broken_by(changed, "olga", it => put_offer(edit it, 1)) == rule

  old_offers_wording = each(none, some(other.wording()))
  broken = broken_by(each(offered(), changed), "tom", it => {
    it.properties.put("manse", Property {
      details: other,
      line: line_of(["ann", "bo"]),
      old_offers_wording,
    })
  })

  expect broken == rule
}

test "an offer is only chosen for the property as it was described to its buyer" {
  (first, other) = (manse(Line {}).details, each_other_property())
  var state = offered()
  if each(false, true) { agree(edit state, first) }
  put_details(edit state, other)
  expect broken_by_round(state, "tom", 0, round_with([]))
    == "an offer is only chosen for the property as it was described to its buyer"

  if each(false, true) {
    agree(edit state, other)
  } else {
    put_details(edit state, Details { ..first, asking_price: none })
  }

  expect broken_by_round(state, "tom", 0, round_with([])) is none
}

test "an offer from an earlier release counts as made on the wording that the listing had then" {
  offer = Offer { proposal: Proposal { terms: terms_of(1) }, status: :open }
  var state = listed()
  expect not offer.awaits_buyer(state.properties.get("manse") else never)
  for (details, awaits) in [(each_other_property(), true), (manse(Line {}).details, false)] {
    put_details(edit state, details)
    expect offer.awaits_buyer(state.properties.get("manse") else never) == awaits
  }
}

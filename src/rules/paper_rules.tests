import ./samples {
  broken_by, broken_by_round, chosen, ediths_round, ediths_turn, ended, entered, listed, on_day,
  round_with, span, with_stake,
}

const takes_two = "nothing on paper counts until two trustees with no stake have vouched for it"

fn broken_by_paper(was: Paperwork, user_id: Str, day: Int, paperwork: Paperwork) -> Text? {
  broken_by_round(ediths_turn(was), user_id, day, ediths_round(paperwork))
}

test "a paper holder's days only begin when a second trustee confirms their notice" {
  (blank, toms, unas) =
    (Paperwork {}, entered(:notice(:posted), "tom"), entered(:notice(:posted), "una"))
  served = Paperwork { days: span(2, 12) }
  expect broken_by_paper(blank, "tom", 2, toms) is none
  expect broken_by_paper(unas, "tom", 2, served) is none
  expect broken_by_paper(toms, "tom", 2, blank) is none

  for (was, paperwork) in [
    (blank, served),
    (blank, unas),
    (toms, served),
    (unas, toms),
    (entered(:notice(:posted), "olga"), served),
    (unas, Paperwork { days: span(2, 9) }),
    (unas, Paperwork { days: span(1, 11) }),
    (served, Paperwork { days: span(2, 5) }),
    (served, entered(:notice(:handed_over), "tom", served.days)),
  ] {
    expect broken_by_paper(was, "tom", 2, paperwork) == takes_two
  }

  expect broken_by_paper(unas, each("ann", ""), 2, served) == takes_two
  staked = with_stake(ediths_turn(unas), each(true, false))
  expect broken_by_round(staked, "tom", 2, ediths_round(served)) == takes_two
}

test "a paper answer is entered in time, and striking it out leaves 3 days and takes none away" {
  (served, toms) = (Paperwork { days: span(0, 7) }, entered(:answer(:pass), "tom", span(0, 7)))
  expect broken_by_paper(served, "tom", 6, toms) is none
  expect broken_by_paper(served, "tom", 7, toms) == takes_two
  expect broken_by_paper(Paperwork {}, "tom", 1, entered(:answer(:pass), "tom")) == takes_two
  for (day, fair) in [(1, 7), (4, 7), (5, 8), (20, 23)] {
    for until in fair - 1..=fair + 1 {
      broken = broken_by_paper(toms, "tom", day, Paperwork { days: span(0, until) })
      expect broken == if until == fair { none } else { some(takes_two) }
    }
  }
}

test "a paper turn only ends by a second trustee's confirmation, or with no answer waiting" {
  (served, unas) = (Paperwork { days: span(0, 7) }, entered(:answer(:pass), "una", span(0, 7)))
  expect broken_by_round(ediths_turn(unas), "tom", 9, ended(:passed)) is none
  expect broken_by_round(ediths_turn(served), "", 9, ended(:lapsed)) is none

  toms = entered(:answer(:pass), "tom", span(0, 7))
  expect broken_by_round(ediths_turn(toms), "tom", 9, ended(:passed)) == takes_two
  expect broken_by_round(ediths_turn(unas), each("bo", ""), 9, ended(:passed)) == takes_two
  for (was, outcome) in [
    (unas, Outcome.matched),
    (unas, Outcome.lapsed),
    (served, Outcome.passed),
    (Paperwork {}, Outcome.lapsed),
    (Paperwork { days: span(0, 10) }, Outcome.lapsed),
    (entered(:notice(:posted), "una"), Outcome.passed),
  ] {
    expect broken_by_round(ediths_turn(was), each("tom", ""), 9, ended(outcome)) is not none
  }
}

test "nothing is entered for a holder who was named by email, and no letter counts for another" {
  rule = "nothing is entered for a holder who was named by email, and no letter counts for another"
  for_ann = Round { ..round_with([]), turn_status: :on_paper(entered(:notice(:posted), "tom")) }
  expect broken_by_round(chosen([]), "tom", 0, for_ann) == rule

  var untold = ediths_turn(Paperwork {})
  untold.put_round("manse", Round { ..ediths_round(Paperwork {}), turn_status: :untold })
  mailed = Round { ..ediths_round(Paperwork {}), turn_status: :mailed(on_day(0)) }
  expect broken_by_round(untold, "", 0, mailed) == rule
}

test "a reference stays with its turn" {
  var state = listed()
  state.references.insert(("first", 0), "7F3A-09C2")
  rule = "a reference stays with its turn"
  expect broken_by(state, "tom", it => it.references.put(("first", 1), "0000-0000")) is none
  expect broken_by(state, "tom", it => it.references.put(("first", 0), "0000-0000")) == rule
  expect broken_by(state, "tom", it => it.references.remove(("first", 0))) == rule
}

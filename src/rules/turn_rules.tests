import ../cast { on_paper }
import ../turns { TurnStatus }
import ./samples { broken_by_round, chosen, during, long_round, offered, on_day, round_with }

fn anns_turn(turn_status: TurnStatus) -> State {
  var state = offered()
  state.put_round("manse", Round { ..round_with([]), turn_status })
  state
}

// Ends Ann's turn, which began on day 0.
fn broken_by_ending(turn_status: TurnStatus, day: Int, outcome: Outcome) -> Text? {
  round = Round { ..round_with([]), answers: [Answer { outcome, at: on_day(day) }] }
  broken_by_round(anns_turn(turn_status), "ann", day, round)
}

fn broken_by_step(earlier: Round, user_id: Str, round: Round) -> Text? {
  broken_by_round(during(earlier), user_id, 1, round)
}

// ## Ending a turn

test "a turn ends only by its holder's answer in time, or when all their days are up" {
  rule = "a turn ends only by its holder's answer in time, or when all their days are up"
  passed = round_with([:passed])
  expect broken_by_round(chosen([]), "ann", 1, passed) is none
  expect broken_by_round(chosen([]), each("bo", "tom", ""), 1, passed) == rule
  expect broken_by_round(offered(), "ann", 1, passed) == rule
  expect broken_by_round(chosen([]), "ann", 1, round_with([:passed], price: 1)) == rule
  expect broken_by_round(chosen([:passed]), "ann", 1, round_with([:matched])) == rule
  expect broken_by_round(chosen([:matched]), "bo", 2, round_with([:matched, :passed])) == rule

  for (day, outcome, is_fair) in [
    (6, Outcome.lapsed, false),
    (7, Outcome.lapsed, true),
    (7, Outcome.matched, false),
  ] {
    for turn_status in [TurnStatus.untracked, :mailed(on_day(0)), :mailed(on_day(0) + 1h)] {
      expect (broken_by_ending(turn_status, day, outcome) is none) == is_fair
    }
  }
}

test "nobody runs out of time without having had their days since they were told" {
  rule = "nobody runs out of time without having had their days since they were told"
  (turn_status, day): (TurnStatus, Int) =
    each((:untold, 400), (:mailed(on_day(2)), 8), (:mailed(on_day(0) + 61m), 7))
  expect broken_by_ending(turn_status, day, :lapsed) == rule
  expect broken_by_ending(turn_status, day, :matched) is none
  expect broken_by_ending(:mailed(on_day(2)), 9, :lapsed) is none
}

test "a letter counts once, from when it went, and only for its own turn" {
  told = Round { ..round_with([:passed]), turn_status: :mailed(on_day(1)) }
  expect broken_by_round(chosen([:passed]), "", 1, told) is none
  expect broken_by_round(chosen([:passed]), "", 2, told) is not none
  expect broken_by_round(anns_turn(:mailed(on_day(1))), "ann", 1, told) is not none
  again = Round { ..round_with([]), turn_status: :mailed(on_day(2)) }
  expect broken_by_round(anns_turn(each(:untracked, :mailed(on_day(0)))), "", 2, again) is not none
}

// ## Passing ahead

test "only the holder can pass ahead for themselves, and it can't be taken back" {
  (fresh, cys) = (long_round([], []), long_round([], [2]))
  expect broken_by_step(fresh, "cy", cys) is none
  expect broken_by_step(cys, "bo", long_round([], [2, 1])) is none

  rule = "only the holder can pass ahead for themselves, and it can't be taken back"
  for other in ["ann", "bo", "tom", "olga", ""] { expect broken_by_step(fresh, other, cys) == rule }

  expect broken_by_step(fresh, "cy", long_round([], [1, 2])) == rule
  expect broken_by_step(fresh, "ann", long_round([], [0])) == rule
  expect broken_by_step(cys, "cy", long_round([], [2, 2])) == rule
  expect broken_by_step(long_round([:matched], []), "cy", long_round([:matched], [2])) == rule
  expect broken_by_step(long_round([:passed], [2]), "cy", long_round([:passed], [])) == rule
  expect broken_by_step(cys, "cy", fresh) is not none

  var with_edith = fresh
  with_edith.line.holders[2] = on_paper("Edith")
  expect broken_by_step(with_edith, each("tom", ""), Round { ..with_edith, passed_ahead: [2] })
    == rule
}

test "passing ahead takes nothing from any other holder" {
  rule = "passing ahead takes nothing from any other holder"
  (bos, cys) = (long_round([], [1]), long_round([], [2]))
  expect broken_by_step(bos, "ann", long_round([:passed, :passed], [1])) is none
  expect broken_by_step(bos, "ann", long_round([:passed, :passed, :passed], [1])) == rule
  expect broken_by_step(cys, "ann", long_round([:passed, :passed, :passed], [2])) == rule
  expect broken_by_step(long_round([], []), "cy", long_round([:passed], [2])) == rule

  var backdated = long_round([:passed, :passed], [1])
  backdated.answers[1].at = on_day(0)
  expect broken_by_step(bos, "ann", backdated) == rule
}

test "a pass that was made ahead counts as a pass when its turn comes, and not after a match" {
  rule = "a turn ends only by its holder's answer in time, or when all their days are up"
  bos = long_round([], [1])
  expect broken_by_step(bos, "ann", long_round([:matched], [1])) is none
  outcomes: [Outcome] =
    each([:passed], [:passed, :matched], [:passed, :lapsed], [:matched, :passed])
  expect broken_by_step(bos, "ann", long_round(outcomes, [1])) == rule
  expect broken_by_step(bos, "bo", long_round([:passed, :passed], [1])) == rule
}

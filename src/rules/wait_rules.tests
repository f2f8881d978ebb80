import ../cast { line_of }
import ./samples {
  broken_by, broken_by_round, drop_bo, ediths_round, ediths_turn, entered, offered, on_day,
  put_line, put_served, round_with, span, wait_for,
}

const has_wait =
  "a holder with an account who loses their place has a wait of 14 days, unless they get it back"

fn without_bo() -> State {
  var state = offered()
  drop_bo(edit state)
  state
}

test "a holder with an account who is taken off has a wait of 14 days, unless they're put back" {
  rule = has_wait
  too_little: [Wait] =
    each([], [wait_for("bo", 13)], [wait_for("ann", 14)], [wait_for("bo", 14, place: 2)])
  expect broken_by(offered(), "tom", it => put_line(edit it, ["ann"], too_little)) == rule
  expect broken_by(without_bo(), "tom", 13, it => put_line(edit it, ["ann"], too_little)) == rule
  expect broken_by(without_bo(), "tom", 13, it => put_line(edit it, ["ann", "bo"], [])) is none
  expect broken_by(without_bo(), "tom", 14, it => put_line(edit it, ["ann"], [])) is none

  var unjoined = offered()
  unjoined.people.remove("bo")
  expect broken_by(unjoined, "tom", it => put_line(edit it, ["ann"], [])) is none
}

test "a move to a later place has a wait too, which a later place than the lost one doesn't end" {
  anns = [wait_for("ann", 14, place: 0)]
  expect broken_by(offered(), "tom", it => put_line(edit it, ["bo", "ann"], anns)) is none
  expect broken_by(offered(), "tom", it => put_line(edit it, ["bo", "ann"], [])) == has_wait
  expect broken_by(without_bo(), "tom", 13, it => put_line(edit it, ["ann", "cy", "bo"], []))
    == has_wait
}

test "a paper holder who has been served counts as having an account from then on" {
  rule = "a paper holder who has been served counts as having an account from then on"
  var state = ediths_turn(entered(:notice(:posted), "una"))
  expect broken_by(state, "tom", it => put_served(edit it, [])) == rule

  var unserved = copy state
  put_served(edit unserved, [])
  expect broken_by_round(unserved, "tom", 2, ediths_round(Paperwork { days: span(2, 12) })) == rule

  state.rounds.remove("manse")
  unserved.rounds.remove("manse")
  expect broken_by(state, "tom", it => put_line(edit it, ["bo"], [])) == has_wait
  expect broken_by(unserved, "tom", it => put_line(edit it, ["bo"], [])) is none
}

test "no offer is chosen during a wait" {
  round = Round { ..round_with([]), line: line_of(["ann"]) }
  expect broken_by_round(without_bo(), "tom", 14, Round { ..round, began: on_day(14) }) is none
  expect broken_by_round(without_bo(), "tom", 13, Round { ..round, began: on_day(13) })
    == "no offer is chosen during a wait"
}

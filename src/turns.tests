import ./cast { line_of, terms_of }

fn day(number: Int) -> Moment { Moment.epoch() + 24h * number }

fn question() -> Question { Question { round_id: "first", terms: terms_of(380_000) } }

// Begins on day 0, and gives seven days to each of three holders. The first is told at once.
fn new_round() -> Round {
  Round {
    question: question(),
    buyer_id: "olga",
    line: line_of(["ann", "bo", "cy"]),
    began: day(0),
    turn_status: :mailed(day(0)),
  }
}

test "a pass begins the next holder's days at once, if their letter goes in time" {
  var round = new_round()
  expect round.stage() == :waiting(0) and round.deadline() == day(7)
  expect round.latest_end(day(0)) == day(21)
  round.answer(0, question(), :pass, day(2))
  expect round.stage() == :waiting(1) and round.expected_deadline(day(2)) == day(9)
  expect round.latest_end(day(2)) == day(16)
}

test "at the deadline itself, it's too late to answer and time to lapse" {
  var round = new_round()
  expect round.refusal(0, question(), day(7) - 1ms) is none and not round.lapse(day(7) - 1ms)
  expect round.refusal(0, question(), day(7)) == :out_of_time and round.lapse(day(7))
}

test "a lapse that's noticed a year late costs the next holder nothing" {
  var round = new_round()
  expect round.lapse(day(372)) and not round.lapse(day(372))
  expect round.stage() == :waiting(1) and round.expected_deadline(day(372)) == day(379)
}

test "a letter is in time for exactly an hour" {
  (hour, untold) = (day(0) + 1h, Round { ..new_round(), turn_status: :untold })
  expect Round { ..untold, turn_status: :mailed(hour) }.deadline() == day(7)
  expect Round { ..untold, turn_status: :mailed(hour + 1ms) }.deadline() == day(7) + 1h + 1ms
  expect untold.expected_deadline(hour) == day(7) and untold.expected_deadline(hour + 1ms) is none
}

test "a turn from an earlier release keeps its deadline, and the next waits for its letter" {
  var round = Round { ..new_round(), turn_status: :untracked }
  expect round.expected_deadline(day(3)) == day(7) and round.lapse(day(7))
  expect not round.lapse(day(400))
}

test "no end is given for the turns while a notice has still to be served" {
  var round = new_round()
  round.line.holders[1] = cast.on_paper("Edith")
  expect round.expected_deadline(day(0)) == day(7) and round.latest_end(day(0)) is none
  round.answer(0, question(), :pass, day(2))
  expect round.expected_deadline(day(2)) is none and round.latest_end(day(2)) is none
}

test "with no holders, the outsider may proceed at once" {
  expect Round { ..new_round(), line: line_of([]) }.stage() is :cleared
}

test "each refusal gives the right reason" {
  var round = new_round()
  expect round.refusal(1, question(), day(1)) == :not_yet
  expect round.refusal(0, Question { ..question(), terms: terms_of(379_999) }, day(1)) == :old_terms
  expect round.refusal(0, Question { ..question(), round_id: "earlier" }, day(1)) == :old_terms
  round.answer(0, question(), :pass, day(1))
  round.answer(1, question(), :match_offer, day(2))
  expect round.refusal(each(0, 1), question(), day(3)) == :already_answered
  expect round.refusal(2, question(), day(3)) == :matched_by_another
}

test "a pass ahead takes its holder's days out of the turns, and ends theirs when it comes" {
  var round = new_round()
  round.answer(1, question(), :pass, day(1))
  expect round.stage() == :waiting(0) and round.deadline() == day(7)
  expect round.latest_end(day(1)) == day(14)
  expect round.refusal(1, question(), day(1)) == :already_answered
  expect round.lapse(day(7)) and round.answers[1] == Answer { outcome: :passed, at: day(7) }
  expect round.stage() == :waiting(2) and round.latest_end(day(7)) == day(14)
}

test "a pass ahead has to be on the current terms, and waits for a turn that may never come" {
  var round = new_round()
  earlier = Question { ..question(), round_id: "earlier" }
  expect round.answer(1, earlier, :pass, day(1)) fails Refusal.old_terms
  round.answer(1, question(), :pass, day(1))
  round.answer(0, question(), :match_offer, day(2))
  expect round.answers.size == 1
  expect round.answer(each(1, 2), question(), :pass, day(2)) fails Refusal.matched_by_another
}

type Place = Int where 0 <= it <= 2
type Hours = Int where 1 <= it <= 200
type Step = reply(Place, Choice) | wait(Hours) | deliver

// The model is a queue and an hourglass, with no dates in it.
test "a round goes as a queue of holders would" (steps: List<Step>) {
  var round = new_round(), now = day(0)
  var front = 0, hours_left = 168, has_match = false, is_told = true
  var gone = Set<Int>()  // Those who have passed ahead.
  for step in steps {
    match step {
      :reply(place, choice) => {
        is_taken = not (round.answer(place, question(), choice, now) fails _)
        is_ahead = choice is :pass and place > front and not gone.has(place)
        expect is_taken == ((place == front or is_ahead) and not has_match)
        match choice {
          _ if not is_taken => {}
          _ if is_ahead => _ = gone.add(place)
          :pass => (front, hours_left, is_told) = (next_after(front, gone), 168, false)
          :match_offer => has_match = true
        }
      }
      :wait(hours) => for _ in 0..hours {
        now += 1h
        _ = round.lapse(now)
        hours_left -= 1
        if hours_left == 0 and is_told and front < 3 and not has_match {
          (front, hours_left, is_told) = (next_after(front, gone), 168, false)
        }
      }
      :deliver => if not is_told {
        round.turn_status = :mailed(now)
        is_told = true
        if hours_left < 167 { hours_left = 168 }
      }
    }

    waiting = Stage.waiting(front)
    expected = if has_match { :matched(front) } else if front == 3 { :cleared } else { waiting }
    expect round.stage() == expected
    is_running = expected == waiting and (is_told or hours_left >= 167)
    expect round.expected_deadline(now)
      == if is_running { some(now + 1h * hours_left) } else { none }
    behind = [1, 2].count(it => it > front and not gone.has(it))
    expect round.latest_end(now)
      == if is_running { some(now + 1h * (hours_left + 168 * behind)) } else { none }
  }
}

fn next_after(front: Int, gone: Set<Int>) -> Int {
  [1, 2].first_where(it => it > front and not gone.has(it)) else 3
}

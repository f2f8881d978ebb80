import ./cast { line_of, terms_of }

fn day(number: Int) -> Moment { Moment.epoch() + 24h * number }

fn question() -> Question { Question { round_id: "first", terms: terms_of(380_000) } }

// Begins on day 0, and gives seven days to each of three holders.
fn new_round() -> Round {
  Round {
    question: question(),
    buyer_id: "olga",
    line: line_of(["ann", "bo", "cy"]),
    began: day(0),
  }
}

test "a pass begins the next holder's days at once" {
  var round = new_round()
  expect round.stage() == :waiting(Turn { place: 0, deadline: day(7) })
  expect round.latest_end() == day(21)
  round.answer(0, question(), :pass, day(2))
  expect round.stage() == :waiting(Turn { place: 1, deadline: day(9) })
  expect round.latest_end() == day(16)
}

test "at the deadline itself, it's too late to answer and time to lapse" {
  var round = new_round()
  expect round.refusal(0, question(), day(7) - 1ms) is none and not round.lapse(day(7) - 1ms)
  expect round.refusal(0, question(), day(7)) == :out_of_time and round.lapse(day(7))
}

test "a lapse that's noticed a year late costs the next holder nothing" {
  var round = new_round()
  expect round.lapse(day(372)) and not round.lapse(day(372))
  expect round.stage() == :waiting(Turn { place: 1, deadline: day(379) })
}

test "with no holders, the outsider may proceed at once" {
  expect Round { ..new_round(), line: line_of([]) }.stage() is :cleared
}

test "each refusal gives the right reason" {
  var round = new_round()
  expect round.refusal(1, question(), day(1)) == :not_yet
  expect round.refusal(0, Question { ..question(), terms: terms_of(379_999) }, day(1)) == :old_terms
  expect round.refusal(0, Question { ..question(), round_id: "earlier" }, day(1)) == :old_terms
  round.answer(0, question(), :pass, day(1))
  round.answer(1, question(), :match_offer, day(2))
  expect round.refusal(each(0, 1), question(), day(3)) == :already_answered
  expect round.refusal(2, question(), day(3)) == :matched_by_another
}

type Place = Int where 0 <= it <= 2
type Hours = Int where 1 <= it <= 200
type Step = reply(Place, Choice) | wait(Hours)

// The model is a queue and an hourglass, with no dates in it.
test "a round goes as a queue of holders would" (steps: List<Step>) {
  var round = new_round(), now = day(0)
  var front = 0, hours_left = 168, has_match = false
  for step in steps {
    match step {
      :reply(place, choice) => {
        is_taken = not (round.answer(place, question(), choice, now) fails _)
        expect is_taken == (place == front and not has_match)
        if is_taken and choice is :pass { (front, hours_left) = (front + 1, 168) }
        if is_taken and choice is :match_offer { has_match = true }
      }
      :wait(hours) => for _ in 0..hours {
        now += 1h
        _ = round.lapse(now)
        hours_left -= 1
        if hours_left == 0 and front < 3 and not has_match {
          (front, hours_left) = (front + 1, 168)
        }
      }
    }

    waiting = Stage.waiting(Turn { place: front, deadline: now + 1h * hours_left })
    expected = if has_match { :matched(front) } else if front == 3 { :cleared } else { waiting }
    expect round.stage() == expected
  }
}

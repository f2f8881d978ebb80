// What the rules about a holder's turn mean.
part of state

// ## Ending a turn

fn turns_end_fairly(before: State, after: State, now: Moment, user_id: Str) -> Bool {
  after.rounds.all_changes(before.rounds, (_, old_row, new_row) => {
    round = opened(new_row) else return true
    if is_letter_sent(opened(old_row), round) { return round.turn_status == :mailed(now) }
    if round.answers.is_empty() or is_paperwork(opened(old_row), round) { return true }
    if is_pass_ahead(opened(old_row), round) { return true }
    opened(old_row) is some(earlier)
      and is_next_turn(earlier, round, now, before.people.get(user_id))
  })
}

// Whether `round` is `earlier` with the next answer, which `person` had the right to add, and then
// the passes that were waiting for it.
fn is_next_turn(earlier: Round, round: Round, now: Moment, person: Person?) -> Bool {
  holder = earlier.line.holders.get(earlier.answers.size) else return false
  answer = round.answers.get(earlier.answers.size) else return false
  is_added = round == Round { ..earlier, answers: round.answers, turn_status: :untold }
    and round.answers[..earlier.answers.size] == earlier.answers
    and answer.at == now
  if has_match(earlier) or not is_added or not has_due_passes(earlier, round, answer) {
    return false
  }

  if answer.outcome is :lapsed { return are_days_up(earlier, now) }

  // `paper_takes_two` says who may confirm an answer on paper.
  email = holder.email else return entered_outcome(earlier) == answer.outcome
  not are_days_up(earlier, now) and person?.email == email
}

// Whether `answer` is followed by a pass for each of the next holders who passed ahead, and by
// nothing else. After a match, their turns never come.
fn has_due_passes(earlier: Round, round: Round, answer: Answer) -> Bool {
  (first, end) = (earlier.answers.size + 1, round.answers.size)
  if answer.outcome is :matched { return end == first }
  pass = Answer { outcome: :passed, at: answer.at }
  not earlier.passed_ahead.has(end) and every place in first..end {
    earlier.passed_ahead.has(place) and round.answers[place] == pass
  }
}

fn are_days_up(round: Round, now: Moment) -> Bool {
  if round.turn_status is :on_paper(paperwork) {
    return paperwork.entry is none and paperwork.days is some(days) and now >= days.until
  }

  start = late_letter_time(round) else turn_start(round)
  round.turn_status is not :untold and now >= start + 24h * round.line.days
}

// This says what must never happen to a holder, whichever way their deadline is worked out.
fn nobody_lapses_untold(before: State, after: State, now: Moment) -> Bool {
  after.rounds.all_changes(before.rounds, (_, old_row, new_row) => {
    earlier = opened(old_row) else return true
    if opened(new_row)?.answers.get(earlier.answers.size)?.outcome != :lapsed { return true }
    match earlier.turn_status {
      :untold => false
      :mailed(at) => now + 1h >= at + 24h * earlier.line.days
      :untracked => true
      :on_paper(paperwork) =>
        paperwork.entry is none and paperwork.days is some(days) and now >= days.until
    }
  })
}

// ## Passing ahead

// `rounds_begin_fairly` says that a round begins with none.
fn passes_ahead_are_their_own(before: State, after: State, user_id: Str) -> Bool {
  after.rounds.all_changes(before.rounds, (_, old_row, new_row) => {
    (some(earlier), some(round)) = (opened(old_row), opened(new_row)) else return true
    if round.passed_ahead == earlier.passed_ahead or not goes_on(earlier, round) { return true }
    place = round.passed_ahead.last() else return false
    email = earlier.line.holders.get(place)?.email else return false
    before.people.get(user_id)?.email == email
      and round.passed_ahead[..round.passed_ahead.size - 1] == earlier.passed_ahead
      and not earlier.passed_ahead.has(place)
      and earlier.answers.size < place
      and not has_match(earlier)
  })
}

// This says what must never happen to the other holders. Someone's passing ahead doesn't touch the
// turn that's under way, nobody else's turn is skipped, and the next one begins with all its days.
fn passing_ahead_takes_nothing(before: State, after: State, now: Moment) -> Bool {
  after.rounds.all_changes(before.rounds, (_, old_row, new_row) => {
    (some(earlier), some(round)) = (opened(old_row), opened(new_row)) else return true
    takes_nothing(earlier, round, now)
  })
}

pub fn takes_nothing(earlier: Round, round: Round, now: Moment) -> Bool {
  if round.passed_ahead.size > earlier.passed_ahead.size { return is_pass_ahead(earlier, round) }
  (first, end) = (earlier.answers.size + 1, round.answers.size)
  if end <= first { return true }
  turn_start(round) == now
    and round.turn_status is :untold
    and every place in first..end { earlier.passed_ahead.has(place) }
}

// What the rules about holders on paper mean. Whatever is entered is kept in the round's
// `turn_status`, which other rules empty as each round and each turn begins. So it's about that
// very turn.
part of state

// Whether the holder whose turn it is has no email.
fn is_paper_turn(round: Round) -> Bool {
  round.line.holders.get(round.answers.size) is some(holder) and holder.email is none
}

fn each_is_told_their_own_way(before: State, after: State) -> Bool {
  after.rounds.all_changes(before.rounds, (_, old_row, new_row) => {
    round = opened(new_row) else return true
    if is_pass_ahead(opened(old_row), round) { return true }  // That leaves the turn as it was.
    match round.turn_status {
      :on_paper(_) => is_paper_turn(round)
      :mailed(_) => not is_paper_turn(round)
      :untold | :untracked => true
    }
  })
}

fn paper_takes_two(
  before: State,
  after: State,
  now: Moment,
  user_id: Str,
  is_trustee: Bool,
) -> Bool {
  after.rounds.all_changes(before.rounds, (id, old_row, new_row) => {
    (some(earlier), some(round)) = (opened(old_row), opened(new_row)) else return true
    is_answer = is_paper_turn(earlier)
      and round.answers.get(earlier.answers.size)?.outcome is some(:matched | :passed)
    if not is_answer and not is_paperwork(earlier, round) { return true }
    if not is_trustee or before.has_stake(user_id, id) { return false }
    (was, paperwork) = (paperwork_in(earlier), paperwork_in(round))
    entry = was.entry else return not is_answer and is_fair_entry(was, paperwork, now, user_id)
    is_second = entry.trustee_id != user_id and not before.has_stake(entry.trustee_id, id)
    if is_answer { return is_second }
    is_struck_out(was, paperwork, now) or (is_second and is_served(entry.step, round, now))
  })
}

// An entry is in the name of whoever makes it, and moves no deadline. A notice is served once, and
// an answer comes after that and in time.
fn is_fair_entry(was: Paperwork, paperwork: Paperwork, now: Moment, user_id: Str) -> Bool {
  entry = paperwork.entry else return false
  is_due = match entry.step {
    :notice(_) => was.days is none
    :answer(_) => was.days is some(days) and now < days.until
  }

  is_due and entry.trustee_id == user_id and paperwork.days == was.days
}

// Striking out an answer leaves the holder 3 days if they had fewer, and takes none away.
fn is_struck_out(was: Paperwork, paperwork: Paperwork, now: Moment) -> Bool {
  if paperwork.entry is not none { return false }
  (some(:answer(_)), some(days)) =
    (was.entry?.step, was.days) else return paperwork.days == was.days
  paperwork.days?.from == days.from and paperwork.days?.until == max(days.until, now + 72h)
}

// Whether the holder's days begin now, and are as many as this notice gives them.
fn is_served(step: PaperStep, round: Round, now: Moment) -> Bool {
  count = match step {
    :notice(:handed_over) => Int(round.line.days)
    :notice(:posted) => round.line.days + 3
    :answer(_) => return false
  }

  paperwork = paperwork_in(round)
  paperwork.entry is none
    and paperwork.days?.from == now
    and paperwork.days?.until == now + 24h * count
}

fn references_hold_still(before: State, after: State) -> Bool {
  after.references.all_old_rows(before.references, _ => false)
}

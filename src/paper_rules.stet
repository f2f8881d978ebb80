// What the rules about holders on paper mean. Whatever is entered is kept in the round's `word`,
// which other rules empty as each round and each turn begins. So it's about that very turn.
part of state

// Whether all that has changed is what the trustees have entered for the turn that's under way.
fn is_paperwork(earlier: Round?, later: Round?) -> Bool {
  (some(was), some(round)) = (earlier, later) else return false
  round.word is :on_paper(_) and was == Round { ..round, word: was.word }
}

fn paperwork_in(round: Round?) -> Paperwork {
  if round?.word is some(:on_paper(paperwork)) { paperwork } else { Paperwork {} }
}

// Whether the holder whose turn it is has no email.
fn is_paper_turn(round: Round) -> Bool {
  round.line.holders.get(round.answers.size) is some(holder) and holder.email is none
}

fn each_is_told_their_own_way(before: State, after: State) -> Bool {
  after.rounds.all_changes(before.rounds, (_, _, new_row) => {
    round = opened(new_row) else return true
    match round.word {
      :on_paper(_) => is_paper_turn(round)
      :sent(_) => not is_paper_turn(round)
      :unsent | :untracked => true
    }
  })
}

fn paper_takes_two(
  before: State,
  after: State,
  now: Moment,
  user_id: Str,
  is_trustee: Bool,
) -> Bool {
  after.rounds.all_changes(before.rounds, (id, old_row, new_row) => {
    (some(earlier), some(round)) = (opened(old_row), opened(new_row)) else return true
    if not is_paperwork(earlier, round) { return true }
    if not is_trustee or before.has_stake(user_id, id) { return false }
    (was, paperwork) = (paperwork_in(earlier), paperwork_in(round))
    entry = was.entry else return is_fair_entry(was, paperwork, user_id)
    is_second = entry.trustee_id != user_id and not before.has_stake(entry.trustee_id, id)
    is_struck_out(was, paperwork) or (is_second and is_served(entry.step, round, now))
  })
}

// An entry is in the name of whoever makes it, and moves no clock.
fn is_fair_entry(was: Paperwork, paperwork: Paperwork, user_id: Str) -> Bool {
  entry = paperwork.entry else return false
  entry.trustee_id == user_id and paperwork.days == was.days and was.days is none
}

fn is_struck_out(was: Paperwork, paperwork: Paperwork) -> Bool {
  paperwork == Paperwork { days: was.days }
}

// Whether the holder's days begin now, and are as many as this notice gives them.
fn is_served(step: PaperStep, round: Round, now: Moment) -> Bool {
  count = match step {
    :notice(:handed_over) => Int(round.line.days)
    :notice(:posted) => round.line.days + 3
  }

  paperwork = paperwork_in(round)
  paperwork.entry is none
    and paperwork.days?.from == now
    and paperwork.days?.until == now + 24h * count
}

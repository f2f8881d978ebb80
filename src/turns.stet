// Whose turn it is, and when the outsider may proceed. These are plain functions of a round and the
// time, and know nothing of the store or the page.
import ../share/listing { Line }
import ../share/terms { Terms }

pub type Choice = match_offer | pass
pub type Outcome = matched | passed | lapsed

// How one holder's turn ended. The next turn begins at that moment.
pub data Answer { outcome: Outcome, at: Moment }

// What a round asks its holders. Terms can be changed and changed back, so it has an id too.
pub data Question { round_id: Text, terms: Terms }

// Whether the relay has taken the letter that tells a holder of their turn.
pub type Word =
  | unsent
  | sent(at: Moment)
  | untracked  // The turn began under a release that didn't save this, and it keeps its deadline.

// One run of turns on one set of terms. `answers[i]` is that of `line.holders[i]`, and `word` is
// about the turn that's under way. Its default is only for old rows.
pub data Round {
  question: Question,
  buyer_id: Text,
  line: Line,
  began: Moment,
  answers: List<Answer> = [],
  word: Word = :untracked,
}

pub data Turn { place: Size, deadline: Moment }

pub type Stage =
  | waiting(Turn)
  | matched(place: Size)
  | cleared  // The outsider may proceed.

// The clock alone never moves a round on, since `lapse` has to record that a turn ran out. So if
// the server is down for a week, the next holder's days don't go by before they've been told.
pub fn Round.stage(self) -> Stage {
  claim (result is :cleared)
    == (@answers.size >= @line.holders.size and every it in @answers { it.outcome != :matched })
  claim if result is :matched(place) { @answers.get(place)?.outcome == :matched }
  claim if result is :waiting(turn) {
    turn.place == @answers.size
      and turn.place < @line.holders.size
      and turn.deadline == (@answers.last()?.at else @began) + 24h * @line.days
      and every it in @answers { it.outcome != :matched }
  }

  if @answers.find_where(it => it.outcome is :matched) is some(place) { return :matched(place) }
  if @answers.size >= @line.holders.size { return :cleared }
  turn_began = @answers.last()?.at else @began
  :waiting(Turn { place: @answers.size, deadline: turn_began + 24h * @line.days })
}

// Returns the turn that's under way, if there is one.
pub fn Round.turn(self) -> Turn? {
  if @stage() is :waiting(turn) { turn } else { none }
}

pub type Refusal = old_terms | not_yet | already_answered | out_of_time | matched_by_another

// Returns why the holder in this place can't answer `seen` now, or none if they can.
pub fn Round.refusal(self, place: Size, seen: Question, now: Moment) -> Refusal? {
  // A holder is never turned away in their own turn, and nobody else is ever let through.
  claim (result is none)
    == (seen == @question
      and @stage() is :waiting(turn)
      and turn.place == place
      and now < turn.deadline)

  if seen != @question { return :old_terms }
  if @answers.get(place) is some(given) {
    return if given.outcome is :lapsed { :out_of_time } else { :already_answered }
  }

  turn = @turn() else return :matched_by_another
  if turn.place != place { return :not_yet }
  if now >= turn.deadline { :out_of_time } else { none }
}

// Records the choice of the holder in this place, who was looking at `seen`.
pub fn Round.answer(edit self, place: Size, seen: Question, choice: Choice, now: Moment) {
  claim succeeds == ((old self).refusal(place, seen, now) is none)
  claim if succeeds { seen.terms == @question.terms and @answers.size == place + 1 }
  claim if succeeds { (@stage() == :matched(place)) == (choice is :match_offer) }

  if @refusal(place, seen, now) is some(refusal) { fail refusal }
  @answers.push(Answer { outcome: if choice is :pass { :passed } else { :matched }, at: now })
}

// Ends the turn that's under way if its days are up, and returns whether they were.
pub fn Round.lapse(edit self, now: Moment) -> Bool {
  claim result == ((old self).stage() is :waiting(turn) and now >= turn.deadline)

  // However late this is called, it takes one turn, and the next holder has all their days.
  claim @answers.size <= old @answers.size + 1
  claim if result and @stage() is :waiting(next) { next.deadline == now + 24h * @line.days }

  turn = @turn() else return false
  if now < turn.deadline { return false }
  @answers.push(Answer { outcome: :lapsed, at: now })
  true
}

// When the turns will be over if nobody answers, or none if they're over already.
pub fn Round.latest_end(self) -> Moment? {
  turn = try @turn()
  turn.deadline + 24h * @line.days * (@line.holders.size - turn.place - 1)
}

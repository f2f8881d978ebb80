// Whose turn it is, and when the outsider may proceed. These are plain functions of a round and the
// time, and read nothing from the store or the page.
import server/store
import ../share/listing { amending_days, Line, post_days }
import ../share/terms { Terms }

pub type Choice = match_offer | pass
pub type Outcome = matched | passed | lapsed

// How one holder's turn ended. The next turn begins at that moment.
pub data Answer { outcome: Outcome, at: Moment }

// What a round asks its holders. Terms can be changed and changed back, so it has an id too.
pub data Question { round_id: Text, terms: Terms }

pub type Delivery = handed_over | posted

// What takes two trustees: one to enter it, and another to confirm it.
pub type PaperStep = notice(Delivery) | answer(Choice)

// `id` tells an entry from one that takes its place and says the same.
pub data PaperEntry { id: Text, step: PaperStep, trustee_id: Text }

pub data Span { from: Moment, until: Moment } where @until - @from >= 24h

// A paper turn has `days` once its notice is confirmed. `entry` is what awaits confirmation.
pub data Paperwork { days: Span? = none, entry: PaperEntry? = none }

// How far the turn that's under way has got, which decides its deadline.
pub type TurnStatus =
  | untold  // Each turn begins so. Its letter hasn't gone, or nothing has been entered on paper.
  | mailed(at: Moment)  // The relay has taken its letter.
  | untracked  // It began under a release that didn't save this, and it keeps its deadline.
  | on_paper(Paperwork)

pub TurnStatus is store.Row {
  untold as "unsent"
  mailed as "sent"
}

// One run of turns on one set of terms. `answers[i]` is that of `line.holders[i]`. `passed_ahead`
// has the places of those who passed before their turn, so new terms leave those passes behind with
// their round.
pub data Round {
  question: Question,
  buyer_id: Text,
  line: Line,
  began: Moment,
  answers: List<Answer> = [],
  turn_status: TurnStatus = :untracked,  // The default is only for an earlier release's rows.
  passed_ahead: List<Size> = [],
}

pub Round is store.Row { turn_status as "word" }

// This tells a turn from every other, even the same holder's in another round.
pub data Turn { round_id: Text, place: Size }

pub type Stage =
  | waiting(place: Size)
  | matched(place: Size)
  | cleared  // The outsider may proceed.

// The clock alone never moves a round on, since `lapse` has to record that a turn ran out. So if
// the server is down for a week, the next holder's days don't go by before they've been told.
pub fn Round.stage(self) -> Stage {
  claim (result is :cleared)
    == (@answers.size >= @line.holders.size and every it in @answers { it.outcome != :matched })
  claim if result is :matched(place) { @answers.get(place)?.outcome == :matched }
  claim if result is :waiting(place) {
    place == @answers.size
      and place < @line.holders.size
      and every it in @answers { it.outcome != :matched }
  }

  if @answers.find_where(it => it.outcome is :matched) is some(place) { return :matched(place) }
  if @answers.size >= @line.holders.size { :cleared } else { :waiting(@answers.size) }
}

// Returns the turn that's under way, if there is one.
pub fn Round.turn(self) -> Turn? {
  if @stage() is :waiting(place) { Turn { round_id: @question.round_id, place } } else { none }
}

// Whether a turn is under way, and its holder is served on paper.
pub fn Round.is_on_paper(self) -> Bool {
  @stage() is :waiting(place) and @line.holders[place].is_on_paper()
}

// ## Deadlines

// When the turn that's under way runs out. It can't until its letter has gone or its notice has
// been served, or while an entry awaits confirmation.
pub fn Round.deadline(self) -> Moment? {
  if @stage() is not :waiting(_) { return none }
  match @turn_status {
    :untold => none
    :mailed(at) => @deadline_if_sent(at)
    :untracked => @deadline_if_sent(@turn_began())
    :on_paper(paperwork) => if paperwork.entry is none { paperwork.days?.until } else { none }
  }
}

// How long the turn that's under way is, with any days that were added on paper.
pub fn Round.length(self) -> Duration {
  if @paperwork().days is some(days) { days.until - days.from } else { 24h * @line.days }
}

pub fn Round.deadline_if_sent(self, at: Moment) -> Moment {
  (if @is_late_to_send(at) { at } else { @turn_began() }) + 24h * @line.days
}

pub fn Round.is_late_to_send(self, at: Moment) -> Bool { at > @turn_began() + 1h }

fn Round.turn_began(self) -> Moment { @answers.last()?.at else @began }

// The deadline to show, which takes it that the letter will go in time for as long as it still may.
pub fn Round.expected_deadline(self, now: Moment) -> Moment? {
  is_sending = @stage() is :waiting(_) and @turn_status is :untold and not @is_late_to_send(now)
  if is_sending and not @is_on_paper() { @deadline_if_sent(now) } else { @deadline() }
}

// When the turns will be over if nobody answers and no more letters are late. It's none if they're
// over already or are held up by a letter, or if a notice has still to be served on paper.
pub fn Round.latest_end(self, now: Moment) -> Moment? {
  deadline = try @expected_deadline(now)
  if @line.holders[@answers.size + 1..].any(holder => holder.is_on_paper()) { return none }
  will_pass = @passed_ahead.count(place => place > @answers.size)
  deadline + 24h * @line.days * (@line.holders.size - @answers.size - 1 - will_pass)
}

// ## Answers

pub type Refusal = old_terms | not_yet | already_answered | out_of_time | matched_by_another

// Returns why the holder in this place can't end their turn by answering `seen` now, or none if
// they can. It's only `:not_yet` for someone who can pass ahead.
pub fn Round.refusal(self, place: Size, seen: Question, now: Moment) -> Refusal? {
  // A holder is never turned away in their own turn, and nobody else is ever let through.
  claim (result is none)
    == (seen == @question
      and @stage() == :waiting(place)
      and if @deadline() is some(deadline) { now < deadline })

  if seen != @question { return :old_terms }
  if @answers.get(place) is some(given) {
    return if given.outcome is :lapsed { :out_of_time } else { :already_answered }
  }

  turn = @turn() else return :matched_by_another
  if turn.place != place {
    return if @passed_ahead.has(place) { :already_answered } else { :not_yet }
  }

  if @deadline() is some(deadline) and now >= deadline { :out_of_time } else { none }
}

// Records the choice of the holder in this place, who was looking at `seen`. A pass can be made
// ahead of their turn.
pub fn Round.answer(edit self, place: Size, seen: Question, choice: Choice, now: Moment) {
  spec is_ahead = choice is :pass and (old self).may_pass_ahead(place, seen)
  claim succeeds == ((old self).refusal(place, seen, now) is none or is_ahead)
  claim if is_ahead { @is_pass_ahead_after(old self, place) }
  claim if succeeds and not is_ahead {
    place == old @answers.size
      and @is_turn_after(old self, if choice is :pass { :passed } else { :matched }, now)
  }

  // Nobody is held to terms that they didn't see, or to a match that they didn't make.
  claim if succeeds {
    seen.terms == @question.terms and (@stage() == :matched(place)) == (choice is :match_offer)
  }

  match @refusal(place, seen, now) {
    none => @end_turn(if choice is :pass { :passed } else { :matched }, now)
    some(:not_yet) if choice is :pass => @passed_ahead.push(place)
    some(refusal) => fail refusal
  }
}

// Ends the turn that's under way if its days are up, and returns whether they were.
pub fn Round.lapse(edit self, now: Moment) -> Bool {
  claim result == ((old self).deadline() is some(deadline) and now >= deadline)

  // However late this is called, it takes one turn, and the next holder who hasn't passed ahead has
  // all their days.
  claim if result { @is_turn_after(old self, :lapsed, now) } else { @answers == old @answers }
  claim if result {
    @deadline() is none and @deadline_if_sent(now) == now + 24h * @line.days
  }

  deadline = @deadline() else return false
  if now < deadline { return false }
  @end_turn(:lapsed, now)
  true
}

// Each turn that then comes to a holder who passed ahead ends at once.
fn Round.end_turn(edit self, outcome: Outcome, now: Moment) {
  @answers.push(Answer { outcome, at: now })
  spec first = @answers.size
  while outcome is not :matched and @passed_ahead.has(@answers.size) {
    invariant first <= @answers.size and @answers[..first - 1] == old @answers
    invariant @answers[first - 1] == Answer { outcome, at: now }
    invariant outcome is not :matched or @answers.size == first
    invariant every place in first..@answers.size {
      @passed_ahead.has(place) and @answers[place] == Answer { outcome: :passed, at: now }
    }

    @answers.push(Answer { outcome: :passed, at: now })
  }

  @turn_status = :untold
}

// ## On paper

pub fn Round.paperwork(self) -> Paperwork {
  if @turn_status is :on_paper(paperwork) { paperwork } else { Paperwork {} }
}

pub fn Round.enter(edit self, take entry: PaperEntry) {
  @turn_status = :on_paper(Paperwork { ..@paperwork(), entry })
}

pub fn Round.confirm(edit self, step: PaperStep, now: Moment) {
  match step {
    :notice(delivery) => {
      days = @line.days + if delivery is :posted { post_days } else { 0 }
      @turn_status = :on_paper(Paperwork { days: Span { from: now, until: now + 24h * days } })
    }
    :answer(choice) => @end_turn(if choice is :pass { :passed } else { :matched }, now)
  }
}

pub fn Round.strike_out(edit self, now: Moment) {
  var paperwork = @paperwork()
  if paperwork.entry?.step is some(:answer(_)) and paperwork.days is some(days) {
    paperwork.days = Span { ..days, until: max(days.until, now + 24h * amending_days) }
  }

  paperwork.entry = none
  @turn_status = :on_paper(paperwork)
}

// ## What the claims mean

pub spec fn Round.may_pass_ahead(self, place: Size, seen: Question) -> Bool {
  seen == @question
    and @stage() is :waiting(current)
    and current < place
    and not @passed_ahead.has(place)
}

// Whether this is `was`, but for a pass ahead by the holder in this place.
pub spec fn Round.is_pass_ahead_after(self, was: Round, place: Size) -> Bool {
  was.answers.size < place
    and identical(self, Round { ..was, passed_ahead: @passed_ahead })
    and @passed_ahead.size == was.passed_ahead.size + 1
    and @passed_ahead[..@passed_ahead.size - 1] == was.passed_ahead
    and @passed_ahead.last() == place
}

// Whether this is `was` once its turn has ended, along with those of the next holders who had
// passed ahead, and no others. It says all that changes, so that the rules' proofs needn't follow
// the loop.
pub spec fn Round.is_turn_after(self, was: Round, outcome: Outcome, now: Moment) -> Bool {
  (first, end) = (was.answers.size + 1, @answers.size)
  identical(self, Round { ..was, answers: @answers, turn_status: :untold })
    and first <= end
    and @answers[..first - 1] == was.answers
    and @answers[first - 1] == Answer { outcome, at: now }
    and (if outcome is :matched { end == first } else { not was.passed_ahead.has(end) })
    and every place in first..end {
      was.passed_ahead.has(place) and @answers[place] == Answer { outcome: :passed, at: now }
    }
}

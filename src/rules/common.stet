// What the rules in several of these files mean by their words. Each rule compares the State before
// a change with the State after it. None asks turns.stet or access.stet, so that one slip can't
// change both a rule and the code that it checks.
part of state

// The rules have to look inside everyone's rows.
fn opened<T: Copy + Owned>(row: Private<T>?) -> T? {
  stored = try row
  stored.read(private_rows.read_as(stored.owner))
}

// ## Stakes
// access.stet is proved to agree with these.

pub fn State.is_holder(self, user_id: Str, property_id: Str) -> Bool {
  person = @people.get(user_id) else return false
  property = @properties.get(property_id) else return false
  property.line.holders.any(holder => holder.email == person.email)
}

// An offer counts even once it has been withdrawn or declined.
pub fn State.has_stake(self, user_id: Str, property_id: Str) -> Bool {
  @is_holder(user_id, property_id) or @offers.has((property_id, user_id))
}

// ## Listings and offers

fn is_sold(state: State, property_id: Str) -> Bool {
  state.properties.get(property_id)?.status is some(:sold(_))
}

// Any detail but the asking price counts, including one that's added later.
fn is_described_alike(earlier: Property?, later: Property?) -> Bool {
  (some(was), some(property)) = (earlier, later) else return false
  Details { ..was.details, asking_price: property.details.asking_price } == property.details
}

// Whether it's unchanged, apart from the buyer's message, which agrees to nothing and isn't
// recorded.
fn is_same_offer(earlier: Offer?, later: Offer?) -> Bool {
  earlier?.status == later?.status
    and earlier?.proposal.terms == later?.proposal.terms
    and earlier?.wording == later?.wording
}

fn offered_terms(state: State, property_id: Str, buyer_id: Str) -> Terms? {
  opened(state.offers.get((property_id, buyer_id)))?.proposal.terms
}

// ## Rounds

fn has_match(round: Round) -> Bool { round.answers.any(answer => answer.outcome is :matched) }

fn turn_start(round: Round) -> Moment { round.answers.last()?.at else round.began }

// When the turn's letter went, if that was over an hour into the turn.
fn late_letter_time(round: Round) -> Moment? {
  if round.turn_status is :mailed(at) and at > turn_start(round) + 1h { at } else { none }
}

fn paperwork_in(round: Round?) -> Paperwork {
  if round?.turn_status is some(:on_paper(paperwork)) { paperwork } else { Paperwork {} }
}

// The answer that awaits confirmation.
fn entered_outcome(round: Round?) -> Outcome? {
  match paperwork_in(round).entry?.step {
    some(:answer(:match_offer)) => :matched
    some(:answer(:pass)) => :passed
    else => none
  }
}

// ## Steps within a round

// Whether this is a step within a round, as opposed to its beginning, its restart or its end.
fn goes_on(earlier: Round?, later: Round?) -> Bool {
  (later is some(round) and not round.answers.is_empty())
    or is_letter_sent(earlier, later)
    or is_paperwork(earlier, later)
    or is_pass_ahead(earlier, later)
}

// Whether all that has changed is that a turn's letter has gone.
fn is_letter_sent(earlier: Round?, later: Round?) -> Bool {
  round = later else return false
  round.turn_status is :mailed(_) and earlier == Round { ..round, turn_status: :untold }
}

// Whether all that has changed is what the trustees have entered for the turn that's under way.
fn is_paperwork(earlier: Round?, later: Round?) -> Bool {
  (some(was), some(round)) = (earlier, later) else return false
  round.turn_status is :on_paper(_) and was == Round { ..round, turn_status: was.turn_status }
}

// Whether all that has changed is that more holders have passed ahead.
fn is_pass_ahead(earlier: Round?, later: Round?) -> Bool {
  (some(was), some(round)) = (earlier, later) else return false
  round.passed_ahead.size > was.passed_ahead.size
    and was == Round { ..round, passed_ahead: was.passed_ahead }
}

// What the rules about the record mean: no entry changes, each new one is true, and none is left
// out.
part of state

fn record_is_only_added_to(before: State, after: State) -> Bool {
  after.entries.all_old_rows(before.entries, _ => false)
}

// ## Each entry is true

fn new_entries_are_true(before: State, after: State, now: Moment, user_id: Str) -> Bool {
  after.entries.all_changes(before.entries, (key, _, new_row) => {
    entry = opened(new_row) else return false
    if new_row?.owner != key.0 or entry.at != now or entry.actor_id != user_id { return false }
    match entry.event {
      :listing(event) =>
        is_true_of_listing(event, before.properties.get(key.0), after.properties.get(key.0))
      :reworded(was, details, buyer_ids) => is_reworded(
        before.properties.get(key.0),
        after.properties.get(key.0),
        was,
        details,
      ) and are_open_buyers(buyer_ids, before, key.0)
      :offer(buyer_id, event) => is_true_of_offer(
        event,
        own_offer(before, key.0, buyer_id),
        own_offer(after, key.0, buyer_id),
      )
      :round(buyer_id, event) => is_true_of_round(event, buyer_id, before, after, key.0)
      :unconfirmed(holder, step, event) => is_true_of_paper(
        event,
        holder,
        step,
        opened(before.rounds.get(key.0)),
        opened(after.rounds.get(key.0)),
      )
    }
  })
}

fn is_true_of_listing(event: ListingEvent, earlier: Property?, later: Property?) -> Bool {
  match event {
    :listed(line) => earlier is none and later?.line == line
    :line_changed(line) => earlier is some(was) and was.line != line and later?.line == line
    :taken_off_market => earlier?.status == :for_sale and later?.status == :off_market
    :put_on_market => earlier?.status == :off_market and later?.status == :for_sale
  }
}

fn is_reworded(earlier: Property?, later: Property?, was: Details, now: Details) -> Bool {
  earlier?.details == was and later?.details == now and not is_described_alike(earlier, later)
}

fn are_open_buyers(buyer_ids: [Text], state: State, property_id: Str) -> Bool {
  (named, keys) = (Set.of(buyer_ids), state.offers.all().under(property_id).keys())
  buyer_ids.all(id => own_offer(state, property_id, id)?.status == :open)
    and keys.all(key => named.has(key.1) or own_offer(state, property_id, key.1)?.status != :open)
}

fn own_offer(state: State, property_id: Str, buyer_id: Str) -> Offer? {
  row = state.offers.get((property_id, buyer_id))
  if row?.owner == buyer_id { opened(row) } else { none }
}

fn is_true_of_offer(event: OfferEvent, earlier: Offer?, later: Offer?) -> Bool {
  offer = later else return false
  was_open = earlier?.status == :open
  match event {
    :made(terms) => not was_open and offer.status is :open and offer.proposal.terms == terms
    :revised(terms) => was_open
      and offer.status is :open
      and offer.proposal.terms == terms
      and earlier?.proposal.terms != terms
    :confirmed(terms) => was_open
      and offer.status is :open
      and offer.proposal.terms == terms
      and earlier?.proposal.terms == terms
      and earlier?.wording != offer.wording
    :withdrawn => was_open and offer.status is :withdrawn
    :declined => was_open and offer.status is :declined
  }
}

fn is_true_of_round(
  event: RoundEvent,
  buyer_id: Str,
  before: State,
  after: State,
  id: Str,
) -> Bool {
  (earlier, later) = (opened(before.rounds.get(id)), opened(after.rounds.get(id)))
  round = later else {
    is_withdrawn = opened(before.offers.get((id, buyer_id)))?.status == :open
      and opened(after.offers.get((id, buyer_id)))?.status == :withdrawn
    return earlier?.buyer_id == buyer_id
      and if is_withdrawn { event is :offer_withdrawn } else { event is :called_off(_) }
  }

  if round.buyer_id != buyer_id { return false }
  match event {
    :began(terms) => earlier is none and round.question.terms == terms
    :restarted(terms) => earlier is not none
      and offered_terms(before, id, buyer_id) != terms
      and round.question.terms == terms
      and round.answers.is_empty()
    :told_late(holder) => is_letter_sent(earlier, later)
      and late_letter_time(round) is not none
      and round.answers.size == holder.place
      and is_in_line(holder, round.line)
    :answered(holder, outcome) => earlier is some(was)
      and was.answers.size <= holder.place
      and round.answers.get(holder.place)?.outcome == outcome
      and is_in_line(holder, round.line)
      and if was.answers.size == holder.place {
        outcome is :lapsed or round.line.holders[holder.place].email is not none
      } else {
        was.passed_ahead.has(holder.place)
      }
    :passed_ahead(holder) => is_pass_ahead(earlier, later)
      and round.passed_ahead.last() == holder.place
      and is_in_line(holder, round.line)
    :confirmed(holder, step) => paperwork_in(earlier).entry?.step == step
      and earlier?.answers.size == holder.place
      and is_in_line(holder, round.line)
      and match step {
        :notice(_) => paperwork_in(round).days is not none
        :answer(_) => round.answers.get(holder.place)?.outcome == entered_outcome(earlier)
      }
    :sold(terms, holder) => round.question.terms == terms
      and not is_sold(before, id)
      and is_purchaser(holder, after.properties.get(id)?.status, round.line)
    :offer_withdrawn | :called_off(_) => false
  }
}

fn is_true_of_paper(
  event: PaperEvent,
  holder: NamedHolder,
  step: PaperStep,
  earlier: Round?,
  later: Round?,
) -> Bool {
  round = later else return false
  (was, paperwork) = (paperwork_in(earlier), paperwork_in(round))
  is_paperwork(earlier, later)
    and round.answers.size == holder.place
    and is_in_line(holder, round.line)
    and match event {
      :entered => was.entry is none and paperwork.entry?.step == step
      :struck_out(_) => was.entry?.step == step
        and paperwork.entry is none
        and (paperwork.days is none) == (was.days is none)
    }
}

fn is_in_line(holder: NamedHolder, line: Line) -> Bool {
  line.holders.get(holder.place) is some(named) and named.name == holder.name
}

fn is_purchaser(holder: NamedHolder?, status: Status?, line: Line) -> Bool {
  named = holder else return status == :sold(:outsider)
  status == :sold(:holder(named.place)) and is_in_line(named, line)
}

// ## None is left out

// A new entry has to be true, so a change that only sells a property can only meet this with the
// entry for that sale.
fn steps_are_recorded(before: State, after: State) -> Bool {
  has_properties = after.properties.all_changes(before.properties, (id, earlier, later) => {
    (earlier?.line == later?.line
        and earlier?.status == later?.status
        and is_described_alike(earlier, later))
      or has_grown(before, after, id)
  })

  has_offers = after.offers.all_changes(before.offers, (key, old_row, new_row) => {
    is_same_offer(opened(old_row), opened(new_row)) or has_grown(before, after, key.0)
  })

  has_rounds = after.rounds.all_changes(before.rounds, (id, old_row, new_row) => {
    is_letter_in_time(opened(old_row), opened(new_row)) or has_grown(before, after, id)
  })

  has_properties and has_offers and has_rounds
}

fn has_grown(before: State, after: State, property_id: Str) -> Bool {
  after.entries.count_under(property_id) > before.entries.count_under(property_id)
}

// A letter that goes within the hour isn't recorded.
fn is_letter_in_time(earlier: Round?, later: Round?) -> Bool {
  is_letter_sent(earlier, later) and later is some(round) and late_letter_time(round) is none
}

// One change may take several steps, as when a new price restarts a round, or a turn comes to a
// holder who passed ahead.
fn steps_have_their_own_entries(before: State, after: State) -> Bool {
  has_properties = after.properties.all_changes(before.properties, (id, earlier, later) => {
    has_line = earlier?.line == later?.line
      or adds_entry(before, after, id, it => it is :listing(:listed(_) | :line_changed(_)))
    has_status = earlier is none
      or earlier?.status == later?.status
      or adds_entry(before, after, id, it => {
        it is :listing(:taken_off_market | :put_on_market) | :round(_, :sold(_, _))
      })

    has_wording = earlier is none
      or is_described_alike(earlier, later)
      or adds_entry(before, after, id, it => it is :reworded(_, _, _))
    has_line and has_status and has_wording
  })

  has_offers = after.offers.all_changes(before.offers, (key, old_row, new_row) => {
    is_same_offer(opened(old_row), opened(new_row))
      or adds_entry(before, after, key.0, it => it is :offer(buyer_id, _) and buyer_id == key.1)
  })

  has_rounds = after.rounds.all_changes(before.rounds, (id, old_row, new_row) => {
    is_letter_in_time(opened(old_row), opened(new_row)) or adds_entry(before, after, id, it => {
      it is :unconfirmed(_, _, _) or (it is :round(_, event) and event is not :sold(_, _))
    })
  })

  has_turns = after.rounds.all_changes(before.rounds, (id, old_row, new_row) => {
    (some(earlier), some(round)) = (opened(old_row), opened(new_row)) else return true
    every place in earlier.answers.size..round.answers.size {
      adds_entry(before, after, id, it => {
        it is :round(_, :answered(holder, _) | :confirmed(holder, _)) and holder.place == place
      })
    }
  })

  has_properties and has_offers and has_rounds and has_turns
}

fn adds_entry(before: State, after: State, property_id: Str, fits: fn(Event) -> Bool) -> Bool {
  not after.entries.all_changes(before.entries, (key, _, new_row) => {
    not (key.0 == property_id and opened(new_row) is some(entry) and fits(entry.event))
  })
}

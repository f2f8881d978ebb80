// What's only here for data that earlier releases saved. None of it matters to a new sale.
// Two cases elsewhere are also only for them: a turn that's `:untracked`, and a reminder with no
// turn.
import email { Email }
import json { Json }
import tasks
import server/backend { Tx }
import server/jobs
import server/rules
import server/store
import ../share/listing { Details, Line, max_holders, Wording }
import ./events { Entry, Event, NamedHolder, OfferEvent, PaperEvent, RoundEvent }
import ./letters { Letter, LetterKind, WaitingLetter }
import ./state { database, Property, State }
import ./turns { PaperStep, Turn }
import ./waits { Wait }

// ## Offers with no wording
// Such an offer counts as made on the wording that its listing had at the upgrade. That's the
// present one until it first changes, and `Property.old_offers_wording` from then on.

pub fn keep_old_offers_wording(edit property: Property, take replaced: Wording) {
  if property.old_offers_wording is none { property.old_offers_wording = replaced }
}

pub fn old_offers_await_buyers(property: Property) -> Bool {
  property.old_offers_wording is some(agreed) and agreed != property.details.wording()
}

// ## Waits

pub data WaitV1 { email: Email, until: Moment }

pub WaitV1 is store.Row

// Any place ended such a wait, as it does one for the last place that there can be.
pub fn WaitV1.upgraded(self) -> Wait {
  Wait { who: :by_email(@email), place: max_holders - 1, until: @until }
}

// ## The record

// Before buyers had to confirm, a change of wording was `described`, and no buyer could read it.
type ListingEventV1 =
  | listed(Line)
  | line_changed(Line)
  | described(was: Details, now: Details)
  | taken_off_market
  | put_on_market

type EventV1 =
  | listing(ListingEventV1)
  | reworded(was: Details, now: Details, buyer_ids: List<Text>)
  | offer(buyer_id: Text, event: OfferEvent)
  | round(buyer_id: Text, event: RoundEvent)
  | unconfirmed(holder: NamedHolder, step: PaperStep, event: PaperEvent)

pub data EntryV1 { at: Moment, actor_id: Text, event: EventV1 }

pub EntryV1 is store.Row

pub fn EntryV1.upgraded(take self) -> Entry {
  EntryV1 { at, actor_id, event } = take self
  Entry { at, actor_id, event: upgraded_event(event) }
}

fn upgraded_event(take event: EventV1) -> Event {
  match take event {
    :listing(:described(was, now)) => :reworded(was, now, [])
    :listing(:listed(line)) => :listing(:listed(line))
    :listing(:line_changed(line)) => :listing(:line_changed(line))
    :listing(:taken_off_market) => :listing(:taken_off_market)
    :listing(:put_on_market) => :listing(:put_on_market)
    :reworded(was, now, buyer_ids) => :reworded(was, now, buyer_ids)
    :offer(buyer_id, step) => :offer(buyer_id, step)
    :round(buyer_id, step) => :round(buyer_id, step)
    :unconfirmed(holder, step, entry) => :unconfirmed(holder, step, entry)
  }
}

// ## Letters

// Which of the last three fields were set said what kind of letter it was.
pub data LetterV1 {
  to: Text,
  subject: Text,
  body: Text,
  property_id: Text,
  deadline: Moment? = none,
  turn: Turn? = none,
  reminded_turn: Turn? = none,
}

pub LetterV1 is Json { is_saved = true }
pub LetterV1 is store.Row

pub fn LetterV1.upgraded(self) -> Letter {
  kind: LetterKind = match (@turn, @deadline) {
    (some(turn), _) => :your_turn(turn)
    (none, some(deadline)) => :reminder(@reminded_turn, deadline)
    (none, none) => :news
  }

  Letter { to: @to, subject: @subject, body: @body, property_id: @property_id, kind }
}

// Before there were mailboxes, each letter had a job of its own.
data Outbox {}

Outbox is jobs.Queue {
  name = "letters"
  Value = LetterV1
}

// Moves any that are still waiting to their mailboxes, ahead of those that were written since.
pub fn move_letters() {
  if database.jobs().count(Outbox {}) == 0 { return }
  database.change(rules.no_caller(), (_, tx) => Outbox {}.retry_all_now(edit tx))
  Outbox {}.run(database, :exact, job => job.added_at, move_letter)
}

// They're moved in any order, so nothing is sent until they all have been.
pub fn wait_for_letters() {
  while database.jobs().count(Outbox {}) > 0 {
    if tasks.sleep(100ms) is :canceled { return }
  }
}

// A hyphen sorts before the digits that a new letter's id begins with.
fn move_letter(edit db: State, edit tx: Tx, letter: LetterV1, written_at: Moment) {
  id: Text = "-{written_at.ms().zero_pad(15)}-{tx.new_id()}"
  letters.insert(edit db, edit tx, id, WaitingLetter { letter: letter.upgraded(), written_at })
}

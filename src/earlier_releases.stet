// What's only here for data that earlier releases saved. None of it matters to a new sale.
import json { Json }
import tasks
import server/backend { Tx }
import server/jobs
import server/rules
import server/store
import ../share/listing { Details, Line }
import ./events { Entry, Event, NamedHolder, OfferEvent, PaperEvent, RoundEvent }
import ./letters { Letter, LetterKind, WaitingLetter }
import ./state { database, State }
import ./turns { PaperStep, Turn }

// ## The record

// Before buyers had to confirm, a change of wording was `described`, and no buyer could read it.
type ListingEventV1 =
  | listed(Line)
  | line_changed(Line)
  | described(was: Details, now: Details)
  | taken_off_market
  | put_on_market

type EventV1 =
  | listing(ListingEventV1)
  | reworded(was: Details, now: Details, buyer_ids: List<Text>)
  | offer(buyer_id: Text, event: OfferEvent)
  | round(buyer_id: Text, event: RoundEvent)
  | unconfirmed(holder: NamedHolder, step: PaperStep, event: PaperEvent)

pub data EntryV1 { at: Moment, actor_id: Text, event: EventV1 }

pub EntryV1 is store.Row

pub fn EntryV1.upgraded(take self) -> Entry {
  EntryV1 { at, actor_id, event } = take self
  Entry { at, actor_id, event: upgraded_event(event) }
}

fn upgraded_event(take event: EventV1) -> Event {
  match take event {
    :listing(:described(was, now)) => :reworded(was, now, [])
    :listing(:listed(line)) => :listing(:listed(line))
    :listing(:line_changed(line)) => :listing(:line_changed(line))
    :listing(:taken_off_market) => :listing(:taken_off_market)
    :listing(:put_on_market) => :listing(:put_on_market)
    :reworded(was, now, buyer_ids) => :reworded(was, now, buyer_ids)
    :offer(buyer_id, step) => :offer(buyer_id, step)
    :round(buyer_id, step) => :round(buyer_id, step)
    :unconfirmed(holder, step, entry) => :unconfirmed(holder, step, entry)
  }
}

// ## Letters

// Which of the last three fields were set said what kind of letter it was.
pub data LetterV1 {
  to: Text,
  subject: Text,
  body: Text,
  property_id: Text,
  deadline: Moment? = none,
  turn: Turn? = none,
  reminded_turn: Turn? = none,
}

pub LetterV1 is Json { is_saved = true }
pub LetterV1 is store.Row

pub fn LetterV1.upgraded(self) -> Letter {
  kind: LetterKind = match (@turn, @deadline) {
    (some(turn), _) => :your_turn(turn)
    (none, some(deadline)) => :reminder(@reminded_turn, deadline)
    (none, none) => :news
  }

  Letter { to: @to, subject: @subject, body: @body, property_id: @property_id, kind }
}

// Before there were mailboxes, each letter had a job of its own.
data Outbox {}

Outbox is jobs.Queue {
  name = "letters"
  Value = LetterV1
}

// Moves any that are still waiting to their mailboxes, ahead of those that were written since.
pub fn move_letters() {
  if database.jobs().count(Outbox {}) == 0 { return }
  database.change(rules.no_caller(), (_, tx) => Outbox {}.retry_all_now(edit tx))
  Outbox {}.run(database, :exact, job => job.added_at, move_letter)
}

// They're moved in any order, so nothing is sent until they all have been.
pub fn wait_for_letters() {
  while database.jobs().count(Outbox {}) > 0 {
    if tasks.sleep(100ms) is :canceled { return }
  }
}

// A hyphen sorts before the digits that a new letter's id begins with.
fn move_letter(edit db: State, edit tx: Tx, letter: LetterV1, written_at: Moment) {
  id: Text = "-{written_at.ms().zero_pad(15)}-{tx.new_id()}"
  letters.insert(edit db, edit tx, id, WaitingLetter { letter: letter.upgraded(), written_at })
}

// The queue that mails people about a property. A letter is saved in the change that it tells of,
// so a crash can't lose it. mailings.stet says who is told what.
import json { Json }
import logging
import smtp
import server/backend { Tx }
import server/jobs
import server/mail
import server/store
import ./closing
import ./deadlines
import ./earlier_releases
import ./mail_settings
import ./state { database, State }
import ./turns { Turn }

pub type LetterKind =
  | news
  | your_turn(Turn)  // Its deadline depends on when it goes, and its holder's days wait for that.
  | reminder(turn: Turn?, deadline: Moment)  // Only an earlier release's has no `turn`.

// A letter never has a price or a buyer's name, since mail is often forwarded or left open.
pub data Letter { to: Text, subject: Text, body: Text, property_id: Text, kind: LetterKind }

pub Letter is store.Row {
  version = 2

  fn upgrade(take old: earlier_releases.LetterV1) -> Letter { old.upgraded() }
}

pub data WaitingLetter { letter: Letter, written_at: Moment }

// One person's letters about one property. While any are waiting it has one job, which sends the
// first. So none is overtaken, and one that's held up delays no other mailbox.
data Mailbox { property_id: Text, to: Text }

Mailbox is Json { is_saved = true }

fn Mailbox.owner(self) -> Text { "{@property_id} {@to}" }

data Mailboxes {}

Mailboxes is jobs.Queue {
  name = "mailboxes"
  Value = Mailbox
}

pub fn add(edit db: State, edit tx: Tx, take letter: Letter) {
  id = tx.new_id()
  insert(edit db, edit tx, id, WaitingLetter { letter, written_at: tx.now })
}

// A mailbox's letters go in the order of their ids.
pub fn insert(edit db: State, edit tx: Tx, id: Str, take waiting: WaitingLetter) {
  mailbox = Mailbox { property_id: waiting.letter.property_id, to: waiting.letter.to }
  db.letters.insert((mailbox.property_id, mailbox.to, id), waiting)

  // The relay may be back, so this letter needn't wait for an earlier one's next try.
  Mailboxes {}.retry_now_for(edit tx, mailbox.owner())
  if Mailboxes {}.count_for(tx, mailbox.owner()) == 0 {
    Mailboxes {}.add(edit tx, mailbox.owner(), mailbox)
  }
}

// `send` decides when to give up. The queue's `:after` would do so as soon as the relay refused a
// letter, as it does for a mailbox that's only full.
pub fn deliver() {
  earlier_releases.wait_for_letters()
  Mailboxes {}.run(database, :one_peer, send_first, finish_first, jobs.Options {
    give_up: :not_ever,
  })
}

// The letter that a job is done with, whether it went or was dropped.
data Finished { id: Text, is_sent: Bool }

fn send_first(job: jobs.Job<Mailbox>) -> Finished {
  // A holder's days start on `is_sent`, so it's only true if the relay has taken the letter.
  claim if succeeds and result.is_sent { mail.try_send returned :done(_) }

  (id, waiting) = first_in(database.state(), job.value) else panic("a job has a letter to send")
  Finished { id, is_sent: send(id, waiting) }
}

fn finish_first(edit db: State, edit tx: Tx, mailbox: Mailbox, finished: Finished) {
  key = (copy mailbox.property_id, copy mailbox.to, copy finished.id)
  letter = db.letters.get(key)?.letter else panic("a letter waits until it's finished")
  db.letters.remove(key)
  if first_in(db, mailbox) is not none { Mailboxes {}.add(edit tx, mailbox.owner(), mailbox) }
  if finished.is_sent and letter.kind is :your_turn(turn) {
    deadlines.start(edit db, edit tx, letter.property_id, turn)
  }
}

fn first_in(db: State, mailbox: Mailbox) -> (Text, WaitingLetter)? {
  found = db.letters.all().under((mailbox.property_id, mailbox.to)).limit(1).to_list()
  (key, waiting) = try found.first()
  (key.2, waiting)
}

// A letter is tried for 30 days, or until the end of the turn that it tells of if that's later.
fn is_worth_sending(written_at: Moment, deadline: Moment?, now: Moment) -> Bool {
  now < written_at + 24h * 30 or (deadline is some(end) and now < end)
}

// Returns false if the letter is never to go, and fails if it's to be tried again.
fn send(id: Str, waiting: WaitingLetter) -> Bool {
  claim before mail.try_send(_, _) {
    waiting.letter.kind is not :reminder(_, _) or deadlines.still_stands returned true
  }

  (letter, now) = (waiting.letter, Clock.now())
  outgoing = as_of(now, id, letter) else return false
  if not is_worth_sending(waiting.written_at, outgoing.deadline, now) {
    return give_up("it's too old")
  }

  mailer = mail_settings.mailer()
  address = smtp.Address.parse(letter.to) else return give_up("bad address")
  message = smtp.Mail {
    sender: smtp.Mailbox { name: "First Chance to Match", address: mailer.sender },
    to: [smtp.Mailbox { name: "", address }],
    subject: letter.subject,
    text: text_of(outgoing, letter.property_id),
  }

  with mail.Transport = mailer.relay { jobs.require_sent(mail.try_send(outgoing.key, message)) }
  true
}

// The parts of a letter that depend on when it goes. Its reader is only shown one for each `key`.
data Outgoing { key: Text, body: Text, deadline: Moment? = none }

// Returns none for a reminder that's no longer true.
fn as_of(now: Moment, id: Str, letter: Letter) -> Outgoing? {
  (db, body) = (database.state(), letter.body)
  match letter.kind {
    :news => Outgoing { key: id, body }
    :your_turn(turn) => match deadlines.for_letter(db, letter.property_id, turn, now) {
      // A later try may give a later deadline, which mustn't be hidden as a repeat.
      some(deadline) => Outgoing { key: "{id}-{deadline.ms()}", body, deadline }
      none => Outgoing {
        key: id,
        body: "{body}\n\nThat turn ended before this letter could be sent. See where things stand now.",
      }
    }
    :reminder(turn, deadline) => {
      if not deadlines.still_stands(db, letter.property_id, turn, deadline, now) { return none }
      Outgoing { key: id, body, deadline }
    }
  }
}

fn text_of(outgoing: Outgoing, property_id: Str) -> Text {
  var text = "{outgoing.body}\n\n"
  if outgoing.deadline is some(end) {
    text.add("You have until {closing.spelled_time(end, backend.server_zone())}.\n\n")
  }

  link: Href = "{mail_settings.site_url()}/properties/{property_id}"
  "{text}{link}\n\nSign in with this address, or create an account with it if you have none.\n"
}

// `jobs.give_up` would strand the letters behind this one.
fn give_up(reason: Literal) -> Bool {
  logging.error("gave up on a letter: {reason}")
  false
}

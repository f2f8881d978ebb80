// The queue that mails people about a property. A letter is saved in the change that it tells of,
// so a crash can't lose it. mailings.stet says who is told what.
import json { Json }
import logging
import smtp
import server/backend { Tx }
import server/jobs
import server/mail
import ./closing
import ./deadlines
import ./earlier_letters
import ./mail_settings
import ./state { database, State }
import ./turns { Turn }

// A letter never has a price or a buyer's name, since mail is often forwarded or left open. Only
// "It's your turn" has a `turn`. Its deadline depends on when it goes, so that isn't saved in it.
// Only a reminder has a `deadline`, which is that of its `reminded_turn`.
pub data Letter {
  to: Text,
  subject: Text,
  body: Text,
  property_id: Text,
  deadline: Moment? = none,
  turn: Turn? = none,
  reminded_turn: Turn? = none,
}

pub Letter is Json { is_saved = true }

pub data WaitingLetter { letter: Letter, written_at: Moment }

// One person's letters about one property. While any are waiting it has one job, which sends the
// first. So none is overtaken, and one that's held up delays no other mailbox.
data Mailbox { property_id: Text, to: Text }

Mailbox is Json { is_saved = true }

fn Mailbox.owner(self) -> Text { "{@property_id} {@to}" }

data Mailboxes {}

Mailboxes is jobs.Queue {
  name = "mailboxes"
  Value = Mailbox
}

pub fn add(edit db: State, edit tx: Tx, take letter: Letter) {
  id = tx.new_id()
  insert(edit db, edit tx, id, WaitingLetter { letter, written_at: tx.now })
}

// A mailbox's letters go in the order of their ids.
pub fn insert(edit db: State, edit tx: Tx, id: Str, take waiting: WaitingLetter) {
  mailbox = Mailbox { property_id: waiting.letter.property_id, to: waiting.letter.to }
  db.letters.insert((mailbox.property_id, mailbox.to, id), waiting)

  // The relay may be back, so this letter needn't wait for an earlier one's next try.
  Mailboxes {}.retry_now_for(edit tx, mailbox.owner())
  if Mailboxes {}.count_for(tx, mailbox.owner()) == 0 {
    Mailboxes {}.add(edit tx, mailbox.owner(), mailbox)
  }
}

// `send` decides when to give up. The queue's `:after` would do so as soon as the relay refused a
// letter, as it does for a mailbox that's only full.
pub fn deliver() {
  earlier_letters.wait_until_moved()
  Mailboxes {}.run(database, :one_peer, send_first, finish_first, jobs.Options {
    give_up: :not_ever,
  })
}

// The letter that a job is done with, whether it went or was dropped.
data Finished { id: Text, is_sent: Bool }

fn send_first(job: jobs.Job<Mailbox>) -> Finished {
  // A holder's days start on `is_sent`, so it's only true if the relay has taken the letter.
  claim if succeeds and result.is_sent { mail.try_send returned :done(_) }

  (id, waiting) = first_in(database.state(), job.value) else panic("a job has a letter to send")
  Finished { id, is_sent: send(id, waiting) }
}

fn finish_first(edit db: State, edit tx: Tx, mailbox: Mailbox, finished: Finished) {
  key = (copy mailbox.property_id, copy mailbox.to, copy finished.id)
  letter = db.letters.get(key)?.letter else panic("a letter waits until it's finished")
  db.letters.remove(key)
  if first_in(db, mailbox) is not none { Mailboxes {}.add(edit tx, mailbox.owner(), mailbox) }
  if finished.is_sent and letter.turn is some(turn) {
    deadlines.start(edit db, edit tx, letter.property_id, turn)
  }
}

fn first_in(db: State, mailbox: Mailbox) -> (Text, WaitingLetter)? {
  found = db.letters.all().under((mailbox.property_id, mailbox.to)).limit(1).to_list()
  (key, waiting) = try found.first()
  (key.2, waiting)
}

// A letter is tried for 30 days, or until the end of the turn that it tells of if that's later.
fn is_worth_sending(written_at: Moment, deadline: Moment?, now: Moment) -> Bool {
  now < written_at + 24h * 30 or (deadline is some(end) and now < end)
}

// Returns false if the letter is never to go, and fails if it's to be tried again.
fn send(id: Str, waiting: WaitingLetter) -> Bool {
  claim before mail.try_send(_, _) {
    waiting.letter.deadline is none or deadlines.still_stands returned true
  }

  (letter, now) = (waiting.letter, Clock.now())
  if is_stale_reminder(letter, now) { return false }
  deadline = deadline_in(letter, now)
  if not is_worth_sending(waiting.written_at, deadline, now) { return give_up("it's too old") }
  mailer = mail_settings.mailer()
  address = smtp.Address.parse(letter.to) else return give_up("bad address")
  message = smtp.Mail {
    sender: smtp.Mailbox { name: "First Chance to Match", address: mailer.sender },
    to: [smtp.Mailbox { name: "", address }],
    subject: letter.subject,
    text: text_of(letter, deadline),
  }

  // A mailbox hides a second letter with the same key, and a later try may give a later deadline.
  var key: Text = id
  if letter.turn is not none and deadline is some(end) { key.add("-{end.ms()}") }
  with mail.Transport = mailer.relay { jobs.require_sent(mail.try_send(key, message)) }
  true
}

fn is_stale_reminder(letter: Letter, now: Moment) -> Bool {
  end = letter.deadline else return false
  not deadlines.still_stands(database.state(), letter.property_id, letter.reminded_turn, end, now)
}

// `jobs.give_up` would strand the letters behind this one.
fn give_up(reason: Literal) -> Bool {
  logging.error("gave up on a letter: {reason}")
  false
}

fn deadline_in(letter: Letter, now: Moment) -> Moment? {
  turn = letter.turn else return letter.deadline
  deadlines.for_letter(database.state(), letter.property_id, turn, now)
}

fn text_of(letter: Letter, deadline: Moment?) -> Text {
  var text = "{letter.body}\n\n"
  if deadline is some(end) {
    text.add("You have until {closing.spelled_time(end, backend.server_zone())}.\n\n")
  } else if letter.turn is not none {
    text.add("That turn ended before this letter could be sent. See where things stand now.\n\n")
  }

  link: Href = "{mail_settings.site_url()}/properties/{letter.property_id}"
  "{text}{link}\n\nSign in with this address, or create an account with it if you have none.\n"
}

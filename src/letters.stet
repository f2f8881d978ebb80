// The queue that mails people about a property. A letter is saved in the change that it tells of,
// so a crash can't lose it. notices.stet says who is told what.
import error
import json { Json }
import smtp
import server/backend { Tx }
import server/jobs
import server/mail
import ./closing
import ./deadlines
import ./mail_settings
import ./state { database, State }
import ./turns { Turn }

// A letter never has a price or a buyer's name, since mail is often forwarded or left open. Only
// "It's your turn" has a `turn`. Its deadline depends on when it goes, so that isn't saved in it.
pub data Letter {
  to: Text,
  subject: Text,
  body: Text,
  property_id: Text,
  deadline: Moment? = none,
  turn: Turn? = none,
}

pub Letter is Json { is_saved = true }

pub data Outbox {}

pub Outbox is jobs.Queue {
  name = "letters"
  Value = Letter
}

// `send` decides when to give up. The queue's `:after` would do so as soon as the relay refused a
// letter, as it does for a mailbox that's only full.
pub fn deliver() {
  Outbox {}.run(database, :one_peer, send, note_sent, jobs.Options { give_up: :not_ever })
}

// A letter is tried for 30 days, or until the end of the turn that it tells of if that's later.
fn is_worth_sending(added_at: Moment, deadline: Moment?, now: Moment) -> Bool {
  now < added_at + 24h * 30 or (deadline is some(end) and now < end)
}

fn send(job: jobs.Job<Letter>) {
  // A holder's days start when this succeeds, so it mustn't unless the relay has taken the letter.
  claim if succeeds { mail.try_send returned :done(_) }

  now = Clock.now()
  deadline = deadline_in(job.value, now)
  if not is_worth_sending(job.added_at, deadline, now) {
    fail jobs.give_up(error.other("it's too old"))
  }

  mailer = mail_settings.mailer()
  address = smtp.Address.parse(job.value.to) else fail jobs.give_up(error.other("bad address"))
  message = smtp.Mail {
    sender: smtp.Mailbox { name: "First Chance to Match", address: mailer.sender },
    to: [smtp.Mailbox { name: "", address }],
    subject: job.value.subject,
    text: text_of(job.value, deadline),
  }

  // A mailbox hides a second letter with the same key, and a later try may give a later deadline.
  var key = copy job.idempotency_key
  if job.value.turn is not none and deadline is some(end) { key.add("-{end.ms()}") }
  with mail.Transport = mailer.relay { jobs.require_sent(mail.try_send(key, message)) }
}

fn note_sent(edit db: State, edit tx: Tx, letter: Letter, _: ()) {
  if letter.turn is some(turn) { deadlines.start(edit db, edit tx, letter.property_id, turn) }
}

fn deadline_in(letter: Letter, now: Moment) -> Moment? {
  turn = letter.turn else return letter.deadline
  deadlines.for_letter(database.state(), letter.property_id, turn, now)
}

fn text_of(letter: Letter, deadline: Moment?) -> Text {
  var text = "{letter.body}\n\n"
  if deadline is some(end) {
    text.add("You have until {closing.spelled_time(end, backend.server_zone())}.\n\n")
  } else if letter.turn is not none {
    text.add("That turn ended before this letter could be sent. See where things stand now.\n\n")
  }

  link: Href = "{mail_settings.site_url()}/properties/{letter.property_id}"
  "{text}{link}\n\nSign in with this address, or create an account with it if you have none.\n"
}

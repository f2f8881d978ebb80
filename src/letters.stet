// The queue that mails people about a property. A letter is saved in the change that it tells of,
// so a crash can't lose it. notices.stet says who is told what.
import error
import json { Json }
import smtp
import server/backend
import server/jobs
import server/mail
import ./mail_settings
import ./state { database }

// A letter never has a price or a buyer's name, since mail is often forwarded or left open.
pub data Letter { to: Text, subject: Text, body: Text, property_id: Text, deadline: Moment? = none }

pub Letter is Json { is_saved = true }

pub data Outbox {}

pub Outbox is jobs.Queue {
  name = "letters"
  Value = Letter
}

// `send` decides when to give up. The queue's `:after` would do so as soon as the relay refused a
// letter, as it does for a mailbox that's only full.
pub fn deliver() {
  Outbox {}.run_calls(database, :one_peer, send, jobs.Options { give_up: :not_ever })
}

// A letter is tried for 30 days, or until the end of the turn that it tells of if that's later.
fn is_worth_sending(job: jobs.Job<Letter>, now: Moment) -> Bool {
  now < job.added_at + 24h * 30 or (job.value.deadline is some(deadline) and now < deadline)
}

fn send(job: jobs.Job<Letter>) {
  if not is_worth_sending(job, Clock.now()) { fail jobs.give_up(error.other("it's too old")) }
  mailer = mail_settings.mailer()
  address = smtp.Address.parse(job.value.to) else fail jobs.give_up(error.other("bad address"))
  message = smtp.Mail {
    sender: smtp.Mailbox { name: "First Chance to Match", address: mailer.sender },
    to: [smtp.Mailbox { name: "", address }],
    subject: job.value.subject,
    text: text_of(job.value),
  }

  with mail.Transport = mailer.relay {
    jobs.require_sent(mail.try_send(job.idempotency_key, message))
  }
}

fn text_of(letter: Letter) -> Text {
  var text = "{letter.body}\n\n"
  if letter.deadline is some(deadline) {
    spelled = backend.server_zone().format("%A, %B %-d, %Y at %-I:%M %p %Z", deadline)
    text.add("You have until {spelled}.\n\n")
  }

  link: Href = "{mail_settings.site_url()}/properties/{letter.property_id}"
  "{text}{link}\n\nSign in with this address, or create an account with it if you have none.\n"
}

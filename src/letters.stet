// The queue that mails people about a property. A letter is saved in the change that it tells of,
// so a crash can't lose it. notices.stet says who is told what.
import error
import json { Json }
import smtp
import server/backend
import server/jobs
import server/mail
import ./mail_settings
import ./state { database }

// A letter never has a price or a buyer's name, since mail is often forwarded or left open.
pub data Letter { to: Text, subject: Text, body: Text, property_id: Text, deadline: Moment? = none }

pub Letter is Json { is_saved = true }

pub data Outbox {}

pub Outbox is jobs.Queue {
  name = "letters"
  Value = Letter
}

// A turn lasts weeks, so a letter is still worth sending after a long outage.
pub fn deliver() {
  Outbox {}.run_calls(database, :one_peer, send, jobs.Options { give_up: :after(24h * 30) })
}

fn send(job: jobs.Job<Letter>) {
  mailer = mail_settings.mailer()
  address = smtp.Address.parse(job.value.to) else fail jobs.give_up(error.other("bad address"))
  message = smtp.Mail {
    sender: smtp.Mailbox { name: "First Chance to Match", address: mailer.sender },
    to: [smtp.Mailbox { name: "", address }],
    subject: job.value.subject,
    text: text_of(job.value),
  }

  with mail.Transport = mailer.relay {
    jobs.require_sent(mail.try_send(job.idempotency_key, message))
  }
}

fn text_of(letter: Letter) -> Text {
  var text = "{letter.body}\n\n"
  if letter.deadline is some(deadline) {
    spelled = backend.server_zone().format("%A, %B %-d, %Y at %-I:%M %p %Z", deadline)
    text.add("You have until {spelled}.\n\n")
  }

  link: Href = "{mail_settings.site_url()}/properties/{letter.property_id}"
  "{text}{link}\n\nSign in with this address, or create an account with it if you have none.\n"
}

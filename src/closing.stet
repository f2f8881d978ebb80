// Which closing dates leave room for the turns.
import calls
import time
import zone { Zone }
import ../share/listing { Line, post_days }
import ../share/terms { Terms }

// The day after the last turn would end, if the first began now, each notice on paper
// were posted as its turn began, and nobody answered.
pub fn earliest(line: Line, now: Moment, local: Zone) -> time.Date {
  turns_end = now + 24h * (line.days * line.holders.size + post_days * line.paper_count())
  local.to_local(turns_end).date.plus_days(1) else panic("the turns take at most 51 years")
}

// Without this, an early date would leave the last holders with terms that nobody could meet.
pub fn check_room(terms: Terms, line: Line, now: Moment, local: Zone) {
  first_day = earliest(line, now, local)
  if terms.closing >= first_day { return }
  reason = if line.holders.is_empty() { "" } else { ", so that every holder can have a full turn" }
  fail calls.invalid("The closing date has to be {spelled(first_day)} or later{reason}.")
}

pub fn is_past(terms: Terms, now: Moment, local: Zone) -> Bool {
  terms.closing < local.to_local(now).date
}

// Closing on a later day would be a change of terms, which the holders haven't been offered.
pub fn check_not_past(terms: Terms, now: Moment, local: Zone) {
  if not is_past(terms, now, local) { return }
  fail calls.invalid(
    "The closing date has passed. The buyer has to set a new one, which restarts the turns."
  )
}

pub fn spelled(day: time.Date) -> Text { zone.format("%B %-d, %Y", day.start_of_day()) }

pub fn spelled_time(at: Moment, local: Zone) -> Text {
  local.format("%A, %B %-d, %Y at %-I:%M %p %Z", at)
}

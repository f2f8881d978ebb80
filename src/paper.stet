// What the trustees do for a holder who has no email.
import calls
import server/backend { Staff }
import ../share/listing { Days, Details }
import ../share/terms { Terms }
import ./access
import ./access { Viewer }
import ./state { State }
import ./turns { Round }

// All that's printed for the holder. It has nothing of the buyer or the other holders.
pub data PrintedNotice {
  holder: Text,
  postal_address: Text,
  details: Details,
  terms: Terms,
  days: Days,
  reference: Text,
}

export query notice(staff: Staff, db: State, id: Text) -> PrintedNotice {
  trustee = access.as_reading_trustee(db, staff, id)
  round = paper_round(db, trustee)
  holder = round.line.holders[round.answers.size]
  PrintedNotice {
    holder: holder.name,
    postal_address: holder.address(),
    details: trustee.property.details,
    terms: round.question.terms,
    days: round.line.days,
    reference: access.reference(db, trustee, round) else panic("a paper turn has a reference"),
  }
}

fn paper_round(db: State, trustee: Viewer) -> Round {
  round = access.round(db, trustee) else fail calls.invalid("No offer is chosen at the moment.")
  if not round.is_on_paper() {
    fail calls.invalid("It isn't the turn of a holder on paper.")
  }

  round
}

// Taking a holder off gives them time to object, before any offer can be chosen.
import email { Email }
import ../share/listing { Line, wait_days }
import ./state { Property, State }

pub data Wait { email: Email, until: Moment }

// Returns the waits that a property has once its holders are changed to `line`. An address with no
// account gets none, since it may only have been mistyped.
pub fn after_change(db: State, property: Property, line: Line, now: Moment) -> List<Wait> {
  claim every holder in property.line.holders {
    if holder.email is some(email) and db.has_joined(email) and line.place_of(email) is none {
      result.has(Wait { email, until: now + 24h * 14 })
    }
  }

  claim every wait in property.waits {
    if now < wait.until and line.place_of(wait.email) is none { result.has(wait) }
  }

  // Nobody who is named holds up a sale, and nor does an address that had no account.
  claim every wait in result {
    line.place_of(wait.email) is none and (property.waits.has(wait) or db.has_joined(wait.email))
  }

  var waits = property.waits.filter(wait => now < wait.until and line.place_of(wait.email) is none)
  for holder in property.line.holders {
    if holder.email is some(email) and line.place_of(email) is none and db.has_joined(email) {
      waits.push(Wait { email, until: now + 24h * wait_days })
    }
  }

  waits
}

// When the last wait ends, or none if they're all over.
pub fn end(property: Property, now: Moment) -> Moment? {
  claim (result is none) == every wait in property.waits { wait.until <= now }

  property.waits.filter(wait => now < wait.until).map(wait => wait.until).max()
}

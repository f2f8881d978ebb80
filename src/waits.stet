// A holder who loses their place has time to object, before any offer can be chosen.
import server/store
import ../share/listing { Holder, Identity, Line, wait_days }
import ./earlier_releases
import ./state { Property, State }

// `place` is the one that they lost. A paper holder gets no letter, so `write_to` has their name
// and address as the trustees gave them.
pub data Wait { who: Identity, place: Size, until: Moment, write_to: Text? = none }

pub Wait is store.Row {
  version = 2

  fn upgrade(take old: earlier_releases.WaitV1) -> Wait { old.upgraded() }
}

// A holder without one gets no wait, since their address may only have been mistyped.
pub fn has_account(db: State, property: Property, holder: Holder) -> Bool {
  if holder.email is some(email) {
    db.has_joined(email)
  } else {
    property.served.has(holder.identity())
  }
}

// Returns the waits that a property has once its holders are changed to `line`, oldest first.
pub fn after_change(db: State, property: Property, line: Line, now: Moment) -> List<Wait> {
  claim every place, holder in property.line.holders {
    if has_account(db, property, holder) and not is_placed(line, holder.identity(), place) {
      any wait in result {
        wait.who == holder.identity() and wait.place == place and wait.until == now + 24h * 14
      }
    }
  }

  claim every wait in property.waits {
    if now < wait.until and not is_placed(line, wait.who, wait.place) { result.has(wait) }
  }

  // Nobody who has their place holds up a sale, and nor does a holder who had no account.
  claim every wait in result {
    not is_placed(line, wait.who, wait.place)
      and (property.waits.has(wait)
        or (property.line.holders.get(wait.place) is some(holder)
          and holder.identity() == wait.who
          and has_account(db, property, holder)))
  }

  named = line.identities()
  var waits = property.waits.filter(it => now < it.until and not has_place(named, it.who, it.place))
  for place, holder in property.line.holders {
    who = holder.identity()
    if not has_place(named, who, place) and has_account(db, property, holder) {
      write_to: Text? = if holder.is_on_paper() {
        "{holder.name} at {holder.address()}"
      } else {
        none
      }

      waits.push(Wait { who, place, until: now + 24h * wait_days, write_to })
    }
  }

  waits
}

// Whether they're named in this place, or an earlier one.
fn has_place(named: [Identity], who: Identity, place: Size) -> Bool {
  named.find(who) is some(found) and found <= place
}

spec fn is_placed(line: Line, who: Identity, place: Size) -> Bool {
  any at, holder in line.holders { at <= place and holder.identity() == who }
}

// When the last wait ends, or none if they're all over.
pub fn end(property: Property, now: Moment) -> Moment? {
  claim (result is none) == every wait in property.waits { wait.until <= now }

  property.waits.filter(wait => now < wait.until).map(wait => wait.until).max()
}

// The paper holders whose waits are running.
pub fn to_write_to(property: Property, now: Moment) -> List<Text> {
  running = property.waits.filter(wait => now < wait.until)
  Map.of(running, wait => (copy wait.who, copy wait.write_to)).values().filter_map(it => copy it)
}

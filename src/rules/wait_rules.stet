// What the rules about a holder who loses their place mean.
part of state

fn lost_places_have_waits(before: State, after: State, now: Moment) -> Bool {
  after.properties.all_changes(before.properties, (_, old_property, new_property) => {
    earlier = old_property else return true
    later = new_property else return false
    are_waits_begun(before, earlier, later, now) and are_waits_kept(earlier, later, now)
  })
}

fn are_waits_begun(before: State, earlier: Property, later: Property, now: Moment) -> Bool {
  named = later.line.identities()
  every place, holder in earlier.line.holders {
    who = holder.identity()
    has_account = if holder.email is some(email) {
      before.has_joined(email)
    } else {
      earlier.served.has(who)
    }

    is_named_by(named, who, place)
      or not has_account
      or later.waits.any(it => it.who == who and it.place == place and it.until == now + 24h * 14)
  }
}

fn are_waits_kept(earlier: Property, later: Property, now: Moment) -> Bool {
  named = later.line.identities()
  earlier.waits.all(wait => {
    now >= wait.until or is_named_by(named, wait.who, wait.place) or later.waits.has(wait)
  })
}

// Whether they have this place or an earlier one.
fn is_named_by(named: [Identity], who: Identity, place: Size) -> Bool {
  any at, other in named { at <= place and other == who }
}

fn servings_are_kept(before: State, after: State) -> Bool {
  are_noted = after.rounds.all_changes(before.rounds, (id, old_row, new_row) => {
    round = opened(new_row) else return true
    if paperwork_in(round).days is none or paperwork_in(opened(old_row)).days is not none {
      return true
    }

    holder = round.line.holders.get(round.answers.size) else return false
    after.properties.get(id) is some(property) and property.served.has(holder.identity())
  })

  are_kept = after.properties.all_changes(before.properties, (_, old_property, new_property) => {
    earlier = old_property else return true
    new_property is some(later) and earlier.served.all(who => later.served.has(who))
  })

  are_noted and are_kept
}

fn choices_follow_waits(before: State, after: State, now: Moment) -> Bool {
  after.rounds.all_changes(before.rounds, (id, old_row, _) => {
    property = after.properties.get(id) else return true
    old_row is not none or property.waits.all(wait => now >= wait.until)
  })
}

// Who is told what, by mail, as a sale goes on. Each person's letters go in the order that they're
// written, so tell of an event before prompting for what follows it.
import zone { Zone }
import server/backend { Tx }
import ../share/listing { Line, Listing }
import ./access
import ./closing
import ./events { Event }
import ./letters { Letter, LetterKind }
import ./state { Property, State }
import ./turns { Round }

// The same letter to each of several addresses.
data Mailing { to: List<Text>, subject: Text, body: Text, kind: LetterKind = :news }

// Tells those whom an event concerns. Call `events.publish`, which also puts it in the record.
pub fn announce(edit db: State, edit tx: Tx, property_id: Str, event: Event) {
  // A listing that's renamed goes by the name that its buyers know.
  name: Text = if event is :reworded(was, _, _) { was.name } else { name_of(db, property_id) }
  post(edit db, edit tx, property_id, name, of_event(db, tx, property_id, event))
}

// Tells whoever has to act next in a round.
pub fn prompt(edit db: State, edit tx: Tx, property_id: Str, round: Round) {
  mailings = of_stage(db, tx, property_id, round)
  post(edit db, edit tx, property_id, name_of(db, property_id), mailings)
}

pub fn remind(edit db: State, edit tx: Tx, property_id: Str, round: Round, deadline: Moment) {
  turn = round.turn() else return
  kind = LetterKind.reminder(turn, deadline)
  mailing = if round.is_on_paper() {
    Mailing {
      to: access.trustee_addresses(db, tx, property_id),
      subject: "A turn on paper ends soon",
      body: "If you have the holder's signed slip, please enter it. Otherwise their turn will run out.",
      kind,
    }
  } else {
    Mailing {
      to: holder_address(round.line, turn.place),
      subject: "Your turn ends soon",
      body: "You haven't matched or passed yet. If you do neither, your turn will run out.",
      kind,
    }
  }

  post(edit db, edit tx, property_id, name_of(db, property_id), [mailing])
}

pub fn listed(edit db: State, edit tx: Tx, property_id: Str, listing: Listing) {
  post(edit db, edit tx, property_id, listing.details.name, of_new_holders(Line {}, listing.line))
}

// `property` has the new holders and waits. If the same edit renames it, these keep the old name.
pub fn holders_changed(
  edit db: State,
  edit tx: Tx,
  property_id: Str,
  was: Property,
  property: Property,
  local: Zone,
) {
  mailings = of_new_holders(was.line, property.line) + of_lost_places(was.line, property, local)
  post(edit db, edit tx, property_id, was.details.name, mailings)
}

fn of_new_holders(earlier: Line, line: Line) -> List<Mailing> {
  tell(
    addresses_only_in(line, earlier),
    "You have first refusal",
    "The trustees have recorded their promise to you. Before they accept an outside offer, you'll get a turn to match it.",
  )
}

fn of_lost_places(earlier: Line, property: Property, local: Zone) -> List<Mailing> {
  var mailings = List<Mailing>()
  for place, holder in earlier.holders {
    email = holder.email else continue
    wait = property.waits.last_where(it => it.who == holder.identity())
    (subject, change): (Str, Str) = match property.line.place_of(email) {
      none => ("You no longer have first refusal", "taken you off the list of holders")
      some(later) if later > place and wait is not none =>
        ("You have a later place", "moved you to a later place among the holders")
      else => continue
    }

    var body = "The trustees have {change}. If that's a mistake, please tell them."
    if wait?.until is some(end) {
      body.add(
        " Unless they put you back, no offer can be chosen until {closing.spelled_time(end, local)}."
      )
    }

    mailings.push(Mailing { to: holder_address(earlier, place), subject, body })
  }

  mailings
}

fn of_stage(db: State, tx: Tx, property_id: Str, round: Round) -> List<Mailing> {
  trustees = access.trustee_addresses(db, tx, property_id)
  deciders = trustees + address_of(db, round.buyer_id)
  match round.stage() {
    :waiting(_) if round.is_on_paper() => tell(
      trustees,
      "A notice has to be served on paper",
      "It's the turn of a holder who has no email. Please print their notice, and hand it over or post it. Their days begin once one trustee has entered that, and another has confirmed it. Any earlier notice is void.",
    )
    :waiting(place) => [
      Mailing {
        to: holder_address(round.line, place),
        subject: "It's your turn",
        body: "The trustees have an outside offer, and you can buy on the same terms. Please read them, and match or pass.",
        kind: :your_turn(round.turn() else never),
      },
    ]
    :matched(place) => tell(
      deciders + holder_address(round.line, place),
      "A holder has matched the offer",
      "Its terms are now fixed, and the trustees can finalize the sale to that holder.",
    )
    :cleared => tell(
      deciders,
      "The outside offer may proceed",
      "No holder has matched it, so the trustees can finalize it.",
    )
  }
}

fn of_event(db: State, tx: Tx, property_id: Str, event: Event) -> List<Mailing> {
  line = db.properties.get(property_id)?.line else panic("an event is about a property")
  holders = addresses_only_in(line, Line {})
  trustees = access.trustee_addresses(db, tx, property_id)
  match event {
    :reworded(_, _, buyer_ids) => tell(
      buyer_ids.flat_map(id => address_of(db, id)),
      "The listing has changed",
      "The trustees have changed its name, kind, address or description, and the record gives the old and new wording. Your offer can only be chosen for a wording that you've agreed to, so please see whether it needs confirming.",
    )
    :offer(_, :made(_)) => tell(trustees, "An offer has come in", "It's waiting for your decision.")
    :offer(_, :revised(_)) =>
      tell(trustees, "An offer has changed", "It has a new price or closing date.")
    :offer(_, :withdrawn) =>
      tell(trustees, "An offer was withdrawn", "Its buyer has taken it back.")
    :offer(buyer, :declined) =>
      tell(address_of(db, buyer), "Your offer was declined", "You're welcome to make another.")
    :round(buyer, :began(_)) => tell(
      address_of(db, buyer),
      "Your offer was chosen",
      "Anyone who holds first refusal now gets a turn to match it.",
    )
    :round(_, :restarted(_)) => tell(
      holders,
      "The terms have changed",
      "Earlier answers no longer count, and the turns have restarted from the first holder.",
    )
    :round(_, :answered(holder, :lapsed)) => tell(
      holder_address(line, holder.place),
      "Your turn has run out",
      "You'll be asked again if the terms change.",
    )
    :round(_, :offer_withdrawn) =>
      tell(holders, "The offer was withdrawn", "There's nothing to answer for now.")
    :round(buyer, :called_off(_)) => tell(
      holders + address_of(db, buyer),
      "The round was called off",
      "The trustees' reason is in the record.",
    )
    :round(_, :sold(_, _)) => tell(
      holders + buyer_addresses(db, property_id),
      "The sale is final",
      "The trustees have sold the property.",
    )
    :unconfirmed(_, _, :entered) => tell(
      trustees.filter(it => not address_of(db, tx.user_id).has(it)),
      "An entry needs confirming",
      "Another trustee has made an entry for a holder on paper. Please check it, and confirm it or strike it out.",
    )
    :offer(_, :confirmed(_))
      | :unconfirmed(_, _, :struck_out(_))
      | :round(_, :passed_ahead(_)) => []
    :round(_, :told_late(_) | :answered(_, _) | :confirmed(_, _)) | :listing(_) => []
  }
}

fn tell(take to: List<Text>, subject: Str, body: Str) -> List<Mailing> {
  [Mailing { to, subject, body }]
}

// A paper holder has none, so they get no letters.
fn holder_address(line: Line, place: Size) -> List<Text> {
  if line.holders[place].email is some(email) { ["{email}"] } else { [] }
}

fn addresses_only_in(line: Line, other: Line) -> List<Text> {
  line.holders
    .filter_map(it => copy it.email)
    .filter(it => other.place_of(it) is none)
    .map(it => "{it}")
}

fn address_of(db: State, user_id: Str) -> List<Text> {
  if db.people.get(user_id) is some(person) { ["{person.email}"] } else { [] }
}

fn buyer_addresses(db: State, property_id: Str) -> List<Text> {
  db.offers.all().under(property_id).keys().flat_map(key => address_of(db, key.1))
}

fn name_of(db: State, property_id: Str) -> Text {
  db.properties.get(property_id)?.details.name else panic("a letter is about a property")
}

// Each subject begins with `name`, which is the property's.
fn post(edit db: State, edit tx: Tx, property_id: Str, name: Str, mailings: [Mailing]) {
  for mailing in mailings {
    // A subject can't have a line break, and a name might.
    subject = "{name.replace("\r", " ").replace("\n", " ")}: {mailing.subject}"
    for to in Set.of(mailing.to) {
      letter = Letter { to, subject, body: mailing.body, property_id, kind: mailing.kind }
      letters.add(edit db, edit tx, letter)
    }
  }
}

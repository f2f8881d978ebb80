// Listing properties. The page calls these as Server.properties.list and so on.
import calls
import server/backend { Staff, Tx, User }
import ../share/listing { Details, Listing }
import ./access
import ./access { Part }
import ./state { Property, State, Status }

pub data Card { key id: Text, details: Details, status: Status, holder_count: Int, part: Part }

// Gives the newest first.
export query list(user: User, db: State) -> List<Card> {
  db.properties.all().reversed().map(row => {
    property = row.value()
    Card {
      id: row.key(),
      details: property.details,
      status: property.status,
      holder_count: property.line.holders.size,
      part: access.part_in(db, user, property),
    }
  })
}

// Returns the new property's id.
export mutation add(staff: Staff, edit db: State, edit tx: Tx, listing: Listing) -> Text {
  check_holders(db, User.of_staff(staff), listing)
  id = tx.new_id()
  db.properties.insert(id, Property { details: listing.details, line: listing.line })
  id
}

fn check_holders(db: State, author: User, listing: Listing) {
  for place, holder in listing.line.holders {
    if listing.line.place_of(holder.email) != place {
      fail calls.invalid(
        "{holder.email} is named twice. Each holder needs an address of their own."
      )
    }

    if db.people.get(author.id)?.email == holder.email {
      fail calls.invalid("You can't name yourself as a holder. Ask another trustee to do it.")
    }
  }
}

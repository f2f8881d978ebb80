// What the screens show of the properties. Each is one query, so all of its parts are from the same
// moment.
import server/backend { User }
import ../share/listing { Days, Details }
import ./access
import ./access { KnownHolder, Part, Viewer }
import ./state { State, Status }

pub data Card { key id: Text, details: Details, status: Status, holder_count: Int, part: Part }

pub data PropertyPage { card: Card, days: Days, holders: List<KnownHolder> }

// Gives the newest first.
export query cards(user: User, db: State) -> List<Card> {
  db.properties.all().reversed().keys().map(id => card_for(access.viewer(db, user, id)))
}

export query page(user: User, db: State, id: Text) -> PropertyPage {
  viewer = access.viewer(db, user, id)
  PropertyPage {
    card: card_for(viewer),
    days: viewer.property.line.days,
    holders: access.holders(db, viewer),
  }
}

fn card_for(viewer: Viewer) -> Card {
  Card {
    id: viewer.property_id,
    details: viewer.property.details,
    status: viewer.property.status,
    holder_count: viewer.property.line.holders.size,
    part: viewer.part,
  }
}

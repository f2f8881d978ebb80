// What can happen to a property. Each is saved as an entry in its record.
import server/backend { Tx }
import server/store
import ../share/listing { Details, Line, Reason }
import ../share/terms { Terms }
import ./earlier_releases
import ./mailings
import ./state { State }
import ./turns { Outcome, PaperStep }

pub type ListingEvent = listed(Line) | line_changed(Line) | taken_off_market | put_on_market
pub type OfferEvent = made(Terms) | revised(Terms) | withdrawn | declined | confirmed(Terms)

// An entry keeps a holder's name as it was, since the line may change later.
pub data NamedHolder { place: Size, name: Text }

pub type RoundEvent =
  | began(Terms)
  | restarted(Terms)
  | told_late(holder: NamedHolder)
  | answered(holder: NamedHolder, outcome: Outcome)
  | passed_ahead(holder: NamedHolder)
  | confirmed(holder: NamedHolder, step: PaperStep)
  | offer_withdrawn
  | called_off(Reason)
  | sold(terms: Terms, holder: NamedHolder?)  // With no holder, it was sold to the outsider.

pub type PaperEvent = entered | struck_out(Reason)

// Which of these it is decides who may see it. `buyer_ids` are those whose offers were open.
pub type Event =
  | listing(ListingEvent)
  | reworded(was: Details, now: Details, buyer_ids: List<Text>)
  | offer(buyer_id: Text, event: OfferEvent)
  | round(buyer_id: Text, event: RoundEvent)
  | unconfirmed(holder: NamedHolder, step: PaperStep, event: PaperEvent)

// `actor_id` is "" for a turn that ran out, or a letter that went late. When a turn comes to a
// holder who passed ahead, it's whoever ended the turn that was under way.
pub data Entry { at: Moment, actor_id: Text, event: Event }

pub Entry is store.Row {
  version = 2

  fn upgrade(take old: earlier_releases.EntryV1) -> Entry { old.upgraded() }
}

pub fn NamedHolder.new(line: Line, place: Size) -> NamedHolder {
  NamedHolder { place, name: line.holders[place].name }
}

// Puts an event in the property's record, and mails those whom it concerns.
pub fn publish(edit db: State, edit tx: Tx, property_id: Str, event: Event) {
  db.record(edit tx, property_id, event)
  mailings.announce(edit db, edit tx, property_id, event)
}

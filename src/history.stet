// A property's record, put into words for one reader.
import ../share/listing { Details, Line }
import ../share/terms { Terms }
import ./access
import ./access { Viewer }
import ./closing
import ./events { Entry, ListingEvent, OfferEvent, PaperEvent, RoundEvent }
import ./state { State }
import ./turns { PaperEntry, PaperStep }

pub data Sentence { at: Moment, text: Text }

// Gives the newest first.
pub fn sentences(db: State, viewer: Viewer) -> List<Sentence> {
  access.entries(db, viewer).map(entry => Sentence { at: entry.at, text: told(db, viewer, entry) })
}

// What the record says of an entry that awaits confirmation.
pub fn of_entry(db: State, viewer: Viewer, entry: PaperEntry, holder: Str) -> Text {
  of_paper(:entered, trustee_name(db, viewer, entry.trustee_id), step_in_words(entry.step, holder))
}

fn trustee_name(db: State, viewer: Viewer, user_id: Str) -> Text {
  if viewer.part is :trustee and db.people.get(user_id) is some(actor) {
    access.identified(viewer, actor.name, "{actor.email}")
  } else {
    "The trustees"
  }
}

fn told(db: State, viewer: Viewer, entry: Entry) -> Text {
  trustee = trustee_name(db, viewer, entry.actor_id)
  match entry.event {
    :listing(event) => of_listing(event, viewer, trustee)
    :reworded(was, now, _) => "{trustee} changed {changes_in_words(was, now)}."
    :offer(buyer_id, event) => of_offer(event, trustee, access.buyer_name(db, viewer, buyer_id))
    :round(buyer_id, event) =>
      of_round(event, viewer, trustee, access.buyer_name(db, viewer, buyer_id))
    :unconfirmed(holder, step, event) =>
      of_paper(event, trustee, step_in_words(step, access.holder_name(viewer, holder)))
  }
}

fn of_listing(event: ListingEvent, viewer: Viewer, trustee: Str) -> Text {
  match event {
    :listed(line) => "{trustee} listed the property. {line_in_words(viewer, line)}"
    :line_changed(line) => "{trustee} changed the promise. {line_in_words(viewer, line)}"
    :taken_off_market => "{trustee} took the property off the market."
    :put_on_market => "{trustee} put the property back on the market."
  }
}

fn of_offer(event: OfferEvent, trustee: Str, buyer: Str) -> Text {
  match event {
    :made(terms) => "{buyer} offered {in_words(terms)}."
    :revised(terms) => "{buyer} changed their offer to {in_words(terms)}."
    :confirmed(terms) =>
      "{buyer} confirmed their offer of {in_words(terms)}, for the listing as it then read."
    :withdrawn => "{buyer} withdrew their offer."
    :declined => "{trustee} declined the offer from {buyer}."
  }
}

fn of_round(event: RoundEvent, viewer: Viewer, trustee: Str, buyer: Str) -> Text {
  match event {
    :began(terms) => "{trustee} chose the offer from {buyer}: {in_words(terms)}."
    :restarted(terms) => "The terms changed to {in_words(terms)}, so the turns restarted."
    :told_late(holder) => "The letter about {access.holder_name(viewer, holder)}'s turn only went at this time, so their days count from it."
    :answered(holder, :matched) => "{access.holder_name(viewer, holder)} matched the offer."
    :answered(holder, :passed) => "{access.holder_name(viewer, holder)} passed."
    :answered(holder, :lapsed) => "{access.holder_name(viewer, holder)} ran out of time."
    :passed_ahead(holder) => "{access.holder_name(viewer, holder)} passed ahead of their turn."
    :confirmed(holder, step) =>
      "{trustee} confirmed that {step_in_words(step, access.holder_name(viewer, holder))}."
    :offer_withdrawn => "The chosen offer was withdrawn, which ended its round."
    :called_off(reason) => "{trustee} called off the round: “{reason}”"
    :sold(terms, holder) => {
      purchaser = holder.map(it => access.holder_name(viewer, it)) else buyer
      "{trustee} finalized the sale to {purchaser} for {in_words(terms)}."
    }
  }
}

fn of_paper(event: PaperEvent, trustee: Str, step: Str) -> Text {
  match event {
    :entered => "{trustee} entered that {step}."
    :struck_out(reason) => "{trustee} struck out the entry that {step}: “{reason}”"
  }
}

fn step_in_words(step: PaperStep, holder: Str) -> Text {
  match step {
    :notice(:handed_over) => "{holder}'s notice on paper was handed over"
    :notice(:posted) => "{holder}'s notice on paper was posted"
    :answer(:match_offer) => "{holder} matched on paper"
    :answer(:pass) => "{holder} passed on paper"
  }
}

fn line_in_words(viewer: Viewer, line: Line) -> Text {
  if line.holders.is_empty() { return "Nobody has first refusal." }
  names = line.holders.map(it => access.identified(viewer, it.name, it.address())).join(", then ")
  "First refusal goes to {names}, with {line.days.with_noun("day", "days")} each."
}

fn changes_in_words(was: Details, now: Details) -> Text {
  parts: [(Str, Str, Str)] = [
    ("name", was.name, now.name),
    ("kind", was.kind.label, now.kind.label),
    ("address", was.address, now.address),
    ("description", was.description, now.description),
  ]

  parts
    .filter(((_, earlier, later)) => earlier != later)
    .map(((part, earlier, later)) => "the {part} from “{earlier}” to “{later}”")
    .join(", and ")
}

pub fn in_words(terms: Terms) -> Text { "{terms.price}, closing {closing.spelled(terms.closing)}" }

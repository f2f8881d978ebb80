// What the screens show of the properties. Each is one query, so all of its parts are from the same
// moment.
import time
import server/backend { Now, ServerZone, User }
import ../share/listing { Days, Details, Line }
import ../share/terms { Proposal }
import ./access
import ./access { KnownHolder, Part, Viewer }
import ./closing
import ./history
import ./offers { OfferRef }
import ./paper { EntryRef, TurnRef }
import ./state { State }
import ./turns { Answer, Question, Round, Stage }

// What anyone may know of how far a sale has got.
pub type Phase = for_sale | under_offer | off_market | sold

// How far a paper turn has got, as far as its holders and its buyer may know.
pub type PaperStage = unserved | served | being_checked

// The rest of it, which only trustees are given.
pub data PaperDesk { ref: TurnRef, reference: Text, entry: ListedEntry? }

// `objection` is why the viewer can't confirm it.
pub data ListedEntry { ref: EntryRef, text: Text, objection: Text? }

// The fields from `stage` on have only what the viewer may see. A turn has no deadline while it's
// held up by its letter or its paperwork.
pub data Card {
  key id: Text,
  details: Details,
  phase: Phase,
  holder_count: Int,
  part: Part,
  stage: Stage?,
  deadline: Moment?,
  paper: PaperStage?,
  desk: PaperDesk?,
  open_offers: Int,
}

pub data ListedOffer {
  ref: OfferRef,
  buyer: Text,
  buyer_email: Text,
  proposal: Proposal,
  is_chosen: Bool,
  awaits_buyer: Bool,
}

// This leaves out who the buyer is, which holders aren't told.
pub data Progress {
  question: Question,
  stage: Stage,
  answers: List<Answer>,
  passed_ahead: List<Size>,
  latest_end: Moment?,
  is_past_closing: Bool,
}

// `offers` has them all for a trustee, with the highest open one first, and otherwise only the
// viewer's own. Only a trustee is given `line`, which they send back when they choose an offer.
pub data PropertyPage {
  card: Card,
  days: Days,
  holders: List<KnownHolder>,
  line: Line?,
  wait_end: Moment?,
  to_write_to: List<Text>,
  offers: List<ListedOffer>,
  progress: Progress?,
  record: List<history.Sentence>,
  earliest_closing: time.Date,
}

// Gives the newest first.
export query cards(user: User, db: State, now: Now) -> List<Card> {
  db.properties.all().reversed().keys().map(id => card_for(db, access.viewer(db, user, id), now))
}

export query page(user: User, db: State, now: Now, zone: ServerZone, id: Text) -> PropertyPage {
  viewer = access.viewer(db, user, id)
  PropertyPage {
    card: card_for(db, viewer, now),
    days: viewer.property.line.days,
    holders: access.holders(db, viewer),
    line: access.line(viewer),
    wait_end: access.wait_end(viewer, now),
    to_write_to: access.to_write_to(viewer, now),
    offers: offers_for(db, viewer),
    progress: access.round(db, viewer).map(round => progress_of(round, now, zone)),
    record: history.sentences(db, viewer),
    earliest_closing: closing.earliest(viewer.property.line, now, zone),
  }
}

fn card_for(db: State, viewer: Viewer, now: Moment) -> Card {
  round = access.round(db, viewer)
  Card {
    id: viewer.property_id,
    details: viewer.property.details,
    phase: match viewer.property.status {
      :for_sale => if db.rounds.has(viewer.property_id) { :under_offer } else { :for_sale }
      :off_market => :off_market
      :sold(_) => :sold
    },
    holder_count: viewer.property.line.holders.size,
    part: viewer.part,
    stage: round?.stage(),
    deadline: round?.expected_deadline(now),
    paper: if round is some(found) { paper_stage(found) } else { none },
    desk: if round is some(found) { desk_for(db, viewer, found) } else { none },
    open_offers: access.open_buyers(db, viewer).size,
  }
}

fn paper_stage(round: Round) -> PaperStage? {
  if not round.is_on_paper() { return none }
  paperwork = round.paperwork()
  if paperwork.days is none { return :unserved }
  if paperwork.entry is none { :served } else { :being_checked }
}

fn desk_for(db: State, viewer: Viewer, round: Round) -> PaperDesk? {
  reference = try access.reference(db, viewer, round)
  turn = try round.turn()
  entry = round.paperwork().entry.map(it => ListedEntry {
    ref: EntryRef { property_id: viewer.property_id, entry: it },
    text: history.of_entry(db, viewer, it, round.line.holders[turn.place].name),
    objection: access.objection(db, viewer, it),
  })

  PaperDesk { ref: TurnRef { property_id: viewer.property_id, turn }, reference, entry }
}

fn progress_of(round: Round, now: Moment, zone: ServerZone) -> Progress {
  Progress {
    question: round.question,
    stage: round.stage(),
    answers: round.answers,
    passed_ahead: round.passed_ahead,
    latest_end: round.latest_end(now),
    is_past_closing: closing.is_past(round.question.terms, now, zone),
  }
}

fn offers_for(db: State, viewer: Viewer) -> List<ListedOffer> {
  chosen_id = access.round(db, viewer)?.buyer_id
  if viewer.part is not :trustee {
    own = listed_offer(db, viewer, viewer.user_id, chosen_id) else return []
    return [own]
  }

  var listed = access.buyers(db, viewer).filter_map(id => listed_offer(db, viewer, id, chosen_id))
  listed.sort_by(it => (it.ref.status != :open, -it.ref.terms.price.dollars))
  listed
}

fn listed_offer(db: State, viewer: Viewer, buyer_id: Str, chosen_id: Text?) -> ListedOffer? {
  offer = try access.offer(db, viewer, buyer_id)
  buyer = db.people.get(buyer_id) else panic("a buyer has joined")
  ListedOffer {
    ref: OfferRef(viewer.property_id, buyer_id, offer),
    buyer: buyer.name,
    buyer_email: "{buyer.email}",
    proposal: offer.proposal,
    is_chosen: chosen_id == buyer_id,
    awaits_buyer: offer.status is :open and offer.awaits_buyer(viewer.property),
  }
}

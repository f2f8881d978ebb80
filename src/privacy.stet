// Proves that a property's page doesn't depend on what its reader may not see. Each function reads
// the page, changes a secret, and reads it again. Nothing calls them.
import calls { CallError }
import error
import server/backend { Now, ServerZone, User }
import ./book
import ./book { PropertyPage }
import ./roles { Role }
import ./state { Offer, Property, State }
import ./turns { PaperEntry, Round }

type Reply = shown(PropertyPage) | refused(CallError) | failed(error.Error)

fn reply(user: User, db: State, now: Now, zone: ServerZone, id: Text) -> Reply {
  page = book.page(user, db, now, zone, id) catch failure {
    return match failure {
      CallError(refusal) => :refused(refusal)
      error.Error(cause) => :failed(cause)
    }
  }

  :shown(page)
}

fn is_its_trustee(user: User, db: State, id: Str) -> Bool {
  user.role >= Role.trustee.rank() and not db.has_stake(user.id, id)
}

// Making, changing, withdrawing or declining an offer shows only to its buyer and the trustees.
pub fn hides_other_offers(
  user: User,
  edit db: State,
  now: Now,
  zone: ServerZone,
  id: Text,
  buyer_id: Text,
  other: Offer,
) -> ProofOnly<Bool> fails nothing {
  claim result

  if buyer_id == user.id or is_its_trustee(user, db, id) { return proof_only(true) }
  before = reply(user, db, now, zone, id)
  db.put_offer(id, buyer_id, other)
  after = reply(user, db, now, zone, id)
  proof_only(identical(before, after))
}

// An outsider can tell that someone else's offer was chosen, but not whose, on what terms, or how
// the turns are going.
pub fn hides_other_rounds(
  user: User,
  edit db: State,
  now: Now,
  zone: ServerZone,
  id: Text,
  other: Round,
) -> ProofOnly<Bool> fails nothing {
  claim result
  proved require db.round_of(id) is some(round) and round.buyer_id != user.id

  if other.buyer_id == user.id { return proof_only(true) }
  if is_its_trustee(user, db, id) or db.is_holder(user.id, id) { return proof_only(true) }
  before = reply(user, db, now, zone, id)
  db.put_round(id, other)
  after = reply(user, db, now, zone, id)
  proof_only(identical(before, after))
}

// A holder and the buyer can tell that an answer is being checked, but not what it is or who
// entered it. Before a notice is confirmed, they can't tell whether there's an entry at all.
pub fn hides_paper_entries(
  user: User,
  edit db: State,
  now: Now,
  zone: ServerZone,
  id: Text,
  round: Round,
  other: PaperEntry,
) -> ProofOnly<Bool> fails nothing {
  claim result
  proved require db.round_of(id) is some(saved) and identical(saved, round)

  if is_its_trustee(user, db, id) or round.turn_status is :mailed(_) | :untracked {
    return proof_only(true)
  }

  is_open_for_answer = round.paperwork().days is not none and round.paperwork().entry is none
  if not round.is_on_paper() or is_open_for_answer { return proof_only(true) }
  before = reply(user, db, now, zone, id)
  var entered = round
  entered.enter(other)
  db.put_round(id, entered)
  after = reply(user, db, now, zone, id)
  proof_only(identical(before, after))
}

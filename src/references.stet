// The reference on a paper holder's notice, which ties their slip to one turn.
import server/backend { Tx }
import ./state { State }
import ./turns { Turn }

// Gives a turn a reference that no other has had. It's random, so that one slip's doesn't lead to
// the next, and a mistyped one is very unlikely to be another's.
pub fn issue(edit db: State, edit tx: Tx, turn: Turn) {
  loop {
    id = tx.new_id().upper_ascii()  // An id ends with 18 random hex digits.
    reference: Text = "{id[24..28]}-{id[28..32]}"
    if db.references.count_by(it => it.reference, reference) == 0 {
      db.references.insert((turn.round_id, turn.place), reference)
      return
    }
  }
}

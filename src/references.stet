// The reference on a paper holder's notice, which ties their slip to one turn.
import server/backend { Tx }
import ./state { State }
import ./turns { Turn }

// Gives a turn a reference that no other has had. It's random, so that one slip's doesn't lead to
// the next, and a mistyped one is very unlikely to be another's.
pub fn issue(edit db: State, edit tx: Tx, turn: Turn) {
  loop {
    id = tx.new_id().upper_ascii()  // An id ends with 18 random hex digits.
    reference: Text = "{id[24..28]}-{id[28..32]}"
    if db.references.count_by(it => it.reference, reference) == 0 {
      db.references.insert((turn.round_id, turn.place), reference)
      return
    }
  }
}

pub fn is_typed_as(reference: Str, typed: Str) -> Bool {
  typed.replace("-", "").replace(" ", "").upper_ascii() == reference.replace("-", "")
}

expect is_typed_as("7F3A-09C2", each("7F3A-09C2", "7f3a09c2", " 7F3A 09C2 "))
expect not is_typed_as("7F3A-09C2", each("", "7F3A", "7F3A-09C3", "7F3A-09C22"))

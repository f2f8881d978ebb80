// What happens by the clock: a holder is reminded, and then their days run out. A late answer is
// refused whether or not these have run yet.
import server/backend { Tx }
import server/jobs
import server/private_rows
import ./notices
import ./rounds
import ./state { database, State }
import ./turns { Round }

pub fn watch_turns() {
  jobs.when_due(database, db => db.rounds.times(it => it.deadline), lapse)
}

pub fn watch_reminders() {
  jobs.when_due(database, db => db.reminders.times(it => it.due), remind)
}

pub fn lapse(edit db: State, edit tx: Tx, property_id: Str) {
  var round = unsold_round(db, property_id) else return
  if round.lapse(tx.now) { rounds.save_answer(edit db, edit tx, property_id, round) }
}

pub fn remind(edit db: State, edit tx: Tx, property_id: Str) {
  db.reminders.remove(property_id)
  round = unsold_round(db, property_id) else return

  // After an outage, the turn may be over already.
  if round.turn() is some(turn) and tx.now < turn.deadline {
    notices.remind(db, edit tx, property_id, round)
  }
}

fn unsold_round(db: State, property_id: Str) -> Round? {
  if db.properties.get(property_id)?.status is some(:sold(_)) { return none }
  stored = try db.rounds.get(property_id)
  stored.read(private_rows.read_as(stored.owner))
}

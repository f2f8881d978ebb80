// Moves a round on when a holder's days run out. A late answer is refused whether or not this has
// run yet.
import server/backend { Tx }
import server/jobs
import server/private_rows
import ./rounds
import ./state { database, State }

pub fn watch() {
  jobs.when_due(database, db => db.rounds.times(it => it.deadline), lapse)
}

pub fn lapse(edit db: State, edit tx: Tx, property_id: Str) {
  if db.properties.get(property_id)?.status is some(:sold(_)) { panic("a sale ends the turns") }
  stored = db.rounds.get(property_id) else panic("a round that's due is there")
  var round = copy (stored.read(private_rows.read_as(stored.owner)) else never)
  if round.lapse(tx.now) { rounds.save_answer(edit db, edit tx, property_id, round) }
}

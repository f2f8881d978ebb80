// A turn's clock: it starts once the holder's letter has gone, they're reminded, and then their
// days run out. A late answer is refused whether or not `lapse` has run yet. paper.stet starts the
// clock for a holder who has no email.
import server/backend { Tx }
import server/jobs
import server/private_rows
import ./events { NamedHolder }
import ./mailings
import ./rounds
import ./state { database, State }
import ./turns { Round, Turn }

pub fn watch_turns() {
  jobs.when_due(database, db => db.rounds.times(it => it.deadline), lapse)
}

pub fn watch_reminders() {
  jobs.when_due(database, db => db.reminders.times(it => it.due), remind)
}

// The deadline for this turn's letter to give, or none if the turn is no longer waiting for it.
pub fn for_letter(db: State, property_id: Str, turn: Turn, now: Moment) -> Moment? {
  untold_round(db, property_id, turn)?.deadline_if_sent(now)
}

// Whether a reminder's turn is under way, and still has this deadline. One that an earlier release
// wrote has no `turn`, and goes by its deadline alone.
pub fn still_stands(
  db: State,
  property_id: Str,
  turn: Turn?,
  deadline: Moment,
  now: Moment,
) -> Bool {
  claim result
    == (now < deadline
      and db.properties.row(property_id)?.status is not some(:sold(_))
      and db.round_of(property_id) is some(current)
      and current.stage() is :waiting(_)
      and (turn is none or current.turn() == turn)
      and current.deadline() == deadline)

  round = unsold_round(db, property_id) else return false
  now < deadline and round.deadline() == deadline and (turn is none or round.turn() == turn)
}

// Notes that the relay has just taken this turn's letter.
pub fn start(edit db: State, edit tx: Tx, property_id: Str, turn: Turn) {
  // A letter about an earlier turn, or an earlier round, starts nobody's days.
  claim if (old db).round_of(property_id)?.turn() != turn {
    db.round_of(property_id) == (old db).round_of(property_id)
  }

  var round = untold_round(db, property_id, turn) else return
  round.turn_status = :mailed(tx.now)
  db.put_round(property_id, round)
  if round.is_late_to_send(tx.now) {
    holder = NamedHolder(round.line, turn.place)
    events.publish(edit db, edit tx, property_id, :round(round.buyer_id, :told_late(holder)))
  }

  set_reminder(edit db, property_id, round)
}

pub fn set_reminder(edit db: State, property_id: Str, round: Round) {
  claim if round.deadline() is some(deadline) and round.turn_status is not :on_paper(_) {
    notice = if round.line.days < 4 { 12h * round.line.days } else { 48h }
    db.reminders.row(property_id) == deadline - notice
  }

  claim if round.deadline() is some(deadline) and round.paperwork().days is some(days) {
    notice = if deadline - days.from < 96h { (deadline - days.from) / 2 } else { 48h }
    db.reminders.row(property_id) == deadline - notice
  }

  // A reminder is no use as the days begin, or once they're over.
  claim if round.deadline() is some(deadline) {
    start = round.paperwork().days?.from else (deadline - 24h * round.line.days)
    db.reminders.row(property_id) is some(at) and start < at < deadline
  }

  if round.deadline() is some(deadline) {
    db.reminders.put(property_id, deadline - min(48h, round.length() / 2))
  }
}

pub fn lapse(edit db: State, edit tx: Tx, property_id: Str) {
  var round = unsold_round(db, property_id) else return
  place = round.answers.size
  if round.lapse(tx.now) {
    rounds.save_ended_turn(edit db, edit tx, property_id, round, place)
  }
}

pub fn remind(edit db: State, edit tx: Tx, property_id: Str) {
  db.reminders.remove(property_id)
  round = unsold_round(db, property_id) else return

  // After an outage, the turn may be over already. If it has no deadline, this was an earlier
  // one's, or an entry awaits confirmation.
  if round.deadline() is some(deadline) and tx.now < deadline {
    mailings.remind(edit db, edit tx, property_id, round, deadline)
  }
}

fn untold_round(db: State, property_id: Str, turn: Turn) -> Round? {
  round = try unsold_round(db, property_id)
  if round.turn() == turn and round.turn_status is :untold and not round.is_on_paper() {
    round
  } else {
    none
  }
}

fn unsold_round(db: State, property_id: Str) -> Round? {
  if db.properties.get(property_id)?.status is some(:sold(_)) { return none }
  stored = try db.rounds.get(property_id)
  stored.read(private_rows.read_as(stored.owner))
}

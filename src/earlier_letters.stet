// Earlier releases gave each letter a job of its own. This moves any that they left waiting to
// their mailboxes, ahead of the letters that have been written since.
import tasks
import server/backend { Tx }
import server/jobs
import server/rules
import ./letters { Letter, WaitingLetter }
import ./state { database, State }

data Outbox {}

Outbox is jobs.Queue {
  name = "letters"
  Value = Letter
}

pub fn move_all() {
  if database.jobs().count(Outbox {}) == 0 { return }
  database.change(rules.no_caller(), (_, tx) => Outbox {}.retry_all_now(edit tx))
  Outbox {}.run(database, :exact, job => job.added_at, move)
}

// They're moved in any order, so nothing is sent until they all have been.
pub fn wait_until_moved() {
  while database.jobs().count(Outbox {}) > 0 {
    if tasks.sleep(100ms) is :canceled { return }
  }
}

// A hyphen sorts before the digits that a new letter's id begins with.
fn move(edit db: State, edit tx: Tx, letter: Letter, written_at: Moment) {
  id: Text = "-{written_at.ms().zero_pad(15)}-{tx.new_id()}"
  letters.insert(edit db, edit tx, id, WaitingLetter { letter, written_at })
}

// Opens data as earlier releases saved it. The types whose names begin with Old are copies of
// theirs, so don't bring them up to date.
import json { Json }
import tasks
import server/jobs
import server/members
import server/private_rows { Private }
import server/rules
import server/saved_state { Tx }
import server/scenarios { Checkpoint, checkpoint, run_command, start, wait }
import server/store
import ../share/listing { Details, Line, Name, Wording }
import ../share/terms { Proposal, Terms }
import ./account { signed_in }
import ./cast { Cast, address_of, confirm_offer, line_of, manse, march, record_of, terms_of }
import ./mailings { inbox, letter_bodies }
import ./main
import ./roles { Role }
import ./state { OfferStatus, Person }
import ./turns { Question, Turn }

with scenarios

data OldProperty { details: Details, line: Line, first_wording: Wording? = none }
data OldOffer { proposal: Proposal, status: OfferStatus }
type OldWord = unsent | sent(at: Moment)
data OldRound { question: Question, buyer_id: Text, line: Line, began: Moment, word: OldWord }

type OldListingEvent = listed(Line) | described(was: Details, now: Details)
type OldOfferEvent = made(Terms) | withdrawn

type OldEvent =
  | listing(OldListingEvent)
  | reworded(was: Details, now: Details, buyer_ids: List<Text>)
  | offer(buyer_id: Text, event: OldOfferEvent)

data OldEntry { at: Moment, actor_id: Text, event: OldEvent }

data OldLetter {
  to: Text = "ann@example.com",
  subject: Text,
  body: Text = "",
  property_id: Text = "manse",
  deadline: Moment? = none,
  turn: Turn? = none,
  reminded_turn: Turn? = none,
}

data OldWaitingLetter { letter: OldLetter, written_at: Moment }
data OldMailbox { property_id: Text, to: Text }

OldLetter is Json { is_saved = true }
OldMailbox is Json { is_saved = true }

data OldOutbox {}
data OldMailboxes {}

OldOutbox is jobs.Queue {
  name = "letters"
  Value = OldLetter
}

OldMailboxes is jobs.Queue {
  name = "mailboxes"
  Value = OldMailbox
}

type OldState {
  people: store.Table<Text, Person> = store.Table(),
  properties: store.Table<Text, OldProperty> = store.Table(),
  offers: store.Table<(Text, Text), Private<OldOffer>> = store.Table(),
  rounds: store.Table<Text, Private<OldRound>> = store.Table(),
  entries: store.Table<(Text, Text), Private<OldEntry>> = store.Table(),
  letters: store.Table<(Text, Text, Text), OldWaitingLetter> = store.Table(),
}

OldState is store.Tables

OldState is saved_state.Stored {
  keeps_members = true
  keeps_jobs = true

  fn rules(_before: OldState, _after: OldState, edit _tx: Tx) {}
}

const old_database = saved_state.Database<OldState>.new()

// ## Saving as they did

// What happened under the earlier release, once Olga had offered on the manse.
type Story = described | reworded | turn_untold | turn_told | many_letters

// A letter had a job of its own at first, and later a row in its mailbox.
type Queue = outbox | mailbox

// Runs today's server, on what an earlier release saved.
fn play_after(story: Story, queue: Queue = :mailbox, scene: fn(Checkpoint)) {
  scenarios.run(either_release, autostart: false, settings: main.settings_in("UTC"), () => {
    expect run_command("{story.name} {queue.name}").exit_code == 0
    since = checkpoint()
    start([])
    scene(since)
  })
}

fn signed_in_cast() -> Cast {
  [trustee, ann, bo, olga] = ["tom", "ann", "bo", "olga"].map(it => signed_in(it)) else never
  Cast { id: "manse", trustee, ann, bo, olga }
}

fn either_release() -> u8 {
  [story, queue] = Env.args() else return main.main()
  save(Story.from_name(story) else never, Queue.from_name(queue) else never) catch _ { return 1 }
  0
}

fn save(story: Story, queue: Queue) {
  with saved_state.Store = old_database.open(state.store_options) {
    password = members.hash_password("a-password", old_database)
    letters = old_database.change(rules.no_caller(), (db, tx) => {
      (tom, olga) = (db.join(edit tx, "Tom", password), db.join(edit tx, "Olga", password))
      for name in ["Ann", "Bo"] { _ = db.join(edit tx, name, password) }
      members.set_role(edit tx, tom, Role.admin.rank(), members.allowed_by_app(), old_database)
      db.save_story(edit tx, story, tom, olga)
      letters_left(story, tx.now)
    })

    for letter in letters {
      old_database.change(rules.no_caller(), (db, tx) => db.post(edit tx, queue, letter))
      _ = tasks.sleep(1s)
    }
  }
}

fn OldState.save_story(edit self, edit tx: Tx, story: Story, tom: Str, olga: Str) {
  (listing, terms) = (manse(line_of(["Ann", "Bo"])), terms_of(380_000))
  @offers.insert(("manse", olga), Private(olga, OldOffer {
    proposal: Proposal { terms },
    status: :open,
  }))

  @record(edit tx, tom, :listing(:listed(listing.line)))
  @record(edit tx, olga, :offer(olga, :made(terms)))

  var property = OldProperty { details: listing.details, line: listing.line }
  changed = Details { ..listing.details, description: "It has no field." }
  match story {
    :described => {
      property.details = changed
      @record(edit tx, tom, :listing(:described(listing.details, changed)))
    }
    :reworded => {
      property = OldProperty {
        ..property,
        details: changed,
        first_wording: listing.details.wording(),
      }

      @record(edit tx, tom, :reworded(listing.details, changed, [olga]))
    }
    :turn_untold | :turn_told => {
      word: OldWord = if story is :turn_told { :sent(tx.now) } else { :unsent }
      question = Question { round_id: "second", terms }
      round = OldRound { question, buyer_id: olga, line: listing.line, began: tx.now, word }
      @rounds.insert("manse", Private("manse", round))
    }
    :many_letters => property.line = Line {}
  }

  @properties.insert("manse", property)
}

fn letters_left(story: Story, began: Moment) -> List<OldLetter> {
  (first, second) = (Turn { round_id: "first", place: 0 }, Turn { round_id: "second", place: 0 })
  deadline = began + 24h * 7
  match story {
    :described | :reworded => []
    :many_letters => List.filled_by(20, number => OldLetter { subject: "Letter {number}" })
    :turn_untold => [
      OldLetter { subject: "An earlier turn", turn: first },
      OldLetter { subject: "News" },
      OldLetter { subject: "This turn", turn: second },
    ]
    :turn_told => [
      OldLetter { subject: "Another turn's reminder", deadline, reminded_turn: first },
      OldLetter { subject: "Another deadline's reminder", deadline: deadline - 1h },
      OldLetter { subject: "This turn's reminder", deadline, reminded_turn: second },
      OldLetter { subject: "This deadline's reminder", deadline },
    ]
  }
}

fn OldState.join(edit self, edit tx: Tx, name: Name, password: members.PasswordHash) -> Text {
  email = address_of(name)
  id = copy members.add_account(edit tx, "{email}", password, old_database).id
  @people.insert(id, Person { name, email })
  id
}

fn OldState.record(edit self, edit tx: Tx, actor_id: Str, event: OldEvent) {
  entry = OldEntry { at: tx.now, actor_id, event }
  @entries.insert(("manse", tx.new_id()), Private("manse", entry))
}

fn OldState.post(edit self, edit tx: Tx, queue: Queue, letter: OldLetter) {
  if queue is :outbox { return OldOutbox {}.add(edit tx, letter.to, letter) }
  if @letters.size() == 0 {
    OldMailboxes {}.add(edit tx, "manse {letter.to}", OldMailbox {
      property_id: "manse",
      to: letter.to,
    })
  }

  @letters.insert(("manse", letter.to, tx.new_id()), OldWaitingLetter {
    letter,
    written_at: tx.now,
  })
}

// ## Waits

test "a wait that an earlier release saved ends when its holder is named in any place" {
  running = Wait.upgrade(WaitV1 { email: cast.address_of("ann"), until: march(15, "10:00") })
  property = Property { details: manse(Line {}).details, line: Line {}, waits: [running] }
  names = List.filled_by(49, i => Name.of("other{i}") else never)
  now = march(2, "10:00")
  expect waits.after_change(State {}, property, line_of(names), now).map(it => it.until)
    == [march(15, "10:00")]
  expect waits.after_change(State {}, property, line_of(names + ["Ann"]), now).is_empty()
}

// ## The record

test "an upgrade changes no entry but a change of wording" (old: EntryV1) {
  if old.event is :listing(:described(_, _)) { return }
  expect "{old.upgraded()}".cut('{').1 == "{old}".cut('{').1
}

// ## Wording

const change = "changed the description from “” to “It has no field.”."

test "a change of wording from before buyers had to confirm isn't shown to them, and needs no confirming" {
  play_after(:described, _ => {
    sale = signed_in_cast()
    expect record_of(sale.trustee, sale.id).last() == "Tom (tom@example.com) {change}"
    expect record_of(sale.ann, sale.id).last() == "The trustees {change}"
    expect record_of(sale.olga, sale.id) == ["Olga offered $380,000, closing June 30, 2027."]
    sale.choose()
    expect sale.standing() == "Ann until 2027-03-08"
  })
}

test "an offer with no wording saved still awaits its buyer after a later change" {
  play_after(:reworded, _ => {
    sale = signed_in_cast()
    expect record_of(sale.olga, sale.id).last() == "The trustees {change}"
    expect sale.choose() fails e and e.message.contains("until its buyer confirms it")
    confirm_offer(sale.olga, sale.id)
    sale.choose()
  })
}

// ## Letters

test "letters that an earlier release left waiting go in order, and before any new one" {
  play_after(:many_letters, queue: each(Queue.all), since => {
    cast.name_holders(signed_in("tom"), "manse", ["Ann"])
    expect inbox(since, "ann")
      == List.filled_by(20, number => "Letter {number}") + ["You have first refusal"]
  })
}

test "a turn's letter that was left waiting gives its deadline, and starts its days" {
  play_after(:turn_untold, queue: each(Queue.all), since => {
    expect inbox(since, "ann") == ["An earlier turn", "News", "This turn"]
    expect letter_bodies(since, "ann", "An earlier turn")[0].contains("That turn ended before")
    expect letter_bodies(since, "ann", "News")[0].trim().starts_with("https://")
    expect letter_bodies(since, "ann", "This turn")[0].contains("until Monday, March 8, 2027")
    wait(2h)
    expect signed_in_cast().standing() == "Ann until 2027-03-08"
  })
}

test "a reminder that was left waiting only goes if it's true, by its turn if it has one" {
  play_after(:turn_told, queue: each(Queue.all), since => {
    expect inbox(since, "ann") == ["This turn's reminder", "This deadline's reminder"]
    expect letter_bodies(since, "ann", "reminder").all(it => it.contains("until Monday, March 8"))
  })
}

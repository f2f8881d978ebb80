// What the server saves, and the rules that it follows. Rows are held in memory, and each change is
// synced to a log on disk before the reply is sent.
part rules/common
part rules/actor_rules
part rules/round_rules
part rules/turn_rules
part rules/paper_rules
part rules/listing_rules
part rules/wait_rules
part rules/wording_rules
part rules/sale_rules
part rules/record_rules

import email { Email }
import server/members
import server/private_rows { Private }
import server/saved_state
import server/store
import ../share/listing { address_key, Details, Identity, Line, Name, Wording }
import ../share/terms { Proposal, Terms }
import ./earlier_releases
import ./events { Entry, Event, ListingEvent, NamedHolder, OfferEvent, PaperEvent, RoundEvent }
import ./letters { WaitingLetter }
import ./roles { Role }
import ./turns { Answer, Outcome, PaperStep, Paperwork, Round }
import ./waits { Wait }

// `email` is the address that they sign in with, which they've shown is theirs.
pub data Person { name: Name, email: Email }

pub data PersonIndexes { email: store.Index<Text> }

pub PersonIndexes is store.Indexes<Text, Person> {
  fn add_keys(edit self, _id: Text, person: Person) { @email.add("{person.email}") }
}

pub type Purchaser = outsider | holder(place: Size)
pub type Status = for_sale | off_market | sold(Purchaser)

// `served` has each paper holder who has ever been served here, and so counts as having an account.
pub data Property {
  details: Details,
  line: Line,
  status: Status = :for_sale,
  waits: List<Wait> = [],
  served: List<Identity> = [],
  old_offers_wording: Wording? = none,  // This is only for earlier_releases.stet.
}

pub Property is store.Row { old_offers_wording as "first_wording" }

pub type OfferStatus = open | withdrawn | declined

// `wording` is how the listing read when the buyer last made the offer, set new terms or confirmed
// it. Only an earlier release's has none.
pub data Offer { proposal: Proposal, status: OfferStatus, wording: Wording? = none }

// Whether the listing no longer reads as it did for this offer, which then can't be chosen.
pub fn Offer.awaits_buyer(self, property: Property) -> Bool {
  agreed = @wording else return earlier_releases.old_offers_await_buyers(property)
  agreed != property.details.wording()
}

pub data RoundIndexes { deadline: store.Due }

pub RoundIndexes is store.Indexes<Text, Private<Round>> {
  fn add_keys(edit self, _id: Text, row: Private<Round>) {
    if row.read_for_index(@deadline).deadline() is some(at) { @deadline.add(at) }
  }
}

pub data ReminderIndexes { due: store.Due }

pub ReminderIndexes is store.Indexes<Text, Moment> {
  fn add_keys(edit self, _id: Text, at: Moment) { @due.add(at) }
}

pub data ReferenceIndexes { reference: store.Index<Text> }

pub ReferenceIndexes is store.Indexes<(Text, Int), Text> {
  fn add_keys(edit self, _turn: (Text, Int), reference: Text) { @reference.add_unique(reference) }
}

pub type State {
  // by account id
  pub people: store.Table<Text, Person, store.InMemory, PersonIndexes> = store.Table(),
  pub properties: store.Table<Text, Property> = store.Table(),  // by id

  // By property and buyer. Its owner is the buyer.
  pub offers: store.Table<(Text, Text), Private<Offer>> = store.Table(),

  // The round that a property is in, or that it was sold by. Its key and owner are the property.
  pub rounds: store.Table<Text, Private<Round>, store.InMemory, RoundIndexes> = store.Table(),

  // By property and then in order. Its owner is the property.
  pub entries: store.Table<(Text, Text), Private<Entry>> = store.Table(),

  // When to remind the holder whose turn it is, by property.
  pub reminders: store.Table<Text, Moment, store.InMemory, ReminderIndexes> = store.Table(),

  // The reference of each paper turn that there has ever been, by round and place.
  pub references: store.Table<(Text, Int), Text, store.InMemory, ReferenceIndexes> = store.Table(),

  // The letters that have still to go, by property, then address, and then in order.
  pub letters: store.Table<(Text, Text, Text), WaitingLetter> = store.Table(),
}

pub State is store.Tables

pub fn State.has_joined(self, email: Email) -> Bool {
  claim every id: Text {
    if @people.row(id)?.email == email { result }
  }

  @people.count_by(it => it.email, "{email}") > 0
}

pub fn State.record(edit self, edit tx: saved_state.Tx, property_id: Str, take event: Event) {
  @add_entry((property_id, tx.new_id()), Entry { at: tx.now, actor_id: tx.user_id, event })
}

// What's in a private row, for claims alone.
pub spec fn State.round_of(self, property_id: Str) -> Round? { opened(@rounds.row(property_id)) }

pub spec fn State.offer_of(self, property_id: Str, buyer_id: Str) -> Offer? {
  opened(@offers.row((property_id, buyer_id)))
}

pub spec fn State.entry_of(self, key: (Text, Text)) -> Entry? { opened(@entries.row(key)) }

pub spec fn State.record_size(self, property_id: Str) -> Int {
  @entries.count_in(:under(property_id))
}

// The claims on these three tell a rule's proof what is inside the private row.
pub fn State.put_round(edit self, property_id: Str, take round: Round) {
  claim opened(@rounds.row(property_id)) is some(saved) and identical(saved, round)

  @rounds.put(property_id, Private(property_id, round))
}

pub fn State.put_offer(edit self, property_id: Str, buyer_id: Str, take offer: Offer) {
  claim opened(@offers.row((property_id, buyer_id))) is some(saved) and identical(saved, offer)

  @offers.put((property_id, buyer_id), Private(buyer_id, offer))
}

fn State.add_entry(edit self, key: (Text, Text), take entry: Entry) {
  claim opened(@entries.row(key)) is some(saved) and identical(saved, entry)
  claim (old @entries).row(key) is none

  @entries.insert(key, Private(key.0, entry))
}

pub const database = saved_state.Database<State>.new()

// Users sign in with an email address that they've shown is theirs. Their session is in a cookie.
pub const store_options: saved_state.Options = saved_state.Options {
  members: members.Options {
    token_transport: :cookie,
    names: :confirmed_emails,
    // So that an admin who leaves can be removed by another.
    top_role: Role.admin.rank(),
  },
}

pub State is saved_state.Stored {
  keeps_members = true
  keeps_jobs = true
  staff_role = Role.trustee.rank()  // The lowest rank for an export that takes `Staff`.

  // This runs after every change, whichever mutation, job or sign-up made it. If a rule is broken,
  // nothing is saved.
  fn rules(before: State, after: State, edit tx: saved_state.Tx) {
    // A new table won't compile until it's listed here, as a reminder to give it rules.
    State {
      people: _,
      properties: _,
      offers: _,
      rounds: _,
      entries: _,
      reminders: _,
      references: _,
      letters: _,
    } = after

    is_trustee = tx.role >= Role.trustee.rank()

    // ## Who may act, in rules/actor_rules.stet

    tx.guard_rule(
      "only a trustee can set someone else's name",
      names_are_their_own(before, after, tx.user_id, is_trustee),
    )

    tx.guard_rule("nobody's address changes", emails_hold_still(before, after))

    kept_properties_are_the_trustees = tx.keeps_rule(
      "only a trustee lists, edits or sells a property",
      properties_are_the_trustees(before, after, is_trustee),
    )
    proved require kept_properties_are_the_trustees

    kept_offers_are_their_buyers = tx.keeps_rule(
      "only its buyer makes or changes an offer, and only a trustee declines one",
      offers_are_their_buyers(before, after, tx.user_id, is_trustee),
    )
    proved require kept_offers_are_their_buyers

    kept_rounds_are_the_trustees = tx.keeps_rule(
      "only a trustee chooses an offer, and its buyer can't undo a match",
      rounds_are_the_trustees(before, after, tx.user_id, is_trustee),
    )
    proved require kept_rounds_are_the_trustees

    kept_stakes_stay_out = tx.keeps_rule(
      "nobody acts as a trustee of a property that they have a stake in",
      stakes_stay_out(before, after, tx.user_id),
    )
    proved require kept_stakes_stay_out

    kept_offers_come_from_outside = tx.keeps_rule(
      "neither a holder nor a trustee sets an outside offer's terms",
      offers_come_from_outside(before, after, is_trustee),
    )
    proved require kept_offers_come_from_outside

    // ## Rounds, in rules/round_rules.stet

    kept_rounds_begin_fairly = tx.keeps_rule(
      "a round begins now, with the promised holders and an open offer's terms",
      rounds_begin_fairly(before, after, tx.now),
    )
    proved require kept_rounds_begin_fairly

    kept_new_terms_restart_the_turns = tx.keeps_rule(
      "a new price or closing date restarts the turns",
      new_terms_restart_the_turns(before, after),
    )
    proved require kept_new_terms_restart_the_turns

    kept_closed_offers_leave_their_round = tx.keeps_rule(
      "only a match outlasts the offer that was chosen",
      closed_offers_leave_their_round(before, after),
    )
    proved require kept_closed_offers_leave_their_round

    // ## Turns, in rules/turn_rules.stet

    kept_nobody_lapses_untold = tx.keeps_rule(
      "nobody runs out of time without having had their days since they were told",
      nobody_lapses_untold(before, after, tx.now),
    )
    proved require kept_nobody_lapses_untold

    kept_passes_ahead_are_their_own = tx.keeps_rule(
      "only the holder can pass ahead for themselves, and it can't be taken back",
      passes_ahead_are_their_own(before, after, tx.user_id),
    )
    proved require kept_passes_ahead_are_their_own

    kept_passing_ahead_takes_nothing = tx.keeps_rule(
      "passing ahead takes nothing from any other holder",
      passing_ahead_takes_nothing(before, after, tx.now),
    )
    proved require kept_passing_ahead_takes_nothing

    kept_turns_end_fairly = tx.keeps_rule(
      "a turn ends only by its holder's answer in time, or when all their days are up",
      turns_end_fairly(before, after, tx.now, tx.user_id),
    )
    proved require kept_turns_end_fairly

    // ## On paper, in rules/paper_rules.stet

    kept_paper_takes_two = tx.keeps_rule(
      "nothing on paper counts until two trustees with no stake have vouched for it",
      paper_takes_two(before, after, tx.now, tx.user_id, is_trustee),
    )
    proved require kept_paper_takes_two

    kept_each_is_told_their_own_way = tx.keeps_rule(
      "nothing is entered for a holder who was named by email, and no letter counts for another",
      each_is_told_their_own_way(before, after),
    )
    proved require kept_each_is_told_their_own_way

    kept_references_hold_still =
      tx.keeps_rule("a reference stays with its turn", references_hold_still(before, after))
    proved require kept_references_hold_still

    // ## Listings, in rules/listing_rules.stet

    kept_lines_hold_still = tx.keeps_rule(
      "the holders and their days don't change during a round",
      lines_hold_still(before, after),
    )
    proved require kept_lines_hold_still

    kept_listings_hold_still = tx.keeps_rule(
      "what's sold is the property that the holders were asked about",
      listings_hold_still(before, after),
    )
    proved require kept_listings_hold_still

    kept_addresses_are_not_repeated = tx.keeps_rule(
      "no listing is given the address of another that's unsold",
      addresses_are_not_repeated(before, after),
    )
    proved require kept_addresses_are_not_repeated

    // ## Waits, in rules/wait_rules.stet

    kept_lost_places_have_waits = tx.keeps_rule(
      "a holder with an account who loses their place has a wait of 14 days, unless they get it back",
      lost_places_have_waits(before, after, tx.now),
    )
    proved require kept_lost_places_have_waits

    kept_servings_are_kept = tx.keeps_rule(
      "a paper holder who has been served counts as having an account from then on",
      servings_are_kept(before, after),
    )
    proved require kept_servings_are_kept

    kept_choices_follow_waits =
      tx.keeps_rule("no offer is chosen during a wait", choices_follow_waits(before, after, tx.now))
    proved require kept_choices_follow_waits

    // ## Wording, in rules/wording_rules.stet

    kept_wordings_are_the_buyers = tx.keeps_rule(
      "only its buyer changes which wording an offer is for, and only to the present one",
      wordings_are_the_buyers(before, after, tx.user_id),
    )
    proved require kept_wordings_are_the_buyers

    kept_offers_are_chosen_as_described = tx.keeps_rule(
      "an offer is only chosen for the property as it was described to its buyer",
      offers_are_chosen_as_described(before, after),
    )
    proved require kept_offers_are_chosen_as_described

    // ## Sales, in rules/sale_rules.stet

    kept_sales_keep_the_promise = tx.keeps_rule(
      "an outsider buys only after every holder has passed or run out of time",
      sales_keep_the_promise(before, after),
    )
    proved require kept_sales_keep_the_promise

    kept_sales_are_final =
      tx.keeps_rule("nothing changes after a sale", sales_are_final(before, after))
    proved require kept_sales_are_final

    // ## The record, in rules/record_rules.stet

    kept_record_is_only_added_to =
      tx.keeps_rule("the record is only ever added to", record_is_only_added_to(before, after))
    proved require kept_record_is_only_added_to

    kept_new_entries_are_true = tx.keeps_rule(
      "each new entry says what happened, when, and who did it",
      new_entries_are_true(before, after, tx.now, tx.user_id),
    )
    proved require kept_new_entries_are_true

    kept_steps_are_recorded =
      tx.keeps_rule("each step of a sale goes in the record", steps_are_recorded(before, after))
    proved require kept_steps_are_recorded

    // This is only checked, since a proof can't show that `all_changes` finds a row.
    tx.guard_rule("each step has an entry of its own", steps_have_their_own_entries(before, after))

    // ## What's always true, in rules/round_rules.stet

    // A round keeps its property's holders and its offer's terms.
    if not tx.skips_proof {
      proved require if before.is_valid() { after.is_valid() }
    }
  }

  // That proof starts from valid rows, so a new release tests those that it finds. `before` is then
  // empty.
  fn invariants(before: State, after: State, edit checks: saved_state.Checks) {
    starts_valid = before.rounds.size() > 0 or has_only_current_rounds(after)
    checks.guard_rule("a round has its property's holders and its offer's terms", starts_valid)
  }
}

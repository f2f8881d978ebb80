// Data that an earlier release saved. These types are copies of that release's, so don't update
// them.
import server/members
import server/private_rows { Private }
import server/rules
import server/saved_state
import server/scenarios { kill, run_command, start }
import server/store
import ../share/listing { Details, Line, Name }
import ../share/terms { Proposal, Terms }
import ./account { signed_in }
import ./cast { Cast, address_of, line_of, manse, record_of, terms_of }
import ./main
import ./roles { Role }
import ./state { OfferStatus, Person, Status }

with scenarios

data OldProperty { details: Details, line: Line, status: Status = :for_sale }
data OldOffer { proposal: Proposal, status: OfferStatus }
type OldListingEvent = listed(Line) | described(was: Details, now: Details)
type OldOfferEvent = made(Terms) | withdrawn
type OldEvent = listing(OldListingEvent) | offer(buyer_id: Text, event: OldOfferEvent)
data OldEntry { at: Moment, actor_id: Text, event: OldEvent }

type OldState {
  people: store.Table<Text, Person> = store.Table(),
  properties: store.Table<Text, OldProperty> = store.Table(),
  offers: store.Table<(Text, Text), Private<OldOffer>> = store.Table(),
  entries: store.Table<(Text, Text), Private<OldEntry>> = store.Table(),
}

OldState is store.Tables

OldState is saved_state.Stored {
  keeps_members = true
  keeps_jobs = true

  fn rules(_before: OldState, _after: OldState, edit _tx: saved_state.Tx) {}
}

const old_database = saved_state.Database<OldState>.new()

fn OldState.add_person(
  edit self,
  edit tx: saved_state.Tx,
  name: Name,
  password: members.PasswordHash,
) -> Text {
  email = address_of(name)
  id = copy members.add_account(edit tx, "{email}", password, old_database).id
  @people.insert(id, Person { name, email })
  id
}

fn OldState.record(edit self, edit tx: saved_state.Tx, actor_id: Str, event: OldEvent) {
  @entries.insert(("manse", tx.new_id()), Private("manse", OldEntry {
    at: tx.now,
    actor_id,
    event,
  }))
}

// Olga offers on the manse, and Tom then changes its description.
fn save_old_data() {
  with saved_state.Store = old_database.open(state.store_options) {
    password = members.hash_password("a-password", old_database)
    old_database.change(rules.no_caller(), (db, tx) => {
      tom = db.add_person(edit tx, "Tom", password)
      olga = db.add_person(edit tx, "Olga", password)
      for name in ["Ann", "Bo"] { _ = db.add_person(edit tx, name, password) }
      members.set_role(edit tx, tom, Role.admin.rank(), members.allowed_by_app(), old_database)

      (listing, terms) = (manse(line_of(["Ann", "Bo"])), terms_of(380_000))
      details = Details { ..listing.details, description: "The field isn't included." }
      db.properties.insert("manse", OldProperty { details, line: listing.line })
      offer = OldOffer { proposal: Proposal { terms }, status: :open }
      db.offers.insert(("manse", olga), Private(olga, offer))
      db.record(edit tx, tom, :listing(:listed(listing.line)))
      db.record(edit tx, olga, :offer(olga, :made(terms)))
      db.record(edit tx, tom, :listing(:described(listing.details, details)))
    })
  }
}

fn either_release() -> u8 {
  if Env.args().is_empty() { return main.main() }
  save_old_data() catch _ { return 1 }
  0
}

test "a change of wording from before buyers had to confirm isn't shown to them, and needs no confirming" {
  scenarios.run(either_release, autostart: false, settings: main.settings_in("UTC"), () => {
    expect run_command("old").exit_code == 0
    start([])
    sale = Cast {
      id: "manse",
      trustee: signed_in("tom"),
      ann: signed_in("ann"),
      bo: signed_in("bo"),
      olga: signed_in("olga"),
    }

    change = "changed the description from “” to “The field isn't included.”."
    expect record_of(sale.trustee, sale.id).last() == "Tom (tom@example.com) {change}"
    expect record_of(sale.ann, sale.id).last() == "The trustees {change}"
    expect record_of(sale.olga, sale.id) == ["Olga offered $380,000, closing June 30, 2027."]
    sale.choose()
    expect sale.standing() == "Ann until 2027-03-08"
  })
}

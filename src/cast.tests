// The people and the property that the scenes share. A scene starts on Monday, March 1, 2027.
import calls { Edit, ExportCall, Seen }
import email { Email }
import time
import zone
import server/scenarios { TestClient, anonymous, wait }
import ../share/listing {
  Address, Days, Details, Holder, Line, Listing, Name, Paragraph, Reason, Wording,
}
import ../share/price { Price }
import ../share/terms { Proposal, Terms }
import ./account { joined, signed_in }
import ./book { PropertyPage }
import ./offers { OfferRef }
import ./paper { EntryRef, TurnRef }
import ./people { invited }
import ./properties
import ./roles { Role }
import ./rounds { QuestionRef }
import ./sales { RoundRef }
import ./turns { Choice, Delivery, Turn }

pub fn march(day: Int, clock_time: Str) -> Moment {
  time.parse("2027-03-{day.zero_pad(2)}T{clock_time}:00Z") else panic("that's a time")
}

pub fn to_the_minute(at: Moment?) -> Text {
  at.map(it => zone.format("%B %-d at %H:%M", it)) else "none"
}

pub fn wait_until(moment: Moment) { wait(moment - Clock.now()) }

pub fn dollars(amount: Int) -> Price { Price.read("{amount}") else panic("that's a price") }

pub fn address_of(name: Str) -> Email {
  Email.read("{name}@example.com") else panic("that's an address")
}

pub fn line_of(names: [Name], days: Days = 7) -> Line {
  var holders = List<Holder>()
  for id, name in names { holders.push(Holder { id, name, email: address_of(name) }) }
  Line { holders, days }
}

pub fn on_paper(name: Name, postal_address: Address = "3 Glebe Row", id: Int = 100) -> Holder {
  Holder { id, name, email: none, postal_address }
}

// Edith is first, on paper at 3 Glebe Row, and these follow her by email.
pub fn edith_and(names: [Name], days: Days = 7) -> Line {
  Line { holders: [on_paper("Edith")] + line_of(names).holders, days }
}

pub fn manse(line: Line, address: Address = "12 Chapel Lane") -> Listing {
  details = Details { name: "The Old Manse", address, asking_price: dollars(400_000) }
  Listing { details, line }
}

// The manse's details, with each of the four that say what it is changed in turn.
pub fn each_other_property() -> Details {
  details = manse(Line {}).details
  each(
    Details { ..details, name: "The Old Manse and its field" },
    Details { ..details, kind: :plot },
    Details { ..details, address: "14 Chapel Lane" },
    Details { ..details, description: "It comes with four acres." },
  )
}

// Lists the manse, with seven days for each of these holders, and returns its id.
pub fn list_manse(trustee: TestClient, holders: [Name]) -> Text {
  trustee.send(Server.properties.add(manse(line_of(holders))))
}

// The same for a scene that has several listings, each of which needs an address of its own.
pub fn list_at(trustee: TestClient, address: Str, holders: [Name]) -> Text {
  listing = manse(line_of(holders), address: Address.of(address) else panic("that's an address"))
  trustee.send(Server.properties.add(listing))
}

// The call that saves a listing's form, which began with `saved`.
pub fn saving(id: Str, saved: Listing, edited: Listing) -> ExportCall<Listing> {
  Server.properties.update(id, Edit.of(saved, edited))
}

// The same for a form that this trustee opens now. It can be sent later, or by someone else.
pub fn editing(trustee: TestClient, id: Str, change: fn(edit Listing)) -> ExportCall<Listing> {
  saved = trustee.send(Server.properties.to_edit(id))
  var edited = copy saved
  change(edit edited)
  saving(id, saved, edited)
}

pub fn edit_listing(trustee: TestClient, id: Str, change: fn(edit Listing)) {
  _ = trustee.send(editing(trustee, id, change))
}

pub fn set_details(trustee: TestClient, id: Str, details: Details) {
  edit_listing(trustee, id, it => { it.details = details })
}

pub fn set_line(trustee: TestClient, id: Str, line: Line) {
  edit_listing(trustee, id, it => { it.line = line })
}

// Makes these the holders, with seven days each.
pub fn name_holders(trustee: TestClient, id: Str, holders: [Name]) {
  set_line(trustee, id, line_of(holders))
}

pub fn terms_of(price: Int, closing: Str = "2027-06-30") -> Terms {
  Terms { price: dollars(price), closing: time.Date.read(closing) else panic("that's a date") }
}

pub fn page_of(client: TestClient, id: Str) -> PropertyPage { client.send(Server.book.page(id)) }

// The record as they read it, but oldest first.
pub fn record_of(reader: TestClient, id: Str) -> List<Text> {
  page_of(reader, id).record.reversed().map(it => copy it.text)
}

pub fn seen_wording(client: TestClient, id: Str) -> Seen<Wording> {
  Seen.of(page_of(client, id).card.details.wording())
}

pub fn make_offer(buyer: TestClient, id: Str, terms: Terms) {
  buyer.send(Server.offers.make(id, seen_wording(buyer, id), Proposal { terms }))
}

pub fn revise_offer(buyer: TestClient, id: Str, terms: Terms, message: Paragraph = "") {
  change = Edit.of(page_of(buyer, id).offers[0].proposal, Proposal { terms, message })
  _ = buyer.send(Server.offers.revise(id, seen_wording(buyer, id), change))
}

pub fn confirm_offer(buyer: TestClient, id: Str) {
  buyer.send(Server.offers.confirm(best_offer(buyer, id), seen_wording(buyer, id)))
}

pub fn withdraw_offer(buyer: TestClient, id: Str) {
  buyer.send(Server.offers.withdraw(best_offer(buyer, id)))
}

pub fn best_offer(client: TestClient, id: Str) -> Seen<OfferRef> {
  Seen.of(page_of(client, id).offers[0].ref)
}

pub fn seen_line(trustee: TestClient, id: Str) -> Seen<Line> {
  Seen.of(page_of(trustee, id).line else panic("a trustee is given the line"))
}

pub fn choose_offer(trustee: TestClient, offer: Seen<OfferRef>) {
  trustee.send(Server.rounds.choose(offer, seen_line(trustee, offer.value.property_id)))
}

pub fn round_of(client: TestClient, id: Str) -> Seen<RoundRef> {
  progress = page_of(client, id).progress else panic("an offer has been chosen")
  Seen.of(RoundRef { property_id: id, question: progress.question, stage: progress.stage })
}

// Ann and then Bo hold first refusal on the manse, and Olga is the outside buyer.
pub data Cast { id: Text, trustee: TestClient, ann: TestClient, bo: TestClient, olga: TestClient }

// Olga has offered $380,000, to close on June 30.
pub fn with_offer() -> Cast {
  (trustee, olga) = (signed_in("admin"), joined("Olga"))
  id = list_manse(trustee, ["Ann", "Bo"])
  make_offer(olga, id, terms_of(380_000))
  Cast { id, trustee, ann: joined("Ann"), bo: joined("Bo"), olga }
}

// The trustee has just chosen that offer, so Ann has until March 8.
pub fn with_round() -> Cast {
  cast = with_offer()
  cast.choose()
  cast
}

// The same offer with these holders, of whom only Bo has joined. The second result is Una, the only
// trustee beside the admin.
pub fn with_two_trustees(line: Line) -> (Cast, TestClient) {
  (trustee, (una, _), olga) = (signed_in("admin"), invited("una", :trustee), joined("Olga"))
  id = trustee.send(Server.properties.add(manse(line)))
  make_offer(olga, id, terms_of(380_000))
  (Cast { id, trustee, ann: anonymous(), bo: joined("Bo"), olga }, una)
}

// The holders are Edith, on paper, and then Bo.
pub fn with_paper_offer() -> (Cast, TestClient) { with_two_trustees(edith_and(["Bo"])) }

pub fn with_paper_round() -> (Cast, TestClient) {
  (cast, una) = with_paper_offer()
  cast.choose()
  (cast, una)
}

// The holders are Ann, Bo and Cy, with 14 days each, so Ann has until March 15. The other results
// are Cy and Una.
pub fn with_long_round(
  line: Line = line_of(["Ann", "Bo", "Cy"], days: 14),
) -> (Cast, TestClient, TestClient) {
  ((offered, una), ann, cy) = (with_two_trustees(line), joined("Ann"), joined("Cy"))
  cast = Cast { ..offered, ann }
  cast.choose()
  wait(10s)  // so that the first letters have gone
  (cast, cy, una)
}

pub fn Cast.set_role(self, name: Str, role: Role) {
  @trustee.send(Server.people.set_role(people.id_of(@trustee, name), role))
}

pub fn Cast.choose(self) { choose_offer(@trustee, best_offer(@trustee, @id)) }

pub fn Cast.progress(self) -> book.Progress {
  page_of(@trustee, @id).progress else panic("an offer has been chosen")
}

// Whose turn it is and the day that it ends, or else how the round came out.
pub fn Cast.standing(self) -> Text {
  page = page_of(@trustee, @id)
  progress = page.progress else return "no round"
  match progress.stage {
    :waiting(place) => match page.card.deadline {
      some(deadline) => "{page.holders[place].name} until {time.date(deadline)}"
      none => "{page.holders[place].name}, with no deadline"
    }
    :matched(place) => "{page.holders[place].name} matched"
    :cleared => "cleared"
  }
}

pub fn Cast.deadline(self) -> Moment? { page_of(@trustee, @id).card.deadline }

// What their record has gained since an offer was last chosen, oldest first.
pub fn Cast.record_since_choice(self, reader: TestClient) -> List<Text> {
  texts = record_of(reader, @id)
  choice = texts.find_last_where(it => it.contains("chose the offer")) else never
  texts[choice + 1..]
}

pub fn Cast.question(self) -> Seen<QuestionRef> {
  Seen.of(QuestionRef { property_id: @id, question: @progress().question })
}

pub fn Cast.answer(self, holder: TestClient, choice: Choice) {
  holder.send(Server.rounds.answer(@question(), choice))
}

pub fn Cast.round(self) -> Seen<RoundRef> { round_of(@trustee, @id) }

pub fn Cast.finalize(self) { @trustee.send(Server.sales.finalize(@round())) }

pub fn Cast.call_off(self, reason: Reason = "The loan fell through.") {
  @trustee.send(Server.sales.call_off(@round(), reason))
}

pub fn Cast.reference(self) -> Text {
  @trustee.send(Server.paper.notice(@id))?.reference else panic("a paper turn is under way")
}

// The turn that's under way, whether or not it's on paper.
pub fn Cast.turn(self) -> Seen<TurnRef> {
  turn = Turn { round_id: @progress().question.round_id, place: @progress().answers.size }
  Seen.of(TurnRef { property_id: @id, turn })
}

pub fn Cast.entry(self) -> Seen<EntryRef> {
  Seen.of(page_of(@trustee, @id).card.desk?.entry?.ref else panic("an entry awaits confirmation"))
}

pub fn Cast.enter_notice(self, trustee: TestClient, delivery: Delivery = :handed_over) {
  trustee.send(Server.paper.enter_notice(@turn(), delivery))
}

pub fn Cast.confirm(self, trustee: TestClient) { trustee.send(Server.paper.confirm(@entry())) }

pub fn Cast.strike_out(self, trustee: TestClient, reason: Reason = "It isn't signed.") {
  trustee.send(Server.paper.strike_out(@entry(), reason))
}

// The admin enters that the notice was handed over, and `second` confirms it.
pub fn Cast.serve(self, second: TestClient) {
  @enter_notice(@trustee)
  @confirm(second)
}

// This types the reference from the notice for the turn that's under way.
pub fn Cast.enter_answer(self, trustee: TestClient, choice: Choice) {
  trustee.send(Server.paper.enter_answer(@turn(), choice, @reference()))
}

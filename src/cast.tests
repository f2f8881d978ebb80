// The people and the property that the scenes share. A scene starts on Monday, March 1, 2027.
import calls { Edit, Seen }
import email { Email }
import time
import server/scenarios { TestClient }
import ../share/listing { Days, Details, Holder, Line, Listing, Name, Paragraph }
import ../share/price { Price }
import ../share/terms { Proposal, Terms }
import ./book { PropertyPage }
import ./offers { OfferRef }
import ./properties

pub fn dollars(amount: Int) -> Price { Price.read("{amount}") else panic("that's a price") }

pub fn address_of(name: Str) -> Email {
  Email.read("{name}@example.com") else panic("that's an address")
}

pub fn line_of(names: [Name], days: Days = 7) -> Line {
  var holders = List<Holder>()
  for id, name in names { holders.push(Holder { id, name, email: address_of(name) }) }
  Line { holders, days }
}

pub fn manse(line: Line) -> Listing {
  details = Details {
    name: "The Old Manse",
    address: "12 Chapel Lane",
    asking_price: dollars(400_000),
  }

  Listing { details, line }
}

// Lists the manse, with seven days for each of these holders, and returns its id.
pub fn list_manse(trustee: TestClient, holders: [Name]) -> Text {
  trustee.send(Server.properties.add(manse(line_of(holders))))
}

pub fn terms_of(price: Int, closing: Str = "2027-06-30") -> Terms {
  Terms { price: dollars(price), closing: time.Date.read(closing) else panic("that's a date") }
}

pub fn page_of(client: TestClient, id: Str) -> PropertyPage { client.send(Server.book.page(id)) }

pub fn make_offer(buyer: TestClient, id: Str, terms: Terms) {
  buyer.send(Server.offers.make(id, Proposal { terms }))
}

pub fn revise_offer(buyer: TestClient, id: Str, terms: Terms, message: Paragraph = "") {
  change = Edit.of(page_of(buyer, id).offers[0].proposal, Proposal { terms, message })
  _ = buyer.send(Server.offers.revise(id, change))
}

pub fn best_offer(client: TestClient, id: Str) -> Seen<OfferRef> {
  Seen.of(page_of(client, id).offers[0].ref)
}

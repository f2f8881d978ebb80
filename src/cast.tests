// The people and the property that the scenes share. A scene starts on Monday, March 1, 2027.
import email { Email }
import time
import server/scenarios { TestClient }
import ../share/listing { Days, Details, Holder, Line, Listing, Name }
import ../share/price { Price }
import ../share/terms { Terms }
import ./properties

pub fn dollars(amount: Int) -> Price { Price.read("{amount}") else panic("that's a price") }

pub fn address_of(name: Str) -> Email {
  Email.read("{name}@example.com") else panic("that's an address")
}

pub fn line_of(names: [Name], days: Days = 7) -> Line {
  var holders = List<Holder>()
  for id, name in names { holders.push(Holder { id, name, email: address_of(name) }) }
  Line { holders, days }
}

pub fn manse(line: Line) -> Listing {
  details = Details {
    name: "The Old Manse",
    address: "12 Chapel Lane",
    asking_price: dollars(400_000),
  }

  Listing { details, line }
}

// Lists the manse, with seven days for each of these holders, and returns its id.
pub fn list_manse(trustee: TestClient, holders: [Name]) -> Text {
  trustee.send(Server.properties.add(manse(line_of(holders))))
}

pub fn terms_of(price: Int, closing: Str = "2027-06-30") -> Terms {
  Terms { price: dollars(price), closing: time.Date.read(closing) else panic("that's a date") }
}

// What the trustees say about a property. A form shows the message that follows each `where`.
import email { Email }
import unicode
import ./price { Price }

pub type Name = Text
  where not it.is_blank() and it.char_count() <= 100, "Enter a name of up to 100 characters."

pub type Address = Text
  where not it.is_blank() and it.char_count() <= 200, "Enter an address of up to 200 characters."

pub type Paragraph = Text where it.char_count() <= 2_000, "Keep this to 2,000 characters."

pub type Reason = Text
  where not it.is_blank() and it.char_count() <= 500, "Give a reason, in up to 500 characters."

pub table Kind | label: Str {
  building     | "Building"
  plot         | "Plot of land"
}

// Everyone who is signed in can read these.
pub data Details {
  name: Name,
  kind: Kind = :building,
  address: Address,
  description: Paragraph = "",
  asking_price: Price? = none,
}

// What's being sold. The asking price is only a guide, so it's no part of that.
pub data Wording { name: Name, kind: Kind, address: Address, description: Paragraph }

pub fn Details.wording(self) -> Wording {
  Wording { name: @name, kind: @kind, address: @address, description: @description }
}

// Two listings with the same key are one property. Capitals and spacing don't make another, and nor
// does a character that can't be seen, as may come with a pasted address.
pub fn address_key(address: Str) -> Text {
  var visible = ""
  for char in address.chars {
    is_space = unicode.trim("{char}").is_empty()
    if not is_space and not unicode.is_default_ignorable(char) { visible.push_char(char) }
  }

  unicode.name_key(visible)
}

pub table Tie | label: Str {
  tenant      | "Tenant"
  neighbor    | "Neighbor"
}

// Someone who was promised first refusal. They go by their address, so the trustees can name them
// before they have an account. One with no email is served on paper. `id` only tells a form's rows
// apart.
pub data Holder {
  key id: Int,
  name: Name,
  email: Email?,
  tie: Tie = :tenant,
  postal_address: Address? = none,
}
  where (@email is none) != (@postal_address is none),
    "Give an email address or a postal address, but not both."

pub fn Holder.is_on_paper(self) -> Bool { @email is none }

// Whichever kind they have.
pub fn Holder.address(self) -> Text {
  if @email is some(email) { "{email}" } else { @postal_address else never }
}

// What tells one holder from another. Several people may live at one postal address.
pub type Identity = by_email(Email) | on_paper(name: Text, address: Text)

pub fn Holder.identity(self) -> Identity {
  if @email is some(email) { :by_email(email) } else { paper_identity(@name, @address()) }
}

// Capitals and spacing don't make someone else.
pub fn paper_identity(name: Str, address: Str) -> Identity {
  :on_paper(folded(name), folded(address))
}

fn folded(text: Str) -> Text { unicode.name_key(text.words().list().join(" ")) }

// The days that are added to a turn whose notice is posted.
pub const post_days = 3

// The days that a holder has to put things right, once their answer is struck out.
pub const amending_days = 3

pub type Days = Int where 1 <= it <= 365, "Choose from 1 to 365 days."

pub const max_holders = 50

// The holders in the order that they were promised, and how long each has to answer.
pub data Line { holders: List<Holder> = [], days: Days = 14 }
  where @holders.size <= max_holders, "Name up to 50 holders."

// Returns the place of the holder who has this address, counting from 0.
pub fn Line.place_of(self, email: Email) -> Size? {
  @holders.find_where(holder => holder.email == email)
}

pub fn Line.identities(self) -> List<Identity> {
  claim result.size == @holders.size
  claim every place, holder in @holders { result[place] == holder.identity() }

  @holders.map(holder => holder.identity())
}

pub fn Line.paper_count(self) -> Size { @holders.count(holder => holder.is_on_paper()) }

// How long no offer can be chosen for, once a holder who has an account loses their place.
pub const wait_days = 14

pub data Listing { details: Details, line: Line }

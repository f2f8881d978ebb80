// An amount that's asked or offered for a property.

type Dollars = Int where 1 <= it <= 1_000_000_000

pub type Price { pub readonly dollars: Dollars }

pub Price is Shown {
  fn text(self) -> Text { "${@dollars.with_commas()}" }
}

// People write a price with or without its sign and commas, so a field takes either.
pub Price is FromText {
  misfit = "must be in whole dollars, such as 250,000"

  fn read(text: Str) -> Price? {
    written = text.trim().strip_prefix("$") else text.trim()
    dollars = try Dollars.of(try written.replace(",", "").parse_digits(10))

    // A misplaced comma, as in 250,00, is more likely a lost digit than a price of 25,000.
    if written.has(',') and written != dollars.with_commas() { return none }
    Price { dollars }
  }
}

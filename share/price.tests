test "a price is read with or without its sign and commas" {
  expect Price.read(each("250000", "250,000", "$250,000", " $250000 "))?.dollars == 250_000
}

test "cents, misplaced commas and amounts that are out of range aren't prices" {
  expect Price.read(each("", "$", "0", "-5", "250,00", "2,50,000", "99.50", "1000000001")) is none
}

test "a price reads back as it's printed" (dollars: Dollars) {
  price = Price { dollars }
  expect Price.read("{price}") == price
}

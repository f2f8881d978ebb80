test "no capitals or spacing make another address" (edits: List<(u8, u8)>) {
  gaps: [Str] = [" ", "\t", "\r\n", "\u{a0}", "\u{2009}", "\u{3000}", "\u{200b}"]
  var parts: List<Text> = ["1", "2", "é", "g", "l", "i", "s", "e", "r", "o", "w"]
  for (place, choice) in edits {
    edit part = parts[Int(place) % parts.size]
    part = if choice % 2 == 0 { unicode.upper(part) } else { "{part}{gaps[Int(choice) % 7]}" }
  }

  expect address_key(parts.join("")) == address_key(" 12 Église Row")
}

expect address_key("12 Chapel Lane")
  != address_key(each("2 Chapel Lane", "12a Chapel Lane", "Behind 12 Chapel Lane"))

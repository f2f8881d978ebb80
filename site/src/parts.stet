// Small pieces that several screens draw.
import locale
import ../../share/terms { Terms }
import ../../src/book { Card, Phase }

pub view PhaseBadge(phase: Phase) {
  match phase {
    :for_sale => <span class="badge success">"For sale"</span>
    :under_offer => <span class="badge warning">"Under offer"</span>
    :off_market => <span class="badge">"Off the market"</span>
    :sold => <span class="badge">"Sold"</span>
  }
}

pub view TermsFigures(terms: Terms) {
  <dl class="terms">
    <div><dt>"Price"</dt><dd>"{terms.price}"</dd></div>
    <div><dt>"Closing date"</dt><dd>{locale.date(terms.closing, :long)}</dd></div>
  </dl>
}

// What to say of a turn that has no deadline.
pub fn held_up(card: Card) -> Str {
  if card.paper == :being_checked { "An answer is being checked" } else { "Days haven't begun" }
}

// As in "$380,000, closing June 30, 2027".
pub fn in_words(terms: Terms) -> Text {
  "{terms.price}, closing {locale.date(terms.closing, :long)}"
}

pub fn ordinal(number: Int) -> Text {
  ending = match number % 10 {
    _ if 11 <= number % 100 <= 13 => "th"
    1 => "st"
    2 => "nd"
    3 => "rd"
    else => "th"
  }

  "{number}{ending}"
}

expect [1, 2, 3, 4, 12, 21].map(ordinal) == ["1st", "2nd", "3rd", "4th", "12th", "21st"]

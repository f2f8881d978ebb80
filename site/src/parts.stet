// Small pieces that several screens draw.
import locale
import ../../share/terms { Terms }

pub view TermsFigures(terms: Terms) {
  <dl class="terms">
    <div><dt>"Price"</dt><dd>"{terms.price}"</dd></div>
    <div><dt>"Closing date"</dt><dd>{locale.date(terms.closing, :long)}</dd></div>
  </dl>
}

// As in "$380,000, closing June 30, 2027".
pub fn in_words(terms: Terms) -> Text {
  "{terms.price}, closing {locale.date(terms.closing, :long)}"
}

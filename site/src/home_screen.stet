// The first screen, which has a card for each property.
import icons { Icon }
import ../../src/account
import ../../src/book { Card }
import ./layout { Shell }

view HomeScreen() at "/" in Shell {
  live cards = await Server.book.cards()
  live is_trustee = await Server.account.is_trustee()

  <title>"Properties"</title>
  <main class="flow">
    <header>
      <hgroup>
        <h1>"The offer book"</h1>
        <p>"The church's buildings and plots, and where each sale stands."</p>
      </hgroup>
      if @is_trustee {
        <a class="button primary" href="/new"><Icon name={icons.plus}/>"List a property"</a>
      }
    </header>
    if @cards.is_empty() { <p class="empty">"Nothing is listed yet."</p> }
    <ul class="property-cards">
      for card in @cards { <PropertyCard card={card}/> }
    </ul>
  </main>
}

view PropertyCard(card: Card) {
  <li class="property-card card">
    <h3><a href="/properties/{card.id}">{card.details.name}</a></h3>
    <p class="muted">{card.details.address}</p>
    if card.details.asking_price is some(price) { <p>"Asking {price}"</p> }
    if card.part is :holder(_) {
      <small>"You hold first refusal"</small>
    } else {
      <small>"{card.holder_count.with_noun("person has", "people have")} first refusal"</small>
    }
  </li>
}

// The first screen, which has a card for each property.
import ../../src/properties { Card }
import ./layout { Shell }

view HomeScreen() at "/" in Shell {
  live cards = await Server.properties.list()

  <title>"Properties"</title>
  <main class="flow">
    <header>
      <hgroup>
        <h1>"The offer book"</h1>
        <p>"The church's buildings and plots, and where each sale stands."</p>
      </hgroup>
    </header>
    if @cards.is_empty() { <p class="empty">"Nothing is listed yet."</p> }
    <ul class="property-cards">
      for card in @cards { <PropertyCard card={card}/> }
    </ul>
  </main>
}

view PropertyCard(card: Card) {
  <li class="property-card card">
    <h3>{card.details.name}</h3>
    <p class="muted">{card.details.address}</p>
    if card.details.asking_price is some(price) { <p>"Asking {price}"</p> }
    if card.part is :holder {
      <small>"You hold first refusal"</small>
    } else {
      <small>"{card.holder_count.with_noun("person has", "people have")} first refusal"</small>
    }
  </li>
}

// The first screen: whatever is waiting for this person, and then a card for each property.
import icons { Icon }
import locale
import ../../src/account
import ../../src/book { Card }
import ./clock
import ./drawings { Drawing }
import ./layout { Shell }
import ./parts { held_up, ordinal, PhaseBadge }

view HomeScreen() at "/" in Shell {
  live cards = await Server.book.cards()
  live is_trustee = await Server.account.is_trustee()
  live current = @cards.filter(card => card.phase is :for_sale | :under_offer)
  live past = @cards.filter(card => card.phase is :off_market | :sold)

  <title>"The offer book"</title>
  <main class="flow">
    <header>
      <hgroup>
        <h1>"The offer book"</h1>
        <p>"The church's buildings and plots, and where each sale stands."</p>
      </hgroup>
      if @is_trustee {
        <a class="button primary" href="/new"><Icon name={icons.plus}/>"List a property"</a>
      }
    </header>
    for card in @current { <Prompt card={card}/> }
    if @current.is_empty() {
      <p class="empty">
        if @past.is_empty() {
          "Nothing is listed yet."
        } else {
          "Nothing is for sale at the moment."
        }
      </p>
    } else {
      <Cards cards={@current}/>
    }
    if not @past.is_empty() {
      <h2>"No longer for sale"</h2>
      <Cards cards={@past}/>
    }
  </main>
}

view Prompt(card: Card) {
  text = waiting_for_them(card) else return

  <a class="prompt" href="/properties/{card.id}">
    <Icon name={icons.bell_ring}/>
    <div class="who"><strong>{card.details.name}</strong><span>{text}</span></div>
    <Icon name={icons.arrow_right}/>
  </a>
}

fn waiting_for_them(card: Card) -> Text? {
  match (card.part, card.stage) {
    (:holder(mine), some(:waiting(place))) if place == mine => match card.deadline {
      some(deadline) => "It's your turn. Match or pass by {locale.date_time(deadline)}."
      none => "It's your turn. Your days haven't begun, but you can match or pass now."
    }
    (:trustee, some(:waiting(_))) => match (try card.desk).entry {
      some(entry) if entry.objection is none => "An entry on paper needs confirming."
      none if card.paper == :unserved => "A notice has to be served on paper."
      else => none
    }
    (:trustee, some(:matched(_))) => "A holder has matched, so the sale can be finalized."
    (:trustee, some(:cleared)) => "The turns are over, and no holder matched the outside offer."
    (:trustee, none) if card.open_offers > 0 =>
      "{card.open_offers.with_noun("offer is", "offers are")} waiting for a decision."
    else => none
  }
}

view Cards(cards: List<Card>) {
  <ul class="property-cards">
    for card in cards { <PropertyCard card={card}/> }
  </ul>
}

view PropertyCard(card: Card) {
  <li class="property-card card" class.is-past={card.phase is :off_market | :sold}>
    <Drawing kind={card.details.kind}/>
    <PhaseBadge phase={card.phase}/>
    <div class="who">
      <h3><a href="/properties/{card.id}">{card.details.name}</a></h3>
      <p class="muted">{card.details.address}</p>
    </div>
    if card.phase is :for_sale | :under_offer {
      <p class="asking">
        if card.details.asking_price is some(price) { "Asking {price}" } else { "Open to offers" }
      </p>
      <div class="notes">
        <small>{their_part(card)}</small>
        if card.stage is some(:waiting(place)) {
          left = card.deadline.map(it => clock.time_left(it, clock.now)) else held_up(card)
          <small>"Turn {place + 1} of {card.holder_count} · {left}"</small>
        }
      </div>
    }
  </li>
}

fn their_part(card: Card) -> Text {
  match card.part {
    :holder(place) => "You're {ordinal(place + 1)} in line for first refusal"
    :outsider if card.stage is not none => "Your offer was chosen"
    :outsider if card.open_offers > 0 => "You've made an offer"
    _ if card.holder_count == 0 => "Nobody has first refusal"
    else => "{card.holder_count.with_noun("person has", "people have")} first refusal"
  }
}

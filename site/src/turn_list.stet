// The holders of a property, in their order.
import ../../src/access { KnownHolder }
import ../../src/book { PropertyPage }

pub view TurnList(page: PropertyPage) {
  <section class="card stack">
    <hgroup>
      <h2>"First refusal"</h2>
      <p>
        if page.holders.is_empty() {
          "Nobody was promised first refusal on this property."
        } else {
          "Each holder in turn has {page.days.with_noun("day", "days")} to match the chosen offer or pass."
        }
      </p>
    </hgroup>
    <ol class="turns">
      for place, holder in page.holders key place {
        <li>
          <span class="place">{place + 1}</span>
          <HolderName holder={holder} is_me={page.card.part == :holder(place)}/>
        </li>
      }
    </ol>
  </section>
}

view HolderName(holder: KnownHolder, is_me: Bool) {
  <div class="who">
    <strong>
      {holder.name} if is_me { " (you)" }
    </strong>
    if holder.contact is some(contact) {
      <small>"{holder.tie} · {contact.email}"</small>
      if not contact.has_joined { <small class="warning">"Hasn't made an account yet"</small> }
    } else if not holder.tie.is_empty() {
      <small>{holder.tie}</small>
    }
  </div>
}

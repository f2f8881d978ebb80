// One property: where its sale stands, and whatever this person can do about it.
import icons { Icon }
import ../../src/book { Card }
import ./buyer_panel { BuyerPanel }
import ./layout { Shell }
import ./offers_table { OffersTable }
import ./record { Record }
import ./standing { Standing }
import ./turn_list { TurnList }

view PropertyScreen(id: Text) at "/properties/{id}" in Shell {
  live page = await Server.book.page(id)

  <title>{@page.card.details.name}</title>
  <main class="flow">
    <Heading card={@page.card}/>
    <div class="sheet">
      <div class="stack">
        <Standing page={@page}/>
        if @page.card.part is :outsider { <BuyerPanel page={@page}/> }
        <TurnList page={@page}/>
        if @page.card.part is :trustee { <OffersTable page={@page}/> }
      </div>
      <div class="stack"><About card={@page.card}/><Record sentences={@page.record}/></div>
    </div>
  </main>
}

view Heading(card: Card) {
  <header>
    <hgroup>
      <h1>{card.details.name}</h1>
      <p>"{card.details.kind.label} · {card.details.address}"</p>
    </hgroup>
    if card.part is :trustee and card.phase is not :sold {
      <a class="button" href="/properties/{card.id}/edit"><Icon name={icons.pencil}/>"Edit"</a>
    }
  </header>
}

view About(card: Card) {
  <section class="card stack about">
    <h2>
      if card.details.asking_price is some(price) { "Asking {price}" } else { "No asking price" }
    </h2>
    if not card.details.description.is_blank() { <p class="written">{card.details.description}</p> }
  </section>
}

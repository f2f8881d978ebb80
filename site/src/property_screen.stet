// One property: where its sale stands, and whatever this person can do about it.
import icons { Icon }
import ../../src/book { Card }
import ../../src/properties
import ./buyer_panel { BuyerPanel }
import ./drawings { Drawing }
import ./layout { Shell }
import ./offers_table { OffersTable }
import ./paper_panel { PaperPanel }
import ./parts { PhaseBadge }
import ./record { Record }
import ./standing { Standing }
import ./turn_list { TurnList }

view PropertyScreen(id: Text) at "/properties/{id}" in Shell {
  live page = await Server.book.page(id)

  <title>{@page.card.details.name}</title>
  <main class="flow">
    <Heading card={@page.card}/>
    <div class="sheet">
      <div class="stack">
        <Standing page={@page}/>
        if @page.card.part is not :trustee { <BuyerPanel page={@page}/> }

        // A trustee's next step comes first.
        if @page.card.desk is some(desk) {
          <PaperPanel desk={desk} is_served={@page.card.paper != :unserved}/>
        }
        if @page.progress is not none { <TurnList page={@page}/> }
        if @page.line is some(line) { <OffersTable page={@page} line={line}/> }
        if @page.progress is none { <TurnList page={@page}/> }
      </div>
      <div class="stack"><About card={@page.card}/><Record sentences={@page.record}/></div>
    </div>
  </main>
}

view Heading(card: Card) {
  <header>
    <hgroup>
      <h1>{card.details.name}</h1>
      <p>"{card.details.kind.label} · {card.details.address}"</p>
    </hgroup>
    if card.part is :trustee and card.phase is not :sold {
      <div class="row">
        if card.phase is not :under_offer {
          is_off = card.phase is :off_market
          <button class="ghost" on.click={await Server.properties.set_on_market(card.id, is_off)}>
            if is_off { "Put back on the market" } else { "Take off the market" }
          </button>
        }
        <a class="button" href="/properties/{card.id}/edit"><Icon name={icons.pencil}/>"Edit"</a>
      </div>
    }
  </header>
}

view About(card: Card) {
  <section class="card property-card">
    <Drawing kind={card.details.kind}/>
    <PhaseBadge phase={card.phase}/>
    <p class="asking">
      if card.details.asking_price is some(price) { "Asking {price}" } else { "Open to offers" }
    </p>
    if not card.details.description.is_blank() { <p class="written">{card.details.description}</p> }
  </section>
}

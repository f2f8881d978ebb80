// The trustees' table of every offer on a property.
import calls
import fields
import locale
import time
import extra/data_table
import widgets/dialog
import ../../share/listing { Line }
import ../../src/book { ListedOffer, PropertyPage }
import ../../src/offers
import ../../src/rounds
import ./parts { in_words }

// The columns sort by these fields.
data Row { id: Text, buyer: Text, price: Int, closing: time.Date }

Row is fields.Fields

pub view OffersTable(page: PropertyPage, line: Line) {
  live rows = page.offers.map(offer => Row {
    id: offer.ref.buyer_id,
    buyer: offer.buyer,
    price: offer.ref.terms.price.dollars,
    closing: offer.ref.terms.closing,
  })

  live columns = [
    data_table.column("buyer", "Buyer", cell_class: "wrap"),
    data_table.column("price", "Price"),
    data_table.column("closing", "Closing"),
    data_table.column("decision", "Decision", has_data: false),
  ]
  live table = data_table.table(@rows, row => copy row.id, @columns)

  <section class="card stack offers">
    <h2>"Outside offers"</h2>
    <data_table.Table table={@table} label="Outside offers" empty="No offers have come in yet.">
      view cell(row, field) {
        offer = page.offers.first_where(it => it.ref.buyer_id == row.id) else return
        match field {
          "buyer" => <Buyer offer={offer}/>
          "price" => <strong>"{offer.ref.terms.price}"</strong>
          "closing" => "{locale.date(offer.ref.terms.closing)}"
          else => <Decision page={page} line={line} offer={offer}/>
        }
      }
    </data_table.Table>
    if @table.page_count > 1 { <data_table.Footer table={@table}/> }
  </section>
}

view Buyer(offer: ListedOffer) {
  <div class="who">
    <strong>{offer.buyer}</strong>
    <small>{offer.buyer_email}</small>
    if not offer.proposal.message.is_blank() { <q class="written">{offer.proposal.message}</q> }
  </div>
}

view Decision(page: PropertyPage, line: Line, offer: ListedOffer) {
  live decision = calls.deciding_on(offer.ref)
  live promise = calls.deciding_on(line)

  fn choose() {
    next = match line.holders.first() {
      some(first) if first.is_on_paper() =>
        "{first.name}'s days will begin once a notice has been served on paper."
      some(first) => "{first.name}'s {line.days.with_noun("day", "days")} to match will begin now."
      none => "Nobody holds first refusal, so you can then finalize it."
    }

    detail = "They offered {in_words(offer.ref.terms)}. {next}"
    if await dialog.confirm("Choose {offer.buyer}'s offer?", detail, accept: "Yes, choose it") {
      await Server.rounds.choose(@decision.seen, @promise.seen)
    }
  }

  fn decline() {
    detail =
      "They offered {in_words(offer.ref.terms)}. They'll be told, and can make another offer."
    question = "Decline {offer.buyer}'s offer?"
    if await dialog.confirm(question, detail, accept: "Decline", is_destructive: true) {
      await Server.offers.decline(@decision.seen)
    }
  }

  match offer.ref.status {
    :withdrawn => <span class="badge">"Withdrawn"</span>
    :declined => <span class="badge">"Declined"</span>
    :open if offer.is_chosen => <span class="badge hue-1">"Chosen"</span>
    :open if page.card.phase is :sold => <span class="badge">"Not taken"</span>
    :open => {
      <div class="row">
        if offer.awaits_buyer {
          <span class="badge warning">"Awaits its buyer"</span>
        } else if offer.ref.terms.closing < page.earliest_closing {
          <span class="badge warning">"Closes too soon"</span>
        } else if page.card.phase is :for_sale and page.wait_end is none {
          <button
            class="small primary"
            aria-label="Choose {offer.buyer}'s offer"
            on.click={await choose()}
          >
            "Choose"
          </button>
        }
        <button class="small" aria-label="Decline {offer.buyer}'s offer" on.click={await decline()}>
          "Decline"
        </button>
      </div>
    }
  }
}

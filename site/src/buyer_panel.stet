// A buyer's own offer: making it, changing it, confirming it and withdrawing it. A holder may have
// one too, from before they were named, whose terms they can't change.
import calls
import editing { Draft }
import locale
import widgets/dialog
import widgets/toasts
import ../../share/terms { Proposal }
import ../../src/book { ListedOffer, PropertyPage }
import ../../src/offers
import ./layout { Field }
import ./parts { TermsFigures }

pub view BuyerPanel(page: PropertyPage) {
  live mine = page.offers.first()

  if @mine is some(offer) and offer.ref.status is :open {
    <OwnOffer page={page} offer={offer}/>
  } else if takes_terms(page) {
    <section class="card stack">
      <h2>"Make an offer"</h2>
      if @mine is some(earlier) {
        <p class="alert">
          "Your offer of {earlier.ref.terms.price} was {earlier.ref.status.name}. You can make another."
        </p>
      }
      <NewOfferForm page={page}/>
    </section>
  }
}

// Whether this buyer can set new terms.
fn takes_terms(page: PropertyPage) -> Bool {
  page.card.part is :outsider
    and page.card.phase is :for_sale | :under_offer
    and page.progress?.stage is not some(:matched(_))
}

view NewOfferForm(page: PropertyPage) {
  live wording = calls.deciding_on(page.card.details.wording())
  var draft = Draft<Proposal>.blank()

  <form
    edits={edit @draft}
    key={page.card.id}
    on.submit={
      await Server.offers.make(page.card.id, @wording.seen, form)
      toasts.show("Your offer is with the trustees.", kind: :success)
    }
  >
    <ProposalFields page={page} proposal={edit @draft}/>
    <footer><button class="primary">"Send offer"</button></footer>
  </form>
}

view OwnOffer(page: PropertyPage, offer: ListedOffer) {
  live decision = calls.deciding_on(offer.ref)
  var is_editing = false

  fn withdraw() {
    detail = "The trustees will no longer be able to accept it."
    if await dialog.confirm(
      "Withdraw your offer?",
      detail,
      accept: "Withdraw",
      is_destructive: true,
    ) {
      await Server.offers.withdraw(@decision.seen)
    }
  }

  <section class="card stack own-offer">
    <h2>"Your offer"</h2>
    if @is_editing {
      <OfferEditor page={page} offer={offer} on.close={@is_editing = false}/>
    } else {
      if offer.is_chosen {
        <p>"The trustees chose it, on the terms above."</p>
      } else {
        <TermsFigures terms={offer.ref.terms}/>
      }
      if page.card.part is :holder(_) {
        <p class="muted">"You now hold first refusal, so this offer can't be changed."</p>
      } else if page.card.phase is :for_sale {
        if offer.ref.terms.closing < page.earliest_closing {
          <p class="alert warning">
            "This closing date is now too near for the trustees to choose your offer. Set a later one."
          </p>
        } else if not offer.awaits_buyer {
          <p class="muted">"The trustees have it, and we'll email you when they decide."</p>
        }
      }
      if offer.awaits_buyer and page.card.phase is not :sold {
        <Confirmation page={page} offer={offer}/>
      }
      if not offer.proposal.message.is_blank() {
        <q class="written muted">{offer.proposal.message}</q>
      }
      <div class="row">
        if takes_terms(page) {
          <button on.click={@is_editing = true}>"Change offer"</button>
        }
        if page.card.phase is not :sold {
          <button class="ghost" on.click={await withdraw()}>"Withdraw offer"</button>
        }
      </div>
    }
  </section>
}

view Confirmation(page: PropertyPage, offer: ListedOffer) {
  live decision = calls.deciding_on(offer.ref)
  live wording = calls.deciding_on(page.card.details.wording())

  <p class="alert warning">
    "The listing has changed, and the record gives the old and new wording. The trustees can't choose your offer until you confirm that it stands."
    if page.card.phase is :off_market {
      " You can do that once the property is back on the market."
    }
  </p>
  if page.card.phase is not :off_market {
    <div class="row">
      <button class="primary" on.click={await Server.offers.confirm(@decision.seen, @wording.seen)}>
        "Confirm offer"
      </button>
    </div>
  }
}

view OfferEditor(page: PropertyPage, offer: ListedOffer, on.close) {
  live wording = calls.deciding_on(page.card.details.wording())
  var draft = Draft.of(offer.proposal)

  <form
    edits={edit @draft}
    key={page.card.id}
    on.submit={
      await Server.offers.revise(page.card.id, @wording.seen, form)
      on.close()
    }
  >
    if offer.is_chosen {
      <p class="alert warning">
        "A new price or closing date restarts the turns from the first holder."
      </p>
    }
    <ProposalFields page={page} proposal={edit @draft}/>
    <footer>
      <button class="primary">"Save offer"</button>
      <button type="button" on.click={on.close()}>"Cancel"</button>
    </footer>
  </form>
}

view ProposalFields(page: PropertyPage, edit proposal: Draft<Proposal>) {
  <div class="field-pair">
    <Field
      label="Price in dollars"
      value={edit @proposal.terms.price}
      inputmode="numeric"
      required
    />
    <Field label="Closing date" type="date" value={edit @proposal.terms.closing} required/>
  </div>
  <p class="muted closing-hint">
    "The earliest closing date today is {locale.date(page.earliest_closing, :long)}. "
    if not page.holders.is_empty() { "That leaves time for every holder's turn. " }
    "Allow some weeks more for the trustees to decide."
  </p>
  <label>
    "Message to the trustees (optional)"
    <textarea rows="2" value={edit @proposal.message}></textarea>
  </label>
}

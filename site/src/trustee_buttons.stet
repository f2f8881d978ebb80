// What a trustee presses to end a round.
import calls
import widgets/dialog
import ../../src/book { Progress, PropertyPage }
import ../../src/sales { RoundRef }
import ./parts { in_words }

pub view TrusteeButtons(page: PropertyPage, progress: Progress, purchaser: Str) {
  live decision = calls.deciding_on(RoundRef {
    property_id: page.card.id,
    question: progress.question,
    stage: progress.stage,
  })

  live is_ready =
    progress.stage is :matched(_) or (progress.stage is :cleared and not progress.is_past_closing)
  var is_calling_off = false

  fn finalize() {
    question = "Sell {page.card.details.name} to {purchaser}?"
    detail = "The terms are {in_words(progress.question.terms)}. This can't be undone."
    if await dialog.confirm(question, detail, accept: "Yes, finalize") {
      await Server.sales.finalize(@decision.seen)
    }
  }

  <div class="row">
    if @is_ready {
      <button class="primary" on.click={await finalize()}>"Finalize sale to {purchaser}"</button>
    }
    <button on.click={@is_calling_off = true}>"Call off this round"</button>
  </div>
  if @is_calling_off {
    <dialog.Dialog aria-label="Call off this round?" on.close={@is_calling_off = false}>
      <form on.submit={await Server.sales.call_off(@decision.seen, form)}>
        <h2>"Call off this round?"</h2>
        <p>
          "Every answer so far is set aside. If you choose an offer again, the turns begin afresh."
        </p>
        <label>
          "Reason"
          <textarea name="reason" rows="2" required autofocus></textarea>
        </label>
        <small>"The holders and the buyer will see this."</small>
        <footer>
          <button class="danger">"Call it off"</button>
          <button type="button" on.click={@is_calling_off = false}>"Keep it going"</button>
        </footer>
      </form>
    </dialog.Dialog>
  }
}

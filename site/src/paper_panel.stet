// What the trustees do in the turn of a holder who has no email.
import calls
import icons { Icon }
import widgets/dialog
import ../../share/listing { amending_days, post_days }
import ../../src/book { ListedEntry, PaperDesk }
import ../../src/paper
import ../../src/turns { Delivery }
import ./layout { Field }

pub view PaperPanel(desk: PaperDesk, is_served: Bool) {
  <section class="card stack paper">
    <div class="row">
      <h2>"On paper"</h2>
      <a class="button end" href="/properties/{desk.ref.property_id}/notice">
        <Icon name={icons.printer}/>
        "Print the notice"
      </a>
    </div>
    if desk.entry is some(entry) {
      <EntryButtons entry={entry} reference={desk.reference}/>
    } else if is_served {
      <AnswerForm desk={desk}/>
    } else {
      <NoticeButtons desk={desk}/>
    }
  </section>
}

view NoticeButtons(desk: PaperDesk) {
  live decision = calls.deciding_on(desk.ref)

  fn enter(delivery: Delivery, done: Str) {
    detail = "It has to be the one with the reference {desk.reference}. Another trustee then has to confirm this."
    if await dialog.confirm("Was the notice {done}?", detail, accept: "Yes, enter that") {
      await Server.paper.enter_notice(@decision.seen, delivery)
    }
  }

  <p>
    "Print notice {desk.reference}, hand it over or post it, and then say which. The days count from when another trustee confirms that, with {post_days} more if it was posted. Any earlier notice is void."
  </p>
  <div class="row">
    <button on.click={await enter(:handed_over, "handed over")}>"It was handed over"</button>
    <button on.click={await enter(:posted, "posted")}>"It was posted"</button>
  </div>
}

// This doesn't show the reference, which is to be read from the slip.
view AnswerForm(desk: PaperDesk) {
  live decision = calls.deciding_on(desk.ref)

  <form on.submit={await Server.paper.enter_answer(@decision.seen, form)}>
    <p>
      "When the signed slip comes back, enter it before the deadline. Another trustee then has to confirm it."
    </p>
    <fieldset>
      <legend>"What is marked on the slip?"</legend>
      <label><input type="radio" name="choice" value="match_offer" required/>"They match"</label>
      <label><input type="radio" name="choice" value="pass" required/>"They pass"</label>
    </fieldset>
    <Field label="Reference on the slip" name="reference" required autocomplete="off"/>
    <footer><button class="primary">"Enter this answer"</button></footer>
  </form>
}

view EntryButtons(entry: ListedEntry, reference: Str) {
  live decision = calls.deciding_on(entry.ref)
  live is_answer = entry.ref.entry.step is :answer(_)
  var is_striking_out = false

  fn confirm() {
    check: Str = if @is_answer {
      "Only confirm it if you've seen the signed slip. It then can't be changed."
    } else {
      "Only confirm it if you know that it's true. Their days then begin."
    }

    if await dialog.confirm(
      "Confirm this entry?",
      "{entry.text} {check}",
      accept: "Yes, confirm it",
    ) {
      await Server.paper.confirm(@decision.seen)
    }
  }

  <p><strong>{entry.text}</strong> " The reference is {reference}."</p>
  if entry.objection is some(why) { <p class="muted">{why}</p> }
  <div class="row">
    if entry.objection is none {
      <button class="primary" on.click={await confirm()}>"Confirm"</button>
    }
    <button on.click={@is_striking_out = true}>"Strike out"</button>
  </div>
  if @is_striking_out {
    <dialog.Dialog aria-label="Strike out this entry?" on.close={@is_striking_out = false}>
      <form on.submit={await Server.paper.strike_out(@decision.seen, form)}>
        <h2>"Strike out this entry?"</h2>
        <p>
          {entry.text}
          if @is_answer {
            " If you strike that out, they'll have at least {amending_days} days from now."
          }
        </p>
        <label>"Reason" <textarea name="reason" rows="2" required autofocus></textarea></label>
        <small>"Only the trustees will see this."</small>
        <footer>
          <button class="danger">"Strike it out"</button>
          <button type="button" on.click={@is_striking_out = false}>"Keep it"</button>
        </footer>
      </form>
    </dialog.Dialog>
  }
}

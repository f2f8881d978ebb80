// The notice that's printed for a holder who has no email. It's outside the Shell, so that none of
// the app's menus goes on the paper.
import icons { Icon }
import ../../share/listing { post_days }
import ../../src/paper { PrintedNotice }
import ./layout { Layout }
import ./parts { in_words, TermsFigures }

view NoticeScreen(id: Text) at "/properties/{id}/notice" in Layout {
  live current = await Server.paper.notice(id)
  var first_reference = @current?.reference

  // A notice is void once its turn is over, and then mustn't stay on the screen.
  task live { await Server.follow_changes() }

  <title>"Notice of first refusal"</title>
  <main class="notice stack">
    <div class="row tools">
      <a href="/properties/{id}">"Back to the property"</a>
      if @current is not none {
        <button class="primary end" on.click={Window.print()}>
          <Icon name={icons.printer}/>
          "Print"
        </button>
      }
    </div>
    if @current is some(notice) {
      if notice.reference != @first_reference {
        <p class="alert warning tools" role="alert">
          "The earlier notice no longer stands. Only serve this new one, whose reference is {notice.reference}."
        </p>
      }
      <Notice notice={notice}/>
      <Slip notice={notice}/>
    } else {
      <h1>"This notice no longer stands"</h1>
      <p role="alert">"It isn't the turn of a holder on paper, so don't serve any copy of it."</p>
    }
  </main>
}

view Notice(notice: PrintedNotice) {
  <hgroup><h1>"Notice of first refusal"</h1><p>"Reference {notice.reference}"</p></hgroup>
  <address class="who">
    <strong>{notice.holder}</strong>
    <span class="written">{notice.postal_address}</span>
  </address>
  <p>
    "The church's trustees have an outside offer for this property. You were promised first refusal, so you can buy it on the same terms."
  </p>
  <div class="who">
    <h2>{notice.details.name}</h2>
    <span>{notice.details.address}</span>
    <span class="written">{notice.details.description}</span>
  </div>
  <TermsFigures terms={notice.terms}/>
  <p>
    <strong>"You have {notice.days.with_noun("day", "days")} to answer, "</strong>
    "or {notice.days + post_days} if this notice was posted. They count from when the trustees confirm that it was handed over or posted. Mark and sign the slip, and get it to a trustee in time for them to enter it, or your turn will run out. This notice is void if the terms change, or if the offer is withdrawn or called off."
  </p>

  // A trustee writes these in.
  <div class="blanks"><span>"Return the slip to"</span><span>"Date of this notice"</span></div>
}

// It's cut off, so it says again what it answers.
view Slip(notice: PrintedNotice) {
  <section class="slip stack">
    <hgroup>
      <h2>"Your answer"</h2>
      <p>
        "Reference "
        <strong>{notice.reference}</strong>
        " · {notice.holder} · {notice.details.name}"
      </p>
    </hgroup>
    <p class="choice">"I match the offer, and will buy for {in_words(notice.terms)}."</p>
    <p class="choice">"I pass, and give up my chance to buy on those terms."</p>
    <div class="blanks"><span>"Signed"</span><span>"Date"</span></div>
  </section>
}

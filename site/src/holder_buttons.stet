// What a holder presses in their turn, or ahead of it. Each answer is sent with the terms that they
// were shown.
import calls
import widgets/dialog
import ../../src/rounds { QuestionRef }
import ../../src/turns { Question }
import ./parts { in_words }

pub view HolderButtons(property_id: Text, question: Question) {
  live decision = calls.deciding_on(QuestionRef { property_id, question })

  fn match_offer() {
    detail = "You're telling the trustees that you'll buy for {in_words(question.terms)}. This can't be taken back here."
    if await dialog.confirm("Match this offer?", detail, accept: "Yes, match it") {
      await Server.rounds.answer(@decision.seen, :match_offer)
    }
  }

  fn pass() {
    detail = "You're giving up your chance to buy for {in_words(question.terms)}. You'll be asked again if those terms change."
    if await dialog.confirm(
      "Pass on this offer?",
      detail,
      accept: "Yes, pass",
      is_destructive: true,
    ) {
      await Server.rounds.answer(@decision.seen, :pass)
    }
  }

  <div class="row">
    <button class="primary" on.click={await match_offer()}>"Match {question.terms.price}"</button>
    <button on.click={await pass()}>"Pass"</button>
  </div>
}

pub view PassAheadButton(property_id: Text, question: Question) {
  live decision = calls.deciding_on(QuestionRef { property_id, question })

  fn pass_ahead() {
    detail = "You won't get a turn to buy for {in_words(question.terms)}. This can't be taken back. You'll be asked again if those terms change."
    if await dialog.confirm(
      "Pass ahead of your turn?",
      detail,
      accept: "Yes, pass",
      is_destructive: true,
    ) {
      await Server.rounds.answer(@decision.seen, :pass)
    }
  }

  <div class="row">
    <button on.click={await pass_ahead()}>"Pass ahead"</button>
    <span class="muted">"If you don't want to buy on these terms, you can say so now."</span>
  </div>
}

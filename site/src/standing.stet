// The top of a property's screen, which says where the sale stands and what comes next.
import locale
import ../../src/book { Progress, PropertyPage }
import ./holder_buttons { HolderButtons }
import ./parts { ordinal, TermsFigures }
import ./trustee_buttons { TrusteeButtons }

data Message { title: Text, detail: Text }

pub view Standing(page: PropertyPage) {
  live my_turn =
    page.progress?.stage is some(:waiting(turn)) and page.card.part == :holder(turn.place)

  message = message_for(page) else return

  <section class="card stack standing" class.is-mine={@my_turn} aria-live="polite">
    <hgroup><h2>{message.title}</h2><p>{message.detail}</p></hgroup>
    if page.progress is some(progress) {
      <TermsFigures terms={progress.question.terms}/>
      if @my_turn {
        <HolderButtons property_id={page.card.id} question={progress.question}/>
      }
      if page.card.part is :trustee and page.card.phase is not :sold {
        <TrusteeButtons page={page} progress={progress} purchaser={purchaser_name(page, progress)}/>
      }
    }
  </section>
}

fn message_for(page: PropertyPage) -> Message? {
  if page.progress is some(progress) { return during_round(page, progress) }
  (title, detail): (Text, Text) = match (page.card.phase, page.card.part) {
    (:sold, _) => ("This property has been sold", "It takes no more offers.")
    (:off_market, _) => ("Off the market", "No offer can be made or chosen for now.")
    (:under_offer, _) => (
      "The trustees have chosen someone else's offer",
      "If that sale doesn't go ahead, they can choose one of the rest.",
    )
    (_, :trustee) => ("No offer has been chosen yet", "The turns begin when you choose one.")
    (_, :holder(place)) => (
      "You're {ordinal(place + 1)} in line",
      "There's nothing to do yet. We'll email you when it's your turn to match an offer.",
    )
    (_, :outsider) => return none
  }

  Message { title, detail }
}

fn during_round(page: PropertyPage, progress: Progress) -> Message {
  if page.card.phase is :sold {
    title = "Sold to {purchaser_name(page, progress)}"
    return Message { title, detail: "The trustees have finalized the sale on these terms." }
  }

  match progress.stage {
    :waiting(turn) if page.card.part == :holder(turn.place) => Message {
      title: "It's your turn",
      detail: "You can buy on the terms that an outside buyer has offered. Match or pass by {locale.date_time(turn.deadline, :full)}.",
    }
    :waiting(turn) => Message {
      title: "Waiting for {page.holders[turn.place].name}",
      detail: "They have until {locale.date_time(turn.deadline, :full)} to match these terms or pass.",
    }
    :matched(place) => Message {
      title: if page.card.part == :holder(place) {
        "You matched the offer"
      } else {
        "{page.holders[place].name} matched the offer"
      },
      detail: "These terms are now fixed, and the trustees can finalize the sale.",
    }
    :cleared if progress.is_past_closing => Message {
      title: "The closing date has passed",
      detail: "The offer can't be finalized until its buyer sets a new date, which restarts the turns.",
    }
    :cleared => Message {
      title: "The outside offer may proceed",
      detail: "No holder has matched it, so the trustees can finalize it on these terms.",
    }
  }
}

// Who would buy if the round were finalized, as well as this person may know them.
fn purchaser_name(page: PropertyPage, progress: Progress) -> Text {
  if progress.stage is :matched(place) {
    return if page.card.part == :holder(place) { "you" } else { page.holders[place].name }
  }

  match page.card.part {
    :trustee => page.offers.first_where(it => it.is_chosen)?.buyer else "the outside buyer"
    :holder(_) => "the outside buyer"
    :outsider => "you"
  }
}

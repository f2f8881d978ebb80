// The top of a property's screen, which says where the sale stands and what comes next.
import locale
import ../../src/book { Progress, PropertyPage }
import ./holder_buttons { HolderButtons, PassAheadButton }
import ./parts { ordinal, TermsFigures }
import ./trustee_buttons { TrusteeButtons }

data Message { title: Text, detail: Text }

pub view Standing(page: PropertyPage) {
  live my_turn = page.progress?.stage is some(:waiting(place)) and page.card.part == :holder(place)

  message = message_for(page) else return

  <section class="card stack standing" class.is-mine={@my_turn} aria-live="polite">
    <hgroup><h2>{message.title}</h2><p>{message.detail}</p></hgroup>
    if page.wait_end is some(end) {
      <p class="alert warning">
        "A holder lost their place, so no offer can be chosen until {locale.date_time(end, :full)}. Giving someone that place back, or an earlier one, ends their wait."
      </p>
    }
    for i, holder in page.to_write_to key i {
      <p class="alert warning written">
        "Please write to {holder}, to say that they've lost their place. They have no email, so they haven't been told."
      </p>
    }
    if page.progress is some(progress) {
      <TermsFigures terms={progress.question.terms}/>
      if @my_turn {
        <HolderButtons property_id={page.card.id} question={progress.question}/>
      } else if page.card.part is :holder(mine)
          and progress.stage is :waiting(place)
          and place < mine {
        if progress.passed_ahead.has(mine) {
          <p class="muted">"You've passed ahead. You'll be asked again if the terms change."</p>
        } else {
          <PassAheadButton property_id={page.card.id} question={progress.question}/>
        }
      }
      if page.card.part is :trustee and page.card.phase is not :sold {
        <TrusteeButtons page={page} progress={progress} purchaser={purchaser_name(page, progress)}/>
      }
    }
  </section>
}

fn message_for(page: PropertyPage) -> Message? {
  if page.progress is some(progress) { return during_round(page, progress) }
  (title, detail): (Text, Text) = match (page.card.phase, page.card.part) {
    (:sold, _) => ("This property has been sold", "It takes no more offers.")
    (:off_market, _) => ("Off the market", "No offer can be made or chosen for now.")
    (:under_offer, _) => (
      "The trustees have chosen someone else's offer",
      "If that sale doesn't go ahead, they can choose one of the rest.",
    )
    (_, :trustee) => ("No offer has been chosen yet", "The turns begin when you choose one.")
    (_, :holder(place)) => (
      "You're {ordinal(place + 1)} in line",
      "There's nothing to do yet. We'll email you when it's your turn to match an offer.",
    )
    (_, :outsider) => return none
  }

  Message { title, detail }
}

fn during_round(page: PropertyPage, progress: Progress) -> Message {
  if page.card.phase is :sold {
    title = "Sold to {purchaser_name(page, progress)}"
    return Message { title, detail: "The trustees have finalized the sale on these terms." }
  }

  match progress.stage {
    :waiting(place) => during_turn(page, place)
    :matched(place) => Message {
      title: if page.card.part == :holder(place) {
        "You matched the offer"
      } else {
        "{page.holders[place].name} matched the offer"
      },
      detail: "These terms are now fixed, and the trustees can finalize the sale.",
    }
    :cleared if progress.is_past_closing => Message {
      title: "The closing date has passed",
      detail: "The offer can't be finalized until its buyer sets a new date, which restarts the turns.",
    }
    :cleared => Message {
      title: "The outside offer may proceed",
      detail: "No holder has matched it, so the trustees can finalize it on these terms.",
    }
  }
}

fn during_turn(page: PropertyPage, place: Size) -> Message {
  if page.card.part == :holder(place) {
    timing: Text = match page.card.deadline {
      some(deadline) => "Match or pass by {locale.date_time(deadline, :full)}."
      none => "Your days haven't begun, since we haven't been able to email you, but you can match or pass now."
    }

    detail = "You can buy on the terms that an outside buyer has offered. {timing}"
    return Message { title: "It's your turn", detail }
  }

  holder = page.holders[place]
  detail: Text = if page.card.deadline is some(deadline) {
    "They have until {locale.date_time(deadline, :full)} to match these terms or pass."
  } else if page.card.paper == :being_checked {
    "An answer is being checked, and their turn can't run out meanwhile."
  } else if page.card.paper == :unserved {
    "Their days haven't begun, since their notice has still to be served on paper."
  } else if holder.contact is some(contact) {
    "Their days haven't begun, since {contact.address} hasn't been reached. We'll keep trying, so you can wait, or call off the round."
  } else {
    "Their days haven't begun, since we haven't been able to email them yet."
  }

  Message { title: "Waiting for {holder.name}", detail }
}

// Who would buy if the round were finalized, as well as this person may know them.
fn purchaser_name(page: PropertyPage, progress: Progress) -> Text {
  if progress.stage is :matched(place) {
    return if page.card.part == :holder(place) { "you" } else { page.holders[place].name }
  }

  match page.card.part {
    :trustee => page.offers.first_where(it => it.is_chosen)?.buyer else "the outside buyer"
    :holder(_) => "the outside buyer"
    :outsider => "you"
  }
}

// The holders of a property in their order, with how each one's turn has gone.
import icons { Icon }
import locale
import ../../src/access { KnownHolder }
import ../../src/book { Progress, PropertyPage }
import ../../src/turns { Answer }
import ./clock
import ./parts { held_up }

pub view TurnList(page: PropertyPage) {
  <section class="card stack">
    <hgroup>
      <h2>"First refusal"</h2>
      <p>
        if page.holders.is_empty() {
          "Nobody was promised first refusal on this property."
        } else {
          "Each holder in turn has {page.days.with_noun("day", "days")} to match the chosen offer or pass."
        }
      </p>
    </hgroup>
    <ol class="turns">
      for place, holder in page.holders key place {
        <HolderRow page={page} place={place} holder={holder}/>
      }
      if page.progress is some(progress) { <OutsiderRow page={page} progress={progress}/> }
    </ol>
  </section>
}

view HolderRow(page: PropertyPage, place: Size, holder: KnownHolder) {
  live answer = page.progress?.answers.get(place)
  live is_current = page.progress?.stage == :waiting(place)

  <li
    aria-current={if @is_current { "step" }}
    class.is-done={@answer is not none}
    class.is-winner={@answer?.outcome == :matched}
  >
    <span class="place">{place + 1}</span>
    <HolderName holder={holder} is_me={page.card.part == :holder(place)}/>
    if @answer is some(given) {
      <Answered answer={given}/>
    } else if @is_current {
      if page.card.deadline is some(deadline) {
        <Countdown deadline={deadline} days={page.days}/>
      } else {
        <div class="outcome"><span class="badge warning">{held_up(page.card)}</span></div>
      }
    } else if page.progress is some(progress) and progress.stage is :waiting(_) {
      <div class="outcome muted">
        if progress.passed_ahead.has(place) { "Will pass" } else { "Waiting" }
      </div>
    } else if page.progress is not none {
      <div class="outcome muted">"Turn never came"</div>
    }
  </li>
}

view HolderName(holder: KnownHolder, is_me: Bool) {
  <div class="who">
    <strong>
      {holder.name}
      if is_me { " (you)" }
    </strong>
    if holder.contact is some(contact) {
      <small>"{holder.tie} · {contact.address}"</small>
      if contact.is_on_paper {
        <small>"Has no email, so their turn is on paper"</small>
      } else if not contact.has_account {
        <small class="warning">"Hasn't made an account yet"</small>
      }
    } else if not holder.tie.is_empty() {
      <small>{holder.tie}</small>
    }
  </div>
}

view Answered(answer: Answer) {
  <div class="outcome">
    match answer.outcome {
      :matched => <span class="badge success">"Matched"</span>
      :passed => <span class="badge">"Passed"</span>
      :lapsed => <span class="badge">"Ran out of time"</span>
    }
    <small>{locale.date_time(answer.at)}</small>
  </div>
}

view Countdown(deadline: Moment, days: Int) {
  live hours_left = ((deadline - clock.now) / 1h).clamp(0, days * 24)

  <div class="outcome">
    <span class="badge hue-1">{clock.time_left(deadline, clock.now)}</span>
    <progress aria-label="Time left" max={days * 24} value={@hours_left}></progress>
    <small>"Until {locale.date_time(deadline)}"</small>
  </div>
}

view OutsiderRow(page: PropertyPage, progress: Progress) {
  <li class.is-winner={progress.stage is :cleared}>
    <span class="place"><Icon name={icons.flag}/></span>
    <div class="who">
      <strong>
        "The outside buyer"
        if page.card.part is :outsider { " (you)" }
      </strong>
    </div>
    <div class="outcome">
      if progress.stage is :waiting(_) {
        <span class="muted">"May proceed if nobody matches"</span>
        if progress.latest_end is some(latest) {
          <small>"By {locale.date_time(latest)} at the latest"</small>
        }
      } else if progress.stage is not :cleared {
        <span class="muted">"Matched by a holder"</span>
      } else if progress.is_past_closing and page.card.phase is not :sold {
        <span class="badge warning">"Needs a new closing date"</span>
      } else {
        <span class="badge success">
          if page.card.phase is :sold { "Bought it" } else { "May proceed" }
        </span>
      }
    </div>
  </li>
}

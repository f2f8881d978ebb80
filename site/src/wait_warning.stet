// What a listing's form says before a change to the holders starts a wait.
import editing { Draft }
import ../../share/listing { Holder, Identity, Line, paper_identity, wait_days }
import ../../src/book { PropertyPage }

pub view WaitWarning(page: PropertyPage, line: Draft<Line>) {
  live text = warning(page, line.holders.map(it => identity_of(it)))

  if @text is some(shown) { <p class="alert warning" role="alert">{shown}</p> }
}

// The rest of a row may not be filled in yet.
fn identity_of(holder: Draft<Holder>) -> Identity {
  if holder.email.value() is some(email) { return :by_email(email) }
  paper_identity(holder.name.text(), holder.postal_address.text())
}

fn warning(page: PropertyPage, named: [Identity]) -> Text? {
  var dropped = List<Holder>(), moved = List<Holder>()
  for place, holder in (try page.line).holders {
    if page.holders[place].contact?.has_account != true { continue }
    match named.find(holder.identity()) {
      none => dropped.push(holder)
      some(later) => if later > place { moved.push(holder) }
    }
  }

  if dropped.is_empty() and moved.is_empty() { return none }
  var text = ""
  if not dropped.is_empty() { text.add("Saving takes off {listed(dropped)}. ") }
  if not moved.is_empty() { text.add("Saving moves {listed(moved)} to a later place. ") }
  wait = "offer can be chosen for {wait_days} days unless you put them back."
  on_paper = (dropped + moved).filter(holder => holder.is_on_paper())
  if on_paper.is_empty() { return "{text}They'll be told, and no {wait}" }
  "{text}No {wait} Only those with an email address will be told, so write to {listed(on_paper)}."
}

fn listed(holders: [Holder]) -> Text {
  holders
    .map(it => if it.is_on_paper() { "{it.name} at {it.address()}" } else { it.address() })
    .join(", ")
}

// The part of a listing's form that names the holders, and puts them in order.
import editing { Draft }
import icons { Icon }
import extra/sortable { Sortable }
import ../../share/listing { Holder, Line, Tie }
import ./layout { Field }

data Row { id: Int, place: Size, name: Text }

pub view LineFields(edit line: Draft<Line>) {
  live rows = List.filled_by(@line.holders.size, place => Row {
    id: @line.holders[place].id.value() else place,
    place,
    name: "holder {place + 1}",
  })

  fn move(from: Size, to: Size) { @line.holders.insert(to, @line.holders.remove(from)) }

  <div class="card stack">
    <hgroup>
      <h2>"Who was promised first refusal?"</h2>
      <p>
        "Name them in the order that they were promised, and drag a row to move it. Each signs in with the email address that you give here. For someone who has none, give a postal address instead, and they'll be served on paper."
      </p>
    </hgroup>
    if @rows.is_empty() {
      <p class="empty">"Nobody is named yet, so an outside offer could be finalized at once."</p>
    } else {
      <Sortable
        items={@rows}
        id={row => row.id}
        name={row => row.name}
        label="Holders"
        by_handle_only
        on.move={move(value.from.index, value.to.index)}
      >
        view row(row) {
          if row.place < @line.holders.size {
            <HolderFields
              holder={edit @line.holders[row.place]}
              number={row.place + 1}
              on.remove={_ = @line.holders.remove(row.place)}
            />
          }
        }
      </Sortable>
    }
    <div>
      <button type="button" on.click={@line.holders.add().id.set(Random.below(1 << 50))}>
        <Icon name={icons.user_plus}/>
        "Add a holder"
      </button>
    </div>
    <Field label="Days that each has to answer" type="number" value={edit @line.days} required/>
  </div>
}

view HolderFields(edit holder: Draft<Holder>, number: Int, on.remove) {
  <div class="holder-fields">
    <span class="place">{number}</span>
    <div>
      <input aria-label="Name of holder {number}" placeholder="Name" value={edit @holder.name}/>
    </div>
    <div class="addresses">
      <input
        aria-label="Email of holder {number}"
        placeholder="Email"
        type="email"
        value={edit @holder.email}
      />
      <input
        aria-label="Postal address of holder {number}"
        placeholder="Or a postal address"
        value={edit @holder.postal_address}
      />
    </div>
    <select aria-label="Holder {number} is a" value={edit @holder.tie}>
      for tie in Tie.all key tie { <option value={tie.name}>{tie.label}</option> }
    </select>
    <button
      type="button"
      class="ghost icon"
      aria-label="Remove holder {number}"
      on.click={on.remove()}
    >
      <Icon name={icons.x}/>
    </button>
  </div>
}

// The screens where a trustee lists a property, or edits one.
import editing { Draft }
import router
import ../../share/listing { Details, Kind, Line, Listing }
import ../../src/account
import ../../src/book
import ../../src/properties
import ./layout { Field, Shell }
import ./line_fields { LineFields }
import ./wait_warning { WaitWarning }

view NewListingScreen() at "/new" in Shell {
  live is_trustee = await Server.account.is_trustee()
  var draft = Draft<Listing>.blank()

  <title>"List a property"</title>
  if not @is_trustee {
    <main class="flow narrow"><h1>"Only a trustee can list a property."</h1></main>
    return
  }
  <main class="flow listing">
    <h1>"List a property"</h1>
    <form
      edits={edit @draft}
      key="new"
      on.submit={
        id = await Server.properties.add(form)
        router.push("/properties/{id}")
      }
    >
      <DetailsFields details={edit @draft.details}/>
      <LineFields line={edit @draft.line}/>
      <footer>
        <button class="primary">"List this property"</button>
        <button type="button" on.click={router.push("/")}>"Cancel"</button>
      </footer>
    </form>
  </main>
}

view EditListingScreen(id: Text) at "/properties/{id}/edit" in Shell {
  live saved = await Server.properties.to_edit(id)
  live page = await Server.book.page(id)
  var draft = Draft.of(@saved)

  // Another trustee may choose an offer while this is open, and locked edits would still be sent.
  task restore_locked {
    restart on @page.progress

    if @page.progress is not none {
      @draft.details.name.set(@saved.details.name)
      @draft.details.kind.set(@saved.details.kind)
      @draft.details.address.set(@saved.details.address)
      @draft.details.description.set(@saved.details.description)
      @draft.line.set(@saved.line)
    }
  }

  <title>"Edit {@saved.details.name}"</title>
  <main class="flow listing">
    <h1>"Edit {@saved.details.name}"</h1>
    <form
      edits={edit @draft}
      key={id}
      on.submit={
        await Server.properties.update(id, form)
        router.push("/properties/{id}")
      }
    >
      <DetailsFields details={edit @draft.details} is_locked={@page.progress is not none}/>
      if @page.progress is none {
        <LineFields line={edit @draft.line}/>
        <WaitWarning page={@page} line={@draft.line}/>
      } else {
        <p class="alert">"The holders and their days can't change while an offer is chosen."</p>
      }
      <footer>
        <button class="primary">"Save"</button>
        <button type="button" on.click={router.push("/properties/{id}")}>"Cancel"</button>
      </footer>
    </form>
  </main>
}

view DetailsFields(edit details: Draft<Details>, is_locked: Bool = false) {
  <div class="card stack">
    <hgroup>
      <h2>"The property"</h2>
      <p>"Anyone who signs in can read this part."</p>
    </hgroup>
    if is_locked {
      <p class="alert">
        "The name, kind, address and description can't change while an offer is chosen. The asking price can."
      </p>
    }
    <div class="field-grid">
      <Field
        label="Name"
        value={edit @details.name}
        disabled={is_locked}
        required
        autocomplete="off"
      />
      <label>
        "Kind"
        <select value={edit @details.kind} disabled={is_locked}>
          for kind in Kind.all key kind { <option value={kind.name}>{kind.label}</option> }
        </select>
      </label>
      <Field
        label="Address"
        value={edit @details.address}
        disabled={is_locked}
        required
        autocomplete="off"
      />
      <Field
        label="Asking price (optional)"
        value={edit @details.asking_price}
        inputmode="numeric"
      />
    </div>
    <label>
      "Description"
      <textarea rows="3" value={edit @details.description} disabled={is_locked}></textarea>
    </label>
  </div>
}

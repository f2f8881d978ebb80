// The trustees' list of accounts. For anyone else the query is refused, and they get the error
// page.
import fields
import extra/data_table
import ../../src/account
import ../../src/people { Person }
import ../../src/roles { Role }
import ./layout { Field, Shell }

data Row { id: Text, name: Text, email: Text, role: Text }

Row is fields.Fields

view PeopleScreen() at "/people" in Shell {
  live everyone = await Server.people.list()
  live is_admin = await Server.account.is_admin()

  <title>"People"</title>
  <main class="flow">
    <hgroup>
      <h1>"People"</h1>
      <p>"Holders and buyers make their own accounts, and are members here."</p>
    </hgroup>
    <PeopleTable everyone={@everyone} is_admin={@is_admin}/>
    <InviteForm is_admin={@is_admin}/>
  </main>
}

view PeopleTable(everyone: List<Person>, is_admin: Bool) {
  live rows =
    everyone.map(it => Row { id: it.id, name: it.name, email: it.email, role: it.role.name })
  live columns = [
    data_table.column("name", "Name"),
    data_table.column("email", "Email"),
    data_table.column("role", "Role"),
    data_table.column("changes", "Changes", width: 380, cell_class: "wrap", has_data: false),
  ]
  live table = data_table.table(@rows, row => copy row.id, @columns, default_sort: "name")

  <data_table.Search table={@table}/>
  <data_table.Table table={@table} label="People">
    view cell(row, field) {
      person = everyone.first_where(it => it.id == row.id) else return
      match field {
        "role" => <RoleBadges person={person}/>
        "changes" => if person.may_change { <Changes person={person} is_admin={is_admin}/> }
        else => "{@table.cell_text(row, field)}"
      }
    }
  </data_table.Table>
  <data_table.Footer table={@table}/>
}

view RoleBadges(person: Person) {
  <span class="badge" class.hue-1={person.role is not :member}>{person.role.name}</span>
  if person.is_invited { " " <span class="badge warning">"invited"</span> }
  if person.is_disabled { " " <span class="badge danger">"disabled"</span> }
}

view Changes(person: Person, is_admin: Bool) {
  <div class="row">
    for role in Role.all.filter(it => is_admin and it != person.role) key role {
      <button
        class="small"
        aria-label="Make {person.email} {role.name}"
        on.click={await Server.people.set_role(person.id, role)}
      >
        "Make {role.name}"
      </button>
    }
    verb = if person.is_disabled { "Enable" } else { "Disable" }
    <button
      class="small ghost"
      aria-label="{verb} {person.email}"
      on.click={await Server.people.set_disabled(person.id, not person.is_disabled)}
    >
      {verb}
    </button>
    if person.is_invited {
      <button
        class="small ghost"
        aria-label="Delete {person.email}"
        on.click={await Server.people.withdraw(person.id)}
      >
        "Delete"
      </button>
    }
  </div>
}

view InviteForm(is_admin: Bool) {
  <form
    class="card"
    on.submit={
      await Server.people.invite(form)
      form.reset()
    }
  >
    <h2>"Invite someone"</h2>
    <div class="field-pair">
      <Field label="Their name" name="name" required autocomplete="off"/>
      <Field label="Their email" name="email" type="email" required autocomplete="off"/>
      <label>
        "Their role"
        <select name="role">
          for role in Role.all.filter(it => is_admin or it is :member) key role {
            <option value={role}>{role.name}</option>
          }
        </select>
      </label>
    </div>
    if is_admin {
      <p class="muted">"An admin can demote or disable any other admin, including you."</p>
    }
    <button class="primary">"Invite"</button>
  </form>
}

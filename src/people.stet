// What trustees and admins do to other people's accounts. Each can change those of a lower rank,
// and admins can also demote or disable each other. Nobody can change their own, so an admin is
// always left.
//
// Nothing here sets a password or an address, since whoever can do that can sign in as anyone, and
// read what's private to them. People choose their own passwords, by a link that's mailed to them.
import calls
import email { Email }
import error
import server/backend { After, Staff, Tx }
import server/members
import server/password_reset
import ../share/listing { Name }
import ./access
import ./account
import ./account_mail
import ./roles
import ./roles { Role }
import ./state { database, State }

// If the role went to whoever joined first, a stranger could take over a new server. If no admin
// can sign in or act, a new ADMIN_EMAIL adds another, who can then disable the old ones.
pub fn add_first_admin() {
  members.add_admin_from_env_with(
    "ADMIN_EMAIL",
    "ADMIN_PASSWORD",
    database,
    Role.admin.rank(),
    (draft, admin) => {
      email = Email.read(admin.name) else fail error.other("ADMIN_EMAIL isn't an email address")
      draft.state.people.insert(admin.id, state.Person { name: "Admin", email })
    },
  )
}

pub data Person {
  key id: Text,
  name: Text,
  email: Text,
  role: Role,
  is_invited: Bool,
  is_disabled: Bool,
  may_change: Bool,
}

export query list(staff: Staff) -> List<Person> {
  database.members().list().items.map(member => Person {
    id: member.id,
    name: account.name_of(database.state(), member.id),
    email: member.name,
    role: roles.with_rank(member.role),
    is_invited: member.invited,
    is_disabled: member.disabled,
    may_change: member.role < staff.role
      or (member.role == staff.role and staff.role >= Role.admin.rank() and member.id != staff.id),
  })
}

// Adds a member, and mails them a link. Until they've used it, inviting them again sends a new one.
// Checking the mail settings needs a port, which a transaction can't use. So this returns `After`,
// and Invitation's `save` is the transaction.
export mutation invite(_: Staff, name: Name, email: Email, role: Role) -> After<Invitation, ()> {
  account_mail.check_can_send()
  After(Invitation { name, email, role })
}

data Invitation { name: Name, email: Email, role: Role }

Invitation is backend.Change {
  fn save(self, staff: Staff, edit db: State, edit tx: Tx) {
    claim if succeeds {
      not is_promised(old db, @email) and not access.has_any_stake(old db, staff.id)
    }

    if @role is not :member { roles.check_at_least(staff.role, :admin) }
    access.check_has_no_stake(db, staff)
    check_is_no_holder(
      db,
      @email,
      "They make their own account, from the email that they were sent.",
    )
    member = password_reset.invite(edit tx, "{@email}", members.as_staff(staff), database)
    members.set_role(edit tx, member.id, @role.rank(), members.as_staff(staff), database)
    db.people.put(member.id, state.Person { name: @name, email: @email })
  }
}

// Removes someone who hasn't accepted, which ends their link and frees their address.
export mutation withdraw(staff: Staff, edit db: State, edit tx: Tx, id: Text) {
  members.withdraw_invitation(edit tx, id, members.as_staff(staff), database)
  db.people.remove(id)
}

export mutation set_role(staff: Staff, edit db: State, edit tx: Tx, id: Text, role: Role) {
  // Whoever has a stake could otherwise see and decide that sale through another account, or
  // stall it by demoting its trustees.
  claim before members.set_role(_, _, _, _, _) { not access.has_any_stake(old db, staff.id) }

  roles.check_at_least(staff.role, :admin)
  access.check_has_no_stake(db, staff, instead: :admin)
  members.set_role(edit tx, id, role.rank(), members.as_staff(staff), database)
}

// For someone who has left. They're signed out and can't sign in, and their rows stay.
export mutation set_disabled(
  staff: Staff,
  edit db: State,
  edit tx: Tx,
  id: Text,
  is_disabled: Bool,
) {
  claim if succeeds { not access.has_any_stake(db, staff.id) }
  claim if succeeds and is_disabled and db.people.row(id) is some(person) {
    not is_promised(db, person.email)
  }

  access.check_has_no_stake(db, staff)
  if is_disabled {
    members.disable(edit tx, id, members.as_staff(staff), database)
    if db.people.get(id) is some(person) {
      check_is_no_holder(db, person.email, "They have to be able to sign in for their turn.")
    }
  } else {
    members.enable(edit tx, id, members.as_staff(staff), database)
  }
}

// Disabling a holder would lock them out of their turn, and so would an invitation that expired.
fn check_is_no_holder(db: State, email: Email, advice: Str) {
  claim fails == is_promised(db, email)

  listed = db.properties.all().values()
  held = listed.first_where(it => it.status is not :sold(_) and it.line.place_of(email) is not none)
  if held is some(property) {
    fail calls.invalid("{email} holds first refusal on {property.details.name}. {advice}")
  }
}

// Whether this address holds first refusal on any property that hasn't been sold.
spec fn is_promised(db: State, email: Email) -> Bool {
  any id: Text {
    db.properties.row(id) is some(property)
      and property.status is not :sold(_)
      and any holder in property.line.holders { holder.email == email }
  }
}

// Who may see and do what. Queries and mutations get their rows from these functions, and don't
// test the user themselves.
import server/backend { User }
import ./roles { Role }
import ./state { Property, State }

// The one part that someone has in a property.
pub type Part = trustee | holder | outsider

// A trustee with a stake in a property isn't a trustee of that one.
pub fn part_in(db: State, user: User, property: Property) -> Part {
  if db.people.get(user.id) is some(person) and property.line.place_of(person.email) is not none {
    return :holder
  }

  if user.role >= Role.trustee.rank() { :trustee } else { :outsider }
}

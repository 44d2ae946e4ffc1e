import avatar { Avatar }
import ../family
import ../rules/household { Household }

const tone_count = 8

// Each person has a color, which is the same on their initials and on their blanket.
pub fn tone_of(home: Household, name: Str) -> Int {
  (home.people.find_where(person => person.name == name) else 0) % tone_count
}

pub view Initials(name: Str) {
  <Avatar name={name} class="initials tone-{tone_of(family.home, name)}" aria-hidden="true"/>
}

import avatar { Avatar }
import ../family

const tone_count = 8

// Each person has a color, which is the same on their initials and on their blanket.
pub fn tone_of(name: Str) -> Int {
  (family.home.people.find_where(person => person.name == name) else 0) % tone_count
}

pub view Initials(name: Str) {
  <Avatar name={name} class="initials tone-{tone_of(name)}" aria-hidden="true"/>
}

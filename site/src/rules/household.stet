// The people in one home, and the ways in which the interview can change them.
import json { Json }
import time { Date }
import ./people { Care, Gender, Person, Schedule }

pub type Household { pub readonly people: List<Person> }
  // No two people have the same name.
  // allow(slow-guard): a household is small.
  claim every i, a in @people {
    every j, b in @people { i == j or a.name != b.name }
  }
  // A partner is someone else who lives here, and who says the same in return.
  // allow(slow-guard): a household is small.
  claim every a in @people {
    if a.partner is some(name) {
      name != a.name and any b in @people { b.name == name and b.partner == a.name }
    }
  }

pub Household is Json

pub fn Household.new() -> Household { Household { people: [] } }

pub fn Household.find(self, name: Str) -> read Person? {
  @people.first_where(person => person.name == name)
}

pub fn Household.has(self, name: Str) -> Bool { @people.any(person => person.name == name) }

// Does nothing if the name is taken.
pub fn Household.add(edit self, name: Str, born: Date, gender: Gender?) {
  if not @has(name) { @people.push(Person { name, born, gender }) }
}

// Corrects someone's details, and keeps their answers. Does nothing if the new name is taken.
pub fn Household.correct(edit self, was: Str, name: Str, born: Date, gender: Gender?) {
  if name != was and @has(name) { return }
  @people = @people.map(person => {
    if person.name == was { return Person { ..person, name, born, gender } }
    if person.partner == was { Person { ..person, partner: name } } else { person }
  })
}

pub fn Household.remove(edit self, name: Str) {
  @make_single(name)
  if @people.find_where(person => person.name == name) is some(at) { _ = @people.remove(at) }
}

pub fn Household.make_single(edit self, name: Str) {
  @people = @people.map(person => {
    if person.name == name or person.partner == name {
      Person { ..person, partner: none }
    } else {
      person
    }
  })
}

// Anyone who was the partner of either becomes single.
pub fn Household.make_couple(edit self, first: Str, second: Str) {
  if first == second or not @has(first) or not @has(second) { return }
  @people = @people.map(person => {
    if person.name == first { return Person { ..person, partner: second } }
    if person.name == second { return Person { ..person, partner: first } }
    is_left = person.partner == first or person.partner == second
    if is_left { Person { ..person, partner: none } } else { person }
  })
}

pub fn Household.set_custody(edit self, name: Str, custody: Schedule?) {
  @people = @people.map(it => if it.name == name { Person { ..it, custody } } else { it })
}

pub fn Household.set_care(edit self, name: Str, care: Care) {
  @people = @people.map(it => if it.name == name { Person { ..it, care } } else { it })
}

pub fn Household.set_must_sleep_alone(edit self, name: Str, must_sleep_alone: Bool) {
  @people = @people.map(it => if it.name == name { Person { ..it, must_sleep_alone } } else { it })
}

// The people in one home, and the ways in which the interview can change them.
import json { Json }
import time { Date }
import ./people { Care, Gender, Person, Plans, Schedule, nights_in_schedule }

pub type Household { pub readonly people: List<Person> }
  // No two people have the same name.
  // allow(slow-guard): a household is small.
  claim every i, a in @people {
    every j, b in @people { i == j or a.name != b.name }
  }
  // A partner is someone else who is listed, and who says the same in return.
  // allow(slow-guard): a household is small.
  claim every a in @people {
    if a.partner is some(name) {
      name != a.name and any b in @people { b.name == name and b.partner == a.name }
    }
  }

pub Household is Json

pub fn Household.new() -> Household { Household { people: [] } }

pub fn Household.find(self, name: Str) -> read Person? {
  @people.first_where(person => person.name == name)
}

pub fn Household.has(self, name: Str) -> Bool { @people.any(person => person.name == name) }

// The same people are listed, and nothing is different about any but the one who is named.
spec fn changes_only(name: Str, before: [Person], after: [Person]) -> Bool {
  after.size == before.size
    and every i, person in before { person.name == name or after[i] == person }
}

// The same people are listed, and nothing is different but who their partners are.
spec fn changes_only_partners(before: [Person], after: [Person]) -> Bool {
  after.size == before.size
    and every i, person in before { after[i] == Person { ..person, partner: after[i].partner } }
}

// Does nothing if the name is taken.
pub fn Household.add(edit self, name: Str, born: Date, gender: Gender?) {
  claim if old @has(name) {
    identical(self, old self)
  } else {
    @people == old @people + [Person { name, born, gender }]
  }

  if not @has(name) { @people.push(Person { name, born, gender }) }
}

// Corrects someone's details, and keeps their answers. Does nothing if the new name is taken.
pub fn Household.correct(edit self, was: Str, name: Str, born: Date, gender: Gender?) {
  spec is_taken = name != was and old @has(name)
  claim @people.size == old @people.size
  claim every i, person in old @people {
    if is_taken {
      @people[i] == person
    } else if person.name == was {
      @people[i] == Person { ..person, name, born, gender }
    } else if person.partner == was {
      @people[i] == Person { ..person, partner: name }
    } else {
      @people[i] == person
    }
  }

  if name != was and @has(name) { return }
  @people = @people.map(person => {
    if person.name == was { return Person { ..person, name, born, gender } }
    if person.partner == was { Person { ..person, partner: name } } else { person }
  })
}

pub fn Household.remove(edit self, name: Str) {
  claim not @has(name) and @people.size == old @people.size - Int(old @has(name))
  claim every person in old @people {
    if person.partner == name {
      @people.has(Person { ..person, partner: none })
    } else {
      person.name == name or @people.has(person)
    }
  }

  @make_single(name)
  if @people.find_where(person => person.name == name) is some(at) { _ = @people.remove(at) }
}

pub fn Household.make_single(edit self, name: Str) {
  claim changes_only_partners(old @people, @people)
  claim every i, person in old @people {
    if person.name == name or person.partner == name {
      @people[i].partner is none
    } else {
      @people[i].partner == person.partner
    }
  }

  @people = @people.map(person => {
    if person.name == name or person.partner == name {
      Person { ..person, partner: none }
    } else {
      person
    }
  })
}

// Anyone who was the first one's partner becomes single. Does nothing if the second has a partner.
pub fn Household.make_couple(edit self, first: Str, second: Str) {
  spec can_pair = first != second
    and old @has(first)
    and any person in old @people { person.name == second and person.partner is none }
  claim changes_only_partners(old @people, @people)
  claim if can_pair {
    any person in @people { person.name == first and person.partner == second }
  } else {
    identical(self, old self)
  }

  claim every i, person in old @people {
    if can_pair and person.name != first and person.name != second {
      if person.partner == first {
        @people[i].partner is none
      } else {
        @people[i].partner == person.partner
      }
    }
  }

  // An answer about one person never parts a couple that they aren't in.
  claim every i, person in old @people {
    if person.partner is some(partner) and person.name != first and partner != first {
      @people[i].partner == partner
    }
  }

  is_free = @people.any(person => person.name == second and person.partner is none)
  if first == second or not @has(first) or not is_free { return }
  @people = @people.map(person => {
    if person.name == first { return Person { ..person, partner: second } }
    if person.name == second { return Person { ..person, partner: first } }
    if person.partner == first { Person { ..person, partner: none } } else { person }
  })
}

pub fn Household.set_custody(edit self, name: Str, custody: Schedule?) {
  claim changes_only(name, old @people, @people)
  claim every i, person in old @people {
    if person.name == name { @people[i] == Person { ..person, custody } }
  }

  @people = @people.map(it => if it.name == name { Person { ..it, custody } } else { it })
}

// Does nothing for someone who has no other home.
pub fn Household.set_night(edit self, name: Str, night: Int, is_here: Bool) {
  require 0 <= night < nights_in_schedule
  claim changes_only(name, old @people, @people)
  claim every i, person in old @people {
    if person.name == name and person.custody is some(before) {
      @people[i].custody is some(after)
        and @people[i] == Person { ..person, custody: after }
        and every n in 0..nights_in_schedule {
          after[n] == (if n == night { is_here } else { before[n] })
        }
    } else {
      @people[i] == person
    }
  }

  var schedule = @find(name)?.custody else return
  schedule[night] = is_here
  @set_custody(name, schedule)
}

pub fn Household.set_care(edit self, name: Str, care: Care) {
  claim changes_only(name, old @people, @people)
  claim every i, person in old @people {
    if person.name == name { @people[i] == Person { ..person, care } }
  }

  @people = @people.map(it => if it.name == name { Person { ..it, care } } else { it })
}

pub fn Household.set_must_sleep_alone(edit self, name: Str, must_sleep_alone: Bool) {
  claim changes_only(name, old @people, @people)
  claim every i, person in old @people {
    if person.name == name { @people[i] == Person { ..person, must_sleep_alone } }
  }

  @people = @people.map(it => if it.name == name { Person { ..it, must_sleep_alone } } else { it })
}

pub fn Household.set_plans(edit self, name: Str, plans: Plans) {
  claim changes_only(name, old @people, @people)
  claim every i, person in old @people {
    if person.name == name { @people[i] == Person { ..person, plans } }
  }

  @people = @people.map(it => if it.name == name { Person { ..it, plans } } else { it })
}

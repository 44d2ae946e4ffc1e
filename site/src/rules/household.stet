// The people in one home, and the ways in which the interview can change them.
import json { Json }
import time { Date }
import ./people { Care, Gender, Person, Plans, Schedule, nights_in_schedule }

// The names of two people. In the pair that a family chooses, their order means nothing.
pub data Pair { first: Text, second: Text }

pub Pair is Json

pub fn Pair.new(first: Str, second: Str) -> Pair { Pair { first, second } }

pub fn Pair.has(self, name: Str) -> Bool { @first == name or @second == name }

pub fn Pair.has_both(self, other: Pair) -> Bool { @has(other.first) and @has(other.second) }

pub fn Pair.has_just_one(self, other: Pair) -> Bool { @has(other.first) != @has(other.second) }

fn Pair.renaming(self, was: Str, name: Str) -> Pair {
  Pair {
    first: if @first == was { name } else { @first },
    second: if @second == was { name } else { @second },
  }
}

pub type Household { pub readonly people: List<Person>, pub readonly chosen_pair: Pair? = none }
  // No two people have the same name.
  // allow(slow-guard): a household is small.
  claim every i, a in @people {
    every j, b in @people { i == j or a.name != b.name }
  }
  // A partner is someone else who is listed, and who says the same in return.
  // allow(slow-guard): a household is small.
  claim every a in @people {
    if a.partner is some(name) {
      name != a.name and any b in @people { b.name == name and b.partner == a.name }
    }
  }
  // A chosen pair is two different people, who are both listed.
  // allow(slow-guard): a household is small.
  claim if @chosen_pair is some(pair) {
    pair.first != pair.second
      and (any person in @people { person.name == pair.first })
      and any person in @people { person.name == pair.second }
  }

pub Household is Json

pub fn Household.new() -> Household { Household { people: [] } }

pub fn Household.find(self, name: Str) -> read Person? {
  @people.first_where(person => person.name == name)
}

pub fn Household.has(self, name: Str) -> Bool { @people.any(person => person.name == name) }

// Returns the two who were chosen, with the older first, as their room would list them.
pub fn Household.chosen_children(self) -> (Person, Person)? {
  claim (result is none) == (@chosen_pair is none)
  claim if result is some((a, b)) and @chosen_pair is some(pair) {
    @people.has(a) and @people.has(b) and a.name != b.name and pair.has(a.name) and pair.has(b.name)
  }

  pair = try @chosen_pair
  a = @find(pair.first) else panic("a chosen child is listed")
  b = @find(pair.second) else panic("a chosen child is listed")
  if (a.born, a.name[..]) < (b.born, b.name[..]) { (a, b) } else { (b, a) }
}

// The new pair is the old one, under any new name.
pub spec fn follows_name(was: Str, name: Str, before: Pair?, after: Pair?) -> Bool {
  old_pair = before else return after is none
  after is some(pair)
    and pair.first == (if old_pair.first == was { name } else { old_pair.first })
    and pair.second == (if old_pair.second == was { name } else { old_pair.second })
}

// The same people are listed, and nothing is different about any but the one who is named.
spec fn changes_only(name: Str, before: [Person], after: [Person]) -> Bool {
  after.size == before.size
    and every i, person in before { person.name == name or after[i] == person }
}

// The same people are listed, and nothing is different but who their partners are.
spec fn changes_only_partners(before: [Person], after: [Person]) -> Bool {
  after.size == before.size
    and every i, person in before { after[i] == Person { ..person, partner: after[i].partner } }
}

// Does nothing if the name is taken.
pub fn Household.add(edit self, name: Str, born: Date, gender: Gender?) {
  claim if old @has(name) {
    identical(self, old self)
  } else {
    @people == old @people + [Person { name, born, gender }] and @chosen_pair == old @chosen_pair
  }

  if not @has(name) { @people.push(Person { name, born, gender }) }
}

// Corrects someone's details, and keeps their answers. Does nothing if the new name is taken.
pub fn Household.correct(edit self, was: Str, name: Str, born: Date, gender: Gender?) {
  spec is_taken = name != was and old @has(name)
  claim @people.size == old @people.size
  claim follows_name(was, if is_taken { was } else { name }, old @chosen_pair, @chosen_pair)
  claim every i, person in old @people {
    if is_taken {
      @people[i] == person
    } else if person.name == was {
      @people[i] == Person { ..person, name, born, gender }
    } else if person.partner == was {
      @people[i] == Person { ..person, partner: name }
    } else {
      @people[i] == person
    }
  }

  if name != was and @has(name) { return }
  @chosen_pair = @chosen_pair.map(pair => pair.renaming(was, name))
  @people = @people.map(person => {
    if person.name == was { return Person { ..person, name, born, gender } }
    if person.partner == was { Person { ..person, partner: name } } else { person }
  })
}

pub fn Household.remove(edit self, name: Str) {
  claim not @has(name) and @people.size == old @people.size - Int(old @has(name))
  claim every person in old @people {
    if person.partner == name {
      @people.has(Person { ..person, partner: none })
    } else {
      person.name == name or @people.has(person)
    }
  }

  spec was_chosen = old @chosen_pair is some(pair) and pair.has(name)
  claim @chosen_pair == (if was_chosen { none } else { old @chosen_pair })

  @make_single(name)
  if @chosen_pair is some(pair) and pair.has(name) { @chosen_pair = none }
  if @people.find_where(person => person.name == name) is some(at) { _ = @people.remove(at) }
}

pub fn Household.make_single(edit self, name: Str) {
  claim changes_only_partners(old @people, @people) and @chosen_pair == old @chosen_pair
  claim every i, person in old @people {
    if person.name == name or person.partner == name {
      @people[i].partner is none
    } else {
      @people[i].partner == person.partner
    }
  }

  @people = @people.map(person => {
    if person.name == name or person.partner == name {
      Person { ..person, partner: none }
    } else {
      person
    }
  })
}

// Anyone who was the first one's partner becomes single. Does nothing if the second has a partner.
pub fn Household.make_couple(edit self, first: Str, second: Str) {
  spec can_pair = first != second
    and old @has(first)
    and any person in old @people { person.name == second and person.partner is none }
  claim changes_only_partners(old @people, @people) and @chosen_pair == old @chosen_pair
  claim if can_pair {
    any person in @people { person.name == first and person.partner == second }
  } else {
    identical(self, old self)
  }

  claim every i, person in old @people {
    if can_pair and person.name != first and person.name != second {
      if person.partner == first {
        @people[i].partner is none
      } else {
        @people[i].partner == person.partner
      }
    }
  }

  // An answer about one person never parts a couple that they aren't in.
  claim every i, person in old @people {
    if person.partner is some(partner) and person.name != first and partner != first {
      @people[i].partner == partner
    }
  }

  is_free = @people.any(person => person.name == second and person.partner is none)
  if first == second or not @has(first) or not is_free { return }
  @people = @people.map(person => {
    if person.name == first { return Person { ..person, partner: second } }
    if person.name == second { return Person { ..person, partner: first } }
    if person.partner == first { Person { ..person, partner: none } } else { person }
  })
}

pub fn Household.set_custody(edit self, name: Str, custody: Schedule?) {
  claim changes_only(name, old @people, @people) and @chosen_pair == old @chosen_pair
  claim every i, person in old @people {
    if person.name == name { @people[i] == Person { ..person, custody } }
  }

  @people = @people.map(it => if it.name == name { Person { ..it, custody } } else { it })
}

// Does nothing for someone who has no other home.
pub fn Household.set_night(edit self, name: Str, night: Int, is_here: Bool) {
  require 0 <= night < nights_in_schedule
  claim changes_only(name, old @people, @people) and @chosen_pair == old @chosen_pair
  claim every i, person in old @people {
    if person.name == name and person.custody is some(before) {
      @people[i].custody is some(after)
        and @people[i] == Person { ..person, custody: after }
        and every n in 0..nights_in_schedule {
          after[n] == (if n == night { is_here } else { before[n] })
        }
    } else {
      @people[i] == person
    }
  }

  var schedule = @find(name)?.custody else return
  schedule[night] = is_here
  @set_custody(name, schedule)
}

pub fn Household.set_care(edit self, name: Str, care: Care) {
  claim changes_only(name, old @people, @people) and @chosen_pair == old @chosen_pair
  claim every i, person in old @people {
    if person.name == name { @people[i] == Person { ..person, care } }
  }

  @people = @people.map(it => if it.name == name { Person { ..it, care } } else { it })
}

pub fn Household.set_must_sleep_alone(edit self, name: Str, must_sleep_alone: Bool) {
  claim changes_only(name, old @people, @people) and @chosen_pair == old @chosen_pair
  claim every i, person in old @people {
    if person.name == name { @people[i] == Person { ..person, must_sleep_alone } }
  }

  @people = @people.map(it => if it.name == name { Person { ..it, must_sleep_alone } } else { it })
}

pub fn Household.set_plans(edit self, name: Str, plans: Plans) {
  claim changes_only(name, old @people, @people) and @chosen_pair == old @chosen_pair
  claim every i, person in old @people {
    if person.name == name { @people[i] == Person { ..person, plans } }
  }

  @people = @people.map(it => if it.name == name { Person { ..it, plans } } else { it })
}

// Replaces any earlier pair. Does nothing unless these are two different people who are listed.
pub fn Household.choose_pair(edit self, first: Str, second: Str) {
  spec can_pair = first != second and old @has(first) and old @has(second)
  claim @people == old @people
  claim @chosen_pair == (if can_pair { Pair { first, second } } else { old @chosen_pair })

  if first != second and @has(first) and @has(second) { @chosen_pair = Pair { first, second } }
}

pub fn Household.take_back_pair(edit self) {
  claim @people == old @people and @chosen_pair is none

  @chosen_pair = none
}

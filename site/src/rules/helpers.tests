// Short ways for a test to write a date, a person or a household.
import time { Date }
import ./household { Household, Pair }
import ./people { Gender, Person, Plans, Schedule }

pub fn date(text: Str) -> Date { Date.parse(text) else panic("not a date") }

// The simulated clock starts on this day too.
pub const today = Date { year: 2027, month: 3, day: 1 }

fn born_aged(age: Int) -> Date { Date.of(2026 - age, 7, 1) else panic("not an age") }

pub fn adult(name: Str, partner: Text? = none) -> Person {
  Person { name, born: born_aged(35), partner }
}

pub fn girl(name: Str, age: Int) -> Person { Person { name, born: born_aged(age), gender: :girl } }
pub fn boy(name: Str, age: Int) -> Person { Person { name, born: born_aged(age), gender: :boy } }

pub fn child(name: Str, born: Str, gender: Gender) -> Person {
  Person { name, born: date(born), gender }
}

pub fn baby(name: Str, due: Str, gender: Gender? = none) -> Person {
  Person { name, born: date(due), gender, plans: Plans { is_due: true } }
}

pub fn moving(person: Person, from: Str? = none, until: Str? = none) -> Person {
  Person {
    ..person,
    plans: Plans { ..person.plans, moves_in: from.map(date), moves_out: until.map(date) },
  }
}

pub fn nights(count: Int) -> Schedule {
  var schedule = [false; 14]
  for night in 0..count { schedule[night] = true }
  schedule
}

pub fn home_of(people: [Person], chosen: Pair? = none) -> Household {
  var home = Household()
  for person in people {
    home.add(person.name, person.born, person.gender)
    home.set_custody(person.name, person.custody)
    home.set_plans(person.name, person.plans)
    home.set_care(person.name, person.care)
    home.set_must_sleep_alone(person.name, person.must_sleep_alone)
    if person.partner is some(partner) { home.make_couple(person.name, partner) }
  }

  if chosen is some(pair) { home.choose_pair(pair.first, pair.second) }
  home
}

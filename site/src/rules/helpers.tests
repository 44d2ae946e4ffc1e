import random
import time { Date }
import ./household { Household }
import ./people { Care, Gender, Person, Schedule }

pub fn date(text: Str) -> Date { Date.parse(text) else panic("not a date") }

// The simulated clock starts on this day too.
pub const today = Date { year: 2027, month: 3, day: 1 }

fn born_aged(age: Int) -> Date { Date.of(2026 - age, 7, 1) else panic("not an age") }

pub fn adult(name: Str, partner: Text? = none) -> Person {
  Person { name, born: born_aged(35), partner }
}

pub fn girl(name: Str, age: Int) -> Person { Person { name, born: born_aged(age), gender: :girl } }
pub fn boy(name: Str, age: Int) -> Person { Person { name, born: born_aged(age), gender: :boy } }

pub fn nights(count: Int) -> Schedule {
  var schedule = [false; 14]
  for night in 0..count { schedule[night] = true }
  schedule
}

pub fn home_of(people: [Person]) -> Household {
  var home = Household()
  for person in people {
    home.add(person.name, person.born, person.gender)
    home.set_custody(person.name, person.custody)
    home.set_care(person.name, person.care)
    home.set_must_sleep_alone(person.name, person.must_sleep_alone)
    if person.partner is some(partner) { home.make_couple(person.name, partner) }
  }

  home
}

// A likely family, with up to three adults and seven children. Generated Persons would be born
// centuries apart, and would hardly ever share.
pub fn random_family(seed: u64) -> List<Person> {
  var rng = random.new(seed)
  var people: List<Person> = [adult("Ana", partner: "Bo"), adult("Bo", partner: "Ana"), adult("Cy")]
  if rng.below(2) == 0 { people = [adult("Ana")] }
  for number in 0..rng.below(8) {
    people.push(Person {
      name: "Child {number}",
      born: today.plus_days(-rng.below(18 * 365)) else today,
      gender: Gender.all[if rng.below(10) == 0 { 2 } else { rng.below(2) }],
      custody: if rng.below(5) == 0 { nights(rng.below(15)) } else { none },
    })
  }

  for edit person in people {
    person.must_sleep_alone = rng.below(10) == 0
    if rng.below(8) == 0 { person.care = Care.all[rng.below(3)] }
  }

  rng.shuffle(edit people)
  people
}

// A random family in which many children share a birthday, were born on a leap day, or begin a new
// stage within a day of today. Some with two homes have just turned 18.
pub fn awkward_family(seed: u64) -> List<Person> {
  var people = random_family(seed), rng = random.new(seed +% 1), previous = today
  for edit person in people {
    if person.gender is none { continue }
    years = [0, 5, 10, 13, 18][rng.below(5)]
    person.born = match rng.below(6) {
      0 => previous
      1 => Date { ..previous, year: 2012 + 4 * rng.below(4) }
      2 => date("{2012 + 4 * rng.below(4)}-02-29")
      3 => min(today, date("{2027 - years}-03-01").plus_days(rng.below(3) - 1) else today)
      else => person.born
    }

    previous = person.born
  }

  people
}

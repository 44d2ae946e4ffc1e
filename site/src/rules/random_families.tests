// Families that are made from a seed, for the tests that compare the rules with model.tests.
import random
import time { Date }
import ./helpers { adult, baby, date, nights, today }
import ./household { Pair }
import ./model
import ./people { Care, Gender, Person }

// A likely family, with up to three adults and seven children. Generated Persons would be born
// centuries apart, and would hardly ever share.
pub fn random_family(seed: u64) -> List<Person> {
  var rng = random.new(seed)
  var people: List<Person> = [adult("Ana", partner: "Bo"), adult("Bo", partner: "Ana"), adult("Cy")]
  if rng.below(2) == 0 { people = [adult("Ana")] }
  for number in 0..rng.below(8) {
    people.push(Person {
      name: "Child {number}",
      born: today.plus_days(-rng.below(18 * 365)) else today,
      gender: Gender.all[if rng.below(10) == 0 { 2 } else { rng.below(2) }],
      custody: if rng.below(5) == 0 { nights(rng.below(15)) } else { none },
    })
  }

  for edit person in people {
    person.must_sleep_alone = rng.below(10) == 0
    if rng.below(8) == 0 { person.care = Care.all[rng.below(3)] }
  }

  rng.shuffle(edit people)
  people
}

// A random family in which many children share a birthday, were born on a leap day, or begin a new
// stage within a day of today. Some with two homes have just turned 18.
pub fn awkward_family(seed: u64) -> List<Person> {
  var people = random_family(seed), rng = random.new(seed +% 1), previous = today
  for edit person in people {
    if person.gender is none { continue }
    years = [0, 5, 10, 13, 18][rng.below(5)]
    person.born = match rng.below(6) {
      0 => previous
      1 => Date { ..previous, year: 2012 + 4 * rng.below(4) }
      2 => date("{2012 + 4 * rng.below(4)}-02-29")
      3 => min(today, date("{2027 - years}-03-01").plus_days(rng.below(3) - 1) else today)
      else => person.born
    }

    previous = person.born
  }

  people
}

// An awkward family with up to two babies on the way, in which many people move. A move is often
// within a day of today, a birthday or another move. Ana always lives here today.
pub fn family_with_plans(seed: u64) -> List<Person> {
  var people = awkward_family(seed), rng = random.new(seed +% 2), previous = today
  due = today.plus_days([-1, 0, 1, 172, 300][rng.below(5)]) else today
  for number in 0..rng.below(3) {
    people.push(baby("Baby {number}", "{due}", gender: Gender.all.get(rng.below(6))))
  }

  // Left to chance, a child nearly always grows up before the last adult leaves.
  do_adults_leave = rng.below(4) == 0
  births = people.map(person => person.born)
  for edit person in people {
    var days = List<Date?>()
    for _ in 0..2 {
      near = match rng.below(5) {
        0 => some(previous)
        1 => some(today)
        2 => today.plus_days(rng.below(20 * 365))
        else => births[rng.below(births.size)].plus_months(12 * [5, 10, 13, 18][rng.below(4)])
      }

      previous = max(person.born, near?.plus_days([-1, 0, 0, 0, 1][rng.below(5)]) else today)
      days.push(if rng.below(3) == 0 { previous } else { none })
    }

    if do_adults_leave and person.is_adult_on(today) {
      days[1] = today.plus_days(1 + rng.below(900))
    }

    if person.name != "Ana" { person.plans.moves_in = days[0] }
    settled = if person.name == "Ana" { today } else { person.plans.moves_in else person.born }
    if days[1] is some(out) and out > settled { person.plans.moves_out = out }
  }

  people
}

// A random family in which many people move on a day when a child turns 10, 13 or 18, and that day.
pub fn family_moving_on_a_birthday(seed: u64) -> (List<Person>, Date)? {
  var people = awkward_family(seed), rng = random.new(seed +% 4)
  birthdays = people
    .flat_map(person => [10, 13, 18].map(years => model.birthday(person, years)))
    .filter(day => day > today)
  if birthdays.is_empty() { return none }
  day = birthdays[rng.below(birthdays.size)]
  for edit person in people {
    if person.name == "Ana" { continue }
    match rng.below(5) {
      0 | 1 => person.plans.moves_in = day
      2 => person.plans.moves_out = day
      else => {}
    }
  }

  (people, day)
}

// Any two of a family's children, or none if it hasn't two.
pub fn random_pair(people: [Person], seed: u64) -> Pair? {
  var children = people.filter(it => it.born.year > 2000), rng = random.new(seed +% 3)
  rng.shuffle(edit children)
  [first, second, ..] = children else return none
  Pair(first.name, second.name)
}

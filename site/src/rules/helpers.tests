import time { Date }
import ./people { Person, Schedule }

pub fn date(text: Str) -> Date { Date.parse(text) else panic("not a date") }

// The simulated clock starts on this day too.
pub const today = Date { year: 2027, month: 3, day: 1 }

fn born_aged(age: Int) -> Date { Date.of(2026 - age, 7, 1) else panic("not an age") }

pub fn adult(name: Str, partner: Text? = none) -> Person {
  Person { name, born: born_aged(35), partner }
}

pub fn girl(name: Str, age: Int) -> Person { Person { name, born: born_aged(age), gender: :girl } }
pub fn boy(name: Str, age: Int) -> Person { Person { name, born: born_aged(age), gender: :boy } }

pub fn nights(count: Int) -> Schedule {
  var schedule = [false; 14]
  for night in 0..count { schedule[night] = true }
  schedule
}

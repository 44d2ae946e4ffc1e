// Ages, birthdays, and the five stages of life that the policy tells apart.
import time { Date }

pub table Stage | first_age: u8 {
  preschooler   | 0
  young_child   | 5
  preteen       | 10
  teenager      | 13
  adult         | 18
}

// Someone who was born on February 29 gets older on March 1, in a year that has no such day.
pub fn age_on(born: Date, day: Date) -> Int {
  has_had_birthday = (day.month, day.day) >= (born.month, born.day)
  Int(day.year) - Int(born.year) - (if has_had_birthday { 0 } else { 1 })
}

// Returns the first day on which someone is this old, or none if that's after the calendar ends.
pub fn birthday(born: Date, age: u8) -> Date? {
  spec is_moved = born.month == 2 and born.day == 29 and not time.is_leap_year(born.year + age)
  claim (result is none) == (born.year + age > 9999)
  claim if result is some(date) {
    date.year == born.year + age
      and (date.month, date.day) == (if is_moved { (3, 1) } else { (born.month, born.day) })
  }

  // So an age goes up on the birthday, and on no other day.
  claim every day: Date {
    (age_on(born, day) >= age) == (result is some(first) and first <= day)
  }

  year = Int(born.year) + age
  if Date.of(year, born.month, born.day) is some(date) { return date }
  Date.of(year, 3, 1)
}

// Returns the day before, or none on the calendar's first day.
pub fn eve_of(day: Date) -> Date? {
  claim every other: Date { (other < day) == (result is some(eve) and other <= eve) } by {
    time.epoch_day_round_trip(other)
  }

  day.plus_days(-1)
}

pub fn stage_on(born: Date, day: Date) -> Stage {
  claim (result != :preschooler) == (age_on(born, day) >= 5)
  claim (result is :preteen | :teenager | :adult) == (age_on(born, day) >= 10)
  claim (result is :teenager | :adult) == (age_on(born, day) >= 13)
  claim (result == :adult) == (age_on(born, day) >= 18)

  age = age_on(born, day)
  if age >= Stage.adult.first_age { return :adult }
  if age >= Stage.teenager.first_age { return :teenager }
  if age >= Stage.preteen.first_age { return :preteen }
  if age >= Stage.young_child.first_age { return :young_child }
  :preschooler
}

// Nobody ever gets younger, or is older than someone who was born before them.
pub proof fn ages_keep_their_order(born: Date, born_later: Date, day: Date, later_day: Date) {
  require born <= born_later, day <= later_day

  claim age_on(born, born) == 0
  claim age_on(born, day) <= age_on(born, later_day)
  claim age_on(born_later, day) <= age_on(born, day)
}

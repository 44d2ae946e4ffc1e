// Rule 12: a household needs an adult who lives here full time, whom the code calls an applicant.
import time { Date }
import ./ages { age_on }
import ./household { Household }
import ./people { Person }

// Someone with another home isn't full time, however many nights they sleep here.
pub fn can_apply(person: Person, day: Date) -> Bool {
  claim result
    == (age_on(person.born, day) >= 18 and person.custody is none and person.lives_here_on(day))

  person.is_adult_on(day) and person.custody is none and person.lives_here_on(day)
}

pub fn has_applicant(home: Household, day: Date) -> Bool {
  home.people.any(person => can_apply(person, day))
}

// There's no applicant, but an adult is listed who has left or is still to come.
pub fn is_left_without_adult(home: Household, today: Date) -> Bool {
  not has_applicant(home, today)
    and home.people.any(person => person.is_adult_on(today) and not person.lives_here_on(today))
}

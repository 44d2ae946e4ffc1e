// What the interview learns about each person, and who is counted.
import json { Json }
import time { Date }
import ./ages { stage_on }

pub const nights_in_schedule = 14
pub const nights_to_count = 7

pub type Gender = girl | boy | nonbinary

// How often a caregiver stays overnight for someone. Regular care is three nights a week or more.
pub type Care = not_needed | occasional | regular

// Two ordinary weeks, from a Monday. A night is true if it's spent in this home.
pub type Schedule = [Bool; nights_in_schedule]

pub const alternate_weeks = schedule_of([0, 1, 2, 3, 4, 5, 6])

pub fn schedule_of(nights_here: [Int]) -> Schedule {
  var schedule = [false; nights_in_schedule]
  for night in nights_here { schedule[night] = true }
  schedule
}

// People are known by their names and not by numbers, so that nothing about a person depends on
// when they were entered.
pub data Person {
  key name: Text,
  born: Date,
  gender: Gender? = none,
  partner: Text? = none,
  custody: Schedule? = none,
  care: Care = :not_needed,
  must_sleep_alone: Bool = false,
}

pub Person is Json

pub fn Person.is_adult_on(self, day: Date) -> Bool { stage_on(@born, day) == :adult }

pub fn Person.nights_here(self) -> Int {
  claim result == (if @custody is some(nights) { nights.count_of(true) } else { 14 })

  schedule = @custody else return nights_in_schedule
  schedule.count(is_here => is_here)
}

pub fn Person.is_counted(self) -> Bool {
  claim result == (if @custody is some(nights) { nights.count_of(true) >= 7 } else { true })

  @nights_here() >= nights_to_count
}

// A child who sleeps in one of two homes every night is never left without a bed in both.
pub proof fn some_home_counts_a_child(
  here: Person,
  there: Person,
  ours: Schedule,
  theirs: Schedule,
) {
  require here.custody == ours, there.custody == theirs
  require every night in 0..nights_in_schedule { ours[night] or theirs[night] }
  claim here.is_counted() or there.is_counted()
}

pub fn Person.needs_caregiver_room(self) -> Bool { @is_counted() and @care == :regular }

pub fn are_partners(a: Person, b: Person) -> Bool { a.partner == b.name and b.partner == a.name }

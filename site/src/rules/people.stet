// What the interview learns about each person, and who is counted.
import json { Json }
import time { Date }
import ./ages { stage_on }

pub const nights_in_schedule = 14
pub const nights_to_count = 7

pub type Gender = girl | boy | nonbinary

// How often a caregiver stays overnight for someone. Regular care is three nights a week or more.
pub type Care = not_needed | occasional | regular

// Two ordinary weeks, from a Monday. A night is true if it's spent in this home.
pub type Schedule = [Bool; nights_in_schedule]

pub const alternate_weeks = schedule_of([0, 1, 2, 3, 4, 5, 6])

pub fn schedule_of(nights_here: [Int]) -> Schedule {
  var schedule = [false; nights_in_schedule]
  for night in nights_here { schedule[night] = true }
  schedule
}

// What a family knows about someone's coming and going.
pub data Plans {
  is_due: Bool = false,  // The date of birth is a due date, until the family confirms the birth.
  moves_in: Date? = none,
  moves_out: Date? = none,
}

pub Plans is Json

pub type Event = due | move_in | move_out

// People are known by their names and not by numbers, so that nothing about a person depends on
// when they were entered.
pub data Person {
  key name: Text,
  born: Date,
  gender: Gender? = none,
  partner: Text? = none,
  custody: Schedule? = none,
  care: Care = :not_needed,
  must_sleep_alone: Bool = false,
  plans: Plans = Plans {},
}

pub Person is Json

pub fn Person.is_adult_on(self, day: Date) -> Bool { stage_on(@born, day) == :adult }

pub fn Person.date_of(self, event: Event) -> Date? {
  match event {
    :due => if @plans.is_due { @born } else { none }
    :move_in => @plans.moves_in
    :move_out => @plans.moves_out
  }
}

pub fn Person.has_event_on(self, day: Date) -> Bool {
  claim result
    == ((@plans.is_due and @born == day) or @plans.moves_in == day or @plans.moves_out == day)

  Event.all.any(event => @date_of(event) == day)
}

pub fn Person.has_left_by(self, day: Date) -> Bool { @plans.moves_out is some(out) and out <= day }

// Returns the event that explains why someone isn't living here, or none if they are.
pub fn Person.why_away_on(self, day: Date) -> (Event, Date)? {
  claim if result is some((event, date)) {
    @date_of(event) == date and (date <= day) == (event == :move_out)
  }

  if @plans.moves_out is some(out) and out <= day { return (:move_out, out) }
  if @plans.is_due and day < @born { return (:due, @born) }
  if @plans.moves_in is some(first) and day < first { return (:move_in, first) }
  none
}

pub fn Person.lives_here_on(self, day: Date) -> Bool {
  claim result
    == ((if @plans.is_due { @born <= day })
      and (if @plans.moves_in is some(first) { first <= day })
      and (if @plans.moves_out is some(out) { day < out }))

  @why_away_on(day) is none
}

pub fn Person.nights_here(self) -> Int {
  claim result == (if @custody is some(nights) { nights.count_of(true) } else { 14 })

  schedule = @custody else return nights_in_schedule
  schedule.count(is_here => is_here)
}

pub fn Person.has_enough_nights(self) -> Bool {
  claim result == (if @custody is some(nights) { nights.count_of(true) >= 7 } else { true })

  @nights_here() >= nights_to_count
}

// A child who sleeps in one of two homes every night is never left without a bed in both.
pub proof fn some_home_counts_a_child(
  here: Person,
  there: Person,
  ours: Schedule,
  theirs: Schedule,
) {
  require here.custody == ours, there.custody == theirs
  require every night in 0..nights_in_schedule { ours[night] or theirs[night] }
  claim here.has_enough_nights() or there.has_enough_nights()
}

pub fn Person.is_counted_on(self, day: Date) -> Bool {
  claim result == (@lives_here_on(day) and @nights_here() >= 7)

  @lives_here_on(day) and @has_enough_nights()
}

pub fn Person.needs_caregiver_room_on(self, day: Date) -> Bool {
  @is_counted_on(day) and @care == :regular
}

pub fn are_partners(a: Person, b: Person) -> Bool { a.partner == b.name and b.partner == a.name }

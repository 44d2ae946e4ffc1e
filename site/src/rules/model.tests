// The policy again, slowly and from its wording. It calls none of the rules that it checks.
import time { Date }
import ./household { Pair }
import ./people { Person }

pub fn birthday(person: Person, years: Int) -> Date {
  year = person.born.year + years
  Date.of(year, person.born.month, person.born.day) else Date { year, month: 3, day: 1 }
}

pub fn age(person: Person, day: Date) -> Int {
  var years = 0
  while birthday(person, years + 1) <= day { years += 1 }
  years
}

pub fn nights_at_home(person: Person) -> Int { person.custody?.count(it => it) else 14 }

pub fn lives_here(person: Person, day: Date) -> Bool {
  if person.plans.moves_out is some(out) and day >= out { return false }
  day >= (person.plans.moves_in else person.born)
}

pub fn counted(people: [Person], day: Date) -> List<Person> {
  people.filter(it => lives_here(it, day) and nights_at_home(it) >= 7)
}

pub fn cared_for(people: [Person], day: Date) -> List<Person> {
  counted(people, day).filter(it => it.care == :regular)
}

// Returns the number of the rule that keeps two people apart, or none if they may share.
pub fn rule_against(a: Person, b: Person, day: Date) -> Int? {
  older = max(age(a, day), age(b, day))
  younger = min(age(a, day), age(b, day))
  if a.must_sleep_alone or b.must_sleep_alone { return 6 }
  if older >= 18 {
    return if younger >= 18 and a.partner == b.name { none } else { 2 }
  }

  are_known = a.gender is not none and b.gender is not none
  if older >= 10 and are_known and a.gender != b.gender { return 4 }
  if older >= 13 and younger < 5 { return 5 }
  if older >= 10 and not are_known { return 11 }
  none
}

pub fn bedrooms(people: [Person], day: Date) -> Int {
  sleepers = counted(people, day)
  may_share = sleepers.map(a => sleepers.map(b => rule_against(a, b, day) is none))
  fewest(List.filled_by(sleepers.size, i => i), may_share)
    + Int(not cared_for(people, day).is_empty())
}

// Two children are kept together if both are counted, they may share, and it takes no more rooms.
pub fn are_kept_together(people: [Person], chosen: Pair, day: Date) -> Bool {
  sleepers = counted(people, day).map(it => Person { ..it, care: :not_needed })
  [a, b] =
    sleepers.filter(it => it.name == chosen.first or it.name == chosen.second) else return false
  others = sleepers.filter(it => it != a and it != b)
  rule_against(a, b, day) is none and 1 + bedrooms(others, day) == bedrooms(sleepers, day)
}

// Tries every arrangement of the people at these positions.
fn fewest(waiting: [Int], may_share: [List<Bool>]) -> Int {
  first = waiting.first() else return 0
  var best = 1 + fewest(waiting[1..], may_share)
  for at in 1..waiting.size {
    if may_share[first][waiting[at]] {
      best = min(best, 1 + fewest(waiting[1..at] + waiting[at + 1..], may_share))
    }
  }

  best
}

pub fn planned_days(person: Person) -> List<Date> {
  due: Date? = if person.plans.is_due { person.born } else { none }
  [due, person.plans.moves_in, person.plans.moves_out].filter_map(it => it)
}

pub fn full_time_adults(people: [Person], day: Date) -> List<Person> {
  people.filter(it => lives_here(it, day) and it.custody is none and age(it, day) >= 18)
}

// Tries every day up to the last due date or move.
pub fn end(people: [Person], today: Date) -> Date? {
  last = try people.flat_map(planned_days).max()
  grown_up = people.filter(it => it.custody is none).map(it => (it, birthday(it, 18)))
  for day in today.through(last) {
    if not grown_up.any(((person, from)) => from <= day and lives_here(person, day)) { return day }
  }

  none
}

// Everyone's plans, and their birthdays up to the 19th, in order.
fn days_to_try(people: [Person]) -> List<Date> {
  birthdays = people.flat_map(person => List.filled_by(20, years => birthday(person, years)))
  (birthdays + people.flat_map(planned_days)).sorted()
}

// Returns each entry's day and its two counts.
pub fn entries(people: [Person], today: Date) -> List<(Date, Int, Int)> {
  var found = List<(Date, Int, Int)>(), count = bedrooms(people, today), reached = today
  planned = people.flat_map(planned_days)
  for day in days_to_try(people) {
    if day <= reached { continue }
    if full_time_adults(people, day).is_empty() { break }
    next = bedrooms(people, day)
    if next != count or planned.has(day) { found.push((day, count, next)) }
    (reached, count) = (day, next)
  }

  found
}

// Returns the first later day on which two children are apart, unless the forecast has ended by
// then.
pub fn parting(people: [Person], chosen: Pair, after: Date) -> Date? {
  for day in days_to_try(people).filter(it => it > after) {
    if full_time_adults(people, day).is_empty() { break }
    if not are_kept_together(people, chosen, day) { return day }
  }

  none
}

// The days on which someone arrives or leaves, or a birthday changes a household's count.
import time { Date }
import ./ages { Stage, birthday, eve_of, stage_on }
import ./household { Household }
import ./interview { has_applicant }
import ./people { Event, Person }
import ./plan { bedrooms_on, counted_on, qualifies_for }

part proofs/forecast

// The count may stay the same on the day of a due date or a move.
pub data Change { key day: Date, from: Int, to: Int }

// The end is the day on which the household loses its last full-time adult, if it ever does.
pub data Forecast { now: Int, changes: List<Change>, end: Date? }

pub fn Forecast.has_ended_by(self, day: Date) -> Bool { @end is some(end) and end <= day }

// The count that a family would read from the forecast for this day.
pub spec fn promised(now: Int, changes: [Change], day: Date) -> Int {
  last = changes.last() else return now
  if last.day <= day { last.to } else { promised(now, changes[..changes.size - 1], day) }
}

pub fn has_event_on(home: Household, day: Date) -> Bool {
  home.people.any(person => person.has_event_on(day))
}

pub spec fn is_milestone(home: Household, day: Date) -> Bool {
  any person in home.people { begins_a_stage(person, day) }
}

spec fn begins_a_stage(person: Person, day: Date) -> Bool {
  person.is_counted_on(day) and any stage: Stage {
    stage != :preschooler and birthday(person.born, stage.first_age) == day
  }
}

// The counts are those of the day before and the day itself. Without an event, they differ.
pub spec fn is_real(change: Change, home: Household) -> Bool {
  (change.from != change.to or has_event_on(home, change.day))
    and eve_of(change.day) is some(eve)
    and qualifies_for(home, eve, change.from)
    and qualifies_for(home, change.day, change.to)
}

// Each change comes after the one before it, and starts from the count that that left.
pub spec fn follow_on(today: Date, now: Int, changes: [Change]) -> Bool {
  every i, change in changes {
    change.from == (if i == 0 { now } else { changes[i - 1].to })
      and change.day > (if i == 0 { today } else { changes[i - 1].day })
  }
}

pub fn forecast_from(home: Household, today: Date) -> Forecast {
  // The forecast is right about every day until it ends, so no change is early, late or missing.
  claim every day: Date {
    if day >= today and not result.has_ended_by(day) {
      qualifies_for(home, day, promised(result.now, result.changes, day))
    }
  }

  claim every change in result.changes {
    has_event_on(home, change.day) or is_milestone(home, change.day)
  }

  claim every change in result.changes { is_real(change, home) }
  claim follow_on(today, result.now, result.changes)

  // Every due date and move is listed, whatever it does to the count.
  claim every day: Date {
    if day > today and not result.has_ended_by(day) and has_event_on(home, day) {
      any change in result.changes { change.day == day }
    }
  }

  // It ends on the first day with no full-time adult, and never otherwise.
  claim every day: Date {
    if has_applicant(home, today) and day >= today and not result.has_ended_by(day) {
      has_applicant(home, day)
    }
  }

  claim if result.end is some(end) {
    end > today
      and not has_applicant(home, end)
      and (any person in home.people { person.plans.moves_out == end })
      and every change in result.changes { change.day < end }
  }

  now = bedrooms_on(home, today)
  var changes = List<Change>(), reached = today, count = now
  while next_day_to_check(home, reached) is some(next) {
    invariant reached >= today and qualifies_for(home, reached, count)
    invariant every day: Date {
      if today <= day <= reached { qualifies_for(home, day, promised(now, changes, day)) }
    }

    invariant every day: Date {
      if today < day <= reached and has_event_on(home, day) {
        any change in changes { change.day == day }
      }
    }

    invariant every day: Date {
      if has_applicant(home, today) and today <= day <= reached { has_applicant(home, day) }
    }

    invariant if changes.last() is some(last) {
      last.day <= reached and last.to == count
    } else {
      count == now
    }

    if has_applicant(home, reached) and not has_applicant(home, next) {
      proof only_a_move_takes_the_last_adult(home, reached, next)
      return Forecast { now, changes, end: next }
    }

    to = bedrooms_on(home, next)
    if to != count or has_event_on(home, next) {
      changes.push(Change { day: next, from: count, to })
    }

    (reached, count) = (next, to)
  }

  Forecast { now, changes, end: none }
}

// Finds the next day that has an event, or on which someone who is counted begins a new stage.
pub fn next_day_to_check(home: Household, after: Date) -> Date? {
  claim if result is some(next) {
    next > after and (has_event_on(home, next) or is_milestone(home, next))
  }

  claim every day: Date {
    if is_between(after, day, result) {
      every person in home.people { is_unchanged(person, after, day) }
    }
  }

  claim every day: Date {
    if is_between(after, day, result) { is_alike(home, after, day) }
  } by {
    if is_between(after, day, result) { quiet_days_are_alike(home, after, day) }
  }

  var soonest: Date? = none
  for person in home.people { soonest = sooner(soonest, next_day_for(person, after)) }

  soonest
}

fn next_day_for(person: Person, after: Date) -> Date? {
  claim if result is some(next) {
    next > after and (person.has_event_on(next) or begins_a_stage(person, next))
  }

  claim every day: Date {
    if is_between(after, day, result) { is_unchanged(person, after, day) }
  }

  next_event = Event.all.filter_map(event => person.date_of(event)).filter(day => day > after).min()
  if not person.is_counted_on(after) { return next_event }
  sooner(next_event, next_stage_begins(person.born, after))
}

fn next_stage_begins(born: Date, after: Date) -> Date? {
  claim if result is some(next) { next > after }
  claim every day: Date {
    if is_between(after, day, result) { stage_on(born, day) == stage_on(born, after) }
  }

  next_stage = try Stage.all.get(Int(stage_on(born, after)) + 1)
  birthday(born, next_stage.first_age)
}

pub spec fn is_between(start: Date, day: Date, end: Date?) -> Bool {
  start <= day and if end is some(limit) { day < limit } else { true }
}

fn sooner(a: Date?, b: Date?) -> Date? {
  first = a else return b
  min(first, b else first)
}

// Nothing that the count or the forecast goes by has happened to this person by the later day.
pub spec fn is_unchanged(person: Person, start: Date, day: Date) -> Bool {
  (day == start or not person.has_event_on(day))
    and person.lives_here_on(day) == person.lives_here_on(start)
    and if person.is_counted_on(start) {
      stage_on(person.born, day) == stage_on(person.born, start)
    }
}

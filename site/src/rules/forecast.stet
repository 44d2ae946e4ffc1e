// The days on which someone arrives or leaves, or a birthday changes a household's count.
import time { Date }
import ./ages { Stage, birthday, eve_of, stage_on }
import ./applicant { has_applicant }
import ./house { bedrooms_on, counted_on, qualifies_for }
import ./household { Household }
import ./people { Event, Person }

part proofs/forecast

// One day of the forecast, with the counts before it and from it. They may be the same on the day
// of a due date or a move.
pub data Entry { key day: Date, from: Int, to: Int }

// The end is the day on which the household loses its last full-time adult, if it ever does.
pub data Forecast { now: Int, entries: List<Entry>, end: Date? }

pub fn Forecast.has_ended_by(self, day: Date) -> Bool { @end is some(end) and end <= day }

// The count that a family would read from the forecast for this day.
pub spec fn promised(now: Int, entries: [Entry], day: Date) -> Int {
  last = entries.last() else return now
  if last.day <= day { last.to } else { promised(now, entries[..entries.size - 1], day) }
}

pub fn has_event_on(home: Household, day: Date) -> Bool {
  home.people.any(person => person.has_event_on(day))
}

pub spec fn is_milestone(home: Household, day: Date) -> Bool {
  any person in home.people { begins_a_stage(person, day) }
}

spec fn begins_a_stage(person: Person, day: Date) -> Bool {
  person.is_counted_on(day) and any stage: Stage {
    stage != :preschooler and birthday(person.born, stage.first_age) == day
  }
}

// The counts are those of the day before and the day itself. Without an event, they differ.
pub spec fn is_real(entry: Entry, home: Household) -> Bool {
  (entry.from != entry.to or has_event_on(home, entry.day))
    and eve_of(entry.day) is some(eve)
    and qualifies_for(home, eve, entry.from)
    and qualifies_for(home, entry.day, entry.to)
}

// Each entry comes after the one before it, and starts from the count that that left.
pub spec fn follow_on(today: Date, now: Int, entries: [Entry]) -> Bool {
  every i, entry in entries {
    entry.from == (if i == 0 { now } else { entries[i - 1].to })
      and entry.day > (if i == 0 { today } else { entries[i - 1].day })
  }
}

pub fn forecast_from(home: Household, today: Date) -> Forecast {
  // The forecast is right about every day until it ends, so no entry is early, late or missing.
  claim every day: Date {
    if day >= today and not result.has_ended_by(day) {
      qualifies_for(home, day, promised(result.now, result.entries, day))
    }
  }

  claim every entry in result.entries {
    has_event_on(home, entry.day) or is_milestone(home, entry.day)
  }

  claim every entry in result.entries { is_real(entry, home) }
  claim follow_on(today, result.now, result.entries)

  // Every due date and move is listed, whatever it does to the count.
  claim every day: Date {
    if day > today and not result.has_ended_by(day) and has_event_on(home, day) {
      any entry in result.entries { entry.day == day }
    }
  }

  // It ends on the first day with no full-time adult, and never otherwise.
  claim every day: Date {
    if has_applicant(home, today) and day >= today and not result.has_ended_by(day) {
      has_applicant(home, day)
    }
  }

  claim if result.end is some(end) {
    end > today
      and not has_applicant(home, end)
      and (any person in home.people { person.plans.moves_out == end })
      and every entry in result.entries { entry.day < end }
  }

  now = bedrooms_on(home, today)
  var entries = List<Entry>(), reached = today, count = now
  while next_day_to_check(home, reached) is some(next) {
    invariant reached >= today and qualifies_for(home, reached, count)
    invariant every day: Date {
      if today <= day <= reached { qualifies_for(home, day, promised(now, entries, day)) }
    }

    invariant every day: Date {
      if today < day <= reached and has_event_on(home, day) {
        any entry in entries { entry.day == day }
      }
    }

    invariant every day: Date {
      if has_applicant(home, today) and today <= day <= reached { has_applicant(home, day) }
    }

    invariant if entries.last() is some(last) {
      last.day <= reached and last.to == count
    } else {
      count == now
    }

    if has_applicant(home, reached) and not has_applicant(home, next) {
      proof only_a_move_takes_the_last_adult(home, reached, next)
      return Forecast { now, entries, end: next }
    }

    to = bedrooms_on(home, next)
    if to != count or has_event_on(home, next) {
      entries.push(Entry { day: next, from: count, to })
    }

    (reached, count) = (next, to)
  }

  Forecast { now, entries, end: none }
}

// Finds the next day that has an event, or on which someone who is counted begins a new stage.
pub fn next_day_to_check(home: Household, after: Date) -> Date? {
  claim if result is some(next) {
    next > after and (has_event_on(home, next) or is_milestone(home, next))
  }

  claim every day: Date {
    if is_between(after, day, result) {
      every person in home.people { is_unchanged(person, after, day) }
    }
  }

  claim every day: Date {
    if is_between(after, day, result) { is_alike(home, after, day) }
  } by {
    if is_between(after, day, result) { quiet_days_are_alike(home, after, day) }
  }

  var soonest: Date? = none
  for person in home.people { soonest = sooner(soonest, next_day_for(person, after)) }

  soonest
}

fn next_day_for(person: Person, after: Date) -> Date? {
  claim if result is some(next) {
    next > after and (person.has_event_on(next) or begins_a_stage(person, next))
  }

  claim every day: Date {
    if is_between(after, day, result) { is_unchanged(person, after, day) }
  }

  next_event = Event.all.filter_map(event => person.date_of(event)).filter(day => day > after).min()
  if not person.is_counted_on(after) { return next_event }
  sooner(next_event, next_stage_begins(person.born, after))
}

fn next_stage_begins(born: Date, after: Date) -> Date? {
  claim if result is some(next) { next > after }
  claim every day: Date {
    if is_between(after, day, result) { stage_on(born, day) == stage_on(born, after) }
  }

  next_stage = try Stage.all.get(Int(stage_on(born, after)) + 1)
  birthday(born, next_stage.first_age)
}

pub spec fn is_between(start: Date, day: Date, end: Date?) -> Bool {
  start <= day and if end is some(limit) { day < limit } else { true }
}

fn sooner(a: Date?, b: Date?) -> Date? {
  first = a else return b
  min(first, b else first)
}

// Nothing that the count or the forecast goes by has happened to this person by the later day.
pub spec fn is_unchanged(person: Person, start: Date, day: Date) -> Bool {
  (day == start or not person.has_event_on(day))
    and person.lives_here_on(day) == person.lives_here_on(start)
    and if person.is_counted_on(start) {
      stage_on(person.born, day) == stage_on(person.born, start)
    }
}

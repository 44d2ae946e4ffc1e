// The days on which a household's count will change, if nothing happens but birthdays.
import time { Date }
import ./ages { Stage, birthday, eve_of, stage_on }
import ./household { Household }
import ./plan { bedrooms_on, counted_on, qualifies_for }

pub data Change { key day: Date, from: Int, to: Int }
pub data Forecast { now: Int, changes: List<Change> }

// The count that a family would read from the forecast for this day.
pub spec fn promised(now: Int, changes: [Change], day: Date) -> Int {
  last = changes.last() else return now
  if last.day <= day { last.to } else { promised(now, changes[..changes.size - 1], day) }
}

pub spec fn is_milestone(home: Household, day: Date) -> Bool {
  any person in home.people {
    person.has_enough_nights() and any stage: Stage {
      stage != :preschooler and birthday(person.born, stage.first_age) == day
    }
  }
}

// The count is one thing on the day before, and another on the day itself.
pub spec fn is_real(change: Change, home: Household) -> Bool {
  change.from != change.to
    and eve_of(change.day) is some(eve)
    and qualifies_for(home, eve, change.from)
    and qualifies_for(home, change.day, change.to)
}

// Each change comes after the one before it, and moves the count on from where that left it.
pub spec fn follow_on(today: Date, now: Int, changes: [Change]) -> Bool {
  every i, change in changes {
    change.to != change.from
      and change.from == (if i == 0 { now } else { changes[i - 1].to })
      and change.day > (if i == 0 { today } else { changes[i - 1].day })
  }
}

pub fn forecast_from(home: Household, today: Date) -> Forecast {
  // The forecast is right about every day to come, so no change is early, late or missing.
  claim every day: Date {
    if day >= today {
      qualifies_for(home, day, promised(result.now, result.changes, day))
    }
  }

  claim every change in result.changes { is_milestone(home, change.day) }
  claim every change in result.changes { is_real(change, home) }
  claim follow_on(today, result.now, result.changes)

  now = bedrooms_on(home, today)
  var changes = List<Change>(), reached = today, count = now
  while next_milestone(home, reached) is some(next) {
    invariant reached >= today and qualifies_for(home, reached, count)
    invariant every day: Date {
      if today <= day <= reached { qualifies_for(home, day, promised(now, changes, day)) }
    }

    invariant if changes.last() is some(last) {
      last.day <= reached and last.to == count
    } else {
      count == now
    }

    to = bedrooms_on(home, next)
    if to != count { changes.push(Change { day: next, from: count, to }) }

    (reached, count) = (next, to)
  }

  Forecast { now, changes }
}

// Finds the next day on which someone who is counted begins a new stage.
fn next_milestone(home: Household, after: Date) -> Date? {
  claim if result is some(next) { next > after and is_milestone(home, next) }
  claim every day: Date {
    if is_between(after, day, result) { counted_on(home, day) == counted_on(home, after) }
  }

  var soonest: Date? = none
  for at, person in home.people {
    invariant every earlier in home.people[..at] {
      every day: Date {
        if earlier.has_enough_nights() and is_between(after, day, soonest) {
          stage_on(earlier.born, day) == stage_on(earlier.born, after)
        }
      }
    }

    if not person.has_enough_nights() { continue }
    next = next_stage_begins(person.born, after) else continue
    if next <= (soonest else next) { soonest = next }
  }

  soonest
}

fn next_stage_begins(born: Date, after: Date) -> Date? {
  claim if result is some(next) { next > after }
  claim every day: Date {
    if is_between(after, day, result) { stage_on(born, day) == stage_on(born, after) }
  }

  next_stage = try Stage.all.get(Int(stage_on(born, after)) + 1)
  birthday(born, next_stage.first_age)
}

spec fn is_between(start: Date, day: Date, end: Date?) -> Bool {
  start <= day and if end is some(limit) { day < limit } else { true }
}

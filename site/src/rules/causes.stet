// Which birthdays matter on a day of the forecast. People may be moving on that day too, so this
// compares those who are counted on it with the same people a day younger.
import time { Date }
import ./ages { Stage, birthday, eve_of, stage_on }
import ./applicant { can_apply }
import ./forecast { Entry, has_event_on, nobody_moves_overnight, is_real }
import ./house { counted_on, is_fewest, house_on }
import ./household { Household, Pair }
import ./pairing {
  Room, arrange, arrange_around, beds_for, is_allowed, is_arrangement, need_at_least,
}
import ./people { Person }
import ./policy { Sleeper, Verdict, judge, may_share, sleeper_on }

part proofs/causes

// A pair who may no longer share, or who now may. One or both of them are turning `age`.
pub data Cause {
  pair: Pair,  // The older is first.
  ends_sharing: Bool,
  verdict: Verdict,  // Why they may not share, from this day or up to it.
  turning: List<Text>,
  age: u8,
}

// The cause names two people who are counted, and is true of them.
pub spec fn is_true(cause: Cause, home: Household, day: Date) -> Bool {
  any older in home.people {
    any younger in home.people {
      older != younger
        and older.is_counted_on(day)
        and younger.is_counted_on(day)
        and is_true_of(older, younger, cause, day)
    }
  }
}

spec fn is_true_of(older: Person, younger: Person, cause: Cause, day: Date) -> Bool {
  eve = eve_of(day) else return false
  ends_sharing = cause.ends_sharing
  before = judge(sleeper_on(older, eve), sleeper_on(younger, eve))
  after = judge(sleeper_on(older, day), sleeper_on(younger, day))

  // If those who are named got no older, nothing would change for this pair.
  without_the_birthday = may_share(
    sleeper_on(older, if cause.turning.has(older.name) { eve } else { day }),
    sleeper_on(younger, if cause.turning.has(younger.name) { eve } else { day }),
  )

  cause.pair == Pair { first: older.name, second: younger.name }
    and older.born <= younger.born
    and before.is_allowed == ends_sharing
    and after.is_allowed != ends_sharing
    and without_the_birthday == before.is_allowed
    and cause.verdict == (if ends_sharing { after } else { before })
    and cause.turning.has(if ends_sharing { older.name } else { younger.name })
    and every name in cause.turning {
      (name == older.name and birthday(older.born, cause.age) == day)
        or (name == younger.name and birthday(younger.born, cause.age) == day)
    }
}

// Those who are counted on one day, as old as they are on another.
fn aged(home: Household, day: Date, as_on: Date) -> List<Sleeper> {
  home.people.filter(person => person.is_counted_on(day)).map(person => sleeper_on(person, as_on))
}

// How many more rooms are needed on this day than if nobody had got older.
pub spec fn rooms_from_birthdays(home: Household, day: Date) -> Int {
  eve = eve_of(day) else return 0
  arrange(aged(home, day, day)).size - arrange(aged(home, day, eve)).size
}

// If birthdays add a room, some pair from the day before must have stopped being allowed. If they
// save one, some pair from the day itself can't have been allowed the day before.
pub fn causes_of(home: Household, day: Date) -> List<Cause> {
  spec added = rooms_from_birthdays(home, day)
  claim every cause in result {
    is_true(cause, home, day) and cause.ends_sharing == (added > 0)
  }

  claim result.is_empty() == (added == 0)

  // So no entry is left blank, since forecast_from claims that each of its entries is real.
  claim every entry: Entry {
    if entry.day == day and is_real(entry, home) and not has_event_on(home, day) {
      not result.is_empty() and added == entry.to - entry.from
    }
  } by {
    if is_real(entry, home) and not has_event_on(home, entry.day) {
      every_entry_is_explained(home, entry)
    }
  }

  eve = eve_of(day) else panic("an entry comes after today")
  before = arrange_around(home.chosen_pair, aged(home, day, eve))
  after = arrange_around(home.chosen_pair, aged(home, day, day))
  if after.size == before.size { return [] }

  ends_sharing = after.size > before.size
  spec together = if ends_sharing { eve } else { day }
  (rooms, apart) = if ends_sharing { (before, day) } else { (after, eve) }

  var causes = List<Cause>()
  for at, room in rooms {
    // Until a cause is found, the rooms so far would do on the other day too.
    invariant if causes.is_empty() {
      every earlier in rooms[..at] { is_allowed(moved_to(apart, earlier)) }
    }

    :shared(a, b) = room else continue
    proof roommates_are_listed(home, day, together, a, b)
    verdict = judge(sleeper_on(a.person, apart), sleeper_on(b.person, apart))
    if not verdict.is_allowed {
      causes.push(cause_for(a.person, b.person, verdict, day, ends_sharing))
    }
  }

  proof if causes.is_empty() { same_rooms_will_do(home, day, together, apart, rooms) }
  causes
}

// With people coming and going, the pair that a birthday parts needn't be one that the house had.
pub fn Cause.were_roommates(self, home: Household, day: Date) -> Bool {
  eve = eve_of(day) else panic("an entry comes after today")
  house_on(home, eve).rooms.any(room => room.is_shared_by(@pair))
}

// An 18th birthday also matters if the forecast would end without it.
pub fn adults_just_in_time(home: Household, day: Date) -> List<Person> {
  spec has_other_adult = any other in home.people {
    can_apply(other, day) and birthday(other.born, 18) != day
  }

  claim every person: Person {
    result.has(person)
      == (home.people.has(person) and can_apply(person, day) and not has_other_adult)
  }

  adults = home.people.filter(person => can_apply(person, day))
  if adults.all(adult => birthday(adult.born, Stage.adult.first_age) == day) { adults } else { [] }
}

// Sharing ends when the older one grows into a rule, and begins when the younger grows out of it.
fn cause_for(
  older: Person,
  younger: Person,
  verdict: Verdict,
  day: Date,
  ends_sharing: Bool,
) -> Cause {
  claim if older.born <= younger.born and older.name != younger.name and eve_of(day) is some(eve) {
    before = judge(sleeper_on(older, eve), sleeper_on(younger, eve))
    after = judge(sleeper_on(older, day), sleeper_on(younger, day))
    (allowed, refused) = if ends_sharing { (before, after) } else { (after, before) }
    if allowed.is_allowed and verdict == refused and not refused.is_allowed {
      is_true_of(older, younger, result, day)
    }
  }

  born = if ends_sharing { older.born } else { younger.born }
  age = stage_on(born, day).first_age
  turning: List<Text> =
    [older, younger].filter(it => birthday(it.born, age) == day).map(it => it.name)
  Cause { pair: Pair(older.name, younger.name), ends_sharing, verdict, turning, age }
}

// Whose birthday is behind a change in the count.
import time { Date }
import ./ages { birthday, eve_of, stage_on }
import ./forecast { Change, is_real }
import ./household { Household }
import ./pairing { Room, beds_for, is_allowed, is_arrangement, need_at_least }
import ./people { Person }
import ./plan { counted_on, plan_on, qualifies_for }
import ./policy { Sleeper, Verdict, judge, may_share, sleeper_on }

part proofs/causes

// A pair who have to part, or who may now share. One or both of them are turning `age`.
pub data Cause { pair: (Text, Text), obstacle: Verdict, turning: List<Text>, age: u8 }

// The cause names two people who are counted, and is true of them.
pub spec fn is_true(cause: Cause, home: Household, change: Change) -> Bool {
  any older in home.people {
    any younger in home.people {
      older != younger
        and older.has_enough_nights()
        and younger.has_enough_nights()
        and is_true_of(older, younger, cause, change)
    }
  }
}

spec fn is_true_of(older: Person, younger: Person, cause: Cause, change: Change) -> Bool {
  day = change.day
  eve = eve_of(day) else return false
  is_parting = change.to > change.from
  before = judge(sleeper_on(older, eve), sleeper_on(younger, eve))
  after = judge(sleeper_on(older, day), sleeper_on(younger, day))

  // If those who are named got no older, nothing would change for this pair.
  without_the_birthday = may_share(
    sleeper_on(older, if cause.turning.has(older.name) { eve } else { day }),
    sleeper_on(younger, if cause.turning.has(younger.name) { eve } else { day }),
  )

  cause.pair == (older.name, younger.name)
    and older.born <= younger.born
    and before.is_allowed == is_parting
    and after.is_allowed != is_parting
    and without_the_birthday == before.is_allowed
    and cause.obstacle == (if is_parting { after } else { before })
    and cause.turning.has(if is_parting { older.name } else { younger.name })
    and every name in cause.turning {
      (name == older.name and birthday(older.born, cause.age) == day)
        or (name == younger.name and birthday(younger.born, cause.age) == day)
    }
}

// If the count goes up, some pair from the day before must have stopped being allowed. If it goes
// down, some pair from the day itself can't have been allowed the day before.
pub fn causes_of(home: Household, change: Change) -> List<Cause> {
  claim every cause in result { is_true(cause, home, change) }

  // forecast_from claims that each of its changes is real.
  claim if is_real(change, home) { not result.is_empty() }

  eve = eve_of(change.day) else panic("a change comes after today")
  (together, apart) = if change.to > change.from { (eve, change.day) } else { (change.day, eve) }

  var causes = List<Cause>()
  rooms = plan_on(home, together).rooms
  for at, room in rooms {
    invariant if causes.is_empty() {
      every earlier in rooms[..at] { is_allowed(moved_to(apart, earlier)) }
    }

    :shared(a, b) = room else continue
    proof roommates_are_listed(home, together, a, b)
    obstacle = judge(sleeper_on(a.person, apart), sleeper_on(b.person, apart))
    if not obstacle.is_allowed { causes.push(cause_for(a.person, b.person, obstacle, change)) }
  }

  proof if causes.is_empty() { count_cannot_rise(home, together, apart, rooms) }
  causes
}

// An obstacle comes when the older one grows into it, and goes when the younger grows out of it.
fn cause_for(older: Person, younger: Person, obstacle: Verdict, change: Change) -> Cause {
  claim if older.born <= younger.born
      and older.name != younger.name
      and eve_of(change.day) is some(eve) {
    before = judge(sleeper_on(older, eve), sleeper_on(younger, eve))
    after = judge(sleeper_on(older, change.day), sleeper_on(younger, change.day))
    (allowed, refused) = if change.to > change.from { (before, after) } else { (after, before) }
    if allowed.is_allowed and obstacle == refused and not refused.is_allowed {
      is_true_of(older, younger, result, change)
    }
  }

  born = if change.to > change.from { older.born } else { younger.born }
  age = stage_on(born, change.day).first_age
  turning: List<Text> =
    [older, younger].filter(it => birthday(it.born, age) == change.day).map(it => it.name)
  Cause { pair: (older.name, younger.name), obstacle, turning, age }
}

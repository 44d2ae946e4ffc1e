// Whose birthday is behind a change in the count.
import ./forecast { Change }
import ./household { Household }
import ./people { Person }
import ./plan { plan_on }
import ./policy { Verdict, judge, sleeper_on }

// A pair who have to part, or who may now share. One or both of them are turning `age`.
pub data Cause { pair: (Text, Text), obstacle: Verdict, turning: List<Text>, age: Int }

// If the count goes up, some pair from the day before must have stopped being allowed. If it goes
// down, some pair from the day itself can't have been allowed the day before.
pub fn causes_of(home: Household, change: Change) -> List<Cause> {
  eve = change.day.plus_days(-1) else panic("a change comes after today")
  (together, apart) = if change.to > change.from { (eve, change.day) } else { (change.day, eve) }

  var causes = List<Cause>()
  for room in plan_on(home, together).rooms {
    :shared(a, b) = room else continue
    obstacle = judge(sleeper_on(a.person, apart), sleeper_on(b.person, apart))
    if not obstacle.is_allowed { causes.push(cause_for(a.person, b.person, obstacle, change)) }
  }

  causes
}

// An obstacle comes when the older one grows into it, and goes when the younger grows out of it.
fn cause_for(older: Person, younger: Person, obstacle: Verdict, change: Change) -> Cause {
  pair = [sleeper_on(older, change.day), sleeper_on(younger, change.day)]
  stage = if change.to > change.from { pair[0].stage } else { pair[1].stage }
  turning: List<Text> = pair.filter(it => it.stage == stage).map(it => it.person.name)
  Cause { pair: (older.name, younger.name), obstacle, turning, age: stage.first_age }
}

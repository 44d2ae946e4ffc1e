import ./ages { age_on }
import ./helpers { adult, boy, girl, home_of, nights, random_family, today }
import ./people { Person }

test "a child who is mostly elsewhere gets no room" {
  visitor = Person { ..boy("Ben", 12), custody: nights(6) }
  expect bedrooms_on(home_of([adult("Ana"), girl("Ada", 12), visitor]), today) == 2
}

test "caregivers get one room, however many people they care for" {
  people = [adult("Ana"), girl("Ada", 3)].map(person => Person { ..person, care: :regular })
  expect bedrooms_on(home_of(people), today) == 3
}

// The policy again, from its wording and in years, to check the table of verdicts.
fn model_may_share(a: Person, b: Person) -> Bool {
  older = max(age_on(a.born, today), age_on(b.born, today))
  younger = min(age_on(a.born, today), age_on(b.born, today))
  if a.must_sleep_alone or b.must_sleep_alone { return false }
  if older >= 18 { return a.partner == b.name }
  if older >= 13 and younger < 5 { return false }
  older < 10 or a.gender == b.gender
}

// Tries every arrangement.
fn model_fewest(people: [Person]) -> Int {
  first = people.first() else return 0
  var fewest = 1 + model_fewest(people[1..])
  for at in 1..people.size {
    if model_may_share(first, people[at]) {
      fewest = min(fewest, 1 + model_fewest(people[1..at] + people[at + 1..]))
    }
  }

  fewest
}

test "the count matches a search of every arrangement" (seed: u64) {
  people = random_family(seed)
  counted = people.filter(person => person.nights_here() >= 7)
  caregivers = Int(counted.any(person => person.care == :regular))
  expect bedrooms_on(home_of(people), today) == model_fewest(counted) + caregivers
}

test "even who shares with whom doesn't depend on the order of entry" (seed: u64) {
  people = random_family(seed) + [girl("Ada", 7), girl("Bea", 7), girl("Cat", 7)]
  expect plan_on(home_of(people), today) == plan_on(home_of(people.reversed()), today)
}

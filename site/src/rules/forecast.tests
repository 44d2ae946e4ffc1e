import ./helpers { adult, boy, date, girl, home_of, today }
import ./model
import ./people { Person }
import ./random_families { awkward_family, family_with_plans, random_family }

fn entries_for(children: [Person]) -> List<Text> {
  entries = forecast_from(home_of([adult("Ana")] + children), today).entries
  entries.map(entry => "{entry.day}: {entry.from} to {entry.to}")
}

test "an only child's birthdays change nothing" { expect entries_for([girl("Eve", 0)]).is_empty() }

test "the count can go up, down and up again" {
  expect entries_for([girl("Ada", 12), girl("Bea", 2)])
    == ["2027-07-01: 2 to 3", "2029-07-01: 3 to 2", "2032-07-01: 2 to 3"]
}

test "a birthday that is today has already happened, and tomorrow's hasn't" {
  expect entries_for([Person { ..girl("Ada", 0), born: date("2017-03-01") }, boy("Ben", 6)])
    .is_empty()
  expect entries_for([Person { ..girl("Ada", 0), born: date("2017-03-02") }, boy("Ben", 6)])
    == ["2027-03-02: 2 to 3"]
}

test "quadruplets make one entry" {
  expect entries_for(["A", "B", "C", "D"].map(name => boy(name, 17))) == ["2027-07-01: 3 to 5"]
}

test "each entry falls between its eve and its day" (seed: u64) {
  home = home_of(random_family(seed))
  for entry in forecast_from(home, today).entries {
    expect bedrooms_on(home, entry.day.plus_days(-1) else today) == entry.from
    expect bedrooms_on(home, entry.day) == entry.to
  }
}

test "the entries match a search on every birthday" (seed: u64) {
  people = awkward_family(seed)
  entries = forecast_from(home_of(people), today).entries
  expect entries.map(entry => (entry.day, entry.from, entry.to)) == model.entries(people, today)
}

test "the entries match a search on every birthday, due date and move" (seed: u64) {
  people = family_with_plans(seed)
  forecast = forecast_from(home_of(people), today)
  expect forecast.entries.map(entry => (entry.day, entry.from, entry.to))
    == model.entries(people, today)
  expect forecast.end == model.end(people, today)
}

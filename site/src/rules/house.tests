import ./forecast { forecast_from }
import ./helpers { adult, boy, girl, home_of, nights, today }
import ./household { Pair }
import ./model
import ./people { Person }
import ./random_families { awkward_family, family_with_plans, random_family, random_pair }

test "a child who is mostly elsewhere gets no room" {
  visitor = Person { ..boy("Ben", 12), custody: nights(6) }
  expect bedrooms_on(home_of([adult("Ana"), girl("Ada", 12), visitor]), today) == 2
}

test "caregivers get one room, however many people they care for" {
  people = [adult("Ana"), girl("Ada", 3)].map(person => Person { ..person, care: :regular })
  expect bedrooms_on(home_of(people), today) == 3
}

test "the count matches a search of every arrangement" (seed: u64) {
  for people in [random_family(seed), awkward_family(seed)] {
    expect bedrooms_on(home_of(people), today) == model.bedrooms(people, today)
  }
}

test "even who shares with whom doesn't depend on the order of the list" (seed: u64) {
  people = random_family(seed) + [girl("Ada", 7), girl("Bea", 7), girl("Cat", 7)]
  expect house_on(home_of(people), today) == house_on(home_of(people.reversed()), today)
}

test "on any day, the count is what it would be if those who are away weren't listed" (
  seed: u64,
  days: u16,
) {
  people = family_with_plans(seed)
  day = today.plus_days(days % 7000) else today
  var home = home_of(people)
  count = bedrooms_on(home, day)
  expect count == model.bedrooms(people, day)
  expect house_on(home, day) == house_on(home_of(people.reversed()), day)
  for person in people {
    if not model.lives_here(person, day) { home.remove(person.name) }
  }

  expect bedrooms_on(home, day) == count
}

test "a chosen pair shares whenever a search finds that it can, and else nothing changes" (
  seed: u64,
) {
  people = family_with_plans(seed)
  Pair { first, second } = random_pair(people, seed) else return
  home = home_of(people, chosen: Pair(first, second))
  mirrored = home_of(people.reversed(), chosen: Pair(second, first))
  expect forecast_from(home, today) == forecast_from(home_of(people), today)
  for years in 0..12 {
    day = today.plus_months(12 * years) else today
    (house, usual) = (house_on(home, day), house_on(home_of(people), day))
    theirs = [first, second].sorted()
    is_together = house.rooms.any(room => room.names().sorted() == theirs)
    expect is_together == model.are_kept_together(people, Pair(first, second), day)
    expect house.bedrooms() == usual.bedrooms() and house == house_on(mirrored, day)

    // Choosing two who share anyway moves nobody.
    if not is_together or usual.rooms.any(room => room.names().sorted() == theirs) {
      expect house == usual
    }
  }
}

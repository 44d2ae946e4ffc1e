part of causes

proof fn roommates_are_listed(home: Household, day: Date, a: Sleeper, b: Sleeper) {
  require plan_on(home, day).rooms.has(:shared(a, b))
  claim home.people.has(a.person) and a.person.is_counted() and a == sleeper_on(a.person, day)
  claim home.people.has(b.person) and b.person.is_counted() and b == sleeper_on(b.person, day)
  claim a.person.name != b.person.name and a.person.born <= b.person.born and may_share(a, b)

  rooms = plan_on(home, day).rooms
  prove beds_for(rooms, a) > Int(a == b) and beds_for(rooms, b) > 0
}

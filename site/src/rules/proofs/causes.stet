part of causes

proof fn nobody_is_counted_twice(home: Household, day: Date, as_on: Date, sleeper: Sleeper) {
  claim aged(home, day, as_on).count_of(sleeper) <= 1

  prove home.people.all_distinct(person => person)
  prove aged(home, day, as_on).count_of(sleeper) <= home.people.count_of(sleeper.person) <= 1
}

proof fn roommates_are_listed(home: Household, day: Date, as_on: Date, a: Sleeper, b: Sleeper) {
  require arrange_around(home.chosen_pair, aged(home, day, as_on)).has(:shared(a, b))
  claim home.people.has(a.person) and a.person.is_counted_on(day) and is_on(as_on, a)
  claim home.people.has(b.person) and b.person.is_counted_on(day) and is_on(as_on, b)
  claim a.person.name != b.person.name and a.person.born <= b.person.born and may_share(a, b)

  rooms = arrange_around(home.chosen_pair, aged(home, day, as_on))
  nobody_is_counted_twice(home, day, as_on, a)
  prove beds_for(rooms, a) > Int(a == b) and beds_for(rooms, b) > 0
}

// If every pair from one day is allowed on another, the same rooms will do for that day too. So a
// count can't be higher there, unless some pair has to part.

spec fn moved_to(day: Date, room: Room) -> Room {
  match room {
    :single(only) => :single(sleeper_on(only.person, day))
    :shared(a, b) => :shared(sleeper_on(a.person, day), sleeper_on(b.person, day))
  }
}

spec fn is_on(day: Date, sleeper: Sleeper) -> Bool { sleeper == sleeper_on(sleeper.person, day) }

proof fn moving_keeps_beds(rooms: [Room], from: Date, to: Date, sleeper: Sleeper) {
  require every room in rooms {
    match room {
      :single(only) => is_on(from, only)
      :shared(a, b) => is_on(from, a) and is_on(from, b)
    }
  }

  claim beds_for(rooms.map(room => moved_to(to, room)), sleeper)
    == (if is_on(to, sleeper) { beds_for(rooms, sleeper_on(sleeper.person, from)) } else { 0 })
}

proof fn same_people_are_counted(
  home: Household,
  day: Date,
  from: Date,
  to: Date,
  sleeper: Sleeper,
) {
  claim aged(home, day, to).count_of(sleeper)
    == (if is_on(to, sleeper) {
      aged(home, day, from).count_of(sleeper_on(sleeper.person, from))
    } else {
      0
    })
}

proof fn same_rooms_will_do(home: Household, day: Date, from: Date, to: Date, rooms: [Room]) {
  require is_arrangement(rooms, aged(home, day, from))
  require every room in rooms { is_allowed(moved_to(to, room)) }
  claim is_arrangement(rooms.map(room => moved_to(to, room)), aged(home, day, to))

  prove every room in rooms {
    match room {
      :single(only) => beds_for(rooms, only) > 0 and is_on(from, only)
      :shared(a, b) =>
        beds_for(rooms, a) > 0 and beds_for(rooms, b) > 0 and is_on(from, a) and is_on(from, b)
    }
  }

  prove every sleeper: Sleeper {
    beds_for(rooms.map(room => moved_to(to, room)), sleeper)
      == aged(home, day, to).count_of(sleeper)
  } by {
    moving_keeps_beds(rooms, from, to, sleeper)
    same_people_are_counted(home, day, from, to, sleeper)
  }
}

proof fn arrange_finds_the_fewest(sleepers: [Sleeper], room_count: Int) {
  require is_fewest(sleepers, room_count)
  claim arrange(sleepers).size == room_count
}

// On a day without an event, birthdays explain the whole change of count.
proof fn every_entry_is_explained(home: Household, entry: Entry) {
  require is_real(entry, home), not has_event_on(home, entry.day)

  claim rooms_from_birthdays(home, entry.day) == entry.to - entry.from

  day = entry.day
  eve = eve_of(day) else day
  nobody_moves_overnight(home, eve, day)
  has_caregiver = home.people.any(person => person.needs_caregiver_room_on(day))
  arrange_finds_the_fewest(aged(home, day, eve), entry.from - Int(has_caregiver))
  arrange_finds_the_fewest(aged(home, day, day), entry.to - Int(has_caregiver))
}

part of together

// Names are unique, so a room that has the two names has the two children.
proof fn their_room_is_known_by_name(
  home: Household,
  day: Date,
  pair: Pair,
  a: Person,
  b: Person,
  rooms: [Room],
) {
  require are_chosen(home, pair, a, b), is_arrangement(rooms, sleepers_on(home, day))
  claim has_together(rooms, a, b) == rooms.any(room => room.is_shared_by(pair))
  claim if has_together(rooms, a, b) {
    a.is_counted_on(day)
      and b.is_counted_on(day)
      and may_share(sleeper_on(a, day), sleeper_on(b, day))
  }

  prove every room in rooms {
    if room is :shared(x, y) {
      x.person.name != y.person.name and is_counted(x, home, day) and is_counted(y, home, day)
    }
  } by {
    if room is :shared(x, y) { roommates_are_counted(home, day, rooms, x, y) }
  }
}

spec fn are_chosen(home: Household, pair: Pair, a: Person, b: Person) -> Bool {
  home.people.has(a)
    and home.people.has(b)
    and a.name != b.name
    and pair.has(a.name)
    and pair.has(b.name)
}

spec fn is_counted(sleeper: Sleeper, home: Household, day: Date) -> Bool {
  home.people.has(sleeper.person)
    and sleeper.person.is_counted_on(day)
    and sleeper == sleeper_on(sleeper.person, day)
}

proof fn roommates_are_counted(home: Household, day: Date, rooms: [Room], x: Sleeper, y: Sleeper) {
  require is_arrangement(rooms, sleepers_on(home, day)), rooms.has(:shared(x, y))
  claim x.person.name != y.person.name and is_counted(x, home, day) and is_counted(y, home, day)

  prove beds_for(rooms, x) > Int(x == y) and beds_for(rooms, y) > 0
}

proof fn they_are_together_if_they_fit(
  home: Household,
  day: Date,
  pair: Pair,
  a: Person,
  b: Person,
  rooms: [Room],
) {
  require are_chosen(home, pair, a, b), is_arrangement(rooms, sleepers_on(home, day))
  require has_together(rooms, a, b)
  claim if arrange_around(pair, sleepers_on(home, day)) returns kept {
    rooms.size > kept.size or kept.any(room => room.is_shared_by(pair))
  }

  their_room_is_known_by_name(home, day, pair, a, b, rooms)
  at = rooms.find_where(room => room.is_shared_by(pair)) else 0
  if rooms[at] is :shared(x, y) { roommates_are_counted(home, day, rooms, x, y) }
  pair_is_kept_if_it_fits(pair, sleepers_on(home, day), rooms, at)
}

// The search for a parting skips from one event or milestone to the next, as the forecast does.

proof fn quiet_days_part_nobody(home: Household, start: Date, day: Date) {
  require every person in home.people { is_unchanged(person, start, day) }
  require why_apart(home, start) is none
  claim why_apart(home, day) is none

  prove counted_on(home, day) == counted_on(home, start)
}

proof fn together_until_the_next_check(home: Household, start: Date) {
  require why_apart(home, start) is none
  claim every day: Date {
    if is_between(start, day, next_day_to_check(home, start)) { why_apart(home, day) is none }
  } by {
    if is_between(start, day, next_day_to_check(home, start)) {
      quiet_days_part_nobody(home, start, day)
    }
  }
}

proof fn only_a_move_takes_a_bed(home: Household, start: Date, day: Date) {
  require next_day_to_check(home, start) == day, why_apart(home, start) is none
  claim if why_apart(home, day) is some(:not_counted(children)) {
    every child in children { child.plans.moves_out == day }
  }

  eve = eve_of(day) else day
  prove is_between(start, eve, day)
  if home.chosen_pair is some(pair) and home.chosen_children() is some((a, b)) {
    their_room_is_known_by_name(home, start, pair, a, b, house_on(home, start).rooms)
    prove a.is_counted_on(eve) and b.is_counted_on(eve)
  }
}

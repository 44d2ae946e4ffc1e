part of forecast

// The forecast skips from one event or milestone to the next, since the days between are alike.

spec fn is_alike(home: Household, start: Date, day: Date) -> Bool {
  (every count: Int {
    if qualifies_for(home, start, count) { qualifies_for(home, day, count) }
  }) and if has_applicant(home, start) { has_applicant(home, day) }
}

proof fn quiet_days_are_alike(home: Household, start: Date, day: Date) {
  require start <= day, every person in home.people { is_unchanged(person, start, day) }
  claim is_alike(home, start, day)

  prove counted_on(home, day) == counted_on(home, start)

  // The same people are counted, so the caregiver's room stays as it was too.
  prove home.people.any(person => person.needs_caregiver_room_on(day))
    == home.people.any(person => person.needs_caregiver_room_on(start))
}

proof fn only_a_move_takes_the_last_adult(home: Household, start: Date, end: Date) {
  require start < end, has_applicant(home, start), not has_applicant(home, end)
  require every day: Date {
    if start <= day < end { is_alike(home, start, day) }
  }

  claim any person in home.people { person.plans.moves_out == end }

  eve = eve_of(end) else end
  prove start <= eve < end and has_applicant(home, eve)
}

pub proof fn nobody_moves_overnight(home: Household, eve: Date, day: Date) {
  require eve_of(day) == eve, not has_event_on(home, day)
  claim every person in home.people { person.lives_here_on(eve) == person.lives_here_on(day) }
}

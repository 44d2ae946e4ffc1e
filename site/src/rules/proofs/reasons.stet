part of reasons

// No two people who are alone may share. So anyone who could share with the one in question has a
// roommate. An adult's only possible roommate is their partner, who therefore can't be allowed.

spec fn is_a_household(everyone: [Sleeper]) -> Bool {
  every a in everyone {
    everyone.count_of(a) == 1 and every b in everyone {
      (a.person.name != b.person.name or a == b)
        and if a.person.partner == b.person.name { a != b and b.person.partner == a.person.name }
    }
  }
}

proof fn sleepers_are_a_household(home: Household, day: Date) {
  claim is_a_household(sleepers_on(home, day))
}

proof fn partner_may_not_share(
  only: Sleeper,
  partner: Sleeper,
  everyone: [Sleeper],
  rooms: [Room],
) {
  require is_a_household(everyone), is_arrangement(rooms, everyone), no_singles_may_share(rooms)
  require rooms.has(:single(only)), everyone.has(only), everyone.has(partner)
  require partner.stage == :adult, are_partners(only.person, partner.person)
  claim not may_share(only, partner)

  // If they could, the partner would be in a shared room, and with nobody but this one.
  if may_share(only, partner) {
    at = rooms.find_where(room => room is :shared(_, _) and beds_in(room, partner) > 0) else 0
    if rooms[at] is :shared(a, b) {
      prove beds_for(rooms, a) > 0 and beds_for(rooms, b) > 0

      // That would be a second bed.
      prove beds_in(rooms[at], only) > 0
      prove beds_for(rooms.without(at), only) > 0
    }
  }
}

proof fn reason_is_true(only: Sleeper, everyone: [Sleeper], rooms: [Room]) {
  require is_a_household(everyone), is_arrangement(rooms, everyone), no_singles_may_share(rooms)
  require rooms.has(:single(only))
  claim is_true(why_alone(only, everyone), only, everyone, rooms)

  prove every other in everyone {
    if other != only and may_share(only, other) { has_roommate(rooms, other) }
  }

  prove every other in everyone {
    if other.stage == :adult and are_partners(only.person, other.person) {
      not may_share(only, other)
    }
  } by {
    partner_may_not_share(only, other, everyone, rooms)
  }
}

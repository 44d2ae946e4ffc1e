// The house: the bedrooms that a household qualifies for on one day, and who sleeps in each.
import time { Date }
import ./household { Household }
import ./pairing {
  Room, arrange, arrange_around, beds_for, is_arrangement, lists_older_first, need_at_least,
  no_singles_may_share,
}
import ./policy { Sleeper, sleeper_on }

pub data House { rooms: List<Room>, has_caregiver_room: Bool }

pub fn House.bedrooms(self) -> Int { @rooms.size + Int(@has_caregiver_room) }

pub spec fn counted_on(home: Household, day: Date) -> [Sleeper] {
  home.people.filter(person => person.is_counted_on(day)).map(person => sleeper_on(person, day))
}

// The people who are counted fit in this many bedrooms and no fewer, with one for any caregiver.
pub spec fn qualifies_for(home: Household, day: Date, bedrooms: Int) -> Bool {
  has_caregiver = home.people.any(person => person.needs_caregiver_room_on(day))
  is_fewest(counted_on(home, day), bedrooms - Int(has_caregiver))
}

pub spec fn is_fewest(sleepers: [Sleeper], room_count: Int) -> Bool {
  opaque

  need_at_least(sleepers, room_count)
    and any rooms: List<Room> { is_arrangement(rooms, sleepers) and rooms.size == room_count }
}

pub fn sleepers_on(home: Household, day: Date) -> List<Sleeper> {
  claim result == counted_on(home, day)
  claim every person in home.people {
    result.count_of(sleeper_on(person, day)) == Int(person.is_counted_on(day))
  }

  home.people.filter(person => person.is_counted_on(day)).map(person => sleeper_on(person, day))
}

pub fn house_on(home: Household, day: Date) -> House {
  // Everyone who is counted is in exactly one bedroom, and anyone else is in none.
  claim every person in home.people {
    beds_for(result.rooms, sleeper_on(person, day)) == Int(person.is_counted_on(day))
  }

  claim is_arrangement(result.rooms, sleepers_on(home, day))
  claim need_at_least(sleepers_on(home, day), result.rooms.size)
  claim no_singles_may_share(result.rooms)
  claim every room in result.rooms { lists_older_first(room) }
  claim result.has_caregiver_room == any person in home.people {
    person.lives_here_on(day) and person.nights_here() >= 7 and person.care == :regular
  }

  // Unless it has a chosen pair together, it's the house that the family would get with no choice.
  claim (home.chosen_pair is some(pair) and result.rooms.any(room => room.is_shared_by(pair)))
    or result.rooms == arrange(sleepers_on(home, day))

  House {
    rooms: arrange_around(home.chosen_pair, sleepers_on(home, day)),
    has_caregiver_room: home.people.any(person => person.needs_caregiver_room_on(day)),
  }
}

pub fn bedrooms_on(home: Household, day: Date) -> Int {
  claim qualifies_for(home, day, result)

  house_on(home, day).bedrooms()
}

// The two may have chosen different pairs, or none, so a choice never changes the count either.
pub proof fn order_of_people_is_ignored(a: Household, b: Household, day: Date) {
  require is_permutation(a.people, b.people)
  claim bedrooms_on(a, day) == bedrooms_on(b, day)

  // Each one's rooms would do for the other, so neither can have more.
  prove is_permutation(sleepers_on(a, day), sleepers_on(b, day))
  prove is_arrangement(house_on(a, day).rooms, sleepers_on(b, day))
  prove is_arrangement(house_on(b, day).rooms, sleepers_on(a, day))
}

// Nobody affects the count before they arrive or once they've left, whatever their answers are.
pub proof fn only_residents_matter(a: Household, b: Household, day: Date) {
  require every person in a.people {
    if person.lives_here_on(day) { b.people.has(person) }
  }

  require every person in b.people {
    if person.lives_here_on(day) { a.people.has(person) }
  }

  claim bedrooms_on(a, day) == bedrooms_on(b, day)

  prove every sleeper: Sleeper {
    sleepers_on(a, day).count_of(sleeper) == sleepers_on(b, day).count_of(sleeper)
  } by {
    if sleepers_on(a, day).has(sleeper) or sleepers_on(b, day).has(sleeper) {
      prove sleeper == sleeper_on(sleeper.person, day) and sleeper.person.is_counted_on(day)
      prove a.people.has(sleeper.person) and b.people.has(sleeper.person)
    }
  }

  prove is_arrangement(house_on(a, day).rooms, sleepers_on(b, day))
  prove is_arrangement(house_on(b, day).rooms, sleepers_on(a, day))
}

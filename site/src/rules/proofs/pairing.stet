part of pairing

// This shows that pairing the oldest first never wastes a room. Take any arrangement at all, and
// move the first pair into a room together. The roommates whom they leave may share with each
// other, so the move needs no extra room. The same then goes for everyone who is left.

spec fn is_no_younger(a: Sleeper, b: Sleeper) -> Bool {
  Int(a.stage) > Int(b.stage) or (a.stage == b.stage and a.person.born <= b.person.born)
}

spec fn is_oldest_first(sleepers: [Sleeper]) -> Bool {
  every later in 0..sleepers.size {
    every earlier in 0..later { is_no_younger(sleepers[earlier], sleepers[later]) }
  }
}

// Nobody is left alone who could share, and a pair strands nobody.
spec fn is_safe_choice(room: Room, others: [Sleeper]) -> Bool {
  match room {
    :single(only) => every other in others { not may_share(only, other) }
    :shared(a, b) => every c in others {
      every d in others {
        if may_share(a, c) and may_share(b, d) { may_share(c, d) }
      }
    }
  }
}

spec fn room_of(rooms: [Room], sleeper: Sleeper) -> Int {
  require beds_for(rooms, sleeper) > 0
  claim 0 <= result < rooms.size and beds_in(rooms[result], sleeper) > 0

  rooms.find_where(room => beds_in(room, sleeper) > 0) else 0
}

spec fn roommate(room: Room, sleeper: Sleeper) -> Sleeper? {
  match room {
    :single(_) => none
    :shared(a, b) => if a == sleeper { b } else { a }
  }
}

spec fn together(first: Sleeper?, second: Sleeper?) -> [Room] {
  match (first, second) {
    (some(a), some(b)) => [Room.shared(a, b)]
    (some(only), none) | (none, some(only)) => [Room.single(only)]
    (none, none) => []
  }
}

spec fn is_split(all: [Sleeper], room: Room, others: [Sleeper]) -> Bool {
  every sleeper: Sleeper {
    all.count_of(sleeper) == beds_in(room, sleeper) + others.count_of(sleeper)
  }
}

proof fn bound_applies(sleepers: [Sleeper], least: Int, rooms: [Room]) {
  require need_at_least(sleepers, least), is_arrangement(rooms, sleepers)
  claim rooms.size >= least
}

proof fn move_single_out(
  all: [Sleeper],
  only: Sleeper,
  others: [Sleeper],
  least: Int,
  rooms: [Room],
) {
  require is_split(all, :single(only), others), is_safe_choice(:single(only), others)
  require need_at_least(others, least), is_arrangement(rooms, all)
  claim rooms.size > least

  at = room_of(rooms, only)
  if roommate(rooms[at], only) is some(other) {
    prove beds_for(rooms, other) >= beds_in(rooms[at], other)

    // A roommate would be one of the others, none of whom is allowed. So there can't be one.
    prove others.has(other)
  }

  bound_applies(others, least, rooms.without(at))
}

proof fn move_pair_out(
  all: [Sleeper],
  a: Sleeper,
  b: Sleeper,
  others: [Sleeper],
  least: Int,
  rooms: [Room],
) {
  require is_split(all, :shared(a, b), others), is_safe_choice(:shared(a, b), others)
  require need_at_least(others, least), is_arrangement(rooms, all)
  claim rooms.size > least

  at_a = room_of(rooms, a)
  left_by_a = roommate(rooms[at_a], a)
  rest = rooms.without(at_a)
  if left_by_a == b {
    bound_applies(others, least, rest)
  } else {
    at_b = room_of(rest, b)
    left_by_b = roommate(rest[at_b], b)
    if left_by_a is some(c) and left_by_b is some(d) {
      prove beds_for(rest.without(at_b), c) >= 0 and beds_for(rest.without(at_b), d) >= 0
      prove others.has(c) and others.has(d)
      prove may_share(a, c) and may_share(b, d)
    }

    bound_applies(others, least, rest.without(at_b) + together(left_by_a, left_by_b))
  }
}

proof fn first_room_is_needed(all: [Sleeper], first: Room, others: [Sleeper], least: Int) {
  require is_split(all, first, others), is_safe_choice(first, others), need_at_least(others, least)
  claim need_at_least(all, least + 1)

  prove every rooms: List<Room> {
    if is_arrangement(rooms, all) { rooms.size > least }
  } by {
    match first {
      :single(only) => move_single_out(all, only, others, least, rooms)
      :shared(a, b) => move_pair_out(all, a, b, others, least, rooms)
    }
  }
}

// Take any arrangement that has the chosen two together. Its other rooms hold just the others, so
// arranging those by themselves takes no more.
pub proof fn pair_is_kept_if_it_fits(pair: Pair, sleepers: [Sleeper], rooms: [Room], at: Int) {
  require is_arrangement(rooms, sleepers), 0 <= at < rooms.size, rooms[at].is_shared_by(pair)
  require every sleeper: Sleeper {
    if pair.has(sleeper.person.name) { sleepers.count_of(sleeper) == beds_in(rooms[at], sleeper) }
  }

  claim if arrange_around(pair, sleepers) returns kept {
    rooms.size > kept.size or kept.any(room => room.is_shared_by(pair))
  }

  two = sleepers.filter(it => pair.has(it.person.name))
  others = sleepers.filter(it => not pair.has(it.person.name))
  prove is_split(sleepers, rooms[at], others)
  prove is_arrangement([rooms[at]], two)
  prove is_arrangement(rooms.without(at), others)
  if rooms[at] is :shared(a, b) and arrange(two) returns theirs {
    bound_applies(two, theirs.size, [rooms[at]])
    prove beds_for(theirs, a) > 0 and beds_for(theirs, b) > Int(a == b)
    prove theirs.size == 1 and theirs[0].is_shared_by(pair)
  }

  if arrange(others) returns rest { bound_applies(others, rest.size, rooms.without(at)) }
}

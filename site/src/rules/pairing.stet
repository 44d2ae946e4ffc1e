// Pairs people into the fewest bedrooms. The oldest who is waiting shares with the next oldest who
// is allowed, and so on down. That wouldn't be best under every policy, but proofs/pairing.stet
// shows that it is under this one.
import time { Date }
import ./household { Pair }
import ./policy { Sleeper, may_share }

part proofs/pairing

pub type Room = single(Sleeper) | shared(Sleeper, Sleeper)

pub fn Room.names(self) -> List<Text> {
  match self {
    :single(only) => [only.person.name]
    :shared(a, b) => [a.person.name, b.person.name]
  }
}

pub fn Room.is_shared_by(self, pair: Pair) -> Bool {
  self is :shared(a, b) and pair.has(a.person.name) and pair.has(b.person.name)
}

fn Room.oldest(self) -> read Sleeper {
  match self {
    :single(oldest) | :shared(oldest, _) => oldest
  }
}

pub spec fn beds_in(room: Room, sleeper: Sleeper) -> Int {
  match room {
    :single(only) => Int(only == sleeper)
    :shared(a, b) => Int(a == sleeper) + Int(b == sleeper)
  }
}

pub spec fn beds_for(rooms: [Room], sleeper: Sleeper) -> Int {
  rooms.sum(room => beds_in(room, sleeper))
}

pub spec fn is_allowed(room: Room) -> Bool {
  if room is :shared(a, b) { may_share(a, b) } else { true }
}

// Each of the sleepers has one bed, nobody else has any, and every pair may share.
pub spec fn is_arrangement(rooms: [Room], sleepers: [Sleeper]) -> Bool {
  (every sleeper: Sleeper { beds_for(rooms, sleeper) == sleepers.count_of(sleeper) })
    and every room in rooms { is_allowed(room) }
}

pub spec fn need_at_least(sleepers: [Sleeper], room_count: Int) -> Bool {
  every rooms: List<Room> {
    if is_arrangement(rooms, sleepers) { rooms.size >= room_count }
  }
}

pub spec fn no_singles_may_share(rooms: [Room]) -> Bool {
  every i, first in rooms {
    every j, second in rooms {
      if i != j and first is :single(a) and second is :single(b) { not may_share(a, b) }
    }
  }
}

pub spec fn lists_older_first(room: Room) -> Bool {
  if room is :shared(a, b) { is_no_younger(a, b) } else { true }
}

pub fn arrange(sleepers: [Sleeper]) -> List<Room> {
  claim is_arrangement(result, sleepers)
  claim need_at_least(sleepers, result.size)
  claim no_singles_may_share(result)
  claim every room in result { lists_older_first(room) }

  pair_up(sleepers.sorted_by(it => seniority(it)))
}

// Names settle the order of twins, so that the order of the list never does.
fn seniority(sleeper: Sleeper) -> (Int, Date, Str) {
  (-Int(sleeper.stage), sleeper.person.born, sleeper.person.name[..])
}

// Gives a chosen pair one room and arranges the others around them, unless the two may not share or
// that would take another room.
pub fn arrange_around(chosen: Pair?, sleepers: [Sleeper]) -> List<Room> {
  claim is_arrangement(result, sleepers)
  claim result.size == arrange(sleepers).size
  claim no_singles_may_share(result)
  claim every room in result { lists_older_first(room) }
  claim (chosen is some(pair) and result.any(room => room.is_shared_by(pair)))
    or result == arrange(sleepers)

  usual = arrange(sleepers)
  pair = chosen else return usual
  [theirs] = arrange(sleepers.filter(it => pair.has(it.person.name))) else return usual
  if not theirs.is_shared_by(pair) { return usual }

  var rooms = arrange(sleepers.filter(it => not pair.has(it.person.name)))
  if rooms.size + 1 > usual.size { return usual }
  rooms.insert(rooms.count(room => seniority(room.oldest()) < seniority(theirs.oldest())), theirs)
  rooms
}

fn pair_up(waiting: [Sleeper]) -> List<Room> {
  proved require is_oldest_first(waiting)
  claim is_arrangement(result, waiting)
  claim need_at_least(waiting, result.size)
  claim no_singles_may_share(result)
  claim every room in result { lists_older_first(room) }

  if waiting.is_empty() { return [] }
  oldest = waiting[0]
  var others: List<Sleeper> = waiting[1..]
  room: Room = match find_roommate(oldest, others) {
    some(at) => :shared(oldest, others.remove(at))
    none => :single(oldest)
  }

  var rooms = pair_up(others)
  prove every later in rooms {
    if later is :single(only) { beds_for(rooms, only) > 0 and others.has(only) }
  }

  proof first_room_is_needed(waiting, room, others, rooms.size)
  rooms.insert(0, room)
  rooms
}

// Finds the first who may share. Small children are kept with their own gender where they can be,
// so that fewer of them have to move at 10.
fn find_roommate(oldest: Sleeper, others: [Sleeper]) -> Size? {
  alike =
    others.find_where(it => may_share(oldest, it) and it.person.gender == oldest.person.gender)
  if alike is some(at) { return at }
  others.find_where(it => may_share(oldest, it))
}

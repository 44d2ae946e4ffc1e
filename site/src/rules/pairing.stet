// Pairs people into bedrooms.
import ./policy { Sleeper, may_share }

pub type Room = single(Sleeper) | shared(Sleeper, Sleeper)

pub spec fn beds_in(room: Room, sleeper: Sleeper) -> Int {
  match room {
    :single(only) => Int(only == sleeper)
    :shared(a, b) => Int(a == sleeper) + Int(b == sleeper)
  }
}

pub spec fn beds_for(rooms: [Room], sleeper: Sleeper) -> Int {
  rooms.sum(room => beds_in(room, sleeper))
}

pub spec fn is_allowed(room: Room) -> Bool {
  if room is :shared(a, b) { may_share(a, b) } else { true }
}

// Each of the sleepers has one bed, nobody else has any, and every pair may share.
pub spec fn is_arrangement(rooms: [Room], sleepers: [Sleeper]) -> Bool {
  (every sleeper: Sleeper { beds_for(rooms, sleeper) == sleepers.count_of(sleeper) })
    and every room in rooms { is_allowed(room) }
}

pub fn arrange(sleepers: [Sleeper]) -> List<Room> {
  claim is_arrangement(result, sleepers)

  // Names settle the order of twins, so that the order of entry never does.
  pair_up(sleepers.sorted_by(it => (-Int(it.stage), it.person.born, it.person.name[..])))
}

fn pair_up(waiting: [Sleeper]) -> List<Room> {
  claim is_arrangement(result, waiting)

  if waiting.is_empty() { return [] }
  oldest = waiting[0]
  var others: List<Sleeper> = waiting[1..]
  room: Room = match find_roommate(oldest, others) {
    some(at) => :shared(oldest, others.remove(at))
    none => :single(oldest)
  }

  var rooms = pair_up(others)
  rooms.insert(0, room)
  rooms
}

// Finds the first who may share. Small children are kept with their own gender where they can be,
// so that fewer of them have to move at 10.
fn find_roommate(oldest: Sleeper, others: [Sleeper]) -> Size? {
  alike =
    others.find_where(it => may_share(oldest, it) and it.person.gender == oldest.person.gender)
  if alike is some(at) { return at }
  others.find_where(it => may_share(oldest, it))
}

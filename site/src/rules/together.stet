// Which two children a family may keep together, and why the house may still have them apart.
import time { Date }
import ./ages { age_on, eve_of }
import ./forecast { Forecast, is_between, is_unchanged, next_day_to_check }
import ./house { counted_on, house_on, sleepers_on }
import ./household { Household, Pair }
import ./pairing { Room, arrange_around, beds_for, is_arrangement, pair_is_kept_if_it_fits }
import ./people { Person }
import ./policy { Sleeper, Verdict, judge, may_share, sleeper_on }

part proofs/together

pub fn children_to_choose(home: Household, today: Date) -> List<Person> {
  claim result
    == home.people.filter(it => age_on(it.born, today) < 18 and not it.has_left_by(today))

  home.people.filter(it => not it.is_adult_on(today) and not it.has_left_by(today))
}

// A saved choice stays on offer whatever becomes of the children, so that it can be taken back.
pub fn is_choice_offered(home: Household, today: Date) -> Bool {
  claim result == (children_to_choose(home, today).size >= 3 or home.chosen_pair is not none)

  home.chosen_pair is not none or children_to_choose(home, today).size >= 3
}

// Returns false, and changes nothing, unless these are two different children who may be chosen.
pub fn keep_together(edit home: Household, first: Str, second: Str, today: Date) -> Bool {
  claim result
    == (first != second
      and (any child in children_to_choose(old home, today) { child.name == first })
      and any child in children_to_choose(old home, today) { child.name == second })
  claim home.people == old home.people
  claim home.chosen_pair == (if result { Pair { first, second } } else { old home.chosen_pair })

  children = children_to_choose(home, today)
  can_choose = first != second
    and children.any(child => child.name == first)
    and children.any(child => child.name == second)
  if can_choose { home.choose_pair(first, second) }
  can_choose
}

pub type Obstacle = not_counted(List<Person>) | not_allowed(Verdict) | takes_another_room

// What each obstacle says of the two children.
spec fn is_true(obstacle: Obstacle, a: Person, b: Person, home: Household, day: Date) -> Bool {
  are_counted = a.is_counted_on(day) and b.is_counted_on(day)
  match obstacle {
    :not_counted(children) => not children.is_empty()
      and every child in children { (child == a or child == b) and not child.is_counted_on(day) }
    :not_allowed(verdict) => are_counted
      and verdict == judge(sleeper_on(a, day), sleeper_on(b, day))
      and not verdict.is_allowed
    :takes_another_room => are_counted
      and may_share(sleeper_on(a, day), sleeper_on(b, day))
      and every rooms: List<Room> {
        if is_arrangement(rooms, sleepers_on(home, day)) and has_together(rooms, a, b) {
          rooms.size > house_on(home, day).rooms.size
        }
      }
  }
}

spec fn has_together(rooms: [Room], a: Person, b: Person) -> Bool {
  any room in rooms {
    room is :shared(x, y)
      and ((x.person == a and y.person == b) or (x.person == b and y.person == a))
  }
}

// Returns none if there's no choice, or the house has the two together.
pub fn why_apart(home: Household, day: Date) -> Obstacle? {
  // They're never apart without a true reason, so they're together whenever the policy has room.
  claim if home.chosen_children() is some((a, b)) {
    (result is none) == has_together(house_on(home, day).rooms, a, b)
      and if result is some(obstacle) { is_true(obstacle, a, b, home, day) }
  } else {
    result is none
  }

  pair = try home.chosen_pair
  (a, b) = try home.chosen_children()
  rooms = house_on(home, day).rooms
  proof their_room_is_known_by_name(home, day, pair, a, b, rooms)
  if rooms.any(room => room.is_shared_by(pair)) { return none }

  missing: List<Person> = [a, b].filter(child => not child.is_counted_on(day))
  if not missing.is_empty() { return :not_counted(missing) }

  verdict = judge(sleeper_on(a, day), sleeper_on(b, day))
  if not verdict.is_allowed { return :not_allowed(verdict) }

  prove every others: List<Room> {
    if is_arrangement(others, sleepers_on(home, day)) and has_together(others, a, b) {
      others.size > rooms.size
    }
  } by {
    they_are_together_if_they_fit(home, day, pair, a, b, others)
  }

  :takes_another_room
}

pub data Parting { day: Date, obstacle: Obstacle }

// Finds when a chosen pair who are together on this day are next apart. That needn't change the
// count, so it may fall between the forecast's entries.
pub fn next_parting(home: Household, day: Date, forecast: Forecast) -> Parting? {
  spec are_together = home.chosen_pair is not none and why_apart(home, day) is none
  claim if result is some(parting) {
    are_together
      and parting.day > day
      and not forecast.has_ended_by(parting.day)
      and why_apart(home, parting.day) == parting.obstacle
  }

  // No earlier day has them apart. If no day is given, none does before the forecast ends.
  claim every later: Date {
    if are_together and is_between(day, later, result?.day) and not forecast.has_ended_by(later) {
      why_apart(home, later) is none
    }
  }

  // A child who had a bed can only lose it by moving out.
  claim if result is some(parting) and parting.obstacle is :not_counted(children) {
    every child in children { child.plans.moves_out == parting.day }
  }

  if home.chosen_pair is none or why_apart(home, day) is not none { return none }
  var reached = day
  while next_day_to_check(home, reached) is some(next) and not forecast.has_ended_by(next) {
    invariant reached >= day
    invariant every later: Date {
      if day <= later <= reached { why_apart(home, later) is none }
    }

    proof together_until_the_next_check(home, reached)
    if why_apart(home, next) is some(obstacle) {
      proof only_a_move_takes_a_bed(home, reached, next)
      return Parting { day: next, obstacle }
    }

    reached = next
  }

  proof together_until_the_next_check(home, reached)
  none
}

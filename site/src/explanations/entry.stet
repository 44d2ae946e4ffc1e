// What an entry of the forecast says.
import time { Date }
import ../rules/ages { age_on, eve_of }
import ../rules/causes { Cause, adults_just_in_time }
import ../rules/house { house_on, sleepers_on }
import ../rules/household { Household }
import ../rules/pairing { Room }
import ../rules/people { Event, Person }
import ../rules/policy { Sleeper }
import ../rules/reasons { Candidates, why_alone }
import ../words
import ./chosen_pair { explain_apart }
import ./rooms {
  explain_candidates, explain_caregiver_room, explain_single, explain_too_few_nights,
}
import ./rule_book { Explanation, because, grounds_for, grounds_for_sharing }

table verbs_for(event: Event) -> (Str, Str) {
  :due      => ("is due", "are due")
  :move_in  => ("moves in", "move in")
  :move_out => ("moves out", "move out")
}

// Names everyone who arrives or leaves on this day, and then the birthdays that matter.
pub fn entry_title(home: Household, day: Date, causes: [Cause]) -> Text {
  var titles = List<Text>()
  for event in Event.all {
    names: List<Text> = home.people.filter(it => it.date_of(event) == day).map(it => it.name)
    (singular, plural) = verbs_for(event)
    if not names.is_empty() { titles.push(words.clause(names.sorted(), singular, plural)) }
  }

  var names_by_age = Map<Int, List<Text>>()
  for cause in causes {
    names_by_age.get_or_insert(cause.age, []).extend(cause.turning)
  }

  for adult in adults_just_in_time(home, day).sorted_by(it => it.name[..]) {
    edit names = names_by_age.get_or_insert(age_on(adult.born, day), [])
    if not names.has(adult.name) { names.push(adult.name) }
  }

  for age, names in names_by_age { titles.push("{words.clause(names, "turns", "turn")} {age}") }
  titles.join(", and ")
}

// Says what this day means for each person who arrives or leaves, and for those who stay.
pub fn explain_events(home: Household, day: Date, causes: [Cause]) -> List<Explanation> {
  people = home.people.filter(it => it.has_event_on(day)).sorted_by(it => it.name[..])
  if people.is_empty() { return [] }

  house = house_on(home, day)
  everyone = sleepers_on(home, day)
  var explanations =
    people.filter(it => not it.is_counted_on(day)).map(it => explain_no_bed(it, day))
  for room in house.rooms {
    if has_arrival(room, day) { explanations.append(explain_arrival(room, everyone, causes)) }
  }

  eve = eve_of(day) else panic("an entry comes after today")
  had_caregiver_room = home.people.any(it => it.needs_caregiver_room_on(eve))
  if house.has_caregiver_room and not had_caregiver_room {
    explanations.push(explain_caregiver_room(everyone, day))
  } else if had_caregiver_room and not house.has_caregiver_room {
    explanations.push(Explanation("The caregiver’s room is no longer needed.", :caregivers))
  }

  if not adults_just_in_time(home, day).is_empty() {
    explanations.push(
      Explanation("That 18th birthday means that an adult still lives here full time.", :applicant)
    )
  }

  explanations
}

// An entry needs that line too, if it gives another roommate or a room alone to one of the two. So
// does one that parts them from another roommate, since the two may have parted with no entry.
pub fn explain_apart_in_entry(home: Household, day: Date, causes: [Cause]) -> Explanation? {
  pair = try home.chosen_pair

  // The entry says just once that the two can't share.
  if causes.any(it => it.pair.has_both(pair) and not it.were_roommates(home, day)) { return none }

  are_counted = home.people.all(it => it.is_counted_on(day) or not pair.has(it.name))
  has_other_roommate = causes.any(
    it => pair.has(it.pair.first) != pair.has(it.pair.second)
      and (are_counted or not it.ends_sharing)
  )
  has_room_shown = house_on(home, day).rooms
    .any(room => has_arrival(room, day) and room.names().any(name => pair.has(name)))
  if has_other_roommate or has_room_shown { explain_apart(home, day) } else { none }
}

pub fn explain_end(last_count: Int) -> Explanation {
  Explanation(
    "You qualify for {words.bedrooms(last_count)} up to the day before. No count is given from this day, because no adult lives here full time.",
    :applicant,
  )
}

fn has_arrival(room: Room, day: Date) -> Bool {
  match room {
    :single(only) => only.person.has_event_on(day)
    :shared(a, b) => a.person.has_event_on(day) or b.person.has_event_on(day)
  }
}

fn explain_arrival(room: Room, everyone: [Sleeper], causes: [Cause]) -> List<Explanation> {
  match room {
    :single(only) => explain_lone_arrival(only, everyone, causes)
    :shared(a, b) => [
      because("{a.person.name} and {b.person.name} share,", grounds_for_sharing(a, b)),
    ]
  }
}

// A cause has a sentence of its own, so this doesn't say again that those two can't share.
fn explain_lone_arrival(only: Sleeper, everyone: [Sleeper], causes: [Cause]) -> List<Explanation> {
  name = only.person.name
  pair =
    causes.first_where(it => it.pair.has(name))?.pair else return explain_single(only, everyone)
  match why_alone(only, everyone) {
    :only_child => []
    :partner_is_under_18(partner) if pair.has(partner) => []
    :no_child_is_free(groups) => groups
      .map(group => Candidates { ..group, names: group.names.filter(it => not pair.has(it)) })
      .filter(group => not group.names.is_empty())
      .map(group => explain_candidates(name, group, everyone))
    else => explain_single(only, everyone)
  }
}

fn explain_no_bed(person: Person, day: Date) -> Explanation {
  if explain_too_few_nights(person, day) is some(explanation) { return explanation }
  if not person.has_enough_nights() {
    return Explanation("{person.name} isn’t counted either before or after this day.", :two_homes)
  }

  when = if person.has_left_by(day) { "from this day" } else { "until they move in" }
  Explanation("{person.name} isn’t counted {when}.", :moves)
}

pub fn explain_cause(cause: Cause, home: Household, day: Date) -> Explanation {
  (older, younger) = (cause.pair.first, cause.pair.second)
  grounds = grounds_for(cause.verdict, home.people.filter(it => cause.pair.has(it.name)))
  if not cause.ends_sharing {
    return Explanation("{younger} is now old enough to share with {older}.", grounds.rule)
  }

  cannot = if cause.were_roommates(home, day) { "can no longer" } else { "can’t" }
  because("{older} and {younger} {cannot} share,", grounds)
}

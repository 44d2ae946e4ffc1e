// What an entry of the forecast explains. The words for each topic are in entry.stet.
import time { Date }
import ../rules/ages { eve_of }
import ../rules/causes { Cause, adults_just_in_time }
import ../rules/forecast { has_event_on }
import ../rules/house { house_on, sleepers_on }
import ../rules/household { Household, Pair }
import ../rules/people { Person }
import ../rules/policy { Sleeper }
import ../rules/reasons { Candidates, Reason, why_alone }

// An entry has the topics of its due dates and moves, then of its birthdays, then of a chosen pair.
pub type Topic =
  | no_bed(Person)                    // They're due or they move, and aren't counted that day.
  | arrival_shares(Sleeper, Sleeper)  // One or both of them have just arrived.
  | arrival_alone(Person, Reason)
  | caregiver_room_comes
  | caregiver_room_goes
  | adult_just_in_time  // Without this 18th birthday, the forecast would end.
  | can_now_share(Cause)
  | can_no_longer_share(Cause)  // The house had the two in one room the day before.
  | cannot_share(Cause)         // It didn't, since people are coming and going too.
  | chosen_pair(Pair)           // Why the two aren't together, if they aren't.

pub fn topics_on(home: Household, day: Date, causes: [Cause]) -> List<Topic> {
  var topics = event_topics(home, day) + causes.map(cause => birthday_topic(cause, home, day))
  if home.chosen_pair is some(pair) {
    are_counted = home.people.all(it => it.is_counted_on(day) or not pair.has(it.name))
    if topics.any(topic => calls_for_line(topic, pair, are_counted)) {
      topics.push(:chosen_pair(pair))
    }
  }

  say_once(topics)
}

fn event_topics(home: Household, day: Date) -> List<Topic> {
  if not has_event_on(home, day) { return [] }

  var topics = home.people
    .filter(it => it.has_event_on(day) and not it.is_counted_on(day))
    .sorted_by(it => it.name[..])
    .map(person => Topic.no_bed(person))

  house = house_on(home, day)
  everyone = sleepers_on(home, day)
  for room in house.rooms {
    match room {
      :single(only) if only.person.has_event_on(day) =>
        topics.push(:arrival_alone(only.person, why_alone(only, everyone)))
      :shared(a, b) if a.person.has_event_on(day) or b.person.has_event_on(day) =>
        topics.push(:arrival_shares(a, b))
      else => {}
    }
  }

  eve = eve_of(day) else panic("an entry comes after today")
  had_caregiver_room = home.people.any(it => it.needs_caregiver_room_on(eve))
  if house.has_caregiver_room and not had_caregiver_room { topics.push(:caregiver_room_comes) }
  if had_caregiver_room and not house.has_caregiver_room { topics.push(:caregiver_room_goes) }
  if not adults_just_in_time(home, day).is_empty() { topics.push(:adult_just_in_time) }
  topics
}

fn birthday_topic(cause: Cause, home: Household, day: Date) -> Topic {
  if not cause.ends_sharing { return :can_now_share(cause) }
  if cause.were_roommates(home, day) { :can_no_longer_share(cause) } else { :cannot_share(cause) }
}

// Whether this topic would leave the family asking why their chosen pair aren't together.
fn calls_for_line(topic: Topic, chosen: Pair, are_both_counted: Bool) -> Bool {
  match topic {
    // It gives one of the two a room.
    :arrival_alone(only, _) => chosen.has(only.name)
    :arrival_shares(a, b) => chosen.has(a.person.name) or chosen.has(b.person.name)
    :can_now_share(cause) => chosen.has_just_one(cause.pair)

    // It parts one of them from someone else. The two may have parted earlier, with no entry.
    :can_no_longer_share(cause) | :cannot_share(cause) =>
      are_both_counted and chosen.has_just_one(cause.pair)
    else => false
  }
}

// Where a birthday's sentence says "can't share" of two, no other sentence says so again.
fn say_once(topics: [Topic]) -> List<Topic> {
  said: List<Pair> =
    topics.filter_map(it => if it is :cannot_share(cause) { cause.pair } else { none })
  topics.filter_map(topic => match topic {
    :chosen_pair(chosen) if said.any(pair => pair.has_both(chosen)) => none
    :arrival_alone(only, reason) if said.first_where(it => it.has(only.name)) is some(pair) =>
      leaving_out(pair, reason).map(rest => Topic.arrival_alone(only, rest))
    else => some(topic)
  })
}

// One of the pair sleeps alone for this reason. Returns the part of it that isn't about the other.
fn leaving_out(pair: Pair, reason: Reason) -> Reason? {
  match reason {
    :only_child => none  // The other has just turned 18.
    :partner_is_under_18(partner) if pair.has(partner) => none
    :no_child_is_free(groups) => :no_child_is_free(
      groups
        .map(group => Candidates { ..group, names: group.names.filter(it => not pair.has(it)) })
        .filter(group => not group.names.is_empty())
    )
    else => reason
  }
}

// The reason for each room of the house, and for each person who has no bed in it.
import locale
import time { Date }
import ../rules/pairing { Room }
import ../rules/people { Person }
import ../rules/policy { Sleeper }
import ../rules/reasons { Candidates, Reason, why_alone }
import ../words
import ./rule_book { Explanation, because, grounds_for, grounds_for_sharing }

pub fn explain_room(room: Room, everyone: [Sleeper]) -> List<Explanation> {
  claim not result.is_empty()

  match room {
    :single(only) => explain_alone(only.person.name, why_alone(only, everyone), everyone)
    :shared(a, b) => [because("They share", grounds_for_sharing(a, b))]
  }
}

pub fn explain_alone(name: Str, reason: Reason, everyone: [Sleeper]) -> List<Explanation> {
  match reason {
    :medical_need => [Explanation("{name} needs to sleep alone.", :sleeping_alone)]
    :partner_sleeps_alone(partner) => [
      Explanation("{name} could share only with {partner}, who needs to sleep alone.", :adults),
    ]
    :partner_is_under_18(partner) => [
      Explanation("{name} can’t share with {partner}, who is under 18.", :adults),
    ]
    :single_adult => [
      Explanation("{name} is an adult with no partner here to share with.", :adults),
    ]
    :only_child => [
      Explanation("{name} is the only child counted, and can’t share with an adult.", :adults),
    ]
    :no_child_is_free(groups) => groups.map(group => explain_candidates(name, group, everyone))
  }
}

fn explain_candidates(name: Str, group: Candidates, everyone: [Sleeper]) -> Explanation {
  others = words.list(group.names, "or")
  if group.verdict.is_allowed {
    return Explanation(
      "{name} could share with {others}, but that would leave someone else alone.",
      :fewest_rooms,
    )
  }

  people: List<Person> =
    everyone.map(it => it.person).filter(it => it.name == name or group.names.has(it.name))
  because("{name} can’t share with {others},", grounds_for(group.verdict, people))
}

pub fn explain_caregiver_room(everyone: [Sleeper], day: Date) -> Explanation {
  cared_for = everyone.filter(it => it.person.needs_caregiver_room_on(day))
  names = words.list(cared_for.map(it => "{it.person.name}"), "and")
  Explanation("A caregiver stays for {names} at least 3 nights a week.", :caregivers)
}

// Returns none for someone who lives here that day.
pub fn explain_absence(person: Person, day: Date) -> Explanation? {
  (event, date) = try person.why_away_on(day)
  written = locale.date(date, :long)
  match event {
    :due => Explanation("{person.name} is due on {written}.", :babies)
    :move_in => Explanation("{person.name} moves in on {written}.", :moves)
    :move_out => Explanation("{person.name} moved out on {written}.", :moves)
  }
}

// Returns none unless they live here that day, and have too few nights to be counted.
pub fn explain_too_few_nights(person: Person, day: Date) -> Explanation? {
  if not person.lives_here_on(day) or person.has_enough_nights() { return none }
  Explanation(words.custody(person, day), :two_homes)
}

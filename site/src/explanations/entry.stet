// The words of the forecast's entries. Which topics an entry has is worked out in topics.stet.
import time { Date }
import ../rules/ages { age_on }
import ../rules/causes { Cause, adults_just_in_time, causes_of }
import ../rules/forecast { Entry }
import ../rules/house { sleepers_on }
import ../rules/household { Household }
import ../rules/people { Event, Person }
import ../rules/policy { Sleeper }
import ../words
import ./chosen_pair { explain_apart }
import ./rooms { explain_alone, explain_caregiver_room, explain_too_few_nights }
import ./rule_book { Explanation, Grounds, because, grounds_for, grounds_for_sharing }
import ./topics { Topic, topics_on }

// All that an entry says under its date.
pub data EntryText {
  title: Text,    // What happens, as in "Gran moves out, and Di turns 10."
  outcome: Text,  // What that does to the count, as in "It stays at 3 bedrooms."
  explanations: List<Explanation>,
}

pub fn explain_entry(entry: Entry, home: Household) -> EntryText {
  day = entry.day
  causes = causes_of(home, day)
  everyone = sleepers_on(home, day)
  EntryText {
    title: title_for(home, day, causes),
    outcome: words.count_change(entry.from, entry.to),
    explanations: topics_on(home, day, causes)
      .flat_map(it => explain_topic(it, home, day, everyone)),
  }
}

pub fn explain_end(end: Date, last_count: Int, home: Household) -> EntryText {
  EntryText {
    title: title_for(home, end, []),
    outcome: "The forecast ends.",
    explanations: [
      Explanation(
        "You qualify for {words.bedrooms(last_count)} up to the day before. No count is given from this day, because no adult lives here full time.",
        :applicant,
      ),
    ],
  }
}

table verbs_for(event: Event) -> (Str, Str) {
  :due      => ("is due", "are due")
  :move_in  => ("moves in", "move in")
  :move_out => ("moves out", "move out")
}

// Names everyone who arrives or leaves on this day, and then the birthdays that matter.
fn title_for(home: Household, day: Date, causes: [Cause]) -> Text {
  var titles = List<Text>()
  for event in Event.all {
    names: List<Text> = home.people.filter(it => it.date_of(event) == day).map(it => it.name)
    (singular, plural) = verbs_for(event)
    if not names.is_empty() { titles.push(words.clause(names.sorted(), singular, plural)) }
  }

  var names_by_age = Map<Int, List<Text>>()
  for cause in causes {
    names_by_age.get_or_insert(cause.age, []).extend(cause.turning)
  }

  for adult in adults_just_in_time(home, day).sorted_by(it => it.name[..]) {
    edit names = names_by_age.get_or_insert(age_on(adult.born, day), [])
    if not names.has(adult.name) { names.push(adult.name) }
  }

  for age, names in names_by_age { titles.push("{words.clause(names, "turns", "turn")} {age}") }
  "{titles.join(", and ")}."
}

fn explain_topic(
  topic: Topic,
  home: Household,
  day: Date,
  everyone: [Sleeper],
) -> List<Explanation> {
  explanation = match topic {
    :no_bed(person) => explain_no_bed(person, day)
    :arrival_shares(a, b) =>
      because("{a.person.name} and {b.person.name} share,", grounds_for_sharing(a, b))
    :arrival_alone(only, reason) => return explain_alone(only.name, reason, everyone)
    :caregiver_room_comes => explain_caregiver_room(everyone, day)
    :caregiver_room_goes => Explanation("The caregiver’s room is no longer needed.", :caregivers)
    :adult_just_in_time =>
      Explanation("That 18th birthday means that an adult still lives here full time.", :applicant)
    :can_now_share(cause) => Explanation(
      "{cause.pair.second} is now old enough to share with {cause.pair.first}.",
      grounds_against(cause, home).rule,
    )
    :can_no_longer_share(cause) => because(
      "{cause.pair.first} and {cause.pair.second} can no longer share,",
      grounds_against(cause, home),
    )
    :cannot_share(cause) => because(
      "{cause.pair.first} and {cause.pair.second} can’t share,",
      grounds_against(cause, home),
    )
    :chosen_pair(_) => explain_apart(home, day) else return []
  }

  [explanation]
}

fn grounds_against(cause: Cause, home: Household) -> Grounds {
  grounds_for(cause.verdict, home.people.filter(it => cause.pair.has(it.name)))
}

fn explain_no_bed(person: Person, day: Date) -> Explanation {
  if explain_too_few_nights(person, day) is some(explanation) { return explanation }
  if not person.has_enough_nights() {
    return Explanation("{person.name} isn’t counted either before or after this day.", :two_homes)
  }

  when = if person.has_left_by(day) { "from this day" } else { "until they move in" }
  Explanation("{person.name} isn’t counted {when}.", :moves)
}

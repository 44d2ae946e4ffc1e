// The policy's wording, and the sentences that apply it to one family.
import locale
import time { Date }
import ./rules/ages { age_on, eve_of }
import ./rules/causes { Cause, adults_just_in_time }
import ./rules/house { house_on, sleepers_on }
import ./rules/household { Household }
import ./rules/pairing { Room }
import ./rules/people { Event, Person }
import ./rules/policy { Sleeper, Verdict, judge }
import ./rules/reasons { Candidates, why_alone }
import ./rules/together { Parting, why_apart }
import ./words

pub table Rule   | title: Str          | wording: Str {
  fewest_rooms   | "Two to a room"     | "A bedroom sleeps one or two people. You qualify for the fewest bedrooms that these rules allow."
  adults         | "Adults"            | "From 18, a person shares only with their partner. Married and unmarried couples are treated alike."
  under_ten      | "Children under 10" | "Any two children who are both under 10 may share."
  from_ten       | "Children from 10"  | "A child who is 10 or older shares only with a child of the same gender."
  teenagers      | "Teenagers"         | "A child who is 13 or older never shares with a child under 5."
  sleeping_alone | "Sleeping alone"    | "Anyone with a medical need or a disability that calls for it sleeps alone, whatever the other rules say."
  two_homes      | "Two homes"         | "A child with two homes is counted if they sleep here at least 7 nights in 14. Turning 18 doesn’t change that."
  caregivers     | "Caregivers"        | "A household gets one more bedroom if anyone who is counted needs a caregiver overnight at least 3 nights a week. Caregivers take turns in that room."
  birthdays      | "Birthdays"         | "A new age counts from the birthday itself. For someone born on February 29, that’s March 1 in other years."
  moves          | "Moving in and out" | "A person lives here from the day they move in, up to the day before they move out. These rules apply on each day to those who live here that day. A couple shares only while both do, and the caregiver’s room comes and goes with those who need it."
  babies         | "A baby on the way" | "A baby is counted from the due date, which serves as the date of birth until the birth is confirmed. A child whose gender isn’t known yet shares only by rule 3, and never by rule 4."
  applicant      | "An adult at home"  | "A household needs an adult who lives here full time. No count is given from the first day without one."
}

pub fn Rule.number(self) -> Int { Int(self) + 1 }

pub data Explanation { text: Text, rule: Rule }

pub fn Explanation.new(text: Str, rule: Rule) -> Explanation { Explanation { text, rule } }

table rule_for(verdict: Verdict) -> Rule {
  :couple or :not_a_couple           => :adults
  :both_young                        => :under_ten
  :same_gender or :different_genders => :from_ten
  :gender_not_known                  => :babies
  :too_far_apart                     => :teenagers
  :medical_need                      => :sleeping_alone
}

// Each of these follows "because". The people are those whom the verdict is about.
fn grounds_for(verdict: Verdict, people: [Person]) -> Text {
  match verdict {
    :couple => "they’re a couple"
    :both_young => "they’re both under 10"
    :same_gender => "they’re children of the same gender"
    :medical_need => "of a need to sleep alone"
    :not_a_couple => "an adult shares only with a partner"
    :different_genders => "from 10, children share only with the same gender"
    :too_far_apart => "a teenager never shares with a child under 5"
    :gender_not_known => {
      whose = people.filter(it => it.gender is none).map(it => "{it.name}’s").sorted()
      "{words.clause(whose, "gender isn’t", "genders aren’t")} known yet"
    }
  }
}

pub fn explain_room(room: Room, everyone: [Sleeper]) -> List<Explanation> {
  claim not result.is_empty()

  match room {
    :single(only) => explain_single(only, everyone)
    :shared(a, b) => {
      verdict = judge(a, b)
      [
        Explanation(
          "They share because {grounds_for(verdict, [a.person, b.person])}.",
          rule_for(verdict),
        ),
      ]
    }
  }
}

fn explain_single(sleeper: Sleeper, everyone: [Sleeper]) -> List<Explanation> {
  name = sleeper.person.name
  match why_alone(sleeper, everyone) {
    :medical_need => [Explanation("{name} needs to sleep alone.", :sleeping_alone)]
    :partner_sleeps_alone(partner) => [
      Explanation("{name} could share only with {partner}, who needs to sleep alone.", :adults),
    ]
    :partner_is_under_18(partner) => [
      Explanation("{name} can’t share with {partner}, who is under 18.", :adults),
    ]
    :single_adult => [
      Explanation("{name} is an adult with no partner here to share with.", :adults),
    ]
    :only_child => [
      Explanation("{name} is the only child counted, and can’t share with an adult.", :adults),
    ]
    :no_child_is_free(groups) => groups.map(group => explain_candidates(name, group, everyone))
  }
}

fn explain_candidates(name: Str, group: Candidates, everyone: [Sleeper]) -> Explanation {
  others = words.list(group.names, "or")
  if group.verdict.is_allowed {
    return Explanation(
      "{name} could share with {others}, but that would leave someone else alone.",
      :fewest_rooms,
    )
  }

  people: List<Person> =
    everyone.map(it => it.person).filter(it => it.name == name or group.names.has(it.name))
  Explanation(
    "{name} can’t share with {others}, because {grounds_for(group.verdict, people)}.",
    rule_for(group.verdict),
  )
}

pub fn explain_caregiver_room(everyone: [Sleeper], day: Date) -> Explanation {
  cared_for = everyone.filter(it => it.person.needs_caregiver_room_on(day))
  names = words.list(cared_for.map(it => "{it.person.name}"), "and")
  Explanation("A caregiver stays for {names} at least 3 nights a week.", :caregivers)
}

// Returns none for someone who lives here that day.
pub fn explain_absence(person: Person, day: Date) -> Explanation? {
  (event, date) = try person.why_away_on(day)
  written = locale.date(date, :long)
  match event {
    :due => Explanation("{person.name} is due on {written}.", :babies)
    :move_in => Explanation("{person.name} moves in on {written}.", :moves)
    :move_out => Explanation("{person.name} moved out on {written}.", :moves)
  }
}

// Returns none unless the family has chosen a pair whom the house has apart.
pub fn explain_apart(home: Household, day: Date) -> Explanation? {
  claim (result is none) == (why_apart(home, day) is none)

  (a, b) = try home.chosen_children()
  why = match try why_apart(home, day) {
    :not_counted(children) => grounds_for_no_bed(children, day)
    :not_allowed(verdict) => Explanation(grounds_for(verdict, [a, b]), rule_for(verdict))
    :takes_another_room =>
      Explanation("that would take more bedrooms than you qualify for", :fewest_rooms)
  }

  Explanation("{a.name} and {b.name} aren’t together because {why.text}.", why.rule)
}

// An entry needs that line too, if it gives another roommate or a room alone to one of the two. So
// does one that parts them from another roommate, since the two may have parted with no entry.
pub fn explain_apart_in_entry(home: Household, day: Date, causes: [Cause]) -> Explanation? {
  pair = try home.chosen_pair

  // The entry says just once that the two can't share.
  if causes.any(it => it.pair.has_both(pair) and not it.were_roommates(home, day)) { return none }

  are_counted = home.people.all(it => it.is_counted_on(day) or not pair.has(it.name))
  has_other_roommate = causes.any(
    it => pair.has(it.pair.first) != pair.has(it.pair.second)
      and (are_counted or not it.ends_sharing)
  )
  has_room_shown = house_on(home, day).rooms
    .any(room => has_arrival(room, day) and room.names().any(name => pair.has(name)))
  if has_other_roommate or has_room_shown { explain_apart(home, day) } else { none }
}

pub fn explain_parting(parting: Parting, home: Household) -> Explanation {
  (a, b) = home.chosen_children() else panic("only a chosen pair has a parting")
  why = match parting.obstacle {
    :not_counted(children) =>
      Explanation(words.clause(children.map(it => "{it.name}"), "moves out", "move out"), :moves)
    :not_allowed(verdict) => Explanation(grounds_for(verdict, [a, b]), rule_for(verdict))
    :takes_another_room => Explanation(
      "keeping them together would take more bedrooms than you qualify for",
      :fewest_rooms,
    )
  }

  date = locale.date(parting.day, :long)
  Explanation("{a.name} and {b.name} will have to part on {date}, because {why.text}.", why.rule)
}

// Someone who isn't away is left out for having too few nights.
table no_bed_wording(away: Event?) -> (Str, Str, Rule) {
  some(:due)      => ("isn’t here yet", "aren’t here yet", :babies)
  some(:move_in)  => ("isn’t here yet", "aren’t here yet", :moves)
  some(:move_out) => ("has moved out", "have moved out", :moves)
  none            => ("sleeps here less than half of the nights", "sleep here less than half of the nights", :two_homes)
}

// This follows "because", and cites the rule for the first child.
fn grounds_for_no_bed(children: [Person], day: Date) -> Explanation {
  var names_by_cause = Map<Event?, List<Text>>()
  for child in children {
    names_by_cause.get_or_insert(child.why_away_on(day).map(it => it.0), []).push(child.name)
  }

  clauses = names_by_cause.map((away, names) => {
    (singular, plural, rule) = no_bed_wording(away)
    Explanation(words.clause(names, singular, plural), rule)
  })

  Explanation(clauses.map(it => "{it.text}").join(" and "), clauses[0].rule)
}

table verbs_for(event: Event) -> (Str, Str) {
  :due      => ("is due", "are due")
  :move_in  => ("moves in", "move in")
  :move_out => ("moves out", "move out")
}

// Names everyone who arrives or leaves on this day, and then the birthdays that matter.
pub fn entry_title(home: Household, day: Date, causes: [Cause]) -> Text {
  var titles = List<Text>()
  for event in Event.all {
    names: List<Text> = home.people.filter(it => it.date_of(event) == day).map(it => it.name)
    (singular, plural) = verbs_for(event)
    if not names.is_empty() { titles.push(words.clause(names.sorted(), singular, plural)) }
  }

  var names_by_age = Map<Int, List<Text>>()
  for cause in causes {
    names_by_age.get_or_insert(cause.age, []).extend(cause.turning)
  }

  for adult in adults_just_in_time(home, day).sorted_by(it => it.name[..]) {
    edit names = names_by_age.get_or_insert(age_on(adult.born, day), [])
    if not names.has(adult.name) { names.push(adult.name) }
  }

  for age, names in names_by_age { titles.push("{words.clause(names, "turns", "turn")} {age}") }
  titles.join(", and ")
}

// Says what this day means for each person who arrives or leaves, and for those who stay.
pub fn explain_events(home: Household, day: Date, causes: [Cause]) -> List<Explanation> {
  people = home.people.filter(it => it.has_event_on(day)).sorted_by(it => it.name[..])
  if people.is_empty() { return [] }

  house = house_on(home, day)
  everyone = sleepers_on(home, day)
  var explanations =
    people.filter(it => not it.is_counted_on(day)).map(it => explain_no_bed(it, day))
  for room in house.rooms {
    if has_arrival(room, day) { explanations.append(explain_arrival(room, everyone, causes)) }
  }

  eve = eve_of(day) else panic("an entry comes after today")
  had_caregiver_room = home.people.any(it => it.needs_caregiver_room_on(eve))
  if house.has_caregiver_room and not had_caregiver_room {
    explanations.push(explain_caregiver_room(everyone, day))
  } else if had_caregiver_room and not house.has_caregiver_room {
    explanations.push(Explanation("The caregiver’s room is no longer needed.", :caregivers))
  }

  if not adults_just_in_time(home, day).is_empty() {
    explanations.push(
      Explanation("That 18th birthday means that an adult still lives here full time.", :applicant)
    )
  }

  explanations
}

pub fn explain_end(last_count: Int) -> Explanation {
  Explanation(
    "You qualify for {words.bedrooms(last_count)} up to the day before. No count is given from this day, because no adult lives here full time.",
    :applicant,
  )
}

fn has_arrival(room: Room, day: Date) -> Bool {
  match room {
    :single(only) => only.person.has_event_on(day)
    :shared(a, b) => a.person.has_event_on(day) or b.person.has_event_on(day)
  }
}

fn explain_arrival(room: Room, everyone: [Sleeper], causes: [Cause]) -> List<Explanation> {
  match room {
    :single(only) => explain_lone_arrival(only, everyone, causes)
    :shared(a, b) => {
      verdict = judge(a, b)
      grounds = grounds_for(verdict, [a.person, b.person])
      [
        Explanation(
          "{a.person.name} and {b.person.name} share, because {grounds}.",
          rule_for(verdict),
        ),
      ]
    }
  }
}

// A cause has a sentence of its own, so this doesn't say again that those two can't share.
fn explain_lone_arrival(only: Sleeper, everyone: [Sleeper], causes: [Cause]) -> List<Explanation> {
  name = only.person.name
  pair =
    causes.first_where(it => it.pair.has(name))?.pair else return explain_single(only, everyone)
  match why_alone(only, everyone) {
    :only_child => []
    :partner_is_under_18(partner) if pair.has(partner) => []
    :no_child_is_free(groups) => groups
      .map(group => Candidates { ..group, names: group.names.filter(it => not pair.has(it)) })
      .filter(group => not group.names.is_empty())
      .map(group => explain_candidates(name, group, everyone))
    else => explain_single(only, everyone)
  }
}

fn explain_no_bed(person: Person, day: Date) -> Explanation {
  if person.lives_here_on(day) { return Explanation(words.custody(person, day), :two_homes) }
  if not person.has_enough_nights() {
    return Explanation("{person.name} isn’t counted either before or after this day.", :two_homes)
  }

  when = if person.has_left_by(day) { "from this day" } else { "until they move in" }
  Explanation("{person.name} isn’t counted {when}.", :moves)
}

pub fn explain_cause(cause: Cause, home: Household, day: Date) -> Explanation {
  (older, younger) = (cause.pair.first, cause.pair.second)
  text = if cause.ends_sharing {
    pair = home.people.filter(it => cause.pair.has(it.name))
    cannot = if cause.were_roommates(home, day) { "can no longer" } else { "can’t" }
    "{older} and {younger} {cannot} share, because {grounds_for(cause.verdict, pair)}."
  } else {
    "{younger} is now old enough to share with {older}."
  }

  Explanation(text, rule_for(cause.verdict))
}

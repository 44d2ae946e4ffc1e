// Small pieces of wording: ages, dates, counts and lists of names. The sentences that cite a rule
// are in explanations/.
import locale
import time { Date }
import ./rules/ages { age_on }
import ./rules/pairing { Room }
import ./rules/people { Care, Gender, Person, nights_in_schedule }

pub table gender_label(gender: Gender) -> Str {
  :girl      => "Girl"
  :boy       => "Boy"
  :nonbinary => "Nonbinary"
}

pub fn age(person: Person, day: Date) -> Text {
  years = age_on(person.born, day)
  if years < 1 { "under 1" } else { "{years}" }
}

pub fn describe(person: Person, day: Date) -> Text {
  if person.plans.is_due and person.born > day {
    return "{person.gender.map(gender_label) else "Baby"} on the way"
  }

  kind = if person.is_adult_on(day) {
    "Adult"
  } else {
    person.gender.map(gender_label) else "Child"
  }

  "{kind}, {age(person, day)}"
}

pub fn birth(person: Person, today: Date) -> Text {
  date = locale.date(person.born)
  if not person.plans.is_due { return "born {date}" }
  due = if person.born > today { "due {date}" } else { "due {date}, birth not confirmed" }
  if person.gender is none { "{due} · gender not known yet" } else { due }
}

pub fn moves(person: Person, today: Date) -> Text? {
  var parts = List<Text>()
  for (direction, move) in [("in", person.plans.moves_in), ("out", person.plans.moves_out)] {
    date = move else continue
    parts.push("{if date > today { "Moves" } else { "Moved" }} {direction} {locale.date(date)}")
  }

  if parts.is_empty() { none } else { parts.join(" · ") }
}

pub fn bedrooms(count: Int) -> Text { count.with_noun("bedroom", "bedrooms") }

pub fn count_change(from: Int, to: Int) -> Text {
  if to == from { return "It stays at {bedrooms(to)}." }
  "{if to > from { "Up" } else { "Down" }} from {from} to {bedrooms(to)}."
}

pub fn occupants(room: Room, day: Date) -> Text {
  match room {
    :single(only) => with_age(only.person, day)
    :shared(a, b) => "{with_age(a.person, day)} and {with_age(b.person, day)}"
  }
}

fn with_age(person: Person, day: Date) -> Text { "{person.name} ({age(person, day)})" }

pub table care_label(care: Care) -> Str {
  :not_needed => "No"
  :occasional => "1–2 nights a week"
  :regular    => "3 or more nights"
}

pub fn custody(child: Person, day: Date) -> Text {
  (yes, no) = if child.lives_here_on(day) { ("is", "isn’t") } else { ("will be", "won’t be") }
  outcome = if child.has_enough_nights() {
    "at least half, so {child.name} {yes} counted"
  } else {
    "less than half, so {child.name} {no} counted"
  }

  "{child.nights_here()} of {nights_in_schedule} nights is {outcome}."
}

// The sentences are in English, so their lists are too, whatever the browser's language.
pub fn list(names: [Text], conjunction: Str) -> Text {
  if names.size < 2 { return names.join("") }
  "{names[..names.size - 1].join(", ")} {conjunction} {names[names.size - 1]}"
}

pub fn clause(names: [Text], singular: Str, plural: Str) -> Text {
  "{list(names, "and")} {if names.size == 1 { singular } else { plural }}"
}

// Counts whole months, or days for anything within two months.
pub fn time_until(day: Date, today: Date) -> Text {
  days = time.days_between(today, day)
  if days == 1 { return "tomorrow" }
  if days < 62 { return "in {days} days" }

  months = today.year_month().months_until(day.year_month()) - Int(day.day < today.day)
  var parts = List<Text>()
  if months >= 12 { parts.push((months / 12).with_noun("year", "years")) }
  if months % 12 > 0 { parts.push((months % 12).with_noun("month", "months")) }
  "in {parts.join(", ")}"
}

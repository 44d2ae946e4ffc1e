// Reads the whole answer back for random families, and compares it with the plain model.
import test_tabs { BrowserTab, css }
import time { Date }
import ../rules/helpers { today }
import ../rules/household { Pair }
import ../rules/model
import ../rules/people { Person, Plans }
import ../rules/random_families {
  awkward_family, family_moving_on_a_birthday, family_with_plans, random_pair,
}
import ./page_steps { heading, open_with, rooms, rooms_asked_for, slide_to }

with test_tabs

const months = [
  "January", "February", "March", "April", "May", "June", "July", "August", "September", "October",
  "November", "December",
]

fn written(day: Date) -> Text { "{months[day.month - 1]} {day.day}, {day.year}" }

fn bedrooms(count: Int) -> Text {
  if count == 1 { "1 bedroom" } else { "{count} bedrooms" }
}

fn names_of(people: [Person]) -> List<Text> { people.map(person => "{person.name}") }

fn listed(names: [Text], conjunction: Str) -> Text {
  last = names.size - 1
  if last == 0 { names[0] } else { "{names[..last].join(", ")} {conjunction} {names[last]}" }
}

fn label(person: Person, day: Date) -> Text {
  years = model.age(person, day)
  if years == 0 { "{person.name} (under 1)" } else { "{person.name} ({years})" }
}

table grounds(rule: Int) -> Str {
  2    => "an adult shares only with a partner"
  4    => "from 10, children share only with the same gender"
  5    => "a teenager never shares with a child under 5"
  else => "of a need to sleep alone"
}

fn not_known(children: [Person]) -> Text {
  whose = listed(names_of(children).sorted().map(name => "{name}’s"), "and")
  if children.size == 1 {
    "{whose} gender isn’t known yet"
  } else {
    "{whose} genders aren’t known yet"
  }
}

fn reasons_for_single(only: Person, counted: [Person], day: Date) -> List<Text> {
  name = only.name
  if only.must_sleep_alone { return ["{name} needs to sleep alone. Rule 6"] }
  if model.age(only, day) >= 18 {
    partner = counted.first_where(it => only.partner == it.name)?.name
      else return ["{name} is an adult with no partner here to share with. Rule 2"]
    return ["{name} could share only with {partner}, who needs to sleep alone. Rule 2"]
  }

  children = counted.filter(other => other != only and model.age(other, day) < 18)
  if children.is_empty() {
    return ["{name} is the only child counted, and can’t share with an adult. Rule 2"]
  }

  // Those who are allowed get one sentence if both are under 10, and another if not.
  var groups = Map<(Int?, Bool), List<Text>>()
  for child in children {
    rule = model.rule_against(only, child, day)
    are_young = rule is none and max(model.age(only, day), model.age(child, day)) < 10
    groups.get_or_insert((rule, are_young), []).push(child.name)
  }

  groups.map((key, names) => {
    others = listed(names.sorted(), "or")
    rule = key.0
      else return "{name} could share with {others}, but that would leave someone else alone. Rule 1"
    unknown = counted.filter(it => it.gender is none and (it == only or names.has(it.name)))
    why: Text = if rule == 11 { not_known(unknown) } else { grounds(rule) }
    "{name} can’t share with {others}, because {why}. Rule {rule}"
  })
}

fn reason_for_pair(older: Person, day: Date) -> Text {
  match model.age(older, day) {
    0..10 => "They share because they’re both under 10. Rule 3"
    10..18 => "They share because they’re children of the same gender. Rule 4"
    else => "They share because they’re a couple. Rule 2"
  }
}

// Checks the house that's showing, and returns the pairs who share in it, with the older first.
fn expect_house(tab: BrowserTab, people: [Person], day: Date) -> List<(Person, Person)> {
  counted = model.counted(people, day)
  var titles = rooms(tab), housed = List<Person>(), pairs = List<(Person, Person)>()
  expect titles.size == model.bedrooms(people, day)
  expect tab.texts(css(".roof text")) == ["{titles.size}"]
  expect tab.count(css(".bed")) == counted.size + Int(not model.cared_for(people, day).is_empty())

  if not model.cared_for(people, day).is_empty() {
    names = listed(names_of(model.cared_for(people, day)), "and")
    expect tab.texts(css(".room:nth-child({titles.size}) .explained"))
      == ["A caregiver stays for {names} at least 3 nights a week. Rule 8"]
    expect titles.pop() == "Overnight caregiver"
  }

  for i, title in titles {
    occupants: List<Person> = title.split_text(" and ").list().map(shown => {
      copy counted.first_where(it => label(it, day) == shown) else panic("{shown} isn't counted")
    })

    housed.extend(occupants)
    reasons = tab.texts(css(".room:nth-child({i + 1}) .explained"))
    if occupants is [older, younger] {
      expect model.rule_against(older, younger, day) is none and older.born <= younger.born
      expect reasons == [reason_for_pair(older, day)]
      pairs.push((older, younger))
    } else {
      expect occupants.size == 1
      expect reasons.sorted() == reasons_for_single(occupants[0], counted, day).sorted()
    }
  }

  expect names_of(housed).sorted() == names_of(counted).sorted()
  pairs
}

test "the page has the right count and rooms for any family" (seed: u64) {
  people = awkward_family(seed)
  tab = open_with(people, "answer")
  expect heading(tab) == "You qualify for {bedrooms(model.bedrooms(people, today))}"
  expect tab.texts(css(".headline .lead"))
    == ["That’s for a household of {model.counted(people, today).size}, as of March 1, 2027."]
  _ = expect_house(tab, people, today)
  expect tab.texts(css(".not-counted")) == people
    .filter(it => model.nights_at_home(it) < 7)
    .map(
      it => "{model.nights_at_home(it)} of 14 nights is less than half, so {it.name} isn’t counted. Rule 7"
    )
}

// Checks an entry's card, given the pairs who share on whichever side of it has fewer rooms.
fn expect_card(tab: BrowserTab, card: Str, entry: (Date, Int, Int), pairs: [(Person, Person)]) {
  (day, from, to) = entry
  apart = if to > from { day } else { day.plus_days(-1) else day }
  var sentences = List<Text>(), turning = Map<Int, List<Text>>()
  for (older, younger) in pairs {
    rule = model.rule_against(older, younger, apart) else continue
    sentences.push(
      if to > from {
        "{older.name} and {younger.name} can no longer share, because {grounds(rule)}. Rule {rule}"
      } else {
        "{younger.name} is now old enough to share with {older.name}. Rule {rule}"
      }
    )

    years = model.age(if to > from { older } else { younger }, day)
    for person in [older, younger] {
      if model.birthday(person, years) == day { turning.get_or_insert(years, []).push(person.name) }
    }
  }

  birthdays = turning.map((years, names) => {
    "{listed(names, "and")} {if names.size == 1 { "turns" } else { "turn" }} {years}"
  })

  direction = if to > from { "Up" } else { "Down" }
  expect not birthdays.is_empty()
  expect tab.texts(css("{card} .summary"))
    == ["{birthdays.join(", and ")}. {direction} from {from} to {bedrooms(to)}."]
  expect tab.texts(css("{card} .explained")) == sentences
}

test "the page has the right dates for any family, and the right rooms on each side" (seed: u64) {
  people = awkward_family(seed)
  entries = model.entries(people, today)
  tab = open_with(people, "answer")
  expect tab.texts(css(".entries time")) == entries.map(entry => written(entry.0))
  expect tab.texts(css(".entries .count")) == entries.map(entry => "{entry.2}")
  expect tab.count(css(".steady")) == Int(entries.is_empty())

  for i, entry in entries {
    (day, from, to) = entry
    eve = day.plus_days(-1) else day
    slide_to(tab, "{eve}")
    expect tab.texts(css("output")) == ["{bedrooms(from)} on {written(eve)}"]
    before = expect_house(tab, people, eve)

    tab.click("See the rooms on {written(day)}")
    expect tab.texts(css("output")) == ["{bedrooms(to)} on {written(day)}"]
    expect tab.texts(css(".arrangement h2")) == ["Your rooms on {written(day)}"]
    expect tab.texts(css(".entries [aria-current] time")) == [written(day)]
    after = expect_house(tab, people, day)
    expect_card(
      tab,
      ".entries li:nth-child({i + 1})",
      entry,
      if to > from { before } else { after },
    )
  }
}

fn expect_away(tab: BrowserTab, people: [Person], day: Date) {
  expect tab.texts(css(".away span"))
    == people.filter(it => not model.lives_here(it, day)).map(it => {
      if day < it.born { return "{it.name} is due on {written(it.born)}." }
      if it.plans.moves_in is some(first) and day < first {
        return "{it.name} moves in on {written(first)}."
      }

      "{it.name} moved out on {written(it.plans.moves_out else panic("they live here"))}."
    })
}

// A title names everyone with a due date or a move that day, and names a birthday only if one
// matters.
fn expect_title(title: Str, people: [Person], day: Date) {
  for person in people {
    is_named = title.contains(person.name)
    if model.planned_days(person).has(day) {
      expect is_named
    } else if is_named {
      expect model.birthday(person, model.age(person, day)) == day
    }
  }

  eve = day.plus_days(-1) else day
  settled = model.counted(people, day).map(it => Person { ..it, plans: Plans { moves_in: eve } })
  expect title.contains(" turn")
    == (model.bedrooms(settled, eve) != model.bedrooms(settled, day)
      or model.full_time_adults(settled, eve).is_empty())
}

test "the page follows any family's plans, up to the end of its forecast" {
  people = family_with_plans(u64(each(0..60)))
  entries = model.entries(people, today)
  end = model.end(people, today)
  var days = entries.map(entry => entry.0)
  if end is some(last) { days.push(last) }

  tab = open_with(people, "answer")
  expect heading(tab) == "You qualify for {bedrooms(model.bedrooms(people, today))}"
  expect tab.is_visible(
    "That’s for a household of {model.counted(people, today).size}, as of March 1, 2027."
  )
  expect tab.texts(css(".entries time")) == days.map(written)

  titles = tab.texts(css(".summary strong"))
  counts = tab.texts(css(".entries .count"))
  for i, day in days {
    eve = day.plus_days(-1) else day
    for shown in [eve, day].filter(it => end != it) {
      slide_to(tab, "{shown}")
      expect tab.texts(css("output"))
        == ["{bedrooms(model.bedrooms(people, shown))} on {written(shown)}"]
      _ = expect_house(tab, people, shown)
      expect_away(tab, people, shown)
    }

    if end == day {
      expect counts[i] == "–"
        and tab.attribute("Slide to look ahead", "max") == "{time.days_between(today, eve)}"
    } else {
      expect counts[i] == "{entries[i].2}"
      expect_title(titles[i], people, day)
    }
  }
}

fn says_they_cannot_share(sentence: Str, a: Person, b: Person) -> Bool {
  sentence.contains(a.name)
    and sentence.contains(b.name)
    and [a, b].any(it => sentence.starts_with(it.name))
    and (sentence.contains("can’t share") or sentence.contains("can no longer share"))
}

test "an entry says once that two can't share, and no longer only if the house had them together" {
  seed = u64(each(0..400))
  (people, day) = family_moving_on_a_birthday(seed) else return
  eve = day.plus_days(-1) else day
  counted = model.counted(people, day)
  settled = counted.map(it => Person { ..it, plans: Plans {} })

  // The birthday adds a room for about one family in ten.
  if model.bedrooms(settled, day) <= model.bedrooms(settled, eve) { return }

  tab = open_with(
    people,
    "answer",
    chosen: if seed % 2 == 0 { random_pair(people, seed) } else { none },
  )
  slide_to(tab, "{eve}")
  roommates = expect_house(tab, people, eve)
  tab.click("See the rooms on {written(day)}")
  sentences = tab.texts(css(".entries [aria-current] .explained"))

  var pairs_named = 0
  for older in counted {
    for younger in counted {
      opening = "{older.name} and {younger.name} can"
      if not sentences.any(it => it.starts_with(opening)) { continue }
      rule = model.rule_against(older, younger, day) else panic("they may share")
      verb = if roommates.has((older, younger)) { " no longer share" } else { "’t share" }
      expect sentences.filter(it => says_they_cannot_share(it, older, younger))
        == ["{opening}{verb}, because {grounds(rule)}. Rule {rule}"]
      pairs_named += 1
    }
  }

  expect pairs_named > 0
}

// Returns the number of the rule that keeps the chosen two apart, and some words that must be said.
fn why_not_together(older: Person, younger: Person, day: Date) -> (Int, Text) {
  for child in [older, younger] {
    if day < child.born { return (11, "here yet") }
    if child.plans.moves_out is some(out) and out <= day { return (10, "moved out") }
    if not model.lives_here(child, day) { return (10, "here yet") }
    if model.nights_at_home(child) < 7 { return (7, "less than half of the nights") }
  }

  match model.rule_against(older, younger, day) {
    none => (1, "would take more bedrooms")
    some(11) => (11, not_known([older, younger].filter(it => it.gender is none)))
    some(rule) => (rule, grounds(rule))
  }
}

fn expect_parting(tab: BrowserTab, older: Person, younger: Person, parting: Date?) {
  lines = tab.texts(css(".parting"))
  expect lines.size == Int(parting is not none)
  day = parting else return
  (rule, why) = why_not_together(older, younger, day)
  expect lines[0].starts_with(
    "{older.name} and {younger.name} will have to part on {written(day)}, because "
  )
  expect lines[0].contains(if rule == 10 { " out." } else { why[..] })
  expect lines[0].ends_with(". Rule {rule}")
}

test "any family's chosen pair is together until the day that's given, or the page says why not" {
  seed = u64(each(0..40))
  people = if seed % 2 == 0 { family_with_plans(seed) } else { awkward_family(seed) }
  chosen = random_pair(people, seed) else return
  [older, younger] = people
      .filter(it => it.name == chosen.first or it.name == chosen.second)
      .sorted_by(it => (it.born, it.name[..]))
    else panic("two were chosen")
  entries = model.entries(people, today)
  tab = open_with(people, "answer", chosen: chosen)
  expect tab.texts(css(".entries .count"))[..entries.size] == entries.map(entry => "{entry.2}")

  for day in entries.map(entry => entry.0) + [today] {
    if not entries.is_empty() { slide_to(tab, "{day}") }

    _ = expect_house(tab, people, day)
    (asked, lines) = (rooms_asked_for(tab), tab.texts(css(".apart")))
    if model.are_kept_together(people, chosen, day) {
      expect asked == ["{label(older, day)} and {label(younger, day)}"] and lines.is_empty()
      expect_parting(tab, older, younger, model.parting(people, chosen, day))
    } else {
      expect_parting(tab, older, younger, none)
      (rule, why) = why_not_together(older, younger, day)
      expect asked.is_empty() and lines.size == 1
      expect lines[0].starts_with("{older.name} and {younger.name} aren’t together because ")
      expect lines[0].contains(why) and lines[0].ends_with(". Rule {rule}")
    }
  }
}

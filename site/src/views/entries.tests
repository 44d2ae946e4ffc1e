// The forecast's entries for birthdays, and how they word two who can't share. Due dates and moves
// are in plans.tests.
import test_tabs { css }
import ../rules/helpers { adult, boy, date, girl, moving }
import ../rules/household { Pair }
import ../rules/named_people { ana, di, ed, eve }
import ../rules/people { Person }
import ./page_steps { heading, open_with, rooms, rule_4 }

with test_tabs

test "each entry has its date, its birthday and its rooms" {
  tab = open_with([adult("Ana"), girl("Bea", 2), girl("Ada", 12)], "answer")
  expect tab.texts(css(".entries h3")) == [
    "July 1, 2027 in 4 months",
    "July 1, 2029 in 2 years, 4 months",
    "July 1, 2032 in 5 years, 4 months",
  ]
  expect tab.texts(css(".entries p")) == [
    "Ada turns 13. Up from 2 to 3 bedrooms.",
    "Ada and Bea can no longer share, because a teenager never shares with a child under 5. Rule 5",
    "Bea turns 5. Down from 3 to 2 bedrooms.",
    "Bea is now old enough to share with Ada. Rule 5",
    "Ada turns 18. Up from 2 to 3 bedrooms.",
    "Ada and Bea can no longer share, because an adult shares only with a partner. Rule 2",
  ]

  tab.click("See the rooms on July 1, 2027")
  expect tab.is_visible("Your rooms on July 1, 2027")
  expect rooms(tab) == ["Ana (36)", "Ada (13)", "Bea (3)"]
  expect heading(tab) == "You qualify for 2 bedrooms"
  tab.click("Back to today")
  expect rooms(tab) == ["Ana (35)", "Ada (12) and Bea (2)"]
}

test "twins who were born on a leap day part on March 1" {
  twins = [girl("Ada", 0), boy("Ben", 0)].map(twin => Person { ..twin, born: date("2020-02-29") })
  tab = open_with([adult("Ana")] + twins, "answer")
  expect tab.texts(css(".entries time")) == ["March 1, 2030"]
  expect tab.texts(css(".summary")) == ["Ada and Ben turn 10. Up from 2 to 3 bedrooms."]
}

test "a later day's reasons go by the ages on that day" {
  tab = open_with([adult("Ana"), girl("Bea", 2), girl("Ada", 12)], "answer")
  expect tab.texts(css(".entries .count")) == ["3", "2", "3"]
  tab.click("See the rooms on July 1, 2032")
  expect tab.is_visible("Bea is the only child counted, and can’t share with an adult.")
}

const eve_turns_10 = "2029-01-10"

fn first_entry(people: [Person], chosen: Pair? = none) -> List<Text> {
  open_with(people, "answer", chosen: chosen).texts(css(".entries li:first-child p"))
}

test "two who didn't share the day before aren't said to share no longer" {
  people = [ana(), eve(), moving(di(), until: eve_turns_10), ed()]
  expect first_entry(people) == [
    "Di moves out, and Eve turns 10. It stays at 3 bedrooms.",
    "Di isn’t counted from this day. Rule 10",
    "Eve and Ed can’t share, {rule_4}",
  ]
}

test "the same family's entry says no longer if the two were chosen, and so did share" {
  people = [ana(), eve(), moving(di(), until: eve_turns_10), ed()]
  expect first_entry(people, chosen: Pair("Eve", "Ed")) == [
    "Di moves out, and Eve turns 10. It stays at 3 bedrooms.",
    "Di isn’t counted from this day. Rule 10",
    "Eve and Ed can no longer share, {rule_4}",
  ]
}

test "roommates can no longer share, though someone else moves in that day" {
  visitor = moving(Person { name: "Gran", born: date("1960-01-01") }, from: eve_turns_10)
  expect first_entry([ana(), eve(), ed(), visitor]) == [
    "Gran moves in, and Eve turns 10. Up from 2 to 4 bedrooms.",
    "Gran is an adult with no partner here to share with. Rule 2",
    "Eve and Ed can no longer share, {rule_4}",
  ]
}

test "an entry says just once that two can't share, whichever of them arrives" {
  (sister, brother) = (moving(eve(), from: eve_turns_10), moving(ed(), from: eve_turns_10))
  (children, summary) = each(
    ([eve(), brother], "Ed moves in, and Eve turns 10. Up from 2 to 3 bedrooms."),
    ([sister, ed()], "Eve moves in, and Eve turns 10. Up from 2 to 3 bedrooms."),
    ([sister, brother], "Ed and Eve move in, and Eve turns 10. Up from 1 to 3 bedrooms."),
  )
  expect first_entry([ana()] + children, chosen: each(none, some(Pair("Eve", "Ed"))))
    == [summary, "Eve and Ed can’t share, {rule_4}"]
}

test "an arrival's entry still names the other children whom they can't share with" {
  teenagers = ["Ada", "Amy"].map(name => Person { ..eve(), name, born: date("2014-07-01") })
  expect first_entry([ana(), eve(), moving(ed(), from: eve_turns_10)] + teenagers) == [
    "Ed moves in, and Eve turns 10. Up from 3 to 4 bedrooms.",
    "Ed can’t share with Ada or Amy, {rule_4}",
    "Eve and Ed can’t share, {rule_4}",
  ]
}

// A couple can be saved on an 18th birthday, and opened on a device whose date is earlier.
test "an arrival on an 18th birthday says just once that the two can't share" {
  (children, who) = each(
    ([eve(), moving(di(), from: "2037-01-10")], "Di"),
    ([moving(eve(), from: "2037-01-10"), Person { ..di(), partner: "Eve" }], "Eve"),
  )
  expect first_entry([ana()] + children) == [
    "{who} moves in, and Eve turns 18. Up from 2 to 3 bedrooms.",
    "Eve and Di can’t share, because an adult shares only with a partner. Rule 2",
  ]
}

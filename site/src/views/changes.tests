import test_tabs { css, wait }
import ../rules/helpers { adult, baby, boy, date, girl, moving, nights }
import ../rules/named_people { ana, di, ed, eve, fay }
import ../rules/people { Person }
import ./page_steps { heading, open_with, rooms, rooms_asked_for, rule_4 }

with test_tabs

test "each change has its date, its birthday and its rooms" {
  tab = open_with([adult("Ana"), girl("Bea", 2), girl("Ada", 12)], "answer")
  expect tab.texts(css(".changes h3")) == [
    "July 1, 2027 in 4 months",
    "July 1, 2029 in 2 years, 4 months",
    "July 1, 2032 in 5 years, 4 months",
  ]
  expect tab.texts(css(".changes p")) == [
    "Ada turns 13. Up from 2 to 3 bedrooms.",
    "Ada and Bea can no longer share, because a teenager never shares with a child under 5. Rule 5",
    "Bea turns 5. Down from 3 to 2 bedrooms.",
    "Bea is now old enough to share with Ada. Rule 5",
    "Ada turns 18. Up from 2 to 3 bedrooms.",
    "Ada and Bea can no longer share, because an adult shares only with a partner. Rule 2",
  ]

  tab.click("See the rooms on July 1, 2027")
  expect tab.is_visible("Your rooms on July 1, 2027")
  expect rooms(tab) == ["Ana (36)", "Ada (13)", "Bea (3)"]
  expect heading(tab) == "You qualify for 2 bedrooms"
  tab.click("Back to today")
  expect rooms(tab) == ["Ana (35)", "Ada (12) and Bea (2)"]
}

test "twins who were born on a leap day part on March 1" {
  twins = [girl("Ada", 0), boy("Ben", 0)].map(twin => Person { ..twin, born: date("2020-02-29") })
  tab = open_with([adult("Ana")] + twins, "answer")
  expect tab.texts(css(".changes time")) == ["March 1, 2030"]
  expect tab.texts(css(".summary")) == ["Ada and Ben turn 10. Up from 2 to 3 bedrooms."]
}

test "a page that's left open overnight notices the birthday" {
  tab = open_with(
    [adult("Ana"), Person { ..girl("Ada", 0), born: date("2017-03-02") }, boy("Ben", 6)],
    "answer",
  )
  expect heading(tab) == "You qualify for 2 bedrooms"
  expect tab.texts(css(".changes h3")) == ["March 2, 2027 tomorrow"]
  wait(24h)
  expect heading(tab) == "You qualify for 3 bedrooms"
  expect tab.is_visible("No birthday will change your count. It stays at 3 bedrooms.")
}

test "a later day's reasons go by the ages on that day" {
  tab = open_with([adult("Ana"), girl("Bea", 2), girl("Ada", 12)], "answer")
  expect tab.texts(css(".changes .count")) == ["3", "2", "3"]
  tab.click("See the rooms on July 1, 2032")
  expect tab.is_visible("Bea is the only child counted, and can’t share with an adult.")
}

test "an entry that gives a chosen baby another roommate says why" {
  people = [
    adult("Ana"),
    girl("Ada", 14),
    girl("Bea", 3),
    baby("Bean", "2027-08-20", gender: :girl),
  ]
  tab = open_with(people, "answer", chosen: ("Ada", "Bean"))
  expect tab.texts(css(".changes li:first-child .explained")) == [
    "Bea and Bean share, because they’re both under 10. Rule 3",
    "Ada and Bean aren’t together because a teenager never shares with a child under 5. Rule 5",
  ]
}

test "an entry says why if a birthday saves a room by parting a chosen pair" {
  people = [adult("Ana"), girl("Ada", 14), boy("Dan", 14), boy("Ben", 7), girl("Bea", 4)]
  tab = open_with(people, "answer", chosen: ("Ben", "Bea"))
  expect rooms_asked_for(tab) == ["Ben (7) and Bea (4)"]
  expect tab.texts(css(".changes li:first-child p")) == [
    "Bea turns 5. Down from 4 to 3 bedrooms.",
    "Bea is now old enough to share with Ada. Rule 5",
    "Ben and Bea aren’t together because that would take more bedrooms than you qualify for. Rule 1",
  ]
}

test "an entry about the chosen two themselves, or about others, needs no more said" {
  people = [adult("Ana"), girl("Ada", 9), boy("Ben", 6), moving(adult("Bo"), from: "2028-01-01")]
  tab = open_with(people, "answer", chosen: ("Ada", "Ben"))
  expect tab.texts(css(".changes .explained")) == [
    "Ada and Ben can no longer share, {rule_4}",
    "Bo is an adult with no partner here to share with. Rule 2",
  ]
}

// Kai turns 10 and moves in with Minh a year earlier, which changes no count and so has no entry.
test "an entry that parts a chosen child from another roommate says why the two are apart" {
  people = [adult("Ana"), boy("Minh", 15), boy("Kai", 8), girl("Bea", 1)]
  tab = open_with(people, "answer", chosen: ("Kai", "Bea"))
  expect rooms_asked_for(tab) == ["Kai (8) and Bea (1)"]
  expect tab.texts(css(".changes .explained")) == [
    "Minh and Kai can no longer share, because an adult shares only with a partner. Rule 2",
    "Kai and Bea aren’t together {rule_4}",
  ]
}

test "an entry's line gives that day's reason, which needn't be today's" {
  children = [di(), Person { ..eve(), custody: nights(6) }, moving(fay(), from: "2027-06-01")]
  tab = open_with([ana()] + children, "answer", chosen: ("Eve", "Fay"))
  line = "Eve and Fay aren’t together because Eve sleeps here less than half of the nights"
  expect heading(tab) == "You qualify for 2 bedrooms"
  expect tab.texts(css(".apart")) == ["{line} and Fay isn’t here yet. Rule 7"]
  expect tab.texts(css(".changes time"))[0] == "June 1, 2027"
  expect tab.texts(css(".changes li:first-child p")) == [
    "Fay moves in. It stays at 2 bedrooms.",
    "Di and Fay share, because they’re both under 10. Rule 3",
    "{line}. Rule 7",
  ]
}

test "an entry that gives one of the two a new roommate has the line after can no longer share" {
  day = "2029-01-10"
  twins = [boy("Al", 0), boy("Ben", 0)].map(it => Person { ..it, born: date("2011-01-10") })
  people = [ana(), eve(), ed(), moving(di(), from: day)] + twins
  tab = open_with(people, "answer", chosen: ("Eve", "Ed"))
  expect tab.texts(css(".changes li:first-child .explained")) == [
    "Eve and Di share, because they’re children of the same gender. Rule 4",
    "Al and Ben can no longer share, because an adult shares only with a partner. Rule 2",
    "Eve and Ed can no longer share, {rule_4}",
    "Eve and Ed aren’t together {rule_4}",
  ]
}

// The reason for each room of the house, and who is named under it.
import test_tabs { BrowserTab, css }
import ../rules/helpers { adult, baby, boy, girl, moving, nights }
import ../rules/named_people { ana, bo, cy }
import ../rules/people { Person }
import ./page_steps { heading, open_with, rooms, rule_4 }

with test_tabs

fn reasons(tab: BrowserTab) -> List<Text> { tab.texts(css(".room .explained")) }

test "every unshared room has its reason, and so does a child who isn't counted" {
  tab = open_with(
    [
      Person { ..adult("Ana"), must_sleep_alone: true, care: :regular },
      adult("Bo", partner: "Ana"),
      Person { ..adult("Cy"), care: :occasional },
      girl("Di", 3),
      Person { ..girl("Eve", 4), custody: nights(4), care: :regular },
    ],
    "answer",
  )
  expect heading(tab) == "You qualify for 5 bedrooms"
  expect tab.is_visible("That’s for a household of 4, as of March 1, 2027.")
  expect reasons(tab) == [
    "Ana needs to sleep alone. Rule 6",
    "Bo could share only with Ana, who needs to sleep alone. Rule 2",
    "Cy is an adult with no partner here to share with. Rule 2",
    "Di is the only child counted, and can’t share with an adult. Rule 2",
    "A caregiver stays for Ana at least 3 nights a week. Rule 8",
  ]
  expect tab.texts(css(".not-counted"))
    == ["4 of 14 nights is less than half, so Eve isn’t counted. Rule 7"]
}

test "a child who is left over hears about each of the others" {
  tab = open_with(
    [
      adult("Ana"),
      adult("Bo", partner: "Ana"),
      girl("Cat", 16),
      girl("Di", 15),
      girl("Eve", 13),
      girl("Fay", 2),
      boy("Gus", 8),
    ],
    "answer",
  )
  expect reasons(tab) == [
    "They share because they’re a couple. Rule 2",
    "They share because they’re children of the same gender. Rule 4",
    "Eve could share with Cat or Di, but that would leave someone else alone. Rule 1",
    "Eve can’t share with Gus, {rule_4}",
    "Eve can’t share with Fay, because a teenager never shares with a child under 5. Rule 5",
    "They share because they’re both under 10. Rule 3",
  ]
}

// A couple can be saved on an 18th birthday, and opened on a device whose date is earlier.
test "a partner who is under 18 isn't said to have a medical need" {
  tab = open_with([adult("Ana"), Person { ..boy("Bo", 17), partner: "Ana" }], "answer")
  expect reasons(tab) == [
    "Ana can’t share with Bo, who is under 18. Rule 2",
    "Bo is the only child counted, and can’t share with an adult. Rule 2",
  ]
}

test "a reason says whose gender isn't known" {
  tab = open_with([ana(), girl("Ada", 10), baby("Bean", "2027-03-01")], "answer")
  expect reasons(tab)[1..] == [
    "Ada can’t share with Bean, because Bean’s gender isn’t known yet. Rule 11",
    "Bean can’t share with Ada, because Bean’s gender isn’t known yet. Rule 11",
  ]
}

test "anyone who isn't living here is left out of the house, and named under it" {
  tab = open_with(
    [
      ana(),
      Person { ..moving(bo(), from: "2027-03-02"), care: :regular },
      Person { ..moving(cy(), until: "2027-03-01"), custody: nights(4) },
      baby("Bean", "2027-08-20"),
    ],
    "answer",
  )
  away: List<Text> = [
    "Bo moves in on March 2, 2027. Rule 10",
    "Cy moved out on March 1, 2027. Rule 10",
    "Bean is due on August 20, 2027. Rule 11",
  ]
  expect heading(tab) == "You qualify for 1 bedroom" and rooms(tab) == ["Ana (36)"]
  expect tab.is_visible("That’s for a household of 1, as of March 1, 2027.")
  expect tab.texts(css(".away")) == away and tab.count(css(".not-counted")) == 0
  tab.click("Change answers")
  expect tab.texts(css(".away")) == away
}

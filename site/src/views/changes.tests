import test_tabs { css, wait }
import ../rules/helpers { adult, boy, date, girl }
import ../rules/people { Person }
import ./page_steps { heading, open_with, rooms }

with test_tabs

test "each change has its date, its birthday and its rooms" {
  tab = open_with([adult("Ana"), girl("Bea", 2), girl("Ada", 12)], "answer")
  expect tab.texts(css(".changes h3")) == [
    "July 1, 2027 in 4 months",
    "July 1, 2029 in 2 years, 4 months",
    "July 1, 2032 in 5 years, 4 months",
  ]
  expect tab.texts(css(".changes p")) == [
    "Ada turns 13. Up from 2 to 3 bedrooms.",
    "Ada and Bea can no longer share, because a teenager never shares with a child under 5. Rule 5",
    "Bea turns 5. Down from 3 to 2 bedrooms.",
    "Bea is now old enough to share with Ada. Rule 5",
    "Ada turns 18. Up from 2 to 3 bedrooms.",
    "Ada and Bea can no longer share, because an adult shares only with a partner. Rule 2",
  ]

  tab.click("See the rooms on July 1, 2027")
  expect tab.is_visible("Your rooms on July 1, 2027")
  expect rooms(tab) == ["Ana (36)", "Ada (13)", "Bea (3)"]
  expect heading(tab) == "You qualify for 2 bedrooms"
  tab.click("Back to today")
  expect rooms(tab) == ["Ana (35)", "Ada (12) and Bea (2)"]
}

test "twins who were born on a leap day part on March 1" {
  twins = [girl("Ada", 0), boy("Ben", 0)].map(twin => Person { ..twin, born: date("2020-02-29") })
  tab = open_with([adult("Ana")] + twins, "answer")
  expect tab.texts(css(".changes time")) == ["March 1, 2030"]
  expect tab.texts(css(".summary")) == ["Ada and Ben turn 10. Up from 2 to 3 bedrooms."]
}

test "a page that's left open overnight notices the birthday" {
  tab = open_with(
    [adult("Ana"), Person { ..girl("Ada", 0), born: date("2017-03-02") }, boy("Ben", 6)],
    "answer",
  )
  expect heading(tab) == "You qualify for 2 bedrooms"
  expect tab.texts(css(".changes h3")) == ["March 2, 2027 tomorrow"]
  wait(24h)
  expect heading(tab) == "You qualify for 3 bedrooms"
  expect tab.is_visible("No birthday will change your count. It stays at 3 bedrooms.")
}

test "a later day's reasons go by the ages on that day" {
  tab = open_with([adult("Ana"), girl("Bea", 2), girl("Ada", 12)], "answer")
  expect tab.texts(css(".changes .count")) == ["3", "2", "3"]
  tab.click("See the rooms on July 1, 2032")
  expect tab.is_visible("Bea is the only child counted, and can’t share with an adult.")
}

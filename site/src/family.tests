// Today is the date where the family is. The clock starts just after 09:00 UTC on March 1, 2027.
import test_tabs { css, wait }
import ./rules/helpers { adult, boy, date, girl }
import ./rules/people { Person }
import ./views/page_steps { add_person, heading, open_with, rooms }

with test_tabs

// Ada and Ben have to part when she turns 10.
fn family_with_ada_born(born: Str) -> List<Person> {
  [adult("Ana"), Person { ..girl("Ada", 0), born: date(born) }, boy("Ben", 6)]
}

test "the count changes at the family's own midnight" {
  (zone, until_midnight, born, eve, birthday) = each(
    ("Pacific/Honolulu", 1h, "2017-03-01", "February 28, 2027", "March 1, 2027"),
    ("Pacific/Kiritimati", 1h, "2017-03-02", "March 1, 2027", "March 2, 2027"),
    ("Asia/Kolkata", 570m, "2017-03-02", "March 1, 2027", "March 2, 2027"),
    ("America/New_York", 20h, "2017-03-02", "March 1, 2027", "March 2, 2027"),
  )
  tab = open_with(family_with_ada_born(born), "answer", zone: zone)
  is_reloaded = each(false, true)

  wait(until_midnight - 1m)
  if is_reloaded { tab.reload() }
  expect heading(tab) == "You qualify for 2 bedrooms"
  expect tab.is_visible("That’s for a household of 3, as of {eve}.")
  expect rooms(tab) == ["Ana (35)", "Ada (9) and Ben (6)"]
  expect tab.texts(css(".entries h3")) == ["{birthday} tomorrow"]

  wait(2m)
  if is_reloaded { tab.reload() }
  expect heading(tab) == "You qualify for 3 bedrooms"
  expect tab.is_visible("That’s for a household of 3, as of {birthday}.")
  expect rooms(tab) == ["Ana (35)", "Ada (10)", "Ben (6)"]
  expect tab.count(css(".entries h3")) == 0
}

test "midnight is still midnight after the clocks go forward" {
  set_time_limit(120s)

  // New York's go forward on March 14, so March 15 begins at 04:00 UTC.
  tab = open_with(family_with_ada_born("2017-03-15"), "answer", zone: "America/New_York")
  wait(24h * 13 + 19h - 1m)
  expect heading(tab) == "You qualify for 2 bedrooms"
  wait(2m)
  expect heading(tab) == "You qualify for 3 bedrooms"
}

test "a baby can be added from the day of birth where the family is" {
  (zone, born, tomorrow, shown) = each(
    ("Pacific/Honolulu", "2027-02-28", "2027-03-01", "Feb 28, 2027"),
    ("Pacific/Kiritimati", "2027-03-01", "2027-03-02", "Mar 1, 2027"),
  )
  tab = open_with([], "people", zone: zone)
  add_person(tab, "Cleo", tomorrow)
  expect tab.texts(css(".problem"))
    == ["That date is in the future. If it’s a due date, tick “A baby on the way”."]
  tab.click("Cancel")
  add_person(tab, "Cleo", born, gender: "Girl")
  expect tab.texts(css(".people small")) == ["Girl, under 1 · born {shown}"]

  // It's now past midnight there, though UTC's date hasn't changed.
  wait(61m)
  add_person(tab, "Di", tomorrow, gender: "Girl")
  expect tab.texts(css(".people strong")) == ["Cleo", "Di"]
}

test "a page that's left open overnight notices the birthday" {
  tab = open_with(
    [adult("Ana"), Person { ..girl("Ada", 0), born: date("2017-03-02") }, boy("Ben", 6)],
    "answer",
  )
  expect heading(tab) == "You qualify for 2 bedrooms"
  expect tab.texts(css(".entries h3")) == ["March 2, 2027 tomorrow"]
  wait(24h)
  expect heading(tab) == "You qualify for 3 bedrooms"
  expect tab.is_visible("No birthday will change your count. It stays at 3 bedrooms.")
}

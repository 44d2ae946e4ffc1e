import test_tabs { css, open_tab }
import ../rules/helpers { adult }
import ./page_steps { add_person, heading, open_with, rooms }

with test_tabs

test "a whole interview gives the same answer in either order" {
  var people = [
    ("Ana", "1990-01-01", ""), ("Ada", "2021-01-01", "Girl"), ("Ben", "2020-01-01", "Boy"),
    ("Cat", "2013-01-01", "Girl"), ("Dan", "2016-01-01", "Boy"),
  ]
  if each(false, true) { people.reverse() }
  tab = open_tab("/")
  for (name, born, gender) in people { add_person(tab, name, born, gender: gender) }
  for _ in 0..3 { tab.click("Continue") }
  tab.click("See your bedrooms")
  expect heading(tab) == "You qualify for 3 bedrooms" and tab.is_focused(css("h1"))
  expect rooms(tab) == ["Ana (37)", "Cat (14) and Ada (6)", "Dan (11) and Ben (7)"]
}

test "a reason opens the policy at its rule" {
  tab = open_with([adult("Ana")], "answer")
  expect heading(tab) == "You qualify for 1 bedroom"
  tab.click("Rule 2")
  expect tab.texts(css(".cited h3")) == ["2. Adults"]
  tab.click("Close")
  tab.click("The policy")
  expect tab.count(css("dialog li")) == 12 and tab.count(css(".cited")) == 0
}

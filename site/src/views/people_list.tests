import test_tabs { css, open_tab }
import ./page_steps { add_person }

with test_tabs

test "people are listed with their ages, and outlast a reload" {
  tab = open_tab("/")
  add_person(tab, " Ana ", "1990-03-01")
  add_person(tab, "Ben", "2017-03-02", gender: "Boy")
  add_person(tab, "Cleo", "2027-03-01", gender: "Girl")
  tab.reload()
  expect tab.texts(css(".people strong")) == ["Ana", "Ben", "Cleo"]
  expect tab.texts(css(".people small")) == [
    "Adult, 37 · born Mar 1, 1990",
    "Boy, 9 · born Mar 2, 2017",
    "Girl, under 1 · born Mar 1, 2027",
  ]
}

test "removing someone asks first" {
  tab = open_tab("/")
  add_person(tab, "Ana", "1990-03-01")
  tab.click("Remove Ana")
  tab.click("Cancel")
  expect tab.count(css(".people li")) == 1
  tab.click("Remove Ana")
  tab.click("Remove")
  expect tab.count(css(".people li")) == 0
}

import test_tabs { css, open_tab }
import ./page_steps { add_person, rooms }

test "the house gains a bed for each person, and a room only when it has to" with test_tabs {
  tab = open_tab("/")
  expect tab.has_text(css(".so-far"), "This is how the Okafors fit.")
  add_person(tab, "Ana", "1990-01-01")
  add_person(tab, "Ben", "2020-01-01", gender: "Boy")
  add_person(tab, "Cleo", "2018-01-01", gender: "Girl")
  expect rooms(tab) == ["Ana (37)", "Cleo (9) and Ben (7)"]
  expect tab.count(css(".bed")) == 3
  expect tab.texts(css(".roof text")) == ["2"]
  expect tab.is_visible("2 bedrooms so far")
}

import test_tabs { css, open_tab }
import ./views/page_steps { add_person, heading, rooms }

with test_tabs

test "each example shows what it says it will" {
  (name, bedrooms, first_change) = each(
    ("The Okafors", 3, "Amara turns 13. Up from 3 to 4 bedrooms."),
    ("The Lindqvists", 2, "Maja turns 10. Up from 2 to 3 bedrooms."),
    ("The Nguyens", 5, "Minh turns 18. Up from 5 to 6 bedrooms."),
  )
  tab = open_tab("/")
  tab.click(name)
  expect heading(tab) == "You qualify for {bedrooms} bedrooms" and rooms(tab).size == bedrooms
  expect tab.texts(css(".summary"))[0] == first_change
}

test "starting over asks first, and leaves no names in the browser" {
  tab = open_tab("/")
  tab.click("The Okafors")
  tab.click("Start over")
  tab.click("Cancel")
  expect (tab.stored(:local, "household") else "").contains("Grace")
  tab.click("Start over")
  tab.click("Erase")
  for key in tab.stored_keys(:local) {
    expect not (tab.stored(:local, key) else "").contains("Grace")
  }

  tab.back()
  expect heading(tab) == "Who lives in your home?"
}

test "a damaged save gives a fresh interview" {
  tab = open_tab("/?step=answer")
  tab.store(:local, "household", "not a household")
  tab.reload()
  expect heading(tab) == "Who lives in your home?"
}

test "every step fits a phone" {
  set_time_limit(120s)
  tab = open_tab("/")
  tab.resize(360, 740)
  tab.click("The Lindqvists")
  for step in tab.texts(css(".steps button")) {
    tab.click(css(".steps button", text: step))
    expect not tab.overflows_horizontally(css("html"))
  }
}

test "random use never breaks the page" {
  set_time_limit(120s)
  tab = open_tab("/")
  tab.click(each("The Okafors", "The Lindqvists", "The Nguyens"))
  tab.run_random_steps(80)
}

test "an old address doesn't skip the interview once the first adult is added" {
  tab = open_tab("/?step=answer")
  add_person(tab, "Ana", "1990-01-01")
  expect heading(tab) == "Who lives in your home?"
}

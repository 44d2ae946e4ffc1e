// What the page tests do again and again. Their clock starts on March 1, 2027.
import json
import test_tabs { BrowserTab, css, open_blank_tab, open_tab, wait }
import time
import ../rules/helpers { date, home_of, today }
import ../rules/household { Household, Pair }
import ../rules/people { Person }

pub const rule_4 = "because from 10, children share only with the same gender. Rule 4"

pub fn add_person(tab: BrowserTab, name: Str, born: Str, gender: Str = "") {
  tab.click("Add a person")
  tab.type("Name", name)
  tab.type("Date of birth", born)
  if gender != "" { tab.click(gender) }
  tab.click("Save")
}

// The direction is "in" or "out".
pub fn type_move(tab: BrowserTab, direction: Str, date: Str) {
  box = "Moving {direction}, or has moved {direction}"
  if not tab.is_checked(box) { tab.click(box) }
  tab.type("Move-{direction} date", date)
}

pub fn pick_pair(tab: BrowserTab, first: Str, second: Str) {
  tab.type("One child", first)
  tab.type("The other child", second)
}

pub fn choose_pair(tab: BrowserTab, first: Str, second: Str) {
  pick_pair(tab, first, second)
  tab.click("Keep them together")
}

pub fn slide_to(tab: BrowserTab, day: Str) {
  tab.type("Slide to look ahead", "{time.days_between(today, date(day))}")
}

pub fn open_with(
  people: [Person],
  step: Str,
  zone: Str = "UTC",
  chosen: Pair? = none,
) -> BrowserTab {
  tab = open_blank_tab()
  tab.set_time_zone(zone)
  save_in_another_tab(tab, people, chosen: chosen)
  tab.visit("/?step={step}")
  tab
}

// Opens the answer, and checks today's count and the size of the household.
pub fn open_in_either_order(people: [Person], bedrooms: Str, size: Int) -> BrowserTab {
  tab = open_with(if each(false, true) { people.reversed() } else { people }, "answer")
  expect heading(tab) == "You qualify for {bedrooms}"
  expect tab.is_visible("That’s for a household of {size}, as of March 1, 2027.")
  tab
}

// Replaces the save, as another tab would. A tab that's frozen doesn't hear of that.
pub fn save_in_another_tab(
  tab: BrowserTab,
  people: [Person],
  chosen: Pair? = none,
  is_heard: Bool = true,
) {
  tab.store(:local, "household", json.encode(home_of(people, chosen: chosen)), is_heard: is_heard)
}

// Closes a tab that was opened today, and opens the answer from the same save on a later day.
pub fn reopen_on(tab: BrowserTab, day: Str) -> BrowserTab {
  tab.close()
  wait(24h * time.days_between(today, date(day)))
  open_tab("/?step=answer")
}

pub fn saved_people(tab: BrowserTab) -> List<Person> {
  saved = tab.stored(:local, "household") else panic("nothing was saved")
  (json.try_decode<Household>(saved) else panic("the save can't be read")).people
}

pub fn rooms(tab: BrowserTab) -> List<Text> { tab.texts(css(".room h3")) }
pub fn heading(tab: BrowserTab) -> Text { tab.texts(css("h1")).join(" | ") }

// The rooms that say that the family asked for them.
pub fn rooms_asked_for(tab: BrowserTab) -> List<Text> { tab.texts(css(".room:has(.asked) h3")) }

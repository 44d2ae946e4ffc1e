import test_tabs { BrowserTab, TabStorageArea, css, open_tab }
import ./views/page_steps { add_person, choose_pair, heading, reopen_on, rooms }

with test_tabs

test "each example shows what it says it will" {
  (name, bedrooms, first_entry) = each(
    ("The Okafors", 3, "Amara turns 13. Up from 3 to 4 bedrooms."),
    ("The Lindqvists", 2, "Maja turns 10. Up from 2 to 3 bedrooms."),
    ("The Nguyens", 5, "Tuan moves in. It stays at 5 bedrooms."),
  )
  tab = open_tab("/")
  tab.click(name)
  expect heading(tab) == "You qualify for {bedrooms} bedrooms" and rooms(tab).size == bedrooms
  expect tab.texts(css(".summary"))[0] == first_entry
}

test "README.md's example runs as shown on any date" {
  day = each("2027-03-01", "2027-12-31", "2028-02-29", "2029-02-28", "2030-10-16", "2040-03-20")
  tab = reopen_on(open_tab("/"), day)
  tab.click("The Okafors")
  expect heading(tab) == "You qualify for 3 bedrooms"
  expect tab.texts(css(".room h3, .room .explained span")) == [
    "Daniel (40) and Grace (38)",
    "They share because they’re a couple.",
    "Amara (12) and Zuri (2)",
    "They share because they’re children of the same gender.",
    "Eli (10) and Theo (10)",
    "They share because they’re children of the same gender.",
  ]
  expect tab.texts(css(".summary"))[0] == "Amara turns 13. Up from 3 to 4 bedrooms."

  tab.click("Sleeping alone")
  tab.click("Theo needs to sleep alone")
  tab.click("See your bedrooms")
  expect heading(tab) == "You qualify for 4 bedrooms"
}

test "a save from before there were plans opens with the same answers" {
  tab = open_tab("/")
  tab.store(
    :local,
    "household",
    `{"people":[{"name":"Ana","born":"1990-05-01","partner":"Bo","care":"regular",`
      + `"must_sleep_alone":false},{"name":"Bo","born":"1989-02-01","partner":"Ana",`
      + `"care":"not_needed","must_sleep_alone":false},{"name":"Di","born":"2020-09-15",`
      + `"gender":"girl","care":"not_needed","must_sleep_alone":false},{"name":"Ed",`
      + `"born":"2023-04-20","gender":"boy","care":"not_needed","must_sleep_alone":false}]}`,
  )
  tab.visit("/?step=answer")
  expect rooms(tab) == ["Bo (38) and Ana (36)", "Di (6) and Ed (3)", "Overnight caregiver"]
  expect tab.texts(css(".summary")) == ["Di turns 10. Up from 3 to 4 bedrooms."]
}

// Everything that the page has stored in the browser, under any key.
fn all_that_is_stored(tab: BrowserTab) -> Text {
  var stored = ""
  for area in TabStorageArea.all {
    for key in tab.stored_keys(area) { stored.add("{key}={tab.stored(area, key) else ""}\n") }
  }

  stored
}

// Opens the page on the Okafors' save, with one piece of its text replaced.
fn open_altered_save(piece: Str, replacement: Str) -> BrowserTab {
  tab = open_tab("/")
  tab.click("The Okafors")
  saved = tab.stored(:local, "household") else panic("nothing was saved")
  expect saved.contains(piece)
  tab.store(:local, "household", saved.replace(piece, replacement))
  tab.visit("/")
  tab
}

fn expect_start_over_to_erase(tab: BrowserTab, name: Str) {
  expect all_that_is_stored(tab).contains(name)
  tab.click("Start over")
  tab.click("Erase")
  expect not all_that_is_stored(tab).contains(name) and not tab.is_visible("Start over")
  tab.reload()
  expect not all_that_is_stored(tab).contains(name) and not tab.is_visible("Start over")
}

test "starting over asks first, and leaves no names in the browser" {
  tab = open_tab("/")
  tab.click("The Okafors")
  tab.click("Start over")
  tab.click("Cancel")
  expect (tab.stored(:local, "household") else "").contains("Grace")
  tab.click("Start over")
  tab.click("Erase")
  expect not all_that_is_stored(tab).contains("Grace")
  tab.back()
  expect heading(tab) == "Who lives in your home?"
}

const damage_notice =
  "The answers that were saved in this browser can’t be read. Please enter them again."

test "a damaged save gives a fresh interview, and says so until someone is added" {
  tab = open_tab("/?step=answer")
  expect not tab.is_visible(damage_notice)
  tab.store(:local, "household", "not a household")
  tab.reload()
  expect heading(tab) == "Who lives in your home?" and tab.is_visible(damage_notice)
  add_person(tab, "Ana", "1990-01-01")
  expect not tab.is_visible(damage_notice)
}

test "a save that loses any byte either still shows a family, or says why not" (
  at: u16,
  is_cut_off: Bool,
) {
  tab = open_tab("/")
  tab.click("The Lindqvists")
  saved = tab.stored(:local, "household") else panic("nothing was saved")
  start = at % saved.size
  rest = if is_cut_off { "" } else { saved[start + 1..] }
  tab.store(:local, "household", "{saved[..start]}{rest}")
  if at % 2 == 0 { tab.reload() }
  is_listed = heading(tab).starts_with("You qualify for")
  expect tab.is_visible(damage_notice) == not is_listed
}

test "starting over erases a damaged save, and the copy that's kept of it" {
  // The first isn't JSON, and the second lists Theo twice.
  (piece, replacement) = each(("]}", ""), ("Eli", "Theo"))
  tab = open_altered_save(piece, replacement)
  expect tab.count(css(".people li")) == 0
  has_added = each(false, true)
  if has_added { add_person(tab, "Ana", "1990-01-01") }
  if has_added and each(false, true) {
    tab.click("Remove Ana")
    tab.click("Remove")
  }

  expect_start_over_to_erase(tab, "Grace")
}

test "starting over erases the copy that's kept of a later version's save" {
  tab = open_altered_save(`"name":"Zuri"`, `"name":"Zuri","school":"Alder Vale"`)
  if each(false, true) { add_person(tab, "Ana", "1990-01-01") }
  expect_start_over_to_erase(tab, "Grace")
}

test "starting over works when the browser has no room to save" {
  tab = open_altered_save("Eli", each("Elias", "Theo"))
  tab.set_storage_full(true)
  expect_start_over_to_erase(tab, "Grace")
}

test "starting over clears the page of anyone who couldn't be saved" {
  tab = open_tab("/")
  if each(false, true) { add_person(tab, "Ana", "1990-01-01") }
  tab.set_storage_full(true)
  add_person(tab, "Bo", "1990-01-01")
  expect tab.texts(css(".people strong")).has("Bo")
  tab.click("Start over")
  tab.click("Erase")
  expect tab.count(css(".people li")) == 0
}

test "starting over reaches other tabs, and leaves the keys of other pages" {
  tab = open_tab("/")
  tab.store(:local, "household-budget", "another page's")
  tab.click("The Okafors")
  other = open_tab("/?step=answer")
  expect heading(other) == "You qualify for 3 bedrooms"
  expect_start_over_to_erase(tab, "Grace")
  expect heading(other) == "Who lives in your home?"
  expect tab.stored(:local, "household-budget") == "another page's"
}

test "every step fits a phone" {
  set_time_limit(120s)
  tab = open_tab("/")
  tab.resize(each(360, 320), 740)
  tab.click("The Lindqvists")
  if each(false, true) {
    tab.click("Change answers")
    add_person(tab, "Wolfeschlegelsteinhausenbergerdorff", "1950-01-01")
    add_person(tab, "Featherstonehaugh-Cholmondeley", "2020-01-01", gender: "Girl")
    tab.visit("/?step=answer")
    choose_pair(tab, "Oscar", "Featherstonehaugh-Cholmondeley")
  }

  for step in tab.texts(css(".steps button")) {
    tab.click(css(".steps button", text: step))
    expect not tab.overflows_horizontally(css("html"))
  }
}

test "random use never breaks the page" {
  set_time_limit(120s)
  tab = open_tab("/")
  tab.click(each("The Okafors", "The Lindqvists", "The Nguyens"))
  tab.run_random_steps(80)
}

test "an old address doesn't skip the interview once the first adult is added" {
  tab = open_tab("/?step=answer")
  add_person(tab, "Ana", "1990-01-01")
  expect heading(tab) == "Who lives in your home?"
}

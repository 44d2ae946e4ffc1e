// What the page does when another tab has changed the household, whether or not it heard.
import test_tabs { BrowserTab, css, in_row, open_tab }
import ../rules/helpers { adult, baby, date, girl, moving, nights }
import ../rules/household { Pair }
import ../rules/named_people { ana, di, ed }
import ../rules/people { Person }
import ./page_steps {
  add_person, choose_pair, heading, open_in_either_order, open_with, rooms, save_in_another_tab,
  saved_people,
}

with test_tabs

test "the form either saves just what was typed, or stays open and says why not" {
  tab = open_with([adult("Ana"), girl("Di", 4)], "people")
  is_correction = each(false, true)
  tab.click(if is_correction { "Edit Di" } else { "Add a person" })
  name = each("Di", "Bo", "BO")
  tab.type("Name", name)
  tab.type("Date of birth", "1990-03-01")

  children: List<Text> = each([], ["Di"], ["Bo"], ["Cy"], ["Di", "Bo"], ["Di", "Cy"])
  elsewhere: List<Person> = [adult("Ana")] + children.map(child => girl(child, 4))
  save_in_another_tab(tab, elsewhere, is_heard: each(true, false))
  tab.click("Save")

  is_taken =
    children.any(it => it.equals_no_case_ascii(name) and not (is_correction and it == "Di"))
  var expected = copy elsewhere
  typed = Person { name, born: date("1990-03-01") }
  can_save = not is_taken and (not is_correction or children.has("Di"))
  if can_save and is_correction { expected[1] = typed }
  if can_save and not is_correction { expected.push(typed) }
  expect saved_people(tab) == expected
  expect tab.count(css("form")) == Int(not can_save)
    and tab.count(css(".problem")) == Int(not can_save)
}

test "two tabs can't add the same person" {
  tab = open_tab("/")
  tab.click("Add a person")
  tab.type("Name", "Ana")
  tab.type("Date of birth", "1990-03-01")
  add_person(open_tab("/"), "Ana", "1990-03-01")
  tab.click("Save")
  expect tab.has_text(css(".problem"), "Ana is already listed.")
}

test "a tab that has missed a save can't part a couple by taking one of their names" {
  tab = open_with([adult("Ana"), girl("Di", 4)], "people")
  elsewhere = [adult("Ana"), girl("Di", 4), adult("Bo", partner: "Ana")]
  save_in_another_tab(tab, elsewhere, is_heard: false)
  tab.click("Edit Di")
  tab.type("Name", "Bo")
  tab.click("Save")
  tab.reload()
  expect rooms(tab) == ["Ana (35) and Bo (35)", "Di (4)"]
}

test "a tab that has missed a save says that a name is taken, and keeps what was typed" {
  tab = open_with([adult("Ana"), girl("Di", 4)], "people")
  elsewhere = [adult("Ana"), girl("Di", 4), adult("Bo")]
  save_in_another_tab(tab, elsewhere, is_heard: false)
  (button, name) = each(("Add a person", "Bo"), ("Edit Di", "Bo"), ("Add a person", "BO"))
  tab.click(button)
  tab.type("Name", name)
  tab.type("Date of birth", "1990-03-01")
  tab.click("Save")
  expect tab.texts(css(".problem"))
    == ["Bo is already listed. If there are two, add an initial or “Jr.”"]
  expect tab.value("Date of birth") == "1990-03-01" and tab.is_focused("Name")
}

test "someone who was renamed in another tab isn't listed twice by an open form" {
  tab = open_with([adult("Ana")], "people")
  tab.click("Edit Ana")
  other = open_tab("/")
  other.click("Edit Ana")
  other.type("Name", "Anna")
  other.click("Save")
  tab.click("Save")
  expect rooms(other) == ["Anna (35)"]
  expect tab.texts(css(".problem"))
    == ["Ana has been renamed or removed in another tab. Cancel, and check the list."]
}

test "an example doesn't replace a family that was entered in another tab" {
  tab = open_with([], "people")
  save_in_another_tab(tab, [adult("Ana")], is_heard: false)
  tab.click("The Okafors")
  expect saved_people(tab) == [adult("Ana")]
  expect heading(tab) == "Who lives in your home?" and tab.texts(css(".people strong")) == ["Ana"]
}

test "saying again that a child has two homes keeps the nights from another tab" {
  tab = open_with([adult("Ana"), girl("Di", 4)], "custody")
  elsewhere = [adult("Ana"), Person { ..girl("Di", 4), custody: nights(4) }]
  save_in_another_tab(tab, elsewhere, is_heard: false)
  tab.click("Di also lives in another home")
  expect tab.is_visible("4 of 14 nights is less than half, so Di isn’t counted.")
}

test "no control loses an answer that its tab has missed" {
  di = Person { ..girl("Di", 4), custody: nights(9), care: :regular, must_sleep_alone: true }
  known = [adult("Ana"), adult("Bo"), girl("Di", 4), girl("Eve", 6)]
  elsewhere = [adult("Ana", partner: "Bo"), adult("Bo", partner: "Ana"), di, known[3], adult("Zed")]

  // Each control gives an answer that the other tab has given too, so nothing should change.
  (step, control) = each(
    ("people", "The Okafors"),
    ("people", "The Lindqvists"),
    ("people", "The Nguyens"),
    ("people", "Edit Di"),
    ("couples", "A couple"),
    ("custody", "Di also lives in another home"),
    ("caregivers", in_row("For Di", "3 or more nights")),
    ("sleeping", "Di needs to sleep alone"),
  )
  tab = open_with(if control.starts_with("The ") { [] } else { known }, step)
  save_in_another_tab(tab, elsewhere, is_heard: false)
  tab.click(control)
  if tab.is_visible("Save") { tab.click("Save") }
  expect saved_people(tab) == elsewhere
}

test "a form doesn't erase a move that was saved in another tab" {
  tab = open_with([adult("Ana"), girl("Di", 4)], "people")
  tab.click("Edit Di")
  elsewhere = [adult("Ana"), moving(girl("Di", 4), until: "2030-01-01")]
  save_in_another_tab(tab, elsewhere, is_heard: each(true, false))
  tab.click("Save")
  expect tab.texts(css(".problem"))
    == ["Di’s dates have been changed in another tab. Cancel, and check the list."]
  expect saved_people(tab) == elsewhere
}

// Gives someone a new name, in a form that's open while another tab saves these people.
fn rename_during(tab: BrowserTab, was: Str, name: Str, elsewhere: [Person]) {
  tab.click("Edit {was}")
  save_in_another_tab(tab, elsewhere, is_heard: each(true, false))
  tab.type("Name", name)
  tab.click("Save")
}

test "a form doesn't undo a date of birth that was corrected in another tab" {
  tab = open_with([ana(), di(), ed()], "people")
  corrected = Person { ..di(), born: date("2016-09-15") }
  rename_during(tab, "Di", "Diana", [ana(), corrected, ed()])
  expect saved_people(tab) == [ana(), corrected, ed()] and tab.is_visible("3 bedrooms so far")
  expect tab.texts(css("form .problem"))
    == ["Di’s dates have been changed in another tab. Cancel, and check the list."]

  tab.click("Cancel")
  tab.click("Edit Di")
  tab.type("Name", "Diana")
  tab.click("Save")
  expect saved_people(tab) == [ana(), Person { ..corrected, name: "Diana" }, ed()]
}

fn bean() -> Person { baby("Bean", "2027-08-20", gender: :girl) }

test "a form doesn't undo a new due date or gender from another tab" {
  (changed, what) = each(
    (Person { ..bean(), born: date("2027-09-10") }, "dates have"),
    (Person { ..bean(), gender: :boy }, "gender has"),
    (Person { ..bean(), gender: none }, "gender has"),
  )
  tab = open_with([ana(), di(), bean()], "people")
  rename_during(tab, "Bean", "Beanie", [ana(), di(), changed])
  expect saved_people(tab) == [ana(), di(), changed]
  expect tab.texts(css("form .problem"))
    == ["Bean’s {what} been changed in another tab. Cancel, and check the list."]
}

test "confirming a birth doesn't undo a new due date from another tab" {
  overdue = Person { ..bean(), born: date("2027-02-25") }
  tab = open_with([ana(), overdue], "answer")
  tab.click("Confirm Bean’s birth")
  elsewhere = [ana(), Person { ..overdue, born: date("2027-03-05") }]
  save_in_another_tab(tab, elsewhere, is_heard: each(true, false))
  tab.click("Save")
  expect saved_people(tab) == elsewhere
  expect tab.texts(css("form .problem"))
    == ["Bean’s dates have been changed in another tab. Cancel, and check the list."]
}

test "a form is saved beside a change to someone else, or to an answer that isn't on it" {
  (sister, changed) = each(
    (Person { ..di(), born: date("2016-09-15") }, bean()),
    (di(), Person { ..bean(), must_sleep_alone: true }),
  )
  tab = open_with([ana(), di(), bean()], "people")
  rename_during(tab, "Bean", "Beanie", [ana(), sister, changed])
  expect saved_people(tab) == [ana(), sister, Person { ..changed, name: "Beanie" }]
  expect tab.count(css("form")) == 0
}

test "a form that's out of date says so under Name, in place of asking for one" {
  tab = open_with([ana(), di(), ed()], "people")
  tab.click("Edit Di")
  elsewhere = [ana(), Person { ..di(), born: date("2016-09-15") }, ed()]
  save_in_another_tab(tab, elsewhere, is_heard: each(true, false))
  tab.type("Name", "")
  tab.type("Date of birth", "")
  tab.click("Save")
  expect tab.texts(css("#name + .problem"))
    == ["Di’s dates have been changed in another tab. Cancel, and check the list."]
  expect tab.texts(css("#born + .problem")) == ["Enter the whole date, with a four-digit year."]
  expect tab.count(css(".problem")) == 2 and tab.is_focused("Name")
}

test "a pair is saved beside another tab's answers, or refused if a child has gone" {
  known: List<Person> = [adult("Ana"), girl("Di", 4), girl("Eve", 6), girl("Fay", 8)]
  (elsewhere, can_save) = each(
    (known + [adult("Zed")], true),
    (known[..3] + [girl("Faye", 8)], false),
    (known[..3] + [moving(known[3], until: "2027-03-01")], false),
  )
  tab = open_with(known, "answer")
  save_in_another_tab(tab, elsewhere, chosen: Pair("Di", "Eve"), is_heard: false)
  choose_pair(tab, "Di", "Fay")
  expect saved_people(tab) == elsewhere
  expect tab.is_visible(if can_save { "You chose Fay and Di." } else { "You chose Eve and Di." })
  expect tab.is_visible("The list of children has changed. Choose again.") == not can_save
}

test "the house goes back to today if another tab ends the forecast by the day that's shown" {
  tab = open_in_either_order([ana(), di(), ed()], "2 bedrooms", 3)
  tab.click("See the rooms on September 15, 2030")
  save_in_another_tab(tab, [moving(ana(), until: "2030-09-15"), di(), ed()])
  expect tab.is_visible("Your rooms today") and tab.is_visible("2 bedrooms on March 1, 2027")
}

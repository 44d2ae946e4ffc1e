import test_tabs { css, open_tab }
import ../rules/helpers { adult, girl, home_of }
import ./page_steps { add_person, open_with, rooms, save_in_another_tab }

with test_tabs

test "people are listed with their ages, and outlast a reload" {
  tab = open_tab("/")
  add_person(tab, " Ana ", "1990-03-01")
  add_person(tab, "Ben", "2017-03-02", gender: "Boy")
  add_person(tab, "Cleo", "2027-03-01", gender: "Girl")
  tab.reload()
  expect tab.texts(css(".people strong")) == ["Ana", "Ben", "Cleo"]
  expect tab.texts(css(".people small")) == [
    "Adult, 37 · born Mar 1, 1990",
    "Boy, 9 · born Mar 2, 2017",
    "Girl, under 1 · born Mar 1, 2027",
  ]
}

test "each mistake in the form is explained, and adds nobody" {
  tab = open_tab("/")
  add_person(tab, "Ana", "1990-03-01")
  add_person(tab, " ", "")
  expect tab.texts(css(".problem")) == [
    "Enter a name. A first name or a nickname will do.",
    "Enter the whole date, with a four-digit year.",
  ]
  expect tab.is_focused("Name")

  tab.type("Name", "ANA")
  tab.type("Date of birth", "2027-03-02")
  expect tab.texts(css(".problem")) == [
    "Ana is already listed. If there are two, add an initial or “Jr.”",
    "That date is in the future. If it’s a due date, tick “A baby on the way”.",
  ]

  tab.type("Name", "Ana Jr.")
  tab.type("Date of birth", "0019-05-05")
  expect tab.texts(css(".problem")) == ["Enter the whole date, with a four-digit year."]
  tab.type("Date of birth", "1019-05-05")
  tab.click("Save")
  expect tab.texts(css(".problem")) == ["That’s too long ago. Check the year."]

  tab.type("Date of birth", "2019-05-05")
  tab.click("Save")
  expect tab.texts(css(".problem")) == ["Choose one."]
  tab.click("Cancel")
  expect tab.texts(css(".people strong")) == ["Ana"]
}

test "an edit changes nothing until it's saved" {
  tab = open_tab("/")
  add_person(tab, "Ana", "1990-03-01")
  tab.click("Edit Ana")
  tab.type("Name", "Anya")
  tab.press("escape")
  tab.click("Edit Ana")
  expect tab.value("Name") == "Ana"
  tab.type("Date of birth", "1991-03-01")
  tab.click("Save")
  expect tab.texts(css(".people small")) == ["Adult, 36 · born Mar 1, 1991"]
}

test "removing someone asks first" {
  tab = open_tab("/")
  add_person(tab, "Ana", "1990-03-01")
  tab.click("Remove Ana")
  tab.click("Cancel")
  expect tab.count(css(".people li")) == 1
  tab.click("Remove Ana")
  tab.click("Remove")
  expect tab.count(css(".people li")) == 0
}

test "two tabs can't add the same person" {
  tab = open_tab("/")
  tab.click("Add a person")
  tab.type("Name", "Ana")
  tab.type("Date of birth", "1990-03-01")
  add_person(open_tab("/"), "Ana", "1990-03-01")
  tab.click("Save")
  expect tab.has_text(css(".problem"), "Ana is already listed.")
}

test "a tab that has missed a save can't part a couple by taking one of their names" {
  tab = open_with([adult("Ana"), girl("Di", 4)], "people")
  elsewhere = [adult("Ana"), girl("Di", 4), adult("Bo", partner: "Ana")]
  save_in_another_tab(tab, elsewhere, is_heard: false)
  tab.click("Edit Di")
  tab.type("Name", "Bo")
  tab.click("Save")
  tab.reload()
  expect rooms(tab) == ["Ana (35) and Bo (35)", "Di (4)"]
}

test "a tab that has missed a save says that a name is taken, and keeps what was typed" {
  tab = open_with([adult("Ana"), girl("Di", 4)], "people")
  elsewhere = [adult("Ana"), girl("Di", 4), adult("Bo")]
  save_in_another_tab(tab, elsewhere, is_heard: false)
  (button, name) = each(("Add a person", "Bo"), ("Edit Di", "Bo"), ("Add a person", "BO"))
  tab.click(button)
  tab.type("Name", name)
  tab.type("Date of birth", "1990-03-01")
  tab.click("Save")
  expect tab.texts(css(".problem"))
    == ["Bo is already listed. If there are two, add an initial or “Jr.”"]
  expect tab.value("Date of birth") == "1990-03-01" and tab.is_focused("Name")
}

test "someone who was renamed in another tab isn't listed twice by an open form" {
  tab = open_with([adult("Ana")], "people")
  tab.click("Edit Ana")
  other = open_tab("/")
  other.click("Edit Ana")
  other.type("Name", "Anna")
  other.click("Save")
  tab.click("Save")
  expect rooms(other) == ["Anna (35)"]
  expect tab.texts(css(".problem"))
    == ["Ana has been renamed or removed in another tab. Cancel, and check the list."]
}

test "a mistake in the form saves nothing, and loses nobody who couldn't be saved" {
  tab = open_tab("/")
  add_person(tab, "Ana", "")
  expect tab.stored_keys(:local).is_empty()
  tab.click("Cancel")
  add_person(tab, "Ana", "1990-03-01")
  tab.set_storage_full(true)
  add_person(tab, "Bo", "1990-03-01")
  add_person(tab, "Cy", "")
  expect tab.texts(css(".people strong")) == ["Ana", "Bo"]
}

test "a doubled space doesn't make a second person, and a name has to show" {
  tab = open_with([adult("Ana Maria")], "people")
  add_person(tab, "Ana  Maria", "1991-07-01")
  expect tab.texts(css(".people strong")) == ["Ana Maria"]
  expect tab.has_text(css(".problem"), "Ana Maria is already listed.")
  tab.type("Name", "\u{200b}")
  expect tab.texts(css(".problem")) == ["Enter a name. A first name or a nickname will do."]
}

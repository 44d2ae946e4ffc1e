import test_tabs { BrowserTab, css }
import ../rules/helpers { ana, bo, cy, ed, moving }
import ./page_steps { open_with, rooms, saved_people, type_move }

with test_tabs

fn expect_refusal(tab: BrowserTab, field: Str, reason: Str) {
  before = saved_people(tab)
  tab.click("Save")
  expect tab.texts(css("form .problem")) == [reason] and tab.is_focused(field)
  expect saved_people(tab) == before
}

fn details(tab: BrowserTab) -> List<Text> { tab.texts(css(".people li:last-child small")) }

test "moves are listed, and can be changed or cleared" {
  tab = open_with([ana(), cy()], "people")
  tab.click("Edit Cy")
  type_move(tab, "in", "2009-06-10")
  type_move(tab, "out", "2057-03-01")
  tab.click("Save")
  tab.reload()
  expect details(tab)
    == ["Boy, 17 · born Jun 10, 2009", "Moved in Jun 10, 2009 · Moves out Mar 1, 2057"]

  tab.click("Edit Cy")
  expect tab.value("Move-in date") == "2009-06-10"
  tab.click("Moving in, or has moved in")
  type_move(tab, "out", "2027-03-01")
  tab.click("Save")
  expect details(tab)[1] == "Moved out Mar 1, 2027" and rooms(tab) == ["Ana (36)"]

  tab.click("Edit Cy")
  tab.click("Moving out, or has moved out")
  tab.click("Save")
  expect saved_people(tab) == [ana(), cy()]
}

test "a move that can't be right is refused with its reason" {
  (name, first, out, reason) = each(
    ("Ed", "2023-04-19", "", "A move can’t come before their birth."),
    ("Ed", "", "2023-04-20", "Moving out must be later than their birth."),
    ("Bo", "2027-06-01", "2027-06-01", "Moving out must be later than moving in."),
    ("Bo", "", "2057-03-02", "That’s over 30 years ahead. Check the year."),
    ("Bo", "2057-03-02", "", "That’s over 30 years ahead. Check the year."),
  )
  tab = open_with([ana(), bo(), ed()], "people")
  tab.click("Edit {name}")
  if first != "" { type_move(tab, "in", first) }
  if out != "" { type_move(tab, "out", out) }
  expect_refusal(tab, if out == "" { "Move-in date" } else { "Move-out date" }, reason)
}

test "a half-typed move isn't taken for no move" {
  tab = open_with([ana(), moving(cy(), until: "2027-09-01")], "people")
  tab.click("Edit Cy")
  type_move(tab, "out", each("", "0027-09-01"))
  expect_refusal(
    tab,
    "Move-out date",
    "Enter the whole date, with a four-digit year. If there’s no move, untick the box.",
  )
}

test "a birth can't be corrected to after a move" {
  tab = open_with([ana(), moving(ed(), from: "2023-05-01")], "people")
  tab.click("Edit Ed")
  tab.type("Date of birth", "2023-05-02")
  expect_refusal(tab, "Move-in date", "A move can’t come before their birth.")
}

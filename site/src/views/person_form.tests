// What the form accepts, and what it says of a mistake. Two tabs are in other_tabs.tests.
import test_tabs { BrowserTab, css, open_tab }
import ../rules/helpers { adult, baby, date, moving, today }
import ../rules/named_people { ana, bo, cy, di, ed }
import ../rules/people { Person }
import ./page_steps { add_person, heading, open_with, reopen_on, rooms, saved_people, type_move }

with test_tabs

fn expect_refusal(tab: BrowserTab, field: Str, reason: Str) {
  before = saved_people(tab)
  tab.click("Save")
  expect tab.texts(css("form .problem")) == [reason] and tab.is_focused(field)
  expect saved_people(tab) == before
}

fn details(tab: BrowserTab) -> List<Text> { tab.texts(css(".people li:last-child small")) }

test "an edit changes nothing until it's saved" {
  tab = open_tab("/")
  add_person(tab, "Ana", "1990-03-01")
  tab.click("Edit Ana")
  tab.type("Name", "Anya")
  tab.press("escape")
  tab.click("Edit Ana")
  expect tab.value("Name") == "Ana"
  tab.type("Date of birth", "1991-03-01")
  tab.click("Save")
  expect tab.texts(css(".people small")) == ["Adult, 36 · born Mar 1, 1991"]
}

test "each mistake in the form is explained, and adds nobody" {
  tab = open_tab("/")
  add_person(tab, "Ana", "1990-03-01")
  add_person(tab, " ", "")
  expect tab.texts(css(".problem")) == [
    "Enter a name. A first name or a nickname will do.",
    "Enter the whole date, with a four-digit year.",
  ]
  expect tab.is_focused("Name")

  tab.type("Name", "ANA")
  tab.type("Date of birth", "2027-03-02")
  expect tab.texts(css(".problem")) == [
    "Ana is already listed. If there are two, add an initial or “Jr.”",
    "That date is in the future. If it’s a due date, tick “A baby on the way”.",
  ]

  tab.type("Name", "Ana Jr.")
  tab.type("Date of birth", "0019-05-05")
  expect tab.texts(css(".problem")) == ["Enter the whole date, with a four-digit year."]
  tab.type("Date of birth", "1019-05-05")
  tab.click("Save")
  expect tab.texts(css(".problem")) == ["That’s too long ago. Check the year."]

  tab.type("Date of birth", "2019-05-05")
  tab.click("Save")
  expect tab.texts(css(".problem")) == ["Choose one."]
  tab.click("Cancel")
  expect tab.texts(css(".people strong")) == ["Ana"]
}

test "Save shows every mistake at once, and the focus goes to the first that's left" {
  tab = open_with([ana()], "people")
  tab.click("Add a person")
  tab.type("Name", "Di")
  tab.type("Date of birth", "2020-09-15")
  tab.click("Moving in, or has moved in")
  type_move(tab, "out", "2020-09-15")
  expect tab.count(css(".problem")) == 0

  problems: List<Text> = [
    "Choose one.",
    "Enter the whole date, with a four-digit year. If there’s no move, untick the box.",
    "Moving out must be later than their birth.",
  ]
  tab.click("Save")
  expect tab.texts(css(".problem")) == problems and tab.is_focused("Girl")
  tab.click("Girl")
  tab.click("Save")
  expect tab.texts(css(".problem")) == problems[1..] and tab.is_focused("Move-in date")
}

test "a mistake in the form saves nothing, and loses nobody who couldn't be saved" {
  tab = open_tab("/")
  add_person(tab, "Ana", "")
  expect tab.stored_keys(:local).is_empty()
  tab.click("Cancel")
  add_person(tab, "Ana", "1990-03-01")
  tab.set_storage_full(true)
  add_person(tab, "Bo", "1990-03-01")
  add_person(tab, "Cy", "")
  expect tab.texts(css(".people strong")) == ["Ana", "Bo"]
}

test "a doubled space doesn't make a second person, and a name has to show" {
  tab = open_with([adult("Ana Maria")], "people")
  add_person(tab, "Ana  Maria", "1991-07-01")
  expect tab.texts(css(".people strong")) == ["Ana Maria"]
  expect tab.has_text(css(".problem"), "Ana Maria is already listed.")
  tab.type("Name", "\u{200b}")
  expect tab.texts(css(".problem")) == ["Enter a name. A first name or a nickname will do."]
}

test "moves are listed, and can be changed or cleared" {
  tab = open_with([ana(), cy()], "people")
  tab.click("Edit Cy")
  type_move(tab, "in", "2009-06-10")
  type_move(tab, "out", "2057-03-01")
  tab.click("Save")
  tab.reload()
  expect details(tab)
    == ["Boy, 17 · born Jun 10, 2009", "Moved in Jun 10, 2009 · Moves out Mar 1, 2057"]

  tab.click("Edit Cy")
  expect tab.value("Move-in date") == "2009-06-10"
  tab.click("Moving in, or has moved in")
  type_move(tab, "out", "2027-03-01")
  tab.click("Save")
  expect details(tab)[1] == "Moved out Mar 1, 2027" and rooms(tab) == ["Ana (36)"]

  tab.click("Edit Cy")
  tab.click("Moving out, or has moved out")
  tab.click("Save")
  expect saved_people(tab) == [ana(), cy()]
}

test "a move that can't be right is refused with its reason" {
  (name, first, out, reason) = each(
    ("Ed", "2023-04-19", "", "A move can’t come before their birth."),
    ("Ed", "", "2023-04-20", "Moving out must be later than their birth."),
    ("Bo", "2027-06-01", "2027-06-01", "Moving out must be later than moving in."),
    ("Bo", "", "2057-03-02", "That’s over 30 years ahead. Check the year."),
    ("Bo", "2057-03-02", "", "That’s over 30 years ahead. Check the year."),
  )
  tab = open_with([ana(), bo(), ed()], "people")
  tab.click("Edit {name}")
  if first != "" { type_move(tab, "in", first) }
  if out != "" { type_move(tab, "out", out) }
  expect_refusal(tab, if out == "" { "Move-in date" } else { "Move-out date" }, reason)
}

test "a half-typed move isn't taken for no move" {
  tab = open_with([ana(), moving(cy(), until: "2027-09-01")], "people")
  tab.click("Edit Cy")
  type_move(tab, "out", each("", "0027-09-01"))
  expect_refusal(
    tab,
    "Move-out date",
    "Enter the whole date, with a four-digit year. If there’s no move, untick the box.",
  )
}

test "a birth can't be corrected to after a move" {
  tab = open_with([ana(), moving(ed(), from: "2023-05-01")], "people")
  tab.click("Edit Ed")
  tab.type("Date of birth", "2023-05-02")
  expect_refusal(tab, "Move-in date", "A move can’t come before their birth.")
}

fn type_baby(tab: BrowserTab, due: Str) {
  tab.click("Add a person")
  tab.type("Name", "Bean")
  tab.click("A baby on the way")
  tab.type("Due date", due)
}

test "a baby can be due from tomorrow to 300 days ahead" {
  (due, gender, shown) = each(
    ("2027-03-02", "Girl", "Girl on the way · due Mar 2, 2027"),
    ("2027-12-26", "Not known yet", "Baby on the way · due Dec 26, 2027 · gender not known yet"),
  )
  tab = open_with([ana()], "people")
  type_baby(tab, due)
  tab.click("Boy")
  tab.click(gender)
  tab.click("Save")
  expect details(tab) == [shown] and tab.count(css(".birth")) == 0
}

test "any other due date is refused, and so is a future birth that isn't one" {
  tab = open_with([ana()], "people")
  type_baby(tab, "2027-03-01")
  expect_refusal(
    tab,
    "Due date",
    "A due date must be after today. If the baby has been born, untick the box.",
  )
  tab.type("Due date", "2027-12-27")
  expect_refusal(tab, "Due date", "That’s over 300 days ahead. Check the date.")
  tab.type("Due date", "2027-08-20")
  tab.click("A baby on the way")
  expect_refusal(
    tab,
    "Date of birth",
    "That date is in the future. If it’s a due date, tick “A baby on the way”.",
  )
}

test "from the due date a baby is counted, and every step asks until the birth is confirmed" {
  tab = reopen_on(open_with([ana(), di(), baby("Bean", "2027-08-20")], "answer"), "2027-08-20")
  expect heading(tab) == "You qualify for 2 bedrooms"
  expect tab.is_visible("That’s for a household of 3, as of August 20, 2027.")

  notice = "Bean’s due date was August 20, 2027. Please confirm the birth date and gender."
  tab.click("Confirm Bean’s birth")
  tab.click("Cancel")
  for step in tab.texts(css(".steps button")) {
    tab.click(css(".steps button", text: step))
    expect tab.is_visible(notice)
  }

  tab.click("Confirm Bean’s birth")
  expect tab.value("Date of birth") == "2027-08-20" and not tab.is_visible("Not known yet")
  expect_refusal(tab, "Girl", "Choose one.")
  tab.type("Date of birth", "2027-08-18")
  tab.click("Girl")
  tab.click("Save")
  expect saved_people(tab)[2] == Person { name: "Bean", born: date("2027-08-18"), gender: :girl }
  expect not tab.is_visible(notice) and tab.is_focused(css("h1"))
  expect tab.texts(css(".entries time")) == ["September 15, 2038"]
}

test "an overdue baby can be renamed or given a new due date, without being confirmed" {
  tab = open_with([ana(), baby("Bean", "2027-02-25", gender: :boy)], "people")
  tab.click("Edit Bean")
  tab.type("Name", "Pip")
  tab.click("Save")
  expect details(tab) == ["Boy, under 1 · due Feb 25, 2027, birth not confirmed"]
  expect tab.is_visible("Confirm Pip’s birth")

  tab.click("Edit Pip")
  tab.type("Due date", "2027-02-26")
  expect_refusal(
    tab,
    "Due date",
    "A due date must be after today. If the baby has been born, untick the box.",
  )
  tab.type("Due date", "2027-03-05")
  tab.click("Save")
  expect rooms(tab) == ["Ana (36)"] and not tab.is_visible("Confirm Pip’s birth")
}

test "a baby who comes early is confirmed from the list" {
  tab = open_with([ana(), baby("Bean", "2027-03-20", gender: :boy)], "people")
  tab.click("Edit Bean")
  tab.click("A baby on the way")
  tab.type("Date of birth", "2027-03-01")
  tab.click("Save")
  expect details(tab) == ["Boy, under 1 · born Mar 1, 2027"] and rooms(tab).size == 2
}

import test_tabs { css, open_tab }
import ../rules/helpers { adult, boy, girl, moving, nights }
import ../rules/named_people { ana, cy, ed }
import ../rules/people { Person }
import ./page_steps { add_person, heading, open_with, rooms }

with test_tabs

test "someone who lives alone is asked one question, and Back retraces it" {
  tab = open_tab("/")
  add_person(tab, "Ana", "1950-01-01")
  expect tab.texts(css(".steps button")) == ["People", "Caregivers", "Your bedrooms"]
  tab.click("Continue")
  expect heading(tab) == "Does a caregiver stay overnight?" and tab.is_focused(css("h1"))
  tab.click("Back")
  expect heading(tab) == "Who lives in your home?"
  tab.back()
  expect heading(tab) == "Does a caregiver stay overnight?"
}

test "children alone can't go on, even by the address" {
  tab = open_with([girl("Ada", 17)], "answer")
  expect heading(tab) == "Who lives in your home?"
  expect tab.is_visible("To go on, add an adult who lives here full time.")
}

test "two adults share only while they're a couple" {
  tab = open_with([adult("Ana"), adult("Bo")], "couples")
  tab.click("A couple")
  expect rooms(tab) == ["Ana (35) and Bo (35)"]
  tab.click("Not a couple")
  expect rooms(tab) == ["Ana (35)", "Bo (35)"]
}

test "choosing a partner answers for both, and frees the one before" {
  tab = open_with([adult("Ana"), adult("Bo"), adult("Cy")], "couples")
  tab.type("Ana’s partner", "Bo")
  expect tab.value("Bo’s partner") == "Ana"
  expect tab.texts(css("option:disabled")) == ["Ana (with Bo)", "Bo (with Ana)"]
  tab.type("Bo’s partner", "Cy")
  expect tab.value("Ana’s partner") == "" and tab.value("Cy’s partner") == "Bo"
  expect rooms(tab) == ["Ana (35)", "Bo (35) and Cy (35)"]
  tab.type("Bo’s partner", "Nobody here")
  expect rooms(tab).size == 3
}

test "choosing a partner with the arrow keys leaves the couples on the way" {
  tab = open_with([adult("Ana"), adult("Bo", partner: "Ana"), adult("Cy"), adult("Di")], "couples")
  tab.focus("Cy’s partner")
  for _ in 0..3 { tab.press("down") }
  expect rooms(tab) == ["Ana (35) and Bo (35)", "Cy (35) and Di (35)"]
}

test "a child loses their bed at six nights, and gets it back at seven" {
  tab = open_with([adult("Ana"), boy("Ben", 6)], "custody")
  tab.click("Ben also lives in another home")
  tab.click("Ben, Monday of week 1")
  expect tab.is_visible("6 of 14 nights is less than half, so Ben isn’t counted.")
  expect rooms(tab) == ["Ana (35)"]
  tab.click("Ben, Sunday of week 2")
  expect tab.is_visible("7 of 14 nights is at least half, so Ben is counted.")
  expect rooms(tab) == ["Ana (35)", "Ben (6)"]
}

test "a caregiver gets a room from three nights a week" {
  tab = open_with([adult("Ana")], "caregivers")
  tab.click("3 or more nights")
  expect rooms(tab) == ["Ana (35)", "Overnight caregiver"]
  tab.click("1–2 nights a week")
  expect rooms(tab) == ["Ana (35)"]
}

test "only those who might share are asked about sleeping alone" {
  tab = open_with([adult("Ana"), boy("Ben", 6), girl("Cat", 4)], "sleeping")
  expect tab.count(css(".ask")) == 2
  tab.click("Cat needs to sleep alone")
  expect rooms(tab) == ["Ana (35)", "Ben (6)", "Cat (4)"]
}

test "a partner who is corrected into a child leaves the couple" {
  tab = open_with([adult("Ana"), adult("Bo", partner: "Ana")], "people")
  tab.click("Edit Bo")
  tab.type("Date of birth", "2019-07-01")
  tab.click("Boy")
  tab.click("Save")
  expect tab.texts(css(".steps button")) == ["People", "Two homes", "Caregivers", "Your bedrooms"]
}

test "a child who is corrected into an adult can still change their nights" {
  tab = open_with([adult("Ana"), boy("Ben", 6)], "custody")
  tab.click("Ben also lives in another home")
  tab.click("Ben, Monday of week 1")
  expect tab.texts(css(".nights [aria-pressed=true]")) == ["Tue", "Wed", "Thu", "Fri", "Sat", "Sun"]
  tab.click("People")
  tab.click("Edit Ben")
  tab.type("Date of birth", "2000-07-01")
  tab.click("Save")
  expect rooms(tab) == ["Ana (35)"]
  tab.click("Two homes")
  tab.click("Ben also lives in another home")
  expect rooms(tab) == ["Ana (35)", "Ben (26)"]
  expect not tab.is_checked("Ben also lives in another home")
}

test "a child with two homes can be entered on their 18th birthday, as on its eve" {
  tab = open_tab("/")
  add_person(tab, "Ana", "1985-01-01")
  if each(false, true) {
    add_person(tab, "Ben", "2009-03-02", gender: "Boy")
  } else {
    add_person(tab, "Ben", "2009-03-01")
  }

  expect tab.texts(css(".steps button")).has("Two homes")
  tab.click("Two homes")
  tab.click("Ben also lives in another home")
  tab.click("Ben, Monday of week 1")
  tab.click("Your bedrooms")
  expect heading(tab) == "You qualify for 1 bedroom"
}

test "a child who is corrected from 17 to 18 keeps their nights elsewhere" {
  tab = open_with([adult("Ana"), Person { ..boy("Ben", 17), custody: nights(4) }], "people")
  tab.click("Edit Ben")
  tab.type("Date of birth", "2009-01-07")
  tab.click("Save")
  expect rooms(tab) == ["Ana (35)"]
}

test "a grown child who is left as the only adult can say that they now live here" {
  tab = open_with([adult("Ana"), Person { ..boy("Ben", 18), custody: nights(7) }], "people")
  tab.click("Remove Ana")
  tab.click("Remove")
  expect tab.is_visible("To go on, add an adult who lives here full time.")
  expect tab.texts(css(".steps button")) == ["People", "Two homes"]
  tab.click("Two homes")
  tab.click("Ben also lives in another home")
  tab.click("Your bedrooms")
  expect heading(tab) == "You qualify for 1 bedroom"
}

test "a couple is still shown when one of them isn't counted" {
  ben = Person { ..boy("Ben", 18), custody: nights(4), partner: "Cy" }
  tab = open_with([adult("Ana"), adult("Bo"), adult("Cy"), ben], "couples")
  expect tab.value("Cy’s partner") == "Ben"
}

test "there's no answer before the only adult moves in, or once they've left" {
  away = each(moving(ana(), from: "2027-03-02"), moving(ana(), until: "2027-03-01"))
  tab = open_with([away, cy()], "answer")
  expect heading(tab) == "Who lives in your home?" and tab.count(css(".steps button")) == 0
  expect tab.texts(css(".so-far > p")) == ["There’s no count for today."] and rooms(tab).is_empty()
  expect tab.texts(css(".alert")) == [
    "The answer needs an adult who lives here now, full time. Add one, or check the move dates.",
  ]
}

test "the nights of a child who is still to come are about the future" {
  tab = open_with([ana(), moving(ed(), from: "2031-01-01")], "custody")
  tab.click("Ed also lives in another home")
  expect tab.is_visible("7 of 14 nights is at least half, so Ed will be counted.")
  tab.click("Ed, Monday of week 1")
  expect tab.is_visible("6 of 14 nights is less than half, so Ed won’t be counted.")
}

test "a question that's skipped counts as a no, until it's answered" {
  tab = open_tab("/")
  add_person(tab, "Ana", "1990-05-01")
  add_person(tab, "Bo", "1989-02-01")
  tab.click("Your bedrooms")
  expect heading(tab) == "You qualify for 2 bedrooms"
  expect tab.texts(css(".room .explained")) == [
    "Bo is an adult with no partner here to share with. Rule 2",
    "Ana is an adult with no partner here to share with. Rule 2",
  ]
  tab.click("Couples")
  tab.click("A couple")
  tab.click("Your bedrooms")
  expect heading(tab) == "You qualify for 1 bedroom"
}

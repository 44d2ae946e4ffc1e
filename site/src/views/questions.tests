// Takes random families through the whole interview, by its own controls.
import test_tabs { BrowserTab, css, in_row, open_tab }
import ../rules/helpers { today }
import ../rules/model
import ../rules/random_families { awkward_family }
import ./page_steps { add_person, heading, saved_people, type_move }

with test_tabs

const weekdays = ["Monday", "Tuesday", "Wednesday", "Thursday", "Friday", "Saturday", "Sunday"]
const genders = ["Girl", "Boy", "Nonbinary"]
const care_choices = ["No", "1–2 nights a week", "3 or more nights"]

// Nobody is asked an adult's gender.
fn family_to_interview(seed: u64) -> List<Person> {
  awkward_family(seed).map(it => {
    if model.age(it, today) >= 18 { Person { ..it, gender: none } } else { it }
  })
}

// Gives whichever of the person's answers this screen asks for, and notes them in `given`.
fn answer_for(tab: BrowserTab, person: Person, edit given: Person) {
  name = person.name
  match heading(tab) {
    "Are any of the adults a couple?" => if person.partner is some(partner) {
      if tab.count(css("select")) > 0 {
        tab.type("{name}’s partner", partner)
      } else {
        tab.click("A couple")
      }

      given.partner = partner
    }
    "Does a child have two homes?" => if person.custody is some(schedule) {
      tab.click("{name} also lives in another home")
      for night, is_here in schedule {
        // The first week is chosen to begin with.
        if is_here != (night < 7) {
          tab.click("{name}, {weekdays[night % 7]} of week {night / 7 + 1}")
        }
      }

      given.custody = schedule
    }
    "Does a caregiver stay overnight?" => if model.nights_at_home(person) >= 7 {
      tab.click(in_row("For {name}", care_choices[Int(person.care)]))
      given.care = person.care
    }
    else => if person.must_sleep_alone and tab.is_visible("{name} needs to sleep alone") {
      tab.click("{name} needs to sleep alone")
      given.must_sleep_alone = true
    }
  }
}

test "each answer is saved for the right person, and a question that's skipped never matters" {
  people = family_to_interview(u64(each(0..24)))
  tab = open_tab("/")
  for person in people {
    gender = if person.gender is some(gender) { genders[Int(gender)] } else { "" }
    add_person(tab, person.name, "{person.born}", gender: gender)
  }

  var given = people.map(it => Person { name: it.name, born: it.born, gender: it.gender })
  while tab.is_visible("Continue") {
    tab.click("Continue")
    for i, person in people { answer_for(tab, person, edit given[i]) }
    expect saved_people(tab) == given
  }

  // The model is told everything, including what wasn't asked.
  tab.click("See your bedrooms")
  count = model.bedrooms(people, today)
  expect heading(tab) == "You qualify for {count.with_noun("bedroom", "bedrooms")}"
  expect tab.texts(css(".entries .count")) == model.entries(people, today).map(it => "{it.2}")

  tab.click("Change answers")
  renamed = copy given[0].name
  tab.click("Edit {renamed}")
  tab.type("Name", "Zed")
  tab.click("Save")
  given[0].name = "Zed"
  for edit person in given {
    if person.partner == renamed { person.partner = "Zed" }
  }

  expect saved_people(tab) == given

  removed = given.remove(given.size - 1).name
  tab.click("Remove {removed}")
  tab.click("Remove")
  for edit person in given {
    if person.partner == removed { person.partner = none }
  }

  expect saved_people(tab) == given
}

test "the interview asks about a partner and a caregiver who are still to come" {
  tab = open_tab("/")
  add_person(tab, "Ana", "1990-05-01")
  for (name, born, first) in [
    ("Bo", "1989-02-01", "2027-06-01"), ("Gran", "1950-01-05", "2028-01-10"),
  ] {
    tab.click("Add a person")
    tab.type("Name", name)
    tab.type("Date of birth", born)
    type_move(tab, "in", first)
    if name == "Gran" { type_move(tab, "out", "2029-03-01") }
    tab.click("Save")
  }

  tab.click("Continue")
  tab.type("Ana’s partner", "Bo")
  for _ in 0..2 { tab.click("Continue") }
  tab.click(in_row("For Gran", "3 or more nights"))
  tab.click("Continue")
  tab.click("See your bedrooms")
  expect heading(tab) == "You qualify for 1 bedroom"
  expect tab.texts(css(".entries .count")) == ["1", "3", "1"]
}

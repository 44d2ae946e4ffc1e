// Choosing two children to keep together, and taking that back. What the page then says about the
// two is in pair_lines.tests.
import test_tabs { BrowserTab, css, open_tab, wait }
import ../rules/helpers { baby, moving, nights }
import ../rules/household { Pair }
import ../rules/named_people { ana, cy, di, eve, fay, gia }
import ../rules/people { Person }
import ./page_steps {
  add_person, choose_pair, heading, open_with, pick_pair, reopen_on, rooms, rooms_asked_for,
  save_in_another_tab, slide_to,
}

with test_tabs

const offer = "Keep two children together"

fn choice(tab: BrowserTab) -> List<Text> { tab.texts(css(".chosen strong")) }

fn open_with_eve_and_fay(youngest: Person = fay()) -> BrowserTab {
  tab = open_with([ana(), eve(), di(), youngest], "answer")
  expect rooms(tab) == ["Ana (36)", "Eve (8) and Di (6)", "Fay (4)"] and choice(tab).is_empty()
  choose_pair(tab, "Eve", "Fay")
  tab
}

test "a chosen pair shares everywhere, until the choice is taken back" {
  tab = open_with_eve_and_fay()
  if each(false, true) { tab.reload() }
  expect heading(tab) == "You qualify for 3 bedrooms" and choice(tab) == ["You chose Eve and Fay."]
  expect rooms(tab) == ["Ana (36)", "Eve (8) and Fay (4)", "Di (6)"]
  expect rooms_asked_for(tab) == ["Eve (8) and Fay (4)"]
  expect tab.is_visible("Di could share with Eve or Fay, but that would leave someone else alone.")

  tab.click("Change answers")
  expect rooms(tab) == ["Ana (36)", "Eve (8) and Fay (4)", "Di (6)"]
  expect rooms_asked_for(tab) == ["Eve (8) and Fay (4)"] and not tab.is_visible(offer)

  tab.back()
  slide_to(tab, "2030-03-01")
  expect tab.is_visible("Your rooms on March 1, 2030")
    and rooms_asked_for(tab) == ["Eve (11) and Fay (7)"]

  tab.click("Take it back")
  expect rooms(tab) == ["Ana (39)", "Eve (11) and Di (9)", "Fay (7)"]
  expect rooms_asked_for(tab).is_empty()
    and choice(tab).is_empty()
    and tab.is_focused(css("#rooms-heading"))
}

test "a new choice replaces the old one, whichever child is picked first" {
  tab = open_with([ana(), eve(), di(), fay(), gia()], "answer")
  is_fay_first = each(false, true)
  if is_fay_first { choose_pair(tab, "Fay", "Di") } else { choose_pair(tab, "Di", "Fay") }
  expect rooms(tab) == ["Ana (36)", "Eve (8) and Gia (2)", "Di (6) and Fay (4)"]
  expect choice(tab) == ["You chose Di and Fay."]
  if is_fay_first { choose_pair(tab, "Fay", "Eve") } else { choose_pair(tab, "Eve", "Fay") }
  expect rooms(tab) == ["Ana (36)", "Eve (8) and Fay (4)", "Di (6) and Gia (2)"]
  expect rooms_asked_for(tab) == ["Eve (8) and Fay (4)"]
    and heading(tab) == "You qualify for 3 bedrooms"
}

test "a child can't be chosen alone or with herself, and the old choice stays" {
  tab = open_with_eve_and_fay()
  tab.type("One child", "Di")
  if each(false, true) { tab.type("The other child", "Di") }
  tab.click("Keep them together")
  expect tab.texts(css(".problem")) == ["Choose two different children."]
  expect choice(tab) == ["You chose Eve and Fay."]
  tab.type("The other child", "Fay")
  tab.click("Keep them together")
  expect tab.count(css(".problem")) == 0 and choice(tab) == ["You chose Di and Fay."]
}

test "a double click saves a pair with no error" {
  tab = open_with([ana(), eve(), di(), fay(), gia()], "answer", chosen: Pair("Eve", "Fay"))
  pick_pair(tab, "Di", "Fay")
  tab.double_click("Keep them together")
  expect choice(tab) == ["You chose Di and Fay."] and tab.count(css(".problem")) == 0

  choose_pair(tab, "Di", "Di")
  expect choice(tab) == ["You chose Di and Fay."]
  expect tab.texts(css(".problem")) == ["Choose two different children."]
}

// In a window of this size, a first choice moves "One child" to where the button was.
test "a double click doesn't open a list that its first half moves under the pointer" {
  set_time_limit(120s)
  tab = open_with([ana(), eve(), di(), fay(), gia()], "answer")
  tab.resize(500, 400)
  pick_pair(tab, "Di", "Fay")
  tab.double_click("Keep them together")
  expect choice(tab) == ["You chose Di and Fay."] and not tab.is_focused("One child")
}

test "a later press with nobody picked is still refused" {
  tab = open_with_eve_and_fay()
  wait(2s)
  tab.click("Keep them together")
  expect tab.texts(css(".problem")) == ["Choose two different children."]
}

test "taking a choice back clears the error" {
  tab = open_with_eve_and_fay()
  choose_pair(tab, "Di", "Di")
  expect tab.count(css(".problem")) == 1
  tab.click("Take it back")
  expect choice(tab).is_empty() and tab.count(css(".problem")) == 0
}

test "whatever is picked, a second press changes nothing, and no error outlasts Take it back" {
  set_time_limit(120s)
  people = [ana(), eve(), di(), fay(), gia()]
  (first, second) = (each("Choose…", "Di"), each("Choose…", "Di", "Gia"))

  // Another tab may have removed Gia, unheard.
  elsewhere = people[..each(4, 5)]
  var outcomes = List<(Text, Text?)>()
  for way in ["once", "double click", "two taps"] {
    tab = open_with(people, "answer", chosen: Pair("Eve", "Fay"))
    save_in_another_tab(tab, elsewhere, chosen: Pair("Eve", "Fay"), is_heard: false)
    pick_pair(tab, first, second)
    if way == "double click" {
      tab.double_click("Keep them together")
    } else {
      tab.click("Keep them together")
    }

    if way == "two taps" { tab.click("Keep them together") }
    outcomes.push((tab.texts(css("main")).join(""), tab.stored(:local, "household")))
    expect outcomes.last() == outcomes.first()

    tab.click("Take it back")
    expect choice(tab).is_empty() and tab.count(css(".problem")) == 0
    tab.close()
  }
}

test "a choice outlasts a move out, and the line says why the two are apart" {
  tab = open_with_eve_and_fay(youngest: moving(fay(), until: "2027-09-01"))
  line = "Eve and Fay aren’t together because Fay has moved out."
  slide_to(tab, "2027-08-31")
  expect tab.is_visible("Your rooms on August 31, 2027") and not tab.is_visible(line)
  expect rooms_asked_for(tab) == ["Eve (8) and Fay (5)"]
  slide_to(tab, "2027-09-01")
  expect rooms(tab) == ["Ana (37)", "Eve (8) and Di (6)"]
  expect tab.is_visible(line) and rooms_asked_for(tab).is_empty()

  later = reopen_on(tab, "2027-09-01")
  expect later.is_visible(line) and choice(later) == ["You chose Eve and Fay."]
  later.click("Take it back")
  expect not later.is_visible(line) and not later.is_visible(offer)
}

test "a baby who is chosen shares from the due date, in the house and the forecast" {
  tab = open_with([ana(), eve(), di(), baby("Bean", "2027-08-20", gender: :girl)], "answer")
  choose_pair(tab, "Di", "Bean")
  expect rooms(tab) == ["Ana (36)", "Eve (8) and Di (6)"] and rooms_asked_for(tab).is_empty()
  expect tab.texts(css(".apart"))
    == ["Di and Bean aren’t together because Bean isn’t here yet. Rule 11"]
  expect tab.texts(css(".entries li:first-child p")) == [
    "Bean is due. Up from 2 to 3 bedrooms.",
    "Di and Bean share, because they’re both under 10. Rule 3",
  ]

  tab.click("See the rooms on August 20, 2027")
  expect rooms(tab) == ["Ana (37)", "Eve (8)", "Di (6) and Bean (under 1)"]
  expect rooms_asked_for(tab) == ["Di (6) and Bean (under 1)"] and tab.count(css(".apart")) == 0
}

test "a choice follows a new name, and goes only with one of the two" {
  tab = open_with_eve_and_fay()
  tab.click("Change answers")
  tab.click("Edit Fay")
  tab.type("Name", "Faye")
  tab.click("Save")
  expect rooms_asked_for(tab) == ["Eve (8) and Faye (4)"]

  removed = each("Di", "Faye")
  tab.click("Remove {removed}")
  tab.click("Remove")
  if removed == "Faye" { add_person(tab, "Faye", "2022-06-03", gender: "Girl") }
  tab.visit("/?step=answer")
  if removed == "Di" {
    expect choice(tab) == ["You chose Eve and Faye."] and rooms_asked_for(tab).size == 1
    tab.click("Take it back")
  }

  expect choice(tab).is_empty() and rooms_asked_for(tab).is_empty()
  expect tab.is_visible(offer) == (removed == "Faye")
}

test "starting over clears the choice" {
  tab = open_with_eve_and_fay()
  tab.click("Start over")
  tab.click("Erase")
  expect tab.stored(:local, "household") is none
}

test "it takes three children who are under 18 and haven't moved out" {
  (third, is_offered) = each(
    (Person { ..cy(), born: ana().born }, false),
    (moving(fay(), until: "2027-03-01"), false),
    (moving(fay(), until: "2027-03-02"), true),
    (moving(fay(), from: "2030-01-01"), true),
    (Person { ..fay(), custody: nights(2) }, true),
  )
  tab = open_with([ana(), eve(), di(), third], "answer")
  expect tab.is_visible(offer) == is_offered
  if is_offered {
    expect tab.texts(css("label:first-child option")) == ["Choose…", "Eve", "Di", "Fay"]
  }
}

test "two children get no offer, and an older save of three has the offer and no choice" {
  expect not open_with([ana(), eve(), di()], "answer").is_visible(offer)

  tab = open_tab("/")
  answers = `"care":"not_needed","must_sleep_alone":false,"plans":{"is_due":false}`
  tab.store(
    :local,
    "household",
    `{"people":[{"name":"Ana","born":"1990-05-01",`
      + answers
      + `},{"name":"Eve","born":"2019-01-10","gender":"girl",`
      + answers
      + `},{"name":"Di","born":"2020-09-15","gender":"girl",`
      + answers
      + `},{"name":"Fay","born":"2022-06-03","gender":"girl",`
      + answers
      + `}]}`,
  )
  tab.visit("/?step=answer")
  expect rooms(tab) == ["Ana (36)", "Eve (8) and Di (6)", "Fay (4)"]
  expect tab.is_visible(offer) and choice(tab).is_empty()
}

test "a choice can be taken back when no children are left to choose from" {
  grown_up = [eve(), fay()].map(it => Person { ..it, born: ana().born, gender: none })
  tab = open_with([ana()] + grown_up, "answer", chosen: Pair("Eve", "Fay"))
  expect choice(tab) == ["You chose Eve and Fay."] and not tab.is_visible("Keep them together")
  tab.click("Take it back")
  expect not tab.is_visible(offer) and tab.count(css(".apart")) == 0
}

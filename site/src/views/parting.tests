// The line under the answer's house that says when a chosen pair must part. The printout's is in
// printer.tests.
import test_tabs { BrowserTab, css }
import ../rules/helpers { baby, child, moving }
import ../rules/named_people { ana, di, ed, eve, fay }
import ../rules/people { Person }
import ./page_steps { open_with, rooms_asked_for, rule_4, slide_to }

with test_tabs

fn lines(tab: BrowserTab) -> List<Text> { tab.texts(css(".apart, .parting")) }

test "the answer gives the day that parts a chosen pair, though it has no entry" {
  tab = open_with([ana(), eve(), di(), ed()], "answer", chosen: ("Eve", "Ed"))
  line = "Eve and Ed will have to part on January 10, 2029, {rule_4}"
  expect lines(tab) == [line] and tab.texts(css(".changes time")) == ["January 10, 2037"]
  slide_to(tab, "2029-01-09")
  expect lines(tab) == [line]
  slide_to(tab, "2029-01-10")
  expect lines(tab) == ["Eve and Ed aren’t together {rule_4}"]

  tab.click("Change answers")
  expect tab.count(css(".asked")) == 1 and lines(tab).is_empty()
}

test "a parting has a day only if it comes before the forecast's end" {
  (end, count) = each(("2028-01-01", 0), ("2029-01-10", 0), ("2029-01-11", 1))
  tab = open_with([moving(ana(), until: end), eve(), di(), ed()], "answer", chosen: ("Eve", "Ed"))
  expect tab.count(css(".asked")) == 1 and lines(tab).size == count
}

test "someone else's move can part a pair who may still share" {
  children = [
    di(),
    child("Max", "2012-02-01", :boy),
    child("Ben", "2019-07-01", :boy),
    child("Ada", "2012-07-01", :girl),
    moving(child("Amy", "2012-07-01", :girl), until: "2027-09-01"),
  ]
  tab = open_with([ana()] + children, "answer", chosen: ("Ben", "Di"))
  expect rooms_asked_for(tab) == ["Ben (7) and Di (6)"]
  expect lines(tab) == [
    "Ben and Di will have to part on September 1, 2027, because keeping them together would take "
      + "more bedrooms than you qualify for. Rule 1",
  ]
}

test "a pair who aren't together yet get their day once the slider brings them together" {
  bean = baby("Bean", "2027-08-20", gender: :girl)
  tab = open_with([ana(), eve(), di(), bean], "answer", chosen: ("Di", "Bean"))
  expect lines(tab) == ["Di and Bean aren’t together because Bean isn’t here yet. Rule 11"]
  slide_to(tab, "2027-08-20")
  expect lines(tab) == [
    "Di and Bean will have to part on September 15, 2038, because an adult shares only with a "
      + "partner. Rule 2",
  ]
}

test "a pair who part and come together again get each day in turn" {
  people = [ana(), child("Ada", "2014-07-01", :girl), child("Bea", "2024-07-01", :girl), ed()]
  tab = open_with(people, "answer", chosen: ("Ada", "Bea"))
  expect lines(tab) == [
    "Ada and Bea will have to part on July 1, 2027, because a teenager never shares with a child "
      + "under 5. Rule 5",
  ]
  slide_to(tab, "2029-07-01")
  expect lines(tab) == [
    "Ada and Bea will have to part on July 1, 2032, because an adult shares only with a partner. "
      + "Rule 2",
  ]
}

test "the line names whichever of the two moves out" {
  (older, who) =
    each((eve(), "Fay moves"), (moving(eve(), until: "2027-09-01"), "Eve and Fay move"))
  people = [ana(), older, di(), moving(fay(), until: "2027-09-01")]
  expect lines(open_with(people, "answer", chosen: ("Eve", "Fay")))
    == ["Eve and Fay will have to part on September 1, 2027, because {who} out. Rule 10"]
}

test "two who were chosen and then corrected into a couple are together for good" {
  couple = [Person { ..ana(), partner: "Eve" }, Person { ..ana(), name: "Eve", partner: "Ana" }]
  tab = open_with(couple + [di(), ed()], "answer", chosen: ("Ana", "Eve"))
  expect tab.count(css(".asked")) == 1 and lines(tab).is_empty()
}

test "a baby whose gender isn't known has to part from a chosen sister who turns 10" {
  tab = open_with(
    [ana(), eve(), di(), baby("Bean", "2027-08-20")],
    "answer",
    chosen: ("Di", "Bean"),
  )
  slide_to(tab, "2027-08-20")
  expect lines(tab) == [
    "Di and Bean will have to part on September 15, 2030, because Bean’s gender isn’t known yet. "
      + "Rule 11",
  ]
  expect tab.texts(css(".changes time")) == ["August 20, 2027", "January 10, 2037"]
}

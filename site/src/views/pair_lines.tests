// What the page says about a chosen pair: in their room, under the house, and in the forecast's
// entries. Making the choice is in pair_choice.tests, and the printout is in ../printer.tests.
import test_tabs { BrowserTab, css }
import ../rules/helpers { adult, baby, boy, child, date, girl, moving, nights }
import ../rules/household { Pair }
import ../rules/named_people { ana, di, ed, eve, fay }
import ../rules/people { Person }
import ./page_steps { heading, open_with, rooms, rooms_asked_for, rule_4, slide_to }

with test_tabs

// Returns the line under the house, which is the same beside the questions.
fn line_for(children: [Person]) -> Text {
  people: List<Person> = [ana()] + children
  tab = open_with(people, "answer", chosen: Pair(children[1].name, children[0].name))
  (lines, shown) = (tab.texts(css(".apart")), rooms(tab))
  expect lines.size == 1 and tab.count(css(".asked")) == 0
  tab.click("Change answers")
  expect tab.texts(css(".apart")) == lines and rooms(tab) == shown
  lines.join("")
}

test "only the chosen pair's room says that the family asked for it" {
  tab = open_with([ana(), eve(), di(), fay()], "answer", chosen: Pair("Eve", "Fay"))
  expect tab.texts(css(".room p")) == [
    "Ana is an adult with no partner here to share with. Rule 2",
    "They share because they’re both under 10. Rule 3",
    "You asked for them to share.",
    "Di could share with Eve or Fay, but that would leave someone else alone. Rule 1",
  ]
  expect tab.count(css(".apart")) == 0
}

test "the line says which rule keeps a chosen pair apart" {
  (other, why) = each(
    (boy("Ben", 6), "Ada and Ben aren’t together {rule_4}"),
    (
      girl("Bea", 2),
      "Ada and Bea aren’t together because a teenager never shares with a child under 5. Rule 5",
    ),
    (
      girl("Bea", 18),
      "Bea and Ada aren’t together because an adult shares only with a partner. Rule 2",
    ),
    (
      Person { ..girl("Bea", 6), must_sleep_alone: true },
      "Ada and Bea aren’t together because of a need to sleep alone. Rule 6",
    ),
  )
  expect line_for([girl("Ada", 14), other, di()]) == why
}

test "the line says whose gender isn't known" {
  expect line_for([girl("Ada", 10), baby("Bean", "2027-03-01")])
    == "Ada and Bean aren’t together because Bean’s gender isn’t known yet. Rule 11"
}

test "the line says when a chosen pair would take another bedroom" {
  expect line_for([girl("Ada", 6), boy("Ben", 7), girl("Cat", 14), boy("Dan", 11)])
    == "Ben and Ada aren’t together because that would take more bedrooms than you qualify for. Rule 1"
}

test "the line names each chosen child who isn't counted" {
  (first, second, why) = each(
    (eve(), moving(fay(), from: "2027-03-02"), "Fay isn’t here yet. Rule 10"),
    (
      Person { ..eve(), custody: nights(6) },
      fay(),
      "Eve sleeps here less than half of the nights. Rule 7",
    ),
    (
      moving(eve(), until: "2027-03-01"),
      baby("Fay", "2027-08-20"),
      "Eve has moved out and Fay isn’t here yet. Rule 10",
    ),
    (baby("Eve", "2027-08-20"), baby("Fay", "2027-08-20"), "Eve and Fay aren’t here yet. Rule 11"),
  )
  expect line_for([first, second, di()]) == "Eve and Fay aren’t together because {why}"
}

fn lines(tab: BrowserTab) -> List<Text> { tab.texts(css(".apart, .parting")) }

test "the answer gives the day that parts a chosen pair, though it has no entry" {
  tab = open_with([ana(), eve(), di(), ed()], "answer", chosen: Pair("Eve", "Ed"))
  line = "Eve and Ed will have to part on January 10, 2029, {rule_4}"
  expect lines(tab) == [line] and tab.texts(css(".entries time")) == ["January 10, 2037"]
  slide_to(tab, "2029-01-09")
  expect lines(tab) == [line]
  slide_to(tab, "2029-01-10")
  expect lines(tab) == ["Eve and Ed aren’t together {rule_4}"]

  tab.click("Change answers")
  expect tab.count(css(".asked")) == 1 and lines(tab).is_empty()
}

test "a parting has a day only if it comes before the forecast's end" {
  (end, count) = each(("2028-01-01", 0), ("2029-01-10", 0), ("2029-01-11", 1))
  tab = open_with(
    [moving(ana(), until: end), eve(), di(), ed()],
    "answer",
    chosen: Pair("Eve", "Ed"),
  )
  expect tab.count(css(".asked")) == 1 and lines(tab).size == count
}

test "someone else's move can part a pair who may still share" {
  children = [
    di(),
    child("Max", "2012-02-01", :boy),
    child("Ben", "2019-07-01", :boy),
    child("Ada", "2012-07-01", :girl),
    moving(child("Amy", "2012-07-01", :girl), until: "2027-09-01"),
  ]
  tab = open_with([ana()] + children, "answer", chosen: Pair("Ben", "Di"))
  expect rooms_asked_for(tab) == ["Ben (7) and Di (6)"]
  expect lines(tab) == [
    "Ben and Di will have to part on September 1, 2027, because keeping them together would take "
      + "more bedrooms than you qualify for. Rule 1",
  ]
}

test "a pair who aren't together yet get their day once the slider brings them together" {
  bean = baby("Bean", "2027-08-20", gender: :girl)
  tab = open_with([ana(), eve(), di(), bean], "answer", chosen: Pair("Di", "Bean"))
  expect lines(tab) == ["Di and Bean aren’t together because Bean isn’t here yet. Rule 11"]
  slide_to(tab, "2027-08-20")
  expect lines(tab) == [
    "Di and Bean will have to part on September 15, 2038, because an adult shares only with a "
      + "partner. Rule 2",
  ]
}

test "a pair who part and come together again get each day in turn" {
  people = [ana(), child("Ada", "2014-07-01", :girl), child("Bea", "2024-07-01", :girl), ed()]
  tab = open_with(people, "answer", chosen: Pair("Ada", "Bea"))
  expect lines(tab) == [
    "Ada and Bea will have to part on July 1, 2027, because a teenager never shares with a child "
      + "under 5. Rule 5",
  ]
  slide_to(tab, "2029-07-01")
  expect lines(tab) == [
    "Ada and Bea will have to part on July 1, 2032, because an adult shares only with a partner. "
      + "Rule 2",
  ]
}

test "the line names whichever of the two moves out" {
  (older, who) =
    each((eve(), "Fay moves"), (moving(eve(), until: "2027-09-01"), "Eve and Fay move"))
  people = [ana(), older, di(), moving(fay(), until: "2027-09-01")]
  expect lines(open_with(people, "answer", chosen: Pair("Eve", "Fay")))
    == ["Eve and Fay will have to part on September 1, 2027, because {who} out. Rule 10"]
}

test "two who were chosen and then corrected into a couple are together for good" {
  couple = [Person { ..ana(), partner: "Eve" }, Person { ..ana(), name: "Eve", partner: "Ana" }]
  tab = open_with(couple + [di(), ed()], "answer", chosen: Pair("Ana", "Eve"))
  expect tab.count(css(".asked")) == 1 and lines(tab).is_empty()
}

test "a baby whose gender isn't known has to part from a chosen sister who turns 10" {
  tab = open_with(
    [ana(), eve(), di(), baby("Bean", "2027-08-20")],
    "answer",
    chosen: Pair("Di", "Bean"),
  )
  slide_to(tab, "2027-08-20")
  expect lines(tab) == [
    "Di and Bean will have to part on September 15, 2030, because Bean’s gender isn’t known yet. "
      + "Rule 11",
  ]
  expect tab.texts(css(".entries time")) == ["August 20, 2027", "January 10, 2037"]
}

test "an entry that gives a chosen baby another roommate says why" {
  people = [
    adult("Ana"),
    girl("Ada", 14),
    girl("Bea", 3),
    baby("Bean", "2027-08-20", gender: :girl),
  ]
  tab = open_with(people, "answer", chosen: Pair("Ada", "Bean"))
  expect tab.texts(css(".entries li:first-child .explained")) == [
    "Bea and Bean share, because they’re both under 10. Rule 3",
    "Ada and Bean aren’t together because a teenager never shares with a child under 5. Rule 5",
  ]
}

test "an entry says why if a birthday saves a room by parting a chosen pair" {
  people = [adult("Ana"), girl("Ada", 14), boy("Dan", 14), boy("Ben", 7), girl("Bea", 4)]
  tab = open_with(people, "answer", chosen: Pair("Ben", "Bea"))
  expect rooms_asked_for(tab) == ["Ben (7) and Bea (4)"]
  expect tab.texts(css(".entries li:first-child p")) == [
    "Bea turns 5. Down from 4 to 3 bedrooms.",
    "Bea is now old enough to share with Ada. Rule 5",
    "Ben and Bea aren’t together because that would take more bedrooms than you qualify for. Rule 1",
  ]
}

test "an entry about the chosen two themselves, or about others, needs no more said" {
  people = [adult("Ana"), girl("Ada", 9), boy("Ben", 6), moving(adult("Bo"), from: "2028-01-01")]
  tab = open_with(people, "answer", chosen: Pair("Ada", "Ben"))
  expect tab.texts(css(".entries .explained")) == [
    "Ada and Ben can no longer share, {rule_4}",
    "Bo is an adult with no partner here to share with. Rule 2",
  ]
}

// Kai turns 10 and moves in with Minh a year earlier, which changes no count and so has no entry.
test "an entry that parts a chosen child from another roommate says why the two are apart" {
  people = [adult("Ana"), boy("Minh", 15), boy("Kai", 8), girl("Bea", 1)]
  tab = open_with(people, "answer", chosen: Pair("Kai", "Bea"))
  expect rooms_asked_for(tab) == ["Kai (8) and Bea (1)"]
  expect tab.texts(css(".entries .explained")) == [
    "Minh and Kai can no longer share, because an adult shares only with a partner. Rule 2",
    "Kai and Bea aren’t together {rule_4}",
  ]
}

test "an entry's line gives that day's reason, which needn't be today's" {
  children = [di(), Person { ..eve(), custody: nights(6) }, moving(fay(), from: "2027-06-01")]
  tab = open_with([ana()] + children, "answer", chosen: Pair("Eve", "Fay"))
  line = "Eve and Fay aren’t together because Eve sleeps here less than half of the nights"
  expect heading(tab) == "You qualify for 2 bedrooms"
  expect tab.texts(css(".apart")) == ["{line} and Fay isn’t here yet. Rule 7"]
  expect tab.texts(css(".entries time"))[0] == "June 1, 2027"
  expect tab.texts(css(".entries li:first-child p")) == [
    "Fay moves in. It stays at 2 bedrooms.",
    "Di and Fay share, because they’re both under 10. Rule 3",
    "{line}. Rule 7",
  ]
}

test "an entry that gives one of the two a new roommate has the line after can no longer share" {
  day = "2029-01-10"
  twins = [boy("Al", 0), boy("Ben", 0)].map(it => Person { ..it, born: date("2011-01-10") })
  people = [ana(), eve(), ed(), moving(di(), from: day)] + twins
  tab = open_with(people, "answer", chosen: Pair("Eve", "Ed"))
  expect tab.texts(css(".entries li:first-child .explained")) == [
    "Eve and Di share, because they’re children of the same gender. Rule 4",
    "Al and Ben can no longer share, because an adult shares only with a partner. Rule 2",
    "Eve and Ed can no longer share, {rule_4}",
    "Eve and Ed aren’t together {rule_4}",
  ]
}

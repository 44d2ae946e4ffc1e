// What the house says about a chosen pair.
import test_tabs { css }
import ../rules/helpers { baby, boy, girl, moving, nights }
import ../rules/named_people { ana, di, eve, fay }
import ../rules/people { Person }
import ./page_steps { open_with, rooms, rule_4 }

with test_tabs

// Returns the line under the house, which is the same beside the questions.
fn line_for(children: [Person]) -> Text {
  people: List<Person> = [ana()] + children
  tab = open_with(people, "answer", chosen: (children[1].name, children[0].name))
  (lines, shown) = (tab.texts(css(".apart")), rooms(tab))
  expect lines.size == 1 and tab.count(css(".asked")) == 0
  tab.click("Change answers")
  expect tab.texts(css(".apart")) == lines and rooms(tab) == shown
  lines.join("")
}

test "only the chosen pair's room says that the family asked for it" {
  tab = open_with([ana(), eve(), di(), fay()], "answer", chosen: ("Eve", "Fay"))
  expect tab.texts(css(".room p")) == [
    "Ana is an adult with no partner here to share with. Rule 2",
    "They share because they’re both under 10. Rule 3",
    "You asked for them to share.",
    "Di could share with Eve or Fay, but that would leave someone else alone. Rule 1",
  ]
  expect tab.count(css(".apart")) == 0
}

test "the line says which rule keeps a chosen pair apart" {
  (other, why) = each(
    (boy("Ben", 6), "Ada and Ben aren’t together {rule_4}"),
    (
      girl("Bea", 2),
      "Ada and Bea aren’t together because a teenager never shares with a child under 5. Rule 5",
    ),
    (
      girl("Bea", 18),
      "Bea and Ada aren’t together because an adult shares only with a partner. Rule 2",
    ),
    (
      Person { ..girl("Bea", 6), must_sleep_alone: true },
      "Ada and Bea aren’t together because of a need to sleep alone. Rule 6",
    ),
  )
  expect line_for([girl("Ada", 14), other, di()]) == why
}

test "the line says whose gender isn't known" {
  expect line_for([girl("Ada", 10), baby("Bean", "2027-03-01")])
    == "Ada and Bean aren’t together because Bean’s gender isn’t known yet. Rule 11"
}

test "the line says when a chosen pair would take another bedroom" {
  expect line_for([girl("Ada", 6), boy("Ben", 7), girl("Cat", 14), boy("Dan", 11)])
    == "Ben and Ada aren’t together because that would take more bedrooms than you qualify for. Rule 1"
}

test "the line names each chosen child who isn't counted" {
  (first, second, why) = each(
    (eve(), moving(fay(), from: "2027-03-02"), "Fay isn’t here yet. Rule 10"),
    (
      Person { ..eve(), custody: nights(6) },
      fay(),
      "Eve sleeps here less than half of the nights. Rule 7",
    ),
    (
      moving(eve(), until: "2027-03-01"),
      baby("Fay", "2027-08-20"),
      "Eve has moved out and Fay isn’t here yet. Rule 10",
    ),
    (baby("Eve", "2027-08-20"), baby("Fay", "2027-08-20"), "Eve and Fay aren’t here yet. Rule 11"),
  )
  expect line_for([first, second, di()]) == "Eve and Fay aren’t together because {why}"
}

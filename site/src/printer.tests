import test_tabs { BrowserTab, css, open_tab }
import ./explanations/rule_book { Rule }
import ./rules/helpers { adult, baby, boy, girl, moving, nights }
import ./rules/household { Pair }
import ./rules/named_people { ana, di, ed, eve, fay }
import ./rules/people { Person }
import ./views/page_steps { choose_pair, heading, open_with, rooms }

type FakePrinter {}

FakePrinter is Printer {
  fn print(self) {}
}

fn open_family_to_print() -> BrowserTab {
  open_with(
    [
      Person { ..adult("Ana"), care: :regular },
      girl("Ada", 9),
      boy("Ben", 6),
      Person { ..girl("Cat", 4), custody: nights(4) },
    ],
    "answer",
  )
}

test "each press of Print prints once" with test_tabs, Printer = FakePrinter {} {
  tab = open_family_to_print()
  expect Printer.print.calls.size == 0
  tab.click("Print")
  expect Printer.print.calls.size == 1
  tab.click("Print")
  expect Printer.print.calls.size == 2
}

test "the printout has the whole answer and the policy, and no controls" with test_tabs {
  set_time_limit(120s)
  tab = open_family_to_print()
  expect not tab.is_visible("The bedroom policy")
  tab.set_printing(true)
  lines = tab.screen().lines()
  policy_at = lines.find("The bedroom policy") else panic("the policy isn't printed")
  expect lines[2..policy_at] == [
    "You qualify for 3 bedrooms That’s for a household of 3, as of March 1, 2027.",
    "Your rooms today",
    "3",
    "Ana (35) Ana is an adult with no partner here to share with. [Rule 2]",
    "Ada (9) and Ben (6) They share because they’re both under 10. [Rule 3]",
    "Overnight caregiver A caregiver stays for Ana at least 3 nights a week. [Rule 8]",
    "4 of 14 nights is less than half, so Cat isn’t counted. [Rule 7]",
    "This is one arrangement. Others may be allowed, but none has fewer rooms.",
    "When birthdays will change it",
    "4 July 1, 2027 in 4 months Ada turns 10. Up from 3 to 4 bedrooms. Ada and Ben can no longer "
      + "share, because from 10, children share only with the same gender. [Rule 4]",
    "This assumes that nobody moves in or out, and that your answers stay the same.",
  ]
  expect tab.texts(css(".rules h3")) == [
    "1. Two to a room",
    "2. Adults",
    "3. Children under 10",
    "4. Children from 10",
    "5. Teenagers",
    "6. Sleeping alone",
    "7. Two homes",
    "8. Caregivers",
    "9. Birthdays",
    "10. Moving in and out",
    "11. A baby on the way",
    "12. An adult at home",
  ]
  expect tab.texts(css(".rules p")) == Rule.all.map(rule => "{rule.wording}")
  expect tab.has_text(css("footer"), "Alder Vale and its policy are invented")

  // Only the numbers of the rules are left of the buttons.
  expect tab.texts(css("button")) == ["Rule 2", "Rule 3", "Rule 8", "Rule 7", "Rule 4"]

  // This is the width inside the margins of A4 or Letter.
  tab.resize(700, 1000)
  expect not tab.overflows_horizontally(css("html"))
}

test "a printout of a later day's rooms says which day, beside today's count" with test_tabs {
  set_time_limit(120s)
  tab = open_family_to_print()
  tab.click("See the rooms on July 1, 2027")
  expect tab.is_visible("Back to today")
  tab.set_printing(true)
  expect heading(tab) == "You qualify for 3 bedrooms"
  expect tab.is_visible("That’s for a household of 3, as of March 1, 2027.")
  expect tab.is_visible("Your rooms on July 1, 2027") and not tab.is_visible("Back to today")
  expect rooms(tab) == ["Ana (36)", "Ada (10)", "Ben (7)", "Overnight caregiver"]
}

test "the printout has an example's move and baby, and who isn't here yet" with test_tabs {
  set_time_limit(120s)
  tab = open_tab("/")
  tab.click("The Nguyens")
  tab.set_printing(true)
  expect tab.texts(css(".summary")) == [
    "Tuan moves in. It stays at 5 bedrooms.",
    "Bean is due. Up from 5 to 6 bedrooms.",
    "Minh turns 18. Up from 6 to 7 bedrooms.",
  ]
  expect tab.texts(css(".away"))
    == ["Tuan moves in on June 1, 2027. Rule 10", "Bean is due on September 17, 2027. Rule 11"]
  expect tab.is_visible(
    "This assumes that people come and go only as planned, and that your answers stay the same."
  )
}

test "the printout has the forecast's end, and a birth that isn't confirmed" with test_tabs {
  set_time_limit(120s)
  tab = open_with([moving(ana(), until: "2030-01-01"), baby("Bean", "2027-03-01")], "answer")
  tab.set_printing(true)
  expect tab.texts(css(".summary")) == ["Ana moves out. The forecast ends."]
  expect tab.is_visible(
    "Bean’s due date was March 1, 2027. Please confirm the birth date and gender."
  )
  expect tab.texts(css("button")) == ["Rule 2", "Rule 2", "Rule 12"]
}

test "the printout has a chosen pair's sentence or line, and no control for it" with test_tabs {
  set_time_limit(120s)
  (third, first, printed) = each(
    (
      fay(),
      "Eve",
      "Eve (8) and Fay (4) They share because they’re both under 10. [Rule 3] You asked for them to share.",
    ),
    (
      baby("Bean", "2027-08-20", gender: :girl),
      "Di",
      "Di and Bean aren’t together because Bean isn’t here yet. [Rule 11]",
    ),
  )
  tab = open_with([ana(), eve(), di(), third], "answer")
  choose_pair(tab, first, third.name)
  expect tab.is_visible("Keep two children together") and tab.is_visible(css("select"))
  tab.set_printing(true)
  expect tab.screen().contains(printed)
  expect not tab.is_visible("Keep two children together") and not tab.is_visible(css("select"))
  expect tab.texts(css("button")).all(label => label.starts_with("Rule "))
}

test "the printout says when a chosen pair must part" with test_tabs {
  set_time_limit(120s)
  tab = open_with([ana(), eve(), di(), ed()], "answer", chosen: Pair("Eve", "Ed"))
  tab.set_printing(true)
  expect tab.screen()
    .lines()
    .has(
      "Eve and Ed will have to part on January 10, 2029, because from 10, children share only with "
        + "the same gender. [Rule 4]"
    )
}

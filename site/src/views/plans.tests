// How due dates and moves show in the forecast, and how the last adult's move ends it.
import test_tabs { BrowserTab, css }
import ../rules/helpers { baby, date, moving, nights }
import ../rules/named_people { ana, bo, cy, di, ed, eve, fay, gran }
import ../rules/people { Person }
import ./page_steps { heading, open_in_either_order, reopen_on, rooms, rule_4, slide_to }

with test_tabs

fn entries(tab: BrowserTab) -> List<Text> { tab.texts(css(".entries time, .entries p")) }

test "a son who moves out is counted up to the day before" {
  tab = open_in_either_order(
    [Person { ..ana(), partner: "Bo" }, bo(), moving(cy(), until: "2027-09-01"), di(), ed()],
    "3 bedrooms",
    5,
  )
  expect entries(tab) == [
    "September 1, 2027",
    "Cy moves out. Down from 3 to 2 bedrooms.",
    "Cy isn’t counted from this day. Rule 10",
    "September 15, 2030",
    "Di turns 10. Up from 2 to 3 bedrooms.",
    "Di and Ed can no longer share, {rule_4}",
  ]

  slide_to(tab, "2027-08-31")
  expect tab.is_visible("3 bedrooms on August 31, 2027") and tab.count(css(".away")) == 0
  expect rooms(tab) == ["Bo (38) and Ana (37)", "Cy (18)", "Di (6) and Ed (4)"]
  slide_to(tab, "2027-09-01")
  expect tab.is_visible("2 bedrooms on September 1, 2027")
  expect rooms(tab) == ["Bo (38) and Ana (37)", "Di (6) and Ed (4)"]
  expect tab.texts(css(".away")) == ["Cy moved out on September 1, 2027. Rule 10"]
  expect heading(tab) == "You qualify for 3 bedrooms"

  later = reopen_on(tab, "2027-09-01")
  expect heading(later) == "You qualify for 2 bedrooms"
  expect later.is_visible("That’s for a household of 4, as of September 1, 2027.")
  later.click("Change answers")
  expect later.texts(css(".people strong")).has("Cy") and later.is_visible("Moved out Sep 1, 2027")
}

test "a baby has an entry even if the count stays, and parts from a sister who turns 10" {
  tab = open_in_either_order([ana(), di(), baby("Bean", "2027-08-20")], "2 bedrooms", 2)
  expect entries(tab) == [
    "August 20, 2027",
    "Bean is due. It stays at 2 bedrooms.",
    "Di and Bean share, because they’re both under 10. Rule 3",
    "September 15, 2030",
    "Di turns 10. Up from 2 to 3 bedrooms.",
    "Di and Bean can no longer share, because Bean’s gender isn’t known yet. Rule 11",
  ]
}

test "a baby girl shares until her sister turns 18" {
  tab = open_in_either_order(
    [ana(), di(), baby("Bean", "2027-08-20", gender: :girl)],
    "2 bedrooms",
    2,
  )
  expect tab.texts(css(".entries time")) == ["August 20, 2027", "September 15, 2038"]
  expect tab.texts(css(".summary"))
    == ["Bean is due. It stays at 2 bedrooms.", "Di turns 18. Up from 2 to 3 bedrooms."]
}

test "twins who are due have one entry, and part at 10 if their genders aren't known" {
  tab = open_in_either_order(
    [ana(), baby("Bean", "2027-08-20"), baby("Pip", "2027-08-20")],
    "1 bedroom",
    1,
  )
  expect entries(tab) == [
    "August 20, 2027",
    "Bean and Pip are due. Up from 1 to 2 bedrooms.",
    "Bean and Pip share, because they’re both under 10. Rule 3",
    "August 20, 2037",
    "Bean and Pip turn 10. Up from 2 to 3 bedrooms.",
    "Bean and Pip can no longer share, because Bean’s and Pip’s genders aren’t known yet. Rule 11",
  ]
}

test "a partner moves into the same room, and a caregiver's room comes and goes" {
  visitor = Person { ..moving(gran(), from: "2028-01-10", until: "2029-03-01"), care: :regular }
  tab = open_in_either_order(
    [Person { ..ana(), partner: "Bo" }, moving(bo(), from: "2027-06-01"), visitor],
    "1 bedroom",
    1,
  )
  expect entries(tab) == [
    "June 1, 2027",
    "Bo moves in. It stays at 1 bedroom.",
    "Bo and Ana share, because they’re a couple. Rule 2",
    "January 10, 2028",
    "Gran moves in. Up from 1 to 3 bedrooms.",
    "Gran is an adult with no partner here to share with. Rule 2",
    "A caregiver stays for Gran at least 3 nights a week. Rule 8",
    "March 1, 2029",
    "Gran moves out. Down from 3 to 1 bedroom.",
    "Gran isn’t counted from this day. Rule 10",
    "The caregiver’s room is no longer needed. Rule 8",
  ]
}

test "two who move in together each get a sentence, if no birthday is the cause" {
  children = [eve(), ed()].map(it => moving(it, from: "2029-06-01"))
  tab = open_in_either_order([ana()] + children, "1 bedroom", 1)
  expect entries(tab) == [
    "June 1, 2029",
    "Ed and Eve move in. Up from 1 to 3 bedrooms.",
    "Eve can’t share with Ed, {rule_4}",
    "Ed can’t share with Eve, {rule_4}",
  ]
}

test "an arrival's entry gives the newcomer's room, and only the house shows who is left alone" {
  tab = open_in_either_order(
    [ana(), di(), fay(), moving(eve(), from: "2027-06-01")],
    "2 bedrooms",
    3,
  )
  expect tab.texts(css(".entries li:first-child p")) == [
    "Eve moves in. Up from 2 to 3 bedrooms.",
    "Eve and Di share, because they’re both under 10. Rule 3",
  ]
  tab.click("See the rooms on June 1, 2027")
  expect rooms(tab) == ["Ana (37)", "Eve (8) and Di (6)", "Fay (4)"]
}

test "a move and a birthday that cancel out are both named" {
  tab = open_in_either_order(
    [ana(), moving(gran(), until: "2030-09-15"), di(), ed()],
    "3 bedrooms",
    4,
  )
  expect entries(tab) == [
    "September 15, 2030",
    "Gran moves out, and Di turns 10. It stays at 3 bedrooms.",
    "Gran isn’t counted from this day. Rule 10",
    "Di and Ed can no longer share, {rule_4}",
  ]
}

test "a birthday isn't named if the roommate leaves that day anyway" {
  tab = open_in_either_order([ana(), di(), moving(ed(), until: "2030-09-15")], "2 bedrooms", 3)
  expect tab.texts(css(".summary")) == ["Ed moves out. It stays at 2 bedrooms."]
}

test "a birthday has no entry before the child whom it would affect moves in" {
  tab = open_in_either_order([ana(), di(), moving(ed(), from: "2031-01-01")], "2 bedrooms", 2)
  expect entries(tab) == [
    "January 1, 2031",
    "Ed moves in. Up from 2 to 3 bedrooms.",
    "Ed can’t share with Di, {rule_4}",
  ]
}

test "a child who moves in for too few nights has an entry that says so" {
  visitor = Person { ..moving(ed(), from: "2031-01-01"), custody: nights(6) }
  tab = open_in_either_order([ana(), di(), visitor], "2 bedrooms", 2)
  expect entries(tab) == [
    "January 1, 2031",
    "Ed moves in. It stays at 2 bedrooms.",
    "6 of 14 nights is less than half, so Ed isn’t counted. Rule 7",
  ]
}

test "a due date or a move has an entry even for someone who isn't counted" {
  visitor = Person { ..moving(ed(), until: "2027-08-20"), custody: nights(6) }
  tab = open_in_either_order(
    [ana(), visitor, moving(baby("Bean", "2027-08-20"), from: "2027-10-01")],
    "1 bedroom",
    1,
  )
  expect entries(tab) == [
    "August 20, 2027",
    "Bean is due, and Ed moves out. It stays at 1 bedroom.",
    "Bean isn’t counted until they move in. Rule 10",
    "Ed isn’t counted either before or after this day. Rule 7",
    "October 1, 2027",
    "Bean moves in. Up from 1 to 2 bedrooms.",
    "Bean is the only child counted, and can’t share with an adult. Rule 2",
  ]
}

test "the forecast and the chart end when the last adult leaves" {
  tab = open_in_either_order([moving(ana(), until: "2027-06-09"), cy()], "2 bedrooms", 2)
  expect entries(tab) == [
    "June 9, 2027",
    "Ana moves out. The forecast ends.",
    "You qualify for 2 bedrooms up to the day before. No count is given from this day, because no "
      + "adult lives here full time. Rule 12",
  ]
  expect tab.is_visible("The forecast ends on June 9, 2027.") and tab.texts(css(".bar")) == ["2"]
  expect tab.attribute("Slide to look ahead", "max") == "99"
  slide_to(tab, "2027-06-08")
  expect tab.is_visible("2 bedrooms on June 8, 2027")
}

test "the forecast goes on if a child turns 18 on the day that the last adult leaves" {
  tab = open_in_either_order([moving(ana(), until: "2027-06-10"), cy()], "2 bedrooms", 2)
  expect entries(tab) == [
    "June 10, 2027",
    "Ana moves out, and Cy turns 18. Down from 2 to 1 bedroom.",
    "Ana isn’t counted from this day. Rule 10",
    "That 18th birthday means that an adult still lives here full time. Rule 12",
  ]
}

test "a single day with no adult ends the forecast for good" {
  tab = open_in_either_order(
    [moving(ana(), until: "2027-03-02"), moving(gran(), from: "2027-03-03")],
    "1 bedroom",
    1,
  )
  expect tab.texts(css(".summary")) == ["Ana moves out. The forecast ends."]
  expect tab.texts(css(".away")) == ["Gran moves in on March 3, 2027. Rule 10"]
}

test "an adult with another home isn't full time, even with every night here" {
  leaver = moving(Person { ..gran(), born: date("1960-01-01") }, until: "2027-09-01")
  tab = open_in_either_order(
    [Person { ..ana(), custody: nights(14) }, di(), leaver],
    "3 bedrooms",
    3,
  )
  expect entries(tab) == [
    "September 1, 2027",
    "Gran moves out. The forecast ends.",
    "You qualify for 3 bedrooms up to the day before. No count is given from this day, because no "
      + "adult lives here full time. Rule 12",
  ]
}

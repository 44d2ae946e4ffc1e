import ./helpers { adult, date, girl, home_of, nights, today }

test "a correction to a name that's taken changes nobody" {
  people = [
    adult("Ana", partner: "Bo"),
    adult("Bo", partner: "Ana"),
    Person { ..girl("Cat", 6), custody: nights(3) },
    girl("Di", 4),
  ]
  (name, born) = each(("Ana", "2022-07-01"), ("Cat", "1990-01-01"))
  var home = home_of(people)
  form = Form { original: people[3], name, born: date(born), gender: :girl }
  expect form.save_in(edit home, today) fails InvalidForm {}
  expect home.people == people
}

type Gap = space | no_break_space | tab
type Unseen = zero_width_space | soft_hyphen | direction_mark | byte_order_mark

fn spelled(gaps: [Gap], unseen: [Unseen]) -> Text {
  gaps.map(gap => [" ", "\u{a0}", "\t"][Int(gap)]).join("")
    + unseen.map(it => ["\u{200b}", "\u{ad}", "\u{200e}", "\u{feff}"][Int(it)]).join("")
}

test "names are told apart by what shows, and by nothing else" (
  gaps: List<Gap>,
  unseen: List<Unseen>,
) {
  filler = spelled(gaps, unseen)
  padded = "{filler}An{spelled([], unseen)}a{filler} Maria{filler}"
  (listed, typed) = each(("Ana Maria", padded[..]), (padded[..], "ana maria"))
  home = home_of([adult(listed)])
  expect Form { name: typed }.problem_with(:name, home, today) is not none
  expect Form { name: filler }.problem_with(:name, home, today) is not none
  expect Form { name: "{typed} B." }.problem_with(:name, home, today) is none
  expect Form { name: "AnaMaria" }.problem_with(:name, home, today) is none
  expect Form { name: typed, original: adult(listed) }.problem_with(:name, home, today) is none
}

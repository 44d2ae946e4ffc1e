import ./helpers { adult, boy, girl, today }
import ./people { Person }
import ./policy { sleeper_on }

fn rooms_for(people: [Person], chosen: Pair? = none) -> List<Text> {
  sleepers = people.map(person => sleeper_on(person, today))
  arrange_around(chosen, sleepers).map(room => room.names().join(" and "))
}

test "nobody needs no rooms" { expect rooms_for([]).is_empty() }

test "partners find each other" {
  people = [adult("Ana", partner: "Cy"), adult("Bo"), adult("Cy", partner: "Ana")]
  expect rooms_for(people) == ["Ana and Cy", "Bo"]
}

test "two small children are parted when that saves a room" {
  people = [girl("Ada", 6), boy("Ben", 7), girl("Cat", 14), boy("Dan", 11)]
  expect rooms_for(people) == ["Cat and Ada", "Dan and Ben"]
}

test "a teenager takes the only sister who is old enough" {
  people = [girl("Ada", 2), girl("Bea", 8), girl("Cat", 15), boy("Dan", 3)]
  expect rooms_for(people) == ["Cat and Bea", "Dan and Ada"]
}

test "small children stay with their own gender where they can" {
  people = [girl("Ada", 9), boy("Ben", 8), girl("Cat", 7), boy("Dan", 6)]
  expect rooms_for(people) == ["Ada and Cat", "Ben and Dan"]
}

test "the others are arranged around a chosen pair, with the oldest still first" {
  people = [
    adult("Ana"), girl("Ada", 9), girl("Bea", 8), girl("Cat", 7), girl("Di", 6), boy("Ed", 1),
  ]
  expect rooms_for(people, chosen: Pair("Cat", "Bea")) == ["Ana", "Ada and Di", "Bea and Cat", "Ed"]
}

test "a chosen pair is parted if it may not share, or would take another room" {
  people = [girl("Ada", 6), boy("Ben", 7), girl("Cat", 14), boy("Dan", 11)]
  chosen = Pair("Ben", each("Cat", "Ada"))
  expect rooms_for(people, chosen: chosen) == ["Cat and Ada", "Dan and Ben"]
}

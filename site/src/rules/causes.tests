import ./forecast { forecast_from }
import ./helpers { adult, boy, girl, home_of, today }
import ./random_families { random_family }

fn causes_for(children: [Person]) -> List<Text> {
  home = home_of(children)
  causes = forecast_from(home, today).entries.flat_map(entry => causes_of(home, entry.day))
  causes.map(cause => "{cause.turning.join(" and ")} at {cause.age}: {cause.verdict.name}")
}

test "the older child parts a pair, and the younger reunites it" {
  expect causes_for([girl("Bea", 2), girl("Ada", 12)])
    == ["Ada at 13: too_far_apart", "Bea at 5: too_far_apart", "Ada at 18: not_a_couple"]
}

test "twins are both named" {
  expect causes_for([girl("Ada", 9), boy("Ben", 9)]) == ["Ada and Ben at 10: different_genders"]
}

test "a birthday that only happens to be on the same day isn't named" {
  expect causes_for([girl("Ada", 9), boy("Ben", 4)]) == ["Ada at 10: different_genders"]
}

// A couple can be saved on an 18th birthday, and opened on a device whose date is earlier.
test "an adult isn't named when their partner turns 18" {
  expect causes_for([adult("Ana"), Person { ..boy("Bo", 17), partner: "Ana" }])
    == ["Bo at 18: not_a_couple"]
}

test "every entry has a cause, whose birthday it really is" (seed: u64) {
  home = home_of(random_family(seed))
  for entry in forecast_from(home, today).entries {
    causes = causes_of(home, entry.day)
    expect not causes.is_empty()
    for cause in causes {
      expect not cause.turning.is_empty()
      for name in cause.turning {
        expect home.find(name) is some(person) and birthday(person.born, cause.age) == entry.day
      }
    }
  }
}

test "a birthday parts the roommates whom the house has, around a chosen pair" {
  sisters = [girl("Ada", 17), girl("Bea", 9), girl("Cat", 8), girl("Di", 7)]
  (chosen, roommate) =
    each((Pair("Cat", "Di"), "Bea"), (Pair("Bea", "Cat"), "Di"), (Pair("Cat", "Ada"), "Cat"))
  home = home_of(sisters, chosen: chosen)
  day = forecast_from(home, today).entries[0].day
  expect causes_of(home, day).map(cause => "{cause.pair.first} and {cause.pair.second}")
    == ["Ada and {roommate}"]
}

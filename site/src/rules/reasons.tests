import ./helpers { adult, boy, girl, today }
import ./people { Person }
import ./policy { sleeper_on }

fn reason_for_first(people: [Person]) -> Reason {
  everyone = people.map(person => sleeper_on(person, today))
  why_alone(everyone[0], everyone)
}

test "each of a parted couple has their own reason" {
  ana = Person { ..adult("Ana", partner: "Bo"), must_sleep_alone: true }
  bo = adult("Bo", partner: "Ana")
  expect reason_for_first([ana, bo]) == :medical_need
  expect reason_for_first([bo, ana]) == :partner_sleeps_alone("Ana")
}

test "a parent and an only child" {
  expect reason_for_first([adult("Ana"), girl("Eve", 3)]) == :single_adult
  expect reason_for_first([girl("Eve", 3), adult("Ana")]) == :only_child
}

test "a child's reason accounts for every other child" {
  people = [
    girl("Ada", 13), girl("Eve", 3), boy("Ben", 12), girl("Di", 16), girl("Cat", 15), adult("Ana"),
  ]
  expect reason_for_first(people) == :no_child_is_free([
    Candidates { verdict: :same_gender, names: ["Cat", "Di"] },
    Candidates { verdict: :different_genders, names: ["Ben"] },
    Candidates { verdict: :too_far_apart, names: ["Eve"] },
  ])
}

import ./helpers { adult, baby, boy, girl, home_of, moving, nights, today }
import ./named_people { ana, bo, cy, di, gran }

fn steps(people: [Person]) -> Text {
  steps_for(home_of(people), today).map(step => step.name).join(" ")
}

test "the interview waits for an adult" {
  expect steps([]) == "people"
  expect steps([girl("Ada", 17)]) == "people"
}

test "a household gets only the questions that apply to it" {
  expect steps([adult("Ana")]) == "people caregivers answer"
  expect steps([adult("Ana"), adult("Bo")]) == "people couples caregivers answer"
  expect steps([adult("Ana"), adult("Bo", partner: "Ana")])
    == "people couples caregivers sleeping answer"
  expect steps([adult("Ana"), girl("Ada", 4)]) == "people custody caregivers answer"
  expect steps([adult("Ana"), girl("Ada", 4), boy("Ben", 6)])
    == "people custody caregivers sleeping answer"
}

test "a child who isn't counted gets no more questions" {
  people = [adult("Ana"), girl("Ada", 4), Person { ..boy("Ben", 6), custody: nights(2) }]
  expect steps(people) == "people custody caregivers answer"
  expect asked_about(:caregivers, home_of(people), today) == people[..2]
}

test "a custody answer can still be changed after 18" {
  people = [adult("Ana"), Person { ..boy("Ben", 18), custody: nights(2) }]
  expect steps(people) == "people custody caregivers answer"
}

test "an adult is asked about two homes only if someone older might have raised them" {
  people = [adult("Ana"), boy("Ben", 30)]
  expect asked_about(:custody, home_of(people), today) == people[1..]
  expect steps([adult("Ana"), Person { ..boy("Ben", 30), partner: "Ana" }])
    == "people couples caregivers sleeping answer"
}

fn names_asked(step: Step, people: [Person]) -> Text {
  asked_about(step, home_of(people), today).map(person => person.name).join(" ")
}

test "those who are still to come are asked about, but only today's adults about partners" {
  people = [
    ana(),
    moving(gran(), from: "2028-01-10"),
    moving(cy(), from: "2028-01-10"),
    baby("Bean", "2027-08-20"),
  ]
  expect names_asked(:couples, people) == "Ana Gran"
  expect names_asked(:custody, people) == "Ana Cy Bean"
  expect names_asked(:caregivers, people) == "Ana Gran Cy Bean"
  expect names_asked(:sleeping, people) == "Cy Bean"
}

test "someone who has left brings no questions, except to take back a couple" {
  left =
    [gran(), Person { ..cy(), custody: nights(9) }, bo()].map(it => moving(it, until: "2027-03-01"))
  expect steps([ana(), left[0], left[1]]) == "people caregivers answer"
  expect steps([ana(), di(), left[1]]) == "people custody caregivers answer"
  expect steps([ana(), left[2]]) == "people couples caregivers answer"
  expect names_asked(:caregivers, [ana()] + left) == "Ana"
}

import ./helpers { adult, boy, girl, today }

fn verdict(a: Person, b: Person) -> Verdict { judge(sleeper_on(a, today), sleeper_on(b, today)) }

test "an adult shares only with their own partner" {
  expect verdict(adult("Ana", partner: "Bo"), adult("Bo", partner: "Ana")) == :couple
  expect verdict(adult("Ana", partner: "Bo"), adult("Cy", partner: "Di")) == :not_a_couple
  expect verdict(adult("Ana"), girl("Eve", 1)) == :not_a_couple
  expect verdict(girl("Eve", 17), girl("Fay", 18)) == :not_a_couple
}

test "gender matters from the age of 10" {
  expect verdict(girl("Ada", 9), boy("Ben", 0)) == :both_young
  expect verdict(girl("Ada", 9), boy("Ben", 10)) == :different_genders
  expect verdict(boy("Al", 9), boy("Ben", 10)) == :same_gender
  expect verdict(Person { ..boy("Al", 9), gender: :nonbinary }, boy("Ben", 10))
    == :different_genders
}

test "a teenager doesn't share with a child under 5" {
  expect verdict(girl("Ada", 12), girl("Bea", 4)) == :same_gender
  expect verdict(girl("Ada", 13), girl("Bea", 4)) == :too_far_apart
  expect verdict(girl("Ada", 17), girl("Bea", 5)) == :same_gender
}

test "a need to sleep alone parts even a couple" {
  ana = Person { ..adult("Ana", partner: "Bo"), must_sleep_alone: true }
  expect verdict(ana, adult("Bo", partner: "Ana")) == :medical_need
}

test "a child whose gender isn't known shares only while both are under 10" {
  expect verdict(girl("Ada", 9), not_known("Bean", 0)) == :both_young
  expect verdict(girl("Ada", 10), not_known("Bean", 0)) == :gender_not_known
  expect verdict(not_known("Pip", 10), not_known("Bean", 10)) == :gender_not_known
}

test "an unknown gender isn't blamed for a pair who couldn't share anyway" {
  expect verdict(girl("Ada", 13), not_known("Bean", 4)) == :too_far_apart
  expect verdict(girl("Ada", 13), not_known("Bean", 5)) == :gender_not_known
}

fn not_known(name: Str, age: Int) -> Person { Person { ..girl(name, age), gender: none } }

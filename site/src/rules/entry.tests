import ./helpers { adult, date, girl, home_of, nights, today }

test "a correction to a name that's taken changes nobody" {
  people = [
    adult("Ana", partner: "Bo"),
    adult("Bo", partner: "Ana"),
    Person { ..girl("Cat", 6), custody: nights(3) },
    girl("Di", 4),
  ]
  (name, born) = each(("Ana", "2022-07-01"), ("Cat", "1990-01-01"))
  var home = home_of(people)
  entry = Entry { was: "Di", name, born: date(born), gender: :girl }
  expect entry.save_in(edit home, today) fails InvalidEntry {}
  expect home.people == people
}

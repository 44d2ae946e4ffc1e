import json
import ./helpers { date, home_of, nights }
import ./named_people { ana, di, eve, fay }

fn three_adults() -> Household {
  var home = Household()
  for name in ["Ana", "Bo", "Cy"] { home.add(name, date("1990-01-01"), none) }
  home.make_couple("Ana", "Bo")
  home
}

fn partners(home: Household) -> List<Text> {
  home.people.map(person => "{person.name}: {person.partner else "single"}")
}

test "a new couple leaves the old partner single" {
  var home = three_adults()
  home.make_couple("Bo", "Cy")
  expect partners(home) == ["Ana: single", "Bo: Cy", "Cy: Bo"]
}

test "someone else's partner can't be chosen" {
  var home = three_adults()
  home.make_couple("Cy", "Bo")
  expect home == three_adults()
}

test "a couple outlasts a change of name" {
  var home = three_adults()
  home.correct("Bo", "Beau", date("1991-02-03"), none)
  expect partners(home) == ["Ana: Beau", "Beau: Ana", "Cy: single"]
}

test "someone who is removed leaves their partner single" {
  var home = three_adults()
  home.remove("Ana")
  expect partners(home) == ["Bo: single", "Cy: single"]
}

test "a name can't be taken twice" {
  var home = three_adults()
  home.add("Cy", date("2000-01-01"), none)
  home.correct("Bo", "Cy", date("2000-01-01"), none)
  expect home == three_adults()
}

test "a night is recorded only for someone with two homes" {
  var home = three_adults()
  home.set_custody("Cy", nights(6))
  home.set_night("Cy", 6, true)
  home.set_night("Bo", 6, false)
  expect home.people.map(person => person.custody) == [none, none, nights(7)]
}

test "a saved household reads back, unless it has been made to break a rule" {
  saved = json.encode(three_adults())
  expect json.try_decode<Household>(saved) == three_adults()
  expect json.try_decode<Household>(saved.replace("Cy", "Bo")) is none
}

fn three_sisters() -> Household {
  home_of([ana(), eve(), di(), fay()], chosen: Pair("Fay", "Eve"))
}

fn chosen(home: Household) -> Text {
  (older, younger) = home.chosen_children() else return "nobody"
  "{older.name} and {younger.name}"
}

test "a new pair replaces the old one, and can be taken back" {
  var home = three_sisters()
  expect chosen(home) == "Eve and Fay"
  home.choose_pair("Di", "Fay")
  expect chosen(home) == "Di and Fay"
  home.take_back_pair()
  expect home == home_of([ana(), eve(), di(), fay()])
}

test "a pair is two different people who are listed" {
  var home = three_sisters()
  (first, second) = each(("Di", "Di"), ("Di", "Gia"), ("Gia", "Di"))
  home.choose_pair(first, second)
  expect home == three_sisters()
}

test "a pair follows new names, and not whoever takes an old one" {
  var home = three_sisters()
  home.correct("Fay", "Faye", fay().born, :girl)
  home.correct("Eve", "Evie", eve().born, :girl)
  home.correct("Di", "Fay", di().born, :girl)
  expect chosen(home) == "Evie and Faye"
}

test "a pair is cleared only if one of the two is removed" {
  var home = three_sisters()
  home.remove("Di")
  expect chosen(home) == "Eve and Fay"
  home.remove(each("Eve", "Fay"))
  expect chosen(home) == "nobody"
}

test "a saved pair reads back, unless it isn't two people who are listed" {
  saved = json.encode(three_sisters())
  expect json.try_decode<Household>(saved) == three_sisters()
  altered = saved.replace(`"first":"Fay"`, each(`"first":"Eve"`, `"first":"Gia"`))
  expect json.try_decode<Household>(altered) is none
}

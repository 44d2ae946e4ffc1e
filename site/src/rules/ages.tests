import ./helpers { date }

test "a new age begins on the birthday, and not a day sooner" {
  born = date("2017-06-15")
  expect age_on(born, born) == 0
  expect age_on(born, date("2027-06-14")) == 9
  expect age_on(born, date("2027-06-15")) == 10
  expect birthday(born, 10) == date("2027-06-15")
}

test "a leap day's birthday is March 1 in other years" {
  born = date("2020-02-29")
  expect birthday(born, 4) == date("2024-02-29")
  expect birthday(born, 10) == date("2030-03-01")
  expect age_on(born, date("2030-02-28")) == 9
}

test "2000 has a leap day, and 2100 doesn't" {
  expect birthday(date("1996-02-29"), 4) == date("2000-02-29")
  expect birthday(date("2096-02-29"), 4) == date("2100-03-01")
}

test "there are no birthdays after the calendar ends" {
  expect birthday(date("9990-01-01"), 18) is none
}

test "the stages begin at 5, 10, 13 and 18" {
  born = date("2000-01-01")
  expect stage_on(born, date("2004-12-31")) == :preschooler
  expect stage_on(born, date("2005-01-01")) == :young_child
  expect stage_on(born, date("2009-12-31")) == :young_child
  expect stage_on(born, date("2010-01-01")) == :preteen
  expect stage_on(born, date("2012-12-31")) == :preteen
  expect stage_on(born, date("2013-01-01")) == :teenager
  expect stage_on(born, date("2017-12-31")) == :teenager
  expect stage_on(born, date("2018-01-01")) == :adult
}

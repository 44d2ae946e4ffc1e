import ./rules/helpers { date }

test "a wait is never rounded up" {
  today = date("2027-03-15")
  expect time_until(date("2027-03-16"), today) == "tomorrow"
  expect time_until(date("2027-05-15"), today) == "in 61 days"
  expect time_until(date("2028-03-14"), today) == "in 11 months"
  expect time_until(date("2028-03-15"), today) == "in 1 year"
  expect time_until(date("2029-04-20"), today) == "in 2 years, 1 month"
}

expect list(["Ana", "Bo", "Cy"], "or") == "Ana, Bo or Cy"

import ./helpers { girl, nights }

test "a child with two homes is counted from seven nights in fourteen" {
  ada = girl("Ada", 8)
  expect ada.is_counted()
  expect Person { ..ada, custody: nights(7) }.is_counted()
  expect not Person { ..ada, custody: nights(6) }.is_counted()
}

test "only regular care, for someone who is counted, needs a room" {
  ada = girl("Ada", 8)
  expect Person { ..ada, care: :regular }.needs_caregiver_room()
  expect not Person { ..ada, care: :occasional }.needs_caregiver_room()
  expect not Person { ..ada, care: :regular, custody: nights(6) }.needs_caregiver_room()
}

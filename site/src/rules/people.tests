import ./helpers { baby, date, girl, moving, nights, today }
import ./named_people { gran }

test "a child with two homes is counted from seven nights in fourteen" {
  ada = girl("Ada", 8)
  expect ada.is_counted_on(today)
  expect Person { ..ada, custody: nights(7) }.is_counted_on(today)
  expect not Person { ..ada, custody: nights(6) }.is_counted_on(today)
}

test "only regular care, for someone who is counted, needs a room" {
  ada = girl("Ada", 8)
  expect Person { ..ada, care: :regular }.needs_caregiver_room_on(today)
  expect not Person { ..ada, care: :occasional }.needs_caregiver_room_on(today)
  expect not Person { ..ada, care: :regular, custody: nights(6) }.needs_caregiver_room_on(today)
}

test "someone lives here on the day that they move in, and not on the day that they move out" {
  visitor = moving(gran(), from: "2028-01-10", until: "2029-03-01")
  days = ["2028-01-09", "2028-01-10", "2029-02-28", "2029-03-01"]
  expect days.map(day => visitor.lives_here_on(date(day))) == [false, true, true, false]
}

test "a baby is counted from the due date, or from a later move" {
  bean = baby("Bean", "2027-08-20")
  expect not bean.is_counted_on(date("2027-08-19")) and bean.is_counted_on(date("2027-08-20"))
  expect not moving(bean, from: "2027-08-21").is_counted_on(date("2027-08-20"))
}

test "a child who has been born is still counted if the device's date goes back" {
  expect girl("Ada", 0).is_counted_on(date("2020-01-01"))
}

import ./story { days_off, utc }

test "a day off runs from midnight to midnight in Poland" {
  days = days_off(each("mon", "2027-07-05"))
  (begins, ends) = (utc("2027-07-04T22:00Z"), utc("2027-07-05T22:00Z"))
  expect not days.covers(begins - 1us) and days.covers(begins)
  expect days.covers(ends - 1us) and not days.covers(ends)
}

test "each weekday has its own name" {
  for index, name in ["mon", "tue", "wed", "thu", "fri", "sat", "sun"] {
    for day in 0..7 {
      expect days_off(name).covers(utc("11T12:00Z") + 24h * day) == (day == index)
    }
  }
}

test "days off are saved as text that reads back" {
  days = days_off("2027-03-29,sun,0001-01-01,sat,sun,9999-12-31")
  expect DaysOff.read("{days}") == days
}

test "a wait that runs past the year 9999 still ends" {
  friday = time.parse("9999-12-31T12:00:00Z") else panic("that's a time")
  expect count_off(friday, 30h, at => days_off("fri").covers(at)) == friday + 41h
}

import ./story { days_off, quiet, utc }

test "quiet hours last from the first hour until the second, in winter and in summer" {
  (hours, begins, ends) = each(
    ("22-7", "11T21:00Z", "12T06:00Z"),
    ("22-07", "2027-07-05T20:00Z", "2027-07-06T05:00Z"),
    ("13-15", "11T12:00Z", "11T14:00Z"),
    ("0-23", "11T23:00Z", "12T22:00Z"),
    ("23-0", "11T22:00Z", "11T23:00Z"),
    ("22-2", "2027-03-27T21:00Z", "2027-03-28T01:00Z"),  // The clock skips from 2:00 to 3:00.
    ("2-3", "2027-10-31T00:00Z", "2027-10-31T02:00Z"),   // It shows that hour twice.
  )
  expect not quiet(hours).covers(utc(begins) - 1us) and quiet(hours).covers(utc(begins))
  expect quiet(hours).covers(utc(ends) - 1us) and not quiet(hours).covers(utc(ends))
  expect QuietHours.read("{quiet(hours)}") == quiet(hours)
}

test "a day off runs from midnight to midnight in Poland" {
  days = days_off(each("mon", "2027-07-05"))
  (begins, ends) = (utc("2027-07-04T22:00Z"), utc("2027-07-05T22:00Z"))
  expect not days.covers(begins - 1us) and days.covers(begins)
  expect days.covers(ends - 1us) and not days.covers(ends)
}

test "each weekday has its own name" {
  for index, name in ["mon", "tue", "wed", "thu", "fri", "sat", "sun"] {
    for day in 0..7 {
      expect days_off(name).covers(utc("11T12:00Z") + 24h * day) == (day == index)
    }
  }
}

test "days off are saved as text that reads back" {
  days = days_off("2027-03-29,sun,0001-01-01,sat,sun,9999-12-31")
  expect DaysOff.read("{days}") == days
}

test "a wait that runs past the year 9999 still ends" {
  friday = time.parse("9999-12-31T12:00:00Z") else panic("that's a time")
  expect count_off(friday, 30h, days_off("fri")) == friday + 41h
}

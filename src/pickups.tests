import time

fn at(text: Str) -> Moment { time.parse(text) else panic("a test's time is valid") }

fn percent(pickups: Pickups, from: Moment, length: Duration) -> Text {
  (pickups.chance(from, from + length) * 100.0).to_fixed(0)
}

// Each day, 20 parcels wait for the hour from `start`, and `taken` of them are picked up.
fn live_through(edit pickups: Pickups, start: Moment, days: Int, taken: Int) {
  for day in 0..days {
    now = start + 24h * day
    pickups.set_waiting(20, now)
    for _ in 0..taken { pickups.record(now + 30m) }
    pickups.set_waiting(0, now + 1h)
  }
}

test "with no history, people are expected by day and hardly at night" {
  pickups = Pickups.new(Moment.epoch())
  expect percent(pickups, at("2027-01-08T08:00:00+01:00"), 4h) == "21"
  expect percent(pickups, at("2027-01-08T00:00:00+01:00"), 4h) == "2"
  expect percent(pickups, at("2027-01-08T08:00:00+01:00"), each(0s, -1h)) == "0"
}

test "pickups are expected at the daytime rate from 7:00 to 22:00" {
  pickups = Pickups.new(Moment.epoch())
  midnight = at("2027-01-08T00:00:00+01:00")
  expect [6h, 7h, 21h, 22h].map(hour => percent(pickups, midnight + hour, 1h))
    == ["0", "6", "6", "0"]
}

test "a locker's own habits replace the guess, for those hours only" {
  evening = at("2027-01-01T17:00:00+01:00")
  var pickups = Pickups.new(evening)
  live_through(edit pickups, evening, days: 20, taken: 10)
  expect percent(pickups, evening, 1h) == "36"  // The rate is (200 + 3) / (400 + 50).
  expect percent(pickups, evening + 1h, 1h) == "6"
}

test "a locker's old pickup habits fade" {
  evening = at("2027-04-01T17:00:00+02:00")
  var pickups = Pickups.new(evening)
  live_through(edit pickups, evening, days: 100, taken: 10)
  live_through(edit pickups, evening, days: 100, taken: 0)
  expect percent(pickups, evening, 1h) == "3"  // The average of all 200 days would give 22.
}

test "the hours of pickups follow Polish clocks when summer time begins" {
  expect split_by_hour(at("2027-03-28T01:45:00+01:00"), at("2027-03-28T04:10:00+02:00"))
    == [(1, 15m), (3, 1h), (4, 10m)]
}

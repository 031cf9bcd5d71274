import ./story { Story, about, arrives, departs, door, locker, parcel }

test "a stay lasts as long as the operator said when it began" {
  var day = Story([locker("A", "S"), parcel("P1", "A"), departs("V", "A"), arrives("V", "A")])
  (stay, until) = each((5h, "08T12:00Z"), (72h, "11T07:00Z"))
  day.depot.policy.stay = stay
  expect day.tell(:deposited(about("P1"))) == "ready P1 A 1 {until}"
  day.depot.policy.stay = 1h
  expect day.wait(stay - 1m) == ""
  expect day.wait(1m) == "expired P1 A"
}

test "so does one that starts again at a repair" {
  var day = Story([locker("A", "S")])
  day.deliver("P1", "A")
  _ = day.tell(:door_broken(door("A", 1)))
  day.depot.policy.stay = 5h
  expect day.tell(:door_repaired(door("A", 1))) == "ready P1 A 1 08T12:00Z"
}

test "the operator says how far away an offered locker may be" {
  meters = each(300, 2500)
  var day = Story([locker("A", "S"), locker("B", "L", meters)])
  day.depot.policy.nearby = meters - 1
  expect day.tell(parcel("P1", "A", "L")) == ""
  day.depot.policy.nearby = meters
  expect day.tell(parcel("P2", "A", "L")) == "offer P2 A no_suitable_door B {meters} 08T08:00Z"
}

test "the operator says how far ahead to look for room in a parcel's own locker" {
  var day = Story([locker("A", "S"), locker("B", "S", 300)])
  day.deliver("OLD", "A")
  (look_ahead, told) = each((48h - 1m, "offer P1 A locker_full B 300 08T08:00Z"), (48h, ""))
  day.depot.policy.look_ahead = look_ahead
  expect day.tell(parcel("P1", "A")) == told
}

test "and in one that might be offered" {
  var day = Story([locker("A", "S"), locker("B", "L", 300)])
  day.deliver("OLD", "B")
  (look_ahead, told) = each((48h - 1m, ""), (48h, "offer P1 A no_suitable_door B 300 08T08:00Z"))
  day.depot.policy.look_ahead = look_ahead
  expect day.tell(parcel("P1", "A", "L")) == told
}

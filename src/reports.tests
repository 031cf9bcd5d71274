import ./story { Story, about, arrives, asks_report, departs, door, locker, parcel }

test "a report counts each door once, by size and state, and lists the parcels to come" {
  var day = Story([locker("A", "S S S M M L L L")])
  for name in ["S1", "S2", "M1", "L1"] { _ = day.tell(parcel(name, "A", name[..1])) }
  day.play([departs("V", "A"), arrives("V", "A"), :deposited(about("S1")), :deposited(about("S2"))])
  _ = day.wait(48h)
  day.play([:deposited(about("M1")), :door_broken(door("A", 2)), parcel("S3", "A")])

  // The counts are of free, reserved, occupied, expired and broken doors.
  expect day.tell(asks_report("A"))
    == "report A [small 1 0 0 1 1 medium 1 0 1 0 0 large 2 1 0 0 0] [L1 S3]"
}

test "there's no report of an unknown locker" {
  var day = Story([locker("A", "S")])
  expect day.tell(asks_report("B")) fails Refusal.unknown_locker
}

import ./story { Story, departs, locker, parcel, returns }

test "a van takes what there's room for at its stops, and each parcel left has a reason" {
  var day = Story([locker("A", "S M"), locker("B", "S"), locker("C", "S")])
  for name in ["P1", "P2", "P3"] { _ = day.tell(parcel(name, "A")) }
  for event in [
    parcel("BIG", "B", "L"),
    parcel("LOW", "B", "S_"),
    parcel("P4", "B"),
    parcel("P5", "C"),
  ] {
    _ = day.tell(event)
  }

  expect day.tell(departs("V", "A B"))
    == "loading_list V 60 [A [P1 P2] B [P4]]; "
      + "delayed P3 A locker_full; delayed BIG B no_suitable_door; delayed LOW B no_suitable_door"
}

test "a small van takes the oldest parcels that fit in it, whatever their stop" {
  var day = Story([
    locker("A", "L L"),
    locker("B", "L L"),
    parcel("P1", "B", "L"),
    parcel("P2", "A", "L"),
    parcel("P3", "B"),
    parcel("P4", "A"),
  ])
  expect day.tell(departs("V", "A B", liters: 120))
    == "loading_list V 120 [A [] B [P1 P3]]; delayed P2 A van_full; delayed P4 A van_full"
}

test "two vans aren't loaded for the same room" {
  var day = Story([locker("A", "S"), parcel("P1", "A"), departs("V1", "A"), parcel("P2", "A")])
  expect day.tell(departs("V2", "A")) == "loading_list V2 0 [A []]; delayed P2 A locker_full"
}

test "a parcel that's brought back keeps its place in line" {
  var day = Story([locker("A", "S"), parcel("P1", "A"), departs("V", "A"), parcel("P2", "A")])
  expect day.tell(returns("V")) == "delayed P1 A brought_back"
  expect day.tell(departs("V", "A")) == "loading_list V 20 [A [P1]]; delayed P2 A locker_full"
}

test "events that can't be true are refused" {
  var day = Story([locker("A", "S"), parcel("P1", "A"), departs("V", "A")])
  expect day.tell(locker("A", "L")) fails Refusal.locker_exists
  expect day.tell(parcel("P1", "A")) fails Refusal.parcel_exists
  expect day.tell(parcel("P2", "B")) fails Refusal.unknown_locker
  expect day.tell(departs("V", "A")) fails Refusal.van_is_out
  expect day.tell(departs("W", "A B")) fails Refusal.unknown_locker
  expect day.tell(returns("W")) fails Refusal.van_not_out
}

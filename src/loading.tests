import ./story { Story, about, departs, locker, parcel, returns }

test "a van takes what there's room for at its stops, and each parcel left has a reason" {
  var day = Story([locker("A", "S M"), locker("B", "S"), locker("C", "S")])
  day.receive("P1 P2 P3", "A")
  day.play([
    parcel("BIG", "B", "L"),
    parcel("LOW", "B", "S_"),
    parcel("P4", "B"),
    parcel("P5", "C"),
  ])

  expect day.tell(departs("V", "A B"))
    == "loading_list V 60 [A [P1 P2] B [P4]]; "
      + "delayed P3 A locker_full; delayed BIG B no_suitable_door; delayed LOW B no_suitable_door"
}

test "a small van takes the oldest parcels that fit in it, whatever their stop" {
  var day = Story([
    locker("A", "L L"),
    locker("B", "L L"),
    parcel("P1", "B", "L"),
    parcel("P2", "A", "L"),
    parcel("P3", "B"),
    parcel("P4", "A"),
  ])
  expect day.tell(departs("V", "A B", liters: 120))
    == "loading_list V 120 [A [] B [P1 P3]]; delayed P2 A van_full; delayed P4 A van_full"
}

test "a small van passes over a parcel that doesn't fit, and its own are reported late and back" {
  var day = Story([
    locker("A", "L L"),
    locker("B", "L L"),
    parcel("P1", "B", "L"),
    parcel("P2", "A", "M"),
    parcel("P3", "B"),
    parcel("P4", "A"),
  ])
  stops: events.Stops = [
    events.Stop { locker: LockerId("A"), minutes: 30 },
    events.Stop { locker: LockerId("B"), minutes: 60 },
  ]
  expect day.tell(:van_departing(events.Route { van: VanId("V"), liters: 120, stops }))
    == "loading_list V 120 [A [] B [P1 P3]]; delayed P2 A van_full; delayed P4 A van_full"
  expect day.wait_until("08T10:00Z")
    == ["08T09:00Z delayed P1 B van_late", "08T09:00Z delayed P3 B van_late"]
  expect day.tell(returns("V")) == "delayed P1 B brought_back; delayed P3 B brought_back"
}

test "parcels take 20, 47 and 100 liters, and their names don't decide which goes first" {
  var day = Story([
    locker("A", "L L L L"),
    parcel("Z", "A", "L"),
    parcel("Y", "A", "M"),
    parcel("X", "A", "M"),
    parcel("W", "A"),
  ])
  expect day.tell(departs("V", "A", liters: 193))
    == "loading_list V 167 [A [Z Y W]]; delayed X A van_full"
}

test "each stop is loaded for the stays that will have ended when the van is due there" {
  var day = Story([locker("A", "S"), locker("B", "S")])
  for name in ["A", "B"] {
    day.deliver("OLD{name}", name)
    _ = day.tell(parcel("P{name}", name))
  }

  stops: events.Stops = [
    events.Stop { locker: LockerId("A"), minutes: 48 * 60 - 1 },
    events.Stop { locker: LockerId("B"), minutes: 48 * 60 },
  ]
  expect day.tell(:van_departing(events.Route { van: VanId("V"), liters: 1000, stops }))
    == "loading_list V 20 [A [] B [PB]]; delayed PA A locker_full"
}

test "a van that's due later is loaded for more pickups" {
  var day = Story([locker("A", "S S S S S")])
  day.deliver("O1 O2 O3 O4 O5", "A")
  day.receive("P1 P2 P3", "A")

  // At 6% an hour, 0.8 of the five go in three hours, 1.1 in four, and 2.1 in nine.
  (hours, list) = each((3, "0 [A []]"), (4, "20 [A [P1]]"), (9, "40 [A [P1 P2]]"))
  expect day.tell(departs("V", "A", minutes: hours * 60)).starts_with("loading_list V {list};")
}

test "vans that are out together share the pickups that are expected by the time each is due" {
  var day = Story([locker("A", "S S S S S")])
  day.deliver("O1 O2 O3 O4 O5", "A")
  day.receive("P1 P2 P3", "A")
  expect day.tell(departs("V1", "A", minutes: 180))
    == "loading_list V1 0 [A []]; "
      + "delayed P1 A locker_full; delayed P2 A locker_full; delayed P3 A locker_full"
  expect day.tell(departs("V2", "A", minutes: 240))
    == "loading_list V2 20 [A [P1]]; delayed P2 A locker_full; delayed P3 A locker_full"
  expect day.tell(departs("V3", "A", minutes: 540))
    == "loading_list V3 20 [A [P2]]; delayed P3 A locker_full"
}

test "more is loaded for a locker where people came quickly yesterday" {
  var day = Story([locker("A", "S S S S S")])
  day.deliver("O1 O2 O3 O4 O5", "A")
  for number in 1..=5 { _ = day.tell(:picked_up(about("O{number}"))) }
  _ = day.wait(24h)

  day.deliver("O1 O2 O3 O4 O5", "A")
  _ = day.tell(parcel("P1", "A"))
  expect day.tell(departs("V", "A", minutes: 3 * 60)) == "loading_list V 20 [A [P1]]"
}

test "two vans aren't loaded for the same room" {
  var day = Story([locker("A", "S"), parcel("P1", "A"), departs("V1", "A"), parcel("P2", "A")])
  expect day.tell(departs("V2", "A")) == "loading_list V2 0 [A []]; delayed P2 A locker_full"
}

test "a parcel that's brought back keeps its place in line" {
  var day = Story([locker("A", "S"), parcel("P1", "A"), departs("V", "A"), parcel("P2", "A")])
  expect day.tell(returns("V")) == "delayed P1 A brought_back"
  expect day.tell(departs("V", "A")) == "loading_list V 20 [A [P1]]; delayed P2 A locker_full"
}

test "events that can't be true are refused" {
  var day = Story([locker("A", "S"), parcel("P1", "A"), departs("V", "A")])
  expect day.tell(locker("A", "L")) fails Refusal.locker_exists
  expect day.tell(parcel("P1", "A")) fails Refusal.parcel_exists
  expect day.tell(parcel("P2", "B")) fails Refusal.unknown_locker
  expect day.tell(departs("V", "A")) fails Refusal.van_is_out
  expect day.tell(departs("W", "A B")) fails Refusal.unknown_locker
  expect day.tell(returns("W")) fails Refusal.van_not_out
}

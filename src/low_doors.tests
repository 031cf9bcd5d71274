import ./story {
  Story, about, answers, arrives, asks_low, asks_report, at_the_door, departs, door, locker, nights,
  parcel, returns, takes_out,
}

test "a parcel at the depot gets a low door once that's asked for, however often" {
  var day = Story([locker("A", "S S_"), parcel("P1", "A"), parcel("P2", "A")])
  for _ in 0..each(1, 2) { expect day.tell(asks_low("P1")) == "" }
  expect day.tell(departs("V", "A")) == "loading_list V 40 [A [P1 P2]]"
  expect day.tell(arrives("V", "A")) == "door_assigned V P1 A 2; door_assigned V P2 A 1"
}

test "a low-door request keeps its place in line, and the next van asks whoever loses their room" {
  var day =
    Story([locker("A", "S S_"), locker("B", "S_", 334), parcel("P1", "A"), parcel("P2", "A", "S_")])
  for name in ["P1", "P2"] { expect day.tell(asks_low(name)) == "" }
  expect day.tell(asks_report("A")).ends_with("[P1 P2]")
  expect day.tell(departs("V", "A"))
    == "loading_list V 20 [A [P1]]; delayed P2 A locker_full; "
      + "offer P2 A locker_full B 334 08T08:00Z"
  expect day.tell(arrives("V", "A")) == "door_assigned V P1 A 2"
}

test "a parcel keeps its age after a low-door request, so it goes first on a small van" {
  var day = Story([locker("A", "S_"), locker("B", "S"), parcel("P1", "A"), parcel("P2", "B")])
  _ = day.tell(asks_low("P1"))
  expect day.tell(departs("V", "B A", liters: 20))
    == "loading_list V 20 [B [] A [P1]]; delayed P2 B van_full"
}

test "a low-door request with no room is offered the nearest locker with a low door of its size" {
  var day = Story([
    locker("A", "M"),
    locker("B", "M S_", 334),
    locker("C", "M L_", 667),
    parcel("P1", "A", "M"),
  ])
  expect day.tell(asks_low("P1")) == "offer P1 A no_suitable_door C 667 08T08:00Z"
  expect day.tell(answers("P1", "C", true)) == "offer_closed P1 C accepted"
  expect day.tell(departs("V", "A C")) == "loading_list V 47 [A [] C [P1]]"
  expect day.tell(arrives("V", "C")) == "door_assigned V P1 C 2"
}

test "after low-door requests on a van, the first in line gets the low door, whoever asked first" {
  var day = Story([
    locker("A", "S S_"),
    locker("B", "S_", 334),
    parcel("P1", "A"),
    parcel("P2", "A"),
    departs("V", "A"),
  ])
  for name in ["P2", "P1"] { expect day.tell(asks_low(name)) == "" }
  expect day.tell(arrives("V", "A")) == "door_assigned V P1 A 2; delayed P2 A locker_full"
  expect day.tell(:deposited(about("P1"))) == "ready P1 A 2 10T07:00Z"
  expect day.tell(returns("V"))
    == "delayed P2 A brought_back; offer P2 A locker_full B 334 08T08:00Z"
}

test "a low-door request keeps a pending parcel from getting the high door that's emptied" {
  var day = Story([locker("A", "S")])
  day.deliver("OLD", "A")
  _ = day.wait(48h)
  day.play([parcel("P1", "A"), departs("V", "A")])
  expect day.tell(arrives("V", "A")) == "take_out V OLD A 1; door_pending V P1 A 1"
  expect day.tell(asks_low("P1")) == "" and day.tell(takes_out("V", "OLD")) == ""
  expect day.wait(1h) == "delayed P1 A no_suitable_door"
}

test "a low-door request at night waits for the round, and the hours without a van run on" {
  var day = Story.at("11T12:00Z", nights(), [
    locker("A", "S S_"),
    locker("B", "S_", 334),
    :door_broken(door("A", 2)),
    parcel("P1", "A"),
  ])
  expect day.wait(10h) == "" and day.tell(asks_low("P1")) == ""
  expect day.wait_until("12T09:00Z") == [
    "12T06:00Z offer P1 A doors_broken B 334 12T07:00Z",
    "12T07:00Z offer_closed P1 B no_answer",
  ]
  expect day.tell(asks_low("P1")) == ""
  expect day.wait_until("12T19:00Z") == ["12T18:00Z delayed P1 A no_van"]
}

test "a low-door request asks someone who was silent again, unless it was made on arrival too" {
  (kind, told) = each(("S", "offer P1 A no_suitable_door B 334 08T09:00Z"), ("S_", ""))
  var day = Story([locker("A", ""), locker("B", "S_", 334), parcel("P1", "A", kind)])
  expect day.wait(1h) == "offer_closed P1 B no_answer"
  expect day.tell(asks_low("P1")) == told
}

test "a low-door request asks again someone who had said no, but not someone with an open offer" {
  var day = Story([locker("A", "S"), locker("B", "S_ S_", 334), parcel("P1", "A")])
  for name in ["P2", "P3"] {
    expect day.tell(parcel(name, "A")) == "offer {name} A locker_full B 334 08T08:00Z"
  }

  expect day.tell(answers("P2", "B", false)) == "offer_closed P2 B declined"
  _ = day.wait(30m)
  expect day.tell(asks_low("P2")) == "offer P2 A no_suitable_door B 334 08T08:30Z"
  expect day.tell(asks_low("P3")) == ""
  expect day.wait(30m) == "offer_closed P3 B no_answer"
}

test "a no stands if a low door had been asked for by then, however often that's asked again" {
  var day = Story([
    locker("A", "S"),
    locker("B", "S_ S_", 334),
    parcel("Q", "A"),
    parcel("P", "A"),
    parcel("R", "A", "S_"),
    answers("P", "B", false),
    answers("R", "B", false),
  ])
  expect day.tell(asks_low("P")) == "offer P A no_suitable_door B 334 08T08:00Z"
  expect day.tell(asks_low("R")) == ""
  expect day.tell(answers("P", "B", false)) == "offer_closed P B declined"
  expect day.tell(asks_low("P")) == ""
  expect day.tell(departs("V", "A"))
    == "loading_list V 20 [A [Q]]; delayed P A no_suitable_door; delayed R A no_suitable_door"
}

// P's recipient has said no to B. A has one door, which Q was ahead for until it was recalled.
fn declined(kind: Str) -> Story {
  var day = Story.at("11T12:00Z", nights(), [
    locker("A", kind),
    locker("B", "S_", 334),
    parcel("Q", "A"),
    parcel("P", "A"),
  ])
  expect day.tell(answers("P", "B", false)) == "offer_closed P B declined"
  _ = day.tell(:parcel_recalled(about("Q")))
  day
}

test "a low-door request in quiet hours cancels a no, and the round asks again" {
  var day = declined("S")
  expect day.wait(10h) == "" and day.tell(asks_low("P")) == ""
  expect day.wait_until("12T06:10Z") == ["12T06:00Z offer P A no_suitable_door B 334 12T07:00Z"]
  expect day.tell(answers("P", "B", true)) == "offer_closed P B accepted"
  expect day.tell(departs("V", "A B")) == "loading_list V 20 [A [] B [P]]"
}

test "a low-door request on a van or at a low door cancels a no, which counts if it comes back" {
  var day = declined("S_")
  _ = day.tell(departs("V", "A"))
  has_door = each(false, true)
  if has_door { _ = day.tell(arrives("V", "A")) }
  expect day.tell(asks_low("P")) == ""

  _ = day.tell(:door_broken(door("A", 1)))
  if has_door { _ = day.tell(:not_deposited(about("P"))) }
  expect day.tell(returns("V"))
    == "delayed P A brought_back; offer P A doors_broken B 334 11T13:00Z"
}

test "a low-door request that's refused doesn't cancel a no" {
  var day = declined("S")
  day.play([departs("V", "A"), arrives("V", "A")])
  expect day.tell(asks_low("P")) fails Refusal.too_late
  day.play([:door_broken(door("A", 1)), :not_deposited(about("P"))])
  expect day.tell(returns("V")) == "delayed P A brought_back"
}

// It's 21:30. A is full, and P2's recipient has just been offered B, which has these doors.
fn offered(doors: Str) -> Story {
  var day = Story.at("11T20:30Z", nights(), [
    locker("A", "M"),
    locker("B", doors, 334),
    locker("C", "M_", 667),
    parcel("P1", "A", "M"),
  ])
  expect day.tell(parcel("P2", "A", "M")) == "offer P2 A locker_full B 334 12T06:30Z"
  day
}

test "an offer that a low-door request leaves unserved is withdrawn, and another is made" {
  (doors, is_broken) = each(("M", false), ("M S_", false), ("M M_", true))
  var day = offered(doors)
  if is_broken { expect day.tell(:door_broken(door("B", 2))) == "" }
  _ = day.wait(10m)
  expect day.tell(asks_low("P2"))
    == "offer_closed P2 B withdrawn; offer P2 A no_suitable_door C 667 12T06:40Z"
  expect day.tell(answers("P2", "B", true)) fails Refusal.no_open_offer
  expect day.tell(parcel("P3", "B", "M")) == ""
}

test "a low-door request withdraws an unserved offer at night, and the next waits for the round" {
  var day = offered("M")
  expect day.wait(1h) == "" and day.tell(asks_low("P2")) == "offer_closed P2 B withdrawn"
  expect day.wait_until("12T06:30Z") == ["12T06:00Z offer P2 A no_suitable_door C 667 12T07:00Z"]
}

test "no offer follows a withdrawn one if the parcel's own locker has a low door for it by then" {
  var day = Story([locker("A", "S_"), locker("B", "S", 334), locker("C", "S_", 667)])
  day.receive("P1 P2", "A")
  _ = day.tell(:parcel_recalled(about("P1")))
  expect day.tell(asks_low("P2")) == "offer_closed P2 B withdrawn"
}

test "an offer outlasts a low-door request if the offered locker's low door is merely taken" {
  var day = Story([locker("A", ""), locker("B", "S_ S", 334), locker("C", "S_", 667)])
  day.deliver("O1 O2", "B")
  _ = day.tell(:picked_up(about("O1")))
  expect day.tell(parcel("P1", "A")) == "offer P1 A no_suitable_door B 334 08T08:00Z"
  expect day.tell(asks_low("P1")) == ""
  expect day.tell(answers("P1", "B", true)) == "offer_closed P1 B accepted"
  expect day.tell(departs("V", "B"))
    == "loading_list V 0 [B []]; delayed P1 B locker_full; "
      + "offer P1 B locker_full C 333 08T08:00Z"
}

test "a low-door request keeps a low door that was given already, and the hour to confirm it" {
  var day = at_the_door("S_ M")
  _ = day.wait(30m)
  for _ in 0..2 { expect day.tell(asks_low("P1")) == "" }
  expect day.tell(arrives("V", "A")) == "door_assigned V P1 A 1"
  expect day.wait(30m) == "delayed P1 A deposit_unconfirmed"
  expect day.tell(:deposited(about("P1"))) == "ready P1 A 1 10T08:00Z"
}

test "if a low door won't open after a low-door request, the next one is low too" {
  var day = at_the_door("S_ M L_")
  day.play([asks_low("P1"), :door_broken(door("A", 1)), :not_deposited(about("P1"))])
  expect day.tell(arrives("V", "A")) == "door_assigned V P1 A 3"
}

test "a low-door request is too late while a high door is kept for the parcel" {
  var day = at_the_door("S S_")
  _ = day.tell(each(Event.time_passed, returns("V"), :door_broken(door("A", 1))))
  before = copy day.depot
  expect day.tell(asks_low("P1")) fails Refusal.too_late
  expect day.depot == before
}

test "a low door can be asked for again once the courier gives up the high one" {
  var day = at_the_door("S S_")
  expect day.tell(asks_low("P1")) fails Refusal.too_late
  expect day.tell(:not_deposited(about("P1"))) == "delayed P1 A not_deposited"
  expect day.tell(asks_low("P1")) == ""
  expect day.tell(arrives("V", "A")) == "door_assigned V P1 A 2"
}

test "a low-door request is too late from the deposit until the parcel has gone, at any door" {
  (doors, kind) = each(("S S_", "S"), ("S_", "S"), ("S_", "S_"))
  var day = Story([locker("A", doors)])
  expect day.tell(asks_low("P1")) fails Refusal.unknown_parcel
  day.play([parcel("P1", "A", kind), departs("V", "A"), arrives("V", "A")])
  expect day.tell(:deposited(about("P1"))) == "ready P1 A 1 10T07:00Z"
  expect day.tell(asks_low("P1")) fails Refusal.too_late
  expect day.wait(48h) == "expired P1 A"
  expect day.tell(asks_low("P1")) fails Refusal.too_late
  _ = day.tell(:picked_up(about("P1")))
  expect day.tell(asks_low("P1")) fails Refusal.unknown_parcel
}

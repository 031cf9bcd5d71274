import ./story { Story, about, answers, arrives, departs, door, locker, parcel, returns }

// A is full, and P2's recipient has just been offered B.
fn asked() -> Story {
  var day = Story([
    locker("A", "S"),
    locker("B", "S", 300),
    parcel("P1", "A"),
    departs("V", "A"),
    arrives("V", "A"),
    :deposited(about("P1")),
    returns("V"),
  ])
  expect day.tell(parcel("P2", "A")) == "offer P2 A locker_full B 300 08T08:00Z"
  day
}

test "a yes sends the parcel to the offered locker" {
  var day = asked()
  expect day.wait(1h - 1ms) == ""
  expect day.tell(answers("P2", "B", true)) == "offer_closed P2 B accepted"
  expect day.wait(1h) == ""
  expect day.tell(departs("V", "A B")) == "loading_list V 20 [A [] B [P2]]"
  expect day.tell(arrives("V", "B")) == "door_assigned V P2 B 1"
}

test "a van doesn't take a parcel to the offered locker before the answer" {
  var day = asked()
  expect day.tell(departs("V", "A B")) == "loading_list V 0 [A [] B []]; delayed P2 A locker_full"
}

test "after a no, the recipient isn't asked again, and the room goes to someone else" {
  var day = asked()
  expect day.tell(answers("P2", "B", false)) == "offer_closed P2 B declined"
  expect day.tell(departs("V", "A B")) == "loading_list V 0 [A [] B []]; delayed P2 A locker_full"
  expect day.tell(parcel("P3", "A")) == "offer P3 A locker_full B 300 08T08:00Z"
}

test "silence isn't a yes, and nor is a late one, but a missed van asks again" {
  var day = asked()
  expect day.wait(1h) == "offer_closed P2 B no_answer"
  expect day.tell(answers("P2", "B", true)) fails Refusal.no_open_offer
  expect day.tell(departs("V", "A B"))
    == "loading_list V 0 [A [] B []]; delayed P2 A locker_full; "
      + "offer P2 A locker_full B 300 08T09:00Z"
}

test "an answer to a question that wasn't asked is refused" {
  var day = asked()
  expect day.tell(answers("P2", "C", true)) fails Refusal.no_open_offer
  expect day.tell(answers("P1", "B", true)) fails Refusal.no_open_offer
  expect day.tell(answers("P9", "B", true)) fails Refusal.unknown_parcel
}

test "offered room is neither offered again nor given to a later parcel" {
  var day = asked()
  expect day.tell(parcel("P3", "A")) == ""
  expect day.tell(parcel("P4", "B")) == ""
  expect day.tell(departs("V", "B")) == "loading_list V 0 [B []]; delayed P4 B locker_full"
}

test "if a parcel's own locker has room after all, its offer and the room kept are given up" {
  var day = asked()
  _ = day.tell(locker("C", "S", 1200))
  expect day.tell(parcel("P3", "B")) == "offer P3 B locker_full C 900 08T08:00Z"
  _ = day.tell(:picked_up(about("P1")))
  expect day.tell(departs("V", "B A"))
    == "offer_closed P2 B withdrawn; offer_closed P3 C withdrawn; "
      + "loading_list V 40 [B [P3] A [P2]]"
  expect day.tell(answers("P2", "B", true)) fails Refusal.no_open_offer
}

test "an offer is only withdrawn if the room is expected by the time that the van is due" {
  var early = asked(), late = asked()
  expect early.tell(departs("V", "A", minutes: 48 * 60 - 1))
    == "loading_list V 0 [A []]; delayed P2 A locker_full"
  expect late.tell(departs("V", "A", minutes: 48 * 60))
    == "offer_closed P2 B withdrawn; loading_list V 20 [A [P2]]"
}

test "those left for lack of a door are asked in order, while there's room nearby" {
  var day = Story([locker("A", "S")])
  for number in 1..=5 { _ = day.tell(parcel("P{number}", "A")) }
  day.play([locker("B", "S", 600), locker("C", "S S", 300)])
  expect day.tell(departs("V", "A", liters: 0))
      .split_text("; ")
      .filter(news => news.starts_with("offer"))
    == [
      "offer P2 A locker_full C 300 08T08:00Z",
      "offer P3 A locker_full C 300 08T08:00Z",
      "offer P4 A locker_full B 600 08T08:00Z",
    ]
}

test "nobody is asked just because the van was full" {
  var day = Story([locker("A", "S"), locker("B", "S", 300), parcel("P1", "A")])
  expect day.tell(departs("V", "A", liters: 0)) == "loading_list V 0 [A []]; delayed P1 A van_full"
}

test "the offer is of the nearest locker with a suitable door, within reach" {
  var day = Story([
    locker("A", "L"),
    locker("B", "L", 100),
    locker("C", "S_", 1000),
    locker("D", "S_", -500),
    locker("E", "S_", 1001),
  ])
  expect day.tell(parcel("P1", "A", "S_")) == "offer P1 A no_suitable_door D 500 08T08:00Z"
  expect day.tell(parcel("P2", "A", "S_")) == "offer P2 A no_suitable_door C 1000 08T08:00Z"
  expect day.tell(parcel("P3", "A", "S_")) == ""
}

test "nobody is asked if their locker is expected to have room within the look-ahead" {
  var day = asked()
  _ = day.tell(answers("P2", "B", true))
  _ = day.tell(locker("C", "S", 100))
  _ = day.wait(44h)
  expect day.tell(parcel("P3", "A")) == ""
}

test "a recipient is asked when their parcel comes back for lack of a door" {
  var day = Story([
    locker("A", "S"),
    locker("B", "S", 300),
    parcel("P1", "A"),
    departs("V", "A"),
    :door_broken(door("A", 1)),
  ])
  expect day.tell(arrives("V", "B")) == ""
  expect day.tell(returns("V"))
    == "delayed P1 A brought_back; offer P1 A doors_broken B 300 08T08:00Z"
}

test "a recalled parcel gives up its offer, and its room at both lockers" {
  var day = asked()
  expect day.tell(:parcel_recalled(about("P1"))) fails Refusal.not_at_depot
  expect day.tell(:parcel_recalled(about("P2"))) == "offer_closed P2 B withdrawn"
  expect day.tell(parcel("P3", "B")) == ""
  expect day.tell(departs("V", "A B")) == "loading_list V 20 [A [] B [P3]]"
}

test "those who are waiting for a locker are asked once its last door has broken" {
  var day = Story([locker("A", "S S"), locker("B", "S", 334), parcel("P1", "A")])
  _ = day.wait(1h)
  expect day.tell(:door_broken(door("A", 1))) == ""
  _ = day.wait(5m)
  expect day.tell(:door_broken(door("A", 2))) == "offer P1 A doors_broken B 334 08T09:05Z"
  _ = day.wait(25m)
  expect day.tell(answers("P1", "B", true)) == "offer_closed P1 B accepted"
  expect day.tell(departs("V1", "B")) == "loading_list V1 20 [B [P1]]"
}

test "a break that leaves a line unserved asks each once, and the hours without a van run on" {
  var day = Story([locker("A", "S"), locker("B", "S S S", 334), locker("C", "S", 667)])
  day.play([parcel("P1", "B"), parcel("P2", "B"), parcel("P3", "A")])
  expect day.tell(parcel("P4", "A")) == "offer P4 A locker_full B 334 08T08:00Z"
  _ = day.wait(15m)
  for number in [1, 2] { expect day.tell(:door_broken(door("B", number))) == "" }
  expect day.tell(:door_broken(door("B", 3)))
    == "offer P1 B doors_broken C 333 08T08:15Z; offer_closed P4 B withdrawn"

  expect day.wait(75m) == "offer_closed P1 C no_answer"
  expect day.tell(:door_broken(door("B", 3))) == ""
  expect day.wait(30h - 91m) == ""
  expect day.wait(1m)
    == "delayed P1 B no_van; delayed P2 B no_van; delayed P3 A no_van; delayed P4 A no_van"
}

test "an offer that a break leaves unserved is withdrawn, and the next one has a fresh deadline" {
  var day =
    Story([locker("A", "S"), locker("B", "S", 334), locker("C", "S", 667), parcel("P1", "A")])
  expect day.tell(parcel("P2", "A")) == "offer P2 A locker_full B 334 08T08:00Z"
  _ = day.wait(10m)
  expect day.tell(:door_broken(door("B", 1)))
    == "offer_closed P2 B withdrawn; offer P2 A locker_full C 667 08T08:10Z"
  expect day.tell(answers("P2", "B", true)) fails Refusal.no_open_offer

  expect day.wait(55m) == ""
  expect day.tell(answers("P2", "C", true)) == "offer_closed P2 C accepted"
  expect day.tell(departs("V1", "A B C")) == "loading_list V1 40 [A [P1] B [] C [P2]]"
}

test "no offer follows one that a break withdraws if the parcel's own locker has room by then" {
  var day = asked()
  day.play([locker("C", "S", 600), :picked_up(about("P1"))])
  expect day.tell(:door_broken(door("B", 1))) == "offer_closed P2 B withdrawn"
}

test "a break only asks those whom it leaves unserved, and not again after a no" {
  var day = Story([
    locker("A", "S_ M"),
    locker("B", "M", 334),
    locker("C", "S_", 667),
    parcel("P1", "A"),
    parcel("P2", "A", "S_"),
  ])
  expect day.tell(:door_broken(door("A", 1))) == "offer P2 A doors_broken C 667 08T08:00Z"
  expect day.tell(answers("P2", "C", false)) == "offer_closed P2 C declined"
  expect day.tell(:door_repaired(door("A", 1))) == ""
  expect day.tell(:door_broken(door("A", 1))) == ""
}

test "when a door breaks, an occupied one counts as working, and nobody on a van is asked" {
  var day = Story([locker("A", "S S S"), locker("B", "S S S", 334)])
  day.deliver("P1", "A")
  day.play([parcel("P2", "A"), departs("V2", "A"), parcel("P3", "A")])
  for number in [3, 2] { expect day.tell(:door_broken(door("A", number))) == "" }
  expect day.tell(:door_broken(door("A", 1)))
    == "delayed P1 A own_door_broken; offer P3 A doors_broken B 334 08T08:00Z"
}

test "a break doesn't ask someone whom that door never suited, or who has an open offer" {
  var day = Story([locker("A", "S"), parcel("BIG", "A", "L"), parcel("P1", "A")])
  _ = day.tell(locker("B", "L L L", 300))
  expect day.tell(parcel("P2", "A")) == "offer P2 A locker_full B 300 08T08:00Z"
  expect day.tell(:door_broken(door("A", 1))) == "offer P1 A doors_broken B 300 08T08:00Z"
}

test "parcels that a break leaves unserved are dealt with one at a time, in the order of the line" {
  var day = Story([locker("A", ""), locker("B", "L L L", 300), locker("C", "S S", 600)])
  day.play([locker("D", "L", 900), parcel("BIG", "B", "L"), parcel("ASKED", "A")])

  for event in [parcel("LAST", "B"), :door_broken(door("B", 1)), :door_broken(door("B", 2))] {
    expect day.tell(event) == ""
  }

  expect day.tell(:door_broken(door("B", 3)))
    == "offer BIG B doors_broken D 600 08T08:00Z; "
      + "offer_closed ASKED B withdrawn; offer ASKED A no_suitable_door C 600 08T08:00Z; "
      + "offer LAST B doors_broken C 300 08T08:00Z"
}

import ./story {
  Story, about, arrives, at_the_door, days_off, departs, door, locker, parcel, returns, takes_out,
}

test "30 hours without a van is a delay, which is reported once" {
  var day = Story([locker("A", "S"), parcel("P1", "A")])
  expect day.wait(30h - 1m) == ""
  expect day.wait(1m) == "delayed P1 A no_van"
  expect day.wait(1000h) == ""
}

test "the 30 hours for no_van count from the last van that left the parcel behind" {
  var day = Story([locker("A", "S"), parcel("P1", "A")])
  _ = day.wait(10h)
  expect day.tell(departs("V", "A", liters: 0)) == "loading_list V 0 [A []]; delayed P1 A van_full"
  expect day.wait(30h - 1m) == ""
  expect day.wait(1m) == "delayed P1 A no_van"
}

test "the 30 hours for no_van count from the return of a van that brought the parcel back" {
  var day = Story([locker("A", "S"), parcel("P1", "A"), departs("V", "A")])
  _ = day.wait(1h)
  expect day.tell(returns("V")) == "delayed P1 A brought_back"
  expect day.wait(30h - 1m) == ""
  expect day.wait(1m) == "delayed P1 A no_van"
}

test "a van that's an hour late is a delay, and so is an hour without word of a deposit" {
  var day = Story([locker("A", "S"), parcel("P1", "A"), departs("V", "A", minutes: 30)])
  expect day.wait(89m) == ""
  expect day.wait(1m) == "delayed P1 A van_late"
  _ = day.tell(arrives("V", "A"))
  expect day.wait(59m) == ""
  expect day.wait(1m) == "delayed P1 A deposit_unconfirmed"
}

test "the hour to confirm a deposit starts again when its door is repaired" {
  var day = at_the_door()
  expect day.tell(:door_broken(door("A", 1))) == "delayed P1 A own_door_broken"
  expect day.wait(each(5m, 5h)) == ""
  expect day.tell(:door_repaired(door("A", 1))) == ""
  expect day.wait(59m) == ""
  expect day.wait(1m) == "delayed P1 A deposit_unconfirmed"
}

test "a van with a long way to go isn't late until an hour after it's due" {
  var day = Story([locker("A", "S"), parcel("P1", "A"), departs("V", "A", minutes: 40 * 60)])
  expect day.wait(41h - 1m) == ""
  expect day.wait(1m) == "delayed P1 A van_late"
}

test "a van that came and found no room isn't called late" {
  var day =
    Story([locker("A", "S"), parcel("P1", "A"), departs("V", "A"), :door_broken(door("A", 1))])
  expect day.tell(arrives("V", "A")) == "delayed P1 A doors_broken"
  expect day.wait(48h) == ""
}

test "an expired parcel that's left in the way is reported as such, and not as a late van" {
  var day = at_the_door()
  _ = day.tell(:deposited(about("P1")))
  _ = day.wait(48h)
  day.play([parcel("P2", "A"), departs("W", "A"), arrives("W", "A")])
  expect day.wait(48h) == "delayed P2 A door_not_emptied"
}

test "a parcel that was reported as delayed still gets its door after a late take-out" {
  var day = Story([locker("A", "S")])
  day.deliver("X", "A")
  expect day.wait(48h) == "expired X A"
  day.play([parcel("P", "A"), departs("V", "A")])
  expect day.tell(arrives("V", "A")) == "take_out V X A 1; door_pending V P A 1"
  expect day.wait_until("10T08:15Z") == ["10T08:00Z delayed P A door_not_emptied"]
  expect day.tell(takes_out("V", "X")) == "door_assigned V P A 1"
}

test "a courier who asks late gets the only door, which the expired parcel's recipient emptied" {
  var day = Story([locker("A", "S")])
  day.deliver("X", "A")
  expect day.wait(48h) == "expired X A"
  day.play([parcel("P", "A"), departs("V", "A"), arrives("V", "A")])
  expect day.wait(1m) == "" and day.tell(:picked_up(about("X"))) == ""
  expect day.wait_until("10T08:15Z") == ["10T08:00Z delayed P A door_not_asked_for"]
  expect day.tell(arrives("V", "A")) == "door_assigned V P A 1"
}

// Van V's courier has just been told that P1 gets door 1 once OLD is out.
fn pending() -> Story {
  var day = Story([locker("A", "S S")])
  day.deliver("OLD", "A")
  _ = day.wait(48h)
  day.play([parcel("P1", "A"), departs("V", "A"), parcel("P2", "A"), departs("W", "A")])
  _ = day.tell(:door_broken(door("A", 2)))
  expect day.tell(arrives("V", "A")) == "take_out V OLD A 1; door_pending V P1 A 1"
  day
}

test "an expired parcel isn't blamed once its recipient has picked it up" {
  var day = pending()
  day.play([returns("W"), :picked_up(about("OLD"))])
  expect day.wait(1h) == "delayed P1 A door_not_asked_for"
  expect day.tell(arrives("V", "A")) == "door_assigned V P1 A 1"
}

test "an expired parcel isn't blamed once another courier has taken it out and filled its door" {
  var day = pending()
  _ = day.tell(arrives("W", "A"))
  expect day.tell(takes_out("W", "OLD")) == "door_assigned W P2 A 1"
  _ = day.tell(:deposited(about("P2")))
  expect day.wait(1h) == "delayed P1 A locker_full"
}

test "an expired parcel isn't blamed for a delay once its door has broken" {
  var day = pending()
  day.play([returns("W"), :door_broken(door("A", 1))])
  expect day.wait(1h) == "delayed P1 A doors_broken"
}

test "what fell due in a long wait is dated when it fell due" {
  var day = Story([locker("A", "S S"), parcel("P1", "A"), departs("V", "A"), parcel("P2", "A")])
  day.depot.advance(story.start + 100h)
  expect day.depot.take_notices().map(notice => notice.at - story.start) == [90m, 30h]
}

// 14 January is a Thursday, and the Polish clock is an hour ahead.
test "the 30 hours for no_van skip days off, and may run out just as one begins" {
  policy = Policy { days_off: days_off("sat,sun") }
  var day =
    Story.at("14T17:00Z", policy, [locker("A", "S"), locker("B", "S", 334), parcel("P1", "A")])
  _ = day.wait_until("15T01:00Z")
  expect day.tell(parcel("P2", "A")) == "offer P2 A locker_full B 334 15T02:00Z"
  expect day.wait_until("18T08:00Z") == [
    "15T02:00Z offer_closed P2 B no_answer",
    "15T23:00Z delayed P1 A no_van",
    "18T07:00Z delayed P2 A no_van",
  ]
}

test "a van that does leave on a day off is as on any day, and the 30 hours start after it" {
  policy = Policy { days_off: days_off("sun") }
  var day = Story.at("17T09:00Z", policy, [locker("A", "S"), parcel("P1", "A"), parcel("P2", "A")])
  expect day.tell(departs("V", "A")) == "loading_list V 20 [A [P1]]; delayed P2 A locker_full"
  expect day.wait_until("17T11:00Z") == ["17T10:30Z delayed P1 A van_late"]
  _ = day.tell(arrives("V", "A"))
  expect day.tell(:deposited(about("P1"))) == "ready P1 A 1 19T11:00Z"
  expect day.wait_until("20T00:00Z") == ["19T05:00Z delayed P2 A no_van", "19T11:00Z expired P1 A"]
}

test "a day off is 23 or 25 hours long when the clock changes" {
  (arrival, report) =
    each(("2027-03-27T12:00Z", "2027-03-29T17:00Z"), ("2027-10-30T12:00Z", "2027-11-01T19:00Z"))
  policy = Policy { days_off: days_off(each("sun", "2027-10-31,2027-03-28")) }
  var day = Story.at(arrival, policy, [locker("A", "S"), parcel("P1", "A")])
  expect day.wait_until("2027-12-01T00:00Z") == ["{report} delayed P1 A no_van"]
}

test "each van that leaves for a locker reminds the depot of a door that was never confirmed" {
  var day = Story([locker("A", "S"), parcel("P1", "A"), departs("V1", "A"), arrives("V1", "A")])
  expect day.tell(returns("V1")) == "delayed P1 A deposit_unconfirmed"
  _ = day.tell(parcel("P2", "A"))
  for van in ["V1", "V2"] {
    expect day.wait(24h) == ""
    expect day.tell(departs(van, "A"))
      == "loading_list {van} 0 [A []]; delayed P1 A deposit_unconfirmed; delayed P2 A locker_full"
    expect day.tell(returns(van)) == ""
  }

  expect day.tell(:deposited(about("P1"))) == "ready P1 A 1 12T07:00Z"
  expect day.tell(departs("V1", "A")) == "loading_list V1 0 [A []]; delayed P2 A locker_full"
}

test "an unconfirmed door gets no reminder during its trip, from other routes, or once given up" {
  var day = Story([locker("A", "S"), locker("B", "S"), parcel("P1", "A"), departs("V1", "A")])
  _ = day.tell(arrives("V1", "A"))
  expect day.tell(departs("V2", "A")) == "loading_list V2 0 [A []]"
  expect day.tell(returns("V1")) == "delayed P1 A deposit_unconfirmed"
  expect day.tell(returns("V2")) == ""

  expect day.tell(departs("V1", "B")) == "loading_list V1 0 [B []]"
  expect day.tell(departs("V2", "A"))
    == "loading_list V2 0 [A []]; delayed P1 A deposit_unconfirmed"
  expect day.tell(:not_deposited(about("P1"))) == "delayed P1 A brought_back"
  expect day.tell(departs("V3", "A")) == "loading_list V3 20 [A [P1]]"
}

test "reminders go stop by stop, in the order of the line, before that stop's other delays" {
  var day = Story([locker("A", "S M S"), locker("B", "S")])
  day.play([parcel("Z", "A", "M"), parcel("Y", "A"), parcel("X", "B"), departs("V", "A B")])
  day.play([arrives("V", "A"), arrives("V", "B"), returns("V"), :door_broken(door("A", 1))])
  day.play([parcel("P1", "A"), parcel("P2", "B")])
  expect day.tell(departs("W", "B A", liters: 0))
    == "loading_list W 0 [B [] A []]; delayed X B deposit_unconfirmed; delayed P2 B locker_full; "
      + "delayed Z A deposit_unconfirmed; delayed Y A deposit_unconfirmed; delayed P1 A van_full"
}

test "each van reminds the depot of parcels behind broken doors, by door, after unconfirmed ones" {
  var day = Story([locker("A", "S M L"), parcel("X", "A", "M"), departs("V", "A")])
  day.play([arrives("V", "A"), :deposited(about("X")), returns("V")])
  expect day.wait(48h) == "expired X A"
  day.play([parcel("Y", "A"), parcel("Z", "A", "L"), departs("V", "A"), arrives("V", "A")])
  day.play([:deposited(about("Y")), returns("V")])
  for number in [2, 1, 3] { _ = day.tell(:door_broken(door("A", number))) }
  _ = day.tell(parcel("P", "A"))
  expect day.tell(departs("V", "A"))
    == "loading_list V 0 [A []]; delayed Z A deposit_unconfirmed; delayed Y A own_door_broken; "
      + "delayed X A own_door_broken; delayed P A doors_broken"

  expect day.tell(:door_repaired(door("A", 1))) == "ready Y A 1 12T07:00Z"
  expect day.tell(departs("W", "A"))
    == "loading_list W 0 [A []]; delayed Z A deposit_unconfirmed; delayed X A own_door_broken; "
      + "delayed P A locker_full"
}

test "reminders of broken doors go in the order that those were listed, whatever their numbers" {
  :locker_added(listed) = locker("A", "S S") else panic("that adds a locker")
  backward = events.NewLocker { ..listed, doors: listed.doors.reversed() }
  var day = Story([Event.locker_added(backward), locker("B", "S")])
  day.deliver("IN2 IN1", "A")
  expect day.tell(:door_broken(door("A", 1))) == "delayed IN1 A own_door_broken"
  expect day.tell(:door_broken(door("A", 2))) == "delayed IN2 A own_door_broken"
  expect day.tell(departs("V", "B")) == "loading_list V 0 [B []]"
  expect day.tell(departs("W", "A"))
    == "loading_list W 0 [A []]; delayed IN2 A own_door_broken; delayed IN1 A own_door_broken"
}

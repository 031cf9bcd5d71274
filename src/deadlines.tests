import ./story { Story, about, arrives, departs, door, locker, parcel, returns, takes_out }

test "30 hours without a van is a delay, which is reported once" {
  var day = Story([locker("A", "S"), parcel("P1", "A")])
  expect day.wait(30h - 1m) == ""
  expect day.wait(1m) == "delayed P1 A no_van"
  expect day.wait(1000h) == ""
}

test "those hours count from the last van that left the parcel behind" {
  var day = Story([locker("A", "S"), parcel("P1", "A")])
  _ = day.wait(10h)
  expect day.tell(departs("V", "A", liters: 0)) == "loading_list V 0 [A []]; delayed P1 A van_full"
  expect day.wait(30h - 1m) == ""
  expect day.wait(1m) == "delayed P1 A no_van"
}

test "or from the van that brought it back" {
  var day = Story([locker("A", "S"), parcel("P1", "A"), departs("V", "A")])
  _ = day.wait(1h)
  expect day.tell(returns("V")) == "delayed P1 A brought_back"
  expect day.wait(30h - 1m) == ""
  expect day.wait(1m) == "delayed P1 A no_van"
}

test "a van that's an hour late is a delay, and so is an hour without word of a deposit" {
  var day = Story([locker("A", "S"), parcel("P1", "A"), departs("V", "A", minutes: 30)])
  expect day.wait(89m) == ""
  expect day.wait(1m) == "delayed P1 A van_late"
  _ = day.tell(arrives("V", "A"))
  expect day.wait(59m) == ""
  expect day.wait(1m) == "delayed P1 A deposit_unconfirmed"
}

test "that hour starts again when a reserved door is repaired" {
  var day = Story([locker("A", "S"), parcel("P1", "A"), departs("V", "A"), arrives("V", "A")])
  expect day.tell(:door_broken(door("A", 1))) == "delayed P1 A own_door_broken"
  expect day.wait(each(5m, 5h)) == ""
  expect day.tell(:door_repaired(door("A", 1))) == ""
  expect day.wait(59m) == ""
  expect day.wait(1m) == "delayed P1 A deposit_unconfirmed"
}

test "a van with a long way to go isn't late until an hour after it's due" {
  var day = Story([locker("A", "S"), parcel("P1", "A"), departs("V", "A", minutes: 40 * 60)])
  expect day.wait(41h - 1m) == ""
  expect day.wait(1m) == "delayed P1 A van_late"
}

test "a van that came and found no room isn't called late" {
  var day =
    Story([locker("A", "S"), parcel("P1", "A"), departs("V", "A"), :door_broken(door("A", 1))])
  expect day.tell(arrives("V", "A")) == "delayed P1 A doors_broken"
  expect day.wait(48h) == ""
}

test "nor is one whose courier leaves an expired parcel in the way" {
  var day = Story([locker("A", "S"), parcel("P1", "A"), departs("V", "A"), arrives("V", "A")])
  _ = day.tell(:deposited(about("P1")))
  _ = day.wait(48h)
  for event in [parcel("P2", "A"), departs("W", "A"), arrives("W", "A")] { _ = day.tell(event) }
  expect day.wait(48h) == "delayed P2 A door_not_emptied"
}

// Van V's courier has just been told that P1 gets door 1 once OLD is out.
fn pending() -> Story {
  var day = Story([locker("A", "S S")])
  day.deliver("OLD", "A")
  _ = day.wait(48h)
  for event in [parcel("P1", "A"), departs("V", "A"), parcel("P2", "A"), departs("W", "A")] {
    _ = day.tell(event)
  }

  _ = day.tell(:door_broken(door("A", 2)))
  expect day.tell(arrives("V", "A")) == "take_out V OLD A 1; door_pending V P1 A 1"
  day
}

test "an expired parcel isn't blamed once its recipient has picked it up" {
  var day = pending()
  for event in [returns("W"), :picked_up(about("OLD"))] { _ = day.tell(event) }
  expect day.wait(1h) == "delayed P1 A door_not_asked_for"
  expect day.tell(arrives("V", "A")) == "door_assigned V P1 A 1"
}

test "or once another courier has taken it out and filled its door" {
  var day = pending()
  _ = day.tell(arrives("W", "A"))
  expect day.tell(takes_out("W", "OLD")) == "door_assigned W P2 A 1"
  _ = day.tell(:deposited(about("P2")))
  expect day.wait(1h) == "delayed P1 A locker_full"
}

test "or once its door has broken" {
  var day = pending()
  for event in [returns("W"), :door_broken(door("A", 1))] { _ = day.tell(event) }
  expect day.wait(1h) == "delayed P1 A doors_broken"
}

test "what fell due in a long wait is dated when it fell due" {
  var day = Story([locker("A", "S S"), parcel("P1", "A"), departs("V", "A"), parcel("P2", "A")])
  day.depot.advance(story.start + 100h)
  expect day.depot.take_notices().map(notice => notice.at - story.start) == [90m, 30h]
}

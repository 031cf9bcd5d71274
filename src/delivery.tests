import ./story {
  Story, about, answers, arrives, asks_report, at_the_door, departs, door, locker, parcel, returns,
  takes_out,
}

fn in_the_locker() -> Story {
  var day = at_the_door()
  expect day.tell(:deposited(about("P1"))) == "ready P1 A 1 10T07:00Z"
  expect day.tell(returns("V")) == ""
  day
}

test "a courier gets a door for each parcel, and the same ones on asking again" {
  var day = Story([
    locker("A", "L S_ M"),
    parcel("P1", "A"),
    parcel("LOW", "A", "S_"),
    parcel("BIG", "A", "L"),
    departs("V", "A"),
  ])
  for _ in 0..2 {
    expect day.tell(arrives("V", "A"))
      == "door_assigned V P1 A 3; door_assigned V LOW A 2; door_assigned V BIG A 1"
  }
}

test "a courier leaves the door that a parcel still to come will need" {
  (kind, given) = each(("S_", 2), ("M", 1), ("L", 1))
  var day =
    Story([locker("A", "S_ L"), parcel("P1", "A"), departs("V", "A"), parcel("P2", "A", kind)])
  is_on_a_van = each(false, true)
  if is_on_a_van { _ = day.tell(departs("W", "A")) }
  expect day.tell(arrives("V", "A")) == "door_assigned V P1 A {given}"
}

test "a door is left for a parcel on another van before one at the depot, even an older one" {
  var day = Story([
    locker("A", "S_ L S"),
    parcel("P1", "A"),
    departs("V", "A"),
    parcel("BIG", "A", "L"),
    parcel("LOW", "A", "S_"),
  ])
  expect day.tell(departs("W", "A", liters: 20))
    == "loading_list W 20 [A [LOW]]; delayed BIG A van_full"
  _ = day.tell(:door_broken(door("A", 3)))
  expect day.tell(arrives("V", "A")) == "door_assigned V P1 A 2"
  expect day.tell(arrives("W", "A")) == "door_assigned W LOW A 1"
}

test "the last door goes to the first in its locker's line, and not to an older, redirected parcel" {
  var day = Story([
    locker("A", "S"),
    locker("B", "S S", 300),
    parcel("MOVED", "A"),
    parcel("FIRST", "B"),
    :door_broken(door("A", 1)),
    departs("U", "A"),
    answers("MOVED", "B", true),
  ])
  expect day.tell(departs("V", "B")) == "loading_list V 40 [B [FIRST MOVED]]"
  _ = day.tell(:door_broken(door("B", 2)))
  expect day.tell(arrives("V", "B")) == "door_assigned V FIRST B 1; delayed MOVED B locker_full"
}

test "if the only low door breaks on the way, a high one isn't used instead" {
  var day = Story([
    locker("A", "S_ L"),
    parcel("LOW", "A", "S_"),
    departs("V", "A"),
    :door_broken(door("A", 1)),
  ])
  expect day.tell(arrives("V", "A")) == "delayed LOW A doors_broken"
  expect day.tell(:door_repaired(door("A", 1))) == ""
  expect day.tell(arrives("V", "A")) == "door_assigned V LOW A 1"
}

test "a pickup frees the door, even if the deposit was never confirmed" {
  var day = each(at_the_door(), in_the_locker())
  day.play([:picked_up(about("P1")), parcel("P2", "A"), departs("W", "A")])
  expect day.tell(arrives("W", "A")) == "door_assigned W P2 A 1"
}

test "an expired parcel's door goes to the next parcel once the courier has emptied it" {
  var day = in_the_locker()
  expect day.wait(48h - 1m) == ""
  expect day.tell(takes_out("V", "P1")) fails Refusal.not_expired
  _ = day.tell(parcel("P2", "A"))
  expect day.tell(departs("V", "A")) == "loading_list V 20 [A [P2]]"
  expect day.wait(1m) == "expired P1 A"
  expect day.tell(arrives("V", "A")) == "take_out V P1 A 1; door_pending V P2 A 1"
  expect day.tell(takes_out("V", "P1")) == "door_assigned V P2 A 1"
}

test "a courier isn't kept waiting while a door just like that one is free for a later parcel" {
  var day = Story([locker("A", "S_ S_")])
  day.deliver("O1 O2", "A")
  _ = day.wait(48h)
  day.play([parcel("P1", "A"), departs("V", "A"), parcel("LOW", "A", "S_")])
  expect day.tell(arrives("V", "A")).ends_with("door_pending V P1 A 1")
  expect day.tell(takes_out("V", "O1")) == "door_assigned V P1 A 1"
}

test "a take-out that's reported late gives no door to a van that isn't there" {
  var day = in_the_locker()
  _ = day.wait(48h)
  day.play([locker("B", "S"), departs("V", "A"), arrives("V", "A"), returns("V")])
  day.play([parcel("P2", "A"), departs("V", "A B")])
  has_driven_on = each(false, true)
  if has_driven_on {
    for stop in ["A", "B"] { _ = day.tell(arrives("V", stop)) }
  }

  expect day.tell(takes_out("V", "P1")) == ""
  expect day.tell(returns("V")) == "delayed P2 A brought_back"
  expect day.tell(departs("V", "A")) == "loading_list V 20 [A [P2]]"
}

test "no courier is sent to an expired parcel's door until it's repaired" {
  var day = in_the_locker()
  expect day.wait(48h) == "expired P1 A"
  day.play([parcel("P2", "A"), departs("V", "A"), :door_broken(door("A", 1))])
  expect day.tell(arrives("V", "A")) == "delayed P2 A doors_broken"
  expect day.tell(:door_repaired(door("A", 1))) == ""
  expect day.tell(arrives("V", "A")) == "take_out V P1 A 1; door_pending V P2 A 1"
}

test "word that an expired parcel has gone is taken, even if its door is thought to be broken" {
  var day = in_the_locker()
  _ = day.wait(48h)
  is_broken = each(false, true)
  if is_broken { _ = day.tell(:door_broken(door("A", 1))) }
  expect day.tell(each(Event.picked_up(about("P1")), takes_out("V", "P1"))) == ""
  expect day.tell(:picked_up(about("P1"))) fails Refusal.unknown_parcel
}

test "a parcel can be taken out of a broken door before it expires, and entered again" {
  var day = Story([locker("A", "S M")])
  day.deliver("X Y", "A")
  day.play([:door_broken(door("A", 1)), departs("V", "A")])
  expect day.tell(arrives("V", "A")) == ""
  expect day.tell(takes_out("V", "Y")) fails Refusal.not_expired
  expect day.tell(takes_out("V", "X")) == ""

  day.play([:picked_up(about("Y")), returns("V")])
  _ = day.wait(24h)
  expect day.tell(parcel("X", "A")) == "" and day.wait(25h) == ""
  expect day.tell(departs("V", "A")) == "loading_list V 20 [A [X]]"
  expect day.tell(asks_report("A"))
    == "report A [small 0 0 0 0 1 medium 1 0 0 0 0 large 0 0 0 0 0] [X]"
}

test "a parcel can't be taken out of a broken door if its deposit was never confirmed" {
  var day = at_the_door()
  _ = day.tell(:door_broken(door("A", 1)))
  expect day.tell(takes_out("V", "P1")) fails Refusal.not_in_locker
}

test "a stay doesn't run out behind a broken door, and starts again at the repair" {
  var day = in_the_locker()
  expect day.tell(:door_broken(door("A", 1))) == "delayed P1 A own_door_broken"
  expect day.tell(:door_broken(door("A", 1))) == ""
  (broken_for, until) = each((24h, "11T07:00Z"), (72h, "13T07:00Z"))
  expect day.wait(broken_for) == ""
  expect day.tell(:door_repaired(door("A", 1))) == "ready P1 A 1 {until}"
  expect day.wait(48h - 1m) == ""
  expect day.wait(1m) == "expired P1 A"
}

test "nobody is called to a door that broke as their parcel went in" {
  var day = at_the_door()
  for event in [Event.door_broken(door("A", 1)), arrives("V", "A"), :deposited(about("P1"))] {
    expect day.tell(event) == "delayed P1 A own_door_broken"
  }
}

test "a repair doesn't call anyone to a door that's only reserved" {
  var day = at_the_door()
  _ = day.tell(:door_broken(door("A", 1)))
  expect day.tell(:door_repaired(door("A", 1))) == ""
}

test "a courier whose door won't open gives it up, and gets another" {
  var day = Story([
    locker("A", "S M"),
    parcel("P1", "A"),
    departs("V", "A"),
    arrives("V", "A"),
    :door_broken(door("A", 1)),
  ])
  expect day.tell(:not_deposited(about("P1"))) == "delayed P1 A not_deposited"
  expect day.tell(arrives("V", "A")) == "door_assigned V P1 A 2"
}

test "the door that replaces a broken one isn't the low one that a later parcel needs" {
  var day =
    Story([locker("A", "S_ M L"), parcel("P1", "A"), departs("V", "A"), parcel("P2", "A", "S_")])
  expect day.tell(arrives("V", "A")) == "door_assigned V P1 A 2"
  expect day.tell(:door_broken(door("A", 2))) == "delayed P1 A own_door_broken"
  expect day.tell(:not_deposited(about("P1"))) == "delayed P1 A not_deposited"
  expect day.tell(arrives("V", "A")) == "door_assigned V P1 A 3"
}

test "a door that may have a parcel behind it is held until the courier says" {
  var day = at_the_door()
  expect day.tell(returns("V")) == "delayed P1 A deposit_unconfirmed"
  _ = day.tell(parcel("P2", "A"))
  expect day.tell(departs("V", "A"))
    == "loading_list V 0 [A []]; delayed P1 A deposit_unconfirmed; delayed P2 A locker_full"
  expect day.tell(:not_deposited(about("P1"))) == "delayed P1 A brought_back"
  expect day.tell(departs("W", "A")) == "loading_list W 20 [A [P1]]; delayed P2 A locker_full"
}

test "a courier isn't told of a door from the van's last trip" {
  var day = at_the_door()
  day.play([returns("V"), departs("V", "A")])
  expect day.tell(arrives("V", "A")) == ""
}

test "reports that can't be true of a locker are refused" {
  var day = Story([locker("A", "S"), departs("V", "A"), parcel("P1", "A")])
  expect day.tell(arrives("W", "A")) fails Refusal.van_not_out
  expect day.tell(arrives("V", "B")) fails Refusal.unknown_locker
  expect day.tell(:deposited(about("P1"))) fails Refusal.not_at_door
  expect day.tell(:not_deposited(about("P1"))) fails Refusal.not_at_door
  expect day.tell(:picked_up(about("P1"))) fails Refusal.not_in_locker
  expect day.tell(:picked_up(about("P2"))) fails Refusal.unknown_parcel
  expect day.tell(takes_out("V", "P1")) fails Refusal.not_in_locker
  expect day.tell(:door_broken(door("A", 2))) fails Refusal.unknown_door
  expect day.tell(:door_broken(door("B", 1))) fails Refusal.unknown_locker
}

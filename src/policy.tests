import ./story {
  Story, about, answers, arrives, at_the_door, departs, door, locker, nights, parcel, returns, utc,
}

test "a stay lasts as long as the operator said when it began" {
  var day = at_the_door()
  (stay, until) = each((5h, "08T12:00Z"), (72h, "11T07:00Z"))
  day.depot.policy.stay = stay
  expect day.tell(:deposited(about("P1"))) == "ready P1 A 1 {until}"
  day.depot.policy.stay = 1h
  expect day.wait(stay - 1m) == ""
  expect day.wait(1m) == "expired P1 A"
}

test "a stay that starts again at a repair lasts as long as the operator says then" {
  var day = Story([locker("A", "S")])
  day.deliver("P1", "A")
  _ = day.tell(:door_broken(door("A", 1)))
  day.depot.policy.stay = 5h
  expect day.tell(:door_repaired(door("A", 1))) == "ready P1 A 1 08T12:00Z"
}

test "the operator says how far away an offered locker may be" {
  meters = each(300, 2500)
  var day = Story([locker("A", "S"), locker("B", "L", meters)])
  day.depot.policy.nearby = meters - 1
  expect day.tell(parcel("P1", "A", "L")) == ""
  day.depot.policy.nearby = meters
  expect day.tell(parcel("P2", "A", "L")) == "offer P2 A no_suitable_door B {meters} 08T08:00Z"
}

test "the operator says how far ahead to look for room in a parcel's own locker" {
  var day = Story([locker("A", "S"), locker("B", "S", 300)])
  day.deliver("OLD", "A")
  (look_ahead, told) = each((48h - 1m, "offer P1 A locker_full B 300 08T08:00Z"), (48h, ""))
  day.depot.policy.look_ahead = look_ahead
  expect day.tell(parcel("P1", "A")) == told
}

test "the operator says how far ahead to look for room in a locker that might be offered" {
  var day = Story([locker("A", "S"), locker("B", "L", 300)])
  day.deliver("OLD", "B")
  (look_ahead, told) = each((48h - 1m, ""), (48h, "offer P1 A no_suitable_door B 300 08T08:00Z"))
  day.depot.policy.look_ahead = look_ahead
  expect day.tell(parcel("P1", "A", "L")) == told
}

test "the stay, the answer time, the look-ahead and the reach all apply together" {
  policy = Policy { stay: 10h, answer_time: 15m, look_ahead: 10h, nearby: 2000 }
  var day = Story.at("11T08:30Z", policy, [locker("A", "S"), locker("B", "L", 1668)])
  day.deliver("X", "B")
  expect day.wait(30m) == ""
  expect day.tell(parcel("P", "A", "L")) == "offer P A no_suitable_door B 1668 11T09:15Z"
  expect day.wait_until("11T19:00Z")
    == ["11T09:15Z offer_closed P B no_answer", "11T18:30Z expired X B"]
}

test "the answer time only counts time that isn't quiet" {
  (asked, answer_time, deadline) = each(
    ("11T20:00Z", 1h, "11T21:00Z"),
    ("11T20:30Z", 1h, "12T06:30Z"),
    ("11T06:00Z", 30h, "12T21:00Z"),
    ("11T06:01Z", 30h, "13T06:01Z"),
    ("2027-03-27T20:30Z", 1h, "2027-03-28T05:30Z"),
    ("2027-10-30T19:30Z", 1h, "2027-10-31T06:30Z"),
  )
  expect Policy { ..nights(), answer_time }.answer_deadline(utc(asked)) == utc(deadline)
}

test "nothing leads to an offer while it's quiet, or keeps room for one, but other notices go out" {
  var day = Story.at("11T21:00Z", nights(), [locker("A", "S"), locker("B", "S", 300)])
  for name in ["P1", "P2"] { expect day.tell(parcel(name, "A")) == "" }
  expect day.tell(departs("V", "A")) == "loading_list V 20 [A [P1]]; delayed P2 A locker_full"
  expect day.tell(:door_broken(door("A", 1))) == ""
  expect day.tell(returns("V")) == "delayed P1 A brought_back"
  expect day.tell(parcel("P3", "B")) == ""
  expect day.tell(departs("V", "B")) == "loading_list V 20 [B [P3]]"
}

test "an evening's offer keeps its room overnight, and can be answered at any hour" {
  var day = Story.at("11T20:30Z", nights(), [locker("A", "S"), locker("B", "L", 300)])
  expect day.tell(parcel("P1", "A", "L")) == "offer P1 A no_suitable_door B 300 12T06:30Z"
  expect day.wait(each(2h, 10h - 1us)) == ""
  expect day.tell(parcel("P2", "B", "L")) == ""
  expect day.tell(departs("V", "B")) == "loading_list V 0 [B []]; delayed P2 B locker_full"
  expect day.tell(answers("P1", "B", true)) == "offer_closed P1 B accepted"
}

test "a stay that would end while it's quiet ends when the quiet does, also after a repair" {
  (begins, until) = each(
    ("11T20:59Z", "13T20:59Z"),
    ("11T21:00Z", "14T06:00Z"),
    ("12T05:59Z", "14T06:00Z"),
    ("12T06:01Z", "14T06:01Z"),
  )
  setup = [locker("A", "S"), parcel("P1", "A"), departs("V", "A"), arrives("V", "A")]
  var day = Story.at(begins, nights(), setup)
  expect day.tell(:deposited(about("P1"))) == "ready P1 A 1 {until}"
  _ = day.tell(:door_broken(door("A", 1)))
  expect day.tell(:door_repaired(door("A", 1))) == "ready P1 A 1 {until}"
  expect day.wait_until("15T00:00Z") == ["{until} expired P1 A"]
}

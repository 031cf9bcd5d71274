// In January the Polish clock is an hour ahead of the times here, which are in UTC.
import ./story {
  Story, about, answers, arrives, asks_report, days_off, departs, door, locker, nights, parcel,
  quiet, returns,
}

// A has one door, and B is 334 m away.
fn two_lockers(when: Str, doors_of_b: Str, policy: Policy = nights()) -> Story {
  Story.at(when, policy, [locker("A", "S"), locker("B", doors_of_b, 334)])
}

fn Story.expect_no_offers(edit self, arrivals: Str, to: Str) {
  for name in arrivals.words() { expect @tell(parcel(name, to)) == "" }
}

test "someone whose parcel came in the night is asked in time for the morning van" {
  var day = two_lockers("11T02:00Z", "S")
  day.expect_no_offers("P1 P2", "A")
  expect day.wait_until("11T06:20Z") == ["11T06:00Z offer P2 A locker_full B 334 11T07:00Z"]
  expect day.tell(answers("P2", "B", true)) == "offer_closed P2 B accepted"
  expect day.wait_until("11T07:00Z").is_empty()
  expect day.tell(departs("V1", "A B")) == "loading_list V1 40 [A [P1] B [P2]]"
}

test "the round asks those who were silent, but nobody with an open offer" {
  var day = two_lockers("11T20:00Z", "S S S S")
  day.expect_no_offers("P1", "A")
  expect day.tell(parcel("P2", "A")) == "offer P2 A locker_full B 334 11T21:00Z"
  expect day.wait(30m) == ""
  for name in ["P3", "P4"] {
    expect day.tell(parcel(name, "A")) == "offer {name} A locker_full B 334 12T06:30Z"
  }

  expect day.wait_until("11T21:00Z") == ["11T21:00Z offer_closed P2 B no_answer"]
  day.expect_no_offers("P5", "A")
  expect day.wait(4h) == ""
  expect day.tell(answers("P3", "B", true)) == "offer_closed P3 B accepted"
  expect day.wait_until("12T06:30Z") == [
    "12T06:00Z offer P2 A locker_full B 334 12T07:00Z",
    "12T06:00Z offer P5 A locker_full B 334 12T07:00Z",
    "12T06:30Z offer_closed P4 B no_answer",
  ]
  expect day.tell(answers("P4", "B", true)) fails Refusal.no_open_offer
}

test "a round goes by arrival across all lockers, leaves out a no, and comes before an event" {
  var day = two_lockers("11T12:00Z", "S S")
  day.play([locker("C", "S", 667), locker("D", "S", 1001)])
  for (name, to) in [("P1", "A"), ("P2", "C"), ("P3", "D")] { day.expect_no_offers(name, to) }
  expect day.tell(parcel("P4", "A")) == "offer P4 A locker_full B 334 11T13:00Z"
  expect day.tell(answers("P4", "B", false)) == "offer_closed P4 B declined"

  expect day.wait(14h) == ""
  for (name, to) in [("P5", "D"), ("P6", "C"), ("P7", "A"), ("P8", "C")] {
    day.expect_no_offers(name, to)
  }

  expect day.wait(1h) == "" and day.tell(:parcel_recalled(about("P3"))) == ""
  day.now = story.utc("12T06:00Z")
  expect day.tell(parcel("P9", "B"))
    == "offer P6 C locker_full B 333 12T07:00Z; offer P7 A locker_full B 334 12T07:00Z"
  expect day.tell(asks_report("B"))
    == "report B [small 2 0 0 0 0 medium 0 0 0 0 0 large 0 0 0 0 0] [P6 P7 P9]"
}

test "each round asks those who are unserved until they say no, and the 30 hours run on" {
  var day = two_lockers("11T20:45Z", "S")
  day.play([locker("C", "S", 667), :door_broken(door("A", 1))])
  expect day.tell(parcel("P1", "A")) == "offer P1 A doors_broken B 334 12T06:45Z"
  expect day.wait_until("11T23:00Z").is_empty()
  expect day.tell(:door_broken(door("B", 1))) == "offer_closed P1 B withdrawn"
  expect day.wait_until("13T06:10Z") == [
    "12T06:00Z offer P1 A doors_broken C 667 12T07:00Z",
    "12T07:00Z offer_closed P1 C no_answer",
    "13T02:45Z delayed P1 A no_van",
    "13T06:00Z offer P1 A doors_broken C 667 13T07:00Z",
  ]
  expect day.tell(answers("P1", "C", false)) == "offer_closed P1 C declined"
  expect day.wait_until("14T08:00Z").is_empty()
}

test "a night van leaves the asking to the round, and its parcel stays until a morning" {
  var day = two_lockers("11T21:00Z", "S")
  day.expect_no_offers("P1 P2", "A")
  expect day.tell(departs("V1", "A")) == "loading_list V1 20 [A [P1]]; delayed P2 A locker_full"
  expect day.wait(30m) == "" and day.tell(arrives("V1", "A")) == "door_assigned V1 P1 A 1"
  expect day.tell(:deposited(about("P1"))) == "ready P1 A 1 14T06:00Z"
  expect day.wait(30m) == "" and day.tell(returns("V1")) == ""
  expect day.wait_until("12T06:05Z") == ["12T06:00Z offer P2 A locker_full B 334 12T07:00Z"]
  expect day.tell(answers("P2", "B", true)) == "offer_closed P2 B accepted"
  expect day.tell(:parcel_recalled(about("P2"))) == ""

  expect day.wait_until("14T05:00Z").is_empty()
  expect day.tell(departs("V1", "A")) == "loading_list V1 0 [A []]"
  expect day.wait(30m) == "" and day.tell(arrives("V1", "A")) == ""
  expect day.wait_until("14T06:00Z") == ["14T06:00Z expired P1 A"]
  expect day.tell(arrives("V1", "A")) == "take_out V1 P1 A 1"
}

test "a day off has no round, but has other offers" {
  var day = two_lockers("16T07:00Z", "S S", Policy { ..nights(), days_off: days_off("sun") })
  day.expect_no_offers("P1", "A")
  expect day.tell(parcel("P2", "A")) == "offer P2 A locker_full B 334 16T08:00Z"
  expect day.wait_until("17T11:00Z") == ["16T08:00Z offer_closed P2 B no_answer"]
  expect day.tell(parcel("P3", "A")) == "offer P3 A locker_full B 334 17T12:00Z"
  expect day.wait_until("19T05:00Z") == [
    "17T12:00Z offer_closed P3 B no_answer",
    "18T06:00Z offer P2 A locker_full B 334 18T07:00Z",
    "18T06:00Z offer P3 A locker_full B 334 18T07:00Z",
    "18T07:00Z offer_closed P2 B no_answer",
    "18T07:00Z offer_closed P3 B no_answer",
    "18T13:00Z delayed P1 A no_van",
    "18T13:00Z delayed P2 A no_van",
    "19T05:00Z delayed P3 A no_van",
  ]
}

test "rounds follow the clock into summer time, and skip Easter Monday" {
  policy = Policy { ..nights(), days_off: days_off("2027-03-29") }
  var day = two_lockers("2027-03-27T20:30Z", "S S", policy)
  day.expect_no_offers("P1", "A")
  expect day.tell(parcel("P2", "A")) == "offer P2 A locker_full B 334 2027-03-28T05:30Z"
  expect day.wait(5h) == ""
  day.expect_no_offers("P3", "A")
  expect day.wait_until("2027-03-30T05:00Z") == [
    "2027-03-28T05:00Z offer P3 A locker_full B 334 2027-03-28T06:00Z",
    "2027-03-28T05:30Z offer_closed P2 B no_answer",
    "2027-03-28T06:00Z offer_closed P3 B no_answer",
    "2027-03-30T02:30Z delayed P1 A no_van",
    "2027-03-30T02:30Z delayed P2 A no_van",
    "2027-03-30T05:00Z offer P2 A locker_full B 334 2027-03-30T06:00Z",
    "2027-03-30T05:00Z offer P3 A locker_full B 334 2027-03-30T06:00Z",
  ]
}

test "a round comes after the deadlines at its moment" {
  var day = two_lockers("11T05:00Z", "S", Policy {})
  day.expect_no_offers("P1", "A")
  expect day.tell(parcel("P2", "A")) == "offer P2 A locker_full B 334 11T06:00Z"
  day.depot.policy = nights()
  expect day.wait(1h) == "offer_closed P2 B no_answer; offer P2 A locker_full B 334 11T07:00Z"
}

test "a quiet hour that the clock skips has no round, and one that it repeats has one" {
  (night, told) = each(
    ("2027-03-28T00:00Z", "offer_closed P2 B no_answer"),
    (
      "2027-10-30T23:00Z",
      "offer_closed P2 B no_answer; offer P2 A locker_full B 334 2027-10-31T03:00Z",
    ),
  )
  var day = two_lockers(night, "S", Policy { quiet: quiet("2-3") })
  day.receive("P1 P2", "A")
  expect day.wait(3h) == told
}

test "a clock that's set back doesn't repeat a round" {
  var day = two_lockers("11T02:00Z", "S")
  day.expect_no_offers("P1 P2", "A")
  expect day.wait_until("11T08:00Z").size == 2
  expect day.wait(-3h) == "" and day.wait(3h) == ""
}

// Stops the depot's worker where its clock stands, and starts it again.
fn Story.restart(edit self, when: Str, policy: Policy = nights()) -> List<Text> {
  @now = story.utc(when)
  @depot.resume(policy, @now)
  story.with_times(@depot.take_notices()).filter(line => not line.ends_with("no_van"))
}

// It's 3:00 on a Monday, and P2 has no room.
fn waiting_overnight(policy: Policy = nights()) -> Story {
  var day = two_lockers("11T02:00Z", "S", policy)
  day.expect_no_offers("P1 P2", "A")
  day
}

test "a worker that missed any rounds holds one as it starts, and a restart doesn't repeat it" {
  (back, deadline) =
    each(("11T06:00Z", "11T07:00Z"), ("11T09:10Z", "11T10:10Z"), ("14T20:30Z", "15T06:30Z"))
  var day = waiting_overnight()
  expect day.restart(back) == ["{back} offer P2 A locker_full B 334 {deadline}"]
  _ = day.wait_until(deadline)
  expect day.restart(deadline).is_empty() and day.wait(1m) == ""
}

test "a start holds no round if none was missed, or in time off, and the next is on time" {
  policy = Policy { ..nights(), days_off: days_off("tue") }
  (back, next) = each(("11T05:59Z", "11T"), ("11T21:00Z", "13T"), ("12T12:00Z", "13T"))
  var day = waiting_overnight(policy)
  expect day.restart(back, policy).is_empty()
  expect day.wait_until("{next}06:00Z").filter(line => line.contains("offer"))
    == ["{next}06:00Z offer P2 A locker_full B 334 {next}07:00Z"]
}

test "a day off's round isn't one that was missed" {
  policy = Policy { quiet: quiet("1-15"), days_off: days_off("sun") }
  var day = two_lockers("17T02:00Z", "S", policy)
  day.expect_no_offers("P1 P2", "A")
  expect day.restart("17T23:30Z", policy).is_empty()
}

test "the deadlines of an outage keep their times, and come before its round" {
  var day = two_lockers("11T20:30Z", "S")
  day.receive("P1 P2", "A")
  expect day.restart("12T07:00Z")
    == ["12T06:30Z offer_closed P2 B no_answer", "12T07:00Z offer P2 A locker_full B 334 12T08:00Z"]
}

test "a round was missed if either the old or the new hours ended in the outage" {
  (before, after) = each(("22-9", "22-7"), ("22-7", "22-2"))
  var day = waiting_overnight(Policy { quiet: quiet(before) })
  expect day.restart("11T07:00Z", Policy { quiet: quiet(after) })
    == ["11T07:00Z offer P2 A locker_full B 334 11T08:00Z"]
}

test "a restart that ends the quiet early holds no round" {
  var day = waiting_overnight(Policy { quiet: quiet("22-9") })
  expect day.wait_until("11T07:00Z").is_empty()
  expect day.restart("11T07:00Z", each(nights(), Policy {})).is_empty() and day.wait(12h) == ""
}

test "a restart doesn't repeat the day's round for later quiet hours, or hold one without any" {
  var day = waiting_overnight()
  expect day.wait_until("11T07:00Z").size == 2
  expect day.restart("11T09:00Z", Policy { quiet: quiet("22-9") }).is_empty()
  expect day.restart("13T09:00Z", Policy {}).is_empty()
}

test "a restart with other quiet hours or days off leaves running deadlines alone" {
  var day = two_lockers("11T20:30Z", "S")
  day.deliver("OLD", "A")
  expect day.tell(parcel("P1", "A")) == "offer P1 A locker_full B 334 12T06:30Z"
  policy = Policy { quiet: quiet("1-23"), days_off: days_off("mon,tue,wed") }
  expect day.restart("11T20:45Z", each(policy, Policy {})).is_empty()
  expect day.wait_until("13T21:00Z") == [
    "12T06:30Z offer_closed P1 B no_answer",
    "13T02:30Z delayed P1 A no_van",
    "13T20:30Z expired OLD A",
  ]
}

// Throws events at a small, crowded depot in any order, while the auditor watches.
import random
import ./auditor { Auditor, TimeOff, tick }
import ./story {
  about, answers, arrives, asks_low, asks_report, departs, door, locker, nights, parcel, returns,
  takes_out,
}

fn one_of(edit rng: random.Rng, words: Str) -> Text {
  choices = words.words().list()
  choices[rng.below(choices.size)]
}

fn random_event(edit rng: random.Rng) -> Event {
  (name, van, place) = ("P{rng.below(12)}", one_of(edit rng, "V W"), one_of(edit rng, "A B C"))
  match rng.below(34) {
    0..=4 => parcel(name, place, one_of(edit rng, "S S S S_ M M_ L L_"))
    5..=10 => answers(name, place, accepts: rng.below(4) > 0)
    11..=12 => departs(
      van,
      if rng.below(2) == 0 { place } else { "C A B" },
      liters: rng.below(400),
      minutes: rng.below(600),
    )
    13..=16 => arrives(van, place)
    17..=21 => :deposited(about(name))
    22 => :not_deposited(about(name))
    23..=25 => takes_out(van, name)
    26 => returns(van)
    27 => :picked_up(about(name))
    28 => :parcel_recalled(about(name))
    29 => :door_broken(door(place, 1 + rng.below(4)))
    30 => asks_report(place)
    31 => asks_low(name)
    else => :door_repaired(door(place, 1 + rng.below(4)))
  }
}

// A slow and obvious round, to check `hold_round` against: after the deadlines, each parcel in turn
// is treated as if it had just arrived.
fn plain_round(take planner: Depot, round: Moment) -> Depot {
  planner.pass_deadlines(round)
  in_order = planner.parcels.values().sorted_by(each => each.rank).map(each => each.id)
  for id in in_order { planner.offer_if_crowded_out(id) }

  // Nobody was passed over, so going through them again asks nobody.
  told = planner.new_notices.size
  for id in in_order { planner.offer_if_crowded_out(id) }
  expect planner.new_notices.size == told
  planner
}

fn audit(
  seed: u64,
  steps: Int,
  policy: Policy = Policy { stay: 10h, answer_time: 20h },
  time_off: TimeOff = TimeOff {},
  start: Moment = story.start,
) -> Auditor {
  var rng = random.new(seed), planner = Depot.new(), now = start
  planner.policy = policy
  var watcher = Auditor.new(policy, time_off)
  lockers = [locker("A", "S M_", 0), locker("B", "S_ M L", 400), locker("C", "S S L_ M", 900)]
  for step in 0..steps {
    now += tick * (rng.below(7) - 1)  // Now and then the clock is set back.
    if watcher.round_by(now) is some(round) {
      expected = plain_round(planner, round)
      planner.advance(round)
      expect planner.new_notices == expected.new_notices and planner.lines == expected.lines
      watcher.follow_round(round, planner.take_notices())
    }

    planner.advance(now)
    watcher.follow(:time_passed, now, planner.take_notices())

    event = if step < lockers.size { copy lockers[step] } else { random_event(edit rng) }
    planner.handle(event) catch refusal {
      if event is :low_door_asked(asked) { expect watcher.bar_to_low_door(asked.parcel) == refusal }
      if event is :taken_out(removal) { expect not watcher.may_be_taken_out(removal.parcel) }
      expect planner.take_notices().is_empty()
      continue
    }

    watcher.follow(event, now, planner.take_notices())
  }

  watcher
}

test "no order of events breaks a rule" (seed: u64) { expect audit(seed, 1000).doors_given > 0 }

test "a long run breaks no rule, with many doors given and parcels redirected" {
  watcher = audit(1, 30_000)
  expect watcher.doors_given > 200 and watcher.redirected > 30 and watcher.lowered > 100
}

test "no rule is broken under any quiet hours and days off, as the clock changes" (seed: u64) {
  var rng = random.new(seed), time_off = TimeOff {}
  (from, length) = (rng.below(24), rng.below(24))
  for hour in from..from + length { time_off.hours.push(hour % 24) }
  for _ in 0..rng.below(4) {
    time_off.days.push(one_of(edit rng, "mon wed sat sun 2027-03-28 2027-03-30 2027-10-31"))
  }

  policy = Policy {
    stay: 10h,
    answer_time: tick * (1 + rng.below(30)),
    quiet: if length == 0 { none } else { some(story.quiet("{from}-{(from + length) % 24}")) },
    days_off: if time_off.days.is_empty() {
      none
    } else {
      some(story.days_off(time_off.days.join(",")))
    },
  }

  start = story.utc(one_of(edit rng, "2027-03-24T00:00Z 2027-10-27T00:00Z"))
  expect audit(seed, 1000, policy, time_off, start).doors_given > 0
}

test "a year of quiet nights and Sundays off breaks no rule, with many asked in its rounds" {
  policy = Policy { ..nights(), stay: 10h, days_off: story.days_off("sun") }
  time_off = TimeOff { hours: [22, 23, 0, 1, 2, 3, 4, 5, 6], days: ["sun"] }
  expect audit(1, 30_000, policy, time_off).asked_in_rounds > 50
}

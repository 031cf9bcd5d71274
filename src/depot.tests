// Throws events at a small, crowded depot in any order, while the auditor watches.
import random
import ./auditor { Auditor }
import ./story { about, arrives, departs, door, locker, parcel, returns, takes_out }

fn one_of(edit rng: random.Rng, words: Str) -> Text {
  choices = words.words().list()
  choices[rng.below(choices.size)]
}

fn random_event(edit rng: random.Rng) -> Event {
  (name, van, place) = ("P{rng.below(12)}", one_of(edit rng, "V W"), one_of(edit rng, "A B C"))
  match rng.below(33) {
    0..=4 => parcel(name, place, one_of(edit rng, "S S S S_ M M_ L L_"))
    5..=10 => :answered(events.Answer {
      parcel: ParcelId(name),
      offered: LockerId(place),
      accepts: rng.below(4) > 0,
    })
    11..=12 => departs(
      van,
      if rng.below(2) == 0 { place } else { "C A B" },
      liters: rng.below(400),
      minutes: rng.below(600),
    )
    13..=16 => arrives(van, place)
    17..=21 => :deposited(about(name))
    22 => :not_deposited(about(name))
    23..=25 => takes_out(van, name)
    26 => returns(van)
    27 => :picked_up(about(name))
    28 => :parcel_recalled(about(name))
    29 => :door_broken(door(place, 1 + rng.below(4)))
    30 => :report_asked(events.AboutLocker { locker: LockerId(place) })
    else => :door_repaired(door(place, 1 + rng.below(4)))
  }
}

fn audit(seed: u64, steps: Int) -> Auditor {
  var rng = random.new(seed), planner = Depot.new(), now = story.start
  planner.policy = Policy { stay: 10h, answer_time: 20h }
  var watcher = Auditor.new(planner.policy)
  lockers = [locker("A", "S M_", 0), locker("B", "S_ M L", 400), locker("C", "S S L_ M", 900)]
  for step in 0..steps {
    now += 10m * (rng.below(7) - 1)  // Now and then the clock is set back.
    planner.advance(now)
    watcher.follow(:time_passed, now, planner.take_notices())

    event = if step < lockers.size { copy lockers[step] } else { random_event(edit rng) }
    planner.handle(event) catch _ {
      expect planner.take_notices().is_empty()
      continue
    }

    watcher.follow(event, now, planner.take_notices())
  }

  watcher
}

test "no order of events breaks a rule" (seed: u64) { expect audit(seed, 1000).doors_given > 0 }

test "nor does a long run, with many doors given and parcels redirected" {
  watcher = audit(1, 30_000)
  expect watcher.doors_given > 200 and watcher.redirected > 30
}

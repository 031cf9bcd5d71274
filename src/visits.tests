import random
import ./story { Story, about, arrives, departs, door, locker, parcel, returns, takes_out }

// X is behind door 2, and Y behind door 1. V's courier came between the ends of their stays.
fn between_two_stays() -> Story {
  var day = Story([
    locker("A", "S M"),
    parcel("X", "A", "M"),
    parcel("Y", "A"),
    departs("V", "A"),
    arrives("V", "A"),
    :deposited(about("X")),
  ])
  _ = day.wait(2m)
  day.play([:deposited(about("Y")), returns("V")])
  expect day.wait(48h - 1m) == "expired X A"
  day.play([parcel("P", "A"), departs("V", "A")])
  expect day.tell(arrives("V", "A")) == "take_out V X A 2; door_pending V P A 2"
  day
}

test "a parcel gets the door that was emptied for it, though another stay has just ended" {
  var day = between_two_stays()
  expect day.wait(2m) == "expired Y A"
  expect day.tell(takes_out("V", "X")) == "door_assigned V P A 2"
  expect day.tell(:deposited(about("P"))) == "ready P A 2 12T07:03Z"
  expect day.wait(2h) == "" and day.tell(returns("V")) == ""
}

test "a parcel waits for a newly expired one's door once its courier is told to empty that too" {
  var day = between_two_stays()
  _ = day.wait(2m)
  expect day.tell(arrives("V", "A")) == "take_out V Y A 1; take_out V X A 2; door_pending V P A 1"
  expect day.tell(takes_out("V", "X")) == ""
  expect day.tell(takes_out("V", "Y")) == "door_assigned V P A 1"
}

test "a parcel doesn't wait for an expired one whose door was repaired after the courier asked" {
  var day = Story([locker("A", "S M L")])
  day.deliver("X Y Z", "A")
  _ = day.wait(48h)
  day.play([parcel("P", "A"), departs("V", "A")])
  has_asked_before = each(false, true)
  if has_asked_before { _ = day.tell(arrives("V", "A")) }

  _ = day.tell(:door_broken(door("A", 1)))
  expect day.tell(arrives("V", "A")) == "take_out V Y A 2; take_out V Z A 3; door_pending V P A 2"
  expect day.tell(:door_repaired(door("A", 1))) == "" and day.tell(takes_out("V", "Z")) == ""
  expect day.tell(takes_out("V", "Y")) == "door_assigned V P A 2"
  _ = day.tell(:deposited(about("P")))
  expect day.tell(arrives("V", "A")) == "take_out V X A 1"
}

test "a parcel doesn't wait for a new one that reuses the id of one that was to be taken out" {
  var day = Story([locker("A", "S M")])
  day.deliver("X Y", "A")
  _ = day.wait(48h)
  day.play([parcel("P", "A"), departs("V", "A"), arrives("V", "A"), :picked_up(about("X"))])
  day.deliver("X", "A")
  expect day.wait(48h).ends_with("expired X A")
  expect day.tell(takes_out("V", "Y")) == "door_assigned V P A 2"
}

test "each courier is held to what they were told themselves" {
  var day = between_two_stays()
  _ = day.wait(2m)
  _ = day.tell(departs("W", "A"))
  expect day.tell(arrives("W", "A")) == "take_out W Y A 1; take_out W X A 2"
  expect day.tell(takes_out("V", "X")) == "door_assigned V P A 2"
}

test "a door that breaks after the courier was told to empty it isn't waited for" {
  var day = between_two_stays()
  _ = day.wait(2m)
  day.play([arrives("V", "A"), :door_broken(door("A", 1))])
  expect day.tell(takes_out("V", "X")) == "door_assigned V P A 2"
}

test "a visit goes on across a restart in which a stay ends, even from a build that saved less" {
  var day = between_two_stays()
  is_from_older_build = each(false, true)
  if is_from_older_build { day.depot.take_outs.clear() } else { _ = day.wait(2m) }

  day.now += 2m
  day.depot.resume(Policy {}, day.now)
  expect day.tell(takes_out("V", "X")).ends_with("door_assigned V P A 2")
}

const kinds: List<Text> = ["S", "S", "S_", "M", "M_", "L", "L_"]

fn some_kinds(edit rng: random.Rng, at_most: Int) -> List<Text> {
  List.filled_by(1 + rng.below(at_most), _ => kinds[rng.below(kinds.size)])
}

fn add_parcels(edit day: Story, edit rng: random.Rng, prefix: Str, at_most: Int) {
  for at, kind in some_kinds(edit rng, at_most) { _ = day.tell(parcel("{prefix}{at}", "A", kind)) }
}

// Up to three minutes pass first.
fn soon(edit day: Story, edit rng: random.Rng, event: events.Event) -> List<News> {
  _ = day.wait(1m * rng.below(4))
  day.depot.handle(event)
  day.depot.take_notices().map(notice => notice.news.value)
}

fn given_doors(told: [News]) -> List<Text> {
  told.filter_map(news => if news is :door_assigned(given) { some("{given.parcel}") } else { none })
}

// Draws a whole visit to a locker whose stays are ending, by a courier who does as they're told.
// Returns how many parcels were pending.
fn visit(edit rng: random.Rng) -> Int {
  var day = Story([locker("A", some_kinds(edit rng, 8).join(" "))])
  add_parcels(edit day, edit rng, "OLD", 10)
  _ = day.tell(departs("V", "A"))
  var filling = given_doors(soon(edit day, edit rng, arrives("V", "A")))
  rng.shuffle(edit filling)
  for name in filling { _ = soon(edit day, edit rng, :deposited(about(name))) }
  _ = day.tell(returns("V"))

  _ = day.wait(48h - 1m * rng.below(10))
  add_parcels(edit day, edit rng, "NEW", 6)
  _ = day.tell(departs("V", "A"))
  add_parcels(edit day, edit rng, "LATER", 3)

  var orders = List<Text>(), pending = List<Text>(), placed = List<Text>()
  for news in soon(edit day, edit rng, arrives("V", "A")) {
    if news is :take_out(order) { orders.push("{order.parcel}") }
    if news is :door_pending(next) { pending.push("{next.parcel}") }
  }

  rng.shuffle(edit orders)
  for name in orders {
    placed += given_doors(soon(edit day, edit rng, takes_out("V", name)))
  }

  expect placed.sorted() == pending.sorted()
  pending.size
}

test "once every door is emptied that the courier was told to, each pending parcel has one" (
  seed: u64,
) {
  var rng = random.new(seed), pending = 0
  for _ in 0..100 { pending += visit(edit rng) }
  expect pending > 0
}

// Draws whole visits to a locker whose stays are ending, by a courier who does as they're told.
import random
import ./notices { News }
import ./story { Story, about, arrives, departs, locker, parcel, returns, takes_out }
import ./events

const kinds: List<Text> = ["S", "S", "S_", "M", "M_", "L", "L_"]

fn some_kinds(edit rng: random.Rng, at_most: Int) -> List<Text> {
  List.filled_by(1 + rng.below(at_most), _ => kinds[rng.below(kinds.size)])
}

fn add_parcels(edit day: Story, edit rng: random.Rng, prefix: Str, at_most: Int) {
  for at, kind in some_kinds(edit rng, at_most) { _ = day.tell(parcel("{prefix}{at}", "A", kind)) }
}

// Up to three minutes pass first.
fn soon(edit day: Story, edit rng: random.Rng, event: events.Event) -> List<News> {
  _ = day.wait(1m * rng.below(4))
  day.depot.handle(event)
  day.depot.take_notices().map(notice => notice.news.value)
}

fn given_doors(told: [News]) -> List<Text> {
  told.filter_map(news => if news is :door_assigned(given) { some("{given.parcel}") } else { none })
}

// Returns how many parcels were pending.
fn visit(edit rng: random.Rng) -> Int {
  var day = Story([locker("A", some_kinds(edit rng, 8).join(" "))])
  add_parcels(edit day, edit rng, "OLD", 10)
  _ = day.tell(departs("V", "A"))
  var filling = given_doors(soon(edit day, edit rng, arrives("V", "A")))
  rng.shuffle(edit filling)
  for name in filling { _ = soon(edit day, edit rng, :deposited(about(name))) }
  _ = day.tell(returns("V"))

  _ = day.wait(48h - 1m * rng.below(10))
  add_parcels(edit day, edit rng, "NEW", 6)
  _ = day.tell(departs("V", "A"))
  add_parcels(edit day, edit rng, "LATER", 3)

  var orders = List<Text>(), pending = List<Text>(), placed = List<Text>()
  for news in soon(edit day, edit rng, arrives("V", "A")) {
    if news is :take_out(order) { orders.push("{order.parcel}") }
    if news is :door_pending(next) { pending.push("{next.parcel}") }
  }

  rng.shuffle(edit orders)
  for name in orders {
    placed += given_doors(soon(edit day, edit rng, takes_out("V", name)))
  }

  expect placed.sorted() == pending.sorted()
  pending.size
}

test "once every door is emptied that the courier was told to, each pending parcel has one" (
  seed: u64,
) {
  var rng = random.new(seed), pending = 0
  for _ in 0..100 { pending += visit(edit rng) }
  expect pending > 0
}

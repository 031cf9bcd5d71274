// Learns how quickly one locker's parcels are picked up, for each hour of the Polish day.
import bytes { Bytes }
import ./calendar { next_hour, poland }

// The starting guess weighs as much as this much waiting, so that one early pickup says little.
const weight_of_guess = 50h

// An hour's tally is halved when it passes this, so that recent weeks count the most.
const memory = 1000h

// The share of waiting parcels that is assumed to go in an hour, until a locker has a history.
table guessed_rate(hour: Int) -> F64 {
  7..=21 => 0.06
  else   => 0.005
}

// `waited` is the total of all parcels' waiting in that hour of the day.
pub data Tally { pickups: Int = 0, waited: Duration = 0s }

pub type Pickups { by_hour: [Tally; 24], waiting: Int = 0, since: Moment }

pub Pickups is Bytes

pub fn Pickups.new(now: Moment) -> Pickups { Pickups { by_hour: [Tally {}; 24], since: now } }

// Call this whenever the number of parcels that could be picked up changes.
pub fn Pickups.set_waiting(edit self, waiting: Int, now: Moment) {
  if @waiting > 0 {
    for (hour, length) in split_by_hour(@since, now) {
      edit tally = @by_hour[hour]
      tally.waited += length * @waiting
      if tally.waited > memory {
        tally = Tally { pickups: tally.pickups / 2, waited: tally.waited / 2 }
      }
    }
  }

  (@waiting, @since) = (waiting, now)
}

pub fn Pickups.record(edit self, now: Moment) { @by_hour[local_hour(now)].pickups += 1 }

// The chance that a parcel that's waiting at `from` has been picked up by `to`.
pub fn Pickups.chance(self, from: Moment, to: Moment) -> F64 {
  var exponent = 0.0
  for (hour, length) in split_by_hour(from, to) { exponent -= @hourly_rate(hour) * hours(length) }
  1.0 - exponent.exp()
}

fn Pickups.hourly_rate(self, hour: Int) -> F64 {
  tally = @by_hour[hour]
  guessed = guessed_rate(hour) * hours(weight_of_guess)
  (F64(tally.pickups) + guessed) / hours(tally.waited + weight_of_guess)
}

// Cuts a span of time at each full hour, and gives each piece's local hour and its length. It's
// empty if the clock has been set back.
fn split_by_hour(from: Moment, to: Moment) -> List<(Int, Duration)> {
  var pieces = List<(Int, Duration)>(), start = from
  while start < to {
    end = min(next_hour(start), to)
    pieces.push((local_hour(start), end - start))
    start = end
  }

  pieces
}

fn local_hour(moment: Moment) -> Int { poland.to_local(moment).time.hour }

fn hours(length: Duration) -> F64 { length.float_seconds() / 3600.0 }

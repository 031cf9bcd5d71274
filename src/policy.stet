// The operator's choices. A change applies to the waits that begin after it.
import cli
import ./calendar { DaysOff, QuietHours }
import ./events

pub data Policy {
  stay: Wait = 48h,           // how long a parcel waits in a locker
  answer_time: Wait = 1h,     // how long a recipient has to answer an offer
  look_ahead: Wait = 4h,      // how far ahead to forecast, until a van says when it's due
  nearby: Meters = 1000,      // how far away an offered locker may be
  quiet: QuietHours? = none,  // when no offers are made, such as 22-7
  days_off: DaysOff? = none,  // when no vans are expected, such as sun,2027-03-29
}

pub Policy is cli.Cli {
  nearby as "--nearby METERS", quiet as "--quiet HOURS", days_off as "--days-off DAYS"
}

pub type Wait = Duration where 1s <= it <= 24h * events.horizon_days, "must be from 1s to 720h"
pub type Meters = Int where it >= 0

pub fn Policy.is_quiet(self, moment: Moment) -> Bool {
  @quiet is some(hours) and hours.covers(moment)
}

pub spec fn Policy.leaves_answer_time(self, asked: Moment, deadline: Moment) -> Bool {
  opaque
  quiet = @quiet else return deadline == asked + @answer_time
  calendar.counted(asked, deadline, quiet) == @answer_time.micros()
}

// The answer time only counts time that isn't quiet.
pub fn Policy.answer_deadline(self, asked: Moment) -> Moment {
  claim @leaves_answer_time(asked, result)

  quiet = @quiet else return asked + @answer_time
  calendar.count_off(asked, @answer_time, quiet)
}

// A stay that would end while it's quiet ends when the quiet does.
pub fn Policy.end_of_stay(self, start: Moment) -> Moment {
  claim result >= start + @stay and not @is_quiet(result)

  var end = start + @stay
  while @is_quiet(end) { end = calendar.next_hour(end) }
  end
}

fn Policy.is_day_off(self, moment: Moment) -> Bool {
  @days_off is some(days) and days.covers(moment)
}

pub fn Policy.allows_round(self, moment: Moment) -> Bool {
  @quiet is not none and not @is_quiet(moment) and not @is_day_off(moment)
}

// There's a round whenever the quiet ends, except on a day off. It may be at `up_to`, but not
// `after`.
pub fn Policy.first_round(self, after: Moment, up_to: Moment) -> Moment? {
  claim if result is some(round) { after < round <= up_to and @allows_round(round) }

  if @quiet is none { return none }

  var at = calendar.next_hour(after)
  while at <= up_to {
    if @is_quiet(at - 1h) and @allows_round(at) { return at }
    at += 1h
  }

  none
}

// When that much time will have passed, not counting days off.
pub fn Policy.after_working_time(self, start: Moment, length: Duration) -> Moment {
  days_off = @days_off else return start + length
  calendar.count_off(start, length, days_off)
}

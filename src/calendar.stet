// The Polish clock, and the hours and days that the operator sets aside on it. Summer time moves it
// by a whole hour, so its hours begin when UTC's do, and time can be gone through hour by hour.
import time { Date }
import tzdata
import zone

pub const poland: zone.Zone = tzdata.load("Europe/Warsaw") else panic("tzdata has Warsaw")

// The first full hour after that moment.
pub fn next_hour(moment: Moment) -> Moment {
  Moment.from_seconds((moment.seconds().floor_div(3600) + 1) * 3600)
}

// The hours that the clock shows since 1970 began. `to_local` would stand still after the year
// 9999, and a wait that ran past it would never end.
fn clock_hours(moment: Moment) -> Int {
  (moment.seconds() + poland.offset_at(moment).seconds).floor_div(3600)
}

// Days are numbered as by `Date.day_number`.
fn day_of(moment: Moment) -> Int { clock_hours(moment).floor_div(24) }

// The last moment of the same day.
pub fn end_of_day(moment: Moment) -> Moment {
  var midnight = next_hour(moment)
  while day_of(midnight) == day_of(moment) { midnight += 1h }
  midnight - 1us
}

// Whole hours of the clock that a wait doesn't count.
pub trait Pause { covers(self, moment: Moment) -> Bool }

// The microseconds between two moments, outside the pause.
pub spec fn counted<T: Pause>(from: Moment, to: Moment, pause: T) -> Int {
  decreases to.micros() - from.micros()

  if to <= from { return 0 }
  end = min(from + (1h - 1us * from.micros().floor_mod(3_600_000_000)), to)
  counted(end, to, pause) + if pause.covers(from) { 0 } else { end.micros() - from.micros() }
}

// The first moment at which `length` has passed outside the pause.
pub fn count_off<T: Pause>(start: Moment, length: Duration, pause: T) -> Moment {
  claim if length > 0s { counted(start, result, pause) == length.micros() }

  var at = start, left = length
  loop {
    invariant if length > 0s { 0s < left <= length }
    invariant every to: Moment {
      if length > 0s and to >= at {
        counted(start, to, pause) == length.micros() - left.micros() + counted(at, to, pause)
      }
    }

    end = next_hour(at)
    if not pause.covers(at) {
      if left <= end - at { return at + left }
      left -= end - at
    }

    at = end
  }
}

// It's quiet from the first hour until the second, across midnight if need be.
pub type QuietHours { from: time.Hour, until: time.Hour }

pub QuietHours is Shown, FromText {
  misfit = "must be two different hours from 0 to 23, such as 22-7"

  fn text(self) -> Text { "{@from}-{@until}" }

  fn read(text: Str) -> QuietHours? {
    (first, second) = text.cut('-')
    (from, until) = (try read_hour(first), try read_hour(try second))
    if from == until { none } else { some(QuietHours { from, until }) }
  }
}

fn read_hour(digits: Str) -> time.Hour? {
  if digits.size > 2 { none } else { time.Hour.of(try digits.parse_digits(10)) }
}

pub QuietHours is Pause {
  fn covers(self, moment: Moment) -> Bool {
    hour = clock_hours(moment).floor_mod(24)
    if @from < @until { @from <= hour < @until } else { hour >= @from or hour < @until }
  }
}

type Weekday = mon | tue | wed | thu | fri | sat | sun

// Day 0 was a Thursday.
fn weekday_of(day: Int) -> Weekday { Weekday.all[(day + Int(Weekday.thu)).floor_mod(7)] }

// The days when no vans are expected.
pub type DaysOff { weekdays: Set<Weekday>, dates: Set<time.DayNumber> }

pub DaysOff is Shown, FromText {
  misfit = "must be weekdays and dates, such as sun,2027-03-29, and not all seven weekdays"

  fn text(self) -> Text {
    weekdays = @weekdays.map(weekday => "{weekday.name}")
    (weekdays + @dates.map(day => "{Date.from_day_number(day)}")).join(",")
  }

  fn read(text: Str) -> DaysOff? {
    var days = DaysOff { weekdays: Set(), dates: Set() }
    for word in text.split(',') {
      if Weekday.from_name(word) is some(weekday) {
        days.weekdays.add(weekday)
      } else {
        days.dates.add((try Date.parse(word)).day_number())
      }
    }

    if days.weekdays.size == Weekday.all.size { none } else { some(days) }
  }
}

pub DaysOff is Pause {
  fn covers(self, moment: Moment) -> Bool {
    day = day_of(moment)
    @weekdays.has(weekday_of(day)) or (time.DayNumber.of(day) is some(date) and @dates.has(date))
  }
}

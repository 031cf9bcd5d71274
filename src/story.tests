// A short way to tell a depot what happens, and to read what it says.
import json
import time
import ./calendar { DaysOff, QuietHours }
import ./depot { Depot }
import ./events { Event }
import ./ids { LockerId, ParcelId, VanId }
import ./notices { Notice }
import ./policy { Policy }
import ./position { Position }
import ./sizes { SizeClass }

pub const start = Moment.from_seconds(1_799_391_600)  // 2027-01-08 at 8:00 in Poland.

pub type Story { pub depot: Depot, pub now: Moment = start }

pub fn Story.new(setup: [Event]) -> Story { begin(start, Policy {}, setup) }

// Begins at a time that's written as for `utc`.
pub fn Story.at(when: Str, policy: Policy, setup: [Event]) -> Story {
  begin(utc(when), policy, setup)
}

fn begin(now: Moment, policy: Policy, setup: [Event]) -> Story {
  var story = Story { depot: Depot.new(), now }
  story.depot.policy = policy
  story.play(setup)
  story
}

// Locker A has these doors, and van V's courier has just been given door 1 for P1.
pub fn at_the_door(doors: Str = "S") -> Story {
  var day = Story([locker("A", doors), parcel("P1", "A"), departs("V", "A")])
  expect day.tell(arrives("V", "A")) == "door_assigned V P1 A 1"
  day
}

// Reads a time in 2027 as `in_brief` writes it: "11T06:00Z" in January, or "2027-03-28T05:00Z".
pub fn utc(when: Str) -> Moment {
  month = if when.starts_with("2027-") { "" } else { "2027-01-" }
  time.parse(month + when.replace("Z", ":00Z")) else panic("that isn't a time")
}

pub fn quiet(hours: Str) -> QuietHours {
  QuietHours.read(hours) else panic("those aren't quiet hours")
}

// It's quiet from 22:00 to 7:00 in Poland, which in January is from 21:00 to 6:00 UTC.
pub fn nights() -> Policy { Policy { quiet: quiet("22-7") } }

pub fn days_off(days: Str) -> DaysOff { DaysOff.read(days) else panic("those aren't days off") }

// Returns the notices that follow, in brief.
pub fn Story.tell(edit self, event: Event) -> Text {
  @depot.advance(@now)
  @depot.handle(event)
  in_brief(@depot.take_notices())
}

// Tells each of these, and ignores their notices.
pub fn Story.play(edit self, batch: [Event]) {
  for event in batch { _ = @tell(event) }
}

// Brings these small parcels to the depot, and ignores their notices.
pub fn Story.receive(edit self, names: Str, to: Str) {
  @play(names.words().map(name => parcel(name, to)))
}

pub fn Story.wait(edit self, time: Duration) -> Text {
  @now += time
  @depot.advance(@now)
  in_brief(@depot.take_notices())
}

// Returns the notices on the way there, in brief and each after its time.
pub fn Story.wait_until(edit self, when: Str) -> List<Text> {
  @now = utc(when)
  @depot.advance(@now)
  with_times(@depot.take_notices())
}

pub fn with_times(notices: [Notice]) -> List<Text> {
  notices.map(notice => "{shorten("{notice.at}")} {in_brief([notice])}")
}

// Takes these small parcels all the way into a locker, on a van of their own.
pub fn Story.deliver(edit self, names: Str, to: Str) {
  @receive(names, to)
  @play([departs("EARLY", to), arrives("EARLY", to)])
  for name in names.words() { _ = @tell(:deposited(about(name))) }
  _ = @tell(returns("EARLY"))
}

// Gives each notice's type and its values, as in "delayed P1 A van_full; delayed P2 A van_full".
pub fn in_brief(notices: [Notice]) -> Text {
  notices.map(notice => values(json.parse(json.encode(notice.news.value)).root())).join("; ")
}

fn values(node: json.Node) -> Text fails json.Error {
  text = node.json()
  var parts = List<Text>()
  if text.starts_with("[") {
    for item in node.items() { parts.push(values(item)) }
    "[{parts.join(" ")}]"
  } else if text.starts_with("\{") {
    for member in node.entries() { parts.push(values(member.value)) }
    parts.join(" ")
  } else {
    shorten(text.replace("\"", ""))
  }
}

fn shorten(text: Str) -> Text { text.replace("2027-01-", "").replace(":00.000Z", "Z") }

// A kind is S, M or L, and then _ if it's low.
table size_of(letter: u8) -> SizeClass {
  'S'  => :small
  'M'  => :medium
  else => :large
}

// The doors are numbered from 1. Lockers stand along one road, 10 km apart unless `meters` says
// where.
pub fn locker(name: Str, kinds: Str, meters: Int? = none) -> Event {
  north = meters else (Int(name[0] - 'A') * 10_000)
  position = Position { lat: 52.0 + F64(north) / 111_195.0, lon: 21.0 }
  var doors = List<events.NewDoor>()
  for kind in kinds.words() {
    doors.push(events.NewDoor {
      door: doors.size + 1,
      size: size_of(kind[0]),
      height: if kind.ends_with("_") { :low } else { :high },
    })
  }

  :locker_added(events.NewLocker { locker: LockerId(name), position, doors })
}

pub fn parcel(name: Str, to: Str, kind: Str = "S") -> Event {
  :parcel_arrived(events.NewParcel {
    parcel: ParcelId(name),
    locker: LockerId(to),
    size: size_of(kind[0]),
    low_door: kind.ends_with("_"),
  })
}

pub fn asks_low(name: Str) -> Event { :low_door_asked(about(name)) }

pub fn asks_report(of: Str) -> Event { :report_asked(events.AboutLocker { locker: LockerId(of) }) }

pub fn answers(name: Str, offered: Str, accepts: Bool) -> Event {
  :answered(events.Answer { parcel: ParcelId(name), offered: LockerId(offered), accepts })
}

pub fn departs(van: Str, lockers: Str, liters: Int = 1000, minutes: Int = 30) -> Event {
  stops = lockers.words().map(name => events.Stop { locker: LockerId(name), minutes })
  :van_departing(events.Route { van: VanId(van), liters, stops })
}

pub fn returns(van: Str) -> Event { :van_returned(events.AboutVan { van: VanId(van) }) }

pub fn arrives(van: Str, at: Str) -> Event {
  :van_arrived(events.Visit { van: VanId(van), locker: LockerId(at) })
}

pub fn takes_out(van: Str, name: Str) -> Event {
  :taken_out(events.Removal { van: VanId(van), parcel: ParcelId(name) })
}

pub fn about(name: Str) -> events.AboutParcel { events.AboutParcel { parcel: ParcelId(name) } }

pub fn door(of: Str, number: Int) -> events.AboutDoor {
  events.AboutDoor { locker: LockerId(of), door: number }
}

// What the depot, the lockers, the couriers and the recipients tell the planner.
import json { Json }
import ./ids { DoorNumber, LockerId, ParcelId, VanId }
import ./sizes { Height, SizeClass }

pub type Event =
  | locker_added(NewLocker)
  | parcel_arrived(NewParcel)
  | van_departing(Route)
  | van_returned(AboutVan)

pub Event is Json { tag = :member("type") }

pub data NewLocker { locker: LockerId, doors: NewDoors }
pub data NewDoor { door: DoorNumber, size: SizeClass, height: Height }

pub type NewDoors = List<NewDoor>
  where Set.of(it.map(each => each.door)).size == it.size, "can't list a door twice"

pub data NewParcel { parcel: ParcelId, locker: LockerId, size: SizeClass, low_door: Bool = false }

pub data Route { van: VanId, liters: Liters, stops: Stops }
pub data Stop { locker: LockerId, minutes: Minutes }  // The minutes count from the departure.

pub type Stops = List<Stop>
  where Set.of(it.map(stop => stop.locker)).size == it.size, "can't list a locker twice"

pub type Liters = Int where it >= 0

// A forecast goes hour by hour, so it needs some horizon.
pub const horizon_days = 30
pub type Minutes = Int where 0 <= it <= horizon_days * 24 * 60

pub data AboutVan { van: VanId }

// Why an event can't be true of the depot as it stands. A refused event changes nothing.
pub table Refusal | message: Str {
  unknown_locker  | "there's no such locker"
  locker_exists   | "there's already a locker of that name"
  parcel_exists   | "that parcel is already here"
  van_is_out      | "that van hasn't returned from its last trip"
  van_not_out     | "that van isn't on a trip"
}

// Each event is parsed by itself, so the parser's line number would only mislead.
pub fn explain(error: json.Error) -> Text { "{error}".trim_prefix("line 1: ") }

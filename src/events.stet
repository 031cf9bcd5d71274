// What the depot, the lockers, the couriers and the recipients tell the planner.
import json { Json }
import ./ids { DoorNumber, LockerId, ParcelId, VanId }
import ./position { Position }
import ./sizes { Height, SizeClass }

pub type Event =
  | locker_added(NewLocker)
  | parcel_arrived(NewParcel)
  | parcel_recalled(AboutParcel)
  | answered(Answer)
  | van_departing(Route)
  | van_arrived(Visit)
  | deposited(AboutParcel)
  | not_deposited(AboutParcel)
  | taken_out(Removal)
  | van_returned(AboutVan)
  | picked_up(AboutParcel)
  | door_broken(AboutDoor)
  | door_repaired(AboutDoor)
  | report_asked(AboutLocker)
  | time_passed
  | low_door_asked(AboutParcel)

pub Event is Json { tag = :member("type") }

pub data NewLocker { locker: LockerId, position: Position, doors: NewDoors }
pub data NewDoor { door: DoorNumber, size: SizeClass, height: Height }

pub type NewDoors = List<NewDoor>
  where Set.of(it.map(each => each.door)).size == it.size, "can't list a door twice"

pub data NewParcel { parcel: ParcelId, locker: LockerId, size: SizeClass, low_door: Bool = false }
pub data Answer { parcel: ParcelId, offered: LockerId, accepts: Bool }

pub data Route { van: VanId, liters: Liters, stops: Stops }
pub data Stop { locker: LockerId, minutes: Minutes }  // The minutes count from the departure.

pub type Stops = List<Stop>
  where Set.of(it.map(stop => stop.locker)).size == it.size, "can't list a locker twice"

pub type Liters = Int where it >= 0

// A forecast goes hour by hour, so it needs some horizon.
pub const horizon_days = 30
pub type Minutes = Int where 0 <= it <= horizon_days * 24 * 60

pub data Visit { van: VanId, locker: LockerId }
pub data Removal { van: VanId, parcel: ParcelId }
pub data AboutVan { van: VanId }
pub data AboutParcel { parcel: ParcelId }
pub data AboutLocker { locker: LockerId }
pub data AboutDoor { locker: LockerId, door: DoorNumber }

// Why an event can't be true of the depot as it stands. A refused event changes nothing.
pub table Refusal | message: Str {
  unknown_locker  | "there's no such locker"
  locker_exists   | "there's already a locker of that name"
  parcel_exists   | "that parcel is already here"
  van_is_out      | "that van hasn't returned from its last trip"
  van_not_out     | "that van isn't on a trip"
  unknown_parcel  | "there's no such parcel, or it has left"
  unknown_door    | "that locker has no such door"
  not_at_depot    | "that parcel isn't at the depot"
  not_at_door     | "that parcel isn't waiting to be put behind a door"
  not_in_locker   | "that parcel isn't in a locker"
  not_expired     | "that parcel's stay hasn't expired"
  no_open_offer   | "that parcel has no open offer of that locker"
  too_late        | "that parcel is in its locker, or its courier has been given a high door for it"
}

// Each event is parsed by itself, so the parser's line number would only mislead.
pub fn explain(error: json.Error) -> Text { "{error}".trim_prefix("line 1: ") }

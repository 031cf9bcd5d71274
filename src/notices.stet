// What the planner tells the depot, the couriers and the recipients.
import format
import json { Json }
import ./ids { DoorNumber, LockerId, ParcelId, VanId }
import ./sizes { SizeClass }

// Notices are numbered from 1, with no gaps.
pub data Notice { number: Int, at: Moment, news: format.Flat<News> }

pub Notice is Json

pub type News =
  | loading_list(LoadingList)
  | delayed(Delay)
  | offer(Question)
  | offer_closed(ClosedOffer)
  | take_out(AtDoor)
  | door_assigned(AtDoor)
  | door_pending(AtDoor)
  | ready(Ready)
  | expired(AtLocker)
  | report(Report)

pub News is Json { tag = :member("type") }

pub data LoadingList { van: VanId, liters: Int, stops: List<StopList> }
pub data StopList { locker: LockerId, parcels: List<ParcelId> }

pub data Question {
  parcel: ParcelId,
  locker: LockerId,
  reason: Reason,
  offered: LockerId,
  meters: Int,
  deadline: Moment,
}

pub data ClosedOffer { parcel: ParcelId, offered: LockerId, outcome: Outcome }
pub type Outcome = accepted | declined | no_answer | withdrawn

pub data AtDoor { van: VanId, parcel: ParcelId, locker: LockerId, door: DoorNumber }
pub data Ready { parcel: ParcelId, locker: LockerId, door: DoorNumber, until: Moment }
pub data AtLocker { parcel: ParcelId, locker: LockerId }

pub data Report { locker: LockerId, doors: List<DoorCounts>, line: List<ParcelId> }

pub data DoorCounts {
  size: SizeClass,
  free: Int = 0,
  reserved: Int = 0,
  occupied: Int = 0,
  expired: Int = 0,
  broken: Int = 0,
}

pub data Delay { parcel: ParcelId, locker: LockerId, reason: Reason }

pub type Reason =
  | locker_full       // Each door that suits it is taken, or kept for an earlier parcel.
  | doors_broken      // Every door that suits it is broken.
  | no_suitable_door  // The locker has no door that's large enough, or low enough.
  | no_van            // No van has left for its locker for over a day.
  | van_full
  | van_late
  | door_not_emptied  // It's waiting for the courier to take out an expired parcel.
  | not_deposited     // The courier had a door for it, and didn't put it in.
  | brought_back
  | deposit_unconfirmed  // The courier had a door for it, and hasn't said whether it's in.
  | own_door_broken
  | door_not_asked_for  // A door has come free since its courier last asked for one.

pub fn as_lines(notices: [Notice]) -> Text {
  var lines = ""
  for notice in notices { lines.add("{json.encode(notice)}\n") }
  lines
}

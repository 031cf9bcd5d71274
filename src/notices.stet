// What the planner tells the depot, the couriers and the recipients.
import format
import json { Json }
import ./ids { LockerId, ParcelId, VanId }

// Notices are numbered from 1, with no gaps.
pub data Notice { number: Int, at: Moment, news: format.Flat<News> }

pub Notice is Json

pub type News = loading_list(LoadingList) | delayed(Delay)

pub News is Json { tag = :member("type") }

pub data LoadingList { van: VanId, liters: Int, stops: List<StopList> }
pub data StopList { locker: LockerId, parcels: List<ParcelId> }

pub data Delay { parcel: ParcelId, locker: LockerId, reason: Reason }

pub type Reason =
  | locker_full       // Every door that suits it is taken, or kept for a parcel that's ahead of it.
  | doors_broken      // Every door that suits it is broken.
  | no_suitable_door  // The locker has no door that's large enough, or low enough.
  | van_full
  | brought_back

pub fn as_lines(notices: [Notice]) -> Text {
  var lines = ""
  for notice in notices { lines.add("{json.encode(notice)}\n") }
  lines
}

// All that the planner knows, and how each event changes it. It uses no ports: it's given events
// and the time, and gives back notices.
import format
import ./door { Door }
import ./events { Event, Refusal }
import ./ids { LockerId, ParcelId, VanId }
import ./locker { Locker }
import ./notices { News, Notice, Reason }
import ./parcel { Parcel }
import ./room { Room }
import ./sizes { DoorKind, Need }

part loading

pub type Depot {
  lockers: Map<LockerId, Locker> = Map(),
  parcels: Map<ParcelId, Parcel> = Map(),
  // For each locker, the parcels that are yet to be put in it, in the order that they get room.
  lines: Map<LockerId, List<ParcelId>> = Map(),
  // What each van that's out was loaded with.
  trips: Map<VanId, List<ParcelId>> = Map(),
  pub readonly now: Moment = Moment.epoch(),
  parcel_count: Int = 0,
  notice_count: Int = 0,
  new_notices: List<Notice> = [],
}

pub fn Depot.new() -> Depot { Depot {} }

// Moves the clock to the time of the next event.
pub fn Depot.advance(edit self, now: Moment) { @now = now }

pub fn Depot.handle(edit self, event: Event) {
  match event {
    :locker_added(new) => @add_locker(new)
    :parcel_arrived(new) => @add_parcel(new)
    :van_departing(route) => @load(route)
    :van_returned(about) => @unload(about.van)
  }
}

// Returns the notices that have been made since the last call.
pub fn Depot.take_notices(edit self) -> List<Notice> { replace(edit @new_notices, []) }

fn Depot.add_locker(edit self, new: events.NewLocker) {
  if @lockers.has(new.locker) { fail Refusal.locker_exists }

  doors =
    new.doors.map(each => Door.new(each.door, DoorKind { size: each.size, height: each.height }))
  @lockers[new.locker] = Locker.new(doors, @now)
  @lines[new.locker] = []
}

fn Depot.add_parcel(edit self, new: events.NewParcel) {
  if not @lockers.has(new.locker) { fail Refusal.unknown_locker }
  if @parcels.has(new.parcel) { fail Refusal.parcel_exists }

  need = Need { size: new.size, wants_low: new.low_door }
  @parcel_count += 1
  @parcels[new.parcel] = Parcel.new(new.parcel, need, new.locker, @parcel_count)
  @lines[new.locker].push(new.parcel)
}

fn Depot.tell(edit self, take news: News) {
  @notice_count += 1
  @new_notices.push(Notice { number: @notice_count, at: @now, news: format.Flat(news) })
}

fn Depot.delay(edit self, id: ParcelId, reason: Reason) {
  @tell(:delayed(notices.Delay { parcel: id, locker: @parcels[id].destination, reason }))
}

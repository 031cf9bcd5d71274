// Decides which parcels go on a departing van, and takes back those that return on it.
part of depot

// How a locker is expected to stand when a van gets there. The two lists divide the parcels that
// are waiting for it at the depot, and `room` is what's left after them.
data Outlook { room: Room, with_room: List<ParcelId> = [], without_room: List<ParcelId> = [] }

fn Depot.outlook(self, locker: LockerId, arrival: Moment) -> Outlook {
  var outlook = Outlook { room: Room.new(@lockers[locker].forecast(@now, arrival)) }
  for id in @lines[locker] {
    parcel = @parcels[id]
    if parcel.whereabouts is :on_van(_) { _ = outlook.room.admit(parcel.need) }
  }

  for id in @lines[locker] {
    parcel = @parcels[id]
    if parcel.whereabouts is not :at_depot { continue }
    has_room = outlook.room.admit(parcel.need)
    if parcel.destination != locker { continue }  // It has only been offered this locker.
    if has_room { outlook.with_room.push(id) } else { outlook.without_room.push(id) }
  }

  outlook
}

fn Depot.arrival_at(self, stop: events.Stop) -> Moment { @now + 1m * stop.minutes }

fn Depot.load(edit self, route: events.Route) {
  if @trips.has(route.van) { fail Refusal.van_is_out }
  if not route.stops.all(stop => @lockers.has(stop.locker)) { fail Refusal.unknown_locker }

  @withdraw_needless_offers(route.stops)
  outlooks = route.stops.map(stop => @outlook(stop.locker, @arrival_at(stop)))
  cargo = @fill_van(outlooks.flat_map(outlook => outlook.with_room), route.liters)
  var stops = List<notices.StopList>()
  for at, stop in route.stops {
    parcels = outlooks[at].with_room.filter(id => cargo.has(id))
    for id in parcels {
      @parcels[id].whereabouts = :on_van(route.van)
      @expect_progress(id, 1m * stop.minutes + courier_slack, or_report: :van_late)
    }

    stops.push(notices.StopList { locker: stop.locker, parcels })
  }

  @trips[route.van] = cargo
  liters = cargo.keys().sum(id => @parcels[id].need.size.liters)
  @tell(:loading_list(notices.LoadingList { van: route.van, liters, stops }))

  for at, outlook in outlooks {
    for id in outlook.with_room {
      if not cargo.has(id) { @delay(id, :van_full) }
    }

    for id in outlook.without_room { @delay(id, @why_no_room(id)) }
    @offer_nearby(route.stops[at].locker, outlook.without_room)
  }
}

// Takes the oldest parcels first, and passes over any that's too large for the space that's left.
fn Depot.fill_van(self, candidates: [ParcelId], liters: Int) -> Set<ParcelId> {
  var cargo = Set<ParcelId>(), left = liters
  for id in candidates.sorted_by(each => @parcels[each].rank) {
    volume = @parcels[id].need.size.liters
    if volume <= left {
      cargo.add(id)
      left -= volume
    }
  }

  cargo
}

fn Depot.why_no_room(self, id: ParcelId) -> Reason {
  parcel = @parcels[id]
  doors = @lockers[parcel.destination].doors
  if not doors.any(door => door.kind.suits(parcel.need)) { return :no_suitable_door }
  if not doors.any(door => door.kind.suits(parcel.need) and not door.is_broken) {
    return :doors_broken
  }

  :locker_full
}

fn Depot.unload(edit self, van: VanId) {
  cargo = @trips.swap_remove(van) else fail Refusal.van_not_out
  for id in cargo {
    whereabouts = @parcels.get(id)?.whereabouts else continue  // It has been picked up already.
    if whereabouts == :on_van(van) { @bring_back(id) }
    if whereabouts == :at_door(van) { @delay(id, :deposit_unconfirmed) }
  }
}

fn Depot.bring_back(edit self, id: ParcelId) {
  @parcels[id].whereabouts = :at_depot
  @delay(id, :brought_back)
  @offer_if_crowded_out(id)
}

// What it means for the depot's records to agree with each other, and what they say of a parcel.
// These are only for claims.
part of depot

type Lockers = Map<LockerId, Locker>
type Parcels = Map<ParcelId, Parcel>
type Lines = Map<LockerId, List<ParcelId>>
type Trips = Map<VanId, Set<ParcelId>>

spec fn Depot.records_agree(self) -> Bool {
  lines_agree(@parcels, @lines, @lockers)
    and doors_agree(@parcels, @lockers)
    and vans_agree(@parcels, @trips)
}

// Each line has just the parcels that wait for that locker, once each. A van is loaded from the
// lines, so a parcel that fell out of its own would never leave.
spec fn lines_agree(parcels: Parcels, lines: Lines, lockers: Lockers) -> Bool {
  (every id, parcel in parcels { parcel.id == id and has_sound_offer(parcel) })
    and (every locker, line in lines { lockers.has(locker) and line.all_distinct(id => id) })
    and every locker: LockerId {
      every id: ParcelId {
        is_in_line(lines, locker, id) == waits_for(parcels.get(id), locker)
      }
    }
}

spec fn is_in_line(lines: Lines, locker: LockerId, id: ParcelId) -> Bool {
  lines.get(locker) is some(line) and line.has(id)
}

spec fn waits_for(record: Parcel?, locker: LockerId) -> Bool {
  parcel = record else return false
  (parcel.destination == locker and parcel.whereabouts is not :in_locker)
    or (parcel.offer is some(offer) and offer.locker == locker)
}

spec fn has_sound_offer(parcel: Parcel) -> Bool {
  offer = parcel.offer else return true
  parcel.whereabouts is :at_depot and offer.locker != parcel.destination
}

// A parcel that's said to have a door has exactly one, in its own locker, and no other parcel has
// any. The door has the parcel's true needs, so what Door claims of those holds of the parcel.
spec fn doors_agree(parcels: Parcels, lockers: Lockers) -> Bool {
  (every _, locker in lockers { locker.holds_none_twice() }) and every name: LockerId {
    every id: ParcelId {
      lockers.get(name)?.need_of(id) == need_inside(parcels.get(id), name)
    }
  }
}

// The parcel's need, if it's said to have a door in that locker.
spec fn need_inside(record: Parcel?, locker: LockerId) -> Need? {
  parcel = try record
  has_door = parcel.whereabouts is :at_door(_) | :in_locker
  if has_door and parcel.destination == locker { some(parcel.need) } else { none }
}

// A parcel is only on a van that's out and that lists it, so it can't be missed when that returns.
spec fn vans_agree(parcels: Parcels, trips: Trips) -> Bool {
  every id, parcel in parcels {
    if parcel.whereabouts is :on_van(van) { trips.get(van) is some(cargo) and cargo.has(id) }
  }
}

// Whether a parcel has an open offer of a locker where no working door suits it.
spec fn has_unserved_offer(record: Parcel?, lockers: Lockers) -> Bool {
  record is some(parcel)
    and parcel.offer is some(offer)
    and not (lockers.get(offer.locker) is some(locker) and locker.can_serve(parcel.need))
}

// Whether it has an unserved offer of that locker, which a door of the `lost` kind could have
// honored.
spec fn is_unserved_by_loss(
  parcel: Parcel,
  locker: LockerId,
  lost: DoorKind,
  lockers: Lockers,
) -> Bool {
  parcel.offer?.locker == locker and lost.suits(parcel.need) and has_unserved_offer(parcel, lockers)
}

// Any offer that's unserved was unserved already.
spec fn keeps_offers_served(
  before: Parcels,
  lockers_before: Lockers,
  after: Parcels,
  lockers: Lockers,
) -> Bool {
  every id, parcel in after {
    if has_unserved_offer(parcel, lockers) {
      has_unserved_offer(before.get(id), lockers_before) and before.get(id)?.offer == parcel.offer
    }
  }
}

// None of these rooms has space for a need that its locker doesn't serve.
spec fn promise_only_served_needs(rooms: Map<LockerId, Room>, lockers: Lockers) -> Bool {
  every name, room in rooms {
    lockers.get(name) is some(locker)
      and every need: Need { room.is_full_for(need) or locker.can_serve(need) }
  }
}

spec fn is_at(record: Parcel?, whereabouts: Whereabouts, bound_for: LockerId) -> Bool {
  record is some(parcel) and parcel.whereabouts == whereabouts and parcel.destination == bound_for
}

// The parcel's door in that locker, unless it has none or that's broken.
spec fn working_door(lockers: Lockers, locker: LockerId, id: ParcelId) -> Door? {
  door = try lockers.get(locker)?.door_holding(id)
  if door.is_broken { none } else { some(door) }
}

// Whether it has a door kept for it in that locker, from a trip that has ended.
spec fn is_unconfirmed(parcel: Parcel, id: ParcelId, locker: LockerId, trips: Trips) -> Bool {
  parcel.destination == locker
    and parcel.whereabouts is :at_door(van)
    and not (trips.get(van) is some(cargo) and cargo.has(id))
}

// Whether it has been deposited, and its door is broken.
spec fn is_shut_in(parcel: Parcel, id: ParcelId, lockers: Lockers) -> Bool {
  parcel.whereabouts is :in_locker
    and lockers.get(parcel.destination)?.door_holding(id)?.is_broken == true
}

spec fn are_bound_for(parcels: Parcels, ids: [ParcelId], locker: LockerId) -> Bool {
  every id in ids { parcels.get(id)?.destination == locker }
}

// Each parcel is as old as it was, and is due to be reported as delayed at the same time.
spec fn keep_their_times(before: Parcels, after: Parcels) -> Bool {
  every id, parcel in after {
    before.get(id) is some(was) and parcel.rank == was.rank and parcel.overdue == was.overdue
  }
}

// They're the same parcels, and any that has moved was picked by `may_move` and has gone to `to`.
spec fn only_moved(
  before: Parcels,
  after: Parcels,
  to: Whereabouts,
  may_move: fn(ParcelId, Parcel) -> Bool,
) -> Bool {
  (every id, _ in after { before.has(id) }) and every id, was in before {
    after.get(id) is some(parcel)
      and parcel.id == was.id
      and parcel.need == was.need
      and parcel.destination == was.destination
      and parcel.offer == was.offer
      and (parcel.whereabouts == was.whereabouts
        or (parcel.whereabouts == to and may_move(id, was)))
  }
}

spec fn only_boarded(before: Parcels, after: Parcels, van: VanId, cargo: Set<ParcelId>) -> Bool {
  only_moved(
    before,
    after,
    :on_van(van),
    (id, was) => was.whereabouts is :at_depot and was.offer is none and cargo.has(id),
  )
}

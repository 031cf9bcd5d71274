// What it means for the depot's records to agree with each other. These are only for claims.
part of depot

type Lockers = Map<LockerId, Locker>
type Parcels = Map<ParcelId, Parcel>
type Lines = Map<LockerId, List<ParcelId>>

// Each line has just the parcels that wait for that locker, once each. A van is loaded from the
// lines, so a parcel that fell out of its own would never leave.
spec fn lines_agree(parcels: Parcels, lines: Lines, lockers: Lockers) -> Bool {
  (every id, parcel in parcels { parcel.id == id and has_sound_offer(parcel) })
    and (every locker, line in lines { lockers.has(locker) and line.all_distinct(id => id) })
    and every locker: LockerId {
      every id: ParcelId {
        is_in_line(lines, locker, id) == waits_for(parcels.get(id), locker)
      }
    }
}

spec fn is_in_line(lines: Lines, locker: LockerId, id: ParcelId) -> Bool {
  lines.get(locker) is some(line) and line.has(id)
}

spec fn waits_for(record: Parcel?, locker: LockerId) -> Bool {
  parcel = record else return false
  (parcel.destination == locker and parcel.whereabouts is not :in_locker)
    or (parcel.offer is some(offer) and offer.locker == locker)
}

spec fn has_sound_offer(parcel: Parcel) -> Bool {
  offer = parcel.offer else return true
  parcel.whereabouts is :at_depot and offer.locker != parcel.destination
}

spec fn is_at(record: Parcel?, whereabouts: Whereabouts, bound_for: LockerId) -> Bool {
  record is some(parcel) and parcel.whereabouts == whereabouts and parcel.destination == bound_for
}

spec fn are_bound_for(parcels: Parcels, ids: [ParcelId], locker: LockerId) -> Bool {
  every id in ids { parcels.get(id)?.destination == locker }
}

// Whatever has moved is in the cargo, had no open offer, and went from the depot to this van.
spec fn only_boarded(before: Parcels, after: Parcels, van: VanId, cargo: Set<ParcelId>) -> Bool {
  (every id, _ in after { before.has(id) }) and every id, was in before {
    after.get(id) is some(parcel)
      and parcel.id == was.id
      and parcel.need == was.need
      and parcel.destination == was.destination
      and parcel.offer == was.offer
      and (parcel.whereabouts == was.whereabouts
        or (was.whereabouts is :at_depot
          and was.offer is none
          and parcel.whereabouts == :on_van(van)
          and cargo.has(id)))
  }
}

// What each event may do to the depot's records. These are only for claims.
part of depot

spec fn is_as_before(parcel: Parcel, before: Parcel?) -> Bool {
  before is some(was) and parcel.need == was.need and parcel.destination == was.destination
}

spec fn is_as_labeled(parcel: Parcel, id: ParcelId, label: events.NewParcel) -> Bool {
  id == label.parcel
    and parcel.destination == label.locker
    and parcel.need.size == label.size
    and parcel.need.wants_low == label.low_door
}

spec fn is_as_agreed(parcel: Parcel, before: Parcel?, answer: events.Answer, now: Moment) -> Bool {
  before is some(was)
    and was.offer is some(offer)
    and answer.accepts
    and answer.offered == offer.locker
    and now < offer.deadline
    and parcel.destination == offer.locker
    and parcel.need == was.need
}

// It now needs a low door, and has the same size, locker, age, whereabouts and time to be reported.
spec fn is_as_asked(parcel: Parcel, before: Parcel?) -> Bool {
  before is some(was)
    and parcel.need.wants_low
    and parcel.need.size == was.need.size
    and parcel.destination == was.destination
    and parcel.rank == was.rank
    and parcel.whereabouts == was.whereabouts
    and parcel.overdue == was.overdue
}

spec fn are_as_described(doors: [Door], described: [events.NewDoor]) -> Bool {
  doors.size == described.size and every at, door in doors {
    door.number == described[at].door
      and door.kind.size == described[at].size
      and door.kind.height == described[at].height
  }
}

// Whether an event says that this parcel has gone, from a place where it could have.
spec fn Depot.lets_go(self, id: ParcelId, event: Event) -> Bool {
  parcel = @parcels.get(id) else return false
  match event {
    :parcel_recalled(about) => about.parcel == id and parcel.whereabouts is :at_depot
    :picked_up(about) => about.parcel == id and parcel.whereabouts is :at_door(_) | :in_locker
    :taken_out(removal) => removal.parcel == id
      and @lockers.get(parcel.destination) is some(locker)
      and (is_shut_in(parcel, id, @lockers)
        or any door in locker.doors { door.holds(id) and door.stay() is some(:expired) })
    else => false
  }
}

// Whether that parcel is still to be put in its locker, and no high door is kept for it.
spec fn Depot.is_in_time_for_low_door(self, id: ParcelId) -> Bool {
  parcel = @parcels.get(id) else return false
  match parcel.whereabouts {
    :at_depot | :on_van(_) => true
    :at_door(_) => @lockers.get(parcel.destination)?.door_holding(id)?.kind.height == :low
    :in_locker => false
  }
}

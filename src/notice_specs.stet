// What it means for the notices that people act on to agree with the depot's records. These are
// only for claims. Each is about the notices after the first `skipped`, which are of earlier
// events.
part of depot

spec fn has_no_list(told: [Notice], skipped: Int) -> Bool {
  every at, notice in told { at < skipped or notice.news.value is not :loading_list(_) }
}

// Each loading list has just the parcels that are on its van, each under its own locker.
spec fn Depot.lists_true_stops(self, skipped: Int) -> Bool {
  every at, notice in @new_notices {
    if at >= skipped and notice.news.value is :loading_list(list) {
      lists_the_cargo(list.stops, list.van, @parcels)
    }
  }
}

spec fn lists_the_cargo(stops: [notices.StopList], van: VanId, parcels: Parcels) -> Bool {
  are_aboard(stops, van, parcels) and every id, parcel in parcels {
    if parcel.whereabouts == :on_van(van) { is_listed(stops, id) }
  }
}

spec fn are_aboard(stops: [notices.StopList], van: VanId, parcels: Parcels) -> Bool {
  every stop in stops {
    every id in stop.parcels { is_at(parcels.get(id), :on_van(van), stop.locker) }
  }
}

spec fn is_listed(stops: [notices.StopList], id: ParcelId) -> Bool {
  any stop in stops { stop.parcels.has(id) }
}

// Whether it sends a courier or a recipient to open a door.
spec fn opens_a_door(news: News) -> Bool { news is :door_assigned(_) | :take_out(_) | :ready(_) }

spec fn Depot.names_true_doors(self, skipped: Int) -> Bool {
  every at, notice in @new_notices {
    at < skipped or names_true_door(notice.news.value, @parcels, @lockers)
  }
}

// Whatever anyone could truly have been told of a door before is still true.
spec fn Depot.keeps_doors_true(self, before: Depot) -> Bool {
  every news: News {
    if names_true_door(news, before.parcels, before.lockers) {
      names_true_door(news, @parcels, @lockers)
    }
  }
}

spec fn names_true_door(news: News, parcels: Parcels, lockers: Lockers) -> Bool {
  opaque
  match news {
    :door_assigned(given) => parcels.get(given.parcel) is some(parcel)
      and is_at(parcel, :at_door(given.van), given.locker)
      and working_door(lockers, given.locker, given.parcel) is some(door)
      and door.number == given.door
      and door.kind.suits(parcel.need)
    :take_out(order) => working_door(lockers, order.locker, order.parcel) is some(door)
      and door.number == order.door
      and door.stay() is some(:expired)
    :ready(ready) => working_door(lockers, ready.locker, ready.parcel) is some(door)
      and door.number == ready.door
      and door.stay() == :until(ready.until)
    else => true
  }
}

// Whether both kinds of reminder have been made for that locker.
spec fn Depot.has_reminded(self, skipped: Int, locker: LockerId) -> Bool {
  opaque
  reminds_of_unconfirmed(@new_notices, skipped, locker, @parcels, @trips)
    and reminds_of_shut_in(@new_notices, skipped, locker, @parcels, @lockers)
}

// No reminder has been lost since then, and no other has come to be owed.
spec fn Depot.keeps_reminders(self, before: Depot) -> Bool {
  every skipped: Int {
    every locker: LockerId {
      if before.has_reminded(skipped, locker) { @has_reminded(skipped, locker) }
    }
  }
}

// Each parcel that has a door kept for it in that locker, from a trip that has ended, is reported.
spec fn reminds_of_unconfirmed(
  told: [Notice],
  skipped: Int,
  locker: LockerId,
  parcels: Parcels,
  trips: Trips,
) -> Bool {
  every id, parcel in parcels {
    if is_unconfirmed(parcel, id, locker, trips) {
      reminds_of(told, skipped, id, locker, :deposit_unconfirmed)
    }
  }
}

// Each parcel that has been deposited in that locker, behind a door that's broken, is reported.
spec fn reminds_of_shut_in(
  told: [Notice],
  skipped: Int,
  locker: LockerId,
  parcels: Parcels,
  lockers: Lockers,
) -> Bool {
  every id, parcel in parcels {
    if parcel.destination == locker and is_shut_in(parcel, id, lockers) {
      reminds_of(told, skipped, id, locker, :own_door_broken)
    }
  }
}

spec fn reminds_of(
  told: [Notice],
  skipped: Int,
  id: ParcelId,
  locker: LockerId,
  reason: Reason,
) -> Bool {
  any at, notice in told {
    at >= skipped and notice.news.value == :delayed(notices.Delay { parcel: id, locker, reason })
  }
}

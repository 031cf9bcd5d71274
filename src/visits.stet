// A courier's visit: where their van last arrived, and which expired parcels they were told to take
// out there. A visit lasts until the van's next arrival or its return.
//
// It's saved in two maps, `last_stops` and `take_outs`, which only this file uses. The parcels go
// by rank, since an id can be used again while the visit lasts.
part of depot

// Tells the courier to take out each expired parcel that they can get at, and returns those.
fn Depot.begin_visit(edit self, van: VanId, locker: LockerId) -> Set<ParcelId> {
  claim if doors_agree(@parcels, @lockers) { @names_true_doors(old @new_notices.size) }

  var ordered_out = Set<ParcelId>()
  for door in @lockers[locker].doors.filter(each => each.awaits_take_out()) {
    inside = door.occupant else panic("a door that awaits a take-out has a parcel")

    // No other door has this parcel, so the notice names the right one.
    prove if doors_agree(@parcels, @lockers) {
      @lockers[locker].door_holding(inside.parcel) == door
    }

    @tell(:take_out(AtDoor { van, parcel: inside.parcel, locker, door: door.number }))
    ordered_out.add(inside.parcel)
  }

  @record_visit(van, locker, ordered_out)
  ordered_out
}

fn Depot.record_visit(edit self, van: VanId, locker: LockerId, ordered_out: Set<ParcelId>) {
  @last_stops[van] = locker
  @take_outs[van] = Set.of(ordered_out.map(id => @parcels[id].rank))
}

fn Depot.end_visit(edit self, van: VanId) {
  @last_stops.swap_remove(van)
  @take_outs.swap_remove(van)
}

fn Depot.is_visiting(self, van: VanId, locker: LockerId) -> Bool { @last_stops.get(van) == locker }

// The parcels that the courier was told to take out on this visit, and still can.
fn Depot.still_ordered_out(self, van: VanId) -> Set<ParcelId> {
  expired = @lockers[@last_stops[van]].to_take_out()
  Set.of(expired.filter(id => @take_outs[van].has(@parcels[id].rank)))
}

// An older build saved where a van was, but not what its courier was told. They count as told of
// all that had expired when it stopped, so this has to come before the clock moves.
fn Depot.upgrade_visits(edit self) {
  for van, locker in copy @last_stops {
    if not @take_outs.has(van) {
      @record_visit(van, locker, Set.of(@lockers[locker].to_take_out()))
    }
  }
}

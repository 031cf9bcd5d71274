// What happens at a locker: couriers fill and clear its doors, and recipients empty them.
part of depot

// A courier may say this again at any time, to see their doors again or to try for more.
fn Depot.arrive(edit self, van: VanId, locker: LockerId) {
  claim if (old self).records_agree() { @names_true_doors(old @new_notices.size) }

  if not @trips.has(van) { fail Refusal.van_not_out }
  if not @lockers.has(locker) { fail Refusal.unknown_locker }

  ordered_out = @begin_visit(van, locker)
  @repeat_doors(van, locker)
  outcomes = @give_doors(van, locker, ordered_out)
  @explain_unplaced(van, locker, outcomes)
}

// Tells the courier again of the doors that they already have.
fn Depot.repeat_doors(edit self, van: VanId, locker: LockerId) {
  claim if (old self).records_agree() { @names_true_doors(old @new_notices.size) }
  claim @keeps_doors_true(old self)

  for parcel in @cargo_for(van, locker, :at_door(van)) {
    invariant has_no_list(@new_notices, old @new_notices.size)
    invariant if (old self).records_agree() { @names_true_doors(old @new_notices.size) }
    invariant @keeps_doors_true(old self)

    door = @lockers[locker].door_of(parcel.id)
    if door.is_broken {
      @delay(parcel.id, :own_door_broken)
    } else {
      // The door was given for this parcel's present need, so the notice names one that suits it.
      prove if (old self).records_agree() { @lockers[locker].need_of(parcel.id) == parcel.need }
      prove if (old self).records_agree() { door.kind.suits(parcel.need) }
      @tell(:door_assigned(AtDoor { van, parcel: parcel.id, locker, door: door.number }))
    }
  }
}

// This trip's parcels that are bound for a locker and have got so far, in the order of its line.
fn Depot.cargo_for(self, van: VanId, locker: LockerId, whereabouts: Whereabouts) -> List<Parcel> {
  claim if lines_agree(@parcels, @lines, @lockers) and whereabouts is not :at_depot {
    result.all_distinct(parcel => parcel.id) and every parcel in result {
      @parcels.get(parcel.id) == parcel and is_at(parcel, whereabouts, locker)
    }
  }

  @lines[locker]
    .filter(id => @parcels[id].whereabouts == whereabouts and @trips[van].has(id))
    .map(id => copy @parcels[id])
}

// Tells the courier each door that it gives, and returns how every parcel fared. A parcel may be
// left waiting for the door of one that's `ordered_out`.
fn Depot.give_doors(
  edit self,
  van: VanId,
  locker: LockerId,
  ordered_out: Set<ParcelId>,
) -> List<(ParcelId, Placement)> {
  claim if (old self).records_agree() { @names_true_doors(old @new_notices.size) }
  claim if (old self).records_agree() { @keeps_doors_true(old self) }

  aboard = @cargo_for(van, locker, :on_van(van))

  // None of them has a door yet, which `assign` relies on to give none a second.
  prove if (old self).records_agree() {
    every parcel in aboard { @lockers.get(locker)?.need_of(parcel.id) is none }
  }

  placements = @lockers[locker].assign(aboard, @needs_after(van, locker), ordered_out)

  // Each door that was given is now in the records, so the notices below will be true.
  prove if (old self).records_agree() {
    every at, parcel in aboard {
      if placements[at] is :door(number) {
        working_door(@lockers, locker, parcel.id) is some(door)
          and door.number == number
          and door.kind.suits(parcel.need)
      }
    }
  }

  var outcomes = List<(ParcelId, Placement)>()
  for at, parcel in aboard {
    // Just the parcels that were given doors move to them, so the records agree again at the end.
    invariant if lines_agree(old @parcels, old @lines, old @lockers) {
      only_moved(
        old @parcels,
        @parcels,
        :at_door(van),
        (id, was) => is_at(was, :on_van(van), locker)
          and any index, each in aboard { each.id == id and placements[index] is :door(_) },
      )
    }

    invariant every done in 0..at {
      if placements[done] is :door(_) {
        @parcels.get(aboard[done].id)?.whereabouts == :at_door(van)
      }
    }

    invariant if (old self).records_agree() { @names_true_doors(old @new_notices.size) }

    if placements[at] is :door(door) {
      @send_to_door(AtDoor { van, parcel: parcel.id, locker, door })
    }

    outcomes.push((parcel.id, placements[at]))
  }

  outcomes
}

fn Depot.send_to_door(edit self, given: AtDoor) {
  claim only_moved(old @parcels, @parcels, :at_door(given.van), (id, _) => id == given.parcel)
  claim @parcels.get(given.parcel)?.whereabouts == :at_door(given.van)
  claim every at, notice in @new_notices {
    at < old @new_notices.size or notice.news.value == :door_assigned(given)
  }

  @parcels[given.parcel].whereabouts = :at_door(given.van)
  @expect_progress(given.parcel, courier_slack, or_report: :deposit_unconfirmed)
  @tell(:door_assigned(given))
}

// What a locker will be asked for after this van: by parcels on other vans, and then by the rest.
fn Depot.needs_after(self, van: VanId, locker: LockerId) -> List<Need> {
  var on_the_way = List<Need>(), at_depot = List<Need>()
  for id in @lines[locker] {
    parcel = @parcels[id]
    if parcel.whereabouts is :on_van(other) and other != van { on_the_way.push(parcel.need) }
    if parcel.whereabouts is :at_depot { at_depot.push(parcel.need) }
  }

  on_the_way + at_depot
}

fn Depot.deposit(edit self, id: ParcelId) {
  if @find(id).whereabouts is not :at_door(_) { fail Refusal.not_at_door }

  @parcels[id].whereabouts = :in_locker
  @parcels[id].overdue = none
  @leave_line(id, @parcels[id].destination)
  @start_stay(id)
}

fn Depot.start_stay(edit self, id: ParcelId) {
  claim @names_true_doors(old @new_notices.size)

  locker = @parcels[id].destination
  until = @policy.end_of_stay(@now)
  @set_alarm(id, until)
  @lockers[locker].set_stay(id, :until(until), @now)
  door = @lockers[locker].door_of(id)
  if door.is_broken {
    @delay(id, :own_door_broken)
  } else {
    @tell(:ready(notices.Ready { parcel: id, locker, door: door.number, until }))
  }
}

// Only the courier knows that a reserved door is still empty, so no timeout releases one.
fn Depot.release_door(edit self, id: ParcelId) {
  :at_door(van) = copy @find(id).whereabouts else fail Refusal.not_at_door

  @lockers[@parcels[id].destination].vacate(id, @now)
  if @is_on_trip(id, van) {
    @parcels[id].whereabouts = :on_van(van)
    @delay(id, :not_deposited)
  } else {
    @bring_back(id)
  }
}

// A locker's word is taken even if the stay has expired, or the deposit was never confirmed.
fn Depot.pick_up(edit self, id: ParcelId) {
  if @find(id).whereabouts is not :at_door(_) | :in_locker { fail Refusal.not_in_locker }

  @lockers[@parcels[id].destination].pick_up(id, @now)
  @forget(id)
}

fn Depot.take_out(edit self, van: VanId, id: ParcelId) {
  claim if (old self).records_agree() { @names_true_doors(old @new_notices.size) }

  if @find(id).whereabouts is not :in_locker { fail Refusal.not_in_locker }
  locker = @parcels[id].destination
  door = @lockers[locker].door_of(id)
  if door.stay() is not some(:expired) and not door.is_broken { fail Refusal.not_expired }

  @lockers[locker].vacate(id, @now)
  @forget(id)

  // The parcel has left both its door and the records, so they agree again, as `give_doors` needs.
  prove if (old self).records_agree() { @records_agree() }

  // The report may come late, and a door that's given to a van that has left would stay taken.
  if @is_visiting(van, locker) { _ = @give_doors(van, locker, @still_ordered_out(van)) }
}

// A locker may report the same state many times, and only a change counts.
fn Depot.set_broken(edit self, about: events.AboutDoor, is_broken: Bool) {
  claim if lines_agree(old @parcels, old @lines, old @lockers) {
    keeps_offers_served(old @parcels, old @lockers, @parcels, @lockers)
  }

  edit locker = @lockers.get(about.locker) else fail Refusal.unknown_locker
  index = locker.doors.find_where(door => door.number == about.door) else fail Refusal.unknown_door
  if locker.doors[index].is_broken == is_broken { return }

  locker.set_broken(index, is_broken, @now)
  door = copy locker.doors[index]
  if door.occupant is some(inside) {
    if is_broken {
      @delay(inside.parcel, :own_door_broken)
    } else if inside.stay is :until(_) {
      @start_stay(inside.parcel)
    } else if inside.stay is :reserved {
      @expect_progress(inside.parcel, courier_slack, or_report: :deposit_unconfirmed)
    }
  }

  if is_broken { @offer_to_unserved(about.locker, lost: door.kind) }
}

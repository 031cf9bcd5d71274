// Why a parcel is reported as delayed. Every report goes through `delay`, and comes about because:
// - a van leaves without the parcel, or for the locker where it's stuck (`explain_hold_ups`)
// - its courier can't be given a door for it (`explain_unplaced`)
// - something doesn't happen in time (`expect_progress`)
// - an event is itself the reason, as when its door breaks, its courier gives that door up, or its
//   van returns. Those call `delay` directly, and have nothing to work out.
part of depot

// How long a parcel may wait with no van leaving for its locker, before that counts as a delay.
// It's over a day, since a daily van doesn't always leave at the same time. Days off don't count.
const van_interval = 30h

// How long a van may be past its time, or a courier take over a deposit, before that counts too.
const courier_slack = 1h

fn Depot.delay(edit self, id: ParcelId, reason: Reason) {
  claim @keeps_doors_true(old self)

  // The reason stands until the parcel moves, except that at the depot the vans may stop coming.
  @parcels[id].overdue = none
  if @parcels[id].whereabouts is :at_depot and reason is not :no_van {
    @expect_progress(id, van_interval, or_report: :no_van)
  }

  @tell(:delayed(notices.Delay { parcel: id, locker: @parcels[id].destination, reason }))
}

fn Depot.why_no_room(self, id: ParcelId) -> Reason {
  parcel = @parcels[id]
  locker = @lockers[parcel.destination]
  if not locker.doors.any(door => door.kind.suits(parcel.need)) { return :no_suitable_door }
  if locker.serves(parcel.need) { :locker_full } else { :doors_broken }
}

// Tells the depot of each parcel that's held up, for one stop of a van that's leaving.
fn Depot.explain_hold_ups(edit self, locker: LockerId, outlook: Outlook, cargo: Set<ParcelId>) {
  proved require are_bound_for(@parcels, outlook.without_room, locker)
  claim @keeps_reminders(old self)
  claim if lines_agree(old @parcels, old @lines, old @lockers) {
    every skipped in 0..=old @new_notices.size { @has_reminded(skipped, locker) }
  }

  @remind(locker)
  @leave_behind(locker, outlook, cargo)
}

// Reports the parcels that are stuck at that locker.
fn Depot.remind(edit self, locker: LockerId) {
  claim @keeps_reminders(old self)
  claim if lines_agree(old @parcels, old @lines, old @lockers) {
    every skipped in 0..=old @new_notices.size { @has_reminded(skipped, locker) }
  }

  @remind_of_unconfirmed(locker)
  @remind_of_shut_in(locker)
}

// Reports each parcel that still has a door kept for it there, from a trip that has ended.
fn Depot.remind_of_unconfirmed(edit self, locker: LockerId) {
  claim if lines_agree(old @parcels, old @lines, old @lockers) {
    reminds_of_unconfirmed(@new_notices, old @new_notices.size, locker, @parcels, @trips)
  }

  line = copy @lines[locker]
  for at, id in line {
    invariant every done in line[..at] {
      if @parcels.get(done) is some(parcel) and is_unconfirmed(parcel, done, locker, @trips) {
        reminds_of(@new_notices, old @new_notices.size, done, locker, :deposit_unconfirmed)
      }
    }

    if @parcels[id].whereabouts is :at_door(van) and not @is_on_trip(id, van) {
      @delay(id, :deposit_unconfirmed)
    }
  }
}

// Reports each parcel that has been deposited there, and whose door is broken.
fn Depot.remind_of_shut_in(edit self, locker: LockerId) {
  claim reminds_of_shut_in(@new_notices, old @new_notices.size, locker, @parcels, @lockers)

  broken = @lockers[locker].doors.filter(door => door.is_broken)

  // The loop goes by doors and the claim by parcels, so show that it misses none of them.
  prove every id, parcel in @parcels {
    if parcel.destination == locker and is_shut_in(parcel, id, @lockers) {
      any door in broken { door.holds(id) }
    }
  }

  for at, door in broken {
    invariant every done in broken[..at] {
      if done.occupant is some(inside) and is_at(@parcels.get(inside.parcel), :in_locker, locker) {
        reminds_of(@new_notices, old @new_notices.size, inside.parcel, locker, :own_door_broken)
      }
    }

    if door.occupant is some(inside) and @parcels[inside.parcel].whereabouts is :in_locker {
      @delay(inside.parcel, :own_door_broken)
    }
  }
}

fn Depot.leave_behind(edit self, locker: LockerId, outlook: Outlook, cargo: Set<ParcelId>) {
  proved require are_bound_for(@parcels, outlook.without_room, locker)
  claim @keeps_reminders(old self)

  for id in outlook.with_room {
    if not cargo.has(id) { @delay(id, :van_full) }
  }

  for id in outlook.without_room { @delay(id, @why_no_room(id)) }
  @offer_nearby(locker, outlook.without_room)
}

fn Depot.explain_unplaced(
  edit self,
  van: VanId,
  locker: LockerId,
  outcomes: [(ParcelId, Placement)],
) {
  claim @keeps_doors_true(old self)

  for (id, placement) in outcomes {
    match placement {
      :door(_) => {}
      :after_take_out(door) => {
        @expect_progress(id, courier_slack, or_report: :door_not_emptied)
        @tell(:door_pending(AtDoor { van, parcel: id, locker, door }))
      }
      :no_room => @delay(id, @why_no_room(id))
    }
  }
}

// This explains the delays that no event reveals, because they come of something not happening.
fn Depot.expect_progress(edit self, id: ParcelId, wait: Duration, or_report: Reason) {
  claim @keeps_doors_true(old self)

  at = if or_report is :no_van { @policy.after_working_time(@now, wait) } else { @now + wait }
  @set_alarm(id, at)
  @parcels[id].overdue = Overdue { at, reason: or_report }
}

fn Depot.check_progress(edit self, id: ParcelId) {
  overdue = @parcels[id].overdue else return
  if overdue.at > @now { return }

  reason = if overdue.reason is :door_not_emptied { @why_still_pending(id) } else { overdue.reason }
  @delay(id, reason)
}

// The expired parcel that it was waiting for may have gone some other way than by its courier.
fn Depot.why_still_pending(self, id: ParcelId) -> Reason {
  parcel = @parcels[id]
  suitable = @lockers[parcel.destination].doors.filter(door => door.kind.suits(parcel.need))
  if suitable.any(door => door.awaits_take_out()) { return :door_not_emptied }
  if suitable.any(door => door.is_free()) { :door_not_asked_for } else { @why_no_room(id) }
}

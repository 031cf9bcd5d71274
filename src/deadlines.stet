// What happens because time has passed.
part of depot

// How long a parcel may wait with no van leaving for its locker, before that counts as a delay.
// It's over a day, since a daily van doesn't always leave at the same time. Days off don't count.
const van_interval = 30h

// How long a van may be past its time, or a courier take over a deposit, before that counts too.
const courier_slack = 1h

// Moves the clock. Whatever fell due on the way happens at its own time, so the outcome doesn't
// depend on how often this is called.
pub fn Depot.advance(edit self, now: Moment) {
  claim @now == now  // An answer's deadline is held against this.

  while @round_due_by(now) is some(round) {
    @pass_deadlines(round)
    @hold_round()
  }

  @pass_deadlines(now)
}

// Moves the clock over a time when the worker was stopped, and takes on its new options. The rounds
// that it missed aren't backdated, since their offers would lapse unseen.
pub fn Depot.resume(edit self, take policy: Policy, now: Moment) {
  @upgrade_visits()

  has_missed = @has_missed_round(policy, now)
  @pass_deadlines(now)
  @policy = policy
  if has_missed and @policy.allows_round(now) { @hold_round() }
}

pub fn Depot.has_work_by(self, now: Moment) -> Bool {
  @has_alarm_by(now) or @round_due_by(now) is not none
}

fn Depot.pass_deadlines(edit self, now: Moment) {
  claim @now == now

  while @has_alarm_by(now) {
    (moment, id) = @alarms.pop_first() else panic("there's an alarm")
    @now = moment
    if not @parcels.has(id) { continue }
    @check_offer(id)
    @check_stay(id)
    @check_progress(id)
  }

  @now = now
}

fn Depot.has_alarm_by(self, now: Moment) -> Bool {
  @alarms.first() is some(alarm) and alarm.0 <= now
}

fn Depot.set_alarm(edit self, id: ParcelId, at: Moment) { _ = @alarms.add((at, id)) }

fn Depot.check_offer(edit self, id: ParcelId) {
  if @parcels[id].offer is some(offer) and offer.deadline <= @now { @drop_offer(id, :no_answer) }
}

fn Depot.check_stay(edit self, id: ParcelId) {
  if @parcels[id].whereabouts is not :in_locker { return }
  locker = @parcels[id].destination
  if not @lockers[locker].door_of(id).runs_out_by(@now) { return }

  @lockers[locker].set_stay(id, :expired, @now)
  @tell(:expired(notices.AtLocker { parcel: id, locker }))
}

// This explains the delays that no event reveals, because they come of something not happening.
fn Depot.expect_progress(edit self, id: ParcelId, wait: Duration, or_report: Reason) {
  claim @keeps_doors_true(old self)

  at = if or_report is :no_van { @policy.after_working_time(@now, wait) } else { @now + wait }
  @set_alarm(id, at)
  @parcels[id].overdue = Overdue { at, reason: or_report }
}

fn Depot.check_progress(edit self, id: ParcelId) {
  overdue = @parcels[id].overdue else return
  if overdue.at > @now { return }

  reason = if overdue.reason is :door_not_emptied { @why_still_pending(id) } else { overdue.reason }
  @delay(id, reason)
}

// The expired parcel that it was waiting for may have gone some other way than by its courier.
fn Depot.why_still_pending(self, id: ParcelId) -> Reason {
  parcel = @parcels[id]
  suitable = @lockers[parcel.destination].doors.filter(door => door.kind.suits(parcel.need))
  if suitable.any(door => door.awaits_take_out()) { return :door_not_emptied }
  if suitable.any(door => door.is_free()) { :door_not_asked_for } else { @why_no_room(id) }
}

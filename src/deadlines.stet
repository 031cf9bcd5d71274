// What happens because time has passed.
part of depot

// Moves the clock. Whatever fell due on the way happens at its own time, so the outcome doesn't
// depend on how often this is called.
pub fn Depot.advance(edit self, now: Moment) {
  claim @now == now  // An answer's deadline is held against this.

  while @round_due_by(now) is some(round) {
    @pass_deadlines(round)
    @hold_round()
  }

  @pass_deadlines(now)
}

// Moves the clock over a time when the worker was stopped, and takes on its new options. The rounds
// that it missed aren't backdated, since their offers would lapse unseen.
pub fn Depot.resume(edit self, take policy: Policy, now: Moment) {
  @upgrade_visits()

  has_missed = @has_missed_round(policy, now)
  @pass_deadlines(now)
  @policy = policy
  if has_missed and @policy.allows_round(now) { @hold_round() }
}

pub fn Depot.has_work_by(self, now: Moment) -> Bool {
  @has_alarm_by(now) or @round_due_by(now) is not none
}

fn Depot.pass_deadlines(edit self, now: Moment) {
  claim @now == now

  while @has_alarm_by(now) {
    (moment, id) = @alarms.pop_first() else panic("there's an alarm")
    @now = moment
    if not @parcels.has(id) { continue }
    @check_offer(id)
    @check_stay(id)
    @check_progress(id)
  }

  @now = now
}

fn Depot.has_alarm_by(self, now: Moment) -> Bool {
  @alarms.first() is some(alarm) and alarm.0 <= now
}

fn Depot.set_alarm(edit self, id: ParcelId, at: Moment) { _ = @alarms.add((at, id)) }

fn Depot.check_offer(edit self, id: ParcelId) {
  if @parcels[id].offer is some(offer) and offer.deadline <= @now { @drop_offer(id, :no_answer) }
}

fn Depot.check_stay(edit self, id: ParcelId) {
  if @parcels[id].whereabouts is not :in_locker { return }
  locker = @parcels[id].destination
  if not @lockers[locker].door_of(id).runs_out_by(@now) { return }

  @lockers[locker].set_stay(id, :expired, @now)
  @tell(:expired(notices.AtLocker { parcel: id, locker }))
}

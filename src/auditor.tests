// Follows the events and the notices from outside, as an inspector would, and checks the rules in
// NOTES.md. It calls none of the planner's code.
import tzdata
import zone
import ./events { Event, NewDoor, NewParcel }
import ./ids { LockerId, ParcelId, VanId }
import ./notices { Notice }
import ./policy { Policy }

const warsaw: zone.Zone = tzdata.load("Europe/Warsaw") else panic("tzdata has Warsaw")

// Every time in an audit is a multiple of this, so the auditor can simply count them.
pub const tick = 10m

// The hours of the clock that are quiet, and the weekdays and dates that are off.
pub data TimeOff { hours: List<Int> = [], days: List<Text> = [] }

fn TimeOff.is_quiet(self, at: Moment) -> Bool { @hours.has(warsaw.to_local(at).time.hour) }

fn TimeOff.is_day_off(self, at: Moment) -> Bool {
  if @days.is_empty() { return false }
  date = warsaw.to_local(at).date
  @days.has(weekdays[date.weekday() - 1]) or @days.has("{date}")
}

const weekdays: List<Text> = ["mon", "tue", "wed", "thu", "fri", "sat", "sun"]

fn count_ticks(start: Moment, length: Duration, counts: fn(Moment) -> Bool) -> Moment {
  var at = start, counted = 0s
  while counted < length {
    if counts(at) { counted += tick }
    at += tick
  }

  at
}

type Place = depot | van(VanId) | door(VanId, Int)
data SeenDoor { built: NewDoor, is_broken: Bool = false, parcel: ParcelId? = none }

// `joined` says when it joined the line of the locker that it's for.
data SeenOffer { locker: LockerId, deadline: Moment, joined: Int }

data SeenParcel {
  label: NewParcel,
  arrived: Int,
  joined: Int,
  place: Place = :depot,
  offer: SeenOffer? = none,
  has_declined: Bool = false,
  is_deposited: Bool = false,
  trip_has_ended: Bool = false,  // The van that last took it has returned since.
  stay_ends: Moment? = none,
  is_expired: Bool = false,
  news_due: Moment? = none,  // By then it has to have moved on, or been reported as delayed.
}

pub type Auditor {
  policy: Policy,
  time_off: TimeOff,
  now: Moment = Moment.epoch(),
  last_round: Moment = Moment.epoch(),
  doors: Map<(LockerId, Int), SeenDoor> = Map(),
  parcels: Map<ParcelId, SeenParcel> = Map(),
  last_stops: Map<VanId, LockerId> = Map(),  // Where each van last arrived on its present trip.
  just_placed: List<SeenParcel> = [],        // The parcels that the latest event gave a door.
  steps: Int = 0,
  last_number: Int = 0,
  pub readonly doors_given: Int = 0,
  pub readonly redirected: Int = 0,
  pub readonly asked_in_rounds: Int = 0,
  // Parcels whose recipients asked for a low door after they arrived.
  pub readonly lowered: Int = 0,
}

pub fn Auditor.new(policy: Policy, time_off: TimeOff) -> Auditor { Auditor { policy, time_off } }

// The round that has to be held on the way to that time, if any.
pub fn Auditor.round_by(self, now: Moment) -> Moment? {
  if @parcels.is_empty() { return none }
  var at = max(@now, @last_round) + tick
  while at <= now {
    has_ended = @time_off.is_quiet(at - tick) and not @time_off.is_quiet(at)
    if has_ended and not @time_off.is_day_off(at) { return at }
    at += tick
  }

  none
}

// Takes the notices up to a round's moment, which have to end with its offers, oldest parcel first.
pub fn Auditor.follow_round(edit self, now: Moment, told: [Notice]) {
  first = told.find_where(notice => notice.news.value is :offer(_)) else told.size
  @follow(:time_passed, now, told[..first])

  var arrivals = List<Int>()
  for notice in told[first..] {
    :offer(asked) = notice.news.value else panic("a round only makes offers")
    expect notice.at == now
    arrivals.push(@parcels[asked.parcel].arrived)
    @note_notice(notice)
  }

  expect arrivals.is_sorted()
  @check_unserved(@parcels.keys())
  @last_round = now
  @asked_in_rounds += arrivals.size
}

fn Auditor.van_due(self, since: Moment) -> Moment {
  count_ticks(since, 30h, at => not @time_off.is_day_off(at))
}

// Takes an event that was accepted, and the notices that it led to.
pub fn Auditor.follow(edit self, event: Event, now: Moment, told: [Notice]) {
  @now = now
  @just_placed.clear()
  served_before = @parcels.filter_map((id, parcel) => {
    if @can_serve(parcel.label.locker, parcel.label) { some(id) } else { none }
  })

  is_new_request = event is :low_door_asked(about) and not @parcels[about.parcel].label.low_door

  @note_event(event, now, told)
  for notice in told { @note_notice(notice) }
  if event is :van_departing(route) {
    @note_due_times(route, now)
    @check_left_behind(route, told)
    @check_reminders(route, told)
  }

  if event is :van_arrived(visit) { @check_visit(visit, told) }
  if event is :door_broken(_) and not @time_off.is_quiet(now) { @check_unserved(served_before) }
  if event is :low_door_asked(about) and is_new_request and not @time_off.is_quiet(now) {
    @check_unserved([about.parcel])
  }

  if event is :time_passed {
    expect not told.any(notice => notice.news.value is :offer(_))
  }

  @check_deadlines(now)
  @check_open_offers()
}

fn Auditor.note_event(edit self, event: Event, now: Moment, told: [Notice]) {
  @steps += 1
  match event {
    :locker_added(new) => for built in new.doors {
      @doors[(new.locker, built.door)] = SeenDoor { built }
    }
    :parcel_arrived(label) => {
      expect not @parcels.has(label.parcel)
      @parcels[label.parcel] = SeenParcel {
        label,
        arrived: @steps,
        joined: @steps,
        news_due: @van_due(now),
      }
    }
    :low_door_asked(about) => @note_low_door(about.parcel, told)
    :answered(answer) => {
      edit parcel = @parcels[answer.parcel]
      offer = parcel.offer.take() else panic("an answer was accepted with no offer open")
      expect offer.locker == answer.offered and now < offer.deadline
      if answer.accepts {
        (parcel.label.locker, parcel.joined) = (offer.locker, offer.joined)
        @redirected += 1
      } else {
        parcel.has_declined = true
      }
    }
    :deposited(about) => {
      edit parcel = @parcels[about.parcel]
      (parcel.is_deposited, parcel.news_due) = (true, none)
    }
    :not_deposited(about) => {
      van = @empty_door_of(about.parcel)
      is_back = reason_for(about.parcel, told) == :brought_back
      @parcels[about.parcel].place = if is_back { :depot } else { :van(van) }
    }
    :picked_up(about) => @leave_locker(about.parcel)
    :taken_out(removal) => {
      expect @may_be_taken_out(removal.parcel)
      @leave_locker(removal.parcel)
    }
    :parcel_recalled(about) => { expect @parcels.swap_remove(about.parcel)?.place == :depot }
    :van_returned(about) => for id in @parcels.keys() {
      if @parcels[id].place is :door(van, _) and van == about.van {
        @parcels[id].trip_has_ended = true
      }

      if @parcels[id].place != :van(about.van) { continue }
      expect reason_for(id, told) == :brought_back
      @parcels[id].place = :depot
    }
    :door_broken(about) => @doors[(about.locker, about.door)].is_broken = true
    :door_repaired(about) => {
      edit door = @doors[(about.locker, about.door)]
      if door.is_broken and door.parcel is some(id) and not @parcels[id].is_deposited {
        @parcels[id].news_due = now + 1h
      }

      door.is_broken = false
    }
    :van_departing(route) => { _ = @last_stops.swap_remove(route.van) }
    :van_arrived(visit) => @last_stops[visit.van] = visit.locker
    :report_asked(_) | :time_passed => {}
  }
}

pub fn Auditor.may_be_taken_out(self, id: ParcelId) -> Bool {
  @parcels.get(id) is some(parcel)
    and parcel.is_deposited
    and (parcel.is_expired or @is_shut_in(id))
}

// Why a request for a low door has to be refused now, if it does.
pub fn Auditor.bar_to_low_door(self, id: ParcelId) -> events.Refusal? {
  parcel = @parcels.get(id) else return :unknown_parcel
  has_high_door = @doors.any((_, door) => door.parcel == id and door.built.height is :high)
  if parcel.is_deposited or has_high_door { some(:too_late) } else { none }
}

// The request can only lead to this parcel's offer, or withdraw one that can't be honored.
fn Auditor.note_low_door(edit self, id: ParcelId, told: [Notice]) {
  expect @bar_to_low_door(id) is none
  if @parcels[id].label.low_door {
    expect told.is_empty()
    return
  }

  @parcels[id].label.low_door = true
  @parcels[id].has_declined = false
  @lowered += 1
  for notice in told {
    expect match notice.news.value {
      :offer(asked) => asked.parcel == id
      :offer_closed(closed) => closed.parcel == id
        and closed.outcome is :withdrawn
        and not @can_serve(closed.offered, @parcels[id].label)
      else => false
    }
  }
}

fn Auditor.note_due_times(edit self, route: events.Route, now: Moment) {
  for id in @parcels.keys() {
    edit parcel = @parcels[id]
    stop = route.stops.first_where(each => each.locker == parcel.label.locker) else continue
    if parcel.place == :van(route.van) { parcel.news_due = now + 1m * stop.minutes + 1h }
  }
}

fn Auditor.empty_door_of(edit self, id: ParcelId) -> VanId {
  :door(van, number) = copy @parcels[id].place else panic("the parcel has no door")
  @doors[(@parcels[id].label.locker, number)].parcel = none
  van
}

fn Auditor.leave_locker(edit self, id: ParcelId) {
  _ = @empty_door_of(id)
  @parcels.swap_remove(id)
}

fn Auditor.note_notice(edit self, notice: Notice) {
  @steps += 1
  @last_number += 1
  expect notice.number == @last_number
  match notice.news.value {
    :loading_list(list) => for stop in list.stops {
      for id in stop.parcels {
        expect @parcels[id].place == :depot and @parcels[id].label.locker == stop.locker
        @parcels[id].place = :van(list.van)
        @parcels[id].trip_has_ended = false
      }
    }
    :door_assigned(given) => @check_door(given, notice.at)
    :offer(asked) => {
      expect @parcels[asked.parcel].offer is none and @parcels[asked.parcel].place == :depot
      expect not @parcels[asked.parcel].has_declined
      expect not @time_off.is_quiet(notice.at)
      expect asked.deadline
        == count_ticks(notice.at, @policy.answer_time, at => not @time_off.is_quiet(at))
      @parcels[asked.parcel].offer = SeenOffer {
        locker: asked.offered,
        deadline: asked.deadline,
        joined: @steps,
      }
    }
    // A recall closes the offer of a parcel that has just left.
    :offer_closed(closed) => if edit @parcels.get(closed.parcel) is some(parcel) {
      if closed.outcome is :no_answer { expect parcel.offer?.deadline == notice.at }
      parcel.offer = none
    }
    :ready(ready) => {
      door = @doors[(ready.locker, ready.door)]
      expect door.parcel == ready.parcel and not door.is_broken
      var end = notice.at + @policy.stay
      while @time_off.is_quiet(end) { end += tick }
      expect @parcels[ready.parcel].is_deposited and ready.until == end
      @parcels[ready.parcel].stay_ends = ready.until
    }
    :expired(about) => {
      expect @parcels[about.parcel].stay_ends == notice.at and not @is_shut_in(about.parcel)
      @parcels[about.parcel].is_expired = true
    }
    :take_out(order) => {
      door = @doors[(order.locker, order.door)]
      expect door.parcel == order.parcel and @can_be_cleared(door)
    }
    :door_pending(next) => {
      expect @can_be_cleared(@doors[(next.locker, next.door)])
      @parcels[next.parcel].news_due = notice.at + 1h
    }
    :report(report) => { expect report.line == @line_of(report.locker) }
    :delayed(delay) => {
      expect @is_true(delay)
      if delay.reason is :no_van { expect @parcels[delay.parcel].news_due == notice.at }
      awaits_van = @parcels[delay.parcel].place is :depot and delay.reason is not :no_van
      @parcels[delay.parcel].news_due = if awaits_van { some(@van_due(notice.at)) } else { none }
    }
  }
}

// Whether things stand as README.md says of that reason.
fn Auditor.is_true(self, delay: notices.Delay) -> Bool {
  parcel = @parcels[delay.parcel]
  suitable = @doors.filter_map(((locker, _), door) => {
    if locker == delay.locker and would_suit(door, parcel.label) { some(door) } else { none }
  })

  working = suitable.filter(door => not door.is_broken)
  has_rival = @line_of(delay.locker).size > 1
  delay.locker == parcel.label.locker and match delay.reason {
    :locker_full =>
      not working.is_empty() and (has_rival or working.all(door => door.parcel is not none))
    :doors_broken => working.is_empty() and not suitable.is_empty()
    :no_suitable_door => suitable.is_empty()
    :no_van | :van_full | :brought_back => parcel.place is :depot
    :van_late | :not_deposited => parcel.place is :van(_)
    :door_not_emptied => parcel.place is :van(_) and working.any(door => @can_be_cleared(door))
    :door_not_asked_for => parcel.place is :van(_) and working.any(door => door.parcel is none)
    :deposit_unconfirmed => parcel.place is :door(_, _) and not parcel.is_deposited
    :own_door_broken => @is_shut_in(delay.parcel)
  }
}

fn would_suit(door: SeenDoor, label: NewParcel) -> Bool {
  door.built.size.liters >= label.size.liters and (door.built.height is :low or not label.low_door)
}

fn Auditor.can_serve(self, locker: LockerId, label: NewParcel) -> Bool {
  @doors.any(((name, _), door) => name == locker and not door.is_broken and would_suit(door, label))
}

fn Auditor.is_shut_in(self, id: ParcelId) -> Bool {
  @doors.any((_, door) => door.parcel == id and door.is_broken)
}

fn Auditor.can_be_cleared(self, door: SeenDoor) -> Bool {
  not door.is_broken and door.parcel is some(id) and @parcels[id].is_expired
}

fn Auditor.line_of(self, locker: LockerId) -> List<ParcelId> {
  var line = List<(Int, ParcelId)>()
  for id, parcel in @parcels {
    if parcel.label.locker == locker and not parcel.is_deposited { line.push((parcel.joined, id)) }
    if parcel.offer is some(offer) and offer.locker == locker { line.push((offer.joined, id)) }
  }

  line.sorted().map(((_, id)) => id)
}

// Nothing that's due by now has been left undone.
fn Auditor.check_deadlines(self, now: Moment) {
  for id, parcel in @parcels {
    if parcel.offer is some(offer) { expect now < offer.deadline }
    if parcel.news_due is some(due) { expect now < due }
    if parcel.stay_ends is some(end) and end <= now { expect parcel.is_expired or @is_shut_in(id) }
  }
}

fn Auditor.check_open_offers(self) {
  for _, parcel in @parcels {
    if parcel.offer is some(offer) { expect @can_serve(offer.locker, parcel.label) }
  }
}

// None of these who has no suitable door goes unasked while another locker has one to
// spare, whatever its line may need. It takes every locker to be within reach.
fn Auditor.check_unserved(self, ids: [ParcelId]) {
  for id in ids {
    parcel = @parcels[id]
    if @can_serve(parcel.label.locker, parcel.label) or parcel.place is not :depot { continue }
    if parcel.offer is not none or parcel.has_declined { continue }

    var empty = Map<LockerId, Int>()
    for (locker, _), door in @doors {
      if door.parcel is none and not door.is_broken and would_suit(door, parcel.label) {
        empty.increment(locker)
      }
    }

    expect empty.all((locker, count) => count <= @line_of(locker).size)
  }
}

fn Auditor.check_door(edit self, given: notices.AtDoor, now: Moment) {
  edit door = @doors[(given.locker, given.door)]
  edit parcel = @parcels[given.parcel]
  expect not door.is_broken and would_suit(door, parcel.label)
  expect given.locker == parcel.label.locker and @last_stops.get(given.van) == given.locker
  if parcel.place == :door(given.van, given.door) { return }  // The courier asked again.

  expect door.parcel is none and parcel.place == :van(given.van)
  door.parcel = given.parcel
  parcel.place = :door(given.van, given.door)
  parcel.news_due = now + 1h
  @just_placed.push(parcel)
  @doors_given += 1
}

fn Auditor.check_left_behind(self, route: events.Route, told: [Notice]) {
  aboard = @parcels.values().filter(parcel => parcel.place == :van(route.van))
  spare_liters = route.liters - aboard.sum(parcel => parcel.label.size.liters)
  expect spare_liters >= 0 and aboard.all(parcel => parcel.offer is none)

  for id, left in @parcels {
    if left.place != :depot or not route.stops.any(stop => stop.locker == left.label.locker) {
      continue
    }

    reason = reason_for(id, told) else panic("a parcel was left behind with no reason")
    if reason is :van_full {
      expect left.label.size.liters > spare_liters
    } else {
      expect not aboard.any(loaded => took_room_of(loaded, left))
    }
  }
}

// At each stop, the depot is reminded of just the doors that ended trips left unconfirmed, and then
// of the deposited parcels behind broken ones. Its other delays come after those.
fn Auditor.check_reminders(self, route: events.Route, told: [Notice]) {
  delays = told.filter_map(notice => {
    if notice.news.value is :delayed(delay) { some(delay) } else { none }
  })

  var owed = List<notices.Delay>()
  for stop in route.stops {
    owed += @reminders_for(stop.locker)
    owed += delays.filter(delay => {
      delay.locker == stop.locker and delay.reason is not :deposit_unconfirmed | :own_door_broken
    })
  }

  expect delays == owed
}

fn Auditor.reminders_for(self, locker: LockerId) -> List<notices.Delay> {
  var owed = List<notices.Delay>()
  for parcel in @line_of(locker) {
    if @parcels[parcel].place is :door(_, _) and @parcels[parcel].trip_has_ended {
      owed.push(notices.Delay { parcel, locker, reason: :deposit_unconfirmed })
    }
  }

  for (name, _), door in @doors {
    parcel = door.parcel else continue
    if name == locker and door.is_broken and @parcels[parcel].is_deposited {
      owed.push(notices.Delay { parcel, locker, reason: :own_door_broken })
    }
  }

  owed
}

fn Auditor.check_visit(self, visit: events.Visit, told: [Notice]) {
  expect told.count(notice => notice.news.value is :take_out(_))
    == @doors.count(((locker, _), door) => locker == visit.locker and @can_be_cleared(door))

  for id, left in @parcels {
    if left.place != :van(visit.van) or left.label.locker != visit.locker { continue }
    if told.any(notice => notice.news.value is :door_pending(next) and next.parcel == id) {
      continue
    }

    expect reason_for(id, told) is not none
    expect not @just_placed.any(placed => took_room_of(placed, left))
  }
}

// Whether a later parcel got room that the earlier one could certainly have used.
fn took_room_of(loaded: SeenParcel, left: SeenParcel) -> Bool {
  loaded.label.locker == left.label.locker
    and loaded.joined > left.joined
    and loaded.label.size.liters >= left.label.size.liters
    and (loaded.label.low_door or not left.label.low_door)
}

fn reason_for(id: ParcelId, told: [Notice]) -> notices.Reason? {
  for notice in told {
    if notice.news.value is :delayed(delay) and delay.parcel == id { return delay.reason }
  }

  none
}

// All that the planner knows, and how each event changes it. It uses no ports: it's given events
// and the time, and gives back notices.
import bytes { Bytes }
import format
import sorted { SortedSet }
import ./calendar
import ./door { Door }
import ./events { Event, Refusal }
import ./ids { LockerId, ParcelId, VanId }
import ./locker { Locker, Placement }
import ./notices { AtDoor, News, Notice, Outcome, Reason }
import ./parcel { Offer, Overdue, Parcel, Whereabouts }
import ./policy { Policy }
import ./room { Room }
import ./sizes { DoorKind, Need, SizeClass }

part outlook
part loading
part offers
part low_doors
part delivery
part visits
part delays
part deadlines
part rounds
part reports

// These have no running code, and only define the terms that claims use.
part event_specs
part record_specs
part notice_specs

pub type Depot {
  pub policy: Policy = Policy {},
  lockers: Map<LockerId, Locker> = Map(),
  parcels: Map<ParcelId, Parcel> = Map(),
  // For each locker, the parcels that are yet to be put in it, in the order that they get room.
  lines: Map<LockerId, List<ParcelId>> = Map(),
  // What each van that's out was loaded with.
  trips: Map<VanId, Set<ParcelId>> = Map(),
  // When to look at a parcel again. An alarm is never canceled, and does nothing if nothing's due.
  alarms: SortedSet<(Moment, ParcelId)> = SortedSet.new(),
  pub readonly now: Moment = Moment.epoch(),
  parcel_count: Int = 0,
  notice_count: Int = 0,
  new_notices: List<Notice> = [],
  last_stops: Map<VanId, LockerId> = Map(),  // See visits.stet.
  // When the latest morning round was held, so that a clock that's set back can't repeat it.
  last_round: Moment = Moment.epoch(),
  take_outs: Map<VanId, Set<Int>> = Map(),  // See visits.stet.
}
  // --- What may change a parcel ---
  // Only an arrival, an answer or a request for a low door says where a parcel goes, or what it
  // needs.
  claim every method except [handle, add_parcel, take_answer, ask_for_low_door] {
    every id, parcel in @parcels { is_as_before(parcel, (old @parcels).get(id)) }
  }
  // Only a recall, a pickup or a take-out makes the planner forget a parcel.
  claim every method except [handle, recall, pick_up, take_out, forget] {
    every id, _ in old @parcels { @parcels.has(id) }
  }
  // Only a van or its courier moves a parcel. No deadline, offer or broken door does.
  claim every method except [
    handle,
    add_parcel,
    load,
    start_trip,
    unload,
    bring_back,
    arrive,
    give_doors,
    send_to_door,
    deposit,
    release_door,
    take_out,
  ] {
    every id, parcel in @parcels { (old @parcels).get(id)?.whereabouts == parcel.whereabouts }
  }
  // --- The records ---
  // The records agree in a new depot, and go on agreeing. Each exception does half of a change.
  claim every method except [leave_line, forget, send_to_door] {
    if lines_agree(old @parcels, old @lines, old @lockers) {
      lines_agree(@parcels, @lines, @lockers)
    }
  }
  claim every method except [leave_line, forget, send_to_door, bring_back] {
    if lines_agree(old @parcels, old @lines, old @lockers)
        and doors_agree(old @parcels, old @lockers) {
      doors_agree(@parcels, @lockers)
    }
  }
  claim every method {
    if vans_agree(old @parcels, old @trips) { vans_agree(@parcels, @trips) }
  }
  // No offer is made of a locker that has no working door to suit its parcel.
  claim every method except [handle, set_broken] {
    keeps_offers_served(old @parcels, old @lockers, @parcels, @lockers)
  }
  // --- The notices ---
  // A notice is kept as it is until it's taken.
  claim every method except [take_notices] { (old @new_notices).is_prefix_of(@new_notices) }
  // Only these make a loading list, or send someone to a door.
  claim every method except [handle, load, tell] {
    has_no_list(@new_notices, old @new_notices.size)
  }
  claim every method except [
    handle,
    arrive,
    begin_visit,
    repeat_doors,
    give_doors,
    send_to_door,
    take_out,
    deposit,
    set_broken,
    start_stay,
    tell,
  ] {
    every at, notice in @new_notices {
      at < old @new_notices.size or not opens_a_door(notice.news.value)
    }
  }

pub Depot is Bytes

pub fn Depot.new() -> Depot {
  claim result.records_agree()
  claim every id: ParcelId {
    not has_unserved_offer(result.parcels.get(id), result.lockers)
  }

  Depot {}
}

// The event happens at the time that was last passed to `advance`. The planner's promises are these
// claims, and those on Depot and in `tell`. Most claims in the parts are only steps toward them.
pub fn Depot.handle(edit self, event: Event) {
  // A refused event changes nothing.
  claim if fails { identical(self, old self) }

  // --- What comes and goes ---

  // A new locker is recorded with the doors that it was said to have.
  claim if succeeds and event is :locker_added(new) {
    @lockers.get(new.locker) is some(locker) and are_as_described(locker.doors, new.doors)
  }

  // A new parcel for a known locker is always taken in.
  claim if event is :parcel_arrived(label) {
    succeeds == ((old @lockers).has(label.locker) and not (old @parcels).has(label.parcel))
      and (fails or @parcels.has(label.parcel))
  }

  // No parcel is forgotten until an event says that it has gone, and then it is.
  claim every id, _ in old @parcels {
    @parcels.has(id) == (fails or not (old self).lets_go(id, event))
  }

  // A deposited parcel that's behind a broken door can always be taken out.
  claim if event is :taken_out(removal) and (old @parcels).get(removal.parcel) is some(parcel) {
    succeeds or not is_shut_in(parcel, removal.parcel, old @lockers)
  }

  // --- Consent and offers ---

  // Nobody's parcel is redirected without their consent, whatever the event.
  claim every id, parcel in @parcels {
    is_as_before(parcel, (old @parcels).get(id))
      or (event is :parcel_arrived(label)
        and not (old @parcels).has(id)
        and is_as_labeled(parcel, id, label))
      or (event is :answered(answer)
        and answer.parcel == id
        and is_as_agreed(parcel, (old @parcels).get(id), answer, old @now))
      or (event is :low_door_asked(about)
        and about.parcel == id
        and is_as_asked(parcel, (old @parcels).get(id)))
  }

  // No offer stays open once its locker has no working door that suits its parcel.
  claim if (old self).records_agree() {
    keeps_offers_served(old @parcels, old @lockers, @parcels, @lockers)
  }

  // --- Asking for a low door later ---

  // A request for a low door is taken just when it isn't too late.
  claim if event is :low_door_asked(about) and (old self).records_agree() {
    succeeds == (old self).is_in_time_for_low_door(about.parcel)
  }

  // One that's taken is recorded.
  claim if succeeds and event is :low_door_asked(about) {
    @parcels.get(about.parcel) is some(parcel)
      and is_as_asked(parcel, (old @parcels).get(about.parcel))
  }

  // Asking for a low door never costs me my place in line.
  claim if event is :low_door_asked(about)
      and (old @parcels).get(about.parcel) is some(parcel)
      and (old self).records_agree() {
    @lines.get(parcel.destination) == (old @lines).get(parcel.destination)
  }

  // Asking twice is the same as asking once.
  claim if event is :low_door_asked(about)
      and (old @parcels).get(about.parcel)?.need.wants_low == true {
    identical(self, old self)
  }

  // --- What people are told ---

  // The stops and doors that people are sent to are the ones in the records.
  claim if (old self).records_agree() {
    @lists_true_stops(old @new_notices.size) and @names_true_doors(old @new_notices.size)
  }

  // A van that leaves reminds the depot of each door at its stops that was left unconfirmed, and of
  // each parcel there that's behind a broken door.
  claim if succeeds and (old self).records_agree() and event is :van_departing(route) {
    every stop in route.stops { @has_reminded(old @new_notices.size, stop.locker) }
  }

  match event {
    :locker_added(new) => @add_locker(new)
    :parcel_arrived(new) => @add_parcel(new)
    :parcel_recalled(about) => @recall(about.parcel)
    :low_door_asked(about) => @ask_for_low_door(about.parcel)
    :answered(answer) => @take_answer(answer)
    :van_departing(route) => @load(route)
    :van_arrived(visit) => @arrive(visit.van, visit.locker)
    :deposited(about) => @deposit(about.parcel)
    :not_deposited(about) => @release_door(about.parcel)
    :taken_out(removal) => @take_out(removal.van, removal.parcel)
    :van_returned(about) => @unload(about.van)
    :picked_up(about) => @pick_up(about.parcel)
    :door_broken(about) => @set_broken(about, true)
    :door_repaired(about) => @set_broken(about, false)
    :report_asked(about) => @report(about.locker)
    :time_passed => {}
  }
}

// Returns the notices that have been made since the last call.
pub fn Depot.take_notices(edit self) -> List<Notice> {
  claim result == old @new_notices and @new_notices.is_empty()

  replace(edit @new_notices, [])
}

fn Depot.add_locker(edit self, new: events.NewLocker) {
  if @lockers.has(new.locker) { fail Refusal.locker_exists }

  doors =
    new.doors.map(each => Door.new(each.door, DoorKind { size: each.size, height: each.height }))
  @lockers[new.locker] = Locker.new(new.position, doors, @now)
  @lines[new.locker] = []
}

fn Depot.add_parcel(edit self, new: events.NewParcel) {
  claim every id, parcel in @parcels {
    is_as_before(parcel, (old @parcels).get(id))
      or (not (old @parcels).has(id) and is_as_labeled(parcel, id, new))
  }

  if not @lockers.has(new.locker) { fail Refusal.unknown_locker }
  if @parcels.has(new.parcel) { fail Refusal.parcel_exists }

  need = Need { size: new.size, wants_low: new.low_door }
  @parcel_count += 1
  @parcels[new.parcel] = Parcel.new(new.parcel, need, new.locker, @parcel_count)
  @lines[new.locker].push(new.parcel)
  @expect_progress(new.parcel, van_interval, or_report: :no_van)
  @offer_if_crowded_out(new.parcel)
}

// This is the only way out for a parcel that can't fit its locker, and whose recipient wants no
// other.
fn Depot.recall(edit self, id: ParcelId) {
  if @find(id).whereabouts is not :at_depot { fail Refusal.not_at_depot }

  @drop_offer(id, :withdrawn)
  @forget(id)
}

fn Depot.find(self, id: ParcelId) -> read Parcel {
  @parcels.get(id) else fail Refusal.unknown_parcel
}

fn Depot.leave_line(edit self, id: ParcelId, locker: LockerId) {
  claim every name: LockerId {
    every other: ParcelId {
      is_in_line(@lines, name, other)
        == (is_in_line(old @lines, name, other) and not (name == locker and other == id))
    }
  }

  claim every name, line in @lines {
    (old @lines).get(name) is some(was)
      and if was.all_distinct(each => each) { line.all_distinct(each => each) }
  }

  @lines[locker].retain(other => other != id)
}

fn Depot.forget(edit self, id: ParcelId) {
  claim every other: ParcelId {
    @parcels.get(other) == if other == id { none } else { (old @parcels).get(other) }
  }

  claim if lines_agree(old @parcels, old @lines, old @lockers)
      and (old @parcels)[id].offer is none {
    lines_agree(@parcels, @lines, @lockers)
  }

  @leave_line(id, @parcels[id].destination)
  @parcels.swap_remove(id)
}

fn Depot.tell(edit self, take news: News) {
  // No offer is made in quiet hours, and each gives the whole answer time outside them.
  proved require if news is :offer(question) {
    not @policy.is_quiet(@now) and @policy.leaves_answer_time(@now, question.deadline)
  }

  // Nobody is told of a stay that ends in quiet hours.
  proved require if news is :ready(ready) { not @policy.is_quiet(ready.until) }

  @notice_count += 1
  @new_notices.push(Notice { number: @notice_count, at: @now, news: format.Flat(news) })
}

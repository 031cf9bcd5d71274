// One locker: its doors, which of them will be free later, and which parcel gets which.
import bytes { Bytes }
import ./door { Door, Stay }
import ./ids { DoorNumber, ParcelId }
import ./parcel { Parcel }
import ./pickups { Pickups }
import ./position { Position }
import ./room { Room }
import ./sizes { DoorKind, Need }

pub type Locker {
  pub readonly position: Position,
  pub readonly doors: List<Door>,
  pickups: Pickups,
}
  // Only a door's breaking or repair changes which needs it can serve.
  claim every method except [set_broken] {
    every need: Need { @can_serve(need) == (old self).can_serve(need) }
  }

pub type Placement =
  | door(DoorNumber)
  | after_take_out(DoorNumber)  // That door will do, once its expired parcel is out.
  | no_room

pub Locker is Bytes

pub fn Locker.new(position: Position, take doors: List<Door>, now: Moment) -> Locker {
  Locker { position, doors, pickups: Pickups.new(now) }
}

pub spec fn Locker.door_holding(self, parcel: ParcelId) -> Door? {
  opaque
  @doors[try @doors.find_where(door => door.holds(parcel))]
}

// The need that a parcel's door was given for, or none if it has no door here.
pub spec fn Locker.need_of(self, parcel: ParcelId) -> Need? {
  @door_holding(parcel)?.occupant?.need
}

spec fn Locker.has_working(self, kind: DoorKind) -> Bool {
  any door in @doors { not door.is_broken and door.kind == kind }
}

// What claims say for `serves`.
pub spec fn Locker.can_serve(self, need: Need) -> Bool {
  opaque
  any door in @doors { not door.is_broken and door.kind.suits(need) }
}

pub spec fn Locker.holds_none_twice(self) -> Bool {
  every index, door in @doors {
    every at, other in @doors {
      if door.occupant is some(inside) and other.holds(inside.parcel) { at == index }
    }
  }
}

// Whether it has the same parcels as before, less any that's `gone`, and still none twice.
spec fn Locker.has_kept(self, before: Locker, gone: ParcelId?) -> Bool {
  if not before.holds_none_twice() { return true }
  @holds_none_twice() and every id: ParcelId {
    @need_of(id) == if gone == id { none } else { before.need_of(id) }
  }
}

pub fn Locker.door_of(self, parcel: ParcelId) -> read Door {
  claim @door_holding(parcel) == result

  @doors[@index_of(parcel)]
}

fn Locker.index_of(self, parcel: ParcelId) -> Size {
  @doors.find_where(door => door.holds(parcel)) else panic("the parcel has a door in this locker")
}

pub fn Locker.set_stay(edit self, parcel: ParcelId, stay: Stay, now: Moment) {
  claim @has_kept(old self, gone: none)

  @doors[@index_of(parcel)].set_stay(stay)
  @recount(now)
}

pub fn Locker.want_low_door(edit self, parcel: ParcelId) {
  proved require @door_holding(parcel)?.kind.height == :low
  claim if (old self).holds_none_twice() { @holds_none_twice() }
  claim every id: ParcelId {
    if id != parcel and (old self).holds_none_twice() { @need_of(id) == (old self).need_of(id) }
  }

  claim (old self).need_of(parcel) is some(was)
    and @need_of(parcel) == Need { ..was, wants_low: true }

  @doors[@index_of(parcel)].want_low_door()
}

pub fn Locker.vacate(edit self, parcel: ParcelId, now: Moment) {
  claim @has_kept(old self, gone: parcel)

  @doors[@index_of(parcel)].vacate()
  @recount(now)
}

pub fn Locker.pick_up(edit self, parcel: ParcelId, now: Moment) {
  claim @has_kept(old self, gone: parcel)

  if @door_of(parcel).awaits_pickup() { @pickups.record(now) }
  @vacate(parcel, now)
}

pub fn Locker.set_broken(edit self, index: Size, is_broken: Bool, now: Moment) {
  claim every need: Need {
    if (old self).can_serve(need) and not @can_serve(need) {
      is_broken and @doors[index].kind.suits(need)
    }
  }

  claim @has_kept(old self, gone: none)

  @doors[index].set_broken(is_broken)
  @recount(now)
}

fn Locker.recount(edit self, now: Moment) {
  @pickups.set_waiting(@doors.count(door => door.awaits_pickup()), now)
}

// Whether some working door suits that need, even if it's occupied. A need that has none here, or a
// parcel or an offer with such a need, is called unserved.
pub fn Locker.serves(self, need: Need) -> Bool {
  claim result == @can_serve(need)

  @doors.any(door => not door.is_broken and door.kind.suits(need))
}

// The expired parcels that a courier could get at.
pub fn Locker.to_take_out(self) -> List<ParcelId> {
  @doors.filter_map(door => if door.awaits_take_out() { door.occupant?.parcel } else { none })
}

// The doors that a courier can expect to fill at `arrival`: the free ones, those with an expired
// parcel to take out, and the likely number of pickups of each kind, rounded down.
pub fn Locker.forecast(self, now: Moment, arrival: Moment) -> List<DoorKind> {
  claim every kind in result { @has_working(kind) }

  var expected = List<DoorKind>(), uncertain = Map<DoorKind, Int>()
  for door in @doors {
    invariant every kind, _ in uncertain { @has_working(kind) }

    if door.is_free() or door.awaits_take_out() or door.runs_out_by(arrival) {
      expected.push(door.kind)
    } else if door.awaits_pickup() {
      uncertain.increment(door.kind)
    }
  }

  chance = @pickups.chance(now, arrival)
  for kind, count in uncertain {
    likely = (F64(count) * chance).floor().to_int(0, count) else panic("a chance is from 0 to 1")
    expected.grow_by(likely, kind)
  }

  expected
}

// Reserves doors for a courier's parcels. If they don't all fit, earlier ones come first. Where
// there's a choice of doors, it leaves those that the `later` parcels, still to come, will need.
// The only occupied doors that it counts on are those of the parcels that are `ordered_out`.
pub fn Locker.assign(
  edit self,
  parcels: [Parcel],
  later: [Need],
  ordered_out: Set<ParcelId>,
) -> List<Placement> {
  claim result.size == parcels.size and only_filled(old @doors, @doors)

  // Each door that's named was empty and working, suits its parcel, and is now kept for it.
  claim every at, placement in result {
    if placement is :door(number) {
      any index, door in @doors { was_given((old @doors)[index], door, number, parcels[at]) }
    }
  }

  // No other door has been taken, and no parcel has two.
  claim every index, door in @doors {
    door == (old @doors)[index] or is_named(door, parcels, result)
  }

  spec are_new = parcels.all_distinct(parcel => parcel.id)
    and every parcel in parcels { (old self).need_of(parcel.id) is none }
  claim if are_new and (old self).holds_none_twice() {
    @holds_none_twice()
      and (every at, parcel in parcels { is_placed(parcel, result[at], @door_holding(parcel.id)) })
      and every id: ParcelId {
        @door_holding(id) == (old self).door_holding(id)
          or any parcel in parcels { parcel.id == id }
      }
  }

  planned = plan(@doors, parcels.map(parcel => parcel.need) + later, ordered_out)
  var placements = List<Placement>()
  for at, parcel in parcels {
    invariant placements.size == at and only_filled(old @doors, @doors)
    invariant every index, door in @doors {
      door == (old @doors)[index] or is_named(door, parcels, placements)
    }

    invariant if are_new and (old self).holds_none_twice() { @holds_none_twice() }

    placements.push(if planned[at] is some(index) { @place(parcel, index) } else { :no_room })
  }

  placements
}

spec fn was_given(before: Door, after: Door, number: DoorNumber, parcel: Parcel) -> Bool {
  before.number == number
    and before.occupant is none
    and not before.is_broken
    and before.kind.suits(parcel.need)
    and after.holds(parcel.id)
}

spec fn is_placed(parcel: Parcel, placement: Placement, its_door: Door?) -> Bool {
  door = its_door else return placement is not :door(_)
  placement == :door(door.number) and not door.is_broken and door.occupant?.need == parcel.need
}

spec fn is_named(door: Door, parcels: [Parcel], placements: [Placement]) -> Bool {
  inside = door.occupant else return false
  any at, parcel in parcels {
    at < placements.size
      and placements[at] == :door(door.number)
      and inside.parcel == parcel.id
      and inside.need == parcel.need
  }
}

// No door that was occupied or broken has changed.
spec fn only_filled(before: [Door], after: [Door]) -> Bool {
  before.size == after.size and every index, door in after {
    door == before[index]
      or (before[index].is_free() and not door.is_free() and door.kind == before[index].kind)
  }
}

fn Locker.place(edit self, parcel: Parcel, index: Size) -> Placement {
  proved require index < @doors.size and @doors[index].kind.suits(parcel.need)

  edit door = @doors[index]
  if not door.is_free() { return :after_take_out(door.number) }
  door.reserve(parcel.id, parcel.need)
  :door(door.number)
}

// Chooses a different door for each need that there's room for. Among doors of one kind, the
// earlier needs get those that are empty already.
fn plan(doors: [Door], needs: [Need], ordered_out: Set<ParcelId>) -> List<Size?> {
  claim is_suitable(result, doors, needs)

  var open = doors.map(door => is_usable(door, ordered_out))
  kinds =
    choose_kinds(doors.filter(door => is_usable(door, ordered_out)).map(door => door.kind), needs)

  var planned = List<Size?>.filled(needs.size, none)
  for at, chosen in kinds {
    kind = chosen else continue
    index = best_door(doors, open, kind) else panic("each kind was taken from an open door")
    open[index] = false
    planned[at] = index
  }

  planned
}

// Whether the courier can fill it, once they've taken out what they were told to.
fn is_usable(door: Door, ordered_out: Set<ParcelId>) -> Bool {
  inside = door.occupant else return door.is_free()
  door.awaits_take_out() and ordered_out.has(inside.parcel)
}

spec fn is_suitable(planned: [Size?], doors: [Door], needs: [Need]) -> Bool {
  planned.size == needs.size and every at, choice in planned {
    if choice is some(index) { index < doors.size and doors[index].kind.suits(needs[at]) }
  }
}

// Giving each need the smallest door left, and a high one before a low one, always works out,
// provided that those who need low doors choose first.
fn choose_kinds(open: [DoorKind], needs: [Need]) -> List<DoorKind?> {
  claim result.size == needs.size and every at, chosen in result {
    if chosen is some(kind) { kind.suits(needs[at]) }
  }

  var room = Room.new(open), left = open.sorted_by(kind => (Int(kind.size), kind.height is :low))
  admitted = needs.map(need => room.admit(need))
  var kinds = List<DoorKind?>.filled(needs.size, none)
  for wants_low in [true, false] {
    for at, need in needs {
      if not admitted[at] or need.wants_low != wants_low { continue }
      best = left.find_where(kind => kind.suits(need)) else panic("Room keeps a door for each need")
      kinds[at] = left.remove(best)
    }
  }

  kinds
}

// The first open door of that kind, and an empty one if there is one.
fn best_door(doors: [Door], open: [Bool], kind: DoorKind) -> Size? {
  claim if result is some(index) { index < doors.size and doors[index].kind == kind }

  var best: Size? = none
  for index, door in doors {
    if not open[index] or door.kind != kind { continue }
    if door.is_free() { return index }
    if best is none { best = index }
  }

  best
}

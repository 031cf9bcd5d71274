import ./ids { LockerId }
import ./matching { FewDoors, FewNeeds }

const morning = Moment.epoch() + 7h  // It's 8:00 in Poland.
const small_high = DoorKind { size: :small, height: :high }
const small_low = DoorKind { size: :small, height: :low }
const large_high = DoorKind { size: :large, height: :high }
const small = Need { size: :small }

// Its doors are numbered from 0.
fn locker_of(kinds: [DoorKind]) -> Locker {
  doors = List.filled_by(kinds.size, index => Door.new(index, kinds[index]))
  Locker.new(Position { lat: 52.0, lon: 21.0 }, doors, morning)
}

fn parcels_of(needs: [Need], prefix: Str = "P") -> List<Parcel> {
  List.filled_by(
    needs.size,
    at => Parcel.new(ParcelId("{prefix}{at}"), needs[at], LockerId("A"), at),
  )
}

// Gives doors to a courier who has been told to take out all that they can.
fn Locker.visit(edit self, parcels: [Parcel], later: [Need]) -> List<Placement> {
  @assign(parcels, later, Set.of(@to_take_out()))
}

fn filled(count: Size, stay: Stay) -> Locker {
  var locker = locker_of(List.filled(count, small_high))
  parcels = parcels_of(List.filled(count, small), "OLD")
  _ = locker.visit(parcels, [])
  for parcel in parcels { locker.set_stay(parcel.id, stay, morning) }
  locker
}

test "a parcel gets a door if any arrangement has one for it and those before it" (
  kinds: FewDoors,
  needs: FewNeeds,
  later: FewNeeds,
) {
  var locker = locker_of(kinds)
  placed = locker.visit(parcels_of(needs), later).map(placement => placement is :door(_))
  expect placed == matching.first_come_first_served(needs, kinds)
  expect locker.doors.count(door => not door.is_free()) == placed.count(is_placed => is_placed)
}

// True means that a parcel has expired.
type MixedDoors = List<(DoorKind, Bool)> where it.size <= 6

test "a parcel waits only if no door like that one is free, and gets it once it's empty" (
  mixed: MixedDoors,
  needs: FewNeeds,
  later: FewNeeds,
) {
  var locker = locker_of(mixed.map(((kind, _)) => kind))
  for index, (_, is_expired) in mixed {
    if not is_expired { continue }
    locker.doors[index].reserve(ParcelId("OLD{index}"), small)
    locker.set_stay(ParcelId("OLD{index}"), :expired, morning)
  }

  var aboard = parcels_of(needs), placements = locker.visit(aboard, later)
  expect placements.map(placement => placement is not :no_room)
    == matching.first_come_first_served(needs, locker.doors.map(door => door.kind))

  while placements.first_where(each => each is :after_take_out(_)) is some(:after_take_out(index)) {
    expect not locker.doors.any(door => door.is_free() and door.kind == locker.doors[index].kind)

    locker.vacate(ParcelId("OLD{index}"), morning)
    aboard.retain(parcel => not locker.doors.any(door => door.holds(parcel.id)))
    placements = locker.visit(aboard, later)
    expect placements.filter(placement => placement is :door(_)) == [:door(index)]
  }
}

test "the smallest door goes first, and a high one before a low one" {
  var locker = locker_of([large_high, small_low, small_high])
  expect locker.visit(parcels_of([small; 4]), []) == [:door(2), :door(1), :door(0), :no_room]
}

test "the last low door is left for someone who is known to need it" {
  var locker = locker_of([small_low, large_high])
  expect locker.visit(parcels_of([small]), [Need { size: :small, wants_low: true }]) == [:door(1)]
}

test "an expired parcel's door is only given out once it's empty" {
  var locker = filled(1, :expired)
  expect locker.visit(parcels_of([small]), []) == [:after_take_out(0)]
  locker.vacate(ParcelId("OLD0"), morning)
  expect locker.visit(parcels_of([small]), []) == [:door(0)]
}

test "a free door goes before an expired parcel's, unless that would use up a low one" {
  (kind, placement) =
    each((small_high, Placement.door(1)), (small_low, Placement.after_take_out(0)))
  var locker = locker_of([small_high, kind])
  _ = locker.visit(parcels_of([small], "OLD"), [])
  locker.set_stay(ParcelId("OLD0"), :expired, morning)
  expect locker.visit(parcels_of([small]), []) == [placement]
}

test "a broken door is neither given out nor counted on" {
  var locker = each(locker_of([small_high]), filled(1, :expired), filled(1, :until(morning + 1h)))
  locker.set_broken(0, true, morning)
  expect locker.forecast(morning, morning + 100h).is_empty()
  expect locker.visit(parcels_of([small]), []) == [:no_room]
}

test "a full locker is expected to empty as time passes, and wholly when the stays end" {
  locker = filled(20, :until(morning + 48h))
  expect [0h, 4h, 8h, 48h].map(ahead => locker.forecast(morning, morning + ahead).size)
    == [0, 4, 7, 20]
}

test "less is expected of a locker where nobody came yesterday" {
  var locker = filled(20, :until(morning + 48h))
  locker.pick_up(ParcelId("OLD0"), morning + 23h)
  expect locker.forecast(morning + 24h, morning + 28h).size == 1 + 2
}

test "no pickup is expected from a door that's only reserved, or that's broken" {
  expect filled(20, :reserved).forecast(morning, morning + 8h).is_empty()

  var locker = filled(20, :until(morning + 48h))
  for index in 0..20 { locker.set_broken(index, true, morning) }
  expect locker.forecast(morning, morning + 8h).is_empty()
}

test "a day behind broken doors isn't taken for a day when nobody came" {
  var locker = filled(20, :until(morning + 48h))
  for index in 0..20 { locker.set_broken(index, true, morning) }
  for index in 0..20 { locker.set_broken(index, false, morning + 24h) }
  locker.pick_up(ParcelId("OLD0"), morning + 24h)
  expect locker.forecast(morning + 24h, morning + 32h).size == 1 + 7
}

test "the pickup of a parcel that wasn't counted as waiting teaches nothing" {
  var locker = filled(1, each(Stay.reserved, :expired))
  guess = locker.pickups.chance(morning, morning + 1h)
  locker.pick_up(ParcelId("OLD0"), morning + 30m)
  expect locker.pickups.chance(morning, morning + 1h) == guess
}

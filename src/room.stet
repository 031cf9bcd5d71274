// Whether a set of doors has room for a set of parcels, without saying which goes where.
//
// Choosing doors one parcel at a time could give away the only door that a later parcel can use.
// So this counts instead. By Hall's marriage theorem, every parcel can have a door of its own as
// long as no group of doors is outnumbered by the parcels that can go nowhere else.
import ./sizes { DoorKind, Need, SizeClass }

// The low doors from one size up, and the high doors from another size up, if any. A low door suits
// whatever a high one of its size does, so only groups with `low_from <= high_from` matter.
data Group { low_from: SizeClass, high_from: SizeClass? }

const groups: List<Group> = all_groups()

fn all_groups() -> List<Group> {
  var found = List<Group>()
  for low_from in SizeClass.all {
    found.push(Group { low_from, high_from: none })
    for high_from in SizeClass.all[Int(low_from)..] { found.push(Group { low_from, high_from }) }
  }

  found
}

fn Group.includes(self, kind: DoorKind) -> Bool {
  match kind.height {
    :low => Int(kind.size) >= Int(@low_from)
    :high => @high_from is some(smallest) and Int(kind.size) >= Int(smallest)
  }
}

// Whether every door that suits this need is in the group.
fn Group.confines(self, need: Need) -> Bool {
  @includes(DoorKind { size: need.size, height: if need.wants_low { :low } else { :high } })
}

// For each group, its doors less the parcels that it confines.
pub type Room { spare: List<Int> }

// Whether `admit` would refuse that need.
pub spec fn Room.is_full_for(self, need: Need) -> Bool {
  opaque
  any index, group in groups { @spare.get(index) == 0 and group.confines(need) }
}

pub fn Room.new(doors: [DoorKind]) -> Room {
  // There's never room for a parcel that no door suits.
  claim every need: Need {
    result.is_full_for(need) or any kind in doors { kind.suits(need) }
  }

  Room { spare: groups.map(group => doors.count(kind => group.includes(kind))) }
}

// Keeps room for one more parcel, or returns false if that would leave it or an earlier one
// without a door.
pub fn Room.admit(edit self, need: Need) -> Bool {
  claim result == not (old self).is_full_for(need)
  claim every other: Need {
    if (old self).is_full_for(other) { @is_full_for(other) }
  }

  for index, group in groups {
    if @spare[index] == 0 and group.confines(need) { return false }
  }

  for index, group in groups {
    if group.confines(need) { @spare[index] -= 1 }
  }

  true
}

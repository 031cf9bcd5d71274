// A slow and obvious model of fitting parcels to doors, which shares no code with the program.
import ./sizes { DoorKind, Need }

pub type FewDoors = List<DoorKind> where it.size <= 6
pub type FewNeeds = List<Need> where it.size <= 9

// Tries every way of giving each parcel its own door.
fn all_fit(needs: [Need], doors: [DoorKind]) -> Bool {
  need = needs.first() else return true
  for index, door in doors {
    if door.size.liters < need.size.liters or (need.wants_low and door.height is :high) { continue }
    var others = copy doors
    others.remove(index)
    if all_fit(needs[1..], others) { return true }
  }

  false
}

// Says of each parcel in turn whether it fits beside the earlier ones that did.
pub fn first_come_first_served(needs: [Need], doors: [DoorKind]) -> List<Bool> {
  var admitted = List<Need>(), verdicts = List<Bool>()
  for need in needs {
    admitted.push(need)
    fits = all_fit(admitted, doors)
    if not fits { _ = admitted.pop() }
    verdicts.push(fits)
  }

  verdicts
}

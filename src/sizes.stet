// What a parcel needs of a compartment, and which compartments meet that need.

// The usual Polish sizes A, B and C, which are 8, 19 and 41 cm high on a base of 38 by 64 cm.
pub table SizeClass | liters: Int {
  small             | 20
  medium            | 47
  large             | 100
}

pub type Height = low | high

pub data Need { size: SizeClass, wants_low: Bool = false }
pub data DoorKind { size: SizeClass, height: Height }

pub fn DoorKind.suits(self, need: Need) -> Bool {
  claim result == (need.size.liters <= @size.liters and not (need.wants_low and @height is :high))

  Int(need.size) <= Int(@size) and (@height is :low or not need.wants_low)
}

pub fn DoorKind.suited_needs(self) -> List<Need> {
  claim every need: Need { result.has(need) == @suits(need) }

  SizeClass.all
    .flat_map(size => [Need { size }, Need { size, wants_low: true }])
    .filter(need => @suits(need))
}

test "a door suits a parcel of its own size or smaller" {
  door = DoorKind { size: :medium, height: each(Height.all) }
  expect SizeClass.all.filter(size => door.suits(Need { size })) == [:small, :medium]
}

test "only a low door suits someone who asked for one" {
  need = Need { size: :small, wants_low: true }
  size = each(SizeClass.all)
  expect Height.all.filter(height => DoorKind { size, height }.suits(need)) == [:low]
}

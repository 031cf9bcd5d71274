import ./matching { FewDoors, FewNeeds }

fn verdicts(needs: [Need], doors: [DoorKind]) -> List<Bool> {
  var room = Room.new(doors)
  needs.map(need => room.admit(need))
}

test "counting the room for parcels agrees with trying every arrangement" (
  needs: FewNeeds,
  doors: FewDoors,
) {
  expect verdicts(needs, doors) == matching.first_come_first_served(needs, doors)
}

test "a parcel that could use either door leaves room for whichever comes next" {
  doors = [DoorKind { size: :small, height: :low }, DoorKind { size: :large, height: :high }]
  easy = Need { size: :small }
  fussy = each(Need { size: :small, wants_low: true }, Need { size: :large })
  expect verdicts([easy, fussy, easy], doors) == [true, true, false]
}

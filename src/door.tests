const noon = Moment.epoch() + 12h

fn occupied(stay: Stay) -> Door {
  var door = Door.new(1, DoorKind { size: :small, height: :low })
  door.reserve(ParcelId("P1"), Need { size: :small })
  door.set_stay(stay)
  door
}

test "a door isn't free until its parcel has gone, even if the stay has expired" {
  var door = occupied(each(Stay.reserved, :until(noon), :expired))
  expect not door.is_free() and door.holds(ParcelId("P1"))
  door.vacate()
  expect door.is_free()
}

test "a stay runs out at its end, and not before" {
  door = occupied(:until(noon))
  expect door.runs_out_by(noon) and not door.runs_out_by(noon - 1ms)
}

test "nothing is expected of a broken door, and emptying it doesn't repair it" {
  var door = occupied(each(Stay.until(noon), :expired))
  door.set_broken(true)
  expect not door.awaits_pickup() and not door.awaits_take_out() and not door.runs_out_by(noon)
  door.vacate()
  expect not door.is_free()
}

const deadline = Moment.epoch() + 30m
const home = LockerId("HOME")
const near = LockerId("NEAR")

fn asked() -> Parcel {
  var parcel = Parcel.new(ParcelId("P1"), Need { size: :small }, home, 1)
  parcel.ask(Offer { locker: near, deadline })
  parcel
}

test "a yes counts until the deadline, and not at it" {
  var late = asked(), timely = asked()
  expect not late.answer(near, true, deadline) and late.destination == home
  expect timely.answer(near, true, deadline - 1ms) and timely.destination == near
}

test "a yes to a locker that wasn't offered doesn't count" {
  var parcel = asked()
  expect not parcel.answer(LockerId("FAR"), true, deadline - 1m) and parcel == asked()
}

test "a no is final" {
  var parcel = asked()
  expect parcel.answer(near, false, deadline - 2m) and not parcel.may_be_asked()
  expect not parcel.answer(near, true, deadline - 1m) and parcel.destination == home
}

// Takes a request for a low door that comes after the parcel has reached the depot.
part of depot

fn Depot.ask_for_low_door(edit self, id: ParcelId) {
  if @find(id).whereabouts is :in_locker { fail Refusal.too_late }
  if @parcels[id].need.wants_low { return }

  if @parcels[id].whereabouts is :at_door(_) {
    // The parcel may be behind its door already, so a high one can't be exchanged for another.
    edit locker = @lockers[@parcels[id].destination]
    if locker.door_of(id).kind.height is :high { fail Refusal.too_late }
    locker.want_low_door(id)
  }

  @parcels[id].want_low_door()
  if @is_offered_in_vain(id) { @drop_offer(id, :withdrawn) }
  @offer_if_crowded_out(id)
}

// Whether it has an open offer of a locker where no working door suits it.
fn Depot.is_offered_in_vain(self, id: ParcelId) -> Bool {
  parcel = @parcels[id]
  offer = parcel.offer else return false
  not @lockers[offer.locker].working_kinds().any(kind => kind.suits(parcel.need))
}

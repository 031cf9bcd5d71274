// Takes a request for a low door that comes after the parcel has reached the depot.
part of depot

fn Depot.ask_for_low_door(edit self, id: ParcelId) {
  claim if (old self).records_agree() { succeeds == (old self).is_in_time_for_low_door(id) }
  claim if fails or (old @parcels).get(id)?.need.wants_low == true { identical(self, old self) }
  claim if succeeds {
    @parcels.get(id) is some(parcel) and is_as_asked(parcel, (old @parcels).get(id))
  }

  claim every other, parcel in @parcels {
    other == id or is_as_before(parcel, (old @parcels).get(other))
  }

  claim if (old @parcels).get(id) is some(parcel) and has_sound_offer(parcel) {
    @lines.get(parcel.destination) == (old @lines).get(parcel.destination)
  }

  if @find(id).whereabouts is :in_locker { fail Refusal.too_late }
  if @parcels[id].need.wants_low { return }

  if @parcels[id].whereabouts is :at_door(_) {
    // The parcel may be behind its door already, so a high one can't be exchanged for another.
    edit locker = @lockers[@parcels[id].destination]
    if locker.door_of(id).kind.height is :high { fail Refusal.too_late }
    locker.want_low_door(id)
  }

  @parcels[id].want_low_door()

  // If it has a door, that was given the new need too, so the records agree again.
  spec agreed = lines_agree(old @parcels, old @lines, old @lockers)
  prove if agreed { lines_agree(@parcels, @lines, @lockers) }
  prove if agreed and doors_agree(old @parcels, old @lockers) { doors_agree(@parcels, @lockers) }

  if @is_offer_unserved(id) { @drop_offer(id, :withdrawn) }

  // Only this parcel's offer could have become unserved, and that has just been dealt with.
  prove keeps_offers_served(old @parcels, old @lockers, @parcels, @lockers)
  @offer_if_crowded_out(id)
}

fn Depot.is_offer_unserved(self, id: ParcelId) -> Bool {
  claim result == has_unserved_offer(@parcels.get(id), @lockers)

  parcel = @parcels[id]
  offer = parcel.offer else return false
  not @lockers[offer.locker].serves(parcel.need)
}

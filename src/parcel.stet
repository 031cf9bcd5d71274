// One parcel, and its recipient's say in where it goes. Only this module can redirect a parcel.
import bytes { Bytes }
import ./ids { LockerId, ParcelId, VanId }
import ./notices { Reason }
import ./sizes { Need }

pub type Whereabouts =
  | at_depot
  | on_van(VanId)
  | at_door(VanId)  // That van's courier has a door for it, and may or may not have put it in.
  | in_locker

pub data Offer { locker: LockerId, deadline: Moment }

// A delay to report at that time, unless the parcel has moved on or been given another reason.
pub data Overdue { at: Moment, reason: Reason }

pub type Parcel {
  pub readonly id: ParcelId,
  pub readonly need: Need,
  pub readonly rank: Int,  // Parcels are numbered as they reach the depot.
  pub readonly destination: LockerId,
  pub readonly offer: Offer? = none,
  pub readonly has_declined: Bool = false,
  pub whereabouts: Whereabouts = :at_depot,
  pub overdue: Overdue? = none,
}
  // What the recipient asked for is never forgotten.
  claim every method {
    @id == old @id and @need.size == old @need.size and if old @need.wants_low { @need.wants_low }
  }
  claim every method except [want_low_door] { @need == old @need }
  // A no never outlasts the needs that it was given for.
  claim every method { @need == old @need or not @has_declined }
  // Nothing but an answer changes where a parcel goes.
  claim every method except [answer] { @destination == old @destination }

pub Parcel is Bytes

pub fn Parcel.new(id: ParcelId, need: Need, destination: LockerId, rank: Int) -> Parcel {
  Parcel { id, need, rank, destination }
}

pub fn Parcel.want_low_door(edit self) {
  proved require not @need.wants_low  // Asking again mustn't cancel a later no.

  @need.wants_low = true
  @has_declined = false
}

pub fn Parcel.may_be_asked(self) -> Bool {
  @whereabouts is :at_depot and @offer is none and not @has_declined
}

pub fn Parcel.ask(edit self, take offer: Offer) {
  require @may_be_asked()

  @offer = offer
}

pub fn Parcel.close_offer(edit self) -> Offer? { @offer.take() }

// Returns false unless this answers the open offer in time. The answer has to name its locker, so
// that a slow yes to an earlier offer isn't taken for a yes to this one.
pub fn Parcel.answer(edit self, locker: LockerId, accepts: Bool, now: Moment) -> Bool {
  claim result == (old @offer is some(open) and open.locker == locker and now < open.deadline)
  claim @destination == if result and accepts { locker } else { old @destination }
  claim if result { @offer is none } else { self == old self }

  offer = @offer else return false
  if offer.locker != locker or now >= offer.deadline { return false }

  @offer = none
  if accepts { @destination = locker } else { @has_declined = true }
  true
}

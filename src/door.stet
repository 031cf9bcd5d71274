// One compartment. Only this module can change one, so its claims hold for the whole program.
import bytes { Bytes }
import ./ids { DoorNumber, ParcelId }
import ./sizes { DoorKind, Need }

pub type Stay =
  | reserved       // A courier was given the door, and hasn't yet said that the parcel is inside.
  | until(Moment)  // The parcel is waiting for its recipient.
  | expired        // The parcel is waiting for a courier to take it out.

pub data Occupant { parcel: ParcelId, need: Need, stay: Stay }

pub type Door {
  pub readonly number: DoorNumber,
  pub readonly kind: DoorKind,
  pub readonly is_broken: Bool = false,
  pub readonly occupant: Occupant? = none,
}
  // A parcel fits its compartment.
  claim if @occupant is some(inside) { inside.need.size.liters <= @kind.size.liters }
  // Someone who asked for a low door never has a high one.
  claim if @occupant is some(inside) and inside.need.wants_low { @kind.height is :low }
  // It stays as it was built.
  claim every method { @number == old @number and @kind == old @kind }
  // A compartment only gets a parcel while it's empty and working.
  claim every method {
    if @occupant is some(inside) and not (old self).holds(inside.parcel) {
      old @occupant is none and not old @is_broken
    }
  }

pub Door is Bytes

pub fn Door.new(number: DoorNumber, kind: DoorKind) -> Door { Door { number, kind } }

pub fn Door.is_free(self) -> Bool { @occupant is none and not @is_broken }

pub fn Door.holds(self, parcel: ParcelId) -> Bool {
  @occupant is some(inside) and inside.parcel == parcel
}

pub fn Door.stay(self) -> Stay? { @occupant?.stay }

// Whether a recipient could come and empty it.
pub fn Door.awaits_pickup(self) -> Bool { not @is_broken and @stay() is some(:until(_)) }

// Whether a courier could come and empty it.
pub fn Door.awaits_take_out(self) -> Bool { not @is_broken and @stay() is some(:expired) }

// A stay doesn't run out behind a broken door, where the recipient can't get at the parcel.
pub fn Door.runs_out_by(self, moment: Moment) -> Bool {
  not @is_broken and @stay() is some(:until(end)) and end <= moment
}

pub fn Door.reserve(edit self, parcel: ParcelId, need: Need) {
  proved require @is_free() and @kind.suits(need)
  claim @holds(parcel)

  @occupant = Occupant { parcel, need, stay: :reserved }
}

pub fn Door.set_stay(edit self, stay: Stay) {
  edit inside = @occupant else panic("only an occupied door has a stay")
  inside.stay = stay
}

// Records that the recipient has since asked for a low door, which this one is.
pub fn Door.want_low_door(edit self) {
  proved require @kind.height is :low

  edit inside = @occupant else panic("only an occupied door has a recipient")
  inside.need.wants_low = true
}

pub fn Door.vacate(edit self) { @occupant = none }

pub fn Door.set_broken(edit self, is_broken: Bool) { @is_broken = is_broken }

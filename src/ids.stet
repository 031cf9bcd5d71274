// The names that the depot's other systems give to things.

pub type ParcelId = distinct Text where not it.is_blank(), "can't be blank"
pub type LockerId = distinct Text where not it.is_blank(), "can't be blank"
pub type VanId = distinct Text where not it.is_blank(), "can't be blank"

// The number that's painted on a door.
pub type DoorNumber = Int where it >= 0

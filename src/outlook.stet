// Which of the parcels in a locker's line are expected to have room there at some later time.
// Loading, offers and rounds all go by this.
part of depot

// How a locker is expected to stand when a van gets there. The two lists divide the parcels that
// are waiting for it at the depot, and `room` is what's left after them.
data Outlook { room: Room, with_room: List<ParcelId> = [], without_room: List<ParcelId> = [] }

fn Depot.outlook(self, locker: LockerId, arrival: Moment) -> Outlook {
  claim every id in result.with_room { is_at(@parcels.get(id), :at_depot, locker) }
  claim every id in result.without_room { is_at(@parcels.get(id), :at_depot, locker) }
  claim every need: Need {
    result.room.is_full_for(need) or @lockers[locker].can_serve(need)
  }

  var outlook = Outlook { room: Room.new(@lockers[locker].forecast(@now, arrival)) }
  for id in @lines[locker] {
    parcel = @parcels[id]
    if parcel.whereabouts is :on_van(_) { _ = outlook.room.admit(parcel.need) }
  }

  for id in @lines[locker] {
    parcel = @parcels[id]
    if parcel.whereabouts is not :at_depot { continue }
    has_room = outlook.room.admit(parcel.need)
    if parcel.destination != locker { continue }  // It has only been offered this locker.
    if has_room { outlook.with_room.push(id) } else { outlook.without_room.push(id) }
  }

  outlook
}

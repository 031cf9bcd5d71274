// Asks recipients about a nearby locker, and acts on their answers. While an offer is open, the
// parcel is in both lockers' lines, so the room that it was offered isn't promised to anyone else.
part of depot

fn Depot.offer_if_crowded_out(edit self, id: ParcelId) {
  claim keep_their_times(old @parcels, @parcels)
  claim (old @parcels).get(id) is some(parcel)
    and @lines.get(parcel.destination) == (old @lines).get(parcel.destination)

  locker = @parcels[id].destination
  if @outlook(locker, @now + @policy.look_ahead).without_room.has(id) {
    @offer_nearby(locker, [id])
  }
}

// A door has just broken, and may have left some of the parcels at the depot unserved there.
fn Depot.offer_to_unserved(edit self, locker: LockerId, lost: DoorKind) {
  spec agreed = lines_agree(old @parcels, old @lines, old @lockers)
  claim if agreed {
    every _, parcel in @parcels { not is_unserved_by_loss(parcel, locker, lost, @lockers) }
  }

  // This asks once for each need, since a line and a locker may both be long.
  unserved = lost.suited_needs().filter(need => not @lockers[locker].serves(need))
  line = copy @lines[locker]
  for at, id in line {
    invariant if agreed { lines_agree(@parcels, @lines, @lockers) }
    invariant every other, parcel in @parcels {
      if agreed and is_unserved_by_loss(parcel, locker, lost, @lockers) { line[at..].has(other) }
    }

    parcel = @parcels[id]
    is_unserved = parcel.whereabouts is :at_depot and unserved.has(parcel.need)

    // That test catches every offer that the claim is about.
    prove if agreed and is_unserved_by_loss(parcel, locker, lost, @lockers) { is_unserved }
    if is_unserved { @offer_instead_of(locker, id) }

    // So this parcel is done with, and any that's left is further down the line.
    prove if agreed {
      not is_unserved_by_loss(@parcels[id], locker, lost, @lockers)
    }
  }
}

// The parcel is in the line of a locker that doesn't serve it, so any offer of that is withdrawn.
fn Depot.offer_instead_of(edit self, locker: LockerId, id: ParcelId) {
  claim if has_sound_offer((old @parcels)[id]) and @parcels[id].offer?.locker == locker {
    not has_unserved_offer(@parcels.get(id), @lockers)
  }

  if @parcels[id].destination == locker {
    @offer_nearby(locker, [id])
  } else {
    @drop_offer(id, :withdrawn)
    @offer_if_crowded_out(id)
  }
}

// Offers each of these recipients in turn the nearest locker that's expected to have room for them.
fn Depot.offer_nearby(edit self, locker: LockerId, crowded_out: [ParcelId]) {
  proved require are_bound_for(@parcels, crowded_out, locker)
  claim keep_their_times(old @parcels, @parcels)
  claim @lines.get(locker) == (old @lines).get(locker)

  if @policy.is_quiet(@now) { return }

  var unasked = crowded_out.filter(id => @parcels[id].may_be_asked())
  if unasked.is_empty() { return }

  for (meters, offered) in @nearby(locker) {
    invariant are_bound_for(old @parcels, unasked, locker)

    var room = @outlook(offered, @now + @policy.look_ahead).room
    for id in replace(edit unasked, []) {
      invariant every need: Need { room.is_full_for(need) or @lockers[offered].can_serve(need) }

      if room.admit(@parcels[id].need) { @ask(id, offered, meters) } else { unasked.push(id) }
    }

    if unasked.is_empty() { return }
  }
}

// The other lockers within reach and their distances, nearest first.
fn Depot.nearby(self, locker: LockerId) -> List<(Int, LockerId)> {
  claim every found in result { found.1 != locker }

  here = @lockers[locker].position
  var found = List<(Int, LockerId)>()
  for id, other in @lockers {
    meters = here.meters_to(other.position)
    if meters <= @policy.nearby and id != locker { found.push((meters, id)) }
  }

  found.sort_by(((meters, _)) => meters)
  found
}

fn Depot.ask(edit self, id: ParcelId, offered: LockerId, meters: Int) {
  proved require not @policy.is_quiet(@now)
  proved require @parcels.get(id)?.destination != offered
  proved require @parcels.get(id) is some(parcel)
    and @lockers.get(offered) is some(other)
    and other.can_serve(parcel.need)

  deadline = @policy.answer_deadline(@now)
  @set_alarm(id, deadline)
  @parcels[id].ask(Offer { locker: offered, deadline })
  @lines[offered].push(id)

  (locker, reason) = (@parcels[id].destination, @why_no_room(id))
  @tell(:offer(notices.Question { parcel: id, locker, reason, offered, meters, deadline }))
}

fn Depot.take_answer(edit self, answer: events.Answer) {
  claim every id, parcel in @parcels {
    is_as_before(parcel, (old @parcels).get(id))
      or (answer.parcel == id and is_as_agreed(parcel, (old @parcels).get(id), answer, old @now))
  }

  id = answer.parcel
  former = @find(id).destination
  if not @parcels[id].answer(answer.offered, answer.accepts, @now) { fail Refusal.no_open_offer }

  @leave_line(id, if answer.accepts { former } else { answer.offered })
  outcome: Outcome = if answer.accepts { :accepted } else { :declined }
  @tell(:offer_closed(notices.ClosedOffer { parcel: id, offered: answer.offered, outcome }))
}

// Ends the parcel's offer, if it has one, and leaves it bound for the same locker as before.
fn Depot.drop_offer(edit self, id: ParcelId, outcome: Outcome) {
  offer = @parcels[id].close_offer() else return
  @leave_line(id, offer.locker)
  @tell(:offer_closed(notices.ClosedOffer { parcel: id, offered: offer.locker, outcome }))
}

// Withdraws the offers of parcels whose own locker has room after all. That frees the room that was
// kept for them, which may make another offer needless.
fn Depot.withdraw_needless_offers(edit self, stops: [events.Stop]) {
  claim every stop in stops {
    every id in @outlook(stop.locker, @arrival_at(stop)).with_room { @parcels[id].offer is none }
  }

  loop {
    needless = stops
      .flat_map(stop => @outlook(stop.locker, @arrival_at(stop)).with_room)
      .filter(id => @parcels[id].offer is not none)
    if needless.is_empty() { return }
    for id in needless { @drop_offer(id, :withdrawn) }
  }
}

// The morning round, which asks those whose locker looks full once the quiet hours have ended.
part of depot

// The first round that's still to be held, if it's due by then. An empty depot needs none, which
// spares a replay those between 1970 and its first event.
fn Depot.round_due_by(self, now: Moment) -> Moment? {
  claim if result is some(round) { @last_round < round <= now and @policy.allows_round(round) }

  if @parcels.is_empty() { none } else { @policy.first_round(max(@now, @last_round), now) }
}

// Moves the clock over a time when the worker was stopped, and takes on its new options. The rounds
// that it missed aren't backdated, since their offers would lapse unseen.
pub fn Depot.resume(edit self, take policy: Policy, now: Moment) {
  // An older build didn't save what couriers were told, so go by what had expired when it stopped.
  for van, locker in @last_stops {
    if not @take_outs.has(van) { @take_outs[van] = @ranks_to_take_out(locker) }
  }

  // New quiet hours may have ended meanwhile too, but a day that has had its round missed nothing.
  since = max(@now, calendar.end_of_day(@last_round))
  has_missed = @round_due_by(now) is not none or policy.first_round(since, now) is not none

  @pass_deadlines(now)
  @policy = policy
  if has_missed and @policy.allows_round(now) { @hold_round() }
}

// This comes to the same as `offer_if_crowded_out` for each parcel in turn, but looks at each
// locker just once. An offer joins the back of a line, so it never takes the room of anyone who's
// in it.
fn Depot.hold_round(edit self) {
  proved require @policy.allows_round(@now)

  @last_round = @now

  var rooms = Map<LockerId, Room>(), crowded_out = List<ParcelId>()
  for locker, _ in @lockers {
    outlook = @outlook(locker, @now + @policy.look_ahead)
    crowded_out.extend(outlook.without_room.filter(id => @parcels[id].may_be_asked()))
    rooms[locker] = outlook.room
  }

  for id in crowded_out.sorted_by(each => @parcels[each].rank) {
    invariant promise_only_working_doors(rooms, @lockers)

    for (meters, offered) in @nearby(@parcels[id].destination) {
      if rooms[offered].admit(@parcels[id].need) {
        @ask(id, offered, meters)
        break
      }
    }
  }
}

spec fn promise_only_working_doors(rooms: Map<LockerId, Room>, lockers: Lockers) -> Bool {
  every name, room in rooms {
    lockers.get(name) is some(locker)
      and every need: Need { room.is_full_for(need) or locker.can_serve(need) }
  }
}

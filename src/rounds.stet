// The morning round, which asks those whose locker looks full once the quiet hours have ended.
part of depot

// The first round that's still to be held, if it's due by then. An empty depot needs none, which
// spares a replay those between 1970 and its first event.
fn Depot.round_due_by(self, now: Moment) -> Moment? {
  claim if result is some(round) { @last_round < round <= now and @policy.allows_round(round) }

  if @parcels.is_empty() { none } else { @policy.first_round(max(@now, @last_round), now) }
}

// Whether a round fell due while the worker was stopped, by its old options or its new ones. The
// new ones can't add a round to a day that has had its own.
fn Depot.has_missed_round(self, new_policy: Policy, now: Moment) -> Bool {
  since = max(@now, calendar.end_of_day(@last_round))
  @round_due_by(now) is not none or new_policy.first_round(since, now) is not none
}

// This comes to the same as `offer_if_crowded_out` for each parcel in turn, but looks at each
// locker just once. An offer joins the back of a line, so it never takes the room of anyone who's
// in it.
fn Depot.hold_round(edit self) {
  proved require @policy.allows_round(@now)

  @last_round = @now

  var rooms = Map<LockerId, Room>(), crowded_out = List<ParcelId>()
  for locker, _ in @lockers {
    outlook = @outlook(locker, @now + @policy.look_ahead)
    crowded_out.extend(outlook.without_room.filter(id => @parcels[id].may_be_asked()))
    rooms[locker] = outlook.room
  }

  for id in crowded_out.sorted_by(each => @parcels[each].rank) {
    invariant promise_only_served_needs(rooms, @lockers)

    for (meters, offered) in @nearby(@parcels[id].destination) {
      if rooms[offered].admit(@parcels[id].need) {
        @ask(id, offered, meters)
        break
      }
    }
  }
}

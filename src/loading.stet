// Decides which parcels go on a departing van, and takes back those that return on it.
part of depot

fn Depot.arrival_at(self, stop: events.Stop) -> Moment { @now + 1m * stop.minutes }

fn Depot.load(edit self, route: events.Route) {
  claim if fails { identical(self, old self) }
  claim if vans_agree(old @parcels, old @trips) { @lists_true_stops(old @new_notices.size) }
  claim if succeeds and lines_agree(old @parcels, old @lines, old @lockers) {
    every stop in route.stops { @has_reminded(old @new_notices.size, stop.locker) }
  }

  if @trips.has(route.van) { fail Refusal.van_is_out }
  if not route.stops.all(stop => @lockers.has(stop.locker)) { fail Refusal.unknown_locker }

  @withdraw_needless_offers(route.stops)
  outlooks = route.stops.map(stop => @outlook(stop.locker, @arrival_at(stop)))
  cargo = @fill_van(outlooks.flat_map(outlook => outlook.with_room), route.liters)
  stops = @start_trip(route, outlooks, cargo)
  liters = cargo.keys().sum(id => @parcels[id].need.size.liters)
  @tell(:loading_list(notices.LoadingList { van: route.van, liters, stops }))

  for at, outlook in outlooks {
    invariant if lines_agree(old @parcels, old @lines, old @lockers) {
      every stop in route.stops[..at] { @has_reminded(old @new_notices.size, stop.locker) }
    }

    @explain_hold_ups(route.stops[at].locker, outlook, cargo)
  }
}

// Puts the cargo on the van, and lists it by stop.
fn Depot.start_trip(
  edit self,
  route: events.Route,
  outlooks: [Outlook],
  cargo: Set<ParcelId>,
) -> List<notices.StopList> {
  proved require outlooks.size == route.stops.size and not @trips.has(route.van)
  proved require every at, stop in route.stops {
    every id in outlooks[at].with_room {
      is_at(@parcels.get(id), :at_depot, stop.locker) and @parcels[id].offer is none
    }
  }

  claim only_boarded(old @parcels, @parcels, route.van, cargo)
  claim if vans_agree(old @parcels, old @trips) { lists_the_cargo(result, route.van, @parcels) }

  var stops = List<notices.StopList>()
  for at, stop in route.stops {
    invariant only_boarded(old @parcels, @parcels, route.van, cargo)
    invariant are_aboard(stops, route.van, @parcels)
    invariant every id, parcel in @parcels {
      (old @parcels).get(id)?.whereabouts == parcel.whereabouts or is_listed(stops, id)
    }

    parcels = outlooks[at].with_room.filter(id => cargo.has(id))
    for done, id in parcels {
      invariant only_boarded(old @parcels, @parcels, route.van, cargo)
      invariant are_aboard(stops, route.van, @parcels)
      invariant every loaded in parcels[..done] {
        is_at(@parcels.get(loaded), :on_van(route.van), stop.locker)
      }

      invariant every other, parcel in @parcels {
        (old @parcels).get(other)?.whereabouts == parcel.whereabouts
          or is_listed(stops, other)
          or parcels.has(other)
      }

      // It's bound for this stop, so it's listed under its own locker. This keeps the search short.
      prove is_at((old @parcels).get(id), :at_depot, stop.locker)
        and @parcels.get(id)?.destination == stop.locker
      @parcels[id].whereabouts = :on_van(route.van)
      @expect_progress(id, 1m * stop.minutes + courier_slack, or_report: :van_late)
    }

    stops.push(notices.StopList { locker: stop.locker, parcels })
  }

  @trips[route.van] = cargo
  stops
}

// Whether that van is out with this parcel. It may instead have returned, and even left again.
fn Depot.is_on_trip(self, id: ParcelId, van: VanId) -> Bool {
  @trips.get(van) is some(cargo) and cargo.has(id)
}

// Takes the oldest parcels first, and passes over any that's too large for the space that's left.
fn Depot.fill_van(self, candidates: [ParcelId], liters: Int) -> Set<ParcelId> {
  var cargo = Set<ParcelId>(), left = liters
  for id in candidates.sorted_by(each => @parcels[each].rank) {
    volume = @parcels[id].need.size.liters
    if volume <= left {
      cargo.add(id)
      left -= volume
    }
  }

  cargo
}

fn Depot.unload(edit self, van: VanId) {
  cargo = @trips.swap_remove(van) else fail Refusal.van_not_out
  @end_visit(van)
  for id in cargo {
    invariant if vans_agree(old @parcels, old @trips) {
      every other, parcel in @parcels {
        if parcel.whereabouts is :on_van(carrier) {
          (old @parcels).get(other)?.whereabouts == parcel.whereabouts
            and (carrier != van or _rest.has(other))
        }
      }
    }

    whereabouts = @parcels.get(id)?.whereabouts else continue  // It has been picked up already.
    if whereabouts == :on_van(van) { @bring_back(id) }
    if whereabouts == :at_door(van) { @delay(id, :deposit_unconfirmed) }
  }
}

fn Depot.bring_back(edit self, id: ParcelId) {
  proved require @parcels.get(id) is some(parcel) and parcel.whereabouts is :on_van(_) | :at_door(_)
  claim every other, parcel in @parcels {
    if other == id {
      parcel.whereabouts is :at_depot
    } else {
      (old @parcels).get(other)?.whereabouts == parcel.whereabouts
    }
  }

  @parcels[id].whereabouts = :at_depot
  @delay(id, :brought_back)
  @offer_if_crowded_out(id)
}

// The terms in which Dispatch's claims are stated. None of this runs.
part of dispatch

spec fn has_same_lists(before: [Van], after: [Van]) -> Bool {
  after.size == before.size and every at, van in before { after[at].route.stops == van.route.stops }
}

// Whether each driver still has every stop, and the same one next.
spec fn keeps_stops(before: [Van], after: [Van]) -> Bool {
  after.size == before.size and every at, van in before {
    (every stop in van.route.stops { after[at].route.stops.has(stop) })
      and (van.route.stops.is_empty() or after[at].route.stops.first() == van.route.stops.first())
  }
}

spec fn adds_no_stops(before: [Van], after: [Van]) -> Bool {
  after.size == before.size and every at, van in before {
    every stop in after[at].route.stops { van.route.stops.has(stop) }
  }
}

spec fn is_aboard(stops: [Stop], number: Int) -> Bool {
  serves(stops, number)
    and every stop in stops { stop.ride.number != number or stop.action is :dropoff }
}

// Whether the party is one of the list's, and waits where it should after a breakdown at this
// place.
spec fn is_left(party: Stranded, stops: [Stop], place: Place) -> Bool {
  party.was_aboard == is_aboard(stops, party.ride.number) and any stop in stops {
    party.ride == if party.was_aboard { Ride { ..stop.ride, from: place } } else { stop.ride }
  }
}

spec fn offered_van(bookings: Bookings, number: Int) -> Size? {
  if bookings.get(number) is some(booking) and booking.stage is :offered(hold) {
    hold.van
  } else {
    none
  }
}

spec fn accepted_van(bookings: Bookings, number: Int) -> Size? {
  if bookings.get(number) is some(booking) and booking.stage is :accepted(van, _) {
    van
  } else {
    none
  }
}

// Whether the ride has been accepted, and hasn't ended.
spec fn is_owed(bookings: Bookings, number: Int) -> Bool {
  bookings.get(number) is some(booking) and booking.stage.was_accepted()
}

// Whether every accepted ride, apart from `but`, is still accepted.
spec fn ends_no_ride(before: Bookings, after: Bookings, but: Int?) -> Bool {
  every number: Int {
    if but != number and is_owed(before, number) { is_owed(after, number) }
  }
}

// A ride has its wish until it's accepted.
spec fn Stage.wish(self) -> Wish? {
  match self {
    :waiting(wish) => wish
    :offered(hold) => hold.wish
    :accepted(_, _) | :stranded => none
  }
}

// Whether the two differ only in their promises.
spec fn is_same_trip(ride: Ride, other: Ride) -> Bool {
  ride == Ride { ..other, pickup_by: ride.pickup_by, arrive_by: ride.arrive_by }
}

spec fn has_open_way(ride: Ride, roads: Roads) -> Bool { drive(roads, ride.from, ride.to) < 86_400 }

// Whether the ride's party has this size wherever it is: asking, on a driver's list or stranded.
spec fn has_size(night: Dispatch, number: Int, party: Room) -> Bool {
  (if night.bookings.get(number) is some(booking) and booking.stage.wish() is some(wish) {
    wish.ride.party == party
  })
    and (every van in night.vans {
      every stop in van.route.stops { stop.ride.number != number or stop.ride.party == party }
    })
    and (if night.stranded.get(number) is some(waiting) { waiting.ride.party == party })
}

// Whether every party, apart from that of the ride `but`, still has the size that it had.
spec fn keeps_sizes(before: Dispatch, after: Dispatch, but: Int?) -> Bool {
  after.numbers.size >= before.numbers.size and every number: Int {
    every party: Room {
      if number < before.numbers.size and but != number and has_size(before, number, party) {
        has_size(after, number, party)
      }
    }
  }
}

spec fn has_only_its_own(van: Van, at: Int, bookings: Bookings) -> Bool {
  (every number, _ in van.held { offered_van(bookings, number) == at })
    and (every stop in van.route.stops { accepted_van(bookings, stop.ride.number) == at })
}

spec fn has_its_place(stage: Stage, number: Int, vans: [Van]) -> Bool {
  match stage {
    :waiting(_) | :stranded => true
    :offered(hold) => hold.van < vans.size and vans[hold.van].held.get(number) == hold.ride
    :accepted(at, _) => at < vans.size and serves(vans[at].route.stops, number)
  }
}

spec fn can_withdraw(bookings: Bookings, queue: [Int], displaced: [Int]) -> Bool {
  is_distinct(displaced) and is_distinct(queue) and every number in displaced {
    offered_van(bookings, number) is not none and not queue.has(number)
  }
}

// Whether a displaced ride has gone from its offer back to waiting, and any other has at most a new
// forecast.
spec fn is_followed_up(before: Bookings, after: Bookings, displaced: [Int], number: Int) -> Bool {
  earlier = before.get(number) else return not after.has(number)
  booking = after.get(number) else return false
  booking == Booking { ..earlier, stage: booking.stage }
    and if displaced.has(number) {
      earlier.stage is :offered(hold) and booking.stage == :waiting(hold.wish)
    } else if earlier.stage is :accepted(van, _) {
      booking.stage is :accepted(same, _) and same == van
    } else {
      booking.stage == earlier.stage
    }
}

// Whether the search's copy of each plan is still good, wherever its revision says so.
spec fn is_copy_of(copied: Search, vans: [Van]) -> Bool {
  copied.plans.size == vans.size and copied.revisions.size == vans.size and every at, van in vans {
    van.revision > copied.revisions[at]
      or (van.revision == copied.revisions[at] and van.plan == copied.plans[at])
  }
}

// Whether `best` is the cheapest spot that any van in service allows, on the earlier van if there's
// a tie. It's none only if none of them allows any.
spec fn is_best_offer(best: (Size, Fit)?, vans: [Van], roads: Roads, wish: Wish) -> Bool {
  (if best is some((chosen, fit)) {
    chosen < vans.size
      and vans[chosen].is_in_service
      and is_best_fit(fit, vans[chosen].plan, roads, wish)
  })
    and every at, van in vans {
      every spot: Spot {
        if van.is_in_service and is_allowed(van.plan, roads, wish, spot) {
          cost = cost_at(van.plan, roads, wish.ride, spot)
          best is some((chosen, fit)) and (fit.cost < cost or (fit.cost == cost and chosen <= at))
        }
      }
    }
}

// Whether the student has just been sent this offer, and has its spot, or else has heard `no_van`.
spec fn has_answered(before: Dispatch, after: Dispatch, number: Int, best: (Size, Fit)?) -> Bool {
  booking = before.bookings.get(number) else return false
  :waiting(wish) = booking.stage else return false
  sent = after.output.last() else return false
  some((van, fit)) = best
    else return sent is :ended(ending) and ending.ride == booking.name and ending.outcome is :no_van

  van < before.vans.size
    and van < after.vans.size
    and van < after.campus.vehicles.size
    and after.vans[van].held.get(number) is some(ride)
    and after.vans[van].plan.stops == with_ride(before.vans[van].plan.stops, ride, fit.spot)
    and is_same_trip(ride, wish.ride)
    and ride.pickup_by == fit.pickup_at + after.campus.policy.slack_seconds
    and ride.arrive_by == fit.arrive_at + after.campus.policy.slack_seconds
    and sent is :offer(offer)
    and offer.ride == booking.name
    and offer.van == after.campus.vehicles[van].name
    and (if stamp(ride.pickup_by) returns promise { offer.pickup_by == promise })
    and (if stamp(ride.arrive_by) returns promise { offer.arrive_by == promise })
}

// Whether this is the offer that a new request for the trip would get, if it had no longest wait.
spec fn is_patient_offer(night: Dispatch, trip: Ride, van: Size, fit: Fit, offered: Ride) -> Bool {
  roads = night.campus.roads
  policy = night.campus.policy
  wish = Wish {
    ride: Ride { ..trip, pickup_by: Int.max_value(), arrive_by: Int.max_value() },
    longest_ride: trip.stop_seconds + drive(roads, trip.from, trip.to) + policy.max_detour_seconds,
  }

  is_best_offer((van, fit), night.vans, roads, wish)
    and is_same_trip(offered, trip)
    and offered.pickup_by == fit.pickup_at + policy.slack_seconds
    and offered.arrive_by == fit.arrive_at + policy.slack_seconds
}

// Whether a van can be available afterward only if it was before.
spec fn frees_no_van(before: [Van], after: [Van], roads: Roads) -> Bool {
  after.size == before.size and every at, van in before {
    if after[at].is_available(roads) { van.is_available(roads) }
  }
}

// Whether the same parties are stranded, and no van has become free to rescue them.
spec fn calls_for_no_rescue(before: Dispatch, after: Dispatch) -> Bool {
  identical(after.stranded, before.stranded)
    and frees_no_van(before.vans, after.vans, after.campus.roads)
}

// Whether every accepted ride is still just where it was, on a list or stranded.
spec fn leaves_rides_alone(before: Dispatch, after: Dispatch) -> Bool {
  ends_no_ride(before.bookings, after.bookings, none)
    and has_same_lists(before.vans, after.vans)
    and calls_for_no_rescue(before, after)
}

// Whether each van that any stranded party would fit in is out of service or late.
spec fn Dispatch.has_nobody_to_rescue(self) -> Bool {
  every _, party in @stranded {
    every van in @vans {
      not (van.is_available(@campus.roads) and van.route.room.is_enough_for(party.ride.party))
    }
  }
}

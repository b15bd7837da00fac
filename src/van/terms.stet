// The terms in which Van's claims are stated. None of this runs.
part of van

spec fn is_built_on(plan: Route, route: Route) -> Bool {
  plan.room == route.room
    and plan.origin == route.origin
    and plan.leaves == route.leaves
    and plan.stops.filter(stop => route.stops.has(stop)) == route.stops
}

// Whether what the plan adds to the route is just the held rides that aren't left out.
spec fn has_offers(plan: [Stop], route: [Stop], held: Held, left_out: [Int]) -> Bool {
  (every number, ride in held { left_out.has(number) or has_both_stops(plan, ride) })
    and (every stop in plan {
      route.has(stop)
        or (held.get(stop.ride.number) == stop.ride and not left_out.has(stop.ride.number))
    })
}

// Whether the plan is sound, and lacks only the held offers that are waiting to go back in.
spec fn is_part_built(plan: Route, route: Route, roads: Roads, held: Held, waiting: [Int]) -> Bool {
  is_built_on(plan, route)
    and has_offers(plan.stops, route.stops, held, waiting)
    and (route.stops.is_empty() or plan.stops.first() == route.stops.first())
    and (plan.stops == route.stops or is_on_time(roads, plan.origin, plan.leaves, plan.stops))
    and is_distinct(waiting)
    and every number in waiting { held.has(number) }
}

// What's left of an earlier plan: the stops that are still on the route, or still on offer.
spec fn rest_of(earlier: [Stop], route: [Stop], held: Held) -> [Stop] {
  earlier.filter(stop => route.has(stop) or held.has(stop.ride.number))
}

// No ride is both accepted and on offer.
spec fn are_apart(route: [Stop], held: Held) -> Bool {
  (every number, ride in held { ride.number == number })
    and (every stop in route { not held.has(stop.ride.number) })
}

// Whether an earlier plan has both stops of each held ride.
spec fn remembers(earlier: [Stop], held: Held) -> Bool {
  (every _, ride in held { has_both_stops(earlier, ride) })
    and (every stop in earlier {
      held.get(stop.ride.number) is none or held.get(stop.ride.number) == stop.ride
    })
}

// Whether the ride could go at some spot in this route, with every promise kept.
spec fn could_take(route: Route, roads: Roads, ride: Ride) -> Bool {
  not serves(route.stops, ride.number) and any spot: Spot {
    spot.dropoff <= route.stops.size
      and (spot.pickup > 0 or route.stops.is_empty() or route.is_tentative)
      and is_within(route.room, with_ride(route.stops, ride, spot))
      and is_on_time(roads, route.origin, route.leaves, with_ride(route.stops, ride, spot))
  }
}

// Each offer that was held is still held on the same terms, or else is among the displaced.
pub spec fn accounts_for(before: Held, after: Held, displaced: [Int]) -> Bool {
  (every number: Int {
    after.get(number) == if displaced.has(number) { none } else { before.get(number) }
  }) and (every number in displaced { before.has(number) })
}

pub spec fn is_distinct(numbers: [Int]) -> Bool {
  every j in 0..numbers.size {
    every i in 0..j { numbers[i] != numbers[j] }
  }
}

// While a van holds an offer, its plan gets it to every stop by that stop's promise.
pub spec fn Van.can_keep_offers(self, roads: Roads) -> Bool {
  @held.is_empty() or is_on_time(roads, @plan.origin, @plan.leaves, @plan.stops)
}

// Whether the van is in service, and isn't late.
pub spec fn Van.is_available(self, roads: Roads) -> Bool {
  @is_in_service and is_on_time(roads, @plan.origin, @plan.leaves, @plan.stops)
}

pub spec fn Report.is_on_a_stop(self) -> Bool { self is :finished(_, _) | :missing(_) }

// A ride ends when its party is dropped off, or is missing.
pub spec fn Report.ended_ride(self) -> Int? {
  if self is :finished(number, :dropoff) | :missing(number) { number } else { none }
}

// Whether this ride, if there is one, has left the list with no stop behind, and no other has left
// it or joined it.
pub spec fn only_loses(before: [Stop], after: [Stop], lost: Int?) -> Bool {
  every number: Int {
    if lost == number {
      serves(before, number) and not serves(after, number)
    } else {
      serves(after, number) == serves(before, number)
    }
  }
}

spec fn is_delayed(before: Route, after: Route, seconds: Seconds) -> Bool {
  after.stops == before.stops and after.leaves == before.leaves + seconds
}

spec fn has_set_off(before: Route, after: Route, place: Place, leaves: Int) -> Bool {
  after.stops == before.stops and after.origin == place and after.leaves == leaves
}

// A van that's still at its next stop might as well have no tracker. Any other van that hasn't
// moved keeps what's left of its delay.
spec fn is_located(before: Route, after: Route, place: Place, now: Int) -> Bool {
  if is_still_at_next_stop(before, place) { return after == before }
  leaves = if place == before.origin { max(before.leaves, now) } else { now }
  has_set_off(before, after, place, leaves)
}

spec fn is_still_at_next_stop(route: Route, seen: Place) -> Bool {
  seen == route.origin and route.stops.first() is some(next) and place_of(next) == seen
}

// Just that stop goes, and any delay is over.
spec fn has_made_stop(before: Route, after: Route, number: Int, action: Action, now: Int) -> Bool {
  after.leaves == now and any at, stop in before.stops {
    stop.ride.number == number and stop.action == action and after.stops == before.stops.without(at)
  }
}

// Just that ride's stops go, and any delay is over.
spec fn has_lost_rider(before: Route, after: Route, number: Int, now: Int) -> Bool {
  after.leaves == now and after.stops == before.stops.filter(stop => stop.ride.number != number)
}

spec fn is_no_sooner(after: Route, before: Route, roads: Roads) -> Bool {
  every at in 0..after.stops.size {
    reaches(after, roads, after.stops, at) >= reaches(before, roads, after.stops, at)
  }
}

// Looks for the best place for a ride in a route. It only proposes: Route.insert checks the rules.
part proofs/search

import ./campus { Place, Roads }
import ./route {
  Ride, Route, Spot, Stop, arrival, drive, is_on_time, is_within, place_of, seats_taken,
  spaces_taken, with_ride,
}

// A ride to find a place for, and the most time that may pass from its pickup to its drop-off.
pub data Wish { ride: Ride, longest_ride: Int }

// `cost` is when the new party arrives, plus all the time that it adds to other parties' arrivals.
pub data Fit { spot: Spot, pickup_at: Int, arrive_at: Int, cost: Int }

// When the route's van would reach stop number `at` of these.
pub spec fn reaches(route: Route, roads: Roads, stops: [Stop], at: Int) -> Int {
  arrival(roads, route.origin, route.leaves, stops, at)
}

// Whether the ride could go at this spot without breaking a rule, or a limit of its own.
pub spec fn is_allowed(route: Route, roads: Roads, wish: Wish, spot: Spot) -> Bool {
  stops = with_ride(route.stops, wish.ride, spot)
  spot.dropoff <= route.stops.size
    and (spot.pickup > 0 or route.stops.is_empty() or route.is_tentative)
    and is_within(route.room, stops)
    and is_on_time(roads, route.origin, route.leaves, stops)
    and reaches(route, roads, stops, spot.dropoff + 1) - reaches(route, roads, stops, spot.pickup)
      <= wish.longest_ride
}

// The total of the times at which parties get off, at the first `count` of these stops.
spec fn total_arrivals(route: Route, roads: Roads, stops: [Stop], count: Int) -> Int {
  last = stops.get(count - 1) else return 0
  total_arrivals(route, roads, stops, count - 1)
    + if last.action is :dropoff { reaches(route, roads, stops, count - 1) } else { 0 }
}

pub spec fn cost_at(route: Route, roads: Roads, ride: Ride, spot: Spot) -> Int {
  stops = with_ride(route.stops, ride, spot)
  total_arrivals(route, roads, stops, stops.size)
    - total_arrivals(route, roads, route.stops, route.stops.size)
}

// Whether the fit is cheaper than this spot, or is as cheap and no later in the route.
spec fn wins(fit: Fit, spot: Spot, cost: Int) -> Bool {
  fit.cost < cost
    or (fit.cost == cost
      and (fit.spot.pickup < spot.pickup
        or (fit.spot.pickup == spot.pickup and fit.spot.dropoff <= spot.dropoff)))
}

// Whether the fit is allowed, and has the true times and cost for its spot.
pub spec fn is_fit(fit: Fit, route: Route, roads: Roads, wish: Wish) -> Bool {
  stops = with_ride(route.stops, wish.ride, fit.spot)
  is_allowed(route, roads, wish, fit.spot)
    and fit.pickup_at == reaches(route, roads, stops, fit.spot.pickup)
    and fit.arrive_at == reaches(route, roads, stops, fit.spot.dropoff + 1)
    and fit.cost == cost_at(route, roads, wish.ride, fit.spot)
}

// Whether `best` wins against every spot that's allowed, and so is none only if no spot is.
pub spec fn is_best_fit(best: Fit?, route: Route, roads: Roads, wish: Wish) -> Bool {
  (if best is some(fit) { is_fit(fit, route, roads, wish) }) and every spot: Spot {
    if is_allowed(route, roads, wish, spot) {
      best is some(fit) and wins(fit, spot, cost_at(route, roads, wish.ride, spot))
    }
  }
}

// Totals for the stops from some point to the end, so that trying a spot needn't walk them.
data Tail {
  seats: Int = 0,  // in use on the way to the first of them
  wheelchairs: Int = 0,
  dropoffs: Int = 0,
  slack: Int = Int.max_value(),  // how much later they could all be, and still be on time
}

fn tails(route: Route, times: [Int]) -> List<Tail> {
  proved require times.size == route.stops.size
  claim result.size == route.stops.size + 1
  claim every at, tail in result { is_tail(tail, route, times, at) }

  var all = List.filled(route.stops.size + 1, Tail {})
  for at, stop in reverse route.stops {
    invariant every done in at..all.size { is_tail(all[done], route, times, done) }

    rest = all[at + 1]
    all[at] = Tail {
      seats: rest.seats + stop.seats_freed(),
      wheelchairs: rest.wheelchairs + stop.spaces_freed(),
      dropoffs: rest.dropoffs + if stop.action is :dropoff { 1 } else { 0 },
      slack: min(rest.slack, stop.promise() - times[at]),
    }
  }

  all
}

// Returns the cheapest spot that keeps every rule, and the earliest of those if there's a tie.
pub fn best_fit(route: Route, roads: Roads, wish: Wish) -> Fit? {
  claim is_best_fit(result, route, roads, wish)
  claim if result is some(fit) {
    is_least_cost(fit.cost, route, roads, wish)
  } else {
    not has_spot(route, roads, wish)
  }

  ride = wish.ride
  stops = route.stops[..]
  times = route.arrivals(roads)
  tail = tails(route, times)
  var best: Fit? = none

  earliest = if route.has_next_stop() { 1 } else { 0 }
  for pickup in earliest..=stops.size {
    invariant is_best_before(best, route, roads, wish, pickup, 0)

    var place: Place = route.origin, ready = route.leaves
    if pickup > 0 {
      before = stops[pickup - 1]
      if times[pickup - 1] > before.promise() { break }
      place = before.place()
      ready = times[pickup - 1] + before.ride.stop_seconds
    }

    pickup_at = ready + roads.between(place, ride.from)
    prove pickup_at == pickup_time(route, roads, ride, pickup)
      and can_slip(route, roads, 0, pickup, 0)
    spec on_the_way = pickup_lag(route, roads, ride, pickup)
    if pickup_at > ride.pickup_by { continue }
    arrive_by = min(ride.arrive_by, pickup_at + wish.longest_ride)
    place = ride.from
    ready = pickup_at + ride.stop_seconds

    // Each round tries the drop-off here, and then carries the party past one more stop.
    var added_on_the_way = 0
    for dropoff in pickup..=stops.size {
      invariant is_best_before(best, route, roads, wish, pickup, dropoff)
      invariant can_carry(route, ride, pickup, dropoff)
        and can_slip(route, roads, pickup, dropoff, on_the_way)
      invariant added_on_the_way
        == on_the_way * (dropoffs_from(route, pickup) - dropoffs_from(route, dropoff))
      invariant if dropoff == pickup {
        place == ride.from and ready == pickup_at + ride.stop_seconds
      } else {
        place == place_after(route, dropoff)
          and ready == ready_after(route, roads, dropoff) + on_the_way
      }

      rest = tail[dropoff]
      prove is_tail(rest, route, times, dropoff)
      if rest.seats + ride.party.seats > route.room.seats { break }
      if rest.wheelchairs + ride.party.wheelchairs > route.room.wheelchairs { break }

      arrive_at = ready + roads.between(place, ride.to)
      shift = match stops.get(dropoff) {
        some(after) =>
          arrive_at + ride.stop_seconds + roads.between(ride.to, after.place()) - times[dropoff]
        none => 0
      }

      cost = arrive_at + added_on_the_way + shift * rest.dropoffs
      prove arrive_at == dropoff_time(route, roads, ride, pickup, dropoff)
      prove shift == dropoff_lag(route, roads, ride, pickup, dropoff)
      prove (arrive_at <= arrive_by and shift <= rest.slack)
        == quick_fits(route, roads, wish, pickup, dropoff)
      if arrive_at <= arrive_by
          and shift <= rest.slack
          and not (best is some(fit) and fit.cost <= cost) {
        best = Fit { spot: Spot { pickup, dropoff }, pickup_at, arrive_at, cost }
      }

      passed = stops.get(dropoff) else break
      time = ready + roads.between(place, passed.place())
      prove time == times[dropoff] + on_the_way
      if time > passed.promise() { break }
      if passed.action is :dropoff { added_on_the_way += time - times[dropoff] }
      place = passed.place()
      ready = time + passed.ride.stop_seconds
    }
  }

  proof best_of_all(best, route, roads, wish)
  best
}

// A van that can take a ride, by its position in the fleet.
pub data Candidate { van: Size, cost: Int }

pub spec fn is_least_cost(cost: Int, route: Route, roads: Roads, wish: Wish) -> Bool {
  (any spot: Spot {
    is_allowed(route, roads, wish, spot) and cost == cost_at(route, roads, wish.ride, spot)
  })
    and (every spot: Spot {
      if is_allowed(route, roads, wish, spot) { cost <= cost_at(route, roads, wish.ride, spot) }
    })
}

pub spec fn has_spot(route: Route, roads: Roads, wish: Wish) -> Bool {
  any spot: Spot { is_allowed(route, roads, wish, spot) }
}

pub spec fn is_ranking(ranked: [Candidate], routes: [Route], roads: Roads, wish: Wish) -> Bool {
  (every each in ranked {
    each.van < routes.size and is_least_cost(each.cost, routes[each.van], roads, wish)
  })
    and (every van, route in routes {
      if has_spot(route, roads, wish) {
        any each in ranked { each.van == van }
      }
    })
    and (every j in 0..ranked.size {
      every i in 0..j {
        ranked[i].cost < ranked[j].cost
          or (ranked[i].cost == ranked[j].cost and ranked[i].van < ranked[j].van)
      }
    })
}

// Lists the vans that can take the ride, cheapest first, and in the fleet's order if there's a tie.
pub fn rank(routes: [Route], roads: Roads, wish: Wish) -> List<Candidate> {
  claim is_ranking(result, routes, roads, wish)

  var candidates = List<Candidate>()
  for van, route in routes {
    invariant every each in candidates {
      each.van < van and is_least_cost(each.cost, routes[each.van], roads, wish)
    }

    invariant every done in 0..van {
      if has_spot(routes[done], roads, wish) {
        any each in candidates { each.van == done }
      }
    }

    invariant every j in 0..candidates.size {
      every i in 0..j { candidates[i].van < candidates[j].van }
    }

    if best_fit(route, roads, wish) is some(fit) {
      candidates.push(Candidate { van, cost: fit.cost })
    }
  }

  candidates.sorted_by(candidate => candidate.cost)
}

// Why the search can judge a spot without building its list of stops. A new pickup makes all the
// stops up to the new drop-off later by one amount, and the drop-off does the same for the rest.
part of search

spec fn promised(stop: Stop) -> Int {
  match stop.action {
    :pickup => stop.ride.pickup_by
    :dropoff => stop.ride.arrive_by
  }
}

spec fn planned(route: Route, roads: Roads, at: Int) -> Int {
  reaches(route, roads, route.stops, at)
}

// Where the van is after its first `count` stops, and when it's ready to leave there.
spec fn place_after(route: Route, count: Int) -> Place {
  last = route.stops.get(count - 1) else return route.origin
  place_of(last)
}

spec fn ready_after(route: Route, roads: Roads, count: Int) -> Int {
  last = route.stops.get(count - 1) else return route.leaves
  planned(route, roads, count - 1) + last.ride.stop_seconds
}

// How much later the van reaches stop number `at`, if it leaves this place for it at `ready`.
spec fn lag(route: Route, roads: Roads, place: Place, ready: Int, at: Int) -> Int {
  next = route.stops.get(at) else return 0
  ready + drive(roads, place, place_of(next)) - planned(route, roads, at)
}

spec fn pickup_time(route: Route, roads: Roads, ride: Ride, pickup: Int) -> Int {
  ready_after(route, roads, pickup) + drive(roads, place_after(route, pickup), ride.from)
}

spec fn pickup_lag(route: Route, roads: Roads, ride: Ride, pickup: Int) -> Int {
  lag(route, roads, ride.from, pickup_time(route, roads, ride, pickup) + ride.stop_seconds, pickup)
}

spec fn dropoff_time(route: Route, roads: Roads, ride: Ride, pickup: Int, dropoff: Int) -> Int {
  if dropoff == pickup {
    pickup_time(route, roads, ride, pickup) + ride.stop_seconds + drive(roads, ride.from, ride.to)
  } else {
    ready_after(route, roads, dropoff)
      + pickup_lag(route, roads, ride, pickup)
      + drive(roads, place_after(route, dropoff), ride.to)
  }
}

spec fn dropoff_lag(route: Route, roads: Roads, ride: Ride, pickup: Int, dropoff: Int) -> Int {
  lag(
    route,
    roads,
    ride.to,
    dropoff_time(route, roads, ride, pickup, dropoff) + ride.stop_seconds,
    dropoff,
  )
}

// Whether the stops in this range could all be this many seconds later, and still be on time.
spec fn can_slip(route: Route, roads: Roads, first: Int, end: Int, seconds: Int) -> Bool {
  every at, stop in route.stops {
    if first <= at < end { planned(route, roads, at) + seconds <= promised(stop) }
  }
}

// Whether there's room for the party on the way to each stop in this range.
spec fn can_carry(route: Route, ride: Ride, first: Int, end: Int) -> Bool {
  every at in 0..=route.stops.size {
    if first <= at < end {
      seats_taken(route.stops[at..]) + ride.party.seats <= route.room.seats
        and spaces_taken(route.stops[at..]) + ride.party.wheelchairs <= route.room.wheelchairs
    }
  }
}

spec fn dropoffs_from(route: Route, at: Int) -> Int {
  decreases route.stops.size - at

  stop = route.stops.get(at) else return 0
  dropoffs_from(route, at + 1) + if stop.action is :dropoff { 1 } else { 0 }
}

spec fn quick_fits(route: Route, roads: Roads, wish: Wish, pickup: Int, dropoff: Int) -> Bool {
  ride = wish.ride
  picked_up = pickup_time(route, roads, ride, pickup)
  arrived = dropoff_time(route, roads, ride, pickup, dropoff)
  0 <= pickup <= dropoff <= route.stops.size
    and (pickup > 0 or route.stops.is_empty() or route.is_tentative)
    and can_carry(route, ride, pickup, dropoff + 1)
    and can_slip(route, roads, 0, pickup, 0)
    and can_slip(route, roads, pickup, dropoff, pickup_lag(route, roads, ride, pickup))
    and can_slip(
      route,
      roads,
      dropoff,
      route.stops.size,
      dropoff_lag(route, roads, ride, pickup, dropoff),
    )
    and picked_up <= ride.pickup_by
    and arrived <= ride.arrive_by
    and arrived - picked_up <= wish.longest_ride
}

spec fn quick_cost(route: Route, roads: Roads, ride: Ride, pickup: Int, dropoff: Int) -> Int {
  dropoff_time(route, roads, ride, pickup, dropoff)
    + pickup_lag(route, roads, ride, pickup) * (
      dropoffs_from(route, pickup) - dropoffs_from(route, dropoff)
    )
    + dropoff_lag(route, roads, ride, pickup, dropoff) * dropoffs_from(route, dropoff)
}

spec fn is_tail(tail: Tail, route: Route, times: [Int], at: Int) -> Bool {
  0 <= at <= route.stops.size
    and times.size == route.stops.size
    and tail.seats == seats_taken(route.stops[at..])
    and tail.wheelchairs == spaces_taken(route.stops[at..])
    and tail.dropoffs == dropoffs_from(route, at)
    and (every i in at..times.size { tail.slack <= promised(route.stops[i]) - times[i] })
    and (tail.slack == Int.max_value()
      or any i in at..times.size { tail.slack == promised(route.stops[i]) - times[i] })
}

spec fn comes_before(spot: Spot, pickup: Int, dropoff: Int) -> Bool {
  spot.pickup < pickup or (spot.pickup == pickup and spot.dropoff < dropoff)
}

spec fn is_quick_fit(fit: Fit, route: Route, roads: Roads, wish: Wish) -> Bool {
  quick_fits(route, roads, wish, fit.spot.pickup, fit.spot.dropoff)
    and fit.cost == quick_cost(route, roads, wish.ride, fit.spot.pickup, fit.spot.dropoff)
    and fit.pickup_at == pickup_time(route, roads, wish.ride, fit.spot.pickup)
    and fit.arrive_at == dropoff_time(route, roads, wish.ride, fit.spot.pickup, fit.spot.dropoff)
}

// Whether `best` is the best of the spots that come before this one.
spec fn is_best_before(
  best: Fit?,
  route: Route,
  roads: Roads,
  wish: Wish,
  pickup: Int,
  dropoff: Int,
) -> Bool {
  (if best is some(fit) {
    is_quick_fit(fit, route, roads, wish) and comes_before(fit.spot, pickup, dropoff)
  })
    and every spot: Spot {
      if comes_before(spot, pickup, dropoff)
          and quick_fits(route, roads, wish, spot.pickup, spot.dropoff) {
        best is some(fit)
          and wins(fit, spot, quick_cost(route, roads, wish.ride, spot.pickup, spot.dropoff))
      }
    }
}

proof fn new_arrival(route: Route, roads: Roads, ride: Ride, spot: Spot, at: Int) {
  require spot.dropoff <= route.stops.size and 0 <= at < route.stops.size + 2
  decreases at
  claim reaches(route, roads, with_ride(route.stops, ride, spot), at)
    == if at < spot.pickup {
      planned(route, roads, at)
    } else if at == spot.pickup {
      pickup_time(route, roads, ride, spot.pickup)
    } else if at <= spot.dropoff {
      planned(route, roads, at - 1) + pickup_lag(route, roads, ride, spot.pickup)
    } else if at == spot.dropoff + 1 {
      dropoff_time(route, roads, ride, spot.pickup, spot.dropoff)
    } else {
      planned(route, roads, at - 2) + dropoff_lag(route, roads, ride, spot.pickup, spot.dropoff)
    }

  if at > 0 { new_arrival(route, roads, ride, spot, at - 1) }
}

proof fn new_load(stops: [Stop], ride: Ride, spot: Spot, at: Int) {
  require spot.dropoff <= stops.size and 0 <= at <= stops.size + 2
  decreases stops.size + 2 - at

  spec rest = with_ride(stops, ride, spot)[at..]
  claim if at <= spot.pickup {
    seats_taken(rest) == seats_taken(stops[at..])
      and spaces_taken(rest) == spaces_taken(stops[at..])
  } else if at <= spot.dropoff + 1 {
    seats_taken(rest) == seats_taken(stops[at - 1..]) + ride.party.seats
      and spaces_taken(rest) == spaces_taken(stops[at - 1..]) + ride.party.wheelchairs
  } else {
    seats_taken(rest) == seats_taken(stops[at - 2..])
      and spaces_taken(rest) == spaces_taken(stops[at - 2..])
  }

  if at < stops.size + 2 { new_load(stops, ride, spot, at + 1) }
}

proof fn new_total(route: Route, roads: Roads, ride: Ride, spot: Spot, count: Int) {
  require spot.dropoff <= route.stops.size and 0 <= count <= route.stops.size + 2
  decreases count

  spec on_the_way = pickup_lag(route, roads, ride, spot.pickup)
  spec afterward = dropoff_lag(route, roads, ride, spot.pickup, spot.dropoff)
  claim total_arrivals(route, roads, with_ride(route.stops, ride, spot), count)
    == if count <= spot.pickup {
      total_arrivals(route, roads, route.stops, count)
    } else if count <= spot.dropoff + 1 {
      total_arrivals(route, roads, route.stops, count - 1)
        + on_the_way * (dropoffs_from(route, spot.pickup) - dropoffs_from(route, count - 1))
    } else {
      total_arrivals(route, roads, route.stops, count - 2)
        + dropoff_time(route, roads, ride, spot.pickup, spot.dropoff)
        + on_the_way * (dropoffs_from(route, spot.pickup) - dropoffs_from(route, spot.dropoff))
        + afterward * (dropoffs_from(route, spot.dropoff) - dropoffs_from(route, count - 2))
    }

  if count > 0 {
    new_total(route, roads, ride, spot, count - 1)
    new_arrival(route, roads, ride, spot, count - 1)
  }
}

proof fn quick_room(route: Route, ride: Ride, spot: Spot) {
  require spot.dropoff <= route.stops.size
  claim is_within(route.room, with_ride(route.stops, ride, spot))
    == can_carry(route, ride, spot.pickup, spot.dropoff + 1)

  spec stops = with_ride(route.stops, ride, spot)
  if can_carry(route, ride, spot.pickup, spot.dropoff + 1) {
    prove every at in 0..stops.size {
      seats_taken(stops[at..]) <= route.room.seats
        and spaces_taken(stops[at..]) <= route.room.wheelchairs
    } by {
      new_load(route.stops, ride, spot, at)
    }
  }

  if is_within(route.room, stops) {
    prove every at in spot.pickup..=spot.dropoff {
      seats_taken(route.stops[at..]) + ride.party.seats <= route.room.seats
        and spaces_taken(route.stops[at..]) + ride.party.wheelchairs <= route.room.wheelchairs
    } by {
      new_load(route.stops, ride, spot, at + 1)
    }
  }
}

proof fn quick_is_right(route: Route, roads: Roads, wish: Wish, spot: Spot) {
  require spot.dropoff <= route.stops.size

  spec stops = with_ride(route.stops, wish.ride, spot)
  claim is_allowed(route, roads, wish, spot)
    == quick_fits(route, roads, wish, spot.pickup, spot.dropoff)
  claim cost_at(route, roads, wish.ride, spot)
    == quick_cost(route, roads, wish.ride, spot.pickup, spot.dropoff)
  claim reaches(route, roads, stops, spot.pickup)
    == pickup_time(route, roads, wish.ride, spot.pickup)
  claim reaches(route, roads, stops, spot.dropoff + 1)
    == dropoff_time(route, roads, wish.ride, spot.pickup, spot.dropoff)

  quick_room(route, wish.ride, spot)
  new_total(route, roads, wish.ride, spot, stops.size)
  new_arrival(route, roads, wish.ride, spot, spot.pickup)
  new_arrival(route, roads, wish.ride, spot, spot.dropoff + 1)
  if quick_fits(route, roads, wish, spot.pickup, spot.dropoff) {
    prove every at in 0..stops.size { reaches(route, roads, stops, at) <= promised(stops[at]) } by {
      new_arrival(route, roads, wish.ride, spot, at)
    }
  }

  if is_on_time(roads, route.origin, route.leaves, stops) {
    prove every at, stop in route.stops {
      planned(route, roads, at)
          + (if at < spot.pickup {
            0
          } else if at < spot.dropoff {
            pickup_lag(route, roads, wish.ride, spot.pickup)
          } else {
            dropoff_lag(route, roads, wish.ride, spot.pickup, spot.dropoff)
          })
        <= promised(stop)
    } by {
      spec moved = if at < spot.pickup { at } else if at < spot.dropoff { at + 1 } else { at + 2 }
      new_arrival(route, roads, wish.ride, spot, moved)
    }
  }
}

proof fn best_of_all(best: Fit?, route: Route, roads: Roads, wish: Wish) {
  require is_best_before(best, route, roads, wish, route.stops.size + 1, 0)
  claim is_best_fit(best, route, roads, wish)

  if best is some(fit) { quick_is_right(route, roads, wish, fit.spot) }
  prove every spot: Spot {
    if is_allowed(route, roads, wish, spot) {
      best is some(fit) and wins(fit, spot, cost_at(route, roads, wish.ride, spot))
    }
  } by {
    quick_is_right(route, roads, wish, spot)
  }
}

import random
import ./campus { Room }
import ./samples { one_road, parked_van, ride }

fn patient(wanted: Ride) -> Wish { Wish { ride: wanted, longest_ride: 9000 } }

test "a ride that's on the way is carried along" {
  var route = parked_van()
  expect route.insert(one_road(), ride(1, 1, 4), Spot { pickup: 0, dropoff: 0 })
  expect best_fit(route, one_road(), patient(ride(2, 2, 3)))
    == Fit { spot: Spot { pickup: 1, dropoff: 1 }, pickup_at: 130, arrive_at: 200, cost: 220 }
}

test "vans are ranked by cost, and those that can't take the ride are left out" {
  room = Room { seats: 3, wheelchairs: 0 }
  routes = [
    Route.new(room, 0, 0),
    Route.new(Room { seats: 1, wheelchairs: 0 }, 3, 0),
    Route.new(room, 4, 0),
    Route.new(room, 2, 0),
  ]

  ranked = rank(routes, one_road(), patient(ride(1, 3, 0, seats: 2)))
  expect ranked.map(candidate => candidate.van) == [2, 3, 0]
}

fn total_arrival_time(route: Route, roads: Roads) -> Int {
  var total = 0
  for at, time in route.arrivals(roads) {
    if route.stops[at].action is :dropoff { total += time }
  }

  total
}

// Makes every insertion for real, and measures the route that results.
fn slow_best_fit(route: Route, roads: Roads, wish: Wish) -> Fit? {
  var fits = List<Fit>()
  for pickup in 0..=route.stops.size {
    for dropoff in pickup..=route.stops.size {
      var tried = copy route
      spot = Spot { pickup, dropoff }
      if not tried.insert(roads, wish.ride, spot) { continue }
      times = tried.arrivals(roads)
      if times[dropoff + 1] - times[pickup] > wish.longest_ride { continue }
      cost = total_arrival_time(tried, roads) - total_arrival_time(route, roads)
      fits.push(Fit { spot, pickup_at: times[pickup], arrive_at: times[dropoff + 1], cost })
    }
  }

  fits.min_by(fit => fit.cost)
}

// The numbers are small, so that ties and promises that are only just kept are common. The table
// isn't symmetric.
test "the search agrees with trying every insertion" (seed: u32) {
  var rng = random.new(seed)
  roads = Roads.new(List.filled_by(4, from => List.filled_by(4, to => if from == to {
    0
  } else {
    rng.below(9)
  })))

  parked = Route.new(Room { seats: 4, wheelchairs: 1 }, 0, 0)
  var route = each(parked, parked.to_plan())
  for number in 0..30 {
    pickup_by = route.leaves + rng.below(50)
    wish = Wish {
      ride: Ride {
        number,
        from: rng.below(4),
        to: rng.below(4),
        party: Room { seats: rng.below(3), wheelchairs: rng.below(2) },
        stop_seconds: rng.below(3),
        pickup_by,
        arrive_by: pickup_by + rng.below(30),
      },
      longest_ride: rng.below(30),
    }

    found = best_fit(route, roads, wish)
    expect found == slow_best_fit(route, roads, wish)
    if found is some(fit) { expect route.insert(roads, wish.ride, fit.spot) }
    if rng.below(6) == 0 { route.delay(rng.below(6)) }
    if rng.below(2) == 0 and route.stops.first() is some(next) {
      route.finish(next.ride.number, next.action, route.arrivals(roads)[0])
    }
  }
}

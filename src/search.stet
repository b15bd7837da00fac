// Looks for the best place for a ride in a route. It only proposes: Route.insert checks the rules.
import ./campus { Place, Roads }
import ./route { Ride, Route, Spot }

// A ride to find a place for, and the most time that may pass from its pickup to its drop-off.
pub data Wish { ride: Ride, longest_ride: Int }

// `cost` is when the new party arrives, plus all the time that it adds to other parties' arrivals.
pub data Fit { spot: Spot, pickup_at: Int, arrive_at: Int, cost: Int }

// Totals for the stops from some point to the end, so that trying a spot needn't walk them.
data Tail {
  seats: Int = 0,  // in use on the way to the first of them
  wheelchairs: Int = 0,
  dropoffs: Int = 0,
  slack: Int = Int.max_value(),  // how much later they could all be, and still be on time
}

fn tails(route: Route, times: [Int]) -> List<Tail> {
  var all = List.filled(route.stops.size + 1, Tail {})
  for at, stop in reverse route.stops {
    rest = all[at + 1]
    all[at] = Tail {
      seats: rest.seats + stop.seats_freed(),
      wheelchairs: rest.wheelchairs + stop.spaces_freed(),
      dropoffs: rest.dropoffs + if stop.action is :dropoff { 1 } else { 0 },
      slack: min(rest.slack, stop.promise() - times[at]),
    }
  }

  all
}

// Returns the cheapest spot that keeps every rule, and the earliest of those if there's a tie.
pub fn best_fit(route: Route, roads: Roads, wish: Wish) -> Fit? {
  ride = wish.ride
  stops = route.stops[..]
  times = route.arrivals(roads)
  tail = tails(route, times)
  var best: Fit? = none

  earliest = if route.has_next_stop() { 1 } else { 0 }
  for pickup in earliest..=stops.size {
    var place: Place = route.origin, ready = route.leaves
    if pickup > 0 {
      before = stops[pickup - 1]
      if times[pickup - 1] > before.promise() { break }
      place = before.place()
      ready = times[pickup - 1] + before.ride.stop_seconds
    }

    pickup_at = ready + roads.between(place, ride.from)
    if pickup_at > ride.pickup_by { continue }
    arrive_by = min(ride.arrive_by, pickup_at + wish.longest_ride)
    place = ride.from
    ready = pickup_at + ride.stop_seconds

    // Each round tries the drop-off here, and then carries the party past one more stop.
    var added_on_the_way = 0
    for dropoff in pickup..=stops.size {
      rest = tail[dropoff]
      if rest.seats + ride.party.seats > route.room.seats { break }
      if rest.wheelchairs + ride.party.wheelchairs > route.room.wheelchairs { break }

      arrive_at = ready + roads.between(place, ride.to)
      shift = match stops.get(dropoff) {
        some(after) =>
          arrive_at + ride.stop_seconds + roads.between(ride.to, after.place()) - times[dropoff]
        none => 0
      }

      cost = arrive_at + added_on_the_way + shift * rest.dropoffs
      if arrive_at <= arrive_by
          and shift <= rest.slack
          and cost < (best?.cost else Int.max_value()) {
        best = Fit { spot: Spot { pickup, dropoff }, pickup_at, arrive_at, cost }
      }

      passed = stops.get(dropoff) else break
      time = ready + roads.between(place, passed.place())
      if time > passed.promise() { break }
      if passed.action is :dropoff { added_on_the_way += time - times[dropoff] }
      place = passed.place()
      ready = time + passed.ride.stop_seconds
    }
  }

  best
}

// A van that can take a ride, by its position in the fleet.
pub data Candidate { van: Size, cost: Int }

// Lists the vans that can take the ride, cheapest first, and in the fleet's order if there's a tie.
pub fn rank(routes: [Route], roads: Roads, wish: Wish) -> List<Candidate> {
  var candidates = List<Candidate>()
  for van, route in routes {
    if best_fit(route, roads, wish) is some(fit) {
      candidates.push(Candidate { van, cost: fit.cost })
    }
  }

  candidates.sorted_by(candidate => candidate.cost)
}

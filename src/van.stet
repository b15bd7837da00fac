// A van's route, and the offers that are being held on it.
import ./campus { Place, Roads, Seconds }
import ./route {
  Action, Ride, Route, Spot, Stop, adding_keeps_order, has_both_stops, is_added, is_on_time,
  is_within, serves, with_ride,
}
import ./search { Wish }

// `route` has the accepted rides, and is what the driver sees. `plan` has the held ones as well,
// and is what new offers have to fit into. So an offer keeps its room, but sends the van nowhere.
pub type Van {
  pub readonly route: Route,
  pub readonly plan: Route,
  pub readonly revision: Int = 0,
  pub readonly held: Held,
}
  // The plan is the driver's route, in its order, with both stops of each held offer and no others.
  claim is_built_on(@plan, @route)
  claim has_offers(@plan.stops, @route.stops, @held, [])
  claim are_apart(@route.stops, @held)
  // The revision tells a search whether its copy of the plan is still good.
  claim every method {
    @revision > old @revision or (@revision == old @revision and @plan == old @plan)
  }
  // An offer may go ahead of all the others just when the driver has no next stop.
  claim not @route.is_tentative and @plan.is_tentative == @route.stops.is_empty()
  claim @route.stops.is_empty() or @plan.stops.first() == @route.stops.first()
  // Only accepting an offer gives the driver a new stop.
  claim every method except [accept] {
    every stop in @route.stops { (old @route.stops).has(stop) }
  }
  // Only a driver's own report takes a stop away, or changes the next one. `report` says which.
  claim every method except [report] {
    (every stop in old @route.stops { @route.stops.has(stop) })
      and ((old @route.stops).is_empty() or @route.stops.first() == (old @route.stops).first())
  }
  claim every method except [accept, report] { @route.stops == old @route.stops }
  claim every method { @route.room == old @route.room }

// The rides that are on offer, by number, from the oldest offer to the newest.
pub type Held = Map<Int, Ride>

spec fn is_built_on(plan: Route, route: Route) -> Bool {
  plan.room == route.room
    and plan.origin == route.origin
    and plan.leaves == route.leaves
    and plan.stops.filter(stop => route.stops.has(stop)) == route.stops
}

// Whether what the plan adds to the route is just the held rides that aren't left out.
spec fn has_offers(plan: [Stop], route: [Stop], held: Held, left_out: [Int]) -> Bool {
  (every number, ride in held { left_out.has(number) or has_both_stops(plan, ride) })
    and (every stop in plan {
      route.has(stop)
        or (held.get(stop.ride.number) == stop.ride and not left_out.has(stop.ride.number))
    })
}

// No ride is both accepted and on offer.
spec fn are_apart(route: [Stop], held: Held) -> Bool {
  (every number, ride in held { ride.number == number })
    and (every stop in route { not held.has(stop.ride.number) })
}

// Whether an earlier plan has both stops of each held ride.
spec fn remembers(earlier: [Stop], held: Held) -> Bool {
  (every _, ride in held { has_both_stops(earlier, ride) })
    and (every stop in earlier {
      held.get(stop.ride.number) is none or held.get(stop.ride.number) == stop.ride
    })
}

// Whether the ride could go at some spot in this route, with every promise kept.
spec fn could_take(route: Route, roads: Roads, ride: Ride) -> Bool {
  not serves(route.stops, ride.number) and any spot: Spot {
    spot.dropoff <= route.stops.size
      and (spot.pickup > 0 or route.stops.is_empty() or route.is_tentative)
      and is_within(route.room, with_ride(route.stops, ride, spot))
      and is_on_time(roads, route.origin, route.leaves, with_ride(route.stops, ride, spot))
  }
}

// Each offer that was held is still held on the same terms, or else is among the displaced.
pub spec fn accounts_for(before: Held, after: Held, displaced: [Int]) -> Bool {
  (every number: Int {
    after.get(number) == if displaced.has(number) { none } else { before.get(number) }
  }) and (every number in displaced { before.has(number) })
}

// Whether a driver who has this route could make these stops, and keep every rule.
spec fn can_follow(route: Route, roads: Roads, stops: [Stop]) -> Bool {
  stops.filter(stop => route.stops.has(stop)) == route.stops
    and (route.stops.is_empty() or stops.first() == route.stops.first())
    and is_within(route.room, stops)
    and is_on_time(roads, route.origin, route.leaves, stops)
}

pub type Report =
  | delayed(Seconds)
  | passing(Place)
  | finished(number: Int, Action)
  | missing(number: Int)

pub spec fn Report.ends(self, number: Int) -> Bool {
  self is :finished(ended, :dropoff) | :missing(ended) and ended == number
}

// The held rides that a change has left no room for, by number.
pub type Displaced = List<Int>

pub spec fn is_distinct(numbers: [Int]) -> Bool {
  every j in 0..numbers.size {
    every i in 0..j { numbers[i] != numbers[j] }
  }
}

// While a van holds an offer, its plan gets it to every stop by that stop's promise.
pub spec fn Van.can_keep_offers(self, roads: Roads) -> Bool {
  @held.is_empty() or is_on_time(roads, @plan.origin, @plan.leaves, @plan.stops)
}

pub fn Van.new(parked: Route) -> Van {
  proved require not parked.is_tentative
  claim result.route == parked and result.held.is_empty()

  Van { route: parked, plan: parked.to_plan(), held: Map() }
}

// Keeps room for a ride, or returns false if it doesn't fit at this spot in the plan.
pub fn Van.hold(edit self, roads: Roads, ride: Ride, spot: Spot) -> Bool {
  // A spot is refused only for a promise, the seats, or a next stop that the driver really has.
  claim result
    == old (spot.dropoff <= @plan.stops.size
      and (spot.pickup > 0 or @route.stops.is_empty())
      and (every stop in @plan.stops { stop.ride.number != ride.number })
      and is_within(@plan.room, with_ride(@plan.stops, ride, spot))
      and is_on_time(roads, @plan.origin, @plan.leaves, with_ride(@plan.stops, ride, spot)))
  claim if result { @can_keep_offers(roads) } else { identical(self, old self) }
  claim if result {
    every number: Int {
      @held.get(number) == if number == ride.number { ride } else { (old @held).get(number) }
    }
  }

  if not @plan.insert(roads, ride, spot) { return false }
  proof adding_keeps_order(@route.stops, old @plan.stops, @plan.stops, ride)
  @held[ride.number] = ride
  @revision += 1
  true
}

pub fn Van.release(edit self, roads: Roads, number: Int) -> Displaced {
  claim @can_keep_offers(roads) and is_distinct(result)
  claim if (old @held).has(number) {
    accounts_for(old @held, @held, result + [number]) and not result.has(number)
  }

  @held.retain((other, _) => other != number)
  @revision += 1
  replan(edit @plan, edit @held, @route, roads)
}

// Moves a held ride to the driver's route. It's checked again there, without the other offers. If
// it doesn't fit after all, it's among the displaced.
pub fn Van.accept(edit self, roads: Roads, number: Int) -> Displaced {
  claim @route.stops == old @route.stops
    or is_on_time(roads, @route.origin, @route.leaves, @route.stops)
  claim @route.origin == old @route.origin and @route.leaves == old @route.leaves
  claim result.has(number) or any stop in @route.stops { stop.ride.number == number }
  claim @can_keep_offers(roads) and is_distinct(result)
  claim if (old @held).has(number) { accounts_for(old @held, @held, result + [number]) }

  // The driver gets the ride on the terms that were offered, or not at all.
  claim if result.has(number) {
    @route.stops == old @route.stops
  } else {
    (old @held).get(number) is some(ride)
      and is_added(old @route.stops, @route.stops, ride)
      and is_on_time(roads, @route.origin, @route.leaves, @route.stops)
  }

  // A student who accepts is only turned away if the driver's route has no spot for them.
  claim if result.has(number) and (old @held).get(number) is some(ride) {
    not could_take(old @route, roads, ride)
  }

  at = @plan.find(number, :pickup) else panic("a held ride is in the plan")
  ride = @plan.stops[at].ride
  fits = place(edit @route, roads, ride, @plan)
  @held.retain((other, _) => other != number)
  @revision += 1
  var displaced = replan(edit @plan, edit @held, @route, roads)
  if not fits { displaced.push(number) }
  displaced
}

pub fn Van.report(edit self, roads: Roads, report: Report, now: Int) -> Displaced {
  // A report takes away the stops that it's about, and no others.
  claim if report is :delayed(_) | :passing(_) { succeeds and @route.stops == old @route.stops }
  claim if succeeds and report is :finished(number, action) {
    any at, stop in old @route.stops {
      stop.ride.number == number
        and stop.action == action
        and @route.stops == (old @route.stops).without(at)
    }
  }

  claim if succeeds and report is :missing(number) {
    @route.stops == (old @route.stops).filter(stop => stop.ride.number != number)
  }

  // A ride leaves the van when it's dropped off or missing, and then leaves no stop behind.
  claim if succeeds {
    every number: Int {
      if report.ends(number) {
        serves(old @route.stops, number) and not serves(@route.stops, number)
      } else {
        serves(@route.stops, number) == serves(old @route.stops, number)
      }
    }
  }

  claim if fails { identical(self, old self) }
  claim if succeeds {
    @can_keep_offers(roads) and is_distinct(result) and accounts_for(old @held, @held, result)
  }

  match report {
    :delayed(seconds) => @route.delay(seconds)
    :passing(place) => @route.locate(place, now)
    :finished(number, action) => @route.finish(number, action, now)
    :missing(number) => @route.abandon(number, now)
  }

  @revision += 1
  replan(edit @plan, edit @held, @route, roads)
}

pub fn Van.catch_up(edit self, roads: Roads, now: Int) -> Displaced {
  claim if (old self).can_keep_offers(roads) { @can_keep_offers(roads) }
  claim is_distinct(result) and accounts_for(old @held, @held, result)

  @route.catch_up(roads, now)
  if @route.leaves == @plan.leaves { return [] }
  @revision += 1
  replan(edit @plan, edit @held, @route, roads)
}

// Builds the plan again from the route and the held rides.
fn replan(edit plan: Route, edit held: Held, route: Route, roads: Roads) -> Displaced {
  proved require remembers(plan.stops, held) and are_apart(route.stops, held)
  claim is_built_on(plan, route) and has_offers(plan.stops, route.stops, held, [])
  claim are_apart(route.stops, held)
    and is_distinct(result)
    and accounts_for(old held, held, result)
  claim held.is_empty() or is_on_time(roads, plan.origin, plan.leaves, plan.stops)
  claim plan.is_tentative == route.stops.is_empty()
  claim route.stops.is_empty() or plan.stops.first() == route.stops.first()

  // No offer is moved or withdrawn while the van can still follow what's left of its plan.
  spec rest =
    (old plan).stops.filter(stop => route.stops.has(stop) or (old held).has(stop.ride.number))
  claim if can_follow(route, roads, rest) { result.is_empty() and plan.stops == rest }

  earlier = replace(edit plan, route.to_plan())
  displaced = if plan.is_tentative {
    place_by_age(edit plan, roads, held, earlier)
  } else {
    place_by_pickup(edit plan, roads, held, earlier)
  }

  if not displaced.is_empty() { held.retain((number, _) => not displaced.has(number)) }
  displaced
}

// Once the driver has a next stop, the held rides go back in the order of their pickups.
fn place_by_pickup(edit plan: Route, roads: Roads, held: Held, earlier: Route) -> Displaced {
  proved require plan.has_next_stop()
  proved require remembers(earlier.stops, held) and are_apart(plan.stops, held)
  claim is_built_on(plan, old plan) and has_offers(plan.stops, old plan.stops, held, result)
  claim is_distinct(result) and every number in result { held.has(number) }
  claim plan.stops == old plan.stops or is_on_time(roads, plan.origin, plan.leaves, plan.stops)
  claim plan.has_next_stop() and plan.stops.first() == (old plan.stops).first()

  var displaced = List<Int>()
  for at, stop in earlier.stops {
    invariant every number in displaced { held.has(number) and not serves(plan.stops, number) }
    invariant every number in displaced { serves(earlier.stops[..at], number) }
    invariant every done in earlier.stops[..at] {
      if done.action is :pickup and held.has(done.ride.number) {
        displaced.has(done.ride.number) or has_both_stops(plan.stops, done.ride)
      }
    }

    invariant every planned in plan.stops {
      (old plan.stops).has(planned)
        or (held.get(planned.ride.number) == planned.ride
          and serves(earlier.stops[..at], planned.ride.number))
    }

    if stop.action is :dropoff or not held.has(stop.ride.number) { continue }
    spec before = plan.stops
    if place(edit plan, roads, stop.ride, earlier) {
      proof adding_keeps_order(old plan.stops, before, plan.stops, stop.ride)
    } else {
      displaced.push(stop.ride.number)
    }
  }

  displaced
}

// On a parked van the oldest offer goes back first. One offer's stop can be a shortcut to
// another's, so as many as possible go back together, just as they were.
fn place_by_age(edit plan: Route, roads: Roads, held: Held, earlier: Route) -> Displaced {
  proved require plan.is_tentative and plan.stops.is_empty()
  proved require remembers(earlier.stops, held) and are_apart([], held)
  claim plan.is_tentative
  claim is_built_on(plan, old plan) and has_offers(plan.stops, [], held, result)
  claim is_distinct(result) and every number in result { held.has(number) }
  claim plan.stops == old plan.stops or is_on_time(roads, plan.origin, plan.leaves, plan.stops)

  var waiting = held.keys(), together = held.size
  while together > 0 and not plan.restore(roads, earlier, Set.of(waiting[..together])) {
    together -= 1
  }

  waiting.remove_range(0, together)
  var at = 0
  while at < waiting.size {
    invariant has_offers(plan.stops, [], held, waiting)
    invariant is_distinct(waiting)

    ride = held[waiting[at]]
    if not place(edit plan, roads, ride, earlier) {
      at += 1
      continue
    }

    // Only a shortcut can make room for an older offer that didn't fit.
    _ = waiting.remove(at)
    if at > 0 and is_shortcut(roads, ride, plan.origin, earlier.stops) { at = 0 }
  }

  waiting
}

// Whether one of the ride's stops is on a quicker way between any two of these places.
fn is_shortcut(roads: Roads, ride: Ride, origin: Place, stops: [Stop]) -> Bool {
  places = Set.of(stops.map(stop => stop.place()) + [origin]).keys()
  [ride.from, ride.to].any(via => places.any(from => places.any(to => {
    roads.between(from, via) + ride.stop_seconds + roads.between(via, to) < roads.between(from, to)
  })))
}

// Puts a ride where it was in the earlier plan, or else at the best spot that keeps its promises.
fn place(edit target: Route, roads: Roads, ride: Ride, earlier: Route) -> Bool {
  claim result or not could_take(old target, roads, ride)
  claim target.room == old target.room
    and target.origin == old target.origin
    and target.leaves == old target.leaves
  claim target.is_tentative == old target.is_tentative
  claim if (old target).has_next_stop() { target.stops.first() == (old target.stops).first() }
  claim if result {
    is_added(old target.stops, target.stops, ride)
  } else {
    target.stops == old target.stops
  }

  claim if result {
    is_on_time(roads, target.origin, target.leaves, target.stops)
  }

  if target.insert(roads, ride, same_spot(target, earlier, ride.number)) { return true }
  wish = Wish { ride, longest_ride: ride.arrive_by - target.leaves }
  fit = search.best_fit(target, roads, wish) else return false
  target.insert(roads, ride, fit.spot)
}

fn same_spot(target: Route, earlier: Route, number: Int) -> Spot {
  present = Set.of(target.stops.map(stop => (stop.ride.number, stop.action)))
  var pickup = 0, passed = 0
  for stop in earlier.stops {
    if stop.ride.number == number {
      if stop.action is :dropoff { break }
      pickup = passed
    } else if present.has((stop.ride.number, stop.action)) {
      passed += 1
    }
  }

  Spot { pickup, dropoff: passed }
}

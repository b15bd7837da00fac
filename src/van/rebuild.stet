// After any change to a van's route, its plan starts again from that route, and the offers are
// added back. First they're tried all at once, just where they were. If that fails, they're tried
// one at a time, and may move. Any that are left over are displaced.
part of van

// Builds the van's plan again, in place, from the route and the held rides.
fn rebuild_plan(edit plan: Route, edit held: Held, route: Route, roads: Roads) -> Displaced {
  proved require remembers(plan.stops, held) and are_apart(route.stops, held)

  // The offers are put back from the van's own last plan.
  spec rest = rest_of(old plan.stops, route.stops, old held)
  claim if can_follow(route, roads, rest) { result.is_empty() and plan.stops == rest }

  earlier = replace(edit plan, route.to_plan())
  add_or_displace(edit plan, edit held, route, roads, earlier.stops)
}

// Adds the held rides to a plan that has just the route, and gives up those that don't fit. A
// resize calls this itself, since it has to change the earlier plan's sizes first.
fn add_or_displace(
  edit plan: Route,
  edit held: Held,
  route: Route,
  roads: Roads,
  earlier: [Stop],
) -> Displaced {
  proved require plan == route.to_plan() and is_paired(earlier)
  proved require remembers(earlier, held) and are_apart(route.stops, held)
  claim is_built_on(plan, route) and has_offers(plan.stops, route.stops, held, [])
  claim are_apart(route.stops, held)
    and is_distinct(result)
    and accounts_for(old held, held, result)
  claim held.is_empty() or is_on_time(roads, plan.origin, plan.leaves, plan.stops)
  claim plan.is_tentative == route.stops.is_empty()
  claim route.stops.is_empty() or plan.stops.first() == route.stops.first()

  // No offer is moved or withdrawn while the van can still follow what's left of its plan.
  spec rest = rest_of(earlier, route.stops, old held)
  claim if can_follow(route, roads, rest) { result.is_empty() and plan.stops == rest }

  var waiting = add_all_at_once(edit plan, roads, held, earlier)

  // Behind a driver's next stop, an offer that has to move only gets the room that the rest leave.
  if plan.has_next_stop() {
    add_one_at_a_time(edit plan, edit waiting, route, roads, held, earlier, may_move: false)
  }

  add_one_at_a_time(edit plan, edit waiting, route, roads, held, earlier, may_move: true)
  if not waiting.is_empty() { held.retain((number, _) => not waiting.has(number)) }
  waiting
}

// Puts all the offers back just as they were, if they fit. If not, returns them, oldest first.
fn add_all_at_once(edit plan: Route, roads: Roads, held: Held, earlier: [Stop]) -> List<Int> {
  proved require is_paired(earlier) and remembers(earlier, held) and are_apart(plan.stops, held)
  claim is_part_built(plan, old plan, roads, held, result)
  claim plan.is_tentative == old plan.is_tentative
  spec rest = rest_of(earlier, old plan.stops, held)
  claim if can_follow(old plan, roads, rest) { result.is_empty() and plan.stops == rest }

  if held.is_empty() { return [] }
  numbers = Set.of(held.keys())
  proof filter_same(
    earlier,
    stop => plan.stops.has(stop) or numbers.has(stop.ride.number),
    stop => plan.stops.has(stop) or held.has(stop.ride.number),
  )

  if plan.restore(roads, earlier, numbers) { [] } else { held.keys() }
}

// Puts each waiting offer that fits back in the plan, oldest first, and leaves the others waiting.
fn add_one_at_a_time(
  edit plan: Route,
  edit waiting: List<Int>,
  route: Route,
  roads: Roads,
  held: Held,
  earlier: [Stop],
  may_move: Bool,
) {
  proved require are_apart(route.stops, held) and is_part_built(plan, route, roads, held, waiting)
  proved require route.stops.is_empty() or not plan.is_tentative
  claim is_part_built(plan, route, roads, held, waiting)
  claim plan.is_tentative == old plan.is_tentative
  claim if (old waiting).is_empty() { waiting.is_empty() and plan.stops == old plan.stops }

  var at = 0
  while at < waiting.size {
    invariant is_part_built(plan, route, roads, held, waiting)

    ride = held[waiting[at]]
    spec before = plan.stops
    if not add_one(edit plan, roads, ride, earlier, may_move) {
      at += 1
      continue
    }

    proof adding_keeps_order(route.stops, before, plan.stops, ride)
    _ = waiting.remove(at)
  }
}

// Puts a ride where it was in the earlier plan, or else moves it to the best spot that keeps every
// promise.
fn add_one(edit target: Route, roads: Roads, ride: Ride, earlier: [Stop], may_move: Bool) -> Bool {
  claim if may_move and not result { not could_take(old target, roads, ride) }
  claim target.room == old target.room
    and target.origin == old target.origin
    and target.leaves == old target.leaves
  claim target.is_tentative == old target.is_tentative
  claim if (old target).has_next_stop() { target.stops.first() == (old target.stops).first() }
  claim if result {
    is_added(old target.stops, target.stops, ride)
  } else {
    target.stops == old target.stops
  }

  claim if result {
    is_on_time(roads, target.origin, target.leaves, target.stops)
  }

  if same_spot(target, earlier, ride.number) is some(spot) and target.insert(roads, ride, spot) {
    return true
  }

  if not may_move { return false }
  wish = Wish { ride, longest_ride: ride.arrive_by - target.leaves }
  fit = search.best_fit(target, roads, wish) else return false
  target.insert(roads, ride, fit.spot)
}

// Where the ride was among the target's stops. There's no such spot once their order has changed.
fn same_spot(target: Route, earlier: [Stop], number: Int) -> Spot? {
  var pickup = 0, dropoff = 0, passed = 0
  for stop in earlier {
    if stop.ride.number == number {
      if stop.action is :pickup { pickup = passed }
      dropoff = passed
    } else if target.stops.get(passed) == stop {
      passed += 1
    }
  }

  if passed == target.stops.size { Spot { pickup, dropoff } } else { none }
}

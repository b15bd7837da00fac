// Lemmas about a van's plan and its offers.
part of van

// A plan is the driver's route and the offers, so with no offers it's just the route.
proof fn plan_is_all_kept(van: Van) {
  claim rest_of(van.plan.stops, van.route.stops, van.held) == van.plan.stops
  claim if van.held.is_empty() { van.plan.stops == van.route.stops }
}

// The driver can follow the plan with any of its offers, and without the others.
proof fn offers_stand_alone(van: Van, roads: Roads, stays: fn(Int) -> Bool) {
  require is_on_time(roads, van.plan.origin, van.plan.leaves, van.plan.stops)

  spec rest = van.plan.stops.filter(stop => van.route.stops.has(stop) or stays(stop.ride.number))
  claim can_follow(van.route, roads, rest)

  spec gone = van.held.keys().filter(number => not stays(number))
  rides_can_go(van.plan, roads, van.held, gone)
  filter_same(
    van.plan.stops,
    stop => van.route.stops.has(stop) or stays(stop.ride.number),
    stop => not gone.has(stop.ride.number),
  )
  filters_combine(
    van.plan.stops,
    stop => van.route.stops.has(stop) or stays(stop.ride.number),
    stop => van.route.stops.has(stop),
    stop => van.route.stops.has(stop),
  )
}

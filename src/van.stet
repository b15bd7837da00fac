// A van's route, and the offers that are being held on it.
part van/rebuild, van/terms, proofs/van

import ./campus { Place, Roads, Seconds }
import ./route {
  Action, NewSize, Ride, Route, Spot, Stop, a_spot_needs_time, adding_keeps_order, allows_resize,
  an_allowed_resize_does_no_harm, can_follow, delays_no_other_late_stop, earliest_start,
  filters_combine, has_both_stops, is_added, is_awaited, is_no_later, is_on_time, is_paired,
  is_resized, is_within, leaving_later_is_never_sooner, only_shrinks, place_of, rides_can_go,
  serves, stays_on_time, with_ride,
}
import ./search { Wish, reaches }

// `route` has the accepted rides, and is what the driver sees. `plan` has the held ones as well,
// and is what new offers have to fit into. So an offer keeps its room, but sends the van nowhere.
pub type Van {
  pub readonly route: Route,
  pub readonly plan: Route,
  pub readonly revision: Int = 0,
  pub readonly held: Held,
  pub readonly is_in_service: Bool = true,
}
  // The plan is the driver's route, in its order, with both stops of each held offer and no others.
  claim is_built_on(@plan, @route)
  claim has_offers(@plan.stops, @route.stops, @held, [])
  claim are_apart(@route.stops, @held)
  // The revision tells a search whether its copy of the plan is still good.
  claim every method {
    @revision > old @revision or (@revision == old @revision and @plan == old @plan)
  }
  // An offer may go ahead of all the others just when the driver has no next stop.
  claim not @route.is_tentative and @plan.is_tentative == @route.stops.is_empty()
  claim @route.stops.is_empty() or @plan.stops.first() == @route.stops.first()
  // Only accepting an offer gives the driver a new stop. `resize` only changes a party's size.
  claim every method except [accept, resize] {
    every stop in @route.stops { (old @route.stops).has(stop) }
  }
  // Only a driver's report, a cancellation or a breakdown takes a stop away, or changes the next
  // one. `report` and `cancel` say which.
  claim every method except [report, cancel, resize, clear_list] {
    (every stop in old @route.stops { @route.stops.has(stop) })
      and ((old @route.stops).is_empty() or @route.stops.first() == (old @route.stops).first())
  }
  claim every method except [accept, report, cancel, resize, clear_list] {
    @route.stops == old @route.stops
  }
  claim every method { @route.room == old @route.room }
  // A van that's out of service holds no offer and gains no stop.
  claim @is_in_service or @held.is_empty()
  claim every method except [resize] {
    @is_in_service or every stop in @route.stops { (old @route.stops).has(stop) }
  }
  claim every method except [leave_service, enter_service] { @is_in_service == old @is_in_service }

// The rides that are on offer, by number, from the oldest offer to the newest.
pub type Held = Map<Int, Ride>

// News of a van, from its driver or its tracker.
pub type Report =
  | delayed(Seconds)
  | passing(Place)
  | starting(Place)
  | finished(number: Int, Action)
  | missing(number: Int)

// The held rides that a change has left no room for, by number.
pub type Displaced = List<Int>

pub fn Van.new(parked: Route) -> Van {
  proved require not parked.is_tentative
  claim result.route == parked and result.held.is_empty() and result.is_in_service

  Van { route: parked, plan: parked.to_plan(), held: Map() }
}

// Keeps room for a ride, or returns false if it doesn't fit at this spot in the plan.
pub fn Van.hold(edit self, roads: Roads, ride: Ride, spot: Spot) -> Bool {
  // In service, a van refuses a spot only for a promise, the seats, or a next stop that the driver
  // really has.
  claim result
    == old (@is_in_service
      and spot.dropoff <= @plan.stops.size
      and (spot.pickup > 0 or @route.stops.is_empty())
      and (every stop in @plan.stops { stop.ride.number != ride.number })
      and is_within(@plan.room, with_ride(@plan.stops, ride, spot))
      and is_on_time(roads, @plan.origin, @plan.leaves, with_ride(@plan.stops, ride, spot)))
  claim @route == old @route
  claim if result { (old self).is_available(roads) }
  claim if result { @can_keep_offers(roads) } else { identical(self, old self) }
  claim if result {
    every number: Int {
      @held.get(number) == if number == ride.number { ride } else { (old @held).get(number) }
    }
  }

  if not @is_in_service or not @plan.insert(roads, ride, spot) { return false }
  proof a_spot_needs_time(old @plan, roads, ride, spot)
  proof adding_keeps_order(@route.stops, old @plan.stops, @plan.stops, ride)
  @held[ride.number] = ride
  @revision += 1
  true
}

pub fn Van.release(edit self, roads: Roads, number: Int) {
  proved require @can_keep_offers(roads) and @held.has(number)
  claim @can_keep_offers(roads) and @route == old @route

  // No other offer is withdrawn or moved.
  claim accounts_for(old @held, @held, [number])
  claim @plan.stops == (old @plan.stops).filter(stop => stop.ride.number != number)

  spec before = self
  @held.retain((other, _) => other != number)
  @revision += 1
  proof offers_stand_alone(before, roads, other => @held.has(other))
  proof filter_same(
    @plan.stops,
    stop => @route.stops.has(stop) or @held.has(stop.ride.number),
    stop => stop.ride.number != number,
  )
  _ = rebuild_plan(edit @plan, edit @held, @route, roads)
}

// Moves a held ride to the driver's route, at its spot in the plan.
pub fn Van.accept(edit self, roads: Roads, number: Int) -> Displaced {
  proved require @can_keep_offers(roads) and @held.has(number)
  claim @route.origin == old @route.origin and @route.leaves == old @route.leaves
  claim @can_keep_offers(roads) and is_distinct(result)
  claim accounts_for(old @held, @held, result + [number]) and not result.has(number)

  // A student who accepts is never turned away, and rides on the terms that were offered.
  claim is_added(old @route.stops, @route.stops, (old @held)[number])
  claim is_on_time(roads, @route.origin, @route.leaves, @route.stops)

  accepted = Set.of([number])
  proof offers_stand_alone(self, roads, other => accepted.has(other))
  proof filters_combine(
    @plan.stops,
    stop => @route.stops.has(stop) or accepted.has(stop.ride.number),
    stop => stop.ride.number != number,
    stop => @route.stops.has(stop),
  )
  fits = @route.restore(roads, @plan.stops, accepted)
  prove fits
  @held.retain((other, _) => other != number)
  @revision += 1
  rebuild_plan(edit @plan, edit @held, @route, roads)
}

pub fn Van.report(edit self, roads: Roads, report: Report, now: Int) -> Displaced {
  // What each report does to the driver's route.
  claim if succeeds {
    match report {
      :delayed(seconds) => is_delayed(old @route, @route, seconds)
      :passing(place) => is_located(old @route, @route, place, now)
      :starting(place) => has_set_off(old @route, @route, place, now)
      :finished(number, action) => has_made_stop(old @route, @route, number, action, now)
      :missing(number) => has_lost_rider(old @route, @route, number, now)
    }
  }

  // A position: a van that's still at its next stop keeps its offers just as they were.
  claim if report is :passing(place)
      and is_still_at_next_stop(old @route, place)
      and (old self).can_keep_offers(roads) {
    succeeds and result.is_empty() and @plan == old @plan
  } by {
    plan_is_all_kept(old self)
    plan_is_all_kept(self)
  }

  // A position or a delay: no rider is told to expect a van sooner, though it hasn't moved.
  claim if report is :delayed(_) | :passing(_) and @route.origin == old @route.origin {
    is_no_sooner(@route, old @route, roads)
  }

  // Any report: only one on a stop can be refused, and only a ride that it ends leaves the van.
  claim if fails { report.is_on_a_stop() and identical(self, old self) }
  claim if succeeds {
    only_loses(old @route.stops, @route.stops, report.ended_ride())
  }

  claim if succeeds and (old @route).is_up_to_date(roads, now) { @route.is_up_to_date(roads, now) }
  claim if succeeds {
    @can_keep_offers(roads) and is_distinct(result) and accounts_for(old @held, @held, result)
  }

  match report {
    :delayed(seconds) => @route.delay(seconds)
    :passing(place) => @route.locate(place, now)
    :starting(place) => @route.set_off(place, now)
    :finished(number, action) => @route.finish(number, action, now)
    :missing(number) => @route.abandon(number, now)
  }

  @revision += 1
  rebuild_plan(edit @plan, edit @held, @route, roads)
}

// Takes a ride off the driver's list. The van stays where it was, and keeps its delay.
pub fn Van.cancel(edit self, roads: Roads, number: Int, now: Int) -> Displaced {
  claim if succeeds {
    @route.stops == (old @route.stops).filter(stop => stop.ride.number != number)
      and only_loses(old @route.stops, @route.stops, number)
      and @route.origin == old @route.origin
      and @route.leaves == max(old @route.leaves, earliest_start(@route, roads, now))
  }

  // A party that isn't aboard can always cancel, and that makes nobody later.
  claim succeeds == is_awaited(old @route.stops, number)
  claim if succeeds and (old @route).is_up_to_date(roads, now) {
    @route.is_up_to_date(roads, now) and is_no_later(@route, old @route, roads)
  }

  claim if fails { identical(self, old self) }
  claim if succeeds {
    @can_keep_offers(roads) and is_distinct(result) and accounts_for(old @held, @held, result)
  }

  @route.cancel(roads, number, now)
  @revision += 1
  rebuild_plan(edit @plan, edit @held, @route, roads)
}

// A party can't grow, because an offer would be left with no spot.
pub data HeldForAnother {}

// Changes the size of a party on the driver's list. Offers may move to make room for it, but none
// is given up for that.
pub fn Van.resize(edit self, roads: Roads, size: NewSize, now: Int) -> Displaced {
  claim if fails { identical(self, old self) }
  claim if succeeds {
    is_resized(old @route.stops, @route.stops, size)
      and @route.origin == old @route.origin
      and @route.is_up_to_date(roads, now)
  }

  claim if succeeds {
    @can_keep_offers(roads) and is_distinct(result) and accounts_for(old @held, @held, result)
  }

  claim every number: Int {
    serves(@route.stops, number) == serves(old @route.stops, number)
  }

  // A party that only shrinks is never refused. Without offers, nor is any other that does no harm.
  claim if old (is_awaited(@route.stops, size.number)
      and (only_shrinks(@route.stops, size)
        or (@held.is_empty()
          and allows_resize(@route, roads, @route.resized_stops(size), size.number)))) {
    succeeds
  }

  // No offer moves if the van can follow its plan at the new size.
  claim if succeeds
      and (old @plan).resized_stops(size) returns rest
      and can_follow(@route, roads, rest) {
    result.is_empty() and @plan.stops == rest
  }

  // The harm that mustn't happen: someone is made late or later, or loses an offer to a party that
  // grows.
  claim if succeeds and (old @route).is_up_to_date(roads, now) {
    stays_on_time(old @route, @route, roads, size)
      and delays_no_other_late_stop(old @route, @route, roads, size.number)
  }

  claim if succeeds and not only_shrinks(old @route.stops, size) {
    result.is_empty() and @held == old @held
  }

  var route = copy @route
  route.resize(roads, size)
  route.catch_up(roads, now)  // A next stop that takes less time may be overdue.
  proof an_allowed_resize_does_no_harm(@route, route, roads, size, now)

  var plan = route.to_plan(), held = copy @held
  earlier = @plan.resized_stops(size)
  proof filter_all(earlier, stop => route.stops.has(stop) or held.has(stop.ride.number))
  displaced = add_or_displace(edit plan, edit held, route, roads, earlier)
  if not displaced.is_empty() and @route.stops.any(stop => stop.ride.would_grow(size)) {
    fail HeldForAnother {}
  }

  @route = route
  @plan = plan
  @held = held
  @revision += 1
  displaced
}

pub fn Van.catch_up(edit self, roads: Roads, now: Int) -> Displaced {
  claim @route.is_up_to_date(roads, now)
  claim if (old self).can_keep_offers(roads) and @is_available(roads) {
    (old self).is_available(roads)
  }

  claim if (old self).can_keep_offers(roads) { @can_keep_offers(roads) }
  claim is_distinct(result) and accounts_for(old @held, @held, result)

  @route.catch_up(roads, now)
  if @route.leaves == @plan.leaves { return [] }
  proof leaving_later_is_never_sooner(old @route, @route, roads)
  spec has_no_offers = @held.is_empty()
  proof if has_no_offers { filter_all(@plan.stops, stop => @route.stops.has(stop)) }
  @revision += 1
  rebuild_plan(edit @plan, edit @held, @route, roads)
}

// Gives up every offer. The driver's list stays.
pub fn Van.leave_service(edit self) -> Displaced {
  claim not @is_in_service and @route == old @route
  claim is_distinct(result) and accounts_for(old @held, @held, result)

  displaced = @held.keys()
  @is_in_service = false
  @held.clear()
  @plan = @route.to_plan()
  @revision += 1
  displaced
}

pub fn Van.clear_list(edit self, roads: Roads, now: Int) {
  proved require not @is_in_service
  claim @route.stops.is_empty() and @held.is_empty() and @route.is_up_to_date(roads, now)

  @route.clear()
  @route.catch_up(roads, now)
  @plan = @route.to_plan()
  @revision += 1
}

pub fn Van.enter_service(edit self) { @is_in_service = true }

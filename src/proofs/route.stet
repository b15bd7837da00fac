// Lemmas about lists of stops.
part of route

proof fn removal_frees_room(room: Room, stops: [Stop], pickup: Int, dropoff: Int) {
  require 0 <= pickup < dropoff < stops.size and is_within(room, stops)
  require stops[pickup].action is :pickup and stops[dropoff].action is :dropoff
  require stops[pickup].ride == stops[dropoff].ride
  claim is_within(room, stops.without(dropoff).without(pickup))

  spec rest = stops.without(dropoff).without(pickup)
  prove every at in 0..rest.size {
    seats_taken(rest[at..]) <= room.seats and spaces_taken(rest[at..]) <= room.wheelchairs
  } by {
    if at <= pickup {
      prove rest[at..] == stops[at..].without(dropoff - at).without(pickup - at)
    } else if at < dropoff {
      prove rest[at..] == stops[at + 1..].without(dropoff - at - 1)
    } else {
      prove rest[at..] == stops[at + 2..]
    }
  }
}

proof fn removal_is_filter(stops: [Stop], number: Int, pickup: Int, dropoff: Int) {
  require 0 <= pickup < dropoff < stops.size
  require every at, stop in stops {
    (stop.ride.number == number) == (at == pickup or at == dropoff)
  }

  claim stops.without(dropoff).without(pickup) == stops.filter(stop => stop.ride.number != number)

  spec before = stops[..pickup]
  spec during = stops[pickup + 1..dropoff]
  spec after = stops[dropoff + 1..]
  filter_all(before, stop => stop.ride.number != number)
  filter_all(during, stop => stop.ride.number != number)
  prove stops == before + [stops[pickup]] + during + [stops[dropoff]] + after
}

proof fn new_ride_filters_out(stops: [Stop], ride: Ride, spot: Spot) {
  require spot.dropoff <= stops.size and not serves(stops, ride.number)
  claim with_ride(stops, ride, spot).filter(stop => stop.ride.number != ride.number) == stops
}

pub proof fn adding_keeps_order(kept: [Stop], before: [Stop], after: [Stop], ride: Ride) {
  require is_added(before, after, ride) and before.filter(stop => kept.has(stop)) == kept
  claim after.filter(stop => kept.has(stop)) == kept

  filter_twice(after, kept, ride.number)
}

proof fn filter_twice(stops: [Stop], kept: [Stop], number: Int) {
  require not serves(kept, number)
  claim stops.filter(stop => stop.ride.number != number).filter(stop => kept.has(stop))
    == stops.filter(stop => kept.has(stop))
}

proof fn skipping_keeps_promises(plan: Route, roads: Roads, stops: [Stop], skipped: Int) {
  require 0 <= skipped < stops.size and is_on_time(roads, plan.origin, plan.leaves, stops)
  claim is_on_time(roads, plan.origin, plan.leaves, stops.without(skipped))

  prove every at in 0..stops.size - 1 {
    arrival(roads, plan.origin, plan.leaves, stops.without(skipped), at)
      <= arrival(roads, plan.origin, plan.leaves, stops, if at < skipped { at } else { at + 1 })
  } by {
    // This is where it matters that no stop is a shortcut.
    skipping_makes_nobody_later(roads, plan.origin, plan.leaves, stops, skipped, at)
  }
}

// Whether the plan's van could make these stops instead.
spec fn is_sound(plan: Route, roads: Roads, stops: [Stop]) -> Bool {
  is_paired(stops)
    and is_within(plan.room, stops)
    and is_on_time(roads, plan.origin, plan.leaves, stops)
}

proof fn one_ride_can_go(plan: Route, roads: Roads, stops: [Stop], ride: Ride) {
  require is_sound(plan, roads, stops) and has_both_stops(stops, ride)
  claim is_sound(plan, roads, stops.filter(stop => stop.ride.number != ride.number))

  pickup = stops.find(Stop { action: :pickup, ride }) else return
  dropoff = stops.find(Stop { action: :dropoff, ride }) else return
  removal_frees_room(plan.room, stops, pickup, dropoff)
  removal_is_filter(stops, ride.number, pickup, dropoff)
  skipping_keeps_promises(plan, roads, stops, dropoff)
  skipping_keeps_promises(plan, roads, stops.without(dropoff), pickup)
}

// A plan that keeps every rule still does, whichever of the rides that it has yet to pick up go.
pub proof fn rides_can_go(plan: Route, roads: Roads, rides: Map<Int, Ride>, gone: [Int]) {
  require is_on_time(roads, plan.origin, plan.leaves, plan.stops)
  require every number in gone {
    rides.get(number) is some(ride) and ride.number == number and has_both_stops(plan.stops, ride)
  }

  claim is_sound(plan, roads, plan.stops.filter(stop => not gone.has(stop.ride.number)))

  last = gone.last() else return
  spec earlier = gone[..gone.size - 1]
  rides_can_go(plan, roads, rides, earlier)
  spec so_far = plan.stops.filter(stop => not earlier.has(stop.ride.number))
  filters_combine(
    plan.stops,
    stop => not earlier.has(stop.ride.number),
    stop => stop.ride.number != last,
    stop => not gone.has(stop.ride.number),
  )
  if not earlier.has(last) { one_ride_can_go(plan, roads, so_far, rides[last]) }
}

pub proof fn filters_combine(
  stops: [Stop],
  first: fn(Stop) -> Bool,
  second: fn(Stop) -> Bool,
  both: fn(Stop) -> Bool,
) {
  require every stop in stops { both(stop) == (first(stop) and second(stop)) }
  claim stops.filter(first).filter(second) == stops.filter(both)
}

// Going by way of other stops gets the van to this one no sooner than driving straight there, from
// any earlier stop, or from its origin if `from` is -1.
proof fn straight_is_quickest(route: Route, roads: Roads, from: Int, to: Int) {
  require -1 <= from < to < route.stops.size
  decreases to

  spec stops = route.stops
  claim arrival(roads, route.origin, route.leaves, stops, to)
    >= if from < 0 {
      route.leaves + drive(roads, route.origin, place_of(stops[to]))
    } else {
      arrival(roads, route.origin, route.leaves, stops, from)
        + stops[from].ride.stop_seconds
        + drive(roads, place_of(stops[from]), place_of(stops[to]))
    }

  if to > from + 1 { straight_is_quickest(route, roads, from, to - 1) }
}

// Where a stop was, before the two at these positions were removed.
spec fn old_position(at: Int, pickup: Int, dropoff: Int) -> Int {
  if at < pickup { at } else if at + 1 < dropoff { at + 1 } else { at + 2 }
}

proof fn one_stop_is_no_later(
  before: Route,
  after: Route,
  roads: Roads,
  pickup: Int,
  dropoff: Int,
  now: Int,
  at: Int,
) {
  require 0 <= pickup < dropoff < before.stops.size and 0 <= at < after.stops.size
  require after.stops == before.stops.without(dropoff).without(pickup)
  require after.origin == before.origin and before.is_up_to_date(roads, now)
  require after.leaves == max(before.leaves, earliest_start(after, roads, now))
  decreases at

  spec was_at = old_position(at, pickup, dropoff)
  claim arrival(roads, after.origin, after.leaves, after.stops, at)
    <= arrival(roads, before.origin, before.leaves, before.stops, was_at)

  if at > 0 {
    one_stop_is_no_later(before, after, roads, pickup, dropoff, now, at - 1)
    straight_is_quickest(before, roads, old_position(at - 1, pickup, dropoff), was_at)
  } else {
    // The van drives straight to its new next stop.
    straight_is_quickest(before, roads, -1, was_at)

    // If that's overdue, it's reached by now. But the van couldn't have left the old one before
    // now.
    if was_at > 0 { straight_is_quickest(before, roads, 0, was_at) }
  }
}

proof fn canceling_makes_nobody_later(
  before: Route,
  after: Route,
  roads: Roads,
  number: Int,
  now: Int,
) {
  require is_awaited(before.stops, number)
  require after.stops == before.stops.filter(stop => stop.ride.number != number)
  require after.origin == before.origin
  require after.leaves == max(before.leaves, earliest_start(after, roads, now))
  claim if before.is_up_to_date(roads, now) { is_no_later(after, before, roads) }

  if not before.is_up_to_date(roads, now) { return }
  pickup = before.stops.find_where(stop => stop.ride.number == number and stop.action is :pickup)
    else return
  dropoff = before.stops.find_where(stop => stop.ride.number == number and stop.action is :dropoff)
    else return
  removal_is_filter(before.stops, number, pickup, dropoff)
  prove every at, stop in after.stops {
    before.stops[old_position(at, pickup, dropoff)] == stop
      and arrival(roads, after.origin, after.leaves, after.stops, at) <= arrival(
        roads,
        before.origin,
        before.leaves,
        before.stops,
        old_position(at, pickup, dropoff),
      )
  } by {
    one_stop_is_no_later(before, after, roads, pickup, dropoff, now, at)
  }
}

// Whoever has yet to get on also has yet to get off.
proof fn load_is_never_negative(stops: [Stop]) {
  require is_paired(stops)
  decreases stops.size
  claim seats_taken(stops) >= 0 and spaces_taken(stops) >= 0

  first = stops.first() else return
  if first.action is :dropoff {
    load_is_never_negative(stops[1..])
  } else if stops[1..].find(Stop { action: :dropoff, ride: first.ride }) is some(dropoff) {
    load_is_never_negative(stops[1..].without(dropoff))
  }
}

// A van that's late has no spot for any ride.
pub proof fn a_spot_needs_time(plan: Route, roads: Roads, ride: Ride, spot: Spot) {
  require spot.dropoff <= plan.stops.size
  require is_on_time(roads, plan.origin, plan.leaves, with_ride(plan.stops, ride, spot))
  claim is_on_time(roads, plan.origin, plan.leaves, plan.stops)

  spec stops = with_ride(plan.stops, ride, spot)

  // The plan is what's left without the ride's drop-off, and then its pickup.
  skipping_keeps_promises(plan, roads, stops, spot.dropoff + 1)
  skipping_keeps_promises(plan, roads, stops.without(spot.dropoff + 1), spot.pickup)
}

// Nor has one that's too small for the party.
pub proof fn a_spot_needs_room(plan: Route, ride: Ride, spot: Spot) {
  require spot.dropoff <= plan.stops.size
    and is_within(plan.room, with_ride(plan.stops, ride, spot))
  claim ride.party.seats <= plan.room.seats and ride.party.wheelchairs <= plan.room.wheelchairs

  load_is_never_negative(plan.stops[spot.dropoff..])
  prove with_ride(plan.stops, ride, spot)[spot.dropoff + 1..]
    == [Stop { action: :dropoff, ride }] + plan.stops[spot.dropoff..]
}

pub proof fn leaving_later_is_never_sooner(before: Route, after: Route, roads: Roads) {
  require after.origin == before.origin and after.leaves >= before.leaves
  claim every at in 0..before.stops.size {
    arrival(roads, after.origin, after.leaves, before.stops, at)
      >= arrival(roads, before.origin, before.leaves, before.stops, at)
  }
}

// The load is less by what the party has given up while it's aboard, and is otherwise the same.
proof fn shrinking_frees_room(before: [Stop], after: [Stop], size: NewSize) {
  require is_paired(before) and is_resized(before, after, size) and only_shrinks(before, size)
  decreases before.size
  claim seats_taken(after) <= seats_taken(before) and spaces_taken(after) <= spaces_taken(before)

  first = before.first() else return
  if first.action is :dropoff {
    shrinking_frees_room(before[1..], after[1..], size)
  } else if before[1..].find(Stop { action: :dropoff, ride: first.ride }) is some(dropoff) {
    shrinking_frees_room(before[1..].without(dropoff), after[1..].without(dropoff), size)
  }
}

proof fn shrinking_is_allowed(route: Route, roads: Roads, stops: [Stop], size: NewSize) {
  require is_resized(route.stops, stops, size)
  claim if only_shrinks(route.stops, size) { allows_resize(route, roads, stops, size.number) }

  if not only_shrinks(route.stops, size) { return }
  prove every at in 0..stops.size {
    seats_taken(stops[at..]) <= seats_taken(route.stops[at..])
      and spaces_taken(stops[at..]) <= spaces_taken(route.stops[at..])
  } by {
    shrinking_frees_room(route.stops[at..], stops[at..], size)
  }
}

pub proof fn an_allowed_resize_does_no_harm(
  before: Route,
  after: Route,
  roads: Roads,
  size: NewSize,
  now: Int,
) {
  require is_resized(before.stops, after.stops, size)
  require allows_resize(before, roads, after.stops, size.number)
  require after.origin == before.origin
  require after.leaves == max(before.leaves, earliest_start(after, roads, now))
  require is_awaited(before.stops, size.number)
  claim if before.is_up_to_date(roads, now) {
    stays_on_time(before, after, roads, size)
      and delays_no_other_late_stop(before, after, roads, size.number)
  }

  if not before.is_up_to_date(roads, now) or after.leaves == before.leaves { return }

  // The van is overdue, so its next stop got shorter. It's through with that stop now, which is no
  // later than it was going to be.
  prove every at in 1..after.stops.size {
    arrival(roads, after.origin, after.leaves, after.stops, at)
      <= arrival(roads, before.origin, before.leaves, before.stops, at)
  }
}

// One van's list of stops. Only this module can change one, so the rules about seats, order and
// promises are all here.
part theorems/route, proofs/route

import ./campus { Place, Roads, Room, Seconds, time_in }

// A party's trip. Times are in seconds since 1970.
pub data Ride {
  number: Int,
  from: Place,
  to: Place,
  party: Room,
  stop_seconds: Size,  // how long the party takes to get on, and again to get off
  pickup_by: Int,
  arrive_by: Int,
}

// The size that a ride's party is to have, and its time to get on or off at that size.
pub data NewSize { number: Int, party: Room, stop_seconds: Size }

pub fn Ride.resized(self, size: NewSize) -> Ride {
  if @number != size.number { return self }
  Ride { ..self, party: size.party, stop_seconds: size.stop_seconds }
}

// Whether the party would need more room or more time than it does now.
pub fn Ride.would_grow(self, size: NewSize) -> Bool {
  @number == size.number
    and (not @party.is_enough_for(size.party) or size.stop_seconds > @stop_seconds)
}

pub type Action = pickup | dropoff

pub data Stop { action: Action, ride: Ride }

pub fn Stop.place(self) -> Place {
  if @action is :pickup { @ride.from } else { @ride.to }
}

// The latest that the van has promised to reach this stop.
pub fn Stop.promise(self) -> Int {
  if @action is :pickup { @ride.pickup_by } else { @ride.arrive_by }
}

// The seats that come free at this stop, which is negative at a pickup.
pub fn Stop.seats_freed(self) -> Int {
  if @action is :pickup { -@ride.party.seats } else { @ride.party.seats }
}

pub fn Stop.spaces_freed(self) -> Int {
  if @action is :pickup { -@ride.party.wheelchairs } else { @ride.party.wheelchairs }
}

// Where a ride goes in a route: how many of the existing stops come before each of its own.
pub data Spot { pickup: Size, dropoff: Size } where pickup <= dropoff

// The van leaves `origin` at `leaves`, and then makes each stop in turn. A party that's aboard has
// just its drop-off in the list. A tentative route has only offers, and no driver is following it.
pub type Route {
  pub readonly room: Room,
  pub readonly origin: Place,
  pub readonly leaves: Int,
  pub readonly stops: List<Stop>,
  pub readonly is_tentative: Bool = false,
}
  claim is_paired(@stops)
  claim is_within(@room, @stops)
  // The next stop only changes when the driver reports on a stop, or rides are taken off.
  // `resize` only changes a party's size.
  claim every method except [finish, abandon, remove, cancel, resize, clear] {
    old @is_tentative or (old @stops).is_empty() or @stops.first() == (old @stops).first()
  }
  // Delays, positions and passing time move the estimates, and nothing else.
  claim every method except [insert, restore, finish, abandon, remove, cancel, resize, clear] {
    @stops == old @stops
  }
  claim every method { @is_tentative == old @is_tentative and @room == old @room }

// Every pickup has its drop-off later in the list, and a ride has no other stops.
pub spec fn is_paired(stops: [Stop]) -> Bool {
  (every i in 0..stops.size {
    if stops[i].action is :pickup {
      any j in i + 1..stops.size {
        stops[j].action is :dropoff and stops[j].ride == stops[i].ride
      }
    }
  })
    and (every j in 0..stops.size {
      every i in 0..j {
        if stops[i].ride.number == stops[j].ride.number {
          stops[i].action is :pickup
            and stops[j].action is :dropoff
            and stops[i].ride == stops[j].ride
        }
      }
    })
}

// The van ends up empty, so its load on the way to a stop is whoever has yet to get off, less those
// who have yet to get on.
pub spec fn seats_taken(remaining: [Stop]) -> Int {
  remaining.sum(stop => match stop.action {
    :pickup => -stop.ride.party.seats
    :dropoff => stop.ride.party.seats
  })
}

pub spec fn spaces_taken(remaining: [Stop]) -> Int {
  remaining.sum(stop => match stop.action {
    :pickup => -stop.ride.party.wheelchairs
    :dropoff => stop.ride.party.wheelchairs
  })
}

pub spec fn is_within(room: Room, stops: [Stop]) -> Bool {
  every at in 0..stops.size {
    seats_taken(stops[at..]) <= room.seats and spaces_taken(stops[at..]) <= room.wheelchairs
  }
}

pub spec fn drive(roads: Roads, from: Place, to: Place) -> Int { time_in(roads.seconds, from, to) }

pub spec fn place_of(stop: Stop) -> Place {
  match stop.action {
    :pickup => stop.ride.from
    :dropoff => stop.ride.to
  }
}

// When a van reaches stop number `at`.
pub spec fn arrival(roads: Roads, origin: Place, leaves: Int, stops: [Stop], at: Int) -> Int {
  claim result >= leaves

  stop = stops.get(at) else return leaves
  if at == 0 { return leaves + drive(roads, origin, place_of(stop)) }
  before = stops[at - 1]
  arrival(roads, origin, leaves, stops, at - 1)
    + before.ride.stop_seconds
    + drive(roads, place_of(before), place_of(stop))
}

pub spec fn is_on_time(roads: Roads, origin: Place, leaves: Int, stops: [Stop]) -> Bool {
  every at in 0..stops.size {
    arrival(roads, origin, leaves, stops, at) <= match stops[at].action {
      :pickup => stops[at].ride.pickup_by
      :dropoff => stops[at].ride.arrive_by
    }
  }
}

pub spec fn with_ride(stops: [Stop], ride: Ride, spot: Spot) -> [Stop] {
  if spot.dropoff > stops.size { return stops }
  stops[..spot.pickup]
    + [Stop { action: :pickup, ride }]
    + stops[spot.pickup..spot.dropoff]
    + [Stop { action: :dropoff, ride }]
    + stops[spot.dropoff..]
}

pub spec fn serves(stops: [Stop], number: Int) -> Bool {
  any stop in stops { stop.ride.number == number }
}

// Whether the ride's pickup is among these stops, so that its party isn't aboard yet.
pub spec fn is_awaited(stops: [Stop], number: Int) -> Bool {
  any stop in stops { stop.ride.number == number and stop.action is :pickup }
}

pub spec fn has_both_stops(stops: [Stop], ride: Ride) -> Bool {
  stops.has(Stop { action: :pickup, ride }) and stops.has(Stop { action: :dropoff, ride })
}

// Whether `after` is `before`, in the same order, with both stops of a ride that's new to it.
pub spec fn is_added(before: [Stop], after: [Stop], ride: Ride) -> Bool {
  not serves(before, ride.number)
    and has_both_stops(after, ride)
    and (every stop in before { after.has(stop) })
    and (every stop in after { before.has(stop) or stop.ride == ride })
    and after.filter(stop => stop.ride.number != ride.number) == before
}

pub fn Route.new(room: Room, origin: Place, now: Int) -> Route {
  Route { room, origin, leaves: now, stops: [] }
}

// A copy of a driver's route, to hold offers on.
pub fn Route.to_plan(self) -> Route { Route { ..self, is_tentative: @stops.is_empty() } }

// Whether the driver is on the way to the first stop, so that nothing can go ahead of it.
pub fn Route.has_next_stop(self) -> Bool { not @is_tentative and not @stops.is_empty() }

// When the van is expected to reach each stop.
pub fn Route.arrivals(self, roads: Roads) -> List<Int> {
  claim result.size == @stops.size
  claim every at, time in result { time == arrival(roads, @origin, @leaves, @stops, at) }

  arrivals(roads, @origin, @leaves, @stops)
}

fn arrivals(roads: Roads, origin: Place, leaves: Int, stops: [Stop]) -> List<Int> {
  claim result.size == stops.size
  claim every at, time in result { time == arrival(roads, origin, leaves, stops, at) }

  var times = List<Int>(), place = origin, ready = leaves
  for at, stop in stops {
    invariant if at == 0 {
      place == origin and ready == leaves
    } else {
      place == place_of(stops[at - 1]) and ready == times[at - 1] + stops[at - 1].ride.stop_seconds
    }

    time = ready + roads.between(place, stop.place())
    times.push(time)
    place = stop.place()
    ready = time + stop.ride.stop_seconds
  }

  times
}

fn has_room(room: Room, stops: [Stop]) -> Bool {
  claim result == is_within(room, stops)

  var seats = 0, spaces = 0
  for at, stop in reverse stops {
    seats += stop.seats_freed()
    spaces += stop.spaces_freed()
    prove seats == seats_taken(stops[at..]) and spaces == spaces_taken(stops[at..])
    if seats > room.seats or spaces > room.wheelchairs { return false }
  }

  true
}

fn keeps_promises(roads: Roads, origin: Place, leaves: Int, stops: [Stop]) -> Bool {
  claim result == is_on_time(roads, origin, leaves, stops)

  for at, time in arrivals(roads, origin, leaves, stops) {
    if time > stops[at].promise() { return false }
  }

  true
}

pub fn Route.is_late(self, roads: Roads) -> Bool {
  claim result == not is_on_time(roads, @origin, @leaves, @stops)

  not keeps_promises(roads, @origin, @leaves, @stops)
}

// Adds a ride at this spot, or returns false if that would break a rule.
pub fn Route.insert(edit self, roads: Roads, ride: Ride, spot: Spot) -> Bool {
  claim result
    == old (spot.dropoff <= @stops.size
      and (spot.pickup > 0 or @stops.is_empty() or @is_tentative)
      and (every stop in @stops { stop.ride.number != ride.number })
      and is_within(@room, with_ride(@stops, ride, spot))
      and is_on_time(roads, @origin, @leaves, with_ride(@stops, ride, spot)))
  claim @stops == if result { with_ride(old @stops, ride, spot) } else { old @stops }
  claim @room == old @room and @origin == old @origin and @leaves == old @leaves

  // The harm that mustn't happen: someone loses their stop or is made late, or the driver has to
  // turn around.
  claim every stop in old @stops { @stops.has(stop) }
  claim if result { is_added(old @stops, @stops, ride) }
  claim if result { is_on_time(roads, @origin, @leaves, @stops) }
  claim if not @is_tentative and not (old @stops).is_empty() {
    @stops.first() == (old @stops).first()
  }

  if spot.dropoff > @stops.size or (spot.pickup == 0 and @has_next_stop()) { return false }
  if @stops.any(stop => stop.ride.number == ride.number) { return false }

  var stops = copy @stops
  stops.insert(spot.dropoff, Stop { action: :dropoff, ride })
  stops.insert(spot.pickup, Stop { action: :pickup, ride })
  if not has_room(@room, stops) or not keeps_promises(roads, @origin, @leaves, stops) {
    return false
  }

  proof new_ride_filters_out(@stops, ride, spot)
  @stops = stops
  true
}

// Whether the route's van could make these stops instead, with its own among them in their order.
pub spec fn can_follow(route: Route, roads: Roads, stops: [Stop]) -> Bool {
  stops.filter(stop => route.stops.has(stop)) == route.stops
    and (route.stops.is_empty() or stops.first() == route.stops.first())
    and is_within(route.room, stops)
    and is_on_time(roads, route.origin, route.leaves, stops)
}

// Takes on these rides' stops just where an earlier plan had them, or returns false if that would
// break a rule.
pub fn Route.restore(edit self, roads: Roads, earlier: [Stop], numbers: Set<Int>) -> Bool {
  proved require is_paired(earlier)
  spec restored = earlier.filter(stop => (old @stops).has(stop) or numbers.has(stop.ride.number))
  claim result == can_follow(old self, roads, restored)
  claim @stops == if result { restored } else { old @stops }
  claim @origin == old @origin and @leaves == old @leaves

  own = Set.of(@stops)
  stops = earlier.filter(stop => own.has(stop) or numbers.has(stop.ride.number))
  if stops.filter(stop => own.has(stop)) != @stops { return false }
  if not @stops.is_empty() and stops.first() != @stops.first() { return false }
  if not has_room(@room, stops) or not keeps_promises(roads, @origin, @leaves, stops) {
    return false
  }

  @stops = stops
  true
}

// The earliest that the van can have left its last known place, given what it hasn't reported.
pub spec fn earliest_start(route: Route, roads: Roads, now: Int) -> Int {
  next = route.stops.first() else return now
  now - next.ride.stop_seconds - drive(roads, route.origin, place_of(next))
}

pub spec fn Route.is_up_to_date(self, roads: Roads, now: Int) -> Bool {
  @leaves >= earliest_start(self, roads, now)
}

// Moves the estimates on as time passes. A parked van can't leave before now, and one that hasn't
// reported its next stop can't have finished it yet.
pub fn Route.catch_up(edit self, roads: Roads, now: Int) {
  claim @stops == old @stops and @origin == old @origin
  claim @leaves == max(old @leaves, earliest_start(self, roads, now))

  earliest = match @stops.first() {
    some(next) => now - next.ride.stop_seconds - roads.between(@origin, next.place())
    none => now
  }

  @leaves = max(@leaves, earliest)
}

pub fn Route.delay(edit self, seconds: Seconds) { @leaves += seconds }

// The van is at this place now. If it hasn't moved, it keeps what's left of its delay. If it's also
// at its next stop, `leaves` is when that stop began, and the stop doesn't start over.
pub fn Route.locate(edit self, place: Place, now: Int) {
  if place != @origin { return @set_off(place, now) }
  if @stops.first() is some(next) and next.place() == place { return }
  @leaves = max(@leaves, now)
}

// This replaces any earlier guess or delay.
pub fn Route.set_off(edit self, origin: Place, leaves: Int) {
  @origin = origin
  @leaves = leaves
}

// Why a driver's report on a stop doesn't match the list.
pub table Mismatch | message: Str {
  no_such_stop     | "that stop isn't on this van's list"
  not_aboard       | "that rider hasn't been picked up"
  would_overfill   | "taking that rider out of turn would overfill the van"
}

// The ride has no pickup on this route. Its party may be aboard, or the route may not have it at
// all.
pub data NotAwaited {}

pub fn Route.find(self, number: Int, action: Action) -> Size? {
  @stops.find_where(stop => stop.ride.number == number and stop.action == action)
}

// The driver has made this stop, and is leaving it now. It needn't be the next one, since a report
// can cross with a new list.
pub fn Route.finish(edit self, number: Int, action: Action, now: Int) {
  claim if fails { identical(self, old self) }
  claim if succeeds {
    any at, stop in old @stops {
      stop.ride.number == number and stop.action == action and @stops == (old @stops).without(at)
    }
  }

  // Nobody gets off before they've got on.
  claim if succeeds { serves(@stops, number) == (action is :pickup) }

  // A driver who follows the list is never refused.
  claim if (old @stops).first() is some(next)
      and next.ride.number == number
      and next.action == action {
    succeeds
  }

  at = @find(number, action) else fail Mismatch.no_such_stop
  if action is :dropoff and @find(number, :pickup) is not none { fail Mismatch.not_aboard }

  var stops = copy @stops
  done = stops.remove(at)
  if not has_room(@room, stops) { fail Mismatch.would_overfill }
  @stops = stops
  @set_off(done.place(), now)
}

// The driver is at this ride's pickup, and the rider isn't. Both of its stops go.
pub fn Route.abandon(edit self, number: Int, now: Int) {
  claim succeeds == is_awaited(old @stops, number)
  claim if fails { identical(self, old self) }
  claim if succeeds {
    @stops == (old @stops).filter(stop => stop.ride.number != number)
  }

  claim if succeeds {
    every stop in @stops { stop.ride.number != number }
  }

  claim every stop in old @stops { stop.ride.number == number or @stops.has(stop) }

  ride = @remove(number) catch NotAwaited(_) { fail Mismatch.no_such_stop }
  @set_off(ride.from, now)
}

// Takes both of a ride's stops off the list and returns it. The van stays as it was.
pub fn Route.remove(edit self, number: Int) -> Ride {
  claim succeeds == is_awaited(old @stops, number)
  claim if fails { identical(self, old self) }
  claim if succeeds {
    @stops == (old @stops).filter(stop => stop.ride.number != number)
  }

  claim @origin == old @origin and @leaves == old @leaves

  pickup = @find(number, :pickup) else fail NotAwaited {}
  dropoff = @find(number, :dropoff) else panic("every pickup has a drop-off")
  proof removal_frees_room(@room, @stops, pickup, dropoff)
  proof removal_is_filter(@stops, number, pickup, dropoff)
  _ = @stops.remove(dropoff)
  @stops.remove(pickup).ride
}

// The van may be left parked, or overdue at its new next stop.
pub fn Route.cancel(edit self, roads: Roads, number: Int, now: Int) {
  claim succeeds == is_awaited(old @stops, number)
  claim if fails { identical(self, old self) }
  claim if succeeds {
    @stops == (old @stops).filter(stop => stop.ride.number != number)
      and @origin == old @origin
      and @leaves == max(old @leaves, earliest_start(self, roads, now))
  }

  claim if succeeds and (old self).is_up_to_date(roads, now) { is_no_later(self, old self, roads) }

  _ = @remove(number)
  @catch_up(roads, now)
  proof canceling_makes_nobody_later(old self, self, roads, number, now)
}

// Whether the van reaches each stop that it still has no later than it was going to.
pub spec fn is_no_later(after: Route, before: Route, roads: Roads) -> Bool {
  every at, stop in after.stops {
    every was_at, earlier in before.stops {
      if earlier == stop {
        arrival(roads, after.origin, after.leaves, after.stops, at)
          <= arrival(roads, before.origin, before.leaves, before.stops, was_at)
      }
    }
  }
}

// Whether `after` is the same stops in the same order, but for one party's size and its time.
pub spec fn is_resized(before: [Stop], after: [Stop], size: NewSize) -> Bool {
  after.size == before.size and every at, stop in before {
    after[at].action == stop.action
      and after[at].ride
        == if stop.ride.number == size.number {
          Ride { ..stop.ride, party: size.party, stop_seconds: size.stop_seconds }
        } else {
          stop.ride
        }
  }
}

pub fn Route.resized_stops(self, size: NewSize) -> List<Stop> {
  claim is_resized(@stops, result, size) and is_paired(result)

  @stops.map(stop => Stop { ..stop, ride: stop.ride.resized(size) })
}

// Whether stop number `at` is on the route, and the van reaches it by its promise.
pub spec fn is_kept(route: Route, roads: Roads, stops: [Stop], at: Int) -> Bool {
  stops.get(at) is some(stop)
    and arrival(roads, route.origin, route.leaves, stops, at) <= match stop.action {
      :pickup => stop.ride.pickup_by
      :dropoff => stop.ride.arrive_by
    }
}

// The whole test that a route puts to a resize of this ride. The resized stops have to fit in the
// van, miss no promise that it keeps, and make no late stop later unless it's the ride's own.
// `stays_on_time` and `delays_no_other_late_stop` follow from it, and neither of them says all that
// the other does. They compare whole routes, so they still apply once the van's time has moved on.
pub spec fn allows_resize(route: Route, roads: Roads, stops: [Stop], number: Int) -> Bool {
  is_within(route.room, stops) and every at, stop in stops {
    if is_kept(route, roads, route.stops, at) {
      is_kept(route, roads, stops, at)
    } else {
      stop.ride.number == number
        or arrival(roads, route.origin, route.leaves, stops, at)
          <= arrival(roads, route.origin, route.leaves, route.stops, at)
    }
  }
}

pub spec fn only_shrinks(stops: [Stop], size: NewSize) -> Bool {
  every stop in stops {
    if stop.ride.number == size.number {
      size.party.seats <= stop.ride.party.seats
        and size.party.wheelchairs <= stop.ride.party.wheelchairs
        and size.stop_seconds <= stop.ride.stop_seconds
    }
  }
}

// Whether each stop that was on time still is. The resized party's own may not be, if it's next and
// its shorter time to get on leaves it overdue.
pub spec fn stays_on_time(before: Route, after: Route, roads: Roads, size: NewSize) -> Bool {
  every at, stop in before.stops {
    if is_kept(before, roads, before.stops, at) {
      is_kept(after, roads, after.stops, at)
        or (at == 0
          and stop.ride.number == size.number
          and size.stop_seconds < stop.ride.stop_seconds)
    }
  }
}

// Whether no other party's stop that's now past its promise is later than it was.
pub spec fn delays_no_other_late_stop(
  before: Route,
  after: Route,
  roads: Roads,
  number: Int,
) -> Bool {
  every at, stop in before.stops {
    stop.ride.number == number
      or is_kept(after, roads, after.stops, at)
      or arrival(roads, after.origin, after.leaves, after.stops, at)
        <= arrival(roads, before.origin, before.leaves, before.stops, at)
  }
}

// Why a party's new size doesn't fit the list.
pub table Misfit | message: Str {
  no_room        | "the van has no room for a party of that size"
  no_time        | "a party of that size would make the van miss a promise"
}

// Changes the size of a party that has yet to be picked up. A stop that's on time has to stay
// so, and only the party's own late stops may get later.
pub fn Route.resize(edit self, roads: Roads, size: NewSize) {
  claim if succeeds { is_resized(old @stops, @stops, size) } else { identical(self, old self) }
  claim @origin == old @origin and @leaves == old @leaves
  claim succeeds
    == old (is_awaited(@stops, size.number)
      and allows_resize(self, roads, @resized_stops(size), size.number))
  claim if old (is_awaited(@stops, size.number) and only_shrinks(@stops, size)) { succeeds }

  if @find(size.number, :pickup) is none { fail NotAwaited {} }
  stops = @resized_stops(size)
  proof shrinking_is_allowed(self, roads, stops, size)
  if not has_room(@room, stops) { fail Misfit.no_room }

  before = @arrivals(roads)
  for at, time in arrivals(roads, @origin, @leaves, stops) {
    promise = stops[at].promise()
    if before[at] > promise and stops[at].ride.number == size.number { continue }
    if time > max(promise, before[at]) { fail Misfit.no_time }
  }

  @stops = stops
}

pub fn Route.clear(edit self) { @stops.clear() }

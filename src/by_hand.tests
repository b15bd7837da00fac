// A slow model of the best offer, which drives every possible list of stops. It calls nothing in
// the search or the route, so that it can't share their mistakes.
import ./campus { Place, Roads, Table }
import ./route { Ride, Route, Stop }
import ./search { Wish }

pub data Choice { van: Int, pickup_at: Int, arrive_at: Int, cost: Int, stops: List<Stop> }

// The time of the quickest way between two places, of all those that pass no place twice.
pub fn quickest(direct: Table, from: Place, to: Place, passed: [Place] = []) -> Int {
  var least = Int(direct[from][to])
  for next in 0..direct.size {
    if next == from or passed.has(next) { continue }
    least = min(least, direct[from][next] + quickest(direct, next, to, passed + [from]))
  }

  least
}

// When the route's van would reach each of these stops.
fn times(van: Route, roads: Roads, stops: [Stop]) -> List<Int> {
  var place = van.origin, now = van.leaves
  stops.map(stop => {
    next = if stop.action is :pickup { stop.ride.from } else { stop.ride.to }
    reached = now + roads.seconds[place][next]
    place = next
    now = reached + stop.ride.stop_seconds
    reached
  })
}

// Whether the route's van could make these stops, in time and without being overfilled.
pub fn can_drive(van: Route, roads: Roads, stops: [Stop]) -> Bool {
  reached = times(van, roads, stops)
  var seats = 0, wheelchairs = 0
  for at, stop in reverse stops {
    (promise, sign) = match stop.action {
      :pickup => (stop.ride.pickup_by, -1)
      :dropoff => (stop.ride.arrive_by, 1)
    }

    seats += sign * stop.ride.party.seats
    wheelchairs += sign * stop.ride.party.wheelchairs
    if reached[at] > promise or seats > van.room.seats or wheelchairs > van.room.wheelchairs {
      return false
    }
  }

  true
}

pub fn total_arrival_time(van: Route, roads: Roads, stops: [Stop]) -> Int {
  var total = 0
  for at, time in times(van, roads, stops) {
    if stops[at].action is :dropoff { total += time }
  }

  total
}

// `has_next_stop` says, for each van, whether there's anything on its driver's list.
pub fn best_choice(
  plans: [Route],
  has_next_stop: [Bool],
  roads: Roads,
  wish: Wish,
  out_of_service: [Int] = [],
) -> Choice? {
  var choices = List<Choice>()
  for van, plan in plans {
    if out_of_service.has(van) { continue }
    before = total_arrival_time(plan, roads, plan.stops)
    for pickup in 0..=plan.stops.size {
      if pickup == 0 and has_next_stop[van] { continue }
      for dropoff in pickup + 1..=plan.stops.size + 1 {
        var stops = copy plan.stops
        stops.insert(pickup, Stop { action: :pickup, ride: wish.ride })
        stops.insert(dropoff, Stop { action: :dropoff, ride: wish.ride })
        if not can_drive(plan, roads, stops) { continue }

        reached = times(plan, roads, stops)
        if reached[dropoff] - reached[pickup] > wish.longest_ride { continue }
        cost = total_arrival_time(plan, roads, stops) - before
        choices.push(Choice {
          van,
          pickup_at: reached[pickup],
          arrive_at: reached[dropoff],
          cost,
          stops,
        })
      }
    }
  }

  choices.min_by(choice => choice.cost)
}

// Whether all of these offers keep a spot, on a van whose driver has a next stop. From the oldest
// to the newest, each stays where `plan` has it if it can, and then the rest go to their best
// spots.
pub fn keeps_offers(van: Route, roads: Roads, plan: [Stop], offers: [Ride]) -> Bool {
  var moving = copy offers
  for offer in offers {
    others = moving.filter(other => other != offer)
    if can_drive(van, roads, plan.filter(stop => not others.has(stop.ride))) { moving = others }
  }

  var stops = plan.filter(stop => not moving.has(stop.ride))
  for ride in moving {
    var ways = List<List<Stop>>()
    for pickup in 1..=stops.size {
      for dropoff in pickup + 1..=stops.size + 1 {
        var way = copy stops
        way.insert(pickup, Stop { action: :pickup, ride })
        way.insert(dropoff, Stop { action: :dropoff, ride })
        if can_drive(van, roads, way) { ways.push(way) }
      }
    }

    stops = ways.min_by(way => total_arrival_time(van, roads, way)) else return false
  }

  true
}

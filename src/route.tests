import ./samples { one_road, outline, parked_van, ride, size }

fn Route.add(edit self, added: Ride, pickup: Size, dropoff: Size) -> Bool {
  @insert(one_road(), added, Spot { pickup, dropoff })
}

test "arrivals count the driving and the time at each stop" {
  var route = parked_van()
  expect route.add(ride(1, 1, 4), 0, 0) and route.add(ride(2, 2, 3), 1, 1)
  expect outline(route) == "+1 +2 -2 -1"
  expect route.arrivals(one_road()) == [60, 130, 200, 270]
}

test "a promise may be met to the second, but not missed by one" {
  for (arrive_by, fits) in [(270, true), (269, false)] {
    var route = parked_van()
    expect route.add(ride(1, 1, 4, arrive_by: arrive_by), 0, 0)
    expect route.add(ride(2, 2, 3), 1, 1) == fits
  }

  var van = parked_van()
  expect not van.add(ride(1, 1, 4, pickup_by: 59), 0, 0)
  expect van.add(ride(1, 1, 4, pickup_by: 60), 0, 0)
}

test "seats and wheelchair spaces are counted apart, and are free again after a drop-off" {
  var route = parked_van()
  expect route.add(ride(1, 1, 2, seats: 3), 0, 0)
  expect not route.add(ride(2, 1, 2), 1, 1)
  expect route.add(ride(2, 1, 2, seats: 0, wheelchairs: 1), 1, 2)
  expect not route.add(ride(3, 2, 3, seats: 0, wheelchairs: 1), 3, 4)
  expect route.add(ride(3, 2, 3, seats: 3, wheelchairs: 1), 4, 4)
}

test "nothing goes before the next stop, past the end, or in twice" {
  var route = parked_van()
  expect route.add(ride(1, 3, 4), 0, 0)
  expect not route.add(ride(2, 1, 2), 0, 0)
  expect not route.add(ride(2, 1, 2), 1, 3)
  expect not route.add(ride(1, 1, 2), 2, 2)
  expect outline(route) == "+1 -1"
}

// "+1 +2 -2 -1", reached at 60, 130, 200 and 270.
fn two_rides() -> Route {
  var route = parked_van()
  expect route.add(ride(1, 1, 4), 0, 0) and route.add(ride(2, 2, 3), 1, 1)
  route
}

test "estimates follow delays and positions" {
  var route = two_rides()
  route.delay(100)
  expect route.arrivals(one_road()) == [160, 230, 300, 370]
  route.locate(2, 50)
  expect route.arrivals(one_road()) == [110, 180, 250, 320]
}

test "estimates slip once a stop is overdue, and a parked van leaves no earlier than now" {
  var route = two_rides()
  route.catch_up(one_road(), 70)
  expect route.arrivals(one_road())[1] == 130
  route.catch_up(one_road(), 75)
  expect route.arrivals(one_road())[1] == 135

  var parked = parked_van()
  parked.catch_up(one_road(), 500)
  expect parked.leaves == 500
}

test "stops may be made out of turn, but nobody gets off before they get on" {
  var route = two_rides()
  expect route.finish(2, :dropoff, 100) fails :not_aboard
  expect route.finish(3, :pickup, 100) fails :no_such_stop
  route.finish(2, :pickup, 100)
  expect outline(route) == "+1 -2 -1" and route.arrivals(one_road()) == [160, 290, 360]
  expect route.finish(2, :pickup, 100) fails :no_such_stop
}

test "a pickup out of turn is refused if it would overfill the van later" {
  var route = parked_van()
  expect route.add(ride(1, 1, 2, seats: 3), 0, 0) and route.add(ride(2, 3, 4), 2, 2)
  expect route.finish(2, :pickup, 0) fails :would_overfill
}

test "a missing rider loses both stops, and one who's aboard can't be missing" {
  var route = two_rides()
  route.finish(1, :pickup, 70)
  expect route.abandon(1, 80) fails :no_such_stop
  route.abandon(2, 200)
  expect outline(route) == "-1" and route.arrivals(one_road()) == [320]
}

test "a ride that's aboard, or isn't on the route, can't be removed or resized" {
  var route = two_rides()
  route.finish(1, :pickup, 70)
  number = each(1, 3)
  expect route.remove(number) fails NotAwaited {}
  expect route.resize(one_road(), size(number, 2)) fails NotAwaited {}
}

test "a resized party keeps its place, and takes its new time at both stops" {
  var route = two_rides()
  route.resize(one_road(), size(2, 2, 1))
  expect outline(route) == "+1 +2 -2 -1" and route.arrivals(one_road()) == [60, 130, 220, 310]
  expect route.stops.map(stop => stop.ride.party.seats) == [1, 2, 2, 1]
}

test "a party can't grow into the room of someone who's aboard, or who gets on later" {
  var route = two_rides()
  route.resize(one_road(), size(1, 1, 1))
  expect route.resize(one_road(), size(1, 3)) fails :no_room
  route.finish(1, :pickup, 90)
  before = copy route
  expect route.resize(one_road(), each(size(2, 3), size(2, 1, 1))) fails :no_room
  expect route.resize(one_road(), size(1, 1)) fails NotAwaited {}
  expect route == before
}

test "a party's longer stops may use up the time to a promise, but no more" {
  (others_by, own_by, fits) = each((310, 220, true), (309, 220, false), (310, 219, false))
  var route = parked_van()
  expect route.add(ride(1, 1, 4, arrive_by: others_by), 0, 0)
  expect route.add(ride(2, 2, 3, arrive_by: own_by), 1, 1)
  if fits {
    route.resize(one_road(), size(2, 1, 1))
  } else {
    expect route.resize(one_road(), size(2, 1, 1)) fails :no_time
  }
}

test "on a late van, a resize may delay the party's own late stop, but not make another one late" {
  var route = parked_van()
  expect route.add(ride(1, 1, 4, arrive_by: 400), 0, 0) and route.add(ride(2, 2, 3), 1, 1)
  route.delay(130)
  expect route.resize(one_road(), size(1, 1, 1)) fails :no_time
  route.delay(1)
  route.resize(one_road(), size(1, 1, 1))
  expect route.arrivals(one_road()) == [191, 281, 351, 421]
}

test "a resize can't delay someone else's late stop, but may delay their stop that's on time" {
  var route = parked_van()
  expect route.add(ride(1, 1, 4, pickup_by: 60), 0, 0)
  expect route.add(ride(2, 2, 3, pickup_by: 130), 1, 1)
  route.delay(1)
  expect route.resize(one_road(), size(1, 1, 1)) fails :no_time
  route.resize(one_road(), size(2, 1, 1))
  expect route.arrivals(one_road()) == [61, 131, 221, 311]
}

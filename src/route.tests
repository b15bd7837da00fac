import ./samples { one_road, outline, parked_van, ride }

fn Route.add(edit self, added: Ride, pickup: Size, dropoff: Size) -> Bool {
  @insert(one_road(), added, Spot { pickup, dropoff })
}

test "arrivals count the driving and the time at each stop" {
  var route = parked_van()
  expect route.add(ride(1, 1, 4), 0, 0) and route.add(ride(2, 2, 3), 1, 1)
  expect outline(route) == "+1 +2 -2 -1"
  expect route.arrivals(one_road()) == [60, 130, 200, 270]
}

test "a promise may be met to the second, but not missed by one" {
  for (arrive_by, fits) in [(270, true), (269, false)] {
    var route = parked_van()
    expect route.add(ride(1, 1, 4, arrive_by: arrive_by), 0, 0)
    expect route.add(ride(2, 2, 3), 1, 1) == fits
  }

  var van = parked_van()
  expect not van.add(ride(1, 1, 4, pickup_by: 59), 0, 0)
  expect van.add(ride(1, 1, 4, pickup_by: 60), 0, 0)
}

test "seats and wheelchair spaces are counted apart, and are free again after a drop-off" {
  var route = parked_van()
  expect route.add(ride(1, 1, 2, seats: 3), 0, 0)
  expect not route.add(ride(2, 1, 2), 1, 1)
  expect route.add(ride(2, 1, 2, seats: 0, wheelchairs: 1), 1, 2)
  expect not route.add(ride(3, 2, 3, seats: 0, wheelchairs: 1), 3, 4)
  expect route.add(ride(3, 2, 3, seats: 3, wheelchairs: 1), 4, 4)
}

test "nothing goes before the next stop, past the end, or in twice" {
  var route = parked_van()
  expect route.add(ride(1, 3, 4), 0, 0)
  expect not route.add(ride(2, 1, 2), 0, 0)
  expect not route.add(ride(2, 1, 2), 1, 3)
  expect not route.add(ride(1, 1, 2), 2, 2)
  expect outline(route) == "+1 -1"
}

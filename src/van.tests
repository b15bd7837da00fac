import ./samples { one_road, outline, parked_van, ride }

fn Van.offer(edit self, offered: Ride, pickup: Size, dropoff: Size) -> Bool {
  @hold(one_road(), offered, Spot { pickup, dropoff })
}

// Its route is "+1 -1", from place 1 to place 4.
fn busy_van() -> Van {
  var van = Van.new(parked_van())
  expect van.offer(ride(1, 1, 4), 0, 0) and van.accept(one_road(), 1) == []
  van
}

test "an offer takes up room until it's released, and the driver doesn't see it" {
  var van = busy_van()
  expect van.offer(ride(2, 2, 3, seats: 2), 1, 1)
  expect outline(van.route) == "+1 -1" and outline(van.plan) == "+1 +2 -2 -1"
  expect not van.offer(ride(3, 2, 3), 2, 2)
  expect van.release(one_road(), 2) == []
  expect van.offer(ride(3, 2, 3), 1, 1)
}

test "offers keep their spots, in whichever order they're accepted" {
  var van = busy_van()
  expect van.offer(ride(2, 2, 3), 1, 1) and van.offer(ride(3, 2, 4), 2, 4)
  (first, second) = each((2, 3), (3, 2))
  expect van.accept(one_road(), first) == [] and van.accept(one_road(), second) == []
  expect outline(van.route) == "+1 +2 +3 -2 -1 -3"
}

test "an offer moves back when the driver sets off past it, if its promise allows" {
  for (pickup_by, plan, displaced) in [(380, "-1 +2 -2", 0), (379, "-1", 1)] {
    var van = busy_van()
    expect van.offer(ride(2, 2, 3, pickup_by: pickup_by), 1, 1)
    expect van.report(one_road(), :finished(1, :pickup), 70).size == displaced
    expect outline(van.plan) == plan
  }
}

test "a delay displaces an offer that could no longer be kept" {
  var van = busy_van()
  expect van.offer(ride(2, 2, 3, pickup_by: 200), 1, 1)
  expect van.report(one_road(), :delayed(70), 0) == []
  expect van.report(one_road(), :delayed(1), 0) == [2]
}

test "a parked van's offer is displaced once there's no time left to reach it" {
  var van = Van.new(parked_van())
  expect van.offer(ride(1, 1, 4, pickup_by: 100), 0, 0)
  expect van.catch_up(one_road(), 40) == [] and van.catch_up(one_road(), 41) == [1]
}

test "once the last rider is off, an offer may go ahead of those that are held" {
  var van = busy_van()
  expect van.offer(ride(2, 0, 1), 2, 2) and van.report(one_road(), :finished(1, :pickup), 70) == []
  expect not van.offer(ride(3, 4, 3), 0, 0)
  expect van.report(one_road(), :finished(1, :dropoff), 260) == []
  expect van.offer(ride(3, 4, 3), 0, 0) and outline(van.plan) == "+3 -3 +2 -2"
}

test "on a parked van, an offer that has to move may go ahead of the others" {
  var van = Van.new(parked_van())
  expect van.offer(ride(1, 0, 1), 0, 0) and van.offer(ride(2, 4, 3, pickup_by: 300), 2, 2)
  expect van.report(one_road(), :passing(4), 0) == []
  expect outline(van.plan) == "+2 -2 +1 -1"
}

test "an offer that only fitted thanks to another's shortcut can't be accepted alone" {
  var roads = one_road()
  roads.seconds[0][2] = 1000
  var van = Van.new(parked_van())
  expect van.hold(roads, ride(1, 1, 4), Spot { pickup: 0, dropoff: 0 })
  expect van.hold(roads, ride(2, 2, 3, pickup_by: 200), Spot { pickup: 1, dropoff: 1 })
  expect van.accept(roads, 2) == [2]
  expect outline(van.route) == "" and outline(van.plan) == "+1 -1"
}

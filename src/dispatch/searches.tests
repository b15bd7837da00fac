import ../samples { bat, decline, delay, in_service, off_duty, owl, position, request }

test "the nearest van that has room is offered" {
  var night = small_night()
  expect night.tell(request("ann", "hall", "gym")) == ["offer 1 to ann: B 60/120 190/250"]
  expect night.tell(request("bob", "hall", "gym", 0, 1)) == ["offer 1 to bob: A 180/240 400/460"]
  expect night.tell(request("cat", "hall", "gym", 4)) == ["cat too_big"]
}

test "a student whose offer was withdrawn is searched for before those who are waiting" {
  var night = small_night()
  _ = night.tell(request("ann", "gym", "dorm", 2))
  night.read(1, request("bob", "gym", "dorm", 2))
  night.read(2, delay("A", 1000))
  expect night.heard()
    == ["offer 1 to ann withdrawn", "offer 2 to ann: B 180/240 370/430", "bob no_van"]
}

test "a ride that's declined before or during its search gets no offer" {
  var night = small_night()
  for name in ["ann", "bob"] { night.read(1, request(name, "gym", "lab")) }
  running = night.start_search() else panic("ann is waiting")
  expect night.start_search() is none
  for name in ["ann", "bob"] { night.read(1, decline(name)) }
  night.run_search(running)
  expect night.heard() == ["ann declined", "bob declined"]
}

test "a search that the vans have overtaken doesn't lead to a stale offer" {
  for (a_delay, b_delay, answer) in [
    (100, 0, "offer 1 to bob: A 160/220 230/290"),
    (200, 0, "offer 1 to bob: B 180/240 250/310"),
    (500, 500, "bob no_van"),
  ] {
    var night = small_night()
    night.read(1, request("bob", "gym", "lab"))
    night.search_during([delay("A", a_delay), delay("B", b_delay)])
    expect night.heard() == [answer]
  }
}

test "a van that has got better during a search isn't passed over" {
  (before, seats, during, answer) = each(
    (request("ann", "depot", "dorm", 3), 3, decline("ann"), "offer 1 to bob: A 60/120 130/190"),
    (delay("A", 500), 3, position("A", "lab"), "offer 1 to bob: A 60/120 130/190"),
    (delay("A", 10), 1, position("B", "gym"), "offer 1 to bob: B 0/60 70/130"),
  )

  var night = small_night()
  _ = night.tell(before)
  night.read(1, request("bob", "gym", "lab", seats))
  night.search_during([during])
  expect night.heard().last() == answer
}

test "a tie that comes about during a search goes to the earlier van" {
  var night = small_night()
  night.read(1, request("bob", "hall", "lab"))
  night.search_during([delay("B", 120)])
  expect night.heard() == ["offer 1 to bob: A 180/240 250/310"]
}

test "a search counts the vans that are in service when it ends" {
  (before, during, answer) = each(
    ("", off_duty("owl"), "offer 1 to bob: bat 330/630 450/750"),
    (off_duty("owl"), "", "offer 1 to bob: bat 330/630 450/750"),
    (off_duty("owl"), in_service("owl", "depot"), "offer 1 to bob: owl 120/420 240/540"),
    (off_duty("bat"), off_duty("owl"), "bob no_van"),
  )

  var night = demo_night(vans: [owl, bat])
  _ = night.tell(before)
  night.read(1, request("bob", "library", "union"))
  night.search_during([during])
  expect night.heard().last() == answer
}

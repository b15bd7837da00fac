import ../samples { Roadworks, accept, bat, close, request, roads_into_the_labs, slow_road }

test "a party is too big unless one van has both its seats and its wheelchair spaces" {
  vans = [`{"name": "owl", "seats": 2, "wheelchairs": 1, "start": "depot"}`, bat]
  var night = demo_night(vans: vans)
  (seats, wheelchairs, answer) = each(
    (2, 1, "offer 1 to ann: owl"),
    (4, 0, "offer 1 to ann: bat"),
    (5, 0, "ann too_big"),
    (0, 2, "ann too_big"),
    (3, 1, "ann too_big"),
  )
  expect night.tell(request("ann", "labs", "union", seats, wheelchairs))[0].starts_with(answer)
}

test "a request with no open way ends with no search, unless it's closed or too big" {
  var night = demo_night(roads: [roads_into_the_labs(86_400)])
  night.read(1, request("ann", "library", "labs"))
  night.read(2, request("bob", "library", "labs", 7))
  night.read(3, close)
  night.read(4, request("cy", "library", "labs"))
  expect night.take_output().map(brief) == ["ann no_van", "bob too_big", "closing", "cy closed"]
}

test "a ride is offered by the way around a closed road, or by a road that's only slow" {
  (works, arrival) = each(
    (Roadworks { from: ["library"], to: ["labs"], seconds: 86_400 }, "390/690"),
    (roads_into_the_labs(86_399), "86549/86849"),
  )

  var night = demo_night(roads: [works])
  expect night.tell(request("ann", "library", "labs")) == ["offer 1 to ann: owl 120/420 {arrival}"]
}

test "a van goes around a slow road, and makes no stop on the way" {
  var night = demo_night(roads: [slow_road])
  expect night.tell(request("ann", "labs", "north-hall")) == ["offer 1 to ann: owl 320/620 490/790"]
  expect night.tell(accept("ann"))
    == ["ann confirmed", "ann 320 490", "owl [+ann labs 320, -ann north-hall 490]"]

  // It's overdue once it should have left the labs by that way.
  expect night.wait_until(379) == [] and night.wait_until(380)[0] == "ann 350 520"
}

test "a detour is counted from the way around a slow road" {
  (max_detour, times) = each((30, "30/330 410/710"), (29, "300/600 650/950"))
  var night = demo_night([("max_detour_seconds", max_detour)], roads: [slow_road])
  night.book("zed", "depot", "library")
  expect night.tell(request("ann", "depot", "labs")) == ["offer 1 to ann: owl {times}"]
}

test "a drive may pass through several places, in the direction of its roads" {
  var night = night_on(one_way_file)
  (from, to, times) = each(("gym", "union", "60/360 270/570"), ("gate", "gym", "120/420 1050/1350"))
  expect night.tell(request("di", from, to)) == ["offer 1 to di: owl {times}"]
}

test "a detour may reach the campus's limit, but not pass it" {
  var enough = sharing_with_ann(10), tight = sharing_with_ann(9)
  expect enough.heard() == ["offer 1 to bob: A 70/130 210/270"]
  expect tight.heard() == ["offer 1 to bob: A 200/260 330/390"]
}

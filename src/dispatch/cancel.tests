import ../samples { cancel, close, delay, request, stop_report }

test "a canceled ride's stops go, even the next one, and the van keeps its delay" {
  var night = ann_on_owl()
  night.book("bob", "north-hall", "labs")
  _ = night.tell(delay("owl", 60))
  expect night.tell(cancel("ann"))
    == ["ann canceled", "bob 480 650", "owl [+bob north-hall 480, -bob labs 650]"]
  expect night.tell(stop_report("picked_up", "owl", "ann")) == ["error: ride ann has ended"]
  _ = night.tell(stop_report("picked_up", "owl", "bob"))
  expect night.tell(cancel("bob")) == ["error: that rider has already been picked up"]
  expect night.tell(stop_report("dropped_off", "owl", "bob")) == ["bob arrived", "owl []"]
}

test "a van that a cancellation leaves parked can't leave before now" {
  var night = demo_night()
  night.book("ann", "north-hall", "depot")
  expect night.wait_until(100) == [] and night.tell(cancel("ann")) == ["ann canceled", "owl []"]
  expect night.tell(request("bob", "depot", "library")) == ["offer 1 to bob: owl 100/400 250/550"]
}

test "a stop that a cancellation makes the next one is overdue at once" {
  var night = demo_night()
  night.book("ann", "north-hall", "labs")
  night.book("bob", "library", "depot")
  expect night.wait_until(400) == []
  expect night.tell(cancel("ann"))
    == ["ann canceled", "bob 370 520", "owl [+bob library 370, -bob depot 520]"]
}

test "an offer that a cancellation leaves ahead of the next stop is searched for again" {
  var night = fetching_zed("library")
  night.book("ann", "north-hall", "labs")
  expect night.tell(request("bob", "library", "union"))[0].starts_with("offer 1 to bob: owl 180")
  expect night.tell(cancel("zed")) == [
    "zed canceled",
    "ann 420 590",
    "owl [+ann north-hall 420, -ann labs 590]",
    "offer 1 to bob withdrawn",
    "offer 2 to bob: owl 830/1130 950/1250",
  ]
}

test "a ride can be canceled while it's on offer, being searched for or in the queue" {
  var night = small_night()
  _ = night.tell(request("ann", "depot", "dorm", 3))
  for name in ["bob", "cat"] { night.read(1, request(name, "gym", "lab")) }
  night.search_during([cancel("ann"), cancel("bob"), cancel("cat")])
  expect night.heard() == ["ann canceled", "bob canceled", "cat canceled"]
  expect night.tell(request("dan", "depot", "dorm", 3)) == ["offer 1 to dan: A 0/60 250/310"]
}

test "canceling the last ride ends a night that's closing" {
  var night = ann_on_owl()
  _ = night.tell(close)
  expect night.tell(cancel("ann")) == ["ann canceled", "owl []"] and night.is_finished()
}

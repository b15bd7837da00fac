import ../samples { Settings, accept, decline, request, slow_road }

test "an offer can be accepted up to its deadline, and not after" {
  var night = small_night()
  _ = night.tell(request("ann", "gym", "lab")) + night.tell(request("bob", "hall", "lab"))
  expect night.wait_until(30) == [] and night.tell(accept("ann"))[0] == "ann confirmed"
  expect night.wait_until(31) == ["bob expired"]
  expect night.tell(accept("bob")) == ["error: ride bob has ended"]
}

test "held seats aren't offered again until they're declined" {
  var night = small_night()
  _ = night.tell(request("ann", "depot", "dorm", 3))
  expect night.tell(request("bob", "depot", "dorm", 3)) == ["bob no_van"]
  expect night.tell(decline("ann")) == ["ann declined"]
  expect night.tell(request("cat", "depot", "dorm", 3)) == ["offer 1 to cat: A 0/60 250/310"]
}

test "an offer that loses its place is replaced, and the old one can't be accepted" {
  var night = small_night()
  _ = night.tell(request("ann", "depot", "lab")) + night.tell(request("bob", "gym", "lab"))
  heard = night.tell(accept("bob"))
  expect heard.has("offer 1 to ann withdrawn")
    and heard.last() == "offer 2 to ann: B 240/300 370/430"
  expect night.tell(accept("ann", 1)) == ["error: offer 1 isn't being held for ride ann"]
  expect night.tell(accept("ann", 2))[0] == "ann confirmed"
}

// Owl is parked at the demo's depot, and holds an offer to fetch Ann from the far end of the
// campus.
fn holding_ann(policy: Settings = []) -> Dispatch {
  var night = demo_night(policy)
  _ = night.tell(request("ann", "north-hall", "depot"))
  night
}

fn Dispatch.ask_for_bob(edit self) -> List<Text> { @tell(request("bob", "depot", "library")) }

test "a parked van takes a student at its door before the offers that it holds" {
  var night = if each(true, false) { demo_night([("max_wait_seconds", 600)]) } else { demo_night() }
  expect night.tell(request("ann", "north-hall", "depot"))
    == ["offer 1 to ann: owl 420/720 870/1170"]
  expect night.ask_for_bob() == ["offer 1 to bob: owl 0/300 150/450"]
}

test "an offer stays behind a newer one that's accepted first" {
  var night = holding_ann()
  _ = night.ask_for_bob()
  expect night.tell(accept("bob"))
    == ["bob confirmed", "bob 0 150", "owl [+bob depot 0, -bob library 150]"]
  expect night.tell(accept("ann")) == [
    "ann confirmed",
    "ann 510 960",
    "owl [+bob depot 0, -bob library 150, +ann north-hall 510, -ann depot 960]",
  ]
}

test "whoever accepts first is a parked van's next stop, even if another offer was ahead" {
  var night = holding_ann()
  _ = night.ask_for_bob()
  expect night.tell(accept("ann")) == [
    "ann confirmed",
    "ann 420 870",
    "owl [+ann north-hall 420, -ann depot 870]",
    "offer 1 to bob withdrawn",
    "offer 2 to bob: owl 900/1200 1050/1350",
  ]
}

test "nobody goes ahead of a ride that's been accepted" {
  var night = holding_ann()
  _ = night.tell(accept("ann"))
  expect night.ask_for_bob() == ["offer 1 to bob: owl 900/1200 1050/1350"]
}

test "nobody goes ahead of an offer whose promise that would break" {
  var tight = holding_ann([("slack_seconds", 89)]), enough = holding_ann([("slack_seconds", 90)])
  expect tight.ask_for_bob() == ["offer 1 to bob: owl 900/989 1050/1139"]
  expect enough.ask_for_bob() == ["offer 1 to bob: owl 0/90 150/240"]
}

test "when a parked van's wait leaves room for one offer, the newer is searched for again" {
  var night = holding_ann([("slack_seconds", 90)])
  expect night.ask_for_bob() == ["offer 1 to bob: owl 0/90 150/240"]
  expect night.wait_until(1)
    == ["offer 1 to bob withdrawn", "offer 2 to bob: owl 901/991 1051/1141"]
  expect night.tell(accept("ann"))[0] == "ann confirmed"
}

test "an offer beyond a slow road can be accepted before the one that's ahead of it" {
  var night = demo_night(roads: [slow_road])
  expect night.tell(request("bob", "depot", "union")) == ["offer 1 to bob: owl 0/300 210/510"]
  expect night.tell(request("ann", "labs", "north-hall")) == ["offer 1 to ann: owl 390/690 560/860"]
  expect night.tell(accept("ann")) == [
    "ann confirmed",
    "ann 320 490",
    "owl [+ann labs 320, -ann north-hall 490]",
    "offer 1 to bob withdrawn",
    "offer 2 to bob: owl 940/1240 1150/1450",
  ]
}

test "when two offers have to move, the second goes to its best spot too" {
  var night = demo_night()
  _ = night.tell(request("zed", "library", "depot"))
  _ = night.tell(request("ann", "union", "library"))
  _ = night.tell(request("bob", "library", "depot"))
  _ = night.tell(accept("zed")) + night.tell(accept("ann"))
  expect night.tell(accept("bob")).last()
    == "owl [+zed library 120, +ann union 240, -ann library 360, +bob library 390, -bob depot 540, -zed depot 570]"
}

import ../samples {
  accept, bat, breakdown, cancel, close, decline, delay, in_service, off_duty, owl, position,
  request, roads_into_the_labs, stop_report,
}

test "a party that's aboard has arrived if the van breaks down where it was going" {
  var night = demo_night(vans: [owl, bat])
  night.book("ann", "library", "union")
  _ = night.tell(stop_report("picked_up", "owl", "ann"))
  expect night.tell(breakdown("owl", "union")) == ["owl out of service", "owl []", "ann arrived"]
}

test "a breakdown withdraws the offers and strands the riders, even of a van that's off duty" {
  var night = ann_on_owl()
  _ = night.tell(request("bob", "library", "union"))
  going_out: List<Text> = ["owl out of service", "offer 1 to bob withdrawn"]
  emptied: List<Text> = ["owl []", "ann stranded at library"]
  if each(true, false) {
    expect night.tell(off_duty("owl")) == going_out + ["bob no_van"]
    expect night.tell(breakdown("owl", "union")) == emptied
  } else {
    expect night.tell(breakdown("owl", "union")) == going_out + emptied + ["bob no_van"]
  }

  expect night.tell(breakdown("owl", "labs")) == []
}

test "a stranded ride waits through closing, and only a cancellation ends it" {
  var night = ann_on_owl()
  _ = night.tell(breakdown("owl", "depot")) + night.tell(close)
  expect night.tell(each(accept("ann"), decline("ann")))
    == ["error: ride ann has already been accepted"]
  expect night.tell(stop_report(each("picked_up", "no_show"), "owl", "ann"))
    == ["error: that stop isn't on this van's list"]
  expect night.wait_until(50_000) == [] and not night.is_finished()
  expect night.tell(cancel("ann")) == ["ann canceled"] and night.is_finished()
}

test "a stranded party keeps its promises if another van can" {
  var night = demo_night(vans: [owl, bat])
  night.book("ann", "library", "union")
  expect night.tell(breakdown("owl", "depot")) == [
    "owl out of service",
    "owl []",
    "ann stranded at library",
    "ann moved to bat, by 420 and 540",
    "ann 330 450",
    "bat [+ann library 330, -ann union 450]",
  ]
  expect night.tell(stop_report("picked_up", "owl", "ann"))
    == ["error: that stop isn't on this van's list"]
  expect night.tell(stop_report("picked_up", "bat", "ann"))[0] == "ann aboard 90"
}

test "a party that was aboard is rescued first, and new promises replace those that can't be kept" {
  var night = demo_night(vans: [owl, bat])
  night.book("ann", "depot", "labs")
  night.book("bob", "library", "union")
  _ = night.tell(stop_report("picked_up", "owl", "ann"))
  expect night.tell(breakdown("owl", "depot"))[2..] == [
    "ann stranded at depot",
    "bob stranded at library",
    "ann moved to bat, by 720 and 1050",
    "ann 420 750",
    "bat [+ann depot 420, -ann labs 750]",
    "bob moved to bat, by 870 and 990",
    "ann 420 870",
    "bob 570 690",
    "bat [+ann depot 420, +bob library 570, -bob union 690, -ann labs 870]",
  ]
}

test "a party that no van has room for holds nobody up, and is rescued during closing" {
  var night = demo_night(vans: [owl, bat])
  night.book("di", "library", "union", 0, 1)
  night.book("ann", "library", "union")
  _ = night.tell(close)
  expect night.tell(breakdown("owl", "depot"))[2..5]
    == ["di stranded at library", "ann stranded at library", "ann moved to bat, by 540 and 660"]
  for kind in ["picked_up", "dropped_off"] { _ = night.tell(stop_report(kind, "bat", "ann")) }
  expect not night.is_finished()
  expect night.tell(in_service("owl", "union"))[..3]
    == ["owl in service", "di moved to owl, by 420 and 630", "di 90 300"]
  for kind in ["picked_up", "dropped_off"] { _ = night.tell(stop_report(kind, "owl", "di")) }
  expect night.is_finished() and night.shut_down() == []
}

// Ann is stranded at the library, and bat is late for Bob.
fn waiting_for_bat() -> Dispatch {
  var night = demo_night(vans: [owl, bat])
  night.book("ann", "library", "union")
  night.book("bob", "north-hall", "labs")
  _ = night.tell(delay("bat", 900))
  expect night.tell(breakdown("owl", "depot")).last() == "ann stranded at library"
  night
}

test "a late van rescues nobody until it's on time again" {
  var night = waiting_for_bat()
  expect night.tell(in_service("bat", "north-hall")) == [
    "bob 0 170",
    "bat [+bob north-hall 0, -bob labs 170]",
    "ann moved to bat, by 420 and 540",
    "ann 410 530",
    "bat [+bob north-hall 0, -bob labs 170, +ann library 410, -ann union 530]",
  ]
}

test "whatever puts a van on time lets it rescue, however long the wait" {
  var night = waiting_for_bat()
  _ = night.tell(delay("bat", 5000))
  (line, promises) = each(
    (position("bat", "labs"), "850 and 970"),
    (stop_report("picked_up", "bat", "bob"), "420 and 540"),
    (stop_report("no_show", "bat", "bob"), "420 and 540"),
    (cancel("bob"), "6530 and 6650"),
  )
  expect night.tell(line).has("ann moved to bat, by {promises}")
}

test "a rescue comes before the answer to a search that's already running" {
  var night = demo_night()
  night.book("ann", "library", "union", 6)
  _ = night.tell(breakdown("owl", "depot"))
  night.read(1, request("bob", "library", "union"))
  night.search_during([in_service("owl", "depot")])
  expect night.heard()[1..] == [
    "ann moved to owl, by 420 and 540",
    "ann 120 240",
    "owl [+ann library 120, -ann union 240]",
    "offer 1 to bob: owl 360/660 480/780",
  ]
}

test "a rescue leaves held room alone, and then sets a parked van off as an accept would" {
  var night = demo_night(vans: [`{"name": "cat", "seats": 1, "start": "north-hall"}`, owl])
  night.book("ann", "library", "union")
  _ = night.tell(stop_report("picked_up", "owl", "ann"))
  expect night.tell(request("bob", "north-hall", "labs")) == ["offer 1 to bob: cat 0/300 170/470"]
  expect night.tell(breakdown("owl", "library"))[3..] == [
    "ann moved to cat, by 710 and 830",
    "ann 330 450",
    "cat [+ann library 330, -ann union 450]",
    "offer 1 to bob withdrawn",
    "offer 2 to bob: cat 740/1040 910/1210",
  ]
}

test "earlier breakdowns go first, and a party that's stranded again goes to the back" {
  var night = demo_night(vans: [owl, bat])
  night.book("ann", "library", "union")
  night.book("bob", "north-hall", "labs")
  night.book("di", "library", "union", 0, 1)
  _ = night.tell(stop_report("picked_up", "owl", "ann")) + night.tell(breakdown("owl", "depot"))
  expect night.tell(breakdown("bat", "union"))[2..]
    == ["bob stranded at north-hall", "ann stranded at depot"]
  moved = night.tell(in_service("owl", "depot")).filter(message => message.contains("moved"))
  expect moved.map(message => copy message.cut(' ').0) == ["di", "bob", "ann"]
}

test "a stranded party is still rescued down a closed road" {
  var night = demo_night(roads: [roads_into_the_labs(86_400)])
  night.book("ann", "library", "union")
  _ = night.tell(stop_report("picked_up", "owl", "ann")) + night.tell(breakdown("owl", "labs"))
  expect night.tell(in_service("owl", "depot"))[1] == "ann moved to owl, by 86700 and 86880"
}

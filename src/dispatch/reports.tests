import ../samples {
  accept, bat, cancel, decline, delay, in_service, off_duty, owl, position, request, resize,
  stop_report,
}

test "a shared ride, from the requests to the last drop-off" {
  var night = ann_on_van_a()
  _ = night.tell(delay("B", 100))  // Otherwise B would get Bob there first.
  expect night.tell(request("bob", "lab", "hall", 2)) == ["offer 1 to bob: A 130/190 200/260"]
  expect night.tell(accept("bob")) == [
    "bob confirmed",
    "bob 130 200",
    "A [+ann gym 60, +bob lab 130, -bob hall 200, -ann dorm 270]",
  ]
  expect night.wait_until(70) == []
  expect night.tell(stop_report("picked_up", "A", "ann"))
    == ["ann aboard 270", "A [+bob lab 130, -bob hall 200, -ann dorm 270]"]
  expect night.wait_until(140) == []
  expect night.tell(stop_report("no_show", "A", "bob")) == ["bob no_show", "A [-ann dorm 260]"]
  expect night.tell(stop_report("dropped_off", "A", "ann")) == ["ann arrived", "A []"]
}

test "a party that's aboard can only be dropped off" {
  var night = ann_on_owl()
  _ = night.tell(stop_report("picked_up", "owl", "ann"))
  for kind in ["no_show", "picked_up"] {
    night.expect_refusal(stop_report(kind, "owl", "ann"), "that stop isn't on this van's list")
  }

  for line in [cancel("ann"), resize("ann", 2)] {
    night.expect_refusal(line, "that rider has already been picked up")
  }

  expect night.tell(stop_report("dropped_off", "owl", "ann")) == ["ann arrived", "owl []"]
}

test "a driver can't pick up someone who hasn't accepted" {
  var night = small_night()
  _ = night.tell(request("ann", "gym", "dorm"))
  expect night.tell(stop_report(each("picked_up", "no_show"), "A", "ann"))
    == ["error: that stop isn't on this van's list"]
}

test "a rider hears of a delay once it's large enough, or breaks a promise" {
  var night = ann_on_van_a()
  expect night.tell(delay("A", 29)) == []
  expect night.tell(delay("A", 1)) == ["ann 90 280", "A [+ann gym 90, -ann dorm 280]"]
  expect night.tell(delay("A", 30))[0] == "ann 120 310"
  expect night.tell(delay("A", 1))[0] == "ann 121 311 late"
  expect night.tell(position("A", "gym"))[0] == "ann 0 190"
}

test "a ride is late if its pickup will be, even if it will still arrive in time" {
  var night = sharing_with_ann(10)
  _ = night.heard() + night.tell(accept("bob"))
  (now, estimate) = each((130, "bob 130 260"), (131, "bob 131 261 late"))
  _ = night.tell(delay("A", 500)) + night.wait_until(now)
  expect night.tell(stop_report("no_show", "A", "ann"))[..2] == ["ann no_show", estimate]
}

test "a van that's late takes nobody new, and its offers go to another" {
  var night = ann_on_van_a()
  expect night.tell(request("bob", "lab", "hall", 1))[0].starts_with("offer 1 to bob: B")
  expect night.tell(request("cat", "gym", "dorm", 1)) == ["offer 1 to cat: A 70/130 260/320"]
  heard = night.tell(delay("A", 61))
  expect heard[2] == "offer 1 to cat withdrawn" and heard[3].starts_with("offer 2 to cat: B")
}

test "delays can't push a van out of the calendar" {
  var night = small_night()
  expect night.tell(delay("A", 86_400)) == []
  expect night.tell(delay("A", 1)) == ["error: a van's delays can't add up to more than a day"]
}

test "an offer that the driver has set off past doesn't take another offer's room" {
  var night = fetching_zed("union")
  _ = night.wait_until(30)
  expect night.tell(request("ann", "union", "north-hall"))
    == ["offer 1 to ann: owl 240/540 530/830"]
  expect night.tell(request("bob", "library", "depot")) == ["offer 1 to bob: owl 150/450 300/600"]
  expect night.tell(stop_report("picked_up", "owl", "zed"))[2..]
    == ["offer 1 to bob withdrawn", "offer 2 to bob: owl 890/1190 1040/1340"]
  expect night.tell(accept("ann"))[..2] == ["ann confirmed", "ann 240 530"]
}

test "a newer offer that went ahead doesn't cost an older one its place at the next delay" {
  var night = fetching_zed("library")
  expect night.tell(request("ann", "library", "labs")) == ["offer 1 to ann: owl 180/480 410/710"]
  expect night.tell(request("bob", "library", "depot")) == ["offer 1 to bob: owl 180/480 330/630"]
  expect night.tell(delay("owl", 60))[2] == "offer 1 to bob withdrawn"
  expect night.tell(accept("ann"))[..2] == ["ann confirmed", "ann 240 470"]
}

test "a stalled van stays late until its tracker shows it somewhere else" {
  var night = ann_on_owl()
  expect night.tell(delay("owl", 900))[0] == "ann 1020 1140 late"
  expect night.tell(position("owl", "depot")) == []
  expect night.tell(request("bob", "library", "union")) == ["bob no_van"]
  expect night.tell(position("owl", "library"))[0] == "ann 0 120"
}

test "a van that stalls at a stop stays late until it reports another" {
  var night = ann_on_owl()
  _ = night.tell(stop_report("picked_up", "owl", "ann"))
  expect night.tell(delay("owl", 900))[0] == "ann aboard 990 late"
  expect night.tell(position("owl", "library")) == []
  expect night.tell(stop_report("dropped_off", "owl", "ann"))[0] == "ann arrived"
  expect night.tell(request("bob", "union", "labs")) == ["offer 1 to bob: owl 0/300 180/480"]
}

test "a report on a stop ends a delay, even where the van already was" {
  var night = ann_on_owl()
  _ = night.tell(position("owl", "library")) + night.tell(delay("owl", 900))
  (kind, times) = each(("picked_up", "120/420 300/600"), ("no_show", "90/390 270/570"))
  _ = night.tell(stop_report(kind, "owl", "ann"))
  expect night.tell(request("bob", "union", "labs")) == ["offer 1 to bob: owl {times}"]
}

test "a van that's still there when its delay is over leaves now" {
  var night = demo_night()
  _ = night.tell(delay("owl", 60)) + night.wait_until(100) + night.tell(position("owl", "depot"))
  expect night.tell(request("bob", "depot", "library")) == ["offer 1 to bob: owl 100/400 250/550"]
}

test "a tracker doesn't make a van late while its party gets on" {
  var night = demo_night([("slack_seconds", 3), ("hold_seconds", 3)])
  night.book("ann", "depot", "library", 1, 1)
  for now in 1..=5 {
    expect night.wait_until(now) == [] and night.tell(position("owl", "depot")) == []
  }

  expect night.tell(request("bob", "library", "union")) == ["offer 1 to bob: owl 360/363 480/483"]
}

test "a van that overstays its stop becomes overdue as it would with no tracker" {
  var night = demo_night()
  night.book("ann", "library", "union", 1, 1)
  expect night.tell(delay("owl", 280))[0] == "ann 400 610"
  for now in 400..=540 by 10 {
    expect night.wait_until(now) == [] and night.tell(position("owl", "library")) == []
    if now != 510 { continue }
    expect night.tell(request("bob", "union", "labs")) == ["offer 1 to bob: owl 730/1030 910/1210"]
    expect night.tell(decline("bob")) == ["bob declined"]
  }

  expect night.wait_until(541)[0] == "ann 421 631 late"
}

test "a tracker doesn't make a van late while its party gets off" {
  var night = demo_night()
  night.book("ann", "depot", "library", 1, 1)
  _ = night.wait_until(120) + night.tell(stop_report("picked_up", "owl", "ann"))
  for now in 240..=360 by 10 {
    expect night.wait_until(now) == [] and night.tell(position("owl", "library")) == []
  }

  expect night.tell(request("bob", "library", "union")) == ["offer 1 to bob: owl 360/660 480/780"]
}

test "a van that goes off duty gives up its offers, and finishes its list" {
  var night = demo_night(vans: [owl, bat])
  night.book("ann", "library", "union")
  expect night.tell(request("bob", "library", "union"))[0].starts_with("offer 1 to bob: owl")
  expect night.tell(off_duty("owl"))
    == ["owl out of service", "offer 1 to bob withdrawn", "offer 2 to bob: bat 330/630 450/750"]
  expect night.tell(off_duty("owl")) == []
  expect night.tell(stop_report("picked_up", "owl", "ann"))[0] == "ann aboard 90"
  expect night.tell(stop_report("dropped_off", "owl", "ann")) == ["ann arrived", "owl []"]
}

test "in_service ends a delay, even for a van that was in service and hasn't moved" {
  var night = ann_on_owl()
  _ = night.tell(delay("owl", 900))
  service: List<Text> = if each(true, false) { ["owl in service"] } else { [] }
  if not service.is_empty() { _ = night.tell(off_duty("owl")) }
  expect night.tell(in_service("owl", "depot"))
    == service + ["ann 120 240", "owl [+ann library 120, -ann union 240]"]
}

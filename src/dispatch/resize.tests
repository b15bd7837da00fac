import ../samples {
  accept, bat, breakdown, close, delay, in_service, off_duty, owl, request, resize, stop_report,
}

// Like `tell`, but each stop of a list has its seats and wheelchairs in place of where it is.
fn Dispatch.tell_for_sizes(edit self, line: Str) -> List<Text> {
  @read(1, line)
  @take_output().map(output => {
    :stops(list) = output else return brief(output)
    stops = list.stops.map(stop => "{stop.ride} {stop.seats}+{stop.wheelchairs} {seconds(stop.at)}")
    "{list.van} [{stops.join(", ")}]"
  })
}

const no_room = "the van has no room for a party of that size"
const no_time = "a party of that size would make the van miss a promise"

test "a party can change its size until it's aboard" {
  var night = ann_on_owl()
  expect night.tell_for_sizes(resize("ann", 3))
    == ["ann resized to 3 and 0", "owl [ann 3+0 120, ann 3+0 240]"]
  expect night.tell(resize("ann", 3)) == ["ann resized to 3 and 0"]
  _ = night.tell(stop_report("picked_up", "owl", "ann"))
  night.expect_refusal(resize("ann", each(2, 3, 7)), "that rider has already been picked up")
}

test "a resize gives a party the time to get on that a request would" {
  var night = ann_on_owl()
  expect night.tell_for_sizes(resize("ann", 1, 1))
    == ["ann resized to 1 and 1", "ann 120 330", "owl [ann 1+1 120, ann 1+1 330]"]
  expect night.tell_for_sizes(`{"type":"resize","ride":"ann","seats":1}`)
    == ["ann resized to 1 and 0", "ann 120 240", "owl [ann 1+0 120, ann 1+0 240]"]
}

test "seats that a party gives up can be offered, and an offer can't be resized" {
  var night = demo_night()
  night.book("ann", "library", "union", 6)
  _ = night.tell(resize("ann", 2))
  expect night.tell(request("bob", "library", "union", 4))
    == ["offer 1 to bob: owl 150/450 270/570"]
  night.expect_refusal(resize("bob", each(1, 4, 7)), "ride bob hasn't been accepted")
  expect night.tell(accept("bob"))[0] == "bob confirmed"
}

test "a party can be resized on a van that's late and off duty, during closing" {
  var night = ann_on_owl()
  _ = night.tell(delay("owl", 900)) + night.tell(off_duty("owl")) + night.tell(close)
  expect night.tell_for_sizes(resize("ann", 2))
    == ["ann resized to 2 and 0", "owl [ann 2+0 1020, ann 2+0 1140]"]
  expect night.tell(resize("ann", 2, 1))[..2] == ["ann resized to 2 and 1", "ann 1020 1230 late"]
}

test "a stranded party is rescued at its new size" {
  var night = ann_on_owl()
  _ = night.tell(breakdown("owl", "depot"))
  expect night.tell(resize("ann", 2)) == ["ann resized to 2 and 0"]
  expect night.tell_for_sizes(in_service("owl", "depot")) == [
    "owl in service",
    "ann moved to owl, by 420 and 540",
    "ann 120 240",
    "owl [ann 2+0 120, ann 2+0 240]",
  ]
}

test "a size that no van has room for is an error, even for a stranded party" {
  var night = ann_on_owl()
  if each(true, false) { _ = night.tell(breakdown("owl", "depot")) }
  line = each(resize("ann", 7), resize("ann", 0, 2), resize("ann", 1000, 1000))
  night.expect_refusal(line, "no van is big enough for that party")
}

test "a party can't outgrow its own van, even if another van is large enough" {
  var night = demo_night(vans: [owl, bat])
  night.book("ann", "north-hall", "labs")
  night.expect_refusal(each(resize("ann", 5), resize("ann", 1, 1)), no_room)
  expect night.tell_for_sizes(resize("ann", 4))[1] == "bat [ann 4+0 0, ann 4+0 170]"
}

test "a party can only grow into the seats that the others leave, even on a late van" {
  var night = ann_on_owl()
  night.book("bob", "library", "union", 4)
  _ = night.tell(delay("owl", each(0, 900)))
  night.expect_refusal(resize("ann", 3), no_room)
  expect night.tell(resize("ann", 2))[0] == "ann resized to 2 and 0"
}

test "a wheelchair can't be added if someone else would then miss a promise" {
  var night = ann_on_owl()
  night.book("bob", "union", "labs")
  _ = night.tell(delay("owl", 120))
  if each(true, false) {
    expect night.tell(resize("ann", 1, 1))[1..3] == ["ann 240 450", "bob 570 750"]
  } else {
    _ = night.tell(delay("owl", 1))
    night.expect_refusal(resize("ann", 1, 1), no_time)
  }
}

test "a wheelchair can't be added if the party would then miss its own promise" {
  var night = ann_on_owl()
  _ = night.tell(delay("owl", 211))
  night.expect_refusal(resize("ann", 1, 1), no_time)
}

test "a resize during a delay can't cost someone else a promise once the delay is over" {
  var night = demo_night([("slack_seconds", 120)])
  night.book("ann", "library", "union")
  night.book("bob", "union", "labs")
  _ = night.tell(delay("owl", 900))
  night.expect_refusal(resize("ann", 1, 1), no_time)
  expect night.tell(resize("ann", 2))[0] == "ann resized to 2 and 0"
  expect night.tell(in_service("owl", "depot"))[..2] == ["ann 120 240", "bob 270 450"]
}

test "a party may make its own late stops later" {
  var night = ann_on_owl()
  _ = night.tell(delay("owl", 900))
  expect night.tell(resize("ann", 1, 1))[..2] == ["ann resized to 1 and 1", "ann 1020 1230 late"]
}

test "an offer makes way for a party that grows, but only if it keeps its promises" {
  var night = ann_on_owl()
  expect night.tell(request("bob", "library", "union", 4))
    == ["offer 1 to bob: owl 150/450 270/570"]
  if each(true, false) {
    expect night.tell(resize("ann", 3))
      == ["ann resized to 3 and 0", "owl [+ann library 120, -ann union 240]"]
    expect night.tell(accept("bob"))[..2] == ["bob confirmed", "bob 360 480"]
  } else {
    _ = night.tell(delay("owl", 91))
    night.expect_refusal(
      resize("ann", 3),
      "a party of that size would take the room or the time that's held for an offer",
    )
    expect night.tell(accept("bob"))[0] == "bob confirmed"
  }
}

test "a student whose offer is lost when a party shrinks is told that it's withdrawn" {
  var night = demo_night([("slack_seconds", 30), ("stop_seconds", 1)])
  night.book("ann", "depot", "library", 1, 1)
  _ = night.wait_until(33)
  expect night.tell(request("bob", "library", "union"))[0].starts_with("offer 1 to bob: owl")
  expect night.tell(resize("ann", 1)) == [
    "ann resized to 1 and 0",
    "ann 32 153 late",
    "owl [+ann depot 32, -ann library 153]",
    "offer 1 to bob withdrawn",
    "bob no_van",
  ]
}

test "a search that's running doesn't offer the seats that a party has just grown into" {
  var night = ann_on_owl()
  night.read(1, request("bob", "library", "union", 4))
  night.search_during([resize("ann", 3)])
  expect night.heard().last() == "offer 1 to bob: owl 360/660 480/780"
}

test "a stranded party that shrinks to fit a van is rescued at once, even if it was aboard" {
  var night = demo_night(vans: [owl, bat])
  night.book("ann", "library", "union", 5, 1)
  _ = night.tell(stop_report("picked_up", "owl", "ann")) + night.tell(breakdown("owl", "labs"))
  expect night.tell(resize("ann", 5)) == ["ann resized to 5 and 0"]
  expect night.tell_for_sizes(resize("ann", 4)) == [
    "ann resized to 4 and 0",
    "ann moved to bat, by 440 and 620",
    "ann 140 320",
    "bat [ann 4+0 140, ann 4+0 320]",
  ]
}

test "a resize that puts a late van on time lets it rescue" {
  var night = demo_night(vans: [owl, bat])
  night.book("di", "library", "union", 1)
  night.book("bob", "north-hall", "labs")
  _ = night.tell(resize("di", 1, 1)) + night.tell(delay("owl", 250))
  expect night.tell(breakdown("bat", "labs")).last() == "bob stranded at north-hall"
  expect night.tell(resize("di", 1))[..4] == [
    "di resized to 1 and 0",
    "di 370 490",
    "owl [+di library 370, -di union 490]",
    "bob moved to owl, by 1080 and 1250",
  ]
}

import ../samples { accept, close, request, stop_report }

test "closing refuses new requests, honors offers, and waits for every accepted ride" {
  var night = ann_on_van_a()
  _ = night.tell(request("bob", "hall", "lab")) + night.tell(request("cat", "hall", "lab"))
  expect night.tell(close) == ["closing"] and night.tell(close) == []
  expect night.tell(request("dan", "gym", "lab")) == ["dan closed"]
  expect night.tell(accept("bob"))[0] == "bob confirmed"
  expect night.wait_until(31) == ["cat expired"]
  _ = night.wait_until(50_000)
  for line in [
    stop_report("picked_up", "A", "ann"),
    stop_report("no_show", "B", "bob"),
    stop_report("dropped_off", "A", "ann"),
  ] {
    expect not night.is_finished()
    _ = night.tell(line)
  }

  expect night.is_finished() and night.shut_down() == []
}

test "when the input ends, requests are still answered, and no ride ends in silence" {
  var night = ann_on_van_a()
  night.read(1, request("bob", "hall", "lab"))
  night.end_input()
  expect not night.is_finished()
  expect night.heard() == ["offer 1 to bob: B 60/120 130/190"] and night.is_finished()
  expect night.shut_down() == ["ann"] and night.heard() == ["ann unfinished", "bob closed"]
}

test "a student who asked just before closing still gets an offer, and may ride" {
  var night = small_night()
  night.read(1, request("ann", "gym", "lab"))
  night.read(2, close)
  expect not night.is_finished()
  running = night.start_search() else panic("ann is waiting")
  expect not night.is_finished()
  night.run_search(running)
  expect night.heard() == ["closing", "offer 1 to ann: A 60/120 130/190"]
  expect not night.is_finished() and night.tell(accept("ann"))[0] == "ann confirmed"
}

import time { Timestamp }
import ./samples {
  Roadworks, Settings, accept, bat, breakdown, cancel, close, decline, delay, demo_file, in_service,
  off_duty, owl, position, request, resize, roads_into_the_labs, slow_road, small_file, stop_report,
}

// A night on this campus, which starts at time 0.
fn night_on(file: Str) -> Dispatch { Dispatch.new(campus.parse(file), 0) }

fn small_night() -> Dispatch { night_on(small_file()) }

fn demo_night(policy: Settings = [], vans: [Str] = [owl], roads: [Roadworks] = []) -> Dispatch {
  night_on(demo_file(policy, vans, roads))
}

fn seconds(at: Timestamp) -> Int { at.moment().seconds() }

// A short form of a message, in which 60/120 is an estimate and its promise.
fn brief(output: Output) -> Text {
  match output {
    :offer(offer) => {
      pickup = "{seconds(offer.pickup_at)}/{seconds(offer.pickup_by)}"
      arrival = "{seconds(offer.arrive_at)}/{seconds(offer.arrive_by)}"
      "offer {offer.offer} to {offer.ride}: {offer.van} {pickup} {arrival}"
    }
    :withdrawn(withdrawal) => "offer {withdrawal.offer} to {withdrawal.ride} withdrawn"
    :confirmed(confirmation) => "{confirmation.ride} confirmed"
    :resized(size) => "{size.ride} resized to {size.seats} and {size.wheelchairs}"
    :estimate(estimate) => {
      pickup = estimate.pickup_at.map(at => "{seconds(at)}") else "aboard"
      "{estimate.ride} {pickup} {seconds(estimate.arrive_at)}{if estimate.late { " late" } else { "" }}"
    }
    :stops(list) => {
      stops = list.stops.map(
        stop => "{if stop.action is :pickup { "+" } else { "-" }}{stop.ride} {stop.place} {seconds(stop.at)}"
      )
      "{list.van} [{stops.join(", ")}]"
    }
    :service(service) => "{service.van} {if service.in_service { "in" } else { "out of" }} service"
    :stranded(party) => "{party.ride} stranded at {party.place}"
    :moved(to) =>
      "{to.ride} moved to {to.van}, by {seconds(to.pickup_by)} and {seconds(to.arrive_by)}"
    :ended(ending) => "{ending.ride} {ending.outcome}"
    :closing => "closing"
    :error(bad) => "error: {bad.message}"
  }
}

fn Dispatch.run_search(edit self, search_to_run: Search) {
  ranked = search.rank(search_to_run.plans, @campus.roads, search_to_run.wish)
  @finish_search(search_to_run, ranked)
}

// Runs every search that's waiting, and returns the output so far.
fn Dispatch.heard(edit self) -> List<Text> {
  while @start_search() is some(next) { @run_search(next) }
  @take_output().map(brief)
}

fn Dispatch.tell(edit self, line: Str) -> List<Text> {
  @read(1, line)
  @heard()
}

fn Dispatch.wait_until(edit self, now: Int) -> List<Text> {
  @set_time(now)
  @heard()
}

test "the nearest van that has room is offered" {
  var night = small_night()
  expect night.tell(request("ann", "hall", "gym")) == ["offer 1 to ann: B 60/120 190/250"]
  expect night.tell(request("bob", "hall", "gym", 0, 1)) == ["offer 1 to bob: A 180/240 400/460"]
  expect night.tell(request("cat", "hall", "gym", 4)) == ["cat too_big"]
}

test "an offer can be accepted up to its deadline, and not after" {
  var night = small_night()
  _ = night.tell(request("ann", "gym", "lab")) + night.tell(request("bob", "hall", "lab"))
  expect night.wait_until(30) == [] and night.tell(accept("ann"))[0] == "ann confirmed"
  expect night.wait_until(31) == ["bob expired"]
  expect night.tell(accept("bob")) == ["error: ride bob has ended"]
}

test "held seats aren't offered again until they're declined" {
  var night = small_night()
  _ = night.tell(request("ann", "depot", "dorm", 3))
  expect night.tell(request("bob", "depot", "dorm", 3)) == ["bob no_van"]
  expect night.tell(decline("ann")) == ["ann declined"]
  expect night.tell(request("cat", "depot", "dorm", 3)) == ["offer 1 to cat: A 0/60 250/310"]
}

test "an offer that loses its place is replaced, and the old one can't be accepted" {
  var night = small_night()
  _ = night.tell(request("ann", "depot", "lab")) + night.tell(request("bob", "gym", "lab"))
  heard = night.tell(accept("bob"))
  expect heard.has("offer 1 to ann withdrawn")
    and heard.last() == "offer 2 to ann: B 240/300 370/430"
  expect night.tell(accept("ann", 1)) == ["error: offer 1 isn't being held for ride ann"]
  expect night.tell(accept("ann", 2))[0] == "ann confirmed"
}

test "a ride that's declined before or during its search gets no offer" {
  var night = small_night()
  for name in ["ann", "bob"] { night.read(1, request(name, "gym", "lab")) }
  running = night.start_search() else panic("ann is waiting")
  expect night.start_search() is none
  for name in ["ann", "bob"] { night.read(1, decline(name)) }
  night.run_search(running)
  expect night.heard() == ["ann declined", "bob declined"]
}

test "a line that makes no sense is answered with an error" {
  var night = small_night()
  _ = night.tell(request("ann", "gym", "lab")) + night.tell(accept("ann"))
  (line, message) = each(
    (request("ann", "gym", "lab"), "there's already been a ride named ann"),
    (request("bob", "gym", "pool"), "there's no place named pool"),
    (request("bob", "gym", "gym"), "a ride has to go somewhere else"),
    (request("bob", "gym", "lab", 0), "a ride needs a rider"),
    (request("bob", "gym", "lab", -1), "\"seats\": must be 0 to 1000"),
    (delay("Z", 1), "there's no van named Z"),
    (position("A", "pool"), "there's no place named pool"),
    (stop_report("picked_up", "B", "ann"), "that stop isn't on this van's list"),
    (stop_report("dropped_off", "A", "ann"), "that rider hasn't been picked up"),
    (accept("bob"), "there's no ride named bob"),
    (accept("ann"), "ride ann has already been accepted"),
    (decline("ann"), "ride ann has already been accepted"),
  )
  expect night.tell(line) == ["error: {message}"]
  expect night.tell(" ") == []
}

// Van A has promised to pick Ann up at the gym by 120, and to reach the dorm by 310.
fn with_ann() -> Dispatch {
  var night = small_night()
  _ = night.tell(request("ann", "gym", "dorm"))
  expect night.tell(accept("ann"))
    == ["ann confirmed", "ann 60 250", "A [+ann gym 60, -ann dorm 250]"]
  night
}

test "a shared ride, from the requests to the last drop-off" {
  var night = with_ann()
  _ = night.tell(delay("B", 100))  // Otherwise B would get Bob there first.
  expect night.tell(request("bob", "lab", "hall", 2)) == ["offer 1 to bob: A 130/190 200/260"]
  expect night.tell(accept("bob")) == [
    "bob confirmed",
    "bob 130 200",
    "A [+ann gym 60, +bob lab 130, -bob hall 200, -ann dorm 270]",
  ]
  expect night.wait_until(70) == []
  expect night.tell(stop_report("picked_up", "A", "ann"))
    == ["ann aboard 270", "A [+bob lab 130, -bob hall 200, -ann dorm 270]"]
  expect night.wait_until(140) == []
  expect night.tell(stop_report("no_show", "A", "bob")) == ["bob no_show", "A [-ann dorm 260]"]
  expect night.tell(stop_report("dropped_off", "A", "ann")) == ["ann arrived", "A []"]
}

test "a rider hears of a delay once it's large enough, or breaks a promise" {
  var night = with_ann()
  expect night.tell(delay("A", 29)) == []
  expect night.tell(delay("A", 1)) == ["ann 90 280", "A [+ann gym 90, -ann dorm 280]"]
  expect night.tell(delay("A", 30))[0] == "ann 120 310"
  expect night.tell(delay("A", 1))[0] == "ann 121 311 late"
  expect night.tell(position("A", "gym"))[0] == "ann 0 190"
}

test "a van that goes quiet is taken to be running late" {
  var night = with_ann()
  expect night.wait_until(99) == [] and night.wait_until(100)[0] == "ann 90 280"
  expect night.wait_until(131)[0] == "ann 121 311 late"
}

test "a van that's late takes nobody new, and its offers go to another" {
  var night = with_ann()
  expect night.tell(request("bob", "lab", "hall", 1))[0].starts_with("offer 1 to bob: B")
  expect night.tell(request("cat", "gym", "dorm", 1)) == ["offer 1 to cat: A 70/130 260/320"]
  heard = night.tell(delay("A", 61))
  expect heard[2] == "offer 1 to cat withdrawn" and heard[3].starts_with("offer 2 to cat: B")
}

test "withdrawals come before the estimates as time passes, and after them at a report" {
  var night = demo_night([("slack_seconds", 3), ("hold_seconds", 3), ("stop_seconds", 1)])
  night.book("ann", "depot", "library")
  _ = night.wait_until(2)
  expect night.tell(request("bob", "library", "union")) == ["offer 1 to bob: owl 123/126 214/217"]
  if each(true, false) {
    expect night.wait_until(5) == [
      "offer 1 to bob withdrawn",
      "ann 4 125 late",
      "owl [+ann depot 4, -ann library 125]",
      "bob no_van",
    ]
  } else {
    expect night.tell(delay("owl", 3)) == [
      "ann 4 125 late",
      "owl [+ann depot 4, -ann library 125]",
      "offer 1 to bob withdrawn",
      "bob no_van",
    ]
  }
}

test "a party that's aboard can only be dropped off" {
  var night = fetching_ann()
  _ = night.tell(stop_report("picked_up", "owl", "ann"))
  for kind in ["no_show", "picked_up"] {
    night.expect_refusal(stop_report(kind, "owl", "ann"), "that stop isn't on this van's list")
  }

  for line in [cancel("ann"), resize("ann", 2)] {
    night.expect_refusal(line, "that rider has already been picked up")
  }

  expect night.tell(stop_report("dropped_off", "owl", "ann")) == ["ann arrived", "owl []"]
}

test "a driver can't pick up someone who hasn't accepted" {
  var night = small_night()
  _ = night.tell(request("ann", "gym", "dorm"))
  expect night.tell(stop_report(each("picked_up", "no_show"), "A", "ann"))
    == ["error: that stop isn't on this van's list"]
}

test "a search that the vans have overtaken doesn't lead to a stale offer" {
  for (a_delay, b_delay, answer) in [
    (100, 0, "offer 1 to bob: A 160/220 230/290"),
    (200, 0, "offer 1 to bob: B 180/240 250/310"),
    (500, 500, "bob no_van"),
  ] {
    var night = small_night()
    night.read(1, request("bob", "gym", "lab"))
    running = night.start_search() else panic("bob is waiting")
    night.read(2, delay("A", a_delay))
    night.read(3, delay("B", b_delay))
    night.run_search(running)
    expect night.heard() == [answer]
  }
}

test "a van that has got better during a search isn't passed over" {
  (before, seats, during, answer) = each(
    (request("ann", "depot", "dorm", 3), 3, decline("ann"), "offer 1 to bob: A 60/120 130/190"),
    (delay("A", 500), 3, position("A", "lab"), "offer 1 to bob: A 60/120 130/190"),
    (delay("A", 10), 1, position("B", "gym"), "offer 1 to bob: B 0/60 70/130"),
  )

  var night = small_night()
  _ = night.tell(before)
  night.read(1, request("bob", "gym", "lab", seats))
  running = night.start_search() else panic("bob is waiting")
  night.read(2, during)
  night.run_search(running)
  expect night.heard().last() == answer
}

test "a tie that comes about during a search goes to the earlier van" {
  var night = small_night()
  night.read(1, request("bob", "hall", "lab"))
  running = night.start_search() else panic("bob is waiting")
  night.read(2, delay("B", 120))
  night.run_search(running)
  expect night.heard() == ["offer 1 to bob: A 180/240 250/310"]
}

test "delays can't push a van out of the calendar" {
  var night = small_night()
  expect night.tell(delay("A", 86_400)) == []
  expect night.tell(delay("A", 1)) == ["error: a van's delays can't add up to more than a day"]
}

test "closing refuses new requests, honors offers, and waits for every accepted ride" {
  var night = with_ann()
  _ = night.tell(request("bob", "hall", "lab")) + night.tell(request("cat", "hall", "lab"))
  expect night.tell(close) == ["closing"] and night.tell(close) == []
  expect night.tell(request("dan", "gym", "lab")) == ["dan closed"]
  expect night.tell(accept("bob"))[0] == "bob confirmed"
  expect night.wait_until(31) == ["cat expired"]
  _ = night.wait_until(50_000)
  for line in [
    stop_report("picked_up", "A", "ann"),
    stop_report("no_show", "B", "bob"),
    stop_report("dropped_off", "A", "ann"),
  ] {
    expect not night.is_finished()
    _ = night.tell(line)
  }

  expect night.is_finished() and night.shut_down() == []
}

test "when the input ends, requests are still answered, and no ride ends in silence" {
  var night = with_ann()
  night.read(1, request("bob", "hall", "lab"))
  night.end_input()
  expect not night.is_finished()
  expect night.heard() == ["offer 1 to bob: B 60/120 130/190"] and night.is_finished()
  expect night.shut_down() == ["ann"] and night.heard() == ["ann unfinished", "bob closed"]
}

// Owl is parked at the demo's depot, and holds an offer to fetch Ann from the far end of the
// campus.
fn holding_ann(policy: Settings = []) -> Dispatch {
  var night = demo_night(policy)
  _ = night.tell(request("ann", "north-hall", "depot"))
  night
}

fn Dispatch.ask_for_bob(edit self) -> List<Text> { @tell(request("bob", "depot", "library")) }

test "a parked van takes a student at its door before the offers that it holds" {
  var night = if each(true, false) { demo_night([("max_wait_seconds", 600)]) } else { demo_night() }
  expect night.tell(request("ann", "north-hall", "depot"))
    == ["offer 1 to ann: owl 420/720 870/1170"]
  expect night.ask_for_bob() == ["offer 1 to bob: owl 0/300 150/450"]
}

test "an offer stays behind a newer one that's accepted first" {
  var night = holding_ann()
  _ = night.ask_for_bob()
  expect night.tell(accept("bob"))
    == ["bob confirmed", "bob 0 150", "owl [+bob depot 0, -bob library 150]"]
  expect night.tell(accept("ann")) == [
    "ann confirmed",
    "ann 510 960",
    "owl [+bob depot 0, -bob library 150, +ann north-hall 510, -ann depot 960]",
  ]
}

test "whoever accepts first is a parked van's next stop, even if another offer was ahead" {
  var night = holding_ann()
  _ = night.ask_for_bob()
  expect night.tell(accept("ann")) == [
    "ann confirmed",
    "ann 420 870",
    "owl [+ann north-hall 420, -ann depot 870]",
    "offer 1 to bob withdrawn",
    "offer 2 to bob: owl 900/1200 1050/1350",
  ]
}

test "nobody goes ahead of a ride that's been accepted" {
  var night = holding_ann()
  _ = night.tell(accept("ann"))
  expect night.ask_for_bob() == ["offer 1 to bob: owl 900/1200 1050/1350"]
}

test "nobody goes ahead of an offer whose promise that would break" {
  var tight = holding_ann([("slack_seconds", 89)]), enough = holding_ann([("slack_seconds", 90)])
  expect tight.ask_for_bob() == ["offer 1 to bob: owl 900/989 1050/1139"]
  expect enough.ask_for_bob() == ["offer 1 to bob: owl 0/90 150/240"]
}

test "when a parked van's wait leaves room for one offer, the newer is searched for again" {
  var night = holding_ann([("slack_seconds", 90)])
  expect night.ask_for_bob() == ["offer 1 to bob: owl 0/90 150/240"]
  expect night.wait_until(1)
    == ["offer 1 to bob withdrawn", "offer 2 to bob: owl 901/991 1051/1141"]
  expect night.tell(accept("ann"))[0] == "ann confirmed"
}

test "a party is too big unless one van has both its seats and its wheelchair spaces" {
  vans = [`{"name": "owl", "seats": 2, "wheelchairs": 1, "start": "depot"}`, bat]
  var night = demo_night(vans: vans)
  (seats, wheelchairs, answer) = each(
    (2, 1, "offer 1 to ann: owl"),
    (4, 0, "offer 1 to ann: bat"),
    (5, 0, "ann too_big"),
    (0, 2, "ann too_big"),
    (3, 1, "ann too_big"),
  )
  expect night.tell(request("ann", "labs", "union", seats, wheelchairs))[0].starts_with(answer)
}

// Van A is taking Ann from the gym to the lab, and van B is too late to help. Bob asks to go on to
// the hall, so Ann's drop-off would cost him 10 s.
fn sharing_with_ann(max_detour: Int) -> Dispatch {
  var night = night_on(small_file([("max_detour_seconds", max_detour)]))
  _ = night.tell(delay("B", 1000))
  _ = night.tell(request("ann", "gym", "lab")) + night.tell(accept("ann"))
  night.read(1, request("bob", "gym", "hall"))
  night
}

test "a detour may reach the campus's limit, but not pass it" {
  var enough = sharing_with_ann(10), tight = sharing_with_ann(9)
  expect enough.heard() == ["offer 1 to bob: A 70/130 210/270"]
  expect tight.heard() == ["offer 1 to bob: A 200/260 330/390"]
}

test "a ride is late if its pickup will be, even if it will still arrive in time" {
  var night = sharing_with_ann(10)
  _ = night.heard() + night.tell(accept("bob"))
  (now, estimate) = each((130, "bob 130 260"), (131, "bob 131 261 late"))
  _ = night.tell(delay("A", 500)) + night.wait_until(now)
  expect night.tell(stop_report("no_show", "A", "ann"))[..2] == ["ann no_show", estimate]
}

test "a student whose offer was withdrawn is searched for before those who are waiting" {
  var night = small_night()
  _ = night.tell(request("ann", "gym", "dorm", 2))
  night.read(1, request("bob", "gym", "dorm", 2))
  night.read(2, delay("A", 1000))
  expect night.heard()
    == ["offer 1 to ann withdrawn", "offer 2 to ann: B 180/240 370/430", "bob no_van"]
}

test "a student who asked just before closing still gets an offer, and may ride" {
  var night = small_night()
  night.read(1, request("ann", "gym", "lab"))
  night.read(2, close)
  expect not night.is_finished()
  running = night.start_search() else panic("ann is waiting")
  expect not night.is_finished()
  night.run_search(running)
  expect night.heard() == ["closing", "offer 1 to ann: A 60/120 130/190"]
  expect not night.is_finished() and night.tell(accept("ann"))[0] == "ann confirmed"
}

// Owl has a next stop at the demo's depot, to pick Zed up.
fn fetching_zed(to: Str) -> Dispatch {
  var night = demo_night()
  _ = night.tell(request("zed", "depot", to)) + night.tell(accept("zed"))
  night
}

test "an offer that the driver has set off past doesn't take another offer's room" {
  var night = fetching_zed("union")
  _ = night.wait_until(30)
  expect night.tell(request("ann", "union", "north-hall"))
    == ["offer 1 to ann: owl 240/540 530/830"]
  expect night.tell(request("bob", "library", "depot")) == ["offer 1 to bob: owl 150/450 300/600"]
  expect night.tell(stop_report("picked_up", "owl", "zed"))[2..]
    == ["offer 1 to bob withdrawn", "offer 2 to bob: owl 890/1190 1040/1340"]
  expect night.tell(accept("ann"))[..2] == ["ann confirmed", "ann 240 530"]
}

test "a newer offer that went ahead doesn't cost an older one its place at the next delay" {
  var night = fetching_zed("library")
  expect night.tell(request("ann", "library", "labs")) == ["offer 1 to ann: owl 180/480 410/710"]
  expect night.tell(request("bob", "library", "depot")) == ["offer 1 to bob: owl 180/480 330/630"]
  expect night.tell(delay("owl", 60))[2] == "offer 1 to bob withdrawn"
  expect night.tell(accept("ann"))[..2] == ["ann confirmed", "ann 240 470"]
}

test "when two offers have to move, the second goes to its best spot too" {
  var night = demo_night()
  _ = night.tell(request("zed", "library", "depot"))
  _ = night.tell(request("ann", "union", "library"))
  _ = night.tell(request("bob", "library", "depot"))
  _ = night.tell(accept("zed")) + night.tell(accept("ann"))
  expect night.tell(accept("bob")).last()
    == "owl [+zed library 120, +ann union 240, -ann library 360, +bob library 390, -bob depot 540, -zed depot 570]"
}

// Ann has accepted a ride on owl, from the demo's library to its union.
fn fetching_ann() -> Dispatch {
  var night = demo_night()
  _ = night.tell(request("ann", "library", "union")) + night.tell(accept("ann"))
  night
}

test "a stalled van stays late until its tracker shows it somewhere else" {
  var night = fetching_ann()
  expect night.tell(delay("owl", 900))[0] == "ann 1020 1140 late"
  expect night.tell(position("owl", "depot")) == []
  expect night.tell(request("bob", "library", "union")) == ["bob no_van"]
  expect night.tell(position("owl", "library"))[0] == "ann 0 120"
}

test "a van that stalls at a stop stays late until it reports another" {
  var night = fetching_ann()
  _ = night.tell(stop_report("picked_up", "owl", "ann"))
  expect night.tell(delay("owl", 900))[0] == "ann aboard 990 late"
  expect night.tell(position("owl", "library")) == []
  expect night.tell(stop_report("dropped_off", "owl", "ann"))[0] == "ann arrived"
  expect night.tell(request("bob", "union", "labs")) == ["offer 1 to bob: owl 0/300 180/480"]
}

test "a report on a stop ends a delay, even where the van already was" {
  var night = fetching_ann()
  _ = night.tell(position("owl", "library")) + night.tell(delay("owl", 900))
  (kind, times) = each(("picked_up", "120/420 300/600"), ("no_show", "90/390 270/570"))
  _ = night.tell(stop_report(kind, "owl", "ann"))
  expect night.tell(request("bob", "union", "labs")) == ["offer 1 to bob: owl {times}"]
}

test "a van that's still there when its delay is over leaves now" {
  var night = demo_night()
  _ = night.tell(delay("owl", 60)) + night.wait_until(100) + night.tell(position("owl", "depot"))
  expect night.tell(request("bob", "depot", "library")) == ["offer 1 to bob: owl 100/400 250/550"]
}

test "a tracker doesn't make a van late while its party gets on" {
  var night = demo_night([("slack_seconds", 3), ("hold_seconds", 3)])
  night.book("ann", "depot", "library", 1, 1)
  for now in 1..=5 {
    expect night.wait_until(now) == [] and night.tell(position("owl", "depot")) == []
  }

  expect night.tell(request("bob", "library", "union")) == ["offer 1 to bob: owl 360/363 480/483"]
}

test "a van that overstays its stop becomes overdue as it would with no tracker" {
  var night = demo_night()
  night.book("ann", "library", "union", 1, 1)
  expect night.tell(delay("owl", 280))[0] == "ann 400 610"
  for now in 400..=540 by 10 {
    expect night.wait_until(now) == [] and night.tell(position("owl", "library")) == []
    if now != 510 { continue }
    expect night.tell(request("bob", "union", "labs")) == ["offer 1 to bob: owl 730/1030 910/1210"]
    expect night.tell(decline("bob")) == ["bob declined"]
  }

  expect night.wait_until(541)[0] == "ann 421 631 late"
}

test "a tracker doesn't make a van late while its party gets off" {
  var night = demo_night()
  night.book("ann", "depot", "library", 1, 1)
  _ = night.wait_until(120) + night.tell(stop_report("picked_up", "owl", "ann"))
  for now in 240..=360 by 10 {
    expect night.wait_until(now) == [] and night.tell(position("owl", "library")) == []
  }

  expect night.tell(request("bob", "library", "union")) == ["offer 1 to bob: owl 360/660 480/780"]
}

test "a van goes around a slow road, and makes no stop on the way" {
  var night = demo_night(roads: [slow_road])
  expect night.tell(request("ann", "labs", "north-hall")) == ["offer 1 to ann: owl 320/620 490/790"]
  expect night.tell(accept("ann"))
    == ["ann confirmed", "ann 320 490", "owl [+ann labs 320, -ann north-hall 490]"]

  // It's overdue once it should have left the labs by that way.
  expect night.wait_until(379) == [] and night.wait_until(380)[0] == "ann 350 520"
}

test "an offer beyond a slow road can be accepted before the one that's ahead of it" {
  var night = demo_night(roads: [slow_road])
  expect night.tell(request("bob", "depot", "union")) == ["offer 1 to bob: owl 0/300 210/510"]
  expect night.tell(request("ann", "labs", "north-hall")) == ["offer 1 to ann: owl 390/690 560/860"]
  expect night.tell(accept("ann")) == [
    "ann confirmed",
    "ann 320 490",
    "owl [+ann labs 320, -ann north-hall 490]",
    "offer 1 to bob withdrawn",
    "offer 2 to bob: owl 940/1240 1150/1450",
  ]
}

test "a detour is counted from the way around a slow road" {
  (max_detour, times) = each((30, "30/330 410/710"), (29, "300/600 650/950"))
  var night = demo_night([("max_detour_seconds", max_detour)], roads: [slow_road])
  _ = night.tell(request("zed", "depot", "library")) + night.tell(accept("zed"))
  expect night.tell(request("ann", "depot", "labs")) == ["offer 1 to ann: owl {times}"]
}

test "a ride is offered by the way around a closed road, or by a road that's only slow" {
  (works, arrival) = each(
    (Roadworks { from: ["library"], to: ["labs"], seconds: 86_400 }, "390/690"),
    (roads_into_the_labs(86_399), "86549/86849"),
  )

  var night = demo_night(roads: [works])
  expect night.tell(request("ann", "library", "labs")) == ["offer 1 to ann: owl 120/420 {arrival}"]
}

test "a request with no open way ends with no search, unless it's closed or too big" {
  var night = demo_night(roads: [roads_into_the_labs(86_400)])
  night.read(1, request("ann", "library", "labs"))
  night.read(2, request("bob", "library", "labs", 7))
  night.read(3, close)
  night.read(4, request("cy", "library", "labs"))
  expect night.take_output().map(brief) == ["ann no_van", "bob too_big", "closing", "cy closed"]
}

test "a stranded party is still rescued down a closed road" {
  var night = demo_night(roads: [roads_into_the_labs(86_400)])
  night.book("ann", "library", "union")
  _ = night.tell(stop_report("picked_up", "owl", "ann")) + night.tell(breakdown("owl", "labs"))
  expect night.tell(in_service("owl", "depot"))[1] == "ann moved to owl, by 86700 and 86880"
}

// The only quick roads go one way, from each place to the next, and from the depot to the labs.
const one_way_file = `
  {
    "places": ["depot", "gym", "gate", "labs", "union"],
    "travel_seconds": [
      [0, 60, 900, 120, 900],
      [900, 0, 60, 900, 900],
      [900, 900, 0, 60, 900],
      [900, 900, 900, 0, 60],
      [900, 900, 900, 900, 0]
    ],
    "vans": [{"name": "owl", "seats": 6, "wheelchairs": 1, "start": "depot"}],
    "policy": {"hold_seconds": 3}
  }
  `

test "two offers that expire together don't take a third with them" {
  var night = night_on(one_way_file)
  _ = night.tell(request("ann", "gym", "gate")) + night.tell(request("bob", "depot", "gym"))
  _ = night.wait_until(2)
  expect night.tell(request("cy", "labs", "union")) == ["offer 1 to cy: owl 302/602 392/692"]
  expect night.wait_until(4) == ["ann expired", "bob expired"]
  expect night.tell(accept("cy"))[..2] == ["cy confirmed", "cy 124 214"]
}

test "a drive may pass through several places, in the direction of its roads" {
  var night = night_on(one_way_file)
  (from, to, times) = each(("gym", "union", "60/360 270/570"), ("gate", "gym", "120/420 1050/1350"))
  expect night.tell(request("di", from, to)) == ["offer 1 to di: owl {times}"]
}

// Asks for a ride, and accepts the offer.
fn Dispatch.book(edit self, name: Str, from: Str, to: Str, seats: Int = 1, wheelchairs: Int = 0) {
  _ = @tell(request(name, from, to, seats, wheelchairs))
  expect @tell(accept(name))[0] == "{name} confirmed"
}

test "a canceled ride's stops go, even the next one, and the van keeps its delay" {
  var night = fetching_ann()
  night.book("bob", "north-hall", "labs")
  _ = night.tell(delay("owl", 60))
  expect night.tell(cancel("ann"))
    == ["ann canceled", "bob 480 650", "owl [+bob north-hall 480, -bob labs 650]"]
  expect night.tell(stop_report("picked_up", "owl", "ann")) == ["error: ride ann has ended"]
  _ = night.tell(stop_report("picked_up", "owl", "bob"))
  expect night.tell(cancel("bob")) == ["error: that rider has already been picked up"]
  expect night.tell(stop_report("dropped_off", "owl", "bob")) == ["bob arrived", "owl []"]
}

test "a van that a cancellation leaves parked can't leave before now" {
  var night = demo_night()
  night.book("ann", "north-hall", "depot")
  expect night.wait_until(100) == [] and night.tell(cancel("ann")) == ["ann canceled", "owl []"]
  expect night.tell(request("bob", "depot", "library")) == ["offer 1 to bob: owl 100/400 250/550"]
}

test "a stop that a cancellation makes the next one is overdue at once" {
  var night = demo_night()
  night.book("ann", "north-hall", "labs")
  night.book("bob", "library", "depot")
  expect night.wait_until(400) == []
  expect night.tell(cancel("ann"))
    == ["ann canceled", "bob 370 520", "owl [+bob library 370, -bob depot 520]"]
}

test "an offer that a cancellation leaves ahead of the next stop is searched for again" {
  var night = fetching_zed("library")
  night.book("ann", "north-hall", "labs")
  expect night.tell(request("bob", "library", "union"))[0].starts_with("offer 1 to bob: owl 180")
  expect night.tell(cancel("zed")) == [
    "zed canceled",
    "ann 420 590",
    "owl [+ann north-hall 420, -ann labs 590]",
    "offer 1 to bob withdrawn",
    "offer 2 to bob: owl 830/1130 950/1250",
  ]
}

test "a ride can be canceled while it's on offer, being searched for or in the queue" {
  var night = small_night()
  _ = night.tell(request("ann", "depot", "dorm", 3))
  for name in ["bob", "cat"] { night.read(1, request(name, "gym", "lab")) }
  running = night.start_search() else panic("bob is waiting")
  for name in ["ann", "bob", "cat"] { night.read(1, cancel(name)) }
  night.run_search(running)
  expect night.heard() == ["ann canceled", "bob canceled", "cat canceled"]
  expect night.tell(request("dan", "depot", "dorm", 3)) == ["offer 1 to dan: A 0/60 250/310"]
}

test "canceling the last ride ends a night that's closing" {
  var night = fetching_ann()
  _ = night.tell(close)
  expect night.tell(cancel("ann")) == ["ann canceled", "owl []"] and night.is_finished()
}

test "a van that goes off duty gives up its offers, and finishes its list" {
  var night = demo_night(vans: [owl, bat])
  night.book("ann", "library", "union")
  expect night.tell(request("bob", "library", "union"))[0].starts_with("offer 1 to bob: owl")
  expect night.tell(off_duty("owl"))
    == ["owl out of service", "offer 1 to bob withdrawn", "offer 2 to bob: bat 330/630 450/750"]
  expect night.tell(off_duty("owl")) == []
  expect night.tell(stop_report("picked_up", "owl", "ann"))[0] == "ann aboard 90"
  expect night.tell(stop_report("dropped_off", "owl", "ann")) == ["ann arrived", "owl []"]
}

test "a search counts the vans that are in service when it ends" {
  (before, during, answer) = each(
    ("", off_duty("owl"), "offer 1 to bob: bat 330/630 450/750"),
    (off_duty("owl"), "", "offer 1 to bob: bat 330/630 450/750"),
    (off_duty("owl"), in_service("owl", "depot"), "offer 1 to bob: owl 120/420 240/540"),
    (off_duty("bat"), off_duty("owl"), "bob no_van"),
  )

  var night = demo_night(vans: [owl, bat])
  _ = night.tell(before)
  night.read(1, request("bob", "library", "union"))
  running = night.start_search() else panic("bob is waiting")
  night.read(2, during)
  night.run_search(running)
  expect night.heard().last() == answer
}

test "in_service ends a delay, even for a van that was in service and hasn't moved" {
  var night = fetching_ann()
  _ = night.tell(delay("owl", 900))
  service: List<Text> = if each(true, false) { ["owl in service"] } else { [] }
  if not service.is_empty() { _ = night.tell(off_duty("owl")) }
  expect night.tell(in_service("owl", "depot"))
    == service + ["ann 120 240", "owl [+ann library 120, -ann union 240]"]
}

test "a party that's aboard has arrived if the van breaks down where it was going" {
  var night = demo_night(vans: [owl, bat])
  night.book("ann", "library", "union")
  _ = night.tell(stop_report("picked_up", "owl", "ann"))
  expect night.tell(breakdown("owl", "union")) == ["owl out of service", "owl []", "ann arrived"]
}

test "a breakdown withdraws the offers and strands the riders, even of a van that's off duty" {
  var night = fetching_ann()
  _ = night.tell(request("bob", "library", "union"))
  going_out: List<Text> = ["owl out of service", "offer 1 to bob withdrawn"]
  emptied: List<Text> = ["owl []", "ann stranded at library"]
  if each(true, false) {
    expect night.tell(off_duty("owl")) == going_out + ["bob no_van"]
    expect night.tell(breakdown("owl", "union")) == emptied
  } else {
    expect night.tell(breakdown("owl", "union")) == going_out + emptied + ["bob no_van"]
  }

  expect night.tell(breakdown("owl", "labs")) == []
}

test "a stranded ride waits through closing, and only a cancellation ends it" {
  var night = fetching_ann()
  _ = night.tell(breakdown("owl", "depot")) + night.tell(close)
  expect night.tell(each(accept("ann"), decline("ann")))
    == ["error: ride ann has already been accepted"]
  expect night.tell(stop_report(each("picked_up", "no_show"), "owl", "ann"))
    == ["error: that stop isn't on this van's list"]
  expect night.wait_until(50_000) == [] and not night.is_finished()
  expect night.tell(cancel("ann")) == ["ann canceled"] and night.is_finished()
}

test "a stranded party keeps its promises if another van can" {
  var night = demo_night(vans: [owl, bat])
  night.book("ann", "library", "union")
  expect night.tell(breakdown("owl", "depot")) == [
    "owl out of service",
    "owl []",
    "ann stranded at library",
    "ann moved to bat, by 420 and 540",
    "ann 330 450",
    "bat [+ann library 330, -ann union 450]",
  ]
  expect night.tell(stop_report("picked_up", "owl", "ann"))
    == ["error: that stop isn't on this van's list"]
  expect night.tell(stop_report("picked_up", "bat", "ann"))[0] == "ann aboard 90"
}

test "a party that was aboard is rescued first, and new promises replace those that can't be kept" {
  var night = demo_night(vans: [owl, bat])
  night.book("ann", "depot", "labs")
  night.book("bob", "library", "union")
  _ = night.tell(stop_report("picked_up", "owl", "ann"))
  expect night.tell(breakdown("owl", "depot"))[2..] == [
    "ann stranded at depot",
    "bob stranded at library",
    "ann moved to bat, by 720 and 1050",
    "ann 420 750",
    "bat [+ann depot 420, -ann labs 750]",
    "bob moved to bat, by 870 and 990",
    "ann 420 870",
    "bob 570 690",
    "bat [+ann depot 420, +bob library 570, -bob union 690, -ann labs 870]",
  ]
}

test "a party that no van has room for holds nobody up, and is rescued during closing" {
  var night = demo_night(vans: [owl, bat])
  night.book("di", "library", "union", 0, 1)
  night.book("ann", "library", "union")
  _ = night.tell(close)
  expect night.tell(breakdown("owl", "depot"))[2..5]
    == ["di stranded at library", "ann stranded at library", "ann moved to bat, by 540 and 660"]
  for kind in ["picked_up", "dropped_off"] { _ = night.tell(stop_report(kind, "bat", "ann")) }
  expect not night.is_finished()
  expect night.tell(in_service("owl", "union"))[..3]
    == ["owl in service", "di moved to owl, by 420 and 630", "di 90 300"]
  for kind in ["picked_up", "dropped_off"] { _ = night.tell(stop_report(kind, "owl", "di")) }
  expect night.is_finished() and night.shut_down() == []
}

// Ann is stranded at the library, and bat is late for Bob.
fn waiting_for_bat() -> Dispatch {
  var night = demo_night(vans: [owl, bat])
  night.book("ann", "library", "union")
  night.book("bob", "north-hall", "labs")
  _ = night.tell(delay("bat", 900))
  expect night.tell(breakdown("owl", "depot")).last() == "ann stranded at library"
  night
}

test "a late van rescues nobody until it's on time again" {
  var night = waiting_for_bat()
  expect night.tell(in_service("bat", "north-hall")) == [
    "bob 0 170",
    "bat [+bob north-hall 0, -bob labs 170]",
    "ann moved to bat, by 420 and 540",
    "ann 410 530",
    "bat [+bob north-hall 0, -bob labs 170, +ann library 410, -ann union 530]",
  ]
}

test "whatever puts a van on time lets it rescue, however long the wait" {
  var night = waiting_for_bat()
  _ = night.tell(delay("bat", 5000))
  (line, promises) = each(
    (position("bat", "labs"), "850 and 970"),
    (stop_report("picked_up", "bat", "bob"), "420 and 540"),
    (stop_report("no_show", "bat", "bob"), "420 and 540"),
    (cancel("bob"), "6530 and 6650"),
  )
  expect night.tell(line).has("ann moved to bat, by {promises}")
}

test "a rescue comes before the answer to a search that's already running" {
  var night = demo_night()
  night.book("ann", "library", "union", 6)
  _ = night.tell(breakdown("owl", "depot"))
  night.read(1, request("bob", "library", "union"))
  running = night.start_search() else panic("bob is waiting")
  night.read(2, in_service("owl", "depot"))
  night.run_search(running)
  expect night.heard()[1..] == [
    "ann moved to owl, by 420 and 540",
    "ann 120 240",
    "owl [+ann library 120, -ann union 240]",
    "offer 1 to bob: owl 360/660 480/780",
  ]
}

test "a rescue leaves held room alone, and then sets a parked van off as an accept would" {
  var night = demo_night(vans: [`{"name": "cat", "seats": 1, "start": "north-hall"}`, owl])
  night.book("ann", "library", "union")
  _ = night.tell(stop_report("picked_up", "owl", "ann"))
  expect night.tell(request("bob", "north-hall", "labs")) == ["offer 1 to bob: cat 0/300 170/470"]
  expect night.tell(breakdown("owl", "library"))[3..] == [
    "ann moved to cat, by 710 and 830",
    "ann 330 450",
    "cat [+ann library 330, -ann union 450]",
    "offer 1 to bob withdrawn",
    "offer 2 to bob: cat 740/1040 910/1210",
  ]
}

test "earlier breakdowns go first, and a party that's stranded again goes to the back" {
  var night = demo_night(vans: [owl, bat])
  night.book("ann", "library", "union")
  night.book("bob", "north-hall", "labs")
  night.book("di", "library", "union", 0, 1)
  _ = night.tell(stop_report("picked_up", "owl", "ann")) + night.tell(breakdown("owl", "depot"))
  expect night.tell(breakdown("bat", "union"))[2..]
    == ["bob stranded at north-hall", "ann stranded at depot"]
  moved = night.tell(in_service("owl", "depot")).filter(message => message.contains("moved"))
  expect moved.map(message => copy message.cut(' ').0) == ["di", "bob", "ann"]
}

// Like `tell`, but each stop of a list has its seats and wheelchairs in place of where it is.
fn Dispatch.tell_for_sizes(edit self, line: Str) -> List<Text> {
  @read(1, line)
  @take_output().map(output => {
    :stops(list) = output else return brief(output)
    stops = list.stops.map(stop => "{stop.ride} {stop.seats}+{stop.wheelchairs} {seconds(stop.at)}")
    "{list.van} [{stops.join(", ")}]"
  })
}

// Sends a line that has to get just this error, and change nothing.
fn Dispatch.expect_refusal(edit self, line: Str, message: Str) {
  before = copy self
  expect @tell(line) == ["error: {message}"]
  expect @vans == before.vans and @bookings == before.bookings and @stranded == before.stranded
}

test "a party can change its size until it's aboard" {
  var night = fetching_ann()
  expect night.tell_for_sizes(resize("ann", 3))
    == ["ann resized to 3 and 0", "owl [ann 3+0 120, ann 3+0 240]"]
  expect night.tell(resize("ann", 3)) == ["ann resized to 3 and 0"]
  _ = night.tell(stop_report("picked_up", "owl", "ann"))
  night.expect_refusal(resize("ann", each(2, 3, 7)), "that rider has already been picked up")
}

test "a resize gives a party the time to get on that a request would" {
  var night = fetching_ann()
  expect night.tell_for_sizes(resize("ann", 1, 1))
    == ["ann resized to 1 and 1", "ann 120 330", "owl [ann 1+1 120, ann 1+1 330]"]
  expect night.tell_for_sizes(`{"type":"resize","ride":"ann","seats":1}`)
    == ["ann resized to 1 and 0", "ann 120 240", "owl [ann 1+0 120, ann 1+0 240]"]
}

test "seats that a party gives up can be offered, and an offer can't be resized" {
  var night = demo_night()
  night.book("ann", "library", "union", 6)
  _ = night.tell(resize("ann", 2))
  expect night.tell(request("bob", "library", "union", 4))
    == ["offer 1 to bob: owl 150/450 270/570"]
  night.expect_refusal(resize("bob", each(1, 4, 7)), "ride bob hasn't been accepted")
  expect night.tell(accept("bob"))[0] == "bob confirmed"
}

test "a party can be resized on a van that's late and off duty, during closing" {
  var night = fetching_ann()
  _ = night.tell(delay("owl", 900)) + night.tell(off_duty("owl")) + night.tell(close)
  expect night.tell_for_sizes(resize("ann", 2))
    == ["ann resized to 2 and 0", "owl [ann 2+0 1020, ann 2+0 1140]"]
  expect night.tell(resize("ann", 2, 1))[..2] == ["ann resized to 2 and 1", "ann 1020 1230 late"]
}

test "a stranded party is rescued at its new size" {
  var night = fetching_ann()
  _ = night.tell(breakdown("owl", "depot"))
  expect night.tell(resize("ann", 2)) == ["ann resized to 2 and 0"]
  expect night.tell_for_sizes(in_service("owl", "depot")) == [
    "owl in service",
    "ann moved to owl, by 420 and 540",
    "ann 120 240",
    "owl [ann 2+0 120, ann 2+0 240]",
  ]
}

test "a size that no van has room for is an error, even for a stranded party" {
  var night = fetching_ann()
  if each(true, false) { _ = night.tell(breakdown("owl", "depot")) }
  line = each(resize("ann", 7), resize("ann", 0, 2), resize("ann", 1000, 1000))
  night.expect_refusal(line, "no van is big enough for that party")
}

const no_room = "the van has no room for a party of that size"
const no_time = "a party of that size would make the van miss a promise"

test "a party can't outgrow its own van, even if another van is large enough" {
  var night = demo_night(vans: [owl, bat])
  night.book("ann", "north-hall", "labs")
  night.expect_refusal(each(resize("ann", 5), resize("ann", 1, 1)), no_room)
  expect night.tell_for_sizes(resize("ann", 4))[1] == "bat [ann 4+0 0, ann 4+0 170]"
}

test "a party can only grow into the seats that the others leave, even on a late van" {
  var night = fetching_ann()
  night.book("bob", "library", "union", 4)
  _ = night.tell(delay("owl", each(0, 900)))
  night.expect_refusal(resize("ann", 3), no_room)
  expect night.tell(resize("ann", 2))[0] == "ann resized to 2 and 0"
}

test "a wheelchair can't be added if someone else would then miss a promise" {
  var night = fetching_ann()
  night.book("bob", "union", "labs")
  _ = night.tell(delay("owl", 120))
  if each(true, false) {
    expect night.tell(resize("ann", 1, 1))[1..3] == ["ann 240 450", "bob 570 750"]
  } else {
    _ = night.tell(delay("owl", 1))
    night.expect_refusal(resize("ann", 1, 1), no_time)
  }
}

test "a wheelchair can't be added if the party would then miss its own promise" {
  var night = fetching_ann()
  _ = night.tell(delay("owl", 211))
  night.expect_refusal(resize("ann", 1, 1), no_time)
}

test "a resize during a delay can't cost someone else a promise once the delay is over" {
  var night = demo_night([("slack_seconds", 120)])
  night.book("ann", "library", "union")
  night.book("bob", "union", "labs")
  _ = night.tell(delay("owl", 900))
  night.expect_refusal(resize("ann", 1, 1), no_time)
  expect night.tell(resize("ann", 2))[0] == "ann resized to 2 and 0"
  expect night.tell(in_service("owl", "depot"))[..2] == ["ann 120 240", "bob 270 450"]
}

test "a party may make its own late stops later" {
  var night = fetching_ann()
  _ = night.tell(delay("owl", 900))
  expect night.tell(resize("ann", 1, 1))[..2] == ["ann resized to 1 and 1", "ann 1020 1230 late"]
}

test "an offer makes way for a party that grows, but only if it keeps its promises" {
  var night = fetching_ann()
  expect night.tell(request("bob", "library", "union", 4))
    == ["offer 1 to bob: owl 150/450 270/570"]
  if each(true, false) {
    expect night.tell(resize("ann", 3))
      == ["ann resized to 3 and 0", "owl [+ann library 120, -ann union 240]"]
    expect night.tell(accept("bob"))[..2] == ["bob confirmed", "bob 360 480"]
  } else {
    _ = night.tell(delay("owl", 91))
    night.expect_refusal(
      resize("ann", 3),
      "a party of that size would take the room or the time that's held for an offer",
    )
    expect night.tell(accept("bob"))[0] == "bob confirmed"
  }
}

test "a student whose offer is lost when a party shrinks is told that it's withdrawn" {
  var night = demo_night([("slack_seconds", 30), ("stop_seconds", 1)])
  night.book("ann", "depot", "library", 1, 1)
  _ = night.wait_until(33)
  expect night.tell(request("bob", "library", "union"))[0].starts_with("offer 1 to bob: owl")
  expect night.tell(resize("ann", 1)) == [
    "ann resized to 1 and 0",
    "ann 32 153 late",
    "owl [+ann depot 32, -ann library 153]",
    "offer 1 to bob withdrawn",
    "bob no_van",
  ]
}

test "a search that's running doesn't offer the seats that a party has just grown into" {
  var night = fetching_ann()
  night.read(1, request("bob", "library", "union", 4))
  running = night.start_search() else panic("bob is waiting")
  night.read(2, resize("ann", 3))
  night.run_search(running)
  expect night.heard().last() == "offer 1 to bob: owl 360/660 480/780"
}

test "a stranded party that shrinks to fit a van is rescued at once, even if it was aboard" {
  var night = demo_night(vans: [owl, bat])
  night.book("ann", "library", "union", 5, 1)
  _ = night.tell(stop_report("picked_up", "owl", "ann")) + night.tell(breakdown("owl", "labs"))
  expect night.tell(resize("ann", 5)) == ["ann resized to 5 and 0"]
  expect night.tell_for_sizes(resize("ann", 4)) == [
    "ann resized to 4 and 0",
    "ann moved to bat, by 440 and 620",
    "ann 140 320",
    "bat [ann 4+0 140, ann 4+0 320]",
  ]
}

test "a resize that puts a late van on time lets it rescue" {
  var night = demo_night(vans: [owl, bat])
  night.book("di", "library", "union", 1)
  night.book("bob", "north-hall", "labs")
  _ = night.tell(resize("di", 1, 1)) + night.tell(delay("owl", 250))
  expect night.tell(breakdown("bat", "labs")).last() == "bob stranded at north-hall"
  expect night.tell(resize("di", 1))[..4] == [
    "di resized to 1 and 0",
    "di 370 490",
    "owl [+di library 370, -di union 490]",
    "bob moved to owl, by 1080 and 1250",
  ]
}

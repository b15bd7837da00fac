// These tests run the real main on a simulated machine.
import json
import tasks
import server/scenarios {
  CommandResult, HostProcess, becomes_true, move_clock, run_command, start_command, wait,
}
import ./samples {
  Roadworks, accept, bat, breakdown, cancel, close, decline, delay, demo_file, in_service, off_duty,
  owl, position, request, resize, roads_into_the_labs, slow_road, small_file, stop_report,
}

// Runs the scene on a machine that has this campus file, under the name "campus".
fn with_campus(file: Str, scene: fn()) {
  scenarios.run(main, autostart: false, files: [("campus", file)], scene)
}

fn with_worker(file: Str, scene: fn(HostProcess)) {
  with_campus(file, () => scene(start_command("campus")))
}

fn to_lines(messages: [Text]) -> Text { messages.map(message => "{message}\n").join("") }

// Runs the worker on this campus and these lines, and expects just these answers and a clean exit.
fn expect_answers(file: Str, lines: [Text], answers: [Text]) {
  with_campus(file, () => {
    expect run_command("campus", input: to_lines(lines))
      == CommandResult { stdout: to_lines(answers) }
  })
}

fn send(worker: HostProcess, line: Str) { worker.type_text("{line}\n") }

fn expect_to_hear(worker: HostProcess, text: Str) {
  expect becomes_true(2s, () => worker.stdout().contains(text))
}

// The type of each message, or for the end of a ride, its outcome.
fn kinds(output: Str) -> Text {
  output.lines()
    .map(line => {
      message = json.parse(line)
      message.at("outcome").opt_text() else message.at("type").text()
    })
    .join(" ")
}

// Asks for a ride, accepts the offer, and waits until the driver has it.
fn book(worker: HostProcess, name: Str, from: Str, to: Str, seats: Int = 1, wheelchairs: Int = 0) {
  send(worker, request(name, from, to, seats, wheelchairs))
  expect_to_hear(worker, `"type":"offer","ride":"` + name)
  send(worker, accept(name))
  expect_to_hear(worker, `"type":"confirmed","ride":"` + name)
  expect_to_hear(worker, `"action":"pickup","ride":"` + name)
}

// What the worker should send. These don't use messages.stet, so that they test it.

fn message_of_type(kind: Str) -> json.Writer { json.object().put("type", kind) }

fn ended(ride: Str, outcome: Str) -> Text {
  message_of_type("ended").put("ride", ride).put("outcome", outcome).finish()
}

fn error(line: Int, message: Str) -> Text {
  message_of_type("error").put("line", line).put("message", message).finish()
}

fn service(van: Str, is_in_service: Bool) -> Text {
  message_of_type("service").put("van", van).put("in_service", is_in_service).finish()
}

fn stranded(ride: Str, place: Str) -> Text {
  message_of_type("stranded").put("ride", ride).put("place", place).finish()
}

fn resized(ride: Str, seats: Int, wheelchairs: Int) -> Text {
  message_of_type("resized")
    .put("ride", ride)
    .put("seats", seats)
    .put("wheelchairs", wheelchairs)
    .finish()
}

fn empty_list(van: Str) -> Text {
  message_of_type("stops").put("van", van).put("stops", List<Text>()).finish()
}

// On standard error.
fn unfinished(ride: Str) -> Text { "shuttle: these accepted rides weren't finished: {ride}\n" }

// Starting, and reading lines

test "the worker doesn't start without a usable campus" with scenarios {
  with_campus(small_file(), () => {
    expect run_command("campus") == CommandResult {}
    expect run_command("x")
      == CommandResult { exit_code: 2, stderr: "shuttle: \"x\": no such file or folder\n" }
    expect run_command("").exit_code == 2
  })

  with_campus("[]", () => { expect run_command("campus").exit_code == 2 })
}

test "a campus that makes no sense is refused, with the reason" with scenarios {
  (file, reason) = each(
    (demo_file(vans: [`{"name": "owl", "seats": 6, "start": "moon"}`]), "moon"),
    (demo_file([("hold_seconds", 60), ("slack_seconds", 59)]), "slack_seconds"),
  )

  with_campus(file, () => {
    result = run_command("campus")
    expect result.exit_code == 2 and result.stdout == "" and result.stderr.contains(reason)
  })
}

test "blank lines are counted, and a line may end in CR LF or with the input" with scenarios {
  lines = [
    "",
    request("ann", "library", "moon"),
    request("ann", "library", "library"),
    "   ",
    request("ann", "library", "union", 0),
    request("ann", "library", "union", 7) + "\r",
    request("ann", "library", "union"),
  ]

  stdout = to_lines([
    error(2, "there's no place named moon"),
    error(3, "a ride has to go somewhere else"),
    error(5, "a ride needs a rider"),
    ended("ann", "too_big"),
    error(7, "there's already been a ride named ann"),
  ])

  with_campus(demo_file(), () => {
    expect run_command("campus", input: lines.join("\n")) == CommandResult { stdout }
  })
}

test "a bad line is answered, and the next one is read" (junk: List<u8>) with scenarios {
  with_campus(small_file(), () => {
    input = concat(["?", junk.filter(byte => byte != '\n'), "\n", request("ann", "gym", "lab")])
    result = run_command("campus", input: input)
    expect result.exit_code == 0 and kinds(result.stdout) == "error offer closed"
    expect result.stdout.starts_with(`{"type":"error","line":1,`)
  })
}

test "a line has to name a van, a place and a ride that hasn't ended" with scenarios {
  expect_answers(
    demo_file(),
    [
      stop_report("picked_up", "fox", "ann"),
      stop_report("picked_up", "owl", "ann"),
      request("ann", "library", "union", 7),
      stop_report("dropped_off", "owl", "ann"),
      stop_report("no_show", "owl", "ann"),
      decline("ann"),
      position("owl", "moon"),
      delay("fox", 30),
    ],
    [
      error(1, "there's no van named fox"),
      error(2, "there's no ride named ann"),
      ended("ann", "too_big"),
      error(4, "ride ann has ended"),
      error(5, "ride ann has ended"),
      error(6, "ride ann has ended"),
      error(7, "there's no place named moon"),
      error(8, "there's no van named fox"),
    ],
  )
}

test "an unknown van or place changes nobody's service" with scenarios {
  expect_answers(
    demo_file(),
    [
      off_duty("fox"),
      breakdown("owl", "moon"),
      off_duty("owl"),
      in_service("owl", "moon"),
      request("ann", "depot", "library"),
    ],
    [
      error(1, "there's no van named fox"),
      error(2, "there's no place named moon"),
      service("owl", false),
      error(4, "there's no place named moon"),
      ended("ann", "no_van"),
    ],
  )
}

// Requests and offers

test "an offer expires by itself, whatever happens to the wall clock" with scenarios {
  with_worker(small_file(), worker => {
    send(worker, request("ann", "gym", "dorm"))
    expect_to_hear(worker, `"type":"offer"`)
    move_clock(each(1h, -1h))
    wait(29s)
    expect kinds(worker.stdout()) == "offer"
    wait(4s)
    expect kinds(worker.stdout()) == "offer expired"
  })
}

test "an accept is judged by the time that it comes, and not by the last tick" with scenarios {
  with_campus(small_file(), () => {
    // The worker starts, and so ticks, 700 ms into a second.
    wait(Duration.from_ms(1700 - Clock.now().ms() % 1000))
    worker = start_command("campus")
    send(worker, request("ann", "gym", "dorm"))
    (pause, heard) =
      each((30_200ms, "offer confirmed estimate stops"), (30_400ms, "offer expired error"))
    wait(pause)
    send(worker, accept("ann"))
    wait(100ms)
    expect kinds(worker.stdout()) == heard
  })
}

test "if the best van is delayed during a search, the next best is offered" with scenarios {
  with_campus(small_file(), () => {
    result = run_command("campus", input: to_lines([request("ann", "gym", "lab"), delay("A", 200)]))
    expect kinds(result.stdout) == "offer closed" and result.stdout.contains(`"van":"B"`)
  })
}

test "students who ask at the same time aren't given the same seats" with scenarios {
  with_worker(small_file(), worker => {
    names = ["ann", "bob", "cat", "dan", "eve"]
    _ = tasks.map(names, name => {
      send(worker, request(name, "depot", "dorm", 2))
      send(worker, delay("B", 1))
    })

    wait(1s)
    expect kinds(worker.stdout()) == "offer offer no_van no_van no_van"
    _ = tasks.map(names, name => send(worker, accept(name)))
    wait(1s)
    expect worker.stdout().count(`"type":"confirmed"`) == 2
  })
}

test "a party that no single van has room for is too big" with scenarios {
  expect_answers(
    demo_file(vans: [`{"name": "owl", "seats": 2, "wheelchairs": 1, "start": "depot"}`, bat]),
    [
      request("ann", "library", "union", 3, 1),
      request("bob", "library", "union", 0, 2),
      request("cy", "library", "union", 5),
    ],
    [ended("ann", "too_big"), ended("bob", "too_big"), ended("cy", "too_big")],
  )
}

test "a student is refused if no van that has room can come in time" with scenarios {
  bob = request("bob", "depot", "library")
  (max_wait, lines, refused): (Int, List<Text>, Str) = each(
    (419, [request("ann", "north-hall", "depot")], "ann"),
    (600, [delay("owl", 700), bob], "bob"),
    (419, [position("owl", "north-hall"), bob], "bob"),
  )
  expect_answers(demo_file([("max_wait_seconds", max_wait)]), lines, [ended(refused, "no_van")])
  expect_answers(
    demo_file([("max_wait_seconds", 419)], [owl, bat]),
    [request("cy", "north-hall", "labs", 0, 1), request("di", "north-hall", "labs", 5)],
    [ended("cy", "no_van"), ended("di", "no_van")],
  )
}

test "the way around a slow road has to be within the longest wait" with scenarios {
  file = demo_file([("max_wait_seconds", 319)], roads: [slow_road])
  expect_answers(file, [request("bob", "labs", "north-hall")], [ended("bob", "no_van")])
}

test "a student isn't offered a ride down a closed road" with scenarios {
  no_way_in = demo_file(roads: [roads_into_the_labs(86_400)])
  ann = request("ann", "library", "labs")
  expect_answers(no_way_in, [ann], [ended("ann", "no_van")])

  expect_answers(
    no_way_in,
    [ann, request("bob", "library", "labs", 7), accept("ann"), request("ann", "library", "union")],
    [
      ended("ann", "no_van"),
      ended("bob", "too_big"),
      error(3, "ride ann has ended"),
      error(4, "there's already been a ride named ann"),
    ],
  )

  elsewhere: List<Text> = ["depot", "library", "union", "north-hall"]
  no_way_out = demo_file(roads: [Roadworks { from: ["labs"], to: elsewhere, seconds: 86_400 }])
  expect_answers(no_way_out, [request("ann", "labs", "union")], [ended("ann", "no_van")])
}

test "nobody is offered a ride between the halves of a campus that's cut in two" with scenarios {
  south: List<Text> = ["depot", "library", "union"]
  north: List<Text> = ["labs", "north-hall"]
  file = demo_file(
    [("max_wait_seconds", 86_400), ("max_detour_seconds", 86_400)],
    [owl, bat],
    [
      Roadworks { from: south, to: north, seconds: 86_400 },
      Roadworks { from: north, to: south, seconds: 86_400 },
    ],
  )

  expect_answers(
    file,
    [request("ann", "depot", "north-hall"), request("bob", "labs", "library")],
    [ended("ann", "no_van"), ended("bob", "no_van")],
  )
}

test "a ride that's unknown or has ended can't be canceled" with scenarios {
  expect_answers(
    demo_file(),
    [cancel("ann"), request("ann", "depot", "library", 7), cancel("ann")],
    [
      error(1, "there's no ride named ann"),
      ended("ann", "too_big"),
      error(3, "ride ann has ended"),
    ],
  )
}

// Drivers' reports, and vans that go out of service

test "a stalled van isn't offered, however often its tracker reports" with scenarios {
  file = demo_file([("max_wait_seconds", 600)])
  expect_answers(
    file,
    [delay("owl", 700), position("owl", "depot"), request("bob", "depot", "library")],
    [ended("bob", "no_van")],
  )
  expect_answers(
    file,
    [
      position("owl", "union"),
      delay("owl", 400),
      position("owl", "union"),
      position("owl", "union"),
      delay("owl", 400),
      request("bob", "union", "labs"),
    ],
    [ended("bob", "no_van")],
  )
}

test "a van's delays add up until it has moved" with scenarios {
  expect_answers(
    demo_file(),
    [delay("owl", 86_400), position("owl", "depot"), delay("owl", 600)],
    [error(3, "a van's delays can't add up to more than a day")],
  )
  expect_answers(
    demo_file(),
    [
      delay("owl", 86_400),
      position("owl", "library"),
      delay("owl", 86_400),
      request("bob", "library", "union"),
    ],
    [ended("bob", "no_van")],
  )
}

test "a van that's off duty isn't offered, whatever else it reports" with scenarios {
  expect_answers(
    demo_file(),
    [off_duty("owl"), request("ann", "depot", "library")],
    [service("owl", false), ended("ann", "no_van")],
  )
  expect_answers(
    demo_file(),
    [
      delay("owl", 86_400),
      in_service("owl", "depot"),
      delay("owl", 86_400),
      off_duty("owl"),
      position("owl", "library"),
      request("bob", "library", "union"),
    ],
    [service("owl", false), ended("bob", "no_van")],
  )
}

test "a van that has broken down isn't offered, but still counts for too_big" with scenarios {
  expect_answers(
    demo_file(vans: [owl, bat]),
    [
      breakdown("owl", "library"),
      request("cy", "library", "union", 7),
      request("di", "library", "union", 0, 1),
    ],
    [service("owl", false), ended("cy", "too_big"), ended("di", "no_van")],
  )
}

test "only a change of service is announced" with scenarios {
  expect_answers(
    demo_file(vans: [owl, bat]),
    [
      in_service("owl", "depot"),
      off_duty("owl"),
      off_duty("owl"),
      breakdown("owl", "labs"),
      breakdown("bat", "labs"),
      off_duty("bat"),
      in_service("owl", "labs"),
      in_service("owl", "labs"),
    ],
    [service("owl", false), service("bat", false), service("owl", true)],
  )
}

test "a van comes back at the place that it gives" with scenarios {
  file = demo_file([("max_wait_seconds", 419)])
  expect_answers(
    file,
    [
      breakdown("owl", "depot"),
      in_service("owl", "north-hall"),
      request("bob", "depot", "library"),
    ],
    [service("owl", false), service("owl", true), ended("bob", "no_van")],
  )
}

// Resizes

test "a resize is answered with the party's whole size" with scenarios {
  with_worker(small_file(), worker => {
    book(worker, "ann", "gym", "dorm")
    send(worker, `{"type":"resize","ride":"ann","seats":3}`)
    expect_to_hear(worker, resized("ann", 3, 0))
    worker.close_input()
    expect worker.wait_for_exit(1s) == 1
    expect kinds(worker.stdout()) == "offer confirmed estimate stops resized stops unfinished"
  })
}

test "a ride that's unknown or has ended can't be resized" with scenarios {
  expect_answers(
    demo_file(),
    [resize("ann", 2), off_duty("owl"), request("ann", "depot", "library", 2)],
    [error(1, "there's no ride named ann"), service("owl", false), ended("ann", "no_van")],
  )

  expect_answers(
    demo_file(),
    [request("ann", "depot", "library", 7), resize("ann", 2), resize("ann", 0, 1)],
    [ended("ann", "too_big"), error(2, "ride ann has ended"), error(3, "ride ann has ended")],
  )
}

test "a resize to nobody is an error, whatever its ride" with scenarios {
  expect_answers(
    demo_file(),
    [
      `{"type":"resize","ride":"ann","seats":0}`,
      request("ann", "depot", "library", 7),
      resize("ann", 0, 0),
    ],
    [error(1, "a ride needs a rider"), ended("ann", "too_big"), error(3, "a ride needs a rider")],
  )
}

test "a resize has the ranges of a request" with scenarios {
  expect_answers(
    demo_file(),
    [resize("ann", -1), resize("ann", 1001), resize("ann", 1, 1001), resize("ann", 1000, 1000)],
    [
      error(1, `"seats": must be 0 to 1000`),
      error(2, `"seats": must be 0 to 1000`),
      error(3, `"wheelchairs": must be 0 to 1000`),
      error(4, "there's no ride named ann"),
    ],
  )
}

test "a resize needs its ride and its seats" with scenarios {
  expect_answers(
    demo_file(),
    [`{"type":"resize","ride":"ann","wheelchairs":1}`, `{"type":"resize","seats":1}`],
    [error(1, `"seats": is needed`), error(2, `"ride": is needed`)],
  )
}

// Closing

test "after a close or a signal, the worker stays until the last ride is finished" with scenarios {
  with_worker(small_file(), worker => {
    book(worker, "ann", "gym", "dorm")
    match each("message", "term", "int") {
      "message" => send(worker, close)
      "term" => worker.signal(:term)
      else => worker.signal(:int)
    }

    expect worker.wait_for_exit(1m) is none
    send(worker, request("bob", "gym", "lab"))
    send(worker, stop_report("picked_up", "A", "ann"))
    send(worker, stop_report("dropped_off", "A", "ann"))
    expect worker.wait_for_exit(1s) == 0 and worker.stderr() == ""
    expect kinds(worker.stdout())
      == "offer confirmed estimate stops closing closed estimate stops arrived stops"
  })
}

test "a night with no rides ends as soon as it closes" with scenarios {
  expect_answers(
    demo_file(),
    [off_duty("owl"), close],
    [service("owl", false), message_of_type("closing").finish()],
  )
}

test "a request that comes together with the close is still answered" with scenarios {
  with_worker(small_file(), worker => {
    send(worker, "{request("ann", "gym", "dorm")}\n{close}")
    expect worker.wait_for_exit(1m) == 0
    expect kinds(worker.stdout()) == "closing offer expired"
  })
}

test "a second signal or the end of the input names the rides that were left" with scenarios {
  with_worker(small_file(), worker => {
    book(worker, "ann", "gym", "dorm")
    if each(true, false) {
      worker.close_input()
    } else {
      worker.signal(:term)
      expect_to_hear(worker, "closing")
      worker.signal(:term)
    }

    expect worker.wait_for_exit(1s) == 1
    expect worker.stdout().ends_with(to_lines([ended("ann", "unfinished")]))
    expect worker.stderr() == unfinished("ann")
  })
}

test "two hang-ups and a signal close the service once, and Ann still gets her ride"
    with scenarios {
  with_worker(small_file(), worker => {
    book(worker, "ann", "gym", "dorm")
    term_at = each(0..3)
    for at in 0..3 {
      worker.signal(if at == term_at { :term } else { :hup })
      expect worker.wait_for_exit(1s) is none
    }

    send(worker, stop_report("picked_up", "A", "ann"))
    send(worker, stop_report("dropped_off", "A", "ann"))
    expect worker.wait_for_exit(1s) == 0 and worker.stderr() == ""
    expect kinds(worker.stdout())
      == "offer confirmed estimate stops closing estimate stops arrived stops"
  })
}

test "if the input ends after a hang-up, the rides that were left are named" with scenarios {
  with_worker(small_file(), worker => {
    book(worker, "ann", "gym", "dorm")
    worker.signal(:hup)
    worker.close_input()
    expect worker.wait_for_exit(1s) == 1
    expect kinds(worker.stdout()) == "offer confirmed estimate stops closing unfinished"
    expect worker.stderr() == unfinished("ann")
  })
}

type Closing = message | hang_up | term | int

// Hundreds would take so long that Ann's van became overdue, and she'd hear of that too.
type Closings = List<Closing> where it.size <= 8
type LastStep = ride_is_finished | input_ends | output_is_lost

test "however the service is closed, Ann gets her ride or is named" (
  closings: Closings,
  last_step: LastStep,
) with scenarios {
  with_worker(small_file(), worker => {
    book(worker, "ann", "gym", "dorm")
    var heard = "offer confirmed estimate stops", stop_signals = 0
    for at, closing in closings {
      match closing {
        :message => send(worker, close)
        :hang_up => worker.signal(:hup)
        :term => worker.signal(:term)
        :int => worker.signal(:int)
      }

      if at == 0 { heard += " closing" }
      if closing is :term | :int { stop_signals += 1 }
      if stop_signals == 2 { break }
      expect worker.wait_for_exit(250ms) is none and kinds(worker.stdout()) == heard
    }

    if stop_signals == 2 or last_step is :input_ends {
      if stop_signals < 2 { worker.close_input() }
      expect worker.wait_for_exit(1s) == 1 and worker.stderr() == unfinished("ann")
      expect kinds(worker.stdout()) == "{heard} unfinished"
    } else if last_step is :output_is_lost {
      worker.close_output()
      send(worker, delay("A", 100))
      expect worker.wait_for_exit(1s) == 3 and worker.stderr().starts_with(unfinished("ann"))
    } else {
      for kind in ["picked_up", "dropped_off"] { send(worker, stop_report(kind, "A", "ann")) }
      expect worker.wait_for_exit(1s) == if closings.is_empty() { none } else { 0 }
      expect kinds(worker.stdout()).ends_with("arrived stops") and worker.stderr() == ""
    }
  })
}

test "a reader that goes away stops the worker, which says what was left" with scenarios {
  with_worker(small_file(), worker => {
    book(worker, "ann", "gym", "dorm")
    worker.close_output()
    send(worker, delay("A", 100))
    expect worker.wait_for_exit(1s) == 3
    expect worker.stderr().starts_with(unfinished("ann") + "shuttle: output was lost")
  })
}

test "a closing worker waits for a van to come back for a stranded party" with scenarios {
  with_worker(demo_file(vans: [owl, bat]), worker => {
    book(worker, "di", "library", "union", 0, 1)
    book(worker, "ann", "library", "union")
    send(worker, close)
    send(worker, breakdown("owl", "depot"))
    for kind in ["picked_up", "dropped_off"] { send(worker, stop_report(kind, "bat", "ann")) }
    expect worker.wait_for_exit(1m) is none
    send(worker, in_service("owl", "union"))
    expect_to_hear(worker, `{"type":"moved","ride":"di","van":"owl","pickup_by":"`)
    for kind in ["picked_up", "dropped_off"] { send(worker, stop_report(kind, "owl", "di")) }
    expect worker.wait_for_exit(1s) == 0 and worker.stderr() == ""
    expect worker.stdout().count(`"outcome":"arrived"`) == 2
  })
}

test "a ride that's still stranded when the input ends is named" with scenarios {
  with_worker(demo_file(), worker => {
    for name in ["ann", "bob"] { book(worker, name, "library", "union") }
    send(worker, stop_report("picked_up", "owl", "ann"))
    send(worker, breakdown("owl", "labs"))
    send(worker, cancel("ann"))
    worker.close_input()
    expect worker.wait_for_exit(1s) == 1
    expect worker.stdout().lines().last_items(6) == [
      service("owl", false),
      empty_list("owl"),
      stranded("ann", "labs"),
      stranded("bob", "library"),
      ended("ann", "canceled"),
      ended("bob", "unfinished"),
    ]
    expect worker.stderr() == unfinished("bob")
  })
}

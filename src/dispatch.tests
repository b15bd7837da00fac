// What the tests of all the parts in dispatch/ share.
import time { Timestamp }
import ./samples {
  Roadworks, Settings, accept, decline, delay, demo_file, owl, position, request, small_file,
  stop_report,
}

// A night on this campus, which starts at time 0.
fn night_on(file: Str) -> Dispatch { Dispatch.new(campus.parse(file), 0) }

fn small_night() -> Dispatch { night_on(small_file()) }

fn demo_night(policy: Settings = [], vans: [Str] = [owl], roads: [Roadworks] = []) -> Dispatch {
  night_on(demo_file(policy, vans, roads))
}

// The only quick roads go one way, from each place to the next, and from the depot to the labs.
const one_way_file = `
  {
    "places": ["depot", "gym", "gate", "labs", "union"],
    "travel_seconds": [
      [0, 60, 900, 120, 900],
      [900, 0, 60, 900, 900],
      [900, 900, 0, 60, 900],
      [900, 900, 900, 0, 60],
      [900, 900, 900, 900, 0]
    ],
    "vans": [{"name": "owl", "seats": 6, "wheelchairs": 1, "start": "depot"}],
    "policy": {"hold_seconds": 3}
  }
  `

fn seconds(at: Timestamp) -> Int { at.moment().seconds() }

// A short form of a message, in which 60/120 is an estimate and its promise.
fn brief(output: Output) -> Text {
  match output {
    :offer(offer) => {
      pickup = "{seconds(offer.pickup_at)}/{seconds(offer.pickup_by)}"
      arrival = "{seconds(offer.arrive_at)}/{seconds(offer.arrive_by)}"
      "offer {offer.offer} to {offer.ride}: {offer.van} {pickup} {arrival}"
    }
    :withdrawn(withdrawal) => "offer {withdrawal.offer} to {withdrawal.ride} withdrawn"
    :confirmed(confirmation) => "{confirmation.ride} confirmed"
    :resized(size) => "{size.ride} resized to {size.seats} and {size.wheelchairs}"
    :estimate(estimate) => {
      pickup = estimate.pickup_at.map(at => "{seconds(at)}") else "aboard"
      "{estimate.ride} {pickup} {seconds(estimate.arrive_at)}{if estimate.late { " late" } else { "" }}"
    }
    :stops(list) => {
      stops = list.stops.map(
        stop => "{if stop.action is :pickup { "+" } else { "-" }}{stop.ride} {stop.place} {seconds(stop.at)}"
      )
      "{list.van} [{stops.join(", ")}]"
    }
    :service(service) => "{service.van} {if service.in_service { "in" } else { "out of" }} service"
    :stranded(party) => "{party.ride} stranded at {party.place}"
    :moved(to) =>
      "{to.ride} moved to {to.van}, by {seconds(to.pickup_by)} and {seconds(to.arrive_by)}"
    :ended(ending) => "{ending.ride} {ending.outcome}"
    :closing => "closing"
    :error(bad) => "error: {bad.message}"
  }
}

fn Dispatch.run_search(edit self, search_to_run: Search) {
  ranked = search.rank(search_to_run.plans, @campus.roads, search_to_run.wish)
  @finish_search(search_to_run, ranked)
}

// Runs the next search, with these lines coming between its start and its end.
fn Dispatch.search_during(edit self, lines: [Text]) {
  running = @start_search() else panic("nobody is waiting")
  for line in lines { @read(1, line) }
  @run_search(running)
}

// Runs every search that's waiting, and returns the output so far.
fn Dispatch.heard(edit self) -> List<Text> {
  while @start_search() is some(next) { @run_search(next) }
  @take_output().map(brief)
}

fn Dispatch.tell(edit self, line: Str) -> List<Text> {
  @read(1, line)
  @heard()
}

fn Dispatch.wait_until(edit self, now: Int) -> List<Text> {
  @set_time(now)
  @heard()
}

// Asks for a ride, and accepts the offer.
fn Dispatch.book(edit self, name: Str, from: Str, to: Str, seats: Int = 1, wheelchairs: Int = 0) {
  _ = @tell(request(name, from, to, seats, wheelchairs))
  expect @tell(accept(name))[0] == "{name} confirmed"
}

// Sends a line that has to get just this error, and change nothing.
fn Dispatch.expect_refusal(edit self, line: Str, message: Str) {
  before = copy self
  expect @tell(line) == ["error: {message}"]
  expect @vans == before.vans and @bookings == before.bookings and @stranded == before.stranded
}

// Van A has promised to pick Ann up at the gym by 120, and to reach the dorm by 310.
fn ann_on_van_a() -> Dispatch {
  var night = small_night()
  _ = night.tell(request("ann", "gym", "dorm"))
  expect night.tell(accept("ann"))
    == ["ann confirmed", "ann 60 250", "A [+ann gym 60, -ann dorm 250]"]
  night
}

// Ann has accepted a ride on owl, from the demo's library to its union.
fn ann_on_owl() -> Dispatch {
  var night = demo_night()
  night.book("ann", "library", "union")
  night
}

// Owl has a next stop at the demo's depot, to pick Zed up.
fn fetching_zed(to: Str) -> Dispatch {
  var night = demo_night()
  night.book("zed", "depot", to)
  night
}

// Van A is taking Ann from the gym to the lab, and van B is too late to help. Bob asks to go on to
// the hall, so Ann's drop-off would cost him 10 s.
fn sharing_with_ann(max_detour: Int) -> Dispatch {
  var night = night_on(small_file([("max_detour_seconds", max_detour)]))
  _ = night.tell(delay("B", 1000))
  night.book("ann", "gym", "lab")
  night.read(1, request("bob", "gym", "hall"))
  night
}

test "a line that makes no sense is answered with an error" {
  var night = small_night()
  night.book("ann", "gym", "lab")
  (line, message) = each(
    (request("ann", "gym", "lab"), "there's already been a ride named ann"),
    (request("bob", "gym", "pool"), "there's no place named pool"),
    (request("bob", "gym", "gym"), "a ride has to go somewhere else"),
    (request("bob", "gym", "lab", 0), "a ride needs a rider"),
    (request("bob", "gym", "lab", -1), "\"seats\": must be 0 to 1000"),
    (delay("Z", 1), "there's no van named Z"),
    (position("A", "pool"), "there's no place named pool"),
    (stop_report("picked_up", "B", "ann"), "that stop isn't on this van's list"),
    (stop_report("dropped_off", "A", "ann"), "that rider hasn't been picked up"),
    (accept("bob"), "there's no ride named bob"),
    (accept("ann"), "ride ann has already been accepted"),
    (decline("ann"), "ride ann has already been accepted"),
  )
  expect night.tell(line) == ["error: {message}"]
  expect night.tell(" ") == []
}

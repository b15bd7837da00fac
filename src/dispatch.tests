import time { Timestamp }
import ./samples { accept, decline, request, small_campus }

fn open() -> Dispatch { Dispatch.new(small_campus(), 0) }

fn seconds(at: Timestamp) -> Int { at.moment().seconds() }

// A short form of a message, in which 60/120 is an estimate and its promise.
fn brief(output: Output) -> Text {
  match output {
    :offer(offer) => {
      pickup = "{seconds(offer.pickup_at)}/{seconds(offer.pickup_by)}"
      arrival = "{seconds(offer.arrive_at)}/{seconds(offer.arrive_by)}"
      "offer {offer.offer} to {offer.ride}: {offer.van} {pickup} {arrival}"
    }
    :withdrawn(withdrawal) => "offer {withdrawal.offer} to {withdrawal.ride} withdrawn"
    :confirmed(confirmation) => "{confirmation.ride} confirmed"
    :ended(ending) => "{ending.ride} {ending.outcome}"
    :error(bad) => "error: {bad.message}"
  }
}

fn Dispatch.run_search(edit self, search_to_run: Search) {
  ranked = search.rank(search_to_run.plans, @campus.roads, search_to_run.wish)
  @finish_search(search_to_run.wish.ride.number, ranked)
}

// Runs every search that's waiting, and returns the output so far.
fn Dispatch.heard(edit self) -> List<Text> {
  while @start_search() is some(next) { @run_search(next) }
  @take_output().map(brief)
}

fn Dispatch.tell(edit self, line: Str) -> List<Text> {
  @read(1, line)
  @heard()
}

fn Dispatch.wait_until(edit self, now: Int) -> List<Text> {
  @set_time(now)
  @heard()
}

test "the nearest van that has room is offered" {
  var night = open()
  expect night.tell(request("ann", "hall", "gym")) == ["offer 1 to ann: B 60/120 190/250"]
  expect night.tell(request("bob", "hall", "gym", 0, 1)) == ["offer 1 to bob: A 180/240 400/460"]
  expect night.tell(request("cat", "hall", "gym", 4)) == ["cat too_big"]
}

test "an offer can be accepted up to its deadline, and not after" {
  var night = open()
  _ = night.tell(request("ann", "gym", "lab")) + night.tell(request("bob", "hall", "lab"))
  expect night.wait_until(30) == [] and night.tell(accept("ann"))[0] == "ann confirmed"
  expect night.wait_until(31) == ["bob expired"]
  expect night.tell(accept("bob")) == ["error: ride bob has ended"]
}

test "held seats aren't offered again until they're declined" {
  var night = open()
  _ = night.tell(request("ann", "depot", "dorm", 3))
  expect night.tell(request("bob", "depot", "dorm", 3)) == ["bob no_van"]
  expect night.tell(decline("ann")) == ["ann declined"]
  expect night.tell(request("cat", "depot", "dorm", 3)) == ["offer 1 to cat: A 0/60 250/310"]
}

test "an offer that loses its place is replaced, and the old one can't be accepted" {
  var night = open()
  _ = night.tell(request("ann", "depot", "lab")) + night.tell(request("bob", "gym", "lab"))
  heard = night.tell(accept("bob"))
  expect heard.has("offer 1 to ann withdrawn")
    and heard.last() == "offer 2 to ann: B 240/300 370/430"
  expect night.tell(accept("ann", 1)) == ["error: offer 1 isn't being held for ride ann"]
  expect night.tell(accept("ann", 2))[0] == "ann confirmed"
}

test "a ride that's declined before or during its search gets no offer" {
  var night = open()
  for name in ["ann", "bob"] { night.read(1, request(name, "gym", "lab")) }
  running = night.start_search() else panic("ann is waiting")
  expect night.start_search() is none
  for name in ["ann", "bob"] { night.read(1, decline(name)) }
  night.run_search(running)
  expect night.heard() == ["ann declined", "bob declined"]
}

test "a line that makes no sense is answered with an error" {
  var night = open()
  _ = night.tell(request("ann", "gym", "lab")) + night.tell(accept("ann"))
  (line, message) = each(
    (request("ann", "gym", "lab"), "there's already been a ride named ann"),
    (request("bob", "gym", "pool"), "there's no place named pool"),
    (request("bob", "gym", "gym"), "a ride has to go somewhere else"),
    (request("bob", "gym", "lab", 0), "a ride needs a rider"),
    (request("bob", "gym", "lab", -1), "\"seats\": must be 0 to 1000"),
    (accept("bob"), "there's no ride named bob"),
    (accept("ann"), "ride ann has already been accepted"),
    (decline("ann"), "ride ann has already been accepted"),
  )
  expect night.tell(line) == ["error: {message}"]
  expect night.tell(" ") == []
}

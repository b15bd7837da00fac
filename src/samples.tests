// Campuses, rides and lines of input for tests.
import json
import ./campus { Campus, Count, Place, Roads, Room, Seconds, Table }
import ./route { NewSize, Ride, Route }

// Five places that lie along one road, a minute apart.
pub fn one_road() -> Roads {
  Roads.new(List.filled_by(5, from => List.filled_by(5, to => (from - to).abs() * 60)))
}

// A ride that takes 10 s to get on or off, and by default is in no hurry.
pub fn ride(
  number: Int,
  from: Place,
  to: Place,
  seats: Count = 1,
  wheelchairs: Count = 0,
  pickup_by: Int = 9000,
  arrive_by: Int = 9000,
) -> Ride {
  Ride {
    number,
    from,
    to,
    party: Room { seats, wheelchairs },
    stop_seconds: 10,
    pickup_by,
    arrive_by,
  }
}

// A new size for a ride, at which each wheelchair adds 20 s to its stops.
pub fn size(number: Int, seats: Count, wheelchairs: Count = 0) -> NewSize {
  NewSize { number, party: Room { seats, wheelchairs }, stop_seconds: 10 + 20 * wheelchairs }
}

// A van with three seats and one wheelchair space, which is parked at place 0 at time 0.
pub fn parked_van() -> Route { Route.new(Room { seats: 3, wheelchairs: 1 }, 0, 0) }

// Lists the stops, as in "+1 +2 -1 -2", where + is a pickup.
pub fn outline(route: Route) -> Text {
  route.stops
    .map(stop => "{if stop.action is :pickup { "+" } else { "-" }}{stop.ride.number}")
    .join(" ")
}

// Some fields of a campus file's policy, by name.
pub type Settings = [(Str, Int)]

fn campus_file(places: [Str], travel_seconds: Table, vans: [Str], policy: Settings) -> Text {
  settings = policy.map(((name, value)) => "{json.quote(name)}: {value}")
  """
    \{
      "places": [{places.map(json.quote).join(", ")}],
      "travel_seconds": {json.encode(travel_seconds)},
      "vans": [{vans.join(", ")}],
      "policy": \{{settings.join(", ")}}
    }
    """
}

// The one road, as a campus file. Van A is at one end, and van B, which is smaller, at the other.
pub fn small_file(more_policy: Settings = []) -> Text {
  vans = [
    `{"name": "A", "seats": 3, "wheelchairs": 1, "start": "depot"}`,
    `{"name": "B", "seats": 2, "start": "dorm"}`,
  ]

  policy = [("max_wait_seconds", 400), ("slack_seconds", 60), ("stop_seconds", 10)] + more_policy
  campus_file(["depot", "gym", "lab", "hall", "dorm"], one_road().seconds, vans, policy)
}

pub fn small_campus() -> Campus { campus.parse(small_file()) }

pub const owl = `{"name": "owl", "seats": 6, "wheelchairs": 1, "start": "depot"}`
pub const bat = `{"name": "bat", "seats": 4, "start": "north-hall"}`

const demo_places = ["depot", "library", "union", "labs", "north-hall"]

const demo_times: Table = [
  [0, 120, 180, 300, 420],
  [120, 0, 90, 200, 330],
  [180, 90, 0, 150, 260],
  [300, 210, 150, 0, 140],
  [420, 330, 260, 140, 0],
]

// A new time for the direct road from each of some places to each of some others.
pub data Roadworks { from: List<Text>, to: List<Text>, seconds: Seconds }

// The road from the depot to the labs takes an hour. By way of the library, it's 320 s.
pub const slow_road = Roadworks { from: ["depot"], to: ["labs"], seconds: 3600 }

pub fn roads_into_the_labs(seconds: Seconds) -> Roadworks {
  Roadworks { from: ["depot", "library", "union", "north-hall"], to: ["labs"], seconds }
}

// The demo's campus, as a file with this policy, these vans and these changes to its roads.
pub fn demo_file(policy: Settings = [], vans: [Str] = [owl], roads: [Roadworks] = []) -> Text {
  var times = copy demo_times
  for works in roads {
    for from in works.from {
      for to in works.to { times[demo_place(from)][demo_place(to)] = works.seconds }
    }
  }

  campus_file(demo_places, times, vans, policy)
}

fn demo_place(name: Str) -> Place { demo_places.find(name) else panic("there's no such place") }

pub fn request(name: Str, from: Str, to: Str, seats: Int = 1, wheelchairs: Int = 0) -> Text {
  json.object()
    .put("type", "request")
    .put("ride", name)
    .put("from", from)
    .put("to", to)
    .put("seats", seats)
    .put("wheelchairs", wheelchairs)
    .finish()
}

pub fn accept(name: Str, offer: Int = 1) -> Text {
  json.object().put("type", "accept").put("ride", name).put("offer", offer).finish()
}

// A driver's report of this type about a ride, such as "picked_up".
pub fn stop_report(kind: Str, van: Str, name: Str) -> Text {
  json.object().put("type", kind).put("van", van).put("ride", name).finish()
}

pub fn delay(van: Str, seconds: Int) -> Text {
  json.object().put("type", "delay").put("van", van).put("seconds", seconds).finish()
}

pub fn position(van: Str, place: Str) -> Text {
  json.object().put("type", "position").put("van", van).put("place", place).finish()
}

pub const close = `{"type":"close"}`

pub fn decline(name: Str) -> Text {
  json.object().put("type", "decline").put("ride", name).finish()
}

pub fn cancel(name: Str) -> Text {
  json.object().put("type", "cancel").put("ride", name).finish()
}

pub fn off_duty(van: Str) -> Text {
  json.object().put("type", "off_duty").put("van", van).finish()
}

pub fn in_service(van: Str, place: Str) -> Text {
  json.object().put("type", "in_service").put("van", van).put("place", place).finish()
}

pub fn breakdown(van: Str, place: Str) -> Text {
  json.object().put("type", "breakdown").put("van", van).put("place", place).finish()
}

pub fn resize(name: Str, seats: Int, wheelchairs: Int = 0) -> Text {
  json.object()
    .put("type", "resize")
    .put("ride", name)
    .put("seats", seats)
    .put("wheelchairs", wheelchairs)
    .finish()
}

// A small campus for tests. Its places lie along one road, a minute apart.
import json
import ./campus { Campus, Count, Place, Roads, Room }
import ./route { NewSize, Ride, Route }

pub fn one_road() -> Roads {
  Roads.new(List.filled_by(5, from => List.filled_by(5, to => (from - to).abs() * 60)))
}

// A ride that takes 10 s to get on or off, and by default is in no hurry.
pub fn ride(
  number: Int,
  from: Place,
  to: Place,
  seats: Count = 1,
  wheelchairs: Count = 0,
  pickup_by: Int = 9000,
  arrive_by: Int = 9000,
) -> Ride {
  Ride {
    number,
    from,
    to,
    party: Room { seats, wheelchairs },
    stop_seconds: 10,
    pickup_by,
    arrive_by,
  }
}

// A new size for a ride, at which each wheelchair adds 20 s to its stops.
pub fn size(number: Int, seats: Count, wheelchairs: Count = 0) -> NewSize {
  NewSize { number, party: Room { seats, wheelchairs }, stop_seconds: 10 + 20 * wheelchairs }
}

// A van with three seats and one wheelchair space, which is parked at place 0 at time 0.
pub fn parked_van() -> Route { Route.new(Room { seats: 3, wheelchairs: 1 }, 0, 0) }

// Lists the stops, as in "+1 +2 -1 -2", where + is a pickup.
pub fn outline(route: Route) -> Text {
  route.stops
    .map(stop => "{if stop.action is :pickup { "+" } else { "-" }}{stop.ride.number}")
    .join(" ")
}

// The same road, as a campus file. Van A is at one end, and van B, which is smaller, at the other.
pub const campus_file = `
  {
    "places": ["depot", "gym", "lab", "hall", "dorm"],
    "travel_seconds": [
      [0, 60, 120, 180, 240],
      [60, 0, 60, 120, 180],
      [120, 60, 0, 60, 120],
      [180, 120, 60, 0, 60],
      [240, 180, 120, 60, 0]
    ],
    "vans": [
      {"name": "A", "seats": 3, "wheelchairs": 1, "start": "depot"},
      {"name": "B", "seats": 2, "start": "dorm"}
    ],
    "policy": {"max_wait_seconds": 400, "slack_seconds": 60, "stop_seconds": 10}
  }
  `

pub fn small_campus() -> Campus { campus.parse(campus_file) }

pub const owl = `{"name": "owl", "seats": 6, "wheelchairs": 1, "start": "depot"}`
pub const bat = `{"name": "bat", "seats": 4, "start": "north-hall"}`

// The demo's places and roads, as a campus file with this policy and these vans.
pub fn demo_file(policy: Str = "\{}", vans: Str = owl) -> Text {
  """
    \{
      "places": ["depot", "library", "union", "labs", "north-hall"],
      "travel_seconds": [
        [0, 120, 180, 300, 420],
        [120, 0, 90, 200, 330],
        [180, 90, 0, 150, 260],
        [300, 210, 150, 0, 140],
        [420, 330, 260, 140, 0]
      ],
      "vans": [{vans}],
      "policy": {policy}
    }
    """
}

// The same, with the road from the depot to the labs marked as closed.
pub fn closed_road_file(policy: Str = "\{}") -> Text {
  demo_file(policy).replace("[0, 120, 180, 300, 420]", "[0, 120, 180, 3600, 420]")
}

// The same, with this time for every road into the labs.
pub fn remote_labs_file(seconds: Int) -> Text {
  demo_file()
    .replace("300, 420]", "{seconds}, 420]")
    .replace("200, 330]", "{seconds}, 330]")
    .replace("150, 260]", "{seconds}, 260]")
    .replace("140, 0]", "{seconds}, 0]")
}

pub fn request(name: Str, from: Str, to: Str, seats: Int = 1, wheelchairs: Int = 0) -> Text {
  json.object()
    .put("type", "request")
    .put("ride", name)
    .put("from", from)
    .put("to", to)
    .put("seats", seats)
    .put("wheelchairs", wheelchairs)
    .finish()
}

pub fn accept(name: Str, offer: Int = 1) -> Text {
  json.object().put("type", "accept").put("ride", name).put("offer", offer).finish()
}

// A driver's report of this type about a ride, such as "picked_up".
pub fn stop_report(kind: Str, van: Str, name: Str) -> Text {
  json.object().put("type", kind).put("van", van).put("ride", name).finish()
}

pub fn delay(van: Str, seconds: Int) -> Text {
  json.object().put("type", "delay").put("van", van).put("seconds", seconds).finish()
}

pub fn position(van: Str, place: Str) -> Text {
  json.object().put("type", "position").put("van", van).put("place", place).finish()
}

pub const close = `{"type":"close"}`

pub fn decline(name: Str) -> Text {
  json.object().put("type", "decline").put("ride", name).finish()
}

pub fn cancel(name: Str) -> Text {
  json.object().put("type", "cancel").put("ride", name).finish()
}

pub fn off_duty(van: Str) -> Text {
  json.object().put("type", "off_duty").put("van", van).finish()
}

pub fn in_service(van: Str, place: Str) -> Text {
  json.object().put("type", "in_service").put("van", van).put("place", place).finish()
}

pub fn breakdown(van: Str, place: Str) -> Text {
  json.object().put("type", "breakdown").put("van", van).put("place", place).finish()
}

pub fn resize(name: Str, seats: Int, wheelchairs: Int = 0) -> Text {
  json.object()
    .put("type", "resize")
    .put("ride", name)
    .put("seats", seats)
    .put("wheelchairs", wheelchairs)
    .finish()
}

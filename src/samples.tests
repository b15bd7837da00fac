// A small campus for tests. Its places lie along one road, a minute apart.
import ./campus { Count, Place, Roads, Room }
import ./route { Ride, Route }

pub fn one_road() -> Roads {
  Roads { seconds: List.filled_by(5, from => List.filled_by(5, to => (from - to).abs() * 60)) }
}

// A ride that takes 10 s to get on or off, and by default is in no hurry.
pub fn ride(
  number: Int,
  from: Place,
  to: Place,
  seats: Count = 1,
  wheelchairs: Count = 0,
  pickup_by: Int = 9000,
  arrive_by: Int = 9000,
) -> Ride {
  Ride {
    number,
    from,
    to,
    party: Room { seats, wheelchairs },
    stop_seconds: 10,
    pickup_by,
    arrive_by,
  }
}

// A van with three seats and one wheelchair space, which is parked at place 0 at time 0.
pub fn parked_van() -> Route { Route.new(Room { seats: 3, wheelchairs: 1 }, 0, 0) }

// Lists the stops, as in "+1 +2 -1 -2", where + is a pickup.
pub fn outline(route: Route) -> Text {
  route.stops
    .map(stop => "{if stop.action is :pickup { "+" } else { "-" }}{stop.ride.number}")
    .join(" ")
}

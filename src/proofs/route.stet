// Lemmas about lists of stops.
part of route

proof fn removal_frees_room(room: Room, stops: [Stop], pickup: Int, dropoff: Int) {
  require 0 <= pickup < dropoff < stops.size and is_within(room, stops)
  require stops[pickup].action is :pickup and stops[dropoff].action is :dropoff
  require stops[pickup].ride == stops[dropoff].ride
  claim is_within(room, stops.without(dropoff).without(pickup))

  spec rest = stops.without(dropoff).without(pickup)
  prove every at in 0..rest.size {
    seats_taken(rest[at..]) <= room.seats and spaces_taken(rest[at..]) <= room.wheelchairs
  } by {
    if at <= pickup {
      prove rest[at..] == stops[at..].without(dropoff - at).without(pickup - at)
    } else if at < dropoff {
      prove rest[at..] == stops[at + 1..].without(dropoff - at - 1)
    } else {
      prove rest[at..] == stops[at + 2..]
    }
  }
}

proof fn removal_is_filter(stops: [Stop], number: Int, pickup: Int, dropoff: Int) {
  require 0 <= pickup < dropoff < stops.size
  require every at, stop in stops {
    (stop.ride.number == number) == (at == pickup or at == dropoff)
  }

  claim stops.without(dropoff).without(pickup) == stops.filter(stop => stop.ride.number != number)

  spec before = stops[..pickup]
  spec during = stops[pickup + 1..dropoff]
  spec after = stops[dropoff + 1..]
  filter_all(before, stop => stop.ride.number != number)
  filter_all(during, stop => stop.ride.number != number)
  prove stops == before + [stops[pickup]] + during + [stops[dropoff]] + after
}

proof fn new_ride_filters_out(stops: [Stop], ride: Ride, spot: Spot) {
  require spot.dropoff <= stops.size and not serves(stops, ride.number)
  claim with_ride(stops, ride, spot).filter(stop => stop.ride.number != ride.number) == stops
}

pub proof fn adding_keeps_order(kept: [Stop], before: [Stop], after: [Stop], ride: Ride) {
  require is_added(before, after, ride) and before.filter(stop => kept.has(stop)) == kept
  claim after.filter(stop => kept.has(stop)) == kept

  filter_twice(after, kept, ride.number)
}

proof fn filter_twice(stops: [Stop], kept: [Stop], number: Int) {
  require not serves(kept, number)
  claim stops.filter(stop => stop.ride.number != number).filter(stop => kept.has(stop))
    == stops.filter(stop => kept.has(stop))
}

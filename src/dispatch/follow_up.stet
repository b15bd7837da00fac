// What follows a change to a van.
part of dispatch

// It decides whether the driver gets a list even if no estimate has moved, and what's sent first.
type Change = time_passed | times_changed | stops_changed | left_service

// Every change to a van that may move an estimate or displace an offer ends here. Like `end`, it
// runs partway through that change, and returns what the students and the driver are to be told.
fn follow_up(
  edit bookings: Bookings,
  edit queue: Deque<Int>,
  campus: Campus,
  vans: [Van],
  van: Size,
  change: Change,
  displaced: Displaced,
) -> List<Output> {
  proved require can_requeue(bookings, queue.items(), displaced)
  claim queue.items() == displaced + (old queue).items() and is_distinct(queue.items())
  claim every number: Int { is_followed_up(old bookings, bookings, displaced, number) }

  withdrawals = requeue(edit bookings, edit queue, displaced)
  if change is :left_service { return withdrawals }  // No estimate has moved.

  news = announce(edit bookings, campus, van, vans[van].route, change is :stops_changed)

  // The difference is meant. Those who read the output can see the order, so it has to stay.
  if change is :time_passed { withdrawals + news } else { news + withdrawals }
}

// Students who lost their offers go to the front of the queue.
fn requeue(edit bookings: Bookings, edit queue: Deque<Int>, displaced: Displaced) -> List<Output> {
  proved require can_requeue(bookings, queue.items(), displaced)
  claim queue.items() == displaced + (old queue).items() and is_distinct(queue.items())
  claim every number: Int {
    bookings.get(number) == match (old bookings).get(number) {
      some(booking) if displaced.has(number) and booking.stage is :offered(hold) => Booking {
        ..booking,
        stage: :waiting(hold.wish),
      }
      other => other
    }
  }

  var withdrawals = List<Output>()
  for number in reverse displaced {
    edit booking = bookings[number]
    :offered(hold) = booking.stage else panic("only an offer is displaced")
    booking.stage = :waiting(hold.wish)
    withdrawals.push(:withdrawn(messages.Withdrawal {
      ride: booking.name,
      offer: booking.offer_count,
    }))

    queue.push_front(number)
  }

  withdrawals
}

// Returns the estimates that have moved, and the driver's list if it or any of those has changed.
fn announce(
  edit bookings: Bookings,
  campus: Campus,
  van: Size,
  route: Route,
  has_new_stops: Bool,
) -> List<Output> {
  claim every number: Int { is_followed_up(old bookings, bookings, [], number) }

  times = route.arrivals(campus.roads)
  var news = List<Output>()
  for number, latest in forecast.for_each_ride(route.stops, times) {
    edit booking = bookings[number]
    :accepted(own_van, told) = booking.stage else panic("a ride on a list has been accepted")
    if told is some(earlier) and not latest.is_news(earlier, campus.policy.update_seconds) {
      continue
    }

    booking.stage = :accepted(own_van, latest)
    news.push(:estimate(messages.Estimate {
      ride: booking.name,
      pickup_at: latest.pickup_at.map(stamp),
      arrive_at: stamp(latest.arrive_at),
      late: latest.is_late,
    }))
  }

  if has_new_stops or not news.is_empty() {
    stops = List.filled_by(times.size, at => listed(bookings, campus, route.stops[at], times[at]))
    news.push(:stops(messages.StopList { van: campus.vehicles[van].name, stops }))
  }

  news
}

fn listed(bookings: Bookings, campus: Campus, stop: Stop, time: Int) -> messages.ListedStop {
  messages.ListedStop {
    action: stop.action,
    ride: bookings[stop.ride.number].name,
    place: campus.places[stop.place()],
    seats: stop.ride.party.seats,
    wheelchairs: stop.ride.party.wheelchairs,
    at: stamp(time),
  }
}

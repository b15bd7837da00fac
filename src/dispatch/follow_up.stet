// What follows a change to a van.
part of dispatch

// It decides whether the driver gets a list even if no estimate has moved, and what's sent first.
type Change = time_passed | new_times | new_stops | no_service

// Every change to a van that may move an estimate or displace an offer ends here. Like `end`, it
// runs while the bookings and the vans disagree, so it can't be given the whole Dispatch.
fn follow_up(
  edit bookings: Bookings,
  edit queue: Deque<Int>,
  edit output: List<Output>,
  campus: Campus,
  vans: [Van],
  van: Size,
  change: Change,
  displaced: Displaced,
) {
  proved require can_withdraw(bookings, queue.items(), displaced)
  claim queue.items() == displaced + (old queue).items() and is_distinct(queue.items())
  claim every number: Int { is_followed_up(old bookings, bookings, displaced, number) }
  claim output.starts_with(old output)

  // The two orders are both meant. Those who read the output can tell them apart, so they must
  // stay.
  match change {
    :time_passed => {
      withdraw(edit bookings, edit queue, edit output, displaced)
      announce(edit bookings, edit output, campus, van, vans[van].route, has_new_stops: false)
    }
    :new_times | :new_stops => {
      announce(edit bookings, edit output, campus, van, vans[van].route, change is :new_stops)
      withdraw(edit bookings, edit queue, edit output, displaced)
    }
    :no_service => withdraw(edit bookings, edit queue, edit output, displaced)
  }
}

// Students who lost their offers are told so, and go to the front of the queue.
fn withdraw(
  edit bookings: Bookings,
  edit queue: Deque<Int>,
  edit output: List<Output>,
  displaced: Displaced,
) {
  proved require can_withdraw(bookings, queue.items(), displaced)
  claim queue.items() == displaced + (old queue).items() and is_distinct(queue.items())
  claim every number: Int {
    bookings.get(number) == match (old bookings).get(number) {
      some(booking) if displaced.has(number) and booking.stage is :offered(hold) => Booking {
        ..booking,
        stage: :waiting(hold.wish),
      }
      other => other
    }
  }

  claim output.starts_with(old output)

  for number in reverse displaced {
    edit booking = bookings[number]
    :offered(hold) = booking.stage else panic("only an offer is displaced")
    booking.stage = :waiting(hold.wish)
    output.push(:withdrawn(messages.Withdrawal { ride: booking.name, offer: booking.offer_count }))

    queue.push_front(number)
  }
}

// Sends the estimates that have moved, and the driver's list if it or any of those has changed.
fn announce(
  edit bookings: Bookings,
  edit output: List<Output>,
  campus: Campus,
  van: Size,
  route: Route,
  has_new_stops: Bool,
) {
  claim every number: Int { is_followed_up(old bookings, bookings, [], number) }
  claim output.starts_with(old output)

  times = route.arrivals(campus.roads)
  var has_news = has_new_stops
  for number, latest in forecast.for_each_ride(route.stops, times) {
    edit booking = bookings[number]
    :accepted(own_van, told) = booking.stage else panic("a ride on a list has been accepted")
    if told is some(earlier) and not latest.is_news(earlier, campus.policy.update_seconds) {
      continue
    }

    has_news = true
    booking.stage = :accepted(own_van, latest)
    output.push(:estimate(messages.Estimate {
      ride: booking.name,
      pickup_at: latest.pickup_at.map(stamp),
      arrive_at: stamp(latest.arrive_at),
      late: latest.is_late,
    }))
  }

  if has_news {
    stops = List.filled_by(times.size, at => listed(bookings, campus, route.stops[at], times[at]))
    output.push(:stops(messages.StopList { van: campus.vehicles[van].name, stops }))
  }
}

fn listed(bookings: Bookings, campus: Campus, stop: Stop, time: Int) -> messages.ListedStop {
  messages.ListedStop {
    action: stop.action,
    ride: bookings[stop.ride.number].name,
    place: campus.places[stop.place()],
    seats: stop.ride.party.seats,
    wheelchairs: stop.ride.party.wheelchairs,
    at: stamp(time),
  }
}

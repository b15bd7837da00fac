// What follows a change to a van.
part of dispatch

// Students who lost their offers go to the front of the queue.
fn requeue(edit bookings: Bookings, edit queue: Deque<Int>, displaced: Displaced) -> List<Output> {
  proved require is_distinct(displaced) and is_distinct(queue.items())
  proved require every number in displaced { not queue.items().has(number) }
  claim queue.items() == displaced + (old queue).items() and is_distinct(queue.items())
  claim every number: Int {
    bookings.get(number) == match (old bookings).get(number) {
      some(booking) if displaced.has(number) => Booking { ..booking, stage: :waiting }
      other => other
    }
  }

  var withdrawals = List<Output>()
  for number in reverse displaced {
    edit booking = bookings[number]
    booking.stage = :waiting
    withdrawals.push(:withdrawn(messages.Withdrawal {
      ride: booking.name,
      offer: booking.offer_count,
    }))

    queue.push_front(number)
  }

  withdrawals
}

// Sends the estimates that have moved, and the driver's list if it or any of those has changed.
fn Dispatch.announce(edit self, van: Size, has_new_stops: Bool) {
  claim identical(self, Dispatch { ..old self, bookings: @bookings, output: @output })
  claim every number: Int { @bookings.has(number) == (old @bookings).has(number) }
  claim every number, booking in @bookings {
    (old @bookings).get(number) is some(earlier)
      and (booking == earlier
        or (booking.stage is :accepted(_, _) and earlier.stage is :accepted(_, _)))
  }

  claim @output.starts_with(old @output)

  route = @vans[van].route
  times = route.arrivals(@campus.roads)
  var has_news = has_new_stops
  for number, latest in forecast.for_each_ride(route.stops, times) {
    edit booking = @bookings[number]
    if booking.stage is :accepted(_, some(told))
        and not latest.is_news(told, @campus.policy.update_seconds) {
      continue
    }

    has_news = true
    booking.stage = :accepted(van, latest)
    @output.push(:estimate(messages.Estimate {
      ride: booking.name,
      pickup_at: latest.pickup_at.map(stamp),
      arrive_at: stamp(latest.arrive_at),
      late: latest.is_late,
    }))
  }

  if has_news {
    stops = List.filled_by(times.size, at => @listed(route.stops[at], times[at]))
    @output.push(:stops(messages.StopList { van: @campus.vehicles[van].name, stops }))
  }
}

fn Dispatch.listed(self, stop: Stop, time: Int) -> messages.ListedStop {
  messages.ListedStop {
    action: stop.action,
    ride: @bookings[stop.ride.number].name,
    place: @campus.places[stop.place()],
    seats: stop.ride.party.seats,
    wheelchairs: stop.ride.party.wheelchairs,
    at: stamp(time),
  }
}

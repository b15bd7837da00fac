// Giving up a ride, at any stage.
part of dispatch

fn Dispatch.cancel(edit self, number: Int) {
  proved require @bookings.has(number)

  // Only a party that's aboard is refused.
  claim fails == any van in old @vans { is_aboard(van.route.stops, number) }
  claim if succeeds { not @bookings.has(number) } else { identical(self, old self) }

  // The harm that mustn't happen: someone else loses a stop, or is made later.
  claim adds_no_stops(old @vans, @vans)
  claim every other: Int {
    if other != number and is_owed(old @bookings, other) { is_owed(@bookings, other) }
  }

  claim every at, van in old @vans {
    (every stop in van.route.stops {
      stop.ride.number == number or @vans[at].route.stops.has(stop)
    }) and is_no_later(@vans[at].route, van.route, @campus.roads)
  }

  match @bookings[number].stage {
    :waiting | :offered(_) => @release(number, :canceled)
    :accepted(van, _) => @report(van, :canceled(number))
    :stranded => {
      @stranded.retain((other, _) => other != number)
      @output.push(end(edit @bookings, number, :canceled))
    }
  }
}

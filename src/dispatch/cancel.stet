// Giving up a ride, at any stage.
part of dispatch

fn Dispatch.cancel(edit self, number: Int) {
  proved require @bookings.has(number)

  // Only a party that's aboard is refused.
  claim fails == any van in old @vans { is_aboard(van.route.stops, number) }
  claim if succeeds { not @bookings.has(number) } else { identical(self, old self) }

  // The harm that mustn't happen: someone else loses a stop, or is made later.
  claim adds_no_stops(old @vans, @vans)
  claim ends_no_ride(old @bookings, @bookings, number)
  claim every at, van in old @vans {
    (every stop in van.route.stops {
      stop.ride.number == number or @vans[at].route.stops.has(stop)
    }) and is_no_later(@vans[at].route, van.route, @campus.roads)
  }

  match @bookings[number].stage {
    :waiting(_) | :offered(_) => @release(number, :canceled)
    :accepted(van, _) => @take_off_list(van, number)
    :stranded => {
      @stranded.retain((other, _) => other != number)
      @output.push(end(edit @bookings, number, :canceled))
    }
  }
}

fn Dispatch.take_off_list(edit self, van: Size, number: Int) {
  proved require accepted_van(@bookings, number) == van
  claim succeeds == is_awaited((old @vans)[van].route.stops, number)
  claim if fails { identical(self, old self) }
  claim adds_no_stops(old @vans, @vans)
  claim every at, other in old @vans { at == van or @vans[at].route == other.route }
  claim ends_no_ride(old @bookings, @bookings, number)
  claim if succeeds {
    not @bookings.has(number)
      and @vans[van].route.stops
        == (old @vans)[van].route.stops.filter(stop => stop.ride.number != number)
      and is_no_later(@vans[van].route, (old @vans)[van].route, @campus.roads)
  }

  displaced = @vans[van].cancel(@campus.roads, number, @now) catch NotAwaited(_) {
    fail Rejected { message: already_aboard }
  }

  @output.push(end(edit @bookings, number, :canceled))
  follow_up(edit @bookings, edit @queue, edit @output, @campus, @vans, van, :new_stops, displaced)
  proof follow_up_restores_agreement(old self, @vans, @bookings, van, displaced, number)
}

// Changing the size of a party whose ride has been accepted.
part of dispatch

const held_for_another =
  "a party of that size would take the room or the time that's held for an offer"

fn Dispatch.resize(edit self, number: Int, party: Room) {
  claim ends_no_ride(old @bookings, @bookings, none)
  claim if fails { identical(self, old self) }

  // Only this party's size changes, and its time to get on and off becomes that of a request.
  spec policy = (old @campus).policy
  spec wanted = NewSize {
    number,
    party,
    stop_seconds: policy.stop_seconds + party.wheelchairs * policy.wheelchair_seconds,
  }

  claim @vans.size == (old @vans).size and every at, van in old @vans {
    @vans[at].route == van.route or is_resized(van.route.stops, @vans[at].route.stops, wanted)
  }

  // It's only for an accepted ride whose party isn't aboard, and a size that some van has room for.
  spec is_open = is_owed(old @bookings, number)
    and (every van in old @vans { not is_aboard(van.route.stops, number) })
    and any van in (old @campus).vehicles {
      party.seats <= van.room.seats and party.wheelchairs <= van.room.wheelchairs
    }

  claim if succeeds { is_open }

  // Then a party that's stranded, or that only shrinks, is never refused.
  claim if is_open and every van in old @vans { only_shrinks(van.route.stops, wanted) } { succeeds }

  // The party is told its new size before anything else, and has that size wherever it is.
  claim if succeeds {
    @bookings.get(number) is some(booking)
      and has_size(self, number, party)
      and @output.get((old @output).size) is some(:resized(told))
      and told.ride == booking.name
      and told.seats == party.seats
      and told.wheelchairs == party.wheelchairs
  }

  claim keeps_sizes(old self, self, number)

  // The harm that mustn't happen: someone is made late or later, or loses an offer to a party that
  // grows.
  claim every at, van in old @vans {
    stays_on_time(van.route, @vans[at].route, @campus.roads, wanted)
      and delays_no_other_late_stop(van.route, @vans[at].route, @campus.roads, number)
      and (only_shrinks(van.route.stops, wanted) or @vans[at].held == van.held)
  }

  ride = @awaited_ride(number)
  if @campus.is_too_big(party) {
    fail Rejected { message: "no van is big enough for that party" }
  }

  resized = messages.Resized {
    ride: @bookings[number].name,
    seats: party.seats,
    wheelchairs: party.wheelchairs,
  }

  if party == ride.party { return @output.push(:resized(resized)) }

  size = NewSize { number, party, stop_seconds: @stop_seconds(party) }
  :accepted(van, _) = @bookings[number].stage else {
    @stranded[number].ride = ride.resized(size)
    return @output.push(:resized(resized))
  }

  displaced = @vans[van].resize(@campus.roads, size, @now) catch e {
    match e {
      Misfit(misfit) => fail Rejected { message: misfit.message }
      HeldForAnother(_) => fail Rejected { message: held_for_another }
      NotAwaited(_) => fail Rejected { message: already_aboard }
    }
  }

  prove every other in displaced { offered_van(@bookings, other) == van }
  @output.push(:resized(resized))
  follow_up(edit @bookings, edit @queue, edit @output, @campus, @vans, van, :new_stops, displaced)
  proof follow_up_restores_agreement(old self, @vans, @bookings, van, displaced, none)
}

// The accepted ride of a party that's waiting to be picked up, or to be rescued.
fn Dispatch.awaited_ride(self, number: Int) -> Ride {
  booking = @bookings[number]
  match booking.stage {
    :waiting(_) | :offered(_) => fail Rejected {
      message: "ride {booking.name} hasn't been accepted",
    }
    :stranded => @stranded[number].ride
    :accepted(van, _) => {
      route = @vans[van].route
      pickup = route.find(number, :pickup) else fail Rejected { message: already_aboard }
      route.stops[pickup].ride
    }
  }
}

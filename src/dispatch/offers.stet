// An offer, from when it's made until it's accepted or given up.
part of dispatch

fn Dispatch.answer(edit self, number: Int, best: (Size, Fit)?) {
  proved require @searching == number
  claim leaves_rides_alone(old self, self)
  claim has_answered(old self, self, number, best)

  @searching = none
  some((van, fit)) = best else return @output.push(end(edit @bookings, number, :no_van))

  policy = @campus.policy
  edit booking = @bookings[number]
  :waiting(wish) = booking.stage else panic("a ride that's searched for is waiting")
  ride = with_promises(wish.ride, fit, policy.slack_seconds)
  if not @vans[van].hold(@campus.roads, ride, fit.spot) { panic("a fit keeps the rules") }
  accept_by = @now + policy.hold_seconds
  booking.stage = :offered(Hold { van, ride, accept_by, wish })
  booking.offer_count += 1
  @output.push(:offer(messages.Offer {
    ride: booking.name,
    offer: booking.offer_count,
    van: @campus.vehicles[van].name,
    pickup_at: stamp(fit.pickup_at),
    pickup_by: stamp(ride.pickup_by),
    arrive_at: stamp(fit.arrive_at),
    arrive_by: stamp(ride.arrive_by),
    accept_by: stamp(accept_by),
  }))

  proof one_van_changed(old @vans, old @bookings, @vans, @bookings, van)
}

fn with_promises(ride: Ride, fit: Fit, slack_seconds: Int) -> Ride {
  Ride {
    ..ride,
    pickup_by: fit.pickup_at + slack_seconds,
    arrive_by: fit.arrive_at + slack_seconds,
  }
}

fn Dispatch.accept(edit self, number: Int, offer: Int) {
  claim ends_no_ride(old @bookings, @bookings, none) and calls_for_no_rescue(old self, self)
  claim keeps_stops(old @vans, @vans)

  // An answer to the offer that's being held is never an error, and always gets the student a ride.
  claim if (old @bookings).get(number) is some(booking) {
    succeeds == (booking.stage is :offered(_) and offer == booking.offer_count)
  }

  claim if succeeds {
    accepted_van(@bookings, number) == offered_van(old @bookings, number)
  }

  // A driver only gets a stop for the offer that's being held, on its van, with its promises and in
  // time. The driver's whole list is then on time.
  claim every at, van in @vans {
    van.route.stops == (old @vans)[at].route.stops
      or ((old @bookings).get(number) is some(booking)
        and booking.stage is :offered(hold)
        and offer == booking.offer_count
        and at == hold.van
        and @now <= hold.accept_by
        and has_open_way(hold.ride, @campus.roads)
        and is_added((old @vans)[at].route.stops, van.route.stops, hold.ride)
        and is_on_time(@campus.roads, van.route.origin, van.route.leaves, van.route.stops))
  }

  booking = @bookings[number]
  if booking.stage.was_accepted() {
    fail Rejected { message: "ride {booking.name} has already been accepted" }
  }

  (:offered(hold), true) = (booking.stage, offer == booking.offer_count)
    else fail Rejected { message: "offer {offer} isn't being held for ride {booking.name}" }

  @output.push(:confirmed(@confirmation(hold.van, hold.ride)))
  @add_to_list(number, hold)
}

fn Dispatch.confirmation(self, van: Size, ride: Ride) -> messages.Confirmation {
  messages.Confirmation {
    ride: @bookings[ride.number].name,
    van: @campus.vehicles[van].name,
    pickup_by: stamp(ride.pickup_by),
    arrive_by: stamp(ride.arrive_by),
  }
}

// Puts a ride that's being held on its driver's list.
fn Dispatch.add_to_list(edit self, number: Int, hold: Hold) {
  proved require @bookings.get(number) is some(booking) and booking.stage == :offered(hold)
  claim ends_no_ride(old @bookings, @bookings, none) and calls_for_no_rescue(old self, self)
  claim accepted_van(@bookings, number) == hold.van
  claim keeps_stops(old @vans, @vans)
  claim every at, van in @vans {
    if at == hold.van {
      is_added((old @vans)[at].route.stops, van.route.stops, hold.ride)
        and is_on_time(@campus.roads, van.route.origin, van.route.leaves, van.route.stops)
    } else {
      van.route == (old @vans)[at].route
    }
  }

  claim @now == old @now

  van = hold.van
  displaced = @vans[van].accept(@campus.roads, number)
  @bookings[number].stage = :accepted(van, none)
  prove every other in displaced { offered_van(old @bookings, other) == van }
  follow_up(edit @bookings, edit @queue, edit @output, @campus, @vans, van, :new_stops, displaced)
  proof follow_up_restores_agreement(old self, @vans, @bookings, van, displaced, number)
}

fn Dispatch.decline(edit self, number: Int) {
  claim leaves_rides_alone(old self, self)

  booking = @bookings[number]
  if booking.stage.was_accepted() {
    fail Rejected { message: "ride {booking.name} has already been accepted" }
  }

  @release(number, :declined)
}

// Ends a ride that hasn't been accepted, and frees any room that was held for it.
fn Dispatch.release(edit self, number: Int, outcome: Outcome) {
  proved require @bookings.get(number) is some(booking) and not booking.stage.was_accepted()
  claim leaves_rides_alone(old self, self)

  // Nobody else is affected.
  claim every at, van in old @vans { @vans[at].route == van.route }
  claim every other: Int {
    @bookings.get(other) == if other == number { none } else { (old @bookings).get(other) }
  }

  stage = @bookings[number].stage
  @output.push(end(edit @bookings, number, outcome))
  if stage is :offered(hold) {
    @vans[hold.van].release(@campus.roads, number)
    proof one_van_changed(old @vans, old @bookings, @vans, @bookings, hold.van)
  }
}

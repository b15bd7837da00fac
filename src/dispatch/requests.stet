// New requests, and the limits that the policy puts on them.
part of dispatch

fn Dispatch.request(edit self, request: messages.Request) {
  claim leaves_rides_alone(old self, self)

  from = @find_place(request.from)
  to = @find_place(request.to)
  if from == to { fail Rejected { message: "a ride has to go somewhere else" } }
  party = party_of(request.seats, request.wheelchairs)
  if @numbers.has(request.ride) {
    fail Rejected { message: "there's already been a ride named {request.ride}" }
  }

  stop_seconds = @stop_seconds(party)
  longest_ride = @longest_ride(from, to, stop_seconds)
  pickup_by = @now + @campus.policy.max_wait_seconds
  number = @numbers.size
  ride = Ride {
    number,
    from,
    to,
    party,
    stop_seconds,
    pickup_by,
    arrive_by: pickup_by + longest_ride,
  }

  @numbers[request.ride] = number
  @bookings[number] = Booking { name: request.ride, stage: :waiting(Wish { ride, longest_ride }) }

  if @phase is not :open {
    @output.push(end(edit @bookings, number, :closed))
  } else if @campus.is_too_big(party) {
    @output.push(end(edit @bookings, number, :too_big))
  } else if @campus.roads.is_cut_off(from, to) {
    @output.push(end(edit @bookings, number, :no_van))
  } else {
    @queue.push_back(number)
  }
}

fn party_of(seats: Count, wheelchairs: Count) -> Room {
  if seats + wheelchairs == 0 { fail Rejected { message: "a ride needs a rider" } }
  Room { seats, wheelchairs }
}

// How long a party takes to get on, and again to get off.
fn Dispatch.stop_seconds(self, party: Room) -> Size {
  @campus.policy.stop_seconds + party.wheelchairs * @campus.policy.wheelchair_seconds
}

// The most time that an offer may put between a party's pickup and its drop-off.
fn Dispatch.longest_ride(self, from: Place, to: Place, stop_seconds: Size) -> Int {
  stop_seconds + @campus.roads.between(from, to) + @campus.policy.max_detour_seconds
}

// Breakdowns, and the parties that they leave without a van.
part of dispatch

// `ride` starts from where the party now waits, and still has its old promises.
data Stranded { ride: Ride, was_aboard: Bool }

// By ride number, in the order of rescue.
type StrandedParties = Map<Int, Stranded>

fn Dispatch.break_down(edit self, van: Size, place: Place) {
  claim not @vans[van].is_in_service and @vans[van].route.stops.is_empty()
  claim every at, other in old @vans { at == van or @vans[at].route == other.route }

  // Each party that it strands is one of the van's, and waits in the right place.
  claim every number, party in @stranded {
    (old @stranded).get(number) == party or is_left(party, (old @vans)[van].route.stops, place)
  }

  // The harm that mustn't happen: a ride ends, though its party isn't where it was going.
  claim every number: Int {
    if is_owed(old @bookings, number) and not is_owed(@bookings, number) {
      stops = (old @vans)[van].route.stops
      is_aboard(stops, number)
        and any stop in stops { stop.ride.number == number and stop.ride.to == place }
    }
  }

  @leave_service(van)
  if @vans[van].route.stops.is_empty() { return }

  spec vans = @vans
  spec bookings = @bookings
  parties = parties_left(@vans[van].route.stops, place)
  @vans[van].clear_list(@campus.roads, @now)
  @output.push(:stops(messages.StopList { van: @campus.vehicles[van].name, stops: [] }))
  @output.append(strand(edit @bookings, edit @stranded, parties, @campus.places))
  proof one_van_changed(vans, bookings, @vans, @bookings, van)
}

// The parties on the list of a van that breaks down at this place. Those aboard get off there, and
// come first.
fn parties_left(stops: [Stop], place: Place) -> StrandedParties {
  claim every number: Int { result.has(number) == serves(stops, number) }
  claim every number, party in result {
    party.ride.number == number and is_left(party, stops, place)
  }

  pickups = stops.filter(stop => stop.action is :pickup)
  awaited = Set.of(pickups.map(stop => stop.ride.number))
  var parties: StrandedParties = Map()
  for at, stop in stops {
    invariant every number: Int {
      parties.has(number) == (serves(stops[..at], number) and not awaited.has(number))
    }

    if awaited.has(stop.ride.number) { continue }
    parties[stop.ride.number] = Stranded {
      ride: Ride { ..stop.ride, from: place },
      was_aboard: true,
    }
  }

  for at, stop in pickups {
    invariant every number: Int {
      parties.has(number)
        == (serves(stops, number) and (not awaited.has(number) or serves(pickups[..at], number)))
    }

    parties[stop.ride.number] = Stranded { ride: stop.ride, was_aboard: false }
  }

  parties
}

// Ends the rides that got off where they were going, and lines the others up for rescue. Like
// `end`, it runs partway through a change, and returns what the students are to be told.
fn strand(
  edit bookings: Bookings,
  edit stranded: StrandedParties,
  parties: StrandedParties,
  places: [Text],
) -> List<Output> {
  claim every number: Int {
    match parties.get(number) {
      none => bookings.get(number) == (old bookings).get(number)
        and stranded.get(number) == (old stranded).get(number)
      some(party) if party.has_arrived() =>
        not bookings.has(number) and stranded.get(number) == (old stranded).get(number)
      some(party) => (old bookings).get(number) is some(booking)
        and bookings.get(number) == Booking { ..booking, stage: :stranded }
        and stranded.get(number) == party
    }
  }

  var news = List<Output>()
  for number, party in parties {
    if party.has_arrived() {
      news.push(end(edit bookings, number, :arrived))
      continue
    }

    edit booking = bookings[number]
    booking.stage = :stranded
    stranded[number] = party
    news.push(:stranded(messages.Stranding { ride: booking.name, place: places[party.ride.from] }))
  }

  news
}

fn Stranded.has_arrived(self) -> Bool { @was_aboard and @ride.from == @ride.to }

// With no longest wait, a party can always go at the end of a plan, unless the van is late or too
// small. So this only searches for those who will get a spot, and no rescue changes who they are.
fn Dispatch.rescue_all(edit self) {
  claim ends_no_ride(old @bookings, @bookings, none)
  claim @has_nobody_to_rescue()
  claim keeps_stops(old @vans, @vans)

  if @stranded.is_empty() { return }

  rooms = @vans.filter_map(van => {
    if van.is_in_service and not van.plan.is_late(@campus.roads) { van.route.room } else { none }
  })

  numbers = @stranded.filter_map((number, party) => {
    if rooms.any(room => room.is_enough_for(party.ride.party)) { number } else { none }
  })

  for at, number in numbers {
    invariant frees_no_van(old @vans, @vans, @campus.roads) and keeps_stops(old @vans, @vans)
    invariant every other, party in @stranded {
      (old @stranded).get(other) == party and not numbers[..at].has(other)
    }

    @rescue(number)
  }
}

// The ride joins a list as if it had been offered its spot, and had accepted at once.
fn Dispatch.rescue(edit self, number: Int) {
  claim ends_no_ride(old @bookings, @bookings, none)
  claim if (old self).has_nobody_to_rescue() { @has_nobody_to_rescue() }
  claim every other: Int {
    @stranded.get(other) == if other == number { none } else { (old @stranded).get(other) }
  }

  claim frees_no_van(old @vans, @vans, @campus.roads)
  claim if (old @stranded).get(number) is some(party)
      and (old self).best_rescue(party) returns some((van, _, ride)) {
    accepted_van(@bookings, number) == van
      and is_added((old @vans)[van].route.stops, @vans[van].route.stops, ride)
  }

  // The harm that mustn't happen: someone else loses a stop or misses a promise, or a driver has to
  // turn around.
  claim keeps_stops(old @vans, @vans)
  claim every at, van in @vans {
    van.route == (old @vans)[at].route
      or is_on_time(@campus.roads, van.route.origin, van.route.leaves, van.route.stops)
  }

  (van, fit, ride) = @best_rescue(@stranded[number])
    else panic("a van that's on time has a spot for any party that fits in it")
  @output.push(:moved(@confirmation(van, ride)))
  if not @vans[van].hold(@campus.roads, ride, fit.spot) { panic("a fit keeps the rules") }
  displaced = @vans[van].accept(@campus.roads, number)
  prove ride.number == number and ride.party == @stranded[number].ride.party
  prove every other in displaced { offered_van(@bookings, other) == van }
  @stranded.retain((other, _) => other != number)
  @bookings[number].stage = :accepted(van, none)
  follow_up(edit @bookings, edit @queue, edit @output, @campus, @vans, van, :new_stops, displaced)
  proof follow_up_restores_agreement(old self, @vans, @bookings, van, displaced, number)
}

// Returns the van and the spot for a stranded party, and its ride with the promises that it gets.
fn Dispatch.best_rescue(self, party: Stranded) -> (Size, Fit, Ride)? {
  claim if result is some((van, fit, terms)) {
    if party.was_aboard {
      is_patient_offer(self, party.ride, van, fit, terms)
    } else {
      promised = Wish { ride: party.ride, longest_ride: party.ride.arrive_by - @now }
      if is_best_offer(none, @vans, @campus.roads, promised) {
        is_patient_offer(self, party.ride, van, fit, terms)
      } else {
        is_best_offer((van, fit), @vans, @campus.roads, promised) and terms == party.ride
      }
    }
  }

  ride = party.ride
  if not party.was_aboard {
    // Nobody is picked up before now, so this limits the ride no more than its promises do.
    as_promised = Wish { ride, longest_ride: ride.arrive_by - @now }
    if @search_now(as_promised) is some((van, fit)) { return (van, fit, ride) }
  }

  at_any_time = Wish {
    ride: Ride { ..ride, pickup_by: Int.max_value(), arrive_by: Int.max_value() },
    longest_ride: @longest_ride(ride.from, ride.to, ride.stop_seconds),
  }

  (van, fit) = try @search_now(at_any_time)
  (van, fit, with_promises(ride, fit, @campus.policy.slack_seconds))
}

// A rescue comes before any other answer, so its search isn't left to the planner.
fn Dispatch.search_now(self, wish: Wish) -> (Size, Fit)? {
  claim is_best_offer(result, @vans, @campus.roads, wish)

  current = Search.new(wish, @vans)
  @best_now(current, search.rank(current.plans, @campus.roads, wish))
}

// Breakdowns, and the parties that they leave without a van.
part of dispatch

// `ride` starts from where the party now waits, and still has its old promises.
data Stranded { ride: Ride, was_aboard: Bool }

// By ride number, in the order of rescue.
type StrandedParties = Map<Int, Stranded>

fn Dispatch.break_down(edit self, van: Size, place: Place) {
  @leave_service(van)
  if @vans[van].route.stops.is_empty() { return }

  parties = parties_left(@vans[van].route.stops, place)
  @vans[van].clear_list()
  @output.push(:stops(messages.StopList { van: @campus.vehicles[van].name, stops: [] }))
  @output.append(strand(edit @bookings, edit @stranded, parties, @campus.places))
}

// The parties on the list of a van that breaks down at this place. Those aboard get off there, and
// come first.
fn parties_left(stops: [Stop], place: Place) -> StrandedParties {
  pickups = stops.filter(stop => stop.action is :pickup)
  awaited = Set.of(pickups.map(stop => stop.ride.number))
  var parties: StrandedParties = Map()
  for stop in stops {
    if awaited.has(stop.ride.number) { continue }
    parties[stop.ride.number] = Stranded {
      ride: Ride { ..stop.ride, from: place },
      was_aboard: true,
    }
  }

  for stop in pickups {
    parties[stop.ride.number] = Stranded { ride: stop.ride, was_aboard: false }
  }

  parties
}

// Ends the rides that got off where they were going, and lines the others up for rescue. Like
// `end`, it runs partway through a change, and returns what the students are to be told.
fn strand(
  edit bookings: Bookings,
  edit stranded: StrandedParties,
  parties: StrandedParties,
  places: [Text],
) -> List<Output> {
  var news = List<Output>()
  for number, party in parties {
    if party.has_arrived() {
      news.push(end(edit bookings, number, :arrived))
      continue
    }

    edit booking = bookings[number]
    booking.stage = :stranded
    stranded[number] = party
    news.push(:stranded(messages.Stranding { ride: booking.name, place: places[party.ride.from] }))
  }

  news
}

fn Stranded.has_arrived(self) -> Bool { @was_aboard and @ride.from == @ride.to }

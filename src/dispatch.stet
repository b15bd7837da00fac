// The night's state, and the rules that it keeps. Its parts in dispatch/ say how each message
// changes it. It doesn't read the clock or wait: the caller tells it the time, runs its searches
// and sends its output.
part dispatch/bookings, dispatch/requests, dispatch/searches, dispatch/offers, dispatch/cancel
part dispatch/resize, dispatch/reports, dispatch/rescue, dispatch/clock, dispatch/follow_up
part dispatch/closing, dispatch/terms, theorems/dispatch, proofs/dispatch

import ./campus { Campus, Count, Place, Roads, Room, day }
import ./forecast { Forecast }
import ./messages { Outcome, Output, Rejected, stamp }
import ./route {
  Misfit, NewSize, NotAwaited, Ride, Route, Spot, Stop, a_spot_needs_room, a_spot_needs_time,
  delays_no_other_late_stop, drive, is_added, is_awaited, is_no_later, is_on_time, is_resized,
  only_shrinks, serves, stays_on_time, with_ride,
}
import ./search {
  Candidate, Fit, Wish, cost_at, has_spot, is_allowed, is_best_fit, is_least_cost, is_ranking,
  reaches,
}
import ./van { Displaced, HeldForAnother, Report, Van, is_distinct }

// `closing` takes no new requests. `cut_off` will get no more input at all.
type Phase = open | closing | cut_off

pub type Dispatch {
  campus: Campus,
  now: Int,
  pub readonly vans: List<Van>,
  phase: Phase = :open,
  numbers: Map<Text, Int> = Map(),  // every ride of the night, so that no name is used twice
  bookings: Bookings = Map(),       // the rides that haven't ended
  queue: Deque<Int> = Deque(),      // the rides to search for, in turn
  searching: Int? = none,           // the ride whose search is running
  stranded: StrandedParties = Map(),
  last_search: ProofOnly<Search?> = proof_only(none),
  pub readonly output: List<Output> = [],
}
  // Each van has the room that the campus file gives it.
  claim every at, van in @vans { @campus.vehicles.get(at)?.room == van.route.room }
  claim every method { identical(@campus, old @campus) }
  // Whoever has a stop on a van is booked on that van, so no ride is on two.
  claim every at, van in @vans { has_only_its_own(van, at, @bookings) }
  // Whoever has been offered a van, or has accepted one, has stops on it.
  claim every number, booking in @bookings { has_its_place(booking.stage, number, @vans) }
  // Whoever is stranded is in line to be rescued, and nobody else is.
  claim every number, booking in @bookings { (booking.stage is :stranded) == @stranded.has(number) }
  claim every number, party in @stranded { @bookings.has(number) and party.ride.number == number }
  // Everyone else has one search to come, or running.
  claim every number, booking in @bookings {
    (booking.stage is :waiting(_)) == (@queue.items().has(number) or @searching == number)
  }
  claim is_distinct(@queue.items())
  claim every number in @queue.items() { number < @numbers.size and @searching != number }
  // A new ride's number isn't in use.
  claim if @searching is some(number) { number < @numbers.size }
  claim every number, booking in @bookings {
    number < @numbers.size
      and (if booking.stage.wish() is some(wish) { wish.ride.number == number })
  }
  // The running search has its student's limits, and can tell which of its plans are out of date.
  claim if @searching is some(number) {
    @last_search is some(running)
      and running.wish.ride.number == number
      and is_copy_of(running, @vans)
      and (if @bookings.get(number) is some(booking) { booking.stage == :waiting(running.wish) })
  }
  // An offer is for the trip and the party that were asked for, and only a resize changes a size.
  claim every _, booking in @bookings {
    if booking.stage is :offered(hold) { is_same_trip(hold.ride, hold.wish.ride) }
  }
  claim every method except [read, handle, resize] { keeps_sizes(old self, self, none) }
  // Every offer that's being held can be kept, along with the other promises of its van.
  claim every van in @vans { van.can_keep_offers(@campus.roads) }
  // No van is thought to have left a place sooner than it can have.
  claim every van in @vans { van.route.is_up_to_date(@campus.roads, @now) }
  // Nobody is searched for or offered a ride unless some way there takes less than a day.
  claim every _, booking in @bookings {
    if booking.stage.wish() is some(wish) { has_open_way(wish.ride, @campus.roads) }
  }
  // An offer is gone once its time is up.
  claim every _, booking in @bookings {
    if booking.stage is :offered(hold) { @now <= hold.accept_by }
  }
  // Only the end of the input lets the night end with rides left.
  claim every method except [end_input] { (@phase is :cut_off) == (old @phase is :cut_off) }
  // Until the night is over, only a line of input changes an accepted ride. `handle` says which
  // lines do what, and each private method claims this, or as much of it as it keeps.
  claim every pub method except [read, shut_down] { leaves_rides_alone(old self, self) }
  // Between messages, nobody is left stranded who could be rescued.
  claim every pub method {
    if (old self).has_nobody_to_rescue() { @has_nobody_to_rescue() }
  }

pub fn Dispatch.new(take campus: Campus, now: Int) -> Dispatch {
  claim result.has_nobody_to_rescue()

  vans = campus.vehicles.map(vehicle => Van.new(Route.new(vehicle.room, vehicle.start, now)))
  Dispatch { campus, now, vans }
}

pub fn Dispatch.take_output(edit self) -> List<Output> { replace(edit @output, []) }

// Acts on a line of input, or says why it can't.
pub fn Dispatch.read(edit self, line_number: Int, line: [u8]) {
  if line.trim().is_empty() { return }
  @handle(messages.decode(line)) catch Rejected { message } {
    @output.push(:error(messages.BadLine { line: line_number, message }))
  }

  @rescue_all()
}

fn Dispatch.handle(edit self, input: messages.Input) {
  claim input is :accept(_) | :resize(_) or adds_no_stops(old @vans, @vans)
  claim input is :picked_up(_)
      | :dropped_off(_)
      | :no_show(_)
      | :cancel(_)
      | :breakdown(_)
      | :resize(_)
    or keeps_stops(old @vans, @vans)
  claim input is :dropped_off(_) | :no_show(_) | :cancel(_) | :breakdown(_)
    or ends_no_ride(old @bookings, @bookings, none)
  claim input is :resize(_) or keeps_sizes(old self, self, none)

  match input {
    :request(request) => @request(request)
    :accept(acceptance) => @accept(@find_ride(acceptance.ride), acceptance.offer)
    :decline(named) => @decline(@find_ride(named.ride))
    :cancel(named) => @cancel(@find_ride(named.ride))
    :resize(size) => {
      party = party_of(size.seats, size.wheelchairs)
      @resize(@find_ride(size.ride), party)
    }
    :picked_up(stop) => @report(@find_van(stop.van), :finished(@find_ride(stop.ride), :pickup))
    :dropped_off(stop) => @report(@find_van(stop.van), :finished(@find_ride(stop.ride), :dropoff))
    :no_show(stop) => @report(@find_van(stop.van), :missing(@find_ride(stop.ride)))
    :position(position) => @report(@find_van(position.van), :passing(@find_place(position.place)))
    :delay(delay) => @report(@find_van(delay.van), :delayed(delay.seconds))
    :off_duty(named) => @leave_service(@find_van(named.van))
    :breakdown(position) => @break_down(@find_van(position.van), @find_place(position.place))
    :in_service(position) => @enter_service(@find_van(position.van), @find_place(position.place))
    :close => @close()
  }
}

fn Dispatch.find_place(self, name: Str) -> Place {
  @campus.places.find_where(place => place == name)
    else fail Rejected { message: "there's no place named {name}" }
}

fn Dispatch.find_van(self, name: Str) -> Size {
  @campus.vehicles.find_where(vehicle => vehicle.name == name)
    else fail Rejected { message: "there's no van named {name}" }
}

fn Dispatch.find_ride(self, name: Str) -> Int {
  number = @numbers.get(name) else fail Rejected { message: "there's no ride named {name}" }
  if not @bookings.has(number) { fail Rejected { message: "ride {name} has ended" } }
  number
}

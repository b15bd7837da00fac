// The night's state, and how each message changes it. It doesn't read the clock or wait: the caller
// tells it the time, runs its searches and sends its output.
part rescue, resize, dispatch_rules, proofs/dispatch

import ./campus { Campus, Count, Place, Roads, Room, day }
import ./forecast { Forecast }
import ./messages { Outcome, Output, Rejected, stamp }
import ./route {
  Mismatch, NewSize, Ride, Route, Spot, Stop, a_spot_needs_room, a_spot_needs_time, drive, is_added,
  is_no_later, is_resized, makes_nobody_late, only_shrinks, is_on_time, serves, spares_others,
  with_ride,
}
import ./search {
  Candidate, Fit, Wish, cost_at, has_spot, is_allowed, is_best_fit, is_least_cost, is_ranking,
  reaches,
}
import ./van { Displaced, Report, Van, is_distinct }

// An accepted ride keeps the forecast that its party was last sent.
type Stage = waiting | offered(Hold) | accepted(van: Size, told: Forecast?) | stranded

fn Stage.was_accepted(self) -> Bool { self is :accepted(_, _) | :stranded }

data Hold { van: Size, ride: Ride, accept_by: Int }

// `wish` has the limits on any offer, which stay the same if an offer has to be replaced. Once the
// ride is accepted, only its party is kept up to date.
data Booking { name: Text, wish: Wish, stage: Stage = :waiting, offer_count: Int = 0 }
type Bookings = Map<Int, Booking>

// `closing` takes no new requests. `cut_off` will get no more input at all.
type Phase = open | closing | cut_off

pub type Dispatch {
  campus: Campus,
  now: Int,
  pub readonly vans: List<Van>,
  phase: Phase = :open,
  numbers: Map<Text, Int> = Map(),  // every ride of the night, so that no name is used twice
  bookings: Bookings = Map(),       // the rides that haven't ended
  queue: Deque<Int> = Deque(),      // the rides to search for, in turn
  searching: Int? = none,           // the ride whose search is running
  stranded: StrandedParties = Map(),
  last_search: ProofOnly<Search?> = proof_only(none),
  pub readonly output: List<Output> = [],
}
  // Each van has the room that the campus file gives it.
  claim every at, van in @vans { @campus.vehicles.get(at)?.room == van.route.room }
  claim every method { identical(@campus, old @campus) }
  // Whoever has a stop on a van is booked on that van, so no ride is on two.
  claim every at, van in @vans { has_only_its_own(van, at, @bookings) }
  // Whoever has been offered a van, or has accepted one, has stops on it.
  claim every number, booking in @bookings { has_its_place(booking.stage, number, @vans) }
  // Whoever is stranded is in line to be rescued, and nobody else is.
  claim every number, booking in @bookings { (booking.stage is :stranded) == @stranded.has(number) }
  claim every number, party in @stranded { @bookings.has(number) and party.ride.number == number }
  // Everyone else has one search to come, or running.
  claim every number, booking in @bookings {
    (booking.stage is :waiting) == (@queue.items().has(number) or @searching == number)
  }
  claim is_distinct(@queue.items())
  claim every number in @queue.items() { number < @numbers.size and @searching != number }
  // A new ride's number isn't in use.
  claim if @searching is some(number) { number < @numbers.size }
  claim every number, booking in @bookings {
    number < @numbers.size and booking.wish.ride.number == number
  }
  // The running search has its student's limits, and can tell which of its plans are out of date.
  claim if @searching is some(number) {
    @last_search is some(running)
      and running.wish.ride.number == number
      and is_copy_of(running, @vans)
      and (if @bookings.get(number) is some(booking) { booking.wish == running.wish })
  }
  // Wherever a party is, it has the size that's booked for it, which only a resize changes.
  claim every van in @vans {
    every stop in van.route.stops { booked_size(@bookings, stop.ride.number) == stop.ride.party }
  }
  claim every _, booking in @bookings {
    if booking.stage is :offered(hold) { hold.ride.party == booking.wish.ride.party }
  }
  claim every number, party in @stranded { booked_size(@bookings, number) == party.ride.party }
  claim every method except [read, handle, resize] { keeps_sizes(old @bookings, @bookings) }
  // Every offer that's being held can be kept, along with the other promises of its van.
  claim every van in @vans { van.can_keep_offers(@campus.roads) }
  // No van is thought to have left a place sooner than it can have.
  claim every van in @vans { van.route.is_up_to_date(@campus.roads, @now) }
  // Nobody is searched for, offered a ride or booked unless some way there takes less than a day.
  claim every _, booking in @bookings {
    drive(@campus.roads, booking.wish.ride.from, booking.wish.ride.to) < 86_400
  }
  // An offer is gone once its time is up.
  claim every _, booking in @bookings {
    if booking.stage is :offered(hold) { @now <= hold.accept_by }
  }
  // Only the end of the input lets the night end with rides left.
  claim every method except [end_input] { (@phase is :cut_off) == (old @phase is :cut_off) }
  // An accepted ride stays accepted, but for what `handle` and its helpers say.
  claim every method except [read, handle, cancel, report, break_down, shut_down] {
    every number: Int {
      if is_owed(old @bookings, number) { is_owed(@bookings, number) }
    }
  }
  // Only a line of input can strand a party or give it a spot, and `read` then sees to the rescue.
  claim every method except [
    read,
    handle,
    cancel,
    resize,
    report,
    enter_service,
    break_down,
    rescue_all,
    rescue,
    shut_down,
  ] {
    identical(@stranded, old @stranded) and frees_no_van(old @vans, @vans, @campus.roads)
  }
  claim every method except [handle, cancel, resize, report, enter_service, break_down] {
    if (old self).has_nobody_to_rescue() { @has_nobody_to_rescue() }
  }
  // Drivers' lists are left alone, but for what `handle`, `resize` and `rescue` say, until the
  // night is over.
  claim every method except [
    read,
    handle,
    accept,
    add_to_list,
    cancel,
    resize,
    report,
    break_down,
    rescue_all,
    rescue,
    shut_down,
  ] { has_same_lists(old @vans, @vans) }

// All that a search needs, as a copy, so that the vans can move on while it runs.
pub data Search { wish: Wish, plans: List<Route>, revisions: List<Int> }

fn Search.new(wish: Wish, vans: [Van]) -> Search {
  Search { wish, plans: vans.map(van => copy van.plan), revisions: vans.map(van => van.revision) }
}

pub fn Dispatch.new(take campus: Campus, now: Int) -> Dispatch {
  claim result.has_nobody_to_rescue()

  vans = campus.vehicles.map(vehicle => Van.new(Route.new(vehicle.room, vehicle.start, now)))
  Dispatch { campus, now, vans }
}

pub fn Dispatch.take_output(edit self) -> List<Output> { replace(edit @output, []) }

// Acts on a line of input, or says why it can't.
pub fn Dispatch.read(edit self, line_number: Int, line: [u8]) {
  if line.trim().is_empty() { return }
  @handle(messages.decode(line)) catch Rejected { message } {
    @output.push(:error(messages.BadLine { line: line_number, message }))
  }

  @rescue_all()
}

fn Dispatch.handle(edit self, input: messages.Input) {
  claim input is :accept(_) | :resize(_) or adds_no_stops(old @vans, @vans)
  claim input is :picked_up(_)
      | :dropped_off(_)
      | :no_show(_)
      | :cancel(_)
      | :breakdown(_)
      | :resize(_)
    or keeps_stops(old @vans, @vans)
  claim input is :dropped_off(_) | :no_show(_) | :cancel(_) | :breakdown(_) or every number: Int {
    if is_owed(old @bookings, number) { is_owed(@bookings, number) }
  }

  claim input is :resize(_) or keeps_sizes(old @bookings, @bookings)

  match input {
    :request(request) => @request(request)
    :accept(acceptance) => @accept(@find_ride(acceptance.ride), acceptance.offer)
    :decline(named) => @decline(@find_ride(named.ride))
    :cancel(named) => @cancel(@find_ride(named.ride))
    :resize(size) => {
      party = party_of(size.seats, size.wheelchairs)
      @resize(@find_ride(size.ride), party)
    }
    :picked_up(stop) => @report(@find_van(stop.van), :finished(@find_ride(stop.ride), :pickup))
    :dropped_off(stop) => @report(@find_van(stop.van), :finished(@find_ride(stop.ride), :dropoff))
    :no_show(stop) => @report(@find_van(stop.van), :missing(@find_ride(stop.ride)))
    :position(position) => @report(@find_van(position.van), :passing(@find_place(position.place)))
    :delay(delay) => @report(@find_van(delay.van), :delayed(delay.seconds))
    :off_duty(named) => @leave_service(@find_van(named.van))
    :breakdown(position) => @break_down(@find_van(position.van), @find_place(position.place))
    :in_service(position) => @enter_service(@find_van(position.van), @find_place(position.place))
    :close => @close()
  }
}

pub fn Dispatch.set_time(edit self, now: Int) {
  claim @now == max(old @now, now)

  if now <= @now { return }

  numbers = @bookings.keys()
  for at, number in numbers {
    invariant every other, booking in @bookings {
      if booking.stage is :offered(hold) and now > hold.accept_by { numbers[at..].has(other) }
    }

    if @bookings[number].stage is :offered(hold) and now > hold.accept_by {
      @release(number, :expired)
    }
  }

  for van in 0..@vans.size {
    invariant @now == old @now

    @catch_up(van, now)
  }

  @now = now
}

fn Dispatch.catch_up(edit self, van: Size, now: Int) {
  proved require now >= @now
  claim @now == old @now and @vans[van].route.is_up_to_date(@campus.roads, now)
  claim every at, other in old @vans { at == van or @vans[at].route == other.route }
  claim every number, booking in @bookings {
    booking.stage is not :offered(_) or (old @bookings).get(number) == booking
  }

  displaced = @vans[van].catch_up(@campus.roads, now)
  @output.append(requeue(edit @bookings, edit @queue, displaced))
  proof one_van_changed(old @vans, old @bookings, @vans, @bookings, van)
  @announce(van, has_new_stops: false)
}

// Stops taking requests. Those that came earlier still get their offers, and may accept them.
pub fn Dispatch.close(edit self) {
  if @phase is not :open { return }
  @phase = :closing
  @output.push(:closing)
}

pub fn Dispatch.end_input(edit self) { @phase = :cut_off }

// Whether there's nothing left to wait for.
pub fn Dispatch.is_finished(self) -> Bool {
  // Nobody is left without an answer. Unless the input has ended, nobody is left at all.
  claim if result {
    every _, booking in @bookings { booking.stage is not :waiting }
  }

  claim if result and @phase is not :cut_off {
    @phase is :closing
      and @bookings.is_empty()
      and every van in @vans { van.route.stops.is_empty() }
  }

  // And the worker doesn't wait for nothing.
  claim if @phase is not :open
      and @queue.is_empty()
      and @searching is none
      and @stranded.is_empty()
      and (every van in @vans { van.plan.stops.is_empty() }) {
    result
  }

  match @phase {
    :open => false
    :closing => @bookings.is_empty()
    :cut_off => @queue.is_empty() and @searching is none
  }
}

// Ends the rides that are left, so that everyone gets a last message. Returns the names of those
// that had been accepted, which someone now has to see to.
pub fn Dispatch.shut_down(edit self) -> List<Text> {
  claim @bookings.is_empty()
  claim every _, booking in old @bookings {
    not booking.stage.was_accepted() or result.has(booking.name)
  }

  @vans.clear()
  @stranded.clear()
  @searching = none
  var unfinished = List<Text>()
  numbers = @bookings.keys().sorted()
  for at, number in numbers {
    invariant @vans.is_empty() and @searching is none
    invariant every each, booking in old @bookings {
      @bookings.get(each) == booking
        or (not @bookings.has(each)
          and (not booking.stage.was_accepted() or unfinished.has(booking.name)))
    }

    invariant every left, _ in @bookings { numbers[at..].has(left) }

    booking = @bookings[number]
    if booking.stage.was_accepted() {
      unfinished.push(booking.name)
      @output.push(end(edit @bookings, number, :unfinished))
    } else {
      @output.push(end(edit @bookings, number, :closed))
    }
  }

  unfinished
}

fn Dispatch.find_place(self, name: Str) -> Place {
  @campus.places.find_where(place => place == name)
    else fail Rejected { message: "there's no place named {name}" }
}

fn Dispatch.find_van(self, name: Str) -> Size {
  @campus.vehicles.find_where(vehicle => vehicle.name == name)
    else fail Rejected { message: "there's no van named {name}" }
}

fn Dispatch.find_ride(self, name: Str) -> Int {
  number = @numbers.get(name) else fail Rejected { message: "there's no ride named {name}" }
  if not @bookings.has(number) { fail Rejected { message: "ride {name} has ended" } }
  number
}

fn Dispatch.request(edit self, request: messages.Request) {
  from = @find_place(request.from)
  to = @find_place(request.to)
  if from == to { fail Rejected { message: "a ride has to go somewhere else" } }
  party = party_of(request.seats, request.wheelchairs)
  if @numbers.has(request.ride) {
    fail Rejected { message: "there's already been a ride named {request.ride}" }
  }

  stop_seconds = @stop_seconds(party)
  longest_ride = @longest_ride(from, to, stop_seconds)
  pickup_by = @now + @campus.policy.max_wait_seconds
  number = @numbers.size
  ride = Ride {
    number,
    from,
    to,
    party,
    stop_seconds,
    pickup_by,
    arrive_by: pickup_by + longest_ride,
  }

  @numbers[request.ride] = number
  @bookings[number] = Booking { name: request.ride, wish: Wish { ride, longest_ride } }

  if @phase is not :open {
    @output.push(end(edit @bookings, number, :closed))
  } else if @campus.is_too_big(party) {
    @output.push(end(edit @bookings, number, :too_big))
  } else if @campus.roads.is_cut_off(from, to) {
    @output.push(end(edit @bookings, number, :no_van))
  } else {
    @queue.push_back(number)
  }
}

fn party_of(seats: Count, wheelchairs: Count) -> Room {
  if seats + wheelchairs == 0 { fail Rejected { message: "a ride needs a rider" } }
  Room { seats, wheelchairs }
}

// How long a party takes to get on, and again to get off.
fn Dispatch.stop_seconds(self, party: Room) -> Size {
  @campus.policy.stop_seconds + party.wheelchairs * @campus.policy.wheelchair_seconds
}

// The most time that an offer may put between a party's pickup and its drop-off.
fn Dispatch.longest_ride(self, from: Place, to: Place, stop_seconds: Size) -> Int {
  stop_seconds + @campus.roads.between(from, to) + @campus.policy.max_detour_seconds
}

// Returns the next search to run, whose result goes to `finish_search`. They run one at a time, so
// each sees the offers that were made before it.
pub fn Dispatch.start_search(edit self) -> Search? {
  claim if result is some(next) { @last_search == next }

  if @searching is not none { return none }
  while @queue.pop_front() is some(number) {
    booking = @bookings.get(number) else continue  // It was given up while it waited.
    @searching = number
    next = Search.new(booking.wish, @vans)
    @last_search = proof_only(next)
    return next
  }

  none
}

pub fn Dispatch.finish_search(edit self, done: Search, ranked: [Candidate]) {
  require @searching == done.wish.ride.number

  // Given back its own search and `rank`'s answer, it makes the best offer that the vans allow now.
  claim if old @last_search == done
      and is_ranking(ranked, done.plans, @campus.roads, done.wish)
      and (old @bookings).get(done.wish.ride.number) is some(booking) {
    any best: (Size, Fit)? {
      is_best_offer(best, old @vans, @campus.roads, booking.wish)
        and has_answered(old self, self, done.wish.ride.number, best)
    }
  }

  number = done.wish.ride.number
  if @bookings.has(number) {
    @answer(number, @best_now(done, ranked))
  } else {
    @searching = none  // It was given up during the search.
  }
}

// The ranking only holds for the vans whose plans are as the search saw them. So this compares the
// cheapest of those with each van that has changed, for better or worse. The ranking includes vans
// that are out of service, since they may be back before the search ends.
fn Dispatch.best_now(self, done: Search, ranked: [Candidate]) -> (Size, Fit)? {
  spec is_sound =
    is_copy_of(done, @vans) and is_ranking(ranked, done.plans, @campus.roads, done.wish)
  claim if is_sound { is_best_offer(result, @vans, @campus.roads, done.wish) }

  cheapest = ranked.first_where(ranking => {
    @vans[ranking.van].is_in_service and @vans[ranking.van].revision == done.revisions[ranking.van]
  })

  var fits = List<(Size, Fit)>()
  for at, van in @vans {
    invariant every (each, fit) in fits {
      each < at
        and @vans[each].is_in_service
        and is_best_fit(fit, @vans[each].plan, @campus.roads, done.wish)
        and is_least_cost(fit.cost, @vans[each].plan, @campus.roads, done.wish)
    }

    invariant every j in 0..fits.size {
      every i in 0..j { fits[i].0 < fits[j].0 }
    }

    invariant every each in 0..at {
      if is_sound
          and @vans[each].is_in_service
          and (cheapest?.van == each or @vans[each].revision != done.revisions[each])
          and has_spot(@vans[each].plan, @campus.roads, done.wish) {
        any found in fits { found.0 == each }
      }
    }

    if not van.is_in_service { continue }
    if cheapest?.van != at and van.revision == done.revisions[at] { continue }
    if search.best_fit(van.plan, @campus.roads, done.wish) is some(fit) { fits.push((at, fit)) }
  }

  fits.min_by(((_, fit)) => fit.cost)
}

fn Dispatch.answer(edit self, number: Int, best: (Size, Fit)?) {
  proved require @searching == number
  claim has_answered(old self, self, number, best)

  @searching = none
  some((van, fit)) = best else return @output.push(end(edit @bookings, number, :no_van))

  policy = @campus.policy
  edit booking = @bookings[number]
  ride = with_promises(booking.wish.ride, fit, policy.slack_seconds)
  if not @vans[van].hold(@campus.roads, ride, fit.spot) { panic("a fit keeps the rules") }
  accept_by = @now + policy.hold_seconds
  booking.stage = :offered(Hold { van, ride, accept_by })
  booking.offer_count += 1
  @output.push(:offer(messages.Offer {
    ride: booking.name,
    offer: booking.offer_count,
    van: @campus.vehicles[van].name,
    pickup_at: stamp(fit.pickup_at),
    pickup_by: stamp(ride.pickup_by),
    arrive_at: stamp(fit.arrive_at),
    arrive_by: stamp(ride.arrive_by),
    accept_by: stamp(accept_by),
  }))

  proof one_van_changed(old @vans, old @bookings, @vans, @bookings, van)
}

fn with_promises(ride: Ride, fit: Fit, slack_seconds: Int) -> Ride {
  Ride {
    ..ride,
    pickup_by: fit.pickup_at + slack_seconds,
    arrive_by: fit.arrive_at + slack_seconds,
  }
}

fn Dispatch.accept(edit self, number: Int, offer: Int) {
  claim keeps_stops(old @vans, @vans)

  // An answer to the offer that's being held is never an error, and always gets the student a ride.
  claim if (old @bookings).get(number) is some(booking) {
    succeeds == (booking.stage is :offered(_) and offer == booking.offer_count)
  }

  claim if succeeds {
    accepted_van(@bookings, number) == offered_van(old @bookings, number)
  }

  // A driver only gets a stop for the offer that's being held, on its van, with its promises and in
  // time. The driver's whole list is then on time.
  claim every at, van in @vans {
    van.route.stops == (old @vans)[at].route.stops
      or ((old @bookings).get(number) is some(booking)
        and booking.stage is :offered(hold)
        and offer == booking.offer_count
        and at == hold.van
        and @now <= hold.accept_by
        and is_added((old @vans)[at].route.stops, van.route.stops, hold.ride)
        and is_on_time(@campus.roads, van.route.origin, van.route.leaves, van.route.stops))
  }

  booking = @bookings[number]
  if booking.stage.was_accepted() {
    fail Rejected { message: "ride {booking.name} has already been accepted" }
  }

  (:offered(hold), true) = (booking.stage, offer == booking.offer_count)
    else fail Rejected { message: "offer {offer} isn't being held for ride {booking.name}" }

  @output.push(:confirmed(@confirmation(hold)))
  @add_to_list(number, hold)
}

fn Dispatch.confirmation(self, hold: Hold) -> messages.Confirmation {
  messages.Confirmation {
    ride: @bookings[hold.ride.number].name,
    van: @campus.vehicles[hold.van].name,
    pickup_by: stamp(hold.ride.pickup_by),
    arrive_by: stamp(hold.ride.arrive_by),
  }
}

// Puts a ride that's being held on its driver's list.
fn Dispatch.add_to_list(edit self, number: Int, hold: Hold) {
  proved require @bookings.get(number) is some(booking) and booking.stage == :offered(hold)
  claim accepted_van(@bookings, number) == hold.van
  claim keeps_stops(old @vans, @vans)
  claim every at, van in @vans {
    if at == hold.van {
      is_added((old @vans)[at].route.stops, van.route.stops, hold.ride)
        and is_on_time(@campus.roads, van.route.origin, van.route.leaves, van.route.stops)
    } else {
      van.route == (old @vans)[at].route
    }
  }

  claim @now == old @now

  displaced = @vans[hold.van].accept(@campus.roads, number)
  withdrawals = requeue(edit @bookings, edit @queue, displaced)
  @bookings[number].stage = :accepted(hold.van, none)

  // These steps make the proof much quicker.
  prove every other: Int {
    other == number or displaced.has(other) or @bookings.get(other) == (old @bookings).get(other)
  }

  prove has_only_its_own((old @vans)[hold.van], hold.van, old @bookings)
  prove every other in displaced { offered_van(old @bookings, other) == hold.van }
  prove every other, _ in @vans[hold.van].held {
    other != number and not displaced.has(other) and offered_van(old @bookings, other) == hold.van
  }

  prove every stop in (old @vans)[hold.van].route.stops {
    stop.ride.number != number
      and not displaced.has(stop.ride.number)
      and accepted_van(@bookings, stop.ride.number) == hold.van
  }

  prove serves(@vans[hold.van].route.stops, number)
  prove every other: Int {
    if serves((old @vans)[hold.van].route.stops, other) {
      serves(@vans[hold.van].route.stops, other)
    }
  }

  prove every other: Int {
    booked_size(@bookings, other) == booked_size(old @bookings, other)
  }

  prove booked_size(old @bookings, number) == hold.ride.party
  prove every stop in @vans[hold.van].route.stops {
    booked_size(old @bookings, stop.ride.number) == stop.ride.party
  }

  proof one_van_changed(old @vans, old @bookings, @vans, @bookings, hold.van)
  @announce(hold.van, has_new_stops: true)
  @output.append(withdrawals)
}

fn Dispatch.decline(edit self, number: Int) {
  booking = @bookings[number]
  if booking.stage.was_accepted() {
    fail Rejected { message: "ride {booking.name} has already been accepted" }
  }

  @release(number, :declined)
}

fn Dispatch.cancel(edit self, number: Int) {
  proved require @bookings.has(number)

  // Only a party that's aboard is refused.
  claim fails == any van in old @vans { is_aboard(van.route.stops, number) }
  claim if succeeds { not @bookings.has(number) } else { identical(self, old self) }

  // The harm that mustn't happen: someone else loses a stop, or is made later.
  claim adds_no_stops(old @vans, @vans)
  claim every other: Int {
    if other != number and is_owed(old @bookings, other) { is_owed(@bookings, other) }
  }

  claim every at, van in old @vans {
    (every stop in van.route.stops {
      stop.ride.number == number or @vans[at].route.stops.has(stop)
    }) and is_no_later(@vans[at].route, van.route, @campus.roads)
  }

  match @bookings[number].stage {
    :waiting | :offered(_) => @release(number, :canceled)
    :accepted(van, _) => @report(van, :canceled(number))
    :stranded => {
      @stranded.retain((other, _) => other != number)
      @output.push(end(edit @bookings, number, :canceled))
    }
  }
}

// Ends a ride that hasn't been accepted, and frees any room that was held for it.
fn Dispatch.release(edit self, number: Int, outcome: Outcome) {
  proved require @bookings.get(number) is some(booking) and not booking.stage.was_accepted()

  // Nobody else is affected.
  claim every at, van in old @vans { @vans[at].route == van.route }
  claim every other: Int {
    @bookings.get(other) == if other == number { none } else { (old @bookings).get(other) }
  }

  stage = @bookings[number].stage
  @output.push(end(edit @bookings, number, outcome))
  if stage is :offered(hold) {
    @vans[hold.van].release(@campus.roads, number)
    proof one_van_changed(old @vans, old @bookings, @vans, @bookings, hold.van)
  }
}

// This and `requeue` run partway through a change, while the bookings and the vans disagree, so
// they aren't given the whole Dispatch. Each returns what the students are to be told.
fn end(edit bookings: Bookings, number: Int, outcome: Outcome) -> Output {
  booking = bookings.swap_remove(number) else panic("a ride only ends once")
  :ended(messages.Ending { ride: booking.name, outcome })
}

// Students who lost their offers go to the front of the queue.
fn requeue(edit bookings: Bookings, edit queue: Deque<Int>, displaced: Displaced) -> List<Output> {
  proved require is_distinct(displaced) and is_distinct(queue.items())
  proved require every number in displaced { not queue.items().has(number) }
  claim queue.items() == displaced + (old queue).items() and is_distinct(queue.items())
  claim every number: Int {
    bookings.get(number) == match (old bookings).get(number) {
      some(booking) if displaced.has(number) => Booking { ..booking, stage: :waiting }
      other => other
    }
  }

  var withdrawals = List<Output>()
  for number in reverse displaced {
    edit booking = bookings[number]
    booking.stage = :waiting
    withdrawals.push(:withdrawn(messages.Withdrawal {
      ride: booking.name,
      offer: booking.offer_count,
    }))

    queue.push_front(number)
  }

  withdrawals
}

fn Dispatch.report(edit self, van: Size, report: Report) {
  claim adds_no_stops(old @vans, @vans)
  claim if report is :delayed(_) | :passing(_) | :starting(_) { has_same_lists(old @vans, @vans) }
  claim every at, other in old @vans { at == van or @vans[at].route == other.route }
  claim every number: Int {
    if is_owed(old @bookings, number) and not report.ends(number) { is_owed(@bookings, number) }
  }

  claim if fails { identical(self, old self) }
  claim if report is :canceled(number) and van < @vans.size {
    succeeds == any stop in (old @vans)[van].route.stops {
      stop.ride.number == number and stop.action is :pickup
    }
  }

  claim if succeeds and report is :canceled(number) {
    not @bookings.has(number)
      and @vans[van].route.stops
        == (old @vans)[van].route.stops.filter(stop => stop.ride.number != number)
      and is_no_later(@vans[van].route, (old @vans)[van].route, @campus.roads)
  }

  if report is :delayed(seconds) and @vans[van].route.leaves + seconds > @now + day {
    fail Rejected { message: "a van's delays can't add up to more than a day" }
  }

  displaced = @vans[van].report(@campus.roads, report, @now) catch mismatch {
    fail Rejected { message: mismatch.message }
  }

  prove every number in displaced { offered_van(@bookings, number) == van }
  prove if report is :finished(number, :dropoff) | :missing(number) | :canceled(number) {
    report.ends(number) and accepted_van(@bookings, number) == van
  }

  match report {
    :finished(number, :dropoff) => @output.push(end(edit @bookings, number, :arrived))
    :missing(number) => @output.push(end(edit @bookings, number, :no_show))
    :canceled(number) => @output.push(end(edit @bookings, number, :canceled))
    :finished(_, :pickup) | :delayed(_) | :passing(_) | :starting(_) => {}
  }

  prove every number: Int {
    @bookings.get(number) == if report.ends(number) { none } else { (old @bookings).get(number) }
  }

  prove every stop in @vans[van].route.stops {
    not report.ends(stop.ride.number)
      and not displaced.has(stop.ride.number)
      and accepted_van(@bookings, stop.ride.number) == van
  }

  withdrawals = requeue(edit @bookings, edit @queue, displaced)
  proof one_van_changed(old @vans, old @bookings, @vans, @bookings, van)
  @announce(van, has_new_stops: report is :finished(_, _) | :missing(_) | :canceled(_))
  @output.append(withdrawals)
}

fn Dispatch.leave_service(edit self, van: Size) {
  claim not @vans[van].is_in_service
  claim every at, other in old @vans { @vans[at].route == other.route }

  if not @vans[van].is_in_service { return }
  @announce_service(van, in_service: false)
  displaced = @vans[van].leave_service()
  @output.append(requeue(edit @bookings, edit @queue, displaced))
  proof one_van_changed(old @vans, old @bookings, @vans, @bookings, van)
}

fn Dispatch.enter_service(edit self, van: Size, place: Place) {
  if not @vans[van].is_in_service { @announce_service(van, in_service: true) }
  @vans[van].enter_service()
  @report(van, :starting(place))
}

fn Dispatch.announce_service(edit self, van: Size, in_service: Bool) {
  @output.push(:service(messages.Service { van: @campus.vehicles[van].name, in_service }))
}

// Sends the estimates that have moved, and the driver's list if it or any of those has changed.
fn Dispatch.announce(edit self, van: Size, has_new_stops: Bool) {
  claim identical(self, Dispatch { ..old self, bookings: @bookings, output: @output })
  claim every number: Int { @bookings.has(number) == (old @bookings).has(number) }
  claim every number, booking in @bookings {
    (old @bookings).get(number) is some(earlier)
      and (booking == earlier
        or (booking.stage is :accepted(_, _) and earlier.stage is :accepted(_, _)))
  }

  claim @output.starts_with(old @output)

  route = @vans[van].route
  times = route.arrivals(@campus.roads)
  var has_news = has_new_stops
  for number, latest in forecast.for_each_ride(route.stops, times) {
    edit booking = @bookings[number]
    if booking.stage is :accepted(_, some(told))
        and not latest.is_news(told, @campus.policy.update_seconds) {
      continue
    }

    has_news = true
    booking.stage = :accepted(van, latest)
    @output.push(:estimate(messages.Estimate {
      ride: booking.name,
      pickup_at: latest.pickup_at.map(stamp),
      arrive_at: stamp(latest.arrive_at),
      late: latest.is_late,
    }))
  }

  if has_news {
    stops = List.filled_by(times.size, at => @listed(route.stops[at], times[at]))
    @output.push(:stops(messages.StopList { van: @campus.vehicles[van].name, stops }))
  }
}

fn Dispatch.listed(self, stop: Stop, time: Int) -> messages.ListedStop {
  messages.ListedStop {
    action: stop.action,
    ride: @bookings[stop.ride.number].name,
    place: @campus.places[stop.place()],
    seats: stop.ride.party.seats,
    wheelchairs: stop.ride.party.wheelchairs,
    at: stamp(time),
  }
}

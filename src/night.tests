// Random nights, in which students, drivers and slow searches all overlap. The rules are checked
// from the outside, using the messages and the campus. No message shows where an offer is held, so
// the vans' plans are read for that, and are themselves checked against the messages.
import random
import time { Timestamp }
import ./by_hand
import ./campus { Campus, Policy, Roads, Room, Seconds, Vehicle }
import ./dispatch { Dispatch, Search }
import ./messages { Confirmation, Estimate, ListedStop, Offer, Outcome, Resized, Stranding, stamp }
import ./route { Action, Ride, Route, Stop }
import ./samples {
  accept, breakdown, cancel, close, decline, delay, in_service, off_duty, position, request, resize,
  stop_report,
}
import ./search { Wish }
import ./van { Van }

const places: List<Text> = ["p", "q", "r", "s"]
const van_names: List<Text> = ["A", "B", "C"]

// By what the driver has reported, the van leaves `origin` at `leaves`.
type Driver {
  origin: Size,
  leaves: Int = 0,
  stops: List<ListedStop> = [],
  aboard: Map<Text, Room> = Map(),
  awaits_list: Bool = false,
  is_in_service: Bool = true,
  was_told_in_service: Bool = true,
}

data Stranded { name: Text, was_aboard: Bool }

type ResizeOutcome = listed | stranded | no_room | no_time | later_still | held_for_another

type Night {
  campus: Campus,
  worker: Dispatch,
  rng: random.Rng,
  has_upsets: Bool,  // whether rides are canceled, and vans go off duty or break down
  has_resizes: Bool = false,
  now: Int = 0,
  is_closing: Bool = false,
  searching: Search? = none,
  drivers: List<Driver>,
  wishes: Map<Text, Wish> = Map(),         // every request, with the limits on its offers
  waiting: List<Text> = [],                // the rides that have yet to be searched for, in turn
  withdrawn: Set<Text> = Set(),            // those that are to be searched for again
  offers: Map<Text, Offer> = Map(),        // those that are being held
  accepted: Map<Text, Offer> = Map(),      // those that were accepted, until their rides end
  estimates: Map<Text, Estimate> = Map(),  // the latest that each party was sent
  ended: Map<Text, Outcome> = Map(),
  stranded: List<Stranded> = [],         // in the order of rescue
  strandings_due: List<Stranding> = [],  // the messages that they have yet to be sent
  rescues: Int = 0,
  resize_due: Resized? = none,
  resizes: List<ResizeOutcome> = [],
}

fn seconds(at: Timestamp) -> Int { at.moment().seconds() }

fn place_named(name: Str) -> Size {
  places.find_where(place => place == name) else panic("there's no such place")
}

fn outline(stops: [ListedStop]) -> List<(Text, Action)> {
  stops.map(stop => (copy stop.ride, stop.action))
}

fn Night.new(seed: u32, has_upsets: Bool) -> Night {
  var rng = random.new(seed)
  var times: List<List<Seconds>> = List.filled_by(4, from => List.filled_by(4, to => if from == to {
    0
  } else {
    5 + rng.below(40)
  }))

  // Some campuses have most of the roads into one place closed, or very nearly.
  if rng.below(4) == 0 {
    for from in 0..3 {
      if rng.below(8) > 0 { times[from][3] = 86_400 - rng.below(8) / 7 }
    }
  }

  var campus = Campus {
    places,
    roads: Roads.new(times),
    vehicles: [
      Vehicle { name: "A", room: Room { seats: 4, wheelchairs: 1 }, start: 0 },
      Vehicle { name: "B", room: Room { seats: 2, wheelchairs: rng.below(3) }, start: 1 },
    ],
    policy: Policy {
      hold_seconds: 20 + rng.below(20),
      max_wait_seconds: 100 + rng.below(150),
      max_detour_seconds: rng.below(60),
      slack_seconds: 40 + rng.below(20),
      stop_seconds: 3,
      wheelchair_seconds: 5,
      update_seconds: 10 * rng.below(3),
    },
  }

  // With a third van, a rescue has a choice.
  if has_upsets {
    campus.vehicles.push(Vehicle { name: "C", room: Room { seats: 3, wheelchairs: 0 }, start: 2 })
  }

  // The checks below take each drive's time from the campus.
  for from in 0..4 {
    for to in 0..4 {
      expect campus.roads.between(from, to) == by_hand.quickest(times, from, to)
    }
  }

  drivers = campus.vehicles.map(vehicle => Driver { origin: vehicle.start })
  Night { campus, worker: Dispatch.new(campus, 0), rng, has_upsets, drivers }
}

// Sends a line, and checks what comes back.
fn Night.send(edit self, line: Str) {
  vans_before: List<Van> = if @stranded.is_empty() { [] } else { copy @worker.vans }
  @worker.read(1, line)
  @listen(vans_before)
}

fn Night.listen(edit self, vans_before: [Van] = []) {
  var new_ride: Text? = none, estimated = Set<Text>()
  for at, output in @worker.take_output() {
    match output {
      :offer(offer) => {
        expect not @offers.has(offer.ride)
          and not @accepted.has(offer.ride)
          and not @ended.has(offer.ride)
        policy = @campus.policy
        expect seconds(offer.pickup_by) == seconds(offer.pickup_at) + policy.slack_seconds
        expect seconds(offer.arrive_by) == seconds(offer.arrive_at) + policy.slack_seconds
        expect seconds(offer.accept_by) == @now + policy.hold_seconds
        @offers[offer.ride] = offer
      }
      :withdrawn(withdrawal) => {
        expect @offers.swap_remove(withdrawal.ride)?.offer == withdrawal.offer
        @withdrawn.add(withdrawal.ride)
      }
      :confirmed(confirmed) => {
        offer = @offers.swap_remove(confirmed.ride) else panic("it was never offered")
        expect @now <= seconds(offer.accept_by)
        expect (confirmed.van, confirmed.pickup_by, confirmed.arrive_by)
          == (offer.van, offer.pickup_by, offer.arrive_by)
        @accepted[offer.ride] = offer
        new_ride = offer.ride
      }
      :ended(ending) => {
        expect @ended.put(ending.ride, ending.outcome) is none
        held = @offers.swap_remove(ending.ride)
        if ending.outcome is :expired {
          expect held is some(offer) and @now > seconds(offer.accept_by)
        }

        @waiting.retain(ride => ride != ending.ride)
        @withdrawn.swap_remove(ending.ride)
        if @stranded.find_where(party => party.name == ending.ride) is some(turn) {
          expect ending.outcome is :canceled
          _ = @stranded.remove(turn)
        }

        was_accepted = @accepted.swap_remove(ending.ride) is not none
        expect ending.outcome is :canceled
          or was_accepted == (ending.outcome is :arrived | :no_show)
      }
      :stops(list) => {
        van = van_names.find(list.van) else panic("there's no such van")
        before = outline(@drivers[van].stops)
        expect outline(list.stops.filter(stop => new_ride != stop.ride)) == before
        expect @drivers[van].is_in_service or outline(list.stops) == before
        expect before.is_empty() or outline(list.stops)[0] == before[0]
        @drivers[van].awaits_list = false
        @drivers[van].stops = list.stops
        expect list.stops.map(stop => seconds(stop.at)) == @arrivals(van)
        if new_ride is not none {
          expect list.stops.all(stop => seconds(stop.at) <= @promise(stop))
        }
      }
      :estimate(estimate) => {
        expect @accepted.has(estimate.ride) and estimated.add(estimate.ride)
        if @estimates.put(estimate.ride, estimate) is some(earlier) {
          expect @is_out_of_date(earlier, estimate)
        }
      }
      :service(service) => {
        van = van_names.find(service.van) else panic("there's no such van")
        expect at == 0 and service.in_service != @drivers[van].was_told_in_service
        @drivers[van].was_told_in_service = service.in_service
      }
      :resized(size) => { expect at == 0 and @resize_due.take() == size }
      :stranded(stranding) => { expect @strandings_due.remove(0) == stranding }
      :moved(moved) => {
        for van in 0..@drivers.size { @check_estimates(van, estimated) }
        estimated.clear()
        @check_rescue(moved, vans_before)
        new_ride = moved.ride
      }
      :error(bad) => panic("a fair line was refused: {bad.message}")
      :closing => {}
    }
  }

  for van in 0..@drivers.size {
    @check_list(van)
    @check_estimates(van, estimated)
    @check_plan(van)
  }

  expect @strandings_due.is_empty() and @resize_due is none
  if not @stranded.is_empty() {
    plans = @worker.vans.map(van => copy van.plan)
    expect @stranded.all(party => @best_rescue(plans, party) is none)
  }

  expect @offers.all((_, offer) => @now <= seconds(offer.accept_by))
  expect @worker.is_finished() == (@is_closing and @ended.size == @wishes.size)
}

// Sends a line that has to get an error, and nothing else.
fn Night.send_in_vain(edit self, line: Str) {
  before = copy @worker.vans
  @worker.read(1, line)
  expect @worker.take_output() is [:error(_)] and @worker.vans == before
  @listen()
}

fn Night.promise(self, stop: ListedStop) -> Int {
  offer = @accepted[stop.ride]
  seconds(if stop.action is :pickup { offer.pickup_by } else { offer.arrive_by })
}

// When the van will reach each stop on its driver's list.
fn Night.arrivals(self, van: Size) -> List<Int> {
  var place = @drivers[van].origin, ready = @drivers[van].leaves
  @drivers[van].stops.map(stop => {
    reached = ready + @campus.roads.seconds[place][place_named(stop.place)]
    place = place_named(stop.place)
    ready = reached + @wishes[stop.ride].ride.stop_seconds
    reached
  })
}

// Whether a party that was last told `earlier` has to be told `latest`.
fn Night.is_out_of_date(self, earlier: Estimate, latest: Estimate) -> Bool {
  var moved = (seconds(latest.arrive_at) - seconds(earlier.arrive_at)).abs()
  if (earlier.pickup_at, latest.pickup_at) is (some(before), some(after)) {
    moved = max(moved, (seconds(after) - seconds(before)).abs())
  }

  moved >= max(@campus.policy.update_seconds, 1)
    or (earlier.pickup_at is none) != (latest.pickup_at is none)
    or earlier.late != latest.late
}

// An estimate is exact when it's sent, and is never left to go out of date.
fn Night.check_estimates(self, van: Size, just_sent: Set<Text>) {
  stops = @drivers[van].stops
  times = @arrivals(van)
  for dropoff, stop in stops {
    if stop.action is :pickup { continue }
    pickup = stops[..dropoff].find_where(other => other.ride == stop.ride)
    truth = Estimate {
      ride: stop.ride,
      pickup_at: pickup.map(at => stamp(times[at])),
      arrive_at: stamp(times[dropoff]),
      late: times[dropoff] > @promise(stop)
        or (pickup is some(at) and times[at] > @promise(stops[at])),
    }

    told = @estimates[stop.ride]
    expect not @is_out_of_date(told, truth)
    if just_sent.has(stop.ride) {
      expect told == truth and stops.map(each => seconds(each.at)) == times
    }
  }
}

// The plan is the driver's list with this van's offers fitted in, each on the terms that were sent.
fn Night.check_plan(self, van: Size) {
  plan = @worker.vans[van].plan
  driver = @drivers[van]
  expect (plan.origin, plan.leaves) == (driver.origin, driver.leaves)
  expect plan.room == @campus.vehicles[van].room

  var listed = List<(Text, Action)>(), held_count = 0
  for stop in plan.stops {
    name = "r{stop.ride.number}"
    offer = @offers.get(name) else @accepted[name]
    expect offer.van == van_names[van]
    expect stop.ride == Ride {
      ..@wishes[name].ride,
      pickup_by: seconds(offer.pickup_by),
      arrive_by: seconds(offer.arrive_by),
    }

    if @offers.has(name) { held_count += 1 } else { listed.push((name, stop.action)) }
  }

  expect listed == outline(driver.stops)
  expect held_count == 2 * @offers.count((_, offer) => offer.van == van_names[van])
  expect held_count == 0 or by_hand.can_drive(plan, @campus.roads, plan.stops)
  expect driver.was_told_in_service == driver.is_in_service
  expect held_count == 0 or driver.is_in_service
}

// Drives the list in the mind: it has to deliver just this van's riders, without overfilling it.
fn Night.check_list(self, van: Size) {
  driver = @drivers[van]
  expect not driver.awaits_list and not driver.overfills(@campus.vehicles[van].room)

  var aboard = Set.of(driver.aboard.keys()), delivered = Set<Text>()
  for stop in driver.stops {
    asked = @wishes[stop.ride].ride
    expect Room { seats: stop.seats, wheelchairs: stop.wheelchairs } == asked.party
    if stop.action is :pickup {
      expect stop.place == places[asked.from] and aboard.add(stop.ride)
    } else {
      expect stop.place == places[asked.to] and aboard.has(stop.ride) and delivered.add(stop.ride)
      aboard.swap_remove(stop.ride)
    }
  }

  expect aboard.is_empty()
  expect delivered == Set.of(
    @accepted.values().filter(offer => offer.van == van_names[van]).map(offer => offer.ride)
  )
}

// Whether the van has more than it can hold, now or at any later stop.
fn Driver.overfills(self, room: Room) -> Bool {
  var seats = @aboard.values().sum(party => party.seats)
  var wheelchairs = @aboard.values().sum(party => party.wheelchairs)
  for stop in @stops {
    if seats > room.seats or wheelchairs > room.wheelchairs { return true }
    sign = if stop.action is :pickup { 1 } else { -1 }
    seats += sign * stop.seats
    wheelchairs += sign * stop.wheelchairs
  }

  false
}

// A driver usually reports on the next stop, but may report on any, even from the wrong van.
fn Night.make_stop(edit self, van: Size) {
  if @drivers[van].stops.is_empty() { return }
  at = if @rng.below(4) == 0 { @rng.below(@drivers[van].stops.size) } else { 0 }
  var driver = copy @drivers[van]
  stop = driver.stops.remove(at)
  var kind = "", is_possible = true, outcome: Outcome? = none
  if @rng.below(8) == 0 {
    (kind, is_possible, outcome) = ("no_show", not driver.aboard.has(stop.ride), Outcome.no_show)
    driver.stops.retain(other => other.ride != stop.ride)
  } else if stop.action is :pickup {
    driver.aboard[stop.ride] = @wishes[stop.ride].ride.party
    (kind, is_possible) = ("picked_up", not driver.overfills(@campus.vehicles[van].room))
  } else {
    was_aboard = driver.aboard.swap_remove(stop.ride) is not none
    (kind, is_possible, outcome) = ("dropped_off", was_aboard, Outcome.arrived)
  }

  if @rng.below(10) == 0 {
    @send_in_vain(stop_report(kind, van_names[(van + 1) % @drivers.size], stop.ride))
  }

  line = stop_report(kind, van_names[van], stop.ride)
  if not is_possible { return @send_in_vain(line) }

  asked = @wishes[stop.ride].ride
  place = if outcome == :arrived { asked.to } else { asked.from }
  @drivers[van] = Driver { ..driver, origin: place, leaves: @now, awaits_list: true }
  @send(line)
  expect @ended.get(stop.ride) == outcome
}

// A van that hasn't moved keeps what's left of its delay. At its next stop, nothing changes at all.
fn Night.report_position(edit self, van: Size, place: Size) {
  has_moved = place != @drivers[van].origin
  if not has_moved and @drivers[van].stops.first()?.place == places[place] {
    plan = copy @worker.vans[van].plan
    @worker.read(1, position(van_names[van], places[place]))
    expect @worker.take_output() == [] and @worker.vans[van].plan == plan
    return @listen()
  }

  if has_moved or @drivers[van].leaves < @now { @drivers[van].leaves = @now }
  @drivers[van].origin = place
  @send(position(van_names[van], places[place]))
}

// A van reaches its next stop, if it has one, and its tracker keeps reporting while it stands
// there.
fn Night.stand_at_stop(edit self, van: Size) {
  place = @drivers[van].stops.first().map(next => place_named(next.place)) else @drivers[van].origin
  for _ in 0..2 {
    @report_position(van, place)
    @wait(@rng.below(4))
  }
}

fn Night.report_delay(edit self, van: Size, lost: Int) {
  @drivers[van].leaves += lost
  @send(delay(van_names[van], lost))
}

// A parked van can't leave before now, and a van can't have left a stop that it hasn't reported.
fn Night.catch_up(edit self, van: Size) {
  due = match @drivers[van].stops.first() {
    some(next) => @arrivals(van)[0] + @wishes[next.ride].ride.stop_seconds
    none => @drivers[van].leaves
  }

  @drivers[van].leaves += max(@now - due, 0)
}

fn Night.wait(edit self, length: Int) {
  @now += length
  for van in 0..@drivers.size { @catch_up(van) }
  @worker.set_time(@now)
  @listen()
}

fn Night.ask(edit self) {
  from = @rng.below(4)
  to = (from + 1 + @rng.below(3)) % 4
  wheelchairs = @rng.below(5) / 4 * (1 + @rng.below(3))
  seats =
    (if wheelchairs == 0 { 1 } else { 0 }) + @rng.below(if @rng.below(5) == 0 { 5 } else { 2 })
  name = "r{@wishes.size}"
  @wishes[name] = @wish_for(from, to, Room { seats, wheelchairs })
  @waiting.push(name)
  @send(request(name, places[from], places[to], seats, wheelchairs))

  too_big =
    @campus.vehicles.all(van => seats > van.room.seats or wheelchairs > van.room.wheelchairs)
  refusal: Outcome? = if @is_closing {
    :closed
  } else if too_big {
    :too_big
  } else if @campus.roads.seconds[from][to] == 86_400 {
    :no_van
  } else {
    none
  }

  expect @ended.get(name) == refusal
}

// The limits on a request that's made now, as README.md gives them. Only the wait and the detour
// limit an offer, so it may arrive at any time.
fn Night.wish_for(self, from: Size, to: Size, party: Room) -> Wish {
  policy = @campus.policy
  stop_seconds = policy.stop_seconds + party.wheelchairs * policy.wheelchair_seconds
  direct_trip = stop_seconds + @campus.roads.seconds[from][to]
  ride = Ride {
    number: @wishes.size,
    from,
    to,
    party,
    stop_seconds,
    pickup_by: @now + policy.max_wait_seconds,
    arrive_by: Int.max_value(),
  }

  Wish { ride, longest_ride: direct_trip + policy.max_detour_seconds }
}

fn rider(running: Search) -> Text { "r{running.wish.ride.number}" }

// Finishes the search that began some steps ago, and starts the next.
fn Night.plan(edit self) {
  if @searching.take() is some(old_search) { @finish_search(old_search) }

  @searching = @worker.start_search()
  next = @searching.map(rider)
  if @withdrawn.is_empty() {
    expect next == if @waiting.is_empty() { none } else { @waiting.remove(0) }
  } else {
    expect next is some(ride) and @withdrawn.swap_remove(ride)
  }
}

fn Night.best_choice(self, plans: [Route], wish: Wish) -> by_hand.Choice? {
  has_next_stop = @drivers.map(driver => not driver.stops.is_empty())
  out_of_service =
    List.filled_by(@drivers.size, van => van).filter(van => not @drivers[van].is_in_service)
  by_hand.best_choice(plans, has_next_stop, @campus.roads, wish, out_of_service)
}

// A student gets the best offer there is, and is refused only if there's none.
fn Night.finish_search(edit self, old_search: Search) {
  ride = rider(old_search)
  has_left = @ended.has(ride)
  best = @best_choice(@worker.vans.map(van => copy van.plan), @wishes[ride])

  @worker.finish_search(old_search, search.rank(old_search.plans, @campus.roads, old_search.wish))
  @listen()
  if has_left { return }

  offered = @offers.get(ride)
    .map(offer => (copy offer.van, seconds(offer.pickup_at), seconds(offer.arrive_at)))
  expect offered
    == best.map(choice => (copy van_names[choice.van], choice.pickup_at, choice.arrive_at))
  expect @ended.get(ride) == if best is none { Outcome.no_van } else { none }
}

fn Night.answer(edit self) {
  if @offers.is_empty() { return }
  offer = copy @offers.values()[@rng.below(@offers.size)]
  match @rng.below(10) {
    0 => @send_in_vain(accept(offer.ride, offer.offer - 1))
    1 => @give_up(offer.ride)
    else => {
      @send(accept(offer.ride, offer.offer))
      expect @accepted.has(offer.ride)
    }
  }
}

// A student may give up at any stage, until they've accepted.
fn Night.give_up(edit self, ride: Str) {
  if @accepted.has(ride) or @ended.has(ride) { return @send_in_vain(decline(ride)) }
  others = @offers.keys().filter(other => other != ride)
  @send(decline(ride))
  expect @ended.get(ride) == :declined and others.all(other => @offers.has(other))
}

// A student may cancel at any stage, unless they're aboard. That makes nobody else later.
fn Night.call_off(edit self, ride: Str) {
  if @ended.has(ride) or @drivers.any(driver => driver.aboard.has(ride)) {
    return @send_in_vain(cancel(ride))
  }

  for van in 0..@drivers.size {
    stops = copy @drivers[van].stops
    if not stops.any(stop => stop.ride == ride) { continue }
    before = @arrivals(van)
    @drivers[van].stops.retain(stop => stop.ride != ride)
    @drivers[van].awaits_list = true
    @catch_up(van)
    for at, time in @arrivals(van) {
      expect stops.find(@drivers[van].stops[at]) is some(was_at) and time <= before[was_at]
    }
  }

  @send(cancel(ride))
  expect @ended.get(ride) == :canceled
}

fn Night.go_off_duty(edit self, van: Size) {
  @drivers[van].is_in_service = false
  @send(off_duty(van_names[van]))
}

fn Night.go_on_duty(edit self, van: Size, place: Size) {
  @drivers[van] = Driver { ..@drivers[van], is_in_service: true, origin: place, leaves: @now }
  @send(in_service(van_names[van], places[place]))
}

fn Night.break_down(edit self, van: Size, place: Size) {
  driver = copy @drivers[van]
  aboard = driver.stops.filter(stop => driver.aboard.has(stop.ride))
  var arrived = List<Text>()
  for stop in aboard + driver.stops.filter(stop => stop.action is :pickup) {
    was_aboard = driver.aboard.has(stop.ride)
    if was_aboard and stop.place == places[place] {
      arrived.push(stop.ride)
      continue
    }

    edit wish = @wishes[stop.ride]
    if was_aboard { wish.ride.from = place }
    @accepted[stop.ride].van = ""
    @stranded.push(Stranded { name: stop.ride, was_aboard })
    @strandings_due.push(Stranding { ride: stop.ride, place: places[wish.ride.from] })
  }

  @drivers[van] = Driver {
    ..driver,
    is_in_service: false,
    stops: [],
    aboard: Map(),
    awaits_list: not driver.stops.is_empty(),
  }

  @catch_up(van)
  @send(breakdown(van_names[van], places[place]))
  expect arrived.all(ride => @ended.get(ride) == :arrived)
}

// A stranded party's spot, and the promises that it gets there.
fn Night.best_rescue(self, plans: [Route], party: Stranded) -> (by_hand.Choice, Int, Int)? {
  asked = @wishes[party.name].ride
  pickup_by = seconds(@accepted[party.name].pickup_by)
  arrive_by = seconds(@accepted[party.name].arrive_by)
  as_promised = Wish { ride: Ride { ..asked, pickup_by, arrive_by }, longest_ride: Int.max_value() }
  if not party.was_aboard and @best_choice(plans, as_promised) is some(choice) {
    return (choice, pickup_by, arrive_by)
  }

  var as_new = @wish_for(asked.from, asked.to, asked.party)
  as_new.ride = Ride { ..as_new.ride, number: asked.number, pickup_by: Int.max_value() }
  choice = try @best_choice(plans, as_new)
  slack = @campus.policy.slack_seconds
  (choice, choice.pickup_at + slack, choice.arrive_at + slack)
}

// The plans as they were before the next rescue. One line can lead to several, which have all been
// made by now, so this takes them off again. A parked van's first may also have moved its offers.
fn Night.plans_before_rescue(self, vans_before: [Van]) -> List<Route> {
  List.filled_by(@drivers.size, van => {
    before = vans_before[van]
    was_parked = before.route.stops.is_empty() and @drivers[van].stops.is_empty()
    if was_parked and not before.held.is_empty() { return copy before.plan }

    var plan = copy @worker.vans[van].plan
    for party in @stranded {
      number = @wishes[party.name].ride.number
      if plan.find(number, :pickup) is not none { _ = plan.remove(number) }
    }

    plan
  })
}

// The first party in line that has a spot gets its best one.
fn Night.check_rescue(edit self, moved: Confirmation, vans_before: [Van]) {
  plans = @plans_before_rescue(vans_before)
  turn = @stranded.find_where(party => @best_rescue(plans, party) is not none)
    else panic("nobody has a spot")
  party = @stranded.remove(turn)
  (choice, pickup_by, arrive_by) = @best_rescue(plans, party) else panic("it has a spot")
  expect moved == Confirmation {
    ride: party.name,
    van: van_names[choice.van],
    pickup_by: stamp(pickup_by),
    arrive_by: stamp(arrive_by),
  }

  // Its place among the driver's stops is the one that it had in the plan.
  numbers = @drivers[choice.van].stops.map(stop => @wishes[stop.ride].ride.number)
    + [@wishes[party.name].ride.number]
  expect @worker.vans[choice.van].route.stops
      .filter(stop => numbers.has(stop.ride.number))
      .map(stop => (stop.ride.number, stop.action))
    == choice.stops
      .filter(stop => numbers.has(stop.ride.number))
      .map(stop => (stop.ride.number, stop.action))

  edit terms = @accepted[party.name]
  (terms.van, terms.pickup_by, terms.arrive_by) = (moved.van, moved.pickup_by, moved.arrive_by)
  _ = @estimates.swap_remove(party.name)
  @rescues += 1
}

// A party that has been accepted and isn't aboard may take any size that harms nobody.
fn Night.change_size(edit self, ride: Str, party: Room) {
  line = resize(ride, party.seats, party.wheelchairs)
  if party.seats + party.wheelchairs == 0
      or not @accepted.has(ride)
      or @drivers.any(driver => driver.aboard.has(ride))
      or @campus.vehicles.all(van => not fits_in(party, van.room)) {
    return @send_in_vain(line)
  }

  answer = Resized { ride, seats: party.seats, wheelchairs: party.wheelchairs }
  was = copy @wishes[ride].ride
  if party == was.party {
    @worker.read(1, line)
    expect @worker.take_output() == [:resized(answer)]
    return @listen()
  }

  stop_seconds = @wish_for(was.from, was.to, party).ride.stop_seconds
  resized = Ride { ..was, party, stop_seconds }
  var outcome = ResizeOutcome.stranded
  if van_names.find(@accepted[ride].van) is some(van) {
    driver = copy @drivers[van]
    outcome = @resize_on(van, ride, resized)
    if outcome is not :listed {
      expect not fits_in(party, was.party)
      @wishes[ride].ride = was
      @drivers[van] = driver
    }
  } else {
    @wishes[ride].ride = resized
  }

  @resizes.push(outcome)
  if outcome is not :listed | :stranded { return @send_in_vain(line) }

  offers = @offers.filter_map((name, offer) => {
    if offer.van == @accepted[ride].van { copy name } else { none }
  })

  @resize_due = answer
  @send(line)
  expect fits_in(party, was.party) or offers.all(name => @offers.has(name))
}

fn fits_in(party: Room, room: Room) -> Bool {
  party.seats <= room.seats and party.wheelchairs <= room.wheelchairs
}

// Gives a party on this van's list its new size, and says whether that can stand.
fn Night.resize_on(edit self, van: Size, name: Str, resized: Ride) -> ResizeOutcome {
  grows = not fits_in(resized.party, @wishes[name].ride.party)
  before = @arrivals(van)
  @wishes[name].ride = resized
  @drivers[van].awaits_list = true
  for edit stop in @drivers[van].stops {
    if stop.ride != name { continue }
    (stop.seats, stop.wheelchairs) = (resized.party.seats, resized.party.wheelchairs)
  }

  if @drivers[van].overfills(@campus.vehicles[van].room) { return :no_room }
  for at, time in @arrivals(van) {
    promise = @promise(@drivers[van].stops[at])
    if time > promise and before[at] <= promise { return :no_time }
  }

  for at, time in @arrivals(van) {
    stop = @drivers[van].stops[at]
    if stop.ride != name and time > before[at] > @promise(stop) { return :later_still }
  }

  @catch_up(van)
  bare = Route.new(@campus.vehicles[van].room, @drivers[van].origin, @drivers[van].leaves)
  plan = @worker.vans[van].plan.stops.map(stop => {
    asked = @wishes["r{stop.ride.number}"].ride
    Stop {
      ..stop,
      ride: Ride { ..stop.ride, party: asked.party, stop_seconds: asked.stop_seconds },
    }
  })

  offers = @worker.vans[van].held.values()
  if grows and not by_hand.keeps_offers(bare, @campus.roads, plan, offers) {
    return :held_for_another
  }

  :listed
}

fn Night.resize_someone(edit self) {
  names = if @rng.below(5) == 0 { copy @wishes.keys().last_items(6) } else { @accepted.keys() }
  party = Room {
    seats: @rng.below(4) + @rng.below(2) * @rng.below(3),
    wheelchairs: @rng.below(7) / 3,
  }

  if @rng.choice(names) is some(ride) { @change_size(ride, party) }
}

fn Night.upset(edit self, van: Size) {
  match @rng.below(11) {
    0 => if @rng.choice(@accepted.keys()) is some(ride) { @call_off(ride) }
    1 => if @rng.choice(@wishes.keys().last_items(6)) is some(ride) { @call_off(ride) }
    2 => @go_off_duty(van)
    3 | 4 => @break_down(van, @rng.below(4))
    5 => @report_delay(van, @rng.below(200))
    else => @go_on_duty(van, @rng.below(4))
  }
}

fn Night.step(edit self) {
  van = @rng.below(@drivers.size)
  if @has_resizes and @rng.below(4) == 0 { @resize_someone() }
  if @has_upsets and @rng.below(5) == 0 { return @upset(van) }
  match @rng.below(21) {
    0..=3 => @ask()
    4..=9 => @plan()
    10..=12 => @answer()
    13..=15 => @make_stop(van)
    16 => @report_delay(van, @rng.below(30))
    17 => if @rng.below(3) == 0 {
      @stand_at_stop(van)
    } else {
      @report_position(van, @rng.below(4))
    }
    18 => if not @wishes.is_empty() { @give_up("r{max(@wishes.size - 1 - @rng.below(6), 0)}") }
    else => @wait(@rng.below(15))
  }
}

// Plays a night to its end.
fn play(seed: u32, has_upsets: Bool = false, has_resizes: Bool = false) -> Night {
  var night = Night { ..Night.new(seed, has_upsets), has_resizes }
  for _ in 0..300 { night.step() }
  night.is_closing = true
  night.send(close)
  for _ in 0..2000 {
    if night.worker.is_finished() { break }
    night.step()
  }

  expect night.worker.is_finished() and night.accepted.is_empty()
  expect night.ended.size == night.wishes.size
  night
}

test "every rule holds through a random night" (seed: u32) {
  set_time_limit(120s)
  _ = play(seed)
}

test "every rule holds through a random night with upsets" (seed: u32) {
  set_time_limit(120s)
  _ = play(seed, has_upsets: true)
}

test "every rule holds through a random night with resizes" (seed: u32, has_upsets: Bool) {
  set_time_limit(120s)
  _ = play(seed, has_upsets, has_resizes: true)
}

test "those nights aren't quiet ones" {
  seed: u32 = each(1, 2, 3)
  expect play(seed).ended.count((_, outcome) => outcome is :arrived) >= 8
  expect play(seed, has_upsets: true).rescues >= 3
}

test "those nights have resizes that end in every way" {
  var outcomes = List<ResizeOutcome>()
  for seed in 1..=10 {
    outcomes += play(u32(seed), seed % 2 == 0, has_resizes: true).resizes
  }

  expect ResizeOutcome.all.all(outcome => outcomes.has(outcome))
}

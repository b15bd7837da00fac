// Random nights, in which students, drivers and slow searches all overlap. The rules are checked
// from the outside, using the messages and the campus. Only the check that an offer is the best
// looks at the vans' plans, since no message shows where an offer is held.
import random
import time { Timestamp }
import ./by_hand
import ./campus { Campus, Policy, Roads, Room, Seconds, Vehicle }
import ./dispatch { Dispatch, Search }
import ./messages { ListedStop, Offer, Output }
import ./samples { accept, close, decline, delay, position, request, stop_report }
import ./search

const places: List<Text> = ["p", "q", "r", "s"]
const van_names: List<Text> = ["A", "B"]

type Driver { stops: List<ListedStop> = [], aboard: Map<Text, Room> = Map() }

type Night {
  campus: Campus,
  worker: Dispatch,
  rng: random.Rng,
  now: Int = 0,
  searching: Search? = none,
  drivers: List<Driver> = [Driver {}, Driver {}],
  request_count: Int = 0,
  offers: Map<Text, Offer> = Map(),    // those that are being held
  accepted: Map<Text, Offer> = Map(),  // those that were accepted, until their rides end
  ended: Set<Text> = Set(),
  arrived_count: Int = 0,
}

fn seconds(at: Timestamp) -> Int { at.moment().seconds() }

fn Night.new(seed: u32) -> Night {
  var rng = random.new(seed)
  times: List<List<Seconds>> = List.filled_by(4, from => List.filled_by(4, to => if from == to {
    0
  } else {
    5 + rng.below(40)
  }))

  campus = Campus {
    places,
    roads: Roads { seconds: times },
    vehicles: [
      Vehicle { name: "A", room: Room { seats: 4, wheelchairs: 1 }, start: 0 },
      Vehicle { name: "B", room: Room { seats: 2, wheelchairs: 0 }, start: 1 },
    ],
    policy: Policy {
      max_wait_seconds: 200,
      max_detour_seconds: 100,
      slack_seconds: 40,
      stop_seconds: 3,
      wheelchair_seconds: 5,
      update_seconds: 0,
    },
  }

  Night { campus, worker: Dispatch.new(campus, 0), rng }
}

// Sends a line, and checks what comes back. `reporter` is the van that has just made a stop.
fn Night.send(edit self, line: Str, reporter: Text? = none) {
  @worker.read(1, line)
  @listen(reporter)
}

fn Night.listen(edit self, reporter: Text? = none) {
  var has_new_ride = false
  for output in @worker.take_output() {
    match output {
      :offer(offer) => {
        expect not @offers.has(offer.ride)
          and not @accepted.has(offer.ride)
          and not @ended.has(offer.ride)
        @offers[offer.ride] = offer
      }
      :withdrawn(withdrawal) => expect @offers.swap_remove(withdrawal.ride) is not none
      :confirmed(confirmed) => {
        offer = @offers.swap_remove(confirmed.ride) else panic("it was never offered")
        expect @now <= seconds(offer.accept_by)
        expect (confirmed.van, confirmed.pickup_by, confirmed.arrive_by)
          == (offer.van, offer.pickup_by, offer.arrive_by)
        @accepted[offer.ride] = offer
        has_new_ride = true
      }
      :ended(ending) => {
        expect @ended.add(ending.ride)
        @offers.swap_remove(ending.ride)
        was_accepted = @accepted.swap_remove(ending.ride) is not none
        expect was_accepted == (ending.outcome is :arrived | :no_show)
        if ending.outcome is :arrived { @arrived_count += 1 }
      }
      :stops(list) => {
        van = van_names.find(list.van) else panic("there's no such van")
        if reporter != list.van and @drivers[van].stops.first() is some(next) {
          expect (list.stops[0].ride, list.stops[0].action) == (next.ride, next.action)
        }

        @drivers[van].stops = list.stops
        if has_new_ride { @check_promises(list.stops) }
      }
      :error(bad) => panic("a fair line was refused: {bad.message}")
      :estimate(_) | :closing => {}
    }
  }

  for van in 0..2 { @check_list(van) }
  expect @offers.all((_, offer) => @now <= seconds(offer.accept_by))
}

fn Night.check_promises(self, stops: [ListedStop]) {
  for at, stop in stops {
    offer = @accepted[stop.ride]
    expect stop.at <= if stop.action is :pickup { offer.pickup_by } else { offer.arrive_by }
    if at == 0 { continue }

    // The times have to be ones that a van could really keep.
    before = stops[at - 1]
    from = places.find(before.place) else panic("there's no such place")
    to = places.find(stop.place) else panic("there's no such place")
    expect seconds(stop.at) - seconds(before.at)
      == 3 + 5 * before.wheelchairs + @campus.roads.seconds[from][to]
  }
}

// Drives the list in the mind: it has to deliver just this van's riders, without overfilling it.
fn Night.check_list(self, van: Size) {
  room = @campus.vehicles[van].room
  var aboard = copy @drivers[van].aboard, delivered = Set<Text>()
  for stop in @drivers[van].stops {
    party = Room { seats: stop.seats, wheelchairs: stop.wheelchairs }
    if stop.action is :pickup {
      expect not aboard.has(stop.ride)
      aboard[stop.ride] = party
    } else {
      expect aboard.swap_remove(stop.ride) == party and delivered.add(stop.ride)
    }

    expect aboard.values().sum(each => each.seats) <= room.seats
    expect aboard.values().sum(each => each.wheelchairs) <= room.wheelchairs
  }

  expect aboard.is_empty()
  expect delivered == Set.of(
    @accepted.values().filter(offer => offer.van == van_names[van]).map(offer => offer.ride)
  )
}

fn Night.make_next_stop(edit self, van: Size) {
  stop = copy (@drivers[van].stops.first() else return)
  var kind = "dropped_off"
  if stop.action is :dropoff {
    @drivers[van].aboard.swap_remove(stop.ride)
  } else if @rng.below(6) == 0 {
    kind = "no_show"
  } else {
    kind = "picked_up"
    @drivers[van].aboard[stop.ride] = Room { seats: stop.seats, wheelchairs: stop.wheelchairs }
  }

  @send(stop_report(kind, van_names[van], stop.ride), van_names[van])
}

fn Night.ask(edit self) {
  from = @rng.below(4)
  to = (from + 1 + @rng.below(3)) % 4
  wheelchairs = @rng.below(5) / 4
  seats = 1 - wheelchairs + @rng.below(2)
  @request_count += 1
  @send(request("r{@request_count}", places[from], places[to], seats, wheelchairs))
}

// Finishes the search that began some steps ago, and starts the next.
fn Night.plan(edit self) {
  if @searching.take() is some(old_search) {
    plans = @worker.vans.map(van => copy van.plan)
    has_next_stop = @drivers.map(driver => not driver.stops.is_empty())
    best = by_hand.best_choice(plans, has_next_stop, @campus.roads, old_search.wish)

    ranked = search.rank(old_search.plans, @campus.roads, old_search.wish)
    @worker.finish_search(old_search, ranked)
    @listen()
    @check_answer("r{old_search.wish.ride.number + 1}", best)
  }

  @searching = @worker.start_search()
}

// A student gets the best offer there is, and is refused only if there's none.
fn Night.check_answer(self, ride: Str, best: by_hand.Choice?) {
  offered = @offers.get(ride)
    .map(offer => (copy offer.van, seconds(offer.pickup_at), seconds(offer.arrive_at)))
  expect offered
    == best.map(choice => (copy van_names[choice.van], choice.pickup_at, choice.arrive_at))
  expect @ended.has(ride) == (best is none)
}

fn Night.answer(edit self) {
  if @offers.is_empty() { return }
  offer = copy @offers.values()[@rng.below(@offers.size)]
  @send(if @rng.below(5) == 0 { decline(offer.ride) } else { accept(offer.ride, offer.offer) })
}

fn Night.step(edit self) {
  van = @rng.below(2)
  match @rng.below(20) {
    0..=3 => @ask()
    4..=9 => @plan()
    10..=12 => @answer()
    13..=15 => @make_next_stop(van)
    16 => @send(delay(van_names[van], @rng.below(30)))
    17 => @send(position(van_names[van], places[@rng.below(4)]))
    else => {
      @now += @rng.below(15)
      @worker.set_time(@now)
      @listen()
    }
  }
}

// Plays a night to its end, and returns how many parties got where they were going.
fn play(seed: u32) -> Int {
  var night = Night.new(seed)
  for _ in 0..200 { night.step() }
  night.send(close)
  for _ in 0..2000 {
    if night.worker.is_finished() { break }
    night.step()
  }

  expect night.worker.is_finished() and night.accepted.is_empty()
  expect night.ended.size == night.request_count
  night.arrived_count
}

test "every rule holds through a random night" (seed: u32) {
  set_time_limit(120s)
  _ = play(seed)
}

test "those nights aren't quiet ones" { expect play(each(1, 2, 3)) >= 8 }

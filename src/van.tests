import random
import ./by_hand
import ./samples { one_road, outline, parked_van, ride, size }

fn Van.offer(edit self, offered: Ride, pickup: Size, dropoff: Size) -> Bool {
  @hold(one_road(), offered, Spot { pickup, dropoff })
}

// Its route is "+1 -1", from place 1 to place 4.
fn busy_van() -> Van {
  var van = Van.new(parked_van())
  expect van.offer(ride(1, 1, 4), 0, 0) and van.accept(one_road(), 1) == []
  van
}

test "an offer takes up room until it's released, and the driver doesn't see it" {
  var van = busy_van()
  expect van.offer(ride(2, 2, 3, seats: 2), 1, 1)
  expect outline(van.route) == "+1 -1" and outline(van.plan) == "+1 +2 -2 -1"
  expect not van.offer(ride(3, 2, 3), 2, 2)
  van.release(one_road(), 2)
  expect van.offer(ride(3, 2, 3), 1, 1)
}

test "offers keep their spots, in whichever order they're accepted" {
  var van = busy_van()
  expect van.offer(ride(2, 2, 3), 1, 1) and van.offer(ride(3, 2, 4), 2, 4)
  (first, second) = each((2, 3), (3, 2))
  expect van.accept(one_road(), first) == [] and van.accept(one_road(), second) == []
  expect outline(van.route) == "+1 +2 +3 -2 -1 -3"
}

test "an offer moves back when the driver sets off past it, if its promise allows" {
  for (pickup_by, plan, displaced) in [(380, "-1 +2 -2", 0), (379, "-1", 1)] {
    var van = busy_van()
    expect van.offer(ride(2, 2, 3, pickup_by: pickup_by), 1, 1)
    expect van.report(one_road(), :finished(1, :pickup), 70).size == displaced
    expect outline(van.plan) == plan
  }
}

test "a delay displaces an offer that could no longer be kept" {
  var van = busy_van()
  expect van.offer(ride(2, 2, 3, pickup_by: 200), 1, 1)
  expect van.report(one_road(), :delayed(70), 0) == []
  expect van.report(one_road(), :delayed(1), 0) == [2]
}

test "a parked van's offer is displaced once there's no time left to reach it" {
  var van = Van.new(parked_van())
  expect van.offer(ride(1, 1, 4, pickup_by: 100), 0, 0)
  expect van.catch_up(one_road(), 40) == [] and van.catch_up(one_road(), 41) == [1]
}

test "once the last rider is off, an offer may go ahead of those that are held" {
  var van = busy_van()
  expect van.offer(ride(2, 0, 1), 2, 2) and van.report(one_road(), :finished(1, :pickup), 70) == []
  expect not van.offer(ride(3, 4, 3), 0, 0)
  expect van.report(one_road(), :finished(1, :dropoff), 260) == []
  expect van.offer(ride(3, 4, 3), 0, 0) and outline(van.plan) == "+3 -3 +2 -2"
}

test "on a parked van, an offer that has to move may go ahead of the others" {
  var van = Van.new(parked_van())
  expect van.offer(ride(1, 0, 1), 0, 0) and van.offer(ride(2, 4, 3, pickup_by: 300), 2, 2)
  expect van.report(one_road(), :passing(4), 0) == []
  expect outline(van.plan) == "+2 -2 +1 -1"
}

test "an offer stays where it is beside a resized party, or else moves if its promise allows" {
  var van = busy_van()
  expect van.offer(ride(2, 2, 3, pickup_by: 380), 1, 1)
  expect van.resize(one_road(), size(1, 2), 0) == [] and outline(van.plan) == "+1 +2 -2 -1"
  expect van.resize(one_road(), size(1, 3), 0) == [] and outline(van.plan) == "+1 -1 +2 -2"
  expect van.resize(one_road(), size(1, 1), 0) == [] and outline(van.plan) == "+1 -1 +2 -2"
}

test "a party can't grow into the room or the time that an offer needs" {
  var van = busy_van()
  expect van.offer(ride(2, 2, 3, pickup_by: 149), 1, 1)
  before = copy van
  expect van.resize(one_road(), each(size(1, 3), size(1, 1, 1)), 0) fails HeldForAnother {}
  expect van == before
}

test "an offer that a resize moves doesn't take the room of one that can stay" {
  var van = busy_van()
  expect van.offer(ride(2, 1, 2, seats: 2), 1, 1) and van.offer(ride(3, 3, 4), 3, 3)
  expect van.resize(one_road(), size(1, 2), 0) == []
  expect outline(van.plan) == "+1 +3 -3 -1 +2 -2"
}

test "a party may shrink even if that leaves its van overdue, and too late for its offers" {
  var van = Van.new(parked_van())
  expect van.offer(ride(1, 1, 4, pickup_by: 100), 0, 0) and van.accept(one_road(), 1) == []
  expect van.resize(one_road(), size(1, 1, 1), 0) == [] and van.offer(ride(2, 2, 3), 1, 1)
  expect van.catch_up(one_road(), 130) == [] and van.route.arrivals(one_road()) == [100, 310]
  expect van.resize(one_road(), size(1, 1), 130) == [2]
  expect van.route.arrivals(one_road()) == [120, 310]
}

// The one road, where the table gives this time for the direct drives from these places to another.
fn with_slow_roads(starts: [Place], to: Place, seconds: Seconds) -> Roads {
  var direct = copy one_road().seconds
  for from in starts { direct[from][to] = seconds }
  Roads.new(direct)
}

test "an offer beyond a slow road can be accepted without the offer that's on the way around" {
  roads = with_slow_roads([0], 2, 1000)
  var van = Van.new(parked_van())
  expect van.hold(roads, ride(1, 1, 4), Spot { pickup: 0, dropoff: 0 })
  expect van.hold(roads, ride(2, 2, 3, pickup_by: 200), Spot { pickup: 1, dropoff: 1 })
  expect van.accept(roads, 2) == []
  expect outline(van.route) == "+2 -2" and outline(van.plan) == "+2 -2 +1 -1"
}

test "on a parked van the older offer stays, whatever its number and whoever has left since" {
  (older, newer) = each((1, 2), (2, 1))
  var van = Van.new(parked_van())
  expect van.offer(ride(9, 3, 4), 0, 0)
  expect van.offer(ride(older, 2, 3, pickup_by: 140, arrive_by: 210), 0, 0)
  expect van.offer(ride(newer, 0, 1, pickup_by: 60, arrive_by: 130), 0, 0)
  van.release(one_road(), 9)
  expect van.catch_up(one_road(), 1) == [newer]
  expect outline(van.plan) == "+{older} -{older}"
}

test "an older offer stays if the way around a slow road still gets the van there in time" {
  roads = with_slow_roads([0], 3, 300)
  var van = Van.new(parked_van())
  expect van.hold(roads, ride(1, 3, 4, pickup_by: 300), Spot { pickup: 0, dropoff: 0 })
  expect van.hold(roads, ride(2, 4, 3, pickup_by: 380), Spot { pickup: 2, dropoff: 2 })
  expect van.hold(roads, ride(3, 1, 2), Spot { pickup: 0, dropoff: 0 })
  expect van.catch_up(roads, 100) == [] and outline(van.plan) == "+3 -3 +1 -1 +2 -2"
}

test "a report that changes nothing withdraws no offer, even one beyond a slow road" {
  roads = with_slow_roads([1, 4], 3, 1000)
  var van = busy_van()
  expect van.hold(roads, ride(2, 2, 4), Spot { pickup: 1, dropoff: 1 })
  expect van.hold(roads, ride(3, 1, 3, arrive_by: 300), Spot { pickup: 1, dropoff: 2 })
  expect van.report(roads, :passing(0), 0) == [] and outline(van.plan) == "+1 +3 +2 -3 -2 -1"
}

// The table isn't symmetric, and a detour is often quicker than the direct road.
fn random_roads(edit rng: random.Rng) -> Roads {
  Roads.new(List.filled_by(4, from => List.filled_by(4, to => if from == to {
    0
  } else {
    rng.below(60)
  })))
}

// A van on random roads, and the offers that it should be holding, oldest first.
type Trial { rng: random.Rng, roads: Roads, van: Van, now: Int = 0, offers: List<Ride> = [] }

fn Trial.new(seed: u32) -> Trial {
  var rng = random.new(seed)
  roads = random_roads(edit rng)
  Trial { rng, roads, van: Van.new(parked_van()) }
}

// Offers a random ride its best spot, if it has one, and then lets some time pass.
fn Trial.offer_and_wait(edit self, number: Int, longest_wait: Int) {
  pickup_by = @now + @rng.below(longest_wait)
  wanted = ride(number, @rng.below(4), @rng.below(4), 1, 0, pickup_by, pickup_by + 80)
  if search.best_fit(@van.plan, @roads, Wish { ride: wanted, longest_ride: 9000 }) is some(fit) {
    expect @van.hold(@roads, wanted, fit.spot)
    @offers.push(wanted)
  }

  @now += @rng.below(15)
}

// Makes a random change to the van. One that's parked takes no rides and makes no stops.
fn Trial.change(edit self, is_parked: Bool) -> Displaced {
  match @rng.below(if is_parked { 6 } else { 10 }) {
    0 => @van.report(@roads, :passing(@rng.below(4)), @now)
    1 => @van.report(@roads, :delayed(@rng.below(20)), @now)
    2 if not @offers.is_empty() => {
      number = @take_an_offer()
      @van.release(@roads, number)
      []
    }
    3 | 4 if not is_parked and not @offers.is_empty() => {
      number = @take_an_offer()
      @van.accept(@roads, number)
    }
    5..=7 if @van.route.stops.first() is some(next) =>
      @van.report(@roads, :finished(next.ride.number, next.action), @now)
    else => @van.catch_up(@roads, @now)
  }
}

fn Trial.take_an_offer(edit self) -> Int { @offers.remove(@rng.below(@offers.size)).number }

// Makes random offers on a parked van as it waits.
fn check_a_long_wait(seed: u32) {
  var trial = Trial.new(seed)
  for count in 0..40 {
    trial.offer_and_wait(count * 7 % 40, longest_wait: 200)
    before = copy trial.van.plan.stops
    displaced = trial.change(is_parked: true)
    Trial { van, roads, offers, .. } = trial
    for at, offer in offers {
      so_far = before.filter(stop => offers[..at + 1].has(stop.ride))
      if by_hand.can_drive(van.route, roads, so_far) {
        expect van.plan.stops.filter(stop => offers[..at + 1].has(stop.ride)) == so_far
      }

      if displaced.has(offer.number) {
        wish = Wish { ride: offer, longest_ride: 9000 }
        var older = van.route.to_plan()
        numbers = Set.of(offers[..at].map(each => each.number))
        if older.restore(roads, van.plan.stops, numbers) {
          expect by_hand.best_choice([older], [false], roads, wish) is none
        }

        expect by_hand.best_choice([van.plan], [false], roads, wish) is none
      }
    }

    kept = offers.filter(offer => not displaced.has(offer.number))
    expect van.plan.stops.size == 2 * kept.size
    expect van.plan.stops.all(stop => kept.has(stop.ride))
    expect by_hand.can_drive(van.route, roads, van.plan.stops)
    trial.offers = kept
  }
}

test "a parked van only gives up an offer that doesn't fit beside the older ones" (seed: u32) {
  check_a_long_wait(seed)
}

test "an older offer beyond a slow road is put back before newer ones take the room" {
  check_a_long_wait(2_345_999_723)
}

// The stops that this plan has for the van's driver and for these offers.
fn Van.part_of(self, plan: [Stop], offers: [Ride]) -> List<Stop> {
  plan.filter(stop => @route.stops.has(stop) or offers.has(stop.ride))
}

// Whether the driver, who has a next stop, could make these stops.
fn Van.could_make(self, roads: Roads, stops: [Stop]) -> Bool {
  stops.first() == @route.stops.first()
    and @part_of(stops, []) == @route.stops
    and by_hand.can_drive(@route, roads, stops)
}

// Makes random offers on a van as it drives, and checks what each change does to them.
fn check_a_long_drive(seed: u32) {
  var trial = Trial.new(seed)
  for count in 0..60 {
    trial.offer_and_wait(count * 7 % 60, longest_wait: 300)
    before = copy trial.van.plan.stops
    displaced = trial.change(is_parked: false)
    Trial { van, roads, offers, .. } = trial
    kept = offers.filter(offer => not displaced.has(offer.number))
    var staying = List<Ride>()
    if van.route.has_next_stop() {
      // An offer keeps its spot if that still works beside the older offers that keep theirs.
      for offer in offers {
        if van.could_make(roads, van.part_of(before, staying + [offer])) { staying.push(offer) }
      }

      if not staying.is_empty() {
        expect van.part_of(van.plan.stops, staying) == van.part_of(before, staying)
      }

      // An offer is only withdrawn if the van has no spot left for it.
      for offer in offers.filter(each => displaced.has(each.number)) {
        wish = Wish { ride: offer, longest_ride: 9000 }
        expect by_hand.best_choice([van.plan], [true], roads, wish) is none
      }
    }

    for at, offer in kept {
      if not staying.has(offer) { van.check_spot(roads, before, offer, staying + kept[..at]) }
    }

    trial.offers = kept
  }
}

// Among these other offers, this one is either just where it was, or at its best spot.
fn Van.check_spot(self, roads: Roads, before: [Stop], offer: Ride, others: [Ride]) {
  stops = @part_of(@plan.stops, others + [offer])
  if stops == @part_of(before, others + [offer]) { return }

  var plan = @route.to_plan()
  expect plan.restore(roads, @plan.stops, Set.of(others.map(other => other.number)))
  wish = Wish { ride: offer, longest_ride: 9000 }
  best = by_hand.best_choice([plan], [@route.has_next_stop()], roads, wish)
  expect best?.cost
    == by_hand.total_arrival_time(plan, roads, stops)
      - by_hand.total_arrival_time(plan, roads, plan.stops)
}

test "a van only moves an offer that it has to, and gives one up only if it has no spot" (
  seed: u32,
) {
  check_a_long_drive(seed)
}

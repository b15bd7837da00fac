// The campus file: the places, the travel times between them, the vans and the service's policy.
part proofs/campus

import json { Json }

pub const day = 86_400

// Every length of time that comes from outside is at most a day, since the service runs for a
// night.
pub type Seconds = Int where 0 <= it <= day
pub type Count = Int where 0 <= it <= 1000
pub type Name = Text where not it.is_empty(), "can't be empty"

// A position in the campus's list of places.
pub type Place = Size

// Some seats and some wheelchair spaces: what a van has, or what a party needs.
pub data Room { seats: Count, wheelchairs: Count }

pub fn Room.is_enough_for(self, party: Room) -> Bool {
  party.seats <= @seats and party.wheelchairs <= @wheelchairs
}

pub data Policy {
  hold_seconds: Seconds = 30,         // how long a student has to accept an offer
  max_wait_seconds: Seconds = 1200,   // from a request to the pickup that's offered
  max_detour_seconds: Seconds = 600,  // how much longer than the direct trip an offer may be
  slack_seconds: Seconds = 300,       // how much later than its estimate a promise is
  stop_seconds: Seconds = 30,         // for a party to get on or off
  wheelchair_seconds: Seconds = 90,   // on top of that, for each wheelchair
  update_seconds: Seconds = 30,       // how far an estimate moves before it's sent again
}
  where hold_seconds > 0, "hold_seconds can't be 0",
    // A parked van doesn't leave until the offer is accepted, so that wait comes out of the slack.
    slack_seconds >= hold_seconds, "slack_seconds can't be less than hold_seconds"

// Travel times, with a row for each place that a van may leave from.
pub type Table = List<List<Seconds>>

// How long each drive takes, by the quickest way that the campus file gives.
pub type Roads { pub readonly seconds: Table }
  // Going by way of another place never saves time, so no stop can be a shortcut to another.
  claim every via: Place { is_no_shortcut(@seconds, via) }

pub data Vehicle { name: Text, room: Room, start: Place }

pub data Campus { places: List<Text>, roads: Roads, vehicles: List<Vehicle>, policy: Policy }

// Whether no van has room for the party, even when it's empty.
pub fn Campus.is_too_big(self, party: Room) -> Bool {
  not @vehicles.any(van => van.room.is_enough_for(party))
}

data VanEntry { name: Name, seats: Count, wheelchairs: Count = 0, start: Name }

data CampusFile {
  places: List<Name>,
  travel_seconds: Table,
  vans: List<VanEntry>,
  policy: Policy = Policy {},
}

CampusFile is Json

pub data Invalid { reason: Text }

pub fn parse(source: [u8]) -> Campus {
  file = json.decode_strict<CampusFile>(source) catch e { fail Invalid { reason: "{e}" } }
  places: List<Text> = file.places.map(name => copy name)
  check_distinct("places", places)
  check_distinct("vans", file.vans.map(van => copy van.name))
  check_table(places, file.travel_seconds)
  if file.vans.is_empty() { fail Invalid { reason: "there are no vans" } }

  vehicles = file.vans.map(van => {
    start = places.find(van.start)
      else fail Invalid { reason: "van {van.name} starts at {van.start}, which isn't a place" }
    Vehicle { name: van.name, room: Room { seats: van.seats, wheelchairs: van.wheelchairs }, start }
  })

  Campus { places, roads: Roads.new(file.travel_seconds), vehicles, policy: file.policy }
}

fn check_distinct(kind: Str, names: [Text]) {
  var seen = Set<Text>()
  for name in names {
    if not seen.add(name) { fail Invalid { reason: "two {kind} are named {name}" } }
  }
}

fn check_table(places: [Text], rows: [List<Seconds>]) {
  if rows.size != places.size or rows.any(row => row.size != places.size) {
    fail Invalid { reason: "travel_seconds needs {places.size} rows of {places.size} times" }
  }

  for place, name in places {
    if rows[place][place] != 0 {
      fail Invalid { reason: "the travel time from {name} to itself has to be 0" }
    }
  }
}

spec fn is_square(times: Table) -> Bool {
  every row in times { row.size == times.size }
}

// A place that isn't in the table is as far as can be, so that it's no shortcut either.
pub spec fn time_in(times: Table, from: Place, to: Place) -> Int {
  row = times.get(from) else return day
  row.get(to) else day
}

spec fn is_no_shortcut(times: Table, via: Place) -> Bool {
  every from: Place {
    every to: Place {
      time_in(times, from, to) <= time_in(times, from, via) + time_in(times, via, to)
    }
  }
}

// The places that a drive passes through, in order.
spec data Way { places: List<Place> }

spec fn time_by(times: Table, from: Place, way: Way, to: Place) -> Int {
  decreases way.places.size

  last = way.places.last() else return time_in(times, from, to)
  time_by(times, from, Way { places: way.places[..way.places.size - 1] }, last)
    + time_in(times, last, to)
}

spec fn has_way(times: Table, from: Place, to: Place, seconds: Int) -> Bool {
  any way: Way { time_by(times, from, way, to) == seconds }
}

// Finds the quickest ways, by the Floyd-Warshall algorithm.
pub fn Roads.new(direct: Table) -> Roads {
  proved require is_square(direct)

  // Each drive takes the time of some way that the table gives, and no way is quicker.
  claim every from: Place {
    every to: Place { has_way(direct, from, to, time_in(result.seconds, from, to)) }
  }

  claim every from: Place {
    every to: Place {
      every way: Way {
        time_in(result.seconds, from, to) <= time_by(direct, from, way, to)
      }
    }
  } by {
    no_way_is_quicker(direct, result, from, way, to)
  }

  var seconds = copy direct
  prove every from: Place {
    every to: Place {
      time_by(direct, from, Way { places: [] }, to) == time_in(direct, from, to)
    }
  }

  for via in 0..seconds.size {
    invariant every done in 0..via { is_no_shortcut(seconds, done) }
    invariant every from: Place {
      every to: Place { has_way(direct, from, to, time_in(seconds, from, to)) }
    }

    prove every from: Place {
      every to: Place {
        has_way(direct, from, to, time_in(seconds, from, via) + time_in(seconds, via, to))
      }
    } by {
      ways_join(direct, from, via, to, time_in(seconds, from, via), time_in(seconds, via, to))
    }

    allow_via(edit seconds, via)
  }

  Roads { seconds }
}

// Shortens each drive that's quicker by way of this place.
fn allow_via(edit times: Table, via: Place) {
  proved require is_square(times) and via < times.size
  claim is_square(times) and times.size == (old times).size
  claim every from: Place {
    every to: Place {
      time_in(times, from, to) == min(
        time_in(old times, from, to),
        time_in(old times, from, via) + time_in(old times, via, to),
      )
    }
  }

  onward = copy times[via]
  for edit row in times {
    to_via = row[via]
    row = List.filled_by(row.size, to => min(row[to], to_via + onward[to]))
  }
}

pub fn Roads.between(self, from: Place, to: Place) -> Seconds { @seconds[from][to] }

// A road is closed by giving it a whole day. A drive only takes that long if no way is quicker.
pub fn Roads.is_cut_off(self, from: Place, to: Place) -> Bool { @between(from, to) == day }

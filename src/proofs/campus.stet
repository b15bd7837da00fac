// Lemmas about ways through the travel time table.
part of campus

spec fn is_bounded(times: Table, direct: Table) -> Bool {
  every from: Place {
    every to: Place { time_in(times, from, to) <= time_in(direct, from, to) }
  }
}

proof fn no_way_is_quicker(direct: Table, roads: Roads, from: Place, way: Way, to: Place) {
  require is_bounded(roads.seconds, direct)
  claim time_in(roads.seconds, from, to) <= time_by(direct, from, way, to)

  decreases way.places.size

  if way.places.last() is some(last) {
    no_way_is_quicker(direct, roads, from, Way { places: way.places[..way.places.size - 1] }, last)
  }
}

proof fn times_add(times: Table, from: Place, first: Way, via: Place, second: Way, to: Place) {
  claim time_by(times, from, Way { places: first.places + [via] + second.places }, to)
    == time_by(times, from, first, via) + time_by(times, via, second, to)

  decreases second.places.size

  if second.places.last() is some(last) {
    times_add(
      times,
      from,
      first,
      via,
      Way { places: second.places[..second.places.size - 1] },
      last,
    )
  }
}

proof fn ways_join(times: Table, from: Place, via: Place, to: Place, there: Int, onward: Int) {
  require has_way(times, from, via, there) and has_way(times, via, to, onward)
  claim has_way(times, from, to, there + onward)
  prove every first: Way {
    every second: Way {
      has_way(times, from, to, time_by(times, from, first, via) + time_by(times, via, second, to))
    }
  } by {
    times_add(times, from, first, via, second, to)
  }
}

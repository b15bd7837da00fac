// What a party is told to expect, and when it's worth telling them again.
import ./route { Stop, serves }

// `pickup_at` is none once the party is aboard.
pub data Forecast { pickup_at: Int? = none, arrive_at: Int = 0, is_late: Bool = false }

spec fn misses_promise(stop: Stop, time: Int) -> Bool {
  match stop.action {
    :pickup => time > stop.ride.pickup_by
    :dropoff => time > stop.ride.arrive_by
  }
}

// Returns a forecast for each ride, by number, given when the van reaches each stop.
pub fn for_each_ride(stops: [Stop], times: [Int]) -> Map<Int, Forecast> {
  proved require times.size == stops.size
  claim every number: Int { result.has(number) == serves(stops, number) }
  claim every number, forecast in result {
    forecast.is_late == any at, stop in stops {
      stop.ride.number == number and misses_promise(stop, times[at])
    }
  }

  var forecasts = Map<Int, Forecast>()
  for at, stop in stops {
    invariant every number: Int { forecasts.has(number) == serves(stops[..at], number) }
    invariant every number, so_far in forecasts {
      so_far.is_late == any i in 0..at {
        stops[i].ride.number == number and misses_promise(stops[i], times[i])
      }
    }

    edit forecast = forecasts.get_or_insert(stop.ride.number, Forecast {})
    match stop.action {
      :pickup => forecast.pickup_at = times[at]
      :dropoff => forecast.arrive_at = times[at]
    }

    if times[at] > stop.promise() { forecast.is_late = true }
  }

  forecasts
}

// An overdue van's estimates slip every second, so small changes wait until they've added up.
pub fn Forecast.is_news(self, told: Forecast, threshold: Int) -> Bool {
  pickup_has_moved = match (@pickup_at, told.pickup_at) {
    (some(latest), some(earlier)) => has_moved(latest, earlier, threshold)
    (latest, earlier) => latest != earlier
  }

  pickup_has_moved or has_moved(@arrive_at, told.arrive_at, threshold) or @is_late != told.is_late
}

fn has_moved(latest: Int, earlier: Int, threshold: Int) -> Bool {
  latest != earlier and (latest - earlier).abs() >= threshold
}

// Handing out searches, and finding the best offer when one comes back.
part of dispatch

// All that a search needs, as a copy, so that the vans can move on while it runs.
pub data Search { wish: Wish, plans: List<Route>, revisions: List<Int> }

fn Search.new(wish: Wish, vans: [Van]) -> Search {
  Search { wish, plans: vans.map(van => copy van.plan), revisions: vans.map(van => van.revision) }
}

// Returns the next search to run, whose result goes to `finish_search`. They run one at a time, so
// each sees the offers that were made before it.
pub fn Dispatch.start_search(edit self) -> Search? {
  claim if result is some(next) { @last_search == next }

  if @searching is not none { return none }
  while @queue.pop_front() is some(number) {
    booking = @bookings.get(number) else continue  // It was given up while it waited.
    :waiting(wish) = booking.stage else panic("a ride in the queue is waiting")
    @searching = number
    next = Search.new(wish, @vans)
    @last_search = proof_only(next)
    return next
  }

  none
}

pub fn Dispatch.finish_search(edit self, done: Search, ranked: [Candidate]) {
  require @searching == done.wish.ride.number

  // Given back its own search and `rank`'s answer, it makes the best offer that the vans allow now.
  claim if old @last_search == done
      and is_ranking(ranked, done.plans, @campus.roads, done.wish)
      and (old @bookings).get(done.wish.ride.number) is some(booking)
      and booking.stage is :waiting(wish) {
    any best: (Size, Fit)? {
      is_best_offer(best, old @vans, @campus.roads, wish)
        and has_answered(old self, self, done.wish.ride.number, best)
    }
  }

  number = done.wish.ride.number
  if @bookings.has(number) {
    @answer(number, @best_now(done, ranked))
  } else {
    @searching = none  // It was given up during the search.
  }
}

// The ranking only holds for the vans whose plans are as the search saw them. So this compares the
// cheapest of those with each van that has changed, for better or worse. The ranking includes vans
// that are out of service, since they may be back before the search ends.
fn Dispatch.best_now(self, done: Search, ranked: [Candidate]) -> (Size, Fit)? {
  spec is_sound =
    is_copy_of(done, @vans) and is_ranking(ranked, done.plans, @campus.roads, done.wish)
  claim if is_sound { is_best_offer(result, @vans, @campus.roads, done.wish) }

  cheapest = ranked.first_where(ranking => {
    @vans[ranking.van].is_in_service and @vans[ranking.van].revision == done.revisions[ranking.van]
  })

  var fits = List<(Size, Fit)>()
  for at, van in @vans {
    invariant every (each, fit) in fits {
      each < at
        and @vans[each].is_in_service
        and is_best_fit(fit, @vans[each].plan, @campus.roads, done.wish)
        and is_least_cost(fit.cost, @vans[each].plan, @campus.roads, done.wish)
    }

    invariant every j in 0..fits.size {
      every i in 0..j { fits[i].0 < fits[j].0 }
    }

    invariant every each in 0..at {
      if is_sound
          and @vans[each].is_in_service
          and (cheapest?.van == each or @vans[each].revision != done.revisions[each])
          and has_spot(@vans[each].plan, @campus.roads, done.wish) {
        any found in fits { found.0 == each }
      }
    }

    if not van.is_in_service { continue }
    if cheapest?.van != at and van.revision == done.revisions[at] { continue }
    if search.best_fit(van.plan, @campus.roads, done.wish) is some(fit) { fits.push((at, fit)) }
  }

  fits.min_by(((_, fit)) => fit.cost)
}

# Notes

## Open questions
- **May a resize delay the drop-off of a party whose pickup is already late?** Here it may, if the
  pickup gets no later and the drop-off keeps its promise. Rule 14 is taken a stop at a time.

## Rules that must always hold
1. No held or accepted promise of a pickup or an arrival is broken to fit someone else in, even
   someone who joins a party that's already booked.
2. A van is never planned to carry more people than it has seats, or more wheelchairs than it has
   spaces.
3. Whoever is picked up is dropped off later, by the same van, unless that van breaks down.
4. Once a driver has a next stop, nothing is put ahead of it.
5. A student gets the best offer that keeps every rule, hears `no_van` only if there's none, and
   only rides if they accept in time. One of those rules is that the trip's quickest way takes less
   than a day.
6. Closing leaves nobody behind: the worker keeps going until every accepted ride is finished, even
   a stranded one. A hang-up is a closing.
7. A `position` that shows that a van hasn't moved never makes an estimate earlier. If the van is at
   its next stop, it changes nothing at all.
8. An offer never depends on another student's stop to be on time: taking a ride off a plan makes
   nobody later.
9. An accepted ride is never lost. Until it ends, it's on exactly one van, or it's stranded and no
   van in service has a spot for it.
10. No rescue or cancellation makes another accepted ride miss a promise, and no rescue overfills a
    van or changes a driver's next stop.
11. A van that's out of service holds no offer and gains no stop.
12. A resize that ends in an error changes nothing, and the student still has the ride that they
    had.
13. A driver's list always shows each party at the size that it was last told it has.
14. A resize never leaves another party's stop both later than before and past its promise.
15. A reader that catches up in time loses no message, even after a second signal.
16. A request that's sent after a signal to close never gets an offer.

## Other rules
- The best offer has the least total of the new party's arrival time and the time that it adds to
  other parties' arrivals. A tie goes to the earlier van in the campus file, and the earlier spot.
- Requests are searched for in the order that they came. One whose offer was withdrawn goes first,
  and its longest wait still counts from the request.
- A request is answered from the vans as they are when its search ends.
- A van that's already late takes no new ride, even one that would go after the late stop.
- Held offers take up room. A request that doesn't fit beside them ends as `no_van`, and isn't tried
  again if they're declined.
- A van is parked while its driver's list is empty. A new ride, or an offer that has to move, may
  then go anywhere among its held offers, even ahead of them all. Whoever accepts first becomes its
  next stop.
- Drivers don't see offers. If a driver sets off past an offer's spot, a parked van sets off for
  someone who accepted sooner, or a delay would break its promises there, the offer moves to the
  best spot on that van that keeps them. If there's none, it's withdrawn.
- If a wait or a delay leaves room for only some of a van's offers, an older offer stays and a newer
  one is withdrawn. An offer that replaces another is new. But once a driver has a next stop, an
  offer that has to move never takes the room of one that can stay where it is.
- Not every arrangement of a van's offers is tried. They go back one at a time, so one is sometimes
  withdrawn although there was a way to keep them all.
- An offer can be accepted through the whole second of its `accept_by`.
- Requests that were read before closing still get offers, and those can still be accepted.
- Even with no ride left, a signal doesn't end the night until the input that was waiting has been
  answered, up to the 256 KB that its pipe holds. Looking for that takes a tenth of a second.
- A van that hasn't reported an overdue stop is taken to be running late, a second at a time. A
  report on a stop replaces that guess, and so does a `position`, unless it only shows that the van
  is still at that stop.
- Estimates can move earlier as well as later. The driver decides when a rider is missing.
- A driver may report stops out of turn, apart from a drop-off before its pickup, or a pickup that
  would overfill the van at some later stop.
- Each party gets its own stop and its own time to get on or off, even at the same place.
- After a cancellation, a van's offers stay, move or are withdrawn as after a driver's report. An
  estimate is sent again only if it has moved as far as after any other change.
- A resize may move a van's offers to other spots that keep their promises, as a delay would. If
  that leaves one with no spot, a party that asks for more seats or more wheelchairs is refused.
- A party that only shrinks is never refused for room or time. But if it's the next stop and now
  needs less time, the van may be overdue at once, and so be late and lose its offers.
- A resize sends `resized`, the estimates, the list, and then any withdrawals. Any `moved` comes
  after all of those.
- A stranded party keeps its turn when it's resized, and may take any size that isn't `too_big`,
  even one that only a van that's out of service has room for.
- A stranded ride counts as accepted, so `accept` and `decline` are errors for it.
- Only its two promises limit a rescue that keeps them, as for an offer that has to move. The limit
  on detours applies to a rescue with new promises.
- A rescue is final, even if a better van comes back a moment later. With no longest wait, it may go
  to a parked van that has reported a long delay.
- A breakdown sends `service`, the withdrawals, the empty list, and then `ended` or `stranded` for
  each party, in the order of rescue. Any `moved` comes after all of those.
- A van that's out of service may still report its stops, positions and delays. Only `in_service`
  brings it back.
- Only a request's own trip is checked for a closed road. A van's drive to the pickup is limited by
  the longest wait alone, and a ride may go to a place that has no open way out.
- A time in the campus file, and a van's delays together, can be at most a day. A van or a party can
  have at most 1,000 seats and 1,000 wheelchairs.
- The wall clock is read once, at the start. Setting it later changes no time in the output.
- If nobody reads the output, the worker stops reading its input until someone does. After a second
  signal it leaves any further input unanswered.

# Notes

## Rules that must always hold
1. Nobody loses a promise to someone else. No held or accepted promise of a pickup or an arrival is
   broken to fit in a new ride, a rescued party or someone who joins a booked party, and no resize
   leaves another party's stop both later than before and past its promise. Each stop is judged by
   itself, so a resize may delay the on-time drop-off of a party whose pickup is already late.
2. Nobody depends on another student's stop to be on time. Taking a ride off a plan makes nobody
   later, so no cancellation makes another accepted ride miss a promise.
3. A van is never planned to carry more people than it has seats, or more wheelchairs than it has
   spaces, even for a rescue.
4. Once a driver has a next stop, nothing is put ahead of it, not even a rescue.
5. A student gets the best offer that keeps every rule, hears `no_van` only if there's none, and
   only rides if they accept in time. One of those rules is that the trip's quickest way takes less
   than a day.
6. An accepted ride is never lost. Until it ends, it's on exactly one van, or it's stranded and no
   van in service has a spot for it. Whoever is picked up is dropped off later by the same van,
   unless that van breaks down.
7. Closing leaves nobody behind and lets nobody in. The worker keeps going until every accepted ride
   is finished, even a stranded one, and a request that's sent after a signal to close never gets an
   offer. A hang-up is a closing.
8. A `position` that shows that a van hasn't moved never makes an estimate earlier. If the van is at
   its next stop, it changes nothing at all.
9. A van that's out of service holds no offer and gains no stop.
10. A driver's list always shows each party at the size that it was last told it has. A resize that
    ends in an error changes nothing, and the student still has the ride that they had.
11. A reader that catches up in time loses no message, even after a second signal.

## Other rules
### Requests and offers
- Requests are searched for in the order that they came. One whose offer was withdrawn goes first,
  and its longest wait still counts from the request.
- A van that's already late takes no new ride, even one that would go after the late stop.
- Held offers take up room. A request that doesn't fit beside them ends as `no_van`, and isn't tried
  again if they're declined.
- A van is parked while its driver's list is empty. An offer that has to move may then go anywhere
  among its held offers, even ahead of them all. Whoever accepts first becomes its next stop.
- Drivers don't see offers. If a driver sets off past an offer's spot, a parked van sets off for
  someone who accepted sooner, or a delay would break its promises there, the offer moves to the
  best spot on that van that keeps them. If there's none, it's withdrawn.
- If a wait or a delay leaves room for only some of a van's offers, an older offer stays and a newer
  one is withdrawn. An offer that replaces another is new. But once a driver has a next stop, an
  offer that has to move never takes the room of one that can stay where it is.
- Not every arrangement of a van's offers is tried. They go back one at a time, so one is sometimes
  withdrawn although there was a way to keep them all.
- An offer can be accepted through the whole second of its `accept_by`.
- Requests that were read before closing still get offers, and those can still be accepted.

### Drivers and estimates
- A van that hasn't reported an overdue stop is taken to be running late, a second at a time. A
  report on a stop replaces that guess, and so does a `position`, unless it only shows that the van
  is still at that stop.
- Estimates can move earlier as well as later. The driver decides when a rider is missing.
- A driver may report stops out of turn, but not a drop-off before its pickup.
- Each party gets its own stop and its own time to get on or off, even at the same place.
- A van that's out of service may still report its stops, positions and delays. Only `in_service`
  brings it back.

### Resizes and rescues
- A resize may move a van's offers to other spots that keep their promises, as a delay would.
- If a party that shrinks is the next stop and now needs less time, the van may be overdue at once,
  and so be late and lose its offers.
- A stranded party keeps its turn when it's resized, and may take a size that only a van that's out
  of service has room for.
- A stranded ride counts as accepted, so `accept` and `decline` are errors for it.
- Only its two promises limit a rescue that keeps them, as for an offer that has to move. The limit
  on detours applies to a rescue with new promises.

### The order of messages
- A change to a van sends any `confirmed`, `moved`, `resized`, `service` or `ended` of its own, then
  the estimates, the list, and any withdrawals. But when it's only the passing time that changes a
  van, the withdrawals come first.
- A breakdown sends `service`, the withdrawals, the empty list, and then `ended` or `stranded` for
  each party, in the order of rescue.
- A rescue that a line makes possible comes after all of that line's own messages.

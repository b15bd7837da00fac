// The end of the night.
part of dispatch

// Stops taking requests. Those that came earlier still get their offers, and may accept them.
pub fn Dispatch.close(edit self) {
  if @phase is not :open { return }
  @phase = :closing
  @output.push(:closing)
}

pub fn Dispatch.end_input(edit self) { @phase = :cut_off }

// Whether there's nothing left to wait for.
pub fn Dispatch.is_finished(self) -> Bool {
  // Nobody is left without an answer. Unless the input has ended, nobody is left at all.
  claim if result {
    every _, booking in @bookings { booking.stage is not :waiting(_) }
  }

  claim if result and @phase is not :cut_off {
    @phase is :closing
      and @bookings.is_empty()
      and every van in @vans { van.route.stops.is_empty() }
  }

  // And the worker doesn't wait for nothing.
  claim if @phase is not :open
      and @queue.is_empty()
      and @searching is none
      and @stranded.is_empty()
      and (every van in @vans { van.plan.stops.is_empty() }) {
    result
  }

  match @phase {
    :open => false
    :closing => @bookings.is_empty()
    :cut_off => @queue.is_empty() and @searching is none
  }
}

// Ends the rides that are left, so that everyone gets a last message. Returns the names of those
// that had been accepted, which someone now has to see to.
pub fn Dispatch.shut_down(edit self) -> List<Text> {
  claim @bookings.is_empty()
  claim every _, booking in old @bookings {
    not booking.stage.was_accepted() or result.has(booking.name)
  }

  @vans.clear()
  @stranded.clear()
  @searching = none
  var unfinished = List<Text>()
  numbers = @bookings.keys().sorted()
  for at, number in numbers {
    invariant @vans.is_empty() and @searching is none
    invariant every each, booking in old @bookings {
      @bookings.get(each) == booking
        or (not @bookings.has(each)
          and (not booking.stage.was_accepted() or unfinished.has(booking.name)))
    }

    invariant every left, _ in @bookings { numbers[at..].has(left) }

    booking = @bookings[number]
    if booking.stage.was_accepted() {
      unfinished.push(booking.name)
      @output.push(end(edit @bookings, number, :unfinished))
    } else {
      @output.push(end(edit @bookings, number, :closed))
    }
  }

  unfinished
}

// The passing time, which expires offers and makes quiet vans later.
part of dispatch

pub fn Dispatch.set_time(edit self, now: Int) {
  claim @now == max(old @now, now)

  if now <= @now { return }

  numbers = @bookings.keys()
  for at, number in numbers {
    invariant every other, booking in @bookings {
      if booking.stage is :offered(hold) and now > hold.accept_by { numbers[at..].has(other) }
    }

    if @bookings[number].stage is :offered(hold) and now > hold.accept_by {
      @release(number, :expired)
    }
  }

  for van in 0..@vans.size {
    invariant @now == old @now

    @catch_up(van, now)
  }

  @now = now
}

fn Dispatch.catch_up(edit self, van: Size, now: Int) {
  proved require now >= @now
  claim leaves_rides_alone(old self, self)
  claim @now == old @now and @vans[van].route.is_up_to_date(@campus.roads, now)
  claim every at, other in old @vans { at == van or @vans[at].route == other.route }
  claim every number, booking in @bookings {
    booking.stage is not :offered(_) or (old @bookings).get(number) == booking
  }

  displaced = @vans[van].catch_up(@campus.roads, now)
  follow_up(edit @bookings, edit @queue, edit @output, @campus, @vans, van, :time_passed, displaced)
  proof follow_up_restores_agreement(old self, @vans, @bookings, van, displaced, none)
}

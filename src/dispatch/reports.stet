// What drivers and trackers report about a van, apart from a breakdown.
part of dispatch

fn Dispatch.report(edit self, van: Size, report: Report) {
  claim adds_no_stops(old @vans, @vans)
  claim if report is :delayed(_) | :passing(_) | :starting(_) { has_same_lists(old @vans, @vans) }
  claim every at, other in old @vans { at == van or @vans[at].route == other.route }
  claim every number: Int {
    if is_owed(old @bookings, number) and report.ended_ride() != number {
      is_owed(@bookings, number)
    }
  }

  claim if fails { identical(self, old self) }

  if report is :delayed(seconds) and @vans[van].route.leaves + seconds > @now + day {
    fail Rejected { message: "a van's delays can't add up to more than a day" }
  }

  displaced = @vans[van].report(@campus.roads, report, @now) catch mismatch {
    fail Rejected { message: mismatch.message }
  }

  prove every number in displaced { offered_van(@bookings, number) == van }
  prove if report is :finished(number, :dropoff) | :missing(number) {
    report.ended_ride() == number and accepted_van(@bookings, number) == van
  }

  match report {
    :finished(number, :dropoff) => @output.push(end(edit @bookings, number, :arrived))
    :missing(number) => @output.push(end(edit @bookings, number, :no_show))
    :finished(_, :pickup) | :delayed(_) | :passing(_) | :starting(_) => {}
  }

  prove every number: Int {
    @bookings.get(number)
      == if report.ended_ride() == number { none } else { (old @bookings).get(number) }
  }

  prove every stop in @vans[van].route.stops {
    report.ended_ride() != stop.ride.number
      and not displaced.has(stop.ride.number)
      and accepted_van(@bookings, stop.ride.number) == van
  }

  withdrawals = requeue(edit @bookings, edit @queue, displaced)
  proof one_van_changed(old @vans, old @bookings, @vans, @bookings, van)
  @announce(van, has_new_stops: report is :finished(_, _) | :missing(_))
  @output.append(withdrawals)
}

fn Dispatch.leave_service(edit self, van: Size) {
  claim not @vans[van].is_in_service
  claim every at, other in old @vans { @vans[at].route == other.route }

  if not @vans[van].is_in_service { return }
  @announce_service(van, in_service: false)
  displaced = @vans[van].leave_service()
  @output.append(requeue(edit @bookings, edit @queue, displaced))
  proof one_van_changed(old @vans, old @bookings, @vans, @bookings, van)
}

fn Dispatch.enter_service(edit self, van: Size, place: Place) {
  if not @vans[van].is_in_service { @announce_service(van, in_service: true) }
  @vans[van].enter_service()
  @report(van, :starting(place))
}

fn Dispatch.announce_service(edit self, van: Size, in_service: Bool) {
  @output.push(:service(messages.Service { van: @campus.vehicles[van].name, in_service }))
}

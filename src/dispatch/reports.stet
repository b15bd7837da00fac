// What drivers and trackers report about a van, apart from a breakdown.
part of dispatch

fn Dispatch.report(edit self, van: Size, report: Report) {
  claim adds_no_stops(old @vans, @vans)
  claim if report is :delayed(_) | :passing(_) | :starting(_) { has_same_lists(old @vans, @vans) }
  claim every at, other in old @vans { at == van or @vans[at].route == other.route }
  claim ends_no_ride(old @bookings, @bookings, report.ended_ride())
  claim if fails { identical(self, old self) }

  if report is :delayed(seconds) and @vans[van].route.leaves + seconds > @now + day {
    fail Rejected { message: "a van's delays can't add up to more than a day" }
  }

  displaced = @vans[van].report(@campus.roads, report, @now) catch mismatch {
    fail Rejected { message: mismatch.message }
  }

  if ending_of(report) is some((number, outcome)) {
    @output.push(end(edit @bookings, number, outcome))
  }

  spec ended = report.ended_ride()
  prove every number in displaced {
    offered_van(old @bookings, number) == van and ended != number
  }

  change = change_of(report)
  follow_up(edit @bookings, edit @queue, edit @output, @campus, @vans, van, change, displaced)
  proof follow_up_restores_agreement(old self, @vans, @bookings, van, displaced, ended)
}

// The ride that a report ends, and how.
table ending_of(report: Report) -> (Int, Outcome)? {
  :finished(number, :dropoff) => (number, :arrived)
  :missing(number)            => (number, :no_show)
  :finished(_, :pickup) or :delayed(_) or :passing(_) or :starting(_) => none
}

table change_of(report: Report) -> Change {
  :finished(_, _) or :missing(_)             => :new_stops
  :delayed(_) or :passing(_) or :starting(_) => :new_times
}

fn Dispatch.leave_service(edit self, van: Size) {
  claim leaves_rides_alone(old self, self)
  claim not @vans[van].is_in_service
  claim every at, other in old @vans { @vans[at].route == other.route }

  if not @vans[van].is_in_service { return }
  @announce_service(van, in_service: false)
  displaced = @vans[van].leave_service()
  follow_up(edit @bookings, edit @queue, edit @output, @campus, @vans, van, :no_service, displaced)
  proof follow_up_restores_agreement(old self, @vans, @bookings, van, displaced, none)
}

fn Dispatch.enter_service(edit self, van: Size, place: Place) {
  claim ends_no_ride(old @bookings, @bookings, none) and has_same_lists(old @vans, @vans)

  if not @vans[van].is_in_service { @announce_service(van, in_service: true) }
  @vans[van].enter_service()
  @report(van, :starting(place))
}

fn Dispatch.announce_service(edit self, van: Size, in_service: Bool) {
  claim leaves_rides_alone(old self, self)

  @output.push(:service(messages.Service { van: @campus.vehicles[van].name, in_service }))
}

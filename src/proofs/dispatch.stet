// Lemmas about how the bookings follow the vans.
part of dispatch

// A change to one van, and to no booking that's on another, leaves the other vans in agreement.
proof fn one_van_changed(
  vans: [Van],
  bookings: Bookings,
  new_vans: [Van],
  new_bookings: Bookings,
  changed: Int,
) {
  require 0 <= changed < vans.size and new_vans.size == vans.size
  require every at, van in vans { at == changed or identical(new_vans[at], van) }
  require every at, van in vans { has_only_its_own(van, at, bookings) }
  require every number: Int {
    if offered_van(bookings, number) is some(at) and at != changed {
      offered_van(new_bookings, number) == at
    }
  }

  require every number: Int {
    if accepted_van(bookings, number) is some(at) and at != changed {
      accepted_van(new_bookings, number) == at
    }
  }

  require every number, _ in new_vans[changed].held { offered_van(new_bookings, number) == changed }
  require every stop in new_vans[changed].route.stops {
    accepted_van(new_bookings, stop.ride.number) == changed
  }

  require every number, booking in new_bookings {
    match booking.stage {
      :waiting(_) | :stranded => true
      :offered(hold) if hold.van == changed => new_vans[changed].held.get(number) == hold.ride
      :accepted(at, _) if at == changed => serves(new_vans[changed].route.stops, number)
      else => has_its_place(booking.stage, number, vans)
    }
  }

  claim every at, van in new_vans { has_only_its_own(van, at, new_bookings) }
  claim every number, booking in new_bookings { has_its_place(booking.stage, number, new_vans) }
}

// A van has changed, one ride may have joined or left its list, and `follow_up` has done the rest.
proof fn follow_up_restores_agreement(
  before: Dispatch,
  vans: [Van],
  bookings: Bookings,
  changed: Int,
  displaced: [Int],
  subject: Int?,
) {
  require 0 <= changed < vans.size and vans.size == before.vans.size
  require every at, van in before.vans { at == changed or identical(vans[at], van) }
  require every number in displaced { before.vans[changed].held.has(number) }
  require every number: Int {
    subject == number or is_followed_up(before.bookings, bookings, displaced, number)
  }

  require every number: Int {
    vans[changed].held.get(number)
      == if subject == number or displaced.has(number) {
        none
      } else {
        before.vans[changed].held.get(number)
      }
  }

  require every number: Int {
    subject == number
      or serves(vans[changed].route.stops, number)
        == serves(before.vans[changed].route.stops, number)
  }

  require if subject is some(number) {
    (offered_van(before.bookings, number) else accepted_van(before.bookings, number) else changed)
        == changed
      and if serves(vans[changed].route.stops, number) {
        accepted_van(bookings, number) == changed
      } else {
        not bookings.has(number)
      }
  }

  claim every at, van in vans { has_only_its_own(van, at, bookings) }
  claim every number, booking in bookings { has_its_place(booking.stage, number, vans) }

  prove has_only_its_own(before.vans[changed], changed, before.bookings)
  prove every number in displaced { offered_van(before.bookings, number) == changed }

  one_van_changed(before.vans, before.bookings, vans, bookings, changed)
}

// Rules that follow from Dispatch's claims. Unlike the lemmas in proofs/, they're here for the
// reader, and no other proof needs them.
part of dispatch

// Once there's nobody to rescue, no van in service has a spot for a stranded party, on any terms.
pub proof fn the_stranded_have_no_spot(
  night: Dispatch,
  number: Int,
  van: Size,
  wish: Wish,
  spot: Spot,
) {
  require night.has_nobody_to_rescue() and van < night.vans.size and night.vans[van].is_in_service
  require night.stranded.get(number) is some(party) and wish.ride.party == party.ride.party
  claim not is_allowed(night.vans[van].plan, night.campus.roads, wish, spot)

  if is_allowed(night.vans[van].plan, night.campus.roads, wish, spot) {
    a_spot_needs_time(night.vans[van].plan, night.campus.roads, wish.ride, spot)
    a_spot_needs_room(night.vans[van].plan, wish.ride, spot)
  }
}

// This is why a rescue that keeps its promises can be limited to the time from now to its arrival.
pub proof fn nobody_new_is_picked_up_before_now(
  night: Dispatch,
  van: Size,
  wish: Wish,
  spot: Spot,
) {
  require van < night.vans.size and is_allowed(night.vans[van].plan, night.campus.roads, wish, spot)

  spec plan = night.vans[van].plan
  spec stops = with_ride(plan.stops, wish.ride, spot)
  claim reaches(plan, night.campus.roads, stops, spot.pickup) >= night.now

  prove every at in 1..stops.size {
    reaches(plan, night.campus.roads, stops, at)
      >= reaches(plan, night.campus.roads, stops, 0) + stops[0].ride.stop_seconds
  }
}

pub proof fn no_ride_is_on_two_vans(night: Dispatch, number: Int, one: Size, other: Size) {
  require one < other < night.vans.size
  claim not (serves(night.vans[one].plan.stops, number)
    and serves(night.vans[other].plan.stops, number))
}

// So `keeps_sizes` says something of every ride that hasn't ended.
pub proof fn every_party_has_a_size(night: Dispatch, number: Int) {
  require night.bookings.has(number)
  claim any party: Room { has_size(night, number, party) }

  match night.bookings[number].stage {
    :waiting(wish) => prove has_size(night, number, wish.ride.party)
    :offered(hold) => prove has_size(night, number, hold.wish.ride.party)
    :stranded => prove has_size(night, number, night.stranded[number].ride.party)
    :accepted(van, _) => {
      stops = night.vans[van].route.stops
      at = stops.find_where(stop => stop.ride.number == number) else return
      prove has_size(night, number, stops[at].ride.party)
    }
  }
}

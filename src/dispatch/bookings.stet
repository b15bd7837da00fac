// What's kept about each ride until it ends.
part of dispatch

// A `Wish` has the limits on any offer, and lasts until one is accepted. From then on, the ride
// itself is only kept in its van's stops, or in its `Stranded` entry. `told` is the last forecast
// that was sent.
type Stage = waiting(Wish) | offered(Hold) | accepted(van: Size, told: Forecast?) | stranded

fn Stage.was_accepted(self) -> Bool { self is :accepted(_, _) | :stranded }

// `ride` has the promises that were offered. `wish` is for the next search, if the offer is
// withdrawn.
data Hold { van: Size, ride: Ride, accept_by: Int, wish: Wish }

data Booking { name: Text, stage: Stage, offer_count: Int = 0 }
type Bookings = Map<Int, Booking>

// The error for a change that a party may only ask for until it's picked up.
const already_aboard = "that rider has already been picked up"

// This runs partway through a change, while the bookings and the vans disagree, so it can't be
// given the whole Dispatch. It returns what the student is to be told.
fn end(edit bookings: Bookings, number: Int, outcome: Outcome) -> Output {
  booking = bookings.swap_remove(number) else panic("a ride only ends once")
  :ended(messages.Ending { ride: booking.name, outcome })
}

// What's kept about each ride until it ends.
part of dispatch

// An accepted ride keeps the forecast that its party was last sent.
type Stage = waiting | offered(Hold) | accepted(van: Size, told: Forecast?) | stranded

fn Stage.was_accepted(self) -> Bool { self is :accepted(_, _) | :stranded }

data Hold { van: Size, ride: Ride, accept_by: Int }

// `wish` has the limits on any offer, which stay the same if an offer has to be replaced. Once the
// ride is accepted, only its party is kept up to date.
data Booking { name: Text, wish: Wish, stage: Stage = :waiting, offer_count: Int = 0 }
type Bookings = Map<Int, Booking>

// The error for a change that a party may only ask for until it's picked up.
const already_aboard = "that rider has already been picked up"

// This runs partway through a change, while the bookings and the vans disagree, so it can't be
// given the whole Dispatch. It returns what the student is to be told.
fn end(edit bookings: Bookings, number: Int, outcome: Outcome) -> Output {
  booking = bookings.swap_remove(number) else panic("a ride only ends once")
  :ended(messages.Ending { ride: booking.name, outcome })
}

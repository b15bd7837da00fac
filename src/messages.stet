// What the worker reads and writes. Each message is a line of JSON, whose "type" names its case.
import json { Json }
import time { Timestamp }
import ./campus { Count, Name, Seconds }
import ./route { Action }

pub type Input =
  | request(Request)
  | accept(Acceptance)
  | decline(RideName)
  | cancel(RideName)
  | resize(PartySize)
  | picked_up(StopReport)
  | dropped_off(StopReport)
  | no_show(StopReport)
  | position(Position)
  | delay(Delay)
  | off_duty(VanName)
  | breakdown(Position)
  | in_service(Position)
  | close

pub data Request { ride: Name, from: Text, to: Text, seats: Count, wheelchairs: Count = 0 }

// It names the offer, so that an answer to a withdrawn offer isn't taken as one to its replacement.
pub data Acceptance { ride: Text, offer: Int }
pub data RideName { ride: Text }
pub data PartySize { ride: Text, seats: Count, wheelchairs: Count = 0 }
pub data VanName { van: Text }
pub data StopReport { van: Text, ride: Text }
pub data Position { van: Text, place: Text }
pub data Delay { van: Text, seconds: Seconds }

pub Input is Json { tag = :member("type") }

pub type Output =
  | offer(Offer)
  | withdrawn(Withdrawal)
  | confirmed(Confirmation)
  | resized(Resized)
  | estimate(Estimate)
  | stops(StopList)
  | service(Service)
  | stranded(Stranding)
  | moved(Confirmation)
  | ended(Ending)
  | error(BadLine)
  | closing

// A time that ends in _at is an estimate, and one that ends in _by is a promise or a deadline.
pub data Offer {
  ride: Text,
  offer: Int,
  van: Text,
  pickup_at: Timestamp,
  pickup_by: Timestamp,
  arrive_at: Timestamp,
  arrive_by: Timestamp,
  accept_by: Timestamp,
}

pub data Withdrawal { ride: Text, offer: Int }
pub data Confirmation { ride: Text, van: Text, pickup_by: Timestamp, arrive_by: Timestamp }
pub data Resized { ride: Text, seats: Count, wheelchairs: Count }

// `pickup_at` is left out once the party is aboard. `late` means that a promise will be missed.
pub data Estimate { ride: Text, pickup_at: Timestamp?, arrive_at: Timestamp, late: Bool }

// A driver's whole list, which replaces the one before.
pub data StopList { van: Text, stops: List<ListedStop> }

pub data ListedStop {
  action: Action,
  ride: Text,
  place: Text,
  seats: Count,
  wheelchairs: Count,
  at: Timestamp,
}

pub data Service { van: Text, in_service: Bool }
pub data Stranding { ride: Text, place: Text }

// The last message about a ride. Every request that isn't an error gets exactly one.
pub data Ending { ride: Text, outcome: Outcome }

pub type Outcome =
  | too_big
  | no_van
  | closed
  | declined
  | expired
  | canceled
  | no_show
  | arrived
  | unfinished

pub data BadLine { line: Int, message: Text }

pub Output is Json { tag = :member("type") }

// Why a line of input was ignored.
pub data Rejected { message: Text }

pub fn decode(line: [u8]) -> Input {
  json.decode_strict<Input>(line) catch e { fail Rejected { message: "{e}" } }
}

pub fn encode(output: Output) -> Text { json.encode(output) }

pub fn stamp(seconds: Int) -> Timestamp { Timestamp.of(Moment.from_seconds(seconds)) }

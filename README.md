# Night shuttle
A worker that fits ride requests into the routes of moving campus vans. It tries each new pickup
and drop-off at every place in every van's route, and holds the best offer for the student to
accept. Nothing goes ahead of a driver's next stop, but while a driver's list is empty, a ride may go
ahead of every offer that the van holds. The search runs on its own thread, so drivers' reports are
handled while it goes on. A van that changes meanwhile is looked at again before the answer is sent.

    stet build
    demo/night.sh | tmp/main demo/campus.json

## The campus file
[demo/campus.json](demo/campus.json) is an example. It has the `places`, the `vans`, and
`travel_seconds`, with a row for each place to leave from. The `policy` is optional.

| In `policy` | Default | Meaning |
|-|-:|-|
| `hold_seconds` | 30 | How long a student has to accept |
| `max_wait_seconds` | 1200 | The longest from a request to the pickup that's offered |
| `max_detour_seconds` | 600 | How much longer than the direct trip an offer may be |
| `slack_seconds` | 300 | How much later than its estimate a promise is. At least `hold_seconds` |
| `stop_seconds` | 30 | For a party to get on or off |
| `wheelchair_seconds` | 90 | On top of that, for each wheelchair |
| `update_seconds` | 30 | How far an estimate moves before it's sent again |

## Messages
Each message is a line of JSON with a `type`. These come on standard input:

| Type | Fields | Meaning |
|-|-|-|
| `request` | `ride`, `from`, `to`, `seats`, and optionally `wheelchairs` | `ride` is a name that's new tonight. A wheelchair doesn't take a seat |
| `accept` | `ride`, `offer` | Takes the offer with that number |
| `decline` | `ride` | Gives up a request or its offer |
| `picked_up`, `dropped_off`, `no_show` | `van`, `ride` | The van is leaving that stop |
| `position` | `van`, `place` | The van is there now |
| `delay` | `van`, `seconds` | The van will be that much later than was thought |
| `close` | | Take no more requests |

These go to standard output. Times are in UTC. One that ends in `at` is an estimate, and
`pickup_by` and `arrive_by` are promises.

| Type | Fields | Meaning |
|-|-|-|
| `offer` | `ride`, `offer`, `van`, `pickup_at`, `pickup_by`, `arrive_at`, `arrive_by`, `accept_by` | Room is held until `accept_by` |
| `withdrawn` | `ride`, `offer` | The van can't keep that offer now, and another is being looked for |
| `confirmed` | `ride`, `van`, `pickup_by`, `arrive_by` | The ride is on the driver's list |
| `estimate` | `ride`, `pickup_at` until they're aboard, `arrive_at`, `late` | `late` means that a delay will break a promise |
| `stops` | `van`, `stops` | The driver's whole list. A stop has `action`, `ride`, `place`, `seats`, `wheelchairs` and `at` |
| `ended` | `ride`, `outcome` | `arrived`, `no_show`, `declined`, `expired`, `no_van`, `too_big`, `closed` or `unfinished` |
| `closing` | | New requests now end as `closed` |
| `error` | `line`, `message` | That line was ignored |

## Closing
After `close`, SIGTERM or Ctrl-C, the worker goes on until every accepted ride is finished, and
exits with 0. At a second signal or the end of its input it can't wait for them, so it names any
that are left, and then exits with 1. It exits with 2 for a bad campus file or unreadable input, and
3 if output was lost. Nothing is saved between runs.

## What's proved
These hold for every route, in src/route.stet and src/van.stet:
- A route never needs more seats or wheelchair spaces than its van has.
- Every pickup has its drop-off later in the same route.
- After a ride is inserted, the travel time table gets the van to every stop by its promise. That
  and the seats are checked on every insertion. The check is proved to be right, and to refuse
  nothing that keeps the rules.
- Only accepting an offer adds stops to a driver's list. Only a driver's report on a stop removes
  any, or changes the next one.
- No offer is held ahead of a driver's next stop. While the driver has none, the front of the van's
  plan is as open to a new ride as any other spot.

The rest is only tested: that a student gets the best offer and hears `no_van` only if there's none
(against trying every spot in every van), that a parked van keeps its older offers, that offers are
held and expire, that a ride is on just one van, that the messages match the routes, and that
closing waits for every ride. The tests include random nights, and the built program with 50 vans,
400 places and 5,000 requests.

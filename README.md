# Night shuttle
This program dispatches a university's night vans. A student asks for a ride, and it offers them a
van, a pickup time and an arrival time, without breaking a promise to anyone else. If they accept,
it sends the driver a new list of stops. It keeps everyone's estimates up to date as drivers report
their progress, and at closing it keeps going until every accepted ride is finished.

It's a command, called the *worker* here, that runs for one night. It reads messages from students
and drivers on standard input, and writes its answers on standard output, one line of JSON each.

## Try it
Run this from the top of the project. Ann asks for a ride and accepts the offer. Then the driver of
the van named owl picks her up and drops her off.

    stet build
    {
      echo '{"type":"request","ride":"ann","from":"library","to":"union","seats":1}'
      sleep 1
      echo '{"type":"accept","ride":"ann","offer":1}'
      echo '{"type":"picked_up","van":"owl","ride":"ann"}'
      echo '{"type":"dropped_off","van":"owl","ride":"ann"}'
    } | tmp/main demo/campus.json

The pause lets the offer come before she accepts it. The worker prints these eight lines and exits
with 0. Your times will differ, since they come from the clock.

    {"type":"offer","ride":"ann","offer":1,"van":"owl","pickup_at":"2027-01-09T16:12:09Z","pickup_by":"2027-01-09T16:17:09Z","arrive_at":"2027-01-09T16:14:09Z","arrive_by":"2027-01-09T16:19:09Z","accept_by":"2027-01-09T16:10:39Z"}
    {"type":"confirmed","ride":"ann","van":"owl","pickup_by":"2027-01-09T16:17:09Z","arrive_by":"2027-01-09T16:19:09Z"}
    {"type":"estimate","ride":"ann","pickup_at":"2027-01-09T16:12:10Z","arrive_at":"2027-01-09T16:14:10Z","late":false}
    {"type":"stops","van":"owl","stops":[{"action":"pickup","ride":"ann","place":"library","seats":1,"wheelchairs":0,"at":"2027-01-09T16:12:10Z"},{"action":"dropoff","ride":"ann","place":"union","seats":1,"wheelchairs":0,"at":"2027-01-09T16:14:10Z"}]}
    {"type":"estimate","ride":"ann","arrive_at":"2027-01-09T16:11:40Z","late":false}
    {"type":"stops","van":"owl","stops":[{"action":"dropoff","ride":"ann","place":"union","seats":1,"wheelchairs":0,"at":"2027-01-09T16:11:40Z"}]}
    {"type":"ended","ride":"ann","outcome":"arrived"}
    {"type":"stops","van":"owl","stops":[]}

The first line offers Ann a pickup in two minutes, and promises it within seven. The next three
answer her accept: they confirm the ride, tell her when to expect the van, and give the driver both
of her stops. Two more follow her pickup, and the last two end her ride and empty the driver's list.

For a longer night, with a shared van, a delay and a missing rider, run
`demo/night.sh | tmp/main demo/campus.json`.

The rest of this page gives [what's proved and what's only tested](#whats-proved), the
[limits](#limits) that an operator should know, and then the reference: the
[campus file](#the-campus-file), the [messages](#messages), [resizing](#resizing),
[breakdowns](#breakdowns), [closing](#closing) and [the code](#the-code).

## How a ride is chosen
A van's *list* is the accepted stops that its driver sees. Its *plan* is that list with the offers
that it's holding fitted in. The worker tries a new pickup and drop-off at every spot in every van's
plan, and keeps those that break no promise and don't overfill the van. Nothing goes ahead of a
driver's next stop, but while a list is empty, a ride may go ahead of every offer that the van
holds.

The best spot has the least total of the new party's arrival time and the time that it adds to other
parties' arrivals. A tie goes to the earlier van in the campus file, and then to the earlier spot.
Drivers' reports are still handled during a search, and the answer comes from the vans as they are
when it ends.

## What's proved
The compiler proves each of these rules of the code that carries it out, for every input. That a
line reaches the right code, and that its answer is written out correctly, is mostly only tested, as
the second list says.
- **Drives.** Each drive takes the time of the quickest way through the table. So taking a stop off
  a plan makes no other stop later.
- **Closed roads.** A request whose quickest way takes the full 86400 is never searched for, offered
  a ride or booked.
- **Seats.** No list or plan needs more seats or wheelchair spaces than the campus file gives its
  van.
- **One van.** Every pickup has its drop-off later on the same van, a drop-off isn't taken before
  its pickup, and no ride is on two vans.
- **Held offers.** A plan has every stop of the list, in order, both stops of every held offer, and
  nothing else. While a van holds an offer, it's due at every stop of its plan by that stop's
  promise. Fitting a van's offers back in after a change moves or withdraws none of them if they all
  still fit where they were. An offer that's declined, is canceled or expires never moves or
  withdraws another.
- **Accepting.** Only accepting an offer, or a rescue, adds stops to a list. The offer has to be the
  latest, and its time can't be up. The list gains just that ride, with the promises that were
  offered, and every stop on it is then on time. A student who accepts the offer that's being held
  always gets the ride.
- **The next stop.** Until the worker shuts down, a stop only leaves a list, and a driver only gets
  a different next stop, by a report on a stop, a cancellation or a breakdown. A report takes away
  just that stop, or both of a missing rider's. No offer is held ahead of a driver's next stop.
- **Canceling.** A ride that hasn't ended can always be canceled, unless its party is aboard. Every
  other accepted ride keeps its stops, and none of those is then any later. But canceling an
  accepted ride can cost someone a held offer.
- **Resizing.** A resize that's refused changes nothing. One that's made tells the party its new
  size. Every list keeps its stops, their order and their promises, and only that party's size and
  its time to get on and off change. The party then has that size, whether it's on a list or
  stranded, and nothing but a resize changes a party's size.
- **Who may resize.** Only an accepted party that isn't aboard may, to a size that some van has room
  for. Such a party is never refused if it's stranded or only shrinks.
- **Others on a resized party's van.** No offer is withdrawn for a party that grows, and none moves
  if the plan works at the new size. A stop on the list that was on time stays so. The one exception
  is the party's own pickup, if that's next and a shorter time to get on leaves it overdue. No other
  party's late stop gets any later.
- **Out of service.** A van that's out of service holds no offer and gains no stop.
- **No ride is lost.** Until it ends, an accepted ride is on exactly one van or is stranded. It only
  ends by its drop-off, its no-show, its cancellation, the worker shutting down, or a breakdown at
  its destination with the party aboard. Between messages, a party is only left stranded if every
  van in service is late, or too small for it.
- **Rescues.** A rescue gets the van and the promises that "Breakdowns" gives. It takes no stop off
  a list and changes no driver's next one, and every stop on that van's list is then on time.
- **The best offer.** A search ends with an offer of the best spot that keeps every rule, among all
  the vans in service as they are then, or with `no_van` if there's no such spot. A student who's
  waiting for an offer is always in the queue or being searched for.
- **Delays.** A van whose `position` is where it already was reaches no stop on its list sooner. If
  its next stop is there too, its times and its offers stay just as they were. If not, it leaves at
  the later of now and when it was going to. Any other position, a report on a stop or `in_service`
  ends its delay. A cancellation doesn't.
- **Lateness.** A ride counts as late exactly when its pickup or its drop-off is expected after its
  promise.
- **Closing.** The night isn't over while anyone is waiting for a search. Unless the input has
  ended, it isn't over while any offer is held, any driver has a stop left or anyone is stranded.
  Shutting down names every accepted ride that's left.

Seats and promises are **checked as it runs,** on every insertion. That check is proved to be right,
and to refuse nothing that keeps the rules. It's also checked as it runs that a search's result is
for the ride that's being searched for, and that a van that's on time and large enough does have a
spot for a stranded party. The proofs are about calls that return, so they don't rule out a crash.

The proofs stop short of these, which are **only tested:**
- Reading the campus file or a line, finding the van, the ride and the places that it names, and
  handing its values to the right code, so that a `cancel` is handled as a cancellation, and so on.
- What the messages say and when they're sent, apart from a search's `no_van`, `resized`, and an
  offer's van and promises. That includes each party's size in `stops`, and `late` in an estimate.
- The tasks that read, write and handle signals: that they keep the time up to date, hand each
  search back unchanged with its ranking, lose no message without saying so, wait for the reader
  after a second signal, and close the service at a signal ahead of any later line. Also that they
  keep going until the night is over, a second signal comes or output is lost, and the exit code.
- The limits that a request gets from the policy, which requests end at once as `closed`, `too_big`
  or `no_van`, and the order of searches and of rescues.
- That `in_service` brings a van back, and that a party that gets off where it was going isn't
  stranded.
- That an accepted or rescued ride joins the list at the very spot that was found for it.
- That a stranded party keeps its place and its old promises while it waits, and that if it's
  resized, its rescue allows the new time to get on and off.
- That a party on a van may grow whenever "Resizing" allows it, that a resize keeps the van's delay,
  and the order of a resize's errors.
- Where a van is taken to be after a stop, and how the passing time makes it later.
- How long an offer is held, and when a plan no longer works, which offers stay and where they move.

The tests include random nights, and the built program with 50 vans, 400 places and 5,000 requests,
with 25 breakdowns or 3,000 resizes among them, and with 1,000 places. A random night draws its own
policy, and has drivers report out of turn. Some also have closed roads, cancellations, breaks,
breakdowns and resizes. Every answer, rescue, resize, list and estimate is checked against a model
that tries every way and every spot, and keeps its own time for each van. Signals are tested behind
backlogs and stalled readers of many sizes, both in simulated time and on the built program.

## Limits
**Messages that cross or come late**
- A pickup that crosses with a `cancel` leaves a party aboard that the worker doesn't know of. The
  driver's `picked_up` is an error, and those seats may be offered to someone else.
- If nobody reads the output, the worker stops reading its input until someone does. Time still
  passes, so an `accept` that was sent in time can expire unread.
- A request that comes after the last ride of a closing night may get no answer, since the worker
  may have exited.
- A pickup out of turn is an error if it would overfill the van at a later stop, even if the party
  is really aboard.

**Stopping**
- Nothing is saved between runs. A worker that's killed forgets every ride, and tells nobody.
- After a second signal, any further input goes unanswered. One order to stop can count as two
  signals under `timeout`, which signals both the worker and its process group.
- With no ride left, a signal still waits for the input that was ahead of it to be answered, but
  only for the 256 KB that a pipe holds. Looking for that input takes a tenth of a second.

**Roads and estimates**
- Only a request's own trip is checked for a closed road. A van's drive to the pickup is limited by
  the longest wait alone, a ride may go to a place that has no open way out, and a stranded party
  may be rescued down a closed road.
- A tracker that flickers between two places ends a delay, so estimates can then be too early.
- After a `cancel`, a van is taken to be at its last known place. One that turns around needs to
  send a `position` for good estimates.
- The wall clock is read once, at the start. Setting it later changes no time in the output.

**Rescues**
- A van that's late, even by a second, rescues nobody.
- A rescue is final, even if a better van comes back a moment later. It has no longest wait, so it
  may go to a parked van that has reported a long delay.

**Sizes and speed**
- A time in the campus file can be at most a day, and so can a van's delays together. A van or a
  party can have at most 1,000 seats and 1,000 wheelchairs.
- Finding the quickest ways at the start takes about a second for 1,000 places, and eight times as
  long for twice as many.
- The next message waits for a rescue. A breakdown among 50 busy vans takes about 10 ms. But each
  rescue sends a whole list, so moving 1,200 rides onto one van takes about a second and 500 MB.

## The campus file
[demo/campus.json](demo/campus.json) is an example. It has the `places`, the `vans`, and
`travel_seconds`, with a row for each place to leave from. The `policy` is optional.

Every drive takes the quickest way that the table gives, through any number of other places, in the
direction of travel. Passing through a place takes no extra time and isn't a stop.

To close a road, give it 86400, which is a day. A request whose quickest way takes the full 86400
ends at once as `no_van`, unless it's `closed` or `too_big`. Any smaller time, even 86399, is just a
slow road, and a ride down it is offered if there's no quicker way.

| In `policy` | Default | Meaning |
|-|-:|-|
| `hold_seconds` | 30 | How long a student has to accept |
| `max_wait_seconds` | 1200 | The longest from a request to the pickup that's offered |
| `max_detour_seconds` | 600 | How much longer than the direct trip, by the quickest way, an offer may be |
| `slack_seconds` | 300 | How much later than its estimate a promise is. At least `hold_seconds` |
| `stop_seconds` | 30 | For a party to get on or off |
| `wheelchair_seconds` | 90 | On top of that, for each wheelchair |
| `update_seconds` | 30 | How far an estimate moves before it's sent again |

## Messages
Each message is a line of JSON with a `type`. These come on standard input:

| Type | Fields | Meaning |
|-|-|-|
| `request` | `ride`, `from`, `to`, `seats`, and optionally `wheelchairs` | `ride` is a name that's new tonight. A wheelchair doesn't take a seat |
| `accept` | `ride`, `offer` | Takes the offer with that number |
| `decline` | `ride` | Gives up a request or its offer |
| `cancel` | `ride` | Gives up a ride at any stage, unless the party is aboard |
| `resize` | `ride`, `seats`, and optionally `wheelchairs` | The whole new size of a party whose ride is accepted, unless it's aboard |
| `picked_up`, `dropped_off`, `no_show` | `van`, `ride` | The van is leaving that stop |
| `position` | `van`, `place` | The van is there now |
| `delay` | `van`, `seconds` | The van will be that much later than was thought |
| `off_duty` | `van` | The van is out of service. It finishes its list, but loses its offers and gets no new rides |
| `breakdown` | `van`, `place` | The same, and its list is emptied. Parties that are aboard get off at that place |
| `in_service` | `van`, `place` | The van is in service, and leaves that place now. Any delay is over |
| `close` | | Take no more requests |

A `position` at the place where the van was last known to be (its start, or its latest position or
reported stop) keeps what's left of its delay: the van leaves at the later of now and when it was
already going to. A `position` anywhere else, or any report on a stop, ends the delay.

But if that last known place is also the place of the van's next stop, the `position` changes
nothing, since the party may be getting on or off. A van that stays too long becomes overdue as it
would with no tracker.

A `cancel` takes the ride's stops off the list, even the driver's next stop. The van stays at its
last known place and keeps its delay.

These go to standard output. Times are in UTC. One that ends in `at` is an estimate, and
`pickup_by` and `arrive_by` are promises.

| Type | Fields | Meaning |
|-|-|-|
| `offer` | `ride`, `offer`, `van`, `pickup_at`, `pickup_by`, `arrive_at`, `arrive_by`, `accept_by` | Room is held until `accept_by` |
| `withdrawn` | `ride`, `offer` | The van can't keep that offer now, and another is being looked for |
| `confirmed` | `ride`, `van`, `pickup_by`, `arrive_by` | The ride is on the driver's list |
| `resized` | `ride`, `seats`, `wheelchairs` | The party has this size now |
| `estimate` | `ride`, `pickup_at` until they're aboard, `arrive_at`, `late` | `late` means that a delay will break a promise |
| `stops` | `van`, `stops` | The driver's whole list. A stop has `action`, `ride`, `place`, `seats`, `wheelchairs` and `at` |
| `service` | `van`, `in_service` | The van has gone out of service, or has come back. A repeat isn't answered with one |
| `stranded` | `ride`, `place` | The party's van has broken down, and it waits at that place |
| `moved` | `ride`, `van`, `pickup_by`, `arrive_by` | A stranded ride is on this driver's list now |
| `ended` | `ride`, `outcome` | `arrived`, `no_show`, `declined`, `canceled`, `expired`, `no_van`, `too_big`, `closed` or `unfinished` |
| `closing` | | New requests now end as `closed` |
| `error` | `line`, `message` | That line was ignored |

## Resizing
A resized ride keeps its van, its place on the list and its promises, and takes as long to get on
and off as a request of its new size would. It's sent `resized`, and then come any estimates that
have moved, and the driver's list. For the same size as before, only `resized` is sent. A resize
works during closing, on a van that's late or off duty, and for a stranded party, whose rescue uses
the new size.

It's an `error`, and changes nothing, for the first of these that applies:
1. A field is missing or bad, the party is nobody, or the ride is unknown or has ended.
2. The ride hasn't been accepted, or its party is aboard.
3. A request of that size would end as `too_big`.
4. The driver's list would overfill the van.
5. A stop on that list that's on time would miss its promise, even one of the party's own. Or
   another party's late stop would get any later. The party's own late stops may.
6. The party grows, and an offer that the van holds is left with no spot that keeps its promises.

## Breakdowns
A party that gets off where it was going ends as `arrived`. Every other accepted ride of the van is
*stranded*. It never ends as `no_van`. It waits, and can be canceled. It gets no offer, but is put
on a van in service as soon as there's a spot, and before any request is answered.
- Earlier breakdowns go first. Within one, those who were aboard go first, and then the others, each
  in the order of its first stop. A party with no spot holds nobody up.
- A party that wasn't aboard gets the best spot that keeps both of its promises.
- If there's none, or it was aboard, it gets the spot and the promises that a new request from where
  it waits would get, but with no longest wait.

The ride joins the list as if it had been offered that spot and had accepted at once. It's sent
`moved` in place of `confirmed`, and is then like any other.

## Closing
After `close`, SIGTERM or Ctrl-C, the worker goes on until every accepted ride is finished, even
a stranded one, and exits with 0. At a second signal or the end of its input it can't wait for them,
so it names any that are left, and then exits with 1. It exits with 2 for a bad campus file or
unreadable input, and 3 if output was lost.

After a second signal it still waits at least two seconds for a reader that's behind. One that
catches up in that time gets every message. If nobody reads, it exits with 3 within a few seconds.

A hang-up (SIGHUP) closes the service too, and never counts as either of the two signals. Under
`nohup` it's ignored.

Any of these signals closes the service no later than a `close` line sent at that moment would, even
if input is backed up. So a request that's sent after it never gets an offer, and an earlier request
that was still unread may end as `closed` too.

## The code
| In src/ | What it has |
|-|-|
| main, worker | The command, and the event loop. Searches run on another thread |
| reader, inbox, writer, signals | The tasks and queues around that loop |
| dispatch | The night's state and its rules, with a part in dispatch/ for each job |
| van, route, search | One van's offers, its list of stops, and the best spot for a ride |
| campus, messages, forecast | The campus file, the lines of JSON, and when an estimate is news |
| dispatch/terms, van/terms | The words that claims are stated in |
| theorems/ | Rules that follow from the claims |
| proofs/ | Lemmas, which only help the prover |

Each .tests file tests the code beside it, and night.tests plays the random nights. The scripts in
test/ run the built program. [NOTES.md](NOTES.md) has the rules that must always hold, and the finer
ones that this page leaves out. To check a change, run `stet prove --thorough` and then
`stet test --thorough --scripts`.

# Reviews

## 2027-01-09, of 2316405
**No bug found.** All of this was tried on the built program:
- 600 random nights in real time, of 400 steps each, with policies of a few seconds, so that offers
  expire and vans run overdue. A checker of my own, which saw only the messages, followed seats,
  sizes, promises, next stops, drive times, stranded parties and why each resize was refused.
- Odd lines: a byte-order mark, CRLF, bad UTF-8, repeated keys, huge numbers, deep nesting, a line
  of 300 MB, half a line, and the worker's own output. A campus file cut short, linked or piped.
- Closed, full and non-blocking streams, a process that's stopped and continued, 300 hang-ups, and
  two signals after a rescue during closing.
- Rushes of up to 5,000 requests. With 3,000 offers on three buses, no accept, resize or delay took
  over 0.1 s. A fleet of 1,000 vans answered about 1,300 requests a second.

### For the owner to decide
README.md or NOTES.md allows each of these, but each can hurt a student. They're worst first. They
use the demo campus, with only owl unless bat is named. Times are seconds from the start, and a
party has one seat unless it says otherwise.

1. **A resize during a delay can cost someone else their promise after the delay is over.** With
   `slack_seconds` 120, Ann accepts library to union, and Bob accepts union to labs, with pickup
   promised by 390. Ann's resize to 1 seat and 1 wheelchair is refused. After `delay` 900, the same
   resize is made. `in_service` at the depot ends the delay, and Bob's pickup is at 450, and late.
   Without the resize it would be at 270. NOTES.md's third open question allows this because "it was
   the delay that broke that promise", but here it's the resize, which rule 1 forbids.
2. **A rescue can tie a student to a van that's hours away.** Ann accepts library to union on owl.
   Bat reports `delay` 80000, and owl breaks down at the depot. Ann is moved to bat, for pickup at
   80330. Owl is back `in_service` at once, 120 s from her, and she stays on bat. During closing she
   couldn't cancel and ask again.
3. **A driver can't report what has really happened.** Ann accepts library to union, and Bob union
   to labs, each with 4 seats. The driver takes Bob first, in an empty van. His `picked_up` is an
   error, since the list would overfill later, and then so is his `dropped_off`. He's still listed
   as waiting at the union, and a breakdown at the labs strands him at the union.
4. **A van that's one second late rescues nobody.** Ann accepts library to union on owl, and Bob
   north-hall to labs on bat. Bat reports `delay` 301, and owl breaks down. Ann stays stranded with
   no estimate, though she could go after Bob's drop-off and make nobody later.
5. **A later student's accept can take away an earlier one's held offer.** With `max_wait_seconds`
   500, Ann is offered depot to library, and then Bob labs to north-hall. Bob accepts first. Ann is
   sent `withdrawn` and `no_van` with 30 s left to accept, though the plan had room for both.
6. **A party that shrinks can cost someone else their offer.** With `slack_seconds` 30 and
   `stop_seconds` 1, Ann accepts depot to library with a seat and a wheelchair. At 33 Bob is offered
   library to union, and Ann drops the wheelchair. She's told that she's late, and Bob is sent
   `withdrawn` and `no_van`.
7. **A restart forgets every accepted ride, and tells nobody.** After a kill and a new start, Ann's
   `picked_up` gets "there's no ride named ann".
8. **Estimates can be too early.** After `delay` 900, a `position` at the library and then at the
   depot takes Ann's pickup from 1020 back to 120. And a van whose only ride is canceled is taken to
   be where it set off from, so Bob is offered a pickup there at once, however long it has driven.
9. **An offer can be lost, or never made, though there was a way.**
   - With `max_wait_seconds` 200, Ann is offered library to labs with 6 seats. Bob asks for library
     to north-hall and hears `no_van`. Ann then declines.
   - Ann is offered labs to union, Bob union to labs, and Cy library to depot. Cy accepts, and Bob's
     pickup at 180 is withdrawn for one at 810. Picking up Cy, Bob and Ann, and then dropping off
     Bob, Ann and Cy, would have kept every promise.
   - Ann accepts depot to library, and Bob labs to north-hall. Cy is offered depot to library at 30.
     Ann cancels, and Cy's offer is withdrawn for one at 920.

### What's called proved
In a scratch copy, all 289 claims were still proved with these four slips at once, so README.md now
calls them only tested: a `cancel` handled as a `decline`, a `position` that always ends a delay, a
rescue put at the end of the list instead of its best spot, and a resize that changes a stranded
party's place and promise, and not its time to get on.

## 2027-01-09, second review, of c787303
**Two bugs, both when a signal comes while the reader of the output is behind.** I looked where the
review above didn't, on the built program, and found nothing else wrong in:
- Slow readers, floods of reports, one core, a socket, a terminal with Ctrl-C, Ctrl-D and Ctrl-S,
  standard error on the same stuck pipe, and 400 unfinished rides to name.
- 64 policies with every time at one end of its range, with parties of 1,000 seats and 1,000
  wheelchairs. Campuses of up to 3,000 places, and signals while one loads.
- 200,000 damaged lines, 1,500 damaged campus files, and odd arguments.
- Rescues among held offers, and messages that cross or are repeated.

### Bugs
Both use the demo campus, with the output on a pipe. Ann first accepts library to union on owl.

**1. A second signal throws away the last messages, without waiting for the reader.**
- Input: stop reading the output, and send `{"type":"delay","van":"owl","seconds":30}` 200 times,
  2 ms apart, which fills the pipe. Send SIGTERM, and again half a second later. Read again 0.2 s
  after that.
- Right: the reader gets every message, ending with `closing` and Ann's `ended` as `unfinished`, and
  the exit code is 1. NOTES.md says that the worker waits a few seconds for its reader after a
  second signal. It does when one message of 2 MB fills the pipe, as in test/live.py.
- Seen: it exits with 3 within 3 ms of the second signal, every time. The last 24 or so estimates
  and lists, `closing` and Ann's `ended` are lost, so she's never told that no van is coming.
  Standard error does name her, and says that output was lost. With 300 delays and a reader that
  never pauses, but takes 2 ms a line, the same happened in 2 runs of 10.

**2. While input is backed up, SIGTERM or a hang-up doesn't close the service.**
- Input: stop reading the output, and send 800 `position`s for owl, at the library and the depot in
  turn. Send SIGTERM or SIGHUP. A second later, Bob asks for north-hall to labs. Then read again.
- Right: Bob ends as `closed`, since he asked after the signal. README.md says that a signal closes
  the service, and a hang-up "just as `close` does". That's what happens with 400 positions.
- Seen: `closing`, and then an `offer` for Bob, in 10 runs of 10.
- It can last as long as the backlog does. With a reader that takes 0.5 ms a line, and those
  positions sent for 90 s as fast as they're taken, a `close` line is answered in 6 s. After SIGTERM
  or SIGHUP, `closing` only came once the positions had stopped, over 90 s later, in 9 runs of 10.
  An operator who signals again in that time abandons every ride.

### For the owner to decide
README.md or NOTES.md allows each of these, or is silent. They're worst first, and are set up as in
the review above.

1. **A student can be offered a ride down a closed road.** Every road into the labs is 86400. Ann
   asks for library to labs, and is offered arrival at 86550. Once she's aboard she can't cancel,
   and that drop-off is owl's next stop, so Cy hears `no_van` for library to union.
2. **A pickup that crosses with a `cancel` leaves a party aboard that the worker doesn't know of.**
   Ann accepts library to union with 6 seats, and cancels just before the driver's `picked_up`,
   which is an error. Bob is then offered the same 6 seats.
3. **An accept that's sent in time can expire unread.** With `hold_seconds` 3, Bob has an offer, and
   the reader stalls for 5 s with 500 positions' answers waiting. Bob accepts in the first second,
   and ends as `expired`.
4. **A rescue and a held offer can cost each other their promises.** Both of these have bat too.
   - With `max_wait_seconds` 200, Ann accepts north-hall to labs on bat, and Bob is offered depot to
     library on owl. Bat breaks down. Ann is moved to owl, and Bob is sent `withdrawn` and `no_van`.
   - Ann accepts library to union on owl, with pickup promised by 420. Bob is offered north-hall to
     depot on bat, with 4 seats, and owl breaks down. Ann's promise becomes 900 to leave room for
     Bob's offer, which is then withdrawn all the same. Her pickup is expected at 330.
5. **One order to stop can count as two signals.** Under `timeout`, which signals both the worker
   and its process group, 1 run of 52 ended Ann's ride as `unfinished` at once, with no `closing`.
6. **A request near the end can get no answer.** After `close`, Ann's `dropped_off` and Bob's
   request come in one write. The worker exits with 0, and Bob isn't sent `closed`. The same goes
   for a request that's followed by a hang-up while a large campus loads.
7. **Of two students who lose their offers, the later can be served first.** Owl and bat have one
   seat each and start at the library, a third such van starts at the depot, and `max_wait_seconds`
   is 130. Ann and then Bob are offered library to labs. Owl and then bat go `off_duty` during
   someone else's search. Bob is offered the third van, and Ann hears `no_van`.
8. **A tracker makes a van late while its party gets on.** With `slack_seconds` and `hold_seconds`
   3, Ann accepts depot to library with a wheelchair. Owl is there at 0, and sends `position` depot
   each second. At 4 she's told that she's late, and Bob then hears `no_van` for library to union.
   With no tracker, she isn't late and he gets an offer.

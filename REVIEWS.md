# Reviews

## 2027-01-09, of 2316405
**No bug found.** All of this was tried on the built program:
- 600 random nights in real time, of 400 steps each, with policies of a few seconds, so that offers
  expire and vans run overdue. A checker of my own, which saw only the messages, followed seats,
  sizes, promises, next stops, drive times, stranded parties and why each resize was refused.
- Odd lines: a byte-order mark, CRLF, bad UTF-8, repeated keys, huge numbers, deep nesting, a line
  of 300 MB, half a line, and the worker's own output. A campus file cut short, linked or piped.
- Closed, full and non-blocking streams, a process that's stopped and continued, 300 hang-ups, and
  two signals after a rescue during closing.
- Rushes of up to 5,000 requests. With 3,000 offers on three buses, no accept, resize or delay took
  over 0.1 s. A fleet of 1,000 vans answered about 1,300 requests a second.

### For the owner to decide
README.md or NOTES.md allows each of these, but each can hurt a student. They're worst first. They
use the demo campus, with only owl unless bat is named. Times are seconds from the start, and a
party has one seat unless it says otherwise.

1. **A resize during a delay can cost someone else their promise after the delay is over.** With
   `slack_seconds` 120, Ann accepts library to union, and Bob accepts union to labs, with pickup
   promised by 390. Ann's resize to 1 seat and 1 wheelchair is refused. After `delay` 900, the same
   resize is made. `in_service` at the depot ends the delay, and Bob's pickup is at 450, and late.
   Without the resize it would be at 270. NOTES.md's third open question allows this because "it was
   the delay that broke that promise", but here it's the resize, which rule 1 forbids.
2. **A rescue can tie a student to a van that's hours away.** Ann accepts library to union on owl.
   Bat reports `delay` 80000, and owl breaks down at the depot. Ann is moved to bat, for pickup at
   80330. Owl is back `in_service` at once, 120 s from her, and she stays on bat. During closing she
   couldn't cancel and ask again.
3. **A driver can't report what has really happened.** Ann accepts library to union, and Bob union
   to labs, each with 4 seats. The driver takes Bob first, in an empty van. His `picked_up` is an
   error, since the list would overfill later, and then so is his `dropped_off`. He's still listed
   as waiting at the union, and a breakdown at the labs strands him at the union.
4. **A van that's one second late rescues nobody.** Ann accepts library to union on owl, and Bob
   north-hall to labs on bat. Bat reports `delay` 301, and owl breaks down. Ann stays stranded with
   no estimate, though she could go after Bob's drop-off and make nobody later.
5. **A later student's accept can take away an earlier one's held offer.** With `max_wait_seconds`
   500, Ann is offered depot to library, and then Bob labs to north-hall. Bob accepts first. Ann is
   sent `withdrawn` and `no_van` with 30 s left to accept, though the plan had room for both.
6. **A party that shrinks can cost someone else their offer.** With `slack_seconds` 30 and
   `stop_seconds` 1, Ann accepts depot to library with a seat and a wheelchair. At 33 Bob is offered
   library to union, and Ann drops the wheelchair. She's told that she's late, and Bob is sent
   `withdrawn` and `no_van`.
7. **A restart forgets every accepted ride, and tells nobody.** After a kill and a new start, Ann's
   `picked_up` gets "there's no ride named ann".
8. **Estimates can be too early.** After `delay` 900, a `position` at the library and then at the
   depot takes Ann's pickup from 1020 back to 120. And a van whose only ride is canceled is taken to
   be where it set off from, so Bob is offered a pickup there at once, however long it has driven.
9. **An offer can be lost, or never made, though there was a way.**
   - With `max_wait_seconds` 200, Ann is offered library to labs with 6 seats. Bob asks for library
     to north-hall and hears `no_van`. Ann then declines.
   - Ann is offered labs to union, Bob union to labs, and Cy library to depot. Cy accepts, and Bob's
     pickup at 180 is withdrawn for one at 810. Picking up Cy, Bob and Ann, and then dropping off
     Bob, Ann and Cy, would have kept every promise.
   - Ann accepts depot to library, and Bob labs to north-hall. Cy is offered depot to library at 30.
     Ann cancels, and Cy's offer is withdrawn for one at 920.

### What's called proved
In a scratch copy, all 289 claims were still proved with these four slips at once, so README.md now
calls them only tested: a `cancel` handled as a `decline`, a `position` that always ends a delay, a
rescue put at the end of the list instead of its best spot, and a resize that changes a stranded
party's place and promise, and not its time to get on.

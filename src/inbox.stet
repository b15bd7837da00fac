// The events that the worker's other tasks send to its event loop.
import queue { Queue, Request, Response }
import semaphore { Semaphore }
import ./dispatch { Search }
import ./search { Candidate }

pub type Event =
  | line(number: Int, List<u8>)
  | input_ended(failure: Text?)
  | searched(Search, List<Candidate>)
  | tick
  | close_signal   // A signal has come. Some of the lines that follow may have been sent before it.
  | backlog_ended  // Those lines are over.

pub shared port Inbox = Queue<Event> { handle }
pub shared port InboxTurn = Semaphore

fn events(take request: Request<Event>) -> Response<Event> { Inbox.handle(request) }

// A full queue doesn't serve its senders in order, so they take turns, or a flood of input could
// keep the others out. Returns false if the task is canceled.
pub fn post(take event: Event) -> Bool {
  var unsent: Event? = event  // A closure would copy the event itself, and a line can be long.
  semaphore.with_permit(InboxTurn, () => {
    unsent.take() is some(next) and queue.put(events, next)
  }) catch _ {
    false
  }
}

// Every event brings the time up to date, so a tick isn't needed if the inbox is full.
pub fn post_tick() { _ = queue.try_put(events, :tick) }

// Waits for an event. Returns none if the task is canceled.
pub fn next_event() -> Event? {
  :ok(event) = queue.pop(events) else return none
  event
}

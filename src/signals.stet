// The signals that the operator has sent. Counting one never waits, so no backlog can hold it up.
import sockets { SignalQueue }
import tasks
import unix { SignalKind }

// The signals that have been caught, and not yet counted.
pub port Caught {
  count_as_they_come() within forever -> done
  count_pending() within forever -> done
}

// Hang-ups are caught from sooner and until later than the others, so they have their own queue.
pub data Queues { hang_ups: read SignalQueue, stops: read SignalQueue }

pub Queues is Caught {
  fn count_as_they_come(self) -> Caught.count_as_they_come {
    _ = tasks.all(() => count(@hang_ups, forever), () => count(@stops, forever))
    :done
  }

  fn count_pending(self) -> Caught.count_pending {
    count(@hang_ups, 0s)
    count(@stops, 0s)
    :done
  }
}

fn count(queue: SignalQueue, wait: Duration) {
  while queue.next(wait) is some(kind) { Counted.add(kind) }
}

const arrived = tasks.Notify.new()

pub type Tally { all: Int = 0, stops: Int = 0 }

pub fn Tally.new() -> Tally { Tally {} }

fn Tally.add(edit self, kind: SignalKind) {
  @all += 1
  if kind is not :hup { @stops += 1 }
  arrived.wake_all()
}

// The first signal of any kind closes the service. The second that isn't a hang-up stops it.
fn Tally.has_closed(self) -> Bool { @all >= 1 }
fn Tally.has_stopped(self) -> Bool { @stops >= 2 }

pub shared port Counted = Tally { add, has_closed, has_stopped }

// Counts signals as they come, and returns once they've stopped the worker.
pub fn watch() {
  _ = tasks.cancel_when(
    () => arrived.wait_until(() => Counted.has_stopped()),
    () => { _ = Caught.count_as_they_come() },
  )
}

// Counts the signals that `watch` hasn't woken up for yet, without waiting for more.
pub fn count_pending() { _ = Caught.count_pending() }

// Whether the signals that have been counted close the service.
pub fn has_closed() -> Bool { Counted.has_closed() }

pub fn wait_until_closed() { _ = arrived.wait_until(has_closed) }

// The signals that the operator has sent. Counting one never waits, so no backlog can hold it up.
import sockets { SignalQueue }
import tasks
import unix { SignalKind }

// Hang-ups are caught from sooner and until later than the others, so they have their own queue.
pub type Source = hang_ups | stops

// The signals that have been caught, and not yet counted.
pub port Caught {
  next(source: Source, wait: Duration) within forever -> signal(SignalKind) | quiet
}

pub data Queues { hang_ups: read SignalQueue, stops: read SignalQueue }

pub Queues is Caught {
  fn next(self, source: Source, wait: Duration) -> Caught.next {
    caught = match source {
      :hang_ups => @hang_ups.next(wait)
      :stops => @stops.next(wait)
    }

    if caught is some(kind) { :signal(kind) } else { :quiet }
  }
}

const arrived = tasks.Notify.new()

pub type Tally { all: Int = 0, stops: Int = 0 }

pub fn Tally.new() -> Tally { Tally {} }

fn Tally.add(edit self, kind: SignalKind) {
  @all += 1
  if kind is not :hup { @stops += 1 }
  arrived.wake_all()
}

// The first signal of any kind closes the service. The second that isn't a hang-up stops it.
fn Tally.has_closed(self) -> Bool { @all >= 1 }
fn Tally.has_stopped(self) -> Bool { @stops >= 2 }

pub shared port Counted = Tally { add, has_closed, has_stopped }

// Counts signals as they come, and returns once they've stopped the worker.
pub fn watch() {
  _ = tasks.cancel_when(
    () => arrived.wait_until(() => Counted.has_stopped()),
    () => {
      _ = tasks.all(() => count(:hang_ups, forever), () => count(:stops, forever))
    },
  )
}

// Counts the signals that `watch` hasn't woken up for yet, without waiting for more.
pub fn count_pending() {
  for source in Source.all { count(source, 0s) }
}

fn count(source: Source, wait: Duration) {
  while Caught.next(source, wait) is :signal(kind) { Counted.add(kind) }
}

// Whether the signals that have been counted close the service.
pub fn has_closed() -> Bool { Counted.has_closed() }

pub fn wait_until_closed() { _ = arrived.wait_until(has_closed) }

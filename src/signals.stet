// The signals that the operator has sent. Counting one never waits, so no backlog can hold it up.
import sockets { SignalQueue }
import tasks
import unix { SignalKind }

// Hang-ups are caught from sooner and until later than the others, so they have their own queue.
pub data Queues { hang_ups: read SignalQueue, stops: read SignalQueue }

const arrived = tasks.Notify.new()

pub type Tally { all: Int = 0, stops: Int = 0 }

pub fn Tally.new() -> Tally { Tally {} }

fn Tally.add(edit self, kind: SignalKind) {
  @all += 1
  if kind is not :hup { @stops += 1 }
  arrived.wake_all()
}

// The first signal of any kind closes the service. The second that isn't a hang-up stops it.
fn Tally.has_closed(self) -> Bool { @all >= 1 }
fn Tally.has_stopped(self) -> Bool { @stops >= 2 }

pub shared port Received = Tally { add, has_closed, has_stopped }

// Counts signals as they come, and returns once they've stopped the worker.
pub fn watch(queues: Queues) {
  _ = tasks.cancel_when(
    () => arrived.wait_until(() => Received.has_stopped()),
    () => {
      _ = tasks.all(() => count(queues.hang_ups, forever), () => count(queues.stops, forever))
    },
  )
}

fn count(queue: SignalQueue, wait: Duration) {
  while queue.next(wait) is some(kind) { Received.add(kind) }
}

pub fn wait_until_closed() { _ = arrived.wait_until(() => Received.has_closed()) }

// Input that follows a signal can be read before `watch` wakes, so this looks in the queues too.
pub fn have_closed(queues: Queues) -> Bool {
  count(queues.hang_ups, 0s)
  count(queues.stops, 0s)
  Received.has_closed()
}

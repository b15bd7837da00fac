// Runs the night. One task owns the Dispatch, and the others talk to it through queues:
//
//   signals --> reader, ticker --> inbox --> dispatcher --> outbox --> writer
//                                    ^           |
//                                 planner <-- searches
//
// The planner computes on another thread, so the vans are heard while it searches.
import cores
import queue { Queue, Request, Response }
import semaphore { Semaphore }
import sockets { SignalQueue }
import tasks
import ./campus { Campus, Roads }
import ./dispatch { Dispatch, Search }
import ./inbox { Event, Inbox, InboxTurn }
import ./reader
import ./search
import ./signals { Caught, Counted }
import ./writer { Outbox }

// A full queue makes its sender wait, so a slow reader slows the input and nothing is dropped.
const queue_size = 256

shared port Searches = Queue<Search> { handle }

fn searches(take request: Request<Search>) -> Response<Search> { Searches.handle(request) }

// How the night ended. `unfinished` names the accepted rides that weren't seen to their end.
pub data Summary {
  unfinished: List<Text> = [],
  input_failure: Text? = none,
  output_failure: Text? = none,
}

// The wall clock is only read once, so that setting it can't expire an offer or make a van late.
data NightClock { opened: Moment, opened_monotonic: MonotonicTime }

fn NightClock.now(self) -> Int {
  (@opened + (Clock.monotonic() - @opened_monotonic)).seconds()
}

pub fn run(campus: Campus, hang_ups: SignalQueue) -> Summary {
  clock = NightClock { opened: Clock.now(), opened_monotonic: Clock.monotonic() }
  var night = Dispatch.new(campus, clock.now())

  with Inbox = Queue<Event>.new(queue_size),
      InboxTurn = Semaphore.new(1),
      Searches = Queue<Search>.new(1),
      Outbox = Queue<Text>.new(queue_size),
      Counted = signals.Tally.new() {
    sockets.receive_signals([:int, :term], stops => {
      with Caught = signals.Queues { hang_ups, stops } {
        tasks.cancel_when(() => work(edit night, clock, campus.roads), signals.watch)
      }
    })
  }
}

// Serves the night, and then ends the rides that are left. A second signal cancels it.
fn work(edit night: Dispatch, clock: NightClock, roads: Roads) -> Summary {
  var summary = Summary {}
  summary.input_failure = serve(edit night, clock, roads) catch e {
    summary.output_failure = "{e}"
    none
  }

  // The first signal may still have been behind some input when the second came.
  if tasks.is_canceled() { night.close() }
  summary.unfinished = night.shut_down()
  if summary.output_failure is none {
    writer.write_last(night.output) catch e { summary.output_failure = "{e}" }
  }

  summary
}

// Runs until the night is over or the task is canceled, and fails if output is lost. Returns why
// the input couldn't be read, if it couldn't.
fn serve(edit night: Dispatch, clock: NightClock, roads: Roads) -> Text? {
  var input_failure: Text? = none
  _ = tasks.all(() => {
    input_failure = tasks.cancel_when(
      () => handle_events(edit night, clock),
      () => { _ = tasks.all(reader.read_input, () => plan(roads), tick) },
    )

    // The writer isn't canceled with the others, so that it can empty its queue.
    writer.close()
  }, writer.write_output)

  input_failure
}

// After a signal, it goes on at least until the input that the signal overtook has been answered.
fn handle_events(edit night: Dispatch, clock: NightClock) -> Text? {
  var input_failure: Text? = none, awaits_backlog = false
  while (awaits_backlog or not night.is_finished()) and inbox.next_event() is some(event) {
    night.set_time(clock.now())
    match event {
      :line(number, line) => night.read(number, line)
      :input_ended(failure) => {
        input_failure = failure
        night.end_input()
        awaits_backlog = false
      }
      :searched(done, ranked) => night.finish_search(done, ranked)
      :tick => {}
      :close_signal => {
        night.close()
        awaits_backlog = true
      }
      :backlog_ended => awaits_backlog = false
    }

    // This never waits, since only one search is out at a time.
    if night.start_search() is some(next) and not queue.put(searches, next) { break }

    // Messages stay with the night until the outbox has them, since a canceled send drops them.
    if night.output.is_empty() { continue }
    if not writer.send(night.output) { break }
    _ = night.take_output()
  }

  input_failure
}

fn plan(roads: Roads) {
  while queue.pop(searches) is :ok(next) {
    ranked = cores.compute(() => search.rank(next.plans, roads, next.wish)) else return
    if not inbox.post(:searched(next, ranked)) { return }
  }
}

fn tick() {
  while tasks.sleep(1s) is :woke { inbox.post_tick() }
}

// Runs the night. One task owns the Dispatch, and the others talk to it through queues:
//
//   reader, ticker, signals --> inbox --> dispatcher --> outbox --> writer
//                                 ^           |
//                              planner <-- searches
//
// The planner computes on another thread, so the vans are heard while it searches.
import cores
import io
import queue { Queue, Request, Response }
import sockets { SignalQueue }
import system { FsError }
import tasks
import ./campus { Campus, Roads }
import ./dispatch { Dispatch, Search }
import ./messages
import ./search { Candidate }

// A full queue makes its sender wait, so a slow reader slows the input and nothing is dropped.
const queue_size = 256

// How long a write waits for the reader, once the operator has asked twice for a stop.
const grace = 2s

type Event =
  | line(number: Int, List<u8>)
  | input_ended(failure: Text?)
  | searched(Search, List<Candidate>)
  | tick
  | close

shared port Inbox = Queue<Event> { handle }
shared port Searches = Queue<Search> { handle }
shared port Outbox = Queue<Text> { handle }

fn inbox(take request: Request<Event>) -> Response<Event> { Inbox.handle(request) }
fn searches(take request: Request<Search>) -> Response<Search> { Searches.handle(request) }
fn outbox(take request: Request<Text>) -> Response<Text> { Outbox.handle(request) }

// How the night ended. `unfinished` names the accepted rides that weren't seen to their end.
pub data Summary {
  unfinished: List<Text> = [],
  input_failure: Text? = none,
  output_failure: Text? = none,
}

// The wall clock is only read once, so that setting it can't expire an offer or make a van late.
data NightClock { opened: Moment, opened_monotonic: MonotonicTime }

fn NightClock.now(self) -> Int {
  (@opened + (Clock.monotonic() - @opened_monotonic)).seconds()
}

// Hang-ups have a queue of their own, so that they never count as a first or a second signal.
pub fn run(campus: Campus, hang_ups: SignalQueue) -> Summary {
  clock = NightClock { opened: Clock.now(), opened_monotonic: Clock.monotonic() }
  var night = Dispatch.new(campus, clock.now())

  with Inbox = Queue<Event>.new(queue_size),
      Searches = Queue<Search>.new(1),
      Outbox = Queue<Text>.new(queue_size) {
    sockets.receive_signals([:int, :term], signals => {
      tasks.cancel_when(
        () => work(edit night, clock, campus.roads, hang_ups),
        () => watch_signals(signals),
      )
    })
  }
}

// Serves the night, and then ends the rides that are left. A second signal cancels it.
fn work(edit night: Dispatch, clock: NightClock, roads: Roads, hang_ups: SignalQueue) -> Summary {
  var summary = Summary {}
  summary.input_failure = serve(edit night, clock, roads, hang_ups) catch e {
    summary.output_failure = "{e}"
    none
  }

  summary.unfinished = night.shut_down()
  last_words = queue.drain(outbox).join("") + to_lines(night.take_output())
  if summary.output_failure is none and not last_words.is_empty() {
    write(last_words) catch e { summary.output_failure = "{e}" }
  }

  summary
}

// Runs until the night is over or the task is canceled, and fails if output is lost. Returns why
// the input couldn't be read, if it couldn't.
fn serve(edit night: Dispatch, clock: NightClock, roads: Roads, hang_ups: SignalQueue) -> Text? {
  var input_failure: Text? = none
  _ = tasks.all(() => {
    input_failure = tasks.cancel_when(
      () => handle_events(edit night, clock),
      () => {
        _ = tasks.all(
          () => read_input(hang_ups),
          () => close_at_hang_up(hang_ups, wait: forever),
          () => plan(roads),
          tick,
        )
      },
    )

    // The writer isn't canceled with the others, so that it can empty its queue.
    queue.close(outbox)
  }, write_output)

  input_failure
}

fn handle_events(edit night: Dispatch, clock: NightClock) -> Text? {
  var input_failure: Text? = none
  while not night.is_finished() and queue.pop(inbox) is :ok(event) {
    night.set_time(clock.now())
    match event {
      :line(number, line) => night.read(number, line)
      :input_ended(failure) => {
        input_failure = failure
        night.end_input()
      }
      :searched(done, ranked) => night.finish_search(done, ranked)
      :tick => {}
      :close => night.close()
    }

    // This never waits, since only one search is out at a time.
    if night.start_search() is some(next) and not queue.put(searches, next) { break }

    // Messages stay with the night until the outbox has them, since a canceled put drops its item.
    if night.output.is_empty() { continue }
    if not queue.put(outbox, to_lines(night.output)) { break }
    _ = night.take_output()
  }

  input_failure
}

fn to_lines(outputs: [messages.Output]) -> Text {
  outputs.map(output => "{messages.encode(output)}\n").join("")
}

// Input that follows a hang-up can be read before the task that waits for one wakes. So that it
// can't overtake the hang-up, this looks for one after each read.
fn read_input(hang_ups: SignalQueue) {
  var input = io.stdin(), number = 0, failure: Text? = none
  {
    loop {
      has_to_read = not input.buffered().has('\n')
      line = input.read_line() else break
      if has_to_read { close_at_hang_up(hang_ups, wait: 0s) }
      number += 1
      if not queue.put(inbox, :line(number, line)) { return }
    }
  } catch e {
    failure = "{e}"
  }

  close_at_hang_up(hang_ups, wait: 0s)
  _ = queue.put(inbox, :input_ended(failure))
}

fn close_at_hang_up(hang_ups: SignalQueue, wait: Duration) {
  if hang_ups.next(wait) is not none { _ = queue.put(inbox, :close) }
}

fn plan(roads: Roads) {
  while queue.pop(searches) is :ok(next) {
    ranked = cores.compute(() => search.rank(next.plans, roads, next.wish)) else return
    if not queue.put(inbox, :searched(next, ranked)) { return }
  }
}

// Every event brings the time up to date, so a tick isn't needed if the inbox is full.
fn tick() {
  while tasks.sleep(1s) is :woke { _ = queue.try_put(inbox, :tick) }
}

// The first signal closes the service. This returns at the second, which stops it at once.
fn watch_signals(signals: SignalQueue) {
  if signals.next() is none { return }
  _ = tasks.cancel_when(
    () => signals.next(),
    () => {
      // This waits if the output is stuck, which is just when a second signal has to be heard.
      _ = queue.put(inbox, :close)
      _ = tasks.sleep(forever)
    },
  )
}

fn write_output() {
  while queue.pop_many(outbox, queue_size) is :ok(texts) { write(texts.join("")) }
}

// After a second signal, this still waits for the reader, whether or not it has begun to write.
// `io.write_stdout` wouldn't say which it was, and only text that's all unwritten can be sent
// again.
fn write(text: Str) {
  reason: FsError = match Stdout.write_unbuffered(text, grace.ms()) {
    :done => return
    :canceled | :timed_out => return tasks.uncanceled(grace, () => io.write_stdout(text))
    :torn(_) => :canceled
    :failed(cause) => cause
    :malformed => :other
  }

  fail io.Error { path: "standard output", reason }
}

// Runs the night. One task owns the Dispatch, and the others talk to it through queues:
//
//   signals --> reader, ticker --> inbox --> dispatcher --> outbox --> writer
//                                    ^           |
//                                 planner <-- searches
//
// The planner computes on another thread, so the vans are heard while it searches.
import cores
import io
import queue { Queue, Request, Response }
import semaphore { Semaphore }
import sockets { SignalQueue }
import system { FsError }
import tasks
import ./campus { Campus, Roads }
import ./dispatch { Dispatch, Search }
import ./messages
import ./search { Candidate }
import ./signals { Received }

// A full queue makes its sender wait, so a slow reader slows the input and nothing is dropped.
const queue_size = 256

// How long a write waits for the reader, once the operator has asked twice for a stop. A reader is
// promised two seconds, and this is more so that one that takes all of them isn't racing the timer.
const grace = 2500ms

// How much input may be waiting in a pipe, which the runtime enlarges to this size when it's busy.
const pipe_bytes = 1 << 18

type Event =
  | line(number: Int, List<u8>)
  | input_ended(failure: Text?)
  | searched(Search, List<Candidate>)
  | tick
  | close      // A signal has come, and some of the lines that follow may have been sent before it.
  | caught_up  // Those lines are over.

shared port Inbox = Queue<Event> { handle }
shared port InboxTurn = Semaphore
shared port Searches = Queue<Search> { handle }
shared port Outbox = Queue<Text> { handle }

fn inbox(take request: Request<Event>) -> Response<Event> { Inbox.handle(request) }
fn searches(take request: Request<Search>) -> Response<Search> { Searches.handle(request) }
fn outbox(take request: Request<Text>) -> Response<Text> { Outbox.handle(request) }

// A full queue doesn't serve its senders in order, so they take turns, or a flood of input could
// keep the others out. Returns false if the task is canceled.
fn post(take event: Event) -> Bool {
  var unsent: Event? = event  // A closure would copy the event itself, and a line can be long.
  semaphore.with_permit(InboxTurn, () => {
    unsent.take() is some(next) and queue.put(inbox, next)
  }) catch _ {
    false
  }
}

// How the night ended. `unfinished` names the accepted rides that weren't seen to their end.
pub data Summary {
  unfinished: List<Text> = [],
  input_failure: Text? = none,
  output_failure: Text? = none,
}

// The wall clock is only read once, so that setting it can't expire an offer or make a van late.
data NightClock { opened: Moment, opened_monotonic: MonotonicTime }

fn NightClock.now(self) -> Int {
  (@opened + (Clock.monotonic() - @opened_monotonic)).seconds()
}

pub fn run(campus: Campus, hang_ups: SignalQueue) -> Summary {
  clock = NightClock { opened: Clock.now(), opened_monotonic: Clock.monotonic() }
  var night = Dispatch.new(campus, clock.now())

  with Inbox = Queue<Event>.new(queue_size),
      InboxTurn = Semaphore.new(1),
      Searches = Queue<Search>.new(1),
      Outbox = Queue<Text>.new(queue_size),
      Received = signals.Tally.new() {
    sockets.receive_signals([:int, :term], stops => {
      queues = signals.Queues { hang_ups, stops }
      tasks.cancel_when(
        () => work(edit night, clock, campus.roads, queues),
        () => signals.watch(queues),
      )
    })
  }
}

// Serves the night, and then ends the rides that are left. A second signal cancels it.
fn work(edit night: Dispatch, clock: NightClock, roads: Roads, queues: signals.Queues) -> Summary {
  var summary = Summary {}
  summary.input_failure = serve(edit night, clock, roads, queues) catch e {
    summary.output_failure = "{e}"
    none
  }

  // The first signal may still have been behind some input when the second came.
  if tasks.is_canceled() { night.close() }
  summary.unfinished = night.shut_down()
  last_words = queue.drain(outbox).join("") + to_lines(night.take_output())
  if summary.output_failure is none and not last_words.is_empty() {
    write(last_words) catch e { summary.output_failure = "{e}" }
  }

  summary
}

// Runs until the night is over or the task is canceled, and fails if output is lost. Returns why
// the input couldn't be read, if it couldn't.
fn serve(edit night: Dispatch, clock: NightClock, roads: Roads, queues: signals.Queues) -> Text? {
  var input_failure: Text? = none
  _ = tasks.all(() => {
    input_failure = tasks.cancel_when(
      () => handle_events(edit night, clock),
      () => {
        _ = tasks.all(() => read_input(queues), () => plan(roads), tick)
      },
    )

    // The writer isn't canceled with the others, so that it can empty its queue.
    queue.close(outbox)
  }, write_output)

  input_failure
}

fn handle_events(edit night: Dispatch, clock: NightClock) -> Text? {
  var input_failure: Text? = none, is_catching_up = false
  while (is_catching_up or not night.is_finished()) and queue.pop(inbox) is :ok(event) {
    night.set_time(clock.now())
    match event {
      :line(number, line) => night.read(number, line)
      :input_ended(failure) => {
        input_failure = failure
        night.end_input()
        is_catching_up = false
      }
      :searched(done, ranked) => night.finish_search(done, ranked)
      :tick => {}
      :close => {
        night.close()
        is_catching_up = true
      }
      :caught_up => is_catching_up = false
    }

    // This never waits, since only one search is out at a time.
    if night.start_search() is some(next) and not queue.put(searches, next) { break }

    // Messages stay with the night until the outbox has them, since a canceled put drops its item.
    if night.output.is_empty() { continue }
    if not queue.put(outbox, to_lines(night.output)) { break }
    _ = night.take_output()
  }

  input_failure
}

fn to_lines(outputs: [messages.Output]) -> Text {
  outputs.map(output => "{messages.encode(output)}\n").join("")
}

// The input, and how many of its lines have been passed on to the inbox.
type Lines { input: io.Reader, count: Int = 0 }

fn read_input(queues: signals.Queues) {
  var lines = Lines { input: io.stdin() }, failure: Text? = none
  lines.pass_all(queues) catch e { failure = "{e}" }
  _ = post(:input_ended(failure))
}

// It's the reader that passes a signal on, so that no line that's read after it can get ahead of
// it.
fn Lines.pass_all(edit self, queues: signals.Queues) {
  while @has_whole_line() or not @is_signal_next(queues) {
    if not @pass_one() { return }
  }

  if not post(:close) { return }
  has_ended = @read_backlog()
  while (has_ended or @has_whole_line()) and @pass_one() {}
  if not post(:caught_up) { return }
  while @pass_one() {}
}

fn Lines.has_whole_line(self) -> Bool { @input.buffered().has('\n') }

// Returns false at the end of the input, or if the task is canceled.
fn Lines.pass_one(edit self) -> Bool {
  line = @input.read_line() else return false
  @count += 1
  post(:line(@count, line))
}

// Waits for a whole line, the end of the input or a signal, and says whether a signal has come.
fn Lines.is_signal_next(edit self, queues: signals.Queues) -> Bool {
  tasks.cancel_when(() => @read_to_newline(), signals.wait_until_closed) catch _ {
    // An interrupted read loses nothing, and the next read repeats any other failure.
  }

  signals.have_closed(queues)
}

fn Lines.read_to_newline(edit self) {
  var searched = 0
  while not @input.buffered()[searched..].has('\n') {
    searched = @input.buffered().size
    if @input.fill(searched + 1) == searched { return }
  }
}

// Reads what's already waiting in the pipe, and says whether that's the end of the input. No read
// returns without waiting, so this gives up after a moment.
fn Lines.read_backlog(edit self) -> Bool {
  wanted = @input.buffered().size + pipe_bytes
  tasks.limit_waits(100ms, () => @input.fill(wanted) < wanted) catch _ { false }
}

fn plan(roads: Roads) {
  while queue.pop(searches) is :ok(next) {
    ranked = cores.compute(() => search.rank(next.plans, roads, next.wish)) else return
    if not post(:searched(next, ranked)) { return }
  }
}

// Every event brings the time up to date, so a tick isn't needed if the inbox is full.
fn tick() {
  while tasks.sleep(1s) is :woke { _ = queue.try_put(inbox, :tick) }
}

fn write_output() {
  while queue.pop_many(outbox, queue_size) is :ok(texts) { write(texts.join("")) }
}

// After a second signal, this still waits for the reader, whether or not it has begun to write.
// `io.write_stdout` wouldn't say which it was, and only text that's all unwritten can be sent
// again.
fn write(text: Str) {
  reason: FsError = match Stdout.write_unbuffered(text, grace.ms()) {
    :done => return
    :canceled | :timed_out => return tasks.uncanceled(grace, () => io.write_stdout(text))
    :torn(_) => :canceled
    :failed(cause) => cause
    :malformed => :other
  }

  fail io.Error { path: "standard output", reason }
}

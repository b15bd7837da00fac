// Passes each line of standard input to the inbox. It passes on the first signal too, so that no
// line that's read after a signal can get ahead of it.
import io
import tasks
import ./inbox { post }
import ./signals

// How much input may be waiting in a pipe, which the runtime enlarges to this size when it's busy.
const pipe_bytes = 1 << 18

// The input, and how many of its lines have been passed on.
type Lines { input: io.Reader, count: Int = 0 }

pub fn read_input() {
  var lines = Lines { input: io.stdin() }, failure: Text? = none
  lines.pass_all() catch e { failure = "{e}" }
  _ = post(:input_ended(failure))
}

fn Lines.pass_all(edit self) {
  if @pass_until_signal() and @pass_signal_and_backlog() { @pass_the_rest() }
}

// Returns true at a signal, and false if the input ends or the task is canceled first. A line
// that's already been read was sent before any signal that hasn't been seen yet.
fn Lines.pass_until_signal(edit self) -> Bool {
  loop {
    if not @has_whole_line() {
      @wait_for_line_or_signal()
      signals.count_pending()  // Input that follows a signal can be read before `watch` wakes.
      if signals.has_closed() { return true }
    }

    if not @pass_one() { return false }
  }
}

// The backlog is the input that the signal has overtaken, which still has to be answered. Returns
// false if the task is canceled.
fn Lines.pass_signal_and_backlog(edit self) -> Bool {
  if not post(:close_signal) { return false }
  has_ended = @read_backlog()
  while (has_ended or @has_whole_line()) and @pass_one() {}
  post(:backlog_ended)
}

fn Lines.pass_the_rest(edit self) {
  while @pass_one() {}
}

// Returns false at the end of the input, or if the task is canceled.
fn Lines.pass_one(edit self) -> Bool {
  line = @input.read_line() else return false
  @count += 1
  post(:line(@count, line))
}

fn Lines.has_whole_line(self) -> Bool { @input.buffered().has('\n') }

// It also returns at the end of the input.
fn Lines.wait_for_line_or_signal(edit self) {
  tasks.cancel_when(() => @read_to_newline(), signals.wait_until_closed) catch _ {
    // An interrupted read loses nothing, and the next read repeats any other failure.
  }
}

fn Lines.read_to_newline(edit self) {
  var searched = 0
  while not @input.buffered()[searched..].has('\n') {
    searched = @input.buffered().size
    if @input.fill(searched + 1) == searched { return }
  }
}

// Reads what's already waiting in the pipe, and says whether that's the end of the input. No read
// returns without waiting, so this gives up after a moment.
fn Lines.read_backlog(edit self) -> Bool {
  wanted = @input.buffered().size + pipe_bytes
  tasks.limit_waits(100ms, () => @input.fill(wanted) < wanted) catch _ { false }
}

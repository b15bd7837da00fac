// These tests stop the worker while the reader of its output is behind, which a scene can't show.
import sockets { FakeSignals }
import system { FakeStdin }
import unix { SignalKind }
import ./samples { accept, decline, request, small_campus }

// What has gone into the pipe, and how many bytes of it went in during each of the reader's pauses.
shared type Transcript { bytes: List<u8> = [], unread: Map<Int, Int> = Map() }

fn Transcript.add(edit self, data: [u8]) { @bytes.extend(data) }
fn Transcript.text(self) -> Text { @bytes.utf8_lossy() }

// Adds as much as there's room for, and returns how much that was.
fn Transcript.add_unread(edit self, data: [u8], pause: Int, room: Size) -> Size {
  edit unread = @unread.get_or_insert(pause, 0)
  taken = min(data.size, room - unread)
  unread += taken
  @bytes.extend(data[..taken])
  taken
}

shared port Heard = Transcript { add, add_unread, text }

// A reader that takes nothing during its pauses, each of which has a start and an end. Its pipe
// then takes `room` bytes.
data SlowReader { opened: MonotonicTime, pauses: List<(Duration, Duration)>, room: Size }

SlowReader is Stdout {
  fn write(self, _data: [u8]) { panic("the worker only writes without a buffer") }
  fn flush(self) -> Stdout.flush { :done }

  // As in a full pipe, a write only gets a little longer after a cancel if it has begun.
  fn write_unbuffered(self, data: [u8], more_ms: Int) -> Stdout.write_unbuffered {
    now = Clock.monotonic() - @opened
    var taken = 0
    if @pauses.find_where(((start, end)) => start <= now < end) is some(pause) {
      resumes = @opened + @pauses[pause].1
      taken = Heard.add_unread(data, pause, @room)
      if taken < data.size and tasks.sleep(resumes - Clock.monotonic()) is not :woke {
        if taken == 0 { return :canceled }
        (left, more) = (resumes - Clock.monotonic(), Duration.from_ms(more_ms))
        _ = tasks.uncanceled(forever, () => tasks.sleep(min(left, more)))
        if left > more { return :torn(taken) }
      }
    }

    Heard.add(data[taken..])
    :done
  }
}

const second_signal = 10s

const stop_twice: List<(Duration, SignalKind)> = [
  (second_signal - 1s, :term),
  (second_signal, :term),
]

data Ending { summary: Summary, heard: Text, time: Duration }

// Runs a night on these lines and these signals, each of which comes at its time.
fn run_and_stop(
  lines: [(Duration, Text)],
  pauses: List<(Duration, Duration)>,
  input_stays_open: Bool = true,
  sent_signals: [(Duration, SignalKind)] = stop_twice,
  room: Size? = none,
) -> Ending {
  var input = FakeStdin { input: [], stays_open: input_stays_open }, signals = FakeSignals.new()
  for (time, line) in lines { input.after(time, "{line}\n") }
  for (time, kind) in sent_signals { signals.after(time, kind) }
  opened = Clock.monotonic()

  // Unless the test says, a write that waits is tried both as one that has begun and one that
  // hasn't.
  reader = SlowReader { opened, pauses, room: room else each(0, 1) }
  with Heard = Transcript {} {
    with Stdin = take input, Signals = take signals, Stdout = reader {
      summary = sockets.receive_signals([:hup], hang_ups => run(small_campus(), hang_ups))
      Ending { summary, heard: Heard.text(), time: Clock.monotonic() - opened }
    }
  }
}

test "however far behind the reader is at a second signal, an offer is followed by its end" {
  backlog = each(0, 1, queue_size - 1, queue_size, queue_size + 1, queue_size + 2, 3 * queue_size)
  pause_ends = second_signal + each(-500ms, 500ms, 1900ms, 2s)
  Ending { summary, heard, .. } = run_and_stop(
    [
      (0s, request("ann", "gym", "lab")),
      (2s, decline("nobody")),
      (3s, "?\n".repeat(backlog) + decline("ann")),
    ],
    [(1s, pause_ends)],
  )

  expect summary == Summary {} and heard.count(`"type":"closing"`) == 1
  expect heard.count(`"type":"offer"`) == 1 and heard.count(`"type":"ended"`) == 1

  // The errors are for lines 2, 3 and so on, with none left out.
  for at, line in heard.lines().filter(line => line.contains(`"type":"error"`)) {
    expect line.contains(`"line":` + "{at + 2},")
  }
}

// Some bad lines that come together, before the first signal. Each gets an error.
data Burst { tenths: Tenths, lines: BurstSize }

type Tenths = Int where 10 <= it < 90
type BurstSize = Int where 1 <= it <= 40
type Bursts = List<Burst> where it.size <= 6
type PipeRoom = Int where 0 <= it <= 4000
type Lag = Int where 0 <= it <= 2000

test "a reader that catches up within two seconds hears just what one that never paused does" (
  bursts: Bursts,
  stalls: Tenths,
  room: PipeRoom,
  lag_ms: Lag,
  input_stays_open: Bool,
) {
  lines = [(0s, request("ann", "gym", "lab")), (500ms, accept("ann"))]
    + bursts.map(burst => (100ms * burst.tenths, "?\n".repeat(burst.lines - 1) + "?"))
  pause = (100ms * stalls, second_signal + Duration.from_ms(lag_ms))
  prompt = run_and_stop(lines, [], input_stays_open, room: room)
  slow = run_and_stop(lines, [pause], input_stays_open, room: room)
  expect slow.summary == Summary { unfinished: ["ann"] }

  // Ann's first four messages have the time of day.
  expect slow.heard.lines()[4..] == prompt.heard.lines()[4..]
  expect slow.heard.count(`"type":"error"`) == bursts.sum(burst => burst.lines)
  expect slow.heard.ends_with(`{"type":"ended","ride":"ann","outcome":"unfinished"}` + "\n")
}

test "whenever the reader stalls, a second signal stops the worker, which says what was left" {
  has_accepted = each(false, true)
  first_pause_ends = each(2500ms, 5s, second_signal + 500ms)
  second_pause = each(0s, 1s, 1h)
  Ending { summary, heard, time } = run_and_stop(
    [
      (0s, request("ann", "gym", "lab")),
      (500ms, if has_accepted { accept("ann") } else { decline("ann") }),
      (2s, "?"),
      (3s, "?"),
    ],
    [(1s, first_pause_ends), (first_pause_ends, first_pause_ends + second_pause)],
    input_stays_open: each(true, false),
  )

  expect time <= second_signal + 6s
  expect summary.unfinished == if has_accepted { ["ann"] } else { [] }
  expect (summary.output_failure is not none) == (second_pause == 1h)
  if second_pause != 1h { expect heard.count(`"type":"ended"`) == 1 }
}

test "a second signal is still heard while the last messages wait, after the input has ended" {
  Ending { summary, time, .. } = run_and_stop(
    [(0s, request("ann", "gym", "lab")), (500ms, accept("ann")), (2s, "")],
    [(1s, 1h)],
    input_stays_open: false,
  )

  expect second_signal <= time <= second_signal + 3s
  expect summary.unfinished == ["ann"] and summary.output_failure is not none
}

test "hang-ups that wait for a stalled reader neither stop the worker nor hide a second signal" {
  pause_ends = each(8s, 1h)
  Ending { summary, heard, time } = run_and_stop(
    [
      (0s, request("ann", "gym", "lab")),
      (500ms, accept("ann")),
      (2s, "?\n".repeat(3 * queue_size)),
    ],
    [(1s, pause_ends)],
    sent_signals: [(3s, SignalKind.hup), (4s, :hup), (5s, :hup)] + stop_twice,
  )

  expect second_signal <= time <= second_signal + 6s and summary.unfinished == ["ann"]
  expect (summary.output_failure is not none) == (pause_ends == 1h)
  if pause_ends != 1h { expect heard.count(`"type":"closing"`) == 1 }
}

type Backlog = Int where 0 <= it <= 1500
type Gap = Int where 0 <= it <= 1000

// Lines that each get an error, and are long enough for a backlog to take several reads.
fn bad_lines(count: Int) -> Text { "{decline("nobody")}\n".repeat(count) }

// The reader stalls while Bob asks among other lines. Then comes a signal, and then Cy asks.
test "however far behind the input is, a signal closes the service before any later line is read" (
  ahead: Backlog,
  behind: Backlog,
  later: Backlog,
  gap_ms: Gap,
  resumes: Tenths,
  has_rider: Bool,
) {
  set_time_limit(120s)
  kind: SignalKind = each(:term, :int, :hup)
  Ending { heard, .. } = run_and_stop(
    [
      (0s, request("ann", "gym", "lab")),
      (500ms, if has_rider { accept("ann") } else { decline("ann") }),
      (2s, "?"),
      (3s, bad_lines(ahead) + request("bob", "hall", "lab") + "\n" + bad_lines(behind) + "?"),
      (
        4s + Duration.from_ms(gap_ms),
        "?\n" + request("cy", "hall", "lab") + "\n" + bad_lines(later),
      ),
    ],
    [(1s, 100ms * resumes)],
    input_stays_open: false,
    sent_signals: [(4s, kind)],
    room: 0,
  )

  (before, some(after)) = heard.cut_text(`{"type":"closing"}`) else panic("it never closed")
  earlier_errors = ahead + behind + 2
  expect before.count(`"type":"error"`) <= earlier_errors
  expect not heard.contains(`"type":"offer","ride":"cy"`)
  if has_rider { expect after.contains(`"ride":"cy","outcome":"closed"`) }

  // No line from before the signal goes unanswered, even if no ride keeps the worker going.
  expect heard.count(`"type":"error"`) >= earlier_errors
  expect heard.count(`"type":"ended","ride":"bob"`) == 1
}

// These tests stop the worker while the reader of its output is behind, which a scene can't show.
import sockets { FakeSignals }
import system { FakeStdin }
import ./samples { accept, decline, request, small_campus }

shared type Transcript { bytes: List<u8> = [] }

fn Transcript.add(edit self, data: [u8]) { @bytes.extend(data) }
fn Transcript.text(self) -> Text { @bytes.utf8_lossy() }

shared port Heard = Transcript { add, text }

// A reader that takes nothing during its pauses, each of which has a start and an end.
data SlowReader { opened: MonotonicTime, pauses: List<(Duration, Duration)> }

fn SlowReader.time_to_wait(self) -> Duration {
  now = Clock.monotonic() - @opened
  @pauses.first_where(((start, end)) => start <= now < end).map(((_, end)) => end - now) else 0s
}

SlowReader is Stdout {
  fn write(self, _data: [u8]) { panic("the worker only writes without a buffer") }
  fn flush(self) -> Stdout.flush { :done }

  // As in a full pipe, a write that has begun gets a little longer after a cancel.
  fn write_unbuffered(self, data: [u8], more_ms: Int) -> Stdout.write_unbuffered {
    if tasks.sleep(@time_to_wait()) is not :woke {
      more = Duration.from_ms(more_ms)
      is_in_time = @time_to_wait() <= more
      _ = tasks.uncanceled(forever, () => tasks.sleep(min(@time_to_wait(), more)))
      if not is_in_time { return :torn(1) }
    }

    Heard.add(data)
    :done
  }
}

const second_signal = 10s

data Ending { summary: Summary, heard: Text, time: Duration }

// Runs a night on these lines, each of which comes at its time, and signals the worker twice.
fn run_and_stop(
  lines: [(Duration, Text)],
  pauses: List<(Duration, Duration)>,
  input_stays_open: Bool = true,
  hang_up_times: [Duration] = [],
) -> Ending {
  var input = FakeStdin { input: [], stays_open: input_stays_open }, signals = FakeSignals.new()
  for (time, line) in lines { input.after(time, "{line}\n") }
  for time in hang_up_times { signals.after(time, :hup) }
  for time in [second_signal - 1s, second_signal] { signals.after(time, :term) }
  opened = Clock.monotonic()
  with Heard = Transcript {} {
    with Stdin = take input, Signals = take signals, Stdout = SlowReader { opened, pauses } {
      summary = sockets.receive_signals([:hup], hang_ups => run(small_campus(), hang_ups))
      Ending { summary, heard: Heard.text(), time: Clock.monotonic() - opened }
    }
  }
}

test "however far behind the reader is at a second signal, an offer is followed by its end" {
  backlog = each(0, 1, queue_size - 1, queue_size, queue_size + 1, queue_size + 2, 3 * queue_size)
  pause_ends = second_signal + each(-500ms, 500ms, 1900ms)
  Ending { summary, heard, .. } = run_and_stop(
    [
      (0s, request("ann", "gym", "lab")),
      (2s, decline("nobody")),
      (3s, "?\n".repeat(backlog) + decline("ann")),
    ],
    [(1s, pause_ends)],
  )

  expect summary == Summary {}
  expect heard.count(`"type":"offer"`) == 1 and heard.count(`"type":"ended"`) == 1

  // The errors are for lines 2, 3 and so on, with none left out.
  for at, line in heard.lines().filter(line => line.contains(`"type":"error"`)) {
    expect line.contains(`"line":` + "{at + 2},")
  }
}

test "whenever the reader stalls, a second signal stops the worker, which says what was left" {
  has_accepted = each(false, true)
  first_pause_ends = each(2500ms, 5s, second_signal + 500ms)
  second_pause = each(0s, 1s, 1h)
  Ending { summary, heard, time } = run_and_stop(
    [
      (0s, request("ann", "gym", "lab")),
      (500ms, if has_accepted { accept("ann") } else { decline("ann") }),
      (2s, "?"),
      (3s, "?"),
    ],
    [(1s, first_pause_ends), (first_pause_ends, first_pause_ends + second_pause)],
    input_stays_open: each(true, false),
  )

  expect time <= second_signal + 6s
  expect summary.unfinished == if has_accepted { ["ann"] } else { [] }
  expect (summary.output_failure is not none) == (second_pause == 1h)
  if second_pause != 1h { expect heard.count(`"type":"ended"`) == 1 }
}

test "a second signal is still heard while the last messages wait, after the input has ended" {
  Ending { summary, time, .. } = run_and_stop(
    [(0s, request("ann", "gym", "lab")), (500ms, accept("ann")), (2s, "")],
    [(1s, 1h)],
    input_stays_open: false,
  )

  expect second_signal <= time <= second_signal + 3s
  expect summary.unfinished == ["ann"] and summary.output_failure is not none
}

test "hang-ups that wait for a stalled reader neither stop the worker nor hide a second signal" {
  pause_ends = each(8s, 1h)
  Ending { summary, heard, time } = run_and_stop(
    [
      (0s, request("ann", "gym", "lab")),
      (500ms, accept("ann")),
      (2s, "?\n".repeat(3 * queue_size)),
    ],
    [(1s, pause_ends)],
    hang_up_times: [3s, 4s, 5s],
  )

  expect second_signal <= time <= second_signal + 6s and summary.unfinished == ["ann"]
  expect (summary.output_failure is not none) == (pause_ends == 1h)
  if pause_ends != 1h { expect heard.count(`"type":"closing"`) == 1 }
}

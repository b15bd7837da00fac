// These tests stop the worker while the reader of its output is behind, which a scene can't show.
import sockets { FakeSignals }
import system { FakeStdin }
import ./samples { decline, request, small_campus }

shared type Transcript { bytes: List<u8> = [] }

fn Transcript.add(edit self, data: [u8]) { @bytes.extend(data) }
fn Transcript.text(self) -> Text { @bytes.utf8_lossy() }

shared port Heard = Transcript { add, text }

// A reader that takes nothing during its pauses, each of which has a start and an end.
data SlowReader { opened: MonotonicTime, pauses: List<(Duration, Duration)> }

fn SlowReader.time_to_wait(self) -> Duration {
  now = Clock.monotonic() - @opened
  @pauses.first_where(((start, end)) => start <= now < end).map(((_, end)) => end - now) else 0s
}

SlowReader is Stdout {
  fn write(self, _data: [u8]) { panic("the worker only writes without a buffer") }
  fn flush(self) -> Stdout.flush { :done }

  // As in a full pipe, a write that has begun gets a little longer after a cancel.
  fn write_unbuffered(self, data: [u8], more_ms: Int) -> Stdout.write_unbuffered {
    if tasks.sleep(@time_to_wait()) is not :woke {
      more = Duration.from_ms(more_ms)
      is_in_time = @time_to_wait() <= more
      _ = tasks.uncanceled(forever, () => tasks.sleep(min(@time_to_wait(), more)))
      if not is_in_time { return :torn(1) }
    }

    Heard.add(data)
    :done
  }
}

const second_signal = 10s

// Runs a night on these lines, each of which comes at its time, and signals the worker twice.
fn run_and_stop(lines: [(Duration, Text)], pauses: List<(Duration, Duration)>) -> (Summary, Text) {
  var input = FakeStdin { input: [], stays_open: true }, signals = FakeSignals.new()
  for (time, line) in lines { input.after(time, "{line}\n") }
  for time in [second_signal - 1s, second_signal] { signals.after(time, :term) }
  with Heard = Transcript {} {
    with Stdin = take input,
        Signals = take signals,
        Stdout = SlowReader { opened: Clock.monotonic(), pauses } {
      (run(small_campus()), Heard.text())
    }
  }
}

test "however far behind the reader is at a second signal, an offer is followed by its end" {
  backlog = each(0, 1, queue_size - 1, queue_size, queue_size + 1, queue_size + 2, 3 * queue_size)
  pause_ends = second_signal + each(-500ms, 500ms, 1900ms)
  (summary, heard) = run_and_stop(
    [
      (0s, request("ann", "gym", "lab")),
      (2s, decline("nobody")),
      (3s, "?\n".repeat(backlog) + decline("ann")),
    ],
    [(1s, pause_ends)],
  )

  expect summary == Summary {}
  expect heard.count(`"type":"offer"`) == 1 and heard.count(`"type":"ended"`) == 1

  // The errors are for lines 2, 3 and so on, with none left out.
  for at, line in heard.lines().filter(line => line.contains(`"type":"error"`)) {
    expect line.contains(`"line":` + "{at + 2},")
  }
}

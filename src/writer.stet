// Writes the night's messages to standard output, so that the event loop needn't wait for each.
import io
import queue { Queue, Request, Response }
import system { FsError }
import tasks
import ./messages { Output }

// The most sends that go out in one write.
const batch_size = 256

// How long a write waits for the reader, once the operator has asked twice for a stop. A reader is
// promised two seconds, and this is more so that one that takes all of them isn't racing the timer.
const grace = 2500ms

pub shared port Outbox = Queue<Text> { handle }

fn outbox(take request: Request<Text>) -> Response<Text> { Outbox.handle(request) }

// Waits for room in the outbox. Returns false, having sent nothing, if the task is canceled.
pub fn send(outputs: [Output]) -> Bool { queue.put(outbox, to_lines(outputs)) }

// Lets `write_output` return once it has emptied the outbox.
pub fn close() { queue.close(outbox) }

pub fn write_output() {
  while queue.pop_many(outbox, batch_size) is :ok(texts) { write(texts.join("")) }
}

// Writes whatever `write_output` left in the outbox when it was canceled, and then these.
pub fn write_last(outputs: [Output]) {
  text = queue.drain(outbox).join("") + to_lines(outputs)
  if not text.is_empty() { write(text) }
}

fn to_lines(outputs: [Output]) -> Text {
  outputs.map(output => "{messages.encode(output)}\n").join("")
}

// After a second signal, this still waits for the reader, whether or not it has begun to write.
// `io.write_stdout` wouldn't say which it was, and only text that's all unwritten can be sent
// again.
fn write(text: Str) {
  reason: FsError = match Stdout.write_unbuffered(text, grace.ms()) {
    :done => return
    :canceled | :timed_out => return tasks.uncanceled(grace, () => io.write_stdout(text))
    :torn(_) => :canceled
    :failed(cause) => cause
    :malformed => :other
  }

  fail io.Error { path: "standard output", reason }
}

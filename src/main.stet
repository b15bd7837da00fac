// shuttle CAMPUS
//
// Reads students' and drivers' messages on standard input, and answers on standard output.
import cli
import io
import sockets { SignalQueue }
import system
import ./campus
import ./worker

// Fits ride requests into the routes of a campus's night vans.
data Options {
  campus: cli.File,  // a JSON file with the places, the travel times and the vans
}

Options is cli.Cli { campus as "CAMPUS" }

fn report(exit_code: u8, message: Str) -> u8 {
  io.report(exit_code, "shuttle: {system.unquoted_line(message)}")
}

fn main() -> u8 {
  options = cli.read<Options>("shuttle") catch e { return cli.report(e) }

  // A terminal that drops may end the input first, so hang-ups are caught until all is reported.
  sockets.receive_signals([:hup], hang_ups => run(options, hang_ups))
}

fn run(options: Options, hang_ups: SignalQueue) -> u8 {
  source = io.read(options.campus.path()) catch e { return report(2, "{e}") }
  loaded = campus.parse(source) catch e { return report(2, "{options.campus}: {e.reason}") }
  summary = worker.run(loaded, hang_ups)

  // Everything that went wrong is reported, and the last of them decides the exit code.
  var exit_code: u8 = 0
  if not summary.unfinished.is_empty() {
    exit_code = report(1, "these accepted rides weren't finished: {summary.unfinished.join(", ")}")
  }

  if summary.input_failure is some(why) { exit_code = report(2, "can't read the input: {why}") }
  if summary.output_failure is some(why) { exit_code = report(3, "output was lost: {why}") }
  exit_code
}

// shuttle CAMPUS
import cli
import io
import system
import ./campus

// Fits ride requests into the routes of a campus's night vans.
data Options {
  campus: cli.File,  // a JSON file with the places, the travel times and the vans
}

Options is cli.Cli { campus as "CAMPUS" }

fn report(exit_code: u8, message: Str) -> u8 {
  io.report(exit_code, "shuttle: {system.unquoted_line(message)}")
}

fn main() -> u8 {
  options = cli.read<Options>("shuttle") catch e { return cli.report(e) }
  source = io.read(options.campus.path()) catch e { return report(2, "{e}") }
  _ = campus.parse(source) catch e { return report(2, "{options.campus}: {e.reason}") }
  0
}

// The command. It reads the two files and prints the results, and is the only module that uses
// ports.
import cli
import io
import system
import ./network { Network }
import ./ring { Capacity }
import ./season { ImpossibleFlow, Season, Settings }
import ./syntax { Mistake, mistake }

const max_line_bytes = 10_000

// A Reader's own limit also counts what it strips from a line.
const max_raw_line_bytes = max_line_bytes + "\u{feff}\r\n".size

type Interval = Duration
  where it >= 1s and it.micros() % 1_000_000 == 0, "has to be a whole number of seconds, from 1s up"

// Follows salt and water age through a canal network, and prints them for each intake as CSV.
data Options {
  network: cli.File,         // the canals, pumps and intakes
  schedule: cli.FileOrDash,  // what they do and when, or - for standard input
  every: Interval = 1h,      // the time between rows
  step: Interval = 5m,       // the longest step of the simulation
  parcels: Capacity = 64,    // the most parcels that a canal keeps
  as_run: Bool,              // print the schedule as it was carried out, in place of the rows
}

Options is cli.Cli { network as "NETWORK", schedule as "SCHEDULE" }

// Something wrong with an input. The place is the file's name, and the line if there is one.
type BadInput { place: Text, message: Text }

// Standard error can't be written, so only the exit code can say so.
type LostSummary {}

fn each_line(
  take reader: io.Reader,
  name: Str,
  handle: fn([u8]) fails Mistake | ImpossibleFlow | io.Error,
) {
  too_long = "the line is longer than {max_line_bytes.with_commas()} bytes"
  var line_number = 0
  reader.each_line(max_raw_line_bytes, line => {
    line_number += 1
    if line.size > max_line_bytes { fail mistake(too_long) }
    handle(line)
  }) catch failure {
    match failure {
      Mistake(mistake) => fail BadInput { place: "{name}:{line_number}", message: mistake.message }
      ImpossibleFlow(flow) => fail BadInput { place: name, message: flow.message }
      // Only a line that's too long gives an error with a line number.
      io.Error(error) if error.line_number > 0 => fail BadInput {
        place: "{name}:{error.line_number}",
        message: too_long,
      }
      io.Error(error) => fail error
    }
  }
}

fn read_network(file: cli.File) -> Network {
  var network = Network()
  each_line(io.reader(file.path()), file.text(), line => network.read_line(line))
  network.check_complete() catch e { fail BadInput { place: file.text(), message: e.message } }
  network
}

// The run goes on even if this can't be written, since no result is lost.
fn notify(notice: Str) { io.print_error("parcels: {notice}") }

fn run(options: Options) {
  // A run that has lost its warnings never passes for a good one.
  claim if succeeds { last Stderr.write returned :done }

  settings = Settings {
    capacity: options.parcels,
    longest_step: options.step.seconds(),
    row_interval: options.every.seconds(),
    output: if options.as_run { :as_run } else { :rows },
  }

  var season = Season(read_network(options.network), settings)
  name = options.schedule.text()
  io.with_stdout(write => {
    schedule = io.reader_or_stdin(options.schedule.path())
    each_line(schedule, name, line => season.follow(line, write, notify))
  })

  season.check_ended() catch e { fail BadInput { place: name, message: e.message } }
  if Stderr.write("{season.summary()}\n") is :failed(_) { fail LostSummary {} }
}

fn main() -> u8 {
  options = cli.read<Options>("parcels") catch e { return cli.report(e) }
  run(options) catch failure {
    return match failure {
      BadInput(bad) => io.report(1, system.unquoted_line("parcels: {bad.place}: {bad.message}"))
      io.Error(error) => io.report(2, "parcels: {error}")
      LostSummary(_) => 2
    }
  }

  0
}

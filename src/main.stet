// The command line, the files and the exit codes.
import cli
import io
import system
import ./plan
import ./records { CallType }
import ./report
import ./sheet { BadRecord }

// Finds the busiest hour in call records, each call type's chance of being refused in it, and the
// smallest link that meets every type's target.
data Options {
  types: cli.File,        // CSV with the columns type, channels and target
  calls: cli.FileOrDash,  // CSV with the columns type, start and duration, or - for standard input
  capacity: Size?,        // also judge a link of this many channels
  exact: Bool,            // also print each chance as a fraction, which may be very long
}

Options is cli.Cli {
  types as "TYPES", calls as "CALLS", capacity as "-c --capacity CHANNELS"
}

type BadInput { message: Text }

fn in_file(name: Str, bad: BadRecord) -> BadInput {
  BadInput { message: "{name}: line {bad.line}: {bad.reason}" }
}

fn read_text(name: Str, path: Path?) -> Text {
  io.reader_or_stdin(path).read_all().into_text()
    else fail BadInput { message: "{name}: the text isn't UTF-8" }
}

fn read_records(options: Options) -> List<CallType> {
  types_text = read_text(options.types.text(), options.types.path())
  var types = records.read_types(types_text) catch e { fail in_file(options.types.text(), e) }
  calls_text = read_text(options.calls.text(), options.calls.path())
  records.read_calls(calls_text, edit types) catch e { fail in_file(options.calls.text(), e) }
  types
}

fn run(options: Options) -> Text {
  types = read_records(options)
  sized = plan.make(types, options.capacity)
    else fail BadInput { message: "there's no busiest hour, because no call lasts a second" }
  report.make(types, sized, options.exact).text()
}

fn main() -> u8 {
  options = cli.read<Options>("blocking") catch e { return cli.report(e) }
  output = run(options) catch e {
    return match e {
      BadInput(bad) => io.report(1, "blocking: {system.unquoted_line(bad.message)}")
      io.Error(reason) => io.report(2, "blocking: {reason}")
    }
  }

  io.write_stdout(output) catch e { return io.report(3, "blocking: output was lost: {e}") }

  0
}

// The command line, the files and the exit codes.
import cli
import io
import system
import ./judged_hours { Limit }
import ./order { TrunkSize }
import ./plan { Plan, is_plan_for }
import ./records { CallType, are_read_from }
import ./report { Report, is_report_of }
import ./sheet { BadRecord }

// Nothing is printed but the report for this command line. Its layout is only tested.
claim before io.write_stdout(output) {
  any cli.read<Options>(_, _, _, _, _) returned options {
    any run(given) returned report { given == options and output == report.text() }
  }
}

// Finds the busiest hour in call records, each call type's chance of being refused in it, and the
// smallest link that meets every type's target.
data Options {
  types: cli.File,        // CSV with the columns type, channels and target
  calls: cli.FileOrDash,  // CSV with the columns type, start and duration, or - for standard input
  capacity: Size?,        // also judge a link of this many channels
  exact: Bool,            // also print each chance as a fraction, which may be very long
  every_hour: Bool,       // also size the link for every hour, and not just the busiest
  trunk: TrunkSize?,      // also say how many trunks of this many channels to order
}

Options is cli.Cli {
  types as "TYPES",
  calls as "CALLS",
  capacity as "-c --capacity CHANNELS",
  trunk as "--trunk CHANNELS"
}

type BadInput { message: Text }

fn in_file(name: Str, bad: BadRecord) -> BadInput {
  BadInput { message: "{name}: line {bad.line}: {bad.reason}" }
}

fn read_text(name: Str, path: Path?) -> Text {
  claim if succeeds {
    (any io.reader_or_stdin(opened) returned _ { opened == path })
      and any io.Reader.read_all returned contents { result == contents }
  }

  bytes = io.reader_or_stdin(path).read_all()
  if bytes.find_invalid_utf8() is some(at) {
    line = 1 + bytes[..at].count(byte => byte == '\n')
    fail in_file(name, BadRecord { line, reason: "the text isn't UTF-8" })
  }

  bytes.into_text() else panic("no byte is invalid")
}

fn read_records(options: Options) -> List<CallType> {
  claim if succeeds {
    any read_text(_, types_path) returned types_text {
      any read_text(_, calls_path) returned calls_text {
        types_path == options.types.path()
          and calls_path == options.calls.path()
          and are_read_from(result, types_text, calls_text)
      }
    }
  }

  claim if fails {
    read_text failed _ or records.read_types failed _ or records.read_calls failed _
  }

  types_text = read_text(options.types.text(), options.types.path())
  var types = records.read_types(types_text) catch e { fail in_file(options.types.text(), e) }
  calls_text = read_text(options.calls.text(), options.calls.path())
  records.read_calls(calls_text, edit types) catch e { fail in_file(options.calls.text(), e) }
  types
}

fn run(options: Options) -> Report {
  claim if succeeds {
    any read_records(given) returned types {
      given == options and any plan: Plan {
        is_plan_for(plan, types, options.capacity, options.trunk)
          and (plan.period is not none) == options.every_hour
          and is_report_of(result, types, plan, options.exact)
      }
    }
  }

  claim if fails {
    read_records failed _ or plan.make returned none or (options.every_hour and plan.make failed _)
  }

  types = read_records(options)
  plan = plan.make(types, options.capacity, options.every_hour, options.trunk)
    else fail BadInput { message: "there's no busiest hour, because no call lasts a second" }
  report.make(types, plan, options.exact)
}

fn main() -> u8 {
  // Apart from --help and the like, exit code 0 means that the report was written.
  claim if result == 0 { io.write_stdout returned _ or cli.report called }
  claim cli.read failed _ or run failed _ or io.write_stdout called
  claim io.write_stdout.calls.size <= 1
  claim never uses Stdout except [cli.read, cli.report, io.write_stdout]

  options = cli.read<Options>("blocking", reject_repeats: true) catch e { return cli.report(e) }
  made = run(options) catch e {
    return match e {
      BadInput(bad) => io.report(1, "blocking: {system.unquoted_line(bad.message)}")
      Limit(limit) => io.report(1, "blocking: {limit.message}")
      io.Error(reason) => io.report(2, "blocking: {reason}")
    }
  }

  io.write_stdout(made.text()) catch e { return io.report(3, "blocking: output was lost: {e}") }

  0
}

// Runs the real main on a simulated machine. This file has the setup and the records that the tests
// in end_to_end/ share, and compares whole reports with a slow model's.
import server/scenarios { CommandResult, read_file_bytes, run_command, write_file }
import ./report_model { Case, clock, duration_below, names, start_below, written }
import ./samples

pub const calls_header = "type,start,duration\n"

pub fn types_csv(rows: Str) -> Text { "type,channels,target\n{rows}\n" }

pub fn calls_csv(rows: Str) -> Text { "{calls_header}{rows}\n" }

// The busiest hour is from 09:30 to 10:30. Each type has one erlang in it, since the voice call
// crosses both of its edges. The weights of 0 to 4 busy channels are 1, 1, 3/2, 7/6 and 25/24.
pub const calls_file = calls_header + """
  video,2027-01-04T10:00:00Z,1800
  voice,2027-01-04T15:00:00Z,600
  voice,2027-01-04T09:00:00Z,7200
  video,2027-01-04T09:30:00Z,1800
  """

pub const mixed_types = "voice,1,1%\nconference,3,2%\nvideo,6,5%"

pub const one_voice_call = "voice,2027-01-04T09:00:00Z,3600"

pub const voice_then_video = """
  voice,2027-01-04T09:00:00Z,3600
  voice,2027-01-04T09:00:00Z,3600
  voice,2027-01-04T09:00:00Z,3600
  voice,2027-01-04T09:00:00Z,3600
  voice,2027-01-04T09:00:00Z,3600
  voice,2027-01-04T09:00:00Z,3600
  video,2027-01-04T15:00:00Z,3600
  """

// If video is 6 channels wide, it can fill 12 or 24 channels and leave none for voice.
pub const voice_beside_video = """
  voice,2027-01-04T09:00:00Z,360
  video,2027-01-04T09:00:00Z,3600
  """

// Runs `scene` on a machine that has these two files, named types and calls.
pub fn with_files(types: Str, calls: Str, scene: fn()) {
  scenarios.run(main, autostart: false, files: [("types", types), ("calls", calls)], scene)
}

// Does the same, given just the rows below each file's header.
pub fn with_records(types: Str, calls: Str, scene: fn()) {
  with_files(types_csv(types), calls_csv(calls), scene)
}

pub fn with_tool(scene: fn()) {
  with_files(types_csv("voice,1,20%\nvideo,2,40%"), calls_file, scene)
}

// Runs the command with `types` and then `args`. The calls are on standard input too.
pub fn check_report(args: Str, expected: Str) {
  input = read_file_bytes("calls") else panic("with_files wrote it")
  expect run_command("types {args}", input: input) == CommandResult { stdout: "{expected}\n" }
}

pub fn refused(exit_code: u8, message: Str) -> CommandResult {
  CommandResult { exit_code, stderr: "blocking: {message}\n" }
}

type DrawnCalls = List<(u8, u16, u16)> where it.size <= 6

test "the whole report agrees with the slow models" (
  types: [(u8, u16); 3],
  drawn: DrawnCalls,
  capacity: u8,
  trunk: u8,
  is_coarse: Bool,
) with scenarios {
  calls = samples.calls_of(drawn, is_coarse, start_below, duration_below)
  case = Case {
    streams: samples.streams_of(types.map(((width, _)) => 1 + Int(width) % 4), calls),
    targets: types.map(((_, target)) => 100 + Int(target) % 901),
    capacity: capacity % 16,
  }

  var types_text = "Target,x,type,x,channels\n", calls_text = "duration,type,start\n"
  for i, stream in case.streams {
    types_text += "{written(case.targets[i])},7,{names[i]},8,{stream.width}\n"
  }

  for hours_east, typed in calls {
    local = "{clock(typed.call.start, hours_east)}+0{hours_east}:00"
    calls_text += "{typed.call.duration},{names[typed.kind]},{local}\n"
  }

  trunk_size: Int? = each(none, 1 + Int(trunk) % 16)
  trunk_option = trunk_size.map(size => " --trunk {size}") else ""
  with_tool(() => {
    write_file("types", types_text)
    usual = case.report(trunk_size)
    for option in ["", " --every-hour"] {
      ended =
        run_command("types - --exact -c {case.capacity}{trunk_option}{option}", input: calls_text)
      stdout = ended.stdout.split('\n').map(line => line.words().list().join(" ")).join("\n")
      expect CommandResult { ..ended, stdout }
        == if usual is some(expected) {
          CommandResult {
            stdout: if option == "" {
              expected
            } else {
              expected + case.added_sections(trunk_size)
            },
          }
        } else {
          refused(1, "there's no busiest hour, because no call lasts a second")
        }
    }
  })
}

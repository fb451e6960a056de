// These tests run the real main on a simulated machine.
import server/scenarios { CommandResult, read_file_bytes, run_command, write_file }
import ./report_model { Case, clock, duration_below, names, start_below, written }
import ./samples

pub const calls_header = "type,start,duration\n"

pub fn types_csv(rows: Str) -> Text { "type,channels,target\n{rows}\n" }

pub fn calls_csv(rows: Str) -> Text { "{calls_header}{rows}\n" }

// The busiest hour is from 09:30 to 10:30. Each type has one erlang in it, since the voice call
// crosses both of its edges. The weights of 0 to 4 busy channels are 1, 1, 3/2, 7/6 and 25/24.
pub const calls_file = calls_header + """
  video,2027-01-04T10:00:00Z,1800
  voice,2027-01-04T15:00:00Z,600
  voice,2027-01-04T09:00:00Z,7200
  video,2027-01-04T09:30:00Z,1800
  """

pub const one_voice_call = "voice,2027-01-04T09:00:00Z,3600"

pub const voice_then_video = """
  voice,2027-01-04T09:00:00Z,3600
  voice,2027-01-04T09:00:00Z,3600
  voice,2027-01-04T09:00:00Z,3600
  voice,2027-01-04T09:00:00Z,3600
  voice,2027-01-04T09:00:00Z,3600
  voice,2027-01-04T09:00:00Z,3600
  video,2027-01-04T15:00:00Z,3600
  """

// If video is 6 channels wide, it can fill 12 or 24 channels and leave none for voice.
pub const voice_beside_video = """
  voice,2027-01-04T09:00:00Z,360
  video,2027-01-04T09:00:00Z,3600
  """

const hour_section = """
  The busiest hour starts at 2027-01-04T09:30:00Z.
  type   channels  seconds  erlangs  exactly
  voice         1     3600   1.0000  1
  video         2     3600   1.0000  1
  """

const smallest_section = """
  The smallest link that meets every target has 4 channels.
  type    refused  target  verdict
  voice  18.2482%     20%  met
  video  38.6861%     40%  met
  """

// Runs `scene` on a machine that has these two files, named types and calls.
fn with_files(types: Str, calls: Str, scene: fn()) {
  scenarios.run(main, autostart: false, files: [("types", types), ("calls", calls)], scene)
}

// Does the same, given just the rows below each file's header.
pub fn with_records(types: Str, calls: Str, scene: fn()) {
  with_files(types_csv(types), calls_csv(calls), scene)
}

pub fn with_tool(scene: fn()) {
  with_files(types_csv("voice,1,20%\nvideo,2,40%"), calls_file, scene)
}

// Runs the command with `types` and then `args`. The calls are on standard input too.
pub fn check_report(args: Str, expected: Str) {
  input = read_file_bytes("calls") else panic("with_files wrote it")
  expect run_command("types {args}", input: input) == CommandResult { stdout: "{expected}\n" }
}

pub fn refused(exit_code: u8, message: Str) -> CommandResult {
  CommandResult { exit_code, stderr: "blocking: {message}\n" }
}

test "sizes the link, from a file or from standard input" with scenarios {
  with_tool(() => {
    expected = CommandResult { stdout: "{hour_section}\n\n{smallest_section}\n" }
    expect run_command("types calls") == expected
    expect run_command("types -", input: calls_file) == expected
  })
}

test "judges the link that's asked about" with scenarios {
  with_tool(() => {
    too_small = """
      A link of 3 channels doesn't meet every target.
      type    refused  target  verdict
      voice  25.0000%     20%  missed
      video  57.1429%     40%  missed
      """
    expect run_command("types calls --capacity 3")
      == CommandResult { stdout: "{hour_section}\n\n{too_small}\n\n{smallest_section}\n" }
    expect run_command("types calls -c 4").stdout
      .contains("A link of 4 channels meets every target.")
    expect run_command("types calls -c 0").stdout.contains("voice  100.0000%     20%  missed")
    expect run_command("types calls -c 99").stdout.contains("voice  <0.0001%     20%  met")
  })
}

test "a link that's larger than the smallest may miss a target, and the report says why"
    with scenarios {
  with_records("voice,1,1%\nvideo,6,60%", voice_beside_video, () => {
    output = run_command("types calls -c 12").stdout
    expect output.contains("A link of 12 channels doesn't meet every target.")
    expect output.contains("A smaller link does: this one lets in more calls of some widths")
    expect output.contains("The smallest link that meets every target has 8 channels.")
  })
}

// The eighth channel lets in a second conference call, which leaves less room for video.
test "wide calls aren't blamed when they're the ones crowded out" with scenarios {
  calls = "conference,2027-01-04T09:00:00Z,1800\nvideo,2027-01-04T09:00:00Z,36"
  with_records("conference,4,50%\nvideo,6,35%", calls, () => {
    odds = """
      A link of 8 channels doesn't meet every target.
      type         refused  target  verdict
      conference   8.2569%     50%  met
      video       38.8379%     35%  missed
      A smaller link does: this one lets in more calls of some widths, which crowd out the others.

      The smallest link that meets every target has 6 channels.
      type         refused  target  verdict
      conference  33.7748%     50%  met
      video       33.7748%     35%  met
      """
    output = run_command("types - -c 8", input: calls_csv(calls)).stdout
    expect output.lines()[5..] == odds.lines()
  })
}

test "of two tied hours, the earlier is sized, whichever is listed first" with scenarios {
  with_tool(() => {
    (early, late) = ("voice,2027-01-04T09:00:00Z,3600", "video,2027-01-04T15:00:00Z,1800")
    rows = each("{early}\n{late}", "{late}\n{early}")
    output = run_command("types -", input: calls_csv(rows)).stdout
    expect output.starts_with("The busiest hour starts at 2027-01-04T09:00:00Z.")
    expect output.contains("The smallest link that meets every target has 3 channels.")
  })
}

// One erlang on two channels is refused exactly one time in five.
test "a verdict comes from the exact odds, and not from the rounded ones" with scenarios {
  (target, link_verdict, verdict) =
    each(("20%", "meets", "met"), ("19.999999999999999999999%", "doesn't meet", "missed"))
  with_records("voice,1,{target}", one_voice_call, () => {
    lines = run_command("types calls -c 2").stdout.lines()
    expect lines[4] == "A link of 2 channels {link_verdict} every target."
    expect lines[6].words().list() == ["voice", "20.0000%", target, verdict]
  })
}

test "--exact adds each chance in lowest terms" with scenarios {
  with_tool(() => {
    odds = """
      A link of 3 channels doesn't meet every target.
      type    refused  target  verdict  refused exactly
      voice  25.0000%     20%  missed   1/4
      video  57.1429%     40%  missed   4/7

      The smallest link that meets every target has 4 channels.
      type    refused  target  verdict  refused exactly
      voice  18.2482%     20%  met      25/137
      video  38.6861%     40%  met      53/137
      """
    expect run_command("types calls -c 3 --exact")
      == CommandResult { stdout: "{hour_section}\n\n{odds}\n" }
  })
}

type DrawnCalls = List<(u8, u16, u16)> where it.size <= 6

test "the whole report agrees with the slow models" (
  types: [(u8, u16); 3],
  drawn: DrawnCalls,
  capacity: u8,
  trunk: u8,
  is_coarse: Bool,
) with scenarios {
  calls = samples.calls_of(drawn, is_coarse, start_below, duration_below)
  case = Case {
    streams: samples.streams_of(types.map(((width, _)) => 1 + Int(width) % 4), calls),
    targets: types.map(((_, target)) => 100 + Int(target) % 901),
    capacity: capacity % 16,
  }

  var types_text = "Target,x,type,x,channels\n", calls_text = "duration,type,start\n"
  for i, stream in case.streams {
    types_text += "{written(case.targets[i])},7,{names[i]},8,{stream.width}\n"
  }

  for hours_east, typed in calls {
    local = "{clock(typed.call.start, hours_east)}+0{hours_east}:00"
    calls_text += "{typed.call.duration},{names[typed.kind]},{local}\n"
  }

  trunk_size: Int? = each(none, 1 + Int(trunk) % 16)
  trunk_option = trunk_size.map(size => " --trunk {size}") else ""
  with_tool(() => {
    write_file("types", types_text)
    usual = case.report(trunk_size)
    for option in ["", " --every-hour"] {
      ended =
        run_command("types - --exact -c {case.capacity}{trunk_option}{option}", input: calls_text)
      stdout = ended.stdout.split('\n').map(line => line.words().list().join(" ")).join("\n")
      expect CommandResult { ..ended, stdout }
        == if usual is some(expected) {
          CommandResult {
            stdout: if option == "" {
              expected
            } else {
              expected + case.added_sections(trunk_size)
            },
          }
        } else {
          refused(1, "there's no busiest hour, because no call lasts a second")
        }
    }
  })
}

// These tests run the real main on a simulated machine.
import server/scenarios { CommandResult, read_file_bytes, run_command, write_file }
import ./report_model { Case, clock, duration_below, names, start_below, written }
import ./samples

pub const calls_header = "type,start,duration\n"

pub fn types_csv(rows: Str) -> Text { "type,channels,target\n{rows}\n" }

pub fn calls_csv(rows: Str) -> Text { "{calls_header}{rows}\n" }

// The busiest hour is from 09:30 to 10:30. Each type has one erlang in it, since the voice call
// crosses both of its edges. The weights of 0 to 4 busy channels are 1, 1, 3/2, 7/6 and 25/24.
pub const calls_file = calls_header + """
  video,2027-01-04T10:00:00Z,1800
  voice,2027-01-04T15:00:00Z,600
  voice,2027-01-04T09:00:00Z,7200
  video,2027-01-04T09:30:00Z,1800
  """

const one_voice_call = "voice,2027-01-04T09:00:00Z,3600"

pub const voice_then_video = """
  voice,2027-01-04T09:00:00Z,3600
  voice,2027-01-04T09:00:00Z,3600
  voice,2027-01-04T09:00:00Z,3600
  voice,2027-01-04T09:00:00Z,3600
  voice,2027-01-04T09:00:00Z,3600
  voice,2027-01-04T09:00:00Z,3600
  video,2027-01-04T15:00:00Z,3600
  """

// If video is 6 channels wide, it can fill 12 or 24 channels and leave none for voice.
const voice_beside_video = """
  voice,2027-01-04T09:00:00Z,360
  video,2027-01-04T09:00:00Z,3600
  """

const hour_section = """
  The busiest hour starts at 2027-01-04T09:30:00Z.
  type   channels  seconds  erlangs  exactly
  voice         1     3600   1.0000  1
  video         2     3600   1.0000  1
  """

const smallest_section = """
  The smallest link that meets every target has 4 channels.
  type    refused  target  verdict
  voice  18.2482%     20%  met
  video  38.6861%     40%  met
  """

// Runs `scene` on a machine that has these two files, named types and calls.
fn with_files(types: Str, calls: Str, scene: fn()) {
  scenarios.run(main, autostart: false, files: [("types", types), ("calls", calls)], scene)
}

// Does the same, given just the rows below each file's header.
pub fn with_records(types: Str, calls: Str, scene: fn()) {
  with_files(types_csv(types), calls_csv(calls), scene)
}

pub fn with_tool(scene: fn()) {
  with_files(types_csv("voice,1,20%\nvideo,2,40%"), calls_file, scene)
}

// Runs the command with `types` and then `args`. The calls are on standard input too.
pub fn check_report(args: Str, expected: Str) {
  input = read_file_bytes("calls") else panic("with_files wrote it")
  expect run_command("types {args}", input: input) == CommandResult { stdout: "{expected}\n" }
}

pub fn refused(exit_code: u8, message: Str) -> CommandResult {
  CommandResult { exit_code, stderr: "blocking: {message}\n" }
}

test "sizes the link, from a file or from standard input" with scenarios {
  with_tool(() => {
    expected = CommandResult { stdout: "{hour_section}\n\n{smallest_section}\n" }
    expect run_command("types calls") == expected
    expect run_command("types -", input: calls_file) == expected
  })
}

test "judges the link that's asked about" with scenarios {
  with_tool(() => {
    too_small = """
      A link of 3 channels doesn't meet every target.
      type    refused  target  verdict
      voice  25.0000%     20%  missed
      video  57.1429%     40%  missed
      """
    expect run_command("types calls --capacity 3")
      == CommandResult { stdout: "{hour_section}\n\n{too_small}\n\n{smallest_section}\n" }
    expect run_command("types calls -c 4").stdout
      .contains("A link of 4 channels meets every target.")
    expect run_command("types calls -c 0").stdout.contains("voice  100.0000%     20%  missed")
    expect run_command("types calls -c 99").stdout.contains("voice  <0.0001%     20%  met")
  })
}

test "a link that's larger than the smallest may miss a target, and the report says why"
    with scenarios {
  with_records("voice,1,1%\nvideo,6,60%", voice_beside_video, () => {
    output = run_command("types calls -c 12").stdout
    expect output.contains("A link of 12 channels doesn't meet every target.")
    expect output.contains("A smaller link does: this one lets in more calls of some widths")
    expect output.contains("The smallest link that meets every target has 8 channels.")
  })
}

// The eighth channel lets in a second conference call, which leaves less room for video.
test "wide calls aren't blamed when they're the ones crowded out" with scenarios {
  calls = "conference,2027-01-04T09:00:00Z,1800\nvideo,2027-01-04T09:00:00Z,36"
  with_records("conference,4,50%\nvideo,6,35%", calls, () => {
    odds = """
      A link of 8 channels doesn't meet every target.
      type         refused  target  verdict
      conference   8.2569%     50%  met
      video       38.8379%     35%  missed
      A smaller link does: this one lets in more calls of some widths, which crowd out the others.

      The smallest link that meets every target has 6 channels.
      type         refused  target  verdict
      conference  33.7748%     50%  met
      video       33.7748%     35%  met
      """
    output = run_command("types - -c 8", input: calls_csv(calls)).stdout
    expect output.lines()[5..] == odds.lines()
  })
}

test "of two tied hours, the earlier is sized, whichever is listed first" with scenarios {
  with_tool(() => {
    (early, late) = ("voice,2027-01-04T09:00:00Z,3600", "video,2027-01-04T15:00:00Z,1800")
    rows = each("{early}\n{late}", "{late}\n{early}")
    output = run_command("types -", input: calls_csv(rows)).stdout
    expect output.starts_with("The busiest hour starts at 2027-01-04T09:00:00Z.")
    expect output.contains("The smallest link that meets every target has 3 channels.")
  })
}

// One erlang on two channels is refused exactly one time in five.
test "a verdict comes from the exact odds, and not from the rounded ones" with scenarios {
  (target, link_verdict, verdict) =
    each(("20%", "meets", "met"), ("19.999999999999999999999%", "doesn't meet", "missed"))
  with_records("voice,1,{target}", one_voice_call, () => {
    lines = run_command("types calls -c 2").stdout.lines()
    expect lines[4] == "A link of 2 channels {link_verdict} every target."
    expect lines[6].words().list() == ["voice", "20.0000%", target, verdict]
  })
}

test "--exact adds each chance in lowest terms" with scenarios {
  with_tool(() => {
    odds = """
      A link of 3 channels doesn't meet every target.
      type    refused  target  verdict  refused exactly
      voice  25.0000%     20%  missed   1/4
      video  57.1429%     40%  missed   4/7

      The smallest link that meets every target has 4 channels.
      type    refused  target  verdict  refused exactly
      voice  18.2482%     20%  met      25/137
      video  38.6861%     40%  met      53/137
      """
    expect run_command("types calls -c 3 --exact")
      == CommandResult { stdout: "{hour_section}\n\n{odds}\n" }
  })
}

type DrawnCalls = List<(u8, u16, u16)> where it.size <= 6

test "the whole report agrees with the slow models" (
  types: [(u8, u16); 3],
  drawn: DrawnCalls,
  capacity: u8,
  trunk: u8,
  is_coarse: Bool,
) with scenarios {
  calls = samples.calls_of(drawn, is_coarse, start_below, duration_below)
  case = Case {
    streams: samples.streams_of(types.map(((width, _)) => 1 + Int(width) % 4), calls),
    targets: types.map(((_, target)) => 100 + Int(target) % 901),
    capacity: capacity % 16,
  }

  var types_text = "Target,x,type,x,channels\n", calls_text = "duration,type,start\n"
  for i, stream in case.streams {
    types_text += "{written(case.targets[i])},7,{names[i]},8,{stream.width}\n"
  }

  for hours_east, typed in calls {
    local = "{clock(typed.call.start, hours_east)}+0{hours_east}:00"
    calls_text += "{typed.call.duration},{names[typed.kind]},{local}\n"
  }

  trunk_size: Int? = each(none, 1 + Int(trunk) % 16)
  trunk_option = trunk_size.map(size => " --trunk {size}") else ""
  with_tool(() => {
    write_file("types", types_text)
    usual = case.report(trunk_size)
    for option in ["", " --every-hour"] {
      ended =
        run_command("types - --exact -c {case.capacity}{trunk_option}{option}", input: calls_text)
      stdout = ended.stdout.split('\n').map(line => line.words().list().join(" ")).join("\n")
      expect CommandResult { ..ended, stdout }
        == if usual is some(expected) {
          CommandResult {
            stdout: if option == "" {
              expected
            } else {
              expected + case.added_sections(trunk_size)
            },
          }
        } else {
          refused(1, "there's no busiest hour, because no call lasts a second")
        }
    }
  })
}

// Runs the command with --trunk, and then without it, which leaves out only the orders.
fn check_trunk(args: Str, trunk_size: Int, types: Str, calls: Str, expected: Str) {
  usual = expected.lines()
    .filter(line => not line.starts_with("Order ") and not line.starts_with("Fewer trunks "))
    .join("\n")
  with_records(types, calls, () => {
    check_report("{args} --trunk {trunk_size}", expected)
    check_report(args, usual)
  })
}

const mixed_types = "voice,1,1%\nconference,3,2%\nvideo,6,5%"

const mixed_calls = """
  voice,2027-01-04T09:00:00Z,3600
  voice,2027-01-04T09:00:00Z,3600
  voice,2027-01-04T09:00:00Z,3600
  voice,2027-01-04T09:00:00Z,3600
  voice,2027-01-04T09:00:00Z,3600
  conference,2027-01-04T09:00:00Z,3600
  conference,2027-01-04T09:00:00Z,3600
  video,2027-01-04T09:00:00Z,3600
  video,2027-01-04T09:10:00Z,1800
  """

test "the order goes under the smallest link's table" with scenarios {
  expected = """
    The busiest hour starts at 2027-01-04T09:00:00Z.
    type        channels  seconds  erlangs  exactly
    voice              1    18000   5.0000  5
    conference         3     7200   2.0000  2
    video              6     5400   1.5000  3/2

    The smallest link that meets every target has 40 channels.
    type        refused  target  verdict
    voice       0.4538%      1%  met
    conference  1.6391%      2%  met
    video       4.3338%      5%  met
    Order 2 trunks of 24 channels, for a link of 48 channels.
    """
  check_trunk("calls", 24, mixed_types, mixed_calls, expected)
}

test "--capacity needn't be a whole number of trunks" with scenarios {
  expected = """
    The busiest hour starts at 2027-01-04T09:00:00Z.
    type        channels  seconds  erlangs  exactly
    voice              1    18000   5.0000  5
    conference         3     7200   2.0000  2
    video              6     5400   1.5000  3/2

    A link of 31 channels doesn't meet every target.
    type         refused  target  verdict
    voice        1.9911%      1%  missed
    conference   6.7757%      2%  missed
    video       16.1425%      5%  missed

    The smallest link that meets every target has 40 channels.
    type        refused  target  verdict
    voice       0.4538%      1%  met
    conference  1.6391%      2%  met
    video       4.3338%      5%  met
    Order 2 trunks of 30 channels, for a link of 60 channels.
    """
  check_trunk("- --capacity 31", 30, mixed_types, mixed_calls, expected)
}

test "the whole period has its own order" with scenarios {
  expected = """
    The busiest hour starts at 2027-01-04T09:00:00Z.
    type   channels  seconds  erlangs  exactly
    voice         1    21600   6.0000  6
    video         6        0   0.0000  0

    A link of 16 channels meets every target.
    type   refused  target  verdict
    voice  0.0334%      1%  met
    video  4.2453%      5%  met

    The smallest link that meets every target has 16 channels.
    type   refused  target  verdict
    voice  0.0334%      1%  met
    video  4.2453%      5%  met
    Order 1 trunk of 24 channels, for a link of 24 channels.

    A link of 16 channels misses a target in 5 of 14 hours.
    type    refused  target  verdict  hours missed  worst hour
    voice   0.0334%      1%  met                 0  2027-01-04T09:00:00Z
    video  20.0000%      5%  missed              5  2027-01-04T15:00:00Z

    The smallest link that meets every target in all 14 hours has 25 channels.
    type    refused  target  verdict  hours missed  worst hour
    voice  <0.0001%      1%  met                 0  2027-01-04T09:00:00Z
    video   1.5385%      5%  met                 0  2027-01-04T15:00:00Z
    Order 2 trunks of 24 channels, for a link of 48 channels.

    One channel fewer first misses a target in the hour that starts at 2027-01-04T15:00:00Z.
    type   channels  seconds  erlangs  exactly
    voice         1        0   0.0000  0
    video         6     3600   1.0000  1
    """
  check_trunk(
    "calls --every-hour --capacity 16",
    24,
    "voice,1,1%\nvideo,6,5%",
    voice_then_video,
    expected,
  )
}

test "a link that's a whole number of trunks takes no more" with scenarios {
  expected = """
    The busiest hour starts at 2027-01-04T09:00:00Z.
    type   channels  seconds  erlangs  exactly
    voice         1    21600   6.0000  6
    video         6        0   0.0000  0

    The smallest link that meets every target has 16 channels.
    type   refused  target  verdict
    voice  0.0334%      1%  met
    video  4.2453%      5%  met
    Order 2 trunks of 8 channels, for a link of 16 channels.
    """
  check_trunk("calls", 8, "voice,1,1%\nvideo,6,5%", voice_then_video, expected)
}

test "one trunk and one channel are in the singular" with scenarios {
  expected = """
    The busiest hour starts at 2027-01-04T09:00:00Z.
    type   channels  seconds  erlangs  exactly
    voice         1     3600   1.0000  1

    The smallest link that meets every target has 1 channel.
    type    refused  target  verdict  refused exactly
    voice  50.0000%     50%  met      1/2
    Order 1 trunk of 1 channel, for a link of 1 channel.
    """
  check_trunk("calls --exact", 1, "voice,1,50%", one_voice_call, expected)
}

test "a link of 0 channels takes 0 trunks" with scenarios {
  expected = """
    The busiest hour starts at 2027-01-04T09:00:00Z.
    type   channels  seconds  erlangs  exactly
    voice         1       60   0.0167  1/60

    The smallest link that meets every target has 0 channels.
    type     refused  target  verdict
    voice  100.0000%    100%  met
    Order 0 trunks of 30 channels, for a link of 0 channels.

    The smallest link that meets every target in all 4 hours has 0 channels.
    type     refused  target  verdict  hours missed  worst hour
    voice  100.0000%    100%  met                 0  2027-01-04T08:15:00Z
    Order 0 trunks of 30 channels, for a link of 0 channels.
    """
  check_trunk("calls --every-hour", 30, "voice,1,100%", "voice,2027-01-04T09:00:00Z,60", expected)
}

test "an order's channels have commas" with scenarios {
  expected = """
    The busiest hour starts at 2027-01-04T09:00:00Z.
    type   channels  seconds  erlangs  exactly
    voice         1     3600   1.0000  1

    The smallest link that meets every target has 5 channels.
    type   refused  target  verdict
    voice  0.3067%      1%  met
    Order 1 trunk of 2,016 channels, for a link of 2,016 channels.
    """
  check_trunk("calls", 2016, "voice,1,1%", one_voice_call, expected)
}

// Eight channels let in a video call at 15:00, which leaves none for voice.
test "an order passes over a link that's large enough but misses a target" with scenarios {
  (voice, video) = ("voice,2027-01-04T09:00:00Z,3600\n", "video,2027-01-04T15:00:00Z,300")
  one = "Order 1 trunk of 8 channels, for a link of 8 channels."
  two = "Order 2 trunks of 8 channels, for a link of 16 channels."
  (voice_calls, for_busiest) = each((2, one), (0, two))
  with_records("voice,1,1%\nvideo,8,100%", voice.repeat(voice_calls) + video, () => {
    output = run_command("types calls --every-hour --trunk 8").stdout
    expect output.lines().filter(line => line.starts_with("Order ")) == [for_busiest, two]
  })
}

test "an order that's above the smallest link rounded up says why" with scenarios {
  calls = """
    voice,2027-01-04T09:00:00Z,3600
    video,2027-01-04T09:00:00Z,3600
    """
  expected = """
    The busiest hour starts at 2027-01-04T09:00:00Z.
    type   channels  seconds  erlangs  exactly
    voice         1     3600   1.0000  1
    video        24     3600   1.0000  1

    The smallest link that meets every target has 5 channels.
    type     refused  target  verdict
    voice    0.3067%      1%  met
    video  100.0000%    100%  met
    Order 4 trunks of 24 channels, for a link of 96 channels.
    Fewer trunks would miss a target, even with more channels than the smallest link.
    """
  check_trunk("calls", 24, "voice,1,1%\nvideo,24,100%", calls, expected)
}

test "the whole period's order says why too" with scenarios {
  expected = """
    The busiest hour starts at 2027-01-04T09:00:00Z.
    type   channels  seconds  erlangs  exactly
    voice         1      360   0.1000  1/10
    video         6     3600   1.0000  1

    The smallest link that meets every target has 8 channels.
    type    refused  target  verdict
    voice   0.2262%      1%  met
    video  50.0039%     60%  met
    Order 2 trunks of 24 channels, for a link of 48 channels.
    Fewer trunks would miss a target, even with more channels than the smallest link.

    The smallest link that meets every target in all 7 hours has 8 channels.
    type    refused  target  verdict  hours missed  worst hour
    voice   0.2262%      1%  met                 0  2027-01-04T09:00:00Z
    video  50.0039%     60%  met                 0  2027-01-04T09:00:00Z
    Order 2 trunks of 24 channels, for a link of 48 channels.
    Fewer trunks would miss a target, even with more channels than the smallest link.

    One channel fewer first misses a target in the hour that starts at 2027-01-04T08:15:00Z.
    type   channels  seconds  erlangs  exactly
    voice         1      360   0.1000  1/10
    video         6      900   0.2500  1/4
    """
  check_trunk("calls --every-hour", 24, "voice,1,1%\nvideo,6,60%", voice_beside_video, expected)
}

test "an order that only rounds up needs no reason" with scenarios {
  expected = """
    The busiest hour starts at 2027-01-04T09:00:00Z.
    type   channels  seconds  erlangs  exactly
    voice         1      360   0.1000  1/10
    video         6     3600   1.0000  1

    The smallest link that meets every target has 8 channels.
    type    refused  target  verdict
    voice   0.2262%      1%  met
    video  50.0039%     60%  met
    Order 1 trunk of 10 channels, for a link of 10 channels.
    """
  check_trunk("calls", 10, "voice,1,1%\nvideo,6,60%", voice_beside_video, expected)
}

test "each order's reason goes by its own section" with scenarios {
  calls = """
    voice,2027-01-04T09:00:00Z,3600
    voice,2027-01-04T09:00:00Z,3600
    voice,2027-01-04T09:00:00Z,3600
    voice,2027-01-04T09:00:00Z,3600
    voice,2027-01-04T09:00:00Z,3600
    voice,2027-01-04T09:00:00Z,3600
    voice,2027-01-04T09:00:00Z,3600
    voice,2027-01-04T15:00:00Z,360
    video,2027-01-04T15:00:00Z,3600
    """
  expected = """
    The busiest hour starts at 2027-01-04T09:00:00Z.
    type   channels  seconds  erlangs  exactly
    voice         1    25200   7.0000  7
    video         6        0   0.0000  0

    The smallest link that meets every target has 14 channels.
    type    refused  target  verdict
    voice   0.7135%      1%  met
    video  26.6716%     60%  met
    Order 1 trunk of 24 channels, for a link of 24 channels.

    The smallest link that meets every target in all 14 hours has 14 channels.
    type    refused  target  verdict  hours missed  worst hour
    voice   0.7135%      1%  met                 0  2027-01-04T09:00:00Z
    video  26.6716%     60%  met                 0  2027-01-04T09:00:00Z
    Order 2 trunks of 24 channels, for a link of 48 channels.
    Fewer trunks would miss a target, even with more channels than the smallest link.

    One channel fewer first misses a target in the hour that starts at 2027-01-04T09:00:00Z.
    type   channels  seconds  erlangs  exactly
    voice         1    25200   7.0000  7
    video         6        0   0.0000  0
    """
  check_trunk("calls --every-hour", 24, "voice,1,1%\nvideo,6,60%", calls, expected)
}

test "a count of trunks has commas too" with scenarios {
  with_records("video,2000,50%", "video,2027-01-04T09:00:00Z,3600", () => {
    expect run_command("types calls --trunk 2").stdout.lines()[7..]
      == ["Order 1,000 trunks of 2 channels, for a link of 2,000 channels."]
  })
}

test "a trunk that would take years to weigh is ordered at once" with scenarios {
  with_tool(() => {
    output = run_command("types calls --every-hour --trunk {Int.max_value()}").stdout
    size = "9,223,372,036,854,775,807 channels"
    one = "Order 1 trunk of {size}, for a link of {size}."
    expect output.lines().filter(line => line.starts_with("Order ")) == [one, one]
  })
}

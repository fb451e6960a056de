// The usual report, which is on the busiest hour.
import server/scenarios { CommandResult, run_command }
import ../main {
  calls_csv, calls_file, check_report, mixed_types, one_voice_call, voice_beside_video, with_files,
  with_records, with_tool,
}

const hour_section = """
  The busiest hour starts at 2027-01-04T09:30:00Z.
  type   channels  seconds  erlangs  exactly
  voice         1     3600   1.0000  1
  video         2     3600   1.0000  1
  """

const smallest_section = """
  The smallest link that meets every target has 4 channels.
  type    refused  target  verdict
  voice  18.2482%     20%  met
  video  38.6861%     40%  met
  """

test "sizes the link, from a file or from standard input" with scenarios {
  with_tool(() => {
    expected = CommandResult { stdout: "{hour_section}\n\n{smallest_section}\n" }
    expect run_command("types calls") == expected
    expect run_command("types -", input: calls_file) == expected
  })
}

test "judges the link that's asked about" with scenarios {
  with_tool(() => {
    too_small = """
      A link of 3 channels doesn't meet every target.
      type    refused  target  verdict
      voice  25.0000%     20%  missed
      video  57.1429%     40%  missed
      """
    expect run_command("types calls --capacity 3")
      == CommandResult { stdout: "{hour_section}\n\n{too_small}\n\n{smallest_section}\n" }
    expect run_command("types calls -c 4").stdout
      .contains("A link of 4 channels meets every target.")
    expect run_command("types calls -c 0").stdout.contains("voice  100.0000%     20%  missed")
    expect run_command("types calls -c 99").stdout.contains("voice  <0.0001%     20%  met")
  })
}

test "a link that's larger than the smallest may miss a target, and the report says why"
    with scenarios {
  expected = """
    The busiest hour starts at 2027-01-04T09:00:00Z.
    type   channels  seconds  erlangs  exactly
    voice         1      360   0.1000  1/10
    video         6     3600   1.0000  1

    A link of 12 channels doesn't meet every target.
    type    refused  target  verdict
    voice  18.4479%      1%  missed
    video  22.3282%     60%  met
    A smaller link does: this one lets in more calls of some widths, which crowd out the others.

    The smallest link that meets every target has 8 channels.
    type    refused  target  verdict
    voice   0.2262%      1%  met
    video  50.0039%     60%  met
    """
  with_records("voice,1,1%\nvideo,6,60%", voice_beside_video, () => {
    check_report("calls -c 12", expected)
  })
}

// The eighth channel lets in a second conference call, which leaves less room for video.
test "wide calls aren't blamed when they're the ones crowded out" with scenarios {
  calls = "conference,2027-01-04T09:00:00Z,1800\nvideo,2027-01-04T09:00:00Z,36"
  with_records("conference,4,50%\nvideo,6,35%", calls, () => {
    odds = """
      A link of 8 channels doesn't meet every target.
      type         refused  target  verdict
      conference   8.2569%     50%  met
      video       38.8379%     35%  missed
      A smaller link does: this one lets in more calls of some widths, which crowd out the others.

      The smallest link that meets every target has 6 channels.
      type         refused  target  verdict
      conference  33.7748%     50%  met
      video       33.7748%     35%  met
      """
    output = run_command("types - -c 8", input: calls_csv(calls)).stdout
    expect output.lines()[5..] == odds.lines()
  })
}

test "of two tied hours, the earlier is sized, whichever is listed first" with scenarios {
  with_tool(() => {
    (early, late) = ("voice,2027-01-04T09:00:00Z,3600", "video,2027-01-04T15:00:00Z,1800")
    rows = each("{early}\n{late}", "{late}\n{early}")
    output = run_command("types -", input: calls_csv(rows)).stdout
    expect output.starts_with("The busiest hour starts at 2027-01-04T09:00:00Z.")
    expect output.contains("The smallest link that meets every target has 3 channels.")
  })
}

// One erlang on two channels is refused exactly one time in five.
test "a verdict comes from the exact odds, and not from the rounded ones" with scenarios {
  (target, link_verdict, verdict) =
    each(("20%", "meets", "met"), ("19.999999999999999999999%", "doesn't meet", "missed"))
  with_records("voice,1,{target}", one_voice_call, () => {
    lines = run_command("types calls -c 2").stdout.lines()
    expect lines[4] == "A link of 2 channels {link_verdict} every target."
    expect lines[6].words().list() == ["voice", "20.0000%", target, verdict]
  })
}

test "--exact adds each chance in lowest terms" with scenarios {
  with_tool(() => {
    odds = """
      A link of 3 channels doesn't meet every target.
      type    refused  target  verdict  refused exactly
      voice  25.0000%     20%  missed   1/4
      video  57.1429%     40%  missed   4/7

      The smallest link that meets every target has 4 channels.
      type    refused  target  verdict  refused exactly
      voice  18.2482%     20%  met      25/137
      video  38.6861%     40%  met      53/137
      """
    expect run_command("types calls -c 3 --exact")
      == CommandResult { stdout: "{hour_section}\n\n{odds}\n" }
  })
}

test "the busiest hour can start at any second, and cuts the calls at its edges" with scenarios {
  calls = """
    voice,2027-01-04T09:00:00Z,1500
    video,2027-01-04T09:17:17Z,3600
    conference,2027-01-04T10:06:40Z,1800
    voice,2027-01-04T08:00:00Z,14400
    voice,2027-01-04T10:17:17Z,600
    """
  expected = """
    The busiest hour starts at 2027-01-04T09:17:17Z.
    type        channels  seconds  erlangs  exactly
    voice              1     4063   1.1286  4063/3600
    conference         3      637   0.1769  637/3600
    video              6     3600   1.0000  1

    The smallest link that meets every target has 25 channels.
    type        refused  target  verdict
    voice       0.5250%      1%  met
    conference  1.2678%      2%  met
    video       3.5877%      5%  met
    """
  with_records(mixed_types, calls, () => check_report("calls", expected))
}

test "a spreadsheet's exports are read, and targets are printed as they were written"
    with scenarios {
  types =
    "\u{feff}Target,TYPE,note,Channels,note\r\n.5%, voice ,a,1,b\r\n5.0%,\"video, HD\",,4,\r\n"
  calls = "\u{feff}Duration,note, Start ,Type\r\n"
    + "3600,,2027-01-04T09:00:00.000Z,voice\r\n\r\n"
    + "3600,\"two\r\nlines\",2027-01-04T04:00:00-05:00,voice\r\n"
    + " 900 ,,2027-01-04T10:10:00+01:00,\" video, HD \"\r\n"
  expected = """
    The busiest hour starts at 2027-01-04T09:00:00Z.
    type       channels  seconds  erlangs  exactly
    voice             1     7200   2.0000  2
    video, HD         4      900   0.2500  1/4

    The smallest link that meets every target has 12 channels.
    type       refused  target  verdict
    voice      0.2647%     .5%  met
    video, HD  3.0525%    5.0%  met
    """
  with_files(types, calls, () => check_report("calls", expected))
}

test "a type that's never refused is shown at exactly 0%" with scenarios {
  calls = "{one_voice_call}\n".repeat(6) + "video,2027-01-04T07:00:00Z,3600"
  expected = """
    The busiest hour starts at 2027-01-04T07:00:00Z.
    type   channels  seconds  erlangs  exactly
    voice         1        0   0.0000  0
    video         6     3600   1.0000  1

    The smallest link that meets every target has 25 channels.
    type   refused  target  verdict
    voice  0.0000%      1%  met
    video  1.5385%      5%  met
    """
  with_records("voice,1,1%\nvideo,6,5%", calls, () => check_report("calls", expected))
}

test "a type that's nearly always refused isn't shown at 100%" with scenarios {
  calls = "{one_voice_call}\n".repeat(16) + "wide,2027-01-04T09:00:00Z,36"
  expected = """
    The busiest hour starts at 2027-01-04T09:00:00Z.
    type   channels  seconds  erlangs  exactly
    voice         1    57600  16.0000  16
    wide         30       36   0.0100  1/100

    A link of 30 channels meets every target.
    type     refused  target  verdict
    voice    0.0564%      1%  met
    wide   >99.9999%    100%  met

    The smallest link that meets every target has 25 channels.
    type     refused  target  verdict
    voice    0.9319%      1%  met
    wide   100.0000%    100%  met
    """
  with_records("voice,1,1%\nwide,30,100%", calls, () => {
    check_report("calls --capacity 30", expected)
  })
}

// The usual report, which is on the busiest hour.
import server/scenarios { CommandResult, run_command }
import ../main {
  calls_csv, calls_file, one_voice_call, voice_beside_video, with_records, with_tool,
}

const hour_section = """
  The busiest hour starts at 2027-01-04T09:30:00Z.
  type   channels  seconds  erlangs  exactly
  voice         1     3600   1.0000  1
  video         2     3600   1.0000  1
  """

const smallest_section = """
  The smallest link that meets every target has 4 channels.
  type    refused  target  verdict
  voice  18.2482%     20%  met
  video  38.6861%     40%  met
  """

test "sizes the link, from a file or from standard input" with scenarios {
  with_tool(() => {
    expected = CommandResult { stdout: "{hour_section}\n\n{smallest_section}\n" }
    expect run_command("types calls") == expected
    expect run_command("types -", input: calls_file) == expected
  })
}

test "judges the link that's asked about" with scenarios {
  with_tool(() => {
    too_small = """
      A link of 3 channels doesn't meet every target.
      type    refused  target  verdict
      voice  25.0000%     20%  missed
      video  57.1429%     40%  missed
      """
    expect run_command("types calls --capacity 3")
      == CommandResult { stdout: "{hour_section}\n\n{too_small}\n\n{smallest_section}\n" }
    expect run_command("types calls -c 4").stdout
      .contains("A link of 4 channels meets every target.")
    expect run_command("types calls -c 0").stdout.contains("voice  100.0000%     20%  missed")
    expect run_command("types calls -c 99").stdout.contains("voice  <0.0001%     20%  met")
  })
}

test "a link that's larger than the smallest may miss a target, and the report says why"
    with scenarios {
  with_records("voice,1,1%\nvideo,6,60%", voice_beside_video, () => {
    output = run_command("types calls -c 12").stdout
    expect output.contains("A link of 12 channels doesn't meet every target.")
    expect output.contains("A smaller link does: this one lets in more calls of some widths")
    expect output.contains("The smallest link that meets every target has 8 channels.")
  })
}

// The eighth channel lets in a second conference call, which leaves less room for video.
test "wide calls aren't blamed when they're the ones crowded out" with scenarios {
  calls = "conference,2027-01-04T09:00:00Z,1800\nvideo,2027-01-04T09:00:00Z,36"
  with_records("conference,4,50%\nvideo,6,35%", calls, () => {
    odds = """
      A link of 8 channels doesn't meet every target.
      type         refused  target  verdict
      conference   8.2569%     50%  met
      video       38.8379%     35%  missed
      A smaller link does: this one lets in more calls of some widths, which crowd out the others.

      The smallest link that meets every target has 6 channels.
      type         refused  target  verdict
      conference  33.7748%     50%  met
      video       33.7748%     35%  met
      """
    output = run_command("types - -c 8", input: calls_csv(calls)).stdout
    expect output.lines()[5..] == odds.lines()
  })
}

test "of two tied hours, the earlier is sized, whichever is listed first" with scenarios {
  with_tool(() => {
    (early, late) = ("voice,2027-01-04T09:00:00Z,3600", "video,2027-01-04T15:00:00Z,1800")
    rows = each("{early}\n{late}", "{late}\n{early}")
    output = run_command("types -", input: calls_csv(rows)).stdout
    expect output.starts_with("The busiest hour starts at 2027-01-04T09:00:00Z.")
    expect output.contains("The smallest link that meets every target has 3 channels.")
  })
}

// One erlang on two channels is refused exactly one time in five.
test "a verdict comes from the exact odds, and not from the rounded ones" with scenarios {
  (target, link_verdict, verdict) =
    each(("20%", "meets", "met"), ("19.999999999999999999999%", "doesn't meet", "missed"))
  with_records("voice,1,{target}", one_voice_call, () => {
    lines = run_command("types calls -c 2").stdout.lines()
    expect lines[4] == "A link of 2 channels {link_verdict} every target."
    expect lines[6].words().list() == ["voice", "20.0000%", target, verdict]
  })
}

test "--exact adds each chance in lowest terms" with scenarios {
  with_tool(() => {
    odds = """
      A link of 3 channels doesn't meet every target.
      type    refused  target  verdict  refused exactly
      voice  25.0000%     20%  missed   1/4
      video  57.1429%     40%  missed   4/7

      The smallest link that meets every target has 4 channels.
      type    refused  target  verdict  refused exactly
      voice  18.2482%     20%  met      25/137
      video  38.6861%     40%  met      53/137
      """
    expect run_command("types calls -c 3 --exact")
      == CommandResult { stdout: "{hour_section}\n\n{odds}\n" }
  })
}

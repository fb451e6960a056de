// What --trunk adds to the report.
import server/scenarios { run_command }
import ../main {
  check_report, mixed_types, one_voice_call, voice_beside_video, voice_then_video, with_records,
  with_tool,
}

// Runs the command with --trunk, and then without it, which leaves out only the orders.
fn check_trunk(args: Str, trunk_size: Int, types: Str, calls: Str, expected: Str) {
  usual = expected.lines()
    .filter(line => not line.starts_with("Order ") and not line.starts_with("Fewer trunks "))
    .join("\n")
  with_records(types, calls, () => {
    check_report("{args} --trunk {trunk_size}", expected)
    check_report(args, usual)
  })
}

const mixed_calls = """
  voice,2027-01-04T09:00:00Z,3600
  voice,2027-01-04T09:00:00Z,3600
  voice,2027-01-04T09:00:00Z,3600
  voice,2027-01-04T09:00:00Z,3600
  voice,2027-01-04T09:00:00Z,3600
  conference,2027-01-04T09:00:00Z,3600
  conference,2027-01-04T09:00:00Z,3600
  video,2027-01-04T09:00:00Z,3600
  video,2027-01-04T09:10:00Z,1800
  """

test "the order goes under the smallest link's table" with scenarios {
  expected = """
    The busiest hour starts at 2027-01-04T09:00:00Z.
    type        channels  seconds  erlangs  exactly
    voice              1    18000   5.0000  5
    conference         3     7200   2.0000  2
    video              6     5400   1.5000  3/2

    The smallest link that meets every target has 40 channels.
    type        refused  target  verdict
    voice       0.4538%      1%  met
    conference  1.6391%      2%  met
    video       4.3338%      5%  met
    Order 2 trunks of 24 channels, for a link of 48 channels.
    """
  check_trunk("calls", 24, mixed_types, mixed_calls, expected)
}

test "--capacity needn't be a whole number of trunks" with scenarios {
  expected = """
    The busiest hour starts at 2027-01-04T09:00:00Z.
    type        channels  seconds  erlangs  exactly
    voice              1    18000   5.0000  5
    conference         3     7200   2.0000  2
    video              6     5400   1.5000  3/2

    A link of 31 channels doesn't meet every target.
    type         refused  target  verdict
    voice        1.9911%      1%  missed
    conference   6.7757%      2%  missed
    video       16.1425%      5%  missed

    The smallest link that meets every target has 40 channels.
    type        refused  target  verdict
    voice       0.4538%      1%  met
    conference  1.6391%      2%  met
    video       4.3338%      5%  met
    Order 2 trunks of 30 channels, for a link of 60 channels.
    """
  check_trunk("- --capacity 31", 30, mixed_types, mixed_calls, expected)
}

test "the whole period has its own order" with scenarios {
  expected = """
    The busiest hour starts at 2027-01-04T09:00:00Z.
    type   channels  seconds  erlangs  exactly
    voice         1    21600   6.0000  6
    video         6        0   0.0000  0

    A link of 16 channels meets every target.
    type   refused  target  verdict
    voice  0.0334%      1%  met
    video  4.2453%      5%  met

    The smallest link that meets every target has 16 channels.
    type   refused  target  verdict
    voice  0.0334%      1%  met
    video  4.2453%      5%  met
    Order 1 trunk of 24 channels, for a link of 24 channels.

    A link of 16 channels misses a target in 5 of 14 hours.
    type    refused  target  verdict  hours missed  worst hour
    voice   0.0334%      1%  met                 0  2027-01-04T09:00:00Z
    video  20.0000%      5%  missed              5  2027-01-04T15:00:00Z

    The smallest link that meets every target in all 14 hours has 25 channels.
    type    refused  target  verdict  hours missed  worst hour
    voice  <0.0001%      1%  met                 0  2027-01-04T09:00:00Z
    video   1.5385%      5%  met                 0  2027-01-04T15:00:00Z
    Order 2 trunks of 24 channels, for a link of 48 channels.

    One channel fewer first misses a target in the hour that starts at 2027-01-04T15:00:00Z.
    type   channels  seconds  erlangs  exactly
    voice         1        0   0.0000  0
    video         6     3600   1.0000  1
    """
  check_trunk(
    "calls --every-hour --capacity 16",
    24,
    "voice,1,1%\nvideo,6,5%",
    voice_then_video,
    expected,
  )
}

test "a link that's a whole number of trunks takes no more" with scenarios {
  expected = """
    The busiest hour starts at 2027-01-04T09:00:00Z.
    type   channels  seconds  erlangs  exactly
    voice         1    21600   6.0000  6
    video         6        0   0.0000  0

    The smallest link that meets every target has 16 channels.
    type   refused  target  verdict
    voice  0.0334%      1%  met
    video  4.2453%      5%  met
    Order 2 trunks of 8 channels, for a link of 16 channels.
    """
  check_trunk("calls", 8, "voice,1,1%\nvideo,6,5%", voice_then_video, expected)
}

test "one trunk and one channel are in the singular" with scenarios {
  expected = """
    The busiest hour starts at 2027-01-04T09:00:00Z.
    type   channels  seconds  erlangs  exactly
    voice         1     3600   1.0000  1

    The smallest link that meets every target has 1 channel.
    type    refused  target  verdict  refused exactly
    voice  50.0000%     50%  met      1/2
    Order 1 trunk of 1 channel, for a link of 1 channel.
    """
  check_trunk("calls --exact", 1, "voice,1,50%", one_voice_call, expected)
}

test "a link of 0 channels takes 0 trunks" with scenarios {
  expected = """
    The busiest hour starts at 2027-01-04T09:00:00Z.
    type   channels  seconds  erlangs  exactly
    voice         1       60   0.0167  1/60

    The smallest link that meets every target has 0 channels.
    type     refused  target  verdict
    voice  100.0000%    100%  met
    Order 0 trunks of 30 channels, for a link of 0 channels.

    The smallest link that meets every target in all 4 hours has 0 channels.
    type     refused  target  verdict  hours missed  worst hour
    voice  100.0000%    100%  met                 0  2027-01-04T08:15:00Z
    Order 0 trunks of 30 channels, for a link of 0 channels.
    """
  check_trunk("calls --every-hour", 30, "voice,1,100%", "voice,2027-01-04T09:00:00Z,60", expected)
}

test "an order's channels have commas" with scenarios {
  expected = """
    The busiest hour starts at 2027-01-04T09:00:00Z.
    type   channels  seconds  erlangs  exactly
    voice         1     3600   1.0000  1

    The smallest link that meets every target has 5 channels.
    type   refused  target  verdict
    voice  0.3067%      1%  met
    Order 1 trunk of 2,016 channels, for a link of 2,016 channels.
    """
  check_trunk("calls", 2016, "voice,1,1%", one_voice_call, expected)
}

// Eight channels let in a video call at 15:00, which leaves none for voice.
test "an order passes over a link that's large enough but misses a target" with scenarios {
  (voice, video) = ("voice,2027-01-04T09:00:00Z,3600\n", "video,2027-01-04T15:00:00Z,300")
  one = "Order 1 trunk of 8 channels, for a link of 8 channels."
  two = "Order 2 trunks of 8 channels, for a link of 16 channels."
  (voice_calls, for_busiest) = each((2, one), (0, two))
  with_records("voice,1,1%\nvideo,8,100%", voice.repeat(voice_calls) + video, () => {
    output = run_command("types calls --every-hour --trunk 8").stdout
    expect output.lines().filter(line => line.starts_with("Order ")) == [for_busiest, two]
  })
}

test "an order that's above the smallest link rounded up says why" with scenarios {
  calls = """
    voice,2027-01-04T09:00:00Z,3600
    video,2027-01-04T09:00:00Z,3600
    """
  expected = """
    The busiest hour starts at 2027-01-04T09:00:00Z.
    type   channels  seconds  erlangs  exactly
    voice         1     3600   1.0000  1
    video        24     3600   1.0000  1

    The smallest link that meets every target has 5 channels.
    type     refused  target  verdict
    voice    0.3067%      1%  met
    video  100.0000%    100%  met
    Order 4 trunks of 24 channels, for a link of 96 channels.
    Fewer trunks would miss a target, even with more channels than the smallest link.
    """
  check_trunk("calls", 24, "voice,1,1%\nvideo,24,100%", calls, expected)
}

test "an order goes by every digit of a long target" with scenarios {
  calls = "{one_voice_call}\nvideo,2027-01-04T09:00:00Z,3600"
  expected = """
    The busiest hour starts at 2027-01-04T09:00:00Z.
    type   channels  seconds  erlangs  exactly
    voice         1     3600   1.0000  1
    video        24     3600   1.0000  1

    The smallest link that meets every target has 4 channels.
    type     refused                   target  verdict
    voice    1.5385%  2.39382045245534601690%  met
    video  100.0000%                     100%  met
    Order 4 trunks of 24 channels, for a link of 96 channels.
    Fewer trunks would miss a target, even with more channels than the smallest link.
    """
  check_trunk("calls", 24, "voice,1,2.39382045245534601690%\nvideo,24,100%", calls, expected)
}

test "the whole period's order says why too" with scenarios {
  expected = """
    The busiest hour starts at 2027-01-04T09:00:00Z.
    type   channels  seconds  erlangs  exactly
    voice         1      360   0.1000  1/10
    video         6     3600   1.0000  1

    The smallest link that meets every target has 8 channels.
    type    refused  target  verdict
    voice   0.2262%      1%  met
    video  50.0039%     60%  met
    Order 2 trunks of 24 channels, for a link of 48 channels.
    Fewer trunks would miss a target, even with more channels than the smallest link.

    The smallest link that meets every target in all 7 hours has 8 channels.
    type    refused  target  verdict  hours missed  worst hour
    voice   0.2262%      1%  met                 0  2027-01-04T09:00:00Z
    video  50.0039%     60%  met                 0  2027-01-04T09:00:00Z
    Order 2 trunks of 24 channels, for a link of 48 channels.
    Fewer trunks would miss a target, even with more channels than the smallest link.

    One channel fewer first misses a target in the hour that starts at 2027-01-04T08:15:00Z.
    type   channels  seconds  erlangs  exactly
    voice         1      360   0.1000  1/10
    video         6      900   0.2500  1/4
    """
  check_trunk("calls --every-hour", 24, "voice,1,1%\nvideo,6,60%", voice_beside_video, expected)
}

test "an order that only rounds up needs no reason" with scenarios {
  expected = """
    The busiest hour starts at 2027-01-04T09:00:00Z.
    type   channels  seconds  erlangs  exactly
    voice         1      360   0.1000  1/10
    video         6     3600   1.0000  1

    The smallest link that meets every target has 8 channels.
    type    refused  target  verdict
    voice   0.2262%      1%  met
    video  50.0039%     60%  met
    Order 1 trunk of 10 channels, for a link of 10 channels.
    """
  check_trunk("calls", 10, "voice,1,1%\nvideo,6,60%", voice_beside_video, expected)
}

test "each order's reason goes by its own section" with scenarios {
  calls = """
    voice,2027-01-04T09:00:00Z,3600
    voice,2027-01-04T09:00:00Z,3600
    voice,2027-01-04T09:00:00Z,3600
    voice,2027-01-04T09:00:00Z,3600
    voice,2027-01-04T09:00:00Z,3600
    voice,2027-01-04T09:00:00Z,3600
    voice,2027-01-04T09:00:00Z,3600
    voice,2027-01-04T15:00:00Z,360
    video,2027-01-04T15:00:00Z,3600
    """
  expected = """
    The busiest hour starts at 2027-01-04T09:00:00Z.
    type   channels  seconds  erlangs  exactly
    voice         1    25200   7.0000  7
    video         6        0   0.0000  0

    The smallest link that meets every target has 14 channels.
    type    refused  target  verdict
    voice   0.7135%      1%  met
    video  26.6716%     60%  met
    Order 1 trunk of 24 channels, for a link of 24 channels.

    The smallest link that meets every target in all 14 hours has 14 channels.
    type    refused  target  verdict  hours missed  worst hour
    voice   0.7135%      1%  met                 0  2027-01-04T09:00:00Z
    video  26.6716%     60%  met                 0  2027-01-04T09:00:00Z
    Order 2 trunks of 24 channels, for a link of 48 channels.
    Fewer trunks would miss a target, even with more channels than the smallest link.

    One channel fewer first misses a target in the hour that starts at 2027-01-04T09:00:00Z.
    type   channels  seconds  erlangs  exactly
    voice         1    25200   7.0000  7
    video         6        0   0.0000  0
    """
  check_trunk("calls --every-hour", 24, "voice,1,1%\nvideo,6,60%", calls, expected)
}

test "a count of trunks has commas too" with scenarios {
  with_records("video,2000,50%", "video,2027-01-04T09:00:00Z,3600", () => {
    expect run_command("types calls --trunk 2").stdout.lines()[7..]
      == ["Order 1,000 trunks of 2 channels, for a link of 2,000 channels."]
  })
}

test "a trunk that would take years to weigh is ordered at once" with scenarios {
  with_tool(() => {
    output = run_command("types calls --every-hour --trunk {Int.max_value()}").stdout
    size = "9,223,372,036,854,775,807 channels"
    one = "Order 1 trunk of {size}, for a link of {size}."
    expect output.lines().filter(line => line.starts_with("Order ")) == [one, one]
  })
}

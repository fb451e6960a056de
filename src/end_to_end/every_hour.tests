// What --every-hour adds to the report, and its limits.
import server/scenarios { run_command }
import ../main { check_report, refused, voice_then_video, with_records }

// Runs the command with --every-hour and without it, which prints only the usual report.
fn check_every_hour(args: Str, types: Str, calls: Str, usual: Str, added: Str) {
  with_records(types, calls, () => {
    check_report(args, usual)
    check_report("{args} --every-hour", "{usual}\n\n{added}")
  })
}

test "a quieter hour with wide calls needs a larger link than the busiest" with scenarios {
  usual = """
    The busiest hour starts at 2027-01-04T09:00:00Z.
    type   channels  seconds  erlangs  exactly
    voice         1    21600   6.0000  6
    video         6        0   0.0000  0

    A link of 16 channels meets every target.
    type   refused  target  verdict
    voice  0.0334%      1%  met
    video  4.2453%      5%  met

    The smallest link that meets every target has 16 channels.
    type   refused  target  verdict
    voice  0.0334%      1%  met
    video  4.2453%      5%  met
    """
  added = """
    A link of 16 channels misses a target in 5 of 14 hours.
    type    refused  target  verdict  hours missed  worst hour
    voice   0.0334%      1%  met                 0  2027-01-04T09:00:00Z
    video  20.0000%      5%  missed              5  2027-01-04T15:00:00Z

    The smallest link that meets every target in all 14 hours has 25 channels.
    type    refused  target  verdict  hours missed  worst hour
    voice  <0.0001%      1%  met                 0  2027-01-04T09:00:00Z
    video   1.5385%      5%  met                 0  2027-01-04T15:00:00Z

    One channel fewer first misses a target in the hour that starts at 2027-01-04T15:00:00Z.
    type   channels  seconds  erlangs  exactly
    voice         1        0   0.0000  0
    video         6     3600   1.0000  1
    """
  check_every_hour("calls --capacity 16", "voice,1,1%\nvideo,6,5%", voice_then_video, usual, added)
}

test "each type has its own worst hour" with scenarios {
  calls = """
    voice,2027-01-04T09:00:00Z,3600
    voice,2027-01-04T09:00:00Z,3600
    voice,2027-01-04T09:00:00Z,3600
    video,2027-01-04T15:00:00Z,1800
    voice,2027-01-04T15:00:00Z,900
    """
  usual = """
    The busiest hour starts at 2027-01-04T09:00:00Z.
    type   channels  seconds  erlangs  exactly
    voice         1    10800   3.0000  3
    video         4        0   0.0000  0

    A link of 8 channels meets every target.
    type    refused  target  verdict
    voice   0.8132%      1%  met
    video  18.1624%     50%  met

    The smallest link that meets every target has 8 channels.
    type    refused  target  verdict
    voice   0.8132%      1%  met
    video  18.1624%     50%  met
    """
  added = """
    A link of 8 channels misses a target in 5 of 12 hours.
    type    refused  target  verdict  hours missed  worst hour
    voice   6.0985%      1%  missed              5  2027-01-04T14:30:00Z
    video  18.1624%     50%  met                 0  2027-01-04T09:00:00Z

    The smallest link that meets every target in all 12 hours has 10 channels.
    type   refused  target  verdict  hours missed  worst hour
    voice  0.1873%      1%  met                 0  2027-01-04T14:30:00Z
    video  7.7435%     50%  met                 0  2027-01-04T14:30:00Z

    One channel fewer first misses a target in the hour that starts at 2027-01-04T14:30:00Z.
    type   channels  seconds  erlangs  exactly
    voice         1      900   0.2500  1/4
    video         4     1800   0.5000  1/2
    """
  check_every_hour("calls --capacity 8", "voice,1,1%\nvideo,4,50%", calls, usual, added)
}

test "quarter hours are in UTC, and the busiest hour is judged too" with scenarios {
  calls = """
    conference,2027-01-05T05:22:20+05:45,3600
    voice,2027-01-05T05:25:00+05:45,1500
    conference,2027-01-05T05:35:00+05:45,2400
    video,2027-01-05T19:50:00+05:45,2700
    voice,2027-01-06T01:45:00+05:45,0
    """
  usual = """
    The busiest hour starts at 2027-01-04T23:37:20Z.
    type        channels  seconds  erlangs  exactly
    voice              1     1500   0.4167  5/12
    conference         3     6000   1.6667  5/3
    video              6        0   0.0000  0

    A link of 30 channels meets every target.
    type        refused  target  verdict
    voice       0.0006%      1%  met
    conference  0.0023%      2%  met
    video       0.0154%      5%  met

    The smallest link that meets every target has 18 channels.
    type        refused  target  verdict
    voice       0.3882%      1%  met
    conference  1.0679%      2%  met
    video       4.4916%      5%  met
    """
  added = """
    A link of 30 channels meets every target in all 16 hours.
    type        refused  target  verdict  hours missed  worst hour
    voice       0.0934%      1%  met                 0  2027-01-05T14:00:00Z
    conference  0.0934%      2%  met                 0  2027-01-05T14:00:00Z
    video       0.0934%      5%  met                 0  2027-01-05T14:00:00Z

    The smallest link that meets every target in all 16 hours has 21 channels.
    type        refused  target  verdict  hours missed  worst hour
    voice       0.0928%      1%  met                 0  2027-01-04T23:37:20Z
    conference  0.2814%      2%  met                 0  2027-01-04T23:37:20Z
    video       3.3457%      5%  met                 0  2027-01-05T14:00:00Z

    One channel fewer first misses a target in the hour that starts at 2027-01-05T13:45:00Z.
    type        channels  seconds  erlangs  exactly
    voice              1        0   0.0000  0
    conference         3        0   0.0000  0
    video              6     2400   0.6667  2/3
    """
  check_every_hour(
    "calls --capacity 30",
    "voice,1,1%\nconference,3,2%\nvideo,6,5%",
    calls,
    usual,
    added,
  )
}

test "--exact adds the worst chance last, and odds that equal a target aren't a miss"
    with scenarios {
  calls = """
    voice,2027-01-04T09:00:00Z,3600
    voice,2027-01-05T09:00:00Z,900
    """
  usual = """
    The busiest hour starts at 2027-01-04T09:00:00Z.
    type   channels  seconds  erlangs  exactly
    voice         1     3600   1.0000  1

    A link of 1 channel doesn't meet every target.
    type    refused  target  verdict  refused exactly
    voice  50.0000%     20%  missed   1/2

    The smallest link that meets every target has 2 channels.
    type    refused  target  verdict  refused exactly
    voice  20.0000%     20%  met      1/5
    """
  added = """
    A link of 1 channel misses a target in 5 of 11 hours.
    type    refused  target  verdict  hours missed  worst hour            refused exactly
    voice  50.0000%     20%  missed              5  2027-01-04T09:00:00Z  1/2

    The smallest link that meets every target in all 11 hours has 2 channels.
    type    refused  target  verdict  hours missed  worst hour            refused exactly
    voice  20.0000%     20%  met                 0  2027-01-04T09:00:00Z  1/5

    One channel fewer first misses a target in the hour that starts at 2027-01-04T08:30:00Z.
    type   channels  seconds  erlangs  exactly
    voice         1     1800   0.5000  1/2
    """
  check_every_hour("calls --capacity 1 --exact", "voice,1,20%", calls, usual, added)
}

test "a link that misses an hour is told of a smaller one that doesn't" with scenarios {
  calls = """
    voice,2027-01-04T09:00:00Z,3600
    voice,2027-01-04T09:00:00Z,3600
    video,2027-01-04T15:00:00Z,300
    """
  usual = """
    The busiest hour starts at 2027-01-04T09:00:00Z.
    type   channels  seconds  erlangs  exactly
    voice         1     7200   2.0000  2
    video         8        0   0.0000  0

    A link of 8 channels meets every target.
    type    refused  target  verdict
    voice   0.0859%      1%  met
    video  86.4633%    100%  met

    The smallest link that meets every target has 7 channels.
    type     refused  target  verdict
    voice    0.3441%      1%  met
    video  100.0000%    100%  met
    """
  added = """
    A link of 8 channels misses a target in 4 of 11 hours.
    type    refused  target  verdict  hours missed  worst hour
    voice   7.6923%      1%  missed              4  2027-01-04T14:15:00Z
    video  86.4633%    100%  met                 0  2027-01-04T09:00:00Z
    A smaller link meets every target in every hour.

    The smallest link that meets every target in all 11 hours has 7 channels.
    type     refused  target  verdict  hours missed  worst hour
    voice    0.3441%      1%  met                 0  2027-01-04T09:00:00Z
    video  100.0000%    100%  met                 0  2027-01-04T08:15:00Z

    One channel fewer first misses a target in the hour that starts at 2027-01-04T09:00:00Z.
    type   channels  seconds  erlangs  exactly
    voice         1     7200   2.0000  2
    video         8        0   0.0000  0
    """
  check_every_hour("calls --capacity 8", "voice,1,1%\nvideo,8,100%", calls, usual, added)
}

test "a link of 0 channels has no section on one channel fewer" with scenarios {
  calls = """
    voice,2027-01-04T09:00:00Z,60
    """
  usual = """
    The busiest hour starts at 2027-01-04T09:00:00Z.
    type   channels  seconds  erlangs  exactly
    voice         1       60   0.0167  1/60

    The smallest link that meets every target has 0 channels.
    type     refused  target  verdict
    voice  100.0000%    100%  met
    """
  added = """
    The smallest link that meets every target in all 4 hours has 0 channels.
    type     refused  target  verdict  hours missed  worst hour
    voice  100.0000%    100%  met                 0  2027-01-04T08:15:00Z
    """
  check_every_hour("calls", "voice,1,100%", calls, usual, added)
}

test "the years between calls aren't judged" with scenarios {
  calls = """
    voice,2027-01-04T09:00:00Z,1800
    voice,1970-01-01T00:00:00Z,120
    """
  usual = """
    The busiest hour starts at 2027-01-04T08:30:00Z.
    type   channels  seconds  erlangs  exactly
    voice         1     1800   0.5000  1/2
    video         6        0   0.0000  0

    The smallest link that meets every target has 8 channels.
    type    refused  target  verdict
    voice  <0.0001%      1%  met
    video   1.4388%      5%  met
    """
  added = """
    The smallest link that meets every target in all 9 hours has 8 channels.
    type    refused  target  verdict  hours missed  worst hour
    voice  <0.0001%      1%  met                 0  2027-01-04T08:30:00Z
    video   1.4388%      5%  met                 0  2027-01-04T08:30:00Z

    One channel fewer first misses a target in the hour that starts at 2027-01-04T08:30:00Z.
    type   channels  seconds  erlangs  exactly
    voice         1     1800   0.5000  1/2
    video         6        0   0.0000  0
    """
  check_every_hour("-", "voice,1,1%\nvideo,6,5%", calls, usual, added)
}

test "hours beyond a limit are refused, before a link that would take years is weighed"
    with scenarios {
  too_many = "there are more than 40,000 hours to judge, which is the limit"
  out_of_range = "an hour to judge starts outside the years 0 to 9999"
  (call, message) = each(
    ("2027-01-04T09:00:00Z,4294967295", too_many),
    ("0000-01-01T00:44:59Z,1", out_of_range),
    ("9999-12-31T23:59:59Z,2", out_of_range),
  )
  with_records("voice,1,1%\nvideo,6,5%", "voice,{call}", () => {
    expect run_command("types calls --every-hour") == refused(1, message)
    expect run_command("types calls --every-hour -c 1000000000") == refused(1, message)
    expect run_command("types calls").exit_code == 0
  })
}

test "the most hours are all judged, and their counts have commas" with scenarios {
  with_records("voice,1,20%", "voice,2027-01-04T09:00:00Z,{39_997 * 900}", () => {
    lines = run_command("types calls --every-hour -c 1").stdout.lines()
    expect lines[12] == "A link of 1 channel misses a target in 39,998 of 40,000 hours."
    expect lines[14] == "voice  50.0000%     20%  missed         39,998  2027-01-04T09:00:00Z"
    expect lines[16].ends_with("in all 40,000 hours has 2 channels.")
  })
}

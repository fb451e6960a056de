# Blocked Calls on Shared Lines

`blocking` turns call records into exact blocking odds for call types of different widths that share
one link, and finds the smallest link that meets every type's target.

## Running it

    stet build
    tmp/main example/types.csv example/calls.csv --capacity 12

prints

    The busiest hour starts at 2027-01-04T09:30:00Z.
    type        channels  seconds  erlangs  exactly
    voice              1     5400   1.5000  3/2
    conference         3     3300   0.9167  11/12
    video              6     2100   0.5833  7/12

    A link of 12 channels doesn't meet every target.
    type         refused  target  verdict
    voice        5.1128%      1%  missed
    conference  17.4991%      2%  missed
    video       42.8400%      5%  missed

    The smallest link that meets every target has 23 channels.
    type        refused  target  verdict
    voice       0.3538%      1%  met
    conference  1.5519%      2%  met
    video       4.8293%      5%  met

Leave out `--capacity` if you have no link yet. `--exact` adds each chance as a fraction in lowest
terms, which on a large link has thousands of digits.

The first file lists the call types, with the channels that one call occupies and the highest
acceptable chance of being refused:

    type,channels,target
    voice,1,1%

The second lists the calls in any order, and may be `-` for standard input. A start needs `Z` or an
offset such as `+01:00`. Starts and durations are in whole seconds.

    type,start,duration
    voice,2027-01-04T08:12:40Z,310

The exit code is 0 for a report, whatever its verdict, 1 for records that can't be used, 2 for a
wrong command line or a file that can't be read, and 3 if the output was lost.

Five million calls take about 2 seconds and 800 MB. Exact odds take time that grows with the square
of the capacity, and with the widest type. With calls up to 30 channels wide, a link of 10,000
channels takes under a second, and one of 100,000 about a minute.

## What's proved

These hold for any calls, widths and targets, once they've been read:

- No hour holds more channel-seconds than the one that's chosen. A tie goes to the earliest hour that
  doesn't start before the first call.
- A type's load counts exactly the seconds that its calls spend inside that hour.
- The weights of the occupancy levels satisfy the Kaufman-Roberts recurrence, with no rounding.
- A type's chance of being refused is exactly the share of that weight at which fewer channels are
  free than it needs. A wider call is never better off, and refusal is certain only for a call that's
  wider than the link.
- The recommended capacity meets every target at once, and no smaller one does.

## What's only tested

Reading the files, passing them to the calculation, and writing the report, with its verdicts,
rounding and lowest terms, are only tested. So is that the calculation finishes: indexes and overflow
are checked at run time. The tests also compare the results with trying every second as the hour's
start, with listing every mix of calls, and with a separate calculation on a million records.

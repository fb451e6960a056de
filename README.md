# Blocked Calls on Shared Lines

`blocking` tells you whether a link that's shared by voice, conference, video or other calls is large
enough. It reads your call records and finds their busiest hour. It then prints each call type's
chance of being refused in that hour, and the smallest link that keeps every chance within the target
that you set for it.

A link has a number of channels, which is its *capacity*. Each call occupies some of them, which is
its type's *width*, and is refused if fewer are free. A type's *load* is the average number of its
calls in progress, and is measured in *erlangs*. For example, 5,400 seconds of calls within one hour
are 1.5 erlangs.

The odds come from the *Kaufman-Roberts recurrence*, a standard formula that takes the loads and
widths, and weighs how likely each number of busy channels is. The program works it out in exact
fractions. **The formula assumes that calls arrive at random,** independently and at a steady rate
through the hour. Calls that come in a burst, as when a meeting starts, can be refused far more often
than it says.

## Running it

Run every command on this page from the project's top folder. These two build the program, and ask
whether 12 channels are enough for the sample records:

    stet build
    tmp/main example/types.csv example/calls.csv --capacity 12

The report gives the busiest hour's loads, the odds on that link, and the smallest link that will do:

    The busiest hour starts at 2027-01-04T09:30:00Z.
    type        channels  seconds  erlangs  exactly
    voice              1     5400   1.5000  3/2
    conference         3     3300   0.9167  11/12
    video              6     2100   0.5833  7/12

    A link of 12 channels doesn't meet every target.
    type         refused  target  verdict
    voice        5.1128%      1%  missed
    conference  17.4991%      2%  missed
    video       42.8400%      5%  missed

    The smallest link that meets every target has 23 channels.
    type        refused  target  verdict
    voice       0.3538%      1%  met
    conference  1.5519%      2%  met
    video       4.8293%      5%  met

Leave out `--capacity` if you have no link yet. `--exact` adds each chance as a fraction in lowest
terms, which on a large link has thousands of digits.

The first file lists the call types, with the channels that one call occupies and the highest
acceptable chance of being refused:

    type,channels,target
    voice,1,1%

The second lists the calls in any order, and may be `-` for standard input. A start needs `Z` or an
offset such as `+01:00`. Starts and durations are in whole seconds.

    type,start,duration
    voice,2027-01-04T08:12:40Z,310

**The records are taken to be complete,** and to be the whole demand. Calls that are missing from
them, or that a full link refused and never recorded, make the odds look too good.

**A link that's larger than the one recommended or ordered can miss a target.** Extra channels let in
more calls of some widths, which can crowd out narrower or wider ones. Check any other size with
`--capacity` before you buy it.

The exit code is 0 for a report, whatever its verdict, 1 for records that can't be used, 2 for a
wrong command line or a file that can't be read, and 3 if the report was lost.

## Every hour

A quieter hour with more wide calls can need a larger link than the busiest hour does. `--every-hour`
finds one that serves the whole period. These records have six hour-long voice calls at 09:00, for
which 16 channels are enough, and one hour-long video call, six channels wide, at 15:00:

    tmp/main example/every_hour/types.csv example/every_hour/calls.csv --capacity 16 --every-hour

That prints the usual report, and then these sections:

    A link of 16 channels misses a target in 5 of 14 hours.
    type    refused  target  verdict  hours missed  worst hour
    voice   0.0334%      1%  met                 0  2027-01-04T09:00:00Z
    video  20.0000%      5%  missed              5  2027-01-04T15:00:00Z

    The smallest link that meets every target in all 14 hours has 25 channels.
    type    refused  target  verdict  hours missed  worst hour
    voice  <0.0001%      1%  met                 0  2027-01-04T09:00:00Z
    video   1.5385%      5%  met                 0  2027-01-04T15:00:00Z

    One channel fewer first misses a target in the hour that starts at 2027-01-04T15:00:00Z.
    type   channels  seconds  erlangs  exactly
    voice         1        0   0.0000  0
    video         6     3600   1.0000  1

Each chance is the type's highest in any judged hour. Those are the busiest hour, and every hour that
starts at :00, :15, :30 or :45 UTC and holds a second of a call. **Judged hours overlap,** so their
counts aren't lengths of time: the 5 that are missed here all fall between 14:30 and 16:30.

**An hour that wasn't judged can still need a larger link,** such as one that starts between two
quarter hours.

Records with more than 40,000 hours to judge, which is about 416 days of traffic, are refused with
exit code 1 before any link is sized. So are those with one that starts outside the years 0 to 9999.

## Ordering trunks

If your carrier sells trunks that are pooled into one link, give their size with `--trunk`:

    tmp/main example/types.csv example/calls.csv --trunk 24

This adds a line under the smallest link's table, with the fewest trunks that meet every target:

    Order 1 trunk of 24 channels, for a link of 24 channels.

With `--every-hour`, the smallest link for all the hours gets its own line, for the whole period.
`--capacity` is still in channels.

**An order can be more than the smallest link rounded up,** since a larger link can miss a target.
The order is then for the next number of trunks that doesn't. These records have 0.1 erlangs of voice
with a target of 1%, and 1 erlang of video, six channels wide, with a target of 60%:

    tmp/main example/crowded/types.csv example/crowded/calls.csv --trunk 24

Eight channels are enough. But video calls can fill 12 or 24 channels and leave none for voice, which
then misses its target. So one trunk won't do, and the report says so:

    Order 2 trunks of 24 channels, for a link of 48 channels.
    Fewer trunks would miss a target, even with more channels than the smallest link.

## How long it takes

These times were measured on four cores.

- **Five million calls** take about 2 seconds and 800 MB.
- **A link's exact odds** take time that grows with the square of its capacity. With a few types,
  `--capacity` takes under a second for 10,000 channels, 6 seconds for 32,000 and about a minute for
  100,000, even with calls 672 channels wide. Finding the smallest link takes about as long with calls
  up to 30 channels wide.
- **`--every-hour`** spends that time again for each hour. A month of 600,000 calls, up to 30 channels
  wide and needing about 400 channels, takes under 2 seconds with three to five types, and 4 to 10
  seconds with thirty. With three types, 40,000 hours take about 16 seconds.
- **An order** usually adds little time, whatever the trunk's size. It's judged by a quick estimate
  whose error has a proved limit, and by the exact odds wherever that error could change the answer.

Very wide calls can take much longer. The times below are for one erlang of voice (1 channel, 1%) and
a type 672 channels wide.

- **Finding the smallest link** takes longer in proportion to the widest type. It's about a minute
  for a link of 13,000 channels.
- **`--every-hour` works out every hour's exact odds** on the smallest link, and on the one given by
  `--capacity`. A month takes 19 seconds for a smallest link of 2,688 channels, and 170 with
  `--capacity 8064`.
- **An order for a whole period** takes time that grows with its hours times its channels. That shows
  if a target of 100% makes the smallest link tiny, so that the rest takes under a second. A month
  takes 1.2 seconds for an order of 6,720 channels, and 20 for one of 74,592.
- **Odds that tie with a target,** or are within about a billionth of its last digit, make an order
  weigh that hour exactly. If every hour ties, it takes as long as `--capacity` of that size would.
  A month of ties on 2,000 channels, with wide calls alone, takes 1.5 seconds.

## What's proved

The proofs run from the text of the two files to the headings and cells of the report, for any input.
Apart from `--help` and the like, standard output gets only that report, and at most once.

### Reading the files

- A file is accepted exactly when it's valid CSV, names each needed column once, and has only valid
  rows, by the rules in NOTES.md. So a record that can't be understood stops the run before a report
  is printed. Damage that leaves a file valid, such as a last duration that's cut short, isn't caught.
- Each type has the name, width and target on its own row. A target is read with no rounding.
- Each call is counted once, under the type that it names, with the start and duration on its row.
  A start with a fraction of a second is refused, however small the fraction is.

### The hours and their loads

- No hour is busier than the one that's chosen, counting each call's seconds in it times its width. A
  tie goes to the earliest hour that doesn't start before the first call. There's a busiest hour
  unless no call lasts a second.
- `--every-hour` judges exactly the busiest hour, and those that start on a quarter hour and hold a
  second of a call. Each is judged once.
- It refuses records exactly when there are more than 40,000 such hours, or one starts outside the
  years 0 to 9999. Which seconds begin and end those years is only tested.
- In each of these hours, a type's load counts exactly the seconds that its calls spend inside it.

### The odds

- The weights of the numbers of busy channels satisfy the recurrence, with no rounding.
- A type's chance of being refused is exactly the share of that weight at which fewer channels are
  free than it needs. A wider call is never better off, and refusal is certain only for a call that's
  wider than the link.
- Every verdict, count of hours, worst hour and recommendation is what the exact odds give, even where
  an estimate was used.

### The recommendations

A report can recommend a smallest link and an order, both for the busiest hour and for the whole
period. The same is proved of all four: **it's enough, and nothing smaller is.** It meets every target
at once, in the busiest hour or in every judged hour. No link of fewer channels does, or for an order,
no link of fewer trunks.

- An order is for trunks of the size that was given, and its channels are exactly its trunks times
  that size.
- An order never has fewer channels than the smallest link that it's printed under, and the whole
  period never gets fewer trunks than the busiest hour.

### The report

- The headings give those hours and capacities, and `--capacity` judges a link of exactly the size
  that was given, with the same loads. Each type's name is in the same row as its own width, load,
  odds and target.
- Decimals and percentages are the exact values, rounded as NOTES.md says.
- A type's verdict is "met" exactly when its odds are within its target. A heading says that a link
  meets every target exactly when every verdict under it is "met". A recommended link never shows a
  "missed", and a smaller link always shows one.
- For the whole period, a type's printed chance is that of its printed worst hour. No judged hour is
  worse for it, and every earlier one is better. A missed hour counts once in the heading, however
  many types miss in it.
- The period's last section has the earliest judged hour in which a link with one channel fewer misses
  a target, and that hour's loads. It's left out only for a link of 0 channels.
- The line "Fewer trunks would miss a target…" is under an order exactly when it has more trunks than
  its own section's smallest link, rounded up to whole trunks. That's exactly when the rounded-up
  link would miss a target.
- `--trunk` only adds each order's lines, and changes no other heading, cell or remark.

### What the proofs assume

The proofs rely on what Stet's libraries claim about CSV, timestamps and big integers. They cover
runs that finish without failing a run-time check. They don't say that the recurrence suits your
traffic, and they promise nothing about an hour that wasn't judged or a larger link than the one
recommended.

## What's checked at run time

A printed fraction equals the exact value, because each reduction is checked to leave no remainder.
Indexes and overflow are checked too, and so is that a link to be weighed has at most 2^56 channels.
If a check fails, the command stops with no report.

## What's only tested

Tests, and no proofs, check these things:

- The headings and cells are laid out correctly as lines and columns, which is the last step before
  printing.
- A printed fraction is in *lowest* terms.
- The command line is parsed and the files' bytes are fetched correctly, and each error has the right
  words, line number and exit code.
- Hours beyond a limit are refused before any link is sized.
- The calculation finishes in good time, and valid files don't fail a run-time check.
- The report is right about why a larger link misses a target: calls of some widths crowd out the
  others.

The tests also compare whole reports, on generated files, with trying every second as the hour's
start and listing every mix of calls. A script compares the built program with a separate
calculation on a million records, and on every hour of a month. Another times `--trunk` and
`--capacity` on drawn records. slow/wide_calls.py, which is run by hand, times them on whole months.

To check it all, run `stet prove --thorough` and then `stet test --thorough --scripts`. Each module's
tests are beside it in src/, the tests of the whole command are in src/main.tests and src/end_to_end/,
and the scripts are in test/.

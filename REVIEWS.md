# Reviews

## 2027-01-08, at 05d1257

A second look at the same code. I found no wrong answer, and a second input for the bug of speed in
the review below, which is still open. Times are on four cores.

### Bug: `--every-hour --trunk` can take minutes with an ordinary trunk too

Take these two files, with the last row five times, and the options `--every-hour --trunk 672`:

    type,channels,target
    voice,1,1%
    wide,672,100%

    type,start,duration
    voice,2027-01-04T09:00:00Z,2678400
    wide,2027-01-04T09:00:00Z,3600

**Right:** an order for 10 trunks, in seconds. The run takes under 0.1 seconds with `--every-hour`
alone, and 0.8 with `--trunk 672` alone, which already passes over the same nine numbers of trunks.
README.md says that passing over trunks costs time, but its figures are "twice as long" and "8
seconds" for 670 of them. The 2,979 hours have only 11 different loads, and a plain Python loop over
those finds the same order exactly in 9 seconds.

**Seen:** the right order, after 208 seconds, or 36 with one wide call. Unlike the case below, the
trunk is no larger than the widest type. It takes a very wide type with a loose target: months with
calls up to 128 channels wide, and trunks of 24 or 30, kept to README.md's times.

### For the owner to decide

These are besides the four below. The spec, README.md or NOTES.md allows each, but each could mislead.

1. **Should the report warn when the records themselves need far more channels than it recommends?**
   Take 100 voice calls (1 channel, 1%) of 60 seconds, all at 09:00, as when a meeting starts. It
   recommends 6 channels, with `--every-hour` too, which would have refused 94 of those calls. The
   recurrence assumes random arrivals, and the report doesn't say so.
2. **Should the report say when another hour is just as busy?** Take voice (1, 1%) and video (6, 5%),
   with six hour-long voice calls at 09:00 and one hour-long video call. Without `--every-hour`, it
   recommends 16 channels if the video call is at 15:00, and 25 if it's at 07:00.
3. **Should the report say when a type with no calls sets the size?** Ten hour-long voice calls
   (1, 1%) at 09:00 get 18 channels. List a type (30, 5%) that never calls, and they get 45. Its load
   of 0 in the first table is the only hint.
4. **Should many repeated records get a warning?** List those ten calls twice, as two overlapping
   exports would, and 18 channels become 30.
5. **Should a repeated option be refused?** The last one wins, so `--trunk 0 --trunk 24` and
   `--trunk x --trunk 24` give a report, though the ticket calls those sizes a wrong command line.

Three smaller things, none of which gives a wrong report:

- One byte that isn't UTF-8 stops the run with no line number, which is hard to trace in a large file.
- `"voice", "2027-01-04T09:00:00Z", 3600` is refused for the space before its quote, though NOTES.md
  says that spaces around a cell are dropped.
- `--help` written to a full disk exits with 101, where a lost report exits with 3.

### What I tried

- 31 sets of records of two weeks to a month, with mixed widths and targets from 0.1% to 100%, against
  a separate model in floating point. Both smallest links, both orders, and the counts of judged and
  missed hours all agreed. The model took the busiest hour's start from the report.
- 1,500 files with one bad row among blank lines, CRLFs, and quoted notes that span lines and look
  like records. Each was refused with exit code 1 and the right line number.
- A file of 4.6 GB, by name, piped, and with a bad last row. Five million calls gave the same exact
  report when they were padded to that size, and when they were sorted latest first.
- Spellings of the options, file names with dashes, control characters or bytes that aren't UTF-8,
  folders, closed or wrongly opened standard streams, a full disk, and one core.
- With `--every-hour`: a year of seven million calls (10 seconds), a month of five million (13), and
  300 types (45). With 2,000 types I stopped it at 100 seconds; without the option they take 1.
- Targets of 0.0000001%, a listed type 100,000 channels wide, and a link of 100,000 channels.

## 2027-01-08, at dcd3c87

I found no wrong answer, and one bug of speed. Times are on four cores.

### Bug: a large trunk can turn seconds of `--every-hour` into minutes

Take these two files, and the options `--every-hour --trunk 12096`:

    type,channels,target
    voice,1,1%
    wide,672,5%

    type,start,duration
    voice,2027-01-04T09:00:00Z,2678400
    wide,2027-01-04T09:00:00Z,3600

**Right:** an order for 1 trunk, in about the 15 seconds that the run takes without `--trunk`, or at
worst three times that. README.md allows three times for a trunk "somewhat larger than the whole
link", and "no extra time" for one "far larger than both the traffic and the widest type". This one is
18 times both, and no judged hour's odds on it reach 10^-15.

**Seen:** the right order, after 236 seconds. `--trunk 8064` takes 105, and `--trunk 16128` only 14.
An ordinary month of 600,000 calls, 1 in 10,000 of them 672 channels wide, goes from 15 seconds to 179
with `--trunk 8064`. Trunks of 24 and 672 kept to README.md's times on those same records.

### For the owner to decide

README.md or NOTES.md allows each of these, but each could hurt a user.

1. **Should the report say why an order is far above the smallest link?** Take voice (1 channel, 1%)
   and video (24 channels, 100%), with one hour-long call of each at 09:00. `--trunk 24` says that the
   smallest link has 5 channels, and then to order 4 trunks. That's right, but it looks like a slip,
   and someone who buys 1 trunk instead misses the target for voice.
2. **Should `--every-hour` judge the hours between the quarters, or warn of them?** Take voice (1, 1%)
   and video (6, 5%), with 31 hour-long voice calls at 09:00 and five hour-long video calls at
   15:07:30. It recommends 49 channels, which refuse 7.0048% of video calls in the hour from
   15:07:30. Move those calls to 15:00, and it recommends 55.
3. **Should records that look damaged get a warning?** You've settled that records are taken as
   complete, but these leave a sign in the file, and each gives a report and exit code 0:
   - A file is cut off inside its last duration, so it has no final newline. One voice call (1, 1%)
     of `3600` seconds becomes `36`, and 5 channels become 1.
   - In an ignored column, one row's note begins with `"` and a later row's ends with it. That's
     valid CSV, so those rows and all between become one call. Three such hour-long voice calls get 5
     channels and not 8.
   - A video call (6, 5%) from a year earlier has the duration 4294967295, as a switch might write
     for "unknown". It adds a whole erlang to every later hour, and 33 channels became 44.
4. **Is the warning about time enough for `--capacity` with very wide calls?** On the bug's files,
   `--capacity 32256 --exact` takes 113 seconds, in line with README.md. A plain Python loop works out
   the same exact odds in 7.

The run-time check that README.md names does stop a run (exit code 101), with a type 2^56 channels
wide and a larger trunk. No real link comes near that.

### What I tried

- About 600 random cases with all four options, against a separate model in exact fractions. Every
  heading and cell agreed. They had ties, offsets, times before 1970, types with no load, targets of
  100%, and 21 orders that had to pass over a number of trunks.
- The edges of starts, durations, widths, targets, `--capacity` and `--trunk`.
- Odd CSV and names: byte-order marks, CRs, stray quotes, UTF-16, wide letters and control characters.
- Files that were empty, cut short, doubled, swapped, linked or piped, the report piped back in, and a
  closed output.
- Five million calls, a link of nearly 10,000 channels, and every hour of a month.

# Notes

## Open questions
- **Is the busiest hour a clock hour?** Here it isn't: it's any 3,600 seconds in a row, since a peak
  from 09:30 to 10:30 would otherwise be split in two, and the link sized too small.
- **Busiest by what measure?** Here it's channel-seconds, so a call that's six channels wide counts
  six times. All types share that one hour, even a type whose own peak is at another time. So a
  quieter hour with more wide calls can need a larger link than the one that's recommended, and the
  report doesn't say so. The alternative is to size the link for every hour.
- **Which hour wins a tie?** The earliest that doesn't start before the first call. Tied hours may
  have different mixes of calls, and so need different links. Only the earliest is sized. Take voice
  (1 channel, 1%) and video (6 channels, 5%), with six hour-long voice calls at 09:00 and one
  hour-long video call at 15:00. The answer is 16 channels, which refuse 20% of video calls at
  15:00. With the times swapped, it's 25. The alternative is a link that serves every tied hour.
- **Where do the targets and the link's size come from?** The spec doesn't say. Each type's target is
  listed beside its width, and the link's size is an option.
- **Do the records include the calls that were refused?** They're taken as the whole demand. If a
  congested link recorded only the calls that it carried, the true odds are worse than those printed.
- **Can the records be trusted to be whole?** They're taken to be. A file that's cut off after a row,
  or inside its last duration, gives a report with no warning, and records that cover less than an
  hour are still averaged over 3,600 seconds. The alternative is to ask for a count of the records
  and the period that they cover.
- **How wide can a call be, and how large a link?** The spec gives no limit, so none is set, and a
  mistyped width or `--capacity` in the millions runs until it's stopped. README.md has timings. The
  alternative is to refuse sizes above a limit that the owner chooses.

## Rules that must always hold
1. No hour in the records is busier than the one that's reported.
2. A call that crosses the edge of the busy hour contributes only its seconds inside it.
3. A call is blocked exactly when fewer channels are free than it needs.
4. The odds are exactly those of the Kaufman-Roberts recurrence. Rounding never decides whether a
   target is met.
5. The recommended capacity meets every type's target at once, and no smaller one does.
6. A record that can't be understood stops the run. It's never skipped or guessed at.

## Other rules
- Odds that equal a target meet it.
- A target needs its % sign, since 0.5 could mean a half or 0.5%. It's above 0% and at most 100%.
- A target of 100% asks for nothing, so if every type has one, the smallest link has 0 channels.
- A listed type with no calls in the busy hour has no load, but its target still has to be met.
- A link larger than the smallest can miss a target, since extra channels let in more calls of some
  widths, which crowd out narrower or wider ones. If that's so of the link given by `--capacity`,
  the report says so.
- Records in which no call lasts a second have no busiest hour, and are refused.
- Identical records are separate calls, and a call of 0 seconds adds no load.
- Files are UTF-8. Columns are found by name, in any order or case, and others are ignored, even
  if they share a name. A column that's read can appear only once, even if both copies would agree.
- Spaces around a cell are dropped, and empty lines are skipped. Every other row needs as many cells
  as the header has.
- A type's name has to match in case, and can be listed only once.
- A start may have a fraction only if it's all zeros. A leap second counts as the second after it.
- A width or a duration is a whole number of at most 2^56, so 60.0 is refused.
- The busiest hour is printed in UTC.
- Decimals are rounded to four places, with a half going up. A chance that would round to 0% or 100%
  without being so is printed as <0.0001% or >99.9999%.

# Notes

## Rules that must always hold
1. A record that can't be understood stops the run. It's never skipped or guessed at.
2. No hour in the records is busier than the one that's reported.
3. A call that crosses the edge of an hour contributes only its seconds inside it.
4. A call is blocked exactly when fewer channels are free than it needs.
5. The odds are exactly those of the Kaufman-Roberts recurrence. Rounding never decides whether a
   target is met, a count of hours, a worst hour or an order.
6. What's recommended is enough, and nothing smaller is. A smallest link or an order meets every
   type's target at once, in the busiest hour or, if it's for the whole period, in every judged hour.
   No link of fewer channels does, or for an order, no link of fewer trunks.
7. No judged hour is left out or counted twice, and none gives a type worse odds than the worst
   that's printed.
8. The channels of an order are exactly its trunks times the trunk's size.
9. All that `--trunk` changes in a report is to add each order's lines. "Fewer trunks would miss a
   target…" is one of them exactly when that section's smallest link, rounded up to whole trunks,
   would miss a target.

## Other rules

### Files
- Files are UTF-8, and one that isn't is refused before its rows are read. The error names the line
  with the first bad byte, counting from 1, with blank lines and those inside quotes.
- Columns are found by name, in any order or case, and others are ignored, even if they share a name.
  A column that's read can appear only once, even if both copies would agree.
- Spaces at the ends of an unquoted cell, or just inside a cell's quotes, are dropped. Spaces outside
  the quotes aren't valid CSV, and are refused.
- Empty lines are skipped. Every other row needs as many cells as the header has.

### Types and calls
- A type's name has to match in case, and can be listed only once.
- A width or a duration is a whole number of at most 2^56, so 60.0 is refused.
- A start may have a fraction only if it's all zeros. A leap second counts as the second after it.
- Identical records are separate calls, and a call of 0 seconds adds no load.
- Records in which no call lasts a second have no busiest hour, and are refused.

### Targets
- A target needs its % sign, since 0.5 could mean a half or 0.5%. It's above 0% and at most 100%.
- Odds that equal a target meet it.
- A target of 100% asks for nothing, so if every type has one, the smallest link has 0 channels.
- A listed type with no calls in an hour has no load there, but its target still has to be met.

### Options
- Giving `--capacity` or `--trunk` twice is a wrong command line, even with the same value.
- The busiest hour counts toward the 40,000 that `--every-hour` can judge. If an hour also starts
  outside the years 0 to 9999, the error is still that there are too many.

### The report
- The busiest hour is any 3,600 seconds in a row, and needn't start on the clock.
- Hours are printed in UTC.
- If the link given by `--capacity` is larger than the smallest and misses a target, the report says
  that a smaller link would do.
- Decimals are rounded to four places, with a half going up. A chance that would round to 0% or 100%
  without being so is printed as <0.0001% or >99.9999%.

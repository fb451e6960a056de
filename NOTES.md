# Notes

## Open questions
None.

## Rules that must always hold
1. No hour in the records is busier than the one that's reported.
2. A call that crosses the edge of the busy hour contributes only its seconds inside it.
3. A call is blocked exactly when fewer channels are free than it needs.
4. The odds are exactly those of the Kaufman-Roberts recurrence. Rounding never decides whether a
   target is met.
5. The recommended capacity meets every type's target at once, and no smaller one does.
6. A record that can't be understood stops the run. It's never skipped or guessed at.
7. The link recommended for every hour meets every type's target in every judged hour at once, and no
   smaller link does.
8. No judged hour is left out or counted twice, and none gives a type worse odds than the worst
   that's printed.
9. Rounding never decides a count of hours, a worst hour or an order.
10. The channels of an order are exactly its trunks times the trunk's size.
11. An order's link meets every type's target at once, and no link of fewer trunks does. The order
    for the whole period does so in every judged hour.
12. `--trunk` only adds its lines, and changes no other line of the report.
13. An order has the line "Fewer trunks would miss a target…" under it exactly when its own section's
    smallest link, rounded up to whole trunks, would miss a target.

## Other rules
- The busiest hour is any 3,600 seconds in a row, and needn't start on the clock.
- Odds that equal a target meet it.
- A target needs its % sign, since 0.5 could mean a half or 0.5%. It's above 0% and at most 100%.
- A target of 100% asks for nothing, so if every type has one, the smallest link has 0 channels.
- A listed type with no calls in an hour has no load there, but its target still has to be met.
- A link larger than the smallest can miss a target, since extra channels let in more calls of some
  widths, which crowd out narrower or wider ones. If that's so of the link given by `--capacity`,
  the report says so.
- Records in which no call lasts a second have no busiest hour, and are refused.
- Identical records are separate calls, and a call of 0 seconds adds no load.
- Files are UTF-8. Columns are found by name, in any order or case, and others are ignored, even
  if they share a name. A column that's read can appear only once, even if both copies would agree.
- A file that isn't UTF-8 is refused before its rows are read. The error names the line with the first
  bad byte, counting from 1, with blank lines and those inside quotes.
- Spaces at the ends of an unquoted cell, or just inside a cell's quotes, are dropped. Spaces outside
  the quotes aren't valid CSV, and are refused.
- Empty lines are skipped. Every other row needs as many cells as the header has.
- A type's name has to match in case, and can be listed only once.
- A start may have a fraction only if it's all zeros. A leap second counts as the second after it.
- A width or a duration is a whole number of at most 2^56, so 60.0 is refused.
- Giving `--capacity` or `--trunk` twice is a wrong command line, even with the same value. Repeating
  `--exact` or `--every-hour` changes nothing.
- Hours are printed in UTC.
- `--every-hour` judges the busiest hour, and each hour that starts on a quarter hour of UTC and holds
  a second of a call. A tie for a type's worst hour goes to the earliest.
- It refuses more than 40,000 judged hours, or one that starts outside the years 0 to 9999, before
  any link is sized. The busiest hour counts toward the 40,000. If both limits are broken, the error
  names the first.
- An order isn't always the smallest link rounded up to whole trunks. If that many trunks would miss
  a target, the order is for the next number that doesn't.
- Decimals are rounded to four places, with a half going up. A chance that would round to 0% or 100%
  without being so is printed as <0.0001% or >99.9999%.

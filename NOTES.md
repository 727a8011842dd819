# Notes

## Open questions about the spec
None.

## Rules that must always hold
1. No route, selfish or ideal, uses a closed road, makes a banned turn or U-turn, or passes a place
   that's closed to through traffic. That holds while a road or a group is judged alone, too.
2. No trip is lost. Each one is on a route, or is listed with its exact count as having none, and
   it's only listed if there really is none.
3. Every pass counts exactly once in its junction's flow, and once in its trip's time.
4. A report warns whenever any solution behind it hasn't settled, whatever the options. In one that
   has settled, nobody can find a faster route, with junction time counted. On a trip of under a
   minute, a saving below a billionth of a minute counts as none.
5. The true total travel time, on roads and at junctions, is within the error that the report gives.
   A change smaller than that error is reported as inconclusive, never as better or worse.
6. An added road, or a group of them, that makes total travel worse by more than the error, alone or
   with the rest of the proposal in place, is flagged. A change that cuts trips off is never said to
   help.
7. `--worse` adds one section, and changes nothing else in the report. It counts a journey as worse
   only if it loses its only route, or its trips lose more time than the solver's error for that
   journey, before and after together. Every journey that shows a longer time is counted exactly
   once, as worse or as inconclusive, and both counts are the same for every N and with `--summary`.

## Other rules
Files:
- Lines take effect in order, so a road has to come before a line that names it.
- Lines end with LF or CR LF, and the last needs neither. Any other line break within a line is a
  mistake, even in a comment. A byte-order mark at the start of a file is ignored.
- Each road has its own name, and joins two different places. Its name is matched exactly, including
  its case.
- Trips are whole numbers. A pair of places with no trips isn't shown, and a line with 0 trips touches
  no place, so a place that only it names is still new in a proposal.
- A `trips` line may name a place that no road touches. Those trips are listed as having no route.

Routes:
- A trip that starts and ends at the same place counts as having a route, and takes no time.
- Routes may pass through any place, including a neighborhood, unless `ban through` closes it.
- A U-turn is allowed unless it's banned, so drivers may use one to get around a banned turn. Going
  back by a different road, such as the other half of a pair of one-way roads, isn't a U-turn.
- Where several ways of dividing the trips are equally quick, the report shows one of them.

Proposals:
- Whether one added road is the whole proposal goes by the town that results, and not by the lines.
  So a change that's undone doesn't count, and nor does a road that's built and left closed, a
  `ban` or `allow` that leaves the same turns banned, or a `change` or `junction` line that repeats
  today's settings, even if it writes out a default. A group is judged alone, as its roads are, even
  if it's the whole proposal.
- A road that's built and left closed isn't in any group, and doesn't join two groups into one.

The report:
- A `value ± error` has two decimal places, or as many more as it takes to show that the value
  exceeds its error, if it does. The error is rounded up, and covers the rounding of the value.
- A journey that's surely slower is listed by `--worse` even if rounding hides that, so that Before
  and After look the same, or Extra is 0.00.
- `--worse` with no proposal is refused before any file is read.

# Notes

## Open questions about the spec
None.

## Rules that must always hold
These hold with any kappa and truncation, and whatever is assumed.

1. The chance of exceeding a height never rises with the height, and a rarer tsunami is never
   reported as lower than a commoner one.
2. Rival assumptions about one fault are never added as though both were true. So assuming two rivals,
   or branches below two rivals, is refused with exit code 2.
3. Every expected scenario is listed, once, as used or missing.
4. A missing run, or a height that's named as no data, never counts as calm water or as any other
   height. Whatever it would have shown, the true figure lies between the bounds that are reported.
5. A weighted branch that has no rows, beside a rival that has some, never passes for one that adds
   no earthquakes.
6. The simulation's error only moves a scenario's rate among heights. It never counts for more than
   its rate, and the chance of exceeding 0 m is the same with any settings. With kappa 1 throughout,
   every height is exact, and the truncation changes no result.
7. Assuming a branch of one source changes no other source's rate of exceeding any height, nor the
   list of runs. A study that's refused without `--assume` is refused with it.
8. A tie is never left to rounding. A wave that comes exactly once in a period is that period's
   height. When all combinations are used, a percentile that falls exactly between two values is the
   higher one, in any order of tree.csv's rows. Sources whose rates are printed alike are ranked in
   tree.csv's order.
9. The results folder never mixes the files of two runs of the command. No input is overwritten, and
   nor is a result with anything added to its first line.

## Other rules that a user would notice
### Figures
- Heights are rounded up to a centimeter. Rates and weights are rounded up to 1e-15, and so is an
  alternative's scattered rate, so a wave that can exceed a height at all gives it at least that rate.
- A wave that equals a curve's height doesn't exceed it, and nor does one that's exactly at its
  truncation.
- A rate or a weight within a billionth of a tie counts as one. So does what rounding has added to the
  weights, which is a few billionths more with a million combinations. Scattered rates get the same
  room, so if a scenario comes exactly once in a period, a truncation beyond about 6 doesn't lower
  that period's height any further.
- A sample gives each alternative its weight's share of the combinations, to within two.
- Sources are ranked at the lower bound of the mean height, or at 1 cm if that's 0. At 600.00 m, they
  go by their rates of exceeding 599.99 m. The order is by the most that each could contribute, and
  then by the least, both to the six digits that ranking.csv prints. A source that can't reach the
  height isn't listed.

### The study
- Names are compared exactly, apart from the spaces around them. Columns' names ignore case.
- Rivals' weights may miss 1 by a millionth, and are then scaled to it. A branch with a weight of 0 is
  left out of the figures, but its scenarios are still expected, and if it has rows, its rivals need
  some too.
- A scenario can't belong to two sources, or appear twice on the way to a leaf that has any weight.
- A study is refused if its rates can add up to more than 9,000 a year.

### Runs
- A run's height is missing if it's blank, not a number, negative or above 600 m, since simulators mark
  no data in those ways.
- A run is missing as a whole if it can't be read, isn't a valid table, or gives a town's point twice.
  A last line with no line break gives no height, but if it reads as a row, it can be a repeat.
- runs/ may be a link, but a link inside it can't lead out of it. Such a run is missing.
- Unexpected runs are those in runs/ that end in .csv and that no row names. They don't change the
  exit code.

### Options
- `--combinations` can't be above a million.
- A setting is read as a number, so 1.450 is 1.45. If `--kappa` or `--truncation` is given more than
  once, the last counts, but a bad value is refused wherever it comes.
- A mark that isn't a number, such as NaN or an empty one, is refused. If `--no-data` is given more
  than once, all its marks count. Marks and heights are compared as doubles, so to about 16 digits.
- If a branch and one below it are both assumed, each gets its line in the report. A source and a
  colon with nothing after it name no branch.

### Results
- The report shows the first 20 runs to look into, and three sources for each period.
- The CSV results begin with a byte-order mark, and a name that could run as a formula gets a ' before it.
- A refused study leaves earlier results alone. A failure while saving may leave only some of the files.
- The results folder can't be inside runs/. If the study is inside the results folder, it's refused if
  runs/ or one of its three files is a link out of there.
- An empty file at a result's name is replaced, and so is a result that was saved again in UTF-16. A
  link or a folder there is refused, since the study may lead to it. So is a result whose first line a
  spreadsheet has padded with empty cells, since those can't be told from a column with no heading.

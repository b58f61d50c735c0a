# Notes

## Open questions about the spec
None.

## Rules that must always hold
1. The chance of exceeding a height never rises with the height.
2. Rival assumptions about one fault are never added as though both were true.
3. Every expected scenario is listed, once, as used or missing.
4. A missing run never counts as calm water: whatever it would have shown, the true figure lies
   between the bounds that are reported.
5. A rarer tsunami is never reported as lower than a commoner one.
6. The results folder never mixes the files of two runs of the command, and no input is overwritten.
7. A weighted branch that has no rows, beside a rival that has some, never passes for one that adds
   no earthquakes.
8. A height that's named as no data never counts as calm water, or as any other height.
9. Sources whose rates are printed alike are ranked in tree.csv's order.
10. The simulation's error only moves a scenario's rate among heights. It never counts for more than
    its rate, and the chance of exceeding 0 m is the same with any settings.
11. Rules 1, 4 and 5 hold with any kappa and truncation.
12. With kappa 1 throughout, every height is exact, and the truncation changes no result.
13. Assuming a branch of one source changes no other source's rate of exceeding any height.
14. Without `--assume`, every figure comes from tree.csv's own weights. With it, the list of runs is
    the same, a study that was refused is still refused, and the rules above hold for the new weights.
15. A result with anything added to its first line is never replaced.
16. When all combinations are used, a percentile that falls exactly between two values is the higher
    one, in any order of tree.csv's rows.
17. Assuming two rivals, or branches below two rivals, is refused with exit code 2.

## Other rules that a user would notice
- Heights are rounded up to a centimeter, and rates and weights up to 1e-15. A height that equals a
  curve's height doesn't exceed it.
- Ties go to the greater hazard. A wave that comes exactly once in a period, to within a billionth, is
  that period's height, and a percentile that falls exactly between two values is the higher one.
  What rounding has added to the weights counts toward a tie too, which is a few billionths more with
  a million combinations.
- With a kappa above 1, an alternative's rate is rounded up to 1e-15 too, so a wave that can exceed a
  height at all gives it at least that rate. One that's exactly at its truncation can't exceed it.
- The billionth in a tie applies to scattered rates too. So if a scenario comes exactly once in a
  period, a truncation beyond about 6 doesn't lower that period's height any further.
- A setting is read as a number, so 1.450 is 1.45. If `--kappa` or `--truncation` is given more than
  once, the last counts, but a bad value is refused wherever it comes.
- Sources that are ranked at 600.00 m go by their rates of exceeding 599.99 m.
- A sample gives each alternative its weight's share of the combinations, to within two.
- A run's height is missing if it's blank, not a number, negative or above 600 m, since simulators mark
  no data in those ways. So naming such a number in `--no-data` changes nothing.
- A mark that isn't a number, such as NaN or an empty one, is refused. If `--no-data` is given more
  than once, all its marks count. Marks and heights are compared as doubles, so to about 16 digits.
- A run is missing as a whole if it can't be read, isn't a valid table, or gives a town's point twice.
  A last line with no line break gives no height, but if it reads as a row, it can be a repeat.
- runs/ may be a link, but a link inside it can't lead out of it. Such a run is missing. If the study
  is inside the results folder, it's refused if runs/ or one of its three files is a link out of there.
- Unexpected runs are those in runs/ that end in .csv and that no row names. They don't change the
  exit code.
- Rivals' weights may miss 1 by a millionth, and are then scaled to it. A branch with a weight of 0 is
  left out of the figures, but its scenarios are still expected, and if it has rows, its rivals need
  some too.
- Assuming a branch that has a weight of 0 checks its rows as any weighted branch's are. So it's
  refused if they were forgotten, or name a scenario twice, though the study passes without the option.
- A branch and one below it may both be assumed, and each gets its line in the report. A source and
  a colon with nothing after it name no branch.
- A scenario can't belong to two sources, or appear twice on the way to a leaf that has any weight.
- A rate above 1 is refused, since it's probably a return period. So is a study whose rates can add up
  to more than 9,000 a year, and a sample of more than a million combinations.
- Names are compared exactly, apart from the spaces around them. Columns' names ignore case.
- Sources are ranked by the most that they could contribute, at the lower bound of the mean height, or
  at 1 cm if that's 0. Ties go by the least that they could contribute, and then by tree.csv's order.
  Both rates are compared as ranking.csv prints them, to six digits. A source that can't reach the
  height isn't listed.
- The report shows the first 20 runs to look into, and three sources for each period.
- The CSV results begin with a byte-order mark, and a name that could run as a formula gets a ' before it.
- A refused study leaves earlier results alone. A failure while saving may leave only some of the
  files. The results folder can't be inside runs/.
- Only an earlier result, known by its first line, or an empty file is replaced. If any other file, a
  link or a folder has a result's name, the command is refused, since the study may lead to it.
- A result that was saved again may be in UTF-16. If a spreadsheet has padded its first line with empty
  cells, it's refused, since those can't be told from a column with no heading.

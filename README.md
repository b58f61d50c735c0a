# Coastal Hazard Curves

Rolls simulated tsunamis into the yearly chance of exceeding each water height at each town. Each
town also gets a table of heights by rarity, and a ranking of the faults responsible.

    stet build -o tmp/coastal-hazard
    tmp/coastal-hazard example tmp/results --periods 100,500,2500 --heights 1,3,10

That reads the made-up study in example/, saves the results in tmp/results, and prints a report. One
of the example's heights is missing on purpose, so the last town's figures are ranges:

    Height in meters, by rarity
        once in          mean    p5           p50            p95
      100 years          0.88  0.88          0.88           0.88
      500 years  2.90 to 5.40  2.90  2.90 to 5.40  8.35 to 11.90
    2,500 years  8.35 or more  5.40  8.35 or more   8.35 or more

| Option | What it sets | By default |
|-|-|-|
| `--heights` | the heights on each curve, in meters | 0.2,0.5,1,2,3,5,7.5,10,15,20,30 |
| `--periods` | the return periods, in years | 50,100,250,500,1000,2500,5000,10000 |
| `--combinations` | the most combinations of alternatives to use for the spread | 10000 |
| `--no-data` | the numbers that the simulator writes for no data, such as 99.99,0 | none |
| `--kappa` | the simulation's own error, as a factor from 1 to 3, where tree.csv gives none | 1, which is exact |
| `--truncation` | how many standard deviations that error reaches, from 1 to 10, where tree.csv gives none | 3 |
| `--assume` | a branch to take as true, such as "Japan Trench:whole/rare" | none |

The exit code is 0 if every run was used, and 1 if the results were saved but some runs are missing.
It's 2 if the study or the command line was refused, or if saving would replace something that isn't
an earlier result. It's 3 if the results couldn't be written.

## A study
A study is a folder of CSV files in UTF-8. Columns are found by name, and other columns are ignored.
Weights and rates are from 0 to 1, and can be written as 0.002, 2e-3 or 1/500.

**tree.csv** has each source's tree of assumptions. A branch is named by its path. Branches under one
parent are rivals, and their weights add up to 1. Each leaf is one *alternative* for its source.

    source,branch,weight
    Japan Trench,whole,0.6
    Japan Trench,whole/frequent,1/3
    Japan Trench,whole/rare,2/3
    Japan Trench,segments,0.4
    Chile,only,1

**scenarios.csv** says what can happen if a branch is true, and at what yearly rate. A row holds for
every leaf below its branch, and one with no branch holds for the whole source. To say that a branch
adds no earthquakes, give it a row with no scenario and a rate of 0. That doesn't cancel any rows on
the branches above it.

    source,branch,scenario,rate
    Japan Trench,,trench/m8.0,1/80
    Japan Trench,whole/frequent,trench/m9.0,1/500
    Japan Trench,whole/rare,trench/m9.0,1/1000
    Japan Trench,segments,trench/north-m8.5,1/400
    Chile,,chile/m9.5,1/300

A study is refused if a branch has no row on it or below it, while one of its rivals has. A branch
needs no row if it, or a branch above it, has a weight of 0. Rivals of which none has a row are
accepted if a row above them holds, so forgetting all of their rows isn't noticed.

**towns.csv** has the columns `town` and `point`. A town with several points takes the highest.

**runs/** has a file for each scenario, such as runs/trench/m9.0.csv, with the columns `point` and
`height`, the peak in meters. End each line with a line break, or the last is taken to be cut short.

A height that equals one of the marks in `--no-data` is missing, just as a blank one is. They're
compared as numbers, before any rounding, so 9.999E+01 equals 99.99, but 99.985 doesn't. **Without the
option, 0 and 99.99 are real heights,** so a failed run that writes zeros counts as calm water.

## The simulation's own error
Real waves scatter about simulated ones. Aida's `kappa` is that scatter as a factor, and `truncation`
is how many standard deviations it reaches on each side. Each takes up to two decimals.

    tmp/coastal-hazard example tmp/results --periods 100,500,2500 --heights 1,3,10 --kappa 1.45

That raises Kuji's mean 2,500-year height from 9.85 m to 13.44 m, and the report gets a third line,
`Simulation error: kappa 1.45, truncation 3.00`.

Where experts disagree, give tree.csv a column for either setting. An alternative takes each from the
nearest branch on its path that gives one, starting at its leaf, or else from the option. They apply
to all its scenarios, including those from rows above it. Rivals may differ in these alone, but a
setting doesn't count as a branch's row. A bad value is refused, even on a branch with no weight.

    source,branch,weight,kappa,truncation
    Japan Trench,whole,1,,2.3
    Japan Trench,whole/narrow,0.4,1.25,
    Japan Trench,whole/wide,0.6,1.55,
    Chile,only,1,,

If kappa is above 1, only a part of a scenario's rate exceeds a height x. Let h be its height at the
town, n the truncation, Φ the standard normal distribution function, and z = ln(x/h) / ln(kappa). The
part is 1 if z is below −n or x is 0, 0 if z is above n, and otherwise
(Φ(n) − Φ(z)) / (Φ(n) − Φ(−n)), to within 1e-9. A height of 0 exceeds nothing. So with kappa 1.5 and
truncation 3, a 4 m wave exceeds 4 m half the time, 8 m 4.24% of the time, and 14 m never.

Where a height is missing, the lower bound scatters the height that's known, if any, and the upper
bound counts the scenario's whole rate at every height.

## If one assumption is true
To see what follows if one expert is right, name a source, a colon, and one of its branches:

    tmp/coastal-hazard example tmp/results --periods 100,500,2500 --heights 1,3,10 \
      --assume "Japan Trench:whole/rare"

That lowers Kuji's mean 500-year height from 8.70 m to 5.55 m, and the report's opening lines end with
`Assumed: Japan Trench:whole/rare`. The CSV results don't say what was assumed, so keep the report.

- The branch, and each one above it, counts as having a weight of 1, even if tree.csv gives it 0. Their
  rivals count as 0. The branches below it keep their weights, and rows and settings from above hold.
- The value is split at its first colon, so **a source with a colon in its name can't be named.** Spaces
  around the names and slashes are ignored. A value that names no branch is refused.
- Give the option again to assume more. Rivals can't both be true, so one source's branches are refused
  unless they're all on one path.
- The study has to be accepted both as it's written and with the new weights. So a worst case with a
  weight of 0 needs its rows before it can be assumed.
- The list of runs stays the same, so a run that only a rival needs can still make the exit code 1.
- Other sources keep their rates of exceeding each height. Their rows in ranking.csv can still change,
  since the ranked height and the total can.

## The results
| File | What it has |
|-|-|
| runs.csv | every scenario, as used, partly missing or missing, with the reason, and any runs that weren't expected |
| curves.csv | the yearly chance of exceeding each height: the mean, and percentiles 5, 16, 50, 84 and 95 |
| heights.csv | the greatest height that's reached at least once in each period, with the same statistics |
| ranking.csv | each source's mean rate of reaching that mean height, and its share of the total |
| report.txt | the printed report |

- **The mean** averages each source's alternatives by weight, and adds the sources' rates. The chance
  is 1 − exp(−rate). A mean height is read off the mean curve, with no interpolation.
- **The percentiles** are over *combinations*, each of which takes one alternative from every source.
  If there are more than `--combinations`, they come from a sample of that many, which is the same
  each time. The mean is never sampled.
- **Sources whose rates are printed alike** in ranking.csv are ranked in tree.csv's order.
- **Every figure has two bounds,** in columns that end in `at_least` and `at_most`. They're equal
  unless heights are missing, and then they cover all that those could have been.
- **`inf` means that even 600 m may be exceeded once in the period,** by missing runs or by scatter. A
  lower bound stops at 600.00, and sources are then ranked there. That doesn't change the exit code.

## Limits
- **Choices about different faults are taken to be unrelated.** An assumption that several faults
  share can't be tied across them, unless they're written as one source. Tying them wouldn't change
  the mean, but would usually widen the spread.
- **Rates are averaged, and not chances.** The chance at the mean rate is never below the mean of the
  chances, and for rare events it's nearly the same.
- **A missing run gives two bounds, and no best guess.** It counts as anything from calm water to a
  wave above every height.
- **The tide stays as the runs have it.** Kappa scatters a run's whole height, tide and all.
- **A row with no scenario means "no earthquakes besides those above it".** If one rival shouldn't
  have an earthquake, put that row on the others, and not on their parent.
- **The study's three files needn't end with a line break,** since some spreadsheets don't write one.
  So if one is cut short, a rate of 0.002 may be read as 0.0. Whole rows that are lost from
  scenarios.csv don't change the exit code either, if each branch that needs a row still has one.
- **The bounds leave out a sample's own error,** and only the report says that there was a sample.
  Heights come in steps, so a small miss can be a large one in meters: with 14 unlikely faults and
  1,000 combinations, a p95 of 10 m came out as 0 m, in both bounds.

On four cores, 5,000 scenarios, 900 alternatives and 600 towns take about 21 s and 110 MB, or 5 s with
`--combinations 1000`, or 44 s with `--kappa 1.45`. That's for 25 sources. Time grows with those that
have rivals, so 300 of them take 8 s for every 40 towns, while 3,000 with no rivals take 2 s. Memory
grows with the exact alternatives and their heights: 10,000 that each reach 30 m take 2 GB, or 6 GB if
they reach 100 m.

With 720 scenarios up to 20 m, 100 towns, and 432 alternatives with kappas of 1.25, 1.35, 1.45 and
1.55, it takes as follows. One run is missing, so both bounds are worked out (test/scatter.sh).

| How they're shared out | Truncation 3 | Truncation 10 |
|-|-|-|
| 12 sources, and 20 scenarios in each alternative | 4 s, 20 MB | 5 s, 20 MB |
| one source, and all 720 in each alternative | 22 to 36 s, 95 MB | 27 to 33 s, 95 MB |

## What's proved, and what's tested
The proofs start from the trees and the scenarios' rows once they've been read, and end at each town's
figures and the list of runs, before those are written out. They hold for every study that's accepted,
in exact whole numbers.

- **Rivals are never added.** Each leaf with any weight is one alternative. It has the rows on its own
  path and no others, and no scenario twice, and no scenario belongs to two sources. Its weight is the
  product along that path, rounded up by a few parts in 1e15. Its rate is the sum of the parts of its
  scenarios' rates that exceed the height, rounded up. A source counts as the weighted mean of its
  alternatives, which is never more than the highest of them, and a combination adds just one
  alternative from each source. Choosing the combinations and their weights is only tested.
- **The simulation's error only moves a scenario's rate among heights.** A part is never more than the
  whole rate. An alternative's rate of exceeding 0 m is the same with any settings, and with a kappa
  of 1 each of its rates is the exact one. It takes each setting from the nearest branch that gives
  one. The rules below hold with any settings. They rest on tables that never fall, which is checked
  when the program is built. That a part is within 1e-9 of the formula, and is 0 or 1 beyond the
  truncation, is only tested.
- **An assumption changes just its own source's weights.** If the assumptions are accepted, each names
  a branch, and that branch and those above it have a weight of 1, and their rivals 0. No other weight
  or setting changes, and only the leaves on or below it keep any weight. The same scenarios are
  expected, and a source that isn't named has the same alternatives, and so the same mean rate of
  exceeding each height. The other rules here hold for the new trees. Reading the option's values, that
  good ones are accepted, and that a refused study is still refused, are only tested.
- **A forgotten branch never passes for one that adds no earthquakes.** On the way to each leaf with
  any weight, every branch has a row on it or below it, if one of its rivals has. The message, and
  that no other study is refused for this, are only tested.
- **A missing height never counts as calm water.** A town's lower bounds are its figures if the water
  rose no further than is known, and its upper bounds are those if each missing height was above every
  height. Whatever the missing heights were, the true mean and percentiles of each rate and height lie
  between the bounds. If the combinations are a sample, that's about the same sample's percentiles.
  Noticing that a run is absent or damaged, or that a height is a mark for no data, matching its
  points to the towns, and writing a lower bound above 600 m as 600.00, are only tested.
- **Nor can it hide a source.** One that really reaches the ranked height is in the ranking, and its
  true rate and share lie between their bounds, to within 1e-15. The ranking is in order of the most
  that each could contribute, then of the least, and then of the trees. Those rates are rounded first.
  That they're rounded just as ranking.csv prints them, and that no source is ranked twice, are only
  tested.
- **A town's rates never rise with the height,** and a longer period never gives it a lower height.
  That holds for both bounds of the mean and of each percentile. Turning a rate into a chance is only
  tested.
- **Each scenario that a row names is in the list of runs just once,** and is "used" just when its
  height is known at every town. Otherwise it's missing or partly missing, and which is only tested.
- **Only one function changes files.** It removes none until it has taken a lock and checked that
  they're earlier results, and saves none until it has made as many removals as there are results.
  That those are the right files, that it keeps the lock, and the check itself, are only tested.

Also only tested are reading the CSV files and their numbers, building the trees from their rows,
refusing rivals whose weights don't add up to 1, that a valid study is accepted, passing each step's
results on to the next, and writing the CSV results and the report.
- Generated studies, with trees of many shapes, several towns and damaged runs, go through the whole
  command. Its saved figures and its report are compared with a plain model, to the digits printed.
- With settings on their branches and the command line, their saved chances, heights and sources'
  rates are compared with that model too, allowing 1e-9 in each part.
- With any heights named in `--no-data`, those studies give just the results that blanks would.
- With any branches assumed, they give just the results of a copy whose weights were edited by hand,
  and the same list of runs as without the option.
- Sampled percentiles are compared with exact ones on a few made-up studies, some of national size.
  There each is the exact one for a percent within 1.5 points of its own with 10,000 combinations, or
  4.8 points with 1,000. A sample can miss by more, and the bounds don't include that error.
- Crashes, failing disks and two commands at once never mix two sets of results.
- A study that's linked through a result's name is refused, and no file is changed.

Indexes, overflow and ranges that aren't proved safe are checked at run time, as is that a combination
has one alternative for each source. The proofs don't say that the command finishes, or never panics.

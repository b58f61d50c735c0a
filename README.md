# Coastal Hazard Curves

Rolls simulated tsunamis into the yearly chance of exceeding each water height at each town. Each
town also gets a table of heights by rarity, and a ranking of the faults responsible.

    stet build -o tmp/coastal-hazard
    tmp/coastal-hazard example tmp/results --periods 100,500,2500 --heights 1,3,10

That reads the made-up study in example/, saves the results in tmp/results, and prints a report. One
of the example's heights is missing on purpose, so the last town's figures are ranges:

    Height in meters, by rarity
        once in          mean    p5           p50            p95
      100 years          0.88  0.88          0.88           0.88
      500 years  2.90 to 5.40  2.90  2.90 to 5.40  8.35 to 11.90
    2,500 years  8.35 or more  5.40  8.35 or more   8.35 or more

| Option | What it sets | By default |
|-|-|-|
| `--heights` | the heights on each curve, in meters | 0.2,0.5,1,2,3,5,7.5,10,15,20,30 |
| `--periods` | the return periods, in years | 50,100,250,500,1000,2500,5000,10000 |
| `--combinations` | the most combinations of alternatives to use for the spread | 10000 |
| `--no-data` | the numbers that the simulator writes for no data, such as 99.99,0 | none |
| `--kappa` | the simulation's own error, as a factor from 1 to 3, where tree.csv gives none | 1, which is exact |
| `--truncation` | how many standard deviations that error reaches, from 1 to 10, where tree.csv gives none | 3 |
| `--assume` | a branch to take as true, such as "Japan Trench:whole/rare" | none |

The exit code is 0 if every run was used, and 1 if the results were saved but some runs are missing.
It's 2 if the study or the command line was refused, or if saving would replace something that isn't
an earlier result. It's 3 if the results couldn't be written.

## A study
A study is a folder of CSV files in UTF-8. Columns are found by name, and other columns are ignored.
Weights and rates are from 0 to 1, and can be written as 0.002, 2e-3 or 1/500.

**tree.csv** has each source's tree of assumptions. A branch is named by its path. Branches under one
parent are rivals, and their weights add up to 1. Each leaf is one *alternative* for its source.

    source,branch,weight
    Japan Trench,whole,0.6
    Japan Trench,whole/frequent,1/3
    Japan Trench,whole/rare,2/3
    Japan Trench,segments,0.4
    Chile,only,1

**scenarios.csv** says what can happen if a branch is true, and at what yearly rate. A row holds for
every leaf below its branch, and one with no branch holds for the whole source. To say that a branch
adds no earthquakes, give it a row with no scenario and a rate of 0. That doesn't cancel any rows on
the branches above it.

    source,branch,scenario,rate
    Japan Trench,,trench/m8.0,1/80
    Japan Trench,whole/frequent,trench/m9.0,1/500
    Japan Trench,whole/rare,trench/m9.0,1/1000
    Japan Trench,segments,trench/north-m8.5,1/400
    Chile,,chile/m9.5,1/300

A study is refused if a branch has no row on it or below it, while one of its rivals has. A branch
needs no row if it, or a branch above it, has a weight of 0. Rivals of which none has a row are
accepted if a row above them holds, so forgetting all of their rows isn't noticed.

**towns.csv** has the columns `town` and `point`. A town with several points takes the highest.

**runs/** has a file for each scenario, such as runs/trench/m9.0.csv, with the columns `point` and
`height`, the peak in meters. End each line with a line break, or the last is taken to be cut short.

A height that equals one of the marks in `--no-data` is missing, just as a blank one is. They're
compared as numbers, before any rounding, so 9.999E+01 equals 99.99, but 99.985 doesn't. **Without the
option, 0 and 99.99 are real heights,** so a failed run that writes zeros counts as calm water.

## The simulation's own error
Real waves scatter about simulated ones. Aida's `kappa` is that scatter as a factor, and `truncation`
is how many standard deviations it reaches on each side. Each takes up to two decimals.

    tmp/coastal-hazard example tmp/results --periods 100,500,2500 --heights 1,3,10 --kappa 1.45

That raises Kuji's mean 2,500-year height from 9.85 m to 13.44 m, and the report gets a third line,
`Simulation error: kappa 1.45, truncation 3.00`.

Where experts disagree, give tree.csv a column for either setting. An alternative takes each from the
nearest branch on its path that gives one, starting at its leaf, or else from the option. They apply
to all its scenarios, including those from rows above it. Rivals may differ in these alone, but a
setting doesn't count as a branch's row. A bad value is refused, even on a branch with no weight.

    source,branch,weight,kappa,truncation
    Japan Trench,whole,1,,2.3
    Japan Trench,whole/narrow,0.4,1.25,
    Japan Trench,whole/wide,0.6,1.55,
    Chile,only,1,,

If kappa is above 1, only a part of a scenario's rate exceeds a height x. Let h be its height at the
town, n the truncation, Φ the standard normal distribution function, and z = ln(x/h) / ln(kappa). The
part is 1 if z is below −n or x is 0, 0 if z is above n, and otherwise
(Φ(n) − Φ(z)) / (Φ(n) − Φ(−n)), to within 1e-9. A height of 0 exceeds nothing. So with kappa 1.5 and
truncation 3, a 4 m wave exceeds 4 m half the time, 8 m 4.24% of the time, and 14 m never.

Where a height is missing, the lower bound scatters the height that's known, if any, and the upper
bound counts the scenario's whole rate at every height.

## If one assumption is true
To see what follows if one expert is right, name a source, a colon, and one of its branches:

    tmp/coastal-hazard example tmp/results --periods 100,500,2500 --heights 1,3,10 \
      --assume "Japan Trench:whole/rare"

That lowers Kuji's mean 500-year height from 8.70 m to 5.55 m, and the report's opening lines end with
`Assumed: Japan Trench:whole/rare`. The CSV results don't say what was assumed, so keep the report.

- The branch, and each one above it, counts as having a weight of 1, even if tree.csv gives it 0. Their
  rivals count as 0. The branches below it keep their weights, and rows and settings from above hold.
- The value is split at its first colon, so **a source with a colon in its name can't be named.** Spaces
  around the names and slashes are ignored. A value that names no branch is refused.
- Give the option again to assume more. Rivals can't both be true, so one source's branches are refused
  unless they're all on one path.
- The study has to be accepted both as it's written and with the new weights. So a worst case with a
  weight of 0 needs its rows before it can be assumed.
- The list of runs stays the same, so a run that only a rival needs can still make the exit code 1.
- Other sources keep their rates of exceeding each height. Their rows in ranking.csv can still change,
  since the ranked height and the total can.

## The results
| File | What it has |
|-|-|
| runs.csv | every scenario, as used, partly missing or missing, with the reason, and any runs that weren't expected |
| curves.csv | the yearly chance of exceeding each height: the mean, and percentiles 5, 16, 50, 84 and 95 |
| heights.csv | the greatest height that's reached at least once in each period, with the same statistics |
| ranking.csv | each source's mean rate of reaching that mean height, and its share of the total |
| report.txt | the printed report |

- **A run is partly missing** if it has a valid height at some of the towns' points, but not at all of
  them. A height of 0 is as valid as any other, but one that's named in `--no-data` isn't.
- **The mean** averages each source's alternatives by weight, and adds the sources' rates. The chance
  is 1 − exp(−rate). A mean height is read off the mean curve, with no interpolation.
- **The percentiles** are over *combinations*, each of which takes one alternative from every source.
  If there are more than `--combinations`, they come from a sample of that many, which is the same
  each time. The mean is never sampled.
- **Sources whose rates are printed alike** in ranking.csv are ranked in tree.csv's order.
- **Every figure has two bounds,** in columns that end in `at_least` and `at_most`. They're equal
  unless heights are missing, and then they cover all that those could have been.
- **`inf` means that even 600 m may be exceeded once in the period,** by missing runs or by scatter. A
  lower bound stops at 600.00, and sources are then ranked there. That doesn't change the exit code.

Each run replaces the earlier results, even if a spreadsheet has saved them again with quotes,
semicolons or tabs, other line endings or no byte-order mark. If anything has been added to a result's
first line, even a column with an empty heading, the command is refused and no file is changed. **Only
the first line is looked at, so notes elsewhere are lost.**

## Limits
- **Choices about different faults are taken to be unrelated.** An assumption that several faults
  share can't be tied across them, unless they're written as one source. Tying them wouldn't change
  the mean, but would usually widen the spread.
- **Rates are averaged, and not chances.** The chance at the mean rate is never below the mean of the
  chances, and for rare events it's nearly the same.
- **A missing run gives two bounds, and no best guess.** It counts as anything from calm water to a
  wave above every height.
- **The tide stays as the runs have it.** Kappa scatters a run's whole height, tide and all.
- **A row with no scenario means "no earthquakes besides those above it".** If one rival shouldn't
  have an earthquake, put that row on the others, and not on their parent.
- **The study's three files needn't end with a line break,** since some spreadsheets don't write one.
  So if one is cut short, a rate of 0.002 may be read as 0.0. Whole rows that are lost from
  scenarios.csv don't change the exit code either, if each branch that needs a row still has one.
- **The bounds leave out a sample's own error,** and only the report says that there was a sample.
  Heights come in steps, so a small miss can be a large one in meters: with 14 unlikely faults and
  1,000 combinations, a p95 of 10 m came out as 0 m, in both bounds.

On four cores, 5,000 scenarios, 900 alternatives and 600 towns take about 17 s and 115 MB, or 4 s with
`--combinations 1000`, or 32 s with `--kappa 1.45`. That's for 25 sources. Time grows with those that
have rivals, so 300 with three alternatives each take 2 s for every 40 towns, while 3,000 with no rivals
take about half a second. Memory grows with the exact alternatives and their heights: 10,000 that each
reach 30 m take 2 GB, or 7 GB if they reach 100 m.

With a kappa, the rows on a branch are worked out once for each setting below it. So 4,970 rows above
900 alternatives take 0.5 s and 20 MB at 100 towns, or 1 s and 30 MB with four kappas
(test/shared_rows.sh).

At one town, six faults of ten alternatives and 3,000 with no rivals take 0.2 s and 45 MB with 100,000
combinations, or 2 s and 210 MB with a million (test/many_combinations.sh). In a sample, a source with
no rivals still uses up random numbers if one with rivals comes after it in tree.csv. Those 3,000 then
add about 1 s for every 100,000 combinations, however many towns there are, so list them last.

With 720 scenarios up to 20 m, 100 towns, and 432 alternatives with kappas of 1.25, 1.35, 1.45 and
1.55, it takes as follows. One run is missing, so both bounds are worked out (test/scatter.sh).

| How they're shared out | Truncation 3 | Truncation 10 |
|-|-|-|
| 12 sources, and 20 scenarios in each alternative | 2 to 3 s, 20 MB | 2 to 3 s, 20 MB |
| one source, and all 720 in each alternative | 12 to 25 s, 90 MB | 12 to 25 s, 90 MB |

## What's proved, and what's tested
These rules are proved for every study that's accepted, with any kappa, truncation and assumptions.
The proofs cover the steps from the trees, rows and heights, once they've been read, to each town's
figures and the list of runs. These jobs are only tested, and the rules rely on them:

- Reading the options and the files, building the trees, and checking that rivals' weights add up to 1.
- Noticing an absent or damaged run, or a mark for no data, and matching a run's points to the towns.
- Choosing the combinations and their weights, which every percentile comes from.
- Passing each step's results on to the next, and accepting every valid study and assumption.
- Writing the results: turning rates into chances, rounding, and stopping a lower bound at 600.00.

The rules:

- **Rivals are never added.** Each leaf with any weight is one alternative, with just the rows on its
  own path, and the product of the weights along it, rounded up by a few parts in 1e15. It counts no
  scenario twice, and no scenario belongs to two sources. A source counts as the weighted mean of its
  alternatives, and a combination adds just one alternative from each source.
- **The simulation's error only moves a scenario's rate among heights.** A scenario never counts for
  more than its rate. The rate of exceeding 0 m is the same with any settings, and a kappa of 1 changes
  no rate. Each setting comes from the nearest branch that gives one. That the parts follow the formula
  above, to within 1e-9, and stop at the truncation, is only tested.
- **An assumption changes just its own source's weights.** The branch and those above it get a weight
  of 1, their rivals get 0, and no other weight or setting changes. The same scenarios are expected,
  and every other source keeps its mean rate of exceeding each height. That a study which is refused
  without `--assume` is still refused with it is only tested.
- **A branch with no rows is refused if one of its rivals has some,** unless it or a branch above it has
  a weight of 0. Rows below a branch count as its own. This doesn't catch every forgotten row: a branch
  that has lost only some can still pass, and so can rivals that have all lost theirs.
- **A missing height never counts as calm water.** The lower bounds take the water to have risen no
  further than is known, and the upper bounds take each missing height to be above every height. So
  whatever those heights were, the figures that they'd have given lie between the bounds. If the
  combinations are a sample, the bounds cover that sample's percentiles, and can miss the exact ones.
- **Nor can a missing height hide a source.** One that really reaches the ranked height is in the
  ranking, and its true rate and share at that height lie between their bounds. Sources go in order of
  the most that each could contribute, then the least, and then tree.csv. That those rates are compared
  just as ranking.csv prints them, and that no source is ranked twice, are only tested.
- **A town's rates never rise with the height,** and a longer period never gives it a lower height.
  That holds for both bounds of the mean and of each percentile.
- **Each scenario that a row names is in the list of runs just once,** and is "used" just when its
  height is known at every town. Telling "missing" from "partly missing" is only tested.
- **Results are saved in a safe order.** Nothing is removed until a lock has been taken and the results
  folder has been checked, and nothing is saved until the removals have succeeded. No other step
  changes a file. That these steps keep every input from being overwritten, and two sets of results
  from being mixed, is only tested.

The tests include these:
- Generated studies, with trees of many shapes, several towns and damaged runs, go through the whole
  command. Its saved figures and its report are compared with a plain model, to the digits printed.
- With settings on their branches and the command line, their saved chances, heights and sources'
  rates are compared with that model too, allowing 1e-9 in each part.
- With any heights named in `--no-data`, those studies give just the results that blanks would.
- With any branches assumed, they give just the results of a copy whose weights were edited by hand,
  and the same list of runs as without the option.
- Sampled percentiles are compared with exact ones on a few made-up studies, some of national size.
  There each is the exact one for a percent within 1.5 points of its own with 10,000 combinations, or
  4.8 points with 1,000. A sample can miss by more, and the bounds don't include that error.
- In generated studies of nearly a million combinations, with tree.csv's rows shuffled, each tied
  percentile is the higher value.
- Crashes, failing disks and two commands at once never mix two sets of results.
- A study that's linked through a result's name is refused, and no file is changed.
- Results that are saved again in many ways are replaced, but not with any text added to a first line.

Indexes, overflow and ranges that aren't proved safe are checked at run time, as is that a combination
has one pick for each source with rivals. The proofs don't say that the command finishes, or never
panics.

# Coastal Hazard Curves

This command tells researchers how likely each coastal town is to be reached by a tsunami of each
height, and which faults are most responsible.

You give it a *study*. That's a folder with a simulated *run* of peak water heights for each earthquake
*scenario*, each scenario's yearly rate, and a weighted tree of rival assumptions about each *source*,
such as a fault. Each leaf of that tree is one *alternative* for the source. The command averages each
source's alternatives, adds up the sources, and reports how much the alternatives disagree.

## Running it
These two lines, run from the top of the project, build the command and try it on the made-up study in
example/. The command saves its results in tmp/results, and prints a report.

    stet build -o tmp/coastal-hazard
    tmp/coastal-hazard example tmp/results --periods 100,500,2500 --heights 1,3,10

**The example exits with 1 on purpose.** One of its heights is missing, to show what happens then. The
results are still saved, and the last town's figures are ranges that cover all that the height could
have been:

    Height in meters, by rarity
        once in          mean    p5           p50            p95
      100 years          0.88  0.88          0.88           0.88
      500 years  2.90 to 5.40  2.90  2.90 to 5.40  8.35 to 11.90
    2,500 years  8.35 or more  5.40  8.35 or more   8.35 or more

So on average, the water there reaches 0.88 m once in 100 years. The columns p5, p50 and p95 are
percentiles among the *combinations*, each of which takes one alternative from every source.

The results folder gets five files:

| File | What it has |
|-|-|
| runs.csv | every scenario, as used, partly missing or missing, with the reason, and any runs that weren't expected |
| curves.csv | the yearly chance of exceeding each height: the mean, and percentiles 5, 16, 50, 84 and 95 |
| heights.csv | the greatest height that's reached at least once in each period, with the same statistics |
| ranking.csv | each source's mean rate of reaching that mean height, and its share of the total |
| report.txt | the printed report |

The exit code is 0 if every run was used, and 1 if the results were saved but some runs are missing.
It's 2 if the study or the command line was refused, or if saving would replace something that isn't
an earlier result. It's 3 if the results couldn't be written.

To start a study of your own, copy example/ and see [A study](#a-study). Read the [limits](#limits)
before you rely on its figures.

## What's proved, and what's only tested
The compiler proves the rules below for every study that's accepted, with any options. The last is about
saving. The others begin once the files have been read, and end at each town's figures and the list
of runs.

- **A town's rate of exceeding a height never rises with the height,** and a longer period never gives
  it a lower height. That holds for both bounds of the mean and of each percentile.
- **Rivals are never added.** A source counts as the weighted mean of its alternatives, and a
  combination adds just one alternative from each source. Each leaf with any weight is one alternative,
  with just the scenarios on its own path, and the product of the weights along it, rounded up by a few
  parts in 1e15. It counts no scenario twice, and no scenario belongs to two sources.
- **Each expected scenario is in the list of runs just once,** and is "used" just when its height is
  known at every town. Telling "missing" from "partly missing" is only tested.
- **A missing height never counts as calm water.** Whatever the missing heights were, the figures that
  they'd have given lie between the bounds. If only a sample of the combinations is used, the bounds
  cover that sample's percentiles, and can miss the exact ones.
- **A missing height can't hide a source.** One that really reaches the ranked height is in the
  ranking, and its true rate and share there lie between their bounds. Sources go in order of the most
  that each could contribute, then the least, and then tree.csv. That those rates are compared just as
  ranking.csv prints them, and that no source is ranked twice, are only tested.
- **A branch with no rows in scenarios.csv is refused if one of its rivals has some,** unless it or a
  branch above it has a weight of 0. Rows below a branch count as its own. A branch that has lost only
  some of its rows can still pass, and so can rivals that have all lost theirs.
- **The simulation's own error (`--kappa`) only moves a scenario's rate among heights.** A scenario
  never counts for more than its rate. The rate of exceeding 0 m is the same with any settings, and a
  kappa of 1 changes no rate. Each setting comes from the nearest branch that gives one. That the rates
  follow [the formula](#the-simulations-own-error), and stop at the truncation, is only tested.
- **Assuming a branch (`--assume`) changes just its own source's weights.** The branch and those above
  it get a weight of 1, their rivals get 0, and no other weight or setting changes. The same scenarios
  are expected, and every other source keeps its mean rate of exceeding each height. That a study which
  is refused without the option is still refused with it is only tested.
- **Results are saved in a safe order.** Nothing is removed until a lock has been taken and the results
  folder has been checked, and nothing is saved until the removals have succeeded. No other step
  changes a file. That these steps keep every input from being overwritten, and two sets of results
  from being mixed, is only tested.

Those rules rely on the following jobs, which are only tested:

- The command reads the options and the files, builds the trees, and checks that rivals' weights add up
  to 1.
- It notices an absent or damaged run, or a mark for no data, and matches a run's points to the towns.
- It chooses the combinations and their weights, which every percentile comes from.
- It passes each step's results on to the next, and accepts every valid study and assumption.
- It writes the results, which means turning rates into chances, rounding them, and stopping a lower
  bound at 600.00.

The proofs don't say that the command finishes, or never panics. Indexes, overflow and ranges that
aren't proved safe are checked as it runs, as is that a combination has one pick for each source with
rivals. [The tests](#the-tests) are described at the end of this page.

## Options
| Option | What it sets | By default |
|-|-|-|
| `--heights` | the heights on each curve, in meters | 0.2,0.5,1,2,3,5,7.5,10,15,20,30 |
| `--periods` | the return periods, in years | 50,100,250,500,1000,2500,5000,10000 |
| `--combinations` | the most combinations of alternatives to use for the spread | 10000 |
| `--no-data` | the numbers that the simulator writes for no data, such as 99.99,0 | none |
| `--kappa` | the simulation's own error, as a factor from 1 to 3, where tree.csv gives none | 1, which is exact |
| `--truncation` | how many standard deviations that error reaches, from 1 to 10, where tree.csv gives none | 3 |
| `--assume` | a branch to take as true, such as "Japan Trench:whole/rare" | none |

## A study
A study is a folder of CSV files in UTF-8. Columns are found by name, and other columns are ignored.
Weights and rates are from 0 to 1, and can be written as 0.002, 2e-3 or 1/500.

**tree.csv** has each source's tree of assumptions. A branch is named by its path. Branches under one
parent are rivals, and their weights add up to 1. Each leaf is one alternative for its source.

    source,branch,weight
    Japan Trench,whole,0.6
    Japan Trench,whole/frequent,1/3
    Japan Trench,whole/rare,2/3
    Japan Trench,segments,0.4
    Chile,only,1

**scenarios.csv** says what can happen if a branch is true, and at what yearly rate. A row holds for
every leaf below its branch, and one with no branch holds for the whole source. To say that a branch
adds no earthquakes, give it a row with no scenario and a rate of 0. That doesn't cancel any rows on
the branches above it.

    source,branch,scenario,rate
    Japan Trench,,trench/m8.0,1/80
    Japan Trench,whole/frequent,trench/m9.0,1/500
    Japan Trench,whole/rare,trench/m9.0,1/1000
    Japan Trench,segments,trench/north-m8.5,1/400
    Chile,,chile/m9.5,1/300

A study is refused if a branch has no row on it or below it, while one of its rivals has. A branch
needs no row if it, or a branch above it, has a weight of 0. Rivals of which none has a row are
accepted if a row above them holds, so forgetting all of their rows isn't noticed.

**towns.csv** has the columns `town` and `point`. A town with several points takes the highest.

**runs/** has a file for each scenario, such as runs/trench/m9.0.csv, with the columns `point` and
`height`, the peak in meters. End each line with a line break, or the last is taken to be cut short.

A height that equals one of the marks in `--no-data` is missing, just as a blank one is. They're
compared as numbers, before any rounding, so 9.999E+01 equals 99.99, but 99.985 doesn't. **Without the
option, 0 and 99.99 are real heights,** so a failed run that writes zeros counts as calm water.

## The simulation's own error
Real waves scatter about simulated ones. Aida's `kappa` is that scatter as a factor, and `truncation`
is how many standard deviations it reaches on each side. Each takes up to two decimals.

    tmp/coastal-hazard example tmp/results --periods 100,500,2500 --heights 1,3,10 --kappa 1.45

That raises Kuji's mean 2,500-year height from 9.85 m to 13.44 m, and the report gets a third line,
`Simulation error: kappa 1.45, truncation 3.00`.

Where experts disagree, give tree.csv a column for either setting. An alternative takes each from the
nearest branch on its path that gives one, starting at its leaf, or else from the option. They apply
to all its scenarios, including those from rows above it. Rivals may differ in these alone, but a
setting doesn't count as a branch's row. A bad value is refused, even on a branch with no weight.

    source,branch,weight,kappa,truncation
    Japan Trench,whole,1,,2.3
    Japan Trench,whole/narrow,0.4,1.25,
    Japan Trench,whole/wide,0.6,1.55,
    Chile,only,1,,

If kappa is above 1, only a part of a scenario's rate exceeds a height x. Let h be its height at the
town, n the truncation, Φ the standard normal distribution function, and z = ln(x/h) / ln(kappa). The
part is 1 if z is below −n or x is 0, 0 if z is above n, and otherwise
(Φ(n) − Φ(z)) / (Φ(n) − Φ(−n)), to within 1e-9. A height of 0 exceeds nothing. So with kappa 1.5 and
truncation 3, a 4 m wave exceeds 4 m half the time, 8 m 4.24% of the time, and 14 m never.

Where a height is missing, the lower bound scatters the height that's known, if any, and the upper
bound counts the scenario's whole rate at every height.

## If one assumption is true
To see what follows if one expert is right, name a source, a colon, and one of its branches:

    tmp/coastal-hazard example tmp/results --periods 100,500,2500 --heights 1,3,10 \
      --assume "Japan Trench:whole/rare"

That lowers Kuji's mean 500-year height from 8.70 m to 5.55 m, and the report's opening lines end with
`Assumed: Japan Trench:whole/rare`. The CSV results don't say what was assumed, so keep the report.

- The branch, and each one above it, counts as having a weight of 1, even if tree.csv gives it 0. Their
  rivals count as 0. The branches below it keep their weights, and rows and settings from above hold.
- The value is split at its first colon, so **a source with a colon in its name can't be named.** Spaces
  around the names and slashes are ignored. A value that names no branch is refused.
- Give the option again to assume more. Rivals can't both be true, so one source's branches are refused
  unless they're all on one path.
- The study has to be accepted both as it's written and with the new weights. So a worst case with a
  weight of 0 needs its rows before it can be assumed, unless its rivals have none either.
- The list of runs stays the same, so a run that only a rival needs can still make the exit code 1.
- Other sources keep their rates of exceeding each height. Their rows in ranking.csv can still change,
  since the ranked height and the total can.

## Reading the results
- **A run is partly missing** if it has a valid height at some of the towns' points, but not at all of
  them. A height of 0 is as valid as any other, but one that's named in `--no-data` isn't.
- **The mean** averages each source's alternatives by weight, and adds the sources' rates. The chance
  is 1 − exp(−rate). A mean height is read off the mean curve, with no interpolation.
- **The percentiles** are over the combinations. If there are more than `--combinations`, they come
  from a sample of that many, which is the same each time. The mean is never sampled.
- **Sources whose rates are printed alike** in ranking.csv are ranked in tree.csv's order.
- **Every figure has two bounds,** in columns that end in `at_least` and `at_most`. They're equal
  unless heights are missing, and then they cover all that those could have been.
- **`inf` means that even 600 m may be exceeded once in the period,** by missing runs or by scatter. A
  lower bound stops at 600.00, and sources are then ranked there. That doesn't change the exit code.

Each run replaces the earlier results, even if a spreadsheet has saved them again with quotes,
semicolons or tabs, other line endings or no byte-order mark. If anything has been added to a result's
first line, even a column with an empty heading, the command is refused and no file is changed. **Only
the first line is looked at, so notes elsewhere are lost.**

## Limits
- **Choices about different faults are taken to be unrelated.** An assumption that several faults
  share can't be tied across them, unless they're written as one source. Tying them wouldn't change
  the mean, but would usually widen the spread.
- **Rates are averaged, and not chances.** The chance at the mean rate is never below the mean of the
  chances, and for rare events it's nearly the same.
- **A missing run gives two bounds, and no best guess.** It counts as anything from calm water to a
  wave above every height.
- **The tide stays as the runs have it.** Kappa scatters a run's whole height, tide and all.
- **A row with no scenario means "no earthquakes besides those above it".** If one rival shouldn't
  have an earthquake, put that row on the others, and not on their parent.
- **The study's three files needn't end with a line break,** since some spreadsheets don't write one.
  So if one is cut short, a rate of 0.002 may be read as 0.0. Whole rows that are lost from
  scenarios.csv don't change the exit code either, if each branch that needs a row still has one.
- **The bounds leave out a sample's own error,** and only the report says that there was a sample.
  Heights come in steps, so a small miss can be a large one in meters: with 14 unlikely faults and
  1,000 combinations, a p95 of 10 m came out as 0 m, in both bounds.
- **In a sample, assuming even a harmless fault's branch can move a percentile,** since it changes
  which combinations are drawn. In one study a height moved by 0.72 m. The means aren't affected.
- **A rounded rate can miss a tie.** Three 12.5 m waves at 1/3000 give a 1,000-year height of 12.50 m,
  but at 0.000333333, as a spreadsheet may save that rate, they give 0.00 m.
- **A lone `"` as a ditto mark can join two rows.** In CSV it begins a cell that runs on to the next
  `"`. So if two rows each end with one, in a column of notes, the second is lost with no warning.
- **Two towns with one name are one town,** which takes the highest of all their points. A column such
  as `prefecture` is ignored, so put the prefecture in the name.
- **A run that's cut in mid-row can hide a repeated point.** With the lines `point,height,time`,
  `P1,0,0` and, cut short, `P1,12.5`, the run is "used", and P1 gets 0 m.
- **A misnamed `kappa` column is ignored,** like any other column. If it's headed `κ`, the heights take
  the option's kappa, or else are exact. Check that the report's `Simulation error` line is there, and
  says what you meant.

## Time and memory
These figures are for four cores.

| Study | Time | Memory |
|-|-|-|
| 25 sources, 900 alternatives, 5,000 scenarios and 600 towns | 10 to 15 s | 115 MB |
| The same, with `--combinations 1000` | 3 s | 110 MB |
| The same, with `--kappa 1.45` | 25 to 40 s | 90 MB |
| With kappas, one source whose 432 alternatives each have 720 scenarios, and 100 towns | 30 s | 90 MB |
| One town, with a million combinations | 2 to 5 s | 210 MB |

Time grows with the towns, the combinations and the sources that have rivals. Sources with no rivals
cost little, but in a sample they slow down the drawing for those that come after them, so list them
last in tree.csv. Memory grows with the alternatives that have no kappa, and with their heights: 10,000
that each reach 30 m take 2 GB.

## The tests
`stet prove --thorough` checks the proofs, and `stet test --thorough --scripts` runs the tests, which
include these:
- Generated studies, with trees of many shapes, several towns and damaged runs, go through the whole
  command. Its saved figures and its report are compared with a plain model, to the digits printed.
- With settings on their branches and the command line, their saved chances, heights and sources'
  rates are compared with that model too, allowing 1e-9 in each part.
- With any heights named in `--no-data`, those studies give just the results that blanks would.
- With any branches assumed, they give just the results of a copy whose weights were edited by hand,
  and the same list of runs as without the option.
- Sampled percentiles are compared with exact ones on a few made-up studies, some of national size.
  There each is the exact one for a percent within 1.5 points of its own with 10,000 combinations, or
  4.8 points with 1,000. A sample can miss by more, and the bounds don't include that error.
- In generated studies of nearly a million combinations, with tree.csv's rows shuffled, each tied
  percentile is the higher value.
- Crashes, failing disks and two commands at once never mix two sets of results.
- A study that's linked through a result's name is refused, and no file is changed.
- Results that are saved again in many ways are replaced, but not with any text added to a first line.

# Reviews
The three bugs below, and gaps 7 and 12, have since been dealt with. The other gaps stand.

## 2027-01-07, at a6c9174
I found one bug, in time and memory, and no wrong figure beyond the gaps that the documents name.

### What I tried
- 1,500 random studies, against a model written afresh in Python. They had nested branches, weights
  of 0, ties, shuffled rows, kappas, missing heights and several uses of `--assume`. Every saved
  chance, height, rate, share and rank agreed, as did the `Assumed:` lines and the exit codes.
- Odd heights, rates and options. Runs that were cut short, doubled, in UTF-16 or ended by CR alone.
- Links, a pipe, names in Shift JIS or with control characters, a study inside another's runs/, OUT
  inside and around the study, and eight commands saving into one folder at once.
- 20,000 towns, 5,000 alternatives sharing 2,000 scenarios, kappa 3 with truncation 10, and a million
  combinations.

### Bug: with many sources that have no rivals, a large `--combinations` takes minutes and over 18 GB
**Input:** one town, six faults with ten alternatives each, and 3,000 faults with no rivals.

    mkdir -p study/runs; cd study
    printf 'town,point\nKuji,P1\n' > towns.csv
    echo source,branch,weight > tree.csv; echo source,branch,scenario,rate > scenarios.csv
    row() { echo "$1,$2,$3,$4" >> scenarios.csv; printf 'point,height\nP1,%s\n' $5 > runs/$3.csv; }
    for s in 1 2 3 4 5 6; do for a in 0 1 2 3 4 5 6 7 8 9; do
      echo t$s,a$a,0.1 >> tree.csv; row t$s a$a t$s-$a ${s}e-4 $((s + a)); done; done
    for f in $(seq 3000); do echo f$f,only,1 >> tree.csv; row f$f '' f$f 1e-5 2.$f; done
    cd ..; coastal-hazard study results --combinations 100000

**The right answer** is a few seconds and little memory, as when those 3,000 faults are written as one
source. They add nothing to the spread, and README.md says that time grows with the sources that have
rivals, that "3,000 with no rivals take 2 s", and that memory grows with the alternatives and their
heights. A million combinations are allowed, and raising the option is the only way to reduce a
sample's error.

**What it did,** on four cores:

| `--combinations` | As written | With the 3,000 as one source |
|-|-|-|
| 10,000 | 1.1 s, 297 MB | 0.1 s, 13 MB |
| 100,000 | 16 s, 2.9 GB | 0.3 s, 24 MB |
| 400,000 | 68 s, 11.4 GB | 1.1 s, 76 MB |
| 1,000,000, which is all of them | no result: I stopped it after 100 s, at 18 GB and growing | 2.9 s, 193 MB |

Where it finished, curves.csv and heights.csv were the same both ways. Watch the memory if you try the
last two rows.

### Gaps for the owner to decide
README.md or NOTES.md names each of these, so they aren't counted as bugs. I saw each one, and each
could mislead a user. In the first five, the exit code is 0.

1. **A study file that's cut short is believed.** With scenarios.csv ending in `A,,a,0.0`, cut from
   0.01, a 500-year height of 12.50 m became 0.00. With towns.csv ending in `Kuji,P1`, cut from P12,
   Kuji got another point's 0.30 m. Should a last line with no line break get a warning?
2. **A worst case whose rows were forgotten can still be assumed,** if its rivals have none either.
   With `A,usual,1` and `A,worst,0`, and just the source's own row, `--assume A:worst` prints
   `Assumed: A:worst` above the usual 12.50 m. Its 30 m run is only listed as unexpected. Should a
   branch be refused if assuming it changes nothing?
3. **A failed run can count as calm water.** One that's all zeros is "used", without `--no-data 0`. So
   is a run with the lines `point,height,time`, `P1,0,0` and, cut short, `P1,12.5`: Kuji gets 0.00 m
   in both bounds. Should any run that ends in mid-row be reported?
4. **A misnamed column of settings is ignored.** With tree.csv's `kappa` column headed `κ`, 17.08 m
   became 12.50 m. The only sign is that the report has no line on the simulation's error. Should
   the report name the columns of tree.csv that it ignored?
5. **A sample's miss isn't in the bounds.** Take 14 faults, each with `quiet` at 0.9963 and then
   `active` at 0.0037, where `active` has a 10 m wave at 1/100. The 500-year p95 is 10.00 m, but
   `--combinations 1000` gives 0.00 in both bounds. Should heights.csv mark the sampled figures?
6. **The CSV results don't say what was assumed.** A run with `--assume` replaces the full study's
   results in the same folder, and then only report.txt tells a what-if from the real figures.
7. **Two rivals can't both be assumed.** That's refused, as NOTES.md's open question says. It seems
   the safe choice, and needs only the owner's yes.

## 2027-01-07, at 5edb55e
A second look, where the review above didn't go. I found two more bugs: one in time and memory, and a
wrong percentile in a narrow case. The code hasn't changed, so the bug and the gaps above still stand.

### What I tried
- 6,000 copies of the example with damaged bytes or lines, under extreme options. None panicked. In the
  2,729 that were accepted, the report's heights matched heights.csv, no chance rose with the height,
  and the exit code matched runs.csv.
- SIGINT, SIGTERM and SIGHUP at 33 moments, a 70 s pause while reading, a limit on file size, and a full
  or closed standard output. No results were mixed or wrong.
- Other shapes of study: 200,000 runs, runs of 500,000 points, 1,000 sources at 2,000 towns, one tree
  of 10,000 leaves at 600 towns (39 s), and thousands of rows above a large tree.
- Exact ties among nearly a million combinations, with tree.csv in different orders.
- Ditto marks, rounded rates, towns that share a name, results that a user has added to, and odd paths.

### Bug 1: with a kappa, many rows above a large tree take minutes where a second would do
**Input:** 100 towns and 5,000 scenarios. One source has 900 alternatives with a row each, and 4,970
rows that hold for the whole source, as trench/m8.0 does in README.md.

    mkdir -p shared/runs; cd shared
    awk 'BEGIN { srand(1); print "town,point" > "towns.csv"
      for (p = 0; p < 100; p++) print "T" p ",P" p > "towns.csv"
      print "source,branch,weight" > "tree.csv"; print "source,branch,scenario,rate" > "scenarios.csv"
      for (a = 0; a < 900; a++) { print "Trench,a" a ",1/900" > "tree.csv"
        print "Trench,a" a ",r" a % 30 ",1/" 500 + a > "scenarios.csv" }
      for (r = 0; r < 5000; r++) { if (r >= 30) print "Trench,,r" r ",2e-6" > "scenarios.csv"
        f = "runs/r" r ".csv"; print "point,height" > f
        for (p = 0; p < 100; p++) printf "P%d,%.2f\n", p, rand() * (r < 30 ? 20 : 8) > f; close(f) } }'
    cd ..; coastal-hazard shared results --kappa 1.45

**The right answer** is a few seconds and little memory. With the 4,970 rows moved to a source of their
own, curves.csv and heights.csv are the same, and take under a second. A user can't just do that, since
it splits the fault in ranking.csv. README.md's second table does show that larger alternatives are
slower, but not by this much: it gives 44 s and says nothing of more memory, for as many scenarios and
alternatives in 25 sources, at six times as many towns.

**What it did,** on four cores:

| | As written | With the 4,970 rows as their own source |
|-|-|-|
| No kappa | 1.8 s, 174 MB | 0.4 s, 92 MB |
| `--kappa 1.45` | 216 s, 971 MB | 0.9 s, 17 MB |

With 20,000 such rows above 1,000 alternatives, just four towns took 29 s and 4 GB.

### Bug 2: with nearly a million combinations, a tied percentile can be the lower value
**Input:** Z brings a 10 m wave once in 100 years, unless it's `quiet`, which has a weight of exactly
5%. Fifteen other faults have two alternatives each, and no earthquakes.

    mkdir -p tie/runs; cd tie
    printf 'town,point\nKuji,P1\n' > towns.csv; printf 'point,height\nP1,10\n' > runs/z.csv
    printf 'source,branch,weight\nZ,active,0.95\nZ,quiet,0.05\n' > tree.csv
    printf 'source,branch,scenario,rate\nZ,active,z,0.01\nZ,quiet,,0\n' > scenarios.csv
    for a in $(seq 29); do echo Z,quiet/q$a,1/29 >> tree.csv; done
    for s in $(seq 15); do printf "f$s,a,1/3\nf$s,b,2/3\n" >> tree.csv; echo f$s,,,0 >> scenarios.csv; done
    cd ..; coastal-hazard tie results --combinations 1000000 --periods 500 --heights 1

**The right answer** is a 500-year p5 of 10.00 m, and a p5 chance of 9.95e-03 of exceeding 1 m. NOTES.md
says that "a percentile that falls exactly between two values is the higher one". The program does give
10.00 m if Z's rows come last in tree.csv, or if f15 is left out, and neither should change a figure.

**What it did:** it used "all 983,040" combinations, so there's no sample's error, and gave a p5 of
0.00 m and a chance of 0, in both bounds, with exit code 0. I saw this only near the limit of a million.

### More gaps for the owner to decide
The documents allow each of these, or an owner could fairly want it. I saw each one, with exit code 0.

8. **In a sample, assuming a branch of a harmless fault can move a town's percentiles.** The ticket says
   that no other source's rate may change. The means don't, but the sample can, and a reviewer would
   take the difference for the assumption's effect. Below, Far has no earthquakes at all. Assuming
   `Far:b1` moves the 1,000-year p16 from 4.40 m to 4.30 m, and the median chance of exceeding 7.5 m
   from 7.0e-4 to 6.0e-4. In another study, a height moved by 0.72 m. Should the other sources keep
   their sample?

       mkdir -p far/runs; cd far; printf 'town,point\nKuji,P1\n' > towns.csv
       echo source,branch,weight > tree.csv; printf 'source,branch,scenario,rate\nFar,,,0\n' > scenarios.csv
       for b in $(seq 7); do echo Far,b$b,1/7 >> tree.csv; done
       for s in $(seq 6); do for a in $(seq 10); do echo t$s,a$a,0.1 >> tree.csv
         echo t$s,a$a,$s-$a,${s}e-4 >> scenarios.csv; printf "point,height\nP1,$a.$s\n" > runs/$s-$a.csv
       done; done
       cd ..; coastal-hazard far plain; coastal-hazard far assumed --assume Far:b1; diff -r plain assumed

9. **A rate that's been rounded can miss a tie.** Three 12.5 m waves at 1/3000 give a 1,000-year height
   of 12.50 m. At 0.000333333, as a spreadsheet may save that rate, they give 0.00 m. Weights may miss
   by a millionth, but rates only by a billionth. Should rates get more room?
10. **Ditto marks hide a row.** With the header `town,point,note`, the lines `Kuji,P2,"` and `Kuji,P3,"`
    are valid CSV for one row with a note of two lines. So P3's 12.5 m was left out, and Kuji got
    3.00 m, with no sign of it. Should a cell that holds a line break get a warning?
11. **Two towns with one name become one.** With a `prefecture` column, which is ignored, Hokkaido's
    松前町 at 12.5 m and Ehime's at 2 m are one town at 12.50 m. Should README.md warn of that?
12. **Notes that are added to a result are kept only if their heading has Latin letters.** If heights.csv
    is given a column `note`, the next run is refused. If it's headed `備考`, the file is replaced and
    the notes are lost. Should both be refused?

# Reviews

## 2027-01-07, at a6c9174
I found one bug, in time and memory, and no wrong figure beyond the gaps that the documents name.

### What I tried
- 1,500 random studies, against a model written afresh in Python. They had nested branches, weights
  of 0, ties, shuffled rows, kappas, missing heights and several uses of `--assume`. Every saved
  chance, height, rate, share and rank agreed, as did the `Assumed:` lines and the exit codes.
- Odd heights, rates and options. Runs that were cut short, doubled, in UTF-16 or ended by CR alone.
- Links, a pipe, names in Shift JIS or with control characters, a study inside another's runs/, OUT
  inside and around the study, and eight commands saving into one folder at once.
- 20,000 towns, 5,000 alternatives sharing 2,000 scenarios, kappa 3 with truncation 10, and a million
  combinations.

### Bug: with many sources that have no rivals, a large `--combinations` takes minutes and over 18 GB
**Input:** one town, six faults with ten alternatives each, and 3,000 faults with no rivals.

    mkdir -p study/runs; cd study
    printf 'town,point\nKuji,P1\n' > towns.csv
    echo source,branch,weight > tree.csv; echo source,branch,scenario,rate > scenarios.csv
    row() { echo "$1,$2,$3,$4" >> scenarios.csv; printf 'point,height\nP1,%s\n' $5 > runs/$3.csv; }
    for s in 1 2 3 4 5 6; do for a in 0 1 2 3 4 5 6 7 8 9; do
      echo t$s,a$a,0.1 >> tree.csv; row t$s a$a t$s-$a ${s}e-4 $((s + a)); done; done
    for f in $(seq 3000); do echo f$f,only,1 >> tree.csv; row f$f '' f$f 1e-5 2.$f; done
    cd ..; coastal-hazard study results --combinations 100000

**The right answer** is a few seconds and little memory, as when those 3,000 faults are written as one
source. They add nothing to the spread, and README.md says that time grows with the sources that have
rivals, that "3,000 with no rivals take 2 s", and that memory grows with the alternatives and their
heights. A million combinations are allowed, and raising the option is the only way to reduce a
sample's error.

**What it did,** on four cores:

| `--combinations` | As written | With the 3,000 as one source |
|-|-|-|
| 10,000 | 1.1 s, 297 MB | 0.1 s, 13 MB |
| 100,000 | 16 s, 2.9 GB | 0.3 s, 24 MB |
| 400,000 | 68 s, 11.4 GB | 1.1 s, 76 MB |
| 1,000,000, which is all of them | no result: I stopped it after 100 s, at 18 GB and growing | 2.9 s, 193 MB |

Where it finished, curves.csv and heights.csv were the same both ways. Watch the memory if you try the
last two rows.

### Gaps for the owner to decide
README.md or NOTES.md names each of these, so they aren't counted as bugs. I saw each one, and each
could mislead a user. In the first five, the exit code is 0.

1. **A study file that's cut short is believed.** With scenarios.csv ending in `A,,a,0.0`, cut from
   0.01, a 500-year height of 12.50 m became 0.00. With towns.csv ending in `Kuji,P1`, cut from P12,
   Kuji got another point's 0.30 m. Should a last line with no line break get a warning?
2. **A worst case whose rows were forgotten can still be assumed,** if its rivals have none either.
   With `A,usual,1` and `A,worst,0`, and just the source's own row, `--assume A:worst` prints
   `Assumed: A:worst` above the usual 12.50 m. Its 30 m run is only listed as unexpected. Should a
   branch be refused if assuming it changes nothing?
3. **A failed run can count as calm water.** One that's all zeros is "used", without `--no-data 0`. So
   is a run with the lines `point,height,time`, `P1,0,0` and, cut short, `P1,12.5`: Kuji gets 0.00 m
   in both bounds. Should any run that ends in mid-row be reported?
4. **A misnamed column of settings is ignored.** With tree.csv's `kappa` column headed `κ`, 17.08 m
   became 12.50 m. The only sign is that the report has no line on the simulation's error. Should
   the report name the columns of tree.csv that it ignored?
5. **A sample's miss isn't in the bounds.** Take 14 faults, each with `quiet` at 0.9963 and then
   `active` at 0.0037, where `active` has a 10 m wave at 1/100. The 500-year p95 is 10.00 m, but
   `--combinations 1000` gives 0.00 in both bounds. Should heights.csv mark the sampled figures?
6. **The CSV results don't say what was assumed.** A run with `--assume` replaces the full study's
   results in the same folder, and then only report.txt tells a what-if from the real figures.
7. **Two rivals can't both be assumed.** That's refused, as NOTES.md's open question says. It seems
   the safe choice, and needs only the owner's yes.

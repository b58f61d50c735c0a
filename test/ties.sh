#!/bin/sh
# Ties go to the greater hazard, however many weights were rounded. This draws studies of up to a
# million combinations, with tree.csv in any order, and runs them through the built program, $PROGRAM.
set -e

# Z's six branches bring 1 to 6 m once in 5 years, and their weights put every percentile exactly
# between two of them. The last has 5%, so on average 6 m comes exactly once in 100 years.
# There are $2 faults with no earthquakes, and Z has enough leaves for nearly a million combinations.
make_study() {
  rm -rf study
  mkdir -p study/runs
  printf 'town,point\nKuji,P1\n' > study/towns.csv
  awk -v seed="$1" -v faults="$2" 'BEGIN {
    srand(seed)
    scenarios = "study/scenarios.csv"
    print "source,branch,scenario,rate" > scenarios
    split("5 11 34 34 11 5", percents)
    crowded = seed % 3 ? 1 : 2
    for (b = 1; b <= 6; b++) {
      row("Z," b "," percents[b] "/100")
      print "Z," b "," b ",1/5" > scenarios
      printf "point,height\nP1,%d\n", b > ("study/runs/" b ".csv")
      count = b == crowded ? int(1e6 / 2 ^ faults * (1 - rand() / 100)) - 5 : 1
      for (a = 0; a < count; a++) row("Z," b "/" a ",1/" count)
    }
    whole = 2 + int(3 * rand())  # Weights that are alike are rounded alike, which adds up the most.
    for (s = 0; s < faults; s++) {
      row("f" s ",a,1/" whole); row("f" s ",b," whole - 1 "/" whole)
      print "f" s ",,,0" > scenarios
    }
    print "source,branch,weight"
    for (; rows > 0; rows--) { at = int(rows * rand()); print tree[at]; tree[at] = tree[rows - 1] }
  }

  function row(text) { tree[rows++] = text }' > study/tree.csv
}

failed=0
expect_saved() {
  saved=$(grep "^Kuji,$2" "results/$1" | cut -d, -f4 | paste -s -d " " -)
  [ "$saved" = "$3" ] || { echo "seed $seed, $1, $2: $saved, and not $3"; failed=1; }
}

seed=0
for faults in $(seq 15 -1 0); do
  seed=$((seed + 1))
  make_study $seed $faults
  "$PROGRAM" study results --combinations 1000000 --periods 100 --heights 1,2,3,4,5 > printed
  grep -q 'alternatives: all' printed
  expect_saved heights.csv 100,mean 6.00
  expect_saved heights.csv 100,p '2.00 3.00 4.00 5.00 6.00'
  for tie in 1.00,p5, 2.00,p16 3.00,p50 4.00,p84 5.00,p95; do
    expect_saved curves.csv $tie 1.81269e-01
  done
done

# Here the rounding of one source's weights comes to nearly two billionths.
seed=none
printf 'source,branch,weight\nZ,active,0.05\nZ,quiet,0.95\n' > study/tree.csv
seq -f 'Z,quiet/%.0f,1/998660' 998660 >> study/tree.csv
printf 'source,branch,scenario,rate\nZ,active,6,1/5\nZ,quiet,,0\n' > study/scenarios.csv
"$PROGRAM" study results --combinations 1000000 --periods 100 > printed
expect_saved heights.csv 100, '6.00 0.00 0.00 0.00 0.00 6.00'

exit $failed

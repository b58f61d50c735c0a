#!/bin/sh
# With a kappa, rows that many alternatives share should take the built program, $PROGRAM, seconds.
set -e
. "$(dirname "$0")/helpers.sh"

# 100 towns, and 5,000 runs.
mkdir runs
awk 'BEGIN {
  srand(1)
  print "town,point" > "towns.csv"
  for (p = 0; p < 100; p++) print "T" p ",P" p > "towns.csv"
  for (r = 0; r < 5000; r++) {
    file = "runs/r" r ".csv"
    print "point,height" > file
    for (p = 0; p < 100; p++) printf "P%d,%.2f\n", p, rand() * (r < 30 ? 20 : 8) > file
    close(file)
  }
}'

# Makes a study of 900 alternatives with a row each, and 4,970 rows for all of the source $1.
make_study() {
  awk -v owner="$1" 'BEGIN {
    print "source,branch,weight" > "tree.csv"
    print "source,branch,scenario,rate"
    for (a = 0; a < 900; a++) {
      print "Trench,a" a ",1/900" > "tree.csv"
      print "Trench,a" a ",r" a % 30 ",1/" 500 + a
    }
    if (owner != "Trench") print owner ",only,1" > "tree.csv"
    for (r = 30; r < 5000; r++) print owner ",,r" r ",2e-6"
  }' > scenarios.csv
}

# Saves the results in $1. That takes a second or two.
run() { expect_exit 0 timeout 40 "$PROGRAM" . "$1" --kappa 1.45; }

make_study Apart
run apart
make_study Trench
run shared
expect_same_figures shared apart

# Draws a tree of about 900 leaves that's $2 branches deep, with the 4,970 rows on any of the branches
# that have 100 leaves or more. Its leaves have the kappas in $3, or else the option's.
draw_study() {
  awk -v seed="$1" -v depth="$2" -v list="$3" 'BEGIN {
    srand(seed)
    count = split(list, kappas)
    print "source,branch,weight,kappa" > "tree.csv"
    print "source,branch,scenario,rate"
    grow("", 900, depth)
    for (r = 30; r < 5000; r++) print "Trench," large[int(branches * rand())] ",r" r ",2e-6"
  }

  function grow(path, leaves, levels,   rivals, a, below, kappa) {
    if (leaves >= 100) large[branches++] = path
    rivals = levels == 1 ? leaves : 1 + int(2 * rand())
    for (a = 0; a < rivals; a++) {
      below = (path == "" ? "" : path "/") "a" a
      kappa = levels == 1 ? kappas[1 + int(count * rand())] : ""
      print "Trench," below ",1/" rivals "," kappa > "tree.csv"
      if (levels > 1) grow(below, int(leaves / rivals), levels - 1)
      else print "Trench," below ",r" int(30 * rand()) ",1/" 500 + a
    }
  }' > scenarios.csv
}

seed=0
for kappas in '' '1.25 1.35 1.45 1.55' '1 1.2 1.6 2'; do
  for depth in 1 2 4; do
    seed=$((seed + 1))
    draw_study $seed $depth "$kappas"
    run "drawn-$seed"
  done
done

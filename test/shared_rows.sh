#!/bin/sh
# With a kappa, rows that many alternatives share should take the built program, $PROGRAM, seconds.
set -e

# 100 towns, and 5,000 runs.
mkdir runs
awk 'BEGIN {
  srand(1)
  print "town,point" > "towns.csv"
  for (p = 0; p < 100; p++) print "T" p ",P" p > "towns.csv"
  for (r = 0; r < 5000; r++) {
    file = "runs/r" r ".csv"
    print "point,height" > file
    for (p = 0; p < 100; p++) printf "P%d,%.2f\n", p, rand() * (r < 30 ? 20 : 8) > file
    close(file)
  }
}'

# Makes a study of 900 alternatives with a row each, and 4,970 rows for all of the source $1.
make_study() {
  awk -v owner="$1" 'BEGIN {
    print "source,branch,weight" > "tree.csv"
    print "source,branch,scenario,rate"
    for (a = 0; a < 900; a++) {
      print "Trench,a" a ",1/900" > "tree.csv"
      print "Trench,a" a ",r" a % 30 ",1/" 500 + a
    }
    if (owner != "Trench") print owner ",only,1" > "tree.csv"
    for (r = 30; r < 5000; r++) print owner ",,r" r ",2e-6"
  }' > scenarios.csv
}

# Saves the results in $1. That takes a second or two.
run() {
  timeout 40 "$PROGRAM" . "$1" --kappa 1.45 > printed || { echo "$1: exit code $?"; exit 1; }
}

make_study Apart
run apart
make_study Trench
run shared
cmp shared/curves.csv apart/curves.csv
cmp shared/heights.csv apart/heights.csv

#!/bin/sh
# However many combinations there are, sources that have no rivals should cost the built program,
# $PROGRAM, about what they would as one source.
set -e

mkdir runs
printf 'town,point\nKuji,P1\n' > towns.csv

# Makes a study with $1 faults of ten alternatives each, and 3,000 faults with no rivals. Those are
# written as $2 sources, which come after the first $3 of the others.
make_study() {
  awk -v disputed="$1" -v settled="$2" -v place="$3" 'BEGIN {
    print "source,branch,weight" > "tree.csv"
    print "source,branch,scenario,rate" > "scenarios.csv"
    for (s = 0; s <= disputed; s++) {
      if (s == place) for (f = 0; f < 3000; f++) {
        if (f < settled) print "f" f ",only,1" > "tree.csv"
        row("f" f % settled, "", "f" f, 1e-5, 2 + f / 3000)
      }
      if (s < disputed) for (a = 0; a < 10; a++) {
        print "t" s ",a" a ",0.1" > "tree.csv"
        row("t" s, "a" a, "t" s "-" a, (s + 1) * 1e-4, s + a + 1)
      }
    }
  }

  function row(source, branch, name, rate, meters,   file) {
    print source "," branch "," name "," rate > "scenarios.csv"
    file = "runs/" name ".csv"
    print "point,height\nP1," meters > file
    close(file)
  }'
}

# Saves the results in $1, with at most $2 combinations, and prints the tenths of a second of
# processor time that it took. Other scripts run at the same time, so the clock would say less.
run() (
  timeout 60 "$PROGRAM" . "$1" --combinations "$2" > printed || { echo "$1: exit code $?" >&2; exit 1; }
  times > spent
  awk -F '[ms ]+' 'NR == 2 { print int(10 * (60 * ($1 + $3) + $2 + $4)) }' spent
)

# Takes make_study's $1 and $3, and the most combinations.
expect_cost_as_merged() {
  make_study "$1" 1 "$2"
  merged=$(run merged "$3")
  make_study "$1" 3000 "$2"
  written=$(run written "$3")
  [ "$written" -le $((4 * merged + 40)) ] ||
    { echo "$*: $written tenths of a second, and $merged as one source"; exit 1; }
}

expect_as_merged() {
  expect_cost_as_merged "$@"
  cmp written/curves.csv merged/curves.csv
  cmp written/heights.csv merged/heights.csv
}

# In a sample, they use up random numbers, so their place decides what later sources draw. That must
# not change from one version to the next. $2 is the checksum of the figures from a sample of 50.
expect_sample() {
  expect_cost_as_merged 6 "$1" 100000
  run written 50 > /dev/null
  sum=$(cat written/curves.csv written/heights.csv | cksum)
  [ "${sum%% *}" = "$2" ] || { echo "after $1 faults, the sample's checksum is $sum"; exit 1; }
}

expect_as_merged 6 6 100000
expect_sample 0 3008680259
expect_sample 3 491624293
for place in 0 3 6; do expect_as_merged 6 $place 1000000; done
expect_as_merged 7 7 1000000

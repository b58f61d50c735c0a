#!/bin/sh
# Sources that have no rival assumptions add nothing to the spread. So thousands of them should give
# the figures that they would as one source, and take seconds in the built program, $PROGRAM.
set -e

# Makes the study $1, with 3,000 such faults that come first or last ($2), or that are merged.
make_study() {
  mkdir -p "$1/runs"
  awk -v study="$1" -v place="$2" 'BEGIN {
    towns = 40
    print "town,point" > (study "/towns.csv")
    for (p = 0; p < towns; p++) print "town" p ",P" p > (study "/towns.csv")
    tree = study "/tree.csv"; scenarios = study "/scenarios.csv"
    print "source,branch,weight" > tree
    print "source,branch,scenario,rate" > scenarios
    if (place == "first") { faults(); trenches() } else { trenches(); faults() }
  }

  # These make 10,000 combinations.
  function trenches(   s, a) {
    srand(1)
    for (s = 0; s < 4; s++) for (a = 0; a < 10; a++) {
      print "trench" s ",a" a ",0.1" > tree
      scenario("trench" s, "a" a, s "-" a, 1e-3 * (a + 1), 20)
    }
  }

  function faults(   s) {
    srand(2)
    for (s = 0; s < 3000; s++) {
      if (s == 0 || place != "merged") print "fault" s ",only,1" > tree
      scenario("fault" (place == "merged" ? 0 : s), "", s, 1e-5, 5)
    }
  }

  function scenario(source, branch, name, rate, meters,   file, p) {
    print source "," branch "," name "," rate > scenarios
    file = study "/runs/" name ".csv"
    print "point,height" > file
    for (p = 0; p < towns; p++) printf "P%d,%.2f\n", p, meters * rand() > file
    close(file)
  }'
}

# Runs the study $1 with at most $2 combinations. Each takes a few seconds.
run() {
  timeout 60 "$PROGRAM" "$1" "$1-$2" --combinations "$2" > printed ||
    { echo "$1, with $2 combinations: exit code $?"; exit 1; }
}

expect_as_merged() {
  run "$1" "$2"
  cmp "$1-$2/curves.csv" "merged-$2/curves.csv"
  cmp "$1-$2/heights.csv" "merged-$2/heights.csv"
}

for place in merged first last; do make_study $place $place; done

run merged 10000
grep -q 'all 10,000' printed
expect_as_merged first 10000
expect_as_merged last 10000

run merged 9999
grep -q 'a sample of 9,999' printed
expect_as_merged last 9999

# Assuming the only branch of each of those faults changes no figure.
timeout 60 "$PROGRAM" last assumed $(seq -f '--assume fault%g:only' 0 2999) > printed
[ "$(grep -c '^Assumed: ' printed)" = 3000 ]
for table in runs curves heights ranking; do cmp assumed/$table.csv last-10000/$table.csv; done

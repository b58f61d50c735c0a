#!/bin/sh
# At one town, with up to a million combinations, sources that have no rivals should cost the built
# program, $PROGRAM, about what they would as one source.
set -e
. "$(dirname "$0")/helpers.sh"
. "$(dirname "$0")/no_rivals_study.sh"

trench_rate='(s + 1) * 1e-4'
trench_height='s + a + 1'
fault_height='2 + f / 3000'

# Saves the results in $1, with at most $2 combinations, and prints the tenths of a second of
# processor time that it took. Other scripts run at the same time, so the clock would say less.
run() (
  timeout 60 "$PROGRAM" . "$1" --combinations "$2" > printed || { echo "$1: exit code $?" >&2; exit 1; }
  times > spent
  awk -F '[ms ]+' 'NR == 2 { print int(10 * (60 * ($1 + $3) + $2 + $4)) }' spent
)

# Takes the number of trenches, how many of them come before the faults, and the most combinations.
expect_cost_as_merged() {
  make_rows "$1" "$2" 1
  merged=$(run merged "$3")
  make_rows "$1" "$2" 3000
  written=$(run written "$3")
  [ "$written" -le $((4 * merged + 40)) ] ||
    { echo "$*: $written tenths of a second, and $merged as one source"; exit 1; }
}

expect_as_merged() {
  expect_cost_as_merged "$@"
  expect_same_figures written merged
}

# In a sample, they use up random numbers, so their place decides what later sources draw. That must
# not change from one version to the next. $2 is the checksum of the figures from a sample of 50.
expect_sample() {
  expect_cost_as_merged 6 "$1" 100000
  run written 50 > /dev/null
  sum=$(cat written/curves.csv written/heights.csv | cksum)
  [ "${sum%% *}" = "$2" ] || { echo "after $1 trenches, the sample's checksum is $sum"; exit 1; }
}

make_runs 6 1
expect_as_merged 6 6 100000
expect_sample 0 3008680259
expect_sample 3 491624293
for place in 0 3 6; do expect_as_merged 6 $place 1000000; done

make_runs 7 1
expect_as_merged 7 7 1000000

#!/bin/sh
# Runs 720 scenarios up to 20 m, 100 towns and 432 alternatives, among them four kappas, through the
# built program, $PROGRAM. That has to take under a minute, at truncation 10 too. Set SOURCES and
# SHAPES, whose product divides 36, to share those out differently. The slowest is 1 and 1, where
# every alternative has every scenario.
set -e
. "$(dirname "$0")/helpers.sh"

awk -v sources="${SOURCES:-12}" -v shapes="${SHAPES:-3}" 'BEGIN {
  srand(1)
  towns = 100; rates = 108 / sources / shapes; runs = int(720 / sources / shapes)
  split("1.25 1.35 1.45 1.55", kappas)
  system("mkdir -p study/runs")
  tree = "study/tree.csv"; scenarios = "study/scenarios.csv"
  print "town,point" > "study/towns.csv"
  for (p = 0; p < towns; p++) print "town" p ",P" p > "study/towns.csv"
  print "source,branch,weight,kappa" > tree
  print "source,branch,scenario,rate" > scenarios
  for (s = 0; s < sources; s++) for (a = 0; a < shapes; a++) {
    print "fault" s ",shape" a ",1/" shapes "," > tree
    for (b = 0; b < rates; b++) {
      branch = "fault" s ",shape" a "/rate" b
      print branch ",1/" rates "," > tree
      for (k = 1; k <= 4; k++) print branch "/kappa" k ",1/4," kappas[k] > tree
      for (r = 0; r < runs; r++) print branch "," s "-" a "-" r "," (b + 1) / rates * 2e-4 > scenarios
    }
    for (r = 0; r < runs; r++) {
      if (s + a + r == 0) continue  # One run is missing, so both bounds are worked out everywhere.
      file = "study/runs/" s "-" a "-" r ".csv"
      print "point,height" > file
      for (p = 0; p < towns; p++) printf "P%d,%.3f\n", p, 20 * rand() > file
      close(file)
    }
  }
}'

for truncation in 3 10; do
  expect_exit 1 timeout 60 "$PROGRAM" study results --truncation $truncation
  grep -q 'missing runs: 1 of 720' err
  grep -qx "Simulation error: kappa 1.25 to 1.55, truncation $truncation.00" out
  expect_no_chance_rises results

  # Even 30 m is exceeded, though no run reaches it.
  expect_mean_chances results 'least > 0'
done

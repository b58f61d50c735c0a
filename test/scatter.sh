#!/bin/sh
# Runs 720 scenarios up to 20 m, 100 towns and 432 alternatives, among them four kappas, through the
# built program, $PROGRAM. That has to take under a minute, at truncation 10 too. Set SOURCES and
# SHAPES, whose product divides 36, to share those out differently. The slowest is 1 and 1, where
# every alternative has every scenario.
set -e

awk -v sources="${SOURCES:-12}" -v shapes="${SHAPES:-3}" 'BEGIN {
  srand(1)
  towns = 100; rates = 108 / sources / shapes; runs = int(720 / sources / shapes)
  split("1.25 1.35 1.45 1.55", kappas)
  system("mkdir -p study/runs")
  tree = "study/tree.csv"; scenarios = "study/scenarios.csv"
  print "town,point" > "study/towns.csv"
  for (p = 0; p < towns; p++) print "town" p ",P" p > "study/towns.csv"
  print "source,branch,weight,kappa" > tree
  print "source,branch,scenario,rate" > scenarios
  for (s = 0; s < sources; s++) for (a = 0; a < shapes; a++) {
    print "fault" s ",shape" a ",1/" shapes "," > tree
    for (b = 0; b < rates; b++) {
      branch = "fault" s ",shape" a "/rate" b
      print branch ",1/" rates "," > tree
      for (k = 1; k <= 4; k++) print branch "/kappa" k ",1/4," kappas[k] > tree
      for (r = 0; r < runs; r++) print branch "," s "-" a "-" r "," (b + 1) / rates * 2e-4 > scenarios
    }
    for (r = 0; r < runs; r++) {
      if (s + a + r == 0) continue  # One run is missing, so both bounds are worked out everywhere.
      file = "study/runs/" s "-" a "-" r ".csv"
      print "point,height" > file
      for (p = 0; p < towns; p++) printf "P%d,%.3f\n", p, 20 * rand() > file
      close(file)
    }
  }
}'

for truncation in 3 10; do
  code=0
  timeout 60 "$PROGRAM" study results --truncation $truncation > printed 2> errors || code=$?
  [ "$code" = 1 ] || { echo "truncation $truncation: exit code $code"; exit 1; }
  grep -q 'missing runs: 1 of 720' errors
  grep -qx "Simulation error: kappa 1.25 to 1.55, truncation $truncation.00" printed

  # Neither bound of a chance rises with the height, and 30 m is exceeded though no run reaches it.
  awk -F, 'NR > 1 {
    key = $1 "," $3
    if (key in least && ($4 + 0 > least[key] || $5 + 0 > most[key])) { print "it rises: " $0; exit 1 }
    if ($4 + 0 > $5 + 0 || ($3 == "mean" && $4 + 0 == 0)) { print "wrong bounds: " $0; exit 1 }
    least[key] = $4 + 0; most[key] = $5 + 0
  }' results/curves.csv
done

#!/bin/sh
# Runs a study of national size through the built program, $PROGRAM, and checks the rules on what it
# saves. Set TOWNS to try another size.
set -e
. "$(dirname "$0")/helpers.sh"

awk -v towns="${TOWNS:-40}" 'BEGIN {
  srand(1)
  sources = 25; shapes = 4; rates = 9; runs = 50
  system("mkdir -p study/runs")
  print "town,point" > "study/towns.csv"
  for (p = 0; p < 3 * towns; p++) print "town" int(p / 3) ",P" p > "study/towns.csv"
  print "source,branch,weight" > "study/tree.csv"
  print "source,branch,scenario,rate" > "study/scenarios.csv"
  for (s = 0; s < sources; s++) {
    system("mkdir study/runs/fault" s)
    for (a = 0; a < shapes; a++) {
      print "fault" s ",shape" a ",1/" shapes > "study/tree.csv"
      for (b = 0; b < rates; b++) print "fault" s ",shape" a "/rate" b ",1/" rates > "study/tree.csv"
      for (r = 0; r < runs; r++) {
        name = "fault" s "/" a "-" r
        for (b = 0; b < rates; b++)
          print "fault" s ",shape" a "/rate" b "," name "," (b + 1) * 2e-4 / (r + 1) > "study/scenarios.csv"
        if (a == 0 && r == 40) continue  # One run of each fault is missing.
        file = "study/runs/" name ".csv"
        print "point,height" > file
        for (p = 0; p < 3 * towns; p++) {
          distance = 12 * (p / (3 * towns) - s / sources)
          printf "P%d,%.4f\n", p, (1 + r * 0.3) * (1 + a * 0.2) * (0.5 + rand()) / (1 + distance * distance) > file
        }
        close(file)
      }
    }
  }
}'

expect_exit 1 "$PROGRAM" study results
grep -q 'missing runs: 25 of 5000' err
grep -q 'a sample of 10,000' out
[ "$(grep -c ',used,' results/runs.csv)" = 4975 ]
[ "$(grep -c ',missing,' results/runs.csv)" = 25 ]

expect_no_chance_rises results

# The missing runs keep the bounds apart.
expect_mean_chances results 'least < most'

# The sample is the same each time.
"$PROGRAM" study again > /dev/null 2>&1 || [ $? = 1 ]
diff -r results again

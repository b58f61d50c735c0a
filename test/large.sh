#!/bin/sh
# Runs a study of national size through the built program, $PROGRAM, and checks the rules on what it
# saves. Set TOWNS to try another size.
set -e

awk -v towns="${TOWNS:-40}" 'BEGIN {
  srand(1)
  sources = 25; shapes = 4; rates = 9; runs = 50
  system("mkdir -p study/runs")
  print "town,point" > "study/towns.csv"
  for (p = 0; p < 3 * towns; p++) print "town" int(p / 3) ",P" p > "study/towns.csv"
  print "source,branch,weight" > "study/tree.csv"
  print "source,branch,scenario,rate" > "study/scenarios.csv"
  for (s = 0; s < sources; s++) {
    system("mkdir study/runs/fault" s)
    for (a = 0; a < shapes; a++) {
      print "fault" s ",shape" a ",1/" shapes > "study/tree.csv"
      for (b = 0; b < rates; b++) print "fault" s ",shape" a "/rate" b ",1/" rates > "study/tree.csv"
      for (r = 0; r < runs; r++) {
        name = "fault" s "/" a "-" r
        for (b = 0; b < rates; b++)
          print "fault" s ",shape" a "/rate" b "," name "," (b + 1) * 2e-4 / (r + 1) > "study/scenarios.csv"
        if (a == 0 && r == 40) continue  # One run of each fault is missing.
        file = "study/runs/" name ".csv"
        print "point,height" > file
        for (p = 0; p < 3 * towns; p++) {
          distance = 12 * (p / (3 * towns) - s / sources)
          printf "P%d,%.4f\n", p, (1 + r * 0.3) * (1 + a * 0.2) * (0.5 + rand()) / (1 + distance * distance) > file
        }
        close(file)
      }
    }
  }
}'

code=0
"$PROGRAM" study results > printed 2> errors || code=$?
[ "$code" = 1 ]
grep -q 'missing runs: 25 of 5000' errors
grep -q 'a sample of 10,000' printed
[ "$(grep -c ',used,' results/runs.csv)" = 4975 ]
[ "$(grep -c ',missing,' results/runs.csv)" = 25 ]

# Neither bound of a chance rises with the height, and the missing runs keep the bounds apart.
awk -F, 'NR > 1 {
  key = $1 "," $3
  if (key in least && ($4 + 0 > least[key] || $5 + 0 > most[key])) { print "it rises: " $0; exit 1 }
  if ($4 + 0 > $5 + 0 || ($3 == "mean" && $4 == $5)) { print "wrong bounds: " $0; exit 1 }
  least[key] = $4 + 0; most[key] = $5 + 0
}' results/curves.csv

# The sample is the same each time.
"$PROGRAM" study again > /dev/null 2>&1 || [ $? = 1 ]
diff -r results again

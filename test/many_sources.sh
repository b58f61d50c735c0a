#!/bin/sh
# Runs a study with thousands of sources that have no rival assumptions through the built program,
# $PROGRAM. It takes a few seconds.
set -e

mkdir -p study/runs
awk 'BEGIN {
  srand(1)
  towns = 40
  print "town,point" > "study/towns.csv"
  for (p = 0; p < towns; p++) print "town" p ",P" p > "study/towns.csv"
  print "source,branch,weight" > "study/tree.csv"
  print "source,branch,scenario,rate" > "study/scenarios.csv"

  # Four trenches with ten alternatives each make 10,000 combinations.
  for (s = 0; s < 4; s++) for (a = 0; a < 10; a++) {
    print "trench" s ",a" a ",0.1" > "study/tree.csv"
    scenario("trench" s, "a" a, s "-" a, 1e-3 * (a + 1), 20)
  }

  for (s = 0; s < 3000; s++) {
    print "fault" s ",only,1" > "study/tree.csv"
    scenario("fault" s, "", s, 1e-5, 5)
  }
}

function scenario(source, branch, name, rate, meters,   file, p) {
  print source "," branch "," name "," rate > "study/scenarios.csv"
  file = "study/runs/" name ".csv"
  print "point,height" > file
  for (p = 0; p < towns; p++) printf "P%d,%.2f\n", p, meters * rand() > file
  close(file)
}'

timeout 60 "$PROGRAM" study results > printed || { echo "exit code $?"; exit 1; }
grep -q 'all 10,000' printed

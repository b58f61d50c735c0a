#!/bin/sh
# Tests the output and exit codes of the built program, $PROGRAM. It runs in an empty folder.
set -e

# Runs a command, saves what it prints in the files out and err, and checks its exit code.
expect_exit() {
  expected_code=$1
  shift
  code=0
  "$@" > out 2> err || code=$?
  if [ "$code" != "$expected_code" ]; then
    echo "$*: expected exit code $expected_code, but got $code: $(cat err)"
    exit 1
  fi
}

expect_text() {
  grep -qF -- "$2" "$1" || { echo "expected '$2' in $1, but got: $(cat "$1")"; exit 1; }
}

mkdir -p study/runs/near
printf 'source,branch,weight\nNear,only,1\n' > study/tree.csv
printf 'source,branch,scenario,rate\nNear,,near/big,1/500\n' > study/scenarios.csv
printf 'town,point\nKuji,P1\n' > study/towns.csv
expect_exit 1 "$PROGRAM" study results
expect_text results/runs.csv 'near/big,Near,missing,no such file or folder'

printf 'point,height\nP1,6.5\n' > study/runs/near/big.csv
expect_exit 0 "$PROGRAM" study results
expect_text results/runs.csv 'near/big,Near,used,'

if [ -w /dev/full ]; then
  expect_exit 3 sh -c '"$PROGRAM" study results > /dev/full'
  expect_text err "can't print the report"
fi

# The results may go beside the study's own files.
expect_exit 0 "$PROGRAM" study study

# An input that's a link to a result's name isn't overwritten.
for input in tree scenarios towns; do
  mv study/$input.csv results/ranking.csv
  cp results/ranking.csv before
  ln -s ../results/ranking.csv study/$input.csv
  expect_exit 2 "$PROGRAM" study results
  expect_text err "OUT's ranking.csv isn't an earlier result"
  cmp before study/$input.csv
  mv results/ranking.csv study/$input.csv
done

# Nor is a run, though the command can't follow its link.
mv study/runs/near/big.csv results/heights.csv
cp results/heights.csv simulated
ln -s ../../../results/heights.csv study/runs/near/big.csv
expect_exit 2 "$PROGRAM" study results
cmp simulated results/heights.csv
mv results/heights.csv study/runs/near/big.csv

# A result's name that's a link to an input is refused too, and the input is left alone.
ln -s ../study/towns.csv results/ranking.csv
expect_exit 2 "$PROGRAM" study results
expect_text err "OUT's ranking.csv isn't an earlier result"
cmp before study/towns.csv
rm results/ranking.csv

# The shell empties report.txt before the command starts.
expect_exit 0 sh -c '"$PROGRAM" study results > results/report.txt'
expect_text results/report.txt 'Runs: 1 used'
[ ! -s err ]

# A link inside runs/ can't lead out of it.
mv study/runs/near outside
ln -s ../../outside study/runs/near
expect_exit 1 "$PROGRAM" study results
rm study/runs/near
mv outside study/runs/near

# runs/ itself may be a link to another disk.
mv study/runs elsewhere
ln -s ../elsewhere study/runs
expect_exit 0 "$PROGRAM" study results
expect_exit 2 "$PROGRAM" study elsewhere/results

# With no runs/ at all, every run is missing.
rm study/runs
expect_exit 1 "$PROGRAM" study results

# These are the README's examples.
expect_exit 1 "$PROGRAM" "$(dirname "$0")/../example" results --periods 100,500,2500 --heights 1,3,10
expect_text out '500 years  2.90 to 5.40  2.90  2.90 to 5.40  8.35 to 11.90'
expect_text out '2,500 years  9.85'
expect_exit 1 "$PROGRAM" "$(dirname "$0")/../example" results --periods 100,500,2500 --heights 1,3,10 --kappa 1.45
expect_text out '2,500 years  13.44'
expect_exit 1 "$PROGRAM" "$(dirname "$0")/../example" results --periods 100,500,2500 --heights 1,3,10 \
  --assume "Japan Trench:whole/rare"
expect_text out 'Assumed: Japan Trench:whole/rare'
expect_text out '500 years  5.55'

expect_exit 2 "$PROGRAM" nowhere results
expect_text err 'no such file or folder'

expect_exit 0 "$PROGRAM" --help
expect_text out usage

#!/bin/sh
# Tests the output and exit codes of the built program, $PROGRAM.
set -e
. "$(dirname "$0")/helpers.sh"

make_small_study study
mv study/runs/near/big.csv .
expect_exit 1 "$PROGRAM" study results
expect_text results/runs.csv 'near/big,Near,missing,no such file or folder'

mv big.csv study/runs/near
expect_exit 0 "$PROGRAM" study results
expect_text results/runs.csv 'near/big,Near,used,'

if [ -w /dev/full ]; then
  expect_exit 3 sh -c '"$PROGRAM" study results > /dev/full'
  expect_text err "can't print the report"
fi

# The results may go beside the study's own files.
expect_exit 0 "$PROGRAM" study study

# The shell empties report.txt before the command starts.
expect_exit 0 sh -c '"$PROGRAM" study results > results/report.txt'
expect_text results/report.txt 'Runs: 1 used'
[ ! -s err ]

# With no runs/ at all, every run is missing.
rm -r study/runs
expect_exit 1 "$PROGRAM" study results

# These are the README's examples.
expect_exit 1 "$PROGRAM" "$(dirname "$0")/../example" results --periods 100,500,2500 --heights 1,3,10
expect_text out '500 years  2.90 to 5.40  2.90  2.90 to 5.40  8.35 to 11.90'
expect_text out '2,500 years  9.85'
expect_exit 1 "$PROGRAM" "$(dirname "$0")/../example" results --periods 100,500,2500 --heights 1,3,10 --kappa 1.45
expect_text out '2,500 years  13.44'
expect_exit 1 "$PROGRAM" "$(dirname "$0")/../example" results --periods 100,500,2500 --heights 1,3,10 \
  --assume "Japan Trench:whole/rare"
expect_text out 'Assumed: Japan Trench:whole/rare'
expect_text out '500 years  5.55'

expect_exit 2 "$PROGRAM" nowhere results
expect_text err 'no such file or folder'

expect_exit 0 "$PROGRAM" --help
expect_text out usage

#!/bin/sh
# Sources that have no rivals add nothing to the spread. So at 40 towns, thousands of them should give
# the figures that they would as one source, and take seconds in the built program, $PROGRAM.
set -e
. "$(dirname "$0")/helpers.sh"
. "$(dirname "$0")/no_rivals_study.sh"

trench_rate='(a + 1) * 1e-3'
trench_height='sprintf("%.2f", 20 * rand())'
fault_height='sprintf("%.2f", 5 * rand())'

# Four trenches make 10,000 combinations.
make_runs 4 40

# Saves the results in $1, with the other arguments as options.
run() { expect_exit 0 timeout 60 "$PROGRAM" . "$@"; }

make_rows 4 4 1
run merged --combinations 10000
expect_text out 'all 10,000'
run merged-sample --combinations 9999
expect_text out 'a sample of 9,999'

make_rows 4 0 3000
run first --combinations 10000
expect_same_figures first merged

make_rows 4 4 3000
run last --combinations 10000
expect_same_figures last merged
run last-sample --combinations 9999
expect_same_figures last-sample merged-sample

# Assuming the only branch of each of those faults changes no figure.
run assumed $(seq -f '--assume f%g:only' 0 2999)
[ "$(grep -c '^Assumed: ' out)" = 3000 ]
for table in runs curves heights ranking; do cmp assumed/$table.csv last/$table.csv; done

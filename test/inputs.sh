#!/bin/sh
# No input is overwritten by the built program, $PROGRAM, wherever the study's links lead. This also
# tries which links it follows.
set -e
. "$(dirname "$0")/helpers.sh"

make_small_study study
expect_exit 0 "$PROGRAM" study results

# An input that's a link to a result's name isn't overwritten.
for input in tree scenarios towns; do
  mv study/$input.csv results/ranking.csv
  cp results/ranking.csv before
  ln -s ../results/ranking.csv study/$input.csv
  expect_exit 2 "$PROGRAM" study results
  expect_text err "OUT's ranking.csv isn't an earlier result"
  cmp before study/$input.csv
  mv results/ranking.csv study/$input.csv
done

# Nor is a run, though the command can't follow its link.
mv study/runs/near/big.csv results/heights.csv
cp results/heights.csv simulated
ln -s ../../../results/heights.csv study/runs/near/big.csv
expect_exit 2 "$PROGRAM" study results
cmp simulated results/heights.csv
mv results/heights.csv study/runs/near/big.csv

# A result's name that's a link to an input is refused too, and the input is left alone.
ln -s ../study/towns.csv results/ranking.csv
expect_exit 2 "$PROGRAM" study results
expect_text err "OUT's ranking.csv isn't an earlier result"
cmp before study/towns.csv
rm results/ranking.csv

# A link inside runs/ can't lead out of it.
mv study/runs/near outside
ln -s ../../outside study/runs/near
expect_exit 1 "$PROGRAM" study results
rm study/runs/near
mv outside study/runs/near

# runs/ itself may be a link to another disk.
mv study/runs elsewhere
ln -s ../elsewhere study/runs
expect_exit 0 "$PROGRAM" study results
expect_exit 2 "$PROGRAM" study elsewhere/results

# The rest puts each part of a study at each result's name, by each kind of link, and checks that it's
# refused and that nothing changes.
new_study() {
  rm -rf work
  mkdir -p work/results work/elsewhere
  make_small_study work/study
  printf 'point,height\nP1,9\n' > work/study/runs/unexpected.csv
}

# Each of these makes the path $1 lead to what it did before, by way of the path $2.
to_it() { mv "$1" "$2" && ln -s "$2" "$1"; }
through_it() { to_it "$1" "$2" && to_it "$2" "$2.real"; }
from_elsewhere() { to_it "$1" "$work/elsewhere/link" && to_it "$work/elsewhere/link" "$2"; }

# Prints every file as it reads through its links.
contents() { find -L work -type f -exec cksum {} + | sort; }

work=$PWD/work
failed=0
for part in study study/tree.csv study/scenarios.csv study/towns.csv study/runs study/runs/near \
    study/runs/near/big.csv study/runs/unexpected.csv; do
  for result in runs.csv curves.csv heights.csv ranking.csv report.txt; do
    for link in to_it through_it from_elsewhere; do
      new_study
      $link "$work/$part" "$work/results/$result"
      contents > before
      code=0
      "$PROGRAM" work/study work/results > /dev/null 2>&1 || code=$?
      if [ "$code" != 2 ] || ! contents | cmp -s before -; then
        echo "$part, $result, $link: exit code $code, and it should be 2 with no file changed"
        failed=$((failed + 1))
      fi
    done
  done
done

[ "$failed" = 0 ] || { echo "$failed cases failed"; exit 1; }

#!/bin/sh
# Rule 6: no input is overwritten. This puts each part of a study at each result's name, by each
# kind of link, and checks that the built program, $PROGRAM, refuses it and changes nothing.
set -e

new_study() {
  rm -rf work
  mkdir -p work/study/runs/near work/results work/elsewhere
  printf 'source,branch,weight\nNear,only,1\n' > work/study/tree.csv
  printf 'source,branch,scenario,rate\nNear,,near/big,1/500\n' > work/study/scenarios.csv
  printf 'town,point\nKuji,P1\n' > work/study/towns.csv
  printf 'point,height\nP1,6.5\n' > work/study/runs/near/big.csv
  printf 'point,height\nP1,9\n' > work/study/runs/unexpected.csv
}

# Each of these makes the path $1 lead to what it did before, by way of the path $2.
to_it() { mv "$1" "$2" && ln -s "$2" "$1"; }
through_it() { to_it "$1" "$2" && to_it "$2" "$2.real"; }
from_elsewhere() { to_it "$1" "$work/elsewhere/link" && to_it "$work/elsewhere/link" "$2"; }

# Prints every file as it reads through its links.
contents() { find -L work -type f -exec cksum {} + | sort; }

work=$PWD/work
failed=0
for part in study study/tree.csv study/scenarios.csv study/towns.csv study/runs study/runs/near \
    study/runs/near/big.csv study/runs/unexpected.csv; do
  for result in runs.csv curves.csv heights.csv ranking.csv report.txt; do
    for link in to_it through_it from_elsewhere; do
      new_study
      $link "$work/$part" "$work/results/$result"
      contents > before
      code=0
      "$PROGRAM" work/study work/results > /dev/null 2>&1 || code=$?
      if [ "$code" != 2 ] || ! contents | cmp -s before -; then
        echo "$part, $result, $link: exit code $code, and it should be 2 with no file changed"
        failed=$((failed + 1))
      fi
    done
  done
done

[ "$failed" = 0 ] || { echo "$failed cases failed"; exit 1; }

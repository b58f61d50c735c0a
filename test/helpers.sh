# What the scripts in this folder share. Each starts in an empty folder, with the built program's
# path in $PROGRAM. This file has no #! line, so it isn't run as a test.

# Runs a command, saves what it prints in the files out and err, and checks its exit code.
expect_exit() {
  expected_code=$1
  shift
  code=0
  "$@" > out 2> err || code=$?
  if [ "$code" != "$expected_code" ]; then
    echo "$*: expected exit code $expected_code, but got $code: $(cat err)"
    exit 1
  fi
}

expect_text() {
  grep -qF -- "$2" "$1" || { echo "expected '$2' in $1, but got: $(cat "$1")"; exit 1; }
}

# Checks that the results folders $1 and $2 have the same chances and heights.
expect_same_figures() {
  cmp "$1/curves.csv" "$2/curves.csv"
  cmp "$1/heights.csv" "$2/heights.csv"
}

# Checks that neither bound of a chance rises with the height, in the results folder $1, and that
# the lower bound is never above the upper.
expect_no_chance_rises() {
  awk -F, 'NR > 1 {
    key = $1 "," $3
    if (key in least && ($4 + 0 > least[key] || $5 + 0 > most[key])) { print "it rises: " $0; exit 1 }
    if ($4 + 0 > $5 + 0) { print "wrong bounds: " $0; exit 1 }
    least[key] = $4 + 0; most[key] = $5 + 0
  }' "$1/curves.csv"
}

# Checks an awk condition on the bounds, `least` and `most`, of each mean chance in the folder $1.
expect_mean_chances() {
  awk -F, '$3 == "mean" {
    least = $4 + 0; most = $5 + 0
    if (!('"$2"')) { print "wrong bounds: " $0; exit 1 }
  }' "$1/curves.csv"
}

# Makes a study of one scenario and one town, in the folder $1.
make_small_study() {
  mkdir -p "$1/runs/near"
  printf 'source,branch,weight\nNear,only,1\n' > "$1/tree.csv"
  printf 'source,branch,scenario,rate\nNear,,near/big,1/500\n' > "$1/scenarios.csv"
  printf 'town,point\nKuji,P1\n' > "$1/towns.csv"
  printf 'point,height\nP1,6.5\n' > "$1/runs/near/big.csv"
}

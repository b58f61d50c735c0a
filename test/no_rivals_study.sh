# Makes the study for the two scripts on sources with no rivals, in the current folder. It has some
# trenches, with ten rival alternatives each, and 3,000 faults with no rivals. Each alternative and
# each fault has one scenario.
#
# A script first sets these awk expressions, in which s is a trench, a is one of its alternatives
# and f is a fault: $trench_rate, $trench_height and $fault_height.

# Writes towns.csv and runs/, for $1 trenches and $2 towns. The first is Kuji, whose name is in the
# checksums of no_rivals_many_combinations.sh.
make_runs() {
  mkdir -p runs
  awk -v trenches="$1" -v towns="$2" '
    function trench_height(s, a) { return '"$trench_height"' }
    function fault_height(f) { return '"$fault_height"' }

    BEGIN {
      print "town,point" > "towns.csv"
      for (p = 0; p < towns; p++) print (p ? "town" p : "Kuji") ",P" p > "towns.csv"
      srand(1)
      for (s = 0; s < trenches; s++) for (a = 0; a < 10; a++) {
        file = "runs/t" s "-" a ".csv"
        print "point,height" > file
        for (p = 0; p < towns; p++) print "P" p "," trench_height(s, a) > file
        close(file)
      }
      srand(2)
      for (f = 0; f < 3000; f++) {
        file = "runs/f" f ".csv"
        print "point,height" > file
        for (p = 0; p < towns; p++) print "P" p "," fault_height(f) > file
        close(file)
      }
    }'
}

# Writes tree.csv and scenarios.csv, for $1 trenches. The faults come after the first $2 of those,
# and are written as $3 sources.
make_rows() {
  awk -v trenches="$1" -v place="$2" -v sources="$3" 'BEGIN {
    print "source,branch,weight" > "tree.csv"
    print "source,branch,scenario,rate"
    for (s = 0; s <= trenches; s++) {
      if (s == place) for (f = 0; f < 3000; f++) {
        if (f < sources) print "f" f ",only,1" > "tree.csv"
        print "f" f % sources ",,f" f ",1e-5"
      }
      if (s < trenches) for (a = 0; a < 10; a++) {
        print "t" s ",a" a ",0.1" > "tree.csv"
        print "t" s ",a" a ",t" s "-" a "," ('"$trench_rate"')
      }
    }
  }' > scenarios.csv
}

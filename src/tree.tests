// Returns each source's leaves with their weights, or else the problem.
fn leaves_of(rows: Str) -> Text {
  trees = read_trees("source,branch,weight\n{rows}") catch problem { return "{problem}" }
  var lines = List<Text>()
  for source, tree in trees {
    for leaf in tree.leaves() {
      lines.push("{source} {leaf.path} {to_float(leaf.weight).round_to(12)}")
    }
  }

  lines.join("; ")
}

test "a leaf's weight is the product along its path, whatever the order of the rows" {
  expect leaves_of("A,whole/rare,1/4\nB,only,1\nA,whole,0.6\nA,parts,0.4\nA,whole / often,0.75")
    == "A whole/rare 0.15; A parts 0.4; A whole/often 0.45; B only 1"
}

test "weights that nearly make 1 are scaled to it" {
  expect leaves_of("A,a,0.4999999\nA,b,0.4999999") == "A a 0.5; A b 0.5"
}

test "rivals' weights have to add up to 1" {
  expect leaves_of("A,a,1\nA,b,1")
    == "line 2: the weights of a and its rivals in A add up to 2, and not to 1"
  expect leaves_of("A,a,1\nA,a/x,0.333\nA,a/y,0.666")
    == "line 3: the weights of a/x and its rivals in A add up to 0.999, and not to 1"
}

test "a tree that makes no sense is refused" {
  expect leaves_of("") == "it has no sources"
  expect leaves_of(",a,1") == "line 2: the source has no name"
  expect leaves_of("A,{each("", "a/", "/a", "a//b")},1") == "line 2: the branch has no name"
  expect leaves_of("A,a,0.5\nA,a,0.5") == "line 3: the branch a is already on line 2"
  expect leaves_of("A,a,60%") == "line 2: the weight \"60%\" isn't a number from 0 to 1"
  expect leaves_of("A,a,1\nA,b/x,1") == "line 3: A has no branch called b"
}

// Returns each leaf's settings, if the command line gave 1.35 and 4, or else the problem.
fn settings_of(columns: Str, rows: Str) -> Text {
  usual = Scatter { kappa: 1.35, truncation: 4 }
  trees = read_trees("source,branch,weight,{columns}\n{rows}", usual) catch problem {
    return "{problem}"
  }

  leaves = trees.values().flat_map(each => each.leaves())
  leaves.map(leaf => "{leaf.path} {leaf.scatter.kappa} {leaf.scatter.truncation}").join("; ")
}

test "a leaf takes each setting from the nearest branch that gives one" {
  rows = """
    A,a/x/near,0.5,1,
    A,a,0.5,3,10
    A,a/x,1, ,2.3
    A,a/x/far,0.5,,
    A,ab,0.5,,
    B,a,1,,1
    """
  expect settings_of("kappa,truncation", rows)
    == "a/x/near 1.00 2.30; a/x/far 3.00 2.30; ab 1.35 4.00; a 1.35 1.00"
}

test "either setting's column may be left out, but not given twice" {
  expect settings_of("Kappa", "A,a,1,2") == "a 2.00 4.00"
  expect settings_of("truncation", "A,a,1,2") == "a 1.35 2.00"
  expect settings_of("kappa,KAPPA", "A,a,1,2,2") == "the header has two columns called kappa"
}

test "a bad setting is refused, even on a branch that has no weight" {
  (column, range, too_high) = each(("kappa", "1 to 3", "3.01"), ("truncation", "1 to 10", "10.01"))
  cell = each(too_high, "0", "0.99", "-2", "1.455", "NaN", "3/2", "1e999")
  expect settings_of(column, "A,new,1,\nA,old,0,{cell}")
    == "line 3: the {column} \"{cell}\" isn't a number from {range}, with up to two decimals"
}

// Returns the leaves that have any weight, if that branch is assumed.
fn leaves_assuming(path: Str) -> Text {
  rows = """
    source,branch,weight
    A,a/x/near,0.25
    A,a,0.6
    A,a/x,1/3
    A,a/y,2/3
    A,a/x/far,0.75
    A,ab,0.4
    A,worst,0
    A,worst/x,1
    A,worst/y,0
    """
  leaves = read_trees(rows)["A"].assuming(path).leaves().filter(leaf => leaf.weight > 0)
  leaves.map(leaf => "{leaf.path} {to_float(leaf.weight).round_to(12)}").join("; ")
}

test "an assumed branch has all the weight, and those below it keep their shares" {
  expect leaves_assuming("a") == "a/x/near 0.083333333333; a/y 0.666666666667; a/x/far 0.25"
  expect leaves_assuming("a/x") == "a/x/near 0.25; a/x/far 0.75"
  expect leaves_assuming("a/x/near") == "a/x/near 1"
  expect leaves_assuming("ab") == "ab 1"
}

test "a branch may be assumed though it, or one above it, has no weight" {
  expect leaves_assuming("worst") == "worst/x 1"
  expect leaves_assuming("worst/y") == "worst/y 1"
}

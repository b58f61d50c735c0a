// Returns each source's leaves with their weights, or else the problem.
fn leaves_of(rows: Str) -> Text {
  trees = read_trees("source,branch,weight\n{rows}") catch problem { return "{problem}" }
  var lines = List<Text>()
  for source, tree in trees {
    for leaf in tree.leaves() {
      lines.push("{source} {leaf.path} {to_float(leaf.weight).round_to(12)}")
    }
  }

  lines.join("; ")
}

test "a leaf's weight is the product along its path, whatever the order of the rows" {
  expect leaves_of("A,whole/rare,1/4\nB,only,1\nA,whole,0.6\nA,parts,0.4\nA,whole / often,0.75")
    == "A whole/rare 0.15; A parts 0.4; A whole/often 0.45; B only 1"
}

test "weights that nearly make 1 are scaled to it" {
  expect leaves_of("A,a,0.4999999\nA,b,0.4999999") == "A a 0.5; A b 0.5"
}

test "rivals' weights have to add up to 1" {
  expect leaves_of("A,a,1\nA,b,1")
    == "line 2: the weights of a and its rivals in A add up to 2, and not to 1"
  expect leaves_of("A,a,1\nA,a/x,0.333\nA,a/y,0.666")
    == "line 3: the weights of a/x and its rivals in A add up to 0.999, and not to 1"
}

test "a tree that makes no sense is refused" {
  expect leaves_of("") == "it has no sources"
  expect leaves_of(",a,1") == "line 2: the source has no name"
  expect leaves_of("A,{each("", "a/", "/a", "a//b")},1") == "line 2: the branch has no name"
  expect leaves_of("A,a,0.5\nA,a,0.5") == "line 3: the branch a is already on line 2"
  expect leaves_of("A,a,60%") == "line 2: the weight \"60%\" isn't a number from 0 to 1"
  expect leaves_of("A,a,1\nA,b/x,1") == "line 3: A has no branch called b"
}

import ./catalog
import ./hazard { SourceHazard }
import ./level { Level }
import ./sketch { Sketch }

test "assuming a branch changes no other source's rate of exceeding any height" (
  seed: u32,
  choices: u32,
) {
  study = Sketch(seed).with_scatter(choices)
  files = study.files()
  trees = tree.read_trees(files[0].1)
  before = catalog.read_catalog(files[1].1, trees)
  levels = study.waves.map(wave => Level(wave.millimeters[0] / 10))

  // A branch with no weight may lack rows, so each is given one that adds no earthquakes.
  rows = files[1].1 + study.tree_rows.map(branch => "{branch[0]},{branch[1]},,0\n").join("")
  for row in study.some_branches(choices) {
    after = catalog.read_catalog(rows, apply(read(["{row[0]}:{row[1]}"]), trees))
    expect after.scenarios == before.scenarios
    for at, source in before.sources {
      if source.name == row[0] { continue }
      (was, now) = (SourceHazard(source, levels), SourceHazard(after.sources[at], levels))
      for height in 0..2000 by 25 { expect now.mean_above(height) == was.mean_above(height) }
    }
  }
}

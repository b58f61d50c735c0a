import ./catalog
import ./hazard { SourceHazard }
import ./level { Level }
import ./sketch { Sketch }

test "assuming a branch changes no other source's rate of exceeding any height" (
  seed: u32,
  choices: u32,
) {
  study = Sketch(seed).with_scatter(choices)
  trees = tree.read_trees(study.tree_file())
  before = catalog.read_catalog(study.scenarios_file(), trees)
  levels = study.waves.map(wave => Level(wave.millimeters[0] / 10))

  // A branch with no weight may lack rows, so each is given one that adds no earthquakes.
  rows =
    study.scenarios_file() + study.tree_rows.map(row => "{row.source},{row.branch},,0\n").join("")
  for row in study.some_branches(choices) {
    after = catalog.read_catalog(rows, apply(read(["{row.source}:{row.branch}"]), trees))
    expect after.scenarios == before.scenarios
    for at, source in before.sources {
      if source.name == row.source { continue }
      (was, now) = (SourceHazard(source, levels), SourceHazard(after.sources[at], levels))
      for height in 0..2000 by 25 { expect now.mean_above(height) == was.mean_above(height) }
    }
  }
}

// Reads a study from its folder.
import cores
import io
import ./assessment { Study }
import ./assumptions { Assumption }
import ./catalog { Scenario }
import ./runs { Run }
import ./scatter { Scatter }
import ./sheet { Problem }
import ./towns { Towns }
import ./tree

// One of the three files that define the study can't be used.
pub data BadFile { name: Text, problem: Problem }

// `no_data` has the numbers that stand for a missing height in the runs, and `usual` has the
// settings that hold where tree.csv gives none.
pub fn load(folder: Path, no_data: [F64], usual: Scatter, assumed: [Assumption]) -> Study {
  trees = tree.read_trees(io.read("{folder}/tree.csv"), usual) catch Problem(problem) {
    fail BadFile { name: "tree.csv", problem }
  }

  // The study has to pass as it's written, since an assumption could hide a mistake in a rival.
  scenarios_file = io.read("{folder}/scenarios.csv")
  var expected = catalog.read_catalog(scenarios_file, trees) catch Problem(problem) {
    fail BadFile { name: "scenarios.csv", problem }
  }

  places = towns.read_towns(io.read("{folder}/towns.csv")) catch Problem(problem) {
    fail BadFile { name: "towns.csv", problem }
  }

  // An assumed branch may have had no weight, and then its rows haven't been checked yet.
  if not assumed.is_empty() {
    changed = assumptions.apply(assumed, trees)
    expected = catalog.read_catalog(scenarios_file, changed) catch Problem(problem) {
      fail BadFile { name: "scenarios.csv, with --assume", problem }
    }
  }

  found =
    cores.map(expected.scenarios, scenario => load_run("{folder}/runs", scenario, places, no_data))
  Study { catalog: expected, towns: places, runs: found }
}

// A run that can't be read, for any reason, is missing, and the reason is reported with it.
fn load_run(runs_folder: Path, scenario: Scenario, places: Towns, no_data: [F64]) -> Run {
  name = "{scenario.name}.csv"
  path = runs_folder.inside(name) else panic("the catalog checks scenarios' names")
  bytes = io.read(path) catch error { return runs.missing(places, "{error.reason}") }
  runs.read_run(bytes, places, no_data)
}

// Returns the name of every run in the folder, whether or not a scenario asks for it.
pub fn run_names(folder: Path) -> List<Text> {
  // If a subfolder can't be read, any expected runs in it have already been found missing.
  entries = io.walk(
    "{folder}/runs",
    enter: _ => true,
    on_failure: (_, _) => {},
  ) catch io.Error { reason: :missing, .. } {
    return []
  }

  var names = List<Text>()
  for entry in entries {
    if entry.name.strip_suffix(".csv") is some(name) { names.push(name) }
  }

  names
}

// The account of which runs were used.
import ./assessment { Study }
import ./catalog
import ./runs { Status }
import ./tree { Tree }

// A row of runs.csv. `reason` says what's wrong, and is empty if the run was used.
pub data RunRow { scenario: Text, source: Text, status: Status, reason: Text }

// Lists the expected scenarios, and then any other runs that were `found`, which may be typos or
// forgotten rows.
pub fn run_rows(study: Study, found: [Text]) -> List<RunRow> {
  // Every scenario is listed, and it's called used just when its height is known at every town.
  spec scenarios = study.catalog.scenarios
  claim result.size
    == scenarios.size + found.count(name => not scenarios.any(each => each.name == name))
  claim every at, scenario in scenarios {
    result[at].scenario == scenario.name
      and result[at].source == scenario.source
      and if study.runs[at].peaks.all(peak => peak.is_complete) {
        result[at].status == :used
      } else {
        result[at].status is :partly_missing | :missing
      }
  }

  // No scenario is listed again among the unexpected runs.
  claim every at in scenarios.size..result.size {
    result[at].status == :unexpected and not scenarios.any(each => each.name == result[at].scenario)
  }

  expected = List.filled_by(study.runs.size, at => {
    scenario = study.catalog.scenarios[at]
    run = study.runs[at]
    RunRow {
      scenario: scenario.name,
      source: scenario.source,
      status: run.status(),
      reason: run.reason,
    }
  })

  names = Set.of(study.catalog.scenarios.map(scenario => scenario.name))
  unexpected = found.filter(name => not names.has(name))
  reason = "it isn't in scenarios.csv"
  expected
    + unexpected.map(name => RunRow { scenario: name, source: "", status: :unexpected, reason })
}

// Each scenario that a row of scenarios.csv names is in the list just once, as used or missing.
pub proof fn every_row_is_listed_once(
  file: [u8],
  trees: Map<Text, Tree>,
  study: Study,
  found: [Text],
) {
  claim if catalog.read_rows(file, trees) returns rows
      and catalog.read_catalog(file, trees) returns read
      and read.scenarios == study.catalog.scenarios
      and run_rows(study, found) returns list {
    every row in rows {
      row.scenario.is_empty()
        or (list.count(each => each.scenario == row.scenario) == 1
          and any each in list { each.scenario == row.scenario and each.status != :unexpected })
    }
  }
}

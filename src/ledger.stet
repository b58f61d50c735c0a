// The account of which runs were used.
import ./assessment { Study }
import ./runs { Status }

// `reason` says what's wrong, and is empty if the run was used.
pub data Entry { scenario: Text, source: Text, status: Status, reason: Text }

// Lists the expected scenarios, and then the runs that nothing expected.
pub fn entries(study: Study, unexpected: [Text]) -> List<Entry> {
  // Every scenario is listed, and it's called used just when its height is known at every town.
  claim result.size == study.catalog.scenarios.size + unexpected.size
  claim every at, scenario in study.catalog.scenarios {
    result[at].scenario == scenario.name
      and if study.runs[at].peaks.all(peak => peak.is_complete) {
        result[at].status == :used
      } else {
        result[at].status is :partly_missing | :missing
      }
  }

  expected = List.filled_by(study.runs.size, at => {
    scenario = study.catalog.scenarios[at]
    run = study.runs[at]
    Entry {
      scenario: scenario.name,
      source: scenario.source,
      status: run.status(),
      reason: run.reason,
    }
  })

  reason = "it isn't in scenarios.csv"
  expected
    + unexpected.map(name => Entry { scenario: name, source: "", status: :unexpected, reason })
}

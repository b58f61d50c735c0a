// Writes the results as CSV.
import csv
import ./assessment { Study }

fn writer_with(header: [Text]) -> csv.Writer {
  var writer = csv.Writer.for_people(',', line_ending: :lf)
  writer.write_row(header)
  writer
}

// Without a byte-order mark, Excel in Japan reads a file as Shift JIS.
fn finish(take writer: csv.Writer) -> Text { "\u{feff}{writer.take_text()}" }

// Lists every expected scenario, and then the runs that nothing expected.
pub fn runs_csv(study: Study, unexpected: [Text]) -> Text {
  var writer = writer_with(["scenario", "source", "status", "reason"])
  for at, scenario in study.catalog.scenarios {
    run = study.runs[at]
    writer.write_row([scenario.name, scenario.source, run.status().label, run.reason])
  }

  for name in unexpected {
    writer.write_row([name, "", "unexpected", "it isn't in scenarios.csv"])
  }

  finish(writer)
}

// coastal-hazard STUDY OUT
//
// Reads the study in the folder STUDY, saves its results in the folder OUT, and prints a report.
import cli
import io
import system
import ./assessment
import ./combinations
import ./ledger
import ./loading { BadFile }
import ./options { Options }
import ./report
import ./tables

// Only `save_results` changes any file.
claim never uses files except [files.read, save_results]

table Ending    | code: u8 {
  complete      | 0
  runs_missing  | 1
  bad_input     | 2
  output_failed | 3
}

// The command can't go on.
data Stop { ending: Ending, message: Text }

data ResultFile { name: Str, contents: Text }

// One of the study's files may be a link into OUT. A link in OUT is harmless, since it's replaced.
fn refuse_to_overwrite(study: Path, out: Path, files: [ResultFile]) {
  paths: List<Path> = ["{study}/tree.csv", "{study}/scenarios.csv", "{study}/towns.csv"]
  inputs = paths.filter_map(path => io.stat(path))
  for entry in io.list(out) {
    is_result = files.any(file => file.name == entry.name)
    if is_result and inputs.any(input => input.is_same_file(entry.stat)) {
      fail bad_input("the study reads OUT's {entry.name}, which the results would overwrite")
    }
  }
}

fn save_results(study: Path, out: Path, files: [ResultFile]) {
  // Nothing is removed until the lock is held and the inputs are known to be safe, and nothing is
  // saved until there has been a removal for every file.
  claim before io.remove(_, _) { io.lock returned _ and refuse_to_overwrite returned _ }
  claim before io.save(_, _, _) {
    io.remove.calls.size == files.size and io.remove never failed
  }

  claim never uses files except [files.read, io.make_folders, io.lock, io.remove, io.save]

  io.make_folders(out)

  // Take turns with other runs, and clear the last one's files first, so that two are never mixed.
  _lock = io.lock("{out}/")
  refuse_to_overwrite(study, out, files)
  for file in files { io.remove("{out}/{file.name}") }
  for file in files { io.save("{out}/{file.name}", file.contents) }
}

fn print_report(text: Str) {
  io.write_stdout(text) catch error {
    // The report has been saved, so a reader such as `head` is welcome to stop early.
    if error.reason is :closed { return }
    fail Stop { ending: :output_failed, message: "can't print the report: {error.unquoted()}" }
  }
}

fn bad_input(message: Str) -> Stop { Stop { ending: :bad_input, message } }

// Fails with a Stop, or with an io.Error if the study can't be read.
fn run(given: Options) -> Ending {
  folder = given.study.path()
  out = given.out.path()
  study = loading.load(folder) catch BadFile(bad) { fail bad_input("{bad.name}: {bad.problem}") }
  if io.is_within(out, "{folder}/runs") { fail bad_input("OUT can't be inside the study's runs/") }
  entries = ledger.entries(study, loading.run_names(folder))
  chosen = combinations.choose(study.catalog.sources, given.combinations)
  towns = assessment.assess(study, chosen.list, given.questions())
  summary = report.text(entries, chosen, towns)
  files = [
    ResultFile { name: "runs.csv", contents: tables.runs_csv(entries) },
    ResultFile { name: "curves.csv", contents: tables.curves_csv(towns) },
    ResultFile { name: "heights.csv", contents: tables.heights_csv(towns) },
    ResultFile { name: "ranking.csv", contents: tables.ranking_csv(towns) },
    ResultFile { name: "report.txt", contents: summary },
  ]

  save_results(folder, out, files) catch io.Error(error) {
    fail Stop { ending: :output_failed, message: "can't save the results: {error.unquoted()}" }
  }

  print_report(summary)
  incomplete = study.runs.count(each => each.status() != :used)
  if incomplete == 0 { return :complete }
  io.print_error("coastal-hazard: missing runs: {incomplete} of {study.runs.size}. See runs.csv.")
  :runs_missing
}

fn main() -> u8 {
  given = cli.read<Options>("coastal-hazard") catch error { return cli.report(error) }
  ending = run(given) catch failure {
    why = match failure {
      Stop(stop) => stop
      io.Error(error) => bad_input(error.unquoted())
    }

    return io.report(why.ending.code, "coastal-hazard: {system.unquoted_line(why.message)}")
  }

  ending.code
}

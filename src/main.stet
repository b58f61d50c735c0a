// coastal-hazard STUDY OUT
//
// Reads the study in the folder STUDY, saves its results in the folder OUT, and prints a report.
import cli
import io
import system
import ./assessment
import ./assumptions { BadAssumption }
import ./combinations
import ./earlier
import ./ledger
import ./loading { BadFile }
import ./options { Options }
import ./report
import ./tables

// Only `save_results` changes any file.
claim never uses files except [files.read, save_results]

table Ending    | code: u8 {
  complete      | 0
  runs_missing  | 1
  bad_input     | 2
  output_failed | 3
}

// The command can't go on.
data Stop { ending: Ending, message: Text }

data ResultFile { name: Str, contents: Text }

// Whether what's at this one's name is an earlier result, or an empty file.
fn ResultFile.may_replace(self, out: Path, there: io.Stat) -> Bool {
  if there.kind is not :file { return false }
  var opening = List.filled(earlier.opening_bytes, u8(0))
  size = io.open("{out}/{@name}").read_at(0, edit opening)
  size == 0 or earlier.is_result(opening[..size], @contents)
}

// Anything else at a result's name could be an input, or a link on the way to one. The study's own
// links can't settle that, since those that lead out of runs/ can't be followed.
fn refuse_to_overwrite(out: Path, files: [ResultFile]) {
  for entry in io.list(out) {
    file = files.first_where(each => each.name == entry.name) else continue
    if not file.may_replace(out, entry.stat) {
      fail bad_input("OUT's {entry.name} isn't an earlier result, so move it or choose another OUT")
    }
  }
}

fn save_results(out: Path, files: [ResultFile]) {
  // Nothing is removed until the lock has been taken and OUT has been checked, and nothing is
  // saved until there has been a removal for every file.
  claim before io.remove(_, _) { io.lock returned _ and refuse_to_overwrite returned _ }
  claim before io.save(_, _, _) {
    io.remove.calls.size == files.size and io.remove never failed
  }

  claim never uses files except [files.read, io.make_folders, io.lock, io.remove, io.save]

  io.make_folders(out)

  // Take turns with other runs, and clear the last one's files first, so that two are never mixed.
  _lock = io.lock("{out}/")
  refuse_to_overwrite(out, files)
  for file in files { io.remove("{out}/{file.name}") }
  for file in files { io.save("{out}/{file.name}", file.contents) }
}

fn print_report(text: Str) {
  io.write_stdout(text) catch error {
    // The report has been saved, so a reader such as `head` is welcome to stop early.
    if error.reason is :closed { return }
    fail Stop { ending: :output_failed, message: "can't print the report: {error.unquoted()}" }
  }
}

fn bad_input(message: Str) -> Stop { Stop { ending: :bad_input, message } }

// Fails with a Stop, a BadAssumption, or an io.Error if the study can't be read.
fn run(given: Options) -> Ending {
  folder = given.study.path()
  out = given.out.path()
  assumed = assumptions.read(given.assume)
  study = loading.load(folder, given.marks(), given.scatter(), assumed) catch BadFile(bad) {
    fail bad_input("{bad.name}: {bad.problem}")
  }

  if io.is_within(out, "{folder}/runs") { fail bad_input("OUT can't be inside the study's runs/") }
  run_rows = ledger.run_rows(study, loading.run_names(folder))
  chosen = combinations.choose(study.catalog.sources, given.combinations)
  towns = assessment.assess(study, chosen.list, given.questions())
  summary = report.text(run_rows, study.catalog.sources, chosen, assumed, towns)
  files = [
    ResultFile { name: "runs.csv", contents: tables.runs_csv(run_rows) },
    ResultFile { name: "curves.csv", contents: tables.curves_csv(towns) },
    ResultFile { name: "heights.csv", contents: tables.heights_csv(towns) },
    ResultFile { name: "ranking.csv", contents: tables.ranking_csv(towns) },
    ResultFile { name: "report.txt", contents: summary },
  ]

  save_results(out, files) catch io.Error(error) {
    fail Stop { ending: :output_failed, message: "can't save the results: {error.unquoted()}" }
  }

  print_report(summary)
  incomplete = study.runs.count(each => each.status() != :used)
  if incomplete == 0 { return :complete }
  io.print_error("coastal-hazard: missing runs: {incomplete} of {study.runs.size}. See runs.csv.")
  :runs_missing
}

fn main() -> u8 {
  given = cli.read<Options>("coastal-hazard") catch error { return cli.report(error) }
  ending = run(given) catch failure {
    why = match failure {
      Stop(stop) => stop
      BadAssumption(bad) => bad_input("--assume \"{bad.given}\": {bad.reason}")
      io.Error(error) => bad_input(error.unquoted())
    }

    return io.report(why.ending.code, "coastal-hazard: {system.unquoted_line(why.message)}")
  }

  ending.code
}

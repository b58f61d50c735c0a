// coastal-hazard STUDY OUT
//
// Reads the study in the folder STUDY, and saves its results in the folder OUT.
import cli
import io
import system
import ./loading { BadFile }
import ./tables

// Works out the yearly chance of exceeding each tsunami height at each town, and ranks the sources.
// STUDY is a folder with tree.csv, scenarios.csv, towns.csv and runs/. The results are saved in
// OUT.
data Options { study: cli.File, out: cli.File }

Options is cli.Cli { study as "STUDY", out as "OUT" }

table Ending    | code: u8 {
  complete      | 0
  runs_missing  | 1
  bad_input     | 2
  output_failed | 3
}

// The command can't go on.
data Stop { ending: Ending, message: Text }

data ResultFile { name: Str, contents: Text }

fn save_results(out: Path, files: [ResultFile]) {
  io.make_folders(out)

  // Take turns with other runs, and clear the last one's files first, so that two are never mixed.
  _lock = io.lock("{out}/")
  for file in files { io.remove("{out}/{file.name}") }
  for file in files { io.save("{out}/{file.name}", file.contents) }
}

fn bad_input(message: Str) -> Stop { Stop { ending: :bad_input, message } }

// Fails with a Stop, or with an io.Error if the study can't be read.
fn run(options: Options) -> Ending {
  folder = options.study.path()
  out = options.out.path()
  study = loading.load(folder) catch BadFile(bad) { fail bad_input("{bad.name}: {bad.problem}") }
  if io.is_within(out, "{folder}/runs") { fail bad_input("OUT can't be inside the study's runs/") }
  unexpected = loading.unexpected_runs(folder, study.catalog.scenarios)
  files = [ResultFile { name: "runs.csv", contents: tables.runs_csv(study, unexpected) }]
  save_results(out, files) catch error {
    fail Stop { ending: :output_failed, message: "can't save the results: {error.unquoted()}" }
  }

  incomplete = study.runs.count(each => each.status() != :used)
  if incomplete == 0 { return :complete }
  io.print_error("coastal-hazard: missing runs: {incomplete} of {study.runs.size}. See runs.csv.")
  :runs_missing
}

fn main() -> u8 {
  options = cli.read<Options>("coastal-hazard") catch error { return cli.report(error) }
  ending = run(options) catch failure {
    stop = match failure {
      Stop(given) => given
      io.Error(error) => bad_input(error.unquoted())
    }

    return io.report(stop.ending.code, "coastal-hazard: {system.unquoted_line(stop.message)}")
  }

  ending.code
}

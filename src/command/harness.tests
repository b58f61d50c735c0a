// What the tests of the whole command share. They run the real main on a simulated machine, which
// has a study in the folder `study`, and gets its results in `out`.
import server/scenarios { CommandResult, read_file, run_command, write_file }
import ../main
import ../results
import ../sketch { Sketch }
import ../sketch_model

// Each file is given as its rows, without its header. `runs` has each scenario's name and rows.
pub data StudyFiles {
  tree_header: Text = "source,branch,weight",
  branches: Text,
  rows: Text,
  towns: Text = "Kuji,P1\n",
  runs: List<(Text, Text)>,
}

pub fn StudyFiles.write(self) {
  write_file("study/tree.csv", "{@tree_header}\n{@branches}")
  write_file("study/scenarios.csv", "source,branch,scenario,rate\n{@rows}")
  write_file("study/towns.csv", "town,point\n{@towns}")
  for (name, heights) in @runs {
    write_file("study/runs/{name}.csv", "point,height\n{heights}")
  }
}

// Runs a test's commands on a machine that has no files yet.
pub fn with_machine(scene: fn()) { scenarios.run(main.main, autostart: false, scene) }

pub fn with_study(study: StudyFiles, scene: fn()) {
  with_machine(() => {
    study.write()
    scene()
  })
}

// For the tests that any complete study would suit.
pub const small_study = StudyFiles {
  branches: "Near,whole,0.75\nNear,parts,0.25\nFar,only,1",
  rows: "Near,whole,near/all,1/500\nNear,parts,near/east,1/250\nFar,,far,0.01",
  towns: "宮古,P1\nKuji,P2\n",
  runs: [
    ("near/all", "P1,9.5\nP2,6\n"),
    ("near/east", "P1,4\nP2,0.5\n"),
    ("far", "P1,1.25\nP2,2\n"),
  ],
}

// Returns a study of the town Kuji, where m8 rises to 2 m and m9 to 9 m.
pub fn trench_study(branches: Str, rows: Str) -> StudyFiles {
  StudyFiles { branches, rows, runs: [("m8", "P1,2\n"), ("m9", "P1,9\n")] }
}

pub const short_command = "study out --heights 1,5 --periods 100,1000"

// Puts a made-up study in `folder`, runs the command on it, and checks its exit code.
pub fn run_sketch(study: Sketch, folder: Str, options: Str = "") -> CommandResult {
  for (name, contents) in study.files() { write_file("{folder}/{name}", contents) }
  result = run_command("{folder} out {results.options} {study.options()} {options}")
  is_complete = study.waves.all(wave => sketch_model.status(wave, study.places) == "used")
  expect result.exit_code == if is_complete { 0 } else { 1 }
  result
}

pub fn refusal(message: Str) -> CommandResult {
  CommandResult { exit_code: 2, stderr: "coastal-hazard: {message}\n" }
}

// Returns why a study is refused if that branch's rows were forgotten.
pub fn no_rows(branch: Str, source: Str) -> Text {
  advice = "If it adds no earthquakes, give it a row with no scenario and a rate of 0"
  "{branch} in {source} has no rows, though a rival has. {advice}"
}

pub const result_names = ["runs.csv", "curves.csv", "heights.csv", "ranking.csv", "report.txt"]

// Returns the result files, or none for each one that isn't there.
pub fn saved_results() -> List<Text?> { result_names.map(name => read_file("out/{name}")) }

// Returns a result file's lines after its header.
pub fn rows_of(name: Str) -> List<Text> {
  text = read_file("out/{name}") else panic("{name} wasn't saved")
  text.lines()[1..].map(line => "{line}")
}

// Returns the rows of a result file that are about Kuji.
pub fn kuji_rows(name: Str) -> List<Text> { rows_of(name).filter(row => row.starts_with("Kuji,")) }

const reports = embed "reports/"

// Returns what the command should print, from that file in reports/.
pub fn report_named(name: Str) -> Text {
  (_, bytes) = reports.first_where(file => file.0 == "{name}.txt") else panic("no report {name}")
  bytes.utf8() else panic("the report {name} isn't UTF-8")
}

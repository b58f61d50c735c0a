// These tests run the real main on a simulated machine.
import server/scenarios { CommandResult, read_file, remove_file, run_command, write_file }

const tree_file = """
  source,branch,weight
  Near,whole,0.75
  Near,parts,0.25
  Far,only,1
  """

const scenarios_file = """
  source,branch,scenario,rate
  Near,whole,near/all,1/500
  Near,parts,near/east,1/250
  Far,,far,0.01
  """

// Runs a test's commands on a machine that has a small study in the folder `study`.
fn with_study(scene: fn()) {
  files: [(Str, [u8])] = [
    ("study/tree.csv", tree_file),
    ("study/scenarios.csv", scenarios_file),
    ("study/towns.csv", "town,point\n宮古,P1\nKuji,P2\n"),
    ("study/runs/near/all.csv", "point,height\nP1,9.5\nP2,6\n"),
    ("study/runs/near/east.csv", "point,height\nP1,4\nP2,0.5\n"),
    ("study/runs/far.csv", "point,height\nP1,1.25\nP2,2\n"),
  ]

  scenarios.run(main, autostart: false, files: files, scene)
}

// Returns a result file's lines after its header.
fn rows_of(name: Str) -> List<Text> {
  text = read_file("out/{name}") else panic("{name} wasn't saved")
  text.lines()[1..].map(line => "{line}")
}

test "a complete study has every scenario listed as used" with scenarios {
  with_study(() => {
    result = run_command("study out")
    expect result.exit_code == 0 and result.stderr == ""
    expect read_file("out/runs.csv")
      == "\u{feff}scenario,source,status,reason\nnear/all,Near,used,\nnear/east,Near,used,\nfar,Far,used,\n"
  })
}

test "missing and unexpected runs are listed, and the exit code says so" with scenarios {
  with_study(() => {
    remove_file("study/runs/far.csv")
    write_file("study/runs/Far.csv", "point,height\nP1,1.25\nP2,2\n")
    write_file("study/runs/near/east.csv", "point,height\nP1,4\nP2,NaN\n")
    result = run_command("study out")
    expect result.exit_code == 1
    expect result.stderr == "coastal-hazard: missing runs: 2 of 3. See runs.csv.\n"
    expect rows_of("runs.csv") == [
      "near/all,Near,used,",
      "near/east,Near,partly missing,no valid height at P2",
      "far,Far,missing,no such file or folder",
      "Far,,unexpected,it isn't in scenarios.csv",
    ]
  })
}

fn refusal(message: Str) -> CommandResult {
  CommandResult { exit_code: 2, stderr: "coastal-hazard: {message}\n" }
}

test "a study that can't be read is refused, and nothing is saved" with scenarios {
  with_study(() => {
    expect run_command("nowhere out") == refusal("nowhere/tree.csv: no such file or folder")
    write_file("study/towns.csv", "town,point\nKuji,\n")
    expect run_command("study out") == refusal("towns.csv: line 2: the point has no name")
    write_file("study/scenarios.csv", "source,branch,scenario,rate\nFar,all,far,0.1\n")
    expect run_command("study out")
      == refusal("scenarios.csv: line 2: Far has no branch called all")
    write_file("study/tree.csv", "")
    expect run_command("study out") == refusal("tree.csv: it's empty")
    expect read_file("out/runs.csv") is none
  })
}

test "the results can't be saved among the runs" with scenarios {
  with_study(() => {
    expect run_command("study {each("study/runs", "study/runs/near/new")}")
      == refusal("OUT can't be inside the study's runs/")
  })
}

test "results that can't be saved end with 3" with scenarios {
  with_study(() => {
    write_file("taken", "a file")
    result = run_command("study taken")
    expect result.exit_code == 3
    expect result.stderr.starts_with("coastal-hazard: can't save the results: taken")
  })
}

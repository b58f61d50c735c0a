// Taking a branch to be true, with --assume.
import shlex
import server/scenarios { CommandResult, read_file, remove_file, run_command }
import ./harness {
  StudyFiles, no_rows, refusal, report_named, run_sketch, saved_results, with_machine, with_study,
}
import ../results
import ../sketch { Sketch }
import ../sketch_model

// The experts disagree about two sources.
const experts = StudyFiles {
  branches: """
    Japan Trench,whole,0.6
    Japan Trench,whole/frequent,1/3
    Japan Trench,whole/rare,2/3
    Japan Trench,segments,0.4
    Japan Trench,worst,0
    Outer rise,steep,0.3
    Outer rise,shallow,0.7
    """,
  rows: """
    Japan Trench,,m8,1/80
    Japan Trench,whole/frequent,m9,1/400
    Japan Trench,whole/rare,m9,1/1200
    Japan Trench,segments,north,1/300
    Japan Trench,worst,giant,1/800
    Outer rise,steep,steep,1/550
    Outer rise,shallow,shallow,1/700
    """,
  runs: [
    ("m8", "P1,2\n"),
    ("m9", "P1,9\n"),
    ("north", "P1,5\n"),
    ("giant", "P1,15\n"),
    ("steep", "P1,6\n"),
    ("shallow", "P1,3.5\n"),
  ],
}

fn assume_options(values: [Str]) -> Text {
  shlex.join(values.flat_map(value => ["--assume", value]))
}

fn run_assuming(values: [Str], settings: Str = "") -> CommandResult {
  questions = "--heights 1,4,8,12 --periods 100,500,2000"
  run_command("study out {questions} {settings} {assume_options(values)}")
}

test "an assumed leaf is its source's only alternative" with scenarios {
  with_study(experts, () => {
    result = run_assuming(["Japan Trench:whole/rare"])
    expect result.exit_code == 0 and result.stdout == report_named("assumed_leaf")
  })
}

test "the branches below an assumed one keep their weights" with scenarios {
  with_study(experts, () => {
    result = run_assuming(["Japan Trench:whole"])
    expect result.exit_code == 0 and result.stdout == report_named("assumed_branch")
  })
}

test "each assumption counts, and is reported once, without its spaces" with scenarios {
  with_study(experts, () => {
    again = each("Outer rise:steep", "\u{3000}Outer rise: steep ")
    result = run_assuming(["Outer rise:steep", " Japan Trench : whole / frequent", again])
    expect result.exit_code == 0 and result.stdout == report_named("assumed_twice")
  })
}

test "a branch that has no weight can be assumed" with scenarios {
  with_study(experts, () => {
    result = run_assuming(["Japan Trench:worst"])
    expect result.exit_code == 0 and result.stdout == report_named("assumed_worst")
  })
}

test "a setting above an assumed branch holds, and its rivals' aren't reported" with scenarios {
  branches = """
    Japan Trench,whole,0.6,1.25
    Japan Trench,whole/frequent,1/3,
    Japan Trench,whole/rare,2/3,
    Japan Trench,segments,0.4,1.55
    Japan Trench,worst,0,
    Outer rise,steep,0.3,
    Outer rise,shallow,0.7,
    """
  with_study(StudyFiles { ..experts, tree_header: "source,branch,weight,kappa", branches }, () => {
    result = run_assuming(["Japan Trench:whole/rare"], "--kappa 1.35")
    expect result.exit_code == 0 and result.stdout == report_named("assumed_kappa")
  })
}

test "a run that only a rival needs is still listed as missing" with scenarios {
  with_study(experts, () => {
    remove_file("study/runs/north.csv")
    result = run_assuming(["Japan Trench:whole"])
    expect result.exit_code == 1 and result.stdout == report_named("assumed_gaps")
  })
}

test "a branch and one below it may both be assumed, in either order" with scenarios {
  with_study(experts, () => {
    (branch, leaf) = ("Japan Trench:whole", "Japan Trench:whole/rare")
    alone = run_assuming([leaf]).stdout
    (first, second) = each((branch, leaf), (leaf, branch))
    expect run_assuming([first, second])
      == CommandResult { stdout: alone.replace(leaf, "{first}\nAssumed: {second}") }
  })
}

test "rivals can't both be assumed, and nor can the branches below them" with scenarios {
  with_study(experts, () => {
    rare = "Japan Trench:whole/rare"
    rival = each("Japan Trench:whole/frequent", "Japan Trench:segments", "Japan Trench:worst")
    between = each("Japan Trench:whole", "Outer rise:steep")
    expect run_assuming([rare, between, rival])
      == refusal("--assume \"{rival}\": it can't be true together with \"{rare}\"")
    expect run_assuming([rival, rare])
      == refusal("--assume \"{rare}\": it can't be true together with \"{rival}\"")
    expect read_file("out/runs.csv") is none
  })
}

test "two rivals can't both be assumed, even if they have the same rows" with scenarios {
  branches = "A,steep,0.5\nA,shallow,0.5\n"
  with_study(StudyFiles { ..experts, branches, rows: "A,,m9,0.01\n" }, () => {
    expect run_assuming(["A:steep", "A:shallow"])
      == refusal("--assume \"A:shallow\": it can't be true together with \"A:steep\"")
  })
}

test "a value is split at its first colon, and can't forge a line of the report" with scenarios {
  branches = "A/B,\"1:2\nRuns\",1\nA:B,only,1\n"
  with_study(StudyFiles { ..experts, branches, rows: "A/B,,m8,1/80\nA:B,,m9,1/400\n" }, () => {
    expect run_assuming(["A/B:1:2\nRuns"]).stdout.lines()[2..4]
      == ["Assumed: A/B:1:2\u{fffd}Runs", ""]
    expect run_assuming(["A:B:only"])
      == refusal("--assume \"A:B:only\": the tree has no source \"A\"")
  })
}

test "a value that names no branch is refused, wherever it comes" with scenarios {
  with_study(experts, () => {
    (value, why) = each(
      ("Japan Trench", "it needs a colon between a source and a branch"),
      ("", "it needs a colon between a source and a branch"),
      (":whole", "the tree has no source \"\""),
      ("japan trench:whole", "the tree has no source \"japan trench\""),
      ("Japan Trench:rare", "Japan Trench has no branch called \"rare\""),
      ("Japan Trench:steep", "Japan Trench has no branch called \"steep\""),
      ("Japan Trench:whole/", "Japan Trench has no branch called \"whole/\""),
      (" Japan Trench : ", "Japan Trench has no branch called \"\""),
    )
    good = "Japan Trench:whole"
    for values in [[value, value], [value, good], [good, value]] {
      expect run_assuming(values) == refusal("--assume \"{value}\": {why}")
    }

    expect read_file("out/runs.csv") is none
  })
}

test "an assumption doesn't excuse weights that don't add up to 1" with scenarios {
  branches = experts.branches.replace("shallow,0.7", "shallow,0.6")
  with_study(StudyFiles { ..experts, branches }, () => {
    why = "the weights of steep and its rivals in Outer rise add up to 0.9, and not to 1"
    expect run_assuming(["Outer rise:steep"]) == refusal("tree.csv: line 7: {why}")
  })
}

// Each of these would be refused if the branch had any weight.
fn bad_rows(branch: Str) -> List<Text> {
  others = experts.rows.lines().filter(row => not row.contains(",{branch},")).join("\n")
  [others, "{others}\nJapan Trench,{branch},m8,1/100"]
}

test "an assumption doesn't hide a mistake in a rival's rows" with scenarios {
  with_study(StudyFiles { ..experts, rows: bad_rows("segments")[each(0, 1)] }, () => {
    plain = run_assuming([])
    expect plain.exit_code == 2 and run_assuming(["Japan Trench:whole"]) == plain
  })
}

test "a branch that had no weight has its rows checked once it's assumed" with scenarios {
  (at, why) = each(
    (0, no_rows("worst", "Japan Trench")),
    (1, "line 8: m8 would count twice in worst, since it's also on line 2"),
  )
  with_study(StudyFiles { ..experts, rows: bad_rows("worst")[at] }, () => {
    expect run_assuming([]).exit_code == 0 and run_assuming(["Japan Trench:whole"]).exit_code == 0
    saved = saved_results()
    expect run_assuming(["Japan Trench:worst"]) == refusal("scenarios.csv, with --assume: {why}")
    expect saved_results() == saved
  })
}

test "whatever is assumed, the results are those of a study that was edited by hand" (
  seed: u32,
  choices: u32,
  is_sampled: Bool,
) with scenarios {
  with_machine(() => {
    study = Sketch(seed).with_scatter(choices)
    limit = if is_sampled { 3 } else { 100 }
    sampling = "--combinations {limit}"
    _ = run_sketch(study, "study", sampling)
    runs = read_file("out/runs.csv")

    named = study.some_branches(choices)
    values = named.map(row => "{row.source}:{row.branch}")
    options = assume_options(values.map(value => value[..]))
    result = run_command("study out {results.options} {study.options()} {sampling} {options}")
    edited = sketch_model.assuming(study, named) else {
      expect result.exit_code == 2 and result.stderr.contains("can't be true together")
      return
    }

    if not sketch_model.forgotten_branches(edited).is_empty() {
      expect result.exit_code == 2 and result.stderr.contains("has no rows, though a rival has")
      return
    }

    expect read_file("out/runs.csv") == runs
    if not is_sampled { results.check_files(edited) }

    tables = copy saved_results()[..4]
    by_hand = run_sketch(edited, "edited", sampling)
    expect saved_results()[..4] == tables
    (opening, some(rest)) = by_hand.stdout.cut_text("\n\n") else panic("a report has sections")
    lines = Set.of(values).map(value => "Assumed: {value}\n").join("")
    expect result == CommandResult { ..by_hand, stdout: "{opening}\n{lines}\n{rest}" }
  })
}

// These tests run the real main on a simulated machine.
import server/scenarios { CommandResult, read_file, run_command, write_file }
import ./command/harness {
  StudyFiles, kuji_rows, no_rows, refusal, report_named, rows_of, run_sketch, short_command,
  small_study, trench_study, with_machine, with_study,
}
import ./results
import ./sketch { Sketch }

test "a complete study has every scenario listed as used" with scenarios {
  with_study(small_study, () => {
    result = run_command("study out")
    expect result.exit_code == 0 and result.stderr == ""
    expect read_file("out/runs.csv")
      == "\u{feff}scenario,source,status,reason\nnear/all,Near,used,\nnear/east,Near,used,\nfar,Far,used,\n"
  })
}

test "the results match those worked out by hand" with scenarios {
  with_study(small_study, () => {
    expect run_command("study out --heights 1 --periods 500").exit_code == 0

    // Far exceeds 1 m at 0.01 a year. Near adds 0.002 if it breaks whole, and otherwise nothing.
    expect kuji_rows("curves.csv") == [
      "Kuji,1.00,mean,1.14341e-02,1.14341e-02",
      "Kuji,1.00,p5,9.95017e-03,9.95017e-03",
      "Kuji,1.00,p16,9.95017e-03,9.95017e-03",
      "Kuji,1.00,p50,1.19283e-02,1.19283e-02",
      "Kuji,1.00,p84,1.19283e-02,1.19283e-02",
      "Kuji,1.00,p95,1.19283e-02,1.19283e-02",
    ]
    expect kuji_rows("heights.csv") == [
      "Kuji,500,mean,2.00,2.00",
      "Kuji,500,p5,2.00,2.00",
      "Kuji,500,p16,2.00,2.00",
      "Kuji,500,p50,6.00,6.00",
      "Kuji,500,p84,6.00,6.00",
      "Kuji,500,p95,6.00,6.00",
    ]
    expect kuji_rows("ranking.csv") == [
      "Kuji,500,2.00,1,Far,1.00000e-02,1.00000e-02,0.869565,0.869565",
      "Kuji,500,2.00,2,Near,1.50000e-03,1.50000e-03,0.130435,0.130435",
    ]
  })
}

test "the report is printed, and saved too" with scenarios {
  with_study(small_study, () => {
    write_file("study/runs/near/all.csv", "point,height\nP1,9.5\n")
    result = run_command("study out --heights 1,5 --periods 100,1000")
    expect result.stdout == report_named("small")
    expect read_file("out/report.txt") == result.stdout
  })
}

test "the report says when the spread comes from a sample" with scenarios {
  with_study(small_study, () => {
    expect run_command("study out --combinations 1").stdout.contains("a sample of 1, so")
  })
}

test "a study that can't be read is refused, and nothing is saved" with scenarios {
  with_study(small_study, () => {
    expect run_command("nowhere out") == refusal("nowhere/tree.csv: no such file or folder")
    write_file("study/towns.csv", "town,point\nKuji,\n")
    expect run_command("study out") == refusal("towns.csv: line 2: the point has no name")
    write_file("study/scenarios.csv", "source,branch,scenario,rate\nFar,all,far,0.1\n")
    expect run_command("study out")
      == refusal("scenarios.csv: line 2: Far has no branch called all")
    write_file("study/tree.csv", "")
    expect run_command("study out") == refusal("tree.csv: it's empty")
    expect read_file("out/runs.csv") is none
  })
}

test "a generated study's saved files say what the model does" (seed: u32) with scenarios {
  with_machine(() => {
    study = Sketch(seed)
    _ = run_sketch(study, "study")
    results.check_files(study)
  })
}

test "a generated study's report says what the model does" (seed: u32) with scenarios {
  with_machine(() => {
    study = Sketch(seed)
    results.check_report(study, run_sketch(study, "study").stdout)
  })
}

test "a leaf whose rows were forgotten is refused, until it says that it adds none" with scenarios {
  branches = "Trench,whole,1\nTrench,whole/frequent,0.4\nTrench,whole/rare,0.6\n"
  rows = "Trench,,m8,1/80\nTrench,whole/frequent,m9,1/200\n"
  with_study(trench_study(branches, rows), () => {
    expect run_command(short_command) == refusal("scenarios.csv: {no_rows("whole/rare", "Trench")}")
    expect read_file("out/runs.csv") is none

    trench_study(branches, "{rows}Trench,whole/rare,,0\n").write()
    result = run_command(short_command)
    expect result.exit_code == 0 and result.stdout == report_named("quiet_branch")
  })
}

test "a forgotten branch is named, and not the leaves below it" with scenarios {
  branches = """
    Trench,whole,0.6
    Trench,whole/frequent,0.5
    Trench,whole/rare,0.5
    Trench,segments,0.4
    Trench,segments/north,0.5
    Trench,segments/south,0.5
    """
  above = each("Trench,,m8,1/80\n", "")
  rows = "{above}Trench,whole/frequent,m9,1/200\nTrench,whole/rare,m9,1/800\n"
  study = trench_study(branches, rows)
  with_study(study, () => {
    expect run_command(short_command) == refusal("scenarios.csv: {no_rows("segments", "Trench")}")
  })
}

test "a branch needs no row if it has no weight, or if no rival has one" with scenarios {
  branches = """
    Trench,whole,1
    Trench,whole/deep,0.5
    Trench,whole/shallow,0.5
    Trench,segments,0
    Trench,old,0
    Trench,old/a,0.5
    Trench,old/b,0.5
    """
  study = trench_study(branches, "Trench,,m8,1/80\nTrench,old/a,m9,1/200\nTrench,whole,m9,1/500")
  with_study(study, () => {
    result = run_command(short_command)
    expect result.exit_code == 0 and result.stdout == report_named("needless_rows")
  })
}

test "a rate of 0.01 ties with three of 1/300, so the first source is ranked first" with scenarios {
  study = StudyFiles {
    branches: "A,only,1\nB,only,1\n",
    rows: "A,,a,0.01\nB,,b1,1/300\nB,,b2,1/300\nB,,b3,1/300\n",
    runs: [("a", "P1,2\n"), ("b1", "P1,2\n"), ("b2", "P1,2\n"), ("b3", "P1,2\n")],
  }

  with_study(study, () => {
    result = run_command(short_command)
    expect kuji_rows("ranking.csv")[..2] == [
      "Kuji,100,2.00,1,A,1.00000e-02,1.00000e-02,0.500000,0.500000",
      "Kuji,100,2.00,2,B,1.00000e-02,1.00000e-02,0.500000,0.500000",
    ]
    expect result.exit_code == 0 and result.stdout == report_named("tied")
  })
}

// A source's rates, in parts of 1e15, as steps from one that all the sources are near. The steps
// are half of the last digit that's printed, or one part. `unsure` is for a run that's missing.
type Step = Int where -2 <= it <= 2
data Nearby { half_digits: Step, parts: Step, unsure: (Step, Step)?, is_in_thirds: Bool }
type Exponent = Int where 0 <= it <= 8

test "however near the sources' rates are, they're ranked as they're printed" (
  nearby: [Nearby; 6],
  exponent: Exponent,
) with scenarios {
  with_machine(() => {
    half_digit = 5 * 10.pow(exponent)
    shared = each(100_000, 123_456, 999_998) * 2 * half_digit
    names: List<Text> = ["F", "B", "E", "A", "D", "C"]
    var rows = "", runs = List<(Text, Text)>()
    for at, source in reverse nearby {
      name = names[at]
      sure = shared + source.half_digits * half_digit + source.parts
      pieces = if source.is_in_thirds { 3 } else { 1 }
      for piece in 0..pieces {
        rows += "{name},,{name}{piece},{F64(sure) / F64(pieces)}e-15\n"
        runs.push(("{name}{piece}", "P1,2\n"))
      }

      if source.unsure is some((half_digits, parts)) {
        rows += "{name},,{name}-lost,{(half_digits + 3) * half_digit + parts}e-15\n"
      }
    }

    StudyFiles { branches: names.map(name => "{name},only,1\n").join(""), rows, runs }.write()
    expect run_command("study out --heights 1 --periods 1").exit_code
      == Int(nearby.any(source => source.unsure is not none))
    expect rows_of("ranking.csv").size == names.size
    results.check_ranking_order(names)
  })
}

// Z brings 10 m once in 100 years unless it's quiet. With 15 other faults that have no earthquakes,
// there are 983,040 combinations.
fn run_quiet(active: Str, quiet: Str, is_z_first: Bool = true) -> CommandResult {
  leaves = List.filled_by(29, at => "Z,quiet/q{at},1/29\n").join("")
  z = "Z,active,{active}\nZ,quiet,{quiet}\n{leaves}"
  others = List.filled_by(15, at => "f{at},a,1/3\nf{at},b,2/3\n").join("")
  rows = "Z,active,z,0.01\nZ,quiet,,0\n" + List.filled_by(15, at => "f{at},,,0\n").join("")
  branches = if is_z_first { z + others } else { others + z }
  StudyFiles { branches, rows, runs: [("z", "P1,10\n")] }.write()
  run_command("study out --heights 1 --periods 500 --combinations 1000000")
}

test "among nearly a million combinations, a tied percentile is the higher value" with scenarios {
  set_time_limit(120s)
  with_machine(() => {
    result = run_quiet("0.95", "0.05", is_z_first: each(true, false))
    expect result.exit_code == 0 and result.stdout == report_named("tied_percentile")
  })
}

test "a weight that misses a percentile by a millionth is no tie" with scenarios {
  set_time_limit(120s)
  with_machine(() => {
    result = run_quiet("0.949999", "0.050001")
    expect result.exit_code == 0 and result.stdout == report_named("untied_percentile")
  })
}

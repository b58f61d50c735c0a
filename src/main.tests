// The command's main job: the figures and the report of a study. Each of its other subjects has a
// file of tests in command/.
import server/scenarios { read_file, run_command, write_file }
import ./command/harness {
  kuji_rows, report_named, run_sketch, small_study, with_machine, with_study,
}
import ./results
import ./sketch { Sketch }

test "a complete study has every scenario listed as used" with scenarios {
  with_study(small_study, () => {
    result = run_command("study out")
    expect result.exit_code == 0 and result.stderr == ""
    expect read_file("out/runs.csv")
      == "\u{feff}scenario,source,status,reason\nnear/all,Near,used,\nnear/east,Near,used,\nfar,Far,used,\n"
  })
}

test "the results match those worked out by hand" with scenarios {
  with_study(small_study, () => {
    expect run_command("study out --heights 1 --periods 500").exit_code == 0

    // Far exceeds 1 m at 0.01 a year. Near adds 0.002 if it breaks whole, and otherwise nothing.
    expect kuji_rows("curves.csv") == [
      "Kuji,1.00,mean,1.14341e-02,1.14341e-02",
      "Kuji,1.00,p5,9.95017e-03,9.95017e-03",
      "Kuji,1.00,p16,9.95017e-03,9.95017e-03",
      "Kuji,1.00,p50,1.19283e-02,1.19283e-02",
      "Kuji,1.00,p84,1.19283e-02,1.19283e-02",
      "Kuji,1.00,p95,1.19283e-02,1.19283e-02",
    ]
    expect kuji_rows("heights.csv") == [
      "Kuji,500,mean,2.00,2.00",
      "Kuji,500,p5,2.00,2.00",
      "Kuji,500,p16,2.00,2.00",
      "Kuji,500,p50,6.00,6.00",
      "Kuji,500,p84,6.00,6.00",
      "Kuji,500,p95,6.00,6.00",
    ]
    expect kuji_rows("ranking.csv") == [
      "Kuji,500,2.00,1,Far,1.00000e-02,1.00000e-02,0.869565,0.869565",
      "Kuji,500,2.00,2,Near,1.50000e-03,1.50000e-03,0.130435,0.130435",
    ]
  })
}

test "the report is printed, and saved too" with scenarios {
  with_study(small_study, () => {
    write_file("study/runs/near/all.csv", "point,height\nP1,9.5\n")
    result = run_command("study out --heights 1,5 --periods 100,1000")
    expect result.stdout == report_named("small")
    expect read_file("out/report.txt") == result.stdout
  })
}

test "the report says when the spread comes from a sample" with scenarios {
  with_study(small_study, () => {
    expect run_command("study out --combinations 1").stdout.contains("a sample of 1, so")
  })
}

test "a generated study's saved files say what the model does" (seed: u32) with scenarios {
  with_machine(() => {
    study = Sketch(seed)
    _ = run_sketch(study, "study")
    results.check_files(study)
  })
}

test "a generated study's report says what the model does" (seed: u32) with scenarios {
  with_machine(() => {
    study = Sketch(seed)
    results.check_report(study, run_sketch(study, "study").stdout)
  })
}

// The command's main job: the figures and the report of a study. Each of its other subjects has a
// file of tests in command/.
import server/scenarios { read_file, run_command, write_file }
import ./command/harness {
  StudyFiles, kuji_rows, report_named, run_sketch, small_study, with_machine, with_study,
}
import ./results
import ./sketch { Sketch }

test "a complete study has every scenario listed as used" with scenarios {
  with_study(small_study, () => {
    result = run_command("study out")
    expect result.exit_code == 0 and result.stderr == ""
    expect read_file("out/runs.csv")
      == "\u{feff}scenario,source,status,reason\nnear/all,Near,used,\nnear/east,Near,used,\nfar,Far,used,\n"
  })
}

test "the results match those worked out by hand" with scenarios {
  with_study(small_study, () => {
    expect run_command("study out --heights 1 --periods 500").exit_code == 0

    // Far exceeds 1 m at 0.01 a year. Near adds 0.002 if it breaks whole, and otherwise nothing.
    expect kuji_rows("curves.csv") == [
      "Kuji,1.00,mean,1.14341e-02,1.14341e-02",
      "Kuji,1.00,p5,9.95017e-03,9.95017e-03",
      "Kuji,1.00,p16,9.95017e-03,9.95017e-03",
      "Kuji,1.00,p50,1.19283e-02,1.19283e-02",
      "Kuji,1.00,p84,1.19283e-02,1.19283e-02",
      "Kuji,1.00,p95,1.19283e-02,1.19283e-02",
    ]
    expect kuji_rows("heights.csv") == [
      "Kuji,500,mean,2.00,2.00",
      "Kuji,500,p5,2.00,2.00",
      "Kuji,500,p16,2.00,2.00",
      "Kuji,500,p50,6.00,6.00",
      "Kuji,500,p84,6.00,6.00",
      "Kuji,500,p95,6.00,6.00",
    ]
    expect kuji_rows("ranking.csv") == [
      "Kuji,500,2.00,1,Far,1.00000e-02,1.00000e-02,0.869565,0.869565",
      "Kuji,500,2.00,2,Near,1.50000e-03,1.50000e-03,0.130435,0.130435",
    ]
  })
}

test "the report is printed, and saved too" with scenarios {
  with_study(small_study, () => {
    write_file("study/runs/near/all.csv", "point,height\nP1,9.5\n")
    result = run_command("study out --heights 1,5 --periods 100,1000")
    expect result.stdout == report_named("small")
    expect read_file("out/report.txt") == result.stdout
  })
}

test "a spreadsheet's files are read, and the usual heights and periods are reported"
    with scenarios {
  files: [(Str, [Str])] = [
    (
      "tree",
      [
        "Weight,Source,Branch,note",
        "0.7,日本海溝,whole,\"Jogan, 869\"",
        "0.3,日本海溝,segments,",
        ",,,",
        "1,Chile,only,",
      ],
    ),
    (
      "scenarios",
      [
        "source,branch,scenario,RATE",
        "日本海溝,,m8,1/80",
        "日本海溝,whole,m9,1/600",
        "日本海溝,segments,north,2.2e-3",
        "Chile,,chile,0.003",
      ],
    ),
    ("towns", ["prefecture,town,point", "岩手,宮古,P1", "岩手,宮古,P2"]),
    ("runs/m8", ["point,height", "P1,1.001", "P2,0.4", "P9,50"]),
    ("runs/m9", ["height,point", "9.5,P1", "1.52E+01,P2"]),
    ("runs/north", ["point,height", "P1,5", "P2,4"]),
    ("runs/chile", ["point,height", "P1,2.9", "P2,3.25"]),
  ]

  with_machine(() => {
    for (name, lines) in files {
      write_file("study/{name}.csv", "\u{feff}{lines.join("\r\n")}\r\n")
    }

    result = run_command("study out")
    expect result.exit_code == 0 and result.stdout == report_named("spreadsheet")
  })
}

test "the report names three sources, or none where the water never rises" with scenarios {
  study = StudyFiles {
    branches: "A,only,1\nB,only,1\nC,only,1\nD,only,1\nE,only,1\n",
    rows: "A,,a,1e-5\nB,,b,0.004\nC,,c,0.012\nD,,d,2e-5\nE,,e,0.1\n",
    towns: "Kuji,P1\nInland,P2\n",
    runs: [
      ("a", "P1,6\nP2,0\n"),
      ("b", "P1,4\nP2,0\n"),
      ("c", "P1,2\nP2,0\n"),
      ("d", "P1,5\nP2,0\n"),
      ("e", "P1,0\nP2,0\n"),
      ("spare", "P1,30\nP2,30\n"),
    ],
  }

  with_study(study, () => {
    result = run_command("study out --heights 1,3 --periods 10,100,2000")
    expect result.exit_code == 0 and result.stdout == report_named("five_sources")
  })
}

test "a sample gives the percentiles, and the mean is still exact" with scenarios {
  far = List.filled_by(40, at => "Far,b{at},1/40\n").join("")
  study = StudyFiles {
    branches: "Chile,only,1\nTrench,small,0.1\nTrench,middle,0.7\nTrench,large,0.2\n{far}",
    rows: """
      Chile,,chile,1/300
      Trench,small,m8,1/80
      Trench,middle,m8.5,1/90
      Trench,large,m9,1/400
      Far,,,0
      """,
    runs: [("chile", "P1,1.5\n"), ("m8", "P1,2\n"), ("m8.5", "P1,4\n"), ("m9", "P1,9\n")],
  }

  with_study(study, () => {
    result = run_command("study out --heights 1,5 --periods 100,500 --combinations 100")
    expect result.exit_code == 0 and result.stdout == report_named("sampled")
  })
}

test "the report says when the spread comes from a sample" with scenarios {
  with_study(small_study, () => {
    expect run_command("study out --combinations 1").stdout.contains("a sample of 1, so")
  })
}

test "a generated study's saved files say what the model does" (seed: u32) with scenarios {
  with_machine(() => {
    study = Sketch(seed)
    _ = run_sketch(study, "study")
    results.check_files(study)
  })
}

test "a generated study's report says what the model does" (seed: u32) with scenarios {
  with_machine(() => {
    study = Sketch(seed)
    results.check_report(study, run_sketch(study, "study").stdout)
  })
}

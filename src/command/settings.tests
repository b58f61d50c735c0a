// The simulation's own error: kappa and truncation, as options and in tree.csv.
import server/scenarios { read_file, run_command }
import ./harness {
  StudyFiles, kuji_rows, no_rows, refusal, report_named, run_sketch, saved_results, short_command,
  small_study, with_machine, with_study,
}
import ../results
import ../sketch { Sketch }
import ../sketch_model

test "--kappa scatters a simulated height" with scenarios {
  study = StudyFiles {
    branches: "Trench,only,1\n",
    rows: "Trench,,m9,1/200\n",
    runs: [("m9", "P1,4\n")],
  }

  with_study(study, () => {
    result =
      run_command("study out --heights 0,1,4,8,12,14 --periods 100,250,1000,10000 --kappa 1.5")
    expect result.exit_code == 0 and result.stdout == report_named("scattered")
  })
}

test "only the lower bound scatters what's known of a height that's missing" with scenarios {
  study = StudyFiles {
    branches: "Trench,only,1\nChile,only,1\n",
    rows: "Trench,,m8,1/80\nTrench,,m9,1/2000\nChile,,dry,1/100\nChile,,lost,1/4000\n",
    towns: "Miyako,P1\nMiyako,P2\n",
    runs: [("m8", "P1,1.5\nP2,1.995\n"), ("m9", "P1,6\nP2,99.99\n"), ("dry", "P1,0\nP2,0\n")],
  }

  with_study(study, () => {
    questions = "--heights 0,2,5,30 --periods 100,1000,5000"
    result = run_command("study out {questions} --kappa 1.45 --no-data 99.99")
    expect result.exit_code == 1 and result.stdout == report_named("scattered_gaps")
  })
}

test "a height that's scattered above 600 m has no upper bound, and exits with 0" with scenarios {
  study = StudyFiles {
    branches: "Trench,only,1\n",
    rows: "Trench,,slide,1/100\n",
    runs: [("slide", "P1,400\n")],
  }

  with_study(study, () => {
    result = run_command("study out --heights 100,600 --periods 110,1000 --kappa 2")
    expect result.exit_code == 0 and result.stdout == report_named("landslide")
    expect kuji_rows("heights.csv").has("Kuji,1000,mean,600.00,inf")
  })
}

test "an option's setting is refused if it's out of range, or has too many decimals"
    with scenarios {
  with_study(small_study, () => {
    (option, too_high) = each(("--kappa", "3.01"), ("--truncation", "10.01"))
    value = each(too_high, "0", "0.99", "-2", "1.455", "", "NaN", "inf", "3/2", "1,5", "2x")
    result = run_command("study out {option}={value} {each("", "--kappa 1.45 --truncation 2")}")
    expect result.exit_code == 2 and result.stdout == ""
    expect result.stderr.lines()[0].contains(option)
    expect read_file("out/runs.csv") is none
  })
}

test "with a kappa of 1, the truncation changes no result" with scenarios {
  with_study(small_study, () => {
    plain = run_command("study out")
    saved = saved_results()
    expect run_command("study out --kappa 2 --kappa 1 --truncation {each("1", "2.3", "10.00")}")
      == plain
    expect saved_results() == saved
  })
}

const settings_header = "source,branch,weight,kappa,truncation"

test "rivals may differ in their kappas alone, which scatter the rows above them" with scenarios {
  branches = """
    Trench,whole,1,,2.3
    Trench,whole/narrow,0.4,1.25,
    Trench,whole/wide,0.6,1.55,
    Chile,only,1,,
    """
  study = StudyFiles {
    tree_header: settings_header,
    branches,
    rows: "Trench,,m8,1/80\nTrench,whole,m9,1/600\nChile,,far,1/300\n",
    runs: [("m8", "P1,2\n"), ("m9", "P1,9\n"), ("far", "P1,4.4\n")],
  }

  with_study(study, () => {
    result = run_command("study out --heights 1,3,10,16 --periods 100,1000,10000 --kappa 1.35")
    expect result.exit_code == 0 and result.stdout == report_named("rival_kappas")
  })
}

test "rows that rivals share are scattered by each rival's own kappa" with scenarios {
  branches = """
    Trench,whole,0.6,,
    Trench,whole/narrow,1/3,1.25,
    Trench,whole/wide,2/3,,
    Trench,segments,0.4,1,
    Chile,only,1,,
    Kuril,only,1,1,
    """
  rows = """
    Trench,,m8,1/80
    Trench,,m8.2,1/350
    Trench,whole,m8.6,1/700
    Trench,whole/narrow,m9,1/400
    Trench,whole/wide,m9,1/1200
    Trench,segments,north,1/300
    Chile,,chile,1/320
    Kuril,,kuril,1/3000
    """
  study = StudyFiles {
    tree_header: settings_header,
    branches,
    rows,
    runs: [
      ("m8", "P1,2\n"),
      ("m8.2", "P1,3.1\n"),
      ("m8.6", "P1,6\n"),
      ("m9", "P1,9\n"),
      ("north", "P1,5\n"),
      ("chile", "P1,4.2\n"),
    ],
  }

  with_study(study, () => {
    result = run_command("study out --heights 1,4,8,12 --periods 100,500,2000 --kappa 1.45")
    expect result.exit_code == 1 and result.stdout == report_named("shared_rows")
  })
}

test "the nearest setting counts, and the report leaves out those with no weight" with scenarios {
  branches = """
    Trench,whole,1,1.45,
    Trench,whole/exact,0.3,1,
    Trench,whole/usual,0.7,,
    Trench,old,0,3,10
    """
  study = StudyFiles {
    tree_header: settings_header,
    branches,
    rows: "Trench,whole,m9,1/300\n",
    runs: [("m9", "P1,5\n")],
  }

  with_study(study, () => {
    result = run_command("study out --heights 3,5,8,20 --periods 500,5000 --kappa 2 --truncation 2")
    expect result.exit_code == 0 and result.stdout == report_named("nearest_kappa")
  })
}

test "a tree whose kappas are all 1 is exact, whatever the options say" with scenarios {
  study = StudyFiles {
    tree_header: settings_header,
    branches: "Trench,only,1,1.00,\n",
    rows: "Trench,,m8,1/80\nTrench,,m9,1/500\n",
    runs: [("m8", "P1,2\n"), ("m9", "P1,9\n")],
  }

  with_study(study, () => {
    result =
      run_command("study out --heights 1,2,5 --periods 100,1000 --kappa 1.45 --truncation 2.3")
    expect result.exit_code == 0 and result.stdout == report_named("exact_branch")
  })
}

test "a bad setting in the tree is refused, by its column and line" with scenarios {
  study = StudyFiles {
    tree_header: settings_header,
    branches: "Trench,new,1,1.45,\nTrench,old,0,0.37,\n",
    rows: "Trench,,m9,1/500\n",
    runs: [("m9", "P1,9\n")],
  }

  with_study(study, () => {
    why = "the kappa \"0.37\" isn't a number from 1 to 3, with up to two decimals"
    expect run_command(short_command) == refusal("tree.csv: line 3: {why}")
  })
}

test "a setting doesn't count as a branch's row" with scenarios {
  study = StudyFiles {
    tree_header: settings_header,
    branches: "Trench,narrow,0.4,,\nTrench,wide,0.6,1.55,2\n",
    rows: "Trench,,m8,1/80\nTrench,narrow,m9,1/500\n",
    runs: [("m8", "P1,2\n"), ("m9", "P1,9\n")],
  }

  with_study(study, () => {
    expect run_command(short_command) == refusal("scenarios.csv: {no_rows("wide", "Trench")}")
  })
}

test "with any settings, a generated study's results say what the model does" (
  seed: u32,
  settings: u32,
) with scenarios {
  with_machine(() => {
    study = Sketch(seed).with_scatter(settings)
    expect run_sketch(study, "study").stdout.lines()[2] == (sketch_model.error_line(study) else "")
    results.check_files(study)
  })
}

test "with any settings, the chance of exceeding 0 m is the same, and falls from there" (
  seed: u32,
  settings: u32,
) with scenarios {
  with_machine(() => {
    _ = run_sketch(Sketch(seed), "exact")
    exact = results.curve_rows()
    _ = run_sketch(Sketch(seed).with_scatter(settings), "scattered")
    rows = results.curve_rows()
    for at, row in rows {
      is_at_zero = row.key.question == "0.00"
      lower = if is_at_zero {
        exact[at].figure
      } else {
        rows[at - sketch_model.statistics.size].figure
      }

      expect row.figure.least <= lower.least and row.figure.most <= lower.most
      if is_at_zero { expect row.figure == lower }
    }
  })
}

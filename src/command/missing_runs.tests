// Runs that are absent, damaged or marked as having no data, and the bounds that they lead to.
import server/scenarios { read_file, remove_file, run_command, write_file }
import ./harness {
  StudyFiles, kuji_rows, report_named, rows_of, run_sketch, saved_results, short_command,
  small_study, with_machine, with_study,
}
import ../results
import ../sketch { Sketch }

test "missing and unexpected runs are listed, and the exit code says so" with scenarios {
  with_study(small_study, () => {
    remove_file("study/runs/far.csv")
    write_file("study/runs/Far.csv", "point,height\nP1,1.25\nP2,2\n")
    write_file("study/runs/near/east.csv", "point,height\nP1,4\nP2,NaN\n")
    result = run_command("study out")
    expect result.exit_code == 1
    expect result.stderr == "coastal-hazard: missing runs: 2 of 3. See runs.csv.\n"
    expect rows_of("runs.csv") == [
      "near/all,Near,used,",
      "near/east,Near,partly missing,no valid height at P2",
      "far,Far,missing,no such file or folder",
      "Far,,unexpected,it isn't in scenarios.csv",
    ]
  })
}

test "a run that the disk can't read is missing" with scenarios {
  with_study(small_study, () => {
    simulate(replay: "error(Fs.read, 4, failed(other))", () => {
      expect run_command("study out").exit_code == 1
    })

    expect rows_of("runs.csv")[0] == "near/all,Near,missing,the system reported an error"
  })
}

test "a run that gives just a height of 0 is partly missing" with scenarios {
  study = StudyFiles {
    branches: "A,only,1\n",
    rows: "A,,a,1/100\nA,,b,1/2000\nA,,c,1/4000\n",
    towns: "Kuji,P1\nKuji,P2\n",
    runs: [("a", "P1,3\nP2,2\n"), ("b", "P1,0\n"), ("c", "P1,99.99\n")],
  }

  with_study(study, () => {
    result = run_command("study out --heights 1 --periods 500 --no-data 99.99")
    expect rows_of("runs.csv")[1] == "b,A,partly missing,no valid height at P2"
    expect result.exit_code == 1 and result.stdout == report_named("calm_point")
  })
}

test "a run that repeats a point is missing, and one that's cut short is partly so" with scenarios {
  study = StudyFiles {
    branches: "Trench,only,1\n",
    rows: "Trench,,m8,1/80\nTrench,,twice,1/3000\nTrench,,cut,1/900\n",
    towns: "Kuji,P1\nKuji,P2\n",
    runs: [("m8", "P1,2\nP2,1\n"), ("twice", "P1,7\nP2,7\nP1,7\n"), ("cut", "P1,3\nP2,1")],
  }

  with_study(study, () => {
    result = run_command(short_command)
    expect result.exit_code == 1 and result.stdout == report_named("damaged_runs")
  })
}

test "the report lists the first 20 missing runs, and the bounds cover them all" with scenarios {
  lost = List.filled_by(23, at => "Trench,,lost{at + 1},1e-4\n").join("")
  study = StudyFiles {
    branches: "Trench,only,1\n",
    rows: "Trench,,m8,1/80\n{lost}",
    runs: [("m8", "P1,2\n")],
  }

  with_study(study, () => {
    result = run_command("study out --heights 1 --periods 100,1000")
    expect result.exit_code == 1 and result.stdout == report_named("many_missing")
  })
}

test "a missing run widens the results, and doesn't pass for calm water" with scenarios {
  with_study(small_study, () => {
    remove_file("study/runs/near/all.csv")
    expect run_command("study out --heights 30 --periods 1000").exit_code == 1
    expect kuji_rows("curves.csv")[0] == "Kuji,30.00,mean,0.00000e+00,1.49888e-03"
    expect kuji_rows("heights.csv")[0] == "Kuji,1000,mean,2.00,inf"
    expect kuji_rows("ranking.csv")[1]
      == "Kuji,1000,2.00,2,Near,0.00000e+00,1.50000e-03,0.000000,0.130435"
  })
}

test "what the damaged runs would have shown is between the saved bounds, with any settings" (
  seed: u32,
  settings: u32,
) with scenarios {
  with_machine(() => {
    for study in [Sketch(seed), Sketch(seed).with_scatter(settings)] {
      _ = run_sketch(study.undamaged(), "whole")
      truths = results.curve_rows() + results.height_rows()
      _ = run_sketch(study, "damaged")
      rows = results.curve_rows() + results.height_rows()
      expect rows.map(row => row.key) == truths.map(row => row.key)
      for at, row in rows {
        (bounds, truth) = (row.figure, truths[at].figure)
        expect bounds.least <= truth.least <= truth.most <= bounds.most

        // With every run there, only a height that's scattered above 600 m can have two bounds.
        if study.usual is none { expect truth.least == truth.most }
      }
    }
  })
}

test "a height that's named as no data is missing" with scenarios {
  study = StudyFiles {
    branches: "Trench,only,1\n",
    rows: "Trench,,m8,1/80\nTrench,,m9,1/500\nTrench,,failed,1/2000\n",
    towns: "Kuji,P1\nMiyako,P2\n",
    runs: [("m8", "P1,2\nP2,3\n"), ("m9", "P1,9.999E+01\nP2,8\n"), ("failed", "P1,0.000\nP2,0\n")],
  }

  with_study(study, () => {
    result =
      run_command("{short_command} {each("--no-data 99.99,0", "--no-data 99.99 --no-data 0")}")
    expect result.exit_code == 1 and result.stdout == report_named("marked")

    // Without the option, they're real heights.
    expect run_command(short_command).exit_code == 0
    expect kuji_rows("heights.csv").has("Kuji,1000,mean,99.99,99.99")
  })
}

test "a height that's only near a mark is real" with scenarios {
  study = StudyFiles {
    branches: "Trench,only,1\n",
    rows: "Trench,,m8,1/80\nTrench,,m9,1/500\n",
    towns: "Kuji,P1\nMiyako,P2\n",
    runs: [("m8", "P1,0.001\nP2,3\n"), ("m9", "P1,99.985\nP2,8\n")],
  }

  with_study(study, () => {
    marks = each("99.99,0,-9999,9999", "-2,602,1e999,-1e999")
    result = run_command("{short_command} --no-data {marks}")
    expect result.exit_code == 0 and result.stdout == report_named("near_marks")
  })
}

test "a mark that isn't a number is refused" with scenarios {
  with_study(small_study, () => {
    marks = each("99.99,none", "", "0,", ",0", "0,,99", "NaN", "inf", "1/2", "99m")
    result = run_command("study out --no-data={marks}")
    expect result.exit_code == 2 and result.stdout == ""
    expect result.stderr.contains("--no-data must be numbers")
    expect read_file("out/runs.csv") is none
  })
}

test "whichever heights are named as no data, every result is as if they were blank" (
  seed: u32,
  choices: [u8; 3],
) with scenarios {
  with_machine(() => {
    // Most marks are the study's own heights, and many others round to the same centimeter.
    study = Sketch(seed)
    heights = [0, 1000] + study.waves.flat_map(wave => wave.millimeters)
    marks = choices.map(choice => heights[choice % heights.size])
    blanked = run_sketch(study.with_blanks(marks), "blanked")
    saved = saved_results()

    // The runs write 1.000 where this writes 1000E-3.
    list = marks.map(millimeters => "{millimeters}E-3").join(",")
    for (name, contents) in study.files() { write_file("marked/{name}", contents) }
    expect run_command("marked out {results.options} --no-data {list}") == blanked
    expect saved_results() == saved
  })
}

// Studies that are refused, and some like them that are accepted.
import server/scenarios { read_file, run_command, write_file }
import ./harness {
  no_rows, refusal, report_named, short_command, small_study, trench_study, with_study,
}

test "a study that can't be read is refused, and nothing is saved" with scenarios {
  with_study(small_study, () => {
    expect run_command("nowhere out") == refusal("nowhere/tree.csv: no such file or folder")
    write_file("study/towns.csv", "town,point\nKuji,\n")
    expect run_command("study out") == refusal("towns.csv: line 2: the point has no name")
    write_file("study/scenarios.csv", "source,branch,scenario,rate\nFar,all,far,0.1\n")
    expect run_command("study out")
      == refusal("scenarios.csv: line 2: Far has no branch called all")
    write_file("study/tree.csv", "")
    expect run_command("study out") == refusal("tree.csv: it's empty")
    expect read_file("out/runs.csv") is none
  })
}

test "a scenario can't belong to two sources" with scenarios {
  study = trench_study("North,only,1\nSouth,only,1\n", "North,,m9,1/500\nSouth,,m9,1/800\n")
  with_study(study, () => {
    expect run_command("study out")
      == refusal("scenarios.csv: line 3: m9 already belongs to the source North")
  })
}

test "a scenario can't count twice on the way to a leaf" with scenarios {
  rows = "Trench,,m9,1/800\nTrench,frequent,m9,1/400\nTrench,rare,,0\n"
  with_study(trench_study("Trench,frequent,0.5\nTrench,rare,0.5\n", rows), () => {
    why = "m9 would count twice in frequent, since it's also on line 2"
    expect run_command("study out") == refusal("scenarios.csv: line 3: {why}")
  })
}

test "a leaf whose rows were forgotten is refused, until it says that it adds none" with scenarios {
  branches = "Trench,whole,1\nTrench,whole/frequent,0.4\nTrench,whole/rare,0.6\n"
  rows = "Trench,,m8,1/80\nTrench,whole/frequent,m9,1/200\n"
  with_study(trench_study(branches, rows), () => {
    expect run_command(short_command) == refusal("scenarios.csv: {no_rows("whole/rare", "Trench")}")
    expect read_file("out/runs.csv") is none

    trench_study(branches, "{rows}Trench,whole/rare,,0\n").write()
    result = run_command(short_command)
    expect result.exit_code == 0 and result.stdout == report_named("quiet_branch")
  })
}

test "a forgotten branch is named, and not the leaves below it" with scenarios {
  branches = """
    Trench,whole,0.6
    Trench,whole/frequent,0.5
    Trench,whole/rare,0.5
    Trench,segments,0.4
    Trench,segments/north,0.5
    Trench,segments/south,0.5
    """
  above = each("Trench,,m8,1/80\n", "")
  rows = "{above}Trench,whole/frequent,m9,1/200\nTrench,whole/rare,m9,1/800\n"
  study = trench_study(branches, rows)
  with_study(study, () => {
    expect run_command(short_command) == refusal("scenarios.csv: {no_rows("segments", "Trench")}")
  })
}

test "a branch needs no row if it has no weight, or if no rival has one" with scenarios {
  branches = """
    Trench,whole,1
    Trench,whole/deep,0.5
    Trench,whole/shallow,0.5
    Trench,segments,0
    Trench,old,0
    Trench,old/a,0.5
    Trench,old/b,0.5
    """
  study = trench_study(branches, "Trench,,m8,1/80\nTrench,old/a,m9,1/200\nTrench,whole,m9,1/500")
  with_study(study, () => {
    result = run_command(short_command)
    expect result.exit_code == 0 and result.stdout == report_named("needless_rows")
  })
}

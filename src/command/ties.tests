// Ties between sources in a ranking, and between the values on each side of a percentile.
import server/scenarios { CommandResult, run_command }
import ./harness {
  StudyFiles, kuji_rows, report_named, rows_of, short_command, with_machine, with_study,
}
import ../results

test "a rate of 0.01 ties with three of 1/300, so the first source is ranked first" with scenarios {
  study = StudyFiles {
    branches: "A,only,1\nB,only,1\n",
    rows: "A,,a,0.01\nB,,b1,1/300\nB,,b2,1/300\nB,,b3,1/300\n",
    runs: [("a", "P1,2\n"), ("b1", "P1,2\n"), ("b2", "P1,2\n"), ("b3", "P1,2\n")],
  }

  with_study(study, () => {
    result = run_command(short_command)
    expect kuji_rows("ranking.csv")[..2] == [
      "Kuji,100,2.00,1,A,1.00000e-02,1.00000e-02,0.500000,0.500000",
      "Kuji,100,2.00,2,B,1.00000e-02,1.00000e-02,0.500000,0.500000",
    ]
    expect result.exit_code == 0 and result.stdout == report_named("tied")
  })
}

// A source's rates, in parts of 1e15, as steps from one that all the sources are near. The steps
// are half of the last digit that's printed, or one part. `unsure` is for a run that's missing.
type Step = Int where -2 <= it <= 2
data Nearby { half_digits: Step, parts: Step, unsure: (Step, Step)?, is_in_thirds: Bool }
type Exponent = Int where 0 <= it <= 8

test "however near the sources' rates are, they're ranked as they're printed" (
  nearby: [Nearby; 6],
  exponent: Exponent,
) with scenarios {
  with_machine(() => {
    half_digit = 5 * 10.pow(exponent)
    shared = each(100_000, 123_456, 999_998) * 2 * half_digit
    names: List<Text> = ["F", "B", "E", "A", "D", "C"]
    var rows = "", runs = List<(Text, Text)>()
    for at, source in reverse nearby {
      name = names[at]
      sure = shared + source.half_digits * half_digit + source.parts
      pieces = if source.is_in_thirds { 3 } else { 1 }
      for piece in 0..pieces {
        rows += "{name},,{name}{piece},{F64(sure) / F64(pieces)}e-15\n"
        runs.push(("{name}{piece}", "P1,2\n"))
      }

      if source.unsure is some((half_digits, parts)) {
        rows += "{name},,{name}-lost,{(half_digits + 3) * half_digit + parts}e-15\n"
      }
    }

    StudyFiles { branches: names.map(name => "{name},only,1\n").join(""), rows, runs }.write()
    expect run_command("study out --heights 1 --periods 1").exit_code
      == Int(nearby.any(source => source.unsure is not none))
    expect rows_of("ranking.csv").size == names.size
    results.check_ranking_order(names)
  })
}

// Z brings 10 m once in 100 years unless it's quiet. With 15 other faults that have no earthquakes,
// there are 983,040 combinations.
fn run_quiet(active: Str, quiet: Str, is_z_first: Bool = true) -> CommandResult {
  leaves = List.filled_by(29, at => "Z,quiet/q{at},1/29\n").join("")
  z = "Z,active,{active}\nZ,quiet,{quiet}\n{leaves}"
  others = List.filled_by(15, at => "f{at},a,1/3\nf{at},b,2/3\n").join("")
  rows = "Z,active,z,0.01\nZ,quiet,,0\n" + List.filled_by(15, at => "f{at},,,0\n").join("")
  branches = if is_z_first { z + others } else { others + z }
  StudyFiles { branches, rows, runs: [("z", "P1,10\n")] }.write()
  run_command("study out --heights 1 --periods 500 --combinations 1000000")
}

test "among nearly a million combinations, a tied percentile is the higher value" with scenarios {
  set_time_limit(120s)
  with_machine(() => {
    result = run_quiet("0.95", "0.05", is_z_first: each(true, false))
    expect result.exit_code == 0 and result.stdout == report_named("tied_percentile")
  })
}

test "a weight that misses a percentile by a millionth is no tie" with scenarios {
  set_time_limit(120s)
  with_machine(() => {
    result = run_quiet("0.949999", "0.050001")
    expect result.exit_code == 0 and result.stdout == report_named("untied_percentile")
  })
}

// Saving the results: what may be replaced, and what happens if saving fails or is shared.
import server/scenarios {
  CommandResult, check_concurrent, read_file, read_file_bytes, remove_file, run_command,
  start_command, write_file,
}
import ./harness {
  StudyFiles, refusal, result_names, rows_of, saved_results, small_study, with_study,
}

test "the results can't be saved among the runs" with scenarios {
  with_study(small_study, () => {
    expect run_command("study {each("study/runs", "study/runs/out", "study/runs/near/new")}")
      == refusal("OUT can't be inside the study's runs/")
  })
}

test "results that can't be saved end with 3" with scenarios {
  with_study(small_study, () => {
    write_file("taken", "a file")
    result = run_command("study taken")
    expect result.exit_code == 3
    expect result.stderr.starts_with("coastal-hazard: can't save the results: taken")
  })
}

test "a reader that stops early doesn't hide that runs are missing" with scenarios {
  with_study(small_study, () => {
    remove_file("study/runs/far.csv")
    process = start_command("study out")
    process.close_output()
    expect process.wait_for_exit(1m) == 1
    expect process.stderr().contains("missing runs: 1 of 3")
  })
}

test "two commands that save to one folder act as if one ran after the other" with scenarios {
  with_study(small_study, () => {
    check_concurrent("study out --heights 1 --periods 100", "study out --heights 2 --periods 500")
  })
}

test "whatever fails, the results of two commands are never mixed" with scenarios {
  with_study(small_study, () => {
    command = "study out --heights 2 --periods 500"
    expect run_command(command).exit_code == 0
    later = saved_results()

    // The spare run makes runs.csv differ too.
    write_file("study/runs/spare.csv", "")
    expect run_command("study out --heights 1 --periods 100").exit_code == 0
    earlier = saved_results()
    remove_file("study/runs/spare.csv")

    var exit_code = 0
    simulate(() => { exit_code = run_command(command).exit_code })
    left = saved_results()
    if exit_code == 0 { expect left == later }

    // A run that can't be read gives results of its own, so the new files needn't be `later`.
    present = left.filter(file => file is not none)
    expect present.count(file => earlier.has(file)) is 0 or present.all(file => earlier.has(file))
  })
}

fn refusal_to_replace(name: Str) -> CommandResult {
  refusal("OUT's {name} isn't an earlier result, so move it or choose another OUT")
}

test "a file that isn't an earlier result is never replaced" with scenarios {
  with_study(small_study, () => {
    expect run_command("study out").exit_code == 0
    name = result_names[each(0..5)]
    write_file("out/{name}", each("point,height\nP1,6.5\n", "\n1,2\n", "メモ"))
    before = saved_results()
    expect run_command("study out --heights 1") == refusal_to_replace(name)
    expect saved_results() == before
  })
}

test "earlier results are replaced, even if a spreadsheet has saved them again" with scenarios {
  with_study(small_study, () => {
    expect run_command("study out").exit_code == 0
    write_file("out/runs.csv", "\"scenario\",\"source\",\"status\",\"reason\"\r\n")
    remove_file("study/runs/far.csv")
    expect run_command("study out").exit_code == 1
    expect rows_of("runs.csv")[2] == "far,Far,missing,no such file or folder"
  })
}

const single_study = StudyFiles {
  branches: "A,only,1\n",
  rows: "A,,a,0.01\n",
  runs: [("a", "P1,12.5\n")],
}

fn run_single() -> CommandResult { run_command("study out --heights 1 --periods 500") }

test "a column of notes is kept, whatever its heading" with scenarios {
  with_study(single_study, () => {
    expect run_single().exit_code == 0
    name = each("heights.csv", "ranking.csv")
    lines = (read_file("out/{name}") else panic("it was saved")).lines().map(line => "{line}")
    heading = each("note", "備考", "2027", "")
    write_file("out/{name}", "{lines[0]},{heading}\r\n{lines[1]},防潮堤を確認\r\n")
    before = saved_results()
    expect run_single() == refusal_to_replace(name)
    expect saved_results() == before
  })
}

type Choice = Int where 0 <= it < 3
type Encoding = utf8 | utf16_le | utf16_be

// How a spreadsheet saves a file again. It may have read each line as just one cell.
data Saving {
  is_one_cell: Bool,
  is_quoted: Bool,
  separator: Choice,
  line_ending: Choice,
  encoding: Encoding,
  has_mark: Bool,
}

fn Saving.line(self, line: Str) -> Text {
  cells = if @is_one_cell { [line] } else { line.split(',').list() }
  cells
    .map(cell => if @is_quoted { "\"{cell}\"" } else { "{cell}" })
    .join([",", ";", "\t"][@separator])
}

fn Saving.lines(self, name: Str) -> List<Text> {
  text = read_file("out/{name}") else panic("{name} wasn't saved")
  text.trim_prefix("\u{feff}").lines().map(line => @line(line))
}

fn Saving.file(self, lines: [Text]) -> List<u8> {
  mark = if @has_mark { "\u{feff}" } else { "" }
  text = mark + lines.map(line => line + ["\n", "\r\n", "\r"][@line_ending]).join("")
  var units = List<u16>()
  units.extend_utf16(text)
  match @encoding {
    :utf8 => text.into_bytes()
    :utf16_le => units.flat_map(unit => copy unit.le_bytes()[..])
    :utf16_be => units.flat_map(unit => copy unit.be_bytes()[..])
  }
}

test "however a spreadsheet saves a result again, it's replaced" (saving: Saving) with scenarios {
  with_study(single_study, () => {
    first = run_single()
    saved = saved_results()
    for name in result_names { write_file("out/{name}", saving.file(saving.lines(name))) }
    expect run_single() == first and saved_results() == saved
  })
}

const count_chars = ascii_set("0123456789,;\t")

fn has_digit(text: Str) -> Bool { text.bytes.any(byte => byte.is_digit()) }

test "whatever is added to a result's first line, no file is changed" (
  saving: Saving,
  note: Text,
  place: u8,
) with scenarios {
  with_study(single_study, () => {
    expect run_single().exit_code == 0
    name = result_names[each(0..5)]
    var lines = saving.lines(name)
    at = [0, lines[0].size, lines[0].size, place % lines[0].size][place % 4]
    (start, end) = (copy lines[0][..at], copy lines[0][at..])

    // A line break would begin a second line, and a byte-order mark isn't text.
    own = note.replace("\n", "").replace("\r", "").replace("\u{feff}", "")
    for added in [own, ",", ";", "\t", " ", "\"", ",\"\"", "2027", ",備考", ";ü", "上", "?"] {
      // Digits beside one of the report's counts may just make it another count.
      is_at_count = has_digit(start.last_bytes(1)) or has_digit(end.first_bytes(1))
      is_number = has_digit(added) and added.trim_chars(count_chars).is_empty()
      if added.is_empty() or (is_at_count and is_number) { continue }
      lines[0] = "{start}{added}{end}"
      write_file("out/{name}", saving.file(lines))
      before = result_names.map(file => read_file_bytes("out/{file}"))
      expect run_command("study out") == refusal_to_replace(name)
      expect result_names.map(file => read_file_bytes("out/{file}")) == before
    }
  })
}

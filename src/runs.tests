fn run_of(file: [u8]) -> Run {
  read_run(file, towns.read_towns("town,point\nA,1\nA,2\nB,3\nB,4\n"), [])
}

fn Run.levels(self) -> List<(Level, Level)> {
  @peaks.map(peak => (peak.level(:at_least), peak.level(:at_most)))
}

test "a town's height is its highest point's, and other points are ignored" {
  run = run_of("point,height\n4,0\n2,1.5\n1,2.5\n3,0\n9,junk\n")
  expect run.status() == :used and run.reason == ""
  expect run.levels() == [(250, 250), (0, 0)]
}

test "a point with no valid height leaves its town's height open above" {
  run = run_of("point,height\n1,2.5\n{each("", "2,\n", "2,NaN\n", "2,-9999\n")}3,1\n4,1\n")
  expect run.status() == :partly_missing and run.reason == "no valid height at 2"
  expect run.levels() == [(250, unbounded), (100, 100)]
}

test "a file with no heights is missing" {
  run = run_of(each("point,height\n", "point,height"))
  expect run.status() == :missing
  expect run.reason == "no valid height at 1, 2, 3 and 1 other point"
}

test "a damaged file is missing" {
  (file, reason) = each(
    ("", "it's empty"),
    ("point,depth\n1,1\n", "the header has no column called height"),
    ("point,height\n1,1\n2,1\n3,1\n4,1\n1,0\n", "line 6: the point 1 appears twice"),
    ("point,height\n1,1\n2,0,5\n", "line 3: it has 3 cells, but the header has 2"),
  )

  run = run_of(file)
  expect run.status() == :missing and run.reason == reason
  expect run.levels() == [(0, unbounded), (0, unbounded)]
}

test "a file that's cut short anywhere never makes a town look calmer" {
  file = "point,height\n1,0.5\n2,12.5\n3,0.25\n4,0.95\n"
  run = run_of(file.bytes[..each(0..file.size)])
  expect run.status() != :used
  for at, truth in [1250, 95] { expect run.levels()[at].0 <= truth <= run.levels()[at].1 }
}

test "a last line with no line break is explained" {
  expect run_of("point,height\n1,1\n2,1\n3,1\n4,1").reason
    == "no valid height at 4; the last line has no line break, so it may be cut short and wasn't read"
}

test "a point that's given again on a last line with no line break makes the run missing" {
  run = run_of("point,height\n1,0\n2,0\n3,0\n4,0\n1,12.5")
  expect run.status() == :missing and run.reason == "line 6: the point 1 appears twice"
}

// Points 1 to 4 are the towns', and 5 is nobody's.
type Point = Int where 1 <= it <= 5
type Given = List<(Point, Height)> where it.size <= 8

test "no height that's in a file is above its town's upper bound, however the file ends" (
  given: Given,
  starts_calm: Bool,
  is_height_first: Bool,
) {
  calm: List<(Point, Height)> = if starts_calm { [(1, 0), (2, 0), (3, 0), (4, 0)] } else { [] }
  rows = [("point", "height")].map(((a, b)) => ("{a}", "{b}"))
    + (calm + given).map(((point, height)) => ("{point}", units.meters_text(height)))
  lines = rows.map(((a, b)) => if is_height_first { "{b},{a}" } else { "{a},{b}" })
  (between, end) = each(("\n", "\n"), ("\n", ""), ("\r\n", "\r\n"), ("\r\n", "\r"), ("\r\n", ""))
  levels = run_of(lines.join(between) + end).levels()
  for (point, height) in given {
    if point != 5 { expect height <= levels[(point - 1) / 2].1 }
  }
}

type Cell = left_out | blank | marked | centimeters(u8)

test "a run's status depends on which points have a valid height, and not on the heights" (
  cells: [Cell; 5],
) {
  var file = "point,height\n"
  for at, cell in cells {
    match cell {
      :left_out => {}
      :blank => file += "{at + 1},\n"
      :marked => file += "{at + 1},99.99\n"
      :centimeters(height) => file += "{at + 1},{units.meters_text(height % 2 * height)}\n"
    }
  }

  valid = cells[..4].count(cell => cell is :centimeters(_))
  run = read_run(file, towns.read_towns("town,point\nA,1\nA,2\nB,3\nB,4\n"), [99.99])
  expect run.status() == match valid {
    0 => Status.missing
    4 => :used
    else => :partly_missing
  }
}

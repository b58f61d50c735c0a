// What a scenario's simulation says about each town, including what it leaves unknown.
import ./level { Level, unbounded }
import ./sheet { Problem }
import ./towns { Town, Towns }
import ./units { Height, read_height }

// The water at a town rose to `known` at least. If some point has no height, it may have gone
// higher.
pub data Peak { known: Height, is_complete: Bool }

// Every figure is worked out twice, with the least and the most that the missing heights could be.
pub type Bound = at_least | at_most
pub data Bounds<T> { at_least: T, at_most: T }

pub fn Peak.level(self, bound: Bound) -> Level {
  // A height that's missing is never taken for calm water, nor for any other height.
  claim if @is_complete or bound == :at_least {
    result == @known
  } else {
    result > units.max_height
  }

  if bound is :at_most and not @is_complete { unbounded } else { @known }
}

// `peaks` has one for each town. `reason` says why some are incomplete, and is otherwise empty.
// `has_heights` is whether any town's point has a valid height, which a peak of 0 doesn't tell.
pub data Run { peaks: List<Peak>, has_heights: Bool, reason: Text }

pub table Status | label: Str {
  used           | "used"
  partly_missing | "partly missing"
  missing        | "missing"
  unexpected     | "unexpected"
}

pub fn Run.status(self) -> Status {
  if @peaks.all(peak => peak.is_complete) {
    :used
  } else if @has_heights {
    :partly_missing
  } else {
    :missing
  }
}

// Returns a run that says nothing about any town.
pub fn missing(towns: Towns, reason: Str) -> Run {
  claim result.peaks.size == towns.list.size and result.peaks.all(peak => not peak.is_complete)

  Run {
    peaks: List.filled(towns.list.size, Peak { known: 0, is_complete: false }),
    has_heights: false,
    reason,
  }
}

// Reads a run's file. One that's damaged counts as missing, since none of it can be trusted.
pub fn read_run(bytes: [u8], towns: Towns, no_data: [F64]) -> Run {
  // A simulation that died while writing 12.5 may have left just the 1.
  whole_lines = if bytes.find_last('\n') is some(at) { at + 1 } else { bytes.size }
  heights = read_heights(bytes, whole_lines, towns.points, no_data) catch problem {
    return missing(towns, "{problem}")
  }

  absent = towns.points.filter_map((name, at) => if heights[at] is none { name } else { none })
  var reason = describe_absent(absent)
  if not absent.is_empty() and not bytes[whole_lines..].trim().is_empty() {
    reason += "; the last line has no line break, so it may be cut short and wasn't read"
  }

  has_heights = heights.any(height => height is not none)
  Run { peaks: towns.list.map(town => peak_at(town, heights)), has_heights, reason }
}

// A row that's about a town's point. `at` is the point's position.
data Reading { line: Size, at: Size, height: Height? }

fn readings(bytes: [u8], points: Map<Text, Size>, no_data: [F64]) -> List<Reading> {
  var found = List<Reading>()
  sheet.each_row(bytes, ["point", "height"], row => {
    [point, height] = row.cells else panic("a row has a cell for each column")
    at = points.get(point) else return
    found.push(Reading { line: row.line, at, height: read_height(height, no_data) })
  })

  found
}

// Returns the height at each of `points`, or none where the first `whole_lines` bytes give none.
fn read_heights(
  bytes: [u8],
  whole_lines: Size,
  points: Map<Text, Size>,
  no_data: [F64],
) -> List<Height?> {
  finished = readings(bytes[..whole_lines], points, no_data)
  refuse_repeats(finished, points)

  // An unfinished line's height isn't trusted, but if it reads as a row, it can repeat a point.
  if whole_lines < bytes.size {
    all = readings(bytes.trim_end(), points, no_data) catch Problem(_) { [] }
    refuse_repeats(all, points)
  }

  var heights: List<Height?> = List.filled(points.size, none)
  for each in finished { heights[each.at] = each.height }
  heights
}

fn refuse_repeats(found: [Reading], points: Map<Text, Size>) {
  var is_seen = List.filled(points.size, false)
  for each in found {
    if is_seen[each.at] {
      fail Problem { line: each.line, message: "the point {points.keys()[each.at]} appears twice" }
    }

    is_seen[each.at] = true
  }
}

// A town's height is that of its highest point.
fn peak_at(town: Town, heights: [Height?]) -> Peak {
  claim result.is_complete == town.points.all(point => heights[point] is not none)
  claim every point in town.points { (heights[point] else 0) <= result.known }
  claim result.known == 0 or any point in town.points { heights[point] == result.known }

  var peak = Peak { known: 0, is_complete: true }
  for point in town.points {
    match heights[point] {
      some(height) => peak.known = max(peak.known, height)
      none => peak.is_complete = false
    }
  }

  peak
}

fn describe_absent(points: [Str]) -> Text {
  if points.is_empty() { return "" }
  named = points.first_items(3)
  others = points.size - named.size
  rest = if others > 0 { " and {others.with_noun("other point", "other points")}" } else { "" }
  "no valid height at {named.join(", ")}{rest}"
}

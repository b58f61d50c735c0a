// Checks the files that the command saved in `out`, and its report, against what the model expects.
import server/scenarios { read_file }
import ./expected { Culprit, Model, Range, statistics, status }
import ./sketch { Place, Sketch }

// What the command is asked, in order.
pub const options = "--heights 0,0.5,1,3,7.77 --periods 30,100,300,475,10000"

const heights: List<(Text, F64)> = [
  ("0.00", 0.0),
  ("0.50", 0.5),
  ("1.00", 1.0),
  ("3.00", 3.0),
  ("7.77", 7.77),
]

const periods: List<Int> = [30, 100, 300, 475, 10_000]

// Returns the cells of a result file's rows, after checking its header.
fn saved_rows(name: Str, header: Str) -> List<List<Text>> {
  text = read_file("out/{name}") else panic("{name} wasn't saved")
  expect text.replace("\"", "").starts_with("\u{feff}{header}\n")
  text.lines()[1..].map(line => line.split(',').map(cell => cell.replace("\"", "")))
}

fn number(cell: Str) -> F64 {
  if cell == "inf" { F64.infinity() } else { cell.to_float() else panic("{cell} isn't a number") }
}

fn range_of(least: Str, most: Str) -> Range { Range { least: number(least), most: number(most) } }

// Whether `printed` is `exact`, rounded to that many significant digits.
fn has_digits(printed: Range, exact: Range, digits: Int) -> Bool {
  error = 5.001 / F64(10.pow(digits))
  (printed.least - exact.least).abs() <= exact.least * error
    and (printed.most - exact.most).abs() <= exact.most * error
}

fn is_within(printed: Range, exact: Range, error: F64) -> Bool {
  (printed.least - exact.least).abs() <= error and (printed.most - exact.most).abs() <= error
}

pub fn curve_rows() -> List<(List<Text>, Range)> {
  saved_rows("curves.csv", "town,height_m,statistic,chance_at_least,chance_at_most")
    .map(row => (copy row[..3], range_of(row[3], row[4])))
}

pub fn height_rows() -> List<(List<Text>, Range)> {
  saved_rows("heights.csv", "town,years,statistic,height_m_at_least,height_m_at_most")
    .map(row => (copy row[..3], range_of(row[3], row[4])))
}

fn check_runs(study: Sketch) {
  rows = saved_rows("runs.csv", "scenario,source,status,reason")
  expect rows.map(row => (row[0], row[1], row[2]))
    == study.waves.map(wave => (wave.scenario, wave.fault, status(wave, study.places)))
  for row in rows { expect (row[3] == "") == (row[2] == "used") }
}

fn check_curves(towns: [(Text, Model)]) {
  var rows = Deque.of(curve_rows())
  for (town, model) in towns {
    for (height, meters) in heights {
      for at, chance in model.chances(meters) {
        (key, printed) = rows.pop_front() else panic("curves.csv ends early")
        expect key == [town, height, statistics[at]] and has_digits(printed, chance, 6)
      }
    }
  }

  expect rows.is_empty()
}

fn check_heights(towns: [(Text, Model)]) {
  var rows = List<(List<Text>, Range)>()
  for (town, model) in towns {
    for years in periods {
      for at, height in model.heights(years) {
        rows.push(([town, "{years}", statistics[at]], height))
      }
    }
  }

  expect height_rows() == rows
}

fn ranked_at(model: Model, years: Int) -> F64 {
  model.heights(years)[0].least.max_ignoring_nan(0.01)
}

fn ranking_rows() -> List<List<Text>> {
  saved_rows(
    "ranking.csv",
    "town,years,height_m,rank,source,rate_at_least,rate_at_most,share_at_least,share_at_most",
  )
}

// Checks that each ranking goes by the most that's printed, then by the least, and then by the
// order of `sources`.
pub fn check_ranking_order(sources: [Text]) {
  for rows in ranking_rows().chunks_by(row => (row[0], row[1])) {
    expect rows == rows.sorted_by(row => {
      position = sources.find(row[4]) else panic("{row[4]} isn't a source")
      (-number(row[6]), -number(row[5]), position)
    })
  }
}

fn check_ranking(towns: [(Text, Model)]) {
  var rows = Deque.of(ranking_rows())
  for (town, model) in towns {
    for years in periods {
      meters = ranked_at(model, years)
      var unlisted = model.culprits(meters)
      for rank in 1..=unlisted.size {
        row = rows.pop_front() else panic("ranking.csv ends early")
        expect row[..4] == [town, "{years}", meters.to_fixed(2), "{rank}"]
        at = unlisted.find_where(each => each.name == row[4]) else panic("{row[4]} isn't due")
        culprit = unlisted.remove(at)
        expect has_digits(range_of(row[5], row[6]), culprit.rate, 6)
        expect is_within(range_of(row[7], row[8]), culprit.share, 5.001e-7)
      }
    }
  }

  expect rows.is_empty()
}

pub fn check_files(study: Sketch) {
  towns = study.places.map(place => (place.name, Model(study, place)))
  check_runs(study)
  check_curves(towns)
  check_heights(towns)
  check_ranking(towns)
  check_ranking_order(study.faults.map(fault => fault.name))
}

// Whether each bound is between the model's lowest and highest, but for `error` times itself.
fn is_between(printed: Range, low: Range, high: Range, error: F64) -> Bool {
  low.least <= printed.least * (1.0 + error)
    and printed.least * (1.0 - error) <= high.least
    and low.most <= printed.most * (1.0 + error)
    and printed.most * (1.0 - error) <= high.most
}

const six_digits = 5.001e-6
const no_rate = Range { least: 0.0, most: 0.0 }

fn rate_of(culprits: [Culprit], name: Str) -> Range {
  culprits.first_where(each => each.name == name)?.rate else no_rate
}

// Checks a study with scatter, whose parts may each be off by 1e-9.
pub fn check_scattered_files(study: Sketch) {
  var curves = Deque.of(curve_rows()), levels = Deque.of(height_rows())
  ranked = ranking_rows()
  for place in study.places {
    (low, high) = (Model(study, place, -1.0), Model(study, place, 1.0))
    for (height, meters) in heights {
      (least, most) = (low.chances(meters), high.chances(meters))
      for at, statistic in statistics {
        (key, printed) = curves.pop_front() else panic("curves.csv ends early")
        expect key == [place.name, height, statistic]
        expect is_between(printed, least[at], most[at], six_digits)
      }
    }

    for years in periods {
      (least, most) = (low.heights(years), high.heights(years))
      reached = levels[0].1.least.max_ignoring_nan(0.01)
      for at, statistic in statistics {
        (key, printed) = levels.pop_front() else panic("heights.csv ends early")
        expect key == [place.name, "{years}", statistic]
        expect is_between(printed, least[at], most[at], 0.0)
      }

      rows = ranked.filter(row => row[0] == place.name and row[1] == "{years}")
      expect rows.all(row => row[2] == reached.to_fixed(2))
      (fewest, all) = (low.culprits(reached), high.culprits(reached))
      for fault in study.faults {
        printed = rows.first_where(row => row[4] == fault.name).map(row => range_of(row[5], row[6]))
        expect is_between(
          printed else no_rate,
          rate_of(fewest, fault.name),
          rate_of(all, fault.name),
          six_digits,
        )
      }
    }
  }

  expect curves.is_empty() and levels.is_empty()
  check_runs(study)
  check_ranking_order(study.faults.map(fault => fault.name))
}

// Returns the cells of a table in the report, without its title and header.
fn table_rows(section: Str) -> List<List<Text>> {
  section.lines()[2..]
    .map(line => line.split_text("  ").map(cell => "{cell.trim()}").filter(cell => cell != ""))
}

// Reads "1.00", "1.00 to 2.00" or "1.00 or more".
fn shown_range(cell: Str) -> Range {
  if cell.strip_suffix(" or more") is some(least) { return range_of(least, "inf") }
  (least, most) = cell.cut_text(" to ")
  range_of(least, most else least)
}

// The report's columns are the mean, p5, p50 and p95.
fn shown(figures: [Range]) -> List<Range> { [0, 1, 3, 5].map(at => figures[at]) }

// Checks the sources that the report names for a period, against their rows in ranking.csv.
fn check_leaders(cell: Str, ranked: [List<Text>]) {
  parts = cell.split_text(", ").map(part => "{part}")
  if ranked.is_empty() { expect parts == ["none"] }
  if ranked.size > 3 { expect parts[3..] == ["and {ranked.size - 3} more"] }
  if 0 < ranked.size <= 3 { expect parts.size == ranked.size }
  for at, row in ranked.first_items(3) {
    percents = parts[at].strip_prefix("{row[4]} ") else panic("{parts[at]} isn't {row[4]}'s")
    printed = shown_range(percents.replace("%", "").replace("<1", "0.25"))
    share = range_of(row[7], row[8])
    expect is_within(
      printed,
      Range { least: share.least * 100.0, most: share.most * 100.0 },
      0.5001,
    )
  }
}

// `sections` has the town's heading and its three tables.
fn check_town(study: Sketch, place: Place, sections: [Text]) {
  model = Model(study, place)
  lacking = study.waves.count(wave => status(wave, [place]) != "used")
  [title, ..] = sections[0].lines() else panic("a town has a heading")
  expect title == "== {place.name} =="
  expect sections[0].lines()[1..].map(line => line.cut(' ').0.to_int() else 0)
    == if lacking == 0 { [] } else { [lacking] }

  (by_rarity, sources, chances) =
    (table_rows(sections[1]), table_rows(sections[2]), table_rows(sections[3]))
  expect by_rarity.size == periods.size and sources.size == periods.size
  for at, years in periods {
    label = "{years.with_commas()} years"
    expect by_rarity[at][0] == label
    expect by_rarity[at][1..].map(cell => shown_range(cell)) == shown(model.heights(years))
    expect sources[at][..2] == [label, "{ranked_at(model, years).to_fixed(2)} m"]
    ranked = ranking_rows().filter(row => row[0] == place.name and row[1] == "{years}")
    check_leaders(sources[at][2], ranked)
  }

  expect chances.map(row => row[0]) == heights.map(height => "{height.0} m")
  for at, (_, meters) in heights {
    for column, chance in shown(model.chances(meters)) {
      expect has_digits(shown_range(chances[at][1 + column]), chance, 3)
    }
  }
}

pub fn check_report(study: Sketch, report: Str) {
  sections = report.split_text("\n\n").map(section => "{section}")
  statuses = study.waves.map(wave => status(wave, study.places))
  counts = ["used", "partly missing", "missing"].map(
    name => "{statuses.count(each => each == name)} {name}"
  )
  expect sections[0].lines() == [
    "Runs: {counts.join(", ")}, 0 unexpected",
    "Combinations of alternatives: all {Model(study, study.places[0]).combinations()}",
  ]

  first = if statuses.all(each => each == "used") { 1 } else { 2 }
  expect sections.size == first + 4 * study.places.size
  for at, place in study.places { check_town(study, place, sections[first + 4 * at..][..4]) }
}

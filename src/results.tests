// Checks the files that the command saved in `out`, and its report, against sketch_model.tests.
import server/scenarios { read_file }
import ./sketch { Place, Sketch }
import ./sketch_model { Culprit, Model, Range, statistics, status }

// What the command is asked, in order.
pub const options = "--heights 0,0.5,1,3,7.77 --periods 30,100,300,475,10000"

const heights: List<Text> = ["0.00", "0.50", "1.00", "3.00", "7.77"]
const periods: List<Int> = [30, 100, 300, 475, 10_000]

// Returns the cells of a result file's rows, after checking its header.
fn saved_rows(name: Str, header: Str) -> List<List<Text>> {
  text = read_file("out/{name}") else panic("{name} wasn't saved")
  expect text.replace("\"", "").starts_with("\u{feff}{header}\n")
  text.lines()[1..].map(line => line.split(',').map(cell => cell.replace("\"", "")))
}

fn number(cell: Str) -> F64 {
  if cell == "inf" { F64.infinity() } else { cell.to_float() else panic("{cell} isn't a number") }
}

fn range_of(least: Str, most: Str) -> Range { Range { least: number(least), most: number(most) } }

// The least and the most that the model allows a figure to be.
data Allowed { low: Range, high: Range }

// How far a figure may be moved, as a part of itself, by being printed to that many digits.
const no_rounding = 0.0
const three_digits = 5.001e-3
const six_digits = 5.001e-6

fn Allowed.has(self, printed: Range, rounding: F64) -> Bool {
  slack = 1.0 + rounding
  @low.least <= printed.least * slack
    and printed.least <= @high.least * slack
    and @low.most <= printed.most * slack
    and printed.most <= @high.most * slack
}

fn exactly(figure: Range) -> Allowed { Allowed { low: figure, high: figure } }

fn is_within(printed: Range, exact: Range, error: F64) -> Bool {
  (printed.least - exact.least).abs() <= error and (printed.most - exact.most).abs() <= error
}

// `question` is a height in curves.csv, and a period in heights.csv.
pub data Key { town: Text, question: Text, statistic: Text }
pub data FigureRow { key: Key, figure: Range }

fn figure_rows(name: Str, header: Str) -> List<FigureRow> {
  saved_rows(name, header).map(cells => {
    [town, question, statistic, least, most] = cells else panic("a row of {name} has five cells")
    FigureRow { key: Key { town, question, statistic }, figure: range_of(least, most) }
  })
}

pub fn curve_rows() -> List<FigureRow> {
  figure_rows("curves.csv", "town,height_m,statistic,chance_at_least,chance_at_most")
}

pub fn height_rows() -> List<FigureRow> {
  figure_rows("heights.csv", "town,years,statistic,height_m_at_least,height_m_at_most")
}

data RankedRow {
  town: Text,
  years: Text,
  height: Text,
  rank: Text,
  source: Text,
  rate: Range,
  share: Range,
}

fn ranking_rows() -> List<RankedRow> {
  header = "town,years,height_m,rank,source,rate_at_least,rate_at_most,share_at_least,share_at_most"
  saved_rows("ranking.csv", header).map(cells => {
    [town, years, height, rank, source, least_rate, most_rate, least_share, most_share] =
      cells else panic("a row of ranking.csv has nine cells")
    (rate, share) = (range_of(least_rate, most_rate), range_of(least_share, most_share))
    RankedRow { town, years, height, rank, source, rate, share }
  })
}

fn ranking_for(town: Str, years: Int) -> List<RankedRow> {
  ranking_rows().filter(row => row.town == town and row.years == "{years}")
}

fn check_runs(study: Sketch) {
  rows = saved_rows("runs.csv", "scenario,source,status,reason")
  expect rows.map(row => (row[0], row[1], row[2]))
    == study.waves.map(wave => (wave.scenario, wave.fault, status(wave, study.places)))
  for row in rows { expect (row[3] == "") == (row[2] == "used") }
}

// A town's model at each end of the tolerance for scatter. With no scatter, the two are the same.
data TownModels { name: Text, low: Model, high: Model }

// Checks that `rows` are just these, in order: one for each town, question and statistic. `figures`
// gives a model's statistics for the question at a position.
fn check_figures(
  rows: [FigureRow],
  towns: [TownModels],
  questions: [Text],
  rounding: F64,
  figures: fn(Model, Size) -> List<Range>,
) {
  var left = Deque.of(rows)
  for town in towns {
    for asked, question in questions {
      (low, high) = (figures(town.low, asked), figures(town.high, asked))
      for at, statistic in statistics {
        row = left.pop_front() else panic("the file ends early")
        expect row.key == Key { town: town.name, question, statistic }
        expect Allowed { low: low[at], high: high[at] }.has(row.figure, rounding)
      }
    }
  }

  expect left.is_empty()
}

// Checks that each ranking goes by the most that's printed, then by the least, and then by the
// order of `sources`.
pub fn check_ranking_order(sources: [Text]) {
  for rows in ranking_rows().chunks_by(row => (row.town, row.years)) {
    expect rows == rows.sorted_by(row => {
      position = sources.find(row.source) else panic("{row.source} isn't a source")
      (-row.rate.most, -row.rate.least, position)
    })
  }
}

fn ranked_at(mean_height: Range) -> F64 { mean_height.least.max_ignoring_nan(0.01) }

fn check_exact_ranking(towns: [TownModels]) {
  var rows = Deque.of(ranking_rows())
  for town in towns {
    for years in periods {
      meters = ranked_at(town.low.heights(years)[0])
      var unlisted = town.low.culprits(meters)
      for rank in 1..=unlisted.size {
        row = rows.pop_front() else panic("ranking.csv ends early")
        expect row.town == town.name and row.years == "{years}"
        expect row.height == meters.to_fixed(2) and row.rank == "{rank}"
        at = unlisted.find_where(each => each.name == row.source)
          else panic("{row.source} isn't due")
        culprit = unlisted.remove(at)
        expect exactly(culprit.rate).has(row.rate, six_digits)
        expect is_within(row.share, culprit.share, 5.001e-7)
      }
    }
  }

  expect rows.is_empty()
}

const no_rate = Range { least: 0.0, most: 0.0 }

fn rate_of(culprits: [Culprit], name: Str) -> Range {
  culprits.first_where(each => each.name == name)?.rate else no_rate
}

// With scatter, the model can't be sure of the ranked height, or of which sources reach it. So this
// takes the height that was saved, and checks every source's rate there.
fn check_scattered_ranking(towns: [TownModels], sources: [Text]) {
  levels = height_rows()
  for town in towns {
    for years in periods {
      key = Key { town: town.name, question: "{years}", statistic: "mean" }
      mean = levels.first_where(row => row.key == key) else panic("heights.csv has each mean")
      meters = ranked_at(mean.figure)
      rows = ranking_for(town.name, years)
      expect rows.all(row => row.height == meters.to_fixed(2))
      (fewest, all) = (town.low.culprits(meters), town.high.culprits(meters))
      for source in sources {
        printed = rows.first_where(row => row.source == source)?.rate else no_rate
        allowed = Allowed { low: rate_of(fewest, source), high: rate_of(all, source) }
        expect allowed.has(printed, six_digits)
      }
    }
  }
}

// If the study has settings, each part of a rate may be off by 1e-9. Otherwise nothing may be.
pub fn check_files(study: Sketch) {
  is_exact = study.usual is none
  lean = if is_exact { 0.0 } else { 1.0 }
  towns = study.places.map(place => TownModels {
    name: place.name,
    low: Model(study, place, -lean),
    high: Model(study, place, lean),
  })

  check_runs(study)
  check_figures(
    curve_rows(),
    towns,
    heights,
    six_digits,
    (model, at) => model.chances(number(heights[at])),
  )
  labels = periods.map(years => "{years}")
  check_figures(
    height_rows(),
    towns,
    labels,
    no_rounding,
    (model, at) => model.heights(periods[at]),
  )

  sources = study.faults.map(fault => fault.name)
  if is_exact { check_exact_ranking(towns) } else { check_scattered_ranking(towns, sources) }
  check_ranking_order(sources)
}

// Returns the cells of a table in the report, without its title and header.
fn table_rows(section: Str) -> List<List<Text>> {
  section.lines()[2..]
    .map(line => line.split_text("  ").map(cell => "{cell.trim()}").filter(cell => cell != ""))
}

// Reads "1.00", "1.00 to 2.00" or "1.00 or more".
fn shown_range(cell: Str) -> Range {
  if cell.strip_suffix(" or more") is some(least) { return range_of(least, "inf") }
  (least, most) = cell.cut_text(" to ")
  range_of(least, most else least)
}

// The report's columns are the mean, p5, p50 and p95.
fn shown(figures: [Range]) -> List<Range> { [0, 1, 3, 5].map(at => figures[at]) }

// Checks the sources that the report names for a period, against their rows in ranking.csv.
fn check_leaders(cell: Str, ranked: [RankedRow]) {
  parts = cell.split_text(", ").map(part => "{part}")
  if ranked.is_empty() { expect parts == ["none"] }
  if ranked.size > 3 { expect parts[3..] == ["and {ranked.size - 3} more"] }
  if 0 < ranked.size <= 3 { expect parts.size == ranked.size }
  for at, row in ranked.first_items(3) {
    percents =
      parts[at].strip_prefix("{row.source} ") else panic("{parts[at]} isn't {row.source}'s")
    printed = shown_range(percents.replace("%", "").replace("<1", "0.25"))
    share = Range { least: row.share.least * 100.0, most: row.share.most * 100.0 }
    expect is_within(printed, share, 0.5001)
  }
}

// `sections` has the town's heading and its three tables.
fn check_town(study: Sketch, place: Place, sections: [Text]) {
  model = Model(study, place)
  lacking = study.waves.count(wave => status(wave, [place]) != "used")
  [title, ..] = sections[0].lines() else panic("a town has a heading")
  expect title == "== {place.name} =="
  expect sections[0].lines()[1..].map(line => line.cut(' ').0.to_int() else 0)
    == if lacking == 0 { [] } else { [lacking] }

  (by_rarity, sources, chances) =
    (table_rows(sections[1]), table_rows(sections[2]), table_rows(sections[3]))
  expect by_rarity.size == periods.size and sources.size == periods.size
  for at, years in periods {
    label = "{years.with_commas()} years"
    expect by_rarity[at][0] == label
    expect by_rarity[at][1..].map(cell => shown_range(cell)) == shown(model.heights(years))
    expect sources[at][..2] == [label, "{ranked_at(model.heights(years)[0]).to_fixed(2)} m"]
    check_leaders(sources[at][2], ranking_for(place.name, years))
  }

  expect chances.map(row => row[0]) == heights.map(height => "{height} m")
  for at, height in heights {
    for column, chance in shown(model.chances(number(height))) {
      expect exactly(chance).has(shown_range(chances[at][1 + column]), three_digits)
    }
  }
}

pub fn check_report(study: Sketch, report: Str) {
  sections = report.split_text("\n\n").map(section => "{section}")
  statuses = study.waves.map(wave => status(wave, study.places))
  counts = ["used", "partly missing", "missing"].map(
    name => "{statuses.count(each => each == name)} {name}"
  )
  expect sections[0].lines() == [
    "Runs: {counts.join(", ")}, 0 unexpected",
    "Combinations of alternatives: all {Model(study, study.places[0]).combinations()}",
  ]

  first = if statuses.all(each => each == "used") { 1 } else { 2 }
  expect sections.size == first + 4 * study.places.size
  for at, place in study.places { check_town(study, place, sections[first + 4 * at..][..4]) }
}

// Writes the results for a person to read. The CSV files have more digits, rows and columns.
import printf
import unicode
import ./assessment { TownResult }
import ./assumptions { Assumption }
import ./combinations { Combinations }
import ./ledger { RunRow }
import ./level { Level, lower_bound, unbounded }
import ./ranking { Contribution }
import ./runs { Bounds, Status }
import ./scatter { Hundredths }
import ./source { Source }
import ./spread { Spread }
import ./units { Fraction, Rate, meters_text, to_float, yearly_chance }

const shown_statistics: List<Text> = ["mean", "p5", "p50", "p95"]
const shown_sources = 3
const shown_runs = 20

pub fn text(
  run_rows: [RunRow],
  sources: [Source],
  chosen: Combinations,
  assumed: [Assumption],
  towns: [TownResult],
) -> Text {
  var sections: List<Text> = [
    overview(run_rows, chosen) + error_line(sources) + assumed_lines(assumed),
  ]
  gaps = run_rows.filter(row => row.status != :used)
  if not gaps.is_empty() { sections.push(gap_table(gaps)) }
  for town in towns {
    sections.append([heading(town), height_table(town), ranking_table(town), chance_table(town)])
  }

  sections.join("\n")
}

fn overview(run_rows: [RunRow], chosen: Combinations) -> Text {
  counts = Status.all.map(
    status => "{run_rows.count(row => row.status == status).with_commas()} {status.label}"
  )
  size = chosen.list.size.with_commas()
  extent = if chosen.is_sample {
    "a sample of {size}, so the percentiles are estimates"
  } else {
    "all {size}"
  }

  """
    Runs: {counts.join(", ")}
    Combinations of alternatives: {extent}

    """
}

// Returns the line about the simulation's error, or nothing if all heights are exact.
fn error_line(sources: [Source]) -> Text {
  settings = sources.flat_map(source => source.alternatives.map(each => each.scatter))
  if settings.all(each => each.is_exact()) { return "" }
  kappas = span(settings.map(each => Hundredths(each.kappa)))
  truncations = span(settings.map(each => Hundredths(each.truncation)))
  "Simulation error: kappa {kappas}, truncation {truncations}\n"
}

fn span(numbers: [Hundredths]) -> Text {
  sorted = numbers.sorted()
  range(sorted[0].text(), sorted[sorted.size - 1].text())
}

fn assumed_lines(assumed: [Assumption]) -> Text {
  names = assumed.map(each => printf.replace_control_chars("{each.source}:{each.path}"))
  names.map(name => "Assumed: {name}\n").join("")
}

fn gap_table(gaps: [RunRow]) -> Text {
  rows: List<List<Text>> =
    gaps.first_items(shown_runs).map(gap => [gap.scenario, gap.status.label, gap.reason])
  var listing = unicode.format_table(rows, [])
  if gaps.size > shown_runs {
    listing += "and {(gaps.size - shown_runs).with_commas()} more, which runs.csv lists\n"
  }

  "Runs to look into\n{listing}"
}

fn heading(town: TownResult) -> Text {
  title = "== {printf.replace_control_chars(town.name)} ==\n"
  if town.missing == 0 { return title }
  count = town.missing.with_noun("scenario lacks", "scenarios lack")
  "{title}{count} a height here, so a range shows all that a figure could be.\n"
}

fn height_table(town: TownResult) -> Text {
  rows = town.rarities.map(
    rarity => [years_text(rarity.years)] + spread_cells(rarity.level, level_range)
  )
  spread_table("Height in meters, by rarity", "once in", rows)
}

fn chance_table(town: TownResult) -> Text {
  rows = town.curve.map(
    point => ["{meters_text(point.height)} m"] + spread_cells(point.rate, chance_range)
  )
  spread_table("Yearly chance of exceeding a height", "height", rows)
}

fn ranking_table(town: TownResult) -> Text {
  var rows: List<List<Text>> = [["once in", "reaching", "largest shares"]]
  for rarity in town.rarities {
    height = "{meters_text(rarity.ranked_at)} m"
    rows.push([years_text(rarity.years), height, leading_sources(rarity.ranking)])
  }

  "Sources responsible\n{unicode.format_table(rows, [:right, :right])}"
}

fn leading_sources(ranking: [Contribution]) -> Text {
  if ranking.is_empty() { return "none" }
  var parts = ranking.first_items(shown_sources).map(
    each => "{each.source} {range(percent_text(each.share.at_least), percent_text(each.share.at_most))}"
  )
  if ranking.size > shown_sources { parts.push("and {ranking.size - shown_sources} more") }
  parts.join(", ")
}

fn spread_table(title: Str, first_column: Str, rows: [List<Text>]) -> Text {
  header: List<Text> = [first_column] + shown_statistics
  alignments = List.filled(header.size, unicode.Align.right)
  "{title}\n{unicode.format_table([header] + rows, alignments)}"
}

fn spread_cells(figure: Bounds<Spread>, cell: fn(Int, Int) -> Text) -> List<Text> {
  least = figure.at_least.values()
  most = figure.at_most.values()
  var cells = List<Text>()
  for at, label in spread.labels() {
    if shown_statistics.has(label) { cells.push(cell(least[at], most[at])) }
  }

  cells
}

fn range(low: Str, high: Str) -> Text {
  if low == high { low } else { "{low} to {high}" }
}

fn level_range(low: Level, high: Level) -> Text {
  if high == unbounded { return "{meters_text(lower_bound(low))} or more" }
  range(meters_text(low), meters_text(high))
}

fn chance_range(low: Rate, high: Rate) -> Text { range(chance_text(low), chance_text(high)) }

fn chance_text(rate: Rate) -> Text {
  if rate == 0 { "0" } else { printf.format_double(yearly_chance(rate), 'e', 2) }
}

fn percent_text(share: Fraction) -> Text {
  percent = (to_float(share) * 100.0).to_fixed(0)
  if share > 0 and percent == "0" { "<1%" } else { "{percent}%" }
}

fn years_text(years: Int) -> Text { years.with_noun("year", "years") }

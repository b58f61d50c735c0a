// Writes the results as CSV.
import csv
import ./assessment { TownResult }
import ./ledger { RunRow }
import ./level { Level, lower_bound, unbounded }
import ./runs { Bounds }
import ./spread { Spread }
import ./units { Rate, meters_text, rate_text, scientific, to_float, yearly_chance }

fn writer_with(header: [Text]) -> csv.Writer {
  var writer = csv.Writer.for_people(',', line_ending: :lf)
  writer.write_row(header)
  writer
}

// Without a byte-order mark, Excel in Japan reads a file as Shift JIS.
fn finish(take writer: csv.Writer) -> Text { "\u{feff}{writer.take_text()}" }

pub fn runs_csv(run_rows: [RunRow]) -> Text {
  var writer = writer_with(["scenario", "source", "status", "reason"])
  for row in run_rows {
    writer.write_row([row.scenario, row.source, row.status.label, row.reason])
  }

  finish(writer)
}

pub fn curves_csv(towns: [TownResult]) -> Text {
  var writer = writer_with(["town", "height_m", "statistic", "chance_at_least", "chance_at_most"])
  for town in towns {
    for point in town.curve {
      start: List<Text> = [town.name, meters_text(point.height)]
      write_spread(edit writer, start, point.rate, chance_cells)
    }
  }

  finish(writer)
}

pub fn heights_csv(towns: [TownResult]) -> Text {
  var writer = writer_with(["town", "years", "statistic", "height_m_at_least", "height_m_at_most"])
  for town in towns {
    for rarity in town.rarities {
      start: List<Text> = [town.name, "{rarity.years}"]
      write_spread(edit writer, start, rarity.level, level_cells)
    }
  }

  finish(writer)
}

pub fn ranking_csv(towns: [TownResult]) -> Text {
  var writer = writer_with([
    "town", "years", "height_m", "rank", "source",
    "rate_at_least", "rate_at_most", "share_at_least", "share_at_most",
  ])

  for town in towns {
    for rarity in town.rarities {
      for at, each in rarity.ranking {
        writer.write_row([
          town.name,
          "{rarity.years}",
          meters_text(rarity.ranked_at),
          "{at + 1}",
          each.source,
          rate_text(each.rate.at_least),
          rate_text(each.rate.at_most),
          to_float(each.share.at_least).to_fixed(6),
          to_float(each.share.at_most).to_fixed(6),
        ])
      }
    }
  }

  finish(writer)
}

// Writes a row for the mean and for each percentile, each of which begins with `start`.
fn write_spread(
  edit writer: csv.Writer,
  start: [Text],
  figure: Bounds<Spread>,
  cells: fn(Int, Int) -> List<Text>,
) {
  least = figure.at_least.values()
  most = figure.at_most.values()
  for at, label in spread.labels() {
    writer.write_row(start + [label] + cells(least[at], most[at]))
  }
}

fn chance_cells(low: Rate, high: Rate) -> List<Text> {
  [low, high].map(rate => scientific(yearly_chance(rate)))
}

// An empty cell would be taken for 0 by a spreadsheet, while R and pandas read inf as it's meant.
fn level_cells(low: Level, high: Level) -> List<Text> {
  [meters_text(lower_bound(low)), if high == unbounded { "inf" } else { meters_text(high) }]
}

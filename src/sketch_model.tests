// Works out what the command should say of a Sketch, slowly, in floats, and from the words of
// README.md and NOTES.md. It calls none of the program's code, and results.tests compares the two.
// fixed_tree_model.tests is an exact model, for just one shape of tree.
import ./sketch { Belief, BranchRow, Fault, Place, Quake, Ratio, Sketch, Wave }

// A figure's least and most. Heights are in meters.
pub data Range { least: F64, most: F64 }

pub const statistics: List<Text> = ["mean", "p5", "p16", "p50", "p84", "p95"]

// Ties are to within this.
const billionth = 1e-9

fn Wave.gives(self, point: Size) -> Bool { @fate is :saved and @readings[point] is :given }

fn Wave.known_meters(self, place: Place) -> F64 {
  given = place.points.filter(point => @gives(point)).map(point => @millimeters[point])
  F64((given.max() else 0).ceil_div(10)) / 100.0
}

fn Wave.covers(self, place: Place) -> Bool { place.points.all(point => @gives(point)) }

pub fn status(wave: Wave, places: [Place]) -> Text {
  if places.all(place => wave.covers(place)) { return "used" }
  says_something = places.any(place => place.points.any(point => wave.gives(point)))
  if says_something { "partly missing" } else { "missing" }
}

fn names_in(path: Str) -> List<Text> { path.split('/').map(name => "{name}") }

fn are_rivals(a: BranchRow, b: BranchRow) -> Bool {
  (x, y) = (names_in(a.branch), names_in(b.branch))
  a.source == b.source and x != y and x[..x.size - 1] == y[..y.size - 1]
}

// Returns each branch for which the study should be refused.
pub fn forgotten_branches(study: Sketch) -> List<BranchRow> {
  bare = study.tree_rows.filter(
    each => not study.scenario_rows.any(row => each.leads_to(row.source, row.branch))
  )
  weightless = study.tree_rows.filter(each => each.weight.part == 0)
  bare
    .filter(each => not weightless.any(above => above.leads_to(each.source, each.branch)))
    .filter(each => study.tree_rows.any(rival => are_rivals(each, rival) and not bare.has(rival)))
}

// Returns the study as it would be edited by hand, if the `named` rows of tree.csv were true. It's
// none if a branch would need a weight of both 1 and 0.
pub fn assuming(study: Sketch, named: [BranchRow]) -> Sketch? {
  certain = study.tree_rows.filter(each => named.any(row => each.leads_to(row.source, row.branch)))
  var rows = copy study.tree_rows
  for edit row in rows {
    has_certain_rival = certain.any(rival => are_rivals(row, rival))
    if certain.has(row) and has_certain_rival { return none }
    if certain.has(row) { row.weight = Ratio { part: 1, whole: 1 } }
    if has_certain_rival { row.weight = Ratio { part: 0, whole: 1 } }
  }

  study.with_weights(rows)
}

// Each scenario's height at a town, in meters. Scattered figures are only right to within a
// tolerance, so a `lean` of -1 or 1 takes them to one end of it.
type Water { meters: Map<Text, F64> = Map(), lean: F64 }

fn phi(z: F64) -> F64 { 0.5 * (-z / F64(2).sqrt()).erfc() }

// The part of the quake's rate that exceeds `x` meters.
fn Quake.part(self, water: Water, x: F64) -> F64 {
  (h, n) = (water.meters[@scenario], @settings.truncation)
  if h == 0.0 { return 0.0 }
  if x == 0.0 or h == F64.infinity() { return 1.0 }
  if @settings.kappa == 1.0 {
    return if h > x { 1.0 } else { 0.0 }
  }

  z = (x / h).ln() / @settings.kappa.ln()
  if z < -n { return 1.0 }
  if z > n { return 0.0 }
  (phi(n) - phi(z)) / (phi(n) - phi(-n)) + water.lean * billionth
}

// The last term covers the rounding of rates up to 1e-15.
fn Belief.rate(self, water: Water, meters: F64) -> F64 {
  @quakes.map(quake => quake.rate() * quake.part(water, meters)).sum() + water.lean * 2e-14
}

fn mean_rate(beliefs: [Belief], water: Water, meters: F64) -> F64 {
  beliefs.map(belief => belief.weight * belief.rate(water, meters)).sum()
}

// The least whole centimeter that's exceeded less than once in `years`, on average over `beliefs`.
fn height_once_in(beliefs: [Belief], water: Water, years: Int) -> F64 {
  var centimeters = 0
  for bit in reverse 0..16 {
    higher = centimeters + (1 << bit)
    rate = mean_rate(beliefs, water, F64(higher - 1) / 100.0)
    if rate * F64(years) >= 1.0 - billionth { centimeters = higher }
  }

  if centimeters > 60_000 { F64.infinity() } else { F64(centimeters) / 100.0 }
}

// A town as the model sees it. `worlds` has every combination of alternatives.
pub type Model { faults: List<Fault>, worlds: List<Belief>, least: Water, most: Water }

pub fn Model.new(study: Sketch, place: Place, lean: F64 = 0.0) -> Model {
  var worlds: List<Belief> = [Belief { weight: 1.0, quakes: [] }]
  for fault in study.faults {
    worlds = worlds.flat_map(
      world => fault.beliefs.filter(each => each.weight > 0.0).map(each => Belief {
        weight: world.weight * each.weight,
        quakes: world.quakes + each.quakes,
      })
    )
  }

  var least = Water { lean }, most = Water { lean }
  for wave in study.waves {
    least.meters[wave.scenario] = wave.known_meters(place)
    most.meters[wave.scenario] = if wave.covers(place) {
      wave.known_meters(place)
    } else {
      F64.infinity()
    }
  }

  Model { faults: study.faults, worlds, least, most }
}

pub fn Model.combinations(self) -> Size { @worlds.size }

// Each percentile is the greatest value that has no more than that much of the weight below it.
fn Model.percentiles(self, figure: fn(Belief) -> F64) -> List<F64> {
  outcomes = @worlds.map(world => (figure(world), world.weight)).sorted_by(pair => pair.0)
  [0.05, 0.16, 0.5, 0.84, 0.95].map(part => {
    var below = 0.0, found = 0.0
    for (value, weight) in outcomes {
      if below <= part + billionth { found = value }
      below += weight
    }

    found
  })
}

fn Model.at_both_bounds(self, figures: fn(Water) -> List<F64>) -> List<Range> {
  (least, most) = (figures(@least), figures(@most))
  List.filled_by(least.size, at => Range { least: least[at], most: most[at] })
}

// Returns the yearly chance of exceeding `meters`, for each of `statistics`.
pub fn Model.chances(self, meters: F64) -> List<Range> {
  @at_both_bounds(water => {
    mean = mean_rate(@worlds, water, meters)
    rates = [mean] + @percentiles(world => world.rate(water, meters))
    rates.map(rate => 1.0 - (-rate).exp())
  })
}

// Returns the height that comes once in `years`, for each of `statistics`.
pub fn Model.heights(self, years: Int) -> List<Range> {
  bounds = @at_both_bounds(water => {
    spread = @percentiles(world => height_once_in([Belief { ..world, weight: 1.0 }], water, years))
    [height_once_in(@worlds, water, years)] + spread
  })

  bounds.map(range => Range { ..range, least: range.least.min_ignoring_nan(600.0) })
}

pub data Culprit { name: Text, rate: Range, share: Range }

// Returns the faults that may bring the water to `meters`, in the order of tree.csv.
pub fn Model.culprits(self, meters: F64) -> List<Culprit> {
  below = ((meters * 100.0).round() - 1.0) / 100.0
  rates = @faults.map(
    fault => (
      fault.name,
      Range {
        least: mean_rate(fault.beliefs, @least, below),
        most: mean_rate(fault.beliefs, @most, below),
      },
    )
  )

  rates.filter(pair => pair.1.most > 0.0).map(((name, rate)) => {
    others = rates.filter(pair => pair.0 != name).map(pair => pair.1)
    share = Range {
      least: if rate.least == 0.0 {
        0.0
      } else {
        rate.least / (rate.least + others.map(other => other.most).sum())
      },
      most: rate.most / (rate.most + others.map(other => other.least).sum()),
    }

    Culprit { name, rate, share }
  })
}

// Returns the report's line about the simulation's error, if it should have one.
pub fn error_line(study: Sketch) -> Text? {
  settings = study.faults.flat_map(
    fault => fault.beliefs
      .filter(each => each.weight > 0.0)
      .map(each => study.settings_of(fault.name, each.path))
  )
  if settings.all(each => each.kappa == 1.0) { return none }
  kappas = span(settings.map(each => each.kappa))
  truncations = span(settings.map(each => each.truncation))
  "Simulation error: kappa {kappas}, truncation {truncations}"
}

fn span(numbers: [F64]) -> Text {
  sorted = numbers.sorted_by(number => number)
  (least, greatest) = (sorted[0].to_fixed(2), sorted[sorted.size - 1].to_fixed(2))
  if least == greatest { least } else { "{least} to {greatest}" }
}

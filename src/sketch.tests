// Makes up studies of many shapes, and writes their files. It calls none of the program's code.
import random { Rng }

pub data Settings { kappa: F64 = 1.0, truncation: F64 = 3.0 }

// A scenario on the way to a leaf, with that leaf's settings. It comes once in `years`, or has a
// rate of 0 if that's none.
pub data Quake { scenario: Text, years: Int?, settings: Settings = Settings {} }

pub fn Quake.rate(self) -> F64 {
  if @years is some(years) { 1.0 / F64(years) } else { 0.0 }
}

// A leaf, with the rows on the way to it.
pub data Belief { weight: F64, quakes: List<Quake>, path: Text = "" }
pub data Fault { name: Text, beliefs: List<Belief> }
pub data Place { name: Text, points: List<Size> }

// What a run's file says of one point. `cut_short` is a last line that lost its end.
pub type Reading = given | left_out | marked(Text) | cut_short
pub type Fate = saved | lost | garbled

// `millimeters` has the true height at each point, whether or not the file gives it.
pub data Wave {
  scenario: Text,
  fault: Text,
  millimeters: List<Int>,
  readings: List<Reading>,
  fate: Fate,
}

// The settings as they're written. One that isn't given is blank.
pub data SettingCells { kappa: Text = "", truncation: Text = "" }

pub data Ratio { part: Int, whole: Int }

// The rows of tree.csv, scenarios.csv and towns.csv. By default, a QuakeRow adds no earthquakes.
pub data BranchRow {
  source: Text,
  branch: Text,
  weight: Ratio,
  settings: SettingCells = SettingCells {},
}

pub data QuakeRow { source: Text, branch: Text, scenario: Text = "", rate: Text = "0" }
pub data PlaceRow { town: Text, point: Size }

// Whether that source's `path` is this branch, or below it.
pub fn BranchRow.leads_to(self, source: Str, path: Str) -> Bool {
  source == @source and "{path}/".starts_with("{@branch}/")
}

// The faults, waves and places are in the order in which the files first name them. `usual` has the
// values for --kappa and --truncation. If it's none, tree.csv has no columns for them either.
pub data Sketch {
  faults: List<Fault>,
  waves: List<Wave>,
  places: List<Place>,
  tree_rows: List<BranchRow>,
  scenario_rows: List<QuakeRow>,
  town_rows: List<PlaceRow>,
  usual: SettingCells? = none,
}

const point_count = 4
const most_combinations = 100

// Some of these begin with another, and each is used at every depth.
const branch_names: List<Text> = ["a", "ab", "a b", "甲"]
const marks: List<Text> = ["", "NaN", "-9999", "999.9"]

fn pick<T: Copy>(edit rng: Rng, options: [T]) -> T { options[rng.below(options.size)] }

fn shuffled<T>(edit rng: Rng, take items: List<T>) -> List<T> {
  rng.shuffle(edit items)
  items
}

data Growth {
  beliefs: List<Belief> = [],
  tree_rows: List<BranchRow> = [],
  scenario_rows: List<QuakeRow> = [],
}

// Adds a branch's rows and all the branches below it. `above` is what leads to it.
fn Growth.grow(edit self, edit rng: Rng, fault: Str, path: [Text], above: Belief) {
  branch = path.join("/")
  var belief = copy above
  for _ in 0..rng.below(3) {
    // There are few names, so that rivals often give one scenario different rates.
    scenario = "{fault}/{rng.below(5)}"
    if belief.quakes.any(quake => quake.scenario == scenario) { continue }
    years: Int? = if rng.below(12) == 0 { none } else { pick(edit rng, [50, 100, 300, 475, 2500]) }
    rate = if years is some(n) { "1/{n}" } else { "0" }
    @scenario_rows.push(QuakeRow { source: fault, branch, scenario, rate })
    belief.quakes.push(Quake { scenario, years })
  }

  if path.size == 4 or (path.size > 0 and rng.below(5) < 3) {
    if belief.quakes.is_empty() { @scenario_rows.push(QuakeRow { source: fault, branch }) }
    @beliefs.push(Belief { ..belief, path: branch })
    return
  }

  // The first rival has some weight, and the others may have none.
  parts = List.filled_by(1 + rng.below(3), at => rng.below(4) + Int(at == 0))
  names = shuffled(edit rng, branch_names)
  rows_before_rivals = @scenario_rows.size
  var bare = List<Text>()
  for at, part in parts {
    below = path + [names[at]]
    share = Ratio { part, whole: parts.sum() }
    @tree_rows.push(BranchRow { source: fault, branch: below.join("/"), weight: share })
    weight = belief.weight * F64(share.part) / F64(share.whole)
    rows_before = @scenario_rows.size
    @grow(edit rng, fault, below, Belief { ..belief, weight })
    if @scenario_rows.size == rows_before and weight > 0.0 { bare.push(below.join("/")) }
  }

  // If one rival has rows, then all that have any weight need some.
  if @scenario_rows.size > rows_before_rivals {
    for rival in bare {
      @scenario_rows.push(QuakeRow { source: fault, branch: rival })
    }
  }
}

// Many heights are on, or a millimeter from, the round ones that get asked about.
fn millimeters(edit rng: Rng) -> Int {
  match rng.below(6) {
    0 => pick(edit rng, [0, 0, 1])
    1 | 2 => pick(edit rng, [500, 1000, 3000]) + rng.below(3) - 1
    else => rng.below(12_000)
  }
}

// Each thing that can go wrong with the run does so `percent` times in a hundred.
fn wave(edit rng: Rng, scenario: Str, fault: Str, percent: Int) -> Wave {
  var readings = List.filled(point_count, Reading.given), fate = Fate.saved
  for edit reading in readings {
    if rng.below(100) >= percent { continue }
    reading = if rng.below(3) == 0 { :left_out } else { :marked(pick(edit rng, marks)) }
  }

  if rng.below(100) < percent { readings[point_count - 1] = :cut_short }
  if rng.below(100) < percent { fate = pick(edit rng, [Fate.lost, :garbled]) }
  heights = List.filled_by(point_count, _ => millimeters(edit rng))
  Wave { scenario, fault, millimeters: heights, readings, fate }
}

// Returns the first row that names each scenario.
fn first_rows(rows: [QuakeRow]) -> List<QuakeRow> {
  var firsts = List<QuakeRow>()
  for row in rows {
    if row.scenario != "" and not firsts.any(seen => seen.scenario == row.scenario) {
      firsts.push(row)
    }
  }

  firsts
}

pub fn Sketch.new(seed: u32) -> Sketch {
  var rng = random.new(seed), faults = List<Fault>(), all = Growth {}, combinations = 1
  count = 1 + rng.below(5)
  while faults.size < count {
    name = "F{faults.size}"
    var growth = Growth {}
    growth.grow(edit rng, name, [], Belief { weight: 1.0, quakes: [] })
    if combinations * growth.beliefs.size > most_combinations { continue }
    combinations *= growth.beliefs.size
    faults.push(Fault { name, beliefs: growth.beliefs })
    all.tree_rows.append(growth.tree_rows)
    all.scenario_rows.append(growth.scenario_rows)
  }

  var places = List<Place>(), town_rows = List<PlaceRow>()
  for name in ["Kuji", "宮古", "Taro"].first_items(1 + rng.below(3)) {
    points = List.filled_by(1 + rng.below(3), _ => Size(rng.below(point_count)))
    places.push(Place { name, points })
    for point in points { town_rows.push(PlaceRow { town: name, point }) }
  }

  tree_rows = shuffled(edit rng, all.tree_rows)
  scenario_rows = shuffled(edit rng, all.scenario_rows)
  rng.shuffle(edit town_rows)
  percent = pick(edit rng, [0, 3, 15])
  Sketch {
    faults: faults.sorted_by(fault => tree_rows.find_where(row => row.source == fault.name) else 0),
    waves: first_rows(scenario_rows).map(row => wave(edit rng, row.scenario, row.source, percent)),
    places: places.sorted_by(place => town_rows.find_where(row => row.town == place.name) else 0),
    tree_rows,
    scenario_rows,
    town_rows,
  }
}

// Returns the same study as it would be if nothing had gone wrong with its runs.
pub fn Sketch.undamaged(self) -> Sketch {
  readings = List.filled(point_count, Reading.given)
  Sketch { ..self, waves: @waves.map(each => Wave { ..each, readings, fate: :saved }) }
}

// Returns the same study, as it would be if some of scenarios.csv's rows had been left out.
pub fn Sketch.with_rows_lost(self, seed: u32) -> Sketch {
  var rng = random.new(seed)
  percent = pick(edit rng, [5, 20, 60])
  Sketch { ..self, scenario_rows: @scenario_rows.filter(_ => rng.below(100) >= percent) }
}

// Returns the same study, with a blank wherever a run gave one of these heights, in millimeters.
pub fn Sketch.with_blanks(self, heights: [Int]) -> Sketch {
  var study = copy self
  for edit each in study.waves {
    for point, height in each.millimeters {
      if heights.has(height) and each.readings[point] is :given {
        each.readings[point] = :marked("")
      }
    }
  }

  study
}

// Returns a kappa and a truncation. Many are round, so that heights fall on the scatter's edges.
fn some_settings(edit rng: Rng) -> SettingCells {
  any_kappa = (1.0 + F64(rng.below(201)) / 100.0).to_fixed(2)
  any_truncation = (1.0 + F64(rng.below(901)) / 100.0).to_fixed(2)
  kappas: List<Text> = ["1", "1.01", "1.45", "2", "3", any_kappa]
  truncations: List<Text> = ["1", "2", "3", "10", any_truncation]
  SettingCells { kappa: pick(edit rng, kappas), truncation: pick(edit rng, truncations) }
}

// Returns the leaf's kappa and truncation, each from the longest path to it that gives one.
pub fn Sketch.settings_of(self, fault: Str, leaf: Str) -> Settings {
  usual = @usual else return Settings {}
  on_path = @tree_rows.filter(row => row.leads_to(fault, leaf)).sorted_by(row => row.branch.size)
  given = [usual] + on_path.map(row => row.settings)
  Settings {
    kappa: last_number(given.map(cells => cells.kappa)),
    truncation: last_number(given.map(cells => cells.truncation)),
  }
}

fn last_number(cells: [Text]) -> F64 {
  cell = cells.last_where(each => each != "") else panic("the command line gives each setting")
  cell.to_float() else panic("a setting is a number")
}

// Returns the same study, with settings on the command line and on some of its branches.
pub fn Sketch.with_scatter(self, seed: u32) -> Sketch {
  var rng = random.new(seed), study = copy self
  study.usual = some_settings(edit rng)
  percent = pick(edit rng, [0, 20, 60])
  for edit row in study.tree_rows {
    drawn = some_settings(edit rng)
    if rng.below(100) < percent { row.settings.kappa = drawn.kappa }
    if rng.below(100) < percent { row.settings.truncation = drawn.truncation }
  }

  faults = study.faults.map(fault => {
    beliefs = fault.beliefs.map(belief => {
      settings = study.settings_of(fault.name, belief.path)
      Belief { ..belief, quakes: belief.quakes.map(quake => Quake { ..quake, settings }) }
    })

    Fault { ..fault, beliefs }
  })

  Sketch { ..study, faults }
}

// Returns from one to three rows of tree.csv, which may be rivals, or the same.
pub fn Sketch.some_branches(self, seed: u32) -> List<BranchRow> {
  var rng = random.new(seed)
  List.filled_by(1 + rng.below(3), _ => pick(edit rng, @tree_rows))
}

// Returns the same study, with these rows of tree.csv as its own.
pub fn Sketch.with_weights(self, tree_rows: [BranchRow]) -> Sketch {
  var study = Sketch { ..self, tree_rows }
  for edit fault in study.faults {
    for edit belief in fault.beliefs {
      belief.weight = 1.0
      for row in tree_rows {
        if not row.leads_to(fault.name, belief.path) { continue }
        belief.weight *= F64(row.weight.part) / F64(row.weight.whole)
      }
    }
  }

  study
}

// Returns the study's settings as they go on the command line.
pub fn Sketch.options(self) -> Text {
  usual = @usual else return ""
  "--kappa {usual.kappa} --truncation {usual.truncation}"
}

pub fn Sketch.tree_file(self) -> Text {
  has_settings = @usual is not none
  var text: Text = if has_settings {
    "source,branch,weight,kappa,truncation\n"
  } else {
    "source,branch,weight\n"
  }

  for row in @tree_rows {
    settings = if has_settings { ",{row.settings.kappa},{row.settings.truncation}" } else { "" }
    text.add("{row.source},{row.branch},{row.weight.part}/{row.weight.whole}{settings}\n")
  }

  text
}

pub fn Sketch.scenarios_file(self) -> Text {
  lines = @scenario_rows.map(row => "{row.source},{row.branch},{row.scenario},{row.rate}\n")
  "source,branch,scenario,rate\n" + lines.join("")
}

fn Sketch.towns_file(self) -> Text {
  "town,point\n" + @town_rows.map(row => "{row.town},P{row.point}\n").join("")
}

fn Wave.file(self) -> Text {
  var text = "point,height\n"
  if @fate is :garbled { text.add("P0,1,5\n") }
  for point, height in @millimeters {
    match @readings[point] {
      :given => text.add("P{point},{height / 1000}.{(height % 1000).zero_pad(3)}\n")
      :left_out => {}
      :marked(mark) => text.add("P{point},{mark}\n")
      :cut_short => text.add("P{point},{height / 1000}")
    }
  }

  text
}

// Returns each file's name in the study's folder, and its contents.
pub fn Sketch.files(self) -> List<(Text, Text)> {
  var files: List<(Text, Text)> = [
    ("tree.csv", @tree_file()),
    ("scenarios.csv", @scenarios_file()),
    ("towns.csv", @towns_file()),
  ]

  for each in @waves {
    if each.fate is not :lost { files.push(("runs/{each.scenario}.csv", each.file())) }
  }

  files
}

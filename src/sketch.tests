// Makes up studies of many shapes, and writes their files. It calls none of the program's code.
import random { Rng }

// A row of scenarios.csv. It comes once in `years`, or has a rate of 0 if that's none. It has
// the settings of the leaf that it's taken for.
pub data Quake { scenario: Text, years: Int?, kappa: F64 = 1.0, truncation: F64 = 3.0 }

pub fn Quake.rate(self) -> F64 {
  if @years is some(years) { 1.0 / F64(years) } else { 0.0 }
}

// A leaf, with the rows on the way to it.
pub data Belief { weight: F64, quakes: List<Quake>, path: Text = "" }
pub data Fault { name: Text, beliefs: List<Belief> }
pub data Place { name: Text, points: List<Size> }

// What a run's file says of one point. `cut_short` is a last line that lost its end.
pub type Reading = given | left_out | marked(Text) | cut_short
pub type Fate = saved | lost | garbled

// `millimeters` has the true height at each point, whether or not the file gives it.
pub data Wave {
  scenario: Text,
  fault: Text,
  millimeters: List<Int>,
  readings: List<Reading>,
  fate: Fate,
}

// The faults, waves and places are in the order in which the files first name them.
pub data Sketch {
  faults: List<Fault>,
  waves: List<Wave>,
  places: List<Place>,
  tree_rows: List<List<Text>>,
  scenario_rows: List<List<Text>>,
  trows_before_rivals: List<List<Text>>,
  tree_header: Text = "source,branch,weight",
  usual: List<Text> = ["1", "3"],  // the values for --kappa and --truncation
}

const point_count = 4
const most_combinations = 100

// Some of these begin with another, and each is used at every depth.
const branch_names: List<Text> = ["a", "ab", "a b", "甲"]
const marks: List<Text> = ["", "NaN", "-9999", "999.9"]

fn pick<T: Copy>(edit rng: Rng, options: [T]) -> T { options[rng.below(options.size)] }

fn shuffled<T>(edit rng: Rng, take items: List<T>) -> List<T> {
  rng.shuffle(edit items)
  items
}

data Growth {
  beliefs: List<Belief> = [],
  tree_rows: List<List<Text>> = [],
  scenario_rows: List<List<Text>> = [],
}

// Adds a branch's rows and all the branches below it. `above` is what leads to it.
fn Growth.grow(edit self, edit rng: Rng, fault: Str, path: [Text], above: Belief) {
  var belief = copy above
  for _ in 0..rng.below(3) {
    // There are few names, so that rivals often give one scenario different rates.
    scenario = "{fault}/{rng.below(5)}"
    if belief.quakes.any(quake => quake.scenario == scenario) { continue }
    years: Int? = if rng.below(12) == 0 { none } else { pick(edit rng, [50, 100, 300, 475, 2500]) }
    rate = if years is some(n) { "1/{n}" } else { "0" }
    @scenario_rows.push([fault, path.join("/"), scenario, rate])
    belief.quakes.push(Quake { scenario, years })
  }

  if path.size == 4 or (path.size > 0 and rng.below(5) < 3) {
    if belief.quakes.is_empty() { @scenario_rows.push([fault, path.join("/"), "", "0"]) }
    @beliefs.push(Belief { ..belief, path: path.join("/") })
    return
  }

  // The first rival has some weight, and the others may have none.
  parts = List.filled_by(1 + rng.below(3), at => rng.below(4) + Int(at == 0))
  names = shuffled(edit rng, branch_names)
  rows_before_rivals = @scenario_rows.size
  var bare = List<Text>()
  for at, part in parts {
    below = path + [names[at]]
    @tree_rows.push([fault, below.join("/"), "{part}/{parts.sum()}"])
    weight = belief.weight * F64(part) / F64(parts.sum())
    rows_before = @scenario_rows.size
    @grow(edit rng, fault, below, Belief { ..belief, weight })
    if @scenario_rows.size == rows_before and weight > 0.0 { bare.push(below.join("/")) }
  }

  // If one rival has rows, then all that have any weight need some.
  if @scenario_rows.size > rows_before_rivals {
    for branch in bare { @scenario_rows.push([fault, branch, "", "0"]) }
  }
}

// Many heights are on, or a millimeter from, the round ones that get asked about.
fn millimeters(edit rng: Rng) -> Int {
  match rng.below(6) {
    0 => pick(edit rng, [0, 0, 1])
    1 | 2 => pick(edit rng, [500, 1000, 3000]) + rng.below(3) - 1
    else => rng.below(12_000)
  }
}

// Each thing that can go wrong with the run does so `percent` times in a hundred.
fn wave(edit rng: Rng, scenario: Str, fault: Str, percent: Int) -> Wave {
  var readings = List.filled(point_count, Reading.given), fate = Fate.saved
  for edit reading in readings {
    if rng.below(100) >= percent { continue }
    reading = if rng.below(3) == 0 { :left_out } else { :marked(pick(edit rng, marks)) }
  }

  if rng.below(100) < percent { readings[point_count - 1] = :cut_short }
  if rng.below(100) < percent { fate = pick(edit rng, [Fate.lost, :garbled]) }
  heights = List.filled_by(point_count, _ => millimeters(edit rng))
  Wave { scenario, fault, millimeters: heights, readings, fate }
}

// Returns the first row that has each name in `column`.
fn first_rows(rows: [List<Text>], column: Size) -> List<List<Text>> {
  var firsts = List<List<Text>>()
  for row in rows {
    if row[column] != "" and not firsts.any(seen => seen[column] == row[column]) {
      firsts.push(row)
    }
  }

  firsts
}

pub fn Sketch.new(seed: u32) -> Sketch {
  var rng = random.new(seed), faults = List<Fault>(), all = Growth {}, combinations = 1
  count = 1 + rng.below(5)
  while faults.size < count {
    name = "F{faults.size}"
    var growth = Growth {}
    growth.grow(edit rng, name, [], Belief { weight: 1.0, quakes: [] })
    if combinations * growth.beliefs.size > most_combinations { continue }
    combinations *= growth.beliefs.size
    faults.push(Fault { name, beliefs: growth.beliefs })
    all.tree_rows.append(growth.tree_rows)
    all.scenario_rows.append(growth.scenario_rows)
  }

  var places = List<Place>(), trows_before_rivals = List<List<Text>>()
  for name in ["Kuji", "宮古", "Taro"].first_items(1 + rng.below(3)) {
    points = List.filled_by(1 + rng.below(3), _ => Size(rng.below(point_count)))
    places.push(Place { name, points })
    for point in points { trows_before_rivals.push([name, "P{point}"]) }
  }

  tree_rows = shuffled(edit rng, all.tree_rows)
  scenario_rows = shuffled(edit rng, all.scenario_rows)
  rng.shuffle(edit trows_before_rivals)
  percent = pick(edit rng, [0, 3, 15])
  Sketch {
    faults: faults.sorted_by(fault => tree_rows.find_where(row => row[0] == fault.name) else 0),
    waves: first_rows(scenario_rows, 2).map(row => wave(edit rng, row[2], row[0], percent)),
    places: places.sorted_by(
      place => trows_before_rivals.find_where(row => row[0] == place.name) else 0
    ),
    tree_rows,
    scenario_rows,
    trows_before_rivals,
  }
}

// Returns the same study as it would be if nothing had gone wrong with its runs.
pub fn Sketch.undamaged(self) -> Sketch {
  readings = List.filled(point_count, Reading.given)
  Sketch { ..self, waves: @waves.map(each => Wave { ..each, readings, fate: :saved }) }
}

// Returns the same study, as it would be if some of scenarios.csv's rows had been left out.
pub fn Sketch.with_rows_lost(self, seed: u32) -> Sketch {
  var rng = random.new(seed)
  percent = pick(edit rng, [5, 20, 60])
  Sketch { ..self, scenario_rows: @scenario_rows.filter(_ => rng.below(100) >= percent) }
}

// Returns the same study, with a blank wherever a run gave one of these heights, in millimeters.
pub fn Sketch.with_blanks(self, heights: [Int]) -> Sketch {
  var study = copy self
  for edit each in study.waves {
    for point, height in each.millimeters {
      if heights.has(height) and each.readings[point] is :given {
        each.readings[point] = :marked("")
      }
    }
  }

  study
}

// Returns a kappa and a truncation. Many are round, so that heights fall on the scatter's edges.
fn some_settings(edit rng: Rng) -> List<Text> {
  any_kappa = (1.0 + F64(rng.below(201)) / 100.0).to_fixed(2)
  any_truncation = (1.0 + F64(rng.below(901)) / 100.0).to_fixed(2)
  kappas: List<Text> = ["1", "1.01", "1.45", "2", "3", any_kappa]
  truncations: List<Text> = ["1", "2", "3", "10", any_truncation]
  [pick(edit rng, kappas), pick(edit rng, truncations)]
}

// Returns the leaf's kappa and truncation, each from the longest path to it that gives one.
pub fn Sketch.settings_of(self, fault: Str, leaf: Str) -> List<F64> {
  rows = @tree_rows.filter(row => row[0] == fault and "{leaf}/".starts_with("{row[1]}/"))
  [0, 1].map(at => {
    giving = rows.filter(row => row[3 + at] != "")
    cell = if giving.max_by(row => row[1].size) is some(row) { row[3 + at] } else { @usual[at] }
    cell.to_float() else panic("a setting is a number")
  })
}

// Returns the same study, with settings on the command line and on some of its branches.
pub fn Sketch.with_scatter(self, seed: u32) -> Sketch {
  var rng = random.new(seed), study = copy self
  study.tree_header += ",kappa,truncation"
  study.usual = some_settings(edit rng)
  percent = pick(edit rng, [0, 20, 60])
  for edit row in study.tree_rows {
    for cell in some_settings(edit rng) {
      row.push(if rng.below(100) < percent { cell } else { "" })
    }
  }

  faults = study.faults.map(fault => {
    beliefs = fault.beliefs.map(belief => {
      [kappa, truncation] = study.settings_of(fault.name, belief.path) else panic("there are two")
      Belief { ..belief, quakes: belief.quakes.map(quake => Quake { ..quake, kappa, truncation }) }
    })

    Fault { ..fault, beliefs }
  })

  Sketch { ..study, faults }
}

// Returns from one to three rows of tree.csv, which may be rivals, or the same.
pub fn Sketch.some_branches(self, seed: u32) -> List<List<Text>> {
  var rng = random.new(seed)
  List.filled_by(1 + rng.below(3), _ => pick(edit rng, @tree_rows))
}

// Returns the same study, with these rows of tree.csv as its own.
pub fn Sketch.with_weights(self, tree_rows: [List<Text>]) -> Sketch {
  var study = Sketch { ..self, tree_rows }
  for edit fault in study.faults {
    for edit belief in fault.beliefs {
      belief.weight = 1.0
      for row in tree_rows {
        if row[0] != fault.name or not "{belief.path}/".starts_with("{row[1]}/") { continue }
        numbers = row[2].split('/').map(cell => cell.to_float() else panic("a weight is a ratio"))
        belief.weight *= numbers[0] / numbers[1]
      }
    }
  }

  study
}

fn table_text(header: Str, rows: [List<Text>]) -> Text {
  "{header}\n" + rows.map(row => "{row.join(",")}\n").join("")
}

fn Wave.file(self) -> Text {
  var text = "point,height\n"
  if @fate is :garbled { text.add("P0,1,5\n") }
  for point, height in @millimeters {
    match @readings[point] {
      :given => text.add("P{point},{height / 1000}.{(height % 1000).zero_pad(3)}\n")
      :left_out => {}
      :marked(mark) => text.add("P{point},{mark}\n")
      :cut_short => text.add("P{point},{height / 1000}")
    }
  }

  text
}

// Returns each file's name in the study's folder, and its contents.
pub fn Sketch.files(self) -> List<(Text, Text)> {
  var files: List<(Text, Text)> = [
    ("tree.csv", table_text(@tree_header, @tree_rows)),
    ("scenarios.csv", table_text("source,branch,scenario,rate", @scenario_rows)),
    ("towns.csv", table_text("town,point", @trows_before_rivals)),
  ]

  for each in @waves {
    if each.fate is not :lost { files.push(("runs/{each.scenario}.csv", each.file())) }
  }

  files
}

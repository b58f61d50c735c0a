// Compares a town's assessment with a slow, plain model, on studies of three faults that all have
// one shape of tree. That lets the model work in whole numbers, so every figure has to match
// exactly. It's written from the README's words, and calls none of the program's code.
// sketch_model.tests is the model for trees of any shape.
import ./assessment { Questions, Study, TownResult }
import ./catalog
import ./combinations
import ./runs
import ./spread { Spread }
import ./towns
import ./tree
import ./units { ReturnPeriod }

type Meters = Int where 0 <= it <= 5
type PerMille = Int where 0 <= it <= 6
type Tenths = Int where 1 <= it <= 9

// Every source has the same shape of tree: a, with a/x and a/y below it, and b.
table Branch | path: Str {
  root       | ""
  a          | "a"
  a_x        | "a/x"
  a_y        | "a/y"
  b          | "b"
}

// `height` is what the run showed, or would have shown if it's lost.
data Quake { branch: Branch, rate: PerMille, height: Meters, is_lost: Bool }
data Fault { weight_of_a: Tenths, weight_of_x: Tenths, quakes: [Quake; 4] }
type Faults = [Fault; 3]

const years: List<ReturnPeriod> = [1, 50, 100, 125, 200, 250, 500, 1000, 10_000]

fn run_program(faults: Faults, loses_runs: Bool) -> TownResult {
  var tree_file = "source,branch,weight\n", scenarios_file = "source,branch,scenario,rate\n"
  places = towns.read_towns("town,point\nT,P\n")
  var found = List<runs.Run>()
  for f, fault in faults {
    tree_file += "{f},a,0.{fault.weight_of_a}\n{f},b,0.{10 - fault.weight_of_a}\n"
    tree_file += "{f},a/x,{fault.weight_of_x}/10\n{f},a/y,{10 - fault.weight_of_x}/10\n"
    for leaf in ["a/x", "a/y", "b"] { scenarios_file += "{f},{leaf},,0\n" }
    for q, quake in fault.quakes {
      scenarios_file += "{f},{quake.branch.path},{f}-{q},{quake.rate}e-3\n"
      height = if loses_runs and quake.is_lost { "NaN" } else { "{quake.height}" }
      found.push(runs.read_run("point,height\nP,{height}\n", places, []))
    }
  }

  expected = catalog.read_catalog(scenarios_file, tree.read_trees(tree_file))
  questions = Questions { heights: [0, 100, 200, 300, 400, 500], periods: years }
  chosen = combinations.choose(expected.sources, 27).list
  assessment.assess(Study { catalog: expected, towns: places, runs: found }, chosen, questions)[0]
}

// The quakes of one alternative, or of one combination.
data WeightedQuakes { weight: Int, quakes: List<Quake> }

// A fault's alternatives, with their weights in hundredths.
fn alternatives(fault: Fault) -> List<WeightedQuakes> {
  a = fault.weight_of_a
  x = fault.weight_of_x
  [
    WeightedQuakes {
      weight: a * x,
      quakes: fault.quakes.filter(q => q.branch is :root | :a | :a_x),
    },
    WeightedQuakes {
      weight: a * (10 - x),
      quakes: fault.quakes.filter(q => q.branch is :root | :a | :a_y),
    },
    WeightedQuakes {
      weight: (10 - a) * 10,
      quakes: fault.quakes.filter(q => q.branch is :root | :b),
    },
  ]
}

// Every combination, with its weight in millionths.
fn worlds(faults: Faults) -> List<WeightedQuakes> {
  var all = List<WeightedQuakes>()
  for p in alternatives(faults[0]) {
    for q in alternatives(faults[1]) {
      for r in alternatives(faults[2]) {
        all.push(WeightedQuakes {
          weight: p.weight * q.weight * r.weight,
          quakes: p.quakes + q.quakes + r.quakes,
        })
      }
    }
  }

  all
}

fn WeightedQuakes.reaching(self, meters: Int) -> Int {
  @quakes.filter(quake => quake.height >= meters).sum(quake => Int(quake.rate))
}

fn weighted_reaching(all: [WeightedQuakes], meters: Int) -> Int {
  all.sum(each => each.weight * each.reaching(meters))
}

// The greatest height, in centimeters, for which `is_frequent` holds.
fn greatest(is_frequent: fn(Int) -> Bool) -> Int {
  ([1, 2, 3, 4, 5].filter(meters => is_frequent(meters)).max() else 0) * 100
}

// Each percentile is the greatest value that all the rest of the weight is at or above.
fn model_percentiles(all: [WeightedQuakes], value: fn(WeightedQuakes) -> Int) -> List<Int> {
  pairs = all.map(world => (world.weight, value(world)))
  [5, 16, 50, 84, 95].map(percent => {
    reached = pairs.filter(
      pair => pairs.sum(other => if other.1 >= pair.1 { other.0 } else { 0 })
        >= (100 - percent) * 10_000
    )
    reached.map(pair => pair.1).max() else panic("the lowest value is reached")
  })
}

test "a complete study matches the model" (faults: Faults) {
  town = run_program(faults, false)
  all = worlds(faults)
  for meters, point in town.curve {
    expected = Spread {
      mean: weighted_reaching(all, meters + 1) * 1_000_000,
      percentiles: model_percentiles(all, world => world.reaching(meters + 1) * 1_000_000_000_000),
    }

    expect point.rate.at_least == expected and point.rate.at_most == expected
  }

  for at, rarity in town.rarities {
    period = years[at]
    expected = Spread {
      mean: greatest(meters => weighted_reaching(all, meters) * period >= 1_000_000_000),
      percentiles: model_percentiles(
        all,
        world => greatest(meters => world.reaching(meters) * period >= 1000),
      ),
    }

    expect rarity.level.at_least == expected and rarity.level.at_most == expected

    reached = max(expected.mean / 100, 1)
    rates = [0, 1, 2].map(
      f => ("{f}", weighted_reaching(alternatives(faults[f]), reached) * 10_000_000_000)
    )
    expect rarity.ranking.map(each => (each.source, Int(each.rate.at_most)))
      == rates.filter(pair => pair.1 > 0).sorted_by(pair => -pair.1)
  }
}

fn is_at_most(low: Spread, high: Spread) -> Bool {
  low.mean <= high.mean and [0, 1, 2, 3, 4].all(at => low.percentiles[at] <= high.percentiles[at])
}

test "whatever the lost runs would have shown, the truth is between the bounds" (faults: Faults) {
  truth = run_program(faults, false)
  town = run_program(faults, true)
  expect town.missing == faults.sum(fault => fault.quakes.count(quake => quake.is_lost))
  for at, point in town.curve {
    rate = truth.curve[at].rate.at_least
    expect is_at_most(point.rate.at_least, rate) and is_at_most(rate, point.rate.at_most)
  }

  for at, rarity in town.rarities {
    level = truth.rarities[at].level.at_least
    expect is_at_most(rarity.level.at_least, level) and is_at_most(level, rarity.level.at_most)

    reached = max(rarity.level.at_least.mean / 100, 1)
    rates = faults.map(fault => weighted_reaching(alternatives(fault), reached))
    for f, rate in rates {
      if rate == 0 { continue }
      listed = rarity.ranking.first_where(each => each.source == "{f}")
        else panic("a source that reaches the height is ranked")
      exact = i128(rate) * 1_000_000_000_000_000
      expect i128(listed.share.at_least - 1) * rates.sum() <= exact
      expect exact <= i128(listed.share.at_most) * rates.sum()
    }
  }
}

test "chances fall with height, and heights rise with rarity" (faults: Faults) {
  town = run_program(faults, true)
  for at in 1..town.curve.size {
    (lower, higher) = (town.curve[at - 1].rate, town.curve[at].rate)
    expect is_at_most(higher.at_least, lower.at_least) and is_at_most(higher.at_most, lower.at_most)
  }

  for at in 1..town.rarities.size {
    (common, rare) = (town.rarities[at - 1].level, town.rarities[at].level)
    expect is_at_most(common.at_least, rare.at_least) and is_at_most(common.at_most, rare.at_most)
  }
}

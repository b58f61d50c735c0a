// The hazard curve of one set of scenarios that can all happen, at one town.
part proofs/curve

import ./exceedance {
  error_only_moves_rates, exact_rate, part_above, rate_above, rates_in_parts, rounded_up,
}
import ./level { Level }
import ./scatter { Scatter }
import ./source { Term, gather, terms_in }
import ./steps { Steps }
import ./units { Fraction, Height, Rate, max_height }

// A level and its scatter, which together settle the part of a rate that exceeds each height.
data Shape { level: Level, scatter: Scatter }

// The shapes of some curves' waves, once each. Rivals have many in common.
type Shapes { list: List<Shape> = [], positions: Map<Shape, Size> = Map() }
  claim every shape, at in @positions { at < @list.size and @list[at] == shape }

fn Shapes.add(edit self, terms: [Term], levels: [Level], scatter: Scatter) {
  for term in terms {
    shape = Shape { level: levels[term.scenario], scatter }
    if @positions.has(shape) { continue }
    @positions[shape] = @list.size
    @list.push(shape)
  }
}

// Returns the part of each shape that exceeds `height`.
fn Shapes.parts_above(self, height: Height) -> List<Int> {
  claim result.size == @list.size
  claim every at, shape in @list { result[at] == part_above(shape.scatter, shape.level, height) }

  List.filled_by(@list.size, at => part_above(@list[at].scatter, @list[at].level, height))
}

// `shape` is a position among the Shapes that it was made with.
data Wave { level: Level, rate: Fraction, shape: Size }

fn Shapes.waves(self, terms: [Term], levels: [Level], scatter: Scatter) -> List<Wave> {
  claim @are_of(result, scatter)
  claim every height in 0..=max_height {
    waves_in_parts(result, scatter, height) == rates_in_parts(terms, levels, scatter, height)
  }

  waves = terms.map(term => {
    level = levels[term.scenario]
    Wave { level, rate: term.rate, shape: @positions[Shape { level, scatter }] }
  })

  prove every height in 0..=max_height {
    waves_in_parts(waves, scatter, height) == rates_in_parts(terms, levels, scatter, height)
  } by {
    waves_match_terms(waves, terms, levels, scatter, height)
  }

  waves
}

spec fn Shapes.are_of(self, waves: [Wave], scatter: Scatter) -> Bool {
  every wave in waves {
    wave.shape < @list.size and @list[wave.shape] == Shape { level: wave.level, scatter }
  }
}

spec fn waves_in_parts(waves: [Wave], scatter: Scatter, height: Height) -> Int {
  claim result >= 0

  waves.sum(wave => wave.rate * part_above(scatter, wave.level, height))
}

// A branch, by its position, and a scatter that some alternative gives it.
pub data Usage { branch: Size, scatter: Scatter }

// The waves of one usage. `at` is its position among the Batches.
data Batch { at: Size, scatter: Scatter, waves: Frozen<List<Wave>> }

spec fn Batch.in_parts(self, height: Height) -> Int {
  claim result >= 0

  waves_in_parts(@waves.value, @scatter, height)
}

// The scattered waves of one source. Rivals share the rows above them, so those are kept, and added
// up, just once for each scatter.
pub type Batches { usages: Set<Usage>, list: List<Batch>, shapes: Shapes }
  claim every at, batch in @list {
    batch.at == at and @shapes.are_of(batch.waves.value, batch.scatter)
  }

pub spec fn Batches.are_for(self, branch_terms: [List<Term>], levels: [Level]) -> Bool {
  @list.size == @usages.size and every at, usage in @usages.keys() {
    @list[at].is_for(branch_terms.get(usage.branch) else [], levels, usage.scatter)
  }
}

spec fn Batch.is_for(self, terms: [Term], levels: [Level], scatter: Scatter) -> Bool {
  @scatter == scatter and every height in 0..=max_height {
    @in_parts(height) == rates_in_parts(terms, levels, scatter, height)
  }
}

pub fn Batches.new(
  branch_terms: [List<Term>],
  levels: [Level],
  take usages: Set<Usage>,
) -> Batches {
  claim result.are_for(branch_terms, levels)

  var shapes = Shapes {}
  in_order = usages.keys()
  for usage in in_order {
    shapes.add(branch_terms[usage.branch], levels, usage.scatter)
  }

  list = List.filled_by(in_order.size, at => {
    usage = in_order[at]
    waves = shapes.waves(branch_terms[usage.branch], levels, usage.scatter)
    Batch { at, scatter: usage.scatter, waves: Frozen.of(waves) }
  })

  Batches { usages, list, shapes }
}

pub spec fn Batches.are_sums(self, sums: [i128], height: Height) -> Bool {
  sums.size == @list.size and every at, batch in @list { sums[at] == batch.in_parts(height) }
}

// Returns each batch's rate of exceeding `height`, times its scatter's whole, so that it's exact.
pub fn Batches.sums_above(self, height: Height) -> List<i128> {
  claim @are_sums(result, height)

  parts = @shapes.parts_above(height)
  List.filled_by(@list.size, at => @list[at].sum_from(parts, height))
}

fn Batch.sum_from(self, parts: [Int], height: Height) -> i128 {
  proved require every wave in @waves.value {
    wave.shape < parts.size and parts[wave.shape] == part_above(@scatter, wave.level, height)
  }

  claim result == @in_parts(height)

  @waves.value.sum(wave => i128(wave.rate) * parts[wave.shape])
}

// A scattered curve may change at every centimeter up to 600 m, and few of those are ever asked
// about. So it keeps its waves, and works out each rate when it's needed.
pub type Curve = exact(Steps) | scattered(Scatter, List<Batch>)

// Returns the curve of the branches at the positions `own`.
pub fn Curve.new(
  branch_terms: [List<Term>],
  own: [Size],
  levels: [Level],
  scatter: Scatter,
  batches: Batches,
) -> Curve {
  proved require batches.are_for(branch_terms, levels)
  claim result.is_among(batches)
  claim every height in 0..=max_height {
    result.rate(height) == rate_above(terms_in(branch_terms, own), levels, scatter, height)
  }

  if scatter.is_exact() {
    terms = gather(branch_terms, own)
    prove every height in 0..=max_height {
      rate_above(terms, levels, scatter, height) == exact_rate(terms, levels, height)
    } by {
      error_only_moves_rates(terms, levels, scatter, height)
    }

    return :exact(Steps(terms, levels))
  }

  found = own.map(branch => {
    at = batches.usages.position(Usage { branch, scatter }) else panic("each usage has a batch")
    batches.list[at]
  })

  prove every at, branch in own {
    found[at].is_for(branch_terms.get(branch) else [], levels, scatter)
  }

  prove every height in 0..=max_height {
    found.sum(batch => batch.in_parts(height))
      == rates_in_parts(terms_in(branch_terms, own), levels, scatter, height)
  } by {
    batches_match_terms(found, branch_terms, own, levels, scatter, height)
  }

  :scattered(scatter, found)
}

pub spec fn Curve.rate(self, height: Height) -> Int {
  opaque

  claim result >= 0

  match self {
    :exact(steps) => steps.above(height)
    :scattered(scatter, own) => rounded_up(scatter, own.sum(batch => batch.in_parts(height)))
  }
}

pub spec fn Curve.is_among(self, batches: Batches) -> Bool {
  :scattered(_, own) = self else return true
  every batch in own {
    batch.at < batches.list.size and batches.list[batch.at] == batch
  }
}

pub spec fn Curve.has_sums(self, sums: [i128], height: Height) -> Bool {
  :scattered(_, own) = self else return true
  every batch in own {
    batch.at < sums.size and sums[batch.at] == batch.in_parts(height)
  }
}

// Returns the yearly rate of exceeding `height`.
pub fn Curve.above(self, height: Height) -> Rate {
  claim result == @rate(height)

  match self {
    :exact(steps) => steps.above(height)
    :scattered(scatter, own) => to_rate(scatter, own.sum(batch => batch.sum_above(height)))
  }
}

fn Batch.sum_above(self, height: Height) -> i128 {
  claim result == @in_parts(height)

  var in_parts: i128 = 0
  for at, wave in @waves.value {
    invariant in_parts == waves_in_parts(@waves.value[..at], @scatter, height)

    in_parts += i128(wave.rate) * part_above(@scatter, wave.level, height)
  }

  in_parts
}

// Returns the same rate as `above`, much more quickly, from its batches' `sums` at that height.
pub fn Curve.above_from(self, sums: [i128], height: Height) -> Rate {
  proved require @has_sums(sums, height)
  claim result == @rate(height)

  match self {
    :exact(steps) => steps.above(height)
    :scattered(scatter, own) => to_rate(scatter, own.sum(batch => sums[batch.at]))
  }
}

fn to_rate(scatter: Scatter, in_parts: i128) -> Rate {
  claim if in_parts >= 0 { result == rounded_up(scatter, in_parts) }

  Int((in_parts + (scatter.whole() - 1)) / scatter.whole())
}

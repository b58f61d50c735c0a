// The curves of scattered heights. Such a curve may change at every centimeter up to 600 m, and few
// of those are ever asked about. So it keeps its waves, and works out a rate when it's needed.
//
// Rivals have much in common, and these types keep that work from being repeated:
// - A `Wave` is one term, with the level that its scenario reaches at the town.
// - A `Shape` is a level and a scatter. All the waves of one shape exceed a height by the same part
//   of their rates, so `Shapes` lists each just once.
// - A `Batch` has the waves of one branch under one scatter, which its `BatchKey` names.
// - `Batches` has every batch that one source needs, and their Shapes.
// - A `Scattered` is one alternative's curve, which is the sum of the batches on its path. So
//   rivals with the same scatter share the batches of the branches above them.
//
// A batch's sum is its rate times its scatter's whole. That's exact, so a rate is rounded once.
part proofs/scattered

import ./exceedance { part_above, rate_above, rates_in_parts, rounded_up }
import ./level { Level }
import ./scatter { Scatter }
import ./source { Alternative, Source, Term, terms_in }
import ./units { Fraction, Height, Rate, max_height }

data Shape { level: Level, scatter: Scatter }

type Shapes { list: List<Shape> = [], positions: Map<Shape, Size> = Map() }
  claim every shape, at in @positions { at < @list.size and @list[at] == shape }

fn Shapes.add(edit self, terms: [Term], levels: [Level], scatter: Scatter) {
  for term in terms {
    shape = Shape { level: levels[term.scenario], scatter }
    if @positions.has(shape) { continue }
    @positions[shape] = @list.size
    @list.push(shape)
  }
}

// Returns the part of each shape that exceeds `height`. This has a function and claims of its own
// to keep the proof of `Batches.all_sums` steady.
fn Shapes.parts_above(self, height: Height) -> List<Int> {
  claim result.size == @list.size
  claim every at, shape in @list { result[at] == part_above(shape.scatter, shape.level, height) }

  List.filled_by(@list.size, at => part_above(@list[at].scatter, @list[at].level, height))
}

// `shape` is a position among the Shapes that it was made with.
data Wave { level: Level, rate: Fraction, shape: Size }

fn Shapes.waves(self, terms: [Term], levels: [Level], scatter: Scatter) -> List<Wave> {
  claim @are_of(result, scatter)
  claim every height in 0..=max_height {
    waves_in_parts(result, scatter, height) == rates_in_parts(terms, levels, scatter, height)
  }

  waves = terms.map(term => {
    level = levels[term.scenario]
    Wave { level, rate: term.rate, shape: @positions[Shape { level, scatter }] }
  })

  prove every height in 0..=max_height {
    waves_in_parts(waves, scatter, height) == rates_in_parts(terms, levels, scatter, height)
  } by {
    waves_match_terms(waves, terms, levels, scatter, height)
  }

  waves
}

spec fn Shapes.are_of(self, waves: [Wave], scatter: Scatter) -> Bool {
  every wave in waves {
    wave.shape < @list.size and @list[wave.shape] == Shape { level: wave.level, scatter }
  }
}

spec fn waves_in_parts(waves: [Wave], scatter: Scatter, height: Height) -> Int {
  claim result >= 0

  waves.sum(wave => wave.rate * part_above(scatter, wave.level, height))
}

// `branch` is a position in `Source.branch_terms`.
data BatchKey { branch: Size, scatter: Scatter }

// `at` is its position among the Batches.
data Batch { at: Size, scatter: Scatter, waves: Frozen<List<Wave>> }

spec fn Batch.in_parts(self, height: Height) -> Int {
  claim result >= 0

  waves_in_parts(@waves.value, @scatter, height)
}

pub type Batches { keys: Set<BatchKey>, list: List<Batch>, shapes: Shapes }
  claim @list.size == @keys.size
  claim every at, batch in @list {
    batch.at == at and @shapes.are_of(batch.waves.value, batch.scatter)
  }

// Whether there's a batch for each branch of each scattered alternative, with that branch's waves.
pub spec fn Batches.are_for(self, source: Source, levels: [Level]) -> Bool {
  (every alternative in source.alternatives { has_keys(@keys, alternative) })
    and every at, key in @keys.keys() {
      @list[at].is_for(source.branch_terms.get(key.branch) else [], levels, key.scatter)
    }
}

spec fn has_keys(keys: Set<BatchKey>, alternative: Alternative) -> Bool {
  alternative.scatter.is_exact() or every branch in alternative.branches {
    keys.has(BatchKey { branch, scatter: alternative.scatter })
  }
}

spec fn Batch.is_for(self, terms: [Term], levels: [Level], scatter: Scatter) -> Bool {
  @scatter == scatter and every height in 0..=max_height {
    @in_parts(height) == rates_in_parts(terms, levels, scatter, height)
  }
}

fn keys_for(alternatives: [Alternative]) -> Set<BatchKey> {
  claim every alternative in alternatives { has_keys(result, alternative) }

  var keys = Set<BatchKey>()
  for each in alternatives {
    if each.scatter.is_exact() { continue }
    for branch in each.branches { _ = keys.add(BatchKey { branch, scatter: each.scatter }) }
  }

  keys
}

pub fn Batches.new(source: Source, levels: [Level]) -> Batches {
  claim result.are_for(source, levels)

  keys = keys_for(source.alternatives)
  in_order = keys.keys()
  var shapes = Shapes {}
  for key in in_order {
    shapes.add(source.branch_terms[key.branch], levels, key.scatter)
  }

  list = List.filled_by(in_order.size, at => {
    key = in_order[at]
    waves = shapes.waves(source.branch_terms[key.branch], levels, key.scatter)
    Batch { at, scatter: key.scatter, waves: Frozen.of(waves) }
  })

  Batches { keys, list, shapes }
}

fn Batches.find(self, key: BatchKey) -> Batch {
  proved require @keys.has(key)
  claim never panics

  at = @keys.position(key) else never
  @list[at]
}

pub spec fn Batches.are_sums(self, sums: [i128], height: Height) -> Bool {
  sums.size == @list.size and every at, batch in @list { sums[at] == batch.in_parts(height) }
}

// Returns each batch's sum at `height`, and works out each shape's part just once.
pub fn Batches.all_sums(self, height: Height) -> List<i128> {
  claim @are_sums(result, height)

  parts = @shapes.parts_above(height)
  List.filled_by(@list.size, at => @list[at].sum_from_shapes(parts, height))
}

// `parts` has the part of each shape that exceeds `height`.
fn Batch.sum_from_shapes(self, parts: [Int], height: Height) -> i128 {
  proved require every wave in @waves.value {
    wave.shape < parts.size and parts[wave.shape] == part_above(@scatter, wave.level, height)
  }

  claim result == @in_parts(height)

  @waves.value.sum(wave => i128(wave.rate) * parts[wave.shape])
}

// Returns the same sum, but works out each wave's part afresh.
fn Batch.sum_directly(self, height: Height) -> i128 {
  claim result == @in_parts(height)

  var in_parts: i128 = 0
  for at, wave in @waves.value {
    invariant in_parts == waves_in_parts(@waves.value[..at], @scatter, height)

    in_parts += i128(wave.rate) * part_above(@scatter, wave.level, height)
  }

  in_parts
}

pub type Scattered { scatter: Scatter, own: List<Batch> }

// Returns the curve of one of the source's alternatives.
pub fn Scattered.new(
  source: Source,
  alternative: Alternative,
  levels: [Level],
  batches: Batches,
) -> Scattered {
  spec terms = terms_in(source.branch_terms, alternative.branches)

  proved require batches.are_for(source, levels) and source.alternatives.has(alternative)
  proved require not alternative.scatter.is_exact()
  claim result.is_among(batches)
  claim every height in 0..=max_height {
    result.rate(height) == rate_above(terms, levels, alternative.scatter, height)
  }

  scatter = alternative.scatter
  own = alternative.branches.map(branch => batches.find(BatchKey { branch, scatter }))

  prove every at, branch in alternative.branches {
    own[at].is_for(source.branch_terms.get(branch) else [], levels, scatter)
  }

  prove every height in 0..=max_height {
    own.sum(batch => batch.in_parts(height)) == rates_in_parts(terms, levels, scatter, height)
  } by {
    batches_match_terms(own, source.branch_terms, alternative.branches, levels, scatter, height)
  }

  Scattered { scatter, own }
}

pub spec fn Scattered.rate(self, height: Height) -> Int {
  claim result >= 0

  rounded_up(@scatter, @own.sum(batch => batch.in_parts(height)))
}

pub spec fn Scattered.is_among(self, batches: Batches) -> Bool {
  every batch in @own {
    batch.at < batches.list.size and batches.list[batch.at] == batch
  }
}

pub spec fn Scattered.has_sums(self, sums: [i128], height: Height) -> Bool {
  every batch in @own {
    batch.at < sums.size and sums[batch.at] == batch.in_parts(height)
  }
}

pub fn Scattered.rate_from_sums(self, sums: [i128], height: Height) -> Rate {
  proved require @has_sums(sums, height)
  claim result == @rate(height)

  to_rate(@scatter, @own.sum(batch => sums[batch.at]))
}

pub fn Scattered.rate_directly(self, height: Height) -> Rate {
  claim result == @rate(height)

  to_rate(@scatter, @own.sum(batch => batch.sum_directly(height)))
}

fn to_rate(scatter: Scatter, in_parts: i128) -> Rate {
  claim if in_parts >= 0 { result == rounded_up(scatter, in_parts) }

  Int((in_parts + (scatter.whole() - 1)) / scatter.whole())
}

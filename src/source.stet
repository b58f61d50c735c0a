// What a study says about a source, which is the same at every town.
import ./scatter { Scatter }
import ./units { Fraction }

// A scenario, by its position in the study's list, and the yearly rate that it's assumed to have.
pub data Term { scenario: Size, rate: Fraction }

// The terms of the branches at `positions`.
pub spec fn terms_in(branch_terms: [List<Term>], positions: [Size]) -> [Term] {
  positions.flat_map(at => branch_terms.get(at) else [])
}

pub proof fn terms_come_from_branches(branch_terms: [List<Term>], positions: [Size]) {
  claim every term: Term {
    terms_in(branch_terms, positions).has(term)
      == any at in positions { at < branch_terms.size and branch_terms[at].has(term) }
  }
}

pub fn gather(branch_terms: [List<Term>], positions: [Size]) -> List<Term> {
  claim result == terms_in(branch_terms, positions)

  var terms = List<Term>()
  for at in positions { terms.extend(branch_terms[at]) }
  terms
}

pub type Weight = Fraction where it > 0

// One complete set of assumptions about a source, and the scenarios that can happen if it's true.
// `branches` has the positions in `Source.branch_terms` of the branches on its path.
pub data Alternative { weight: Weight, branches: List<Size>, scatter: Scatter = scatter.exact }

// A fault, or any other cause of tsunamis. Just one of its alternatives is true. `branch_terms` has
// a list for each branch that has rows of its own in scenarios.csv, with a term for each scenario
// there. So a row is kept just once, however many alternatives are below it.
pub data Source { name: Text, branch_terms: List<List<Term>>, alternatives: List<Alternative> }
  where alternatives.size > 0

// A source with no rivals has just one alternative, so it's the same in every combination.
pub fn Source.has_rivals(self) -> Bool { @alternatives.size > 1 }

// A mean or a sample divides the weights by this, and not by 1, so that three thirds make a whole
// once rounded.
pub fn Source.total_weight(self) -> Int { @alternatives.sum(alternative => alternative.weight) }

// Returns the positions of the sources that have rivals. A combination has a pick for each of
// these, in this order.
pub fn with_rivals(sources: [Source]) -> List<Size> {
  claim result == with_rivals_among(sources, sources.size)

  var positions = List<Size>()
  for at, source in sources {
    if source.has_rivals() { positions.push(at) }
  }

  positions
}

// The positions of those with more than one alternative, among the first `count` sources.
pub spec fn with_rivals_among(sources: [Source], count: Int) -> [Size] {
  if count <= 0 or count > sources.size { return [] }
  earlier = with_rivals_among(sources, count - 1)
  if sources[count - 1].alternatives.size == 1 { earlier } else { earlier + [Size(count - 1)] }
}

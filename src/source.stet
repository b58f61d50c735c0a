// What a study says about a source, which is the same at every town.
import ./scatter { Scatter }
import ./units { Fraction }

// A scenario, by its position in the study's list, and the yearly rate that it's assumed to have.
pub data Term { scenario: Size, rate: Fraction }

// The terms of the groups at `positions`.
pub spec fn terms_in(groups: [List<Term>], positions: [Size]) -> [Term] {
  positions.flat_map(at => groups.get(at) else [])
}

pub proof fn terms_come_from_groups(groups: [List<Term>], positions: [Size]) {
  claim every term: Term {
    terms_in(groups, positions).has(term)
      == any at in positions { at < groups.size and groups[at].has(term) }
  }
}

pub fn gather(groups: [List<Term>], positions: [Size]) -> List<Term> {
  claim result == terms_in(groups, positions)

  var terms = List<Term>()
  for at in positions { terms.extend(groups[at]) }
  terms
}

pub type Weight = Fraction where it > 0

// One complete set of assumptions about a source, and the scenarios that can happen if it's true.
// `groups` has their positions among the source's.
pub data Alternative { weight: Weight, groups: List<Size>, scatter: Scatter = scatter.exact }

// A fault, or any other cause of tsunamis. Just one of its alternatives is true. `groups` has the
// terms of each branch just once, however many alternatives are below it.
pub data Source { name: Text, groups: List<List<Term>>, alternatives: List<Alternative> }
  where alternatives.size > 0

pub fn Source.has_rivals(self) -> Bool { @alternatives.size > 1 }

// Weights are divided by this, and not by 1, so that three thirds make a whole once rounded.
pub fn Source.total_weight(self) -> Int { @alternatives.sum(alternative => alternative.weight) }

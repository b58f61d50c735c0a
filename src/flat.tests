// Makes sources whose alternatives share no rows.
import ./scatter { Scatter }
import ./source { Alternative, Source, Term, Weight }

pub data Leaf { weight: Weight, terms: List<Term>, scatter: Scatter = scatter.exact }

pub fn source(name: Str, leaves: [Leaf]) -> Source {
  alternatives = List.filled_by(leaves.size, at => Alternative {
    weight: leaves[at].weight,
    branches: [at],
    scatter: leaves[at].scatter,
  })

  Source { name, branch_terms: leaves.map(leaf => leaf.terms), alternatives }
}

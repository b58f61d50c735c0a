// Makes sources whose alternatives share no rows.
import ./scatter { Scatter }
import ./source { Alternative, Source, Term, Weight }

// An alternative that has its terms to itself.
pub data FlatAlternative { weight: Weight, terms: List<Term>, scatter: Scatter = scatter.exact }

pub fn source(name: Str, given: [FlatAlternative]) -> Source {
  alternatives = List.filled_by(given.size, at => Alternative {
    weight: given[at].weight,
    branches: [at],
    scatter: given[at].scatter,
  })

  Source { name, branch_terms: given.map(each => each.terms), alternatives }
}

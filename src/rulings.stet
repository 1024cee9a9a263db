// What the writer can say about which words are images.
import ./terms { Term }

pub type Ruling = name(Term) | banish(Term) | join(Term, Term)

// The key of the term that the ruling belongs to.
pub fn Ruling.key(self) -> Text {
  match self {
    :name(term) | :banish(term) | :join(term, _) => terms.key(term)
  }
}

pub fn Ruling.mentioned(self) -> List<Term> {
  match self {
    :name(term) | :banish(term) => [term]
    :join(term, target) => [term, target]
  }
}

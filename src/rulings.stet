// What the writer can say about which words are images.
import json { Json }
import ./terms { Term }

pub type Ruling = name(Term) | banish(Term) | join(Term, Term)

pub Ruling is Json

// The key of the term that the ruling belongs to.
pub fn Ruling.key(self) -> Text {
  match self {
    :name(term) | :banish(term) | :join(term, _) => terms.key(term)
  }
}

pub fn Ruling.mentioned(self) -> List<Term> {
  match self {
    :name(term) | :banish(term) => [term]
    :join(term, target) => [term, target]
  }
}

// Whether a ruling banishes the term with this key, or joins it to another.
pub spec fn is_ruled_out(standing: [Ruling], key: Str) -> Bool {
  any ruling in standing { ruling is not :name(_) and ruling.key() == key }
}

// As the writer would type it.
pub Ruling is Shown {
  fn text(self) -> Text {
    match self {
      :name(term) => "name {term}"
      :banish(term) => "banish {term}"
      :join(term, target) => "join {term} to {target}"
    }
  }
}

pub type Refusal = has_ruling(Ruling) | has_no_ruling(Term) | in_no_entry(Term) | circular

pub Refusal is Shown {
  fn text(self) -> Text {
    match self {
      :has_ruling(ruling) => "That term already has a ruling ({ruling})"
      :has_no_ruling(term) => "The term {term} has no ruling of its own"
      :in_no_entry(term) => "The term {term} occurs in no entry"
      :circular => "That join would lead back to itself"
    }
  }
}

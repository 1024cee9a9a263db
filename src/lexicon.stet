// What the words of an entry count for, under the writer's rulings.
import ./rulings { Ruling }
import ./terms
import ./words { Word }

// Terms and words are kept by their keys.
pub type Lexicon {
  names: Map<Text, Text> = Map(),        // For every term that a ruling mentions.
  removals: Map<Text, Removal> = Map(),  // For those that don't count for themselves.
  pub readonly term_words: Set<Text> = Set(),
}

type Removal = banished | joined_to(Text)

pub fn Lexicon.of(standing: [Ruling]) -> Lexicon {
  var lexicon = Lexicon {}
  for ruling in standing {
    for term in ruling.mentioned() {
      _ = lexicon.names.get_or_insert(terms.key(term), terms.capitalized(term))
      for word in words.read(term) { lexicon.term_words.add(word.key) }
    }

    match ruling {
      :name(_) => {}
      :banish(_) => lexicon.removals[ruling.key()] = :banished
      :join(_, target) => lexicon.removals[ruling.key()] = :joined_to(terms.key(target))
    }
  }

  lexicon
}

// What a term is called, if a ruling mentions it.
pub fn Lexicon.name(self, key: Str) -> Text? { @names.get(key) }

// The key at the end of a term's joins. Returns none if that's banished.
pub fn Lexicon.resolve(self, key: Str) -> Text? {
  var end: Text = key
  for _ in 0..@removals.size + 1 {
    match @removals.get(end) {
      none => return end
      some(:banished) => return none
      some(:joined_to(target)) => end = target
    }
  }

  none  // The joins form a loop, so the journal was edited by hand.
}

// The words from `first` to `last` of a text, which count for one image or for none.
pub data Piece { first: Size, last: Size, image: Text? }

// Divides a text's words into the phrases that rulings mention, and single words.
pub fn Lexicon.pieces(self, text: Str, written: [Word]) -> List<Piece> {
  var pieces = List<Piece>(), next: Size = 0
  while next < written.size {
    piece = @piece_at(text, written, next)
    next = piece.last + 1
    pieces.push(piece)
  }

  pieces
}

fn Lexicon.piece_at(self, text: Str, written: [Word], first: Size) -> Piece {
  word = written[first]
  if @term_words.has(word.key) {
    for last in reverse first..min(first + terms.max_words, written.size) {
      if terms.key_in(text, written[first..last + 1]) is some(key) and @names.has(key) {
        return Piece { first, last, image: @resolve(key) }
      }
    }
  }

  Piece { first, last: first, image: if word.is_image { word.key } else { none } }
}

// Each image's key, with its name in a ruling, or else the spelling that it first has in the text.
pub fn Lexicon.images(self, text: Str) -> Map<Text, Text> {
  // Every piece is looked at, and nothing else.
  claim every key: Text {
    result.has(key) == any piece in @pieces(text, words.read(text)) { piece.image == key }
  }

  written = words.read(text)
  var found = Map<Text, Text>()
  for piece in @pieces(text, written) {
    if piece.image is some(key) {
      _ = found.get_or_insert_by(key, () => @name(key) else written[piece.first].spelling_in(text))
    }
  }

  found
}

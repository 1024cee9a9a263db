// What the words of an entry count for, under the writer's rulings.
import ./rulings { Ruling, is_ruled_out }
import ./terms
import ./words { Word }

// Terms and words are kept by their keys.
pub type Lexicon {
  names: Map<Text, Text> = Map(),        // For every term that a ruling mentions.
  removals: Map<Text, Removal> = Map(),  // For those that don't count for themselves.
  term_words: Set<Text> = Set(),         // Only these words can be part of a phrase.
}

type Removal = banished | joined_to(Text)

pub fn Lexicon.of(standing: [Ruling]) -> Lexicon {
  claim every key: Text { result.removes(key) == is_ruled_out(standing, key) }
  claim if standing.is_empty() { result.is_blank() }

  var lexicon = Lexicon {}
  for ruling in standing {
    for term in ruling.mentioned() {
      _ = lexicon.names.get_or_insert(terms.key(term), terms.capitalized(term))
      for word in words.read(term) { lexicon.term_words.add(word.key) }
    }

    match ruling {
      :name(_) => {}
      :banish(_) => lexicon.removals[ruling.key()] = :banished
      :join(_, target) => lexicon.removals[ruling.key()] = :joined_to(terms.key(target))
    }
  }

  lexicon
}

pub spec fn Lexicon.removes(self, key: Str) -> Bool { @removals.has(key) }

spec fn Lexicon.is_blank(self) -> Bool { @names.is_empty() and @removals.is_empty() }

// What a term is called, if a ruling mentions it.
pub fn Lexicon.name(self, key: Str) -> Text? { @names.get(key) }

// The key at the end of a term's joins. Returns none if that's banished.
pub fn Lexicon.resolve(self, key: Str) -> Text? {
  claim if result is some(found) { not @removes(found) }
  claim if not @removes(key) { result == key }

  var end: Text = key
  for steps in 0..@removals.size + 1 {
    invariant @removes(key) or (steps == 0 and end == key)

    match @removals.get(end) {
      none => return end
      some(:banished) => return none
      some(:joined_to(target)) => end = target
    }
  }

  none  // The joins form a loop, so the journal was edited by hand.
}

// The words from `first` to `last` of a text, which count for one image or for none.
pub data Piece { first: Size, last: Size, image: Text? }

// Divides a text's words into the phrases that rulings mention, and single words.
pub fn Lexicon.pieces(self, text: Str, written: [Word]) -> List<Piece> {
  claim every piece in result { @is_fair(text, written, piece) }
  claim divides(result, written.size)

  var pieces = List<Piece>(), next: Size = 0
  while next < written.size {
    piece = @piece_at(text, written, next)
    next = piece.last + 1
    pieces.push(piece)
  }

  pieces
}

// Each of this many words is in just one piece.
spec fn divides(pieces: [Piece], size: Int) -> Bool {
  (every at in 0..size {
    any piece in pieces { piece.first <= at <= piece.last }
  })
    and every j, piece in pieces {
      piece.last < size and every i in 0..j { pieces[i].last < piece.first }
    }
}

// A piece is an occurrence of a term that a ruling mentions, or else one word.
spec fn Lexicon.is_fair(self, text: Str, written: [Word], piece: Piece) -> Bool {
  if not (piece.first <= piece.last < written.size) { return false }
  word = written[piece.first]
  (terms.key_in(text, written[piece.first..piece.last + 1]) is some(key)
      and @names.has(key)
      and piece.image == @resolve(key))
    or (piece.first == piece.last
      and piece.image == if word.is_image { @resolve(word.key) } else { none })
}

fn Lexicon.piece_at(self, text: Str, written: [Word], first: Size) -> Piece {
  claim result.first == first and @is_fair(text, written, result)

  word = written[first]
  if @term_words.has(word.key) {
    for last in reverse first..min(first + terms.max_words, written.size) {
      if terms.key_in(text, written[first..last + 1]) is some(key) and @names.has(key) {
        return Piece { first, last, image: @resolve(key) }
      }
    }
  }

  Piece { first, last: first, image: if word.is_image { @resolve(word.key) } else { none } }
}

// The keys of the images in a text that has these words, in the order that they first come.
pub fn Lexicon.images(self, text: Str, written: [Word]) -> Set<Text> {
  // Every piece is looked at, and nothing else.
  claim every key: Text {
    result.has(key) == any piece in @pieces(text, written) { piece.image == key }
  }

  // With no rulings, that's every word that isn't common.
  claim if @is_blank() {
    every key: Text {
      result.has(key) == any word in written { word.is_image and word.key == key }
    }
  }

  claim every key in result { not @removes(key) }

  var found = Set<Text>()
  for piece in @pieces(text, written) {
    if piece.image is some(key) { found.add(key) }
  }

  found
}

// A lemma about the text that a fix keeps.
part of fixes

// Putting the word back at its first `count` places gives the old text, as far as the next one.
proof fn rejoins(text: Str, places: [Span], rest: [Text], word: Str, count: Size) {
  require is_around(text, places, rest) and count <= places.size
  require every place in places { text.bytes.slice(place.start, place.end) == word.bytes }
  decreases count
  claim rest[..count + 1].join(word).bytes == text.bytes[..places.get(count)?.start else text.size]

  if count > 0 { rejoins(text, places, rest, word, count - 1) }
}

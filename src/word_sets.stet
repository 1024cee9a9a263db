// For writing a fixed set of words as one string.

pub fn of(list: Str) -> Set<Text> {
  var set = Set<Text>()
  for word in list.words() { set.add(word) }
  set
}

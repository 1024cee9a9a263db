// Lemmas about the lists of dreams that landmarks and streets keep.
part of town

// A landmark lists the dreams that have its image, so its size is their number.
pub proof fn lists_own(town: Town, place: Place) {
  require place < town.landmarks.size
  claim lists_just(town.dreams, town.landmarks[place].dreams, dream => town.has(dream, place))
  claim town.landmarks[place].dreams.size == town.dreams.count(dream => town.has(dream, place))

  count_listed(
    town.dreams,
    town.landmarks[place].dreams,
    dream => town.has(dream, place),
    _ => true,
  )
}

// Counting through such a list is the same as counting through all the dreams.
pub proof fn count_listed(
  dreams: [Dream],
  listed: [Size],
  is_listed: fn(Dream) -> Bool,
  f: fn(Dream) -> Bool,
) {
  require lists_just(dreams, listed, is_listed)
  decreases dreams.size
  claim listed.count(at => f(dreams[at])) == dreams.count(dream => is_listed(dream) and f(dream))

  if dreams.size > 0 {
    last = dreams.size - 1
    earlier = if is_listed(dreams[last]) { listed[..listed.size - 1] } else { listed }

    // The list is in order, so the last dream can only be at its end.
    prove every at in earlier { at < last }
    count_listed(dreams[..last], earlier, is_listed, f)
    prove earlier.count(at => f(dreams[..last][at])) == earlier.count(at => f(dreams[at]))
  }
}

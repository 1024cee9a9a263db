// Lemmas about counting a pair's dreams.
part of drift

spec fn listed_in(town: Town, listed: [Size], period: Period, today: Date) -> Int {
  listed.count(at => at < town.dreams.size and is_in(period, town.dreams[at], today))
}

proof fn counts_both(town: Town, a: Place, b: Place, listed: [Size], period: Period, today: Date) {
  require lists_just(town.dreams, listed, dream => town.has_both(dream, a, b))
  claim listed_in(town, listed, period, today) == with_both(town, a, b, period, today)

  count_listed(
    town.dreams,
    listed,
    dream => town.has_both(dream, a, b),
    dream => is_in(period, dream, today),
  )
}

proof fn tally_adds_up(
  town: Town,
  a: Place,
  b: Place,
  shared: [Size],
  period: Period,
  today: Date,
) {
  require a < town.landmarks.size and b < town.landmarks.size
  require lists_just(town.dreams, shared, dream => town.has_both(dream, a, b))
  claim listed_in(town, town.landmarks[a].dreams, period, today)
    == with_both(town, a, a, period, today)
  claim listed_in(town, town.landmarks[b].dreams, period, today)
    == with_both(town, b, b, period, today)
  claim listed_in(town, shared, period, today) == with_both(town, a, b, period, today)
  claim with_either(town, a, b, period, today)
    == with_both(town, a, a, period, today)
      + with_both(town, b, b, period, today)
      - with_both(town, a, b, period, today)

  lists_own(town, a)
  lists_own(town, b)
  counts_both(town, a, a, town.landmarks[a].dreams, period, today)
  counts_both(town, b, b, town.landmarks[b].dreams, period, today)
  counts_both(town, a, b, shared, period, today)
}

proof fn drift_is_mutual(town: Town, a: Place, b: Place, today: Date) {
  claim has_drifted(town, a, b, today) == has_drifted(town, b, a, today)
}

// A share is never more than the whole, so one that has grown was less than that.
proof fn had_room_to_drift(town: Town, drift: Drift, today: Date) {
  require is_true(town, drift, today)
  claim drift.before.both == 0 or drift.before.both < drift.before.either()

  prove with_both(town, drift.first, drift.second, :lately, today)
    <= with_either(town, drift.first, drift.second, :lately, today)
}

// Trying each pair of a dream's places in one order is enough.
proof fn no_drift_among(town: Town, dream: Dream, places: [Place], today: Date) {
  require every place in 0..town.landmarks.size {
    if town.has(dream, place) { places.has(place) }
  }

  require every i in 0..places.size {
    every j in i + 1..places.size { not has_drifted(town, places[i], places[j], today) }
  }

  claim has_no_drift(town, dream, today)

  prove every a in places {
    every b in places {
      has_drifted(town, a, b, today) == has_drifted(town, b, a, today)
    }
  } by {
    drift_is_mutual(town, a, b, today)
  }
}

// A pair that has drifted together is in some recent dream.
proof fn none_has_drifted(town: Town, today: Date) {
  require every dream in town.dreams {
    if is_in(:lately, dream, today) { has_no_drift(town, dream, today) }
  }

  claim every a in 0..town.landmarks.size {
    every b in 0..town.landmarks.size { not has_drifted(town, a, b, today) }
  }
}

// Finds two places that have lately drifted together: in the last two weeks, they've shared a
// larger part of their dreams than they did before.
part proofs/drift

import time { Date }
import ./town { Dream, Place, Street, Town, count_listed, lists_just, lists_own }

const lately_days = 14

// Counts of the dreams in one period.
pub data Tally { first: Int, second: Int, both: Int }

pub fn Tally.either(self) -> Int { @first + @second - @both }

fn Tally.closeness(self) -> F64 {
  if @both == 0 { 0.0 } else { F64(@both) / F64(@either()) }
}

pub data Drift {
  first: Place,
  second: Place,
  dream: Size,  // A recent dream that has both.
  lately: Tally,
  before: Tally,
}

type Period = lately | before

// Takes the pair from the newest dream that has one, so that a new dream brings a new question.
pub fn find(town: Town, today: Date) -> Drift? {
  // The pair has drifted together, and its counts are right.
  claim if result is some(drift) { is_true(town, drift, today) }

  // The writer is never asked about two places that were already inseparable.
  claim if result is some(drift) {
    drift.before.both == 0 or drift.before.both < max(drift.before.first, drift.before.second)
  }

  // There's no pair only if no two places have drifted together.
  claim if result is none {
    every a in 0..town.landmarks.size {
      every b in 0..town.landmarks.size { not has_drifted(town, a, b, today) }
    }
  }

  for dream in reverse 0..town.dreams.size {
    invariant every later in dream..town.dreams.size {
      if is_in(:lately, town.dreams[later], today) { has_no_drift(town, town.dreams[later], today) }
    }

    if period_of(town.dreams[dream].entry.date, today) != :lately { continue }
    if strongest_in(town, dream, today) is some(drift) {
      proof had_room_to_drift(town, drift, today)
      return drift
    }
  }

  // Any pair that had drifted together would be in one of the recent dreams that were tried.
  proof none_has_drifted(town, today)
  none
}

// They've shared a dream lately, and a larger part of their dreams than before, if they shared any.
spec fn has_drifted(town: Town, a: Place, b: Place, today: Date) -> Bool {
  (new_both, old_both) =
    (with_both(town, a, b, :lately, today), with_both(town, a, b, :before, today))
  (new_either, old_either) =
    (with_either(town, a, b, :lately, today), with_either(town, a, b, :before, today))
  a != b and new_both > 0 and (old_both == 0 or new_both * old_either > old_both * new_either)
}

// Lately is today and the 13 days before. A dream that's dated after today is in neither period.
spec fn is_in(period: Period, dream: Dream, today: Date) -> Bool {
  age = today.day_number() - dream.entry.date.day_number()
  match period {
    :lately => 0 <= age <= 13
    :before => age > 13
  }
}

spec fn with_both(town: Town, a: Place, b: Place, period: Period, today: Date) -> Int {
  town.dreams.count(dream => town.has_both(dream, a, b) and is_in(period, dream, today))
}

spec fn with_either(town: Town, a: Place, b: Place, period: Period, today: Date) -> Int {
  town.dreams.count(
    dream => (town.has(dream, a) or town.has(dream, b)) and is_in(period, dream, today)
  )
}

spec fn is_tally_of(
  town: Town,
  a: Place,
  b: Place,
  period: Period,
  today: Date,
  counts: Tally,
) -> Bool {
  counts.first == with_both(town, a, a, period, today)
    and counts.second == with_both(town, b, b, period, today)
    and counts.both == with_both(town, a, b, period, today)
    and counts.first + counts.second - counts.both == with_either(town, a, b, period, today)
}

spec fn is_true(town: Town, drift: Drift, today: Date) -> Bool {
  has_drifted(town, drift.first, drift.second, today)
    and is_tally_of(town, drift.first, drift.second, :lately, today, drift.lately)
    and is_tally_of(town, drift.first, drift.second, :before, today, drift.before)
    and drift.dream < town.dreams.size
    and town.has_both(town.dreams[drift.dream], drift.first, drift.second)
    and is_in(:lately, town.dreams[drift.dream], today)
}

spec fn has_no_drift(town: Town, dream: Dream, today: Date) -> Bool {
  every a in 0..town.landmarks.size {
    every b in 0..town.landmarks.size {
      not (town.has_both(dream, a, b) and has_drifted(town, a, b, today))
    }
  }
}

fn period_of(date: Date, today: Date) -> Period? {
  age = time.days_between(date, today)
  if age < 0 { none } else if age < lately_days { :lately } else { :before }
}

fn strongest_in(town: Town, dream: Size, today: Date) -> Drift? {
  proved require dream < town.dreams.size and is_in(:lately, town.dreams[dream], today)
  claim if result is some(drift) { is_true(town, drift, today) and drift.dream == dream }
  claim if result is none { has_no_drift(town, town.dreams[dream], today) }

  places = town.places_in(dream)
  var best: Drift? = none
  for at, first in places {
    // Until a pair is found, none of those that were tried has drifted.
    invariant if best is none {
      every i in 0..at {
        every j in i + 1..places.size { not has_drifted(town, places[i], places[j], today) }
      }
    }

    for next in at + 1..places.size {
      // The best pair so far has really drifted together, in this dream.
      invariant if best is some(drift) { is_true(town, drift, today) and drift.dream == dream }
      invariant if best is none {
        every i in 0..at {
          every j in i + 1..places.size { not has_drifted(town, places[i], places[j], today) }
        }
      }

      invariant if best is none {
        every j in at + 1..next { not has_drifted(town, first, places[j], today) }
      }

      drift = drift_between(town, first, places[next], dream, today) else continue
      if best.map(rival => drift.outranks(rival)) else true { best = drift }
    }
  }

  proof if best is none { no_drift_among(town, town.dreams[dream], places, today) }
  best
}

fn drift_between(town: Town, first: Place, second: Place, dream: Size, today: Date) -> Drift? {
  proved require dream < town.dreams.size and is_in(:lately, town.dreams[dream], today)
  proved require town.has_both(town.dreams[dream], first, second)
  claim (result is not none) == has_drifted(town, first, second, today)
  claim if result is some(drift) { is_true(town, drift, today) and drift.dream == dream }

  street = try town.street(first, second)
  (lately, before) = (tally(town, street, :lately, today), tally(town, street, :before, today))

  // Multiplying out compares the two shares exactly.
  is_closer = before.both == 0 or lately.both * before.either() > before.both * lately.either()
  if is_closer { Drift { first, second, dream, lately, before } } else { none }
}

fn tally(town: Town, street: Street, period: Period, today: Date) -> Tally {
  proved require street.from < town.landmarks.size and street.to < town.landmarks.size
  proved require lists_just(
    town.dreams,
    street.dreams,
    dream => town.has_both(dream, street.from, street.to),
  )
  claim is_tally_of(town, street.from, street.to, period, today, result)

  proof tally_adds_up(town, street.from, street.to, street.dreams, period, today)
  Tally {
    first: count_in(town, town.landmarks[street.from].dreams, period, today),
    second: count_in(town, town.landmarks[street.to].dreams, period, today),
    both: count_in(town, street.dreams, period, today),
  }
}

fn count_in(town: Town, dreams: [Size], period: Period, today: Date) -> Int {
  proved require every at in dreams { at < town.dreams.size }
  claim result == listed_in(town, dreams, period, today)

  dreams.count(at => period_of(town.dreams[at].entry.date, today) == period)
}

fn Drift.gain(self) -> F64 { @lately.closeness() - @before.closeness() }

pub fn Drift.are_both_old(self) -> Bool { @before.first > 0 and @before.second > 0 }

// Two old places that have found each other make a better question than two new ones.
fn Drift.outranks(self, other: Drift) -> Bool {
  (@are_both_old(), @lately.both, @gain()) > (other.are_both_old(), other.lately.both, other.gain())
}

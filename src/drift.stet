// Finds two places that have lately drifted together: in the last two weeks, they've shared a
// larger part of their dreams than they did before.
import time { Date }
import ./town { Place, Street, Town }

const lately_days = 14

// Counts of the dreams in one period.
pub data Tally { first: Int, second: Int, both: Int }

pub fn Tally.either(self) -> Int { @first + @second - @both }

fn Tally.closeness(self) -> F64 {
  if @both == 0 { 0.0 } else { F64(@both) / F64(@either()) }
}

pub data Drift {
  first: Place,
  second: Place,
  dream: Size,  // A recent dream that has both.
  lately: Tally,
  before: Tally,
}

// Takes the pair from the newest dream that has one, so that a new dream brings a new question.
pub fn find(town: Town, today: Date) -> Drift? {
  claim if result is some(drift) { met_lately(town, drift, today) }

  for dream in reverse 0..town.dreams.size {
    if not is_lately(town.dreams[dream].entry.date, today) { continue }
    if strongest_in(town, dream, today) is some(drift) { return drift }
  }

  none
}

// They're two different places, and both are in an entry from today or the 13 days before.
spec fn met_lately(town: Town, drift: Drift, today: Date) -> Bool {
  drift.first != drift.second
    and is_pair_in(town, drift, drift.dream)
    and 0 <= today.day_number() - town.dreams[drift.dream].entry.date.day_number() <= 13
}

spec fn is_pair_in(town: Town, drift: Drift, dream: Size) -> Bool {
  dream < town.dreams.size
    and drift.first < town.landmarks.size
    and drift.second < town.landmarks.size
    and town.has_both(town.dreams[dream], drift.first, drift.second)
}

fn is_lately(date: Date, today: Date) -> Bool { 0 <= time.days_between(date, today) < lately_days }

fn strongest_in(town: Town, dream: Size, today: Date) -> Drift? {
  claim if result is some(drift) {
    drift.first != drift.second and drift.dream == dream and is_pair_in(town, drift, dream)
  }

  places = town.places_in(dream)
  var best: Drift? = none
  for at, first in places {
    for second in places[at + 1..] {
      street = town.street(first, second) else continue
      drift = Drift {
        first,
        second,
        dream,
        lately: tally(town, street, date => is_lately(date, today)),
        before: tally(town, street, date => time.days_between(date, today) >= lately_days),
      }

      if drift.gain() > 0.0 and (best.map(rival => drift.outranks(rival)) else true) {
        best = drift
      }
    }
  }

  best
}

fn tally(town: Town, street: Street, is_counted: fn(Date) -> Bool) -> Tally {
  Tally {
    first: town.landmarks[street.from].dreams.count(at => is_counted(town.dreams[at].entry.date)),
    second: town.landmarks[street.to].dreams.count(at => is_counted(town.dreams[at].entry.date)),
    both: street.dreams.count(at => is_counted(town.dreams[at].entry.date)),
  }
}

fn Drift.gain(self) -> F64 { @lately.closeness() - @before.closeness() }

pub fn Drift.are_both_old(self) -> Bool { @before.first > 0 and @before.second > 0 }

// Two old places that have found each other make a better question than two new ones.
fn Drift.outranks(self, other: Drift) -> Bool {
  (@are_both_old(), @lately.both, @gain()) > (other.are_both_old(), other.lately.both, other.gain())
}

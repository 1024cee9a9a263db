// How far a landmark has sunk since it was last dreamed.
import time { Date }
import ./town { Place, Town }

pub type Mist = clear | wreathed | sunk

pub fn over(town: Town, place: Place, today: Date) -> Mist {
  require place < town.landmarks.size

  // It's clear if it's been dreamed in the last 14 days, and sunk if not in the last 30.
  claim (result is :clear) == is_dreamed_within(town, place, today, 14)
  claim (result is :sunk) == not is_dreamed_within(town, place, today, 30)

  after_days(time.days_between(town.last_dreamed(place), today))
}

spec fn is_dreamed_within(town: Town, place: Place, today: Date, days: Int) -> Bool {
  any dream in town.dreams {
    town.has(dream, place) and today.day_number() - dream.entry.date.day_number() < days
  }
}

// The days are negative if the clock has been set back.
fn after_days(days: Int) -> Mist {
  if days < 14 { :clear } else if days < 30 { :wreathed } else { :sunk }
}

// How far a landmark has sunk since it was last dreamed.
import time { Date }
import ./town { Place, Town }

pub type Mist = clear | wreathed | sunk

pub fn over(town: Town, place: Place, today: Date) -> Mist {
  after_days(time.days_between(town.last_dreamed(place), today))
}

// The days are negative if the clock has been set back.
fn after_days(days: Int) -> Mist {
  if days < 14 { :clear } else if days < 30 { :wreathed } else { :sunk }
}

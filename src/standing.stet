// The readings of a tank's water that still stand. The model can clear bad water in minutes, when
// nobody has seen it clear, so these are kept apart from it.

import ./water { Substance }

pub data StandingReading {
  // This is just as it was measured.
  mg_per_l: F64,
  minutes_left: Int,
}

// Each is none if it wasn't measured, or its minutes have passed.
pub data Standing {
  oxygen: StandingReading? = none,
  // This is the total, including what's free.
  ammonia: StandingReading? = none,
  nitrite: StandingReading? = none,
  nitrate: StandingReading? = none,
}

// Replaces one reading. With no minutes, the old one ends and nothing stands in its place.
pub fn Standing.record(edit self, substance: Substance, mg_per_l: F64, minutes: Int) {
  reading: StandingReading? = if minutes > 0 {
    StandingReading { mg_per_l, minutes_left: minutes }
  } else {
    none
  }

  match substance {
    :oxygen => @oxygen = reading
    :ammonia => @ammonia = reading
    :nitrite => @nitrite = reading
    :nitrate => @nitrate = reading
  }
}

// Returns what still stands when some minutes have passed.
pub fn Standing.after(self, minutes: Size) -> Standing {
  Standing {
    oxygen: aged(@oxygen, minutes),
    ammonia: aged(@ammonia, minutes),
    nitrite: aged(@nitrite, minutes),
    nitrate: aged(@nitrate, minutes),
  }
}

fn aged(reading: StandingReading?, minutes: Size) -> StandingReading? {
  was = try reading
  if was.minutes_left <= minutes { return none }
  StandingReading { ..was, minutes_left: was.minutes_left - minutes }
}

// The readings of a tank's water that still stand. The model can clear bad water in minutes, when
// nobody has seen it clear, so these are kept apart from it.

import ./climate { Climate }
import ./tolerance { Limits, is_within }
import ./water { Quality, Substance }

pub data StandingReading {
  // This is just as it was measured.
  mg_per_l: F64,
  minutes_left: Int,
}

// Each is none if it wasn't measured, or its minutes have passed.
pub data Standing {
  oxygen: StandingReading? = none,
  // This is the total, including what's free.
  ammonia: StandingReading? = none,
  nitrite: StandingReading? = none,
  nitrate: StandingReading? = none,
}

pub spec fn Standing.reading(self, substance: Substance) -> StandingReading? {
  match substance {
    :oxygen => @oxygen
    :ammonia => @ammonia
    :nitrite => @nitrite
    :nitrate => @nitrate
  }
}

pub spec fn Standing.has(self, substance: Substance, mg_per_l: F64, minutes_left: Int) -> Bool {
  @reading(substance) is some(reading)
    and identical(reading.mg_per_l, mg_per_l)
    and reading.minutes_left == minutes_left
}

// Replaces one reading. With no minutes, the old one ends and nothing stands in its place.
pub fn Standing.record(edit self, substance: Substance, mg_per_l: F64, minutes: Int) {
  reading: StandingReading? = if minutes > 0 {
    StandingReading { mg_per_l, minutes_left: minutes }
  } else {
    none
  }

  match substance {
    :oxygen => @oxygen = reading
    :ammonia => @ammonia = reading
    :nitrite => @nitrite = reading
    :nitrate => @nitrate = reading
  }
}

// Returns what still stands when some minutes have passed.
pub fn Standing.after(self, minutes: Size) -> Standing {
  Standing {
    oxygen: aged(@oxygen, minutes),
    ammonia: aged(@ammonia, minutes),
    nitrite: aged(@nitrite, minutes),
    nitrate: aged(@nitrate, minutes),
  }
}

fn aged(reading: StandingReading?, minutes: Size) -> StandingReading? {
  was = try reading
  if was.minutes_left <= minutes { return none }
  StandingReading { ..was, minutes_left: was.minutes_left - minutes }
}

// Says that no reading is beyond the limits, at this temperature and pH.
pub spec fn Standing.keeps_to(self, limits: Limits, climate: Climate) -> Bool {
  (if @oxygen is some(reading) { reading.mg_per_l >= limits.min_oxygen })
    and (if @ammonia is some(reading) {
      reading.mg_per_l <= limits.max_ammonia
        and reading.mg_per_l * climate.free_ammonia_share <= limits.max_free_ammonia
    })
    and (if @nitrite is some(reading) { reading.mg_per_l <= limits.max_nitrite })
    and (if @nitrate is some(reading) { reading.mg_per_l <= limits.max_nitrate })
}

// Returns the water that a tank is judged by now. For each measure, that's the worse of the
// modelled water and the reading.
pub fn Standing.worst_with(self, modelled: Quality, climate: Climate) -> Quality {
  // So neither excuses the other.
  claim every limits: Limits {
    is_within(result, limits) == (is_within(modelled, limits) and @keeps_to(limits, climate))
  }

  var measured = copy modelled
  if @oxygen is some(reading) { measured.oxygen = reading.mg_per_l }
  if @nitrite is some(reading) { measured.nitrite = reading.mg_per_l }
  if @nitrate is some(reading) { measured.nitrate = reading.mg_per_l }
  if @ammonia is some(reading) {
    measured.ammonia = reading.mg_per_l
    measured.free_ammonia = reading.mg_per_l * climate.free_ammonia_share
  }

  modelled.worst_with(measured)
}

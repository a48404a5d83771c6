// A well-mixed body of water, with the oxygen and the waste that are dissolved in it.

import ./amounts { Micrograms, max_micrograms, portion }
import ./climate { Climate }
import ./tolerance { Limits, Scope, is_within_for }

// Each kind of waste is counted by its nitrogen, which stays the same as one turns into the next.
pub data Waste { ammonia: Micrograms = 0, nitrite: Micrograms = 0, nitrate: Micrograms = 0 }

pub fn Waste.total(self) -> Int { @ammonia + @nitrite + @nitrate }

pub fn Waste.add(edit self, other: Waste) {
  proved require @total() + other.total() <= max_micrograms

  @ammonia += other.ammonia
  @nitrite += other.nitrite
  @nitrate += other.nitrate
}

// Returns how much more there is of each kind than in the other, or 0 where there's less.
pub fn Waste.excess_over(self, other: Waste) -> Waste {
  Waste {
    ammonia: max(@ammonia - other.ammonia, 0),
    nitrite: max(@nitrite - other.nitrite, 0),
    nitrate: max(@nitrate - other.nitrate, 0),
  }
}

// Removes the waste that's in a fraction of the water, and returns it.
pub fn Waste.draw_off(edit self, fraction: F64) -> Waste {
  claim @ammonia + result.ammonia == old @ammonia
  claim @nitrite + result.nitrite == old @nitrite
  claim @nitrate + result.nitrate == old @nitrate

  drawn = Waste {
    ammonia: portion(@ammonia, fraction),
    nitrite: portion(@nitrite, fraction),
    nitrate: portion(@nitrate, fraction),
  }

  @ammonia -= drawn.ammonia
  @nitrite -= drawn.nitrite
  @nitrate -= drawn.nitrate
  drawn
}

// The water that passes through in one minute, and the oxygen that it brings.
pub data Inflow { liters: F64 = 0.0, oxygen_mg: F64 = 0.0 }

pub fn Inflow.plus(self, liters: F64, oxygen_mg_per_l: F64) -> Inflow {
  Inflow { liters: @liters + liters, oxygen_mg: @oxygen_mg + liters * oxygen_mg_per_l }
}

pub fn Inflow.add(edit self, other: Inflow) {
  @liters += other.liters
  @oxygen_mg += other.oxygen_mg
}

// What's in some water, in mg/L. Waste is given as its nitrogen.
pub data Quality {
  oxygen: F64,
  // This is the total, including what's free.
  ammonia: F64,
  // The part of the ammonia that's NH3 at the farm's temperature and pH.
  free_ammonia: F64,
  nitrite: F64,
  nitrate: F64,
}

// Returns the worse of the two for each measure.
pub fn Quality.worst_with(self, other: Quality) -> Quality {
  // So it can stand for both of them, whatever the limits are.
  claim every limits: Limits {
    every scope: Scope {
      is_within_for(result, limits, scope)
        == (is_within_for(self, limits, scope) and is_within_for(other, limits, scope))
    }
  }

  Quality {
    oxygen: min(@oxygen, other.oxygen),
    ammonia: max(@ammonia, other.ammonia),
    free_ammonia: max(@free_ammonia, other.free_ammonia),
    nitrite: max(@nitrite, other.nitrite),
    nitrate: max(@nitrate, other.nitrate),
  }
}

// What can be measured in water. Free ammonia can't, since it follows from the total.
pub type Substance = oxygen | ammonia | nitrite | nitrate

pub spec fn Substance.is_as_bad(self, mg_per_l: F64, other_mg_per_l: F64) -> Bool {
  if self is :oxygen { mg_per_l <= other_mg_per_l } else { mg_per_l >= other_mg_per_l }
}

pub fn Substance.worse_of(self, first_mg_per_l: F64, second_mg_per_l: F64) -> F64 {
  match self {
    :oxygen => min(first_mg_per_l, second_mg_per_l)
    :ammonia | :nitrite | :nitrate => max(first_mg_per_l, second_mg_per_l)
  }
}

pub data Water { liters: F64, aeration_per_hour: F64, oxygen_mg_per_l: F64, waste: Waste }

pub fn Water.quality(self, climate: Climate) -> Quality {
  ammonia = @mg_per_l(@waste.ammonia)
  Quality {
    oxygen: @oxygen_mg_per_l,
    ammonia,
    free_ammonia: ammonia * climate.free_ammonia_share,
    nitrite: @mg_per_l(@waste.nitrite),
    nitrate: @mg_per_l(@waste.nitrate),
  }
}

// Returns how much of one substance it holds, in mg/L.
pub fn Water.level(self, substance: Substance) -> F64 {
  match substance {
    :oxygen => @oxygen_mg_per_l
    :ammonia => @mg_per_l(@waste.ammonia)
    :nitrite => @mg_per_l(@waste.nitrite)
    :nitrate => @mg_per_l(@waste.nitrate)
  }
}

fn Water.mg_per_l(self, amount: Micrograms) -> F64 { concentration(amount, @liters) }

// Returns the level in mg/L. It divides only once, so that waste in whole liters reads back
// exactly.
pub fn concentration(amount: Micrograms, liters: F64) -> F64 { F64(amount) / (liters * 1e3) }

// Air pulls the oxygen toward saturation, just as an inflow of saturated water would.
pub fn Water.aeration(self, climate: Climate) -> Inflow {
  Inflow {}.plus(@liters * @aeration_per_hour / 60.0, climate.oxygen_saturation)
}

// Returns the most oxygen that could be used in this minute.
pub fn Water.oxygen_supply_mg(self, inflow: Inflow) -> F64 {
  @liters * @oxygen_mg_per_l + inflow.oxygen_mg
}

// Steps the oxygen by a minute. The outflow leaves at the new level and not the old one (backward
// Euler), so the level can't overshoot however strong the flow is.
pub fn Water.use_oxygen(edit self, demand_mg: F64, inflow: Inflow) {
  left_mg = max(@oxygen_supply_mg(inflow) - demand_mg, 0.0)
  @oxygen_mg_per_l = left_mg / (@liters + inflow.liters)
}

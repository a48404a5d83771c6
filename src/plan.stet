// What the caller says about its farm, and how that's checked and made into the model's parts.

import ./amounts { Micrograms, max_micrograms }
import ./climate { Climate }
import ./filter { Capacity, Filter }
import ./problem { Problem, Quantity }
import ./stock { Count, Stock }
import ./tank { Tank }
import ./water { Waste, Water, concentration }

// A body of water, and what's in it at the start. Waste is given as its nitrogen.
pub data WaterPlan {
  liters: F64,
  // The transfer rate (kLa) of aerators that keep running when the pumps stop. It's 0 for none.
  aeration_per_hour: F64 = 0.0,
  oxygen_mg_per_l: F64,
  ammonia_mg_per_l: F64 = 0.0,
  nitrite_mg_per_l: F64 = 0.0,
  nitrate_mg_per_l: F64 = 0.0,
}

// Some fish with empty guts, and their mean weight. The weight is ignored if there are none.
pub data Fish { count: Int, grams_each: F64 }

pub data TankPlan {
  water: WaterPlan,
  fish: Fish,
  // An oxygenator at the inlet raises the pumped water to this level. It's 0 for none.
  inlet_oxygen_mg_per_l: F64 = 0.0,
}

pub data FilterPlan {
  water: WaterPlan,
  // What its bacteria can do at the start. It's zero for a new filter.
  capacity: Capacity,
  // The capacity at which either stage has filled the media.
  max_g_per_day: F64,
}

// What the farm holds steady.
pub data Conditions {
  celsius: F64,
  ph: F64,
  // Clean water that's let into the filter. As much used water goes down the drain.
  fresh_liters_per_day: F64,
}

// Says that no waste in the water reads higher than it was planned.
pub spec fn WaterPlan.is_not_overstated_by(self, water: Water) -> Bool {
  water.level(:ammonia) <= @ammonia_mg_per_l
    and water.level(:nitrite) <= @nitrite_mg_per_l
    and water.level(:nitrate) <= @nitrate_mg_per_l
}

pub fn WaterPlan.build(self) -> Water fails Problem {
  claim if succeeds { result.waste.total() <= max_micrograms }
  claim if succeeds { @is_not_overstated_by(result) }
  claim if succeeds { identical(result.aeration_per_hour, @aeration_per_hour) }

  liters = Quantity.liters.checked(@liters)
  waste = Waste {
    ammonia: dissolved(@ammonia_mg_per_l, liters),
    nitrite: dissolved(@nitrite_mg_per_l, liters),
    nitrate: dissolved(@nitrate_mg_per_l, liters),
  }

  Water {
    liters,
    aeration_per_hour: Quantity.aeration_per_hour.checked(@aeration_per_hour),
    oxygen_mg_per_l: Quantity.mg_per_l.checked(@oxygen_mg_per_l),
    waste,
  }
}

// Returns the waste that's in some water, to the nearest microgram that doesn't read higher than
// `mg_per_l`. So water that's exactly at a limit is within it.
pub fn dissolved(mg_per_l: F64, liters: F64) -> Micrograms fails Problem {
  claim if succeeds {
    result <= max_micrograms / 3 and not concentration(result, liters) > mg_per_l
  }

  micrograms = Quantity.mg_per_l.checked(mg_per_l) * liters * 1e3
  var amount = micrograms.round().to_int(0, max_micrograms / 3) else fail :too_much

  // One step is enough, unless there's so much that a float can't tell a microgram from the next.
  while amount > 0 and concentration(amount, liters) > mg_per_l { amount -= 1 }
  amount
}

pub fn Fish.build(self) -> Stock fails Problem {
  if @count < 0 { fail :negative }
  count = Count.of(@count) else fail :too_much
  Stock(count, if count == 0 { 0.0 } else { Quantity.grams_each.checked(@grams_each) })
}

pub fn TankPlan.build(self) -> Tank fails Problem {
  inlet_oxygen_mg_per_l = Quantity.mg_per_l.checked(@inlet_oxygen_mg_per_l)
  Tank { water: @water.build(), stock: @fish.build(), inlet_oxygen_mg_per_l }
}

pub fn FilterPlan.build(self) -> Filter fails Problem {
  capacity = Capacity {
    ammonia_g_per_day: Quantity.g_per_day.checked(@capacity.ammonia_g_per_day),
    nitrite_g_per_day: Quantity.g_per_day.checked(@capacity.nitrite_g_per_day),
  }

  Filter(@water.build(), capacity, Quantity.g_per_day.checked(@max_g_per_day))
}

pub fn Conditions.climate(self) -> Climate fails Problem {
  Climate(Quantity.celsius.checked(@celsius), Quantity.ph.checked(@ph))
}

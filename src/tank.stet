// One tank: its water, its fish, and the flow through it.

import ./amounts { max_micrograms }
import ./climate { Climate }
import ./stock { Diet, Metabolism, Stock }
import ./water { Waste, Water }

pub data Tank {
  water: Water,
  stock: Stock,
  // What the pumps that are running send it. As much overflows to the filter.
  liters_per_minute: F64 = 0.0,
  // An oxygenator at the inlet raises the pumped water to this level.
  inlet_oxygen_mg_per_l: F64 = 0.0,
}

// Steps the fish by a minute, along with what they do to the water.
pub fn Tank.live(
  edit self,
  filter_oxygen_mg_per_l: F64,
  diet: Diet,
  climate: Climate,
) -> Metabolism {
  proved require @water.waste.ammonia + @stock.undigested() <= max_micrograms

  metabolism = @stock.live(diet, climate)
  @water.waste.ammonia += metabolism.ammonia

  pumped_oxygen = max(filter_oxygen_mg_per_l, @inlet_oxygen_mg_per_l)
  inflow = @water.aeration(climate).plus(@liters_per_minute, pumped_oxygen)
  @water.use_oxygen(metabolism.oxygen_mg, inflow)
  metabolism
}

// Returns how much of the tank's own water is replaced in a minute. That's less than the flow,
// since some of what comes in goes straight out again, and so it's always less than the tank holds.
pub fn Tank.exchanged_liters(self) -> F64 {
  @liters_per_minute * @water.liters / (@liters_per_minute + @water.liters)
}

// Removes the waste that overflows in a minute, and returns it.
pub fn Tank.overflow(edit self) -> Waste {
  @water.waste.draw_off(@exchanged_liters() / @water.liters)
}

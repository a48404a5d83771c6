// One tank: its water, its fish, and the flow through it.

import ./amounts { max_micrograms }
import ./climate { Climate }
import ./stock { Diet, Metabolism, Stock }
import ./water { Inflow, Waste, Water }

pub data Tank {
  water: Water,
  stock: Stock,
  // What the pumps that are running send it. As much overflows to the filter.
  liters_per_minute: F64 = 0.0,
  // An oxygenator at the inlet raises the pumped water to this level.
  inlet_oxygen_mg_per_l: F64 = 0.0,
}

// Steps the fish by a minute, along with what they do to the water. It supposes that the filter's
// oxygen holds steady, and `follow_filter` then allows for how it changed.
pub fn Tank.live(
  edit self,
  filter_oxygen_mg_per_l: F64,
  diet: Diet,
  climate: Climate,
) -> Metabolism {
  proved require @water.waste.ammonia + @stock.undigested() <= max_micrograms

  metabolism = @stock.live(diet, climate)
  @water.waste.ammonia += metabolism.ammonia

  pumped_oxygen = max(filter_oxygen_mg_per_l, @inlet_oxygen_mg_per_l)
  inflow = @water.aeration(climate).plus(@liters_per_minute, pumped_oxygen)
  @water.use_oxygen(metabolism.oxygen_mg, inflow)
  metabolism
}

// Returns the overflow's oxygen, as the filter sees it after `live`. Some of the overflow is the
// filter's own water going straight back, which brings it nothing new, so that's left out.
pub fn Tank.oxygen_overflow(self, filter_oxygen_mg_per_l: F64, climate: Climate) -> Inflow {
  straight_back = @liters_per_minute * @share_from_filter(filter_oxygen_mg_per_l, climate)
  Inflow {}
    .plus(@liters_per_minute, @water.oxygen_mg_per_l)
    .plus(-straight_back, filter_oxygen_mg_per_l)
}

// Finishes the minute, in which the filter's oxygen went from one level to another. So the tank
// gets just the oxygen that the filter gave up.
pub fn Tank.follow_filter(edit self, from_mg_per_l: F64, to_mg_per_l: F64, climate: Climate) {
  change = @share_from_filter(from_mg_per_l, climate) * (to_mg_per_l - from_mg_per_l)
  @water.oxygen_mg_per_l = max(@water.oxygen_mg_per_l + change, 0.0)
}

// Returns how much of a change in the filter's oxygen shows in the tank within the minute. None
// does if the oxygenator sets the level at the inlet, or if the fish use up all that comes.
fn Tank.share_from_filter(self, filter_oxygen_mg_per_l: F64, climate: Climate) -> F64 {
  if filter_oxygen_mg_per_l < @inlet_oxygen_mg_per_l or @water.oxygen_mg_per_l == 0.0 { return 0.0 }
  @liters_per_minute / (@water.liters + @water.aeration(climate).liters + @liters_per_minute)
}

// Returns how much of the tank's own water is replaced in a minute. That's less than the flow,
// since some of what comes in goes straight out again, and so it's always less than the tank holds.
pub fn Tank.exchanged_liters(self) -> F64 {
  @liters_per_minute * @water.liters / (@liters_per_minute + @water.liters)
}

// Removes the waste that overflows in a minute, and returns it.
pub fn Tank.overflow(edit self) -> Waste {
  @water.waste.draw_off(@exchanged_liters() / @water.liters)
}

// The living filter. One colony of bacteria turns ammonia into nitrite, and a second turns nitrite
// into nitrate. Each grows only by what it eats, so the filter lags days behind heavier feeding,
// and the second colony lags behind the first.

import ./amounts { Micrograms, max_micrograms, milligrams, minutes_per_day, up_to }
import ./climate { Climate }
import ./water { Inflow, Waste, Water }

// Rates are at 20 °C, and oxygen is by weight of the nitrogen that's converted.
table Bacteria   | growth_per_day: F64 | decay_per_day: F64 | oxygen_per_nitrogen: F64 {
  ammonia_eaters | 0.55                | 0.10               | 3.43
  nitrite_eaters | 0.45                | 0.08               | 1.14
}

// A colony works at half its pace at these levels, in mg/L.
const half_pace_food = 1.0
const half_pace_oxygen = 0.8

// A few bacteria always survive on the media, so that a new or starved filter can start.
const seed_share = 0.002

// The search for the filter's oxygen stops when it's out by this share, or after this many tries.
// Either way, the colonies never get more than the supply.
const close_enough = 1e-4
const max_tries = 50

// A colony's size is the grams of nitrogen that it could convert in a day at 20 °C, if it lacked
// nothing.
type Colony { bacteria: Bacteria, size: F64, max_size: F64 }

fn Colony.resize(edit self, size: F64) { @size = min(max(size, @max_size * seed_share), @max_size) }

// What a colony has to live on for one minute.
data Habitat { liters: F64, oxygen_mg_per_l: F64, oxygen_supply_mg: F64, climate: Climate }

// Steps the colony by a minute, and returns how much of the food it ate.
fn Colony.live(edit self, food: Micrograms, habitat: Habitat) -> Micrograms {
  claim result <= food

  wanted_mg = @appetite_mg(milligrams(food), habitat)
  breathable_mg = max(habitat.oxygen_supply_mg, 0.0) / @bacteria.oxygen_per_nitrogen
  eaten = up_to(food, min(wanted_mg, breathable_mg) * 1e3)

  growth = @bacteria.growth_per_day * milligrams(eaten) / 1e3
  decay = @bacteria.decay_per_day * habitat.climate.bacteria_pace * @size / minutes_per_day
  @resize(@size + growth - decay)
  eaten
}

// This is Monod's law. It's applied to the food that will be left at the end of the minute, so that
// a large colony in a small filter slows down as its food runs out.
fn Colony.appetite_mg(self, food_mg: F64, habitat: Habitat) -> F64 {
  breath = habitat.oxygen_mg_per_l / (half_pace_oxygen + habitat.oxygen_mg_per_l)
  pace = habitat.climate.bacteria_pace * habitat.climate.bacteria_comfort * breath
  most_mg = @size * 1e3 / minutes_per_day * pace
  half_mg = half_pace_food * habitat.liters

  // This solves eaten = most * left / (half + left), where left = food - eaten. It's arranged so
  // that rounding can't make the square root's argument negative.
  root = ((food_mg - most_mg).powi(2) + half_mg * (half_mg + 2.0 * (food_mg + most_mg))).sqrt()
  2.0 * most_mg * food_mg / (half_mg + food_mg + most_mg + root)
}

// The grams of nitrogen that each stage could convert in a day at 20 °C, if it lacked nothing. A
// settled filter works at about a quarter of this.
pub data Capacity { ammonia_g_per_day: F64, nitrite_g_per_day: F64 }

pub type Filter { pub water: Water, first_stage: Colony, second_stage: Colony }

// The media has room for either stage to grow to `max_g_per_day`.
pub fn Filter.new(water: Water, capacity: Capacity, max_g_per_day: F64) -> Filter {
  var first_stage = Colony { bacteria: :ammonia_eaters, size: 0.0, max_size: max_g_per_day }
  var second_stage = Colony { ..first_stage, bacteria: :nitrite_eaters }
  first_stage.resize(capacity.ammonia_g_per_day)
  second_stage.resize(capacity.nitrite_g_per_day)
  Filter { water, first_stage, second_stage }
}

pub fn Filter.capacity(self) -> Capacity {
  Capacity { ammonia_g_per_day: @first_stage.size, nitrite_g_per_day: @second_stage.size }
}

pub type Stage = first | second

pub fn Filter.capacity_of(self, stage: Stage) -> F64 {
  match stage {
    :first => @first_stage.size
    :second => @second_stage.size
  }
}

pub fn Filter.resize(edit self, stage: Stage, g_per_day: F64) {
  match stage {
    :first => @first_stage.resize(g_per_day)
    :second => @second_stage.resize(g_per_day)
  }
}

// What the filter took out of the water. The ammonia became nitrite, and the nitrite nitrate.
pub data Removed { ammonia: Micrograms, nitrite: Micrograms }

// Steps the filter by a minute, in which `arriving` joins its own waste in `mixed_liters` of water.
// `inflow` is all that brings it oxygen.
pub fn Filter.treat(
  edit self,
  arriving: Waste,
  mixed_liters: F64,
  inflow: Inflow,
  climate: Climate,
) -> Removed {
  proved require @water.waste.total() + arriving.total() <= max_micrograms

  // Neither stage removes more than has reached it.
  spec held = old @water.waste

  claim result.ammonia <= held.ammonia + arriving.ammonia
  claim result.nitrite <= held.nitrite + arriving.nitrite + result.ammonia

  // What one stage removes is just what the next gains.
  claim @water.waste.ammonia == held.ammonia + arriving.ammonia - result.ammonia
  claim @water.waste.nitrite == held.nitrite + arriving.nitrite + result.ammonia - result.nitrite
  claim @water.waste.nitrate == held.nitrate + arriving.nitrate + result.nitrite

  @water.waste.add(arriving)
  var habitat = @habitat(mixed_liters, inflow, climate)

  ammonia = @first_stage.live(@water.waste.ammonia, habitat)
  @water.waste.ammonia -= ammonia
  @water.waste.nitrite += ammonia
  first_oxygen_mg = milligrams(ammonia) * @first_stage.bacteria.oxygen_per_nitrogen
  habitat.oxygen_supply_mg -= first_oxygen_mg

  nitrite = @second_stage.live(@water.waste.nitrite, habitat)
  @water.waste.nitrite -= nitrite
  @water.waste.nitrate += nitrite
  second_oxygen_mg = milligrams(nitrite) * @second_stage.bacteria.oxygen_per_nitrogen

  @water.use_oxygen(first_oxygen_mg + second_oxygen_mg, inflow)
  Removed { ammonia, nitrite }
}

// Returns what the colonies have to live on. As with their food, their pace goes by the oxygen that
// will be left at the end of the minute. If it went by the start, a filter that's short of air
// would use it all in one minute, and do nothing in the next.
fn Filter.habitat(self, mixed_liters: F64, inflow: Inflow, climate: Climate) -> Habitat {
  oxygen_supply_mg = max(@water.oxygen_supply_mg(inflow), 0.0)
  oxygen_liters = @water.liters + inflow.liters
  var habitat = Habitat {
    liters: mixed_liters,
    oxygen_mg_per_l: oxygen_supply_mg / oxygen_liters,
    oxygen_supply_mg,
    climate,
  }

  // This starts from the level that there'd be with no bacteria, and lowers it until the supply
  // covers both what they'd use and what's left. It usually takes two or three tries.
  for _ in 0..max_tries {
    needed_mg = @oxygen_demand_mg(habitat) + habitat.oxygen_mg_per_l * oxygen_liters
    if needed_mg <= oxygen_supply_mg * (1.0 + close_enough) { break }
    habitat.oxygen_mg_per_l *= oxygen_supply_mg / needed_mg
  }

  habitat
}

// Returns the oxygen that both stages would use in a minute, if the habitat's level held.
fn Filter.oxygen_demand_mg(self, habitat: Habitat) -> F64 {
  ammonia_mg = @first_stage.appetite_mg(milligrams(@water.waste.ammonia), habitat)
  nitrite_mg = @second_stage.appetite_mg(milligrams(@water.waste.nitrite) + ammonia_mg, habitat)
  ammonia_mg * @first_stage.bacteria.oxygen_per_nitrogen
    + nitrite_mg * @second_stage.bacteria.oxygen_per_nitrogen
}

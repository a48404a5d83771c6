// A farm of round numbers, whose answers can be worked out by hand. It has no look-ahead.

import /sturgeon { Plan }
import /src/filter { Capacity }
import /src/plan { Conditions, FilterPlan, Fish, TankPlan, WaterPlan }
import /src/pumps { Outlet, Pump }
import /src/stock { Diet }
import /src/tolerance { Limits, Measure, Tolerance }

const feeding = Limits {
  min_oxygen: 6.0,
  max_ammonia: 2.0,
  max_free_ammonia: 0.02,
  max_nitrite: 1.0,
  max_nitrate: 150.0,
}

const danger = Limits {
  min_oxygen: 3.0,
  max_ammonia: 10.0,
  max_free_ammonia: 0.2,
  max_nitrite: 5.0,
  max_nitrate: 400.0,
}

// Fish under 100 g eat more for their size, and need more oxygen.
const tolerances: List<Tolerance> = [
  Tolerance {
    from_grams: 0.0,
    full_gut_percent: 2.0,
    feeding: Limits { ..feeding, min_oxygen: 7.0 },
    danger: Limits { ..danger, min_oxygen: 4.0 },
  },
  Tolerance { from_grams: 100.0, full_gut_percent: 1.0, feeding, danger },
]

pub const clean = WaterPlan { liters: 10_000.0, oxygen_mg_per_l: 9.0 }

pub fn tank_of(count: Int, grams_each: F64) -> TankPlan {
  TankPlan { water: clean, fish: Fish { count, grams_each }, inlet_oxygen_mg_per_l: 12.0 }
}

// Pump 0 supplies tank 0, pump 1 supplies tank 2, which is empty, and they share tank 1.
pub fn small_plan() -> Plan {
  Plan {
    tanks: [tank_of(400, 1000.0), tank_of(2000, 50.0), tank_of(0, 0.0)],
    filter: FilterPlan {
      water: WaterPlan { ..clean, aeration_per_hour: 10.0 },
      capacity: Capacity { ammonia_g_per_day: 1500.0, nitrite_g_per_day: 1500.0 },
      max_g_per_day: 4000.0,
    },
    pumps: [pump_to([(0, 300.0), (1, 100.0)]), pump_to([(1, 150.0), (2, 200.0)])],
    tolerances,
    diet: Diet { protein_percent: 45.0, conversion_ratio: 1.25 },
    conditions: Conditions { celsius: 20.0, ph: 7.2, fresh_liters_per_day: 2000.0 },
    look_ahead_minutes: 0,
  }
}

pub fn pump_to(flows: [(Int, F64)]) -> Pump {
  Pump { outlets: flows.map(((tank, liters_per_minute)) => Outlet { tank, liters_per_minute }) }
}

// Sets one limit so low that 2 kg of feed in tank 0 would take its water beyond it. A waste would
// pass it in tank 1 too.
pub fn tighten(edit limits: Limits, measure: Measure) {
  match measure {
    :oxygen => limits.min_oxygen = 8.0
    :ammonia => limits.max_ammonia = 0.15
    :free_ammonia => limits.max_free_ammonia = 0.0008
    :nitrite => limits.max_nitrite = 0.1
    :nitrate => limits.max_nitrate = 0.5
  }
}

// The farm of hosts/c/demo.c, newly opened, for the tests in this folder.

import /sturgeon { Farm, Plan }
import /src/filter { Capacity }
import /src/plan { Conditions, FilterPlan, Fish, TankPlan, WaterPlan }
import /src/pumps { Outlet, Pump }
import /src/stock { Diet }
import /src/tolerance { Limits, Tolerance }

// Tank 0 has 200 fish of 3000 g, tank 1 has 3000 of 60 g, and tank 2 is empty.
pub fn demo_plan() -> Plan {
  water = WaterPlan { liters: 20_000.0, oxygen_mg_per_l: 9.0, nitrate_mg_per_l: 30.0 }
  Plan {
    tanks: [
      TankPlan {
        water,
        fish: Fish { count: 200, grams_each: 3000.0 },
        inlet_oxygen_mg_per_l: 13.0,
      },
      TankPlan { water, fish: Fish { count: 3000, grams_each: 60.0 }, inlet_oxygen_mg_per_l: 13.0 },
      TankPlan { water, fish: Fish { count: 0, grams_each: 0.0 }, inlet_oxygen_mg_per_l: 15.0 },
    ],
    pumps: [
      Pump { outlets: [outlet(0, 500.0), outlet(1, 200.0)] },
      Pump { outlets: [outlet(1, 200.0), outlet(2, 900.0)] },
    ],
    tolerances: [
      Tolerance {
        from_grams: 0.0,
        full_gut_percent: 2.0,
        feeding: limits([7.0, 1.5, 0.0125, 0.8, 150.0]),
        danger: limits([4.0, 8.0, 0.1, 3.0, 300.0]),
      },
      Tolerance {
        from_grams: 200.0,
        full_gut_percent: 1.0,
        feeding: limits([6.0, 1.5, 0.02, 0.8, 200.0]),
        danger: limits([3.0, 10.0, 0.2, 5.0, 400.0]),
      },
    ],
    filter: FilterPlan {
      water: WaterPlan { ..water, liters: 15_000.0, aeration_per_hour: 10.0 },
      capacity: Capacity { ammonia_g_per_day: 1400.0, nitrite_g_per_day: 1400.0 },
      max_g_per_day: 6000.0,
    },
    diet: Diet { protein_percent: 45.0, conversion_ratio: 1.25 },
    conditions: Conditions { celsius: 20.0, ph: 7.2, fresh_liters_per_day: 6000.0 },
    look_ahead_minutes: 720,
  }
}

pub fn demo_farm() -> Farm { Farm(demo_plan()) }

fn outlet(tank: Int, liters_per_minute: F64) -> Outlet { Outlet { tank, liters_per_minute } }

fn limits(levels: [F64; 5]) -> Limits {
  Limits {
    min_oxygen: levels[0],
    max_ammonia: levels[1],
    max_free_ammonia: levels[2],
    max_nitrite: levels[3],
    max_nitrate: levels[4],
  }
}

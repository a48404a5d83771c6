// Runs generated farms through generated days, and checks what a caller can see after each event.

import /sturgeon { Farm, Plan, TankReading }
import /src/filter { Capacity }
import /src/measurement { Measurement, ammonia_capacity, mean_weight, nitrite_capacity }
import /src/plan { Conditions, FilterPlan, Fish, TankPlan, WaterPlan }
import /src/pumps { Outlet, Pump }
import /src/stock { Diet }
import /src/tolerance { Limits, Tolerance }
import /src/water { Quality }
import ./helpers { TankId }

// Each number is the least that's allowed, one of two that a real farm might have, or the most.
type Level = least | modest | ample | most

fn Level.pick(self, values: [F64; 4]) -> F64 { values[Int(self)] }

type PumpId = Int where 0 <= it < 2

data TankSketch {
  liters: Level,
  aeration: Level,
  waste: Level,
  count: Level,
  weight: Level,
  has_oxygenator: Bool,
  flows: [Level; 2],
}

data Sketch {
  tanks: [TankSketch; 3],
  filter_liters: Level,
  filter_capacity: Level,
  weather: Weather,
}

data Weather { celsius: Level, ph: Level, fresh_water: Level }

type Event =
  | wait(u8)
  | feed([Level; 3])
  | move(TankId, TankId, Level)
  | switch(PumpId, Bool)
  | change(Weather)

const look_ahead_minutes = 240

// The fry are so tender that their neighbors' meals can endanger them.
const tender = Limits {
  min_oxygen: 7.0,
  max_ammonia: 0.11,
  max_free_ammonia: 0.01,
  max_nitrite: 0.11,
  max_nitrate: 100.0,
}

const hardy = Limits {
  min_oxygen: 6.0,
  max_ammonia: 2.0,
  max_free_ammonia: 0.05,
  max_nitrite: 1.0,
  max_nitrate: 150.0,
}

const fry = Tolerance { from_grams: 0.0, full_gut_percent: 3.0, feeding: tender, danger: tender }

const adults = Tolerance {
  from_grams: 100.0,
  full_gut_percent: 1.0,
  feeding: hardy,
  danger: Limits { ..hardy, min_oxygen: 3.0, max_ammonia: 4.0 },
}

fn row_for(tank: TankReading) -> Tolerance {
  if tank.grams_each < 100.0 { fry } else { adults }
}

fn Weather.conditions(self) -> Conditions {
  Conditions {
    celsius: @celsius.pick([0.0, 14.0, 22.0, 40.0]),
    ph: @ph.pick([0.0, 6.8, 7.6, 14.0]),
    fresh_liters_per_day: @fresh_water.pick([0.0, 1000.0, 20_000.0, 1e12]),
  }
}

fn water_of(liters: Level, aeration: Level, waste: Level) -> WaterPlan {
  mg_per_l = waste.pick([0.0, 0.1, 0.45, 1e4])
  WaterPlan {
    liters: liters.pick([1.0, 4000.0, 30_000.0, 1e9]),
    aeration_per_hour: aeration.pick([0.0, 1.0, 8.0, 1e4]),
    oxygen_mg_per_l: 9.0,
    ammonia_mg_per_l: mg_per_l,
    nitrite_mg_per_l: mg_per_l,
    nitrate_mg_per_l: mg_per_l,
  }
}

fn Sketch.farm(self) -> Farm {
  tanks = @tanks.map(tank => TankPlan {
    water: water_of(tank.liters, tank.aeration, tank.waste),
    fish: Fish {
      count: [0, 37, 400, 300_000_000_000][Int(tank.count)],
      grams_each: tank.weight.pick([0.001, 99.9, 1000.0, 1e7]),
    },
    inlet_oxygen_mg_per_l: if tank.has_oxygenator { 12.0 } else { 0.0 },
  })

  pumps = List.filled_by(2, pump => {
    outlets = List.filled_by(3, tank => Outlet {
      tank,
      liters_per_minute: @tanks[tank].flows[pump].pick([0.0, 60.0, 400.0, 1e9]),
    })

    Pump { outlets }
  })

  g_per_day = @filter_capacity.pick([0.0, 100.0, 3000.0, 1e12])
  Farm(Plan {
    tanks,
    pumps,
    filter: FilterPlan {
      water: water_of(@filter_liters, :ample, :least),
      capacity: Capacity { ammonia_g_per_day: g_per_day, nitrite_g_per_day: g_per_day },
      max_g_per_day: g_per_day,
    },
    tolerances: [fry, adults],
    diet: Diet { protein_percent: 45.0, conversion_ratio: 1.2 },
    conditions: @weather.conditions(),
    look_ahead_minutes,
  })
}

fn is_safe(water: Quality, limits: Limits) -> Bool {
  water.oxygen >= limits.min_oxygen
    and water.ammonia <= limits.max_ammonia
    and water.free_ammonia <= limits.max_free_ammonia
    and water.nitrite <= limits.max_nitrite
    and water.nitrate <= limits.max_nitrate
}

// Returns the first minute at which a tank's water is beyond the limits, counting now as 0.
fn first_unsafe_minute(
  farm: Farm,
  tank: Int,
  minutes: Int,
  limits: fn(TankReading) -> Limits,
) -> Int? {
  var later = copy farm
  for minute in 0..=minutes {
    reading = later.read_tank(tank)
    if not is_safe(reading.water, limits(reading)) { return minute }
    later.advance(1)
  }

  none
}

fn feed_and_check(edit farm: Farm, wanted: [Int]) {
  unfed = copy farm
  for tank, ration in farm.feed(wanted) {
    before = unfed.read_tank(tank)
    row = row_for(before)
    if ration.micrograms > 0 {
      expect first_unsafe_minute(farm, tank, look_ahead_minutes, _ => row.feeding) is none
    }

    if before.fish > 0
        and first_unsafe_minute(unfed, tank, look_ahead_minutes, _ => row.danger) is none {
      expect first_unsafe_minute(farm, tank, look_ahead_minutes, _ => row.danger) is none
    }
  }

  reserves = farm.minutes_available([], look_ahead_minutes)
  for tank, without_meals in unfed.minutes_available([], look_ahead_minutes) {
    expect reserves[tank].minutes >= without_meals.minutes
  }
}

fn check_minutes(farm: Farm, pump: PumpId) {
  var stopped = copy farm
  stopped.set_pump(pump, false)
  for tank, reserve in farm.minutes_available([pump], 90) {
    has_fish = farm.read_tank(tank).fish > 0
    if has_fish
        and first_unsafe_minute(stopped, tank, 90, now => row_for(now).danger) is some(minute) {
      expect reserve.minutes == max(minute - 1, 0) and reserve.runs_out is not none
    } else {
      expect reserve.minutes == 90 and reserve.runs_out is none
    }
  }
}

// No part of the farm supplies more oxygen than saturated ice water holds, though a probe can.
fn check_readings(farm: Farm, most_oxygen: F64 = 14.63) {
  readings = List.filled_by(3, tank => farm.read_tank(tank))
  for water in readings.map(tank => tank.water) + [farm.read_filter().water] {
    expect 0.0 <= water.oxygen < most_oxygen
    expect 0.0 <= water.free_ammonia <= water.ammonia and water.ammonia.is_finite()
    expect water.nitrite.is_finite() and water.nitrate.is_finite()
  }

  for tank in readings {
    expect tank.grams_each.is_finite() and (tank.grams_each > 0.0) == (tank.fish > 0)
  }
}

test "any farm keeps its promises about meals and minutes" (
  sketch: Sketch,
  events: [Event; 6],
  pump: PumpId,
) {
  var farm = sketch.farm()
  for event in events {
    match event {
      :wait(minutes) => farm.advance(minutes)
      :feed(levels) => feed_and_check(
        edit farm,
        levels.map(level => [0, 50_000_000, 2_000_000_000, 10_000_000_000_000_000][Int(level)]),
      )
      :move(from, to, share) => if from != to {
        farm.move_fish(from, to, farm.read_tank(from).fish * Int(share) / 3)
      }
      :switch(pump_id, is_running) => farm.set_pump(pump_id, is_running)
      :change(weather) => farm.set_conditions(weather.conditions())
    }

    check_readings(farm)
  }

  check_minutes(farm, pump)
}

type Kind = Int where 1 <= it <= nitrite_capacity

data Sample { kind: Kind, tank: TankId, level: Level }

fn Sample.measurement(self) -> Measurement {
  value = if @kind == mean_weight {
    @level.pick([0.001, 99.9, 1000.0, 1e7])
  } else if @kind >= ammonia_capacity {
    @level.pick([0.0, 100.0, 3000.0, 1e12])
  } else {
    @level.pick([0.0, 0.1, 8.0, 1e4])
  }

  Measurement { kind: @kind, tank: @tank, value }
}

test "any farm keeps those promises whatever it's corrected to" (
  sketch: Sketch,
  rounds: [([Sample; 3], u8); 2],
  pump: PumpId,
) {
  var farm = sketch.farm()
  for (samples, minutes) in rounds {
    for sample in samples {
      if sample.kind == mean_weight and farm.read_tank(sample.tank).fish == 0 {
        expect farm.measure([sample.measurement()], 0) fails :empty_tank(sample.tank)
      } else {
        expect farm.measure([sample.measurement()], 0) succeeds
      }
    }

    feed_and_check(edit farm, [50_000_000, 2_000_000_000, 50_000_000])
    farm.advance(minutes)
    check_readings(farm, most_oxygen: 10_000.01)
  }

  check_minutes(farm, pump)
}

data AirCall { tank: TankId, level: Level, minutes: u8 }

test "any farm keeps those promises while changes of air come and go" (
  sketch: Sketch,
  rounds: [([AirCall; 2], u8); 2],
  pump: PumpId,
) {
  var farm = sketch.farm()
  for (calls, minutes) in rounds {
    for call in calls {
      farm.set_aeration(call.tank, call.level.pick([0.0, 1.0, 8.0, 1e4]), call.minutes)
    }

    check_minutes(farm, pump)
    feed_and_check(edit farm, [50_000_000, 2_000_000_000, 50_000_000])
    farm.advance(minutes)
    check_readings(farm)
  }
}

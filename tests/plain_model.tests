// Compares the library with its equations, written out plainly in concentrations and stepped every
// two seconds. This shares no code with the library, so it shows what the library's one-minute
// steps and whole micrograms cost in accuracy.

import /sturgeon { Farm, Plan }
import /src/filter { Capacity }
import /src/measurement {
  Measurement, ammonia_capacity, filter_nitrate, mean_weight, tank_nitrite, tank_oxygen,
}
import /src/plan { Conditions, FilterPlan, Fish, TankPlan, WaterPlan }
import /src/pumps { Outlet, Pump }
import /src/stock { Diet }
import /src/tolerance { Limits, Tolerance }
import /src/water { Quality }

// Amounts are in mg and liters, and times are in minutes.
const step = 1.0 / 30.0

// The saturation and the share of free ammonia are those for its temperature and pH.
data Site {
  celsius: F64,
  ph: F64,
  saturation: F64,
  free_share: F64,
  fresh_flow: F64,
  protein: F64,
  conversion_ratio: F64,
}

data Pool { oxygen: F64 = 9.0, ammonia: F64 = 0.2, nitrite: F64 = 0.1, nitrate: F64 = 30.0 }

data Basin {
  liters: F64,
  flow: F64,
  inlet_oxygen: F64,
  count: F64,
  grams_each: F64,
  aeration_per_hour: F64 = 0.0,
  // It has this in place of the planned aeration, until the model has had so many ticks.
  other_aeration_per_hour: F64 = 0.0,
  other_until_tick: Int = 0,
  stomach: F64 = 0.0,
  intestine: F64 = 0.0,
  pool: Pool = Pool {},
}

data Model {
  site: Site,
  basins: List<Basin>,
  filter: Pool = Pool {},
  filter_liters: F64 = 8000.0,
  filter_aeration_per_hour: F64 = 10.0,
  first_g_per_day: F64 = 500.0,
  second_g_per_day: F64 = 400.0,
  ticks: Int = 0,
}

fn Pool.move_toward(edit self, other: Pool, rate: F64) {
  @oxygen += (other.oxygen - @oxygen) * rate * step
  @ammonia += (other.ammonia - @ammonia) * rate * step
  @nitrite += (other.nitrite - @nitrite) * rate * step
  @nitrate += (other.nitrate - @nitrate) * rate * step
}

fn Model.tick(edit self) {
  Site { celsius, ph, saturation, fresh_flow, protein, conversion_ratio, .. } = @site
  filter = @filter
  filter_liters = @filter_liters
  fish_pace = F64(2.0).pow((celsius - 20.0) / 10.0)
  for edit basin in @basins {
    @filter.move_toward(basin.pool, basin.flow / filter_liters)
    pumped = Pool { ..filter, oxygen: max(filter.oxygen, basin.inlet_oxygen) }
    basin.pool.move_toward(pumped, basin.flow / basin.liters)

    swallowed = basin.stomach * fish_pace / 240.0 * step
    digested = basin.intestine * fish_pace / 240.0 * step
    resting = basin.count * 110.0 / 60.0 * (basin.grams_each / 1000.0).pow(0.8) * fish_pace * step
    basin.stomach -= swallowed
    basin.intestine += swallowed - digested
    basin.grams_each += digested / 1000.0 / conversion_ratio / basin.count
    basin.pool.oxygen -= (resting + 0.25 * digested) / basin.liters
    is_changed = @ticks < basin.other_until_tick
    aeration = if is_changed { basin.other_aeration_per_hour } else { basin.aeration_per_hour }
    basin.pool.oxygen += (saturation - basin.pool.oxygen) * aeration / 60.0 * step
    basin.pool.ammonia += 0.092 * protein * digested / basin.liters
  }

  warmth = F64(1.07).pow(celsius - 20.0)
  pace = warmth / (1.0 + F64(10.0).pow(6.2 - ph)) * filter.oxygen / (0.8 + filter.oxygen)
  days = step / 1440.0
  first_g = @first_g_per_day * pace * filter.ammonia / (1.0 + filter.ammonia) * days
  second_g = @second_g_per_day * pace * filter.nitrite / (1.0 + filter.nitrite) * days
  @first_g_per_day += 0.55 * first_g - 0.10 * warmth * @first_g_per_day * days
  @second_g_per_day += 0.45 * second_g - 0.08 * warmth * @second_g_per_day * days

  @filter.ammonia -= first_g * 1000.0 / filter_liters
  @filter.nitrite += (first_g - second_g) * 1000.0 / filter_liters
  @filter.nitrate += second_g * 1000.0 / filter_liters
  @filter.oxygen -= (3.43 * first_g + 1.14 * second_g) * 1000.0 / filter_liters
  @filter.oxygen += (saturation - filter.oxygen) * @filter_aeration_per_hour / 60.0 * step

  fresh = Pool { oxygen: saturation, ammonia: 0.0, nitrite: 0.0, nitrate: 0.0 }
  @filter.move_toward(fresh, fresh_flow / filter_liters)
  @ticks += 1
}

// Returns the same farm in the library, with limits that never hold back a meal.
fn Model.farm(self) -> Farm {
  water = WaterPlan {
    liters: @filter_liters,
    oxygen_mg_per_l: 9.0,
    ammonia_mg_per_l: 0.2,
    nitrite_mg_per_l: 0.1,
    nitrate_mg_per_l: 30.0,
  }

  lax = Limits {
    min_oxygen: 0.0,
    max_ammonia: 1e4,
    max_free_ammonia: 1e4,
    max_nitrite: 1e4,
    max_nitrate: 1e4,
  }

  var tanks = List<TankPlan>(), outlets = List<Outlet>()
  for tank, basin in @basins {
    fish = Fish {
      count: basin.count.to_int() else panic("it's whole"),
      grams_each: basin.grams_each,
    }

    tanks.push(TankPlan {
      water: WaterPlan {
        ..water,
        liters: basin.liters,
        aeration_per_hour: basin.aeration_per_hour,
      },
      fish,
      inlet_oxygen_mg_per_l: basin.inlet_oxygen,
    })

    outlets.push(Outlet { tank, liters_per_minute: basin.flow })
  }

  Farm(Plan {
    tanks,
    pumps: [Pump { outlets }],
    filter: FilterPlan {
      water: WaterPlan { ..water, aeration_per_hour: @filter_aeration_per_hour },
      capacity: Capacity {
        ammonia_g_per_day: @first_g_per_day,
        nitrite_g_per_day: @second_g_per_day,
      },
      max_g_per_day: 10_000.0,
    },
    tolerances: [Tolerance { from_grams: 0.0, full_gut_percent: 100.0, feeding: lax, danger: lax }],
    diet: Diet { protein_percent: @site.protein * 100.0, conversion_ratio: @site.conversion_ratio },
    conditions: Conditions {
      celsius: @site.celsius,
      ph: @site.ph,
      fresh_liters_per_day: @site.fresh_flow * 1440.0,
    },
    look_ahead_minutes: 0,
  })
}

// The two agree to 1%, give or take 0.01 mg/L.
fn expect_close(water: Quality, pool: Pool, site: Site) {
  for (found, wanted) in [
    (water.oxygen, pool.oxygen),
    (water.ammonia, pool.ammonia),
    (water.free_ammonia / site.free_share, pool.ammonia),
    (water.nitrite, pool.nitrite),
    (water.nitrate, pool.nitrate),
  ] {
    expect found.is_near(wanted, 0.01 * wanted + 0.01)
  }
}

// Tells both that a treatment has killed most of the first stage, among other news.
fn correct_both(edit model: Model, edit farm: Farm) {
  model.first_g_per_day = 60.0
  model.filter.nitrate = 25.0
  model.basins[0].pool.nitrite = 0.6
  model.basins[0].pool.oxygen = 8.0
  model.basins[1].grams_each = 48.0
  measurements = [
    Measurement { kind: ammonia_capacity, value: 60.0 },
    Measurement { kind: filter_nitrate, value: 25.0 },
    Measurement { kind: tank_nitrite, tank: 0, value: 0.6 },
    Measurement { kind: tank_oxygen, tank: 0, value: 8.0 },
    Measurement { kind: mean_weight, tank: 1, value: 48.0 },
  ]

  _ = farm.measure(measurements, 600)
}

data AirCall { hour: Int, tank: Int, per_hour: F64, minutes: Int }

fn change_air_in_both(edit model: Model, edit farm: Farm, call: AirCall) {
  model.basins[call.tank].other_aeration_per_hour = call.per_hour
  model.basins[call.tank].other_until_tick = model.ticks + 30 * call.minutes
  farm.set_aeration(call.tank, call.per_hour, call.minutes)
}

// Serves ever larger meals twice a day, and compares the two at every hour.
fn run_both(take model: Model, days: Int, corrected_at_hour: Int? = none, air: [AirCall] = []) {
  var farm = model.farm()
  for hour in 0..days * 24 {
    if corrected_at_hour == hour { correct_both(edit model, edit farm) }
    for call in air {
      if call.hour == hour { change_air_in_both(edit model, edit farm, call) }
    }

    if hour % 12 == 0 {
      meals_mg = [1_500_000 + 10_000 * hour, 500_000]
      _ = farm.feed(meals_mg.map(meal => meal * 1000))
      for tank, meal in meals_mg { model.basins[tank].stomach += F64(meal) }
    }

    farm.advance(60)
    for _ in 0..1800 { model.tick() }

    expect_close(farm.read_filter().water, model.filter, model.site)
    for tank, basin in model.basins {
      expect_close(farm.read_tank(tank).water, basin.pool, model.site)
      expect (farm.read_tank(tank).grams_each / basin.grams_each).is_near(1.0, 0.001)
    }
  }

  capacity = farm.read_filter().capacity
  expect (capacity.ammonia_g_per_day / model.first_g_per_day).is_near(1.0, 0.01)
  expect (capacity.nitrite_g_per_day / model.second_g_per_day).is_near(1.0, 0.01)
}

const mild_site = Site {
  celsius: 18.0,
  ph: 7.2,
  saturation: 9.467,
  free_share: 0.00538,
  fresh_flow: 3.0,
  protein: 0.45,
  conversion_ratio: 1.25,
}

test "ten days of ever larger meals agree with the plain model at every hour, corrected or not" {
  basins: List<Basin> = [
    Basin { liters: 10_000.0, flow: 350.0, inlet_oxygen: 13.0, count: 400.0, grams_each: 1000.0 },
    Basin { liters: 3000.0, flow: 200.0, inlet_oxygen: 0.0, count: 1500.0, grams_each: 40.0 },
  ]

  run_both(Model { site: mild_site, basins }, days: 10)
  run_both(Model { site: mild_site, basins }, days: 10, corrected_at_hour: 30)
}

test "so does a cool farm with other feed, an aerator, a weak oxygenator and much fresh water" {
  site = Site {
    celsius: 12.0,
    ph: 8.0,
    saturation: 10.777,
    free_share: 0.0212,
    fresh_flow: 150.0,
    protein: 0.3,
    conversion_ratio: 0.9,
  }

  basins: List<Basin> = [
    Basin {
      liters: 20_000.0,
      flow: 60.0,
      inlet_oxygen: 0.0,
      count: 200.0,
      grams_each: 3000.0,
      aeration_per_hour: 1.0,
    },
    Basin { liters: 2000.0, flow: 300.0, inlet_oxygen: 5.0, count: 4000.0, grams_each: 20.0 },
  ]

  run_both(Model { site, basins }, days: 4)

  // The air is turned off, doubled, replaced before its time, and put back early.
  air = [
    AirCall { hour: 2, tank: 0, per_hour: 0.0, minutes: 100 },
    AirCall { hour: 3, tank: 1, per_hour: 6.0, minutes: 1000 },
    AirCall { hour: 13, tank: 0, per_hour: 2.0, minutes: 600 },
    AirCall { hour: 16, tank: 0, per_hour: 0.5, minutes: 130 },
    AirCall { hour: 26, tank: 0, per_hour: 3.0, minutes: 43_200 },
    AirCall { hour: 38, tank: 0, per_hour: 5.0, minutes: 0 },
  ]

  run_both(Model { site, basins }, days: 2, air: air)
}

fn between(low: F64, high: F64, drawn: u8) -> F64 { low + (high - low) * F64(drawn) / 255.0 }

// The flows are so low that the overflow doesn't bring the filter enough oxygen for a meal's peak.
test "so does any farm with a compact filter, however little air that has" (
  size: u8,
  density: u8,
  aeration: u8,
  flows: [u8; 2],
) {
  filter_liters = between(500.0, 2500.0, size)
  g_per_day = filter_liters * between(0.25, 4.0, density)
  basins: List<Basin> = [
    Basin {
      liters: 10_000.0,
      flow: between(20.0, 80.0, flows[0]),
      inlet_oxygen: 9.0,
      count: 400.0,
      grams_each: 1000.0,
      aeration_per_hour: 1.5,
    },
    Basin {
      liters: 3000.0,
      flow: between(5.0, 30.0, flows[1]),
      inlet_oxygen: 0.0,
      count: 1500.0,
      grams_each: 40.0,
      aeration_per_hour: 1.5,
    },
  ]

  model = Model {
    site: mild_site,
    basins,
    filter_liters,
    filter_aeration_per_hour: between(0.0, 2.0, aeration),
    first_g_per_day: g_per_day,
    second_g_per_day: g_per_day,
  }

  run_both(model, days: 1)
}

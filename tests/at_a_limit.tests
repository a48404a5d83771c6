// Waste is kept in whole micrograms, which mustn't put water that's exactly at a limit beyond it.

import /sturgeon { Farm, Plan }
import /src/measurement { filter_nitrate, tank_ammonia, tank_nitrite }
import /src/outlook { Reserve }
import /src/plan { WaterPlan }
import ./demo_farm { demo_plan }
import ./helpers { full, gram, in_tank, lasts, suffocates }
import ./small_farm { clean, small_plan }

test "water that's planned at its limits reads just those levels, and is fed" {
  var plan = small_plan()
  plan.tanks[0].water = WaterPlan { liters: 700.0, oxygen_mg_per_l: 14.0, nitrite_mg_per_l: 0.35 }
  plan.tolerances[1].feeding.min_oxygen = 14.0
  plan.tolerances[1].feeding.max_nitrite = 0.35
  farm = Farm(plan)
  expect farm.read_tank(0).water.oxygen == 14.0 and farm.read_tank(0).water.nitrite == 0.35
  expect farm.rations([1000, 0, 0])[0] == full(1000)
}

test "water that's planned at a limit is within it in a tank of an odd size" {
  var plan = small_plan()
  plan.tanks[0].water = WaterPlan { ..clean, liters: 1001.0, nitrite_mg_per_l: 0.35 }
  plan.tolerances[1].feeding.max_nitrite = 0.35
  plan.tolerances[1].danger.max_nitrite = 0.35
  farm = Farm(plan)
  expect farm.rations([1000, 0, 0])[0] == full(1000)
  expect farm.minutes_available([], 60)[0] == lasts(60)
}

test "waste that's planned to three places, in whole liters, reads back exactly" (
  size: u16,
  thousandths: [u16; 3],
) {
  [ammonia, nitrite, nitrate] =
    thousandths.map(level => F64(level) / 1000.0) else panic("there are three")
  var plan = small_plan()
  plan.tanks[0].water = WaterPlan {
    ..clean,
    liters: F64(size) + 1.0,
    ammonia_mg_per_l: ammonia,
    nitrite_mg_per_l: nitrite,
    nitrate_mg_per_l: nitrate,
  }

  water = Farm(plan).read_tank(0).water
  expect (water.ammonia, water.nitrite, water.nitrate) == (ammonia, nitrite, nitrate)
}

const liters_per_gallon = 3.785_411_784

fn plan_with(liters: F64) -> Plan {
  var plan = demo_plan()
  plan.tanks[0].water.liters = liters
  plan
}

test "ammonia at the feeding limit gets its meal, in a tank that isn't whole liters" {
  var plan = plan_with(16_384.1), measured = Farm(plan)
  _ = measured.measure([in_tank(0, tank_ammonia, 1.5)], 60)
  plan.tanks[0].water.ammonia_mg_per_l = 1.5
  for farm in [measured, Farm(plan)] {
    expect farm.rations([100 * gram, 0, 0])[0] == full(100 * gram)
  }
}

fn reserve_after_measuring(liters: F64, nitrite: F64) -> Reserve {
  var farm = Farm(plan_with(liters))
  _ = farm.measure([in_tank(0, tank_nitrite, nitrite)], 0)
  farm.minutes_available([0, 1], 600)[0]
}

test reserve_after_measuring {
  16_384.1, 5.0        => suffocates(111)
  18_927.058_92, 5.0   => suffocates(128)
  18_927.058_92, 5.001 => Reserve { minutes: 0, runs_out: :nitrite }
}

test "no tank from 100 to 20,000 gallons reads above a measured 0.8" {
  for gallons in 100..=20_000 by 100 {
    var farm = Farm(plan_with(F64(gallons) * liters_per_gallon))
    _ = farm.measure([in_tank(0, tank_nitrite, 0.8)], 0)
    expect farm.read_tank(0).water.nitrite <= 0.8
  }
}

type Scale = Int where 0 <= it <= 9

// Past about 1,000 tonnes in one water, a float can't tell one microgram from the next.
fn is_just_under(reading: F64, given: F64, liters: F64) -> Bool {
  reading <= given and (given - reading) * liters * 1e3 <= 1.0 + given * liters * 1e3 * 1e-15
}

test "waste reads at most a microgram under what was planned or measured, in water of any size" (
  size: (u32, Scale),
  level: (u32, Scale),
) {
  // The liters go down from a billion, and the level from 10,000 mg/L.
  liters = max(1.0, (1e9 - F64(size.0) * 0.2) / F64(10.0).powi(size.1))
  given = (1e4 - F64(level.0) * 2e-6) / F64(10.0).powi(level.1)

  var plan = plan_with(liters)
  plan.tanks[0].water.ammonia_mg_per_l = given
  plan.filter.water.liters = liters
  var farm = Farm(plan)
  _ = farm.measure([in_tank(0, tank_nitrite, given), in_tank(0, filter_nitrate, given)], 0)

  water = farm.read_tank(0).water
  for reading in [water.ammonia, water.nitrite, farm.read_filter().water.nitrate] {
    expect is_just_under(reading, given, liters)
  }

  // Measuring what it reads moves no waste, so a day of readings can't wear it down.
  if given * liters < 1e12 {
    books = farm.books()
    _ = farm.measure([in_tank(0, tank_ammonia, water.ammonia)], 0)
    expect farm.books() == books
  }
}

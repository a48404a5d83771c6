// How a round of meals is cut: for a tank's own water, for the nitrite and nitrate that reach every
// tank, and for any fish's danger. The last tests are of the cuts that are undone.

import /sturgeon { Farm, Plan }
import /src/filter { Capacity }
import /src/measurement { tank_nitrite }
import /src/plan { Fish, TankPlan, WaterPlan }
import /src/tolerance { Measure }
import /src/water { Quality }
import ./demo_farm { demo_farm, demo_plan }
import ./helpers { cut_to, full, gram, in_tank, kilogram, lasts, withheld }
import ./small_farm { clean, pump_to, small_plan, tank_of, tighten }

fn careful_plan() -> Plan { Plan { ..small_plan(), look_ahead_minutes: 720 } }

// Serves the meals with no look ahead, and returns the worst water that a tank has in 12 hours. It
// doesn't use `worst_with`, since the trimming that it checks does.
fn worst_after(plan: Plan, meals: [Int], tank: Int) -> Quality {
  var farm = Farm(Plan { ..plan, look_ahead_minutes: 0 })
  _ = farm.feed(meals)

  var worst = farm.read_tank(tank).water
  for _ in 0..720 {
    farm.advance(1)
    water = farm.read_tank(tank).water
    if water.oxygen < worst.oxygen { worst.oxygen = water.oxygen }
    if water.ammonia > worst.ammonia { worst.ammonia = water.ammonia }
    if water.free_ammonia > worst.free_ammonia { worst.free_ammonia = water.free_ammonia }
    if water.nitrite > worst.nitrite { worst.nitrite = water.nitrite }
    if water.nitrate > worst.nitrate { worst.nitrate = water.nitrate }
  }

  worst
}

test "a meal is trimmed for any one measure that it would take beyond its limit" {
  measure = each(Measure.all)
  var plan = careful_plan()
  tighten(edit plan.tolerances[1].feeding, measure)
  limits = plan.tolerances[1].feeding

  ration = Farm(plan).rations([2 * kilogram, 0, 0])[0]
  expect ration.micrograms > 0 and ration.verdict == :trimmed(:water(measure))
  expect limits.breach(worst_after(plan, [ration.micrograms, 0, 0], 0)) is none
  expect limits.breach(worst_after(plan, [ration.micrograms + kilogram / 5, 0, 0], 0)) == measure
}

test "a meal is trimmed to the most tenths that the oxygen will bear" {
  plan = careful_plan()
  rations = Farm(plan).rations([4 * kilogram, kilogram, 0])
  expect rations[0] == cut_to(2_800_000_000, :water(:oxygen))
  expect rations[1] == full(kilogram)
  expect worst_after(plan, [2_800_000_000, kilogram, 0], 0).oxygen >= 6.0
  expect worst_after(plan, [3_200_000_000, kilogram, 0], 0).oxygen < 6.0
}

test "a tank that can bear less than a tenth of its meal is still fed" {
  var plan = careful_plan()
  plan.pumps = [pump_to([(0, 130.0)])]
  ration = Farm(plan).rations([4 * kilogram, 0, 0])[0]
  expect 0 < ration.micrograms < 400_000_000
  expect worst_after(plan, [ration.micrograms, 0, 0], 0).oxygen >= 6.0
  expect worst_after(plan, [ration.micrograms * 3 / 2, 0, 0], 0).oxygen < 6.0
}

test "tanks share a weak filter equally" {
  var plan = careful_plan()
  plan.tanks[1] = plan.tanks[0]
  plan.pumps = [pump_to([(0, 1000.0), (1, 1000.0)])]
  plan.filter.capacity = Capacity { ammonia_g_per_day: 0.0, nitrite_g_per_day: 0.0 }
  share = cut_to(800_000_000, :water(:ammonia))
  expect Farm(plan).rations([2 * kilogram, 2 * kilogram, 0])[..2] == [share, share]
}

test "a tank whose pump has just stopped gets nothing, and doesn't starve the others" {
  var farm = Farm(careful_plan())
  farm.set_pump(0, false)
  nothing = cut_to(0, :water(:oxygen))
  expect farm.rations([each(1, 15, kilogram), kilogram / 2, 0])[..2]
    == [nothing, full(kilogram / 2)]
}

test "a tank that's short of oxygen on its own account doesn't starve the others" {
  var plan = careful_plan()
  plan.tanks[1].water.oxygen_mg_per_l = 2.0
  expect Farm(plan).rations([kilogram, kilogram, 0])[0] == full(kilogram)
}

test "hardy fish aren't fed so much that the fry next door are endangered" {
  var plan = careful_plan()
  plan.tolerances[0].feeding.max_ammonia = 0.05
  plan.tolerances[0].danger.max_ammonia = 0.1
  ration = Farm(plan).rations([2 * kilogram, 0, 0])[0]
  expect ration.verdict == :trimmed(:other_tank(1))
  expect worst_after(plan, [ration.micrograms, 0, 0], 1).ammonia <= 0.1
  expect worst_after(plan, [ration.micrograms + kilogram / 5, 0, 0], 1).ammonia > 0.1
}

test "for nitrite, hardy fish are held to the feeding limit of the fry next door" {
  var plan = careful_plan()
  plan.tolerances[0].feeding.max_nitrite = 0.05
  plan.tolerances[0].danger.max_nitrite = 0.1
  ration = Farm(plan).rations([2 * kilogram, 0, 0])[0]
  expect ration.verdict == :trimmed(:other_tank(1))
  expect worst_after(plan, [ration.micrograms, 0, 0], 1).nitrite <= 0.05
  expect worst_after(plan, [ration.micrograms + kilogram / 5, 0, 0], 1).nitrite > 0.05
}

test "a round is trimmed for any one waste that would endanger another tank's fish" {
  measure = each(Measure.ammonia, :free_ammonia, :nitrite, :nitrate)
  var plan = careful_plan()
  tighten(edit plan.tolerances[0].feeding, measure)
  tighten(edit plan.tolerances[0].danger, measure)
  limits = plan.tolerances[0].danger

  ration = Farm(plan).rations([2 * kilogram, 0, 0])[0]
  expect ration.micrograms > 0 and ration.verdict == :trimmed(:other_tank(1))
  expect limits.breach(worst_after(plan, [ration.micrograms, 0, 0], 1)) is none
  expect limits.breach(worst_after(plan, [ration.micrograms + kilogram / 5, 0, 0], 1)) == measure
}

test "a round isn't served if it would add to the danger that another tank is in" {
  var plan = careful_plan()
  plan.tanks[0].water.nitrate_mg_per_l = 100.0
  plan.tolerances[0].feeding.max_nitrate = 10.0
  plan.tolerances[0].danger.max_nitrate = 10.0
  expect worst_after(plan, [0, 0, 0], 1).nitrate > 10.0
  expect Farm(plan).rations([kilogram, 0, 0])[0] == cut_to(0, :other_tank(1))
}

// Returns how many of the next 720 minutes a tank's nitrite spends above a level.
fn minutes_of_nitrite(take farm: Farm, tank: Int, mg_per_l: F64) -> Int {
  var minutes = 0
  for _ in 0..720 {
    farm.advance(1)
    if farm.read_tank(tank).water.nitrite > mg_per_l { minutes += 1 }
  }

  minutes
}

test "fry whose water is about to clear aren't put back in danger by the meal next door" {
  var plan = careful_plan()
  plan.tanks[1] = tank_of(100, 50.0)
  plan.tanks[1].water = WaterPlan { ..clean, liters: 1000.0, nitrite_mg_per_l: 0.5 }
  tighten(edit plan.tolerances[0].feeding, :nitrite)
  tighten(edit plan.tolerances[0].danger, :nitrite)

  var farm = Farm(plan)
  ration = farm.feed([2 * kilogram, 0, 0])[0]
  expect minutes_of_nitrite(farm, 1, 0.1) == minutes_of_nitrite(Farm(plan), 1, 0.1)
  expect ration.micrograms > 0 and ration.verdict == :trimmed(:other_tank(1))
}

test "a tank that will run out of oxygen anyway loses no minutes to the meal next door" {
  var plan = careful_plan()
  plan.tanks = [
    TankPlan {
      water: WaterPlan { ..clean, aeration_per_hour: 20.0 },
      fish: Fish { count: 400, grams_each: 1000.0 },
    },
    TankPlan {
      water: WaterPlan { ..clean, liters: 80_000.0 },
      fish: Fish { count: 1500, grams_each: 1000.0 },
    },
  ]

  plan.pumps = [pump_to([(0, 300.0), (1, 300.0)])]
  plan.filter.water = clean

  var farm = Farm(plan)
  unfed = farm.minutes_available([], 720)
  _ = farm.feed([4 * kilogram, 0])
  expect unfed[1].runs_out == :oxygen and farm.minutes_available([], 720) == unfed
}

test "a meal is trimmed if the fish would grow into limits that its ammonia is beyond" {
  var plan = careful_plan()
  plan.tanks[0] = tank_of(400, 50.0)
  plan.tanks[1].fish.grams_each = 99.9
  tighten(edit plan.tolerances[1].feeding, :ammonia)
  tighten(edit plan.tolerances[1].danger, :ammonia)

  var farm = Farm(plan)
  rations = farm.feed([1000, 2 * kilogram, 0])
  expect farm.minutes_available([], 720)[1] == lasts(720)
  expect rations[1].micrograms > 0 and rations[1].verdict == :trimmed(:water(:ammonia))
  expect rations[0] == full(1000)
}

test "the tank that a round was trimmed for is named" {
  var plan = careful_plan()
  plan.tanks.swap(1, 2)
  tighten(edit plan.tolerances[0].feeding, :nitrite)
  tighten(edit plan.tolerances[0].danger, :nitrite)
  expect Farm(plan).rations([2 * kilogram, 0, 0])[0].verdict == :trimmed(:other_tank(2))
}

// Returns what hosts/c/demo.c asks for, three times a day.
fn demo_meal(farm: Farm, tank: Int) -> Int {
  reading = farm.read_tank(tank)
  weight = reading.grams_each
  daily_share = if weight < 200.0 { 0.02 } else if weight < 2000.0 { 0.012 } else { 0.007 }
  (F64(reading.fish) * weight * daily_share * 8.0 / 24.0 * 1e6).to_int() else panic("it's finite")
}

test "the fry are fed on each of 120 days of the demo's schedule" {
  set_time_limit(120s)
  var farm = demo_farm(), fry_total = 0
  for day in 1..=120 {
    if day == 10 { farm.add_fish(2, Fish { count: 1200, grams_each: 1000.0 }) }

    var fry_today = 0
    for _ in 0..3 {
      fry_today += farm.feed(List.filled_by(3, tank => demo_meal(farm, tank)))[1].micrograms
      farm.advance(480)
    }

    expect fry_today > 0
    fry_total += fry_today
  }

  expect fry_total > 400 * kilogram
  expect 2400 * kilogram <= farm.books().feed_served <= 2700 * kilogram
}

test "hardy fish are cut for the fry's nitrite, whether or not the fry are being fed" {
  var plan = demo_plan()
  plan.filter.capacity.nitrite_g_per_day = 100.0
  plan.tolerances[1].feeding.max_nitrite = 2.0
  farm = Farm(plan)
  expect farm.rations([4 * kilogram, 2 * kilogram, 0])[..2]
    == [cut_to(1600 * gram, :other_tank(1)), cut_to(800 * gram, :water(:nitrite))]
  expect farm.rations([6 * kilogram, 0, 0])[..2] == [cut_to(2400 * gram, :other_tank(1)), full(0)]
}

test "fry that are beyond their limit already don't cut a meal that takes them no higher" {
  var farm = demo_farm()
  _ = farm.measure([in_tank(1, tank_nitrite, 1.0)], 600)
  expect farm.rations([4 * kilogram, 2 * kilogram, 0])[..2]
    == [full(4000 * gram), withheld(:nitrite)]
}

test "the same fish keep the same share of their meals, in a small tank and a large one" {
  var plan = demo_plan()
  plan.tanks[2].fish = plan.tanks[0].fish
  plan.tanks[2].water.liters = 100_000.0
  plan.pumps[1].outlets[1].liters_per_minute = 500.0
  plan.filter.capacity.nitrite_g_per_day = 100.0
  farm = Farm(plan)
  expect farm.rations([4 * kilogram, 0, 4 * kilogram])
    == [cut_to(2800 * gram, :water(:nitrite)), full(0), cut_to(2800 * gram, :other_tank(0))]
  expect farm.rations([kilogram, 0, 6 * kilogram]).map(ration => ration.micrograms)
    == [900 * gram, 0, 5400 * gram]
}

// Returns the demo's farm, with this much nitrate in every tank and the filter.
fn farm_with_nitrate(mg_per_l: F64, fresh_liters_per_day: F64) -> Farm {
  var plan = demo_plan()
  for edit tank in plan.tanks { tank.water.nitrate_mg_per_l = mg_per_l }
  plan.filter.water.nitrate_mg_per_l = mg_per_l
  plan.conditions.fresh_liters_per_day = fresh_liters_per_day
  Farm(plan)
}

test "hardy fish are cut for the fry's nitrate, whether or not the fry are being fed" {
  farm = farm_with_nitrate(149.5, fresh_liters_per_day: 0.0)
  expect farm.rations([4 * kilogram, 2 * kilogram, 0])[..2]
    == [cut_to(800 * gram, :other_tank(1)), cut_to(400 * gram, :water(:nitrate))]
  expect farm.rations([4 * kilogram, 0, 0])[0] == cut_to(1600 * gram, :other_tank(1))
}

test "fry that are beyond their nitrate limit stop every meal, unless fresh water keeps it down" {
  wanted = [4 * kilogram, 2 * kilogram, 0]
  flushed = farm_with_nitrate(160.0, fresh_liters_per_day: 6000.0)
  expect flushed.rations(wanted)[..2] == [full(4 * kilogram), withheld(:nitrate)]

  var closed = farm_with_nitrate(160.0, fresh_liters_per_day: 0.0)
  expect closed.rations(wanted)[..2] == [cut_to(0, :other_tank(1)), withheld(:nitrate)]
  closed.remove_fish(1, 3000)
  expect closed.rations(wanted)[0] == full(4 * kilogram)
}

// Serves a round with a filter whose second stage hasn't started. Returns what was served, and the
// fry's nitrite in each hour of the next five days.
fn feed_young_filter(look_ahead_minutes: Int, wanted: [Int]) -> (List<Int>, List<F64>) {
  var plan = Plan { ..demo_plan(), look_ahead_minutes }
  plan.filter.capacity = Capacity { ammonia_g_per_day: 400.0, nitrite_g_per_day: 0.0 }
  var farm = Farm(plan), nitrite = List<F64>()
  served = farm.feed(wanted).map(ration => ration.micrograms)
  for _ in 0..120 {
    nitrite.push(farm.read_tank(1).water.nitrite)
    farm.advance(60)
  }

  (served, nitrite)
}

test "with a young filter, a round that passes twelve hours peaks after 38, as README.md warns" {
  wanted = [2400 * gram, 1800 * gram, 0]
  (served, nitrite) = feed_young_filter(720, wanted)
  expect served == wanted and nitrite[12] <= 0.8
  expect nitrite.find_max_by(level => level) == 38 and nitrite[38].is_near(1.94, 0.005)
}

test "a look-ahead of three days covers that peak" {
  (wanted, allowed, highest) =
    each(([2400, 1800, 0], [960, 720, 0], 0.76), ([6000, 3600, 0], [800, 480, 0], 0.58))

  (served, nitrite) = feed_young_filter(4320, wanted.map(grams => grams * gram))
  expect served == allowed.map(grams => grams * gram)
  peak = nitrite.find_max_by(level => level) else panic("no hours")
  expect 24 < peak < 72 and nitrite[peak].is_near(highest, 0.005)
}

// Tank 2 is so crowded that it can take little or no feed, for lack of oxygen.
fn crowded_plan(inlet_oxygen_mg_per_l: F64) -> Plan {
  var plan = demo_plan()
  plan.tanks[2].fish = Fish { count: 1600, grams_each: 1000.0 }
  plan.tanks[2].inlet_oxygen_mg_per_l = inlet_oxygen_mg_per_l
  plan
}

test "healthy tanks aren't cut for a meal that another tank hasn't the oxygen for" {
  (inlet_oxygen, grams) = each((0.0, 0), (10.0, 1422))
  rations = Farm(crowded_plan(inlet_oxygen)).rations([2 * kilogram, 1200 * gram, 16 * kilogram])
  expect rations[..2] == [full(2000 * gram), full(1200 * gram)]
  expect rations[2].micrograms / gram == grams and rations[2].verdict == :trimmed(:water(:oxygen))
}

test "meals that don't all pass uncut keep their cuts, and get more if that tank asks for none" {
  farm = Farm(crowded_plan(0.0))
  expect farm.rations([6 * kilogram, 3600 * gram, 16 * kilogram]) == [
    cut_to(1800 * gram, :water(:nitrite)),
    cut_to(1080 * gram, :water(:nitrite)),
    cut_to(0, :water(:oxygen)),
  ]

  expect farm.rations([6 * kilogram, 3600 * gram, 0])
    == [cut_to(5400 * gram, :water(:ammonia)), cut_to(3240 * gram, :water(:ammonia)), full(0)]
}

test "those healthy tanks still get no more than they have room for" {
  rations = Farm(crowded_plan(0.0)).rations([0, 5 * kilogram, 16 * kilogram])
  expect rations == [full(0), cut_to(3600 * gram, :appetite), cut_to(0, :water(:oxygen))]
}

test "nor do they lose a small meal, where even a hundredth of that one would be too much" {
  var plan = crowded_plan(0.0)
  plan.tolerances[0].feeding.max_nitrite = 0.005
  expect Farm(plan).rations([10 * gram, 10 * gram, 16 * kilogram])
    == [full(10 * gram), full(10 * gram), cut_to(0, :water(:oxygen))]
}

test "a tank with no flow isn't cut for fry whose nitrite will pass its limit anyway" {
  var plan = demo_plan()
  plan.filter.water.nitrite_mg_per_l = 10.0
  plan.tanks[0].water.aeration_per_hour = 6.0
  plan.pumps[0].is_stopped = true
  expect Farm(plan).rations([500 * gram, kilogram, 0])[..2]
    == [full(500 * gram), cut_to(0, :water(:nitrite))]
}

test "a small meal doesn't get the last of the filter, when the fry's is cut to nothing for it" {
  var plan = demo_plan()
  plan.tolerances[0].feeding.max_nitrite = 0.001
  farm = Farm(plan)
  expect farm.rations([gram, 0, 0])[0] == full(gram)
  expect farm.rations([gram, 3 * kilogram, 0])[..2]
    == [cut_to(0, :other_tank(1)), cut_to(0, :water(:nitrite))]
}

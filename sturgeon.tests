import ./src/plan { WaterPlan }
import ./src/tolerance { Limits, Measure }
import ./tests/helpers { cut_to, full, kilogram, lasts, suffocates, withheld }

const feeding = Limits {
  min_oxygen: 6.0,
  max_ammonia: 2.0,
  max_free_ammonia: 0.02,
  max_nitrite: 1.0,
  max_nitrate: 150.0,
}

const danger = Limits {
  min_oxygen: 3.0,
  max_ammonia: 10.0,
  max_free_ammonia: 0.2,
  max_nitrite: 5.0,
  max_nitrate: 400.0,
}

// Fish under 100 g eat more for their size, and need more oxygen.
const tolerances: List<Tolerance> = [
  Tolerance {
    from_grams: 0.0,
    full_gut_percent: 2.0,
    feeding: Limits { ..feeding, min_oxygen: 7.0 },
    danger: Limits { ..danger, min_oxygen: 4.0 },
  },
  Tolerance { from_grams: 100.0, full_gut_percent: 1.0, feeding, danger },
]

const clean = WaterPlan { liters: 10_000.0, oxygen_mg_per_l: 9.0 }

fn tank_of(count: Int, grams_each: F64) -> TankPlan {
  TankPlan { water: clean, fish: Fish { count, grams_each }, inlet_oxygen_mg_per_l: 12.0 }
}

// Pump 0 supplies tank 0, pump 1 supplies tank 2, which is empty, and they share tank 1.
fn small_plan() -> Plan {
  Plan {
    tanks: [tank_of(400, 1000.0), tank_of(2000, 50.0), tank_of(0, 0.0)],
    filter: FilterPlan {
      water: WaterPlan { ..clean, aeration_per_hour: 10.0 },
      capacity: Capacity { ammonia_g_per_day: 1500.0, nitrite_g_per_day: 1500.0 },
      max_g_per_day: 4000.0,
    },
    pumps: [pump_to([(0, 300.0), (1, 100.0)]), pump_to([(1, 150.0), (2, 200.0)])],
    tolerances,
    diet: Diet { protein_percent: 45.0, conversion_ratio: 1.25 },
    conditions: Conditions { celsius: 20.0, ph: 7.2, fresh_liters_per_day: 2000.0 },
    look_ahead_minutes: 0,
  }
}

fn pump_to(flows: [(Int, F64)]) -> Pump {
  Pump { outlets: flows.map(((tank, liters_per_minute)) => Outlet { tank, liters_per_minute }) }
}

fn Farm.readings(self) -> List<TankReading> {
  List.filled_by(@circuit.tanks.size, tank => @read_tank(tank))
}

test "a new farm reads as it was planned" {
  var plan = small_plan()
  plan.tanks[1].water = WaterPlan { ..clean, ammonia_mg_per_l: 0.3, nitrate_mg_per_l: 40.0 }
  farm = Farm(plan)
  reading = farm.read_tank(1)
  expect reading.fish == 2000 and reading.grams_each == 50.0 and reading.undigested == 0
  expect reading.water.oxygen == 9.0 and reading.water.ammonia == 0.3
  expect reading.water.nitrite == 0.0 and reading.water.nitrate == 40.0
  expect farm.read_filter().capacity == plan.filter.capacity and farm.books().fish == 2400
}

test "starting waste is rounded to the nearest microgram, and water at a limit is fed" {
  var plan = small_plan()
  plan.tanks[0].water = WaterPlan { liters: 700.0, oxygen_mg_per_l: 14.0, nitrite_mg_per_l: 0.35 }
  plan.tolerances[1].feeding.min_oxygen = 14.0
  plan.tolerances[1].feeding.max_nitrite = 0.35
  farm = Farm(plan)
  expect farm.read_tank(0).water.oxygen == 14.0 and farm.read_tank(0).water.nitrite == 0.35
  expect farm.rations([1000, 0, 0])[0] == full(1000)
}

test "water that's planned at a limit is within it in a tank of an odd size" {
  var plan = small_plan()
  plan.tanks[0].water = WaterPlan { ..clean, liters: 1001.0, nitrite_mg_per_l: 0.35 }
  plan.tolerances[1].feeding.max_nitrite = 0.35
  plan.tolerances[1].danger.max_nitrite = 0.35
  farm = Farm(plan)
  expect farm.rations([1000, 0, 0])[0] == full(1000)
  expect farm.minutes_available([], 60)[0] == lasts(60)
}

test "waste that's planned to three places, in whole liters, reads back exactly" (
  size: u16,
  thousandths: [u16; 3],
) {
  [ammonia, nitrite, nitrate] =
    thousandths.map(level => F64(level) / 1000.0) else panic("there are three")
  var plan = small_plan()
  plan.tanks[0].water = WaterPlan {
    ..clean,
    liters: F64(size) + 1.0,
    ammonia_mg_per_l: ammonia,
    nitrite_mg_per_l: nitrite,
    nitrate_mg_per_l: nitrate,
  }

  water = Farm(plan).read_tank(0).water
  expect (water.ammonia, water.nitrite, water.nitrate) == (ammonia, nitrite, nitrate)
}

test "the filter's water reads just as a tank's does" {
  var plan = small_plan()
  water = WaterPlan {
    ..clean,
    ammonia_mg_per_l: 0.3,
    nitrite_mg_per_l: 0.2,
    nitrate_mg_per_l: 40.0,
  }

  (plan.tanks[0].water, plan.filter.water) = (water, water)
  farm = Farm(plan)
  expect farm.read_filter().water == farm.read_tank(0).water
}

test "the filter removes none of the waste that no pump brings it" {
  var farm = Farm(Plan { ..small_plan(), pumps: [] })
  _ = farm.feed([kilogram, kilogram, 0])
  farm.advance(1440)
  books = farm.books()
  expect books.ammonia_excreted > 0 and books.ammonia_removed == 0 and books.nitrite_removed == 0
  expect books.discharged.total() == 0
}

test "a tank gets the flow of each of its pumps that's running" {
  var farm = Farm(small_plan())
  expect farm.readings().map(tank => tank.liters_per_minute) == [300.0, 250.0, 200.0]
  farm.set_pump(0, false)
  expect farm.readings().map(tank => tank.liters_per_minute) == [0.0, 150.0, 200.0]
  farm.set_pump(0, true)
  expect farm == Farm(small_plan())
}

test "a pump that the plan has stopped sends nothing until it's started" {
  var plan = small_plan(), switched_off = Farm(small_plan())
  plan.pumps[0].is_stopped = true
  switched_off.set_pump(0, false)

  var farm = Farm(plan)
  expect farm.readings().map(tank => tank.liters_per_minute) == [0.0, 150.0, 200.0]
  expect farm.minutes_available([], 600)[0] == suffocates(81)
  expect farm == switched_off
  farm.set_pump(0, true)
  expect farm == Farm(small_plan())
}

test "two outlets from one pump to one tank add up" {
  farm = Farm(Plan { ..small_plan(), pumps: [pump_to([(1, 100.0), (0, 5.0), (1, 20.0)])] })
  expect farm.readings().map(tank => tank.liters_per_minute) == [5.0, 120.0, 0.0]
}

test "it makes no difference how the minutes are split" (first: u8, second: u8) {
  var whole = Farm(small_plan()), split = Farm(small_plan())
  whole.advance(Int(first) + second)
  split.advance(first)
  split.advance(second)
  expect whole == split
}

test "warmer water leaves less oxygen" {
  var cool = Farm(small_plan()), warm = Farm(small_plan())
  warm.set_conditions(Conditions { ..small_plan().conditions, celsius: 26.0 })
  cool.advance(300)
  warm.advance(300)
  expect warm.read_tank(0).water.oxygen < cool.read_tank(0).water.oxygen - 1.0
}

test "changed conditions are just as if they had been planned" {
  conditions = Conditions { celsius: 15.0, ph: 8.0, fresh_liters_per_day: 9000.0 }
  var farm = Farm(small_plan())
  farm.set_conditions(conditions)
  expect farm == Farm(Plan { ..small_plan(), conditions })
}

fn problem_with(plan: Plan) -> Problem? {
  _ = Farm(plan) catch problem { return problem }
  none
}

// Makes a number bad in each possible way, and returns what it should be refused as.
fn spoil(edit number: F64, quantity: Quantity) -> Quantity {
  number = each(-1.0, 1e13, F64.nan(), F64.infinity())
  quantity
}

test "each number in a plan is checked" {
  var plan = small_plan()
  quantity = match each(0..17) {
    0 => spoil(edit plan.tanks[0].water.liters, :liters)
    1 => spoil(edit plan.tanks[0].water.aeration_per_hour, :aeration_per_hour)
    2 => spoil(edit plan.tanks[1].water.oxygen_mg_per_l, :mg_per_l)
    3 => spoil(edit plan.tanks[1].water.ammonia_mg_per_l, :mg_per_l)
    4 => spoil(edit plan.tanks[2].water.nitrite_mg_per_l, :mg_per_l)
    5 => spoil(edit plan.filter.water.nitrate_mg_per_l, :mg_per_l)
    6 => spoil(edit plan.tanks[2].inlet_oxygen_mg_per_l, :mg_per_l)
    7 => spoil(edit plan.tanks[0].fish.grams_each, :grams_each)
    8 => spoil(edit plan.filter.capacity.ammonia_g_per_day, :g_per_day)
    9 => spoil(edit plan.filter.capacity.nitrite_g_per_day, :g_per_day)
    10 => spoil(edit plan.filter.max_g_per_day, :g_per_day)
    11 => spoil(edit plan.pumps[1].outlets[1].liters_per_minute, :liters_per_minute)
    12 => spoil(edit plan.diet.protein_percent, :protein_percent)
    13 => spoil(edit plan.diet.conversion_ratio, :conversion_ratio)
    14 => spoil(edit plan.conditions.celsius, :celsius)
    15 => spoil(edit plan.conditions.ph, :ph)
    else => spoil(edit plan.conditions.fresh_liters_per_day, :liters_per_day)
  }

  expect problem_with(plan) == :out_of_range(quantity)
}

test "a stopped pump's outlets are checked too, since it may be started" {
  var plan = small_plan()
  plan.pumps[0].is_stopped = true
  quantity = spoil(edit plan.pumps[0].outlets[0].liters_per_minute, :liters_per_minute)
  expect problem_with(plan) == :out_of_range(quantity)
}

test "each number in new conditions is checked" {
  var farm = Farm(small_plan())
  var conditions = Conditions { celsius: 15.0, ph: 8.0, fresh_liters_per_day: 9000.0 }
  quantity = match each(0..3) {
    0 => spoil(edit conditions.celsius, :celsius)
    1 => spoil(edit conditions.ph, :ph)
    else => spoil(edit conditions.fresh_liters_per_day, :liters_per_day)
  }

  expect farm.set_conditions(conditions) fails :out_of_range(quantity)
}

test "a farm can have a trillion fish, and not one more" {
  var farm = Farm(Plan { ..small_plan(), tanks: [tank_of(1_000_000_000_000, 1.0)], pumps: [] })
  one = Fish { count: 1, grams_each: 1.0 }
  expect farm.add_fish(0, one) fails :too_much
  farm.remove_fish(0, 1)
  expect farm.add_fish(0, one) succeeds
}

test "a plan that can't be built or counted is refused" {
  plan = small_plan()
  expect Farm(Plan { ..plan, pumps: [pump_to([(3, 1.0)])] }) fails :no_such_tank(3)
  expect Farm(Plan { ..plan, pumps: [pump_to([(-1, 1.0)])] }) fails :no_such_tank(-1)
  expect Farm(Plan { ..plan, look_ahead_minutes: -1 }) fails :negative
  expect Farm(Plan { ..plan, tanks: [tank_of(-1, 1.0)] }) fails :negative
  expect Farm(Plan { ..plan, tanks: [tank_of(max_fish, 1.0), tank_of(1, 1.0)] }) fails :too_much

  brine = WaterPlan { ..clean, liters: 1e9, nitrate_mg_per_l: 1e4 }
  tanks = List.filled(101, TankPlan { ..tank_of(0, 0.0), water: brine })
  expect Farm(Plan { ..plan, tanks }) fails :too_much
  expect Farm(Plan { ..plan, tanks: tanks[..100] }) succeeds
}

test "a call about something that isn't there is refused" {
  var farm = Farm(small_plan())
  expect farm.read_tank(3) fails :no_such_tank(3)
  expect farm.read_tank(-1) fails :no_such_tank(-1)
  expect farm.set_pump(2, false) fails :no_such_pump(2)
  expect farm.advance(-1) fails :negative
}

test "a call can advance a leap year, a plan can look 30 days ahead, and any more is refused" {
  var farm = Farm(Plan { ..small_plan(), tanks: [], pumps: [], look_ahead_minutes: 43_200 })
  expect farm.advance(527_040) succeeds
  for minutes in [527_041, Int.max_value()] {
    expect farm.advance(minutes) fails :too_many_minutes(527_040)
  }

  for look_ahead_minutes in [43_201, Int.max_value()] {
    expect Farm(Plan { ..small_plan(), look_ahead_minutes }) fails :too_many_minutes(43_200)
  }
}

test "moved fish take their weight and their undigested feed along" {
  var farm = Farm(small_plan())
  _ = farm.feed([2 * kilogram, 0, 0])
  farm.move_fish(0, 2, 100)
  expect farm.readings().map(tank => tank.fish) == [300, 2000, 100]
  expect farm.readings().map(tank => tank.undigested) == [1_500_000_000, 0, 500_000_000]

  farm.move_fish(0, 1, 300)
  expect farm.readings().map(tank => tank.undigested) == [0, 1_500_000_000, 500_000_000]
  expect farm.read_tank(0).grams_each == 0.0 and farm.read_tank(2).grams_each == 1000.0
  expect (farm.read_tank(1).grams_each * 2300.0).is_near(400_000.0, 1e-6)
}

test "a move carries no water" {
  var farm = Farm(small_plan())
  _ = farm.feed([2 * kilogram, 0, 0])
  farm.advance(300)
  before = farm.readings().map(tank => tank.water)
  farm.move_fish(0, 2, 100)
  expect farm.readings().map(tank => tank.water) == before and before[0] != before[2]
}

test "a meal's ammonia comes out in the tank that the fish were moved to" {
  var farm = Farm(Plan { ..small_plan(), pumps: [] })
  _ = farm.feed([kilogram, 0, 0])
  farm.move_fish(0, 2, 400)
  farm.advance(600)
  expect farm.read_tank(0).water.ammonia == 0.0 and farm.read_tank(2).water.ammonia > 2.0
}

test "fish that join or leave the farm are in the books" {
  var farm = Farm(small_plan())
  _ = farm.feed([kilogram, 0, 0])
  farm.remove_fish(0, 100)
  farm.add_fish(0, Fish { count: 100, grams_each: 200.0 })
  expect farm.read_tank(0).grams_each == 800.0 and farm.read_tank(0).undigested == 750_000_000
  expect farm.books().fish == 2400 and farm.books().feed_taken_out == 250_000_000
}

test "new fish in an empty tank have the weight that was given" {
  var farm = Farm(small_plan())
  grams_each = each(0.001, 99.9, 1e7)
  farm.add_fish(2, Fish { count: 3, grams_each })
  expect farm.read_tank(2).grams_each == grams_each
}

test "fish that aren't there can't be moved" {
  var farm = Farm(small_plan())
  expect farm.move_fish(0, 1, 401) fails :too_few_fish(400)
  expect farm.move_fish(0, 1, -1) fails :negative
  expect farm.move_fish(0, 3, 1) fails :no_such_tank(3)
  expect farm.move_fish(0, 0, 1) fails :same_tank
  expect farm.remove_fish(2, 1) fails :too_few_fish(0)
  expect farm.add_fish(2, Fish { count: 1, grams_each: 0.0 }) fails :out_of_range(:grams_each)
  expect farm.add_fish(2, Fish { count: max_fish, grams_each: 1.0 }) fails :too_much
}

test "good water gets its meal, as was foretold, and an empty tank gets none" {
  var farm = Farm(small_plan())
  foretold = farm.rations([kilogram, 5, kilogram])
  expect foretold == [full(kilogram), full(5), Ration { micrograms: 0, verdict: :no_fish }]
  expect farm.books().feed_served == 0
  expect farm.feed([kilogram, 5, kilogram]) == foretold and farm.books().feed_served == kilogram + 5
}

test "any one measure withholds a meal, and only from its own tank" {
  var plan = small_plan()
  edit water = plan.tanks[0].water
  measure = each(Measure.all)
  match measure {
    :oxygen => water.oxygen_mg_per_l = 5.9
    :ammonia => water.ammonia_mg_per_l = 2.1
    :free_ammonia => (water.ammonia_mg_per_l, plan.conditions.ph) = (0.6, 8.0)
    :nitrite => water.nitrite_mg_per_l = 1.1
    :nitrate => water.nitrate_mg_per_l = 151.0
  }

  var farm = Farm(plan)
  expect farm.feed([1000, 1000, 0])[..2] == [withheld(measure), full(1000)]
}

test "the limits are those for the size of the fish that are in the tank now" {
  var plan = small_plan()
  plan.tanks[2].water.oxygen_mg_per_l = 6.5
  var farm = Farm(plan)
  farm.move_fish(0, 2, 10)
  expect farm.rations([0, 0, 1000])[2] == full(1000)
  farm.move_fish(1, 2, 1000)
  expect farm.rations([0, 0, 1000])[2].verdict == :withheld(:oxygen)
}

test "fish take only what they have room for, and get hungry again" {
  var farm = Farm(small_plan())
  _ = farm.feed([3 * kilogram, 0, 0])
  expect farm.feed([Int.max_value(), 0, 0])[0] == cut_to(kilogram, :appetite)
  expect farm.feed([1, 0, 0])[0] == cut_to(0, :appetite)
  farm.advance(1440)
  expect farm.feed([3 * kilogram, 0, 0])[0] == full(3 * kilogram)
}

test "a round of meals that makes no sense is refused" {
  var farm = Farm(small_plan())
  expect farm.feed([1, 1]) fails :wrong_meal_count
  expect farm.feed([1, 1, -1]) fails :negative

  whales = tank_of(1_000_000_000, 1e7)
  farm = Farm(Plan { ..small_plan(), tanks: [whales, whales, whales] })
  expect farm.feed([Int.max_value(), 1, 0]) fails :too_much
}

test "a stopped pump leaves the minutes that are worked out by hand" {
  // Tank 0 has 60 g of oxygen to spare, and uses 733 mg a minute. Tank 1 has a second pump, and
  // without either it has 50 g, and uses 334 mg a minute.
  farm = Farm(small_plan())
  expect farm.minutes_available([0], 600) == [suffocates(81), lasts(600), lasts(600)]
  expect farm.minutes_available([0, 1], 600) == [suffocates(81), suffocates(149), lasts(600)]
  expect farm.minutes_available([], 600) == [lasts(600), lasts(600), lasts(600)]
}

test "a tank that keeps its pump gets no more minutes than the farm has oxygen for" {
  // The tank and the filter have 120 g to spare between them, and the fish use 733 mg a minute.
  // That's 163 minutes, less 5 because the tank is always a little worse off than the filter.
  var plan = small_plan()
  plan.tanks = [TankPlan { ..tank_of(400, 1000.0), inlet_oxygen_mg_per_l: 0.0 }]
  plan.pumps = [pump_to([(0, 1000.0)])]
  plan.filter.water = clean
  plan.conditions.fresh_liters_per_day = 0.0
  expect Farm(plan).minutes_available([], 600) == [suffocates(158)]
}

test "the horizon is the last minute that's looked at" {
  farm = Farm(small_plan())
  expect farm.minutes_available([0], 81)[0] == lasts(81)
  expect farm.minutes_available([0], 82)[0] == suffocates(81)
  expect farm.minutes_available([0, 1], Int.max_value())[1] == suffocates(149)
}

test "a horizon beyond a year is cut to a year, so that a tank that lasts can't hang the call" {
  farm = Farm(small_plan())
  expect farm.minutes_available([0], Int.max_value())
    == [suffocates(81), lasts(527_040), lasts(527_040)]
}

test "fish that are digesting have fewer minutes" {
  var fasting = Farm(small_plan()), fed = Farm(small_plan())
  _ = fed.feed([2 * kilogram, 0, 0])
  fasting.advance(240)
  fed.advance(240)
  expect 2 * fed.minutes_available([0], 600)[0].minutes
    < fasting.minutes_available([0], 600)[0].minutes
}

test "with an aerator running, it's the ammonia that runs out" {
  var plan = small_plan()
  plan.tanks[0].water.aeration_per_hour = 6.0
  var farm = Farm(plan)
  _ = farm.feed([3 * kilogram, 0, 0])
  expect farm.minutes_available([0], 1440)[0]
    is Reserve { minutes: 600..=900, runs_out: some(:ammonia) }
}

test "fish that are in danger now have no minutes, even if the water is about to recover" {
  var plan = small_plan()
  plan.tanks[0].water.oxygen_mg_per_l = 2.99
  expect Farm(plan).minutes_available([], each(0, 600))[0] == suffocates(0)
}

test "a pump that has already stopped stays stopped in the forecast" {
  var farm = Farm(small_plan())
  farm.set_pump(0, false)
  expect farm.minutes_available([1], 600)[1] == suffocates(149)
  expect farm.minutes_available([2], 600) fails :no_such_pump(2)
  expect farm.minutes_available([1], -1) fails :negative
}

fn careful_plan() -> Plan { Plan { ..small_plan(), look_ahead_minutes: 720 } }

// Serves the meals with no look ahead, and returns the worst water that a tank has in 12 hours. It
// doesn't use `worst_with`, since the trimming that it checks does.
fn worst_after(plan: Plan, meals: [Int], tank: Int) -> Quality {
  var farm = Farm(Plan { ..plan, look_ahead_minutes: 0 })
  _ = farm.feed(meals)

  var worst = farm.read_tank(tank).water
  for _ in 0..720 {
    farm.advance(1)
    water = farm.read_tank(tank).water
    if water.oxygen < worst.oxygen { worst.oxygen = water.oxygen }
    if water.ammonia > worst.ammonia { worst.ammonia = water.ammonia }
    if water.free_ammonia > worst.free_ammonia { worst.free_ammonia = water.free_ammonia }
    if water.nitrite > worst.nitrite { worst.nitrite = water.nitrite }
    if water.nitrate > worst.nitrate { worst.nitrate = water.nitrate }
  }

  worst
}

// Sets one limit so low that 2 kg of feed in tank 0 would take its water beyond it. A waste would
// pass it in tank 1 too.
fn Limits.tighten(edit self, measure: Measure) {
  match measure {
    :oxygen => @min_oxygen = 8.0
    :ammonia => @max_ammonia = 0.15
    :free_ammonia => @max_free_ammonia = 0.0008
    :nitrite => @max_nitrite = 0.1
    :nitrate => @max_nitrate = 0.5
  }
}

test "a meal is trimmed for any one measure that it would take beyond its limit" {
  measure = each(Measure.all)
  var plan = careful_plan()
  plan.tolerances[1].feeding.tighten(measure)
  limits = plan.tolerances[1].feeding

  ration = Farm(plan).rations([2 * kilogram, 0, 0])[0]
  expect ration.micrograms > 0 and ration.verdict == :trimmed(:water(measure))
  expect limits.breach(worst_after(plan, [ration.micrograms, 0, 0], 0)) is none
  expect limits.breach(worst_after(plan, [ration.micrograms + kilogram / 5, 0, 0], 0)) == measure
}

test "a meal is trimmed to the most tenths that the oxygen will bear" {
  plan = careful_plan()
  rations = Farm(plan).rations([4 * kilogram, kilogram, 0])
  expect rations[0] == cut_to(2_800_000_000, :water(:oxygen))
  expect rations[1] == full(kilogram)
  expect worst_after(plan, [2_800_000_000, kilogram, 0], 0).oxygen >= 6.0
  expect worst_after(plan, [3_200_000_000, kilogram, 0], 0).oxygen < 6.0
}

test "a tank that can bear less than a tenth of its meal is still fed" {
  var plan = careful_plan()
  plan.pumps = [pump_to([(0, 130.0)])]
  ration = Farm(plan).rations([4 * kilogram, 0, 0])[0]
  expect 0 < ration.micrograms < 400_000_000
  expect worst_after(plan, [ration.micrograms, 0, 0], 0).oxygen >= 6.0
  expect worst_after(plan, [ration.micrograms * 3 / 2, 0, 0], 0).oxygen < 6.0
}

test "tanks share a weak filter equally" {
  var plan = careful_plan()
  plan.tanks[1] = plan.tanks[0]
  plan.pumps = [pump_to([(0, 1000.0), (1, 1000.0)])]
  plan.filter.capacity = Capacity { ammonia_g_per_day: 0.0, nitrite_g_per_day: 0.0 }
  share = cut_to(800_000_000, :water(:ammonia))
  expect Farm(plan).rations([2 * kilogram, 2 * kilogram, 0])[..2] == [share, share]
}

test "a tank whose pump has just stopped gets nothing, and doesn't starve the others" {
  var farm = Farm(careful_plan())
  farm.set_pump(0, false)
  nothing = cut_to(0, :water(:oxygen))
  expect farm.rations([each(1, 15, kilogram), kilogram / 2, 0])[..2]
    == [nothing, full(kilogram / 2)]
}

test "a tank that's short of oxygen on its own account doesn't starve the others" {
  var plan = careful_plan()
  plan.tanks[1].water.oxygen_mg_per_l = 2.0
  expect Farm(plan).rations([kilogram, kilogram, 0])[0] == full(kilogram)
}

test "hardy fish aren't fed so much that the fry next door are endangered" {
  var plan = careful_plan()
  plan.tolerances[0].feeding.max_ammonia = 0.05
  plan.tolerances[0].danger.max_ammonia = 0.1
  ration = Farm(plan).rations([2 * kilogram, 0, 0])[0]
  expect ration.verdict == :trimmed(:other_tank(1))
  expect worst_after(plan, [ration.micrograms, 0, 0], 1).ammonia <= 0.1
  expect worst_after(plan, [ration.micrograms + kilogram / 5, 0, 0], 1).ammonia > 0.1
}

test "for nitrite, hardy fish are held to the feeding limit of the fry next door" {
  var plan = careful_plan()
  plan.tolerances[0].feeding.max_nitrite = 0.05
  plan.tolerances[0].danger.max_nitrite = 0.1
  ration = Farm(plan).rations([2 * kilogram, 0, 0])[0]
  expect ration.verdict == :trimmed(:other_tank(1))
  expect worst_after(plan, [ration.micrograms, 0, 0], 1).nitrite <= 0.05
  expect worst_after(plan, [ration.micrograms + kilogram / 5, 0, 0], 1).nitrite > 0.05
}

test "a round is trimmed for any one waste that would endanger another tank's fish" {
  measure = each(Measure.ammonia, :free_ammonia, :nitrite, :nitrate)
  var plan = careful_plan()
  plan.tolerances[0].feeding.tighten(measure)
  plan.tolerances[0].danger.tighten(measure)
  limits = plan.tolerances[0].danger

  ration = Farm(plan).rations([2 * kilogram, 0, 0])[0]
  expect ration.micrograms > 0 and ration.verdict == :trimmed(:other_tank(1))
  expect limits.breach(worst_after(plan, [ration.micrograms, 0, 0], 1)) is none
  expect limits.breach(worst_after(plan, [ration.micrograms + kilogram / 5, 0, 0], 1)) == measure
}

test "a round isn't served if it would add to the danger that another tank is in" {
  var plan = careful_plan()
  plan.tanks[0].water.nitrate_mg_per_l = 100.0
  plan.tolerances[0].feeding.max_nitrate = 10.0
  plan.tolerances[0].danger.max_nitrate = 10.0
  expect worst_after(plan, [0, 0, 0], 1).nitrate > 10.0
  expect Farm(plan).rations([kilogram, 0, 0])[0] == cut_to(0, :other_tank(1))
}

// Returns how many of the next 720 minutes a tank's nitrite spends above a level.
fn minutes_of_nitrite(take farm: Farm, tank: Int, mg_per_l: F64) -> Int {
  var minutes = 0
  for _ in 0..720 {
    farm.advance(1)
    if farm.read_tank(tank).water.nitrite > mg_per_l { minutes += 1 }
  }

  minutes
}

test "fry whose water is about to clear aren't put back in danger by the meal next door" {
  var plan = careful_plan()
  plan.tanks[1] = tank_of(100, 50.0)
  plan.tanks[1].water = WaterPlan { ..clean, liters: 1000.0, nitrite_mg_per_l: 0.5 }
  plan.tolerances[0].feeding.tighten(:nitrite)
  plan.tolerances[0].danger.tighten(:nitrite)

  var farm = Farm(plan)
  ration = farm.feed([2 * kilogram, 0, 0])[0]
  expect minutes_of_nitrite(farm, 1, 0.1) == minutes_of_nitrite(Farm(plan), 1, 0.1)
  expect ration.micrograms > 0 and ration.verdict == :trimmed(:other_tank(1))
}

test "a tank that will run out of oxygen anyway loses no minutes to the meal next door" {
  var plan = careful_plan()
  plan.tanks = [
    TankPlan {
      water: WaterPlan { ..clean, aeration_per_hour: 20.0 },
      fish: Fish { count: 400, grams_each: 1000.0 },
    },
    TankPlan {
      water: WaterPlan { ..clean, liters: 80_000.0 },
      fish: Fish { count: 1500, grams_each: 1000.0 },
    },
  ]

  plan.pumps = [pump_to([(0, 300.0), (1, 300.0)])]
  plan.filter.water = clean

  var farm = Farm(plan)
  unfed = farm.minutes_available([], 720)
  _ = farm.feed([4 * kilogram, 0])
  expect unfed[1].runs_out == :oxygen and farm.minutes_available([], 720) == unfed
}

test "a meal is trimmed if the fish would grow into limits that its ammonia is beyond" {
  var plan = careful_plan()
  plan.tanks[0] = tank_of(400, 50.0)
  plan.tanks[1].fish.grams_each = 99.9
  plan.tolerances[1].feeding.tighten(:ammonia)
  plan.tolerances[1].danger.tighten(:ammonia)

  var farm = Farm(plan)
  rations = farm.feed([1000, 2 * kilogram, 0])
  expect farm.minutes_available([], 720)[1] == lasts(720)
  expect rations[1].micrograms > 0 and rations[1].verdict == :trimmed(:water(:ammonia))
  expect rations[0] == full(1000)
}

test "the tank that a round was trimmed for is named" {
  var plan = careful_plan()
  plan.tanks.swap(1, 2)
  plan.tolerances[0].feeding.tighten(:nitrite)
  plan.tolerances[0].danger.tighten(:nitrite)
  expect Farm(plan).rations([2 * kilogram, 0, 0])[0].verdict == :trimmed(:other_tank(2))
}

test "the measure that runs out is named" {
  measure = each(Measure.all)
  var plan = small_plan()
  plan.tolerances[1].feeding.tighten(measure)
  plan.tolerances[1].danger.tighten(measure)
  var farm = Farm(plan)
  _ = farm.feed([2 * kilogram, 0, 0])
  expect farm.minutes_available([], 720)[0].runs_out == measure
}

test "the minutes heed the limits of the size that the fish grow into" {
  var plan = small_plan()
  plan.tanks[1].fish.grams_each = 99.9
  plan.tolerances[1].feeding.max_ammonia = 0.0
  plan.tolerances[1].danger.max_ammonia = 0.0
  var farm = Farm(plan)
  _ = farm.feed([0, kilogram, 0])

  reserve = farm.minutes_available([], 720)[1]
  farm.advance(reserve.minutes)
  expect reserve.runs_out == :ammonia and farm.read_tank(1).grams_each < 100.0
  farm.advance(1)
  expect farm.read_tank(1).grams_each >= 100.0
}

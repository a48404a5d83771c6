// The calls one at a time: plans, pumps, conditions, fish, and meals with no look-ahead.

import ./src/plan { WaterPlan }
import ./src/problem { describe }
import ./src/tolerance { Measure }
import ./tests/demo_farm { demo_farm, demo_plan }
import ./tests/helpers { cut_to, full, kilogram, suffocates, withheld }
import ./tests/small_farm { clean, pump_to, small_plan, tank_of }

fn Farm.readings(self) -> List<TankReading> {
  List.filled_by(@circuit.tanks.size, tank => @read_tank(tank))
}

test "a new farm reads as it was planned" {
  var plan = small_plan()
  plan.tanks[1].water = WaterPlan { ..clean, ammonia_mg_per_l: 0.3, nitrate_mg_per_l: 40.0 }
  farm = Farm(plan)
  reading = farm.read_tank(1)
  expect reading.fish == 2000 and reading.grams_each == 50.0 and reading.undigested == 0
  expect reading.water.oxygen == 9.0 and reading.water.ammonia == 0.3
  expect reading.water.nitrite == 0.0 and reading.water.nitrate == 40.0
  expect farm.read_filter().capacity == plan.filter.capacity and farm.books().fish == 2400
}

test "the filter's water reads just as a tank's does" {
  var plan = small_plan()
  water = WaterPlan {
    ..clean,
    ammonia_mg_per_l: 0.3,
    nitrite_mg_per_l: 0.2,
    nitrate_mg_per_l: 40.0,
  }

  (plan.tanks[0].water, plan.filter.water) = (water, water)
  farm = Farm(plan)
  expect farm.read_filter().water == farm.read_tank(0).water
}

test "the filter removes none of the waste that no pump brings it" {
  var farm = Farm(Plan { ..small_plan(), pumps: [] })
  _ = farm.feed([kilogram, kilogram, 0])
  farm.advance(1440)
  books = farm.books()
  expect books.ammonia_excreted > 0 and books.ammonia_removed == 0 and books.nitrite_removed == 0
  expect books.discharged.total() == 0
}

test "a tank gets the flow of each of its pumps that's running" {
  var farm = Farm(small_plan())
  expect farm.readings().map(tank => tank.liters_per_minute) == [300.0, 250.0, 200.0]
  farm.set_pump(0, false)
  expect farm.readings().map(tank => tank.liters_per_minute) == [0.0, 150.0, 200.0]
  farm.set_pump(0, true)
  expect farm == Farm(small_plan())
}

test "a pump that the plan has stopped sends nothing until it's started" {
  var plan = small_plan(), switched_off = Farm(small_plan())
  plan.pumps[0].is_stopped = true
  switched_off.set_pump(0, false)

  var farm = Farm(plan)
  expect farm.readings().map(tank => tank.liters_per_minute) == [0.0, 150.0, 200.0]
  expect farm.minutes_available([], 600)[0] == suffocates(81)
  expect farm == switched_off
  farm.set_pump(0, true)
  expect farm == Farm(small_plan())
}

test "two outlets from one pump to one tank add up" {
  farm = Farm(Plan { ..small_plan(), pumps: [pump_to([(1, 100.0), (0, 5.0), (1, 20.0)])] })
  expect farm.readings().map(tank => tank.liters_per_minute) == [5.0, 120.0, 0.0]
}

test "it makes no difference how the minutes are split" (first: u8, second: u8) {
  var whole = Farm(small_plan()), split = Farm(small_plan())
  whole.advance(Int(first) + second)
  split.advance(first)
  split.advance(second)
  expect whole == split
}

test "warmer water leaves less oxygen" {
  var cool = Farm(small_plan()), warm = Farm(small_plan())
  warm.set_conditions(Conditions { ..small_plan().conditions, celsius: 26.0 })
  cool.advance(300)
  warm.advance(300)
  expect warm.read_tank(0).water.oxygen < cool.read_tank(0).water.oxygen - 1.0
}

test "changed conditions are just as if they had been planned" {
  conditions = Conditions { celsius: 15.0, ph: 8.0, fresh_liters_per_day: 9000.0 }
  var farm = Farm(small_plan())
  farm.set_conditions(conditions)
  expect farm == Farm(Plan { ..small_plan(), conditions })
}

fn problem_with(plan: Plan) -> Problem? {
  _ = Farm(plan) catch problem { return problem }
  none
}

// Makes a number bad in each possible way, and returns what it should be refused as.
fn spoil(edit number: F64, quantity: Quantity) -> Quantity {
  number = each(-1.0, 1e13, F64.nan(), F64.infinity())
  quantity
}

test "each number in a plan is checked" {
  var plan = small_plan()
  quantity = match each(0..17) {
    0 => spoil(edit plan.tanks[0].water.liters, :liters)
    1 => spoil(edit plan.tanks[0].water.aeration_per_hour, :aeration_per_hour)
    2 => spoil(edit plan.tanks[1].water.oxygen_mg_per_l, :mg_per_l)
    3 => spoil(edit plan.tanks[1].water.ammonia_mg_per_l, :mg_per_l)
    4 => spoil(edit plan.tanks[2].water.nitrite_mg_per_l, :mg_per_l)
    5 => spoil(edit plan.filter.water.nitrate_mg_per_l, :mg_per_l)
    6 => spoil(edit plan.tanks[2].inlet_oxygen_mg_per_l, :mg_per_l)
    7 => spoil(edit plan.tanks[0].fish.grams_each, :grams_each)
    8 => spoil(edit plan.filter.capacity.ammonia_g_per_day, :g_per_day)
    9 => spoil(edit plan.filter.capacity.nitrite_g_per_day, :g_per_day)
    10 => spoil(edit plan.filter.max_g_per_day, :g_per_day)
    11 => spoil(edit plan.pumps[1].outlets[1].liters_per_minute, :liters_per_minute)
    12 => spoil(edit plan.diet.protein_percent, :protein_percent)
    13 => spoil(edit plan.diet.conversion_ratio, :conversion_ratio)
    14 => spoil(edit plan.conditions.celsius, :celsius)
    15 => spoil(edit plan.conditions.ph, :ph)
    else => spoil(edit plan.conditions.fresh_liters_per_day, :liters_per_day)
  }

  expect problem_with(plan) == :out_of_range(quantity)
}

test "a stopped pump's outlets are checked too, since it may be started" {
  var plan = small_plan()
  plan.pumps[0].is_stopped = true
  quantity = spoil(edit plan.pumps[0].outlets[0].liters_per_minute, :liters_per_minute)
  expect problem_with(plan) == :out_of_range(quantity)
}

test "each number in new conditions is checked" {
  var farm = Farm(small_plan())
  var conditions = Conditions { celsius: 15.0, ph: 8.0, fresh_liters_per_day: 9000.0 }
  quantity = match each(0..3) {
    0 => spoil(edit conditions.celsius, :celsius)
    1 => spoil(edit conditions.ph, :ph)
    else => spoil(edit conditions.fresh_liters_per_day, :liters_per_day)
  }

  expect farm.set_conditions(conditions) fails :out_of_range(quantity)
}

test "a farm can have a trillion fish, and not one more" {
  var farm = Farm(Plan { ..small_plan(), tanks: [tank_of(1_000_000_000_000, 1.0)], pumps: [] })
  one = Fish { count: 1, grams_each: 1.0 }
  expect farm.add_fish(0, one) fails :too_much
  farm.remove_fish(0, 1)
  expect farm.add_fish(0, one) succeeds
}

test "a plan that can't be built or counted is refused" {
  plan = small_plan()
  expect Farm(Plan { ..plan, pumps: [pump_to([(3, 1.0)])] }) fails :no_such_tank(3)
  expect Farm(Plan { ..plan, pumps: [pump_to([(-1, 1.0)])] }) fails :no_such_tank(-1)
  expect Farm(Plan { ..plan, look_ahead_minutes: -1 }) fails :negative
  expect Farm(Plan { ..plan, tanks: [tank_of(-1, 1.0)] }) fails :negative
  expect Farm(Plan { ..plan, tanks: [tank_of(max_fish, 1.0), tank_of(1, 1.0)] }) fails :too_much

  brine = WaterPlan { ..clean, liters: 1e9, nitrate_mg_per_l: 1e4 }
  tanks = List.filled(101, TankPlan { ..tank_of(0, 0.0), water: brine })
  expect Farm(Plan { ..plan, tanks }) fails :too_much
  expect Farm(Plan { ..plan, tanks: tanks[..100] }) succeeds
}

test "a call about something that isn't there is refused" {
  var farm = Farm(small_plan())
  expect farm.read_tank(3) fails :no_such_tank(3)
  expect farm.read_tank(-1) fails :no_such_tank(-1)
  expect farm.set_pump(2, false) fails :no_such_pump(2)
  expect farm.advance(-1) fails :negative
}

// Returns the words for the problem that a call is refused for.
fn refusal_of(call: fn() fails Problem) -> Text? {
  call() catch problem { return describe(problem) }
  none
}

test "a refusal is put into words" {
  var farm = demo_farm()
  expect refusal_of(() => farm.advance(-1)) == "a count of fish, feed or minutes is negative"
  expect refusal_of(() => farm.move_fish(0, 0, 1))
    == "fish can't be moved to the tank that they're in"
  expect refusal_of(() => { _ = farm.rations([1, 1]) }) == "there has to be one meal for each tank"
  expect refusal_of(() => farm.add_fish(2, Fish { count: 1_000_000_000_000, grams_each: 1.0 }))
    == "that's more fish, feed or waste than the farm's books can count"
}

test "a farm with no tanks has no meals or minutes, and its filter still runs" {
  var farm = Farm(Plan { ..demo_plan(), tanks: [], pumps: [] })
  expect farm.feed([]).is_empty() and farm.minutes_available([], 600).is_empty()
  farm.advance(1440)
  FilterReading { water, capacity } = farm.read_filter()
  expect water.nitrate.is_near(20.11, 0.005)
  expect capacity.ammonia_g_per_day.is_near(1267.0, 0.5)
  expect capacity.nitrite_g_per_day.is_near(1292.0, 0.5)
}

test "a call can advance a leap year, a plan can look 30 days ahead, and any more is refused" {
  var farm = Farm(Plan { ..small_plan(), tanks: [], pumps: [], look_ahead_minutes: 43_200 })
  expect farm.advance(527_040) succeeds
  for minutes in [527_041, Int.max_value()] {
    expect farm.advance(minutes) fails :too_many_minutes(527_040)
  }

  for look_ahead_minutes in [43_201, Int.max_value()] {
    expect Farm(Plan { ..small_plan(), look_ahead_minutes }) fails :too_many_minutes(43_200)
  }
}

test "moved fish take their weight and their undigested feed along" {
  var farm = Farm(small_plan())
  _ = farm.feed([2 * kilogram, 0, 0])
  farm.move_fish(0, 2, 100)
  expect farm.readings().map(tank => tank.fish) == [300, 2000, 100]
  expect farm.readings().map(tank => tank.undigested) == [1_500_000_000, 0, 500_000_000]

  farm.move_fish(0, 1, 300)
  expect farm.readings().map(tank => tank.undigested) == [0, 1_500_000_000, 500_000_000]
  expect farm.read_tank(0).grams_each == 0.0 and farm.read_tank(2).grams_each == 1000.0
  expect (farm.read_tank(1).grams_each * 2300.0).is_near(400_000.0, 1e-6)
}

test "a move carries no water" {
  var farm = Farm(small_plan())
  _ = farm.feed([2 * kilogram, 0, 0])
  farm.advance(300)
  before = farm.readings().map(tank => tank.water)
  farm.move_fish(0, 2, 100)
  expect farm.readings().map(tank => tank.water) == before and before[0] != before[2]
}

test "a meal's ammonia comes out in the tank that the fish were moved to" {
  var farm = Farm(Plan { ..small_plan(), pumps: [] })
  _ = farm.feed([kilogram, 0, 0])
  farm.move_fish(0, 2, 400)
  farm.advance(600)
  expect farm.read_tank(0).water.ammonia == 0.0 and farm.read_tank(2).water.ammonia > 2.0
}

test "fish that join or leave the farm are in the books" {
  var farm = Farm(small_plan())
  _ = farm.feed([kilogram, 0, 0])
  farm.remove_fish(0, 100)
  farm.add_fish(0, Fish { count: 100, grams_each: 200.0 })
  expect farm.read_tank(0).grams_each == 800.0 and farm.read_tank(0).undigested == 750_000_000
  expect farm.books().fish == 2400 and farm.books().feed_taken_out == 250_000_000
}

test "new fish in an empty tank have the weight that was given" {
  var farm = Farm(small_plan())
  grams_each = each(0.001, 99.9, 1e7)
  farm.add_fish(2, Fish { count: 3, grams_each })
  expect farm.read_tank(2).grams_each == grams_each
}

test "fish that aren't there can't be moved" {
  var farm = Farm(small_plan())
  expect farm.move_fish(0, 1, 401) fails :too_few_fish(400)
  expect farm.move_fish(0, 1, -1) fails :negative
  expect farm.move_fish(0, 3, 1) fails :no_such_tank(3)
  expect farm.move_fish(0, 0, 1) fails :same_tank
  expect farm.remove_fish(2, 1) fails :too_few_fish(0)
  expect farm.add_fish(2, Fish { count: 1, grams_each: 0.0 }) fails :out_of_range(:grams_each)
  expect farm.add_fish(2, Fish { count: max_fish, grams_each: 1.0 }) fails :too_much
}

test "moving, removing or adding no fish changes nothing, but a move still needs two tanks" {
  var farm = demo_farm()
  match each(0..4) {
    0 => farm.move_fish(2, 0, 0)
    1 => farm.move_fish(0, 2, 0)
    2 => farm.remove_fish(2, 0)
    else => farm.add_fish(0, Fish { count: 0, grams_each: 0.0 })
  }

  expect farm.readings() == demo_farm().readings() and farm.books() == demo_farm().books()
  expect farm.move_fish(2, 2, 0) fails :same_tank
}

test "good water gets its meal, as was foretold, and an empty tank gets none" {
  var farm = Farm(small_plan())
  foretold = farm.rations([kilogram, 5, kilogram])
  expect foretold == [full(kilogram), full(5), Ration { micrograms: 0, verdict: :no_fish }]
  expect farm.books().feed_served == 0
  expect farm.feed([kilogram, 5, kilogram]) == foretold and farm.books().feed_served == kilogram + 5
}

test "any one measure withholds a meal, and only from its own tank" {
  var plan = small_plan()
  edit water = plan.tanks[0].water
  measure = each(Measure.all)
  match measure {
    :oxygen => water.oxygen_mg_per_l = 5.9
    :ammonia => water.ammonia_mg_per_l = 2.1
    :free_ammonia => (water.ammonia_mg_per_l, plan.conditions.ph) = (0.6, 8.0)
    :nitrite => water.nitrite_mg_per_l = 1.1
    :nitrate => water.nitrate_mg_per_l = 151.0
  }

  var farm = Farm(plan)
  expect farm.feed([1000, 1000, 0])[..2] == [withheld(measure), full(1000)]
}

test "the limits are those for the size of the fish that are in the tank now" {
  var plan = small_plan()
  plan.tanks[2].water.oxygen_mg_per_l = 6.5
  var farm = Farm(plan)
  farm.move_fish(0, 2, 10)
  expect farm.rations([0, 0, 1000])[2] == full(1000)
  farm.move_fish(1, 2, 1000)
  expect farm.rations([0, 0, 1000])[2].verdict == :withheld(:oxygen)
}

test "fish take only what they have room for, and get hungry again" {
  var farm = Farm(small_plan())
  _ = farm.feed([3 * kilogram, 0, 0])
  expect farm.feed([Int.max_value(), 0, 0])[0] == cut_to(kilogram, :appetite)
  expect farm.feed([1, 0, 0])[0] == cut_to(0, :appetite)
  farm.advance(1440)
  expect farm.feed([3 * kilogram, 0, 0])[0] == full(3 * kilogram)
}

test "a round of meals that makes no sense is refused" {
  var farm = Farm(small_plan())
  expect farm.feed([1, 1]) fails :wrong_meal_count
  expect farm.feed([1, 1, -1]) fails :negative

  whales = tank_of(1_000_000_000, 1e7)
  farm = Farm(Plan { ..small_plan(), tanks: [whales, whales, whales] })
  expect farm.feed([Int.max_value(), 1, 0]) fails :too_much
}

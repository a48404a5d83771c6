// What measurements do to the model and the books, and which lists are refused.

import /sturgeon { Farm, Plan }
import /src/filter { Capacity }
import /src/measurement {
  ammonia_capacity, filter_ammonia, filter_nitrate, filter_nitrite, filter_oxygen, mean_weight,
  nitrite_capacity, tank_ammonia, tank_nitrate, tank_nitrite, tank_oxygen,
}
import /src/plan { TankPlan, WaterPlan }
import /src/water { Waste }
import ./demo_farm { demo_farm, demo_plan }
import ./helpers { expect_same_water_and_fish, gram, in_filter, in_tank, kilogram }

test "a measurement replaces its own value alone, and the farm goes on as if it had been planned" {
  var plan = demo_plan()
  plan.tanks[1].water.liters = 20_001.0
  plan.filter.capacity.nitrite_g_per_day = 1300.0
  var farm = Farm(plan)

  // This isn't a whole number of micrograms in either water.
  value = 20.123_456_789_1
  (kind, was) = match each(0..11) {
    0 => (tank_oxygen, replace(edit plan.tanks[1].water.oxygen_mg_per_l, value))
    1 => (tank_ammonia, replace(edit plan.tanks[1].water.ammonia_mg_per_l, value))
    2 => (tank_nitrite, replace(edit plan.tanks[1].water.nitrite_mg_per_l, value))
    3 => (tank_nitrate, replace(edit plan.tanks[1].water.nitrate_mg_per_l, value))
    4 => (filter_oxygen, replace(edit plan.filter.water.oxygen_mg_per_l, value))
    5 => (filter_ammonia, replace(edit plan.filter.water.ammonia_mg_per_l, value))
    6 => (filter_nitrite, replace(edit plan.filter.water.nitrite_mg_per_l, value))
    7 => (filter_nitrate, replace(edit plan.filter.water.nitrate_mg_per_l, value))
    8 => (mean_weight, replace(edit plan.tanks[1].fish.grams_each, value))
    9 => (ammonia_capacity, replace(edit plan.filter.capacity.ammonia_g_per_day, value))
    else => (nitrite_capacity, replace(edit plan.filter.capacity.nitrite_g_per_day, value))
  }

  var planned = Farm(plan)
  expect farm.measure([in_tank(1, kind, value)], 60) == [was]
  expect_same_water_and_fish(farm, planned)
  farm.advance(90)
  planned.advance(90)
  expect_same_water_and_fish(farm, planned)
}

test "waste that's added is found, and waste that's taken away is written off" {
  var farm = demo_farm()
  expect farm.measure(
    [
      in_tank(0, tank_nitrate, 45.0),
      in_filter(filter_nitrate, 20.0),
      in_tank(1, tank_ammonia, 0.5),
    ],
    60,
  ) == [30.0, 30.0, 0.0]

  found = Waste { ammonia: 10 * gram, nitrate: 300 * gram }
  expect farm.books().found == found and farm.books().written_off == Waste { nitrate: 150 * gram }

  expect farm.measure([in_tank(0, tank_nitrate, 30.0)], 60) == [45.0]
  books = farm.books()
  expect books.found == found and books.written_off == Waste { nitrate: 450 * gram }
  expect books.first_waste == Waste { nitrate: 2250 * gram } and books.discharged == Waste {}
  expect books.ammonia_excreted == 0 and books.ammonia_removed == 0 and books.nitrite_removed == 0
}

test "the highest of several readings of a waste counts, and only it is in the books" {
  var farm = demo_farm(), levels = [10.0, 35.0, 20.0]
  levels.swap(1, each(0..3))
  kind = each(tank_nitrate, filter_nitrate)
  expect farm.measure(levels.map(level => in_tank(0, kind, level)), 60) == [30.0, 30.0, 30.0]
  expect farm.books().found == Waste { nitrate: gram * if kind == tank_nitrate { 100 } else { 75 } }
  expect farm.books().written_off == Waste {}
}

test "less oxygen leaves fewer minutes" {
  var farm = demo_farm()
  expect farm.minutes_available([0, 1], 1440)[0].minutes == 135
  _ = farm.measure([in_tank(0, tank_oxygen, 6.0)], 60)
  expect farm.minutes_available([0, 1], 1440)[0].minutes == 67
}

test "a stage's capacity is kept within its bounds, and the other stage's is left alone" {
  var farm = demo_farm()
  expect farm.measure([in_filter(ammonia_capacity, 0.0)], 60) == [1400.0]
  expect farm.read_filter().capacity
    == Capacity { ammonia_g_per_day: 12.0, nitrite_g_per_day: 1400.0 }
  expect farm.measure([in_filter(nitrite_capacity, 1e12)], 60) == [1400.0]
  expect farm.read_filter().capacity
    == Capacity { ammonia_g_per_day: 12.0, nitrite_g_per_day: 6000.0 }
}

test "meals are trimmed once a treatment is known to have killed most of the filter" {
  var farm = demo_farm()
  wanted = [2 * kilogram, 2 * kilogram, 0]
  expect farm.rations(wanted)[0].verdict == :in_full
  _ = farm.measure([in_filter(ammonia_capacity, 70.0), in_filter(nitrite_capacity, 70.0)], 60)
  expect farm.rations(wanted)[0].verdict == :trimmed(:water(:ammonia))
}

test "fish that turn out lighter keep their count, and more feed than they now have room for" {
  var farm = demo_farm()
  _ = farm.feed([0, kilogram, 0])
  books = farm.books()
  expect farm.measure([in_tank(1, mean_weight, 1.0), in_tank(0, mean_weight, 2900.0)], 60)
    == [60.0, 3000.0]
  tank = farm.read_tank(1)
  expect tank.fish == 3000 and tank.grams_each == 1.0 and tank.undigested == kilogram
  expect farm.books() == books and farm.rations([0, 1, 0])[1].verdict == :trimmed(:appetite)
}

test "an empty list changes nothing" {
  var farm = demo_farm()
  _ = farm.measure([in_tank(0, tank_oxygen, 5.0)], 60)
  before = copy farm
  expect farm.measure([], each(0, 600)).is_empty() and farm == before
}

test "minutes outside 0 to 30 days are refused, even with an empty list" {
  var farm = demo_farm()
  list = List.filled(each(0, 1), in_tank(0, tank_oxygen, 5.0))
  expect farm.measure(list, each(43_201, Int.max_value())) fails :too_many_minutes(43_200)
  expect farm.measure(list, -1) fails :negative
  expect farm == demo_farm()
  expect farm.measure(list, 43_200) succeeds
}

test "a list that names a tank or a kind that doesn't exist is refused whole" {
  var farm = demo_farm()
  first = in_tank(0, tank_oxygen, 5.0)
  for tank in [3, -1, Int.max_value()] {
    kind = each(tank_oxygen, tank_nitrate, mean_weight)
    expect farm.measure([first, in_tank(tank, kind, 5.0)], 60) fails :no_such_tank(tank)
  }

  for kind in [0, 12, -1, 257, Int.min_value()] {
    expect farm.measure([first, in_tank(0, kind, 5.0)], 60) fails :no_such_kind(kind)
  }

  expect farm == demo_farm()
}

test "a level that a plan would refuse is refused, even beside a worse one" {
  var farm = demo_farm()
  kind = each(tank_oxygen..=filter_nitrate)
  bad = in_tank(0, kind, each(-0.001, 10_000.001, F64.nan(), F64.infinity()))
  list = [in_tank(0, tank_oxygen, 5.0), in_tank(0, kind, 0.0), bad, in_tank(0, kind, 10_000.0)]
  expect farm.measure(list, 60) fails :out_of_range(:mg_per_l)
  expect farm == demo_farm()
}

test "a weight or a capacity that can't be right is refused, with the rest of its list" {
  var farm = demo_farm()
  first = in_tank(0, tank_oxygen, 5.0)
  expect farm.measure([first, in_tank(2, mean_weight, 50.0)], 60) fails :empty_tank(2)
  for grams in [0.0, 1.1e7, F64.nan()] {
    expect farm.measure([first, in_tank(0, mean_weight, grams)], 60) fails :out_of_range(
      :grams_each
    )
  }

  stage = each(ammonia_capacity, nitrite_capacity)
  for g_per_day in [-1.0, 1.1e12, F64.nan()] {
    expect farm.measure([first, in_filter(stage, g_per_day)], 60) fails :out_of_range(:g_per_day)
  }

  expect farm == demo_farm()
}

test "a weight or a capacity can't be given twice, even if the two agree" {
  var farm = demo_farm()
  first = in_tank(0, tank_oxygen, 5.0)
  weight = in_tank(0, mean_weight, 2900.0)
  again = in_tank(0, mean_weight, each(2900.0, 3100.0))
  expect farm.measure([first, weight, again], 60) fails :measured_twice(2)

  stage = each(ammonia_capacity, nitrite_capacity)
  expect farm.measure(
    [in_tank(0, stage, 9.0), first, in_tank(1, stage, 9.0)],
    60,
  ) fails :measured_twice(2)
  expect farm == demo_farm()
}

test "a measurement of the filter names no tank" {
  var farm = Farm(Plan { ..demo_plan(), tanks: [], pumps: [] })
  expect farm.measure(
    [in_tank(-1, filter_oxygen, 4.0), in_tank(7, filter_oxygen, 5.0)],
    60,
  ) succeeds
  expect farm.read_filter().water.oxygen == 4.0
}

test "found waste counts toward the million tonnes, even once it's written off" {
  // At 10,000 mg/L, each of these tanks holds 10,000 tonnes.
  var plan = demo_plan()
  lake = TankPlan { ..plan.tanks[0], water: WaterPlan { liters: 1e9, oxygen_mg_per_l: 9.0 } }
  plan.tanks = [lake, lake, lake]
  plan.filter.water.nitrate_mg_per_l = 0.0
  var farm = Farm(plan)
  for _ in 0..99 {
    _ = farm.measure([in_tank(0, tank_nitrate, 1e4)], 60)
    _ = farm.measure([in_tank(0, tank_nitrate, 0.0)], 60)
  }

  before = copy farm
  last = in_tank(1, tank_ammonia, 1e4)
  expect farm.measure([last, in_filter(filter_nitrite, 0.001)], 60) fails :too_much
  expect farm == before and farm.rations([kilogram, 0, 0]) succeeds

  expect farm.measure([last], 60) succeeds
  expect farm.feed([1, 0, 0]) fails :too_much
  expect farm.measure([in_tank(1, tank_ammonia, 0.0), in_tank(0, tank_oxygen, 5.0)], 60) succeeds
}

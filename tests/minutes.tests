// How many minutes each tank has if some pumps stop.

import /sturgeon { Farm }
import /src/outlook { Reserve }
import /src/plan { TankPlan }
import /src/tolerance { Measure }
import ./demo_farm { demo_farm }
import ./helpers { kilogram, lasts, suffocates }
import ./small_farm { clean, pump_to, small_plan, tank_of, tighten }

test "a stopped pump leaves the minutes that are worked out by hand" {
  // Tank 0 has 60 g of oxygen to spare, and uses 733 mg a minute. Tank 1 has a second pump, and
  // without either it has 50 g, and uses 334 mg a minute.
  farm = Farm(small_plan())
  expect farm.minutes_available([0], 600) == [suffocates(81), lasts(600), lasts(600)]
  expect farm.minutes_available([0, 1], 600) == [suffocates(81), suffocates(149), lasts(600)]
  expect farm.minutes_available([], 600) == [lasts(600), lasts(600), lasts(600)]
}

test "a tank that keeps its pump gets no more minutes than the farm has oxygen for" {
  // The tank and the filter have 120 g to spare between them, and the fish use 733 mg a minute.
  // That's 163 minutes, less 5 because the tank is always a little worse off than the filter.
  var plan = small_plan()
  plan.tanks = [TankPlan { ..tank_of(400, 1000.0), inlet_oxygen_mg_per_l: 0.0 }]
  plan.pumps = [pump_to([(0, 1000.0)])]
  plan.filter.water = clean
  plan.conditions.fresh_liters_per_day = 0.0
  expect Farm(plan).minutes_available([], 600) == [suffocates(158)]
}

test "the horizon is the last minute that's looked at" {
  farm = Farm(small_plan())
  expect farm.minutes_available([0], 81)[0] == lasts(81)
  expect farm.minutes_available([0], 82)[0] == suffocates(81)
  expect farm.minutes_available([0, 1], Int.max_value())[1] == suffocates(149)
}

test "a horizon beyond a year is cut to a year, so that a tank that lasts can't hang the call" {
  farm = Farm(small_plan())
  expect farm.minutes_available([0], Int.max_value())
    == [suffocates(81), lasts(527_040), lasts(527_040)]
}

test "fish that are digesting have fewer minutes" {
  var fasting = Farm(small_plan()), fed = Farm(small_plan())
  _ = fed.feed([2 * kilogram, 0, 0])
  fasting.advance(240)
  fed.advance(240)
  expect 2 * fed.minutes_available([0], 600)[0].minutes
    < fasting.minutes_available([0], 600)[0].minutes
}

test "with an aerator running, it's the ammonia that runs out" {
  var plan = small_plan()
  plan.tanks[0].water.aeration_per_hour = 6.0
  var farm = Farm(plan)
  _ = farm.feed([3 * kilogram, 0, 0])
  expect farm.minutes_available([0], 1440)[0]
    is Reserve { minutes: 600..=900, runs_out: some(:ammonia) }
}

test "fish that are in danger now have no minutes, even if the water is about to recover" {
  var plan = small_plan()
  plan.tanks[0].water.oxygen_mg_per_l = 2.99
  expect Farm(plan).minutes_available([], each(0, 600))[0] == suffocates(0)
}

test "a pump that has already stopped stays stopped in the forecast" {
  var farm = Farm(small_plan())
  farm.set_pump(0, false)
  expect farm.minutes_available([1], 600)[1] == suffocates(149)
  expect farm.minutes_available([2], 600) fails :no_such_pump(2)
  expect farm.minutes_available([1], -1) fails :negative
}

test "a pump that's named twice counts once" {
  farm = demo_farm()
  expect farm.minutes_available([1, 0, 1], 600) == [suffocates(135), suffocates(172), lasts(600)]
  expect farm.minutes_available([1, 0, 1], 600) == farm.minutes_available([0, 1], 600)
}

test "the measure that runs out is named" {
  measure = each(Measure.all)
  var plan = small_plan()
  tighten(edit plan.tolerances[1].feeding, measure)
  tighten(edit plan.tolerances[1].danger, measure)
  var farm = Farm(plan)
  _ = farm.feed([2 * kilogram, 0, 0])
  expect farm.minutes_available([], 720)[0].runs_out == measure
}

test "the minutes heed the limits of the size that the fish grow into" {
  var plan = small_plan()
  plan.tanks[1].fish.grams_each = 99.9
  plan.tolerances[1].feeding.max_ammonia = 0.0
  plan.tolerances[1].danger.max_ammonia = 0.0
  var farm = Farm(plan)
  _ = farm.feed([0, kilogram, 0])

  reserve = farm.minutes_available([], 720)[1]
  farm.advance(reserve.minutes)
  expect reserve.runs_out == :ammonia and farm.read_tank(1).grams_each < 100.0
  farm.advance(1)
  expect farm.read_tank(1).grams_each >= 100.0
}

// How long a change of air lasts, and what it does to the water, the meals and the minutes.

import /sturgeon { Farm, Plan }
import /src/circuit { Aeration }
import /src/measurement { tank_oxygen }
import /src/outlook { Reserve }
import /src/standing { StandingReading }
import ./demo_farm { demo_farm, demo_plan }
import ./helpers {
  Choice, TankId, cut_to, expect_same_water_and_fish, full, in_tank, kilogram, lasts, suffocates,
  withheld,
}

fn air(per_hour: F64, minutes_left: Int) -> Aeration { Aeration { per_hour, minutes_left } }

// Returns the demo's plan, with an aerator in tank 0.
fn aerated_plan(per_hour: F64) -> Plan {
  var plan = demo_plan()
  plan.tanks[0].water.aeration_per_hour = per_hour
  plan
}

fn without_pumps(take farm: Farm) -> Farm {
  for pump in 0..2 { farm.set_pump(pump, false) }
  farm
}

fn expect_same_but_for_air(farm: Farm, other: Farm) {
  expect_same_water_and_fish(farm, other)
  expect farm.books() == other.books()
  for tank in 0..3 { expect farm.read_standing(tank) == other.read_standing(tank) }
}

test "a battery aerator holds up the oxygen for its minutes, however they're split" {
  var farm = without_pumps(demo_farm()), unaerated = without_pumps(demo_farm())
  farm.set_aeration(0, 3.0, 60)
  expect farm.read_tank(0).water.oxygen == 9.0 and farm.read_aeration(0) == air(3.0, 60)
  var at_once = copy farm

  farm.advance(60)
  unaerated.advance(60)
  expect farm.read_tank(0).water.oxygen.is_near(8.25, 0.005)
  expect unaerated.read_tank(0).water.oxygen.is_near(6.35, 0.005)
  expect farm.read_aeration(0) == air(0.0, 0)

  farm.advance(60)
  expect farm.read_tank(0).water.oxygen.is_near(5.6, 0.005)
  at_once.advance(120)
  expect_same_but_for_air(farm, at_once)
  expect at_once.read_aeration(0) == air(0.0, 0)
}

test "a change is just like a planned aeration through its last minute, and no longer" {
  (planned, given) = each((0.0, 3.0), (3.0, 0.0), (3.0, 1.0), (1.0, 1e4))
  minutes = each(1, 2, 60)
  var plan = aerated_plan(planned)
  plan.tanks[0].inlet_oxygen_mg_per_l = each(0.0, 13.0)
  var farm = Farm(plan)
  plan.tanks[0].water.aeration_per_hour = given
  var twin = Farm(plan)

  farm.set_aeration(0, given, minutes)
  farm.advance(minutes)
  twin.advance(minutes)
  expect_same_but_for_air(farm, twin)
  expect farm.read_aeration(0) == air(planned, 0)

  twin.set_aeration(0, planned, 100)
  farm.advance(100)
  twin.advance(100)
  expect_same_but_for_air(farm, twin)
}

test "a change stays with its tank when fish move, and a later one replaces it for good" {
  var farm = demo_farm()
  farm.set_aeration(2, 3.0, 60)
  farm.advance(20)
  farm.move_fish(0, 2, 100)
  expect farm.read_aeration(2) == air(3.0, 40) and farm.read_aeration(0) == air(0.0, 0)

  farm.set_aeration(2, 1.0, 10)
  farm.advance(9)
  expect farm.read_aeration(2) == air(1.0, 1)
  farm.advance(1)
  expect farm.read_aeration(2) == air(0.0, 0)
}

test "an empty tank with no flow is aerated too" {
  var farm = without_pumps(demo_farm())
  _ = farm.measure([in_tank(2, tank_oxygen, 2.0)], 0)
  farm.set_aeration(2, 6.0, 120)
  farm.advance(120)
  expect farm.read_tank(2).water.oxygen.is_near(9.092, 0.001)
}

test "each tank's change has its own minutes, even if it gives the plan's own aeration" {
  var farm = Farm(aerated_plan(3.0))
  farm.set_aeration(0, 3.0, 10)
  farm.set_aeration(1, 2.0, 10)
  farm.set_aeration(2, 1.0, 30)
  farm.advance(9)
  expect [0, 1, 2].map(at => farm.read_aeration(at)) == [air(3.0, 1), air(2.0, 1), air(1.0, 21)]
  farm.advance(1)
  expect [0, 1, 2].map(at => farm.read_aeration(at)) == [air(3.0, 0), air(0.0, 0), air(1.0, 20)]
}

test "until time passes, a change touches no water, fish, reading or total" {
  var farm = Farm(aerated_plan(1.0))
  _ = farm.feed([kilogram, kilogram, 0])
  _ = farm.measure([in_tank(0, tank_oxygen, 7.0)], 600)
  farm.advance(100)
  before = copy farm
  farm.set_aeration(each(0..3), each(0.0, 1e4), each(0, 60))
  expect_same_but_for_air(farm, before)
}

test "a change can last 30 days, and a call that's refused leaves it in force" {
  var farm = demo_farm()
  farm.set_aeration(0, 3.0, 43_200)
  for tank in [3, -1] {
    expect farm.set_aeration(tank, 1.0, 60) fails :no_such_tank(tank)
    expect farm.read_aeration(tank) fails :no_such_tank(tank)
  }

  for per_hour in [-1.0, 10_001.0, 0.0 / 0.0, F64.infinity()] {
    expect farm.set_aeration(0, per_hour, 60) fails :out_of_range(:aeration_per_hour)
    expect farm.set_aeration(0, per_hour, 0) fails :out_of_range(:aeration_per_hour)
  }

  expect farm.set_aeration(0, 1.0, -1) fails :negative
  expect farm.set_aeration(0, 1.0, 43_201) fails :too_many_minutes(43_200)
  expect farm.read_aeration(0) == air(3.0, 43_200)

  farm.advance(43_199)
  expect farm.read_aeration(0) == air(3.0, 1)
  farm.advance(1)
  expect farm.read_aeration(0) == air(0.0, 0)
}

test "a change with several things wrong is refused for the first" {
  var farm = demo_farm()
  expect farm.set_aeration(3, -1.0, -1) fails :no_such_tank(3)
  expect farm.set_aeration(0, -1.0, -1) fails :out_of_range(:aeration_per_hour)
}

fn in_a_power_cut(farm: Farm) -> List<Reserve> { farm.minutes_available([0, 1], 600) }

test "more air gives its own tank more minutes" {
  var farm = demo_farm()
  expect in_a_power_cut(farm) == [suffocates(135), suffocates(172), lasts(600)]
  farm.set_aeration(0, 3.0, 1440)
  expect in_a_power_cut(farm) == [lasts(600), suffocates(172), lasts(600)]
}

test "no air takes those minutes away, until a call with 0 minutes puts the plan's back" {
  var farm = Farm(aerated_plan(3.0))
  farm.set_aeration(0, 0.0, 1440)
  expect in_a_power_cut(farm)[0] == suffocates(135)
  farm.set_aeration(0, 5.0, 0)
  expect farm.read_aeration(0) == air(3.0, 0) and in_a_power_cut(farm)[0] == lasts(600)
}

test "the minutes foresee the battery running out, and asking uses none of it" {
  var farm = demo_farm()
  farm.set_aeration(0, 3.0, 60)

  // It has 8.25 mg/L after an hour, and then loses 2.65 an hour until it's down to 3.
  expect in_a_power_cut(farm)[0] == suffocates(60 + 118)
  expect farm.read_aeration(0) == air(3.0, 60)
}

test "the minutes foresee the air coming back, if that's in time" {
  var farm = Farm(aerated_plan(3.0))
  farm.set_aeration(0, 0.0, 135)
  expect in_a_power_cut(farm)[0] == lasts(600)
  farm.set_aeration(0, 0.0, 136)
  expect in_a_power_cut(farm)[0] == suffocates(135)
}

// Returns a farm whose tank 0 has this aeration, and no oxygen added at its inlet.
fn short_of_oxygen(per_hour: F64) -> Farm {
  var plan = aerated_plan(per_hour)
  plan.tanks[0].inlet_oxygen_mg_per_l = 0.0
  Farm(plan)
}

const meals = [4 * kilogram, 0, 0]
const trimmed = cut_to(28 * kilogram / 10, :water(:oxygen))
const in_full = full(4 * kilogram)

test "more air lets a tank have its whole meal, and no air doesn't" {
  var farm = short_of_oxygen(0.0), cleaned = short_of_oxygen(3.0)
  expect farm.rations(meals)[0] == trimmed and cleaned.rations(meals)[0] == in_full
  farm.set_aeration(0, 3.0, 1440)
  cleaned.set_aeration(0, 0.0, 1440)
  expect farm.feed(meals)[0] == in_full and cleaned.feed(meals)[0] == trimmed
}

test "a meal doesn't count on air that will be gone by its peak, or fear a gap that's over by then" {
  var farm = short_of_oxygen(0.0), cleaned = short_of_oxygen(3.0)
  farm.set_aeration(0, 3.0, 30)
  cleaned.set_aeration(0, 0.0, 30)
  expect farm.feed(meals)[0] == trimmed and cleaned.feed(meals)[0] == in_full
  expect farm.read_aeration(0) == air(3.0, 30)
}

test "more air doesn't end a bad reading" {
  var farm = demo_farm()
  _ = farm.measure([in_tank(0, tank_oxygen, 5.0)], 60)
  farm.set_aeration(0, 3.0, 1440)
  farm.advance(30)
  expect farm.read_standing(0).oxygen == StandingReading { mg_per_l: 5.0, minutes_left: 30 }
  expect farm.read_tank(0).water.oxygen > 6.0
  expect farm.feed(meals)[0] == withheld(:oxygen)
}

type Event = change(TankId, Choice, Choice) | wait(Choice) | move(TankId, TankId) | probe(TankId)

data Call { tank: Int, per_hour: F64, ends: Int }

// Returns what the latest call for a tank gave, unless its minutes have passed.
fn logged_air(calls: [Call], now: Int, tank: Int, plan: Plan) -> Aeration {
  if calls.last_where(call => call.tank == tank) is some(call) and now < call.ends {
    return air(call.per_hour, call.ends - now)
  }

  air(plan.tanks[tank].water.aeration_per_hour, 0)
}

// The twin is told afresh, each minute, of the aeration that the log gives.
test "the air and the water agree with a plain log of the calls" (events: [Event; 12]) {
  var plan = aerated_plan(3.0)
  plan.tanks[2].water.aeration_per_hour = 0.5
  var farm = Farm(plan), twin = Farm(plan), calls = List<Call>(), now = 0
  for event in events {
    match event {
      :change(tank, level, span) => {
        per_hour = [0.0, 1.0, 3.0, 1e4][level]
        minutes = [0, 1, 60, 43_200][span]
        farm.set_aeration(tank, per_hour, minutes)
        calls.push(Call { tank, per_hour, ends: now + minutes })
      }
      :wait(span) => {
        minutes = [0, 1, 59, 100][span]
        farm.advance(minutes)
        for _ in 0..minutes {
          for at in 0..3 {
            twin.set_aeration(at, logged_air(calls, now, at, plan).per_hour, 10)
          }

          twin.advance(1)
          now += 1
        }
      }
      :move(from, to) => if from != to {
        count = farm.read_tank(from).fish
        farm.move_fish(from, to, count)
        twin.move_fish(from, to, count)
      }
      :probe(tank) => {
        list = [in_tank(tank, tank_oxygen, 5.0)]
        expect farm.measure(list, 60) == twin.measure(list, 60)
      }
    }

    expect_same_but_for_air(farm, twin)
    for at in 0..3 {
      expect farm.read_aeration(at) == logged_air(calls, now, at, plan)
    }
  }
}

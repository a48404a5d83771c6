// How long readings stand, and what they do to meals and minutes.

import /sturgeon { Farm }
import /src/measurement {
  filter_nitrate, filter_oxygen, mean_weight, tank_ammonia, tank_nitrate, tank_nitrite, tank_oxygen,
}
import /src/outlook { Reserve }
import /src/plan { Conditions }
import /src/rations { Verdict }
import /src/standing { Standing, StandingReading }
import ./demo_farm { demo_farm, demo_plan }
import ./helpers { full, in_filter, in_tank, kilogram, lasts, suffocates, withheld }

fn stands(mg_per_l: F64, minutes_left: Int) -> StandingReading? {
  StandingReading { mg_per_l, minutes_left }
}

test "each reading stands for its own minutes, in its own tank" {
  var farm = demo_farm()
  _ = farm.measure([in_tank(1, tank_oxygen, 8.0), in_tank(1, tank_nitrite, 0.2)], 10)
  farm.advance(4)
  _ = farm.measure([in_tank(1, tank_ammonia, 0.1), in_tank(1, tank_nitrate, 40.0)], 30)
  farm.advance(5)
  later = Standing { ammonia: stands(0.1, 25), nitrate: stands(40.0, 25) }
  expect farm.read_standing(1)
    == Standing { ..later, oxygen: stands(8.0, 1), nitrite: stands(0.2, 1) }
  expect farm.read_standing(0) == Standing {} and farm.read_standing(2) == Standing {}

  farm.advance(1)
  expect farm.read_standing(1) == Standing { ammonia: stands(0.1, 24), nitrate: stands(40.0, 24) }
  farm.advance(each(24, 25, 1000))
  expect farm.read_standing(1) == Standing {}
  expect farm.read_standing(3) fails :no_such_tank(3)
}

test "a later call replaces a reading, even with a better one or for fewer minutes" {
  var farm = demo_farm()
  _ = farm.measure([in_tank(0, tank_oxygen, 5.0), in_tank(0, tank_nitrite, 2.0)], 600)
  _ = farm.measure([in_tank(0, tank_oxygen, 8.0)], 5)
  expect farm.read_standing(0) == Standing { oxygen: stands(8.0, 5), nitrite: stands(2.0, 600) }
  _ = farm.measure([in_tank(0, tank_nitrite, 3.0)], 0)
  expect farm.read_standing(0) == Standing { oxygen: stands(8.0, 5) }
}

test "only readings of a tank's water stand" {
  var farm = demo_farm()
  list = [in_filter(each(filter_oxygen..=filter_nitrate), 2.0), in_tank(0, mean_weight, 2.0)]
  _ = farm.measure(list, 60)
  expect farm.read_standing(0) == Standing {}
}

// Returns what would be said of a meal of 1 kg for one tank.
fn verdict_for(farm: Farm, tank: Int) -> Verdict {
  farm.rations(List.filled_by(3, at => if at == tank { kilogram } else { 0 }))[tank].verdict
}

test "a bad reading withholds meals until its last minute, though the model has cleared" {
  var farm = demo_farm()
  expect farm.measure([in_tank(0, tank_oxygen, 5.0)], 60) == [9.0]
  expect farm.read_tank(0).water.oxygen == 5.0

  farm.advance(59)
  expect farm.read_tank(0).water.oxygen.is_near(9.8, 0.05)
  expect farm.read_standing(0) == Standing { oxygen: stands(5.0, 1) }
  expect farm.feed([kilogram, 0, 0])[0] == withheld(:oxygen)

  farm.advance(1)
  expect farm.read_standing(0) == Standing {} and farm.feed([kilogram, 0, 0])[0] == full(kilogram)
}

test "the lowest oxygen in a list stands, until a later call finds it at the limit" {
  var farm = demo_farm(), levels = [8.0, 5.5, 7.0]
  levels.swap(0, each(0..3))
  levels.swap(1, each(1..3))
  expect farm.measure(levels.map(level => in_tank(0, tank_oxygen, level)), 60) == [9.0, 9.0, 9.0]
  expect farm.read_tank(0).water.oxygen == 5.5 and farm.read_standing(0).oxygen == stands(5.5, 60)
  expect verdict_for(farm, 0) == :withheld(:oxygen)

  expect farm.measure([in_tank(0, tank_oxygen, 6.0)], 60) == [5.5]
  expect farm.feed([kilogram, 0, 0])[0] == full(kilogram)
}

test "a reading stays with its tank, and is judged for the fish that are moved in" {
  var farm = demo_farm()
  _ = farm.measure([in_tank(2, tank_oxygen, 6.5)], 240)
  farm.advance(60)
  expect farm.read_tank(2).water.oxygen.is_near(14.4, 0.05) and verdict_for(farm, 2) == :no_fish

  var other = copy farm
  farm.move_fish(1, 2, 1000)
  expect verdict_for(farm, 2) == :withheld(:oxygen) and verdict_for(farm, 1) == :in_full
  other.move_fish(0, 2, 100)
  expect [0, 1, 2].all(tank => verdict_for(other, tank) is not :withheld(_))
}

test "a reading is judged for the weight that the fish turn out to have" {
  var farm = demo_farm()
  expect farm.feed([0, kilogram, 0])[1] == full(kilogram)
  _ = farm.measure([in_tank(1, tank_oxygen, 6.5)], 60)
  expect verdict_for(farm, 1) == :withheld(:oxygen)

  expect farm.measure([in_tank(1, mean_weight, 250.0)], 0) == [60.0]
  tank = farm.read_tank(1)
  expect tank.fish == 3000 and tank.grams_each == 250.0 and tank.undigested == kilogram
  expect farm.read_standing(1).oxygen == stands(6.5, 60)
    and verdict_for(farm, 1) is not :withheld(_)
}

test "a reading of ammonia is judged as free ammonia at the pH of the moment" {
  var farm = demo_farm()
  _ = farm.measure([in_tank(0, tank_ammonia, 1.4)], 600)
  farm.advance(300)
  expect farm.read_tank(0).water.ammonia < 0.1 and verdict_for(farm, 0) is not :withheld(_)
  farm.set_conditions(Conditions { ..demo_plan().conditions, ph: 7.7 })
  expect verdict_for(farm, 0) == :withheld(:free_ammonia)
}

test "a reading of any waste withholds only its own tank's meal, once the model has cleared" {
  (kind, mg_per_l, verdict) = each(
    (tank_ammonia, 1.6, Verdict.withheld(:ammonia)),
    (tank_nitrite, 0.9, Verdict.withheld(:nitrite)),
    (tank_nitrate, 201.0, Verdict.withheld(:nitrate)),
    (tank_nitrate, 200.0, Verdict.in_full),
  )

  var farm = demo_farm()
  _ = farm.measure([in_tank(0, kind, mg_per_l)], 600)
  farm.advance(300)
  rations = farm.rations([kilogram, kilogram, 0])
  expect rations[0].verdict == verdict and rations[1] == full(kilogram)
}

test "a reading that's just beyond a limit withholds the meal, even if the model rounds it away" {
  var farm = demo_farm()
  _ = farm.measure([in_tank(0, tank_nitrite, 0.800_000_001)], 60)
  expect farm.read_tank(0).water.nitrite == 0.8 and verdict_for(farm, 0) == :withheld(:nitrite)
}

test "a good reading doesn't excuse water that has since gone bad, and the first measure is named" {
  var farm = demo_farm()
  farm.set_pump(0, false)
  _ = farm.measure([in_tank(0, tank_oxygen, 9.0)], 600)
  farm.advance(90)
  expect verdict_for(farm, 0) == :withheld(:oxygen)
  _ = farm.measure([in_tank(0, tank_nitrite, 2.0)], 600)
  expect verdict_for(farm, 0) == :withheld(:oxygen)

  // Now it's the reading that has the earlier measure.
  _ = farm.measure([in_tank(0, tank_oxygen, 5.0)], 600)
  farm.set_pump(0, true)
  farm.advance(60)
  _ = farm.measure([in_tank(0, tank_nitrite, 2.0)], 0)
  expect farm.read_tank(0).water.oxygen > 6.0 and verdict_for(farm, 0) == :withheld(:oxygen)
}

fn reserve_of(farm: Farm, tank: Int) -> Reserve { farm.minutes_available([0, 1], 1440)[tank] }

test "a tank has no minutes while a reading is beyond a danger limit" {
  var farm = demo_farm()
  _ = farm.measure([in_tank(0, tank_oxygen, 2.5)], 60)
  farm.advance(30)
  expect farm.read_tank(0).water.oxygen.is_near(7.1, 0.05)
  expect reserve_of(farm, 0) == suffocates(0)
  expect farm.minutes_available([], 0)[0] == suffocates(0)
  farm.advance(30)
  expect reserve_of(farm, 0) == suffocates(141)
}

test "the first measure in danger is named, whether it's in the model or a reading" {
  var farm = demo_farm()
  _ = farm.measure([in_tank(0, tank_nitrite, 6.0), in_tank(0, tank_ammonia, 9.0)], 600)
  farm.advance(120)
  _ = farm.measure([in_tank(0, tank_nitrate, 500.0)], 0)
  expect reserve_of(farm, 0) == Reserve { minutes: 0, runs_out: :nitrite }
  farm.set_conditions(Conditions { ..demo_plan().conditions, ph: 7.9 })
  expect reserve_of(farm, 0) == Reserve { minutes: 0, runs_out: :free_ammonia }
  _ = farm.measure([in_tank(0, tank_oxygen, 2.0)], 0)
  expect reserve_of(farm, 0) == suffocates(0)
}

test "a dangerous reading costs an empty tank no minutes, until fish are put in it" {
  var farm = demo_farm()
  _ = farm.measure([in_tank(2, tank_oxygen, 3.5)], 600)
  farm.advance(60)
  expect reserve_of(farm, 2) == lasts(1440)

  // That's enough oxygen for large fish, and not for small ones.
  farm.move_fish(0, 2, 1)
  expect reserve_of(farm, 2) == lasts(1440)
  farm.move_fish(1, 2, 1000)
  expect reserve_of(farm, 2) == suffocates(0)
}

test "a reading in danger cuts no other tank's meal, and one short of danger cuts no minutes" {
  var farm = demo_farm(), unread = demo_farm()
  list = [in_tank(0, tank_oxygen, 3.0), in_tank(1, tank_nitrite, 3.1)]
  _ = farm.measure(list, 600)
  _ = unread.measure(list, 0)
  farm.advance(300)
  unread.advance(300)
  expect reserve_of(farm, 0) == reserve_of(unread, 0) and reserve_of(farm, 0).minutes > 0

  farm.move_fish(0, 2, 200)
  expect reserve_of(farm, 1).minutes == 0 and verdict_for(farm, 2) == :in_full
}

test "the forecast doesn't judge a reading by the size that the fish will grow to" {
  var plan = demo_plan()
  plan.tanks[1].fish.grams_each = 199.99
  plan.tolerances[1].danger.max_nitrate = 250.0
  var farm = Farm(plan)
  _ = farm.feed([0, kilogram, 0])
  _ = farm.measure([in_tank(1, tank_nitrate, 260.0)], 600)
  expect farm.minutes_available([], 600)[1] == lasts(600)
  farm.advance(300)
  expect farm.read_tank(1).water.nitrate < 250.0
  expect farm.minutes_available([], 600)[1] == Reserve { minutes: 0, runs_out: :nitrate }
}

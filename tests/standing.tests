// How long readings stand, and what they do to meals and minutes.

import /src/measurement {
  filter_nitrate, filter_oxygen, mean_weight, tank_ammonia, tank_nitrate, tank_nitrite, tank_oxygen,
}
import /src/standing { Standing, StandingReading }
import ./demo_farm { demo_farm, in_filter, in_tank }

fn stands(mg_per_l: F64, minutes_left: Int) -> StandingReading? {
  StandingReading { mg_per_l, minutes_left }
}

test "each reading stands for its own minutes, in its own tank" {
  var farm = demo_farm()
  _ = farm.measure([in_tank(1, tank_oxygen, 8.0), in_tank(1, tank_nitrite, 0.2)], 10)
  farm.advance(4)
  _ = farm.measure([in_tank(1, tank_ammonia, 0.1), in_tank(1, tank_nitrate, 40.0)], 30)
  farm.advance(5)
  later = Standing { ammonia: stands(0.1, 25), nitrate: stands(40.0, 25) }
  expect farm.read_standing(1)
    == Standing { ..later, oxygen: stands(8.0, 1), nitrite: stands(0.2, 1) }
  expect farm.read_standing(0) == Standing {} and farm.read_standing(2) == Standing {}

  farm.advance(1)
  expect farm.read_standing(1) == Standing { ammonia: stands(0.1, 24), nitrate: stands(40.0, 24) }
  farm.advance(each(24, 25, 1000))
  expect farm.read_standing(1) == Standing {}
  expect farm.read_standing(3) fails :no_such_tank(3)
}

test "a later call replaces a reading, even with a better one or for fewer minutes" {
  var farm = demo_farm()
  _ = farm.measure([in_tank(0, tank_oxygen, 5.0), in_tank(0, tank_nitrite, 2.0)], 600)
  _ = farm.measure([in_tank(0, tank_oxygen, 8.0)], 5)
  expect farm.read_standing(0) == Standing { oxygen: stands(8.0, 5), nitrite: stands(2.0, 600) }
  _ = farm.measure([in_tank(0, tank_nitrite, 3.0)], 0)
  expect farm.read_standing(0) == Standing { oxygen: stands(8.0, 5) }
}

test "only readings of a tank's water stand" {
  var farm = demo_farm()
  list = [in_filter(each(filter_oxygen..=filter_nitrate), 2.0), in_tank(0, mean_weight, 2.0)]
  _ = farm.measure(list, 60)
  expect farm.read_standing(0) == Standing {}
}

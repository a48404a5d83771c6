// Promises that take more than one call to state. Each function makes the calls that a C program
// would, and is proved for every farm. None of them is exported. They look up a tank's limits from
// what `read_tank` reports, as that program would, and so don't use `for_fish_in`.

part of sturgeon

// If I'm told that a tank has so many minutes without some pumps, and I stop them and wait no
// longer than that, its fish are safe. If I was given a cause too, they aren't a minute later. A
// tank with no minutes may be in danger already, or have a reading that says so, which
// `comes_true` covers.
pub fn the_minutes_come_true(farm: Farm, stopped: [Int], horizon: Int, tank: Int, wait: Int) -> Bool
    fails Problem {
  claim if horizon >= 0
      and farm.has_pumps(stopped)
      and farm.has_tank(tank)
      and 0 <= wait <= max_minutes {
    succeeds and result
  }

  reserve = farm.minutes_available(stopped, horizon).get(tank) else fail :no_such_tank(tank)
  if reserve.minutes == 0 { return true }

  var later = copy farm
  for done, pump in stopped {
    invariant later.is_stopped_from(farm, stopped[..done])

    later.set_pump(pump, is_running: false)
  }

  prove identical(later.pumps, farm.without(stopped).pumps)
  prove identical(later.circuit.tanks, farm.without(stopped).circuit.tanks)
  prove identical(later.circuit, farm.without(stopped).circuit)
  later.advance(wait)
  reading = later.read_tank(tank)
  danger = farm.tolerances.row_for(reading.grams_each).danger
  is_safe = reading.fish == 0 or danger.breach(reading.water) is none

  if wait <= reserve.minutes { return is_safe }
  if wait - 1 == reserve.minutes and reserve.runs_out is not none { return not is_safe }
  true
}

// If any of my measurements of a tank's water is beyond the feeding limits for the fish that it has
// at mealtime, no feed goes in before the minutes have passed, whatever the model says by then.
pub fn a_bad_reading_stops_the_meal(
  farm: Farm,
  measurements: [Measurement],
  minutes: Int,
  wait: Int,
  wanted: [Int],
  which: Size,
) -> Bool fails Problem {
  proved require which < measurements.size and wait < minutes

  claim if succeeds { result }

  var later = copy farm
  _ = later.measure(measurements, minutes)
  later.advance(wait)

  given = measurements[which]
  some(:tank_water(at, substance)) = subject_of(given.kind, given.tank) else return true
  before = later.read_tank(at)
  limits = farm.tolerances.row_for(before.grams_each).feeding
  is_bad = match substance {
    :oxygen => given.value < limits.min_oxygen
    :ammonia => given.value > limits.max_ammonia
    :nitrite => given.value > limits.max_nitrite
    :nitrate => given.value > limits.max_nitrate
  }

  _ = later.feed(wanted)
  not is_bad or later.read_tank(at).undigested == before.undigested
}

// A tank has the air that I gave it until just those minutes have passed, and then the plan's,
// however I split the time, and whatever change was in force before.
pub fn the_air_comes_back(
  farm: Farm,
  tank: Int,
  per_hour: F64,
  minutes: Int,
  waits: [Int],
) -> Aeration fails Problem {
  claim if succeeds {
    if waits.sum() < minutes {
      identical(result.per_hour, per_hour) and result.minutes_left == minutes - waits.sum()
    } else {
      identical(result.per_hour, farm.circuit.planned_aeration(tank)) and result.minutes_left == 0
    }
  }

  var later = copy farm
  later.set_aeration(tank, per_hour, minutes)
  spec changed = later.circuit
  for done, wait in waits {
    invariant waits[..done].sum() >= 0 and later.circuit.has_air_after(changed, waits[..done].sum())

    later.advance(wait)
  }

  later.read_aeration(tank)
}

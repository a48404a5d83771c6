// Looks ahead by stepping a copy of the circuit, so that a forecast is just what the farm would do
// if nobody touched it.

import ./circuit { Circuit }
import ./climate { Climate }
import ./tank { Tank }
import ./tolerance { Measure, Tolerances }
import ./water { Quality }

// How long a tank's water stays within its danger limits.
pub data Reserve {
  // This is rounded down, and is 0 if the fish are in danger already.
  minutes: Int,
  // What goes beyond its limit then. It's none if the tank has no fish, or outlasts the forecast.
  runs_out: Measure?,
}

// Returns each tank's reserve, looking no further ahead than `horizon` minutes.
pub fn reserves(take circuit: Circuit, tolerances: Tolerances, horizon: Int) -> List<Reserve> {
  proved require horizon >= 0

  claim result.size == old circuit.tanks.size
  claim every reserve in result { 0 <= reserve.minutes <= horizon }

  var found = List.filled(circuit.tanks.size, Reserve { minutes: horizon, runs_out: none })
  for minute in 0..=horizon {
    if minute > 0 { circuit.step() }

    var is_any_left = false
    for at, tank in circuit.tanks {
      if tank.stock.count == 0 or found[at].runs_out is not none { continue }

      if danger_in(tank, tolerances, circuit.climate) is some(measure) {
        found[at] = Reserve { minutes: max(minute - 1, 0), runs_out: measure }
      } else {
        is_any_left = true
      }
    }

    if not is_any_left { break }
  }

  found
}

fn danger_in(tank: Tank, tolerances: Tolerances, climate: Climate) -> Measure? {
  tolerances.row_for(tank.stock.grams_each).danger.breach(tank.water.quality(climate))
}

// Returns the worst that each measure gets in each tank, from now until `minutes` have passed.
pub fn worst_water(take circuit: Circuit, minutes: Int) -> List<Quality> {
  claim result.size == old circuit.tanks.size

  var worst = circuit.tanks.map(tank => tank.water.quality(circuit.climate))
  for _ in 0..minutes {
    circuit.step()
    for at, tank in circuit.tanks {
      worst[at] = worst[at].worst_with(tank.water.quality(circuit.climate))
    }
  }

  worst
}

// Looks ahead by stepping a copy of the circuit, so that a forecast is just what the farm would do
// if nobody touched it.

import ./circuit { Circuit }
import ./standing { Standing }
import ./tank { Tank }
import ./tolerance { Limits, Measure, Scope, Tolerances, is_within, is_within_for }
import ./water { Quality }

// How long a tank's water stays within its danger limits.
pub data Reserve {
  // This is rounded down, and is 0 if the modelled water or a standing reading is beyond them
  // already.
  minutes: Int,
  // What goes beyond its limit then. It's none if the tank has no fish, or outlasts the forecast.
  runs_out: Measure?,
}

// Says that a tank has no fish, or that its water is within the danger limits for their size.
pub spec fn is_safe(circuit: Circuit, at: Int, tolerances: Tolerances) -> Bool {
  0 <= at < circuit.tanks.size and {
    tank = circuit.tanks[at]
    if tolerances.for_fish_in(tank) is some(row) {
      is_within(tank.water.quality(circuit.climate), row.danger)
    }
  }
}

// Says that a tank has no fish, or that its standing readings are within their danger limits.
spec fn reads_safe(
  circuit: Circuit,
  standing: [Standing],
  at: Int,
  tolerances: Tolerances,
) -> Bool {
  0 <= at < circuit.tanks.size == standing.size and {
    if tolerances.for_fish_in(circuit.tanks[at]) is some(row) {
      standing[at].keeps_to(row.danger, circuit.climate)
    }
  }
}

// Says that a reserve is just what waiting would show, unless a reading shows danger now.
pub spec fn comes_true(
  reserve: Reserve,
  circuit: Circuit,
  standing: [Standing],
  at: Int,
  tolerances: Tolerances,
  horizon: Int,
) -> Bool {
  if not is_safe(circuit.after(0), at, tolerances)
      or not reads_safe(circuit, standing, at, tolerances) {
    return reserve.minutes == 0 and reserve.runs_out is not none
  }

  lasts = every minute in 0..=reserve.minutes { is_safe(circuit.after(minute), at, tolerances) }
  if reserve.runs_out is none { return lasts and reserve.minutes == horizon }
  lasts
    and 0 <= reserve.minutes < horizon
    and not is_safe(circuit.after(reserve.minutes + 1), at, tolerances)
}

// Returns each tank's reserve, looking no further ahead than `horizon` minutes.
pub fn reserves(
  take circuit: Circuit,
  standing: [Standing],
  tolerances: Tolerances,
  horizon: Int,
) -> List<Reserve> {
  proved require horizon >= 0 and standing.size == circuit.tanks.size

  claim result.size == old circuit.tanks.size
  claim every reserve in result { 0 <= reserve.minutes <= horizon }
  claim every at, reserve in result {
    comes_true(reserve, old circuit, standing, at, tolerances, horizon)
  }

  // The readings are judged only here, and don't enter the forecast.
  var found = List.filled_by(circuit.tanks.size, at => {
    tank = circuit.tanks[at]
    row = tolerances.for_fish_in(tank) else return Reserve { minutes: horizon, runs_out: none }
    water = standing[at].worst_with(tank.water.quality(circuit.climate), circuit.climate)
    runs_out = row.danger.breach(water)
    Reserve { minutes: if runs_out is none { horizon } else { 0 }, runs_out }
  })

  for minute in 0..=horizon {
    invariant identical(circuit, (old circuit).after(minute - 1))
    invariant every at, reserve in found {
      is_true_so_far(reserve, old circuit, standing, at, tolerances, horizon, minute)
    }

    if minute > 0 { circuit.step() }
    prove identical(circuit, (old circuit).after(minute))

    var is_any_left = false
    for at, tank in circuit.tanks {
      invariant every other, reserve in found {
        is_true_so_far(
          reserve,
          old circuit,
          standing,
          other,
          tolerances,
          horizon,
          if other < at { minute + 1 } else { minute },
        )
      }

      invariant is_any_left or every other in 0..at {
        circuit.tanks[other].stock.count == 0 or found[other].runs_out is not none
      }

      if found[at].runs_out is not none { continue }

      row = tolerances.for_fish_in(tank) else continue
      if row.danger.breach(tank.water.quality(circuit.climate)) is some(measure) {
        found[at] = Reserve { minutes: max(minute - 1, 0), runs_out: measure }
      } else {
        is_any_left = true
      }
    }

    if not is_any_left { break }
  }

  found
}

// Says that a reserve is right as far as the minutes before `now` can show.
spec fn is_true_so_far(
  reserve: Reserve,
  circuit: Circuit,
  standing: [Standing],
  at: Int,
  tolerances: Tolerances,
  horizon: Int,
  now: Int,
) -> Bool {
  if reserve.runs_out is not none {
    return comes_true(reserve, circuit, standing, at, tolerances, horizon)
  }

  reserve.minutes == horizon
    and reads_safe(circuit, standing, at, tolerances)
    and every minute in 0..now { is_safe(circuit.after(minute), at, tolerances) }
}

// Says that a tank has no fish, or that one measure is within the danger limit for their size.
spec fn is_safe_from(measure: Measure, circuit: Circuit, at: Int, tolerances: Tolerances) -> Bool {
  0 <= at < circuit.tanks.size and {
    tank = circuit.tanks[at]
    if tolerances.for_fish_in(tank) is some(row) {
      row.danger.admits(tank.water.quality(circuit.climate), measure)
    }
  }
}

// Says that now, and in each of the next `minutes`, a tank's fish are safe in `fed` from all that
// they're safe from in `unfed`.
pub spec fn is_as_safe(
  fed: Circuit,
  unfed: Circuit,
  at: Int,
  tolerances: Tolerances,
  minutes: Int,
) -> Bool {
  every minute in 0..=minutes {
    every measure: Measure {
      if is_safe_from(measure, unfed.after(minute), at, tolerances) {
        is_safe_from(measure, fed.after(minute), at, tolerances)
      }
    }
  }
}

// Steps the two circuits side by side. For each tank, it returns the first measure that endangers
// its fish in `fed`, at a minute when it doesn't in `unfed`.
pub fn added_dangers(
  take fed: Circuit,
  take unfed: Circuit,
  tolerances: Tolerances,
  minutes: Int,
) -> List<Measure?> {
  proved require fed.tanks.size == unfed.tanks.size

  claim result.size == old fed.tanks.size
  claim every at, danger in result {
    (danger is none) == is_as_safe(old fed, old unfed, at, tolerances, minutes)
  }

  var found = List<Measure?>.filled(fed.tanks.size, none)
  for minute in 0..=minutes {
    invariant every at, danger in found {
      (danger is none) == is_as_safe(old fed, old unfed, at, tolerances, minute - 1)
    }

    if minute > 0 {
      fed.step()
      unfed.step()
    }

    prove identical(fed, (old fed).after(minute)) and identical(unfed, (old unfed).after(minute))
    for at, edit danger in found {
      if danger is none { danger = added_danger(fed, unfed, at, tolerances) }
    }
  }

  found
}

fn added_danger(fed: Circuit, unfed: Circuit, at: Size, tolerances: Tolerances) -> Measure? {
  proved require at < fed.tanks.size and at < unfed.tanks.size

  claim (result is none) == every measure: Measure {
    if is_safe_from(measure, unfed, at, tolerances) { is_safe_from(measure, fed, at, tolerances) }
  }

  danger = (try tolerances.for_fish_in(fed.tanks[at])).danger
  water = fed.tanks[at].water.quality(fed.climate)
  if danger.breach(water) is none { return none }

  // Without the meals, the fish may not have grown into the same row.
  unfed_row = tolerances.for_fish_in(unfed.tanks[at])
  unfed_water = unfed.tanks[at].water.quality(unfed.climate)
  Measure.all.first_where(measure => {
    is_so_anyway = unfed_row is some(row) and not row.danger.admits(unfed_water, measure)
    not danger.admits(water, measure) and not is_so_anyway
  })
}

// Says that a tank's water is within some limits now, and in each of the next `minutes`.
pub spec fn stays_within(
  circuit: Circuit,
  at: Int,
  limits: Limits,
  minutes: Int,
  scope: Scope,
) -> Bool {
  0 <= at < circuit.tanks.size and every minute in 0..=max(minutes, 0) {
    later = circuit.after(minute)
    is_within_for(later.tanks[at].water.quality(later.climate), limits, scope)
  }
}

// Says that a tank's water in `fed` stays within the limits, or else gets no worse than its worst
// in `unfed`. That is, wherever a line is drawn at the limits or past them, if the tank would have
// kept to it for these minutes, it still does.
pub spec fn stays_within_or_no_worse(
  fed: Circuit,
  unfed: Circuit,
  at: Int,
  limits: Limits,
  minutes: Int,
  scope: Scope,
) -> Bool {
  every line: Limits {
    if line.is_no_stricter_than(limits) and stays_within(unfed, at, line, minutes, scope) {
      stays_within(fed, at, line, minutes, scope)
    }
  }
}

// Says that this is a tank's worst water, so that it's within just the limits that the tank stays
// within.
pub spec fn is_worst_water(water: Quality, circuit: Circuit, at: Int, minutes: Int) -> Bool {
  every limits: Limits {
    every scope: Scope {
      is_within_for(water, limits, scope) == stays_within(circuit, at, limits, minutes, scope)
    }
  }
}

pub spec fn are_worst_waters(worst: [Quality], circuit: Circuit, minutes: Int) -> Bool {
  worst.size == circuit.tanks.size
    and every at, water in worst { is_worst_water(water, circuit, at, minutes) }
}

// Returns the worst that each measure gets in each tank, from now until `minutes` have passed.
pub fn worst_water(take circuit: Circuit, minutes: Int) -> List<Quality> {
  claim are_worst_waters(result, old circuit, minutes)

  var worst = circuit.tanks.map(tank => tank.water.quality(circuit.climate))
  for minute in 0..minutes {
    invariant identical(circuit, (old circuit).after(minute))
    invariant are_worst_waters(worst, old circuit, minute)

    circuit.step()
    prove identical(circuit, (old circuit).after(minute + 1))
    for at, tank in circuit.tanks {
      invariant every other, water in worst {
        is_worst_water(water, old circuit, other, if other < at { minute + 1 } else { minute })
      }

      worst[at] = worst[at].worst_with(tank.water.quality(circuit.climate))
    }
  }

  worst
}

// Tries a round out for the look-ahead, and says which meals have to be cut, and why.

import ../circuit { Circuit }
import ../outlook { added_dangers, are_worst_waters, stays_within_or_no_worse, worst_water }
import ../problem { Problem }
import ../rations { Cause, Ration, can_eat, served, total }
import ../tolerance { Limits, Scope, Tolerance, Tolerances, is_within }
import ../water { Quality }
import ./rules { are_harmless, pass_every_rule }

// Tries out some rations, and returns the reason to cut each one, if it has any.
pub fn find_objections(
  circuit: Circuit,
  tolerances: Tolerances,
  rations: [Ration],
  look_ahead_minutes: Int,
) -> List<Cause?> fails Problem {
  proved require can_eat(circuit.tanks, rations)

  claim fails == (total(rations) > circuit.room_in_books())
  claim if succeeds { result.size == rations.size }
  claim if succeeds and are_unopposed(rations, result) {
    pass_every_rule(rations, circuit, served(circuit, rations), tolerances, look_ahead_minutes)
  }

  claim if succeeds and are_harmless(rations, circuit, tolerances, look_ahead_minutes) {
    result.all(objection => objection is none)
  }

  // With nothing to serve, there's nothing to forecast.
  if rations.all(ration => ration.micrograms == 0) { return List.filled(rations.size, none) }

  fed = served(circuit, rations)
  worst = worst_water(fed, look_ahead_minutes)
  own = List.filled_by(rations.size, at => {
    limits = (try tolerances.for_fish_in(circuit.tanks[at])).feeding
    if rations[at].micrograms == 0 { return none }
    some(Cause.water(try limits.breach(worst[at])))
  })

  // Every meal adds to the nitrite and nitrate that all the tanks share, so all are cut together.
  if find_worsened(:shared_waste, circuit, tolerances, rations, fed, worst, look_ahead_minutes)
      is some(at) {
    return own.map(objection => some(objection else Cause.other_tank(at)))
  }

  // Otherwise a tank that can't take its own meal is cut first, since that may be all that's wrong.
  if own.any(objection => objection is not none) { return own }

  // A tank that's fed and keeps to its feeding limits can still be in danger, if its fish grow into
  // stricter ones. That too is its own meal's doing.
  dangers = added_dangers(fed, circuit, tolerances, look_ahead_minutes)
  outgrown = List.filled_by(rations.size, at => {
    if rations[at].micrograms == 0 { return none }
    some(Cause.water(try dangers[at]))
  })

  if outgrown.any(objection => objection is not none) { return outgrown }

  endangered = dangers.find_where(danger => danger is not none)
    else find_worsened(:danger, circuit, tolerances, rations, fed, worst, look_ahead_minutes)
  List.filled(rations.size, endangered.map(at => Cause.other_tank(at)))
}

pub spec fn are_unopposed(rations: [Ration], objections: [Cause?]) -> Bool {
  rations.size <= objections.size
    and every at, ration in rations { ration.micrograms == 0 or objections[at] is none }
}

// The limits that protect a tank's fish from the whole round, whether or not they're being fed.
table Protection | scope: Scope {
  shared_waste   | :shared_waste
  danger         | :every_measure
}

fn Protection.limits_in(self, row: Tolerance) -> Limits {
  match self {
    :shared_waste => row.feeding
    :danger => row.danger
  }
}

// Returns the first tank that the meals would take beyond these limits. One that gets no feed
// counts only if they'd take it past the worst that it would have reached. But then the least that
// they add counts, so one tank in trouble can stop every meal.
fn find_worsened(
  protection: Protection,
  circuit: Circuit,
  tolerances: Tolerances,
  rations: [Ration],
  fed: Circuit,
  worst_if_fed: [Quality],
  look_ahead_minutes: Int,
) -> Size? {
  proved require worst_if_fed.size == rations.size == circuit.tanks.size
  proved require are_worst_waters(worst_if_fed, fed, look_ahead_minutes)

  claim if result is none {
    every at, tank in circuit.tanks {
      if tolerances.for_fish_in(tank) is some(row) {
        stays_within_or_no_worse(
          fed,
          circuit,
          at,
          protection.limits_in(row),
          look_ahead_minutes,
          protection.scope,
        )
      }
    }
  }

  claim if result is some(at) {
    at < circuit.tanks.size
      and tolerances.for_fish_in(circuit.tanks[at]) is some(row)
      and not is_within(worst_if_fed[at], protection.limits_in(row))
  }

  var worst_if_unfed: List<Quality>? = none
  for at, tank in circuit.tanks {
    invariant if worst_if_unfed is some(known) {
      are_worst_waters(known, circuit, look_ahead_minutes)
    }

    invariant every other, earlier in circuit.tanks[..at] {
      if tolerances.for_fish_in(earlier) is some(row) {
        stays_within_or_no_worse(
          fed,
          circuit,
          other,
          protection.limits_in(row),
          look_ahead_minutes,
          protection.scope,
        )
      }
    }

    limits = protection.limits_in(tolerances.for_fish_in(tank) else continue)
    if limits.admits_all(worst_if_fed[at], protection.scope) { continue }
    if rations[at].micrograms > 0 { return at }

    // Water that never gets worse than it is now needs no second forecast.
    now = tank.water.quality(circuit.climate)
    prove identical(now, circuit.after(0).tanks[at].water.quality(circuit.after(0).climate))
    if limits.loosened_for(now).admits_all(worst_if_fed[at], protection.scope) { continue }

    unfed = worst_if_unfed.take() else worst_water(circuit, look_ahead_minutes)
    if not limits.loosened_for(unfed[at]).admits_all(worst_if_fed[at], protection.scope) {
      return at
    }

    worst_if_unfed = unfed
  }

  none
}

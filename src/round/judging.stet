// Tries a round out for the look-ahead, and says which meals have to be cut, and why.

import ../circuit { Circuit }
import ../outlook { added_dangers, are_worst_waters, stays_within_or_no_worse, worst_water }
import ../problem { Problem }
import ../rations { Cause, Ration, can_eat, served, total }
import ../tolerance { Limits, Measure, Scope, Tolerance, is_within }
import ../water { Quality }
import ./look_ahead { LookAhead }
import ./rules { are_harmless, pass_every_rule }

// Tries out some rations, and returns the reason to cut each one, if it has any.
pub fn find_objections(edit ahead: LookAhead, rations: [Ration]) -> List<Cause?> fails Problem {
  proved require can_eat(ahead.circuit.tanks, rations)

  claim fails == (total(rations) > ahead.circuit.room_in_books())
  claim if succeeds { result.size == rations.size }
  claim if succeeds and are_unopposed(rations, result) {
    pass_every_rule(
      rations,
      ahead.circuit,
      served(ahead.circuit, rations),
      ahead.tolerances,
      ahead.minutes,
    )
  }

  claim if succeeds and are_harmless(rations, ahead.circuit, ahead.tolerances, ahead.minutes) {
    result.all(objection => objection is none)
  }

  // With nothing to serve, there's nothing to forecast.
  if rations.all(ration => ration.micrograms == 0) { return List.filled(rations.size, none) }

  fed = served(ahead.circuit, rations)
  worst = worst_water(fed, ahead.minutes)
  own = List.filled_by(rations.size, at => {
    limits = (try ahead.tolerances.for_fish_in(ahead.circuit.tanks[at])).feeding
    if rations[at].micrograms == 0 { return none }
    some(Cause.water(try limits.breach(worst[at])))
  })

  // Every meal adds to the nitrite and nitrate that all the tanks share, so all are cut together.
  if find_worsened(edit ahead, :shared_waste, rations, fed, worst) is some(at) {
    return own.map(objection => some(objection else Cause.other_tank(at)))
  }

  // Otherwise a tank that can't take its own meal is cut first, since that may be all that's wrong.
  if own.any(objection => objection is not none) { return own }

  // A tank that's fed and keeps to its feeding limits can still be in danger, if its fish grow into
  // stricter ones. That too is its own meal's doing.
  dangers = added_dangers(fed, ahead.circuit, ahead.tolerances, ahead.minutes)
  outgrown = List.filled_by(rations.size, at => {
    if rations[at].micrograms == 0 { return none }
    some(Cause.water(try dangers[at]))
  })

  if outgrown.any(objection => objection is not none) { return outgrown }

  endangered = dangers.find_where(danger => danger is not none)
    else find_worsened(edit ahead, :danger, rations, fed, worst)
  List.filled(rations.size, endangered.map(at => Cause.other_tank(at)))
}

pub spec fn are_unopposed(rations: [Ration], objections: [Cause?]) -> Bool {
  rations.size <= objections.size
    and every at, ration in rations { ration.micrograms == 0 or objections[at] is none }
}

// The limits that protect a tank's fish from the whole round, whether or not they're being fed.
table Protection | scope: Scope {
  shared_waste   | :shared_waste
  danger         | :every_measure
}

fn Protection.limits_in(self, row: Tolerance) -> Limits {
  match self {
    :shared_waste => row.feeding
    :danger => row.danger
  }
}

spec fn Protection.holds_for(self, at: Int, ahead: LookAhead, fed: Circuit) -> Bool {
  0 <= at < ahead.circuit.tanks.size
    and if ahead.tolerances.for_fish_in(ahead.circuit.tanks[at]) is some(row) {
      stays_within_or_no_worse(fed, ahead.circuit, at, @limits_in(row), ahead.minutes, @scope)
    }
}

// Returns the first tank that the meals would take beyond these limits. One that gets no feed
// counts only if they'd take it past the worst that it would have reached. But then the least that
// they add counts, so one tank in trouble can stop every meal.
fn find_worsened(
  edit ahead: LookAhead,
  protection: Protection,
  rations: [Ration],
  fed: Circuit,
  worst_if_fed: [Quality],
) -> Size? {
  proved require worst_if_fed.size == rations.size == ahead.circuit.tanks.size
  proved require are_worst_waters(worst_if_fed, fed, ahead.minutes)

  claim if result is none {
    every at in 0..rations.size { protection.holds_for(at, ahead, fed) }
  }

  claim if result is some(at) {
    at < rations.size
      and ahead.tolerances.for_fish_in(ahead.circuit.tanks[at]) is some(row)
      and not is_within(worst_if_fed[at], protection.limits_in(row))
  }

  circuit = ahead.circuit
  for at, worst in worst_if_fed {
    invariant every earlier in 0..at { protection.holds_for(earlier, ahead, fed) }

    limits = protection.limits_in(ahead.tolerances.for_fish_in(circuit.tanks[at]) else continue)
    if limits.admits_all(worst, protection.scope) { continue }
    if rations[at].micrograms > 0 { return at }

    // Water that never gets worse than it is now needs no second forecast.
    now = circuit.tanks[at].water.quality(circuit.climate)
    prove identical(now, circuit.after(0).tanks[at].water.quality(circuit.after(0).climate))
    if limits.loosened_for(now).admits_all(worst, protection.scope) { continue }

    anyway = ahead.worst_if_unfed(at)
    if not limits.loosened_for(anyway).admits_all(worst, protection.scope) { return at }
  }

  none
}

// Tries a round out for the look-ahead, and says which meals have to be cut, and why.

import ../circuit { Circuit }
import ../outlook { added_dangers, are_worst_waters, stays_within_or_no_worse, worst_water }
import ../problem { Problem }
import ../rations { Cause, Ration, can_eat, served, total }
import ../tolerance { Limits, Measure, Scope, Tolerance, is_within }
import ../water { Quality }
import ./look_ahead { LookAhead }
import ./rules { are_harmless, pass_every_rule }

// Tries out some rations, and returns the reason to cut each one, if it has any. Only a tank that's
// being fed has one.
pub fn find_objections(edit ahead: LookAhead, rations: [Ration]) -> List<Cause?> fails Problem {
  proved require can_eat(ahead.circuit.tanks, rations)

  claim fails == (total(rations) > ahead.circuit.room_in_books())
  claim if succeeds { result.size == rations.size }
  claim if succeeds and are_unopposed(rations, result) {
    pass_look_ahead(rations, served(ahead.circuit, rations), ahead)
  }

  claim if succeeds and are_harmless(rations, ahead.circuit, ahead.tolerances, ahead.minutes) {
    result.all(objection => objection is none)
  }

  // With nothing to serve, there's nothing to forecast.
  if rations.all(ration => ration.micrograms == 0) { return List.filled(rations.size, none) }

  fed = served(ahead.circuit, rations)
  worst = worst_water(fed, ahead.minutes)

  // The feeding limits come first, since a cut for those may be all that's needed.
  objections = feeding_objections(edit ahead, rations, fed, worst)
  if objections.any(objection => objection is not none) { return objections }
  danger_objections(edit ahead, rations, fed, worst)
}

// Cuts a meal for any feeding limit that its own tank would pass. Every meal adds to the nitrite
// and nitrate that the tanks share, so if any tank has too much of those, all are cut together.
fn feeding_objections(
  edit ahead: LookAhead,
  rations: [Ration],
  fed: Circuit,
  worst: [Quality],
) -> List<Cause?> {
  proved require worst.size == rations.size == ahead.circuit.tanks.size
  proved require are_worst_waters(worst, fed, ahead.minutes)

  breaches = List.filled_by(worst.size, at => {
    (try ahead.tolerances.for_fish_in(ahead.circuit.tanks[at])).feeding.breach(worst[at])
  })

  crowded_out = find_worsened(edit ahead, :shared_waste, rations, proof_only(fed), worst)
  blame(rations, breaches, cut_all_for: crowded_out)
}

// Cuts every meal for a danger that the round would add to any tank. But a fed tank that keeps to
// its feeding limits is in danger only if its fish grow into stricter ones. That's its own meal's
// doing, so that meal alone is cut first.
fn danger_objections(
  edit ahead: LookAhead,
  rations: [Ration],
  take fed: Circuit,
  worst: [Quality],
) -> List<Cause?> {
  proved require worst.size == rations.size == ahead.circuit.tanks.size
  proved require are_worst_waters(worst, fed, ahead.minutes)

  // The forecast uses `fed` up rather than copy it, and after that only the proof needs it.
  spec just_fed = fed
  dangers = added_dangers(fed, ahead.circuit, ahead.tolerances, ahead.minutes)
  for at, danger in dangers {
    if danger is not none and rations[at].micrograms > 0 {
      return blame(rations, dangers, cut_all_for: none)
    }
  }

  endangered = dangers.find_where(danger => danger is not none)
    else find_worsened(edit ahead, :danger, rations, proof_only(just_fed), worst)
  blame(rations, dangers, cut_all_for: endangered)
}

// Gives each meal its reason: the measure that goes wrong in its own tank, or else the tank that
// they're all cut for.
fn blame(rations: [Ration], measures: [Measure?], cut_all_for: Size?) -> List<Cause?> {
  proved require measures.size == rations.size

  List.filled_by(rations.size, at => {
    if rations[at].micrograms == 0 { return none }
    measures[at].map(measure => Cause.water(measure))
      else cut_all_for.map(tank => Cause.other_tank(tank))
  })
}

// Says that the rations, which leave the circuit as `fed`, keep every rule of this look-ahead.
pub spec fn pass_look_ahead(rations: [Ration], fed: Circuit, ahead: LookAhead) -> Bool {
  pass_every_rule(rations, ahead.circuit, fed, ahead.tolerances, ahead.minutes)
}

pub spec fn are_unopposed(rations: [Ration], objections: [Cause?]) -> Bool {
  rations.size <= objections.size
    and every at, ration in rations { ration.micrograms == 0 or objections[at] is none }
}

// The limits that protect a tank's fish from the whole round, whether or not they're being fed.
table Protection | scope: Scope {
  shared_waste   | :shared_waste
  danger         | :every_measure
}

fn Protection.limits_in(self, row: Tolerance) -> read Limits {
  match self {
    :shared_waste => row.feeding
    :danger => row.danger
  }
}

spec fn Protection.holds_for(self, at: Int, ahead: LookAhead, fed: Circuit) -> Bool {
  0 <= at < ahead.circuit.tanks.size
    and if ahead.tolerances.for_fish_in(ahead.circuit.tanks[at]) is some(row) {
      stays_within_or_no_worse(fed, ahead.circuit, at, @limits_in(row), ahead.minutes, @scope)
    }
}

// Returns the first tank that the meals would take beyond these limits. One that gets no feed
// counts only if they'd take it past the worst that it would have reached. But then the least that
// they add counts, so one tank in trouble can stop every meal.
fn find_worsened(
  edit ahead: LookAhead,
  protection: Protection,
  rations: [Ration],
  fed: ProofOnly<Circuit>,
  worst_if_fed: [Quality],
) -> Size? {
  proved require worst_if_fed.size == rations.size == ahead.circuit.tanks.size
  proved require are_worst_waters(worst_if_fed, fed, ahead.minutes)

  claim if result is none {
    every at in 0..rations.size { protection.holds_for(at, ahead, fed) }
  }

  claim if result is some(at) {
    at < rations.size
      and ahead.tolerances.for_fish_in(ahead.circuit.tanks[at]) is some(row)
      and not is_within(worst_if_fed[at], protection.limits_in(row))
  }

  circuit = ahead.circuit
  for at, worst in worst_if_fed {
    invariant every earlier in 0..at { protection.holds_for(earlier, ahead, fed) }

    limits = protection.limits_in(ahead.tolerances.for_fish_in(circuit.tanks[at]) else continue)
    if limits.admits_all(worst, protection.scope) { continue }
    if rations[at].micrograms > 0 { return at }

    // Water that never gets worse than it is now needs no second forecast.
    now = circuit.tanks[at].water.quality(circuit.climate)
    prove identical(now, circuit.after(0).tanks[at].water.quality(circuit.after(0).climate))
    if limits.loosened_for(now).admits_all(worst, protection.scope) { continue }

    anyway = ahead.worst_if_unfed(at)
    if not limits.loosened_for(anyway).admits_all(worst, protection.scope) { return at }
  }

  none
}

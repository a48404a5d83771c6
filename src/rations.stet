// Decides how much of each meal to serve.

import ./amounts { Micrograms }
import ./circuit { Circuit }
import ./climate { Climate }
import ./outlook {
  added_dangers, are_worst_waters, is_as_safe, is_safe, stays_within, stays_within_or_no_worse,
  worst_water,
}
import ./problem { Problem }
import ./standing { Standing }
import ./tank { Tank }
import ./tolerance { Limits, Measure, Scope, Tolerance, Tolerances, is_within }
import ./water { Quality }

// Why a ration is the size that it is.
pub type Verdict =
  | in_full
  | no_fish
  // This measure is beyond its feeding limit now, in the modelled water or a standing reading, so
  // the tank gets nothing.
  | withheld(Measure)
  // The tank gets less than was wanted, and perhaps nothing.
  | trimmed(Cause)

// What more feed would have done.
pub type Cause =
  // It wouldn't have fitted in the fish.
  | appetite
  // It would have taken this measure beyond the tank's feeding limit.
  | water(Measure)
  // It would have taken this tank's nitrite or nitrate beyond the feeding limit, or endangered its
  // fish, through the water that they share.
  | other_tank(Int)

pub data Ration { micrograms: Micrograms, verdict: Verdict }

// Says that a tank has fish, and that its water and its standing readings are within their feeding
// limits.
pub spec fn is_fit_to_feed(
  tank: Tank,
  readings: Standing,
  tolerances: Tolerances,
  climate: Climate,
) -> Bool {
  tolerances.for_fish_in(tank) is some(row)
    and is_within(tank.water.quality(climate), row.feeding)
    and readings.keeps_to(row.feeding, climate)
}

// The most that a tank's fish have room for.
spec fn appetite_of(tank: Tank, tolerances: Tolerances) -> Int {
  if tolerances.for_fish_in(tank) is some(row) {
    tank.stock.appetite(row.full_gut_percent)
  } else {
    0
  }
}

// Says what holds of every ration, however it was trimmed.
spec fn is_allowed(
  ration: Ration,
  wanted: Int,
  tank: Tank,
  readings: Standing,
  tolerances: Tolerances,
  climate: Climate,
) -> Bool {
  is_fit = is_fit_to_feed(tank, readings, tolerances, climate)
  ration.micrograms <= wanted
    and ration.micrograms <= appetite_of(tank, tolerances)
    and (ration.micrograms == 0 or is_fit)
    and (ration.verdict is :no_fish) == (tank.stock.count == 0)
    and (ration.verdict is :withheld(_)) == (tank.stock.count > 0 and not is_fit)
    and (ration.verdict is :in_full) == (is_fit and ration.micrograms == wanted)
}

pub spec fn are_allowed(
  rations: [Ration],
  wanted: [Int],
  circuit: Circuit,
  standing: [Standing],
  tolerances: Tolerances,
) -> Bool {
  rations.size == wanted.size == circuit.tanks.size == standing.size
    and every at, ration in rations {
      is_allowed(ration, wanted[at], circuit.tanks[at], standing[at], tolerances, circuit.climate)
    }
}

// Says that each tank that's fed stays within its feeding limits for some minutes. `fed` is the
// circuit just after the meals were served.
pub spec fn keep_fed_tanks_within_limits(
  rations: [Ration],
  before: Circuit,
  fed: Circuit,
  tolerances: Tolerances,
  minutes: Int,
) -> Bool {
  rations.size == before.tanks.size and every at, tank in before.tanks {
    rations[at].micrograms == 0
      or (tolerances.for_fish_in(tank) is some(row)
        and stays_within(fed, at, row.feeding, minutes, :every_measure))
  }
}

// Says that the meals take no fish's nitrite or nitrate beyond their feeding limit, or past the
// worst that it would have reached anyway.
pub spec fn worsen_no_shared_waste(
  before: Circuit,
  fed: Circuit,
  tolerances: Tolerances,
  minutes: Int,
) -> Bool {
  every at, tank in before.tanks {
    if tolerances.for_fish_in(tank) is some(row) {
      stays_within_or_no_worse(fed, before, at, row.feeding, minutes, :shared_waste)
    }
  }
}

// Says that the meals take no measure beyond any fish's danger limit, or past the worst that it
// would have reached anyway.
pub spec fn worsen_no_danger(
  before: Circuit,
  fed: Circuit,
  tolerances: Tolerances,
  minutes: Int,
) -> Bool {
  every at, tank in before.tanks {
    if tolerances.for_fish_in(tank) is some(row) {
      stays_within_or_no_worse(fed, before, at, row.danger, minutes, :every_measure)
    }
  }
}

// Says that at none of these minutes are any fish in a danger that they wouldn't be in anyway.
pub spec fn add_no_minute_of_danger(
  before: Circuit,
  fed: Circuit,
  tolerances: Tolerances,
  minutes: Int,
) -> Bool {
  every at in 0..before.tanks.size { is_as_safe(fed, before, at, tolerances, minutes) }
}

// Says all that the look-ahead asks of a round that's served.
spec fn pass_every_rule(
  rations: [Ration],
  before: Circuit,
  fed: Circuit,
  tolerances: Tolerances,
  minutes: Int,
) -> Bool {
  keep_fed_tanks_within_limits(rations, before, fed, tolerances, minutes)
    and worsen_no_shared_waste(before, fed, tolerances, minutes)
    and worsen_no_danger(before, fed, tolerances, minutes)
    and add_no_minute_of_danger(before, fed, tolerances, minutes)
}

// Says that with these rations served, every tank with fish would stay within both its sets of
// limits for some minutes, and within the danger limits of any size that they grow to.
pub spec fn are_harmless(
  rations: [Ration],
  circuit: Circuit,
  tolerances: Tolerances,
  minutes: Int,
) -> Bool {
  can_eat(circuit.tanks, rations)
    and total(rations) <= circuit.room_in_books()
    and every at, tank in circuit.tanks {
      fed = served(circuit, rations)
      if tolerances.for_fish_in(tank) is some(row) {
        stays_within(fed, at, row.feeding, minutes, :every_measure)
          and stays_within(fed, at, row.danger, minutes, :every_measure)
          and every minute in 0..=minutes { is_safe(fed.after(minute), at, tolerances) }
      }
    }
}

// Says that each ration is all that was wanted, or else all that the fish have room for, unless its
// tank is empty or beyond its limits now.
pub spec fn are_untrimmed(
  rations: [Ration],
  wanted: [Int],
  circuit: Circuit,
  standing: [Standing],
  tolerances: Tolerances,
) -> Bool {
  are_allowed(rations, wanted, circuit, standing, tolerances) and every at, tank in circuit.tanks {
    if is_fit_to_feed(tank, standing[at], tolerances, circuit.climate) {
      rations[at].micrograms == min(wanted[at], appetite_of(tank, tolerances))
    }
  }
}

// Says that there's a meal for each tank, and that the books could count them all.
pub spec fn is_sensible(wanted: [Int], circuit: Circuit) -> Bool {
  wanted.size == circuit.tanks.size
    and wanted.all(meal => meal >= 0)
    and wanted.sum() <= circuit.room_in_books()
}

// Returns a ration for each tank, given the micrograms that are wanted for each. The whole round is
// tried out together, so a tank's place in the list doesn't give it first call on the filter.
pub fn decide(
  circuit: Circuit,
  standing: [Standing],
  tolerances: Tolerances,
  wanted: [Int],
  look_ahead_minutes: Int,
) -> List<Ration> fails Problem {
  proved require standing.size == circuit.tanks.size

  claim if succeeds { are_allowed(result, wanted, circuit, standing, tolerances) }
  claim if succeeds { total(result) <= circuit.room_in_books() }
  claim if succeeds {
    pass_every_rule(result, circuit, served(circuit, result), tolerances, look_ahead_minutes)
  }

  claim if is_sensible(wanted, circuit) { succeeds and total(result) <= wanted.sum() }
  claim if succeeds
      and are_harmless(
        offer_all(circuit, standing, tolerances, wanted),
        circuit,
        tolerances,
        look_ahead_minutes,
      ) {
    are_untrimmed(result, wanted, circuit, standing, tolerances)
  }

  if wanted.size != circuit.tanks.size { fail :wrong_meal_count }
  if wanted.any(meal => meal < 0) { fail :negative }

  offers = offer_all(circuit, standing, tolerances, wanted)
  var rations = copy offers
  loop {
    decreases total(rations)
    invariant are_allowed(rations, wanted, circuit, standing, tolerances)
    invariant if are_harmless(offers, circuit, tolerances, look_ahead_minutes) {
      identical(rations, offers)
    }

    objections = find_objections(circuit, tolerances, rations, look_ahead_minutes)
    spec tried = rations
    var is_any_cut = false
    for at, edit ration in rations {
      invariant total(rations) <= total(tried) - (if is_any_cut { 1 } else { 0 })
      invariant is_any_cut or (identical(rations, tried) and are_unopposed(tried[..at], objections))

      if ration.micrograms > 0 and objections[at] is some(cause) {
        micrograms = next_smaller(ration.micrograms, offers[at].micrograms)
        ration = Ration { micrograms, verdict: :trimmed(cause) }
        is_any_cut = true
      }
    }

    if not is_any_cut {
      return restore(circuit, tolerances, offers, rations, look_ahead_minutes)
    }
  }
}

// Meals are cut together, so good ones may have been cut for feed that was then cut away itself.
// This gives them back, if they all pass beside the meals that were cut for oxygen or to nothing.
fn restore(
  circuit: Circuit,
  tolerances: Tolerances,
  offers: [Ration],
  trimmed: [Ration],
  look_ahead_minutes: Int,
) -> List<Ration> fails Problem {
  proved require can_eat(circuit.tanks, offers) and are_cut_from(trimmed, offers)

  claim if total(offers) <= circuit.room_in_books() { succeeds }
  claim if succeeds { are_picked_from(result, trimmed, offers) }
  claim if succeeds and not identical(result, trimmed) {
    total(result) <= circuit.room_in_books()
      and pass_every_rule(result, circuit, served(circuit, result), tolerances, look_ahead_minutes)
  }

  // Good meals can go to nothing along with a hopeless one. So the first try leaves a tank with
  // nothing only if it would pass a feeding limit with no meals at all.
  if trimmed.any(ration => ration.micrograms == 0 and ration.verdict is :trimmed(:water(_))) {
    worst_if_unfed = worst_water(circuit, look_ahead_minutes)
    is_hopeless = List.filled_by(trimmed.size, at => {
      tolerances.for_fish_in(circuit.tanks[at]) is some(row)
        and row.feeding.breach(worst_if_unfed[at]) is not none
    })

    if try_uncut(circuit, tolerances, offers, trimmed, is_hopeless, look_ahead_minutes)
        is some(uncut) {
      return uncut
    }
  }

  gets_nothing = trimmed.map(ration => ration.micrograms == 0)
  try_uncut(circuit, tolerances, offers, trimmed, gets_nothing, look_ahead_minutes) else trimmed
}

// Returns the round with its cuts undone, except those for oxygen and those that are to stay, if
// that passes every rule.
fn try_uncut(
  circuit: Circuit,
  tolerances: Tolerances,
  offers: [Ration],
  trimmed: [Ration],
  stays_cut: [Bool],
  look_ahead_minutes: Int,
) -> List<Ration>? fails Problem {
  proved require can_eat(circuit.tanks, offers) and are_cut_from(trimmed, offers)
  proved require stays_cut.size == trimmed.size

  claim if total(offers) <= circuit.room_in_books() { succeeds }
  claim if succeeds and result is some(uncut) {
    are_picked_from(uncut, trimmed, offers)
      and total(uncut) <= circuit.room_in_books()
      and pass_every_rule(uncut, circuit, served(circuit, uncut), tolerances, look_ahead_minutes)
  }

  uncut = List.filled_by(trimmed.size, at => {
    is_for_oxygen = trimmed[at].verdict is :trimmed(:water(:oxygen))
    if is_for_oxygen or stays_cut[at] { trimmed[at] } else { offers[at] }
  })

  // Both of these rounds have been tried already.
  if uncut == trimmed or uncut == offers { return none }

  for at, objection in find_objections(circuit, tolerances, uncut, look_ahead_minutes) {
    if uncut[at].micrograms > 0 and objection is not none { return none }
  }

  uncut
}

spec fn are_cut_from(trimmed: [Ration], offers: [Ration]) -> Bool {
  trimmed.size == offers.size
    and every at, ration in trimmed { ration.micrograms <= offers[at].micrograms }
}

// Says that each tank has its ration from one round or the other.
spec fn are_picked_from(rations: [Ration], first: [Ration], second: [Ration]) -> Bool {
  rations.size == first.size == second.size
    and every at, ration in rations { ration == first[at] or ration == second[at] }
}

// Cuts a ration by a tenth of what was first offered. Small rations lose only a third at a time, or
// a tank that can never bear a whole tenth would never be fed. Under a hundredth, it gives up.
fn next_smaller(ration: Micrograms, offered: Micrograms) -> Micrograms {
  proved require 0 < ration <= offered

  claim result < ration

  smaller = ration - min(offered.ceil_div(10), ration.ceil_div(3))
  if smaller < offered / 100 { 0 } else { smaller }
}

test next_smaller {
  1000, 1000 => 900
  300, 1000  => 200
  200, 1000  => 133
  15, 1000   => 10
  14, 1000   => 0
  1, 1       => 0
}

// Tries out some rations, and returns the reason to cut each one, if it has any.
fn find_objections(
  circuit: Circuit,
  tolerances: Tolerances,
  rations: [Ration],
  look_ahead_minutes: Int,
) -> List<Cause?> fails Problem {
  proved require can_eat(circuit.tanks, rations)

  claim fails == (total(rations) > circuit.room_in_books())
  claim if succeeds { result.size == rations.size }
  claim if succeeds and are_unopposed(rations, result) {
    pass_every_rule(rations, circuit, served(circuit, rations), tolerances, look_ahead_minutes)
  }

  claim if succeeds and are_harmless(rations, circuit, tolerances, look_ahead_minutes) {
    result.all(objection => objection is none)
  }

  // With nothing to serve, there's nothing to forecast.
  if rations.all(ration => ration.micrograms == 0) { return List.filled(rations.size, none) }

  fed = served(circuit, rations)
  worst = worst_water(fed, look_ahead_minutes)
  own = List.filled_by(rations.size, at => {
    limits = (try tolerances.for_fish_in(circuit.tanks[at])).feeding
    if rations[at].micrograms == 0 { return none }
    some(Cause.water(try limits.breach(worst[at])))
  })

  // Every meal adds to the nitrite and nitrate that all the tanks share, so all are cut together.
  if find_worsened(:shared_waste, circuit, tolerances, rations, fed, worst, look_ahead_minutes)
      is some(at) {
    return own.map(objection => some(objection else Cause.other_tank(at)))
  }

  // Otherwise a tank that can't take its own meal is cut first, since that may be all that's wrong.
  if own.any(objection => objection is not none) { return own }

  // A tank that's fed and keeps to its feeding limits can still be in danger, if its fish grow into
  // stricter ones. That too is its own meal's doing.
  dangers = added_dangers(fed, circuit, tolerances, look_ahead_minutes)
  outgrown = List.filled_by(rations.size, at => {
    if rations[at].micrograms == 0 { return none }
    some(Cause.water(try dangers[at]))
  })

  if outgrown.any(objection => objection is not none) { return outgrown }

  endangered = dangers.find_where(danger => danger is not none)
    else find_worsened(:danger, circuit, tolerances, rations, fed, worst, look_ahead_minutes)
  List.filled(rations.size, endangered.map(at => Cause.other_tank(at)))
}

spec fn are_unopposed(rations: [Ration], objections: [Cause?]) -> Bool {
  rations.size <= objections.size
    and every at, ration in rations { ration.micrograms == 0 or objections[at] is none }
}

// The limits that protect a tank's fish from the whole round, whether or not they're being fed.
table Protection | scope: Scope {
  shared_waste   | :shared_waste
  danger         | :every_measure
}

fn Protection.limits_in(self, row: Tolerance) -> Limits {
  match self {
    :shared_waste => row.feeding
    :danger => row.danger
  }
}

// Returns the first tank that the meals would take beyond these limits. One that gets no feed
// counts only if they'd take it past the worst that it would have reached. But then the least that
// they add counts, so one tank in trouble can stop every meal.
fn find_worsened(
  protection: Protection,
  circuit: Circuit,
  tolerances: Tolerances,
  rations: [Ration],
  fed: Circuit,
  worst_if_fed: [Quality],
  look_ahead_minutes: Int,
) -> Size? {
  proved require worst_if_fed.size == rations.size == circuit.tanks.size
  proved require are_worst_waters(worst_if_fed, fed, look_ahead_minutes)

  claim if result is none {
    every at, tank in circuit.tanks {
      if tolerances.for_fish_in(tank) is some(row) {
        stays_within_or_no_worse(
          fed,
          circuit,
          at,
          protection.limits_in(row),
          look_ahead_minutes,
          protection.scope,
        )
      }
    }
  }

  claim if result is some(at) {
    at < circuit.tanks.size
      and tolerances.for_fish_in(circuit.tanks[at]) is some(row)
      and not is_within(worst_if_fed[at], protection.limits_in(row))
  }

  var worst_if_unfed: List<Quality>? = none
  for at, tank in circuit.tanks {
    invariant if worst_if_unfed is some(known) {
      are_worst_waters(known, circuit, look_ahead_minutes)
    }

    invariant every other, earlier in circuit.tanks[..at] {
      if tolerances.for_fish_in(earlier) is some(row) {
        stays_within_or_no_worse(
          fed,
          circuit,
          other,
          protection.limits_in(row),
          look_ahead_minutes,
          protection.scope,
        )
      }
    }

    limits = protection.limits_in(tolerances.for_fish_in(tank) else continue)
    if limits.admits_all(worst_if_fed[at], protection.scope) { continue }
    if rations[at].micrograms > 0 { return at }

    // Water that never gets worse than it is now needs no second forecast.
    now = tank.water.quality(circuit.climate)
    prove identical(now, circuit.after(0).tanks[at].water.quality(circuit.after(0).climate))
    if limits.loosened_for(now).admits_all(worst_if_fed[at], protection.scope) { continue }

    unfed = worst_if_unfed.take() else worst_water(circuit, look_ahead_minutes)
    if not limits.loosened_for(unfed[at]).admits_all(worst_if_fed[at], protection.scope) {
      return at
    }

    worst_if_unfed = unfed
  }

  none
}

// Returns the rations as they are before any look ahead.
pub fn offer_all(
  circuit: Circuit,
  standing: [Standing],
  tolerances: Tolerances,
  wanted: [Int],
) -> List<Ration> {
  proved require wanted.size == circuit.tanks.size == standing.size
    and wanted.all(meal => meal >= 0)

  claim are_untrimmed(result, wanted, circuit, standing, tolerances)

  List.filled_by(
    wanted.size,
    at => offer(wanted[at], circuit.tanks[at], standing[at], tolerances, circuit.climate),
  )
}

// Returns the most that a tank could be given, going by how things are in it now.
fn offer(
  wanted: Int,
  tank: Tank,
  readings: Standing,
  tolerances: Tolerances,
  climate: Climate,
) -> Ration {
  proved require wanted >= 0

  claim is_allowed(result, wanted, tank, readings, tolerances, climate)

  row = tolerances.for_fish_in(tank) else return Ration { micrograms: 0, verdict: :no_fish }
  if row.feeding.breach(readings.worst_with(tank.water.quality(climate), climate))
      is some(measure) {
    return Ration { micrograms: 0, verdict: :withheld(measure) }
  }

  appetite = tank.stock.appetite(row.full_gut_percent)
  if wanted > appetite {
    return Ration { micrograms: appetite, verdict: :trimmed(:appetite) }
  }

  Ration { micrograms: wanted, verdict: :in_full }
}

// Returns the circuit as it would be just after these rations.
pub fn served(circuit: Circuit, rations: [Ration]) -> Circuit fails Problem {
  proved require can_eat(circuit.tanks, rations)

  var fed = copy circuit
  serve(edit fed, rations)
  fed
}

// Puts each ration in its tank, or fails and puts none.
pub fn serve(edit circuit: Circuit, rations: [Ration]) fails Problem {
  proved require can_eat(circuit.tanks, rations)

  spec before = old circuit

  claim fails == (total(rations) > before.room_in_books())
  claim if fails or rations.all(ration => ration.micrograms == 0) { identical(circuit, before) }
  claim circuit.tanks.size == before.tanks.size
  claim every at, tank in circuit.tanks { tank.stock.count == before.tanks[at].stock.count }
  claim if succeeds {
    every at, tank in circuit.tanks {
      tank.stock.undigested() == before.tanks[at].stock.undigested() + rations[at].micrograms
    }
  }

  var room = circuit.room_in_books()
  for at, ration in rations {
    invariant room == before.room_in_books() - total(rations[..at]) and room >= 0

    room -= ration.micrograms
    if room < 0 { fail :too_much }
  }

  for at, ration in rations {
    invariant circuit.room_in_books() >= total(rations[at..])

    circuit.serve(at, ration.micrograms)
  }
}

spec fn can_eat(tanks: [Tank], rations: [Ration]) -> Bool {
  rations.size == tanks.size
    and every at, ration in rations { ration.micrograms == 0 or tanks[at].stock.count > 0 }
}

spec fn total(rations: [Ration]) -> Int { rations.sum(ration => ration.micrograms) }

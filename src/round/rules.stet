// The words in which claims state the rules of a round. None of this runs, and it's kept apart from
// the code that decides a round, so that one slip can't change both.

import ../circuit { Circuit }
import ../climate { Climate }
import ../outlook { is_as_safe, is_safe, stays_within, stays_within_or_no_worse }
import ../rations { Ration, can_eat, served, total }
import ../standing { Standing }
import ../tank { Tank }
import ../tolerance { Tolerances, is_within }

// Says that a tank has fish, and that its water and its standing readings are within their feeding
// limits.
pub spec fn is_fit_to_feed(
  tank: Tank,
  readings: Standing,
  tolerances: Tolerances,
  climate: Climate,
) -> Bool {
  tolerances.for_fish_in(tank) is some(row)
    and is_within(tank.water.quality(climate), row.feeding)
    and readings.keeps_to(row.feeding, climate)
}

// The most that a tank's fish have room for.
spec fn appetite_of(tank: Tank, tolerances: Tolerances) -> Int {
  if tolerances.for_fish_in(tank) is some(row) {
    tank.stock.appetite(row.full_gut_percent)
  } else {
    0
  }
}

// Says what holds of every ration, however it was trimmed.
pub spec fn is_allowed(
  ration: Ration,
  wanted: Int,
  tank: Tank,
  readings: Standing,
  tolerances: Tolerances,
  climate: Climate,
) -> Bool {
  is_fit = is_fit_to_feed(tank, readings, tolerances, climate)
  ration.micrograms <= wanted
    and ration.micrograms <= appetite_of(tank, tolerances)
    and (ration.micrograms == 0 or is_fit)
    and (ration.verdict is :no_fish) == (tank.stock.count == 0)
    and (ration.verdict is :withheld(_)) == (tank.stock.count > 0 and not is_fit)
    and (ration.verdict is :in_full) == (is_fit and ration.micrograms == wanted)
}

pub spec fn are_allowed(
  rations: [Ration],
  wanted: [Int],
  circuit: Circuit,
  standing: [Standing],
  tolerances: Tolerances,
) -> Bool {
  rations.size == wanted.size == circuit.tanks.size == standing.size
    and every at, ration in rations {
      is_allowed(ration, wanted[at], circuit.tanks[at], standing[at], tolerances, circuit.climate)
    }
}

// Says that each tank that's fed stays within its feeding limits for some minutes. `fed` is the
// circuit just after the meals were served.
pub spec fn keep_fed_tanks_within_limits(
  rations: [Ration],
  before: Circuit,
  fed: Circuit,
  tolerances: Tolerances,
  minutes: Int,
) -> Bool {
  rations.size == before.tanks.size and every at, tank in before.tanks {
    rations[at].micrograms == 0
      or (tolerances.for_fish_in(tank) is some(row)
        and stays_within(fed, at, row.feeding, minutes, :every_measure))
  }
}

// Says that the meals take no fish's nitrite or nitrate beyond their feeding limit, or past the
// worst that it would have reached anyway.
pub spec fn worsen_no_shared_waste(
  before: Circuit,
  fed: Circuit,
  tolerances: Tolerances,
  minutes: Int,
) -> Bool {
  every at, tank in before.tanks {
    if tolerances.for_fish_in(tank) is some(row) {
      stays_within_or_no_worse(fed, before, at, row.feeding, minutes, :shared_waste)
    }
  }
}

// Says that the meals take no measure beyond any fish's danger limit, or past the worst that it
// would have reached anyway.
pub spec fn worsen_no_danger(
  before: Circuit,
  fed: Circuit,
  tolerances: Tolerances,
  minutes: Int,
) -> Bool {
  every at, tank in before.tanks {
    if tolerances.for_fish_in(tank) is some(row) {
      stays_within_or_no_worse(fed, before, at, row.danger, minutes, :every_measure)
    }
  }
}

// Says that at none of these minutes are any fish in a danger that they wouldn't be in anyway.
pub spec fn add_no_minute_of_danger(
  before: Circuit,
  fed: Circuit,
  tolerances: Tolerances,
  minutes: Int,
) -> Bool {
  every at in 0..before.tanks.size { is_as_safe(fed, before, at, tolerances, minutes) }
}

// Says all that the look-ahead asks of a round that's served.
pub spec fn pass_every_rule(
  rations: [Ration],
  before: Circuit,
  fed: Circuit,
  tolerances: Tolerances,
  minutes: Int,
) -> Bool {
  keep_fed_tanks_within_limits(rations, before, fed, tolerances, minutes)
    and worsen_no_shared_waste(before, fed, tolerances, minutes)
    and worsen_no_danger(before, fed, tolerances, minutes)
    and add_no_minute_of_danger(before, fed, tolerances, minutes)
}

// Says that with these rations served, every tank with fish would stay within both its sets of
// limits for some minutes, and within the danger limits of any size that they grow to.
pub spec fn are_harmless(
  rations: [Ration],
  circuit: Circuit,
  tolerances: Tolerances,
  minutes: Int,
) -> Bool {
  can_eat(circuit.tanks, rations)
    and total(rations) <= circuit.room_in_books()
    and every at, tank in circuit.tanks {
      fed = served(circuit, rations)
      if tolerances.for_fish_in(tank) is some(row) {
        stays_within(fed, at, row.feeding, minutes, :every_measure)
          and stays_within(fed, at, row.danger, minutes, :every_measure)
          and every minute in 0..=minutes { is_safe(fed.after(minute), at, tolerances) }
      }
    }
}

// Says that each ration is all that was wanted, or else all that the fish have room for, unless its
// tank is empty or beyond its limits now.
pub spec fn are_untrimmed(
  rations: [Ration],
  wanted: [Int],
  circuit: Circuit,
  standing: [Standing],
  tolerances: Tolerances,
) -> Bool {
  are_allowed(rations, wanted, circuit, standing, tolerances) and every at, tank in circuit.tanks {
    if is_fit_to_feed(tank, standing[at], tolerances, circuit.climate) {
      rations[at].micrograms == min(wanted[at], appetite_of(tank, tolerances))
    }
  }
}

// Says that there's a meal for each tank, and that the books could count them all.
pub spec fn is_sensible(wanted: [Int], circuit: Circuit) -> Bool {
  wanted.size == circuit.tanks.size
    and wanted.all(meal => meal >= 0)
    and wanted.sum() <= circuit.room_in_books()
}

// Follows the water of an indoor sturgeon farm, for a program in C. Tanks and pumps are numbered
// from 0, in the plan's order. A call that fails changes nothing.

// A panic would end the caller's process.
must not panic

part promises

import ./src/amounts { Micrograms }
import ./src/circuit { Aeration, Books, Circuit }
import ./src/filter { Capacity }
import ./src/measurement {
  Measurement, Subject, Survey, are_modelled, corrected, record_readings, subject_of,
}
import ./src/outlook { Reserve, comes_true }
import ./src/plan { Conditions, FilterPlan, Fish, TankPlan }
import ./src/problem {
  Problem, Quantity, checked_minutes, max_aeration_minutes, max_look_ahead_minutes, max_minutes,
  max_standing_minutes,
}
import ./src/pumps { Pump, are_stopped, has_flows_of, set_flows }
import ./src/rations { Ration }
import ./src/round/offering { offer_all }
import ./src/round/rules {
  add_no_minute_of_danger, are_allowed, are_harmless, are_untrimmed, is_fit_to_feed, is_sensible,
  keep_fed_tanks_within_limits, worsen_no_danger, worsen_no_shared_waste,
}
import ./src/round/trimming
import ./src/standing { Standing }
import ./src/stock { Count, Diet, max_fish, share_of }
import ./src/tolerance { Tolerance, Tolerances }
import ./src/water { Quality, Substance, Water }

pub data Plan {
  tanks: List<TankPlan>,
  filter: FilterPlan,
  pumps: List<Pump>,
  // The rows start from 0 g, and go up.
  tolerances: List<Tolerance>,
  diet: Diet,
  conditions: Conditions,
  // How far ahead each round of meals is tried out, and no further. Cold water delays a meal's
  // peak, and so does a young or weak filter, even in warm water. With a young filter at 20 °C, a
  // round that passed 720 took the fry's nitrite to 1.94 mg/L after 38 hours, against a feeding
  // limit of 0.8. There 4320 (three days) covers the peak. With 0, rations are trimmed only to
  // appetite. The most is 43200 (30 days).
  look_ahead_minutes: Int,
}

pub type Farm {
  circuit: Circuit,
  // There's one for each tank. They're outside the circuit, so that no forecast sees them.
  standing: List<Standing>,
  // Until a tank's water is first measured, `advance` has no readings to count down.
  has_had_readings: Bool = false,
  pumps: List<Pump>,
  tolerances: Tolerances,
  look_ahead_minutes: Int,
}
  claim 0 <= @look_ahead_minutes <= max_look_ahead_minutes
  claim @standing.size == @circuit.tanks.size
  claim @has_had_readings or every readings in @standing { identical(readings, Standing {}) }
  // The water that a tank gets is never out of date with the pumps.
  claim has_flows_of(@circuit, @pumps)
  // No pump starts or stops by itself.
  claim every method except [set_pump] { identical(@pumps, old @pumps) }
  // A call that's refused changes nothing. This covers them all, so none claims it for itself.
  claim every method {
    if fails { identical(self, old self) }
  }
  // The limits stay those that the farm gave, and so do the look-ahead and the diet.
  claim every method {
    identical(@tolerances, old @tolerances)
      and @look_ahead_minutes == old @look_ahead_minutes
      and identical(@circuit.diet, old @circuit.diet)
  }
  claim every method except [set_conditions] {
    identical(@circuit.climate, old @circuit.climate)
      and identical(@circuit.fresh_liters_per_day, old @circuit.fresh_liters_per_day)
  }
  // Only time and measurements change the water or the filter. So fish that are moved carry no
  // water.
  claim every method except [advance, measure] { has_same_water(@circuit, old @circuit) }
  // The air that a tank goes back to is always the plan's, and the filter has no other.
  claim every method {
    identical(@circuit.filter.water.aeration_per_hour, old @circuit.filter.water.aeration_per_hour)
      and every at in 0..@circuit.tanks.size {
        identical(@circuit.planned_aeration(at), (old @circuit).planned_aeration(at))
      }
  }
  // Only time or another change ends a change of air. So it stays with its tank when fish move.
  claim every method except [advance, set_aeration] {
    every at in 0..@circuit.tanks.size {
      identical(@circuit.aeration(at), (old @circuit).aeration(at))
    }
  }
  // Only time or another measurement ends a reading. So it stays with its tank when fish move.
  claim every method except [advance, measure] { identical(@standing, old @standing) }
  // The head count changes only when the farm says that fish came or went.
  claim every method except [add_fish, remove_fish] {
    @circuit.books.fish == old @circuit.books.fish
  }
  // Changing a pump, the air or the conditions does nothing to the fish until time passes.
  claim every method except [advance, measure, feed, move_fish, add_fish, remove_fish] {
    every at, tank in @circuit.tanks { identical(tank.stock, (old @circuit.tanks)[at].stock) }
  }
  // Feed gets in only through `feed`, and is taken out only in fish that leave.
  claim every method except [feed] { @circuit.books.feed_served == old @circuit.books.feed_served }
  claim every method except [remove_fish] {
    @circuit.books.feed_taken_out == old @circuit.books.feed_taken_out
  }
  // The books can't be balanced by rewriting what the farm began with.
  claim every method { @circuit.books.first_waste == old @circuit.books.first_waste }
  // Nor is a correction ever put down to the fish, the filter or the drain.
  claim every method except [advance] {
    @circuit.books.ammonia_excreted == old @circuit.books.ammonia_excreted
      and @circuit.books.ammonia_removed == old @circuit.books.ammonia_removed
      and @circuit.books.nitrite_removed == old @circuit.books.nitrite_removed
      and @circuit.books.discharged == old @circuit.books.discharged
  }
  // Only a measurement finds waste, or writes it off.
  claim every method except [measure] {
    @circuit.books.found == old @circuit.books.found
      and @circuit.books.written_off == old @circuit.books.written_off
  }

// Starts a farm. It keeps its own copy of the plan.
export fn Farm.new(plan: Plan) -> Farm fails Problem {
  claim terminates
  claim if succeeds { identical(result.tolerances.rows, plan.tolerances) }
  claim if succeeds { identical(result.pumps, plan.pumps) }
  claim if succeeds { result.look_ahead_minutes == plan.look_ahead_minutes }
  claim if succeeds {
    result.circuit.tanks.size == plan.tanks.size and every at, tank in plan.tanks {
      result.fish(at) == tank.fish.count and result.undigested(at) == 0
    }
  }

  claim if succeeds {
    every at, tank in plan.tanks {
      result.circuit.aeration(at).minutes_left == 0
        and identical(result.circuit.planned_aeration(at), tank.water.aeration_per_hour)
    }
  }

  // No waste reads higher than it was planned, so water that's planned at a limit is within it.
  claim if succeeds {
    plan.filter.water.is_not_overstated_by(result.circuit.filter.water)
      and every at, tank in plan.tanks {
        tank.water.is_not_overstated_by(result.circuit.tanks[at].water)
      }
  }

  diet = Diet {
    protein_percent: Quantity.protein_percent.checked(plan.diet.protein_percent),
    conversion_ratio: Quantity.conversion_ratio.checked(plan.diet.conversion_ratio),
  }

  fresh_liters_per_day = Quantity.liters_per_day.checked(plan.conditions.fresh_liters_per_day)
  var circuit = Circuit(plan.filter.build(), diet, plan.conditions.climate(), fresh_liters_per_day)
  for at, tank_plan in plan.tanks {
    invariant circuit.tanks.size == at

    tank = tank_plan.build()
    if tank.water.waste.total() > circuit.room_in_books() { fail :too_much }
    if tank.stock.count > max_fish - circuit.books.fish { fail :too_much }
    circuit.add_tank(tank)
  }

  for pump in plan.pumps {
    for outlet in pump.outlets {
      if not 0 <= outlet.tank < plan.tanks.size { fail :no_such_tank(outlet.tank) }
      _ = Quantity.liters_per_minute.checked(outlet.liters_per_minute)
    }
  }

  look_ahead_minutes = checked_minutes(plan.look_ahead_minutes, max_look_ahead_minutes)
  set_flows(edit circuit, plan.pumps)
  standing = List.filled(plan.tanks.size, Standing {})
  Farm {
    circuit,
    standing,
    pumps: plan.pumps,
    tolerances: Tolerances(plan.tolerances),
    look_ahead_minutes,
  }
}

// Lets some time pass, up to 527040 minutes (366 days). It makes no difference how the minutes are
// split between calls.
export fn Farm.advance(edit self, minutes: Int) fails Problem {
  claim terminates
  claim succeeds == (0 <= minutes <= max_minutes)
  claim every tank: Int { @fish(tank) == (old self).fish(tank) }
  claim if succeeds { identical(@circuit, (old @circuit).after(minutes)) }
  claim if succeeds { @circuit.has_air_after(old @circuit, minutes) }
  claim if succeeds {
    every at, was in old @standing { identical(@standing[at], was.after(minutes)) }
  }

  for minute in 0..checked_minutes(minutes, max_minutes) {
    invariant identical(@circuit, (old @circuit).after(minute))

    @circuit.step()
  }

  if @has_had_readings {
    for edit readings in @standing { readings = readings.after(minutes) }
  }
}

// Starts or stops a pump.
export fn Farm.set_pump(edit self, pump: Int, is_running: Bool) fails Problem {
  claim fails == (not 0 <= pump < old @pumps.size)
  claim @pumps.size == old @pumps.size
  claim if succeeds {
    every at, was in old @pumps {
      identical(
        @pumps[at],
        if at == pump { Pump { ..was, is_stopped: not is_running } } else { was },
      )
    }
  }

  if not 0 <= pump < @pumps.size { fail :no_such_pump(pump) }
  @pumps[pump].is_stopped = not is_running
  set_flows(edit @circuit, @pumps)
}

// Gives a tank this aeration, in place of the plan's, for `minutes`, up to 43200 (30 days). It
// replaces any earlier call for that tank, so 0 minutes puts the plan's back at once.
export fn Farm.set_aeration(edit self, tank: Int, per_hour: F64, minutes: Int) fails Problem {
  // The most aeration is what a plan allows, and 43,200 minutes is 30 days. They're spelled out,
  // and not taken from src/problem.stet as the code's are, so that a slip there would break this
  // claim.
  claim succeeds == (@has_tank(tank) and 0.0 <= per_hour <= 10_000.0 and 0 <= minutes <= 43_200)
  claim if succeeds {
    air = @circuit.aeration(tank)
    air.minutes_left == minutes and (minutes == 0 or identical(air.per_hour, per_hour))
  }

  claim every at in 0..@circuit.tanks.size {
    at == tank or identical(@circuit.aeration(at), (old @circuit).aeration(at))
  }

  // Until time passes, it shows in nothing else that I can read.
  claim @books() == (old self).books() and identical(@read_filter(), (old self).read_filter())
  claim every at in 0..@circuit.tanks.size {
    identical(@read_tank(at), (old self).read_tank(at))
      and identical(@read_standing(at), (old self).read_standing(at))
  }

  @circuit.set_aeration(
    @checked_tank(tank),
    Quantity.aeration_per_hour.checked(per_hour),
    checked_minutes(minutes, max_aeration_minutes),
  )
}

// Returns how long each tank would last if these pumps stopped now, and no more meals were served.
// Name one pump for a breakdown, all of them for a power cut, or none for things as they are. It
// looks no further ahead than `horizon` minutes, and never more than 527040 (366 days). A tank has
// none while a standing reading is beyond a danger limit.
//
// The minutes count on the aerators, which keep running even if every pump stops. If a power cut
// would stop a tank's air too, they can be far too many. For such a tank, first use
// `set_aeration` to give it an aeration of 0 for the horizon.
export fn Farm.minutes_available(self, stopped: [Int], horizon: Int) -> List<Reserve>
    fails Problem {
  claim terminates
  claim succeeds == (horizon >= 0 and @has_pumps(stopped))
  claim if succeeds { result.size == @circuit.tanks.size }
  claim if succeeds {
    every at, reserve in result {
      comes_true(
        reserve,
        @without(stopped).circuit,
        @standing,
        at,
        @tolerances,
        min(horizon, max_minutes),
      )
    }
  }

  if horizon < 0 { fail :negative }
  outlook.reserves(@without(stopped).circuit, @standing, @tolerances, min(horizon, max_minutes))
}

// Changes the temperature, the pH and the supply of fresh water, all at once.
export fn Farm.set_conditions(edit self, conditions: Conditions) fails Problem {
  climate = conditions.climate()
  @circuit.fresh_liters_per_day = Quantity.liters_per_day.checked(conditions.fresh_liters_per_day)
  @circuit.climate = climate
}

// Corrects the farm from some measurements that were all made now, and returns the value that it
// had for each before the call. If one measure of the same water is given several times, the worst
// counts. Readings of a tank's water stand for `minutes`, up to 43200 (30 days), or until a later
// call gives that measure for that tank.
export fn Farm.measure(edit self, measurements: [Measurement], minutes: Int) -> List<F64>
    fails Problem {
  claim terminates
  claim every tank: Int {
    @fish(tank) == (old self).fish(tank) and @undigested(tank) == (old self).undigested(tank)
  }

  claim if succeeds { are_modelled(result, measurements, old @circuit) }

  // No level that was measured reads higher than all that were given for it.
  claim if succeeds {
    every subject: Subject {
      if subject.is_water() and measurements.any(given => given.is_of(subject)) {
        measurements.any(
          given => given.is_of(subject) and not subject.reads_above(given.value, @circuit)
        )
      }
    }
  }

  // Each reading of a tank's water now stands for these minutes, unless a worse one does.
  claim if succeeds and minutes > 0 {
    every given in measurements {
      if subject_of(given.kind, given.tank) is some(:tank_water(at, substance)) {
        @has_tank(at)
          and @standing[at].reading(substance) is some(reading)
          and reading.minutes_left == minutes
          and substance.is_as_bad(reading.mg_per_l, given.value)
      }
    }
  }

  // What wasn't measured keeps its value, and its standing reading.
  claim every subject: Subject {
    if subject.is_in(old @circuit) and not measurements.any(given => given.is_of(subject)) {
      identical(subject.value_in(@circuit), subject.value_in(old @circuit))
    }
  }

  claim every at, was in old @standing {
    every substance: Substance {
      measurements.any(given => given.is_of(:tank_water(at, substance)))
        or identical(@standing[at].reading(substance), was.reading(substance))
    }
  }

  _ = checked_minutes(minutes, max_standing_minutes)
  survey = Survey(measurements, @circuit)
  @circuit = corrected(@circuit, survey.values)
  if record_readings(edit @standing, survey.values, minutes) { @has_had_readings = true }
  survey.modelled
}

// Serves a round of meals, given the micrograms that are wanted for each tank, and returns what
// each tank got. Those are the amounts to put in the feeders.
export fn Farm.feed(edit self, wanted: [Int]) -> List<Ration> fails Problem {
  spec before = old self

  claim terminates

  // No feed gets into a tank whose water or standing readings are beyond its limits.
  claim every at, tank in before.circuit.tanks {
    is_fit_to_feed(tank, before.standing[at], before.tolerances, before.circuit.climate)
      or @undigested(at) == before.undigested(at)
  }

  claim if succeeds {
    are_allowed(result, wanted, before.circuit, before.standing, before.tolerances)
      and every at, ration in result {
        @undigested(at) == before.undigested(at) + ration.micrograms
      }
  }

  // No meal takes its own tank beyond the feeding limits during the look-ahead.
  claim if succeeds {
    keep_fed_tanks_within_limits(result, before.circuit, @circuit, @tolerances, @look_ahead_minutes)
  }

  // Nor does the round take any tank's nitrite or nitrate beyond them, whether it was fed or not.
  claim if succeeds {
    worsen_no_shared_waste(before.circuit, @circuit, @tolerances, @look_ahead_minutes)
  }

  // Nor does it endanger any tank's fish in that time.
  claim if succeeds {
    worsen_no_danger(before.circuit, @circuit, @tolerances, @look_ahead_minutes)
  }

  // At no minute of that time are any fish in a danger that they wouldn't be in without the round.
  claim if succeeds {
    add_no_minute_of_danger(before.circuit, @circuit, @tolerances, @look_ahead_minutes)
  }

  // It serves just what `rations` foretold, and is refused just when that is.
  claim succeeds == (before.rations(wanted) returns _)
  claim if succeeds { result == before.rations(wanted) }

  claim if succeeds {
    @circuit.books.feed_served
      == before.circuit.books.feed_served + result.sum(ration => ration.micrograms)
  }

  claim if is_sensible(wanted, before.circuit) { succeeds }
  claim every tank: Int { @fish(tank) == before.fish(tank) }

  decided = @rations(wanted)
  rations.serve(edit @circuit, decided)
  decided
}

// Returns what `feed` would serve now, and serves nothing.
export fn Farm.rations(self, wanted: [Int]) -> List<Ration> fails Problem {
  claim terminates
  claim if succeeds {
    are_allowed(result, wanted, @circuit, @standing, @tolerances)
  }

  claim if is_sensible(wanted, @circuit) { succeeds }

  // A round that would do no harm is cut only to the fishes' appetite.
  claim if is_sensible(wanted, @circuit)
      and are_harmless(
        offer_all(@circuit, @standing, @tolerances, wanted),
        @circuit,
        @tolerances,
        @look_ahead_minutes,
      ) {
    succeeds and are_untrimmed(result, wanted, @circuit, @standing, @tolerances)
  }

  trimming.decide(@circuit, @standing, @tolerances, wanted, @look_ahead_minutes)
}

// Moves fish of a tank's mean weight to another tank, with their share of the undigested feed.
export fn Farm.move_fish(edit self, from: Int, to: Int, count: Int) fails Problem {
  spec before = old self

  claim succeeds
    == (@has_tank(from) and @has_tank(to) and from != to and 0 <= count <= before.fish(from))
  claim if succeeds {
    @fish(from) == before.fish(from) - count and @fish(to) == before.fish(to) + count
  }

  claim if succeeds {
    carried = share_of(before.undigested(from), count, before.fish(from))
    @undigested(from) == before.undigested(from) - carried
      and @undigested(to) == before.undigested(to) + carried
  }

  claim every at, tank in @circuit.tanks {
    at == from or at == to or identical(tank, before.circuit.tanks[at])
  }

  claim @circuit.books == before.circuit.books

  netted = @checked_count(from, count)
  destination = @checked_tank(to)
  if from == to { fail :same_tank }
  @circuit.move_fish(from, destination, netted)
}

// Brings new fish onto the farm.
export fn Farm.add_fish(edit self, tank: Int, fish: Fish) fails Problem {
  claim if succeeds {
    @fish(tank) == (old self).fish(tank) + fish.count
      and @circuit.books.fish == old @circuit.books.fish + fish.count
  }

  claim every other: Int { other == tank or @fish(other) == (old self).fish(other) }
  claim every at: Int { @undigested(at) == (old self).undigested(at) }
  claim every at, other in @circuit.tanks {
    at == tank or identical(other, (old @circuit.tanks)[at])
  }

  at = @checked_tank(tank)
  stock = fish.build()
  if stock.count > max_fish - @circuit.books.fish { fail :too_much }
  @circuit.add_fish(at, stock)
}

// Takes fish off the farm, whether harvested or dead, with their share of the undigested feed.
export fn Farm.remove_fish(edit self, tank: Int, count: Int) fails Problem {
  claim succeeds == (@has_tank(tank) and 0 <= count <= (old self).fish(tank))
  claim if succeeds {
    @fish(tank) == (old self).fish(tank) - count
      and @circuit.books.fish == old @circuit.books.fish - count
  }

  claim if succeeds {
    carried = share_of((old self).undigested(tank), count, (old self).fish(tank))
    @undigested(tank) == (old self).undigested(tank) - carried
      and @circuit.books.feed_taken_out == old @circuit.books.feed_taken_out + carried
  }

  claim every other: Int { other == tank or @fish(other) == (old self).fish(other) }
  claim every at, other in @circuit.tanks {
    at == tank or identical(other, (old @circuit.tanks)[at])
  }

  netted = @checked_count(tank, count)
  @circuit.remove_fish(tank, netted)
}

pub data TankReading {
  water: Quality,
  fish: Count,
  // Their mean weight, which is 0 if there are none.
  grams_each: F64,
  // The feed that's still in their guts, in micrograms.
  undigested: Micrograms,
  liters_per_minute: F64,
}

export fn Farm.read_tank(self, tank: Int) -> TankReading fails Problem {
  claim succeeds == @has_tank(tank)
  claim if succeeds {
    result.fish == @fish(tank) and result.undigested == @undigested(tank)
  }

  // This is the same water that `feed` judges, and the weight that picks its limits.
  claim if succeeds {
    identical(result.water, @circuit.tanks[tank].water.quality(@circuit.climate))
      and identical(result.grams_each, @circuit.tanks[tank].stock.grams_each)
  }

  found = @circuit.tanks[@checked_tank(tank)]
  TankReading {
    water: found.water.quality(@circuit.climate),
    fish: found.stock.count,
    grams_each: found.stock.grams_each,
    undigested: found.stock.undigested(),
    liters_per_minute: found.liters_per_minute,
  }
}

// Returns the readings of a tank's water that still stand. `read_tank` gives the modelled water.
export fn Farm.read_standing(self, tank: Int) -> Standing fails Problem {
  claim succeeds == @has_tank(tank)
  claim if succeeds { identical(result, @standing[tank]) }

  @standing[@checked_tank(tank)]
}

// Returns a tank's present aeration, and the minutes until it goes back to the plan's.
export fn Farm.read_aeration(self, tank: Int) -> Aeration fails Problem {
  claim succeeds == @has_tank(tank)
  claim if succeeds { identical(result, @circuit.aeration(tank)) }

  // This is the aeration that the water is stepped with.
  claim if succeeds {
    identical(result.per_hour, @circuit.tanks[tank].water.aeration_per_hour)
  }

  claim if succeeds and result.minutes_left == 0 {
    identical(result.per_hour, @circuit.planned_aeration(tank))
  }

  @circuit.aeration(@checked_tank(tank))
}

pub data FilterReading { water: Quality, capacity: Capacity }

export fn Farm.read_filter(self) -> FilterReading {
  water = @circuit.filter.water.quality(@circuit.climate)
  FilterReading { water, capacity: @circuit.filter.capacity() }
}

export fn Farm.books(self) -> Books {
  claim result.fish == @circuit.tanks.sum(tank => tank.stock.count)
  claim result.feed_served - result.feed_digested - result.feed_taken_out
    == @circuit.tanks.sum(tank => tank.stock.undigested())

  // Each kind of waste that was made or found is still in the water, or was removed, discharged or
  // written off.
  spec waters = @circuit.tanks.map(tank => tank.water) + [@circuit.filter.water]

  claim waters.sum(water => water.waste.ammonia)
      + result.ammonia_removed
      + result.discharged.ammonia
      + result.written_off.ammonia
    == result.first_waste.ammonia + result.found.ammonia + result.ammonia_excreted
  claim waters.sum(water => water.waste.nitrite)
      + result.nitrite_removed
      + result.discharged.nitrite
      + result.written_off.nitrite
    == result.first_waste.nitrite + result.found.nitrite + result.ammonia_removed
  claim waters.sum(water => water.waste.nitrate)
      + result.discharged.nitrate
      + result.written_off.nitrate
    == result.first_waste.nitrate + result.found.nitrate + result.nitrite_removed

  // The filter has never removed more than the farm has made or found.
  claim result.ammonia_removed
    <= result.first_waste.ammonia + result.found.ammonia + result.ammonia_excreted
  claim result.nitrite_removed
    <= result.first_waste.nitrite + result.found.nitrite + result.ammonia_removed

  @circuit.books
}

// Those are all the calls. The rest of this file serves them and their claims.

// Returns the farm as it would be if these pumps stopped.
fn Farm.without(self, stopped: [Int]) -> Farm fails Problem {
  claim succeeds == @has_pumps(stopped)
  claim if succeeds { result.is_stopped_from(self, stopped) }

  var pumps = copy @pumps
  for pump in stopped {
    if not 0 <= pump < pumps.size { fail :no_such_pump(pump) }
    pumps[pump].is_stopped = true
  }

  // The flows are worked out just once, since a power cut names every pump.
  var circuit = copy @circuit
  set_flows(edit circuit, pumps)
  Farm { ..self, circuit, pumps }
}

spec fn Farm.has_pumps(self, pumps: [Int]) -> Bool { pumps.all(pump => 0 <= pump < @pumps.size) }

// Says that this farm differs from `before` only in that these pumps are stopped. Its flows follow
// from that, as every farm's do.
spec fn Farm.is_stopped_from(self, before: Farm, stopped: [Int]) -> Bool {
  are_stopped(@pumps, before.pumps, stopped)
    and identical(@tolerances, before.tolerances)
    and @circuit.is_same_but_for_flows(before.circuit)
}

fn Farm.checked_tank(self, tank: Int) -> Size fails Problem {
  if not 0 <= tank < @circuit.tanks.size { fail :no_such_tank(tank) }
  tank
}

// Returns the count if the tank has that many fish.
fn Farm.checked_count(self, tank: Int, count: Int) -> Count fails Problem {
  held = @circuit.tanks[@checked_tank(tank)].stock.count
  if count < 0 { fail :negative }
  if count > held { fail :too_few_fish(held) }
  count
}

spec fn Farm.has_tank(self, tank: Int) -> Bool { 0 <= tank < @circuit.tanks.size }

spec fn Farm.fish(self, tank: Int) -> Int {
  if @has_tank(tank) { @circuit.tanks[tank].stock.count } else { 0 }
}

spec fn Farm.undigested(self, tank: Int) -> Int {
  if @has_tank(tank) { @circuit.tanks[tank].stock.undigested() } else { 0 }
}

// Says that nothing about the water differs, unless it's the tanks' aeration.
spec fn has_same_water(circuit: Circuit, before: Circuit) -> Bool {
  identical(circuit.filter, before.filter)
    and circuit.tanks.size == before.tanks.size
    and every at, tank in circuit.tanks {
      aeration_per_hour = tank.water.aeration_per_hour
      identical(tank.water, Water { ..before.tanks[at].water, aeration_per_hour })
        and identical(tank.inlet_oxygen_mg_per_l, before.tanks[at].inlet_oxygen_mg_per_l)
    }
}

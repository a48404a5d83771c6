// The tanks and the filter, with the water that goes round between them.

import ./amounts { Micrograms, max_micrograms, minutes_per_day }
import ./climate { Climate }
import ./filter { Filter, Stage }
import ./stock { Count, Diet, Metabolism, Stock, max_fish }
import ./tank { Tank }
import ./water { Waste, Water }

// The farm's totals since it began. Feed and waste are in micrograms, and they balance exactly.
pub data Books {
  // The fish that are in the tanks now.
  fish: Count,
  feed_served: Micrograms = 0,
  feed_digested: Micrograms = 0,
  // The undigested feed in fish that were taken off the farm.
  feed_taken_out: Micrograms = 0,
  // What was in the water when the farm began.
  first_waste: Waste,
  ammonia_excreted: Micrograms = 0,
  // What the filter has turned into nitrite.
  ammonia_removed: Micrograms = 0,
  // What the filter has turned into nitrate.
  nitrite_removed: Micrograms = 0,
  // What fresh water has pushed down the drain.
  discharged: Waste = Waste {},
  // What measurements have added to the water.
  found: Waste = Waste {},
  // What measurements have taken out of it.
  written_off: Waste = Waste {},
}

// Enters the difference between the waste that some water was thought to hold, and what it does.
fn Books.enter_correction(edit self, modelled: Waste, measured: Waste) {
  proved require @found.total() + measured.excess_over(modelled).total() <= max_micrograms
  proved require @written_off.total() + modelled.total() <= max_micrograms

  @found.add(measured.excess_over(modelled))
  @written_off.add(modelled.excess_over(measured))
}

spec fn fish_in(tanks: [Tank]) -> Int { tanks.sum(tank => tank.stock.count) }
spec fn feed_in(tanks: [Tank]) -> Int { tanks.sum(tank => tank.stock.undigested()) }
spec fn ammonia_in(tanks: [Tank]) -> Int { tanks.sum(tank => tank.water.waste.ammonia) }
spec fn nitrite_in(tanks: [Tank]) -> Int { tanks.sum(tank => tank.water.waste.nitrite) }
spec fn nitrate_in(tanks: [Tank]) -> Int { tanks.sum(tank => tank.water.waste.nitrate) }
spec fn waste_in(tanks: [Tank]) -> Int { ammonia_in(tanks) + nitrite_in(tanks) + nitrate_in(tanks) }

// A tank's air, as it is now.
pub data Aeration {
  // The transfer rate (kLa), as in a plan.
  per_hour: F64,
  // How long until it goes back to the plan's. It's 0 if no change is in force.
  minutes_left: Int,
}

// While a tank's water has some other aeration, this keeps the plan's.
data AirChange { planned_per_hour: F64, minutes_left: Int } where minutes_left > 0

pub type Circuit {
  pub readonly tanks: List<Tank>,
  // The change that's in force for each tank. They're inside the circuit, so that a forecast sees
  // them end. The list is empty until the first one, so that a farm with none pays nothing.
  air_changes: List<AirChange?> = [],
  pub readonly filter: Filter,
  pub readonly books: Books,
  pub readonly diet: Diet,
  pub climate: Climate,
  pub fresh_liters_per_day: F64,
}
  claim fish_in(@tanks) == @books.fish
  claim @air_changes.size <= @tanks.size

  // All the feed that was served is in a fish, or was digested, or left in a fish.
  claim feed_in(@tanks) + @books.feed_digested + @books.feed_taken_out == @books.feed_served

  // All the waste that was made or found is in the water, or went on to the next stage, or was
  // discharged or written off.
  claim ammonia_in(@tanks)
      + @filter.water.waste.ammonia
      + @books.ammonia_removed
      + @books.discharged.ammonia
      + @books.written_off.ammonia
    == @books.first_waste.ammonia + @books.found.ammonia + @books.ammonia_excreted
  claim nitrite_in(@tanks)
      + @filter.water.waste.nitrite
      + @books.nitrite_removed
      + @books.discharged.nitrite
      + @books.written_off.nitrite
    == @books.first_waste.nitrite + @books.found.nitrite + @books.ammonia_removed
  claim nitrate_in(@tanks)
      + @filter.water.waste.nitrate
      + @books.discharged.nitrate
      + @books.written_off.nitrate
    == @books.first_waste.nitrate + @books.found.nitrate + @books.nitrite_removed

  // Together, these keep every amount in range.
  claim @books.ammonia_excreted <= @books.feed_digested
  claim @books.first_waste.total() + @books.found.total() + @books.feed_served <= max_micrograms

// Returns a circuit that has no tanks yet.
pub fn Circuit.new(
  filter: Filter,
  diet: Diet,
  climate: Climate,
  fresh_liters_per_day: F64,
) -> Circuit {
  proved require filter.water.waste.total() <= max_micrograms

  books = Books { fish: 0, first_waste: filter.water.waste }
  Circuit { tanks: [], filter, books, diet, climate, fresh_liters_per_day }
}

// Returns how much more feed or waste the books could count.
pub fn Circuit.room_in_books(self) -> Micrograms {
  max_micrograms - @books.first_waste.total() - @books.found.total() - @books.feed_served
}

pub fn Circuit.add_tank(edit self, tank: Tank) {
  proved require tank.stock.undigested() == 0
  proved require tank.water.waste.total() <= @room_in_books()
  proved require @books.fish + tank.stock.count <= max_fish

  @books.fish += tank.stock.count
  @books.first_waste.add(tank.water.waste)
  @tanks.push(tank)
}

pub fn Circuit.set_flow(edit self, at: Size, liters_per_minute: F64) {
  proved require at < @tanks.size

  @tanks[at].liters_per_minute = liters_per_minute
}

pub spec fn Circuit.is_same_but_for_flows(self, other: Circuit) -> Bool {
  identical(@filter, other.filter)
    and identical(@air_changes, other.air_changes)
    and @books == other.books
    and identical(@diet, other.diet)
    and identical(@climate, other.climate)
    and identical(@fresh_liters_per_day, other.fresh_liters_per_day)
    and @tanks.size == other.tanks.size
    and every at, tank in other.tanks {
      identical(@tanks[at], Tank { ..tank, liters_per_minute: @tanks[at].liters_per_minute })
    }
}

fn Circuit.air_change(self, at: Size) -> AirChange? { try @air_changes.get(at) }

pub fn Circuit.aeration(self, at: Size) -> Aeration {
  proved require at < @tanks.size

  minutes_left = @air_change(at)?.minutes_left else 0
  Aeration { per_hour: @tanks[at].water.aeration_per_hour, minutes_left }
}

// The aeration that a tank has when no change is in force.
pub spec fn Circuit.planned_aeration(self, at: Size) -> F64 {
  require at < @tanks.size

  if @air_change(at) is some(change) { change.planned_per_hour } else { @aeration(at).per_hour }
}

// Says that the air is as it was in `before`, but for these minutes having passed.
pub spec fn Circuit.has_air_after(self, before: Circuit, minutes: Int) -> Bool {
  identical(@filter.water.aeration_per_hour, before.filter.water.aeration_per_hour)
    and @tanks.size == before.tanks.size
    and every at in 0..@tanks.size {
      now = @aeration(at)
      was = before.aeration(at)
      planned = before.planned_aeration(at)
      now.minutes_left == max(was.minutes_left - minutes, 0)
        and identical(now.per_hour, if minutes < was.minutes_left { was.per_hour } else { planned })
        and identical(@planned_aeration(at), planned)
    }
}

// Gives a tank an aeration for some minutes, in place of any earlier change.
pub fn Circuit.set_aeration(edit self, at: Size, per_hour: F64, minutes: Int) {
  proved require at < @tanks.size

  planned_per_hour = @air_change(at)?.planned_per_hour else @tanks[at].water.aeration_per_hour
  @air_changes.grow_to(@tanks.size, none)
  if minutes > 0 {
    @air_changes[at] = AirChange { planned_per_hour, minutes_left: minutes }
    @tanks[at].water.aeration_per_hour = per_hour
  } else {
    @air_changes[at] = none
    @tanks[at].water.aeration_per_hour = planned_per_hour
  }
}

pub fn Circuit.serve(edit self, at: Size, meal: Micrograms) {
  proved require at < @tanks.size and meal <= @room_in_books()
  proved require meal == 0 or @tanks[at].stock.count > 0

  @tanks[at].stock.eat(meal)
  @books.feed_served += meal
}

pub fn Circuit.add_fish(edit self, at: Size, fish: Stock) {
  proved require at < @tanks.size and fish.undigested() == 0
  proved require @books.fish + fish.count <= max_fish

  @tanks[at].stock.join(fish)
  @books.fish += fish.count
}

pub fn Circuit.remove_fish(edit self, at: Size, count: Count) {
  proved require at < @tanks.size and count <= @tanks[at].stock.count

  netted = @tanks[at].stock.net(count)
  @books.fish -= count
  @books.feed_taken_out += netted.undigested()
}

pub fn Circuit.move_fish(edit self, from: Size, to: Size, count: Count) {
  proved require from < @tanks.size and to < @tanks.size and count <= @tanks[from].stock.count

  netted = @tanks[from].stock.net(count)
  @tanks[to].stock.join(netted)
}

pub fn Circuit.correct_tank_water(edit self, at: Size, measured: Water) {
  proved require at < @tanks.size
  proved require measured.waste.excess_over(@tanks[at].water.waste).total() <= @room_in_books()

  @books.enter_correction(@tanks[at].water.waste, measured.waste)
  @tanks[at].water = measured
}

pub fn Circuit.correct_filter_water(edit self, measured: Water) {
  proved require measured.waste.excess_over(@filter.water.waste).total() <= @room_in_books()

  @books.enter_correction(@filter.water.waste, measured.waste)
  @filter.water = measured
}

pub fn Circuit.correct_weight(edit self, at: Size, grams_each: F64) {
  proved require at < @tanks.size

  @tanks[at].stock.weigh(grams_each)
}

pub fn Circuit.correct_capacity(edit self, stage: Stage, g_per_day: F64) {
  @filter.resize(stage, g_per_day)
}

// Steps everything by a minute. Each tank overflows into the filter, the filter works on the
// mixture, and each tank gets back as much water as it gave. That's the backward Euler step for
// well-mixed tanks, so it's stable at any flow.
pub fn Circuit.step(edit self) {
  claim @tanks.size == old @tanks.size
  claim every at, tank in @tanks { tank.stock.count == (old @tanks)[at].stock.count }
  claim @has_air_after(old self, 1)

  first_oxygen = @filter.water.oxygen_mg_per_l
  metabolism = live_in_all(edit @tanks, first_oxygen, @diet, @climate)
  @books.feed_digested += metabolism.digested
  @books.ammonia_excreted += metabolism.ammonia

  fresh_liters = @fresh_liters_per_day / minutes_per_day
  var inflow = @filter.water.aeration(@climate).plus(fresh_liters, @climate.oxygen_saturation)
  var mixed_liters = @filter.water.liters + fresh_liters
  for tank in @tanks {
    inflow.add(tank.oxygen_overflow(first_oxygen, @climate))
    mixed_liters += tank.exchanged_liters()
  }

  removed = @filter.treat(collect_overflow(edit @tanks), mixed_liters, inflow, @climate)
  @books.ammonia_removed += removed.ammonia
  @books.nitrite_removed += removed.nitrite

  @books.discharged.add(@filter.water.waste.draw_off(fresh_liters / mixed_liters))
  refill(edit @tanks, edit @filter.water.waste, mixed_liters - fresh_liters)
  for edit tank in @tanks {
    tank.follow_filter(first_oxygen, @filter.water.oxygen_mg_per_l, @climate)
  }

  // This comes last, so that a tank has one aeration for the whole minute.
  prove have_same_air(@tanks, old @tanks)
  count_down_air(edit @air_changes, edit @tanks)
}

spec fn have_same_air(tanks: [Tank], before: [Tank]) -> Bool {
  tanks.size == before.size and every at, tank in tanks {
    identical(tank.water.aeration_per_hour, before[at].water.aeration_per_hour)
  }
}

// Takes a minute off each change of air, and ends those that have none left.
fn count_down_air(edit changes: [AirChange?], edit tanks: [Tank]) {
  proved require changes.size <= tanks.size

  claim every at, was in old changes {
    match was {
      none => changes[at] is none
      some(change) => if change.minutes_left == 1 {
        changes[at] is none
          and identical(tanks[at].water.aeration_per_hour, change.planned_per_hour)
      } else {
        changes[at] is some(now)
          and now.minutes_left == change.minutes_left - 1
          and identical(now.planned_per_hour, change.planned_per_hour)
      }
    }
  }

  claim every at, tank in old tanks {
    is_over = at < changes.size and (old changes)[at]?.minutes_left == 1
    is_over or identical(tanks[at].water.aeration_per_hour, tank.water.aeration_per_hour)
  }

  for at, edit change in changes {
    some(was) = change else continue
    if was.minutes_left > 1 {
      change = AirChange { ..was, minutes_left: was.minutes_left - 1 }
    } else {
      tanks[at].water.aeration_per_hour = was.planned_per_hour
      change = none
    }
  }
}

// The circuit as it will be after some minutes, if nobody touches it.
pub spec fn Circuit.after(self, minutes: Int) -> Circuit {
  claim result.tanks.size == @tanks.size
  claim every at, tank in result.tanks { tank.stock.count == @tanks[at].stock.count }

  if minutes <= 0 { self } else { @after(minutes - 1).stepped() }
}

// Only claims use this, since they can't call `step` themselves.
fn Circuit.stepped(self) -> Circuit {
  var next = copy self
  next.step()
  next
}

// Steps the fish in every tank, and returns what they did in all.
fn live_in_all(
  edit tanks: [Tank],
  filter_oxygen_mg_per_l: F64,
  diet: Diet,
  climate: Climate,
) -> Metabolism {
  proved require ammonia_in(tanks) + feed_in(tanks) <= max_micrograms

  claim feed_in(tanks) + result.digested == feed_in(old tanks)
  claim ammonia_in(tanks) == ammonia_in(old tanks) + result.ammonia
  claim result.ammonia <= result.digested
  claim nitrite_in(tanks) == nitrite_in(old tanks) and nitrate_in(tanks) == nitrate_in(old tanks)
  claim fish_in(tanks) == fish_in(old tanks)
  claim have_same_air(tanks, old tanks)
  claim every at, tank in tanks { tank.stock.count == (old tanks)[at].stock.count }

  var total = Metabolism {}
  for edit tank in tanks {
    invariant feed_in(tanks) + total.digested == feed_in(old tanks)
    invariant ammonia_in(tanks) == ammonia_in(old tanks) + total.ammonia
    invariant total.ammonia <= total.digested

    metabolism = tank.live(filter_oxygen_mg_per_l, diet, climate)
    total.digested += metabolism.digested
    total.ammonia += metabolism.ammonia
    total.oxygen_mg += metabolism.oxygen_mg
  }

  total
}

// Removes the waste that overflows from the tanks in a minute, and returns it.
fn collect_overflow(edit tanks: [Tank]) -> Waste {
  proved require waste_in(tanks) <= max_micrograms

  claim is_only_waste_moved(old tanks, Waste {}, tanks, result)

  var overflow = Waste {}
  for edit tank in tanks {
    invariant is_only_waste_moved(old tanks, Waste {}, tanks, overflow)

    overflow.add(tank.overflow())
  }

  overflow
}

// Gives each tank back its water, from a mixture that has `pool` in `mixed_liters`.
fn refill(edit tanks: [Tank], edit pool: Waste, mixed_liters: F64) {
  proved require waste_in(tanks) + pool.total() <= max_micrograms

  claim is_only_waste_moved(old tanks, old pool, tanks, pool)

  var liters_left = mixed_liters
  for edit tank in tanks {
    liters = tank.exchanged_liters()
    tank.water.waste.add(pool.draw_off(liters / liters_left))
    liters_left -= liters
  }
}

// Says that waste has passed between the tanks and a pool with no loss, and the fish and the air
// are as they were.
spec fn is_only_waste_moved(
  before: [Tank],
  pool_before: Waste,
  after: [Tank],
  pool_after: Waste,
) -> Bool {
  ammonia_in(after) + pool_after.ammonia == ammonia_in(before) + pool_before.ammonia
    and nitrite_in(after) + pool_after.nitrite == nitrite_in(before) + pool_before.nitrite
    and nitrate_in(after) + pool_after.nitrate == nitrate_in(before) + pool_before.nitrate
    and fish_in(after) == fish_in(before)
    and feed_in(after) == feed_in(before)
    and after.size == before.size
    and have_same_air(after, before)
    and every at, tank in after { tank.stock.count == before[at].stock.count }
}

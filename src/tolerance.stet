// The farm's table of what fish of each size can stand.

import ./problem { Problem }
import ./tank { Tank }
import ./water { Quality }

pub type Measure = oxygen | ammonia | free_ammonia | nitrite | nitrate

// These are in mg/L, as in Quality. Water that's exactly at a limit is within it. A maximum may be
// infinite, for no limit.
pub data Limits {
  min_oxygen: F64,
  max_ammonia: F64,
  max_free_ammonia: F64,
  max_nitrite: F64,
  max_nitrate: F64,
}

// The measures that a rule looks at.
pub type Scope =
  | every_measure
  // Nitrite and nitrate. The filter makes those, and sends them to every tank, whichever was fed.
  | shared_waste

// This repeats the comparisons in `admits`, so that the claims would catch a slip there.
pub spec fn is_within_for(water: Quality, limits: Limits, scope: Scope) -> Bool {
  water.nitrite <= limits.max_nitrite
    and water.nitrate <= limits.max_nitrate
    and if scope is :every_measure {
      water.oxygen >= limits.min_oxygen
        and water.ammonia <= limits.max_ammonia
        and water.free_ammonia <= limits.max_free_ammonia
    }
}

pub spec fn is_within(water: Quality, limits: Limits) -> Bool {
  is_within_for(water, limits, :every_measure)
}

// Says that none of these limits is stricter than the other's.
pub spec fn Limits.is_no_stricter_than(self, other: Limits) -> Bool {
  not (@min_oxygen > other.min_oxygen
    or @max_ammonia < other.max_ammonia
    or @max_free_ammonia < other.max_free_ammonia
    or @max_nitrite < other.max_nitrite
    or @max_nitrate < other.max_nitrate)
}

// Says that one measure is within its limit. A NaN would count as beyond it.
pub fn Limits.admits(self, water: Quality, measure: Measure) -> Bool {
  match measure {
    :oxygen => water.oxygen >= @min_oxygen
    :ammonia => water.ammonia <= @max_ammonia
    :free_ammonia => water.free_ammonia <= @max_free_ammonia
    :nitrite => water.nitrite <= @max_nitrite
    :nitrate => water.nitrate <= @max_nitrate
  }
}

// Says that each measure in the scope is within its limit.
pub fn Limits.admits_all(self, water: Quality, scope: Scope) -> Bool {
  claim result == is_within_for(water, self, scope)

  match scope {
    :every_measure => @breach(water) is none
    :shared_waste => @admits(water, :nitrite) and @admits(water, :nitrate)
  }
}

// Returns the first measure that's beyond its limit.
pub fn Limits.breach(self, water: Quality) -> Measure? {
  claim (result is none) == is_within(water, self)

  Measure.all.first_where(measure => not @admits(water, measure))
}

// Returns the limits, loosened just enough for this water to be within them.
pub fn Limits.loosened_for(self, water: Quality) -> Limits {
  // They let nothing past any line, at the old limits or past them, that this water is within.
  claim every line: Limits {
    every scope: Scope {
      if line.is_no_stricter_than(self) and is_within_for(water, line, scope) {
        every other: Quality {
          if is_within_for(other, result, scope) { is_within_for(other, line, scope) }
        }
      }
    }
  }

  worst = @worst_water().worst_with(water)
  Limits {
    min_oxygen: worst.oxygen,
    max_ammonia: worst.ammonia,
    max_free_ammonia: worst.free_ammonia,
    max_nitrite: worst.nitrite,
    max_nitrate: worst.nitrate,
  }
}

// Returns the worst water that's within the limits.
fn Limits.worst_water(self) -> Quality {
  Quality {
    oxygen: @min_oxygen,
    ammonia: @max_ammonia,
    free_ammonia: @max_free_ammonia,
    nitrite: @max_nitrite,
    nitrate: @max_nitrate,
  }
}

// One row of the table. It's for fish from its weight up to, but not including, the next row's.
pub data Tolerance {
  from_grams: F64,
  // The most undigested feed that a fish can hold, as a percentage of its weight.
  full_gut_percent: F64,
  // Beyond these, meals are withheld.
  feeding: Limits,
  // Beyond these, the fish are in danger. None may be stricter than its feeding limit.
  danger: Limits,
}

fn Tolerance.is_sound(self) -> Bool {
  worst = @feeding.worst_water()
  are_maxima_real =
    [worst.ammonia, worst.free_ammonia, worst.nitrite, worst.nitrate].all(limit => limit >= 0.0)

  0.0 <= @full_gut_percent <= 100.0
    and @danger.min_oxygen >= 0.0
    and are_maxima_real
    and @danger.breach(worst) is none
}

pub type Tolerances { pub readonly rows: List<Tolerance> }
  claim @rows.size > 0
  claim every i in 0..@rows.size {
    every j in i + 1..@rows.size { @rows[i].from_grams < @rows[j].from_grams }
  }

// The rows have to start from 0 g and go up, so that every fish has exactly one.
pub fn Tolerances.new(rows: [Tolerance]) -> Tolerances fails Problem {
  claim if succeeds { identical(result.rows, rows) }

  if rows.is_empty() { fail :bad_tolerance(0) }
  for at, row in rows {
    is_in_order = if at == 0 {
      row.from_grams == 0.0
    } else {
      rows[at - 1].from_grams < row.from_grams
    }

    if not is_in_order or not row.is_sound() { fail :bad_tolerance(at) }
  }

  Tolerances { rows }
}

// Says that the row at `at` is the one for fish of this weight.
pub spec fn Tolerances.covers(self, at: Int, grams_each: F64) -> Bool {
  0 <= at < @rows.size
    and @rows[at].from_grams <= grams_each
    and (at + 1 == @rows.size or grams_each < @rows[at + 1].from_grams)
}

pub fn Tolerances.row_for(self, grams_each: F64) -> read Tolerance {
  claim every at, row in @rows {
    if @covers(at, grams_each) { identical(result, row) }
  }

  var at = @rows.size - 1
  while at > 0 and grams_each < @rows[at].from_grams { at -= 1 }
  @rows[at]
}

// Returns the row for a tank's fish at their present size. An empty tank has no limits to keep.
pub fn Tolerances.for_fish_in(self, tank: Tank) -> read Tolerance? {
  from self

  // Both the code and the claims' words use this, so it has claims of its own.
  claim (result is none) == (tank.stock.count == 0)
  claim if result is some(row) { identical(row, @row_for(tank.stock.grams_each)) }

  if tank.stock.count == 0 { return none }
  @row_for(tank.stock.grams_each)
}

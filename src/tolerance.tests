const feeding = Limits {
  min_oxygen: 6.0,
  max_ammonia: 2.0,
  max_free_ammonia: 0.02,
  max_nitrite: 1.0,
  max_nitrate: 100.0,
}

fn row_from(from_grams: F64) -> Tolerance {
  Tolerance { from_grams, full_gut_percent: 2.0, feeding, danger: feeding }
}

test "water at a limit is within it, and the least bit more is beyond it" {
  edge = Quality { oxygen: 6.0, ammonia: 2.0, free_ammonia: 0.02, nitrite: 1.0, nitrate: 100.0 }
  expect feeding.breach(edge) is none
  expect feeding.breach(Quality { ..edge, oxygen: 5.999_999 }) == :oxygen
  expect feeding.breach(Quality { ..edge, ammonia: 2.000_001 }) == :ammonia
  expect feeding.breach(Quality { ..edge, free_ammonia: 0.020_001 }) == :free_ammonia
  expect feeding.breach(Quality { ..edge, nitrite: 1.000_001 }) == :nitrite
  expect feeding.breach(Quality { ..edge, nitrate: 100.000_001 }) == :nitrate
}

test "a row starts at its own weight, and the last has no end" {
  sizes = Tolerances([row_from(0.0), row_from(50.0), row_from(1000.0)])
  for (grams_each, row) in [
    (0.001, 0.0),
    (49.999, 0.0),
    (50.0, 50.0),
    (1000.0, 1000.0),
    (1e7, 1000.0),
  ] {
    expect sizes.row_for(grams_each).from_grams == row
  }
}

test "a table that would give some fish no row, or two, is refused" {
  expect Tolerances([]) fails :bad_tolerance(0)
  expect Tolerances([row_from(each(1.0, -1.0))]) fails :bad_tolerance(0)
  last = row_from(each(50.0, 20.0, F64.nan()))
  expect Tolerances([row_from(0.0), row_from(50.0), last]) fails :bad_tolerance(2)
}

test "a row that makes no sense is refused" {
  var row = row_from(0.0)
  match each(0..9) {
    0 => row.full_gut_percent = each(-1.0, 101.0, F64.nan())
    1 => row.feeding.max_nitrite = each(-1.0, F64.nan())
    2 => row.feeding.min_oxygen = F64.nan()
    3 => row.danger.min_oxygen = each(-1.0, 6.1, F64.nan())
    4 => row.danger.max_free_ammonia = each(0.01, F64.nan())
    5 => row.feeding.max_ammonia = each(-1.0, F64.nan())
    6 => row.feeding.max_free_ammonia = each(-1.0, F64.nan())
    7 => row.feeding.max_nitrate = each(-1.0, F64.nan())
    else => row.feeding.max_nitrate = F64.infinity()
  }

  expect Tolerances([row]) fails :bad_tolerance(0)
  expect Tolerances([row_from(0.0), Tolerance { ..row, from_grams: 50.0 }]) fails :bad_tolerance(1)
}

test "a limit or a gut can be zero" {
  strict = Limits { ..feeding, max_nitrite: 0.0 }
  expect Tolerances([
    Tolerance { ..row_from(0.0), full_gut_percent: 0.0, feeding: strict },
  ]) succeeds
}

test "a maximum can be left open" {
  open = Limits { ..feeding, max_nitrate: F64.infinity() }
  expect Tolerances([Tolerance { ..row_from(0.0), feeding: open, danger: open }]).rows.size == 1
}

test "only the limit that the water is beyond is loosened, and only as far as the water" {
  var water = Quality { oxygen: 9.0, ammonia: 0.0, free_ammonia: 0.0, nitrite: 0.0, nitrate: 0.0 }
  var loosened = feeding
  expect feeding.loosened_for(water) == feeding

  match each(Measure.all) {
    :oxygen => (water.oxygen, loosened.min_oxygen) = (4.0, 4.0)
    :ammonia => (water.ammonia, loosened.max_ammonia) = (3.0, 3.0)
    :free_ammonia => (water.free_ammonia, loosened.max_free_ammonia) = (0.5, 0.5)
    :nitrite => (water.nitrite, loosened.max_nitrite) = (7.0, 7.0)
    :nitrate => (water.nitrate, loosened.max_nitrate) = (200.0, 200.0)
  }

  expect feeding.loosened_for(water) == loosened
}

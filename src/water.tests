const mild = Climate(20.0, 7.0)

fn cubic_meter(oxygen_mg_per_l: F64, aeration_per_hour: F64 = 0.0) -> Water {
  Water { liters: 1000.0, aeration_per_hour, oxygen_mg_per_l, waste: Waste {} }
}

test "quality is given in milligrams per liter" {
  waste = Waste { ammonia: 500_000, nitrite: 250_000, nitrate: 40_000_000 }
  quality = Water { ..cubic_meter(8.0), waste }.quality(mild)
  expect quality.oxygen == 8.0 and quality.ammonia == 0.5
  expect quality.nitrite == 0.25 and quality.nitrate == 40.0
  expect quality.free_ammonia.is_near(0.001_98, 0.000_01)
}

test "drawing off water takes the same share of each waste" {
  var waste = Waste { ammonia: 100, nitrite: 40, nitrate: 8000 }
  expect waste.draw_off(0.25) == Waste { ammonia: 25, nitrite: 10, nitrate: 2000 }
  expect waste == Waste { ammonia: 75, nitrite: 30, nitrate: 6000 }
}

test "still water loses the oxygen that's used, until there's none" {
  var water = cubic_meter(8.0)
  water.use_oxygen(3000.0, Inflow {})
  expect water.oxygen_mg_per_l == 5.0
  water.use_oxygen(6000.0, Inflow {})
  expect water.oxygen_mg_per_l == 0.0
}

test "oxygen settles where the flow replaces what's used, however strong the flow is" {
  liters = each(50.0, 1000.0, 1e6)
  var water = cubic_meter(2.0)
  for _ in 0..600 {
    water.use_oxygen(3.0 * liters, Inflow {}.plus(liters, 10.0))
    expect water.oxygen_mg_per_l < 7.000001
  }

  expect water.oxygen_mg_per_l.is_near(7.0, 1e-6)
}

test "aeration brings water to saturation from either side" {
  var water = cubic_meter(each(0.0, 20.0), aeration_per_hour: 6.0)
  for _ in 0..300 { water.use_oxygen(0.0, water.aeration(mild)) }
  expect water.oxygen_mg_per_l.is_near(mild.oxygen_saturation, 1e-6)
}

test "the worst of two waters has the lower oxygen, and the higher of each waste" {
  first = Quality { oxygen: 5.0, ammonia: 1.0, free_ammonia: 0.02, nitrite: 0.3, nitrate: 90.0 }
  second = Quality { oxygen: 8.0, ammonia: 2.0, free_ammonia: 0.01, nitrite: 0.4, nitrate: 80.0 }
  worst = Quality { oxygen: 5.0, ammonia: 2.0, free_ammonia: 0.02, nitrite: 0.4, nitrate: 90.0 }
  expect first.worst_with(second) == worst and second.worst_with(first) == worst
}

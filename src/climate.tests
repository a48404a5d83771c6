test "oxygen saturation agrees with the published tables" {
  for (celsius, mg_per_l) in [(0.0, 14.62), (10.0, 11.29), (20.0, 9.09), (30.0, 7.56)] {
    expect Climate(celsius, 7.0).oxygen_saturation.is_near(mg_per_l, 0.01)
  }
}

test "the share of free ammonia agrees with the published tables" {
  for (celsius, ph, percent) in [(20.0, 7.0, 0.396), (20.0, 8.0, 3.82), (25.0, 9.0, 36.3)] {
    expect (Climate(celsius, ph).free_ammonia_share * 100.0 / percent).is_near(1.0, 0.005)
  }
}

test "fish and bacteria live about twice as fast in water that's ten degrees warmer" {
  expect Climate(20.0, 7.0).fish_pace == 1.0 and Climate(20.0, 7.0).bacteria_pace == 1.0
  expect Climate(30.0, 7.0).fish_pace == 2.0
  expect Climate(30.0, 7.0).bacteria_pace.is_near(1.97, 0.01)
}

test "acid water stalls the bacteria" {
  expect Climate(20.0, 7.5).bacteria_comfort > 0.95
  expect Climate(20.0, 5.0).bacteria_comfort < 0.1
}

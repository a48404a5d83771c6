import /tests/helpers { kilogram }
import ./filter { Capacity }
import ./water { Quality, Water }

fn water_of(liters: F64, waste: Waste = Waste {}, aeration_per_hour: F64 = 0.0) -> Water {
  Water { liters, aeration_per_hour, oxygen_mg_per_l: 9.0, waste }
}

fn circuit_of(
  tanks: [Tank],
  fresh_liters_per_day: F64 = 0.0,
  filter_water: Water = water_of(5000.0, aeration_per_hour: 10.0),
) -> Circuit {
  // As in a plan, the fish haven't eaten, and the books can count them and the waste.
  require tanks.all(tank => tank.stock.undigested() == 0)
  require tanks.sum(tank => tank.stock.count) <= max_fish
  require tanks.sum(tank => tank.water.waste.total()) + filter_water.waste.total() <= max_micrograms

  capacity = Capacity { ammonia_g_per_day: 800.0, nitrite_g_per_day: 800.0 }
  filter = Filter(filter_water, capacity, 3000.0)
  diet = Diet { protein_percent: 45.0, conversion_ratio: 1.25 }
  var circuit = Circuit(filter, diet, Climate(20.0, 7.2), fresh_liters_per_day)
  for tank in tanks { circuit.add_tank(tank) }
  circuit
}

fn stocked(liters_per_minute: F64) -> Tank {
  stock = Stock(400, 1000.0)
  Tank { water: water_of(10_000.0), stock, liters_per_minute, inlet_oxygen_mg_per_l: 12.0 }
}

fn salted(liters_per_minute: F64) -> Tank {
  Tank {
    water: water_of(10_000.0, Waste { nitrate: kilogram }),
    stock: Stock(0, 0.0),
    liters_per_minute,
  }
}

// Returns the quality of one tank's water after each minute.
fn Circuit.watch(edit self, at: Size, minutes: Int) -> List<Quality> {
  var history = List<Quality>()
  for _ in 0..minutes {
    @step()
    history.push(@tanks[at].water.quality(@climate))
  }

  history
}

test "after a meal, oxygen falls, then ammonia rises, then nitrite, and all three recover" {
  var circuit = circuit_of([stocked(300.0)])
  fasting = circuit.watch(0, 600)[599]
  circuit.serve(0, 2 * kilogram)
  minutes = circuit.watch(0, 3 * 1440)

  lowest_oxygen = minutes.find_min_by(water => water.oxygen) else panic("no minutes")
  most_ammonia = minutes.find_max_by(water => water.ammonia) else panic("no minutes")
  most_nitrite = minutes.find_max_by(water => water.nitrite) else panic("no minutes")
  expect 240 < lowest_oxygen < most_ammonia < most_nitrite < 720
  expect minutes[lowest_oxygen].oxygen < fasting.oxygen - 2.0

  last = minutes[minutes.size - 1]
  expect last.oxygen.is_near(fasting.oxygen, 0.02) and last.ammonia < 0.001 and last.nitrite < 0.001
}

test "waste spreads evenly through tanks and filter, and never overshoots at any flow" {
  flow = each(100.0, 10_000.0, 1e9)
  var circuit = circuit_of([salted(flow), Tank { ..salted(flow), water: water_of(10_000.0) }])
  minutes = circuit.watch(1, 3000)
  expect minutes.all(water => water.nitrate < 40.001)
  expect minutes[2999].nitrate.is_near(40.0, 0.001)
  expect circuit.filter.water.quality(circuit.climate).nitrate.is_near(40.0, 0.001)
}

// A tank of 100 to 25,600 liters, whose flow is from 0.1 to 100 million liters a minute.
data TankSketch { size: u8, oxygen: u8, flow: u8, has_fish: Bool }

fn TankSketch.tank(self) -> Tank {
  count = Int(@size) + 1
  oxygen_mg_per_l = 5.0 + F64(@oxygen) / 25.0
  Tank {
    water: Water { ..water_of(100.0 * F64(count)), oxygen_mg_per_l },
    stock: if @has_fish { Stock(count, 1000.0) } else { Stock(0, 0.0) },
    liters_per_minute: F64(10.0).powi(Int(@flow) % 10 - 1),
  }
}

fn Circuit.oxygen_mg(self) -> F64 {
  var total = @filter.water.liters * @filter.water.oxygen_mg_per_l
  for tank in @tanks { total += tank.water.liters * tank.water.oxygen_mg_per_l }
  total
}

test "with nothing to add oxygen, a farm loses just what its fish breathe, at any flows" (
  tanks: [TankSketch; 3],
  filter: TankSketch,
) {
  var circuit = circuit_of(tanks.map(sketch => sketch.tank()), filter_water: filter.tank().water)
  at_first = circuit.oxygen_mg()
  for minute in 1..=120 {
    circuit.step()
    breathed = F64(circuit.books.fish * minute) * 110.0 / 60.0
    expect circuit.oxygen_mg().is_near(at_first - breathed, at_first * 1e-6)
  }
}

test "a tank with no flow keeps its own waste, and gets none from the others" {
  var circuit = circuit_of([salted(0.0), stocked(300.0)], fresh_liters_per_day: 5000.0)
  circuit.serve(1, kilogram)
  _ = circuit.watch(0, 1440)
  expect circuit.tanks[0].water.waste == Waste { nitrate: kilogram }
}

test "as much fresh water as the farm holds leaves 1/e of its nitrate" {
  var circuit = circuit_of([salted(1000.0)], fresh_liters_per_day: 1500.0)
  _ = circuit.watch(0, 10 * 1440)
  expect (F64(circuit.books.discharged.nitrate) / F64(kilogram)).is_near(0.632, 0.001)
}

test "fresh water brings oxygen, and dilutes the filter before any water goes back to a tank" {
  // In a minute, 5000 liters each of filter water, fresh water and overflow are mixed.
  tank = Tank { ..salted(10_000.0), water: Water { ..salted(0.0).water, oxygen_mg_per_l: 0.0 } }
  var circuit = circuit_of([tank], fresh_liters_per_day: 5000.0 * 1440.0)
  circuit.step()
  third = F64(kilogram) / 2.0 / 3.0
  expect F64(circuit.books.discharged.nitrate).is_near(third, 1.0)
  expect F64(circuit.filter.water.waste.nitrate).is_near(third, 1.0)
  expect F64(circuit.tanks[0].water.waste.nitrate).is_near(4.0 * third, 1.0)

  // The filter had 9 mg/L, and its aerator is as good as 833 liters of fresh water. The tank had no
  // oxygen, and ends with half of the filter's level, so it dilutes the filter as 5000 liters
  // would.
  saturated_liters = 5000.0 + 5000.0 / 6.0
  level = (5000.0 * 9.0 + saturated_liters * 9.092) / (10_000.0 + saturated_liters)
  expect circuit.filter.water.oxygen_mg_per_l.is_near(level, 0.001)
  expect circuit.tanks[0].water.oxygen_mg_per_l.is_near(level / 2.0, 0.001)
}

test "fish that use up all their oxygen take no more from the filter than flows to them" {
  crowded = Tank {
    water: water_of(1000.0),
    stock: Stock(100_000, 1000.0),
    liters_per_minute: 100.0,
  }

  filter_water = Water {
    ..water_of(5000.0, aeration_per_hour: 10.0),
    oxygen_mg_per_l: each(0.0, 9.0),
  }

  var circuit = circuit_of([crowded], filter_water: filter_water)
  expect circuit.watch(0, 600).all(water => water.oxygen == 0.0)

  // The aerator's 833 liters are mixed with 100 that have no oxygen.
  aerated_liters = 5000.0 / 6.0
  level = 9.092 * aerated_liters / (aerated_liters + 100.0)
  expect circuit.filter.water.oxygen_mg_per_l.is_near(level, 0.001)
}

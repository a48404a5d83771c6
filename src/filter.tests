const mild = Climate(20.0, 7.5)
const liters = 50_000.0

fn filter_of(
  g_per_day: F64,
  max_g_per_day: F64 = 10_000.0,
  aeration_per_hour: F64 = 10.0,
) -> Filter {
  water = Water { liters, aeration_per_hour, oxygen_mg_per_l: 9.0, waste: Waste {} }
  Filter(
    water,
    Capacity { ammonia_g_per_day: g_per_day, nitrite_g_per_day: g_per_day },
    max_g_per_day,
  )
}

// Drips ammonia into the filter, and returns what's in it at the end of each day.
fn Filter.run(edit self, days: Int, g_per_day: Int, climate: Climate = mild) -> List<Waste> {
  var history = List<Waste>()
  drip = Waste { ammonia: g_per_day * 1_000_000 / 1440 }
  for _ in 0..days {
    for _ in 0..1440 { _ = @treat(drip, liters, @water.aeration(climate), climate) }
    history.push(@water.waste)
  }

  history
}

test "a new filter has an ammonia peak, then a nitrite peak, and then clears both" {
  var filter = filter_of(0.0)
  days = filter.run(60, 144)
  ammonia_peak = days.find_max_by(day => day.ammonia) else panic("no days")
  nitrite_peak = days.find_max_by(day => day.nitrite) else panic("no days")
  expect 3 <= ammonia_peak < nitrite_peak <= 30

  quality = filter.water.quality(mild)
  expect quality.ammonia < 0.5 and quality.nitrite < 0.5
  expect days[59].total() == 60 * 144_000_000
}

test "a settled filter takes days to catch up with heavier feeding" {
  var filter = filter_of(600.0)
  settled = filter.run(60, 144)[59].ammonia
  before = filter.capacity().ammonia_g_per_day

  days = filter.run(60, 432)
  expect days[0].ammonia > 3 * settled and days[3].ammonia > 2 * settled
  expect (F64(days[59].ammonia) / F64(settled)).is_near(1.0, 0.05)
  expect (filter.capacity().ammonia_g_per_day / before).is_near(3.0, 0.05)
}

test "a starved filter removes nothing, and shrinks to its seed" {
  var filter = filter_of(600.0)
  expect filter.run(7, 0)[6] == Waste {}
  expect filter.capacity().ammonia_g_per_day.is_near(298.0, 1.0)
  _ = filter.run(60, 0)
  expect filter.capacity() == Capacity { ammonia_g_per_day: 20.0, nitrite_g_per_day: 20.0 }
}

test "a filter can't outgrow its media" {
  var filter = filter_of(100.0, max_g_per_day: 100.0)
  expect filter.run(10, 288)[9].ammonia > 1_880_000_000
  expect filter.capacity().ammonia_g_per_day == 100.0
}

test "a filter without air converts only what its oxygen allows" {
  var filter = filter_of(10_000.0, aeration_per_hour: 0.0)
  waste = filter.run(3, 288)[2]
  used_mg = 3.43 * milligrams(waste.nitrite) + 4.57 * milligrams(waste.nitrate)
  expect used_mg.is_near(9.0 * liters, 10.0) and filter.water.oxygen_mg_per_l < 0.001
}

test "a filter that's short of oxygen settles, and its second stage gets a share" {
  // Air brings about 1 g of oxygen a minute, and the two stages could use 7 and 2.
  water = Water { liters: 1000.0, aeration_per_hour: 7.0, oxygen_mg_per_l: 0.0, waste: Waste {} }
  capacity = Capacity { ammonia_g_per_day: 3000.0, nitrite_g_per_day: 3000.0 }
  var filter = Filter(water, capacity, 3000.0)
  plenty = Waste { ammonia: 10_000_000, nitrite: 10_000_000 }
  for minute in 0..30 {
    removed = filter.treat(plenty, 1000.0, filter.water.aeration(mild), mild)
    if minute < 10 { continue }

    expect filter.water.oxygen_mg_per_l.is_near(0.105, 0.005)
    expect (F64(removed.nitrite) / F64(removed.ammonia)).is_near(1.0, 0.01)
  }
}

test "cold or acid water leaves more ammonia" {
  var usual = filter_of(600.0), slowed = filter_of(600.0)
  climate = each(Climate(10.0, 7.5), Climate(20.0, 6.0))
  expect slowed.run(1, 144, climate)[0].ammonia > 2 * usual.run(1, 144)[0].ammonia
}

test "a starting capacity is kept between the seed and what the media can hold" {
  (planned, kept) = each((0.0, 20.0), (50_000.0, 10_000.0))
  expect filter_of(planned).capacity()
    == Capacity { ammonia_g_per_day: kept, nitrite_g_per_day: kept }
}

test "the two stages can't both breathe the same oxygen" {
  var filter = filter_of(1e9, max_g_per_day: 1e9, aeration_per_hour: 0.0)
  plenty = Waste { ammonia: 1_000_000_000, nitrite: 1_000_000_000 }
  removed = filter.treat(plenty, liters, Inflow {}, mild)
  used_mg = 3.43 * milligrams(removed.ammonia) + 1.14 * milligrams(removed.nitrite)
  expect used_mg.is_near(9.0 * liters, 0.01)
}

// The model divides by liters and by the conversion ratio, and its fits only hold for real water,
// so a range can't be widened without thought. Nor can one be narrowed without refusing some
// caller.
table range_of(quantity: Quantity) -> (F64, F64) {
  :liters                         => (1.0, 1e9)
  :liters_per_minute              => (0.0, 1e9)
  :liters_per_day or :g_per_day   => (0.0, 1e12)
  :aeration_per_hour or :mg_per_l => (0.0, 1e4)
  :celsius                        => (0.0, 40.0)
  :ph                             => (0.0, 14.0)
  :protein_percent                => (0.0, 100.0)
  :conversion_ratio               => (0.1, 100.0)
  :grams_each                     => (0.001, 1e7)
}

test "each range includes its ends, and nothing beyond them" {
  quantity = each(Quantity.all)
  (low, high) = range_of(quantity)
  expect quantity.checked(low) == low and quantity.checked(high) == high
  for beyond in [low - 1e-9, high * (1.0 + 1e-9)] {
    expect quantity.checked(beyond) fails :out_of_range(quantity)
  }
}

test describe {
  :out_of_range(:ph)        => "a value for ph isn't from 0 to 14"
  :no_such_tank(-1)         => "there's no tank -1"
  :no_such_pump(2)          => "there's no pump 2"
  :too_few_fish(40)         => "that tank has only 40 fish"
  :bad_tolerance(3)         => "tolerance row 3 is missing, out of order, or has a bad limit"
  :too_many_minutes(43_200) => "that's more than the limit of 43200 minutes"
  :no_such_kind(0)          => "there's no kind of measurement 0"
  :empty_tank(2)            => "tank 2 has no fish to weigh"
  :measured_twice(4)        => "measurement 4 repeats a weight or a capacity"
}

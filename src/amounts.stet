// Feed and waste are counted in whole micrograms, so that rounding can't lose or invent any. Rates
// are floats, but they only ever choose how much of a whole amount moves.

// This is a million tonnes. A few such amounts can be added without overflowing an Int.
pub const max_micrograms = 1_000_000_000_000_000_000

pub type Micrograms = Int where 0 <= it <= max_micrograms

pub const minutes_per_day = 1440.0

pub fn milligrams(amount: Micrograms) -> F64 { F64(amount) / 1e3 }

pub fn grams(amount: Micrograms) -> F64 { F64(amount) / 1e6 }

// Returns as much of `available` as is wanted, to the nearest microgram, or else all of it.
pub fn up_to(available: Micrograms, wanted: F64) -> Micrograms {
  claim result <= available

  wanted.round().to_int_clamped(0, available)
}

// Returns a fraction of an amount, to the nearest microgram.
pub fn portion(amount: Micrograms, fraction: F64) -> Micrograms {
  claim result <= amount

  up_to(amount, F64(amount) * fraction)
}

test portion {
  1000, 0.0    => 0
  1000, 0.2504 => 250
  1000, 0.2506 => 251
  1000, 1.0    => 1000
}

// A float can't hold this amount, and rounds it up.
expect portion(max_micrograms - 1, 1.0) == max_micrograms - 1

// The units, answers and comparisons that several files of tests use.

import /sturgeon { Farm }
import /src/measurement { Measurement }
import /src/outlook { Reserve }
import /src/rations { Cause, Ration }
import /src/tolerance { Measure }

// The library counts in micrograms, and so does every helper here.
pub const gram = 1_000_000
pub const kilogram = 1_000_000_000

// A drawn test's farm has three tanks, and each thing that it varies has four values.
pub type TankId = Int where 0 <= it < 3
pub type Choice = Int where 0 <= it < 4

pub fn full(micrograms: Int) -> Ration { Ration { micrograms, verdict: :in_full } }

pub fn cut_to(micrograms: Int, cause: Cause) -> Ration {
  Ration { micrograms, verdict: :trimmed(cause) }
}

pub fn withheld(measure: Measure) -> Ration {
  Ration { micrograms: 0, verdict: :withheld(measure) }
}

pub fn lasts(minutes: Int) -> Reserve { Reserve { minutes, runs_out: none } }

pub fn suffocates(minutes: Int) -> Reserve { Reserve { minutes, runs_out: :oxygen } }

pub fn in_tank(tank: Int, kind: Int, value: F64) -> Measurement {
  Measurement { kind, tank, value }
}

pub fn in_filter(kind: Int, value: F64) -> Measurement { Measurement { kind, value } }

// Compares the filter and the three tanks, but not the books, the standing readings or the air.
pub fn expect_same_water_and_fish(farm: Farm, other: Farm) {
  expect farm.read_filter() == other.read_filter()
  for tank in 0..3 { expect farm.read_tank(tank) == other.read_tank(tank) }
}

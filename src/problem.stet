// Why a call was refused. Numbers come from C as plain ints and doubles, and are checked here,
// because a broken range on an export's parameter would end the caller's process.

// The ranges are far wider than any farm needs, and only rule out what can't be real.
pub table Quantity  | low: F64 | high: F64 {
  liters            | 1.0      | 1e9
  liters_per_minute | 0.0      | 1e9
  liters_per_day    | 0.0      | 1e12
  aeration_per_hour | 0.0      | 1e4
  mg_per_l          | 0.0      | 1e4
  g_per_day         | 0.0      | 1e12
  celsius           | 0.0      | 40.0
  ph                | 0.0      | 14.0
  protein_percent   | 0.0      | 100.0
  conversion_ratio  | 0.1      | 100.0
  grams_each        | 0.001    | 1e7
}

// Time is stepped a minute at a time, so these keep a wild number from hanging the caller. One call
// can advance or forecast a leap year.
pub const max_minutes = 366 * 24 * 60

// A round of meals is tried out many times, so it gets less. Even at 0 °C, a meal is all but
// digested in a week.
pub const max_look_ahead_minutes = 30 * 24 * 60

// The longest that a reading can stand.
pub const max_standing_minutes = 30 * 24 * 60

// The longest that a tank's air can be changed for.
pub const max_aeration_minutes = 30 * 24 * 60

pub type Problem =
  // A number is outside its range, or isn't a number.
  | out_of_range(Quantity)
  // A count of fish, feed or minutes is less than zero.
  | negative
  | no_such_tank(Int)
  | no_such_pump(Int)
  // The tank has only this many.
  | too_few_fish(Int)
  | same_tank
  // There has to be one meal for each tank.
  | wrong_meal_count
  // This row of the tolerance table is missing, out of order, or has a number that makes no sense.
  | bad_tolerance(Int)
  // The farm would have over a trillion fish, or a million tonnes of feed and waste in its books.
  | too_much
  // The most that's allowed is this many.
  | too_many_minutes(Int)
  // This isn't one of the kinds of measurement.
  | no_such_kind(Int)
  // This tank has no fish to weigh.
  | empty_tank(Int)
  // The measurement at this place in the list repeats a weight or a capacity.
  | measured_twice(Int)

// Returns a line for a person to read.
export fn describe(problem: Problem) -> Text {
  match problem {
    :out_of_range(kind) => "a value for {kind.name} isn't from {kind.low} to {kind.high}"
    :negative => "a count of fish, feed or minutes is negative"
    :no_such_tank(tank) => "there's no tank {tank}"
    :no_such_pump(pump) => "there's no pump {pump}"
    :too_few_fish(count) => "that tank has only {count} fish"
    :same_tank => "fish can't be moved to the tank that they're in"
    :wrong_meal_count => "there has to be one meal for each tank"
    :bad_tolerance(row) => "tolerance row {row} is missing, out of order, or has a bad limit"
    :too_much => "that's more fish, feed or waste than the farm's books can count"
    :too_many_minutes(most) => "that's more than the limit of {most} minutes"
    :no_such_kind(kind) => "there's no kind of measurement {kind}"
    :empty_tank(tank) => "tank {tank} has no fish to weigh"
    :measured_twice(at) => "measurement {at} repeats a weight or a capacity"
  }
}

// Returns the value if it's in range.
pub fn Quantity.checked(self, value: F64) -> F64 fails Problem {
  if not @low <= value <= @high { fail :out_of_range(self) }
  value
}

// Returns the minutes if they're from 0 to `most`.
pub fn checked_minutes(minutes: Int, most: Int) -> Int fails Problem {
  if minutes < 0 { fail :negative }
  if minutes > most { fail :too_many_minutes(most) }
  minutes
}

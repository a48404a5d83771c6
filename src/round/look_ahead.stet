// What a round is tried out against, which stays the same however often its meals are cut.

import ../circuit { Circuit }
import ../outlook { are_worst_waters, is_worst_water, worst_water }
import ../tolerance { Tolerances }
import ../water { Quality }

pub type LookAhead {
  // This is the circuit before the round.
  pub readonly circuit: read Circuit,
  pub readonly tolerances: read Tolerances,
  pub readonly minutes: Int,
  // Most rounds never need this forecast, so it isn't made until it's asked for.
  unfed_forecast: List<Quality>? = none,
}
  claim if @unfed_forecast is some(known) { are_worst_waters(known, @circuit, @minutes) }

pub fn LookAhead.new(circuit: Circuit, tolerances: Tolerances, minutes: Int) -> LookAhead {
  LookAhead { circuit, tolerances, minutes }
}

// Returns the worst water that a tank would have with no meals at all.
pub fn LookAhead.worst_if_unfed(edit self, at: Size) -> Quality {
  proved require at < @circuit.tanks.size

  claim is_worst_water(result, @circuit, at, @minutes)

  forecast = @unfed_forecast.take() else worst_water(@circuit, @minutes)
  worst = forecast[at]
  @unfed_forecast = forecast
  worst
}

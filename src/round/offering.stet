// What each tank could be given, going by how things are in it now.

import ../circuit { Circuit }
import ../climate { Climate }
import ../rations { Ration }
import ../standing { Standing }
import ../tank { Tank }
import ../tolerance { Tolerances }
import ./rules { are_untrimmed, is_allowed }

// Returns the rations as they are before any look ahead.
pub fn offer_all(
  circuit: Circuit,
  standing: [Standing],
  tolerances: Tolerances,
  wanted: [Int],
) -> List<Ration> {
  proved require wanted.size == circuit.tanks.size == standing.size
    and wanted.all(meal => meal >= 0)

  claim are_untrimmed(result, wanted, circuit, standing, tolerances)

  List.filled_by(
    wanted.size,
    at => offer(wanted[at], circuit.tanks[at], standing[at], tolerances, circuit.climate),
  )
}

// Returns the most that a tank could be given, going by how things are in it now.
fn offer(
  wanted: Int,
  tank: Tank,
  readings: Standing,
  tolerances: Tolerances,
  climate: Climate,
) -> Ration {
  proved require wanted >= 0

  claim is_allowed(result, wanted, tank, readings, tolerances, climate)

  row = tolerances.for_fish_in(tank) else return Ration { micrograms: 0, verdict: :no_fish }
  if row.feeding.breach(readings.worst_with(tank.water.quality(climate), climate))
      is some(measure) {
    return Ration { micrograms: 0, verdict: :withheld(measure) }
  }

  appetite = tank.stock.appetite(row.full_gut_percent)
  if wanted > appetite {
    return Ration { micrograms: appetite, verdict: :trimmed(:appetite) }
  }

  Ration { micrograms: wanted, verdict: :in_full }
}

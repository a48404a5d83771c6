// Decides how much of each meal to serve.

import ./amounts { Micrograms }
import ./circuit { Circuit }
import ./climate { Climate }
import ./problem { Problem }
import ./tank { Tank }
import ./tolerance { Measure, Tolerances, is_within }

// Why a ration is the size that it is.
pub type Verdict =
  | in_full
  | no_fish
  // This measure is beyond its feeding limit now, so the tank gets nothing.
  | withheld(Measure)
  // The fish have no room for more.
  | trimmed_to_appetite

pub data Ration { micrograms: Micrograms, verdict: Verdict }

// Says that a tank's water is within the feeding limits for its fish.
pub spec fn is_fit_to_feed(tank: Tank, tolerances: Tolerances, climate: Climate) -> Bool {
  is_within(tank.water.quality(climate), tolerances.row_for(tank.stock.grams_each).feeding)
}

// Says what holds of every ration, however it was trimmed.
pub spec fn is_allowed(
  ration: Ration,
  wanted: Int,
  tank: Tank,
  tolerances: Tolerances,
  climate: Climate,
) -> Bool {
  is_fit = is_fit_to_feed(tank, tolerances, climate)
  ration.micrograms <= wanted
    and (ration.micrograms == 0 or (is_fit and tank.stock.count > 0))
    and (ration.verdict is :no_fish) == (tank.stock.count == 0)
    and (ration.verdict is :withheld(_)) == (tank.stock.count > 0 and not is_fit)
    and (ration.verdict is :in_full)
      == (tank.stock.count > 0 and is_fit and ration.micrograms == wanted)
}

// Returns a ration for each tank, given the micrograms that are wanted for each.
pub fn decide(circuit: Circuit, tolerances: Tolerances, wanted: [Int]) -> List<Ration>
    fails Problem {
  claim if succeeds {
    result.size == wanted.size == circuit.tanks.size and every at, ration in result {
      is_allowed(ration, wanted[at], circuit.tanks[at], tolerances, circuit.climate)
    }
  }

  if wanted.size != circuit.tanks.size { fail :wrong_meal_count }
  if wanted.any(meal => meal < 0) { fail :negative }

  List.filled_by(
    wanted.size,
    at => offer(wanted[at], circuit.tanks[at], tolerances, circuit.climate),
  )
}

// Returns the most that a tank could be given, going by how things are in it now.
fn offer(wanted: Int, tank: Tank, tolerances: Tolerances, climate: Climate) -> Ration {
  proved require wanted >= 0

  claim is_allowed(result, wanted, tank, tolerances, climate)

  if tank.stock.count == 0 { return Ration { micrograms: 0, verdict: :no_fish } }

  row = tolerances.row_for(tank.stock.grams_each)
  if row.feeding.breach(tank.water.quality(climate)) is some(measure) {
    return Ration { micrograms: 0, verdict: :withheld(measure) }
  }

  appetite = tank.stock.appetite(row.full_gut_percent)
  if wanted > appetite {
    return Ration { micrograms: appetite, verdict: :trimmed_to_appetite }
  }

  Ration { micrograms: wanted, verdict: :in_full }
}

// Puts each ration in its tank, or fails and puts none.
pub fn serve(edit circuit: Circuit, rations: [Ration]) fails Problem {
  proved require rations.size == circuit.tanks.size
  proved require every at, ration in rations {
    ration.micrograms == 0 or circuit.tanks[at].stock.count > 0
  }

  spec before = old circuit

  claim fails == (total(rations) > before.room_in_books())
  claim if fails { identical(circuit, before) }
  claim circuit.tanks.size == before.tanks.size
  claim every at, tank in circuit.tanks { tank.stock.count == before.tanks[at].stock.count }
  claim if succeeds {
    every at, tank in circuit.tanks {
      tank.stock.undigested() == before.tanks[at].stock.undigested() + rations[at].micrograms
    }
  }

  var room = circuit.room_in_books()
  for at, ration in rations {
    invariant room == before.room_in_books() - total(rations[..at]) and room >= 0

    room -= ration.micrograms
    if room < 0 { fail :too_much }
  }

  for at, ration in rations {
    invariant circuit.room_in_books() >= total(rations[at..])
    invariant every i, tank in circuit.tanks {
      eaten = if i < at { rations[i].micrograms } else { 0 }
      tank.stock.undigested() == before.tanks[i].stock.undigested() + eaten
    }

    circuit.serve(at, ration.micrograms)
  }
}

spec fn total(rations: [Ration]) -> Int { rations.sum(ration => ration.micrograms) }

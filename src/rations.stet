// What each tank gets from a round of meals, and how that's served. round/ decides it.

import ./amounts { Micrograms }
import ./circuit { Circuit }
import ./problem { Problem }
import ./tank { Tank }
import ./tolerance { Measure }

// Why a ration is the size that it is.
pub type Verdict =
  | in_full
  | no_fish
  // This measure is beyond its feeding limit now, in the modelled water or a standing reading, so
  // the tank gets nothing.
  | withheld(Measure)
  // The tank gets less than was wanted, and perhaps nothing.
  | trimmed(Cause)

// What more feed would have done.
pub type Cause =
  // It wouldn't have fitted in the fish.
  | appetite
  // It would have taken this measure beyond the tank's feeding limit.
  | water(Measure)
  // It would have taken this tank's nitrite or nitrate beyond the feeding limit, or endangered its
  // fish, through the water that they share.
  | other_tank(Int)

pub data Ration { micrograms: Micrograms, verdict: Verdict }

// Returns the circuit as it would be just after these rations.
pub fn served(circuit: Circuit, rations: [Ration]) -> Circuit fails Problem {
  proved require can_eat(circuit.tanks, rations)

  var fed = copy circuit
  serve(edit fed, rations)
  fed
}

// Puts each ration in its tank, or fails and puts none.
pub fn serve(edit circuit: Circuit, rations: [Ration]) fails Problem {
  proved require can_eat(circuit.tanks, rations)

  spec before = old circuit

  claim fails == (total(rations) > before.room_in_books())
  claim if fails or rations.all(ration => ration.micrograms == 0) { identical(circuit, before) }
  claim circuit.tanks.size == before.tanks.size
  claim every at, tank in circuit.tanks { tank.stock.count == before.tanks[at].stock.count }
  claim if succeeds {
    every at, tank in circuit.tanks {
      tank.stock.undigested() == before.tanks[at].stock.undigested() + rations[at].micrograms
    }
  }

  var room = circuit.room_in_books()
  for at, ration in rations {
    invariant room == before.room_in_books() - total(rations[..at]) and room >= 0

    room -= ration.micrograms
    if room < 0 { fail :too_much }
  }

  for at, ration in rations {
    invariant circuit.room_in_books() >= total(rations[at..])

    circuit.serve(at, ration.micrograms)
  }
}

pub spec fn can_eat(tanks: [Tank], rations: [Ration]) -> Bool {
  rations.size == tanks.size
    and every at, ration in rations { ration.micrograms == 0 or tanks[at].stock.count > 0 }
}

pub spec fn total(rations: [Ration]) -> Int { rations.sum(ration => ration.micrograms) }

// Decides a round: offers each meal, cuts them until the round passes, and undoes needless cuts.

import ../amounts { Micrograms }
import ../circuit { Circuit }
import ../problem { Problem }
import ../rations { Ration, served, total }
import ../standing { Standing }
import ../tolerance { Tolerances }
import ./judging { are_unopposed, find_objections }
import ./look_ahead { LookAhead }
import ./offering { offer_all }
import ./restoring { restore }
import ./rules { are_allowed, are_harmless, are_untrimmed, is_sensible, pass_every_rule }

// Returns a ration for each tank, given the micrograms that are wanted for each. The whole round is
// tried out together, so a tank's place in the list doesn't give it first call on the filter.
pub fn decide(
  circuit: Circuit,
  standing: [Standing],
  tolerances: Tolerances,
  wanted: [Int],
  look_ahead_minutes: Int,
) -> List<Ration> fails Problem {
  proved require standing.size == circuit.tanks.size

  claim if succeeds { are_allowed(result, wanted, circuit, standing, tolerances) }
  claim if succeeds { total(result) <= circuit.room_in_books() }
  claim if succeeds {
    pass_every_rule(result, circuit, served(circuit, result), tolerances, look_ahead_minutes)
  }

  claim if is_sensible(wanted, circuit) { succeeds and total(result) <= wanted.sum() }
  claim if succeeds
      and are_harmless(
        offer_all(circuit, standing, tolerances, wanted),
        circuit,
        tolerances,
        look_ahead_minutes,
      ) {
    are_untrimmed(result, wanted, circuit, standing, tolerances)
  }

  if wanted.size != circuit.tanks.size { fail :wrong_meal_count }
  if wanted.any(meal => meal < 0) { fail :negative }

  offers = offer_all(circuit, standing, tolerances, wanted)
  var ahead = LookAhead(circuit, tolerances, look_ahead_minutes), rations = copy offers
  loop {
    decreases total(rations)
    invariant are_allowed(rations, wanted, circuit, standing, tolerances)
    invariant if are_harmless(offers, circuit, tolerances, look_ahead_minutes) {
      identical(rations, offers)
    }

    objections = find_objections(edit ahead, rations)
    spec tried = rations
    var is_any_cut = false
    for at, edit ration in rations {
      invariant total(rations) <= total(tried) - (if is_any_cut { 1 } else { 0 })
      invariant is_any_cut or (identical(rations, tried) and are_unopposed(tried[..at], objections))

      if ration.micrograms > 0 and objections[at] is some(cause) {
        micrograms = next_smaller(ration.micrograms, offers[at].micrograms)
        ration = Ration { micrograms, verdict: :trimmed(cause) }
        is_any_cut = true
      }
    }

    if not is_any_cut { return restore(edit ahead, offers, rations) }
  }
}

// Cuts a ration by a tenth of what was first offered. Small rations lose only a third at a time, or
// a tank that can never bear a whole tenth would never be fed. Under a hundredth, it gives up.
fn next_smaller(ration: Micrograms, offered: Micrograms) -> Micrograms {
  proved require 0 < ration <= offered

  claim result < ration

  smaller = ration - min(offered.ceil_div(10), ration.ceil_div(3))
  if smaller < offered / 100 { 0 } else { smaller }
}

test next_smaller {
  1000, 1000 => 900
  300, 1000  => 200
  200, 1000  => 133
  15, 1000   => 10
  14, 1000   => 0
  1, 1       => 0
}

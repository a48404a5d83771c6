// Undoes the cuts that were made for feed that's never served.

import ../problem { Problem }
import ../rations { Ration, can_eat, served, total }
import ./judging { find_objections, pass_look_ahead }
import ./look_ahead { LookAhead }

// Meals are cut together, so good ones may have been cut for feed that was then cut away itself.
// This gives them back, if they all pass beside the meals that stay cut.
pub fn restore(edit ahead: LookAhead, offers: [Ration], trimmed: [Ration]) -> List<Ration>
    fails Problem {
  proved require can_eat(ahead.circuit.tanks, offers) and are_cut_from(trimmed, offers)

  claim if total(offers) <= ahead.circuit.room_in_books() { succeeds }
  claim if succeeds { are_picked_from(result, trimmed, offers) }
  claim if succeeds and not identical(result, trimmed) {
    total(result) <= ahead.circuit.room_in_books()
      and pass_look_ahead(result, served(ahead.circuit, result), ahead)
  }

  if trimmed == offers { return trimmed }

  for stays_cut in ways_to_stay_cut(edit ahead, trimmed) {
    uncut = List.filled_by(trimmed.size, at => if stays_cut[at] { trimmed[at] } else { offers[at] })

    // Both of these rounds have been tried already.
    if uncut == trimmed or uncut == offers { continue }
    if find_objections(edit ahead, uncut).all(objection => objection is none) { return uncut }
  }

  trimmed
}

// Returns each choice of which meals stay cut, in the order to try them. Those are the meals that
// were cut for oxygen or to nothing. But good meals can go to nothing along with a hopeless one, so
// the first choice gives them back too.
fn ways_to_stay_cut(edit ahead: LookAhead, trimmed: [Ration]) -> List<List<Bool>> {
  proved require trimmed.size == ahead.circuit.tanks.size

  claim every stays_cut in result { stays_cut.size == trimmed.size }

  oxygen_or_nothing = trimmed.map(ration => is_cut_for_oxygen(ration) or ration.micrograms == 0)
  if not trimmed.any(ration => ration.micrograms == 0 and ration.verdict is :trimmed(:water(_))) {
    return [oxygen_or_nothing]
  }

  oxygen_or_hopeless = List.filled_by(
    trimmed.size,
    at => is_cut_for_oxygen(trimmed[at]) or is_hopeless(edit ahead, at),
  )

  [oxygen_or_hopeless, oxygen_or_nothing]
}

fn is_cut_for_oxygen(ration: Ration) -> Bool { ration.verdict is :trimmed(:water(:oxygen)) }

// Says that a tank would pass a feeding limit with no meals at all.
fn is_hopeless(edit ahead: LookAhead, at: Size) -> Bool {
  proved require at < ahead.circuit.tanks.size

  row = ahead.tolerances.for_fish_in(ahead.circuit.tanks[at]) else return false
  row.feeding.breach(ahead.worst_if_unfed(at)) is not none
}

spec fn are_cut_from(trimmed: [Ration], offers: [Ration]) -> Bool {
  trimmed.size == offers.size
    and every at, ration in trimmed { ration.micrograms <= offers[at].micrograms }
}

// Says that each tank has its ration from one round or the other.
spec fn are_picked_from(rations: [Ration], first: [Ration], second: [Ration]) -> Bool {
  rations.size == first.size == second.size
    and every at, ration in rations { ration == first[at] or ration == second[at] }
}

// Undoes the cuts that were made for feed that's never served.

import ../problem { Problem }
import ../rations { Ration, can_eat, served, total }
import ./judging { find_objections }
import ./look_ahead { LookAhead }
import ./rules { pass_every_rule }

// Meals are cut together, so good ones may have been cut for feed that was then cut away itself.
// This gives them back, if they all pass beside the meals that were cut for oxygen or to nothing.
pub fn restore(edit ahead: LookAhead, offers: [Ration], trimmed: [Ration]) -> List<Ration>
    fails Problem {
  proved require can_eat(ahead.circuit.tanks, offers) and are_cut_from(trimmed, offers)

  claim if total(offers) <= ahead.circuit.room_in_books() { succeeds }
  claim if succeeds { are_picked_from(result, trimmed, offers) }
  claim if succeeds and not identical(result, trimmed) {
    total(result) <= ahead.circuit.room_in_books()
      and pass_every_rule(
        result,
        ahead.circuit,
        served(ahead.circuit, result),
        ahead.tolerances,
        ahead.minutes,
      )
  }

  // Good meals can go to nothing along with a hopeless one. So the first try leaves a tank with
  // nothing only if it would pass a feeding limit with no meals at all.
  if trimmed.any(ration => ration.micrograms == 0 and ration.verdict is :trimmed(:water(_))) {
    is_hopeless = List.filled_by(trimmed.size, at => {
      ahead.tolerances.for_fish_in(ahead.circuit.tanks[at]) is some(row)
        and row.feeding.breach(ahead.worst_if_unfed(at)) is not none
    })

    if try_uncut(edit ahead, offers, trimmed, is_hopeless) is some(uncut) { return uncut }
  }

  gets_nothing = trimmed.map(ration => ration.micrograms == 0)
  try_uncut(edit ahead, offers, trimmed, gets_nothing) else trimmed
}

// Returns the round with its cuts undone, except those for oxygen and those that are to stay, if
// that passes every rule.
fn try_uncut(
  edit ahead: LookAhead,
  offers: [Ration],
  trimmed: [Ration],
  stays_cut: [Bool],
) -> List<Ration>? fails Problem {
  proved require can_eat(ahead.circuit.tanks, offers) and are_cut_from(trimmed, offers)
  proved require stays_cut.size == trimmed.size

  claim if total(offers) <= ahead.circuit.room_in_books() { succeeds }
  claim if succeeds and result is some(uncut) {
    are_picked_from(uncut, trimmed, offers)
      and total(uncut) <= ahead.circuit.room_in_books()
      and pass_every_rule(
        uncut,
        ahead.circuit,
        served(ahead.circuit, uncut),
        ahead.tolerances,
        ahead.minutes,
      )
  }

  uncut = List.filled_by(trimmed.size, at => {
    is_for_oxygen = trimmed[at].verdict is :trimmed(:water(:oxygen))
    if is_for_oxygen or stays_cut[at] { trimmed[at] } else { offers[at] }
  })

  // Both of these rounds have been tried already.
  if uncut == trimmed or uncut == offers { return none }

  for at, objection in find_objections(edit ahead, uncut) {
    if uncut[at].micrograms > 0 and objection is not none { return none }
  }

  uncut
}

spec fn are_cut_from(trimmed: [Ration], offers: [Ration]) -> Bool {
  trimmed.size == offers.size
    and every at, ration in trimmed { ration.micrograms <= offers[at].micrograms }
}

// Says that each tank has its ration from one round or the other.
spec fn are_picked_from(rations: [Ration], first: [Ration], second: [Ration]) -> Bool {
  rations.size == first.size == second.size
    and every at, ration in rations { ration == first[at] or ration == second[at] }
}

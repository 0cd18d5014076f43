// Lemmas that say that each kind of step in a comparison passes over no match.
part of comparison

// Whether none of the atoms in `from..to` can go in the next slot.
spec fn none_fit(plan: Plan, compound: Molecule, placed: [Int], from: Int, to: Int) -> Bool {
  placed.size < plan.slots.size and every atom in from..to {
    placed.has(atom) or not plan.slots[placed.size].accepts(compound, placed, atom)
  }
}

proof fn after_skipping(plan: Plan, compound: Molecule, placed: [Int], from: Int, to: Int) {
  require misses_nothing(plan, compound, placed, from), none_fit(plan, compound, placed, from, to)
  claim misses_nothing(plan, compound, placed, to)
}

proof fn after_placing(plan: Plan, compound: Molecule, placed: [Int], from: Int, atom: Int) {
  require misses_nothing(plan, compound, placed, from), none_fit(plan, compound, placed, from, atom)
  require plan.allows(compound, placed), not placed.has(atom)
  require plan.slots[placed.size].accepts(compound, placed, atom)
  claim plan.allows(compound, placed + [atom])
  claim misses_nothing(plan, compound, placed + [atom], 0)
}

proof fn after_dead_end(plan: Plan, compound: Molecule, placed: [Int], from: Int) {
  require misses_nothing(plan, compound, placed, from), plan.allows(compound, placed)
  require none_fit(plan, compound, placed, from, compound.atoms.size)
  claim if placed.last() is some(last) {
    plan.allows(compound, placed[..placed.size - 1])
      and misses_nothing(plan, compound, placed[..placed.size - 1], last + 1)
  } else {
    plan.fragment.is_absent_from(compound)
  }

  if placed.size == 0 { unfilled_means_absent(plan, compound) }
}

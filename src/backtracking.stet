// What the work limit counts: the steps of a plain backtracking search. A comparison is proved to
// take exactly these, so it can't give up on a compound without having done the work.
import ./fragment { are_joined }
import ./molecule { Molecule }
import ./plan { Plan, Slot }

pub spec data Position {
  placed: List<Int>,   // The compound's atom in each of the plan's first slots.
  untried_from: Int,   // The atoms below this have been tried in the next slot.
  is_exhausted: Bool,  // There's nothing left to try.
}

// Whether the search has no answer yet after this many steps.
pub spec fn needs_more_than(plan: Plan, compound: Molecule, steps: Int) -> Bool {
  is_open(plan, position_after(plan, compound, steps))
}

pub spec fn is_open(plan: Plan, at: Position) -> Bool {
  not at.is_exhausted and at.placed.size < plan.slots.size
}

pub spec fn position_after(plan: Plan, compound: Molecule, steps: Int) -> Position {
  if steps <= 0 {
    return Position { placed: [], untried_from: 0, is_exhausted: false }
  }

  step(plan, compound, position_after(plan, compound, steps - 1))
}

// A step tries one atom in the next slot, or if none is left, takes back the last that was placed.
pub spec fn step(plan: Plan, compound: Molecule, at: Position) -> Position {
  if not is_open(plan, at) { return at }

  slot = plan.slots[at.placed.size]
  atom = next_to_try(slot, compound, at.placed, at.untried_from) else {
    last = at.placed.last() else return Position { ..at, is_exhausted: true }
    return Position { ..at, placed: at.placed[..at.placed.size - 1], untried_from: last + 1 }
  }

  if not at.placed.has(atom) and slot.accepts(compound, at.placed, atom) {
    Position { ..at, placed: at.placed + [atom], untried_from: 0 }
  } else {
    Position { ..at, untried_from: atom + 1 }
  }
}

pub spec fn next_to_try(slot: Slot, compound: Molecule, placed: [Int], start: Int) -> Int? {
  claim if result is some(atom) {
    start <= atom < compound.atoms.size and is_worth_trying(slot, compound, placed, atom)
  }

  claim every atom in start..(result else compound.atoms.size) {
    not is_worth_trying(slot, compound, placed, atom)
  }

  decreases max(compound.atoms.size - start, 0)

  if start >= compound.atoms.size { return none }
  if is_worth_trying(slot, compound, placed, start) { return start }
  next_to_try(slot, compound, placed, start + 1)
}

// If a slot is tied to an earlier one, only the neighbors of that one's atom cost a step.
pub spec fn is_worth_trying(slot: Slot, compound: Molecule, placed: [Int], atom: Int) -> Bool {
  tie = slot.ties.first() else return true
  placed.get(tie.slot) is some(neighbor) and are_joined(compound, neighbor, atom, tie.choice)
}

// Once there's an answer, more steps don't lose it.
pub proof fn answer_stays(plan: Plan, compound: Molecule, fewer: Int, more: Int) {
  require fewer <= more
  claim if needs_more_than(plan, compound, more) { needs_more_than(plan, compound, fewer) }
  decreases more - fewer

  if fewer < more { answer_stays(plan, compound, fewer, more - 1) }
}

// ## No step is wasted

// The steps that it takes to try every atom in every slot.
pub spec fn brute_force_steps(atoms: Int, slots: Int) -> Int {
  claim result >= 0

  if slots <= 0 or atoms < 0 { 0 } else { atoms * (1 + brute_force_steps(atoms, slots - 1)) + 1 }
}

// Backtracking never goes in circles, so with a high enough work limit, nothing is unchecked.
pub proof fn always_answers(plan: Plan, compound: Molecule, steps: Int) {
  require steps >= brute_force_steps(compound.atoms.size, plan.fragment.atoms.size)
  claim not needs_more_than(plan, compound, steps)

  steps_add_up(plan, compound, steps)
}

// What brute force would still have to do from a position.
spec fn steps_left(atoms: Int, slots: Int, placed: [Int], untried_from: Int) -> Int {
  claim result >= 1
  decreases placed.size

  here = max(atoms - untried_from, 0) * (1 + brute_force_steps(atoms, slots - placed.size - 1)) + 1
  last = placed.last() else return here
  here + steps_left(atoms, slots, placed[..placed.size - 1], last + 1)
}

spec fn steps_left_at(plan: Plan, compound: Molecule, at: Position) -> Int {
  steps_left(compound.atoms.size, plan.slots.size, at.placed, at.untried_from)
}

proof fn step_gains(plan: Plan, compound: Molecule, at: Position) {
  require is_open(plan, step(plan, compound, at))
  claim steps_left_at(plan, compound, step(plan, compound, at)) < steps_left_at(plan, compound, at)
}

proof fn steps_add_up(plan: Plan, compound: Molecule, steps: Int) {
  require steps >= 0
  claim if needs_more_than(plan, compound, steps) {
    steps + steps_left_at(plan, compound, position_after(plan, compound, steps))
      <= brute_force_steps(compound.atoms.size, plan.slots.size)
  }

  decreases steps

  if steps > 0 and needs_more_than(plan, compound, steps) {
    steps_add_up(plan, compound, steps - 1)
    step_gains(plan, compound, position_after(plan, compound, steps - 1))
  }
}

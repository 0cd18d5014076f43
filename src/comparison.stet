// Compares a fragment with one compound, atom by atom. It's a backtracking search that can be
// stopped after any step, and resumed later.
part proofs/comparison

import ./backtracking { needs_more_than, next_to_try, position_after }
import ./fragment { is_match }
import ./molecule { Link, Molecule }
import ./plan { Plan, Slot, unfilled_means_absent }
import ./structure { Structure }

pub type Comparison {
  pub readonly plan: Frozen<Plan>,
  pub readonly compound: Frozen<Structure>,
  pub readonly steps: Size = 0,  // A step tries one atom in a slot, or takes one back.
  placed: List<Int> = [],        // The compound's atom in each of the plan's first slots.
  untried_from: Int = 0,         // The atoms below this have been tried in the next slot.
}
  claim @plan.allows(@compound.counted, @placed) and @untried_from >= 0
  claim misses_nothing(@plan.value, @compound.counted, @placed, @untried_from)
  claim is_reached_in(@steps, @plan.value, @compound.counted, @placed, @untried_from)

// A match has the compound's atom for each atom of the fragment.
pub type Progress = found(atoms: List<Int>) | absent | undecided

pub fn Comparison.new(plan: Frozen<Plan>, compound: Frozen<Structure>) -> Comparison {
  claim identical(result.plan, plan) and identical(result.compound, compound) and result.steps == 0
  claim result.is_undecided()

  Comparison { plan, compound }
}

pub spec fn Comparison.is_undecided(self) -> Bool {
  needs_more_than(@plan.value, @compound.counted, @steps)
}

// Goes on until there's an answer, or the comparison has taken `step_limit` steps in all.
pub fn Comparison.run_until(edit self, step_limit: Size) -> Progress {
  proved require @is_undecided()
  claim terminates
  claim if result is :found(atoms) { is_match(@plan.fragment.value, @compound.counted, atoms) }
  claim if result is :absent { @plan.fragment.is_absent_from(@compound.counted) }
  claim (result is :undecided) == @is_undecided()
  claim if result is :undecided { @steps >= step_limit }
  claim old @steps <= @steps <= max(old @steps, step_limit)
  claim identical(@plan, old @plan) and identical(@compound, old @compound)

  // These are made again each time, so that a comparison that's set aside holds little memory.
  links = @compound.counted.links()
  var is_taken = List.filled(links.size, false)
  for done, atom in @placed {
    invariant is_taken.size == links.size and agrees_with(is_taken, @placed[..done])

    is_taken[atom] = true
  }

  while @placed.size < @plan.slots.size {
    // What's placed so far is right, and no way to fill the slots has been passed over.
    invariant @plan.allows(@compound.counted, @placed)
      and misses_nothing(@plan.value, @compound.counted, @placed, @untried_from)
    invariant is_taken.size == links.size and agrees_with(is_taken, @placed)
    invariant is_reached_in(@steps, @plan.value, @compound.counted, @placed, @untried_from)
      and not position_after(@plan.value, @compound.counted, @steps).is_exhausted

    if @steps >= step_limit { return :undecided }
    @steps += 1

    slot = @plan.slots[@placed.size]
    if next_candidate(slot, links, @placed, @untried_from) is some(atom) {
      if not is_taken[atom] and fits(slot, @compound.counted, links, @placed, atom) {
        proof after_placing(@plan.value, @compound.counted, @placed, @untried_from, atom)
        @placed.push(atom)
        is_taken[atom] = true
        @untried_from = 0
      } else {
        proof after_skipping(@plan.value, @compound.counted, @placed, @untried_from, atom + 1)
        @untried_from = atom + 1
      }
    } else {
      proof after_dead_end(@plan.value, @compound.counted, @placed, @untried_from)
      last = @placed.pop() else return :absent
      is_taken[last] = false
      @untried_from = last + 1
    }
  }

  :found(@plan.in_fragment_order(@placed))
}

// Returns the lowest atom, from `start` on, that's worth trying in a slot. If the slot is tied to
// an earlier one, only the neighbors of that one's atom are.
fn next_candidate(slot: Slot, links: [List<Link>], placed: [Int], start: Int) -> Int? {
  proved require start >= 0
  claim if result is some(atom) { atom >= start }
  claim every compound: Molecule {
    if compound.has_links(links) { result == next_to_try(slot, compound, placed, start) }
  }

  claim every compound: Molecule {
    if compound.has_links(links) {
      (result else 0) < links.size and every atom in start..(result else links.size) {
        not slot.accepts(compound, placed, atom)
      }
    }
  }

  tie = slot.ties.first() else return if start < links.size { start } else { none }

  var lowest: Int? = none
  neighbors = links[placed[tie.slot]]
  for done, link in neighbors {
    invariant if lowest is some(atom) {
      atom >= start and any each in neighbors { each.atom == atom and tie.choice.allows(each.kind) }
    }

    invariant every each in neighbors[..done] {
      if tie.choice.allows(each.kind) and each.atom >= start {
        lowest is some(atom) and atom <= each.atom
      }
    }

    if not tie.choice.allows(link.kind) or link.atom < start { continue }
    lowest = min(lowest else link.atom, link.atom)
  }

  lowest
}

fn fits(slot: Slot, compound: Molecule, links: [List<Link>], placed: [Int], atom: Int) -> Bool {
  proved require compound.has_links(links) and compound.has_heavy_links(links)
  claim result == slot.accepts(compound, placed, atom)

  slot.choice.allows(compound.atoms[atom])
    and links[atom].size >= slot.degree
    and (slot.max_heavy_degree is not some(limit) or compound.count_heavy(links[atom]) <= limit)
    and slot.ties.all(
      tie => links[atom].any(link => link.atom == placed[tie.slot] and tie.choice.allows(link.kind))
    )
}

// ## What the claims mean

// Whether this is where plain backtracking stands after that many steps.
spec fn is_reached_in(
  steps: Int,
  plan: Plan,
  compound: Molecule,
  placed: [Int],
  untried_from: Int,
) -> Bool {
  at = position_after(plan, compound, steps)
  at.placed == placed and at.untried_from == untried_from
}

// Whether `is_taken` is true of just the atoms in `placed`.
spec fn agrees_with(is_taken: [Bool], placed: [Int]) -> Bool {
  every atom, taken in is_taken { taken == placed.has(atom) }
}

// The search goes through the ways to fill the slots in dictionary order. This says that it hasn't
// yet gone past `filling`.
spec fn is_ahead(filling: [Int], placed: [Int], untried_from: Int) -> Bool {
  decreases placed.size

  if placed.is_prefix_of(filling)
      and (filling.size == placed.size or filling[placed.size] >= untried_from) {
    return true
  }

  last = placed.last() else return false
  is_ahead(filling, placed[..placed.size - 1], last + 1)
}

spec fn misses_nothing(plan: Plan, compound: Molecule, placed: [Int], untried_from: Int) -> Bool {
  every filling: List<Int> {
    if plan.is_filled_by(compound, filling) { is_ahead(filling, placed, untried_from) }
  }
}

// Compares a fragment with one compound, atom by atom. It's a backtracking search that can be
// stopped after any step, and resumed later.
import ./elements { Element }
import ./molecule { Link, Molecule }
import ./plan { Plan, Slot }

pub type Comparison {
  pub readonly plan: Frozen<Plan>,
  pub readonly compound: Frozen<Molecule>,
  pub readonly steps: Size = 0,  // A step tries one atom in a slot, or takes one back.
  placed: List<Int> = [],        // The compound's atom in each of the plan's first slots.
  untried_from: Int = 0,         // The atoms below this have been tried in the next slot.
}

// A match has the compound's atom for each atom of the fragment.
pub type Progress = found(atoms: List<Int>) | absent | undecided

pub fn Comparison.new(plan: Frozen<Plan>, compound: Frozen<Molecule>) -> Comparison {
  Comparison { plan, compound }
}

// Goes on until there's an answer, or the comparison has taken `step_limit` steps in all.
pub fn Comparison.run_until(edit self, step_limit: Size) -> Progress {
  // These are made again each time, so that a comparison that's set aside holds little memory.
  links = @compound.links()
  var is_taken = List.filled(links.size, false)
  for atom in @placed { is_taken[atom] = true }

  while @placed.size < @plan.slots.size {
    if @steps >= step_limit { return :undecided }
    @steps += 1

    slot = @plan.slots[@placed.size]
    if next_candidate(slot, links, @placed, @untried_from) is some(atom) {
      if not is_taken[atom] and fits(slot, @compound.atoms[atom], links[atom], @placed) {
        @placed.push(atom)
        is_taken[atom] = true
        @untried_from = 0
      } else {
        @untried_from = atom + 1
      }
    } else {
      last = @placed.pop() else return :absent
      is_taken[last] = false
      @untried_from = last + 1
    }
  }

  :found(@plan.in_fragment_order(@placed))
}

// Returns the lowest atom, from `start` on, that's worth trying in a slot. If the slot is tied to
// an earlier one, only the neighbors of that one's atom are.
fn next_candidate(slot: Slot, links: [List<Link>], placed: [Int], start: Int) -> Int? {
  tie = slot.ties.first() else return if start < links.size { start } else { none }

  var lowest: Int? = none
  for link in links[placed[tie.slot]] {
    if link.kind != tie.kind or link.atom < start { continue }
    lowest = min(lowest else link.atom, link.atom)
  }

  lowest
}

// Whether an atom of this element, with these links, can go in the slot.
fn fits(slot: Slot, element: Element, links: [Link], placed: [Int]) -> Bool {
  element == slot.element
    and links.size >= slot.degree
    and slot.ties.all(tie => links.has(Link { atom: placed[tie.slot], kind: tie.kind }))
}

// The order in which a fragment's atoms are placed on a compound, and what each of them needs.
import ./elements { Element }
import ./molecule { BondKind, Link, Molecule }

// A bond to the atom of an earlier slot.
pub data Tie { slot: Int, kind: BondKind }

// One atom of the fragment. `degree` is how many bonds it has.
pub data Slot { element: Element, degree: Int, ties: List<Tie> }

pub type Plan {
  pub readonly fragment: Frozen<Molecule>,
  pub readonly slots: List<Slot>,
  slot_of_atom: List<Int>,
}

pub fn Plan.new(fragment: Frozen<Molecule>) -> Plan {
  links = fragment.links()
  order = choose_order(fragment.atoms, links)
  slot_of_atom = inverse(order)
  slots = order.map(atom => Slot {
    element: fragment.atoms[atom],
    degree: links[atom].size,
    ties: links[atom]
      .map(link => Tie { slot: slot_of_atom[link.atom], kind: link.kind })
      .filter(tie => tie.slot < slot_of_atom[atom]),
  })

  Plan { fragment, slots, slot_of_atom }
}

// Takes a compound's atom for each slot, and returns them in the order of the fragment's atoms.
pub fn Plan.in_fragment_order(self, placed: [Int]) -> List<Int> {
  @slot_of_atom.map(slot => placed[slot])
}

// Any order gives right answers, but a wrong start is noticed soonest if the atoms with the fewest
// choices go first: those with bonds to atoms that are already placed, and then the rare ones.
fn choose_order(atoms: [Element], links: [List<Link>]) -> List<Int> {
  var order = List.filled_by(atoms.size, atom => atom)
  var placed_neighbors = List.filled(atoms.size, 0)
  for slot in 0..order.size {
    best = order[slot..].find_max_by(atom => {
      degree = links[atom].size
      (placed_neighbors[atom], degree > 0, rarity(atoms[atom]), degree)
    }) else panic("an atom is left for each slot")

    order.swap(slot, slot + best)
    for link in links[order[slot]] { placed_neighbors[link.atom] += 1 }
  }

  order
}

// Plant compounds are mostly hydrogen, then carbon, and then oxygen.
table rarity(element: Element) -> Int {
  1    => 0
  6    => 1
  8    => 2
  else => 3
}

fn inverse(order: [Int]) -> List<Int> {
  var positions = List.filled(order.size, 0)
  for position, item in order { positions[item] = position }

  positions
}

// The rule for aromatic rings, as README.md gives it. src/rings.stet is proved to follow this.
import ./molecule { Bond, BondKind, Molecule }

// Whether `counted` is the graph `drawn`, with each bond as the kind that it counts as.
pub spec fn counts_as(drawn: Molecule, counted: Molecule) -> Bool {
  counted.atoms == drawn.atoms
    and counted.bonds.size == drawn.bonds.size
    and every i, bond in drawn.bonds {
      counted.bonds[i] == Bond { ..bond, kind: counted_kind(drawn, bond) }
    }
}

pub spec fn counted_kind(graph: Molecule, bond: Bond) -> BondKind {
  if is_along_aromatic_ring(graph, bond) { :aromatic } else { bond.kind }
}

pub spec fn is_along_aromatic_ring(graph: Molecule, bond: Bond) -> Bool {
  any ring: List<Int> { is_aromatic_ring(graph, ring) and is_along(bond, ring) }
}

pub spec fn is_along(bond: Bond, ring: [Int]) -> Bool {
  any i, atom in ring { bond.joins(atom, next_atom(ring, i)) }
}

pub spec fn is_aromatic_ring(graph: Molecule, ring: [Int]) -> Bool {
  is_ring(graph, ring)
    and every atom in ring {
      may_take_part(graph, atom) and score(graph, atom) is not none
    }
    and total_score(graph, ring) == 6
}

// A ring is any closed path through five, six or seven distinct atoms.
pub spec fn is_ring(graph: Molecule, ring: [Int]) -> Bool {
  5 <= ring.size <= 7
    and ring.all_distinct(atom => atom)
    and every i, atom in ring { are_bonded(graph, atom, next_atom(ring, i)) }
}

pub spec fn next_atom(ring: [Int], i: Int) -> Int { ring.get(i + 1) else ring.first() else 0 }

pub spec fn are_bonded(graph: Molecule, a: Int, b: Int) -> Bool {
  any bond in graph.bonds { bond.joins(a, b) }
}

// The atom is C, N, O or S, and has at most three bonds.
pub spec fn may_take_part(graph: Molecule, atom: Int) -> Bool {
  graph.atoms.get(atom) is some(6 | 7 | 8 | 16) and graph.degree(atom) <= 3
}

// This goes by all of the atom's bonds as they're drawn, in the ring or out of it.
pub spec fn score(graph: Molecule, atom: Int) -> Int? {
  has_lone_oxygen = any other, element in graph.atoms {
    element == 8 and graph.degree(other) == 1 and graph.has_bond(atom, other, :double)
  }

  if has_lone_oxygen { return 0 }
  if any bond in graph.bonds { bond.touches(atom) and bond.kind is :double | :aromatic } {
    return 1
  }

  if graph.atoms.get(atom) is some(7 | 8 | 16) { 2 } else { none }
}

pub spec fn total_score(graph: Molecule, atoms: [Int]) -> Int {
  atoms.sum(atom => score(graph, atom) else 0)
}

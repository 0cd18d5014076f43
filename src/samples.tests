// Random graphs for tests, and a slow, plain model of what a match is.
import random
import ./collection { Collection }
import ./elements { Element }
import ./fragment { Fragment }
import ./molecule { Bond, BondKind, Molecule }
import ./notation
import ./structure { Structure }

// It has few elements and kinds of bond, so that one such graph is often found in another.
pub fn random_graph(edit rng: random.Rng, max_atoms: Size) -> Molecule {
  atoms =
    List.filled_by(1 + rng.below(max_atoms), _ => Element(if rng.below(5) == 0 { 8 } else { 6 }))
  density = 1 + rng.below(3)
  var bonds = List<Bond>()
  for a in 0..atoms.size {
    for b in 0..a {
      if rng.below(4) >= density { continue }
      bonds.push(Bond.between(a, b, if rng.below(6) == 0 { :double } else { :single }))
    }
  }

  Molecule(atoms, bonds)
}

pub fn unmarked(graph: Molecule) -> Fragment { notation.parse_fragment(notation.write(graph)) }

pub fn is_right_map(fragment: Molecule, compound: Molecule, atoms: [Int]) -> Bool {
  atoms.size == fragment.atoms.size
    and Set.of(atoms).size == atoms.size
    and atoms.map(atom => compound.atoms[atom]) == fragment.atoms
    and fragment.bonds.all(
      bond => is_bonded(compound, atoms[bond.low], atoms[bond.high], bond.kind)
    )
}

fn is_bonded(graph: Molecule, a: Int, b: Int, kind: BondKind) -> Bool {
  graph.bonds.any(bond => bond.kind == kind and bond.low == min(a, b) and bond.high == max(a, b))
}

// Tries every map that begins with `chosen`.
pub fn contains(compound: Molecule, fragment: Molecule, chosen: List<Int> = []) -> Bool {
  if chosen.size == fragment.atoms.size { return is_right_map(fragment, compound, chosen) }
  for atom in 0..compound.atoms.size {
    if not chosen.has(atom) and contains(compound, fragment, chosen + [atom]) { return true }
  }

  false
}

// Takes each compound's name and its graph.
pub fn collection_of(compounds: [(Text, Text)]) -> Frozen<Collection> {
  var made = Collection()
  for (name, graph) in compounds { made.add(name, Frozen.of(Structure(notation.parse(graph)))) }

  Frozen.of(made)
}

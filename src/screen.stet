// The quick screen, which rules a compound out if it has too few atoms of some element, or too few
// bonds of some type.
import ./counting
import ./elements { Element }
import ./molecule { Bond, BondKind, Molecule, is_match }

// A bond's kind and the elements that it joins, as in "C=O".
data BondType { kind: BondKind, lighter: Element, heavier: Element }

// The counts that a compound needs if it's to contain the fragment.
pub type Screen {
  pub readonly fragment: Frozen<Molecule>,
  atoms: List<(Element, Int)>,
  bonds: List<(BondType, Int)>,
}
  claim every (element, count) in @atoms { count == count_atoms(@fragment.value, element) }
  claim every (bond_type, count) in @bonds { count == count_bonds(@fragment.value, bond_type) }

pub fn Screen.new(fragment: Frozen<Molecule>) -> Screen {
  claim identical(result.fragment, fragment)

  graph = fragment.value
  types = Set.of(graph.bonds.map(bond => type_of(graph, bond))).keys()
  Screen {
    fragment,
    atoms: Set.of(graph.atoms).keys().map(element => (element, count_atoms(graph, element))),
    bonds: types.map(bond_type => (bond_type, count_bonds(graph, bond_type))),
  }
}

pub fn Screen.admits(self, compound: Molecule) -> Bool {
  // The screen never discards a true match.
  claim result or compound.lacks(@fragment.value)
  claim result == @is_met_by(compound)

  prove every atoms: List<Int> {
    if is_match(@fragment.value, compound, atoms) { @is_met_by(compound) }
  } by {
    match_meets_counts(self, compound, atoms)
  }

  @atoms.all(((element, count)) => count <= count_atoms(compound, element))
    and @bonds.all(((bond_type, count)) => count <= count_bonds(compound, bond_type))
}

fn count_atoms(graph: Molecule, element: Element) -> Int {
  graph.atoms.count(each => each == element)
}

fn count_bonds(graph: Molecule, bond_type: BondType) -> Int {
  graph.bonds.count(bond => type_of(graph, bond) == bond_type)
}

fn type_of(graph: Molecule, bond: Bond) -> BondType {
  (a, b) = (graph.atoms[bond.low], graph.atoms[bond.high])
  BondType { kind: bond.kind, lighter: min(a, b), heavier: max(a, b) }
}

pub spec fn Screen.is_met_by(self, compound: Molecule) -> Bool {
  every (element, count) in @atoms { count <= count_atoms(compound, element) }
    and every (bond_type, count) in @bonds { count <= count_bonds(compound, bond_type) }
}

proof fn match_meets_counts(screen: Screen, compound: Molecule, atoms: [Int]) {
  require is_match(screen.fragment.value, compound, atoms)
  claim screen.is_met_by(compound)

  fragment = screen.fragment.value
  prove every (element, count) in screen.atoms { count <= count_atoms(compound, element) } by {
    counting.has_enough_atoms(fragment, compound, atoms, element)
  }

  prove every (bond_type, count) in screen.bonds { count <= count_bonds(compound, bond_type) } by {
    counting.has_enough_bonds(
      fragment,
      compound,
      atoms,
      fragment.bonds.map(bond => type_of(fragment, bond) == bond_type),
      compound.bonds.map(bond => type_of(compound, bond) == bond_type),
    )
  }
}

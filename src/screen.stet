// The quick screen, which rules a compound out if it has too few atoms in all or of some element,
// too few bonds of some type, or no element of one of the fragment's lists.
import bitset { BitSet }
import ./proofs/counting
import ./elements { Element }
import ./fragment { Fragment, is_match }
import ./molecule { Bond, BondKind, Molecule }

// A bond's kind and the elements that it joins, as in "C=O".
data BondType { kind: BondKind, lighter: Element, heavier: Element }

// What a compound needs if it's to contain the fragment.
pub type Screen {
  pub readonly fragment: Frozen<Fragment>,
  atoms: List<(Element, Int)>,
  bonds: List<(BondType, Int)>,
  lists: List<BitSet>,  // As bits, a long list costs no more than a short one.
}
  claim every (element, count) in @atoms { count == atoms_needed(@fragment.value, element) }
  claim every (bond_type, count) in @bonds { count == bonds_needed(@fragment.value, bond_type) }
  claim every bits in @lists {
    any atom in @fragment.atoms { atom.choice is :one_of(list) and has_just(bits, list) }
  }

  // Nothing that the fragment asks for is left out.
  claim every atom in @fragment.atoms {
    match atom.choice {
      :only(element) => any (named, _) in @atoms { named == element }
      :one_of(list) => any bits in @lists { has_just(bits, list) }
      :not_hydrogen => true
    }
  }
  claim every bond in @fragment.bonds() {
    if type_needed(@fragment.value, bond) is some(needed) {
      any (bond_type, _) in @bonds { bond_type == needed }
    }
  }

pub fn Screen.new(fragment: Frozen<Fragment>) -> Screen {
  claim identical(result.fragment, fragment)

  wanted = fragment.value
  named =
    wanted.atoms.filter_map(atom => if atom.choice is :only(element) { element } else { none })
  Screen {
    fragment,
    atoms: Set.of(named).keys().map(element => (element, atoms_needed(wanted, element))),
    bonds: bond_counts(wanted),
    lists: wanted.atoms.filter_map(atom => if atom.choice is :one_of(list) {
      bits_of(list)
    } else {
      none
    }),
  }
}

fn bond_counts(fragment: Fragment) -> List<(BondType, Int)> {
  claim every (bond_type, count) in result { count == bonds_needed(fragment, bond_type) }
  claim every bond in fragment.bonds() {
    if type_needed(fragment, bond) is some(needed) {
      any (bond_type, _) in result { bond_type == needed }
    }
  }

  var types = Set<BondType>()
  for bond in fragment.bonds() {
    if type_needed(fragment, bond) is some(needed) { types.add(needed) }
  }

  types.keys().map(bond_type => (bond_type, bonds_needed(fragment, bond_type)))
}

pub fn Screen.admits(self, compound: Molecule) -> Bool {
  // The screen never discards a true match.
  claim result or @fragment.is_absent_from(compound)
  claim result == @is_met_by(compound)

  prove every atoms: List<Int> {
    if is_match(@fragment.value, compound, atoms) { @is_met_by(compound) }
  } by {
    match_meets_counts(self, compound, atoms)
  }

  @fragment.atoms.size <= compound.atoms.size
    and @atoms.all(((element, count)) => count <= count_atoms(compound, element))
    and @bonds.all(((bond_type, count)) => count <= count_bonds(compound, bond_type))
    and has_one_of_each(compound, @lists)
}

fn has_one_of_each(compound: Molecule, lists: [BitSet]) -> Bool {
  claim result == every bits in lists {
    any element in compound.atoms { bits.has(element) }
  }

  if lists.is_empty() { return true }

  present = bits_of(compound.atoms)
  lists.all(list => list.has_any(present))
}

fn bits_of(members: [Element]) -> BitSet {
  claim has_just(result, members)

  var bits = BitSet()
  for element in members { bits.add(element) }

  bits
}

fn atoms_needed(fragment: Fragment, element: Element) -> Int {
  fragment.atoms.count(atom => atom.choice == :only(element))
}

fn bonds_needed(fragment: Fragment, bond_type: BondType) -> Int {
  fragment.bonds().count(bond => type_needed(fragment, bond) == bond_type)
}

// Returns none if bonds of several types would do.
fn type_needed(fragment: Fragment, bond: Bond) -> BondType? {
  claim (result is not none)
    == (fragment.atoms[bond.low].choice is :only(_)
      and fragment.atoms[bond.high].choice is :only(_)
      and not fragment.has_tilde(bond.low, bond.high))

  :only(a) = fragment.atoms[bond.low].choice else return none
  :only(b) = fragment.atoms[bond.high].choice else return none
  :only(kind) = fragment.kind_choice(bond.low, bond.high, bond.kind) else return none
  BondType(kind, a, b)
}

fn count_atoms(graph: Molecule, element: Element) -> Int {
  graph.atoms.count(each => each == element)
}

fn count_bonds(graph: Molecule, bond_type: BondType) -> Int {
  graph.bonds.count(bond => type_of(graph, bond) == bond_type)
}

fn type_of(graph: Molecule, bond: Bond) -> BondType {
  BondType(bond.kind, graph.atoms[bond.low], graph.atoms[bond.high])
}

fn BondType.new(kind: BondKind, a: Element, b: Element) -> BondType {
  // Bonds that differ in their kind or their elements are counted apart.
  claim result.kind == kind
    and ((result.lighter, result.heavier) == (a, b) or (result.lighter, result.heavier) == (b, a))

  BondType { kind, lighter: min(a, b), heavier: max(a, b) }
}

spec fn has_just(bits: BitSet, members: [Element]) -> Bool {
  every number: Int {
    bits.has(number) == any element in members { element == number }
  }
}

// The screen's rule, in terms of the fragment alone.
pub spec fn Screen.is_met_by(self, compound: Molecule) -> Bool {
  fragment = @fragment.value
  fragment.atoms.size <= compound.atoms.size
    and every element: Element {
      atoms_needed(fragment, element) <= count_atoms(compound, element)
    }
    and every bond_type: BondType {
      bonds_needed(fragment, bond_type) <= count_bonds(compound, bond_type)
    }
    and every atom in fragment.atoms {
      if atom.choice is :one_of(list) {
        any element in compound.atoms { list.has(element) }
      }
    }
}

proof fn match_meets_counts(screen: Screen, compound: Molecule, atoms: [Int]) {
  require is_match(screen.fragment.value, compound, atoms)
  claim screen.is_met_by(compound)

  fragment = screen.fragment.value
  pigeonhole_in_range(atoms, atom => atom, 0, compound.atoms.size)
  prove every element: Element {
    atoms_needed(fragment, element) <= count_atoms(compound, element)
  } by {
    counting.has_enough_atoms(fragment, compound, atoms, element)
  }

  prove every bond_type: BondType {
    bonds_needed(fragment, bond_type) <= count_bonds(compound, bond_type)
  } by {
    counting.has_enough_bonds(
      fragment,
      compound,
      atoms,
      fragment.bonds().map(bond => type_needed(fragment, bond) == bond_type),
      compound.bonds.map(bond => type_of(compound, bond) == bond_type),
    )
  }
}

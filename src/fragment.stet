// What a search looks for, and what a match is. A fragment is a graph that may have marks.
import ./aromaticity { are_bonded }
import ./elements { Element, carbon, hydrogen }
import ./molecule { Bond, BondKind, Molecule }
import ./structure { Structure, are_redrawings, drawing_makes_no_difference }

pub type ElementList = List<Element> where it.size >= 2 and not it.has(hydrogen)

// These are written `N`, `N|O` and `*`.
pub type ElementChoice = only(Element) | one_of(ElementList) | not_hydrogen

pub fn ElementChoice.allows(self, element: Element) -> Bool {
  claim result == fits_element(self, element)

  match self {
    :only(named) => element == named
    :one_of(list) => list.has(element)
    :not_hydrogen => element != hydrogen
  }
}

fn ElementChoice.in_outline(self) -> Element {
  match self {
    :only(named) => named
    :one_of(list) => list[0]
    :not_hydrogen => carbon
  }
}

// These are written as a kind's symbol, and `~`.
pub type KindChoice = only(BondKind) | any_kind

pub fn KindChoice.allows(self, kind: BondKind) -> Bool {
  claim result == fits_kind(self, kind)

  if self is :only(named) { kind == named } else { true }
}

pub data DrawnBond { low: u16, high: u16, choice: KindChoice }

fn DrawnBond.in_outline(self) -> Bond {
  Bond { low: @low, high: @high, kind: if @choice is :only(kind) { kind } else { :single } }
}

pub data Atom { choice: ElementChoice, is_closed: Bool }

pub type Fragment {
  pub readonly atoms: List<Atom>,
  // The same graph without marks, which decides which rings are aromatic. It has hydrogens just
  // where the fragment does, but its other elements mean nothing to a search.
  pub readonly outline: Structure,
  any_kind: Set<(Int, Int)>,  // The two atoms of each `~`, with the lower first.
}
  claim @outline.drawn.atoms.size == @atoms.size
  claim every i, atom in @atoms { stands_for(@outline.drawn.atoms[i], atom.choice) }

pub fn Fragment.new(take atoms: List<Atom>, bonds: [DrawnBond]) -> Fragment {
  claim if succeeds { result.atoms == old atoms and result.is_drawn_with(bonds) }

  prove bonds.map(bond => bond.in_outline()) == bonds.map(bond => without_tilde(bond))
  outline =
    Molecule(atoms.map(atom => atom.choice.in_outline()), bonds.map(bond => bond.in_outline()))
  any_kind =
    bonds.filter(bond => bond.choice is :any_kind).map(bond => (Int(bond.low), Int(bond.high)))
  Fragment { atoms, outline: Structure(outline), any_kind: Set.of(any_kind) }
}

// Each has the kind that it counts as in the outline.
pub fn Fragment.bonds(self) -> [Bond] { @outline.counted.bonds }

// Returns what the bond between two atoms asks for, given the kind that it counts as in the
// outline.
pub fn Fragment.kind_choice(self, a: Int, b: Int, counted: BondKind) -> KindChoice {
  claim if @has_tilde(a, b) {
    result is :any_kind
  } else {
    result is :only(kind) and kind == counted
  }

  if @any_kind.has((min(a, b), max(a, b))) { :any_kind } else { :only(counted) }
}

// ## What the marks mean for aromatic rings

// A list is taken as its first element, and `*` as carbon.
pub spec fn stands_for(element: Element, choice: ElementChoice) -> Bool {
  (choice is :only(named) and named == element)
    or (choice is :one_of(list) and list.first() == element)
    or (choice is :not_hydrogen and element == 6)
}

// Whether the outline has just these bonds, with each `~` taken as single, and just those are
// marked.
pub spec fn Fragment.is_drawn_with(self, bonds: [DrawnBond]) -> Bool {
  is_permutation(@outline.drawn.bonds, bonds.map(bond => without_tilde(bond)))
    and every bond in @bonds() {
      @has_tilde(bond.low, bond.high) == any drawn in bonds {
        drawn.low == bond.low and drawn.high == bond.high and drawn.choice is :any_kind
      }
    }
}

pub spec fn without_tilde(bond: DrawnBond) -> Bond {
  match bond.choice {
    :only(kind) => Bond { low: bond.low, high: bond.high, kind }
    :any_kind => Bond { low: bond.low, high: bond.high, kind: :single }
  }
}

pub spec fn Fragment.has_tilde(self, a: Int, b: Int) -> Bool {
  if a < b { @any_kind.has((a, b)) } else { @any_kind.has((b, a)) }
}

// ## What a match is

// Whether `atoms`, which has an atom of the compound for each atom of the fragment, maps the
// fragment onto distinct atoms with the right elements and bonds. The compound may have more bonds
// at any atom that isn't closed, so a chain is found in a ring.
pub spec fn is_match(fragment: Fragment, compound: Molecule, atoms: [Int]) -> Bool {
  has_all_drawn(fragment, compound, atoms) and every i, atom in fragment.atoms {
    if atom.is_closed { has_nothing_more(fragment, compound, atoms, i) }
  }
}

pub spec fn has_all_drawn(fragment: Fragment, compound: Molecule, atoms: [Int]) -> Bool {
  atoms.size == fragment.atoms.size
    and atoms.all_distinct(atom => atom)
    and every i, atom in atoms {
      0 <= atom < compound.atoms.size
        and fits_element(fragment.atoms[i].choice, compound.atoms[atom])
    }
    and every bond in fragment.bonds() {
      are_joined(compound, atoms[bond.low], atoms[bond.high], fragment.choice_for(bond))
    }
}

// Whether each bond of the compound's atom leads to a hydrogen, or is matched by one of the
// fragment's bonds at its atom `i`.
pub spec fn has_nothing_more(fragment: Fragment, compound: Molecule, atoms: [Int], i: Int) -> Bool {
  atom = atoms.get(i) else return false
  every target in compound.bonds {
    if compound.is_heavy_bond(target, atom) {
      any bond in fragment.bonds() { bond.touches(i) and lands_on(bond, target, atoms) }
    }
  }
}

pub spec fn lands_on(bond: Bond, target: Bond, atoms: [Int]) -> Bool {
  bond.low < atoms.size
    and bond.high < atoms.size
    and target.joins(atoms[bond.low], atoms[bond.high])
}

pub spec fn fits_element(choice: ElementChoice, element: Element) -> Bool {
  (choice is :only(named) and named == element)
    or (choice is :one_of(list) and any each in list { each == element })
    or (choice is :not_hydrogen and element != 1)
}

pub spec fn fits_kind(choice: KindChoice, kind: BondKind) -> Bool {
  choice is :any_kind or choice == :only(kind)
}

pub spec fn are_joined(graph: Molecule, a: Int, b: Int, choice: KindChoice) -> Bool {
  any bond in graph.bonds { bond.joins(a, b) and fits_kind(choice, bond.kind) }
}

pub spec fn Fragment.choice_for(self, bond: Bond) -> KindChoice {
  if @has_tilde(bond.low, bond.high) { :any_kind } else { :only(bond.kind) }
}

pub spec fn Fragment.is_absent_from(self, compound: Molecule) -> Bool {
  every atoms: List<Int> { not is_match(self, compound, atoms) }
}

// ## What follows from that

// Every neighbor of a closed atom's match is a hydrogen, or a neighbor in the fragment too.
pub proof fn closed_atom_has_no_other_neighbor(
  fragment: Fragment,
  compound: Molecule,
  atoms: [Int],
  i: Int,
  neighbor: Int,
) {
  require is_match(fragment, compound, atoms), 0 <= i < atoms.size, fragment.atoms[i].is_closed
  require are_bonded(compound, atoms[i], neighbor)
  claim compound.atoms[neighbor] == 1 or any j, atom in atoms {
    atom == neighbor and are_bonded(fragment.outline.drawn, i, j)
  }
}

// A fragment without marks asks for just its elements, and its bonds as they count.
pub proof fn unmarked_match_is_plain(fragment: Fragment, compound: Molecule, atoms: [Int]) {
  require every atom in fragment.atoms { atom.choice is :only(_) and not atom.is_closed }
  require every bond in fragment.bonds() { not fragment.has_tilde(bond.low, bond.high) }
  claim is_match(fragment, compound, atoms)
    == (atoms.size == fragment.atoms.size
      and atoms.all_distinct(atom => atom)
      and every i, atom in atoms { compound.atoms.get(atom) == fragment.outline.drawn.atoms[i] }
      and every bond in fragment.bonds() {
        compound.has_bond(atoms[bond.low], atoms[bond.high], bond.kind)
      })
}

// A fragment is found in every drawing of its own aromatic rings.
pub proof fn is_found_however_drawn(fragment: Fragment, compound: Structure) {
  require are_redrawings(fragment.outline.drawn, compound.drawn)
  claim not fragment.is_absent_from(compound.counted)

  drawing_makes_no_difference(fragment.outline, compound)
  prove is_match(fragment, compound.counted, range_list(0, fragment.atoms.size))
}

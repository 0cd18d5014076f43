// What a search looks for, and what a match is. A fragment is a graph that may have marks.
import ./elements { Element, carbon, hydrogen }
import ./molecule { Bond, Molecule }
import ./structure { Structure, are_redrawings, drawing_makes_no_difference }

pub type ElementList = List<Element> where it.size >= 2 and not it.has(hydrogen)

// These are written `N`, `N|O` and `*`.
pub type ElementChoice = only(Element) | one_of(ElementList) | not_hydrogen

pub fn ElementChoice.allows(self, element: Element) -> Bool {
  match self {
    :only(named) => element == named
    :one_of(list) => list.has(element)
    :not_hydrogen => element != hydrogen
  }
}

fn ElementChoice.in_outline(self) -> Element {
  match self {
    :only(named) => named
    :one_of(list) => list[0]
    :not_hydrogen => carbon
  }
}

pub data Atom { choice: ElementChoice }

pub type Fragment {
  pub readonly atoms: List<Atom>,
  // The same graph without marks, which decides which rings are aromatic. Its elements mean nothing
  // to a search.
  pub readonly outline: Structure,
}
  claim @outline.drawn.atoms == @atoms.map(atom => atom.choice.in_outline())

pub fn Fragment.new(take atoms: List<Atom>, take bonds: List<Bond>) -> Fragment {
  outline = Structure(Molecule(atoms.map(atom => atom.choice.in_outline()), bonds))
  Fragment { atoms, outline }
}

// Each has the kind that it counts as.
pub fn Fragment.bonds(self) -> [Bond] { @outline.counted.bonds }

// ## What a match is

// Whether `atoms`, which has an atom of the compound for each atom of the fragment, maps the
// fragment onto distinct atoms with the right elements and bonds. The compound may have more bonds
// among those atoms, so a chain is found in a ring.
pub spec fn is_match(fragment: Fragment, compound: Molecule, atoms: [Int]) -> Bool {
  atoms.size == fragment.atoms.size
    and atoms.all_distinct(atom => atom)
    and every i, atom in atoms {
      0 <= atom < compound.atoms.size and fragment.atoms[i].choice.allows(compound.atoms[atom])
    }
    and every bond in fragment.bonds() {
      compound.has_bond(atoms[bond.low], atoms[bond.high], bond.kind)
    }
}

pub spec fn Fragment.is_absent_from(self, compound: Molecule) -> Bool {
  every atoms: List<Int> { not is_match(self, compound, atoms) }
}

// A fragment is found in every drawing of its own aromatic rings.
pub proof fn is_found_however_drawn(fragment: Fragment, compound: Structure) {
  require are_redrawings(fragment.outline.drawn, compound.drawn)
  claim not fragment.is_absent_from(compound.counted)

  drawing_makes_no_difference(fragment.outline, compound)
  prove is_match(fragment, compound.counted, range_list(0, fragment.atoms.size))
}

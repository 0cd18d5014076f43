// A compound, or a fragment's outline: the graph that a client drew, and the one that searches
// compare.
import ./aromaticity { counts_as, is_along_aromatic_ring, is_aromatic_ring }
import ./molecule { BondKind, Molecule }
import ./rings

pub type Structure {
  pub readonly drawn: ProofOnly<Molecule>,
  // Each bond has the kind that it counts as, so those along an aromatic ring are aromatic.
  pub readonly counted: Molecule,
  drawn_kinds: List<BondKind>,  // A whole second graph would double the collection's memory.
}
  claim counts_as(@drawn, @counted)
  claim @drawn_kinds == @drawn.bonds.map(bond => bond.kind)

// Only the drawing is saved, and its rings are recognized again when it's loaded.
pub Structure is StandIn {
  fn stand_in(self) -> Molecule {
    claim result == @drawn

    @drawing()
  }

  fn from_stand_in(take drawing: Molecule) -> Structure? {
    claim result is some(loaded) and loaded.drawn == old drawing

    Structure(drawing)
  }
}

pub fn Structure.new(drawing: Molecule) -> Structure {
  claim result.drawn == drawing

  // Every graph that was ever saved can be loaded. The recursion is at most six calls deep.
  claim terminates
  claim never panics except ["deep recursion"]

  Structure {
    drawn: proof_only(drawing),
    counted: drawing.with_kinds(rings.counted_kinds(drawing)),
    drawn_kinds: drawing.bonds.map(bond => bond.kind),
  }
}

pub fn Structure.drawing(self) -> Molecule {
  claim result == @drawn

  @counted.with_kinds(@drawn_kinds)
}

// A search can't tell two drawings of the same aromatic rings apart.
pub proof fn drawing_makes_no_difference(one: Structure, other: Structure) {
  require are_redrawings(one.drawn, other.drawn)
  claim one.counted == other.counted
}

// Whether two drawings have the same aromatic rings, and differ only along them.
pub spec fn are_redrawings(one: Molecule, other: Molecule) -> Bool {
  one.atoms == other.atoms
    and one.bonds.size == other.bonds.size
    and every ring: List<Int> { is_aromatic_ring(one, ring) == is_aromatic_ring(other, ring) }
    and every i, bond in one.bonds {
      other.bonds[i].joins(bond.low, bond.high)
        and (other.bonds[i].kind == bond.kind or is_along_aromatic_ring(one, bond))
    }
}

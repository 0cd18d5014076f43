// A compound or a fragment: the graph that a client drew, and the one that searches compare.
import ./molecule { BondKind, Molecule }
import ./rings

pub type Structure {
  // Each bond has the kind that it counts as, so those along an aromatic ring are aromatic.
  pub readonly counted: Molecule,
  drawn_kinds: List<BondKind>,  // A whole second graph would double the collection's memory.
}

// Only the drawing is saved, and its rings are recognized again when it's loaded.
pub Structure is StandIn {
  fn stand_in(self) -> Molecule { @drawing() }

  fn from_stand_in(take drawing: Molecule) -> Structure? { Structure(drawing) }
}

pub fn Structure.new(drawing: Molecule) -> Structure {
  Structure {
    counted: drawing.with_kinds(rings.counted_kinds(drawing)),
    drawn_kinds: drawing.bonds.map(bond => bond.kind),
  }
}

pub fn Structure.drawing(self) -> Molecule { @counted.with_kinds(@drawn_kinds) }

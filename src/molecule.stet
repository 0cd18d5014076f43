// A graph of atoms and bonds, which may be a compound or the outline of a fragment.
import server/store
import ./elements { Element, hydrogen }

// These limits are far above what plants make. The last keeps each step of a comparison short.
pub const max_atoms = 1_000
pub const max_bonds = 2_000
pub const max_bonds_per_atom = 16

pub table BondKind | symbol: Str {
  single           | "-"
  double           | "="
  triple           | "#"
  aromatic         | ":"
}

// `low` and `high` are positions in the molecule's list of atoms.
pub data Bond { low: u16, high: u16, kind: BondKind }

// The bonds are sorted by their atoms, so that it's quick to check that no two join the same pair.
pub type Molecule { pub readonly atoms: List<Element>, pub readonly bonds: List<Bond> }
  where 1 <= atoms.size <= max_atoms,
    every bond in bonds { bond.low < bond.high < atoms.size },
    every i in 1..bonds.size { bonds[i - 1].is_before(bonds[i]) }

pub Molecule is store.Row

// Why some atoms and bonds don't make a molecule.
pub type Flaw = no_atoms | too_large | no_such_atom | self_bond | repeated_bond | crowded_atom

fn Bond.is_before(self, other: Bond) -> Bool {
  @low < other.low or (@low == other.low and @high < other.high)
}

// Returns the bond between two atoms, which may be given in either order.
pub fn Bond.between(a: Int, b: Int, kind: BondKind) -> Bond {
  low = u16.of(min(a, b)) else fail Flaw.no_such_atom
  high = u16.of(max(a, b)) else fail Flaw.no_such_atom
  Bond { low, high, kind }
}

pub fn Molecule.new(take atoms: List<Element>, take bonds: List<Bond>) -> Molecule {
  claim if succeeds {
    result.atoms == old atoms and is_permutation(result.bonds, old bonds)
  }

  if atoms.is_empty() { fail Flaw.no_atoms }
  if atoms.size > max_atoms or bonds.size > max_bonds { fail Flaw.too_large }

  bonds.sort_by(bond => (bond.low, bond.high))
  var degrees = List.filled(atoms.size, 0)
  for i, bond in bonds {
    if bond.high >= atoms.size { fail Flaw.no_such_atom }
    if bond.low == bond.high { fail Flaw.self_bond }
    if i > 0 and not bonds[i - 1].is_before(bond) { fail Flaw.repeated_bond }
    degrees[bond.low] += 1
    degrees[bond.high] += 1
  }

  if degrees.any(degree => degree > max_bonds_per_atom) { fail Flaw.crowded_atom }
  Molecule { atoms, bonds }
}

// Returns the same graph, with a new kind for each bond.
pub fn Molecule.with_kinds(self, kinds: [BondKind]) -> Molecule {
  require kinds.size == @bonds.size
  claim result.atoms == @atoms and result.bonds.size == @bonds.size
  claim every i, bond in @bonds { result.bonds[i] == Bond { ..bond, kind: kinds[i] } }

  Molecule {
    atoms: @atoms,
    bonds: List.filled_by(@bonds.size, i => Bond { ..@bonds[i], kind: kinds[i] }),
  }
}

// A bond, as it's seen from one of its ends.
pub data Link { atom: Int, kind: BondKind }

// Returns each atom's links.
pub fn Molecule.links(self) -> List<List<Link>> {
  claim @has_links(result) and @has_heavy_links(result)

  var links = List.filled(@atoms.size, List<Link>())
  for done, bond in @bonds {
    // Each atom has one link for each of its bonds so far.
    invariant every atom, own in links {
      own.size == @bonds[..done].count(each => each.touches(atom))
    }

    invariant every atom, own in links {
      own.count(link => @is_heavy(link.atom))
        == @bonds[..done].count(each => @is_heavy_bond(each, atom))
    }

    invariant every each in @bonds[..done] { is_listed(each, links) }

    links[bond.low].push(Link { atom: bond.high, kind: bond.kind })
    links[bond.high].push(Link { atom: bond.low, kind: bond.kind })
  }

  links
}

// Whether `links` lists every bond at both its ends, and nothing else.
pub spec fn Molecule.has_links(self, links: [List<Link>]) -> Bool {
  links.size == @atoms.size
    and every atom, own in links { own.size == @degree(atom) }
    and every atom, own in links {
      every link in own { @has_bond(atom, link.atom, link.kind) }
    }
    and every bond in @bonds { is_listed(bond, links) }
}

pub spec fn is_listed(bond: Bond, links: [List<Link>]) -> Bool {
  bond.low < bond.high < links.size
    and links[bond.low].has(Link { atom: bond.high, kind: bond.kind })
    and links[bond.high].has(Link { atom: bond.low, kind: bond.kind })
}

pub spec fn Bond.touches(self, atom: Int) -> Bool { @low == atom or @high == atom }

pub spec fn Molecule.degree(self, atom: Int) -> Int { @bonds.count(bond => bond.touches(atom)) }

pub spec fn Bond.joins(self, a: Int, b: Int) -> Bool {
  (@low == a and @high == b) or (@low == b and @high == a)
}

pub spec fn Molecule.has_bond(self, a: Int, b: Int, kind: BondKind) -> Bool {
  any bond in @bonds { bond.joins(a, b) and bond.kind == kind }
}

// ## Heavy atoms, which are all but hydrogen

pub spec fn Molecule.is_heavy(self, atom: Int) -> Bool { @atoms.get(atom) != hydrogen }

// Whether the bond leads from `atom` to a heavy atom.
pub spec fn Molecule.is_heavy_bond(self, bond: Bond, atom: Int) -> Bool {
  (bond.low == atom and @is_heavy(bond.high)) or (bond.high == atom and @is_heavy(bond.low))
}

pub spec fn Molecule.heavy_degree(self, atom: Int) -> Int {
  @bonds.count(bond => @is_heavy_bond(bond, atom))
}

pub spec fn Molecule.has_heavy_links(self, links: [List<Link>]) -> Bool {
  every atom, own in links {
    own.count(link => @is_heavy(link.atom)) == @heavy_degree(atom)
  }
}

pub fn Molecule.count_heavy(self, links: [Link]) -> Int {
  claim result == links.count(link => @is_heavy(link.atom))

  links.count(link => @atoms[link.atom] != hydrogen)
}

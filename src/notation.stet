// How a graph is written in a request: its atoms, and then its bonds, if it has any. Acetaldehyde
// is `C,C,O/0-1,1=2`.
import ./elements
import ./molecule { Bond, BondKind, Molecule }

pub type Typo = unknown_element | bad_bond

pub fn parse(text: Str) -> Molecule {
  (atom_list, bond_list) = text.cut('/')
  atoms =
    atom_list.split(',').map(word => elements.from_symbol(word) else fail Typo.unknown_element)
  words = bond_list else return Molecule(atoms, [])
  Molecule(atoms, words.split(',').map(word => parse_bond(word)))
}

fn parse_bond(word: Str) -> Bond {
  for kind in BondKind.all {
    (before, some(after)) = word.cut_text(kind.symbol) else continue
    return Bond.between(parse_position(before), parse_position(after), kind)
  }

  fail Typo.bad_bond
}

fn parse_position(word: Str) -> Int { word.parse_digits(10) else fail Typo.bad_bond }

pub fn write(graph: Molecule) -> Text {
  atoms = graph.atoms.map(element => elements.symbol(element)).join(",")
  if graph.bonds.is_empty() { return atoms }

  bonds = graph.bonds.map(bond => "{bond.low}{bond.kind.symbol}{bond.high}").join(",")
  "{atoms}/{bonds}"
}

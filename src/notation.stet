// How a graph is written in a request: its atoms, and then its bonds, if it has any. Acetaldehyde
// is `C,C,O/0-1,1=2`.
import ./elements { Element, hydrogen }
import ./fragment { Atom, DrawnBond, ElementChoice, ElementList, Fragment, KindChoice }
import ./molecule { Bond, BondKind, Molecule }

pub type Typo = unknown_element | bad_list | bad_bond

// A compound is one definite structure, so it has no marks.
pub fn parse(text: Str) -> Molecule {
  (atoms, bonds) = words_of(text)
  Molecule(atoms.map(word => parse_element(word)), bonds.map(word => parse_bond(word)))
}

pub fn parse_fragment(text: Str) -> Fragment {
  (atoms, bonds) = words_of(text)
  Fragment(atoms.map(word => parse_atom(word)), bonds.map(word => parse_drawn_bond(word)))
}

// Returns the words for the atoms, and those for the bonds.
fn words_of(text: Str) -> (List<Str>, List<Str>) {
  (atoms, bonds) = text.cut('/')
  (atoms.split(',').list(), if bonds is some(words) { words.split(',').list() } else { [] })
}

fn parse_element(word: Str) -> Element { elements.from_symbol(word) else fail Typo.unknown_element }

fn parse_atom(word: Str) -> Atom {
  Atom { choice: parse_choice(word.strip_suffix("!") else word), is_closed: word.ends_with("!") }
}

fn parse_choice(word: Str) -> ElementChoice {
  if word == "*" { return :not_hydrogen }

  list = word.split('|').map(symbol => parse_element(symbol))
  if list is [element] { return :only(element) }
  if Set.of(list).size < list.size or list.has(hydrogen) { fail Typo.bad_list }
  :one_of(ElementList(list))
}

fn parse_bond(word: Str) -> Bond {
  for kind in BondKind.all {
    (before, some(after)) = word.cut_text(kind.symbol) else continue
    return Bond.between(parse_position(before), parse_position(after), kind)
  }

  fail Typo.bad_bond
}

fn parse_drawn_bond(word: Str) -> DrawnBond {
  // `parse_bond` knows only a compound's kinds of bond. So a `~` is read as a `-`, to have its
  // atoms checked like any other bond's, and that kind is then ignored.
  bond = parse_bond(word.replace("~", "-"))
  choice: KindChoice = if word.has('~') { :any_kind } else { :only(bond.kind) }
  DrawnBond { low: bond.low, high: bond.high, choice }
}

fn parse_position(word: Str) -> Int { word.parse_digits(10) else fail Typo.bad_bond }

pub fn write(graph: Molecule) -> Text {
  atoms = graph.atoms.map(element => elements.symbol(element)).join(",")
  if graph.bonds.is_empty() { return atoms }

  bonds = graph.bonds.map(bond => "{bond.low}{bond.kind.symbol}{bond.high}").join(",")
  "{atoms}/{bonds}"
}

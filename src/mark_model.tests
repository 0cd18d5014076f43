// A slow, plain model of README.md's rules for marks, and fragments to try it on. It works on the
// words of a fragment, and uses none of the server's code for marks.
import random
import ./elements
import ./molecule { Bond, BondKind, Molecule }
import ./ring_model
import ./samples

pub data SketchBond { a: Int, symbol: Text, b: Int }
pub data Sketch { atoms: List<Text>, closed: Set<Int>, bonds: List<SketchBond> }

pub fn Sketch.text(self) -> Text {
  bonds = @bonds.map(bond => "{bond.a}{bond.symbol}{bond.b}").join(",")
  atoms =
    List.filled_by(@atoms.size, i => @atoms[i] + if @closed.has(i) { "!" } else { "" }).join(",")
  if bonds.is_empty() { atoms } else { "{atoms}/{bonds}" }
}

// Returns the sketch with each bond as the rule for aromatic rings counts it.
pub fn Sketch.counted(self) -> Sketch {
  atoms = @atoms.map(word => {
    (first, _) = word.replace("*", "C").cut('|')
    elements.from_symbol(first) else panic("{word} isn't an atom")
  })

  bonds = @bonds.map(bond => {
    kind = BondKind.all.first_where(each => each.symbol == bond.symbol.replace("~", "-"))
    Bond.between(bond.a, bond.b, kind else panic("{bond.symbol} isn't a bond"))
  })

  graph = ring_model.counted(Molecule(atoms, bonds))
  Sketch {
    ..self,
    bonds: @bonds.map(bond => SketchBond {
      ..bond,
      symbol: if bond.symbol == "~" { "~" } else { symbol_between(graph, bond.a, bond.b) },
    }),
  }
}

// Whether the sketch's first atoms, and the bonds among them, fit these atoms of the compound.
fn Sketch.begins_at(self, compound: Molecule, place: [Int]) -> Bool {
  Set.of(place).size == place.size
    and every i, atom in place { names(@atoms[i], symbol_at(compound, atom)) }
    and every bond in @bonds {
      max(bond.a, bond.b) >= place.size
        or stands_for(bond.symbol, symbol_between(compound, place[bond.a], place[bond.b]))
    }
}

pub fn Sketch.fits(self, compound: Molecule, place: [Int]) -> Bool {
  place.size == @atoms.size
    and @begins_at(compound, place)
    and @closed.all(i => @draws_every_bond(i, compound, place))
}

fn Sketch.draws_every_bond(self, i: Int, compound: Molecule, place: [Int]) -> Bool {
  every other in 0..compound.atoms.size {
    symbol_between(compound, place[i], other) == ""
      or symbol_at(compound, other) == "H"
      or @bonds.any(
        bond => (bond.a == i and place[bond.b] == other) or (bond.b == i and place[bond.a] == other)
      )
  }
}

pub fn Sketch.is_in(self, compound: Molecule, chosen: List<Int> = []) -> Bool {
  if chosen.size == @atoms.size { return @fits(compound, chosen) }
  @begins_at(compound, chosen)
    and any atom in 0..compound.atoms.size { @is_in(compound, chosen + [atom]) }
}

// Whether the compound may be listed as unchecked.
pub fn Sketch.passes_screen(self, compound: Molecule) -> Bool {
  symbols = compound.atoms.map(element => copy elements.symbol(element))
  pairs = compound.bonds.map(bond => pair(symbols[bond.low], bond.kind.symbol, symbols[bond.high]))
  alone = @atoms.filter(word => is_alone(word))
  wanted_pairs = @bonds
    .filter(bond => bond.symbol != "~" and is_alone(@atoms[bond.a]) and is_alone(@atoms[bond.b]))
    .map(bond => pair(@atoms[bond.a], bond.symbol, @atoms[bond.b]))

  @atoms.size <= symbols.size
    and has_enough(symbols, alone)
    and has_enough(pairs, wanted_pairs)
    and @atoms.all(word => not word.has('|') or symbols.any(symbol => names(word, symbol)))
}

fn is_alone(word: Str) -> Bool { word != "*" and not word.has('|') }

fn pair(one: Str, bond: Str, other: Str) -> Text {
  if one < other { "{one}{bond}{other}" } else { "{other}{bond}{one}" }
}

fn has_enough(items: [Text], wanted: [Text]) -> Bool {
  wanted.all(item => wanted.count(each => each == item) <= items.count(each => each == item))
}

fn names(word: Str, symbol: Str) -> Bool {
  if word == "*" { symbol != "H" } else { word.split('|').has(symbol) }
}

fn stands_for(drawn: Str, symbol: Str) -> Bool {
  if drawn == "~" { symbol != "" } else { symbol == drawn }
}

fn symbol_at(graph: Molecule, atom: Int) -> Str { elements.symbol(graph.atoms[atom]) }

// It's empty if there's no bond.
fn symbol_between(graph: Molecule, a: Int, b: Int) -> Text {
  bond = graph.bonds.first_where(each => each.low == min(a, b) and each.high == max(a, b))
  if bond is some(found) { found.kind.symbol } else { "" }
}

// ## Graphs

// It's either a ring system or a small, dense graph, and has up to four hydrogens more. A few of
// those bridge two atoms.
pub fn random_compound(edit rng: random.Rng) -> Molecule {
  graph = match rng.below(3) {
    0 => ring_model.random_aromatic_system(edit rng)
    1 => ring_model.random_ring_system(edit rng)
    else => samples.random_graph(edit rng, 5)
  }

  var atoms = copy graph.atoms, bonds = copy graph.bonds
  for _ in 0..rng.below(5) {
    for other in Set.of(List.filled_by(1 + rng.below(4) / 3, _ => rng.below(atoms.size))) {
      bonds.push(Bond.between(other, atoms.size, :single))
    }

    atoms.push(1)
  }

  Molecule(atoms, bonds)
}

// Returns a part of the graph, with marks that mostly fit it. It may be in pieces.
pub fn random_sketch(edit rng: random.Rng, graph: Molecule) -> Sketch {
  var chosen: List<Int> = [rng.below(graph.atoms.size)]
  for _ in 0..rng.below(12) {
    others = List.filled_by(graph.atoms.size, atom => atom).filter(atom => not chosen.has(atom))
    near = others.filter(atom => chosen.any(each => symbol_between(graph, atom, each) != ""))
    chosen.push(
      rng.choice(if chosen.size == 1 and rng.below(4) == 0 { others } else { near }) else break
    )
  }

  var bonds = List<SketchBond>()
  for a, one in chosen {
    for b, other in chosen[..a] {
      symbol = symbol_between(graph, one, other)
      if symbol == "" or rng.below(15) == 0 { continue }
      bonds.push(SketchBond { a, symbol: if rng.below(5) == 0 { "~" } else { symbol }, b })
    }
  }

  rng.shuffle(edit bonds)
  Sketch {
    atoms: chosen.map(atom => random_word(edit rng, symbol_at(graph, atom))),
    closed: Set.of(List.filled_by(rng.below(4), _ => rng.below(chosen.size))),
    bonds,
  }
}

fn random_word(edit rng: random.Rng, symbol: Str) -> Text {
  var list: List<Text> = ["C", "N", "O", "S", "Og"]
  rng.shuffle(edit list)
  match rng.below(8) {
    0 => "*"
    1 | 2 => list[..2 + rng.below(4)].join("|")
    else => symbol
  }
}
